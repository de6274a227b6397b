// Which area and period an erasure keeps, so that no home can be found by ruling out the others.
import random
import ../main { with_server }
import ../model { House }
import ./helpers/districts { Area, all_kept_from, kept_from, set_up_area }
import ./helpers/requests {
  add_area, add_household, add_resident, admin, complain, complain_from, erase, retained_lines,
  set_required, withdraw,
}

with main

// ## Areas

test "a lone farm isn't the only home whose complaints name its village" {
  with_server(() => {
    village = add_area(admin(), "Village")
    (long, short, track) =
      (set_up_area(village, 22), set_up_area(village, 9), set_up_area(village, 1))
    expect kept_from(long.home()) == "{long.id} 2026-Q2"
    expect kept_from(short.home()) == "{village} 2026-Q2"
    expect kept_from(track.home()) == "{village} 2026-Q2"
  })
}

test "a farm joins the first of two equal roads, or one that's too small for a group" {
  (in_a, in_b) = each((6, 6), (5, 22))
  with_server(() => {
    village = add_area(admin(), "Village")
    (a, b, track) =
      (set_up_area(village, in_a), set_up_area(village, in_b), set_up_area(village, 1))
    expect kept_from(a.home()) == "{village} 2026-Q2"
    expect kept_from(track.home()) == "{village} 2026-Q2"
    expect kept_from(b.home()) == "{b.id} 2026-Q2"
  })
}

test "a household outside the district isn't the only one with no location" {
  with_server(() => {
    village = add_area(admin(), "Village")
    (long, short) = (set_up_area(village, 22), set_up_area(village, 9))
    expect kept_from(add_household(admin(), "9 Far Road", none)) == "null 2026-Q2"
    expect kept_from(short.home()) == "null 2026-Q2"
    expect kept_from(long.home()) == "{long.id} 2026-Q2"
  })
}

test "only an outermost group is taken over, even if one inside it is smaller" {
  with_server(() => {
    north = set_up_area(none, 7)
    (lane, south, moor) = (set_up_area(north.id, 6), set_up_area(none, 8), set_up_area(none, 1))
    expect kept_from(moor.home()) == "null 2026-Q2"
    expect kept_from(north.home()) == "null 2026-Q2"
    expect kept_from(lane.home()) == "{lane.id} 2026-Q2"
    expect kept_from(south.home()) == "{south.id} 2026-Q2"
  })
}

// ## Homes that arrived later

test "a farm takes over a road's group even for a quarter before it arrived" {
  with_server(() => {
    village = add_area(admin(), "Village")
    (_, short) = (set_up_area(village, 22), set_up_area(village, 9))
    _ = set_up_area(village, 1, since: "2026-04-01")

    ann = add_resident(admin(), "Annabel", short.home())
    _ = add_resident(admin(), "Boris", short.home())
    for day in ["2026-03-31", "2026-04-01"] { _ = complain(admin(), ann, day) }
    expect erase(admin(), ann) == 204
    expect retained_lines() == ["{village} 2026-Q1 blasting", "{village} 2026-Q2 blasting"]
  })
}

test "a home that arrived after its complaint's quarter is in a group too" {
  with_server(() => {
    village = add_area(admin(), "Village")
    (long, short, track) =
      (set_up_area(village, 22), set_up_area(village, 9), add_area(admin(), "Track", village))
    (late_area, from_short, from_late) = each(
      (some(track), "{village}", "{village}"),
      (none, "null", "null"),
      (some(long.id), "{short.id}", "{long.id}"),
    )

    late = add_household(admin(), "Farm", late_area, "2026-07-01")
    expect [late, short.home(), long.home()].map(home => kept_from(home, "2026-06-30"))
      == ["{from_late} 2026-Q2", "{from_short} 2026-Q2", "{long.id} 2026-Q2"]
  })
}

test "a late arrival doesn't make a group of five homes, or break a tie between two" {
  (in_a, in_b) = each((5, 22), (6, 6))
  with_server(() => {
    village = add_area(admin(), "Village")
    (a, b, _) = (set_up_area(village, in_a), set_up_area(village, in_b), set_up_area(village, 1))
    _ = add_household(admin(), "Mill", a.id, "2026-07-01")
    expect [a, b].map(road => kept_from(road.home())) == ["{village} 2026-Q2", "{b.id} 2026-Q2"]
  })
}

// Returns a village, its roads A and B of seven homes each, and a track with one farm. An eighth
// home arrives on A in 2026-Q2, so the farm is grouped with A before that, and with B after.
fn set_up_shifting_village() -> (Int, Area, Area, Area) {
  village = add_area(admin(), "Village")
  (a, b, track) = (set_up_area(village, 7), set_up_area(village, 7), set_up_area(village, 1))
  _ = add_household(admin(), "Mill", a.id, "2026-04-15")
  (village, a, b, track)
}

test "complaints from two quarters don't point to a farm whose group has changed" {
  with_server(() => {
    (village, a, b, track) = set_up_shifting_village()
    for (road, named) in [(track, village), (a, village), (b, b.id)] {
      expect all_kept_from(road.home(), ["2026-05-02", "2026-02-03"])
        == ["{named} 2026-Q1", "{named} 2026-Q2"]
    }
  })
}

test "the groups aren't made for the quarter of a withdrawn complaint" {
  with_server(() => {
    (village, a, b, track) = set_up_shifting_village()
    (road, named) = each((a, a.id), (b, village), (track, village))
    _ = add_resident(admin(), "Boris", road.home())
    ann = add_resident(admin(), "Annabel", road.home())
    logged = ["2026-02-03", "2026-05-02"].map(day => complain(admin(), ann, day))
    expect withdraw(admin(), logged[0]).status() == 204 and erase(admin(), ann) == 204
    expect retained_lines() == ["{named} 2026-Q2 blasting"]
  })
}

test "a road that had too few homes at a resident's first complaint is named by none of theirs" {
  with_server(() => {
    Area { id: road, homes, .. } = set_up_area(none, 6, since: "2026-04-01")
    for home in homes { _ = complain_from(home, "2026-05-02") }
    expect kept_from(homes[0], "2026-05-02") == "{road} 2026-05-02"
    expect all_kept_from(homes[0], ["2026-03-31", "2026-05-02"]) == ["null 2026-Q1", "null 2026-Q2"]
  })
}

// ## Days and months

test "a day is shared with the whole of the named area, and not just with its group" {
  with_server(() => {
    expect set_required(2) == 204
    village = set_up_area(none, 3)
    road = set_up_area(village.id, 3)
    for home in road.homes { _ = complain_from(home, "2026-05-10") }

    expect kept_from(village.home()) == "{village.id} 2026-05-10"
    expect kept_from(road.home()) == "{road.id} 2026-05-10"
  })
}

test "a day or a month is kept only if the rest of the group had arrived by its end" {
  (since, period) =
    each(("2026-06-30", "2026-Q2"), ("2026-04-30", "2026-04"), ("2026-04-02", "2026-04-02"))

  with_server(() => {
    village = set_up_area(none, 5, since: since).id
    for home in set_up_area(village, 7).homes { _ = complain_from(home, "2026-04-02") }

    expect kept_from(add_household(admin(), "Farm", village), "2026-04-02") == "{village} {period}"
  })
}

test "a day or a month that five of six homes share doesn't point to the sixth" {
  (sixth, period) =
    each(("2026-07-01", "2026-Q2"), ("2026-05-20", "2026-05"), ("2026-05-02", "2026-05-02"))
  with_server(() => {
    Area { id: road, homes, .. } = set_up_area(none, 6)
    for home in homes[..5] { _ = complain_from(home, "2026-05-02") }
    expect homes.map(home => kept_from(home, "2026-05-02")) == List.filled(6, "{road} 2026-Q2")

    _ = complain_from(homes[5], sixth)
    expect homes.map(home => kept_from(home, "2026-05-02")) == List.filled(6, "{road} {period}")
  })
}

test "a day needs six homes of a lane's eight, and widens if any of them withdraws" {
  withdrawn = each(0..6)
  with_server(() => {
    Area { id: lane, homes, .. } = set_up_area(none, 8)
    var logged = homes[..5].map(home => complain_from(home, "2026-02-03"))
    expect kept_from(homes[7], "2026-02-03") == "{lane} 2026-Q1"

    logged.push(complain_from(homes[5], "2026-02-03"))
    expect kept_from(homes[7], "2026-02-03") == "{lane} 2026-02-03"
    expect withdraw(admin(), logged[withdrawn]).status() == 204
    expect retained_lines() == List.filled(2, "{lane} 2026-Q1 blasting")
  })
}

// ## Drawn districts

// This does what someone with the register could, and knows nothing of how areas are chosen.
test "an area that one home's complaint names is named by enough other homes' too" {
  var rng = random.new(each(0..6))
  with_server(() => {
    expect set_required(2) == 204
    var areas: List<Int?> = [none], homes = List<Text>()
    for _ in 0..6 {
      areas.push(add_area(admin(), "Area", areas[rng.below(areas.size)]))
    }

    for area in areas {
      for _ in 0..[0, 1, 3, 4][rng.below(4)] {
        homes.push(add_household(admin(), "House {homes.size}", area))
      }
    }

    kept = homes.map(home => kept_from(home))
    named = kept.filter(line => not line.starts_with("null"))
    expect not named.is_empty()
    for line in named { expect named.count(other => other == line) > 2 }
  })
}

// Whether a home had arrived by the end of the period in a line such as "2 2026-05".
fn had_arrived(since: Str, kept: Str) -> Bool {
  period = kept.cut(' ').1 else panic("it has a period")
  if period.has('Q') { model.quarter_of(since) <= period } else { since[..period.size] <= period }
}

// Draws a district and its complaints, and then tries the same complaints from each of its homes.
// Like the test above, it knows nothing of how an area or a period is chosen.
fn expect_no_home_stands_out(seed: Int, arrivals: [Str], days: [Str]) {
  expect set_required(2) == 204
  var rng = random.new(seed), areas: List<Int?> = [some(add_area(admin(), "Village"))]
  for _ in 0..3 {
    areas.push(add_area(admin(), "Road", areas[rng.below(areas.size)]))
  }

  // The last road has more than the required number. Few districts have a home outside.
  var houses = List.filled(3, House { area: areas[3], since: "2020-01-01" })
  if rng.below(4) == 0 { areas.push(none) }
  for area in areas {
    for _ in 0..[0, 0, 1, 3][rng.below(4)] { houses.push(House { area, since: "2020-01-01" }) }
    if rng.below(2) == 0 {
      houses.push(House { area, since: arrivals[rng.below(arrivals.size)] })
    }
  }

  homes = List.filled_by(houses.size, number => {
    add_household(admin(), "House {number}", houses[number].area, houses[number].since)
  })

  for home in homes {
    for day in days {
      if rng.below(3) == 0 { _ = complain_from(home, day) }
    }
  }

  kept = homes.map(home => all_kept_from(home, days))
  for number, theirs in kept {
    var alike = 0
    for other, house in houses {
      if other == number or kept[other] != theirs { continue }
      if theirs.all(line => had_arrived(house.since, line)) { alike += 1 }
    }

    expect alike >= 2
  }
}

test "enough other homes could have led to a resident's days and months" {
  seed = each(0..12)
  with_server(
    () => expect_no_home_stands_out(
      seed,
      arrivals: ["2026-05-02", "2026-05-03", "2026-06-30"],
      days: ["2026-05-02", "2026-05-20", "2026-06-01"],
    )
  )
}

test "enough other homes could have led to a complaint that's older than its home" {
  seed = each(0..12)
  with_server(() => {
    expect_no_home_stands_out(seed, arrivals: ["2026-07-01", "2027-01-01"], days: ["2026-06-30"])
  })
}

test "enough other homes could have led to complaints from several quarters, taken together" {
  seed = each(0..24)
  with_server(() => {
    expect_no_home_stands_out(
      seed,
      arrivals: ["2026-02-04", "2026-04-15", "2026-05-03", "2026-10-01"],
      days: ["2026-11-15", "2026-02-03", "2026-05-02"],
    )
  })
}
