// How a retained complaint widens after its erasure.
import ../main { with_server }
import ./helpers/districts { Lane, Village, kept_from, set_up_area, set_up_lane, set_up_village }
import ./helpers/requests {
  Details, add_account, add_area, add_household, add_resident, admin, complain, complain_from,
  correct, erase, give, household_json, report, retained_lines, set_required, withdraw,
}

with main

// ## Too few households

type Loss = moves_away | arrived_later | is_removed | is_erased | more_required

test "a retained complaint widens again when its area no longer has enough households" {
  with_server(() => {
    expect set_required(2) == 204
    lia = add_account("Lia", :liaison)
    valley = add_area(lia, "Valley")
    village = add_area(lia, "Village", valley)
    lane = add_area(lia, "Lane", village)
    _ = add_household(lia, "Inn", village)
    cottage = add_household(lia, "Cottage", lane)
    ann = add_resident(lia, "Annabel", add_household(lia, "Farm", village))
    _ = complain(lia, ann, "2026-11-03")
    expect erase(lia, ann) == 204
    _ = add_household(lia, "Mill", valley)  // Any sooner, it would take over the village's group.
    expect retained_lines() == ["{village} 2026-Q4 blasting"]

    (before, path) = (report(), "/households/{cottage}")
    status = match each(Loss.all) {
      :moves_away => lia.put(path, household_json("Cottage", none)).status()
      :arrived_later => lia.put(path, household_json("Cottage", lane, "2027-01-01")).status()
      :is_removed => lia.delete(path).status()
      :is_erased => erase(lia, add_resident(lia, "Cyrus", cottage))
      :more_required => set_required(3)
    }

    expect status == 204
    expect retained_lines() == ["{valley} 2026-Q4 blasting"]

    // A location that's been dropped doesn't come back.
    for required in [4, 2] {
      expect set_required(required) == 204
      expect retained_lines() == ["null 2026-Q4 blasting"]
    }

    expect report() == before
  })
}

test "a retained day widens to its quarter when more households are required" {
  with_server(() => {
    Village { lia, ann, bo, others, village, .. } = set_up_village()
    for resident in [ann, bo] + others { _ = complain(lia, resident, "2027-02-03") }
    expect erase(lia, ann) == 204
    expect set_required(2) == 204
    expect retained_lines() == ["{village} 2027-02-03 blasting"]
    expect set_required(3) == 204
    expect retained_lines() == ["{village} 2027-Q1 blasting"]
  })
}

test "a complaint that's already retained isn't widened when its area's group is taken over" {
  with_server(() => {
    village = add_area(admin(), "Village")
    road = set_up_area(village, 7)
    expect kept_from(road.home()) == "{road.id} 2026-Q2"

    _ = set_up_area(village, 1)
    expect set_required(6) == 204  // This has every retained complaint looked at again.
    expect kept_from(road.home()) == "{village} 2026-Q2"
    expect retained_lines() == ["{village} 2026-Q2 blasting", "{road.id} 2026-Q2 blasting"]
  })
}

// ## Cover that is taken away

test "a retained day widens once a neighbor's last complaint is moved out of it, and for good" {
  with_server(() => {
    Lane { lane, ann, bo, bo_complaint, cy_complaint, .. } = set_up_lane()
    second = complain(admin(), bo, "2026-02-03")
    expect erase(admin(), ann) == 204
    expect correct(admin(), cy_complaint, "2026-02-03", :rail).status() == 204
    expect withdraw(admin(), second).status() == 204
    expect retained_lines() == ["{lane} 2026-02-03 blasting"]

    for day in ["2026-02-04", "2026-02-03"] {
      expect correct(admin(), bo_complaint, day).status() == 204
      expect retained_lines() == ["{lane} 2026-Q1 blasting"]
    }
  })
}

test "a corrected complaint shares only its new day, and covers a month while it's in it" {
  with_server(() => {
    Lane { lane, ann, bo_complaint, .. } = set_up_lane()
    expect correct(admin(), bo_complaint, "2026-02-10").status() == 204
    expect erase(admin(), ann) == 204
    expect retained_lines() == ["{lane} 2026-02 blasting"]

    for day in ["2026-02-11", "2026-02-01", "2026-02-28"] {
      expect correct(admin(), bo_complaint, day).status() == 204
      expect retained_lines() == ["{lane} 2026-02 blasting"]
    }

    expect correct(admin(), bo_complaint, each("2026-03-01", "2026-01-31", "2025-02-10")).status()
      == 204
    expect retained_lines() == ["{lane} 2026-Q1 blasting"]
  })
}

test "a withdrawn complaint shares no day or month, even if it's withdrawn after the erasure" {
  with_server(() => {
    Lane { lane, ann, bo_complaint, .. } = set_up_lane()
    if each(true, false) {
      expect withdraw(admin(), bo_complaint).status() == 204 and erase(admin(), ann) == 204
    } else {
      expect erase(admin(), ann) == 204 and withdraw(admin(), bo_complaint).status() == 204
    }

    expect retained_lines() == ["{lane} 2026-Q1 blasting"]
  })
}

test "a retained day widens when any household's last complaint leaves it, however many remain" {
  with_server(() => {
    Lane { lane, ann, .. } = set_up_lane()
    expect erase(admin(), ann) == 204
    mill = add_household(admin(), "Mill", lane)
    late = ["Gus", "Hal"].map(name => {
      complain(admin(), add_resident(admin(), name, mill), "2026-02-03")
    })

    expect withdraw(admin(), late[0]).status() == 204
    expect retained_lines() == ["{lane} 2026-02-03 blasting"]
    expect withdraw(admin(), late[1]).status() == 204
    expect retained_lines() == ["{lane} 2026-Q1 blasting"]
  })
}

// Boris complains again that day, after his household is moved out of the lane.
test "only a complaint from a retained one's area covers it, or any if it has no location" {
  with_server(() => {
    village = add_area(admin(), "Village")
    Lane { lane, ann, bo, bo_home, bo_complaint, .. } = set_up_lane(village)
    (inn, far) = (set_up_area(village, 6).id, set_up_area(none, 6).home())
    expect kept_from(add_household(admin(), "Far", none), "2026-02-03") == "null 2026-02-03"
    expect erase(admin(), ann) == 204

    outsider = complain(admin(), add_resident(admin(), "Gus", far), "2026-02-04")
    expect withdraw(admin(), outsider).status() == 204

    expect admin().put("/households/{bo_home}", household_json("Inn", inn)).status() == 204
    elsewhere = [0, 1].map(_ => complain(admin(), bo, "2026-02-03"))
    expect withdraw(admin(), elsewhere[0]).status() == 204
    expect retained_lines() == ["{lane} 2026-02-03 blasting", "null 2026-02-03 blasting"]

    (first, last) = if each(true, false) {
      (bo_complaint, elsewhere[1])
    } else {
      (elsewhere[1], bo_complaint)
    }

    expect withdraw(admin(), first).status() == 204
    in_lane = if first == bo_complaint { "2026-Q1" } else { "2026-02-03" }
    expect retained_lines() == ["{lane} {in_lane} blasting", "null 2026-02-03 blasting"]
    expect withdraw(admin(), last).status() == 204
    expect retained_lines() == ["{lane} 2026-Q1 blasting", "null 2026-Q1 blasting"]
  })
}

test "a retained day widens when a household's last complaint is given to another household" {
  with_server(() => {
    Lane { lane, ann, bo, cy, bo_home, bo_complaint, .. } = set_up_lane()
    second = complain(admin(), bo, "2026-02-03")
    expect erase(admin(), ann) == 204
    same = Details { day: "2026-02-03" }
    expect give(admin(), second, cy, same).status() == 204
    expect give(admin(), bo_complaint, add_resident(admin(), "Gus", bo_home), same).status() == 204
    expect retained_lines() == ["{lane} 2026-02-03 blasting"]

    // Even a housemate takes it out of the lane, once their household has moved.
    taker = each(cy, add_resident(admin(), "Hal", add_household(admin(), "Mill", lane)), bo)
    if taker == bo {
      expect admin().put("/households/{bo_home}", household_json("Far", none)).status() == 204
    }

    expect give(admin(), bo_complaint, taker, same).status() == 204
    expect retained_lines() == ["{lane} 2026-Q1 blasting"]
  })
}

test "a complaint that has changed hands shares a day only for its new household" {
  with_server(() => {
    Lane { lane, ann, ann_home, cy_home, bo_complaint, .. } = set_up_lane()
    (home, period) = each(
      (add_household(admin(), "Mill", lane), "2026-02-03"),
      (ann_home, "2026-02-03"),
      (cy_home, "2026-Q1"),
    )

    gus = add_resident(admin(), "Gus", home)
    expect give(admin(), bo_complaint, gus, Details { day: "2026-02-03" }).status() == 204
    expect erase(admin(), ann) == 204
    expect retained_lines() == ["{lane} {period} blasting"]
  })
}

test "a withdrawn complaint that changes hands takes away no cover" {
  with_server(() => {
    Lane { lane, ann, bo, .. } = set_up_lane()
    withdrawn = complain_from(add_household(admin(), "Mill", lane), "2026-02-03")
    expect withdraw(admin(), withdrawn).status() == 204 and erase(admin(), ann) == 204
    expect retained_lines() == ["{lane} 2026-02-03 blasting"]

    expect give(admin(), withdrawn, bo, Details { day: "2026-02-03" }).status() == 204
    expect retained_lines() == ["{lane} 2026-02-03 blasting"]
  })
}
