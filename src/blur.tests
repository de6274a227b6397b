import ./census { Home }
import ./samples { date, household }

const road = 1
const valley = 2
const elsewhere = 3

fn complained(number: Int, take place: Place, day: Str) -> Complainant {
  Complainant { household_id: household(number), place, days: [date(day)] }
}

// Two households are required, and three live on the road. The author is in household 1. There's
// one more outside the district for each day in `arrivals`.
fn crowd_of(arrivals: [Str] = []) -> Crowd {
  var homes = [1, 2, 3].map(number => {
    Home { household_id: household(number), place: [road, valley], since: date("2020-01-01") }
  })

  for i, since in arrivals {
    homes.push(Home { household_id: household(10 + i), place: [], since: date(since) })
  }

  census = Census { required: 2, homes }
  Crowd { groups: Groups(census, date("2026-05-10")), census, own: [household(1)] }
}

fn kept_period(
  others: [Complainant],
  take place: Place = [road, valley],
  arrivals: [Str] = [],
) -> Text {
  heard = Heard { place, day: date("2026-05-10"), causes: [:blasting] }
  retain(heard, others, crowd_of(arrivals))[0].period.label()
}

// The author's housemate and one neighbor complained on the same day. One more household is needed.
fn two_and(take third: Complainant) -> List<Complainant> {
  [complained(1, [road], "2026-05-10"), complained(2, [road], "2026-05-10"), third]
}

test "the time widens until enough households complained in it, or it's a quarter" {
  expect kept_period(two_and(complained(3, [road], "2026-05-10"))) == "2026-05-10"
  expect kept_period(two_and(complained(3, [road], "2026-05-31"))) == "2026-05"
  expect kept_period(two_and(complained(3, [road], "2026-06-01"))) == "2026-Q2"
  expect kept_period([]) == "2026-Q2"
}

test "repeats and households outside the area hide nobody" {
  third = each(
    complained(1, [road], "2026-05-10"),
    complained(2, [7, road], "2026-05-10"),
    complained(3, [valley], "2026-05-10"),
  )

  expect kept_period(two_and(third)) == "2026-Q2"
}

test "a resident's own households are never the required others" {
  others = two_and(complained(4, [road], "2026-05-10"))
  var crowd = crowd_of()
  heard = Heard { place: [road, valley], day: date("2026-05-10"), causes: [:rail] }
  expect retain(heard, others, crowd)[0].period.label() == "2026-05-10"
  crowd.own.push(household(4))
  expect retain(heard, others, crowd)[0].period.label() == "2026-Q2"
}

test "a complaint with no location shares its time with the whole district" {
  others = two_and(complained(4, [9], "2026-05-10"))
  expect kept_period(others, place: [elsewhere], arrivals: ["2020-01-01"]) == "2026-05-10"
}

test "with no location, a day or a month waits for the district's group to have arrived" {
  others = two_and(complained(3, [road], "2026-05-10"))
  (third, period) = each(
    ("2026-05-10", "2026-05-10"),
    ("2026-05-11", "2026-05"),
    ("2026-05-31", "2026-05"),
    ("2026-06-01", "2026-Q2"),
  )

  expect kept_period(others, [elsewhere], ["2020-01-01", "2020-01-01", third, "2026-06-30"])
    == period
}

test "with no location, the quarter is kept if the district has no group" {
  others = two_and(complained(3, [road], "2026-05-10"))
  expect kept_period(others, place: [elsewhere]) == "2026-Q2"

  // Two households are a pool, and too few for a group.
  var crowd = crowd_of()
  _ = crowd.census.homes.remove(0)
  crowd.groups = Groups(crowd.census, date("2026-05-10"))
  heard = Heard { place: [road, valley], day: date("2026-05-10"), causes: [:rail] }
  expect retain(heard, others, crowd)[0].period.label() == "2026-Q2"
}

test "each of a day's complaints is kept, with its cause" {
  heard = Heard { place: [elsewhere], day: date("2026-12-31"), causes: [:rail, :rail, :alarms] }
  kept = retain(heard, [], crowd_of())
  expect kept.map(each => each.cause) == [:rail, :rail, :alarms]
  expect kept.all(each => each.area_id is none and each.period.label() == "2026-Q4")
}
