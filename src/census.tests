import ./samples { date, household }

const road = 1
const village = 2
const valley = 3

fn home(number: Int, take place: Place, since: Str = "2020-01-01") -> Home {
  Home { household_id: household(number), place, since: date(since) }
}

// The complaint names the road, and is of 2026-05-10.
fn named(required: Required, take homes: List<Home>) -> Int? {
  Census { required, homes }.populous_area([road, village, valley], date("2026-05-10"))
}

test "the area widens until enough households live in it" {
  homes: List<Home> = [
    home(2, [road, village, valley]),
    home(3, [road, village, valley]),
    home(4, [village, valley]),
    home(5, [valley]),
    home(6, [9]),
  ]

  expect named(2, homes) == road
  expect named(3, homes) == village
  expect named(4, homes) == valley
  expect named(5, homes) is none
}

test "a household hides a complaint only if it had arrived by the end of that quarter" {
  expect named(2, [home(2, [road]), home(3, [road], since: "2026-06-30")]) == road
  expect named(2, [home(2, [road]), home(3, [road], since: "2026-07-01")]) is none
}

expect named(2, []) is none
