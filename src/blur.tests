import ./census { Home }

const road = 1
const valley = 2
const elsewhere = 3

fn date(text: Str) -> Date { Date.parse(text) else panic("that's a date") }

fn household(number: u64) -> Uuid { Uuid { high: 0, low: number } }

fn complained(number: u64, take place: Place, day: Str) -> Complainant {
  Complainant { household_id: household(number), place, days: [date(day)] }
}

// Two households are required, and three live on the road. The author is in household 1.
fn crowd_of(take complainants: List<Complainant>) -> Crowd {
  homes = [u64(1), 2, 3].map(number => {
    Home { household_id: household(number), place: [road, valley], since: date("2020-01-01") }
  })

  census = Census { required: 2, homes }
  Crowd { groups: Groups(census, date("2026-05-10")), census, complainants, own: [household(1)] }
}

fn kept_period(take complainants: List<Complainant>, take place: Place = [road, valley]) -> Text {
  heard = Heard { place, day: date("2026-05-10"), causes: [:blasting] }
  retain(heard, crowd_of(complainants))[0].period.label()
}

test "the time widens until enough other households complained in it, or it's a quarter" {
  first = complained(2, [road], "2026-05-10")
  expect kept_period([first, complained(3, [road], "2026-05-10")]) == "2026-05-10"
  expect kept_period([first, complained(3, [road], "2026-05-31")]) == "2026-05"
  expect kept_period([first, complained(3, [road], "2026-06-01")]) == "2026-Q2"
  expect kept_period([]) == "2026-Q2"
}

test "housemates, repeats and households outside the area hide nobody" {
  second = each(
    complained(1, [road], "2026-05-10"),
    complained(2, [7, road], "2026-05-10"),
    complained(3, [valley], "2026-05-10"),
  )

  expect kept_period([complained(2, [road], "2026-05-10"), second]) == "2026-Q2"
}

test "a complaint with no location shares its time with the whole district" {
  others = [complained(2, [road], "2026-05-10"), complained(4, [9], "2026-05-10")]
  expect kept_period(others, place: [elsewhere]) == "2026-05-10"
}

test "each of a day's complaints is kept, with its cause" {
  heard = Heard { place: [elsewhere], day: date("2026-12-31"), causes: [:rail, :rail, :alarms] }
  kept = retain(heard, crowd_of([]))
  expect kept.map(each => each.cause) == [:rail, :rail, :alarms]
  expect kept.all(each => each.area_id is none and each.period.label() == "2026-Q4")
}
