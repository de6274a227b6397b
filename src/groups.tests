import random
import uuid { Uuid }
import ./blur { Crowd }
import ./census { Place }
import ./model { House, Model }
import ./samples { date, household }

fn place_in(district: Model, area_id: Int?) -> Place {
  var place = Place(), next = area_id
  while next is some(area) {
    place.push(area)
    next = district.parents[area - 1]
  }

  place
}

// Up to ten areas, which may all be nested. Most pools are near the required number, and the
// households are in no order.
fn any_district(edit rng: random.Rng) -> Model {
  var district = Model { parents: [], required: 2 + rng.below(2) }
  for area in 0..=rng.below(11) {
    area_id = if area == 0 { none } else { some(area) }
    if area > 0 {
      parent = [area - 1, rng.below(area)][rng.below(2)]
      district.parents.push(if parent == 0 { none } else { parent })
    }

    for _ in 0..[0, 0, 1, 2, 3, 4, 4, 5][rng.below(8)] {
      since = ["2020-01-01", "2020-01-01", "2026-06-30", "2026-07-01"][rng.below(4)]
      district.houses.push(House { area: area_id, since })
    }
  }

  rng.shuffle(edit district.houses)
  district
}

fn census_of(district: Model) -> Census {
  homes = List.filled_by(district.houses.size, number => {
    House { area, since, .. } = district.houses[number]
    Home { household_id: household(number), place: place_in(district, area), since: date(since) }
  })

  Census { required: district.required, homes }
}

fn area_named(groups: Groups, census: Census, home: Home, own: [Uuid]) -> Int? {
  Crowd { census, groups, own }.area_to_name(home.place)
}

test "each home's complaint names the area that a plain model gives it" {
  day = date("2026-05-10")
  for seed in 0..2000 {
    var rng = random.new(seed)
    district = any_district(edit rng)
    census = census_of(district)
    homes = census.homes
    groups = Groups(census, day)
    for number, house in district.houses {
      // The second is a resident who has moved.
      for own in [List.filled(1, number), [number, rng.below(homes.size)]] {
        expect area_named(groups, census, homes[number], own.map(household))
          == district.area_at_erasure(house.area, "2026-Q2", own)
      }
    }
  }
}

// This knows nothing of how the groups are made.
test "no home is left out of the groups, once enough have arrived to make one" {
  for seed in 0..2000 {
    var rng = random.new(seed)
    census = census_of(any_district(edit rng))
    day = date("2026-05-10")
    groups = Groups(census, day)
    arrived = census.homes.filter(home => home.since < date("2026-07-01"))
    if arrived.size <= census.required { continue }

    named = arrived.map(home => area_named(groups, census, home, [home.household_id]))
    for home in census.homes {
      area_id = area_named(groups, census, home, [home.household_id])
      expect named.count(other => other == area_id) > census.required
    }
  }
}
