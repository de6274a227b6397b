// Who lives where, and so which areas are populous enough to be named.
import sql { Row }
import time { Date }
import uuid { Uuid }
import ./periods { quarter_number }

// How many households have to share a description. With one, it would describe that household.
pub type Required = Int where it >= 2

// An area's id, and then those of the areas around it, from the smallest to the largest.
pub type Place = List<Int>

// A household that lives in the district now, and has been in its place since that day.
pub data Home is Row { household_id: Uuid, place: Place, since: Date }

pub data Census { required: Required, homes: List<Home> }

// Returns the smallest area of `place` where enough households live that aren't in `own`. One that
// arrived after the quarter of `day` couldn't have complained then, so it hides nobody.
pub fn Census.area_to_name(self, place: Place, day: Date, own: [Uuid]) -> Int? {
  claim (result is none) == every area in place { @others_in(area, day, own) < @required }
  claim if result is some(named) {
    any i in 0..place.size {
      place[i] == named
        and @others_in(named, day, own) >= @required
        and every smaller in place[..i] { @others_in(smaller, day, own) < @required }
    }
  }

  // The harm: an area that points to a few homes.
  claim if result is some(named) { @homes.count(home => home.place.has(named)) >= @required }

  quarter = quarter_number(day)
  for area in place {
    others = @homes.count(home => {
      home.place.has(area)
        and quarter_number(home.since) <= quarter
        and not own.has(home.household_id)
    })

    if others >= @required { return area }
  }

  none
}

// The harm: a name that few homes could have led to. Someone who knows the register and the rule
// can work out what each household's complaint would name, and rule out all that name another area.
pub proof fn survives_elimination(census: Census, place: Place, day: Date, own: [Uuid]) {
  require every home in census.homes {
    census.homes.count(other => other.household_id == home.household_id) == 1
  }

  claim if census.area_to_name(place, day, own) is some(named) {
    census.required <= census.homes.count(home => {
      (home.since <= day or periods.is_same_quarter(home.since, day))
        and not own.has(home.household_id)
        and census.area_to_name(home.place, day, [home.household_id]) == named
    })
  }
}

pub spec fn Census.others_in(self, area: Int, day: Date, own: [Uuid]) -> Int {
  @homes.count(home => {
    home.place.has(area)
      and (home.since <= day or periods.is_same_quarter(home.since, day))
      and not own.has(home.household_id)
  })
}
