// Who lives where, and so which areas are populous enough to be named.
import sql { Row }
import time { Date }
import uuid { Uuid }
import ./periods { quarter_number }

// How many households have to share a description. With one, it would describe that household.
pub type Required = Int where it >= 2

// An area's id, and then those of the areas around it, from the smallest to the largest.
pub type Place = List<Int>

// A household that has been in its place since that day. Outside the district, the place is empty.
pub data Home is Row { household_id: Uuid, place: Place, since: Date }

// One that arrived after the quarter of `day` couldn't have complained then, so it hides nobody.
pub fn Home.arrived_by_quarter_of(self, day: Date) -> Bool {
  claim result == (@since <= day or periods.is_same_quarter(@since, day))

  quarter_number(@since) <= quarter_number(day)
}

pub data Census { required: Required, homes: List<Home> }

// Returns the smallest area of `place` where enough households live. This is how a complaint widens
// after it's been retained. Its first area is chosen in blur.stet.
pub fn Census.populous_area(self, place: Place, day: Date) -> Int? {
  claim (result is none) == every area in place { @others_in(area, day, []) < @required }
  claim if result is some(named) {
    any i in 0..place.size {
      place[i] == named
        and @others_in(named, day, []) >= @required
        and every smaller in place[..i] { @others_in(smaller, day, []) < @required }
    }
  }

  // The harm: an area that points to a few homes.
  claim if result is some(named) { @homes.count(home => home.place.has(named)) >= @required }

  for area in place {
    living = @homes.count(home => home.place.has(area) and home.arrived_by_quarter_of(day))
    if living >= @required { return area }
  }

  none
}

pub spec fn Census.others_in(self, area: Int, day: Date, own: [Uuid]) -> Int {
  @homes.count(home => {
    home.place.has(area)
      and (home.since <= day or periods.is_same_quarter(home.since, day))
      and not own.has(home.household_id)
  })
}
