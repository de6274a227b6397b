// Someone who knows the register and the rule can work out what each home's complaint would have
// kept, and rule out every home that gives another answer. These proofs show that enough are left.
// They're about specs.stet, which `retain` is proved to follow. Nothing here runs.
//
// For any resident, one description at a time:
// - `period_fits_enough_homes` carries the promise that move-in dates can't narrow down a kept day
//   or month.
// - `area_fits_enough_homes` carries the same promise for a named area. It's that proof's case for
//   the groups' quarter.
//
// For a resident with one home:
// - `period_is_alike_from_any_home` carries the promise that which period is kept says nothing of
//   which home it was.
// - `all_together_fit_enough_homes` carries the promise for all of their complaints together. It
//   uses the proof above, but doesn't cover it, since that one is about any two homes.
//
// Neither pair covers the other. The first doesn't compare periods or join complaints, and the
// second doesn't hold for someone who has had several homes.
part of blur

// ## Terms

// What a resident would be hidden among, if this were their only home.
pub spec fn from_home(crowd: Crowd, id: Uuid) -> Crowd { Crowd { ..crowd, own: [id] } }

// The area that this home's own complaints would name.
pub spec fn area_from(crowd: Crowd, home: Home) -> Int? {
  specs.area_to_name(from_home(crowd, home.household_id), home.place)
}

// A day on which the resident complained, and who else did in its quarter.
pub data Occasion { day: Date, others: List<Complainant> }

// The period that would be kept if the complaint had come from this home.
pub spec fn period_from(crowd: Crowd, id: Uuid, area_id: Int?, occasion: Occasion) -> Period {
  specs.period_to_name(from_home(crowd, id), occasion.others, area_id, occasion.day)
}

pub spec fn lists_each_home_once(census: Census) -> Bool {
  every home in census.homes {
    census.homes.count(other => other.household_id == home.household_id) == 1
  }
}

// ## Any resident

// The harm: a day or a month that rules out most of a group, since they arrived after it. Each one
// that's kept meets the second `require`, by `specs.may_keep`.
pub proof fn period_fits_enough_homes(crowd: Crowd, area_id: Int?, period: Period) {
  require lists_each_home_once(crowd.census)
  require specs.enough_arrived(crowd, area_id, period)

  claim crowd.census.required <= crowd.census.homes.count(home => {
    specs.arrived_by_end_of(home, period)
      and not crowd.own.has(home.household_id)
      and area_from(crowd, home) == area_id
  })

  group_names_one_area(crowd, area_id)
}

// The harm: an area that few homes' complaints would name.
pub proof fn area_fits_enough_homes(crowd: Crowd, place: Place) {
  require lists_each_home_once(crowd.census)

  claim if specs.area_to_name(crowd, place) is some(named) {
    crowd.census.required <= crowd.census.homes.count(home => {
      specs.arrived_by_end_of(home, Period.around(crowd.groups.day, :quarter))
        and not crowd.own.has(home.household_id)
        and area_from(crowd, home) == named
    })
  }

  if specs.area_to_name(crowd, place) is some(named) {
    period_fits_enough_homes(crowd, named, Period.around(crowd.groups.day, :quarter))
  }
}

// ## A resident with one home

// The harm: a day or a month that's kept from some homes and not from others. Someone who sees who
// else complained, and when each home arrived, could tell which kind the author's was.
pub proof fn period_is_alike_from_any_home(
  crowd: Crowd,
  area_id: Int?,
  occasion: Occasion,
  a: Uuid,
  b: Uuid,
) {
  require every id in [a, b] {
    crowd.census.homes.count(home => home.household_id == id) <= 1
  }

  claim period_from(crowd, a, area_id, occasion) == period_from(crowd, b, area_id, occasion)

  // From either home, the day and the month may be kept just when they could be from none.
  spec day = Period.around(occasion.day, :day)
  spec month = Period.around(occasion.day, :month)
  one_home_makes_no_difference(crowd, occasion.others, area_id, day, a)
  one_home_makes_no_difference(crowd, occasion.others, area_id, day, b)
  one_home_makes_no_difference(crowd, occasion.others, area_id, month, a)
  one_home_makes_no_difference(crowd, occasion.others, area_id, month, b)
}

// The harm: descriptions that are each well shared, but that few homes could have led to together.
// The resident has one home, `id`. Another home has to lead to the same area and periods, and to
// have arrived by the end of each.
pub proof fn all_together_fit_enough_homes(
  crowd: Crowd,
  place: Place,
  id: Uuid,
  occasions: [Occasion],
) {
  spec homes = crowd.census.homes
  spec area_id = specs.area_to_name(from_home(crowd, id), place)

  require lists_each_home_once(crowd.census)
  require every occasion in occasions {
    quarter_number(crowd.groups.day) <= quarter_number(occasion.day)
  }

  // With no location, it takes the district to have a group.
  require area_id is not none
    or homes.count(home => crowd.groups.counts_toward(home, none)) > crowd.census.required

  claim crowd.census.required <= homes.count(home => {
    home.household_id != id and area_from(crowd, home) == area_id and every occasion in occasions {
      period_from(crowd, home.household_id, area_id, occasion)
          == period_from(crowd, id, area_id, occasion)
        and specs.arrived_by_end_of(home, period_from(crowd, id, area_id, occasion))
    }
  })

  prove homes.count(home => home.household_id == id) <= 1
  enough_arrived_for_all(crowd, area_id, id, occasions)
  count_of_rest(homes, home => arrived_for_all(crowd, home, id, area_id, occasions), id)
  group_names_one_area(crowd, area_id)
  prove every home in homes {
    every occasion in occasions {
      period_from(crowd, home.household_id, area_id, occasion)
        == period_from(crowd, id, area_id, occasion)
    }
  } by {
    period_is_alike_from_any_home(crowd, area_id, occasion, home.household_id, id)
  }
}

// ## Steps toward those

proof fn group_names_one_area(crowd: Crowd, area_id: Int?) {
  spec homes = crowd.census.homes

  require lists_each_home_once(crowd.census)
  require homes.count(home => crowd.groups.counts_toward(home, area_id)) > crowd.census.required

  claim every home in homes {
    if crowd.groups.counts_toward(home, area_id) { area_from(crowd, home) == area_id }
  } by {
    if area_id is some(area) { member_names_its_area(crowd, home, area) }
  }
}

proof fn member_names_its_area(crowd: Crowd, home: Home, area: Int) {
  spec homes = crowd.census.homes
  spec theirs = from_home(crowd, home.household_id)

  require homes.count(other => other.household_id == home.household_id) == 1
  require homes.count(other => crowd.groups.counts_toward(other, area)) > crowd.census.required
  require crowd.groups.counts_toward(home, area)

  claim area_from(crowd, home) == area

  count_of_rest(homes, other => crowd.groups.counts_toward(other, area), home.household_id)

  // Its group is large enough without it, and no smaller area around it has a group.
  prove specs.enough_in_group(theirs, area)
  prove every other in home.place {
    if specs.enough_in_group(theirs, other) { crowd.groups.areas.has(other) }
  }
}

// Whether the home counts toward the group, and had arrived by the end of every period that's kept.
spec fn arrived_for_all(
  crowd: Crowd,
  home: Home,
  id: Uuid,
  area_id: Int?,
  occasions: [Occasion],
) -> Bool {
  crowd.groups.counts_toward(home, area_id) and every occasion in occasions {
    specs.arrived_by_end_of(home, period_from(crowd, id, area_id, occasion))
  }
}

// The homes that had arrived by the end of the period that ends first had arrived for them all.
proof fn enough_arrived_for_all(crowd: Crowd, area_id: Int?, id: Uuid, occasions: [Occasion]) {
  spec homes = crowd.census.homes

  require homes.count(home => crowd.groups.counts_toward(home, area_id)) > crowd.census.required
  require every occasion in occasions {
    quarter_number(crowd.groups.day) <= quarter_number(occasion.day)
  }

  claim homes.count(home => arrived_for_all(crowd, home, id, area_id, occasions))
    > crowd.census.required

  if occasions.size > 0 {
    enough_arrived_for_all(crowd, area_id, id, occasions[1..])
    spec first = period_from(crowd, id, area_id, occasions[0])
    prove homes.count(home => {
      crowd.groups.counts_toward(home, area_id) and specs.arrived_by_end_of(home, first)
    }) > crowd.census.required

    // Either one of the rest ends first, or this one does.
    prove (every home in homes {
      if arrived_for_all(crowd, home, id, area_id, occasions[1..]) {
        arrived_for_all(crowd, home, id, area_id, occasions)
      }
    })
      or (every home in homes {
        if crowd.groups.counts_toward(home, area_id) and specs.arrived_by_end_of(home, first) {
          arrived_for_all(crowd, home, id, area_id, occasions)
        }
      })
  }
}

// If more than the required number count, that number still do without any one of them.
proof fn one_home_makes_no_difference(
  crowd: Crowd,
  others: [Complainant],
  area_id: Int?,
  period: Period,
  id: Uuid,
) {
  require crowd.census.homes.count(home => home.household_id == id) <= 1
  claim specs.may_keep(from_home(crowd, id), others, area_id, period)
    == specs.may_keep(Crowd { ..crowd, own: [] }, others, area_id, period)

  count_of_rest(crowd.census.homes, home => {
    crowd.groups.counts_toward(home, area_id) and specs.arrived_by_end_of(home, period)
  }, id)

  all_but_one(specs.who_complained(others, area_id, period).keys(), id)
}

proof fn count_of_rest(homes: [Home], counts: fn(Home) -> Bool, id: Uuid) {
  claim homes.count(home => counts(home) and not [id].has(home.household_id))
    >= homes.count(counts) - homes.count(home => home.household_id == id)
}

proof fn all_but_one(ids: [Uuid], id: Uuid) {
  require ids.count(other => other == id) <= 1
  claim ids.count(other => not [id].has(other)) >= ids.size - 1
}
