// Proves that an erased resident's home can't be found by ruling out the others. Nothing here runs.
part of blur

// The harm: a name that few homes could have led to. Someone who knows the register and the rule
// can work out what each household's complaint would name, and rule out all that name another area.
pub proof fn survives_elimination(groups: Groups, census: Census, place: Place, own: [Uuid]) {
  require every home in census.homes {
    census.homes.count(other => other.household_id == home.household_id) == 1
  }

  claim if groups.area_to_name(census, place, own) is some(named) {
    census.required <= census.homes.count(home => {
      (home.since <= groups.day or periods.is_same_quarter(home.since, groups.day))
        and not own.has(home.household_id)
        and groups.area_to_name(census, home.place, [home.household_id]) == named
    })
  }

  if groups.area_to_name(census, place, own) is some(named) {
    prove every home in census.homes {
      if groups.is_member(home, named) {
        groups.area_to_name(census, home.place, [home.household_id]) == named
      }
    } by {
      member_names_its_group(groups, census, home, named)
    }
  }
}

// The same harm, by way of a day or a month, which rules out the homes that arrived after it.
pub proof fn time_survives_elimination(
  groups: Groups,
  census: Census,
  area_id: Int?,
  period: Period,
  own: [Uuid],
) {
  require every home in census.homes {
    census.homes.count(other => other.household_id == home.household_id) == 1
  }

  require groups.hides_during(census, area_id, period, own)
  claim census.required <= census.homes.count(home => {
    (home.since <= period.first_day or period.covers(home.since))
      and not own.has(home.household_id)
      and groups.area_to_name(census, home.place, [home.household_id]) == area_id
  })

  prove every home in census.homes {
    if groups.is_in_group(home, area_id) {
      groups.area_to_name(census, home.place, [home.household_id]) == area_id
    }
  } by {
    if area_id is some(named) { member_names_its_group(groups, census, home, named) }
  }
}

// The harm: a day or a month that's kept from some homes and not from others. Someone who sees who
// else complained, and when each home arrived, could tell which kind the author's was.
pub proof fn time_is_alike_from_any_home(
  crowd: Crowd,
  others: [Complainant],
  area_id: Int?,
  day: Date,
  a: Uuid,
  b: Uuid,
) {
  require every id in [a, b] {
    crowd.census.homes.count(home => home.household_id == id) <= 1
  }

  claim Crowd { ..crowd, own: [a] }.shortest_hidden(others, area_id, day)
    == Crowd { ..crowd, own: [b] }.shortest_hidden(others, area_id, day)

  // From either home, each period is hidden just as it would be from none.
  sharing_is_alike(crowd, others, area_id, Period.around(day, :day), a)
  sharing_is_alike(crowd, others, area_id, Period.around(day, :day), b)

  // The same goes for the month,
  sharing_is_alike(crowd, others, area_id, Period.around(day, :month), a)
  sharing_is_alike(crowd, others, area_id, Period.around(day, :month), b)  // from either home.
}

// A day on which the resident complained, and who else did in its quarter.
pub data Occasion { day: Date, others: List<Complainant> }

// The harm: descriptions that are each well shared, but that few homes could have led to together.
// The resident has one home, `id`. Another home has to lead to the same area and periods, and to
// have arrived by the end of each.
pub proof fn all_survive_elimination(crowd: Crowd, place: Place, id: Uuid, occasions: [Occasion]) {
  spec homes = crowd.census.homes
  spec area_id = crowd.groups.area_to_name(crowd.census, place, [id])

  require every home in homes {
    homes.count(other => other.household_id == home.household_id) == 1
  }

  require every occasion in occasions {
    quarter_number(crowd.groups.day) <= quarter_number(occasion.day)
  }

  // With no location, it takes the district to have a group.
  require area_id is not none
    or homes.count(home => crowd.groups.is_in_group(home, none)) > crowd.census.required

  claim crowd.census.required <= homes.count(home => {
    home.household_id != id
      and crowd.groups.area_to_name(crowd.census, home.place, [home.household_id]) == area_id
      and every occasion in occasions {
        period_from(crowd, home.household_id, area_id, occasion)
            == period_from(crowd, id, area_id, occasion)
          and not period_from(crowd, id, area_id, occasion).ends_before(home.since)
      }
  })

  prove homes.count(home => home.household_id == id) <= 1
  group_had_arrived(crowd, area_id, id, occasions)
  count_of_rest(homes, home => had_arrived_for_all(crowd, home, id, area_id, occasions), id)
  prove every home in homes {
    if crowd.groups.is_in_group(home, area_id) {
      crowd.groups.area_to_name(crowd.census, home.place, [home.household_id]) == area_id
    }
  } by {
    if area_id is some(named) {
      member_names_its_group(crowd.groups, crowd.census, home, named)
    }
  }

  prove every home in homes {
    every occasion in occasions {
      period_from(crowd, home.household_id, area_id, occasion)
        == period_from(crowd, id, area_id, occasion)
    }
  } by {
    time_is_alike_from_any_home(
      crowd, occasion.others, area_id, occasion.day, home.household_id, id,
    )
  }
}

// ## Steps toward those

pub spec fn period_from(crowd: Crowd, id: Uuid, area_id: Int?, occasion: Occasion) -> Period {
  Crowd { ..crowd, own: [id] }.shortest_hidden(occasion.others, area_id, occasion.day)
}

spec fn had_arrived_for_all(
  crowd: Crowd,
  home: Home,
  id: Uuid,
  area_id: Int?,
  occasions: [Occasion],
) -> Bool {
  crowd.groups.is_in_group(home, area_id) and every occasion in occasions {
    not period_from(crowd, id, area_id, occasion).ends_before(home.since)
  }
}

// The homes that had arrived by the end of the period that ends first had arrived for them all.
proof fn group_had_arrived(crowd: Crowd, area_id: Int?, id: Uuid, occasions: [Occasion]) {
  spec homes = crowd.census.homes

  require homes.count(home => crowd.groups.is_in_group(home, area_id)) > crowd.census.required
  require every occasion in occasions {
    quarter_number(crowd.groups.day) <= quarter_number(occasion.day)
  }

  claim homes.count(home => had_arrived_for_all(crowd, home, id, area_id, occasions))
    > crowd.census.required

  if occasions.size > 0 {
    group_had_arrived(crowd, area_id, id, occasions[1..])
    spec first = period_from(crowd, id, area_id, occasions[0])
    prove homes.count(
      home => crowd.groups.is_in_group(home, area_id) and not first.ends_before(home.since)
    ) > crowd.census.required

    // Either one of the rest ends first, or this one does.
    prove (every home in homes {
      if had_arrived_for_all(crowd, home, id, area_id, occasions[1..]) {
        had_arrived_for_all(crowd, home, id, area_id, occasions)
      }
    })
      or (every home in homes {
        if crowd.groups.is_in_group(home, area_id) and not first.ends_before(home.since) {
          had_arrived_for_all(crowd, home, id, area_id, occasions)
        }
      })
  }
}

proof fn sharing_is_alike(
  crowd: Crowd,
  others: [Complainant],
  area_id: Int?,
  period: Period,
  id: Uuid,
) {
  require crowd.census.homes.count(home => home.household_id == id) <= 1
  claim Crowd { ..crowd, own: [id] }.is_hidden_during(others, area_id, period)
    == Crowd { ..crowd, own: [] }.is_hidden_during(others, area_id, period)

  arrival_is_alike(crowd.groups, crowd.census, area_id, period, id)
  all_but_one(who_complained(others, area_id, period).keys(), id)
}

proof fn all_but_one(ids: [Uuid], id: Uuid) {
  require ids.count(other => other == id) <= 1
  claim ids.count(other => not [id].has(other)) >= ids.size - 1
}

// With one own home, whether a group had arrived doesn't depend on which it is.
proof fn arrival_is_alike(groups: Groups, census: Census, area_id: Int?, period: Period, id: Uuid) {
  require census.homes.count(home => home.household_id == id) <= 1
  claim groups.hides_during(census, area_id, period, [id])
    == groups.hides_during(census, area_id, period, [])

  count_of_rest(census.homes, home => {
    groups.is_in_group(home, area_id)
      and (home.since <= period.first_day or period.covers(home.since))
  }, id)
}

proof fn member_names_its_group(groups: Groups, census: Census, home: Home, area: Int) {
  require census.homes.count(other => other.household_id == home.household_id) == 1
  require census.homes.count(other => groups.is_member(other, area)) > census.required
  require groups.is_member(home, area)
  claim groups.area_to_name(census, home.place, [home.household_id]) == area

  count_of_rest(census.homes, other => groups.is_member(other, area), home.household_id)

  // Its group is large enough without it, and no smaller area around it has a group.
  prove groups.hides(census, area, [home.household_id])
  prove every other in home.place {
    if groups.hides(census, other, [home.household_id]) { groups.areas.has(other) }
  }
}

proof fn count_of_rest(homes: [Home], counts: fn(Home) -> Bool, id: Uuid) {
  claim homes.count(home => counts(home) and not [id].has(home.household_id))
    >= homes.count(counts) - homes.count(home => home.household_id == id)
}
