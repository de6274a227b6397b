// Decides what's kept of an erased resident's complaints. Nothing here reads the database.
import sql { Row }
import time { Date }
import uuid { Uuid }
import ./causes { Cause }
import ./census { Census, Home, Place }
import ./groups { Groups }
import ./periods { Period, quarter_number }

// The resident's complaints from one place on one day, with a cause for each.
pub data Heard is Row { place: Place, day: Date, causes: List<Cause> }

// The days on which a household complained from one place.
pub data Complainant is Row { household_id: Uuid, place: Place, days: List<Date> }

// What the resident can be hidden among in one quarter. `complainants` leaves out their own
// complaints. `own` has their household, and any other that they've complained from.
pub data Crowd { census: Census, groups: Groups, complainants: List<Complainant>, own: List<Uuid> }

// All that's left of a complaint. It has no text, and nothing that leads to a person.
pub data Retained is Row { area_id: Int?, period: Period, cause: Cause }

pub fn retain(heard: Heard, crowd: Crowd) -> List<Retained> {
  // Groups for a later quarter would count homes that hadn't arrived.
  require quarter_number(crowd.groups.day) <= quarter_number(heard.day)

  // Each complaint is still counted, under its cause and in its quarter.
  claim result.map(kept => kept.cause) == heard.causes
  claim every kept in result { periods.is_same_quarter(kept.period.first_day, heard.day) }

  // What's kept is true, and enough other households share it.
  claim every kept in result {
    kept.period.covers(heard.day)
      and (kept.period.grain == :quarter or crowd.is_hidden_during(kept.area_id, kept.period))
  }

  claim every kept in result {
    match kept.area_id {
      some(area) => heard.place.has(area) and crowd.is_hidden_in(area)
      none => not heard.place.any(area => crowd.is_hidden_in(area))
    }
  }

  // The harm: an area where few others live.
  claim every kept in result {
    if kept.area_id is some(area) {
      crowd.census.others_in(area, heard.day, crowd.own) >= crowd.census.required
    }
  }

  // It's widened no further than that: no smaller area would do, and no shorter period.
  claim every kept in result {
    every i in 0..heard.place.size {
      if crowd.is_hidden_in(heard.place[i]) {
        kept.area_id is some(area) and heard.place[..i + 1].has(area)
      }
    }
  }

  claim every kept in result {
    if crowd.is_hidden_during(kept.area_id, Period.around(heard.day, :day)) {
      kept.period.grain == :day
    } else if crowd.is_hidden_during(kept.area_id, Period.around(heard.day, :month)) {
      kept.period.grain == :month
    }
  }

  // The harm: a month or a quarter that still tells which of its days the complaint was on.
  claim every kept in result {
    every day: Date {
      if kept.period.covers(day) { kept.period == Period.around(day, kept.period.grain) }
    }
  }

  // This ties the result to the proofs below, which compare one home with another.
  claim every kept in result {
    kept.area_id == crowd.groups.area_to_name(crowd.census, heard.place, crowd.own)
      and kept.period == crowd.shortest_hidden(kept.area_id, heard.day)
  }

  area_id = crowd.groups.area_to_name(crowd.census, heard.place, crowd.own)
  period = crowd.period_to_name(area_id, heard.day)
  heard.causes.map(cause => Retained { area_id, period, cause })
}

fn Crowd.period_to_name(self, area_id: Int?, day: Date) -> Period {
  claim result == @shortest_hidden(area_id, day)

  for grain in [periods.Grain.day, :month] {
    period = Period.around(day, grain)
    if @shares(area_id, period) and @groups.had_arrived(@census, area_id, period, @own) {
      return period
    }
  }

  Period.around(day, :quarter)
}

// Whether enough households complained from the area in the period. With no area, they may be
// anywhere in the district. It takes more than the required number, so that the answer is the same
// whichever home is the resident's.
pub fn Crowd.shares(self, area_id: Int?, period: Period) -> Bool {
  claim result == @is_shared(area_id, period)

  // A household that has moved is listed once for each place, so this counts the distinct ones.
  sharing = @complainants.filter(complainant => {
    (area_id is not some(area) or complainant.place.has(area))
      and complainant.days.any(day => period.covers(day))
  })

  households = Set.of(sharing.map(complainant => complainant.household_id))
  households.size > @census.required
    and households.keys().count(id => not @own.has(id)) >= @census.required
}

pub spec fn Crowd.is_hidden_in(self, area: Int) -> Bool { @groups.hides(@census, area, @own) }

pub spec fn Crowd.is_hidden_during(self, area_id: Int?, period: Period) -> Bool {
  @is_shared(area_id, period) and @groups.hides_during(@census, area_id, period, @own)
}

pub spec fn Crowd.is_shared(self, area_id: Int?, period: Period) -> Bool {
  households = who_complained(@complainants, area_id, period)
  households.size > @census.required
    and households.keys().count(id => not @own.has(id)) >= @census.required
}

spec fn who_complained(complainants: [Complainant], area_id: Int?, period: Period) -> Set<Uuid> {
  Set.of(
    complainants
      .filter(other => {
        (if area_id is some(area) { other.place.has(area) } else { true })
          and other.days.any(day => period.covers(day))
      })
      .map(other => other.household_id)
  )
}

pub spec fn Crowd.shortest_hidden(self, area_id: Int?, day: Date) -> Period {
  if @is_hidden_during(area_id, Period.around(day, :day)) { return Period.around(day, :day) }
  if @is_hidden_during(area_id, Period.around(day, :month)) { return Period.around(day, :month) }
  Period.around(day, :quarter)
}

// The harm: a day or a month that's kept from some homes and not from others. Someone who sees who
// else complained, and when each home arrived, could tell which kind the author's was.
pub proof fn time_is_alike_from_any_home(crowd: Crowd, area_id: Int?, day: Date, a: Uuid, b: Uuid) {
  require every id in [a, b] {
    crowd.census.homes.count(home => home.household_id == id) <= 1
  }

  claim Crowd { ..crowd, own: [a] }.shortest_hidden(area_id, day)
    == Crowd { ..crowd, own: [b] }.shortest_hidden(area_id, day)

  // From either home, each period is hidden just as it would be from none.
  sharing_is_alike(crowd, area_id, Period.around(day, :day), a)
  sharing_is_alike(crowd, area_id, Period.around(day, :day), b)
  sharing_is_alike(crowd, area_id, Period.around(day, :month), a)  // The same goes for the month,
  sharing_is_alike(crowd, area_id, Period.around(day, :month), b)  // from either home.
}

// The harm: descriptions that are each well shared, but that few homes could have led to together.
// The resident has one home, `id`. Each of `days` has the complainants of its quarter. Another home
// has to lead to the same area and periods, and to have arrived by the end of each.
pub proof fn all_survive_elimination(
  crowd: Crowd,
  place: Place,
  id: Uuid,
  days: [(Date, List<Complainant>)],
) {
  spec homes = crowd.census.homes
  spec area_id = crowd.groups.area_to_name(crowd.census, place, [id])

  require every home in homes {
    homes.count(other => other.household_id == home.household_id) == 1
  }

  require every (day, _) in days { quarter_number(crowd.groups.day) <= quarter_number(day) }

  // With no location, it takes the district to have a group.
  require area_id is not none
    or homes.count(home => crowd.groups.is_in_group(home, none)) > crowd.census.required

  claim crowd.census.required <= homes.count(home => {
    home.household_id != id
      and crowd.groups.area_to_name(crowd.census, home.place, [home.household_id]) == area_id
      and every day in days {
        crowd.period_from(home.household_id, area_id, day) == crowd.period_from(id, area_id, day)
          and not crowd.period_from(id, area_id, day).ends_before(home.since)
      }
  })

  prove homes.count(home => home.household_id == id) <= 1
  group_had_arrived(crowd, area_id, id, days)
  groups.count_of_rest(homes, home => crowd.had_arrived_for_all(home, id, area_id, days), id)
  prove every home in homes {
    if crowd.groups.is_in_group(home, area_id) {
      crowd.groups.area_to_name(crowd.census, home.place, [home.household_id]) == area_id
    }
  } by {
    if area_id is some(named) {
      groups.member_names_its_group(crowd.groups, crowd.census, home, named)
    }
  }

  prove every home in homes {
    every day in days {
      crowd.period_from(home.household_id, area_id, day) == crowd.period_from(id, area_id, day)
    }
  } by {
    time_is_alike_from_any_home(
      Crowd { ..crowd, complainants: day.1 },
      area_id,
      day.0,
      home.household_id,
      id,
    )
  }
}

pub spec fn Crowd.period_from(
  self,
  id: Uuid,
  area_id: Int?,
  day: (Date, List<Complainant>),
) -> Period {
  Crowd { ..self, complainants: day.1, own: [id] }.shortest_hidden(area_id, day.0)
}

spec fn Crowd.had_arrived_for_all(
  self,
  home: Home,
  id: Uuid,
  area_id: Int?,
  days: [(Date, List<Complainant>)],
) -> Bool {
  @groups.is_in_group(home, area_id)
    and every day in days { not @period_from(id, area_id, day).ends_before(home.since) }
}

// The homes that had arrived by the end of the period that ends first had arrived for them all.
proof fn group_had_arrived(
  crowd: Crowd,
  area_id: Int?,
  id: Uuid,
  days: [(Date, List<Complainant>)],
) {
  spec homes = crowd.census.homes

  require homes.count(home => crowd.groups.is_in_group(home, area_id)) > crowd.census.required
  require every (day, _) in days { quarter_number(crowd.groups.day) <= quarter_number(day) }

  claim homes.count(home => crowd.had_arrived_for_all(home, id, area_id, days))
    > crowd.census.required

  if days.size > 0 {
    group_had_arrived(crowd, area_id, id, days[1..])
    spec first = crowd.period_from(id, area_id, days[0])
    prove homes.count(
      home => crowd.groups.is_in_group(home, area_id) and not first.ends_before(home.since)
    ) > crowd.census.required

    // Either one of the rest ends first, or this one does.
    prove (every home in homes {
      if crowd.had_arrived_for_all(home, id, area_id, days[1..]) {
        crowd.had_arrived_for_all(home, id, area_id, days)
      }
    })
      or (every home in homes {
        if crowd.groups.is_in_group(home, area_id) and not first.ends_before(home.since) {
          crowd.had_arrived_for_all(home, id, area_id, days)
        }
      })
  }
}

proof fn sharing_is_alike(crowd: Crowd, area_id: Int?, period: Period, id: Uuid) {
  require crowd.census.homes.count(home => home.household_id == id) <= 1
  claim Crowd { ..crowd, own: [id] }.is_hidden_during(area_id, period)
    == Crowd { ..crowd, own: [] }.is_hidden_during(area_id, period)

  groups.arrival_is_alike(crowd.groups, crowd.census, area_id, period, id)
  all_but_one(who_complained(crowd.complainants, area_id, period).keys(), id)
}

proof fn all_but_one(ids: [Uuid], id: Uuid) {
  require ids.count(other => other == id) <= 1
  claim ids.count(other => not [id].has(other)) >= ids.size - 1
}
