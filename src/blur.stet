// Decides what's kept of an erased resident's complaints. Nothing here reads the database.
part elimination

import sql { Row }
import time { Date }
import uuid { Uuid }
import ./causes { Cause }
import ./census { Census, Home, Place }
import ./groups { Groups }
import ./periods { Period, quarter_number }

// The resident's complaints from one place on one day, with a cause for each.
pub data Heard is Row { place: Place, day: Date, causes: List<Cause> }

// The days on which a household complained from one place.
pub data Complainant is Row { household_id: Uuid, place: Place, days: List<Date> }

// The homes that the resident can be hidden among. `own` has their household, and any other that
// they've complained from.
pub data Crowd { census: Census, groups: Groups, own: List<Uuid> }

// All that's left of a complaint. It has no text, and nothing that leads to a person.
pub data Retained is Row { area_id: Int?, period: Period, cause: Cause }

// `others` is who else complained in the same quarter.
pub fn retain(heard: Heard, others: [Complainant], crowd: Crowd) -> List<Retained> {
  // Groups for a later quarter would count homes that hadn't arrived.
  require quarter_number(crowd.groups.day) <= quarter_number(heard.day)

  // Each complaint is still counted, under its cause and in its quarter.
  claim result.map(kept => kept.cause) == heard.causes
  claim every kept in result { periods.is_same_quarter(kept.period.first_day, heard.day) }

  // What's kept is true, and enough other households share it.
  claim every kept in result {
    kept.period.covers(heard.day)
      and (kept.period.grain == :quarter
        or crowd.is_hidden_during(others, kept.area_id, kept.period))
  }

  claim every kept in result {
    match kept.area_id {
      some(area) => heard.place.has(area) and crowd.is_hidden_in(area)
      none => not heard.place.any(area => crowd.is_hidden_in(area))
    }
  }

  // The harm: an area where few others live.
  claim every kept in result {
    if kept.area_id is some(area) {
      crowd.census.others_in(area, heard.day, crowd.own) >= crowd.census.required
    }
  }

  // It's widened no further than that: no smaller area would do, and no shorter period.
  claim every kept in result {
    every i in 0..heard.place.size {
      if crowd.is_hidden_in(heard.place[i]) {
        kept.area_id is some(area) and heard.place[..i + 1].has(area)
      }
    }
  }

  claim every kept in result {
    if crowd.is_hidden_during(others, kept.area_id, Period.around(heard.day, :day)) {
      kept.period.grain == :day
    } else if crowd.is_hidden_during(others, kept.area_id, Period.around(heard.day, :month)) {
      kept.period.grain == :month
    }
  }

  // The harm: a month or a quarter that still tells which of its days the complaint was on.
  claim every kept in result {
    every day: Date {
      if kept.period.covers(day) { kept.period == Period.around(day, kept.period.grain) }
    }
  }

  // This ties the result to the proofs in elimination.stet, which compare one home with another.
  claim every kept in result {
    kept.area_id == crowd.groups.area_to_name(crowd.census, heard.place, crowd.own)
      and kept.period == crowd.shortest_hidden(others, kept.area_id, heard.day)
  }

  area_id = crowd.groups.area_to_name(crowd.census, heard.place, crowd.own)
  period = crowd.period_to_name(others, area_id, heard.day)
  heard.causes.map(cause => Retained { area_id, period, cause })
}

fn Crowd.period_to_name(self, others: [Complainant], area_id: Int?, day: Date) -> Period {
  claim result == @shortest_hidden(others, area_id, day)

  for grain in [periods.Grain.day, :month] {
    period = Period.around(day, grain)
    if @shares(others, area_id, period) and @groups.had_arrived(@census, area_id, period, @own) {
      return period
    }
  }

  Period.around(day, :quarter)
}

// Whether enough households complained from the area in the period. With no area, they may be
// anywhere in the district. It takes more than the required number, so that the answer is the same
// whichever home is the resident's.
pub fn Crowd.shares(self, others: [Complainant], area_id: Int?, period: Period) -> Bool {
  claim result == @is_shared(others, area_id, period)

  // A household that has moved is listed once for each place, so this counts the distinct ones.
  sharing = others.filter(complainant => {
    (area_id is not some(area) or complainant.place.has(area))
      and complainant.days.any(day => period.covers(day))
  })

  households = Set.of(sharing.map(complainant => complainant.household_id))
  households.size > @census.required
    and households.keys().count(id => not @own.has(id)) >= @census.required
}

pub spec fn Crowd.is_hidden_in(self, area: Int) -> Bool { @groups.hides(@census, area, @own) }

pub spec fn Crowd.is_hidden_during(
  self,
  others: [Complainant],
  area_id: Int?,
  period: Period,
) -> Bool {
  @is_shared(others, area_id, period) and @groups.hides_during(@census, area_id, period, @own)
}

pub spec fn Crowd.is_shared(self, others: [Complainant], area_id: Int?, period: Period) -> Bool {
  households = who_complained(others, area_id, period)
  households.size > @census.required
    and households.keys().count(id => not @own.has(id)) >= @census.required
}

spec fn who_complained(complainants: [Complainant], area_id: Int?, period: Period) -> Set<Uuid> {
  Set.of(
    complainants
      .filter(other => {
        (if area_id is some(area) { other.place.has(area) } else { true })
          and other.days.any(day => period.covers(day))
      })
      .map(other => other.household_id)
  )
}

pub spec fn Crowd.shortest_hidden(self, others: [Complainant], area_id: Int?, day: Date) -> Period {
  if @is_hidden_during(others, area_id, Period.around(day, :day)) {
    return Period.around(day, :day)
  }

  if @is_hidden_during(others, area_id, Period.around(day, :month)) {
    return Period.around(day, :month)
  }

  Period.around(day, :quarter)
}
