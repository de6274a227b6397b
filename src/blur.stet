// Decides what's kept of an erased resident's complaints. Nothing here reads the database.
// specs.stet says exactly what the answer has to be, and elimination.stet proves why that's safe.
part elimination

import sql { Row }
import time { Date }
import uuid { Uuid }
import ./causes { Cause }
import ./census { Census, Home, Place }
import ./groups { Groups }
import ./periods { Period, quarter_number }
import ./specs

// The resident's complaints from one place on one day, with a cause for each.
pub data Heard is Row { place: Place, day: Date, causes: List<Cause> }

// The days on which a household complained from one place.
pub data Complainant is Row { household_id: Uuid, place: Place, days: List<Date> }

// The homes that the resident can be hidden among. `own` has their household, and any other that
// they've complained from.
pub data Crowd { census: Census, groups: Groups, own: List<Uuid> }

// All that's left of a complaint. It has no text, and nothing that leads to a person.
pub data Retained is Row { area_id: Int?, period: Period, cause: Cause }

// `others` is who else complained in the same quarter.
pub fn retain(heard: Heard, others: [Complainant], crowd: Crowd) -> List<Retained> {
  // Groups for a later quarter would count homes that hadn't arrived.
  require quarter_number(crowd.groups.day) <= quarter_number(heard.day)

  // Each complaint is still counted, under its cause and in its quarter, and its period is true.
  claim result.map(kept => kept.cause) == heard.causes
  claim every kept in result {
    periods.is_same_quarter(kept.period.first_day, heard.day) and kept.period.covers(heard.day)
  }

  // The rule: it keeps the smallest area and the shortest period that enough households share.
  claim every kept in result {
    kept.area_id == specs.area_to_name(crowd, heard.place)
      and kept.period == specs.period_to_name(crowd, others, kept.area_id, heard.day)
  }

  // The harm: an area where few others live.
  claim every kept in result {
    if kept.area_id is some(area) {
      crowd.census.others_in(area, heard.day, crowd.own) >= crowd.census.required
    }
  }

  // The harm: a day or a month that few others share.
  claim every kept in result {
    kept.period.grain == :quarter or specs.may_keep(crowd, others, kept.area_id, kept.period)
  }

  // The harm: a month or a quarter that still tells which of its days the complaint was on.
  claim every kept in result {
    every day: Date {
      if kept.period.covers(day) { kept.period == Period.around(day, kept.period.grain) }
    }
  }

  area_id = crowd.area_to_name(heard.place)
  period = crowd.period_to_name(others, area_id, heard.day)
  heard.causes.map(cause => Retained { area_id, period, cause })
}

// Returns the smallest area of `place` whose group has enough households that aren't in `own`.
pub fn Crowd.area_to_name(self, place: Place) -> Int? {
  claim result == specs.area_to_name(self, place)

  // The harm: an area that points to a few homes.
  claim if result is some(named) {
    @census.others_in(named, @groups.day, @own) >= @census.required
  }

  for area in place {
    if not @groups.areas.has(area) { continue }
    members = @census.homes.count(home => @groups.counts_toward(home, area))
    not_own = @census.homes.count(home => {
      @groups.counts_toward(home, area) and not @own.has(home.household_id)
    })

    // Every group has that many members. Asking here keeps `Groups.form` out of the proofs.
    if members > @census.required and not_own >= @census.required { return area }
  }

  none
}

// Returns the day, or else the month, if enough households could be behind it. Each count has to be
// more than the required number, so that the answer is the same whichever home is the resident's.
fn Crowd.period_to_name(self, others: [Complainant], area_id: Int?, day: Date) -> Period {
  claim result == specs.period_to_name(self, others, area_id, day)

  for grain in [periods.Grain.day, :month] {
    period = Period.around(day, grain)
    if @enough_complained(others, area_id, period) and @enough_arrived(area_id, period) {
      return period
    }
  }

  Period.around(day, :quarter)
}

// Whether enough households complained from the area in the period. With no area, they may be
// anywhere in the district.
fn Crowd.enough_complained(self, others: [Complainant], area_id: Int?, period: Period) -> Bool {
  claim result == specs.enough_complained(self, others, area_id, period)

  // A household that has moved is listed once for each place, so this counts the distinct ones.
  sharing = others.filter(complainant => {
    (area_id is not some(area) or complainant.place.has(area))
      and complainant.days.any(day => period.covers(day))
  })

  households = Set.of(sharing.map(complainant => complainant.household_id))
  households.size > @census.required
    and households.keys().count(id => not @own.has(id)) >= @census.required
}

// Whether enough households in the area's group had arrived by the end of the period. With no area,
// it's the district's group.
fn Crowd.enough_arrived(self, area_id: Int?, period: Period) -> Bool {
  claim result == specs.enough_arrived(self, area_id, period)

  var arrived = 0, not_own = 0
  for home in @census.homes {
    if not @groups.counts_toward(home, area_id) or period.ends_before(home.since) { continue }

    arrived += 1
    if not @own.has(home.household_id) { not_own += 1 }
    if arrived > @census.required and not_own >= @census.required { return true }
  }

  false
}
