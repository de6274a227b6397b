// Says exactly which area and period an erasure keeps, for the claims and proofs about blur.stet.
// Nothing here runs. Where blur.stet has a function of the same name, it's proved to agree.
import time { Date }
import uuid { Uuid }
import ./blur { Complainant, Crowd }
import ./census { Home, Place }
import ./periods { Period }

// ## The area

pub spec fn area_to_name(crowd: Crowd, place: Place) -> Int? {
  place.first_where(area => enough_in_group(crowd, area))
}

pub spec fn enough_in_group(crowd: Crowd, area: Int) -> Bool {
  are_enough(crowd, home => crowd.groups.counts_toward(home, area))
}

// It takes more than the required number, and that number which aren't the resident's own.
spec fn are_enough(crowd: Crowd, counts: fn(Home) -> Bool) -> Bool {
  homes = crowd.census.homes
  homes.count(counts) > crowd.census.required
    and homes.count(home => counts(home) and not crowd.own.has(home.household_id))
      >= crowd.census.required
}

// ## The period

pub spec fn period_to_name(
  crowd: Crowd,
  others: [Complainant],
  area_id: Int?,
  day: Date,
) -> Period {
  (its_day, its_month) = (Period.around(day, :day), Period.around(day, :month))
  if may_keep(crowd, others, area_id, its_day) { return its_day }
  if may_keep(crowd, others, area_id, its_month) { return its_month }
  Period.around(day, :quarter)
}

pub spec fn may_keep(crowd: Crowd, others: [Complainant], area_id: Int?, period: Period) -> Bool {
  enough_complained(crowd, others, area_id, period) and enough_arrived(crowd, area_id, period)
}

pub spec fn enough_complained(
  crowd: Crowd,
  others: [Complainant],
  area_id: Int?,
  period: Period,
) -> Bool {
  households = who_complained(others, area_id, period)
  households.size > crowd.census.required
    and households.keys().count(id => not crowd.own.has(id)) >= crowd.census.required
}

pub spec fn who_complained(others: [Complainant], area_id: Int?, period: Period) -> Set<Uuid> {
  Set.of(
    others
      .filter(other => {
        (if area_id is some(area) { other.place.has(area) } else { true })
          and other.days.any(day => period.covers(day))
      })
      .map(other => other.household_id)
  )
}

pub spec fn enough_arrived(crowd: Crowd, area_id: Int?, period: Period) -> Bool {
  are_enough(crowd, home => {
    crowd.groups.counts_toward(home, area_id) and arrived_by_end_of(home, period)
  })
}

pub spec fn arrived_by_end_of(home: Home, period: Period) -> Bool {
  home.since <= period.first_day or period.covers(home.since)
}
