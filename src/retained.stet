// The complaints that erased residents have left behind.
import json { Json }
import sql { Row }
import time { Date }
import uuid { Uuid }
import server/db { Page, Tx }
import server/http
import server/verbs { Verbs }
import ./access { Liaison }
import ./api { Paging }
import ./blur { Retained }
import ./causes { Cause }
import ./complaints { Complaint }
import ./periods { Period }
import ./register

pub fn add_routes(edit router: http.Router<Text>) { router.read("GET /retained-complaints", list) }

data Stored is Row { id: Uuid, complaint: Retained }

data Listed { area_id: Int?, period: Text, cause: Cause }
Listed is Json { writes_null = true }

// The ids are random, so the order doesn't show which complaints had the same author.
fn list(liaison: Liaison, paging: Paging) -> Page<Listed> {
  page = db.page<Stored>(access.retained(liaison), "first_day desc, id desc", paging.page())
  items = page.items.map(stored => {
    Retained { area_id, period, cause } = stored.complaint
    Listed { area_id, period: period.label(), cause }
  })

  Page { items, next: page.next }
}

// Call this after a household in the area is changed or deleted, since it counted toward that one
// and each around it.
pub fn widen_around(liaison: Liaison, edit tx: Tx, area_id: Int?) {
  widen_thin_areas(liaison, edit tx, register.place_of(liaison, edit tx, area_id))
}

// Call this after a change that may have left these areas with too few households. It widens the
// complaints that name them. Whose those were is no longer known, so every household counts.
pub fn widen_thin_areas(liaison: Liaison, edit tx: Tx, area_ids: [Int]) {
  retained = access.retained(liaison)
  named = tx.all<Int>("select distinct area_id from {retained} where area_id = any({area_ids})")
  if named.is_empty() { return }

  census = register.take_census(liaison, edit tx)
  for area_id in named {
    place = register.place_of(liaison, edit tx, area_id)
    for quarter in tx.all<Date>(
      "select distinct quarter from {retained} where area_id = {area_id}"
    ) {
      wider = census.populous_area(place, quarter)
      if wider == area_id { continue }
      tx.execute("""
        update {retained} set area_id = {wider} where area_id = {area_id} and quarter = {quarter}
        """)
    }
  }
}

// Call this when more households are required. Those that shared a day or a month can't be counted
// again, since the author's own is no longer known, so no such period is kept.
pub fn widen_to_quarters(liaison: Liaison, edit tx: Tx) {
  tx.execute("""
    update {access.retained(liaison)} set grain = 'quarter', first_day = quarter
    where grain <> 'quarter'
    """)
}

// Call this after a complaint is corrected or withdrawn, with what it was before. An erasure may
// have relied on it to share a day or a month, and the others who did can't be counted again. So
// that widens to its quarter, unless the household still has a complaint in its area then.
pub fn widen_uncovered_times(liaison: Liaison, edit tx: Tx, former: Complaint) {
  nesting = access.nesting(liaison)
  for grain in [periods.Grain.day, :month] {
    first_day = Period.around(former.day, grain).first_day
    remaining = access.counted_complaints(liaison).where("""
      household_id = {former.household_id}
      and day >= {first_day} and day < {first_day}::date + ('1 ' || {grain})::interval
      """)

    tx.execute("""
      update {access.retained(liaison)} set grain = 'quarter', first_day = quarter
      where grain = {grain} and first_day = {first_day}
        and (area_id is null and not exists (select 1 from {remaining})
          or area_id in (
            select outer_id from {nesting} where nesting.area_id = {former.area_id}
            except select outer_id from {nesting}
              where nesting.area_id in (select complaint.area_id from {remaining})))
      """)
  }
}
