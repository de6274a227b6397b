// Erases a resident. It's one transaction, so it happens wholly or not at all.
import error
import time { Date }
import uuid { Uuid }
import server/db { Tx }
import server/http
import server/verbs { Verbs }
import ./access { Liaison }
import ./api
import ./blur { Complainant, Crowd, Heard }
import ./groups { Groups }
import ./periods { Period }
import ./register
import ./retained

pub fn add_routes(edit router: http.Router<Text>) {
  // It needs no idempotency key, since a repeat finds nobody and gets 404.
  router.with(api.may_widen, group => group.change("DELETE /residents/:id", erase, key: :ignored))
}

fn erase(liaison: Liaison, edit tx: Tx, id: Uuid) {
  (residents, complaints) = (access.residents(liaison), access.complaints(liaison))
  current = error.found(tx.one<Uuid>("select household_id from {residents} where id = {id}"))
  own = [current] + tx.all<Uuid>("""
    select distinct household_id from {complaints}
    where resident_id = {id} and household_id <> {current}
    """)

  retain_complaints(liaison, edit tx, id, own)

  // Foreign keys take each complaint's callbacks, readings and versions, and any other callback or
  // version that names the resident.
  tx.execute("delete from {complaints} where resident_id = {id}")
  tx.must_change("delete from {residents} where id = {id}")

  // An address that's in nobody else's records would point straight at the erased resident.
  emptied = tx.execute_all<Int?>("""
    delete from {access.households(liaison)}
    where id = any({own})
      and not exists (select 1 from {residents} where resident.household_id = household.id)
      and not exists (select 1 from {complaints} where complaint.household_id = household.id)
    returning area_id
    """)

  for area_id in emptied { retained.widen_around(liaison, edit tx, area_id) }
}

// Saves the blurred complaints as new rows, so no id that was ever given out leads to one.
fn retain_complaints(liaison: Liaison, edit tx: Tx, resident_id: Uuid, own: [Uuid]) {
  days = tx.all<Heard>("""
    select day, causes, coalesce(place, '\{}') as place
    from (select day, area_id, array_agg(cause) as causes
      from {access.counted_complaints(liaison)} where resident_id = {resident_id}
      group by day, area_id) heard
    left join {register.places(liaison)} using (area_id)
    order by day
    """)

  // The groups are made once. If they differed by quarter, few homes might be in all of the same.
  earliest = days.first() else return
  census = register.take_census(liaison, edit tx)
  crowd = Crowd { groups: Groups(census, earliest.day), census, own }
  for quarter in days.chunks_by(heard => periods.quarter_number(heard.day)) {
    others = other_complainants(liaison, edit tx, resident_id, quarter[0].day)
    var blurred = quarter.flat_map(heard => blur.retain(heard, others, crowd))

    // A dump shows rows in the order that they were saved, so that mustn't follow their real days.
    blurred.sort_by(kept => (kept.period.label(), kept.area_id else 0, kept.cause.name))
    _ = tx.insert_all(access.retained(liaison), blurred)
  }
}

// Returns where everyone but the resident complained from in the quarter of `day`, and when.
fn other_complainants(
  liaison: Liaison,
  edit tx: Tx,
  resident_id: Uuid,
  day: Date,
) -> List<Complainant> {
  tx.all<Complainant>("""
    select household_id, days, coalesce(place, '\{}') as place
    from (select household_id, area_id, array_agg(distinct day) as days
      from {access.counted_complaints(liaison)}
      where quarter = {Period.around(day, :quarter).first_day} and resident_id <> {resident_id}
      group by household_id, area_id) complainant
    left join {register.places(liaison)} using (area_id)
    """)
}
