// Puts a complaint right after it's been logged.
import json { Json }
import sql { Row }
import time { Date, TimeOfDay }
import uuid { Uuid }
import server/db { Page, Tx }
import server/http
import server/verbs { Verbs }
import ./access { Liaison }
import ./api { Paging }
import ./causes { Cause }
import ./complaints { Complaint, Origin }
import ./personal { Notes, Reason }
import ./reports
import ./residents
import ./retained

pub fn add_routes(edit router: http.Router<Text>) {
  // The body has room for the longest reason as well as the longest notes.
  router.with(
    http.Options { max_body: 147_456 },
    group => group.change("PUT /complaints/:id", correct),
  )
  router.query("GET /complaints/:id/history", list_versions)
  router.change("POST /complaints/:id/withdrawal", withdraw)
}

// ## Correcting

// With no `resident_id`, the complaint stays under its present author.
data Correction is Json {
  resident_id: Uuid?,
  day: Date,
  time: TimeOfDay,
  cause: Cause,
  equipment_id: Int?,
  notes: Notes?,
  reason: Reason,
}

// Whether it names another resident, and changes nothing else.
fn only_changes_hands(liaison: Liaison, edit tx: Tx, former: Complaint, new: Correction) -> Bool {
  resident_id = new.resident_id else return false
  resident_id != former.resident_id
    and (new.day, new.time, new.cause, new.equipment_id)
      == (former.day, former.time, former.cause, former.equipment_id)
    and new.notes == former.notes
    and residents.exists(liaison, edit tx, resident_id)
}

fn correct(liaison: Liaison, edit tx: Tx, id: Uuid, new: Correction) {
  // A withdrawn complaint can still go to its real author, so that it's erased with them.
  former = complaints.find(liaison, edit tx, id)
  is_withdrawn = former.is_withdrawn()
  if is_withdrawn and not only_changes_hands(liaison, edit tx, former, new) {
    fail complaints.withdrawn()
  }

  complaints.check_details(liaison, edit tx, new.day, new.equipment_id)

  resident_id = new.resident_id else former.resident_id
  origin = if resident_id == former.resident_id {
    Origin { household_id: former.household_id, area_id: former.area_id }
  } else {
    complaints.present_origin(liaison, edit tx, resident_id)
  }

  changed = tx.execute_one<Uuid>("""
    update {access.complaints(liaison)}
    set resident_id = {resident_id}, household_id = {origin.household_id},
      area_id = {origin.area_id}, day = {new.day}, time = {new.time}, cause = {new.cause},
      equipment_id = {new.equipment_id}, notes = {new.notes}
    where id = {id} and (resident_id, day, time, cause, equipment_id, notes) is distinct from
      ({resident_id}, {new.day}, {new.time}, {new.cause}, {new.equipment_id}, {new.notes})
    returning id
    """)

  if changed is none { return }

  versions = access.versions(liaison)
  tx.execute("""
    insert into {versions} (complaint_id, number, resident_id, day, time, cause, equipment_id,
      notes, reason, replaced_at)
    values ({id}, (select coalesce(max(number), 0) + 1 from {versions} where complaint_id = {id}),
      {former.resident_id}, {former.day}, {former.time}, {former.cause}, {former.equipment_id},
      {former.notes}, {new.reason}, {Clock.now()})
    """)

  // A withdrawn one isn't counted, and shares no retained day.
  if is_withdrawn { return }
  reports.count_correction(liaison, edit tx, (former.day, former.cause), (new.day, new.cause))
  retained.widen_uncovered_times(liaison, edit tx, former)
}

data Version is Row {
  number: Int = 0,
  resident_id: Uuid,
  day: Date,
  time: TimeOfDay,
  cause: Cause,
  equipment_id: Int?,
  notes: Notes?,
  reason: Reason,
  replaced_at: Moment,
}

Version is Json {
  writes_null = true
  skip number
}

fn list_versions(liaison: Liaison, edit tx: Tx, id: Uuid, paging: Paging) -> Page<Version> {
  complaints.find(liaison, edit tx, id)
  tx.page<Version>(access.versions(liaison).where("complaint_id = {id}"), "number", paging.page())
}

// ## Withdrawing

data Withdrawal is Json { reason: Reason }

fn withdraw(liaison: Liaison, edit tx: Tx, id: Uuid, withdrawal: Withdrawal) {
  former = complaints.find_counted(liaison, edit tx, id)
  tx.must_change("""
    update {access.complaints(liaison)} set withdrawn_reason = {withdrawal.reason} where id = {id}
    """)

  reports.count_withdrawal(liaison, edit tx, former.day, former.cause)
  retained.widen_uncovered_times(liaison, edit tx, former)
}
