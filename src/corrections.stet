// Puts a complaint right after it's been logged.
import json { Json }
import sql { Row }
import time { Date, TimeOfDay }
import uuid { Uuid }
import server/db { Page, Tx }
import server/http
import server/verbs { Verbs }
import ./access { Liaison }
import ./api { Paging }
import ./causes { Cause }
import ./complaints { Complaint, Origin }
import ./personal { Notes, Reason }
import ./reports
import ./residents
import ./retained

pub fn add_routes(edit router: http.Router<Text>) {
  // The body has room for the longest reason as well as the longest notes.
  router.with(
    http.Options { max_body: 147_456 },
    group => group.change("PUT /complaints/:id", correct),
  )
  router.query("GET /complaints/:id/history", list_versions)
  router.change("POST /complaints/:id/withdrawal", withdraw)
}

// ## Correcting

// With no `resident_id`, the complaint stays under its present author.
data Correction is Json {
  resident_id: Uuid?,
  day: Date,
  time: TimeOfDay,
  cause: Cause,
  equipment_id: Int?,
  notes: Notes?,
  reason: Reason,
}

// Returns the resident that it names, unless the complaint is already theirs.
fn Correction.new_author(self, former: Complaint) -> Uuid? {
  if @resident_id == former.resident_id { none } else { @resident_id }
}

fn Correction.changes_details(self, former: Complaint) -> Bool {
  (@day, @time, @cause, @equipment_id)
      != (former.day, former.time, former.cause, former.equipment_id)
    or @notes != former.notes
}

fn correct(liaison: Liaison, edit tx: Tx, id: Uuid, new: Correction) {
  former = complaints.find(liaison, edit tx, id)
  if former.is_withdrawn() {
    give_away_withdrawn(liaison, edit tx, former, new)
  } else {
    correct_counted(liaison, edit tx, former, new)
  }
}

fn correct_counted(liaison: Liaison, edit tx: Tx, former: Complaint, new: Correction) {
  complaints.check_details(liaison, edit tx, new.day, new.equipment_id)
  origin = match new.new_author(former) {
    some(id) => complaints.present_origin(liaison, edit tx, id) else fail residents.unknown()
    none if new.changes_details(former) => former.origin()
    none => return
  }

  replace_version(liaison, edit tx, former, new, origin)
  reports.count_correction(liaison, edit tx, (former.day, former.cause), (new.day, new.cause))
  retained.widen_uncovered_times(liaison, edit tx, former)
}

// A withdrawn complaint can still go to its real author, so that it's erased with them. Anything
// else gets 409, even an unknown resident. It isn't counted and shares no retained day, so the
// report and the retained complaints stay as they are.
fn give_away_withdrawn(liaison: Liaison, edit tx: Tx, former: Complaint, new: Correction) {
  if new.changes_details(former) { fail complaints.withdrawn() }
  author = new.new_author(former) else fail complaints.withdrawn()
  origin = complaints.present_origin(liaison, edit tx, author) else fail complaints.withdrawn()
  complaints.check_details(liaison, edit tx, new.day, new.equipment_id)
  replace_version(liaison, edit tx, former, new, origin)
}

// Saves the correction, and adds what the complaint was to its history.
fn replace_version(
  liaison: Liaison,
  edit tx: Tx,
  former: Complaint,
  new: Correction,
  origin: Origin,
) {
  (id, versions) = (former.id, access.versions(liaison))
  tx.must_change("""
    update {access.complaints(liaison)}
    set resident_id = {origin.resident_id}, household_id = {origin.household_id},
      area_id = {origin.area_id}, day = {new.day}, time = {new.time}, cause = {new.cause},
      equipment_id = {new.equipment_id}, notes = {new.notes}
    where id = {id}
    """)

  tx.execute("""
    insert into {versions} (complaint_id, number, resident_id, day, time, cause, equipment_id,
      notes, reason, replaced_at)
    values ({id}, (select coalesce(max(number), 0) + 1 from {versions} where complaint_id = {id}),
      {former.resident_id}, {former.day}, {former.time}, {former.cause}, {former.equipment_id},
      {former.notes}, {new.reason}, {Clock.now()})
    """)
}

data Version is Row {
  number: Int = 0,
  resident_id: Uuid,
  day: Date,
  time: TimeOfDay,
  cause: Cause,
  equipment_id: Int?,
  notes: Notes?,
  reason: Reason,
  replaced_at: Moment,
}

Version is Json {
  writes_null = true
  skip number
}

fn list_versions(liaison: Liaison, edit tx: Tx, id: Uuid, paging: Paging) -> Page<Version> {
  complaints.find(liaison, edit tx, id)
  tx.page<Version>(access.versions(liaison).where("complaint_id = {id}"), "number", paging.page())
}

// ## Withdrawing

data Withdrawal is Json { reason: Reason }

fn withdraw(liaison: Liaison, edit tx: Tx, id: Uuid, withdrawal: Withdrawal) {
  former = complaints.find_counted(liaison, edit tx, id)
  tx.must_change("""
    update {access.complaints(liaison)} set withdrawn_reason = {withdrawal.reason} where id = {id}
    """)

  reports.count_withdrawal(liaison, edit tx, former.day, former.cause)
  retained.widen_uncovered_times(liaison, edit tx, former)
}
