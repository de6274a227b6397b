// Complaints that still have their author.
import error
import json { Json }
import sql { Row }
import time { Date, TimeOfDay }
import uuid { Uuid }
import server/db { Page, Tx }
import server/http { Created }
import server/row
import server/verbs { Verbs }
import ./access { Liaison }
import ./api { Added, Paging }
import ./causes { Cause }
import ./equipment
import ./local_time
import ./personal { Notes, Reason }
import ./reports
import ./residents

pub fn add_routes(edit router: http.Router<Text>) {
  router.change("POST /complaints", add)
  router.read("GET /complaints", list)
  router.read("GET /complaints/:id", show)
}

data NewComplaint is Json {
  resident_id: Uuid,
  day: Date,
  time: TimeOfDay,
  cause: Cause,
  equipment_id: Int?,
  notes: Notes?,
}

pub fn check_details(liaison: Liaison, edit tx: Tx, day: Date, equipment_id: Int?) {
  local_time.check_has_begun("day", day)
  if equipment_id is some(id) { equipment.check_exists(liaison, edit tx, id) }
}

// Whom a complaint is under, and where it came from.
pub data Origin is Row { resident_id: Uuid, household_id: Uuid, area_id: Int? }

// Returns where a complaint is placed if it's put under the resident now, or none if there's no
// such resident.
pub fn present_origin(liaison: Liaison, edit tx: Tx, resident_id: Uuid) -> Origin? {
  tx.one<Origin>("""
    select resident.id as resident_id, resident.household_id, household.area_id
    from {access.residents(liaison)}
    join {access.households(liaison)} on household.id = resident.household_id
    where resident.id = {resident_id}
    """)
}

// A complaint keeps the household and the area that it came from, wherever its author goes later.
fn add(liaison: Liaison, edit tx: Tx, new: NewComplaint) -> Created<Added<Uuid>> {
  check_details(liaison, edit tx, new.day, new.equipment_id)
  origin = present_origin(liaison, edit tx, new.resident_id) else fail residents.unknown()

  id = row.required(tx.execute_one<Uuid>("""
    insert into {access.complaints(liaison)}
      (resident_id, household_id, area_id, day, time, cause, equipment_id, notes)
    values ({new.resident_id}, {origin.household_id}, {origin.area_id}, {new.day}, {new.time},
      {new.cause}, {new.equipment_id}, {new.notes})
    returning id
    """))

  reports.count_complaint(liaison, edit tx, new.day, new.cause)
  Created(Added { id })
}

pub data Complaint is Row {
  id: Uuid,
  resident_id: Uuid,
  household_id: Uuid,
  area_id: Int?,
  day: Date,
  time: TimeOfDay,
  cause: Cause,
  equipment_id: Int?,
  notes: Notes?,
  withdrawn_reason: Reason?,
}

Complaint is Json { writes_null = true }

data Filter is http.Query { resident_id: Uuid?, household_id: Uuid? }

fn list(liaison: Liaison, filter: Filter, paging: Paging) -> Page<Complaint> {
  var rows = access.complaints(liaison)
  if filter.resident_id is some(id) { rows = rows.where("resident_id = {id}") }
  if filter.household_id is some(id) { rows = rows.where("household_id = {id}") }
  db.page<Complaint>(rows, "day desc, time desc, id desc", paging.page())
}

// This is `find` without a transaction, which one statement doesn't need.
fn show(liaison: Liaison, id: Uuid) -> Complaint {
  error.found(db.find<Complaint>(access.complaints(liaison), id))
}

// It's a 404 if there's none.
pub fn find(liaison: Liaison, edit tx: Tx, id: Uuid) -> ignorable Complaint {
  error.found(tx.find<Complaint>(access.complaints(liaison), id))
}

pub fn Complaint.origin(self) -> Origin {
  Origin { resident_id: @resident_id, household_id: @household_id, area_id: @area_id }
}

pub fn Complaint.is_withdrawn(self) -> Bool { @withdrawn_reason is not none }

pub fn withdrawn() -> error.Error {
  error.conflict("That complaint has been withdrawn.", code: "withdrawn")
}

// Returns a complaint that may still be withdrawn or added to.
pub fn find_counted(liaison: Liaison, edit tx: Tx, id: Uuid) -> ignorable Complaint {
  complaint = find(liaison, edit tx, id)
  if complaint.is_withdrawn() { fail withdrawn() }
  complaint
}
