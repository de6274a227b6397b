// What the liaison did about a complaint: callbacks and sound readings. Both belong to the
// complaint, and go when its author is erased. A callback also goes with whoever it was with.
import json { Json }
import sql { Row }
import time { Date, TimeOfDay }
import uuid { Uuid }
import server/db { Page, Tx }
import server/http { Created }
import server/row
import server/verbs { Verbs }
import ./access { Liaison }
import ./api { Added, Paging }
import ./complaints
import ./local_time
import ./personal { Notes }
import ./residents

pub fn add_routes(edit router: http.Router<Text>) {
  router.change("POST /complaints/:id/callbacks", add_callback)
  router.query("GET /complaints/:id/callbacks", list_callbacks)
  router.change("POST /complaints/:id/readings", add_reading)
  router.query("GET /complaints/:id/readings", list_readings)
}

// ## Callbacks

type Outcome = spoke | left_message | no_answer
Outcome is Json, Row

// With no `resident_id`, it was with the complaint's present author.
data NewCallback is Json {
  resident_id: Uuid?,
  day: Date,
  time: TimeOfDay,
  outcome: Outcome,
  notes: Notes?,
}

fn add_callback(liaison: Liaison, edit tx: Tx, id: Uuid, new: NewCallback) -> Created<Added<Uuid>> {
  complaint = complaints.find_counted(liaison, edit tx, id)
  local_time.check_has_begun("day", new.day)
  if new.resident_id is some(resident_id) { residents.check_exists(liaison, edit tx, resident_id) }

  added = row.required(tx.execute_one<Uuid>("""
    insert into {access.callbacks(liaison)} (complaint_id, resident_id, day, time, outcome, notes)
    values ({id}, {new.resident_id else complaint.resident_id}, {new.day}, {new.time},
      {new.outcome}, {new.notes})
    returning id
    """))

  Created(Added { id: added })
}

data Callback is Row {
  id: Uuid,
  resident_id: Uuid,
  day: Date,
  time: TimeOfDay,
  outcome: Outcome,
  notes: Notes?,
}

Callback is Json { writes_null = true }

fn list_callbacks(liaison: Liaison, edit tx: Tx, id: Uuid, paging: Paging) -> Page<Callback> {
  complaints.find(liaison, edit tx, id)
  rows = access.callbacks(liaison).where("complaint_id = {id}")
  tx.page<Callback>(rows, "day, time, id", paging.page())
}

// ## Sound readings

// Air can't carry a sound of more than about 194 dB.
type Decibels = Decimal(1) where 0 <= it <= 200

data NewReading is Json { day: Date, time: TimeOfDay, decibels: Decibels, notes: Notes? }

fn add_reading(liaison: Liaison, edit tx: Tx, id: Uuid, new: NewReading) -> Created<Added<Uuid>> {
  complaints.find_counted(liaison, edit tx, id)
  local_time.check_has_begun("day", new.day)
  added = row.required(tx.execute_one<Uuid>("""
    insert into {access.readings(liaison)} (complaint_id, day, time, decibels, notes)
    values ({id}, {new.day}, {new.time}, {new.decibels}, {new.notes}) returning id
    """))

  Created(Added { id: added })
}

data Reading is Row { id: Uuid, day: Date, time: TimeOfDay, decibels: Decibels, notes: Notes? }
Reading is Json { writes_null = true }

fn list_readings(liaison: Liaison, edit tx: Tx, id: Uuid, paging: Paging) -> Page<Reading> {
  complaints.find(liaison, edit tx, id)
  rows = access.readings(liaison).where("complaint_id = {id}")
  tx.page<Reading>(rows, "day, time, id", paging.page())
}
