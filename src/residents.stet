// The people who complain, each in a household.
import error
import json { Json }
import sql { Row }
import uuid { Uuid }
import server/db { Page, Tx }
import server/http { Created }
import server/row
import server/verbs { Verbs }
import ./access { Liaison }
import ./api { Added, Label, Paging }
import ./personal { Contact, Name, Notes }

pub fn add_routes(edit router: http.Router<Text>) {
  router.change("POST /residents", add)
  router.read("GET /residents", list)
  router.read("GET /residents/:id", show)
  router.change("PUT /residents/:id", update)
}

data Details is Json { household_id: Uuid, name: Name, contact: Contact?, notes: Notes? }

fn check_household(liaison: Liaison, edit tx: Tx, id: Uuid) {
  if tx.one<Uuid>("select id from {access.households(liaison)} where id = {id}") is none {
    fail error.bad_request("There's no such household.", code: "unknown_household")
  }
}

pub fn unknown() -> error.Error {
  error.bad_request("There's no such resident.", code: "unknown_resident")
}

pub fn check_exists(liaison: Liaison, edit tx: Tx, id: Uuid) {
  if tx.one<Uuid>("select id from {access.residents(liaison)} where id = {id}") is none {
    fail unknown()
  }
}

fn add(liaison: Liaison, edit tx: Tx, new: Details) -> Created<Added<Uuid>> {
  check_household(liaison, edit tx, new.household_id)
  id = row.required(tx.execute_one<Uuid>("""
    insert into {access.residents(liaison)} (household_id, name, contact, notes)
    values ({new.household_id}, {new.name}, {new.contact}, {new.notes}) returning id
    """))

  Created(Added { id })
}

data Resident is Row { id: Uuid, household_id: Uuid, name: Name, contact: Contact?, notes: Notes? }
Resident is Json { writes_null = true }

data Filter is http.Query { household_id: Uuid?, name: Label? }

fn list(liaison: Liaison, filter: Filter, paging: Paging) -> Page<Resident> {
  var rows = access.residents(liaison)
  if filter.household_id is some(id) { rows = rows.where("household_id = {id}") }
  if filter.name is some(part) {
    rows = rows.where("name ilike '%' || {db.escape_like(part)} || '%'")
  }

  db.page<Resident>(rows, "id", paging.page())
}

fn show(liaison: Liaison, id: Uuid) -> Resident {
  error.found(db.find<Resident>(access.residents(liaison), id))
}

// A resident who moves to another household is still the author of their earlier complaints.
fn update(liaison: Liaison, edit tx: Tx, id: Uuid, new: Details) {
  check_household(liaison, edit tx, new.household_id)
  tx.must_change("""
    update {access.residents(liaison)}
    set household_id = {new.household_id}, name = {new.name}, contact = {new.contact},
      notes = {new.notes}
    where id = {id}
    """)
}
