// The machines that a complaint can blame.
import error
import json { Json }
import sql { Row }
import server/db { Page, Tx }
import server/http { Created }
import server/verbs { Verbs }
import ./access { Liaison }
import ./api { Added, Label, Paging }

pub fn add_routes(edit router: http.Router<Text>) {
  router.change("POST /equipment", add)
  router.read("GET /equipment", list)
}

data NewMachine is Json { name: Label }

fn add(liaison: Liaison, edit tx: Tx, new: NewMachine) -> Created<Added<Int>> {
  id = tx.execute_one<Int>("""
    insert into {access.equipment(liaison)} (name) values ({new.name})
    on conflict (name) do nothing returning id
    """)
    else fail error.conflict(code: "name_taken")

  Created(Added { id })
}

data Machine is Json, Row { id: Int, name: Text }

fn list(liaison: Liaison, paging: Paging) -> Page<Machine> {
  db.page<Machine>(access.equipment(liaison), "id", paging.page())
}

pub fn check_exists(liaison: Liaison, edit tx: Tx, id: Int) {
  if tx.find<Machine>(access.equipment(liaison), id) is none {
    fail error.bad_request("There's no such equipment.", code: "unknown_equipment")
  }
}
