// The district's areas, which nest: a road may be in a village, and that in a valley. An area never
// moves or goes, since that would change what an old complaint says.
import error
import json { Json }
import sql { Row }
import server/db { Page, Tx }
import server/http { Created }
import server/row
import server/verbs { Verbs }
import ./access { Liaison }
import ./api { Added, Label, Paging }
import ./register

pub fn add_routes(edit router: http.Router<Text>) {
  router.change("POST /areas", add)
  router.read("GET /areas", list)
}

const max_depth = 10

data NewArea is Json { name: Label, parent_id: Int? }

fn add(liaison: Liaison, edit tx: Tx, new: NewArea) -> Created<Added<Int>> {
  around = register.place_of(liaison, edit tx, new.parent_id)
  if new.parent_id is not none and around.is_empty() { fail unknown() }
  if around.size >= max_depth {
    fail error.bad_request("Areas nest at most {max_depth} deep.")
  }

  id = row.required(tx.execute_one<Int>("""
    insert into {access.areas(liaison)} (name, parent_id) values ({new.name}, {new.parent_id})
    returning id
    """))

  for steps, outer_id in [id] + around {
    tx.execute("""
      insert into {access.nesting(liaison)} (area_id, outer_id, steps)
      values ({id}, {outer_id}, {steps})
      """)
  }

  Created(Added { id })
}

data Area is Row { id: Int, name: Text, parent_id: Int? }
Area is Json { writes_null = true }

fn list(liaison: Liaison, paging: Paging) -> Page<Area> {
  db.page<Area>(access.areas(liaison), "id", paging.page())
}

fn unknown() -> error.Error {
  error.bad_request("There's no such area.", code: "unknown_area")
}

pub fn check_exists(liaison: Liaison, edit tx: Tx, id: Int) {
  if tx.find<Area>(access.areas(liaison), id) is none { fail unknown() }
}
