// The district's areas, which nest: a road may be in a village, and that in a valley. An area never
// moves or goes, since that would change what an old complaint says.
import error
import json { Json }
import sql { Row }
import server/db { Page, Tx }
import server/http { Created }
import server/row
import server/verbs { Verbs }
import ./access { Liaison }
import ./api { Added, Label, Paging }
import ./census { Place }

pub fn add_routes(edit router: http.Router<Text>) {
  router.change("POST /areas", add)
  router.read("GET /areas", list)
}

const max_depth = 10

data NewArea is Json { name: Label, parent_id: Int? }

fn add(liaison: Liaison, edit tx: Tx, new: NewArea) -> Created<Added<Int>> {
  around = place_of(liaison, edit tx, new.parent_id)
  if around.size >= max_depth {
    fail error.bad_request("Areas nest at most {max_depth} deep.")
  }

  id = row.required(tx.execute_one<Int>("""
    insert into {access.areas(liaison)} (name, parent_id) values ({new.name}, {new.parent_id})
    returning id
    """))

  for steps, outer_id in [id] + around {
    tx.execute("""
      insert into {access.nesting(liaison)} (area_id, outer_id, steps)
      values ({id}, {outer_id}, {steps})
      """)
  }

  Created(Added { id })
}

data Area is Row { id: Int, name: Text, parent_id: Int? }
Area is Json { writes_null = true }

fn list(liaison: Liaison, paging: Paging) -> Page<Area> {
  db.page<Area>(access.areas(liaison), "id", paging.page())
}

// The place is empty for no area, and it's a 400 for an id that isn't an area's.
pub fn place_of(liaison: Liaison, edit tx: Tx, area_id: Int?) -> Place {
  id = area_id else return []
  place = tx.all<Int>(
    "select outer_id from {access.nesting(liaison)} where area_id = {id} order by steps"
  )

  if place.is_empty() {
    fail error.bad_request("There's no such area.", code: "unknown_area")
  }

  place
}
