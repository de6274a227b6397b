// The required number of households. It's in the database, so every copy of the server agrees.
import json { Json }
import sql { Row }
import server/db { Tx }
import server/http
import server/row
import server/verbs { Verbs }
import ./access { Admin, Liaison }
import ./api
import ./census { Required }
import ./retained

pub fn add_routes(edit router: http.Router<Text>) {
  router.read("GET /policy", show)
  router.with(api.may_widen, group => group.change("PUT /policy", update))
}

data Policy is Json, Row { required_households: Required }

fn show(liaison: Liaison) -> Policy {
  row.required(db.one<Policy>("select * from {access.policy(liaison)}"))
}

fn update(admin: Admin, edit tx: Tx, new: Policy) {
  tx.must_change(
    "update {access.policy_to_change(admin)} set required_households = {new.required_households}"
  )

  every_area = tx.all<Int>("select id from {access.areas(admin.as_liaison)}")
  retained.widen_thin_areas(admin.as_liaison, edit tx, every_area)
}
