// The required number of households. It's in the database, so every copy of the server agrees.
import json { Json }
import sql { Row }
import server/db { Tx }
import server/http
import server/row
import server/verbs { Verbs }
import ./access { Admin, Liaison }
import ./api
import ./census { Required }
import ./retained

pub fn add_routes(edit router: http.Router<Text>) {
  router.read("GET /policy", show)
  router.with(api.may_widen, group => group.change("PUT /policy", update))
}

data Policy is Json, Row { required_households: Required }

fn show(liaison: Liaison) -> Policy {
  row.required(db.one<Policy>("select * from {access.policy(liaison)}"))
}

// A higher number applies to the complaints that are already retained. A lower one restores
// nothing.
fn update(admin: Admin, edit tx: Tx, new: Policy) {
  policy = access.policy_to_change(admin)
  former = row.required(tx.one<Policy>("select * from {policy}"))
  tx.must_change("update {policy} set required_households = {new.required_households}")
  if new.required_households <= former.required_households { return }

  every_area = tx.all<Int>("select id from {access.areas(admin.as_liaison)}")
  retained.widen_thin_areas(admin.as_liaison, edit tx, every_area)
  retained.widen_to_quarters(admin.as_liaison, edit tx)
}
