// The register of households. One needs no named resident, so the liaison can record who lives in
// the district without taking the names of people who never complained.
import error
import json { Json }
import sql { Row }
import time { Date }
import uuid { Uuid }
import server/db { Page, Tx }
import server/http { Created }
import server/verbs { Verbs }
import ./access { Liaison }
import ./api { Added, Paging }
import ./areas
import ./local_time
import ./personal { Address }
import ./retained

pub fn add_routes(edit router: http.Router<Text>) {
  router.change("POST /households", add)
  router.read("GET /households", list)
  router.read("GET /households/:id", show)
  router.with(api.may_widen, group => {
    group.change("PUT /households/:id", update)
    group.change("DELETE /households/:id", remove)
  })
}

// A null `area_id` says that the household lives outside the district. It has to be sent, so that
// a slip can't say so.
data Details is Json { address: Address, area_id: Int??, since: Date }

// Returns the area, once the details are known to be good.
fn checked_area(liaison: Liaison, edit tx: Tx, details: Details) -> Int? {
  area_id = error.check_field("area_id", details.area_id, "is needed, and may be null")
  if area_id is some(id) { areas.check_exists(liaison, edit tx, id) }
  local_time.check_has_begun("since", details.since)
  if details.address.is_blank() {
    fail error.bad_request("An address needs a letter or a digit.", code: "blank_address")
  }

  area_id
}

fn address_taken() -> error.Error {
  error.conflict("Another household has that address.", code: "address_taken")
}

// A home that's entered twice would count as its own neighbor. Areas side by side may each have a
// Main St, so only those around or within this one matter. `id` is the household being changed.
fn check_address(liaison: Liaison, edit tx: Tx, address: Address, area_id: Int?, id: Uuid?) {
  nesting = access.nesting(liaison)
  same = access.households(liaison).where("md5(address_key(address)) = md5(address_key({address}))")
  other = tx.one<Uuid>("""
    select id from {same} where id is distinct from {id}
      and (area_id is not distinct from {area_id}
        or area_id in (select outer_id from {nesting} where nesting.area_id = {area_id})
        or area_id in (select nesting.area_id from {nesting} where outer_id = {area_id}))
    limit 1
    """)

  if other is not none { fail address_taken() }
}

fn add(liaison: Liaison, edit tx: Tx, new: Details) -> Created<Added<Uuid>> {
  area_id = checked_area(liaison, edit tx, new)
  check_address(liaison, edit tx, new.address, area_id, id: none)

  // In a race, the unique index would refuse this too, but would put the address in Postgres's log.
  id = tx.execute_one<Uuid>("""
    insert into {access.households(liaison)} (address, area_id, since)
    values ({new.address}, {area_id}, {new.since}) on conflict do nothing returning id
    """)
    else fail address_taken()

  Created(Added { id })
}

data Household is Row { id: Uuid, address: Address, area_id: Int?, since: Date }
Household is Json { writes_null = true }

data Filter is http.Query { area_id: Int? }

fn list(liaison: Liaison, filter: Filter, paging: Paging) -> Page<Household> {
  var rows = access.households(liaison)
  if filter.area_id is some(area_id) { rows = rows.where("area_id = {area_id}") }
  db.page<Household>(rows, "id", paging.page())
}

fn show(liaison: Liaison, id: Uuid) -> Household {
  error.found(db.find<Household>(access.households(liaison), id))
}

fn update(liaison: Liaison, edit tx: Tx, id: Uuid, new: Details) {
  households = access.households(liaison)
  former = error.found(tx.find<Household>(households, id))
  area_id = checked_area(liaison, edit tx, new)
  check_address(liaison, edit tx, new.address, area_id, id)
  tx.must_change("""
    update {households} set address = {new.address}, area_id = {area_id}, since = {new.since}
    where id = {id}
    """)

  retained.widen_around(liaison, edit tx, former.area_id)
}

// Foreign keys make this a 409 while any record refers to the household.
fn remove(liaison: Liaison, edit tx: Tx, id: Uuid) {
  households = access.households(liaison)
  former = error.found(tx.find<Household>(households, id))
  tx.must_change("delete from {households} where id = {id}")
  retained.widen_around(liaison, edit tx, former.area_id)
}
