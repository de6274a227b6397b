// The requests that scenes send, and what they read back. A helper that writes takes the client who
// sends it. One that only reads asks as the admin.
import json
import server/scenarios { Reply, TestClient, as_user }
import ../../access { Role }
import ../../causes { Cause }
import ../../main { admin_token }

// ## Accounts

pub fn with_token(name: Str, token: Str) -> TestClient {
  as_user(name).with_header("authorization", "Bearer {token}")
}

pub fn admin() -> TestClient { with_token("admin", admin_token) }

pub fn add_account(name: Str, role: Role) -> TestClient {
  body = json.object().put("name", name).put("role", role.name).finish()
  with_token(name, admin().post("/accounts", body).text_at("token"))
}

// ## The register

pub const no_such_id: Str = "00000000-0000-4000-8000-000000000000"

pub fn set_required(households: Int) -> Int {
  admin().put("/policy", json.object().put("required_households", households).finish()).status()
}

pub fn add_area(lia: TestClient, name: Str, parent_id: Int? = none) -> Int {
  lia.post("/areas", json.object().put("name", name).put("parent_id", parent_id).finish())
    .int_at("id")
}

pub fn household_json(address: Str, area_id: Int?, since: Str = "2020-01-01") -> Text {
  json.object().put("address", address).put("area_id", area_id).put("since", since).finish()
}

pub fn add_household(
  lia: TestClient,
  address: Str,
  area_id: Int?,
  since: Str = "2020-01-01",
) -> Text {
  lia.post("/households", household_json(address, area_id, since)).text_at("id")
}

// Each text that the helpers save has the resident's name in it, so that a test can search for it.
pub fn resident_json(name: Str, household_id: Str) -> Text {
  json.object()
    .put("household_id", household_id)
    .put("name", name)
    .put("contact", "{name}@example.com")
    .put("notes", "{name} works nights")
    .finish()
}

pub fn add_resident(lia: TestClient, name: Str, household_id: Str) -> Text {
  lia.post("/residents", resident_json(name, household_id)).text_at("id")
}

pub fn erase(lia: TestClient, resident_id: Str) -> Int {
  lia.delete("/residents/{resident_id}").status()
}

// ## Complaints

pub fn add_machine(lia: TestClient, name: Str = "Dragline 2") -> Reply {
  lia.post("/equipment", json.object().put("name", name).finish())
}

// What a complaint says, and a correction replaces. A field that's none is left out of the body.
pub data Details {
  day: Text,
  cause: Cause = :blasting,
  time: Text = "23:59",
  equipment_id: Int? = none,
  notes: Text? = "Loud",
}

// A test can add to these, to send a body that no helper would.
pub fn Details.fields(self) -> json.Writer {
  var body = json.object().put("day", @day).put("time", @time).put("cause", @cause.name)
  if @equipment_id is some(id) { body = body.put("equipment_id", id) }
  if @notes is some(notes) { body = body.put("notes", notes) }
  body
}

pub fn send_complaint(lia: TestClient, resident_id: Str, details: Details) -> Reply {
  lia.post("/complaints", details.fields().put("resident_id", resident_id).finish())
}

// Returns the complaint's id.
pub fn complain(lia: TestClient, resident_id: Str, day: Str, cause: Cause = :blasting) -> Text {
  send_complaint(lia, resident_id, Details { day, cause }).text_at("id")
}

pub fn call_back(
  lia: TestClient,
  complaint_id: Str,
  notes: Str,
  resident_id: Str? = none,
) -> Reply {
  var body = json.object().put("day", "2027-02-28").put("time", "10:00").put("outcome", "spoke")
  if resident_id is some(id) { body = body.put("resident_id", id) }
  lia.post("/complaints/{complaint_id}/callbacks", body.put("notes", notes).finish())
}

pub fn measure(lia: TestClient, complaint_id: Str, notes: Str, decibels: F64 = 47.5) -> Reply {
  body = json.object().put("day", "2027-02-28").put("time", "22:10").put("decibels", decibels)
  lia.post("/complaints/{complaint_id}/readings", body.put("notes", notes).finish())
}

// Logs a complaint with a callback and a reading, and returns the paths that show them.
pub fn complain_in_full(lia: TestClient, resident_id: Str, name: Str) -> List<Text> {
  details = Details { day: "2027-02-03", notes: "{name} couldn't sleep" }
  keyed = lia.with_header("idempotency-key", "{name.size}")
  id = send_complaint(keyed, resident_id, details).text_at("id")
  expect call_back(lia, id, "{name} is still upset").status() == 201
  expect measure(lia, id, "Outside {name}'s bedroom").status() == 201
  [
    "/residents/{resident_id}",
    "/complaints/{id}",
    "/complaints/{id}/callbacks",
    "/complaints/{id}/readings",
  ]
}

// A new resident of the household complains, and this returns the complaint's id.
pub fn complain_from(household_id: Str, day: Str) -> Text {
  complain(admin(), add_resident(admin(), "Cyrus", household_id), day)
}

// ## Putting them right

pub fn send_correction(
  lia: TestClient,
  id: Str,
  details: Details,
  reason: Str = "A slip",
) -> Reply {
  lia.put("/complaints/{id}", details.fields().put("reason", reason).finish())
}

// Its time and notes are those that `complain` logs.
pub fn correct(
  lia: TestClient,
  id: Str,
  day: Str,
  cause: Cause = :blasting,
  reason: Str = "A slip",
) -> Reply {
  send_correction(lia, id, Details { day, cause }, reason)
}

// Sends a correction that has a `resident_id`, which may be null.
pub fn give(
  lia: TestClient,
  id: Str,
  resident_id: Str?,
  details: Details,
  reason: Str = "Wrong Lee",
) -> Reply {
  body = details.fields().put("resident_id", resident_id).put("reason", reason)
  lia.put("/complaints/{id}", body.finish())
}

pub fn withdraw(lia: TestClient, complaint_id: Str, reason: Str = "Entered twice") -> Reply {
  lia.post("/complaints/{complaint_id}/withdrawal", json.object().put("reason", reason).finish())
}

pub fn close(quarter: Str, by: TestClient = admin()) -> Reply {
  by.post("/quarters/{quarter}/close", "")
}

// ## Reading

// Returns one field of each item in a list.
pub fn each_listed(path: Str, field: Str) -> List<Text> {
  page = admin().get(path)
  List.filled_by(page.int_at("items.size"), i => page.text_at("items.{i}.{field}"))
}

pub fn address_of(id: Str) -> Text { admin().get("/households/{id}").text_at("address") }

// Returns a complaint's resident, household and area.
pub fn origin_of(id: Str) -> Text {
  shown = admin().get("/complaints/{id}")
  "{shown.text_at("resident_id")} {shown.text_at("household_id")} {shown.json_at("area_id")}"
}

// Returns each replaced version's day, cause and reason.
pub fn history_lines(id: Str) -> List<Text> {
  page = admin().get("/complaints/{id}/history")
  List.filled_by(page.int_at("items.size"), i => {
    ["day", "cause", "reason"].map(field => page.text_at("items.{i}.{field}")).join(" ")
  })
}

pub fn former_authors(id: Str) -> List<Text> {
  each_listed("/complaints/{id}/history", "resident_id")
}

// Returns a line such as "2 2027-Q1 rail" for each retained complaint, in sorted order.
pub fn retained_lines() -> List<Text> {
  page = admin().get("/retained-complaints")
  List
    .filled_by(page.int_at("items.size"), i => {
      at = "items.{i}"
      "{page.json_at("{at}.area_id")} {page.text_at("{at}.period")} {page.text_at("{at}.cause")}"
    })
    .sorted()
}

pub fn report(query: Str = "") -> Text {
  admin().get("/reports/quarterly{query}").json_at("quarters")
}

// What a test expects the report to say of a quarter. Causes go in alphabetical order.
pub data Quarter {
  label: Text,
  closed: Bool = false,
  by_cause: List<(Cause, Int)> = [],
  adjustments: List<(Cause, Int)> = [],
  withdrawn: Int = 0,
}

fn counts_json(counts: [(Cause, Int)]) -> json.Writer {
  var object = json.object()
  for (cause, count) in counts { object = object.put(cause.name, count) }
  object
}

// Returns the very bytes that `report` should, if it lists just these quarters.
pub fn report_of(quarters: [Quarter]) -> Text {
  entries = quarters.map(quarter => {
    json.object()
      .put("quarter", quarter.label)
      .put("closed", quarter.closed)
      .put("total", quarter.by_cause.sum(((_, count)) => count))
      .object("by_cause", counts_json(quarter.by_cause))
      .object("adjustments", counts_json(quarter.adjustments))
      .put("withdrawn", quarter.withdrawn)
      .finish()
  })

  "[{entries.join(",")}]"
}
