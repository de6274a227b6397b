// These tests run the real server beside an empty database, on a simulated network and clock. The
// clock starts on 2027-03-01.
import json
import keys { FakeKeys }
import server/db { Schema }
import server/scenarios { Reply, TestClient, anonymous, as_user }
import server/test_db

with scenarios

const admin_token: Str = "the admin's token for tests"

// The test database accepts any client, so its password is empty.
with Keys, KeyChecks =
  FakeKeys.with_keys([("DATABASE_URL", "".bytes), ("ADMIN_TOKEN", admin_token.bytes)])

fn with_server(scene: fn()) { test_db.run(main, database.Migrations.steps, scene) }

// ## Accounts

fn with_token(name: Str, token: Str) -> TestClient {
  as_user(name).with_header("authorization", "Bearer {token}")
}

fn admin() -> TestClient { with_token("admin", admin_token) }

fn add_account(name: Str, role: Role) -> TestClient {
  body = json.object().put("name", name).put("role", role.name).finish()
  with_token(name, admin().post("/accounts", body).text_at("token"))
}

test "only an admin gives out accounts" {
  with_server(() => {
    body = `{"name":"Mal","role":"admin"}`
    expect anonymous().post("/accounts", body).status() == 401
    expect add_account("Aud", :auditor).post("/accounts", body).status() == 403
    expect add_account("Lia", :liaison).post("/accounts", body).status() == 403
    expect add_account("Adi", :admin).post("/accounts", body).status() == 201
  })
}

// ## Areas

fn add_area(lia: TestClient, name: Str, parent_id: Int? = none) -> Int {
  lia.post("/areas", json.object().put("name", name).put("parent_id", parent_id).finish())
    .int_at("id")
}

test "areas nest, up to a limit" {
  with_server(() => {
    lia = add_account("Lia", :liaison)
    var inner = add_area(lia, "Valley")
    for depth in 2..=10 { inner = add_area(lia, "Level {depth}", inner) }
    expect lia.get("/areas").json_at("items.1") == `{"id":2,"name":"Level 2","parent_id":1}`
    expect lia.post("/areas", `{"name":"Too deep","parent_id":10}`).status() == 400
    expect lia.post("/areas", `{"name":"Lost","parent_id":99}`).status() == 400
    expect lia.get("/areas").int_at("items.size") == 10
  })
}
