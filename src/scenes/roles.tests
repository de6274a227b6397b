// Who may call each route, and what an auditor can learn.
import server/access_test { Customer }
import server/scenarios { anonymous }
import server/two_worlds
import ../causes { Cause }
import ../main { with_server }
import ./helpers/districts { Village, set_up_village }
import ./helpers/requests {
  Details, add_account, add_area, add_household, add_machine, add_resident, admin, complain,
  complain_in_full, correct, erase, give, send_complaint, set_required,
}

with main

// ## Accounts

test "only an admin gives out accounts" {
  with_server(() => {
    body = `{"name":"Mal","role":"admin"}`
    expect anonymous().post("/accounts", body).status() == 401
    expect add_account("Aud", :auditor).post("/accounts", body).status() == 403
    expect add_account("Lia", :liaison).post("/accounts", body).status() == 403
    expect add_account("Adi", :admin).post("/accounts", body).status() == 201
  })
}

test "a removed account's token stops working" {
  with_server(() => {
    lia = add_account("Lia", :liaison)
    expect admin().get("/accounts").json_at("items") == `[{"id":1,"name":"Lia","role":"liaison"}]`
    expect admin().delete("/accounts/1").status() == 204
    expect lia.get("/reports/quarterly").status() == 401
  })
}

// ## Every route

fn set_up_staff(name: Str) -> Customer {
  expect set_required(2) == 204
  (lia, aud) = (add_account("{name} liaison", :liaison), add_account("{name} auditor", :auditor))
  area = add_area(lia, "{name} road")
  _ = add_machine(lia, "{name} crusher")
  farm = add_household(lia, "{name} farm", area)
  _ = add_household(lia, "{name} cottage", area)
  _ = complain_in_full(lia, add_resident(lia, "{name} senior", farm), name)
  leaver = add_resident(lia, "{name} junior", farm)
  _ = complain(lia, leaver, "2027-02-03")
  expect erase(lia, leaver) == 204

  Customer {
    people: [add_account("{name} admin", :admin), lia, aud],
    refused: [
      (aud, "/* except /reports/quarterly /healthz"),
      (lia, "/accounts/*"),
      (lia, "PUT /policy"),
      (lia, "/quarters/*"),
    ],
  }
}

// This finds each route by itself, including those that are added later.
test "an auditor may use only the reports, and a liaison can't do an admin's work" {
  set_time_limit(5m)
  access_test.run(with_server, set_up_staff, [:shared("/*")])
}

// An auditor calls every route in two districts, and has to be sent the same bytes in both. One
// complaint differs between them in all but its quarter and its cause.
test "an auditor can't tell who complained, from where, on which day, or who was erased" {
  set_time_limit(5m)
  erases = each(false, true)
  two_worlds.run(with_server, worlds => {
    Village { lia, farm, ann, others, .. } = set_up_village()
    aud = add_account("Aud", :auditor)
    _ = add_machine(lia)
    _ = add_household(lia, "Inn", none)  // so that there's one that can be deleted
    logged = [Cause.blasting, :rail].map(cause => complain(lia, ann, "2026-11-15", cause))

    _ = worlds.secretly_either(
      owner: lia,
      outsiders: [aud],
      () => send_complaint(lia, ann, Details { day: "2026-10-01" }),
      () => {
        // A correction that's put back leaves no sign in the report.
        for (day, cause) in [("2027-01-01", Cause.alarms), ("2026-11-16", :blasting)] {
          expect correct(lia, logged[0], day, cause).status() == 204
        }

        // Nor does a change of resident.
        same = Details { day: "2026-11-15", cause: :rail }
        for resident in [others[1], ann] {
          expect give(admin(), logged[1], resident, same).status() == 204
        }

        if erases { expect erase(lia, ann) == 204 }
        details = Details { day: "2026-12-31", time: "06:00", equipment_id: 1, notes: "Dreadful" }
        send_complaint(lia, others[0], details)
      },
    )

    expect aud.get("/reports/quarterly").int_at("quarters.0.total") == 3
    expect aud.delete("/households/{farm}").status() == 403
    worlds.also_get(["/reports/quarterly?year=2026", "/reports/quarterly?year=2027"])
  })
}
