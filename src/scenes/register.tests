// The register of areas, households and residents, and the required number.
import json
import ../main { with_server }
import ./helpers/requests {
  Details, add_account, add_area, add_household, add_machine, add_resident, admin, complain, erase,
  household_json, no_such_id, resident_json, send_complaint, set_required,
}

with main

test "areas nest, up to a limit" {
  with_server(() => {
    lia = add_account("Lia", :liaison)
    var inner = add_area(lia, "Valley")
    for depth in 2..=10 { inner = add_area(lia, "Level {depth}", inner) }
    expect lia.get("/areas").json_at("items.1") == `{"id":2,"name":"Level 2","parent_id":1}`
    expect lia.post("/areas", `{"name":"Too deep","parent_id":10}`).status() == 400
    expect lia.post("/areas", `{"name":"Lost","parent_id":99}`).status() == 400
    expect lia.get("/areas").int_at("items.size") == 10
  })
}

test "a household is added, moved and removed" {
  with_server(() => {
    lia = add_account("Lia", :liaison)
    road = add_area(lia, "Road")
    path = "/households/{add_household(lia, "1 Pit Road", road)}"
    expect lia.get("/households?area_id={road}").text_at("items.0.address") == "1 Pit Road"

    expect lia.put(path, household_json("The city", none, since: "2027-03-01")).status() == 204
    expect lia.get(path).json_at("area_id") == "null"
    expect lia.get("/households?area_id={road}").int_at("items.size") == 0

    expect lia.delete(path).status() == 204
    expect lia.get(path).status() == 404
  })
}

test "a resident is found by name or by household, and can move" {
  with_server(() => {
    lia = add_account("Lia", :liaison)
    (first, second) = (add_household(lia, "Farm", none), add_household(lia, "Flat", none))
    ann = add_resident(lia, "Annabel", first)
    _ = add_resident(lia, "Boris", first)
    expect lia.get("/residents?name=NNAB").text_at("items.0.id") == ann
    expect lia.get("/residents?name=%25").int_at("items.size") == 0
    expect lia.get("/residents?household_id={first}").int_at("items.size") == 2

    expect lia.put("/residents/{ann}", resident_json("Annabel", no_such_id)).status() == 400
    expect lia.put("/residents/{ann}", resident_json("Annabel", second)).status() == 204
    expect lia.get("/residents/{ann}").text_at("household_id") == second
    expect lia.delete("/households/{second}").status() == 409
  })
}

test "a PUT clears what it leaves out, and erasure spares a home that was left with no complaint" {
  with_server(() => {
    (first, second) = (add_household(admin(), "Farm", none), add_household(admin(), "Flat", none))
    ann = add_resident(admin(), "Annabel", first)
    body = json.object().put("name", "Annabel").put("household_id", second).finish()
    expect admin().put("/residents/{ann}", body).status() == 204
    shown = admin().get("/residents/{ann}")
    expect shown.json_at("contact") == "null" and shown.json_at("notes") == "null"

    _ = complain(admin(), ann, "2026-05-02")
    expect erase(admin(), ann) == 204
    expect [second, first].map(home => admin().get("/households/{home}").status()) == [404, 200]
  })
}

table Field    | limit: Int {
  area_name    | 100
  machine_name | 100
  person_name  | 200
  contact      | 300
  address      | 300
  notes        | 10_000
}

test "each text's limit counts characters, and not bytes" {
  with_server(() => {
    home = add_household(admin(), "Farm", none)
    ann = add_resident(admin(), "Annabel", home)
    resident = json.object().put("household_id", home)
    for field in Field.all {
      for (size, status) in [(field.limit, 201), (field.limit + 1, 400)] {
        text = "\u{e9}".repeat(size)
        reply = match field {
          :area_name => admin().post("/areas", json.object().put("name", text).finish())
          :machine_name => add_machine(admin(), text)
          :person_name => admin().post("/residents", resident.put("name", text).finish())
          :contact => {
            admin().post("/residents", resident.put("name", "Boris").put("contact", text).finish())
          }
          :address => admin().post("/households", household_json(text, none))
          :notes => send_complaint(admin(), ann, Details { day: "2026-05-02", notes: text })
        }

        expect reply.status() == status
      }
    }
  })
}

test "five households are required, until an admin says otherwise" {
  with_server(() => {
    lia = add_account("Lia", :liaison)
    expect lia.put("/policy", `{"required_households":3}`).status() == 403
    expect set_required(1) == 400
    expect lia.get("/policy").int_at("required_households") == 5
    expect set_required(3) == 204
    expect lia.get("/policy").int_at("required_households") == 3
  })
}
