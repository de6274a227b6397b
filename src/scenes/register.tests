// The register of areas, households and residents, and the required number.
import ../main { with_server }
import ./helpers/requests {
  add_account, add_area, add_household, add_resident, household_json, no_such_id, resident_json,
  set_required,
}

with main

test "areas nest, up to a limit" {
  with_server(() => {
    lia = add_account("Lia", :liaison)
    var inner = add_area(lia, "Valley")
    for depth in 2..=10 { inner = add_area(lia, "Level {depth}", inner) }
    expect lia.get("/areas").json_at("items.1") == `{"id":2,"name":"Level 2","parent_id":1}`
    expect lia.post("/areas", `{"name":"Too deep","parent_id":10}`).status() == 400
    expect lia.post("/areas", `{"name":"Lost","parent_id":99}`).status() == 400
    expect lia.get("/areas").int_at("items.size") == 10
  })
}

test "a household is added, moved and removed" {
  with_server(() => {
    lia = add_account("Lia", :liaison)
    road = add_area(lia, "Road")
    path = "/households/{add_household(lia, "1 Pit Road", road)}"
    expect lia.get("/households?area_id={road}").text_at("items.0.address") == "1 Pit Road"

    expect lia.put(path, household_json("The city", none, since: "2027-03-01")).status() == 204
    expect lia.get(path).json_at("area_id") == "null"
    expect lia.get("/households?area_id={road}").int_at("items.size") == 0

    expect lia.delete(path).status() == 204
    expect lia.get(path).status() == 404
  })
}

test "a resident is found by name or by household, and can move" {
  with_server(() => {
    lia = add_account("Lia", :liaison)
    (first, second) = (add_household(lia, "Farm", none), add_household(lia, "Flat", none))
    ann = add_resident(lia, "Annabel", first)
    _ = add_resident(lia, "Boris", first)
    expect lia.get("/residents?name=NNAB").text_at("items.0.id") == ann
    expect lia.get("/residents?name=%25").int_at("items.size") == 0
    expect lia.get("/residents?household_id={first}").int_at("items.size") == 2

    expect lia.put("/residents/{ann}", resident_json("Annabel", no_such_id)).status() == 400
    expect lia.put("/residents/{ann}", resident_json("Annabel", second)).status() == 204
    expect lia.get("/residents/{ann}").text_at("household_id") == second
    expect lia.delete("/households/{second}").status() == 409
  })
}

test "five households are required, until an admin says otherwise" {
  with_server(() => {
    lia = add_account("Lia", :liaison)
    expect lia.put("/policy", `{"required_households":3}`).status() == 403
    expect set_required(1) == 400
    expect lia.get("/policy").int_at("required_households") == 5
    expect set_required(3) == 204
    expect lia.get("/policy").int_at("required_households") == 3
  })
}
