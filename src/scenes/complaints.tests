// Logging complaints, and following them up.
import json
import ../main { with_server }
import ./helpers/districts { add_annabel }
import ./helpers/requests {
  Details, add_account, add_area, add_household, add_machine, add_resident, admin, call_back,
  complain, each_listed, household_json, measure, no_such_id, send_complaint,
}

with main

test "complaints are listed newest first, and stay where they were made" {
  with_server(() => {
    lia = add_account("Lia", :liaison)
    road = add_area(lia, "Road")
    farm = add_household(lia, "Farm", road)
    ann = add_resident(lia, "Annabel", farm)
    newer = complain(lia, ann, "2027-03-01")
    older = complain(lia, ann, "2026-03-01")
    _ = complain(lia, add_resident(lia, "Boris", farm), "2025-03-01")

    page = lia.get("/complaints?resident_id={ann}&limit=1")
    expect page.text_at("items.0.id") == newer
    rest = lia.get("/complaints?resident_id={ann}&after={page.text_at("next")}")
    expect rest.int_at("items.size") == 1 and rest.text_at("items.0.id") == older
    expect lia.get("/complaints?household_id={farm}").int_at("items.size") == 3

    expect lia.put("/households/{farm}", household_json("The city", none)).status() == 204
    expect lia.get("/complaints/{older}").int_at("area_id") == road
  })
}

test "a complaint needs a real resident, a real machine and a day that has begun" {
  with_server(() => {
    lia = add_account("Lia", :liaison)
    ann = add_resident(lia, "Annabel", add_household(lia, "Farm", none))
    expect send_complaint(lia, no_such_id, Details { day: "2027-02-01" }).status() == 400
    expect send_complaint(lia, ann, Details { day: "2027-03-02" }).status() == 400

    blames = Details { day: "2027-02-01", equipment_id: 1 }
    expect send_complaint(lia, ann, blames).status() == 400
    expect add_machine(lia).int_at("id") == 1
    expect add_machine(lia).status() == 409
    id = send_complaint(lia, ann, blames).text_at("id")
    expect lia.get("/complaints/{id}").int_at("equipment_id") == 1
  })
}

test "a retry doesn't log a complaint twice, even if a reply is lost" {
  with_server(() => {
    lia = add_account("Lia", :liaison)
    ann = add_resident(lia, "Annabel", add_household(lia, "Farm", none))
    (keyed, details) = (lia.with_header("idempotency-key", "k"), Details { day: "2027-02-01" })
    _ = simulate(only: [:lost_reply], () => send_complaint(keyed, ann, details))
    _ = send_complaint(keyed, ann, details)
    expect send_complaint(keyed, ann, details).contains("already_done")
    expect lia.get("/complaints").int_at("items.size") == 1
  })
}

// ## Callbacks and readings

test "callbacks and readings belong to one complaint" {
  with_server(() => {
    lia = add_account("Lia", :liaison)
    ann = add_resident(lia, "Annabel", add_household(lia, "Farm", none))
    (first, second) = (complain(lia, ann, "2027-02-01"), complain(lia, ann, "2027-02-02"))
    expect call_back(lia, first, "Still loud").status() == 201
    expect measure(lia, first, "On the porch").status() == 201
    expect measure(lia, first, "A slip", decibels: 475.0).status() == 400
    expect call_back(lia, no_such_id, "Who?").status() == 404
    expect measure(lia, no_such_id, "Where?").status() == 404

    expect lia.get("/complaints/{first}/callbacks").text_at("items.0.notes") == "Still loud"
    expect lia.get("/complaints/{first}/readings").json_at("items.0.decibels") == "47.5"
    expect lia.get("/complaints/{second}/{each("callbacks", "readings")}").int_at("items.size") == 0
  })
}

test "a callback is with its complaint's author, unless it names another resident" {
  with_server(() => {
    farm = add_household(admin(), "Farm", none)
    bo = add_resident(admin(), "Boris", farm)
    his = complain(admin(), bo, "2027-02-01")
    path = "/complaints/{his}/callbacks"
    with_null = `{"resident_id":null,"day":"2027-02-28","time":"10:00","outcome":"spoke"}`
    expect admin().post(path, with_null).status() == 201
    expect call_back(admin(), his, "Loud", bo).status() == 201

    refusal = call_back(admin(), his, "Who?", no_such_id)
    expect refusal.status() == 400 and refusal.contains("unknown_resident")
    expect call_back(admin(), no_such_id, "Who?", no_such_id).status() == 404

    first = admin().get("{path}?limit=1")
    rest = admin().get("{path}?after={first.text_at("next")}")
    expect rest.int_at("items.size") == 1
    expect [first, rest].all(page => page.text_at("items.0.resident_id") == bo)
  })
}

test "a reading is 0 to 200 decibels in tenths, and no follow-up is dated in the future" {
  with_server(() => {
    id = complain(admin(), add_annabel(), "2026-05-02")
    for (decibels, status) in [(0.0, 201), (200.0, 201), (200.1, 400), (-1.0, 400), (55.55, 400)] {
      expect measure(admin(), id, "Loud", decibels).status() == status
    }

    future = json.object().put("day", "2099-01-01").put("time", "10:00")
    for refusal in [
      admin().post("/complaints/{id}/readings", future.put("decibels", 50).finish()),
      admin().post("/complaints/{id}/callbacks", future.put("outcome", "spoke").finish()),
    ] {
      expect refusal.status() == 400 and refusal.contains("bad_date")
    }
  })
}

test "callbacks are listed oldest first, and have one of three outcomes" {
  with_server(() => {
    path = "/complaints/{complain(admin(), add_annabel(), "2026-05-02")}/callbacks"
    for (outcome, day, time, status) in [
      ("spoke", "2026-05-04", "09:00", 201),
      ("left_message", "2026-05-03", "16:00", 201),
      ("no_answer", "2026-05-03", "10:00", 201),
      ("busy", "2026-05-03", "11:00", 400),
    ] {
      body = json.object().put("day", day).put("time", time).put("outcome", outcome)
      expect admin().post(path, body.finish()).status() == status
    }

    expect each_listed(path, "outcome") == ["no_answer", "left_message", "spoke"]
  })
}
