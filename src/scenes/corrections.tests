// Correcting and withdrawing a complaint. changing_hands.tests has corrections of its resident.
import json
import server/scenarios { checkpoint, wait }
import ../main { with_server }
import ./helpers/districts { add_annabel }
import ./helpers/requests {
  Details, Quarter, add_account, add_machine, admin, call_back, complain, correct, erase,
  history_lines, measure, no_such_id, report, report_of, retained_lines, send_complaint,
  send_correction, withdraw,
}
import ./helpers/stored { whole_database }

with main

// ## Correcting

test "a corrected complaint is counted and retained as it now is, and its history goes with it" {
  with_server(() => {
    (lia, ann, since) = (add_account("Lia", :liaison), add_annabel(), checkpoint())
    id = complain(lia, ann, "2026-03-31", :unknown)
    expect call_back(lia, id, "Loud").status() == 201 and measure(lia, id, "Loud").status() == 201
    paths = ["", "/callbacks", "/readings"].map(part => "/complaints/{id}{part}")
    before = paths.map(path => lia.get(path).body)

    expect correct(lia, id, "2026-03-31", :blasting, "Blast log").status() == 204
    for _ in 0..2 {
      expect correct(lia, id, "2026-04-01", :blasting, "After midnight").status() == 204
    }

    expect correct(lia, id, "2026-04-02", reason: "   ").status() == 400
    expect correct(lia, id, "2028-01-01").status() == 400
    expect correct(lia, no_such_id, "2026-04-01").status() == 404

    expect paths.map(path => lia.get(path).body)
      == before.map(body => body.replace("2026-03-31", "2026-04-01").replace("unknown", "blasting"))
    expect history_lines(id)
      == ["2026-03-31 unknown Blast log", "2026-03-31 blasting After midnight"]
    expected = report_of([Quarter { label: "2026-Q2", by_cause: [(:blasting, 1)] }])
    expect report() == expected

    expect erase(lia, ann) == 204
    expect lia.get("/complaints/{id}/history").status() == 404
    expect retained_lines() == ["null 2026-Q2 blasting"] and report() == expected
    for trace in ["Blast log", "After midnight", "2026-03-31", "unknown"] {
      expect not whole_database().contains(trace)
      expect since.places_reached(trace) == [:peer("sql")]
    }
  })
}

test "a change to any one field makes a version, and the history comes in pages" {
  with_server(() => {
    ann = add_annabel()
    id = complain(admin(), ann, "2026-05-02")
    path = "/complaints/{id}"
    logged = Details { day: "2026-05-02" }
    expect send_correction(admin(), id, Details { ..logged, equipment_id: 1 }).status() == 400
    with_area = logged.fields().put("reason", "A slip").raw("area_id", "null")
    expect admin().put(path, with_area.finish()).status() == 400

    // Each of these differs in one field from the one before.
    _ = add_machine(admin())
    at_dawn = Details { ..logged, time: "06:00" }
    for details in [
      at_dawn,
      Details { ..at_dawn, notes: "Louder" },
      Details { ..at_dawn, notes: "Louder", equipment_id: 1 },
      Details { ..at_dawn, notes: none, equipment_id: 1 },
      Details { ..at_dawn, notes: none },
    ] {
      for _ in 0..2 { expect send_correction(admin(), id, details).status() == 204 }
      wait(1h)
    }

    first = admin().get("{path}/history?limit=3")
    rest = admin().get("{path}/history?after={first.text_at("next")}")
    expect (first.int_at("items.size"), rest.int_at("items.size")) == (3, 2)
    expect ["items.0.time", "items.1.notes", "items.2.notes"].map(at => first.text_at(at))
      == ["23:59:00", "Loud", "Louder"]

    replaced_at = rest.text_at("items.1.replaced_at")
    expect replaced_at.starts_with("2027-03-01T13:00:") and replaced_at.ends_with("Z")
    expect rest.json_at("items.1").replace(replaced_at, "then")
      == `{"resident_id":`
        + json.quote(ann)
        + `,"day":"2026-05-02","time":"06:00:00","cause":"blasting","equipment_id":1,"notes":null,`
        + `"reason":"A slip","replaced_at":"then"}`
    expect admin().get(path).json_at("equipment_id") == "null"
  })
}

// The server compares what was sent with what the database gives back, so the two have to agree.
test "a correction that repeats a complaint as it was typed makes no version" {
  (time, notes) =
    each(("23:59:59.123456789", some("")), ("00:00:00.9999", "E\u{301}cole \r\n"), ("06:00", none))

  with_server(() => {
    details = Details { day: "2026-05-02", time, notes }
    id = send_complaint(admin(), add_annabel(), details).text_at("id")
    expect send_correction(admin(), id, details).status() == 204 and history_lines(id) == []
  })
}

// ## Withdrawing

test "a withdrawn complaint stops counting, stays listed, and isn't retained" {
  with_server(() => {
    (lia, ann) = (add_account("Lia", :liaison), add_annabel())
    (first, second) =
      (complain(lia, ann, "2026-05-02", :rail), complain(lia, ann, "2026-05-02", :rail))
    expect call_back(lia, second, "Loud").status() == 201
    expect withdraw(lia, second).status() == 204
    expect withdraw(lia, no_such_id).status() == 404

    expected = report_of([Quarter { label: "2026-Q2", by_cause: [(:rail, 1)], withdrawn: 1 }])
    expect report() == expected
    expect [0, 1].map(i => lia.get("/complaints").json_at("items.{i}.withdrawn_reason")).sorted()
      == [`"Entered twice"`, "null"]
    expect lia.get("/complaints/{first}").json_at("withdrawn_reason") == "null"

    for reply in [
      correct(lia, second, "2026-05-02", :rail),
      correct(lia, second, "2026-05-03"),
      withdraw(lia, second, "Again"),
      call_back(lia, second, "Loud"),
      measure(lia, second, "Loud"),
    ] {
      expect reply.status() == 409 and reply.contains(`"withdrawn"`)
    }

    expect lia.get("/complaints/{second}").text_at("withdrawn_reason") == "Entered twice"
    expect lia.get("/complaints/{second}/callbacks").int_at("items.size") == 1

    expect erase(lia, ann) == 204
    expect retained_lines() == ["null 2026-Q2 rail"]
    expect report() == expected
    expect not whole_database().contains("Entered twice")
  })
}

test "a quarter whose complaints were all withdrawn is still listed" {
  with_server(() => {
    ann = add_annabel()
    for id in [0, 1].map(_ => complain(admin(), ann, "2026-05-02", :rail)) {
      expect withdraw(admin(), id).status() == 204
    }

    expected = report_of([Quarter { label: "2026-Q2", withdrawn: 2 }])
    expect report() == expected
    expect erase(admin(), ann) == 204
    expect retained_lines() == [] and report() == expected
    expect report("?year=2026") == expected and report("?year=2027") == "[]"
    expect not whole_database().contains("rail")
  })
}

test "a reason can't be missing, blank or over 1,000 characters" {
  with_server(() => {
    id = complain(admin(), add_annabel(), "2026-05-02")
    for body in ["\{}", `{"reason":null}`] {
      expect admin().post("/complaints/{id}/withdrawal", body).status() == 400
    }

    fields = Details { day: "2026-05-03" }.fields()
    for body in [fields.finish(), fields.raw("reason", "null").finish()] {
      expect admin().put("/complaints/{id}", body).status() == 400
    }

    longest = "\u{1f4a5}".repeat(1000)
    for reason in ["", "   ", "\t\n\u{a0}\u{200b}\u{3164}", "{longest}a"] {
      expect withdraw(admin(), id, reason).status() == 400
      expect correct(admin(), id, "2026-05-03", reason: reason).status() == 400
    }

    expect correct(admin(), id, "2026-05-03", reason: longest).status() == 204
    expect withdraw(admin(), id, longest).status() == 204
    expect admin().get("/complaints/{id}").text_at("withdrawn_reason") == longest
    expect history_lines(id) == ["2026-05-02 blasting {longest}"]
  })
}
