// Corrections that give a complaint to another resident.
import ../main { with_server }
import ./helpers/districts { Lees, add_road, set_up_lees }
import ./helpers/requests {
  add_account, add_household, add_resident, admin, call_back, close, complaint_json,
  correction_json, each_listed, erase, former_authors, give, history_lines, lee_correction, measure,
  naming, no_such_id, one_rail, origin_of, report, resident_json, retained_lines, set_required,
  withdraw,
}
import ./helpers/stored { commit, every_row, sampled_with, whole_database }

with main

test "a complaint that's given to another resident is theirs, and keeps its id and its reading" {
  with_server(() => {
    Lees { town, hers, his, ann, bo, id, .. } = set_up_lees()
    expect measure(admin(), id, "On the porch", decibels: 48.0).status() == 201
    readings = admin().get("/complaints/{id}/readings").body
    expect report() == one_rail

    for _ in 0..2 {
      expect give(id, bo).status() == 204
      expect origin_of(id) == "{bo} {his} {town}"
      expect admin().get("/complaints/{id}/readings").body == readings
      for filter in ["resident_id={bo}", "household_id={his}"] {
        expect each_listed("/complaints?{filter}", "id") == [id]
      }

      for filter in ["resident_id={ann}", "household_id={hers}"] {
        expect each_listed("/complaints?{filter}", "id") == []
      }

      expect former_authors(id) == [ann] and history_lines(id) == ["2026-05-02 rail Wrong Lee"]
      expect report() == one_rail
    }
  })
}

test "a complaint can go back, and its history says whom each version was under" {
  with_server(() => {
    Lees { ridge, hers, ann, bo, id, .. } = set_up_lees()
    haulage = lee_correction(cause: :haulage)
    expect admin().put("/complaints/{id}", haulage).status() == 204
    for resident in [bo, ann] { expect give(id, resident, haulage).status() == 204 }

    expect origin_of(id) == "{ann} {hers} {ridge}"
    expect former_authors(id) == [ann, ann, bo]
    expect each_listed("/complaints/{id}/history", "cause") == ["rail", "haulage", "haulage"]
  })
}

test "a complaint stays where it was until it changes hands, even if its author has moved" {
  with_server(() => {
    Lees { ridge, town, hers, ann, id, .. } = set_up_lees()
    flat = add_household(admin(), "3 Main St", town)
    expect admin().put("/residents/{ann}", resident_json("Annabel", flat)).status() == 204
    expect give(id, ann).status() == 204 and give(id, none).status() == 204
    expect origin_of(id) == "{ann} {hers} {ridge}" and former_authors(id) == []

    // Nor does it move when something else is corrected.
    expect give(id, ann, lee_correction(cause: :haulage)).status() == 204
    expect origin_of(id) == "{ann} {hers} {ridge}"

    for resident in [add_resident(admin(), "Cyrus", flat), ann] {
      expect give(id, resident).status() == 204
      expect origin_of(id) == "{resident} {flat} {town}"
    }
  })
}

test "a change of resident is no adjustment to a closed quarter" {
  with_server(() => {
    Lees { ann, bo, id, .. } = set_up_lees()
    expect close("2026-Q2").status() == 204
    closed = one_rail.replace("false", "true")
    expect give(id, bo).status() == 204 and report() == closed

    expect give(id, ann, lee_correction("2026-07-01", :blasting)).status() == 204
    expect former_authors(id) == [ann, bo]
    expect report()
      == closed.replace("\{}", `{"rail":-1}`).trim_suffix("]")
        + ","
        + one_rail[1..].replace("Q2", "Q3").replace("rail", "blasting")
  })
}

test "a complaint can leave the district, and only later callbacks are with its new author" {
  with_server(() => {
    Lees { ann, id, .. } = set_up_lees()
    far = add_household(admin(), "9 Far Road", none)
    (di, path) = (add_resident(admin(), "Delia", far), "/complaints/{id}/callbacks")
    expect call_back(admin(), id, "Before").status() == 201
    before = admin().get(path).body

    expect give(id, di).status() == 204
    expect origin_of(id) == "{di} {far} null" and admin().get(path).body == before
    later = `{"day":"2027-03-01","time":"08:00","outcome":"spoke"}`
    expect admin().post(path, later).status() == 201
    expect each_listed(path, "resident_id") == [ann, di]
  })
}

test "a change of resident that's refused changes nothing" {
  with_server(() => {
    Lees { bo, id, .. } = set_up_lees()
    aud = add_account("Aud", :auditor)
    before = every_row()

    unknown = give(id, no_such_id, lee_correction(cause: :blasting))
    expect unknown.status() == 400 and unknown.contains("unknown_resident")
    expect give(id, bo, lee_correction().replace(`,"reason":"Wrong Lee"`, "")).status() == 400
    expect give(id, bo, lee_correction("2028-01-01")).status() == 400
    expect give(id, "Boris").status() == 400 and give(no_such_id, bo).status() == 404
    expect aud.put("/complaints/{id}", naming(bo, lee_correction())).status() == 403
    expect every_row() == before

    expect withdraw(admin(), id).status() == 204
    _ = admin().post("/equipment", `{"name":"Dragline 2"}`)
    withdrawn = every_row()
    changes = [
      ("2026-05-02", "2026-05-03"),
      ("2026-05-02", "2028-01-01"),
      ("2026-05-02", "0000-01-01"),
      ("23:10", "23:11"),
      ("rail", "haulage"),
      ("Loud", "Louder"),
      (`"notes":"Loud",`, ""),
      (`"notes"`, `"equipment_id":1,"notes"`),
      (`"notes"`, `"equipment_id":2,"notes"`),
    ]

    refusals = changes.map(((former, new)) => give(id, bo, lee_correction().replace(former, new)))
    for reply in refusals + [give(id, no_such_id)] {
      expect reply.status() == 409 and reply.contains(`"withdrawn"`)
    }

    expect every_row() == withdrawn
  })
}

// ## Erasing either resident

test "erasing a former author takes their versions and callbacks, and leaves the complaint" {
  with_server(() => {
    Lees { hers, ann, bo, id, .. } = set_up_lees()
    path = "/complaints/{id}"
    expect call_back(admin(), id, "Annabel is upset").status() == 201
    expect measure(admin(), id, "On the porch").status() == 201
    for (resident, notes) in [(bo, "Boris first"), (ann, "Annabel again"), (bo, "Boris last")] {
      expect give(id, resident, lee_correction().replace("Loud", notes)).status() == 204
    }

    expect call_back(admin(), id, "Boris is upset").status() == 201
    if each(false, true) { expect withdraw(admin(), id).status() == 204 }
    kept = [copy path, "{path}/readings", "/reports/quarterly"]
    before = kept.map(shown => admin().get(shown).body)
    his_version = admin().get("{path}/history").json_at("items.1")
    commit(["analyze"])

    expect erase(admin(), ann) == 204
    expect kept.map(shown => admin().get(shown).body) == before and retained_lines() == []
    expect admin().get("{path}/history").json_at("items") == "[{his_version}]"
    expect each_listed("{path}/callbacks", "notes") == ["Boris is upset"]
    for trace in ["Annabel", "Loud", "Ridge Track", ann, hers] {
      expect not whole_database().contains(trace) and sampled_with(trace) == []
    }
  })
}

test "a complaint can still be corrected once some of its versions have been erased" {
  with_server(() => {
    Lees { his, ann, bo, id, .. } = set_up_lees()
    for resident in [bo, ann, bo] { expect give(id, resident).status() == 204 }
    expect erase(admin(), ann) == 204

    cy = add_resident(admin(), "Cyrus", his)
    expect give(id, ann).contains("unknown_resident")
    for resident in [cy, bo] { expect give(id, resident).status() == 204 }
    expect former_authors(id) == [bo, bo, cy]
  })
}

test "erasing a complaint's new author retains it as theirs, and takes its whole history" {
  with_server(() => {
    Lees { ridge, town, hers, ann, bo, id, .. } = set_up_lees()
    expect set_required(2) == 204
    for area in [ridge, town] {
      for address in ["Inn", "Mill"] { _ = add_household(admin(), address, area) }
    }

    expect call_back(admin(), id, "Loud").status() == 201 and give(id, bo).status() == 204

    expect erase(admin(), bo) == 204
    expect retained_lines() == ["{town} 2026-Q2 rail"] and report() == one_rail
    expect admin().get("/residents/{ann}").text_at("household_id") == hers
    for trace in ["Wrong Lee", "Loud", id, bo] { expect not whole_database().contains(trace) }
  })
}

// ## A withdrawn complaint

test "a withdrawn complaint can be given to its real author, and goes when she's erased" {
  with_server(() => {
    (ridge, town) = (add_road(none, 1), add_road(none, 1))
    (ann, bo) =
      (add_resident(admin(), "Annabel", ridge.home), add_resident(admin(), "Boris", town.home))
    _ = add_resident(admin(), "Al", ridge.home)
    words = "Ann Lee: my baby woke"
    id = admin().post("/complaints", complaint_json(bo, "2026-05-02", :rail, words)).text_at("id")
    expect call_back(admin(), id, "Loud").status() == 201
      and measure(admin(), id, "Loud").status() == 201
    expect withdraw(admin(), id, "Wrong Lee").status() == 204
    expected = `[{"quarter":"2026-Q2","closed":false,"total":0,"by_cause":{},`
      + `"adjustments":{},"withdrawn":1}]`
    expect report() == expected

    same = correction_json("2026-05-02", :rail, "It was hers").replace("Loud", words)
    for reply in [
      give(id, ann, same.replace("rail", "haulage")),
      give(id, bo, same),
      give(id, none, same),
    ] {
      expect reply.status() == 409 and reply.contains(`"withdrawn"`)
    }

    expect give(id, ann, same).status() == 204
    expect origin_of(id) == "{ann} {ridge.home} {ridge.id}" and former_authors(id) == [bo]
    expect admin().get("/complaints/{id}").text_at("withdrawn_reason") == "Wrong Lee"
    refusal = call_back(admin(), id, "Loud")
    expect refusal.status() == 409 and refusal.contains(`"withdrawn"`)
    expect report() == expected

    expect erase(admin(), ann) == 204
    expect admin().get("/complaints/{id}").status() == 404
    for trace in [words, "Wrong Lee", "It was hers", "Loud"] {
      expect not whole_database().contains(trace)
    }

    expect retained_lines() == [] and report() == expected
    expect admin().get("/residents/{bo}").status() == 200
  })
}

test "a withdrawn complaint's time can be repeated as it was typed, however fine it is" {
  with_server(() => {
    Lees { ann, bo, .. } = set_up_lees()
    time = each("23:59:00", "23:59:59.5", "23:59:59.123456789")
    body = complaint_json(ann, "2026-05-03").replace("23:59", time)
    id = admin().post("/complaints", body).text_at("id")
    expect withdraw(admin(), id).status() == 204
    expect give(id, bo, correction_json("2026-05-03").replace("23:59", time)).status() == 204
  })
}

// Each of these may have happened to a complaint before the liaison learns whose it is.
type Past = followed_up | corrected | given_to_another | closed | withdrawn

test "whatever has happened to a complaint, it can go to its real author and be erased with her" {
  past = Past.all.filter(_ => each(false, true))
  with_server(() => {
    Lees { his, ann, bo, .. } = set_up_lees()
    cy = add_resident(admin(), "Cyrus", his)
    id = admin()
      .post("/complaints", complaint_json(bo, "2026-05-03", notes: "Annabel woke"))
      .text_at("id")
    var details =
      correction_json("2026-05-03", reason: "Annabel rang").replace("Loud", "Annabel woke")
    for event in past {
      status = match event {
        :followed_up => {
          expect call_back(admin(), id, "Annabel is upset", cy).status() == 201
          measure(admin(), id, "At Annabel's gate").status()
        }
        :corrected => {
          details = details.replace("woke", "couldn't sleep")
          give(id, none, details).status()
        }
        :given_to_another => give(id, cy, details).status()
        :closed => close("2026-Q2").status()
        :withdrawn => withdraw(admin(), id, "Annabel took it back").status()
      }

      expect status == if event is :followed_up { 201 } else { 204 }
    }

    before = report()
    expect give(id, ann, details).status() == 204 and report() == before
    expect erase(admin(), ann) == 204 and report() == before
    for trace in ["Annabel", "2026-05-03", ann, id] { expect not whole_database().contains(trace) }
    expect retained_lines().size == if past.has(:withdrawn) { 1 } else { 2 }
  })
}
