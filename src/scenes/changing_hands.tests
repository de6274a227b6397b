// Corrections that give a complaint to another resident.
import ../main { with_server }
import ./helpers/districts { Lees, add_annabel, night_train, one_rail, set_up_area, set_up_lees }
import ./helpers/requests {
  Details, Quarter, add_account, add_household, add_machine, add_resident, address_of, admin,
  call_back, close, complain, correct, each_listed, erase, former_authors, give, history_lines,
  measure, no_such_id, origin_of, report, report_of, resident_json, retained_lines, send_complaint,
  send_correction, set_required, withdraw,
}
import ./helpers/stored { commit, every_row, sampled_with, whole_database }

with main

test "a complaint that's given to another resident is theirs, and keeps its id and its reading" {
  with_server(() => {
    Lees { town, ann_home, bo_home, ann, bo, id, .. } = set_up_lees()
    expect measure(admin(), id, "On the porch", decibels: 48.0).status() == 201
    readings = admin().get("/complaints/{id}/readings").body
    expect report() == report_of([one_rail])

    for _ in 0..2 {
      expect give(admin(), id, bo, night_train).status() == 204
      expect origin_of(id) == "{bo} {bo_home} {town}"
      expect admin().get("/complaints/{id}/readings").body == readings
      for filter in ["resident_id={bo}", "household_id={bo_home}"] {
        expect each_listed("/complaints?{filter}", "id") == [id]
      }

      for filter in ["resident_id={ann}", "household_id={ann_home}"] {
        expect each_listed("/complaints?{filter}", "id") == []
      }

      expect former_authors(id) == [ann] and history_lines(id) == ["2026-05-02 rail Wrong Lee"]
      expect report() == report_of([one_rail])
    }
  })
}

test "a complaint can go back, and its history says whom each version was under" {
  with_server(() => {
    Lees { ridge, ann_home, ann, bo, id, .. } = set_up_lees()
    haulage = Details { ..night_train, cause: :haulage }
    expect send_correction(admin(), id, haulage).status() == 204
    for resident in [bo, ann] { expect give(admin(), id, resident, haulage).status() == 204 }

    expect origin_of(id) == "{ann} {ann_home} {ridge}"
    expect former_authors(id) == [ann, ann, bo]
    expect each_listed("/complaints/{id}/history", "cause") == ["rail", "haulage", "haulage"]
  })
}

test "a complaint stays where it was until it changes hands, even if its author has moved" {
  with_server(() => {
    Lees { ridge, town, ann_home, ann, id, .. } = set_up_lees()
    flat = add_household(admin(), "3 Main St", town)
    expect admin().put("/residents/{ann}", resident_json("Annabel", flat)).status() == 204
    for resident in [some(ann), none] {
      expect give(admin(), id, resident, night_train).status() == 204
    }

    expect origin_of(id) == "{ann} {ann_home} {ridge}" and former_authors(id) == []

    // Nor does it move when something else is corrected.
    expect give(admin(), id, ann, Details { ..night_train, cause: :haulage }).status() == 204
    expect origin_of(id) == "{ann} {ann_home} {ridge}"

    for resident in [add_resident(admin(), "Cyrus", flat), ann] {
      expect give(admin(), id, resident, night_train).status() == 204
      expect origin_of(id) == "{resident} {flat} {town}"
    }
  })
}

test "a change of resident is no adjustment to a closed quarter" {
  with_server(() => {
    Lees { ann, bo, id, .. } = set_up_lees()
    expect close("2026-Q2").status() == 204
    closed = Quarter { ..one_rail, closed: true }
    expect give(admin(), id, bo, night_train).status() == 204 and report() == report_of([closed])

    later = Details { ..night_train, day: "2026-07-01", cause: :blasting }
    expect give(admin(), id, ann, later).status() == 204
    expect former_authors(id) == [ann, bo]
    expect report() == report_of([
      Quarter { ..closed, adjustments: [(:rail, -1)] },
      Quarter { label: "2026-Q3", by_cause: [(:blasting, 1)] },
    ])
  })
}

test "a complaint can leave the district, and only later callbacks are with its new author" {
  with_server(() => {
    Lees { ann, id, .. } = set_up_lees()
    far = add_household(admin(), "9 Far Road", none)
    (di, path) = (add_resident(admin(), "Delia", far), "/complaints/{id}/callbacks")
    expect call_back(admin(), id, "Before").status() == 201
    before = admin().get(path).body

    expect give(admin(), id, di, night_train).status() == 204
    expect origin_of(id) == "{di} {far} null" and admin().get(path).body == before
    later = `{"day":"2027-03-01","time":"08:00","outcome":"spoke"}`
    expect admin().post(path, later).status() == 201
    expect each_listed(path, "resident_id") == [ann, di]
  })
}

test "a change of resident that's refused changes nothing" {
  with_server(() => {
    Lees { bo, id, .. } = set_up_lees()
    aud = add_account("Aud", :auditor)
    before = every_row()

    unknown = give(admin(), id, no_such_id, Details { ..night_train, cause: :blasting })
    expect unknown.status() == 400 and unknown.contains("unknown_resident")
    with_no_reason = night_train.fields().put("resident_id", bo).finish()
    expect admin().put("/complaints/{id}", with_no_reason).status() == 400
    expect give(admin(), id, bo, Details { ..night_train, day: "2028-01-01" }).status() == 400
    expect give(admin(), id, "Boris", night_train).status() == 400
    expect give(admin(), no_such_id, bo, night_train).status() == 404
    expect give(aud, id, bo, night_train).status() == 403
    expect every_row() == before

    expect withdraw(admin(), id).status() == 204
    _ = add_machine(admin())
    withdrawn = every_row()
    changes = [
      Details { ..night_train, day: "2026-05-03" },
      Details { ..night_train, day: "2028-01-01" },
      Details { ..night_train, day: "0000-01-01" },
      Details { ..night_train, time: "23:11" },
      Details { ..night_train, cause: :haulage },
      Details { ..night_train, notes: "Louder" },
      Details { ..night_train, notes: none },
      Details { ..night_train, equipment_id: 1 },
      Details { ..night_train, equipment_id: 2 },
    ]

    refusals = changes.map(changed => give(admin(), id, bo, changed))
    for reply in refusals + [give(admin(), id, no_such_id, night_train)] {
      expect reply.status() == 409 and reply.contains(`"withdrawn"`)
    }

    expect every_row() == withdrawn
  })
}

// ## Erasing either resident

test "erasing a former author takes their versions and callbacks, and leaves the complaint" {
  with_server(() => {
    Lees { ann_home, ann, bo, id, .. } = set_up_lees()
    (path, address) = ("/complaints/{id}", address_of(ann_home))
    expect call_back(admin(), id, "Annabel is upset").status() == 201
    expect measure(admin(), id, "On the porch").status() == 201
    for (resident, notes) in [(bo, "Boris first"), (ann, "Annabel again"), (bo, "Boris last")] {
      expect give(admin(), id, resident, Details { ..night_train, notes }).status() == 204
    }

    expect call_back(admin(), id, "Boris is upset").status() == 201
    if each(false, true) { expect withdraw(admin(), id).status() == 204 }
    kept = [copy path, "{path}/readings", "/reports/quarterly"]
    before = kept.map(shown => admin().get(shown).body)
    his_version = admin().get("{path}/history").json_at("items.1")
    commit(["analyze"])

    expect erase(admin(), ann) == 204
    expect kept.map(shown => admin().get(shown).body) == before and retained_lines() == []
    expect admin().get("{path}/history").json_at("items") == "[{his_version}]"
    expect each_listed("{path}/callbacks", "notes") == ["Boris is upset"]
    for trace in ["Annabel", "Loud", address, ann, ann_home] {
      expect not whole_database().contains(trace) and sampled_with(trace) == []
    }
  })
}

test "a complaint can still be corrected once some of its versions have been erased" {
  with_server(() => {
    Lees { bo_home, ann, bo, id, .. } = set_up_lees()
    for resident in [bo, ann, bo] {
      expect give(admin(), id, resident, night_train).status() == 204
    }

    expect erase(admin(), ann) == 204

    cy = add_resident(admin(), "Cyrus", bo_home)
    expect give(admin(), id, ann, night_train).contains("unknown_resident")
    for resident in [cy, bo] {
      expect give(admin(), id, resident, night_train).status() == 204
    }

    expect former_authors(id) == [bo, bo, cy]
  })
}

test "erasing a complaint's new author retains it as theirs, and takes its whole history" {
  with_server(() => {
    Lees { ridge, town, ann_home, ann, bo, id, .. } = set_up_lees()
    expect set_required(2) == 204
    for area in [ridge, town] {
      for address in ["Inn", "Mill"] { _ = add_household(admin(), address, area) }
    }

    expect call_back(admin(), id, "Loud").status() == 201
    expect give(admin(), id, bo, night_train).status() == 204

    expect erase(admin(), bo) == 204
    expect retained_lines() == ["{town} 2026-Q2 rail"] and report() == report_of([one_rail])
    expect admin().get("/residents/{ann}").text_at("household_id") == ann_home
    for trace in ["Wrong Lee", "Loud", id, bo] { expect not whole_database().contains(trace) }
  })
}

// ## A withdrawn complaint

test "a withdrawn complaint can be given to its real author, and goes when she's erased" {
  with_server(() => {
    (ridge, town) = (set_up_area(none, 1, ["Annabel"]), set_up_area(none, 1, ["Boris"]))
    (ann, bo) = (ridge.residents[0], town.residents[0])
    _ = add_resident(admin(), "Al", ridge.home())
    words = "Ann Lee: my baby woke"
    same = Details { day: "2026-05-02", cause: :rail, notes: words }
    id = send_complaint(admin(), bo, same).text_at("id")
    expect call_back(admin(), id, "Loud").status() == 201
      and measure(admin(), id, "Loud").status() == 201
    expect withdraw(admin(), id, "Wrong Lee").status() == 204
    expected = report_of([Quarter { label: "2026-Q2", withdrawn: 1 }])
    expect report() == expected

    for reply in [
      give(admin(), id, ann, Details { ..same, cause: :haulage }),
      give(admin(), id, bo, same),
      give(admin(), id, none, same),
    ] {
      expect reply.status() == 409 and reply.contains(`"withdrawn"`)
    }

    expect give(admin(), id, ann, same, "It was hers").status() == 204
    expect origin_of(id) == "{ann} {ridge.home()} {ridge.id}" and former_authors(id) == [bo]
    expect admin().get("/complaints/{id}").text_at("withdrawn_reason") == "Wrong Lee"
    refusal = call_back(admin(), id, "Loud")
    expect refusal.status() == 409 and refusal.contains(`"withdrawn"`)
    expect report() == expected

    expect erase(admin(), ann) == 204
    expect admin().get("/complaints/{id}").status() == 404
    for trace in [words, "Wrong Lee", "It was hers", "Loud"] {
      expect not whole_database().contains(trace)
    }

    expect retained_lines() == [] and report() == expected
    expect admin().get("/residents/{bo}").status() == 200
  })
}

test "a withdrawn complaint that was given away outlasts its former author" {
  with_server(() => {
    (ann, bo_home) = (add_annabel(), add_household(admin(), "Flat", none))
    bo = add_resident(admin(), "Boris", bo_home)
    id = complain(admin(), bo, "2026-03-31")
    expect correct(admin(), id, "2026-04-01").status() == 204
    expect withdraw(admin(), id, "Wrong Lee").status() == 204
    expected = report_of([Quarter { label: "2026-Q2", withdrawn: 1 }])
    expect report() == expected

    expect give(admin(), id, ann, Details { day: "2026-04-01" }, "It was hers").status() == 204
    expect erase(admin(), bo) == 204
    shown = admin().get("/complaints/{id}")
    expect shown.text_at("resident_id") == ann and shown.text_at("withdrawn_reason") == "Wrong Lee"
    expect history_lines(id) == [] and admin().get("/households/{bo_home}").status() == 404
    expect retained_lines() == [] and report() == expected
  })
}

test "a withdrawn complaint's time can be repeated as it was typed, however fine it is" {
  with_server(() => {
    Lees { ann, bo, .. } = set_up_lees()
    time = each("23:59:00", "23:59:59.5", "23:59:59.123456789")
    details = Details { day: "2026-05-03", time }
    id = send_complaint(admin(), ann, details).text_at("id")
    expect withdraw(admin(), id).status() == 204
    expect give(admin(), id, bo, details).status() == 204
  })
}

// Each of these may have happened to a complaint before the liaison learns whose it is.
type Past = followed_up | corrected | given_to_another | closed | withdrawn

test "whatever has happened to a complaint, it can go to its real author and be erased with her" {
  past = Past.all.filter(_ => each(false, true))
  with_server(() => {
    Lees { bo_home, ann, bo, .. } = set_up_lees()
    cy = add_resident(admin(), "Cyrus", bo_home)
    var details = Details { day: "2026-05-03", notes: "Annabel woke" }
    (id, reason) = (send_complaint(admin(), bo, details).text_at("id"), "Annabel rang")
    for event in past {
      status = match event {
        :followed_up => {
          expect call_back(admin(), id, "Annabel is upset", cy).status() == 201
          measure(admin(), id, "At Annabel's gate").status()
        }
        :corrected => {
          details.notes = "Annabel couldn't sleep"
          give(admin(), id, none, details, reason).status()
        }
        :given_to_another => give(admin(), id, cy, details, reason).status()
        :closed => close("2026-Q2").status()
        :withdrawn => withdraw(admin(), id, "Annabel took it back").status()
      }

      expect status == if event is :followed_up { 201 } else { 204 }
    }

    before = report()
    expect give(admin(), id, ann, details, reason).status() == 204 and report() == before
    expect erase(admin(), ann) == 204 and report() == before
    for trace in ["Annabel", "2026-05-03", ann, id] { expect not whole_database().contains(trace) }
    expect retained_lines().size == if past.has(:withdrawn) { 1 } else { 2 }
  })
}
