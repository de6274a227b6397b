// What an erasure keeps, and what it leaves no trace of. elimination.tests has the groups.
import random
import server/scenarios { checkpoint, wait }
import server/test_db
import ../causes { Cause }
import ../main { with_server }
import ./helpers/districts { Village, add_annabel, set_up_area, set_up_village }
import ./helpers/requests {
  Details, add_household, add_machine, add_resident, address_of, admin, call_back, complain,
  complain_from, complain_in_full, correct, each_listed, erase, measure, report, resident_json,
  retained_lines, send_complaint, set_required, withdraw,
}
import ./helpers/stored { column, commit, every_row, sampled_with, whole_database }

with main

// ## What is retained

test "erasure widens each complaint, and leaves the totals as they were" {
  with_server(() => {
    Village { lia, village, ann, bo, others, .. } = set_up_village()
    for day in ["2026-12-31", "2027-01-05", "2027-02-03"] { _ = complain(lia, ann, day, :rail) }
    for other in [bo] + others {
      for day in ["2027-01-20", "2027-02-03"] { _ = complain(lia, other, day) }
    }

    // One neighbor and a housemate aren't two other households.
    for resident in [bo, others[0]] { _ = complain(lia, resident, "2026-12-31") }

    before = report()
    expect erase(lia, ann) == 204
    expect retained_lines()
      == ["{village} 2026-Q4 rail", "{village} 2027-01 rail", "{village} 2027-02-03 rail"]
    expect report() == before
    expect erase(lia, ann) == 404
  })
}

test "a complaint keeps no location if no area around it has enough other households" {
  with_server(() => {
    Village { lia, ann, .. } = set_up_village()
    _ = complain(lia, ann, "2027-02-03")
    expect set_required(3) == 204
    expect erase(lia, ann) == 204
    expect retained_lines() == ["null 2027-Q1 blasting"]
  })
}

test "neither of the households of a resident who moved counts as another" {
  with_server(() => {
    Village { lia, ann, farm, cottages, .. } = set_up_village()
    _ = complain(lia, ann, "2027-02-03")
    cottage = cottages[0]
    expect lia.put("/residents/{ann}", resident_json("Annabel", cottage)).status() == 204
    expect erase(lia, ann) == 204
    expect retained_lines() == ["null 2027-Q1 blasting"]
    expect [farm, cottage].all(id => lia.get("/households/{id}").status() == 200)
  })
}

test "the home that a withdrawn complaint came from is still one of its author's own" {
  (size, is_named) = each((6, false), (7, true))
  with_server(() => {
    road = set_up_area(none, size, ["Boris", "Cyrus"])
    ann = add_resident(admin(), "Annabel", road.homes[0])
    expect withdraw(admin(), complain(admin(), ann, "2026-05-02")).status() == 204
    expect admin().put("/residents/{ann}", resident_json("Annabel", road.homes[1])).status() == 204
    _ = complain(admin(), ann, "2026-05-03")

    expect erase(admin(), ann) == 204
    expect retained_lines() == ["{if is_named { "{road.id}" } else { "null" }} 2026-Q2 blasting"]
  })
}

test "retained complaints are listed newest first, in pages" {
  with_server(() => {
    ann = add_annabel()
    for day in ["2026-05-02", "2026-02-03", "2026-08-09"] { _ = complain(admin(), ann, day) }
    expect erase(admin(), ann) == 204

    first = "/retained-complaints?limit=2"
    expect each_listed(first, "period") == ["2026-Q3", "2026-Q2"]
    expect each_listed("{first}&after={admin().get(first).text_at("next")}", "period")
      == ["2026-Q1"]
    for query in ["limit=0", "limit=101", "after=zz"] {
      expect admin().get("/retained-complaints?{query}").status() == 400
    }
  })
}

// ## What goes

test "nothing of an erased resident remains, and their housemate keeps everything" {
  with_server(() => {
    since = checkpoint()
    Village { lia, farm, ann, bo, .. } = set_up_village()
    hers = complain_in_full(lia, ann, "Annabel")
    his = complain_in_full(lia, bo, "Boris") + ["/households/{farm}"]
    before = his.map(path => lia.get(path).body)
    traces: List<Text> = ["Annabel", ann, lia.get(hers[1]).text_at("id")]
    expect traces.all(trace => whole_database().contains(trace))

    expect erase(lia, ann) == 204
    expect hers.all(path => lia.get(path).status() == 404)
    expect his.map(path => lia.get(path).body) == before
    for trace in traces {
      expect not whole_database().contains(trace)
      expect since.places_reached(trace) == [:peer("sql")]
    }

    // The address goes with the last person there.
    address = address_of(farm)
    expect erase(lia, bo) == 204
    expect not whole_database().contains("Boris") and not whole_database().contains(address)
  })
}

test "a callback with an erased resident goes, and the complaint that it was about stays" {
  with_server(() => {
    Village { lia, ann, bo, .. } = set_up_village()
    his = complain_in_full(lia, bo, "Boris")
    (before, totals) = (his.map(path => lia.get(path).body), report())
    complaint = lia.get(his[1]).text_at("id")
    expect call_back(lia, complaint, "Annabel answered", ann).status() == 201

    // The list is in order of time, and these two have the same.
    listed = [0, 1].map(i => {
      ["notes", "resident_id"].map(field => lia.get(his[2]).text_at("items.{i}.{field}")).join(" ")
    })

    expect listed.sorted() == ["Annabel answered {ann}", "Boris is still upset {bo}"]

    expect erase(lia, ann) == 204
    expect his.map(path => lia.get(path).body) == before and report() == totals
    expect not whole_database().contains("Annabel") and not whole_database().contains(ann)

    refusal = call_back(lia, complaint, "Annabel again", ann)
    expect refusal.status() == 400 and refusal.contains("unknown_resident")
  })
}

test "an author's erasure takes a housemate's callback about their complaint, and no other" {
  with_server(() => {
    Village { lia, ann, bo, .. } = set_up_village()
    (hers, his) = (complain_in_full(lia, ann, "Annabel"), complain_in_full(lia, bo, "Boris"))
    before = hers.map(path => lia.get(path).body)
    expect call_back(lia, lia.get(his[1]).text_at("id"), "Boris is out", ann).status() == 201

    expect erase(lia, bo) == 204
    expect hers.map(path => lia.get(path).body) == before
    expect not whole_database().contains("Boris")
  })
}

// Two housemates and two neighbors are each called back about everyone's complaint, and are then
// erased in a drawn order.
test "a callback stays for just as long as its complaint's author and whoever it was with" {
  var rng = random.new(each(0..4))
  with_server(() => {
    Village { lia, ann, bo, others, .. } = set_up_village()
    var staying = [ann, bo] + others, expected = List<Text>()
    for author in staying {
      complaint = complain(lia, author, "2027-02-03")
      for other in [none] + staying.map(id => some(id)) {
        notes = "{other else author} about {author}"
        expect call_back(lia, complaint, notes, other).status() == 201
        expected.push(notes)
      }
    }

    totals = report()
    rng.shuffle(edit staying)
    while staying.pop() is some(leaver) {
      expect erase(lia, leaver) == 204
      expected.retain(notes => not notes.contains(leaver))
      stored = column("select notes from callback")
      expect stored.sorted() == expected.sorted()
      expect not whole_database().contains(leaver)
      expect report() == totals
    }
  })
}

// This doesn't search for traces, so it finds one in any form, and in any table or column.
test "once a resident is erased, all that they've added to the database is a blurred complaint" {
  with_server(() => {
    Village { lia, farm, bo, others, track, village, .. } = set_up_village()
    _ = add_machine(lia)
    his = complain(lia, bo, "2027-02-03")
    _ = (call_back(lia, his, "Still loud"), measure(lia, his, "On the porch"))
    for other in others { _ = complain(lia, other, "2027-02-03") }
    (before, since) = (every_row(), checkpoint())

    // Evelyn complains from a house of her own, and then moves in with Boris.
    keyed = ["a", "b", "c", "d", "e", "f", "g"].map(key => lia.with_header("idempotency-key", key))
    house = add_household(keyed[0], "Quarry Lodge", track)
    eve = add_resident(keyed[1], "Evelyn", house)
    details = Details {
      day: "2026-08-09",
      cause: :drilling,
      equipment_id: 1,
      notes: "Evelyn couldn't sleep",
    }

    hers = send_complaint(keyed[2], eve, details).text_at("id")
    expect call_back(keyed[3], hers, "Evelyn is still upset").status() == 201
    expect measure(keyed[4], hers, "At Evelyn's gate", decibels: 163.7).status() == 201
    expect correct(keyed[6], hers, "2027-02-17", reason: "Evelyn rang back").status() == 204
    expect keyed[5].put("/residents/{eve}", resident_json("Evelyn", farm)).status() == 204
    expect lia.get("/residents?name=Evelyn").int_at("items.size") == 1
    expect erase(lia, eve) == 204

    traces: List<Text> = ["Evelyn", "Quarry Lodge", "2026-08-09", "2027-02-17", house, eve, hers]
    for trace in traces {
      expect not whole_database().contains(trace)
      expect since.places_reached(trace) == [:peer("sql")]
    }

    for trace in ["23:59", "163.7"] { expect since.places_reached(trace) == [:peer("sql")] }

    // The idempotency keys last a day, with nothing of their requests or replies.
    expect test_db.rows(
      "select 1 from acted_once where sum = '' and num_nonnulls(body, response) = 0"
    ).size == 7
    wait(26h)

    blurred = `retained {"cause": "blasting", "grain": "month", "area_id": `
      + "{village}"
      + `, "quarter": "2027-01-01", "first_day": "2027-02-01"}`
    counted = before.map(row => row.replace(`"complaints": 3`, `"complaints": 4`))
    expect every_row() == (counted + [blurred]).sorted()
  })
}

// ## The statistics that Postgres keeps

test "nothing of an erased resident remains in the database's statistics" {
  with_server(() => {
    Village { lia, farm, ann, bo, .. } = set_up_village()
    address = address_of(farm)
    _ = (complain_in_full(lia, ann, "Annabel"), complain_in_full(lia, bo, "Boris"))
    commit(["analyze"])
    expect not sampled_with("Area").is_empty()

    for resident in [ann, bo] { expect erase(lia, resident) == 204 }
    expect sampled_with("Annabel|{address}|2027-02-03|23:59|47[.]5|{ann}") == []
  })
}

// This reads the schema, so a table, a column or an index that's added later has to be listed here
// or have its statistics turned off.
test "Postgres may sample only what erasure and widening leave as it is" {
  impersonal: List<Text> = ["account", "area", "equipment", "nesting", "policy"]
    + ["closing", "withdrawn_total", "acted_once", "st_rule_turns", "st_step"]

  with_server(() => {
    sampled = column("""
      select relname || '.' || attname
      from pg_class join pg_attribute on attrelid = pg_class.oid
        left join pg_index on indexrelid = pg_class.oid
      where relnamespace = 'public'::regnamespace and relname <> all({impersonal})
        and (relkind in ('r', 'p', 'm') or indkey[attnum - 1] = 0)
        and attnum > 0 and not attisdropped and attstattarget is distinct from 0
      union all select stxname::text from pg_statistic_ext
      """)

    expect sampled.sorted() == ["retained.cause", "retained.quarter"]
  })
}

// ## The order of stored rows

// Returns the retained complaints in the order that a dump or a plain `select` shows them.
fn retained_as_stored() -> List<Text> {
  column("select concat_ws(' ', area_id, grain, first_day, cause) from retained order by ctid")
}

test "a month isn't stored between the two days that would give its own away" {
  with_server(() => {
    Village { lia, ann, bo, others, village, .. } = set_up_village()
    (first, last) = ("2027-02-03", "2027-02-05")
    for resident in [ann, bo] + others {
      for day in [first, last] { _ = complain(lia, resident, day) }
    }

    _ = complain(lia, ann, "2027-02-04")
    expect erase(lia, ann) == 204
    expect retained_as_stored().size == 3
    expect retained_as_stored()[1] != "{village} month 2027-02-01 blasting"
  })
}

// Two housemates complain alike in all that's kept, but on hidden days and in an order of their
// own.
test "two erasures that keep the same complaints store them in the same order" {
  var rng = random.new(each(0..4))
  with_server(() => {
    Village { lia, farm, ann, bo, others, .. } = set_up_village()
    for other in others { _ = complain(lia, other, "2026-11-15") }
    _ = complain_from(farm, "2026-11-15")

    for resident in [ann, bo] {
      var complaints = List<(Text, Cause)>()
      for cause in [Cause.alarms, :blasting, :rail] {
        for day in [
          "2026-11-15",
          "2026-11-{["01", "14", "16", "30"][rng.below(4)]}",
          "2026-{["10", "12"][rng.below(2)]}-{10 + rng.below(3)}",
          "2027-0{1 + rng.below(2)}-{10 + rng.below(3)}",
        ] {
          complaints.push((copy day, cause))
        }
      }

      rng.shuffle(edit complaints)
      for (day, cause) in complaints { _ = complain(lia, resident, day, cause) }
    }

    for resident in [ann, bo] { expect erase(lia, resident) == 204 }
    stored = retained_as_stored()
    expect stored.size == 24 and stored[..12] == stored[12..]
  })
}
