// Requests that overlap, and requests that meet a failure.
import json
import tasks
import server/scenarios { wait }
import ../causes { Cause }
import ../main { with_server }
import ./helpers/districts {
  Lane, Lees, Village, add_annabel, night_train, one_rail, set_up_lane, set_up_lees, set_up_village,
}
import ./helpers/requests {
  Details, Quarter, add_area, add_resident, admin, call_back, close, complain, complain_in_full,
  correct, each_listed, erase, former_authors, give, history_lines, household_json, origin_of,
  report, report_of, retained_lines, send_complaint, withdraw,
}
import ./helpers/stored { whole_database }

with main

// ## Racing an erasure

test "a complaint that races its author's erasure is either refused or retained" {
  with_server(() => {
    Village { lia, ann, .. } = set_up_village()
    statuses = simulate(only: [], () => tasks.map_index(3, i => {
      if i > 0 { return erase(lia, ann) }
      send_complaint(lia, ann, Details { day: "2027-02-03", notes: "Annabel again" }).status()
    }))

    expect statuses[1..].sorted() == [204, 404]
    expect (statuses[0], retained_lines().size) is (201, 1) | (400, 0)
    expect (report() == "[]") == (statuses[0] == 400)
    expect not whole_database().contains("Annabel")
  })
}

test "a callback that races the erasure of whoever it was with is either refused or deleted" {
  with_server(() => {
    Village { lia, ann, bo, .. } = set_up_village()
    his = complain(lia, bo, "2027-02-03")
    replies = simulate(only: [], () => tasks.map_index(2, i => {
      if i == 0 { lia.delete("/residents/{ann}") } else { call_back(lia, his, "Annabel", ann) }
    }))

    expect replies[0].status() == 204
    expect (replies[1].status(), replies[1].contains("unknown_resident")) is (201, false)
      | (400, true)
    expect not whole_database().contains("Annabel")
  })
}

test "neighbors who are erased at once don't hide behind each other" {
  with_server(() => {
    Village { lia, ann, bo, others, .. } = set_up_village()
    leavers = [ann, bo, others[0]]
    for resident in leavers { _ = complain(lia, resident, "2027-02-03") }
    before = report()

    statuses = simulate(only: [], () => tasks.map_index(3, i => erase(lia, leavers[i])))
    expect statuses == [204, 204, 204]
    expect retained_lines() == List.filled(3, "null 2027-Q1 blasting")
    expect report() == before
    expect lia.get("/households").int_at("items.size") == 1
  })
}

type Mend = withdraws | moves | gives_away

test "an erasure that races a neighbor's correction or withdrawal doesn't rest on it" {
  mend = each(Mend.all)
  with_server(() => {
    Lane { lane, ann, cy, bo_complaint, .. } = set_up_lane()
    statuses = simulate(only: [], () => tasks.map_index(2, i => {
      if i == 0 { return erase(admin(), ann) }
      match mend {
        :withdraws => withdraw(admin(), bo_complaint).status()
        :moves => correct(admin(), bo_complaint, "2026-03-01").status()
        :gives_away => give(admin(), bo_complaint, cy, Details { day: "2026-02-03" }).status()
      }
    }))

    expect statuses == [204, 204]
    expect retained_lines() == ["{lane} 2026-Q1 blasting"]
  })
}

test "a correction that races its author's erasure is either retained or refused" {
  with_server(() => {
    ann = add_annabel()
    id = complain(admin(), ann, "2026-03-31")
    statuses = simulate(only: [], () => tasks.map_index(2, i => {
      if i == 0 {
        erase(admin(), ann)
      } else {
        correct(admin(), id, "2026-04-01", :rail, "Annabel").status()
      }
    }))

    expect statuses is [204, 204 | 404]
    expect retained_lines()
      == [if statuses[1] == 204 { "null 2026-Q2 rail" } else { "null 2026-Q1 blasting" }]
    expect not whole_database().contains("Annabel")
  })
}

test "a complaint that changes hands as either resident is erased is named or retained, once" {
  erases_taker = each(false, true)
  with_server(() => {
    Lees { ann, bo, id, .. } = set_up_lees()
    leaver = if erases_taker { bo } else { ann }
    replies = simulate(only: [], () => tasks.map_index(3, i => match i {
      0 => admin().delete("/residents/{leaver}")
      1 => give(admin(), id, bo, night_train)
      else => call_back(admin(), id, "Loud")
    }))

    expect replies[0].status() == 204 and replies[2].status() is 201 | 404
    outcome = (replies[1].status(), each_listed("/complaints", "resident_id"), retained_lines())
    if erases_taker {
      expect outcome == (204, [], ["null 2026-Q2 rail"]) or outcome == (400, [ann], [])
    } else {
      expect outcome == (204, [bo], []) or outcome == (404, [], ["null 2026-Q2 rail"])
    }

    expect report() == report_of([one_rail]) and not whole_database().contains(leaver)
  })
}

test "a complaint that's withdrawn and given away as its taker is erased is counted once" {
  // Without a head start, the gift and the erasure never both finish before the withdrawal.
  lag = each(0ms, 1s)
  with_server(() => {
    Lees { ann, bo, id, .. } = set_up_lees()
    statuses = simulate(only: [], () => tasks.map_index(3, i => match i {
      0 => {
        wait(lag)
        erase(admin(), bo)
      }
      1 => give(admin(), id, bo, night_train).status()
      else => {
        wait(lag * 2)
        withdraw(admin(), id).status()
      }
    }))

    // If it's given too late, it stays hers. If it's withdrawn too late, it's been retained.
    expect statuses is [204, 204, 204 | 404] | [204, 400 | 409, 204]
    expect each_listed("/complaints", "resident_id") == if statuses[1] == 204 { [] } else { [ann] }
    if statuses[2] == 404 {
      expect retained_lines() == ["null 2026-Q2 rail"] and report() == report_of([one_rail])
    } else {
      expect retained_lines() == []
      expect report() == report_of([Quarter { label: "2026-Q2", withdrawn: 1 }])
    }

    expect not whole_database().contains(bo)
  })
}

// ## Other races

test "a home that three people enter at once is added once" {
  areas: [Int?; 3] = each([some(2), 2, 2], [some(1), 2, 3], [none, none, none])
  with_server(() => {
    _ = add_area(admin(), "Road", add_area(admin(), "Village", add_area(admin(), "Valley")))
    addresses: List<Text> = ["1 Main St", "1 Main St ", "1  Main St"]
    bodies = List.filled_by(3, i => household_json(addresses[i], areas[i]))
    statuses = simulate(only: [], () => tasks.map_index(3, i => {
      admin().post("/households", bodies[i]).status()
    }))

    expect statuses.sorted() == [201, 409, 409]
    expect admin().get("/households").int_at("items.size") == 1
  })
}

test "corrections and withdrawals of one complaint at once take turns" {
  with_server(() => {
    id = complain(admin(), add_annabel(), "2026-05-01")
    statuses = simulate(only: [], () => tasks.map_index(4, i => {
      if i < 2 { return withdraw(admin(), id).status() }
      correct(admin(), id, "2026-05-0{i}", Cause.all[i]).status()
    }))

    expect statuses[..2].sorted() == [204, 409]
    expect statuses[2..].all(status => status is 204 | 409)
    days = history_lines(id).map(line => copy line[..10])
      + [admin().get("/complaints/{id}").text_at("day")]
    expect days[0] == "2026-05-01"
    expect days[1..].sorted() == [2, 3].filter(i => statuses[i] == 204).map(i => "2026-05-0{i}")
    expect report() == report_of([Quarter { label: "2026-Q2", withdrawn: 1 }])
  })
}

test "a complaint that's given to several residents at once passes through each, and counts once" {
  with_server(() => {
    Lees { town, bo_home, ann, bo, id, .. } = set_up_lees()
    takers = [bo] + ["Cyrus", "Delia"].map(name => add_resident(admin(), name, bo_home))
    statuses = simulate(only: [], () => tasks.map_index(4, i => {
      if i == 3 {
        close("2026-Q2").status()
      } else {
        give(admin(), id, takers[i], night_train).status()
      }
    }))

    expect statuses == [204, 204, 204, 204]
    holders = ([ann] + takers).filter(resident => {
      each_listed("/complaints?resident_id={resident}", "id") == [id]
    })

    expect holders.size == 1 and origin_of(id) == "{holders[0]} {bo_home} {town}"
    authors = former_authors(id) + holders
    expect authors[0] == ann and authors[1..].sorted() == takers.sorted()
    expect report() == report_of([Quarter { ..one_rail, closed: true }])
  })
}

test "whatever races a closing is counted once, before it or after it" {
  with_server(() => {
    ann = add_annabel()
    ids = [Cause.haulage, :unknown].map(cause => complain(admin(), ann, "2026-08-10", cause))
    replies = simulate(only: [], () => tasks.map_index(5, i => match i {
      0 => send_complaint(admin(), ann, Details { day: "2026-09-30", cause: :rail })
      1 => withdraw(admin(), ids[0])
      2 => correct(admin(), ids[1], "2026-08-10", :blasting)
      else => close("2026-Q3")
    }))

    statuses = replies.map(reply => reply.status())
    expect statuses[..3] == [201, 204, 204] and statuses[3..].sorted() == [204, 409]

    quarter = json.parse(admin().get("/reports/quarterly").json_at("quarters.0"))
    reported = quarter.at("by_cause").decode<Map<Text, Int>>()
    adjustments = quarter.at("adjustments").decode<Map<Text, Int>>()
    expect reported.has("unknown") != reported.has("blasting")
    for cause in Cause.all {
      expect (reported.get(cause.name) else 0) + (adjustments.get(cause.name) else 0)
        == if cause is :blasting | :rail { 1 } else { 0 }
    }
  })
}

// ## Failures

test "whatever fails, a correction is whole or hasn't begun, and it's safe to repeat" {
  set_time_limit(5m)
  with_server(() => {
    Village { lia, ann, bo, others, village, .. } = set_up_village()
    id = ([ann, bo] + others).map(resident => complain(lia, resident, "2026-03-31"))[2]
    expect erase(lia, ann) == 204
    before = (report(), retained_lines(), history_lines(id))

    reply = simulate(() => correct(lia, id, "2026-04-01"))
    wait(2m)
    first = (report(), retained_lines(), history_lines(id))
    expect correct(lia, id, "2026-04-01").status() == 204
    after = (report(), retained_lines(), history_lines(id))
    expect (after.1, after.2) == (["{village} 2026-Q1 blasting"], ["2026-03-31 blasting A slip"])
    expect first == after or (first == before and reply.end is not :status(204))
  })
}

test "whatever fails, a change of resident is whole or hasn't begun, and it's safe to repeat" {
  set_time_limit(5m)
  with_server(() => {
    Lees { town, bo_home, ann, bo, id, .. } = set_up_lees()
    before = (origin_of(id), former_authors(id))

    reply = simulate(() => give(admin(), id, bo, night_train))
    wait(2m)
    first = (origin_of(id), former_authors(id))
    expect give(admin(), id, bo, night_train).status() == 204
    after = (origin_of(id), former_authors(id))
    expect after == ("{bo} {bo_home} {town}", [ann]) and report() == report_of([one_rail])
    expect first == after or (first == before and reply.end is not :status(204))
  })
}

test "whatever fails, an erasure is whole or hasn't begun, and it's safe to repeat" {
  set_time_limit(5m)
  with_server(() => {
    Village { lia, ann, village, .. } = set_up_village()
    paths = complain_in_full(lia, ann, "Annabel")
    before = (report(), paths.map(path => lia.get(path).body))

    reply = simulate(() => lia.delete("/residents/{ann}"))

    // A write runs on after its client is cut off, so let it end before reading several paths.
    wait(2m)
    is_erased = lia.get(paths[0]).status() == 404
    if reply.end is :status(204) { expect is_erased }
    if not is_erased {
      expect paths.map(path => lia.get(path).body) == before.1 and retained_lines().is_empty()
    }

    expect erase(lia, ann) == if is_erased { 404 } else { 204 }
    expect retained_lines() == ["{village} 2027-Q1 blasting"]
    expect report() == before.0
    expect not whole_database().contains("Annabel")
  })
}
