// The quarterly report, and closing a quarter.
import server/scenarios { anonymous, move_clock }
import ../main { with_server }
import ./helpers/districts { Village, add_annabel, set_up_village }
import ./helpers/requests {
  Details, Quarter, add_account, add_household, add_resident, admin, close, complain, correct,
  erase, report, report_of, retained_lines, send_complaint, withdraw,
}

with main

test "an auditor gets each quarter's counts by cause" {
  with_server(() => {
    lia = add_account("Lia", :liaison)
    ann = add_resident(lia, "Annabel", add_household(lia, "Farm", none))
    expect report() == "[]"
    _ = complain(lia, ann, "2026-12-31", :rail)
    _ = complain(lia, ann, "2027-01-01", :rail)
    _ = complain(lia, ann, "2026-10-01", :rail)
    _ = complain(lia, ann, "2026-11-15", :blasting)

    // This is spelled out, so that one test doesn't rest on `report_of`.
    last_year = `{"quarter":"2026-Q4","closed":false,"total":3,"by_cause":{"blasting":1,"rail":2},`
      + `"adjustments":{},"withdrawn":0}`
    this_year = `{"quarter":"2027-Q1","closed":false,"total":1,"by_cause":{"rail":1},`
      + `"adjustments":{},"withdrawn":0}`
    expect add_account("Aud", :auditor).get("/reports/quarterly").json_at("quarters")
      == "[{last_year},{this_year}]"
    expect report("?year=2026") == "[{last_year}]"
    expect anonymous().get("/reports/quarterly").status() == 401
  })
}

// ## Closing

test "a closed quarter keeps its counts, and shows what came later as adjustments" {
  with_server(() => {
    Village { lia, ann, bo, others, .. } = set_up_village()
    hauls = [ann, bo].map(resident => complain(lia, resident, "2026-08-10", :haulage))
    unknown = complain(lia, others[0], "2026-07-01", :unknown)
    expect close("2026-Q3").status() == 204

    _ = complain(lia, others[1], "2026-09-30", :rail)
    expect correct(lia, unknown, "2026-07-01", :blasting).status() == 204
    expect withdraw(lia, hauls[0]).status() == 204
    expected = report_of([
      Quarter {
        label: "2026-Q3",
        closed: true,
        by_cause: [(:haulage, 2), (:unknown, 1)],
        adjustments: [(:blasting, 1), (:haulage, -1), (:rail, 1), (:unknown, -1)],
        withdrawn: 1,
      },
    ])

    expect report() == expected
    expect close("2026-Q3").status() == 409

    for resident in [ann, bo] + others {
      expect erase(lia, resident) == 204
      expect report() == expected
    }

    expect retained_lines().map(line => line.cut_text(" 2026-Q3 ").1 else line).sorted()
      == ["blasting", "haulage", "rail"]
  })
}

test "a complaint that's moved out of a closed quarter is an adjustment until it's moved back" {
  with_server(() => {
    id = complain(admin(), add_annabel(), "2026-03-31", :rail)
    expect close("2026-Q1").status() == 204
    first = Quarter { label: "2026-Q1", closed: true, by_cause: [(:rail, 1)] }
    second = Quarter { label: "2026-Q2", by_cause: [(:rail, 1)] }

    expect correct(admin(), id, "2026-04-01", :rail).status() == 204
    expect report() == report_of([Quarter { ..first, adjustments: [(:rail, -1)] }, second])
    expect correct(admin(), id, "2026-03-31", :rail).status() == 204
    expect report() == report_of([first])
  })
}

test "an admin closes a quarter once, even if it has no complaints" {
  with_server(() => {
    (lia, aud) = (add_account("Lia", :liaison), add_account("Aud", :auditor))
    expect close("2025-Q4", lia).status() == 403
    expect close("2025-Q4").status() == 204
    expect report() == report_of([Quarter { label: "2025-Q4", closed: true }])
    expect report("?year=2025") == report() and report("?year=2026") == "[]"

    for (quarter, code) in [
      ("2025-Q4", "already_closed"),
      ("2028-Q1", "quarter_not_over"),
      ("9999-Q4", "quarter_not_over"),
    ] {
      refusal = close(quarter)
      expect refusal.status() == 409 and refusal.contains(code)
    }

    for quarter in ["2026-Q5", "0000-Q1"] { expect close(quarter).status() == 404 }
    for quarter in ["2026-Q4", "0001-Q1"] { expect close(quarter).status() == 204 }

    id = complain(lia, add_annabel(), "2026-03-31")
    for reply in [
      correct(aud, id, "2026-04-01"),
      withdraw(aud, id),
      aud.get("/complaints/{id}/history"),
    ] {
      expect reply.status() == 403
    }
  })
}

test "a quarter can be closed as soon as a complaint can be dated in the next" {
  with_server(() => {
    (ann, april) = (add_annabel(), Details { day: "2027-04-01" })

    // April begins somewhere at 10:00 UTC on March 31.
    move_clock(30 * 24h + 58m)
    expect send_complaint(admin(), ann, april).status() == 400 and close("2027-Q1").status() == 409
    move_clock(2m)
    expect send_complaint(admin(), ann, april).status() == 201 and close("2027-Q1").status() == 204
    expect close("2027-Q2").status() == 409
  })
}
