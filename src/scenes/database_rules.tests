// No route sends these statements. Each stands for a slip in a later one, which the database has to
// refuse.
import error
import sql
import server/db { Db }
import server/test_db
import ../causes { Cause }
import ../database { Rule }
import ../main { with_server }
import ./helpers/districts {
  Lane, Lees, Village, add_annabel, set_up_lane, set_up_lees, set_up_village,
}
import ./helpers/requests {
  add_account, add_household, add_machine, add_resident, address_of, admin, call_back, close,
  complain, complain_in_full, correct, erase, resident_json, retained_lines, withdraw,
}
import ./helpers/stored { column, commit, expect_refused_by, whole_database }

with main

// Erases someone who has one complaint, and keeps whatever it's told to of that.
fn erasure_keeping(resident_id: Str, area_id: Int?, grain: Str) -> List<Sql> {
  [
    """
      insert into retained (area_id, grain, first_day, cause)
      select {area_id}, {grain}, date_trunc({grain}, day::timestamp), cause
      from complaint where resident_id::text = {resident_id}
      """,
    "delete from complaint where resident_id::text = {resident_id}",
    "delete from resident where id::text = {resident_id}",
  ]
}

fn keep_version(complaint_id: Str) -> Sql {
  """
    insert into complaint_version
    select id, 100, day, time, cause, equipment_id, notes, 'Why', now(), resident_id
    from complaint where id::text = {complaint_id}
    """
}

fn hand_over(complaint_id: Str, resident_id: Str) -> Sql {
  """
    update complaint set (resident_id, household_id, area_id) = (
      select resident.id, household_id, area_id
      from resident join household on household.id = household_id
      where resident.id::text = {resident_id})
    where id::text = {complaint_id}
    """
}

// db_rules makes several triggers for a rule, with names such as st_rule_retained_stays_1.
test "database.stet lists just the rules that are in force, each with a step that has run" {
  with_server(() => {
    in_force = column("""
      select regexp_replace(tgname, '^st_rule_(.*)_[0-9]+$', '\\1') from pg_trigger
        where not tgisinternal
      union select conname from pg_constraint
        where connamespace = 'public'::regnamespace and contype = 'c'
      union select indexrelid::regclass::text from pg_index
        where indrelid = 'household'::regclass and indisunique and not indisprimary
      """)

    expect in_force.sorted() == Rule.all.map(rule => copy rule.name).sorted()
    steps = column("select name from st_step")
    for rule in Rule.all { expect steps.has(rule.step) }
  })
}

// ## Retained complaints

test "the database refuses to lose a count or to name a thin area" {
  with_server(() => {
    Village { lia, farm, ann, bo, track, village, .. } = set_up_village()
    for resident in [ann, bo] { _ = complain(lia, resident, "2027-02-03") }
    expect erase(lia, ann) == 204
    (before, respelled) = (whole_database(), address_of(farm).replace(" ", "  "))

    with db.Pool = db.new_pool(), Db = test_db.of_scene() {
      slips: List<Sql> = [
        "delete from complaint",
        "delete from retained",
        "update retained set cause = 'rail'",
        "update retained set first_day = '2026-10-01'",
        "update total set complaints = 3",
        "update retained set area_id = {track}",
        "update household set area_id = null where area_id = {village}",
        "update household set since = '2027-04-01'",
        "update policy set required_households = 4",
        "insert into household values (default, {respelled}, {track}, '2020-01-01')",
        "update household set address = ' ' where area_id = {track}",
      ]

      for slip in slips {
        expect db.execute(db.unchecked(slip)) fails error.Error { .. }
      }

      expect whole_database() == before

      // Exactly enough is allowed.
      expect db.execute(db.unchecked("update policy set required_households = 3")) == 1
    }
  })
}

type NoCover = same_neighbor | housemate | second_home | outsider | other_months | withdrawn

test "the database refuses a day or a month that too few other households share" {
  with_server(() => {
    Village { lia, ann, bo, others, cottages, village, valley, .. } = set_up_village()
    for resident in [ann, bo, others[0]] { _ = complain(lia, resident, "2027-02-01") }

    // One more household is needed, and none of these will do.
    third = each(NoCover.all)
    _ = match third {
      :same_neighbor => complain(lia, others[0], "2027-02-01")
      :housemate => complain(lia, bo, "2027-02-01")
      :second_home => complain(lia, others[1], "2027-02-01")
      :outsider => {
        complain(lia, add_resident(lia, "Eve", add_household(lia, "Mill", valley)), "2027-02-01")
      }
      :other_months => {
        _ = complain(lia, others[1], "2027-01-31")
        complain(lia, others[1], "2027-03-01")
      }
      :withdrawn => withdraw(lia, complain(lia, others[1], "2027-02-01")).body
    }

    if third is :second_home {
      expect lia.put("/residents/{ann}", resident_json("Annabel", cottages[1])).status() == 204
    }

    for grain in ["day", "month"] {
      expect_refused_by("kept_time_is_shared", erasure_keeping(ann, village, grain))
    }

    _ = complain(lia, add_resident(lia, "Fay", add_household(lia, "Inn", village)), "2027-02-02")
    expect_refused_by("kept_time_is_shared", erasure_keeping(ann, village, "day"))
    commit(erasure_keeping(ann, village, "month"))
    expect retained_lines() == ["{village} 2027-02 blasting"]
  })
}

test "the database refuses a day or a month that just the required number of households share" {
  grain = each("day", "month")
  with_server(() => {
    Village { lia, ann, bo, others, village, .. } = set_up_village()
    for resident in [ann] + others { _ = complain(lia, resident, "2027-02-01") }
    expect_refused_by("kept_time_is_shared", erasure_keeping(ann, village, grain))

    _ = complain(lia, bo, "2027-02-01")
    commit(erasure_keeping(ann, village, grain))
  })
}

test "the database refuses to take away a kept day's or month's cover" {
  (grain, has_area) = (each("day", "month"), each(true, false))
  with_server(() => {
    Lane { lane, ann, ann_home, bo_complaint, .. } = set_up_lane()
    commit(
      erasure_keeping(ann, if has_area { lane } else { none }, grain)
        + ["delete from household where id::text = {ann_home}"]
    )

    lowered: List<Sql> = ["update total set complaints = 6"]
    withdrawal =
      lowered + ["update complaint set withdrawn_reason = 'Why' where id::text = {bo_complaint}"]
    expect_refused_by("kept_time_keeps_its_cover", withdrawal)
    expect_refused_by("kept_time_keeps_its_cover", [
      keep_version(bo_complaint),
      "update complaint set day = '2026-03-01' where id::text = {bo_complaint}",
    ])

    gus = add_resident(admin(), "Gus", add_household(admin(), "Mill", lane))
    expect_refused_by("kept_time_keeps_its_cover", [
      keep_version(bo_complaint),
      hand_over(bo_complaint, gus),
    ])

    commit(withdrawal + ["update retained set grain = 'quarter', first_day = quarter"])
  })
}

test "the database lets a retained complaint widen, and never narrow or shift" {
  with_server(() => {
    Village { lia, ann, bo, others, village, valley, .. } = set_up_village()
    for resident in [ann, bo] + others { _ = complain(lia, resident, "2027-01-01") }
    expect erase(lia, ann) == 204
    expect_refused_by("retained_only_widens", ["update retained set first_day = '2027-01-02'"])

    commit(["update retained set grain = 'month', area_id = {valley}"])
    expect_refused_by("retained_only_widens", ["update retained set grain = 'day'"])
    expect_refused_by("retained_only_widens", ["update retained set area_id = {village}"])
    expect_refused_by("higher_number_widens_times", ["update policy set required_households = 3"])

    commit(["update retained set grain = 'quarter', area_id = null"])
    expect_refused_by("retained_only_widens", ["update retained set grain = 'month'"])
    expect_refused_by("retained_only_widens", ["update retained set area_id = {valley}"])
    commit(["update policy set required_households = 3"])
  })
}

// ## Erasure

test "the database refuses an erasure that keeps too much, or takes a housemate's records" {
  with_server(() => {
    Village { lia, ann, bo, others, track, village, .. } = set_up_village()
    _ = complain_in_full(lia, ann, "Annabel")
    his = lia.get(complain_in_full(lia, bo, "Boris")[1]).text_at("id")
    erasure = erasure_keeping(ann, village, "quarter")

    slips: List<(Text, Sql)> = [
      ("correction_keeps_version", "update complaint set resident_id = {bo}::text::uuid"),
      ("complaint_keeps_its_origin", "update complaint set area_id = null"),
      ("callback_is_final", "update callback set complaint_id = {his}::text::uuid"),
      ("reading_is_final", "update reading set complaint_id = {his}::text::uuid"),
      ("callback_stays_with_complaint", "delete from callback"),
      ("reading_stays_with_complaint", "delete from reading"),
      ("cause_is_listed", "insert into total values ('2027-01-01', 'Annabel', 1)"),
      ("total_counts_something", "insert into total values ('2027-02-03', 'rail', 0)"),
      ("retained_has_nothing_more", "alter table retained add column time time default '23:59'"),
    ]

    for (rule, slip) in slips { expect_refused_by(rule, [copy slip] + erasure) }
    expect_refused_by("complaint_stays_with_author", erasure_keeping(bo, none, "quarter")[..2])
    expect_refused_by("complaint_resident_id_fkey", erasure[2..])
    expect_refused_by("total_adds_up", erasure[1..])
    expect_refused_by("named_area_is_populous", erasure_keeping(ann, track, "quarter"))
    expect_refused_by(
      "address_goes_with_last_resident",
      erasure_keeping(others[0], none, "quarter"),
    )

    lowered: List<Sql> = ["update total set complaints = 1"]
    expect_refused_by("erasure_keeps_report", lowered + erasure[1..])

    commit(erasure)
    expect retained_lines() == ["{village} 2027-Q1 blasting"]
  })
}

test "the database takes a callback with either of its residents, and no sooner" {
  with_server(() => {
    Village { lia, ann, bo, others, .. } = set_up_village()
    his = complain(lia, bo, "2027-02-03")
    for resident in [ann, others[0]] {
      expect call_back(lia, his, "Loud", resident).status() == 201
    }

    erasure = erasure_keeping(ann, none, "quarter")
    slips: List<(Text, Sql)> = [
      ("callback_is_final", "update callback set resident_id = {bo}::text::uuid"),
      ("callback_stays_with_complaint", "delete from callback"),
    ]

    for (rule, slip) in slips { expect_refused_by(rule, [copy slip] + erasure) }
    commit(erasure)
    listed = lia.get("/complaints/{his}/callbacks")
    expect listed.int_at("items.size") == 1 and listed.text_at("items.0.resident_id") == others[0]
  })
}

// ## Corrections and withdrawals

test "the database keeps each version that's replaced, as it was" {
  with_server(() => {
    id = complain(admin(), add_annabel(), "2027-02-03")
    expect correct(admin(), id, "2027-02-04").status() == 204
    slips: List<(Text, Sql)> = [
      ("version_is_final", "update complaint_version set reason = 'Why'"),
      ("version_stays_with_complaint", "delete from complaint_version"),
      ("correction_keeps_version", "update complaint set notes = null"),
    ]

    for (rule, slip) in slips { expect_refused_by(rule, [copy slip]) }
    expect_refused_by("total_adds_up", [keep_version(id), "update complaint set cause = 'rail'"])
    commit([keep_version(id), "update complaint set notes = null"])
  })
}

test "the database moves a complaint only to a new author's home, and keeps the version" {
  with_server(() => {
    Lees { town, bo_home, ann, bo, id, .. } = set_up_lees()
    slips: List<Sql> = [
      "update complaint set id = gen_random_uuid()",
      "update complaint set resident_id = {bo}::text::uuid, area_id = {town}",
      "update complaint set resident_id = {bo}::text::uuid, household_id = {bo_home}::text::uuid",
      "update complaint set household_id = {bo_home}::text::uuid, area_id = {town}",
    ]

    for slip in slips { expect_refused_by("complaint_keeps_its_origin", [copy slip]) }
    expect_refused_by("correction_keeps_version", [hand_over(id, bo)])
    expect_refused_by("correction_keeps_version", [hand_over(id, bo), keep_version(id)])

    // An erasure can't keep a complaint by handing it on, and nor does one follow its author.
    handed = [keep_version(id), hand_over(id, bo)]
    expect_refused_by("correction_keeps_version", handed + erasure_keeping(ann, none, "quarter"))
    expect admin().put("/residents/{ann}", resident_json("Annabel", bo_home)).status() == 204
    expect_refused_by("complaint_keeps_its_origin", [hand_over(id, ann)])

    commit(handed)
    expect_refused_by("version_stays_with_complaint", ["delete from complaint_version"])
  })
}

test "the database keeps a withdrawal for good" {
  with_server(() => {
    ann = add_annabel()
    ids = [0, 1, 2].map(_ => complain(admin(), ann, "2027-02-03"))
    expect_refused_by("total_adds_up", ["update complaint set withdrawn_reason = 'Why not'"])
    for id in ids[1..] { expect withdraw(admin(), id).status() == 204 }

    expect_refused_by("withdrawn_only_changes_hands", [
      "update total set complaints = 3",
      "update complaint set withdrawn_reason = null",
    ])

    slips: List<(Text, Sql)> = [
      ("withdrawn_total_never_falls", "update withdrawn_total set complaints = 1"),
      ("withdrawn_total_stays", "delete from withdrawn_total"),
      (
        "withdrawn_takes_no_follow_up",
        "insert into callback select id, id, day, time, 'spoke', null, resident_id from complaint",
      ),
      (
        "withdrawn_takes_no_follow_up",
        "insert into reading select id, id, day, time, 47.5 from complaint",
      ),
    ]

    for (rule, slip) in slips { expect_refused_by(rule, [copy slip]) }

    erasure = erasure_keeping(ann, none, "quarter") + ["delete from household"]
    expect_refused_by("total_adds_up", erasure)
    recounted: List<Sql> = ["update withdrawn_total set complaints = 3"]
    expect_refused_by("erasure_keeps_report", recounted + erasure)
  })
}

test "the database lets a withdrawn complaint change hands, and nothing else about it" {
  with_server(() => {
    Lees { town, bo_home, bo, id, .. } = set_up_lees()
    _ = add_machine(admin())
    expect withdraw(admin(), id).status() == 204

    changes: List<Sql> = [
      "day = '2026-05-03'",
      "time = '06:00'",
      "cause = 'other'",
      "equipment_id = 1",
      "notes = null",
      "withdrawn_reason = 'Why'",
      "withdrawn_reason = null",
    ]

    for change in changes {
      expect_refused_by("withdrawn_only_changes_hands", [
        keep_version(id),
        """
          update complaint set {change}, resident_id = {bo}::text::uuid,
            household_id = {bo_home}::text::uuid, area_id = {town}
          """,
      ])
    }

    expect_refused_by("correction_keeps_version", [hand_over(id, bo)])
    commit([keep_version(id), hand_over(id, bo)])
  })
}

// ## Counts

test "the database keeps each total equal to its complaints" {
  with_server(() => {
    Village { lia, ann, bo, .. } = set_up_village()
    _ = (complain(lia, ann, "2027-02-03", :rail), complain(lia, bo, "2027-02-03"))
    expect erase(lia, ann) == 204

    slips: List<Sql> = [
      "truncate complaint cascade",
      "delete from total where cause = 'blasting'",
      "update total set cause = 'alarms' where cause = 'blasting'",
      "update total set complaints = 2 where cause = 'rail'",
      "insert into total values ('2026-01-01', 'rail', 1)",
      "insert into retained (grain, first_day, cause) values ('quarter', '2027-01-01', 'rail')",
      """
        insert into complaint (resident_id, household_id, day, time, cause)
        select resident_id, household_id, day, time, 'alarms' from complaint
        """,
    ]

    for slip in slips { expect_refused_by("total_adds_up", [copy slip]) }
    expect_refused_by("retained_stays", [
      "delete from retained",
      "delete from total where cause = 'rail'",
    ])
  })
}

test "the database closes a quarter with its true counts, and for good" {
  with_server(() => {
    _ = complain(admin(), add_annabel(), "2026-02-03", :rail)
    for counts in ["\{}", `{"rail":2}`, `{"rail":1,"Annabel":1}`] {
      expect_refused_by("closing_has_the_totals", [
        "insert into closing values ('2026-01-01', {counts}::text::json)",
      ])
    }

    expect close("2026-Q1").status() == 204
    expect_refused_by("closing_is_final", ["update closing set by_cause = '\{}'"])
    expect_refused_by("closing_stays", ["delete from closing"])
  })
}

test "the database's list has every cause" {
  with_server(() => {
    lia = add_account("Lia", :liaison)
    ann = add_resident(lia, "Annabel", add_household(lia, "Farm", none))
    for cause in Cause.all { _ = complain(lia, ann, "2027-02-03", cause) }
    expect erase(lia, ann) == 204
    expect retained_lines() == Cause.all.map(cause => "null 2027-Q1 {cause.name}").sorted()
  })
}
