// Each of these starts the server on the rows that an earlier release saved.
import sql
import server/test_db
import ../main { with_upgraded_server }
import ../migrations
import ./helpers/districts { night_train }
import ./helpers/requests {
  Quarter, admin, close, correct, each_listed, erase, former_authors, give, history_lines,
  household_json, report, report_of, retained_lines,
}
import ./helpers/stored { expect_refused_by, sampled_with, whole_database }

with main

// Two households are required. Since 2026-Q4 the village (1) has had them, with one in its lane
// (2). A `do` block is one transaction, which lets the totals add up.
const older_district: Sql = """
  do $$ begin
  update policy set required_households = 2;
  insert into area (name, parent_id) values ('Village', null), ('Lane', 1);
  insert into nesting values (1, 1, 0), (2, 2, 0), (2, 1, 1);
  insert into household (address, area_id, since)
    values ('Inn', 1, '2020-01-01'), ('1 Main St', 2, '2026-12-31');
  insert into total values ('2026-10-01', 'rail', 1);
  insert into retained (area_id, grain, first_day, cause) values (1, 'day', '2026-11-03', 'rail');
  end $$
  """

// Starts the server on rows from before complaints could change hands. Annabel and Boris each have
// a complaint, with a version and a callback that names nobody. Hers also has a callback with him.
fn with_unmoved_complaints(scene: fn()) {
  rows: Sql = """
    do $$ begin
    insert into household (address, since) values ('Farm', '2020-01-01');
    insert into resident (household_id, name)
      select id, unnest(array['Annabel', 'Boris']) from household;
    insert into complaint (resident_id, household_id, day, time, cause, notes)
      select id, household_id, '2026-01-01', '23:59', 'other', name from resident;
    insert into total values ('2026-01-01', 'other', 2);
    insert into callback (complaint_id, day, time, outcome)
      select id, day, '10:00', 'spoke' from complaint;
    insert into callback (complaint_id, resident_id, day, time, outcome)
      select complaint.id, resident.id, day, '11:00', 'spoke' from complaint, resident
      where complaint.notes = 'Annabel' and name = 'Boris';
    insert into complaint_version
      select id, 1, day, time, 'rail', null, notes, 'A slip', now() from complaint;
    end $$
    """

  with_upgraded_server(migrations.corrections_release, [rows], scene)
}

// Returns the id of the resident with this name, and of their latest complaint.
fn find_complainant(name: Str) -> (Text, Text) {
  id = admin().get("/residents?name={name}").text_at("items.0.id")
  (copy id, admin().get("/complaints?resident_id={id}").text_at("items.0.id"))
}

// ## Homes that were entered twice

test "an upgrade widens nothing if each home was entered once" {
  with_upgraded_server(migrations.first_release, [older_district], () => {
    expect admin().get("/households").int_at("items.size") == 2
    expect retained_lines() == ["1 2026-11-03 rail"]
  })
}

test "an upgrade merges a home's entries, and widens the complaints that hid among them" {
  miscounted: Sql = """
    do $$ begin
    insert into household (address, area_id, since)
      select unnest(array['1 Main St ', '1  Main St', ' ', '  ']), 2, '2020-01-01';
    insert into resident (household_id, name) select id, 'Someone' from household where area_id = 2;
    insert into complaint (resident_id, household_id, area_id, day, time, cause)
      select id, household_id, 2, '2026-01-01', '23:00', 'other' from resident;
    insert into total
      values ('2026-01-01', 'other', 5), ('2026-07-01', 'alarms', 1), ('2026-10-01', 'alarms', 1);
    insert into retained (area_id, grain, first_day, cause)
      values (2, 'quarter', '2026-07-01', 'alarms'), (2, 'month', '2026-12-01', 'alarms');
    end $$
    """

  with_upgraded_server(migrations.first_release, [older_district, miscounted], () => {
    lane = admin().get("/households?area_id=2")
    expect lane.int_at("items.size") == 1 and lane.text_at("items.0.since") == "2026-12-31"
    expect admin().get("/households").int_at("items.size") == 4
    for list in ["/residents", "/complaints"] {
      expect admin().get(list).int_at("items.size") == 5
      expect admin().get("{list}?household_id={lane.text_at("items.0.id")}").int_at("items.size")
        == 3
    }

    expect retained_lines() == ["1 2026-Q4 alarms", "1 2026-Q4 rail", "null 2026-Q3 alarms"]
  })
}

test "an upgrade stops counting respelled homes, and addresses that are only punctuation" {
  miscounted: Sql = """
    do $$ begin
    insert into household (address, area_id, since)
      select unnest(array['1Main St', '-', '???']), 2, '2020-01-01';
    insert into resident (household_id, name) select id, 'Someone' from household where area_id = 2;
    insert into complaint (resident_id, household_id, area_id, day, time, cause)
      select id, household_id, 2, '2026-01-01', '23:00', 'other' from resident;
    insert into total values ('2026-01-01', 'other', 4), ('2026-10-01', 'alarms', 1);
    insert into retained (area_id, grain, first_day, cause)
      values (2, 'month', '2026-12-01', 'alarms');
    end $$
    """

  with_upgraded_server(migrations.first_release, [older_district, miscounted], () => {
    expect retained_lines() == ["1 2026-Q4 alarms", "1 2026-Q4 rail"]
    lane = admin().get("/households?area_id=2")
    expect lane.int_at("items.size") == 1 and lane.text_at("items.0.address") == "1 Main St"
    expect admin().get("/households").int_at("items.size") == 4
    for list in ["/residents", "/complaints"] {
      expect admin().get(list).int_at("items.size") == 4
      expect admin().get("{list}?household_id={lane.text_at("items.0.id")}").int_at("items.size")
        == 2
    }
  })
}

// The lane (2) seems to have five homes, and has one. It's in a village (1) with an inn. Someone at
// each entry has a withdrawn complaint and one that counts, which covered a retained day.
test "an upgrade merges homes whose apostrophes or dashes differ, with all of their complaints" {
  rows: Sql = """
    do $$ begin
    update policy set required_households = 2;
    insert into area (name, parent_id) values ('Village', null), ('Lane', 1);
    insert into nesting values (1, 1, 0), (2, 2, 0), (2, 1, 1);
    insert into household (address, area_id, since) values
      ('Inn', 1, '2020-01-01'), ('1-3 O''Brien Rd', 2, '2020-01-01'),
      (U&'1-3 O\\00b4Brien Rd', 2, '2021-01-01'), (U&'1\\20433 O`Brien Rd', 2, '2020-01-01'),
      (U&'\\02bb\\02bb', 2, '2020-01-01'), (U&'\\02bb`', 2, '2020-01-01');
    insert into resident (household_id, name) select id, 'Someone' from household where area_id = 2;
    insert into complaint (resident_id, household_id, area_id, day, time, cause, withdrawn_reason)
      select id, household_id, 2, '2026-11-03', '23:00', 'other', unnest(array[null, 'A slip'])
      from resident;
    insert into withdrawn_total values ('2026-10-01', 5);
    insert into total values ('2026-10-01', 'other', 5), ('2026-10-01', 'rail', 1);
    insert into retained (area_id, grain, first_day, cause) values (2, 'day', '2026-11-03', 'rail');
    end $$
    """

  with_upgraded_server(migrations.changing_hands_release, [rows], () => {
    expect retained_lines() == ["1 2026-Q4 rail"]
    expect each_listed("/households?area_id=2", "address") == ["1-3 O\u{b4}Brien Rd"]
    expect admin().get("/households").int_at("items.size") == 4
    merged = each_listed("/households?area_id=2", "id")[0]
    for (list, each_has) in [("/residents", 1), ("/complaints", 2)] {
      expect admin().get(list).int_at("items.size") == 5 * each_has
      expect admin().get("{list}?household_id={merged}").int_at("items.size") == 3 * each_has
    }

    expect report() == report_of([
      Quarter { label: "2026-Q4", by_cause: [(:other, 5), (:rail, 1)], withdrawn: 5 },
    ])
    expect admin().post("/households", household_json("1-3 O'Brien Rd", 1)).status() == 409
  })
}

test "an upgrade leaves a home that's in two areas for the liaison to mend" {
  twice: Sql = """
    insert into household (address, area_id, since) values ('1 Main St', 1, '2020-01-01'),
      ('9 Far Road', null, '2020-01-01'), ('9 Far Road', null, '2020-01-01'),
      ('O''Brien Farm', null, '2020-01-01'), ('O`Brien Farm', null, '2020-01-01')
    """

  with_upgraded_server(migrations.first_release, [older_district, twice], () => {
    expect admin().get("/households").int_at("items.size") == 7
    expect retained_lines() == ["1 2026-11-03 rail"]

    path = "/households/{admin().get("/households?area_id=2").text_at("items.0.id")}"
    expect admin().put(path, household_json("1 Main St", 2)).status() == 409
    status = if each(true, false) {
      admin().put(path, household_json("1 Main St, rear", 2)).status()
    } else {
      admin().delete(path).status()
    }

    expect status == 204
  })
}

// ## Traces of erased residents

test "an upgrade drops the samples that were taken of people's words, times and readings" {
  annabel: Sql = """
    do $$ begin
    insert into household (address, since) values ('Annabel Lodge', '2020-01-01');
    insert into resident (household_id, name, contact, notes)
      select id, 'Annabel', 'Annabel', 'Annabel' from household;
    insert into complaint (resident_id, household_id, day, time, cause, notes)
      select id, household_id, '2026-01-01', '23:59', 'other', name from resident;
    insert into total values ('2026-01-01', 'other', 3);
    insert into callback (complaint_id, day, time, outcome, notes)
      select id, '2026-02-03', time, 'spoke', notes from complaint;
    insert into reading (complaint_id, day, time, decibels, notes)
      select id, '2026-02-03', time, 47.5, notes from complaint;
    end $$
    """

  with_upgraded_server(migrations.first_release, [older_district, annabel, "analyze"], () => {
    expect not sampled_with("Village").is_empty()
    expect sampled_with("Annabel|23:59|2026-02-03|spoke|47[.]5|other") == []
  })
}

test "an upgrade forgets the order in which complaints were retained" {
  in_order: Sql = """
    do $$ begin
    insert into total values ('2026-01-01', 'rail', 20);
    insert into retained (grain, first_day, cause)
      select 'day', date '2026-01-01' + n, 'rail' from generate_series(1, 20) n;
    end $$
    """

  with_upgraded_server(migrations.first_release, [in_order], () => {
    expect retained_lines() == List.filled_by(20, i => "null 2026-01-{(i + 2).zero_pad(2)} rail")
    expect test_db.rows("select id::text from retained order by ctid")
      == test_db.rows("select id::text from retained order by id::text")
  })
}

// ## Corrections and closing

test "an earlier release's quarters start open, and its complaints can be put right" {
  boris: Sql = """
    do $$ begin
    insert into resident (household_id, name) select id, 'Boris' from household where area_id = 1;
    insert into complaint (resident_id, household_id, area_id, day, time, cause)
      select id, household_id, 1, '2026-11-03', '23:59', 'other' from resident;
    insert into total values ('2026-10-01', 'other', 1);
    end $$
    """

  with_upgraded_server(migrations.first_release, [older_district, boris], () => {
    opened = Quarter { label: "2026-Q4", by_cause: [(:other, 1), (:rail, 1)] }
    expect report() == report_of([opened])
    expect close("2026-Q4").status() == 204

    id = admin().get("/complaints").text_at("items.0.id")
    expect history_lines(id) == []
    expect correct(admin(), id, "2026-11-04", :rail).status() == 204
    expect report()
      == report_of([Quarter { ..opened, closed: true, adjustments: [(:other, -1), (:rail, 1)] }])
    expect retained_lines() == ["1 2026-Q4 rail"]
  })
}

// ## Whom callbacks and versions are under

test "a callback that an earlier release stored is with its complaint's author" {
  boris: Sql = """
    do $$ begin
    insert into household (address, since) values ('Farm', '2020-01-01');
    insert into resident (household_id, name) select id, 'Boris' from household;
    insert into complaint (resident_id, household_id, day, time, cause)
      select id, household_id, '2026-01-01', '23:59', 'other' from resident;
    insert into total values ('2026-01-01', 'other', 1);
    insert into callback (complaint_id, day, time, outcome, notes)
      select id, day, time, 'spoke', 'Boris is upset' from complaint;
    end $$
    """

  with_upgraded_server(migrations.first_release, [boris], () => {
    complaints = admin().get("/complaints")
    (his, bo) = (complaints.text_at("items.0.id"), complaints.text_at("items.0.resident_id"))
    expect admin().get("/complaints/{his}/callbacks").text_at("items.0.resident_id") == bo
    expect erase(admin(), bo) == 204
    expect not whole_database().contains("Boris")
  })
}

test "an upgrade stores whom each callback was with" {
  with_unmoved_complaints(() => {
    ((ann, hers), (bo, his)) = (find_complainant("Annabel"), find_complainant("Boris"))
    expect each_listed("/complaints/{hers}/callbacks", "resident_id") == [ann, bo]
    expect each_listed("/complaints/{his}/callbacks", "resident_id") == [bo]
    expect_refused_by("callback_is_final", ["update callback set notes = 'Loud'"])
  })
}

test "a version that an earlier release stored shows its complaint's author" {
  with_unmoved_complaints(() => {
    for name in ["Annabel", "Boris"] {
      (author, id) = find_complainant(name)
      expect each_listed("/complaints/{id}/history", "resident_id") == [author]
    }

    expect_refused_by("version_is_final", ["update complaint_version set reason = 'Why'"])
  })
}

test "erasing a former author takes the versions and callbacks that an earlier release stored" {
  with_unmoved_complaints(() => {
    ((ann, hers), (bo, his)) = (find_complainant("Annabel"), find_complainant("Boris"))
    expect give(admin(), hers, bo, night_train).status() == 204
      and former_authors(hers) == [ann, ann]

    expect erase(admin(), ann) == 204
    expect former_authors(hers) == [] and former_authors(his) == [bo]
    expect each_listed("/complaints/{hers}/callbacks", "resident_id") == [bo]
    expect not whole_database().contains("Annabel") and not whole_database().contains(ann)
  })
}
