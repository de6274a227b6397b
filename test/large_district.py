#!/usr/bin/env python3
"""Runs the built server on a district that's far larger than a real one, and times each route.

It has 521 areas, 10,000 households and 100,000 complaints over ten years, and 10,000 more are
already retained. The checks run in order, each on the district that the one before has left.
"""
import hashlib
import json
import os
import subprocess
import time
import urllib.error
import urllib.request
import uuid
from collections import Counter

TOKEN = "a-token-only-for-this-script"

# The longest that each may be, in characters that JSON makes as long as it can.
LONGEST_NOTES, LONGEST_REASON = "\U0001F4A5" * 10_000, "\U0001F4A5" * 1_000

COMPLAINTS, ALREADY_RETAINED, DAYS = 100_000, 10_000, 3653

# Residents go by number. The busiest made a fifth of the complaints, and the others take turns at
# the rest. Each has a callback with its author, and the busiest's have another with the answerer.
BUSIEST, ORDINARY, ANSWERER = 0, 1, 18
AUTHORS = {n: BUSIEST if n <= 20_000 else 1 + n % 9999 for n in range(1, COMPLAINTS + 1)}
MADE_BY = Counter(AUTHORS.values())

# Area 1 is a valley, with 20 villages (2 to 21) of 25 roads each, and 20 households on each road.
SEED = f"""
insert into area (id, name, parent_id) values (1, 'Valley', null);
insert into area select n, 'Village', 1 from generate_series(2, 21) n;
insert into area select n, 'Road', 2 + n % 20 from generate_series(22, 521) n;
insert into nesting select id, id, 0 from area;
insert into nesting select id, parent_id, 1 from area where id > 1;
insert into nesting select id, 1, 2 from area where id > 21;
insert into household
  select md5('h' || n)::uuid, 'House ' || n, 22 + n % 500, '2000-01-01' from generate_series(0, 9999) n;
insert into resident (id, household_id, name)
  select md5('r' || n)::uuid, md5('h' || n)::uuid, 'Resident ' || n from generate_series(0, 9999) n;
insert into complaint (resident_id, household_id, area_id, day, time, cause, notes)
  select md5('r' || who)::uuid, md5('h' || who)::uuid, 22 + who % 500, date '2015-01-01' + n % {DAYS},
    '23:00', (array['blasting', 'haulage', 'rail'])[1 + n % 3], 'Loud'
  from generate_series(1, {COMPLAINTS}) n,
    lateral (select case when n <= 20000 then {BUSIEST} else 1 + n % 9999 end as who) author;
insert into callback (complaint_id, resident_id, day, time, outcome)
  select id, resident_id, day, time, 'spoke' from complaint;
insert into callback (complaint_id, resident_id, day, time, outcome)
  select id, md5('r{ANSWERER}')::uuid, day, time, 'spoke' from complaint
  where resident_id = md5('r{BUSIEST}')::uuid;
insert into total select quarter, cause, count(*) from complaint group by quarter, cause;
insert into retained (area_id, grain, first_day, cause)
  select 22 + n % 500, 'quarter', date '2015-01-01' + n / 500 * interval '3 months', 'rail'
  from generate_series(0, {ALREADY_RETAINED - 1}) n;
update total set complaints = complaints + 500 where cause = 'rail' and quarter < '2020-01-01';
analyze;
"""

DAILY_COMPLAINANT = f"""
insert into household values (md5('daily')::uuid, 'Far away', null, '2000-01-01');
insert into resident (id, household_id, name) values (md5('daily')::uuid, md5('daily')::uuid, 'Daily');
insert into complaint (resident_id, household_id, day, time, cause)
  select md5('daily')::uuid, md5('daily')::uuid, date '2015-01-01' + n, '23:00', 'alarms'
  from generate_series(0, {DAYS - 1}) n;
insert into total select quarter, cause, count(*) from complaint where cause = 'alarms' group by 1, 2;
"""


def sql(text):
    command = ["psql", os.environ["DATABASE_URL"], "-XqAt1", "-v", "ON_ERROR_STOP=1", "-f", "-"]
    return subprocess.run(command, input=text, text=True, stdout=subprocess.PIPE, check=True).stdout.strip()


def call(method, path, body=None):
    request = urllib.request.Request(
        os.environ["URL"] + path,
        method=method,
        data=None if body is None else json.dumps(body).encode(),
        headers={"Authorization": f"Bearer {TOKEN}", "Content-Type": "application/json"},
    )
    began = time.monotonic()
    with urllib.request.urlopen(request, timeout=120) as reply:
        text = reply.read()
    print(f"{time.monotonic() - began:6.2f} s  {method} {path}", flush=True)
    return json.loads(text) if text else None


def id_of(name):
    """Returns the id that the SQL here gives to "r7", which is resident 7, or "c7", their complaint."""
    return str(uuid.UUID(hashlib.md5(name.encode()).hexdigest()))


def count(rows):
    return int(sql(f"select count(*) from {rows}"))


def retained_grains(cause):
    lines = sql(f"select grain, count(*) from retained where cause = '{cause}' group by 1").split()
    return {grain: int(number) for grain, number in (line.split("|") for line in lines)}


def report():
    return call("GET", "/reports/quarterly")


def erase(resident):
    call("DELETE", f"/residents/{id_of(f'r{resident}')}")


def add_crowded_day(day, cause, first, versions, holders, notes, reason):
    """Thirty residents, numbered from `first`, share a day with 20,000 retained complaints.

    The first one's complaint has a long history, under that many of the residents in turn.
    """
    sql(f"""
    insert into total values (date_trunc('quarter', date '{day}'), '{cause}', 20000 + 30);
    insert into complaint (id, resident_id, household_id, area_id, day, time, cause)
      select md5('c' || n)::uuid, md5('r' || n)::uuid, md5('h' || n)::uuid, 22 + n, '{day}', '23:00', '{cause}'
      from generate_series({first}, {first + 29}) n;
    insert into retained (grain, first_day, cause)
      select 'day', '{day}', '{cause}' from generate_series(1, 20000);
    insert into complaint_version
      select md5('c{first}')::uuid, n, '{day}', '23:00', '{cause}', null, '{notes}', '{reason}', now(),
        md5('r' || {first} + n % {holders})::uuid
      from generate_series(1, {versions}) n;
    """)


def check_reads():
    for resident in [BUSIEST, ORDINARY, ANSWERER]:
        assert call("GET", f"/residents/{id_of(f'r{resident}')}")["name"] == f"Resident {resident}"
    for path in ["/areas", "/households", "/residents?name=dent", "/complaints", "/retained-complaints"]:
        assert len(call("GET", path)["items"]) == 100


def check_longest_complaint():
    complaint = {"resident_id": id_of(f"r{BUSIEST}"), "day": "2024-12-31", "time": "23:59", "cause": "rail"}
    added = call("POST", "/complaints", {**complaint, "notes": LONGEST_NOTES})
    assert call("GET", f"/complaints/{added['id']}")["notes"] == LONGEST_NOTES
    assert sum(quarter["total"] for quarter in report()["quarters"]) == COMPLAINTS + ALREADY_RETAINED + 1


def check_addresses():
    """An address under the valley is compared with every household's. This leaves a farm in village 2."""
    farm = {"address": "HOUSE 9999", "area_id": 1, "since": "2000-01-01"}
    try:
        call("POST", "/households", farm)
        raise AssertionError("it was added")
    except urllib.error.HTTPError as refusal:
        assert refusal.code == 409
    farm_id = call("POST", "/households", {**farm, "address": "Farm"})["id"]
    call("PUT", f"/households/{farm_id}", {**farm, "address": "Farm", "area_id": 2})


# The 1 is the longest complaint, which the busiest made too.
RETAINED_ON_ROADS = ALREADY_RETAINED + MADE_BY[ORDINARY] + MADE_BY[BUSIEST] + 1
RETAINED = RETAINED_ON_ROADS + MADE_BY[ANSWERER]


def check_erasures():
    before = report()

    # The answerer takes all of the second callbacks, which leaves one for each seeded complaint.
    erase(ORDINARY)
    erase(ANSWERER)
    callbacks = COMPLAINTS - MADE_BY[ORDINARY] - MADE_BY[ANSWERER]
    assert count("callback") == callbacks
    erase(BUSIEST)
    assert count("callback") == callbacks - MADE_BY[BUSIEST]

    # The farm takes over the group of its village's first road, where the answerer lives.
    assert count("retained where area_id > 21") == RETAINED_ON_ROADS
    assert count("retained where area_id = 2") == MADE_BY[ANSWERER]
    assert report() == before


def check_higher_numbers():
    """Every retained complaint widens from its road of 20 to its village, and then loses its location."""
    before = report()
    call("PUT", "/policy", {"required_households": 21})
    assert count("retained where area_id between 2 and 21") == RETAINED
    call("PUT", "/policy", {"required_households": 10_000})
    assert count("retained where area_id is null") == RETAINED
    assert report() == before


def check_daily_complainant():
    """The database counts who shares each day and month that's kept.

    From outside every area, they're shared with the whole district, which is the most there is to count.
    """
    required = 21
    sql(DAILY_COMPLAINANT)
    call("PUT", "/policy", {"required_households": required})
    call("DELETE", f"/residents/{call('GET', '/residents?name=Daily')['items'][0]['id']}")

    erased = (BUSIEST, ORDINARY, ANSWERER)
    others_by_day = Counter(n % DAYS for n, author in AUTHORS.items() if author not in erased)
    shared = sum(others > required for others in others_by_day.values())
    assert retained_grains("alarms") == {"day": shared, "month": DAYS - shared}


def check_corrections():
    """A complaint with 1,000 of the longest versions is moved out of a crowded day."""
    notes, reason = LONGEST_NOTES, LONGEST_REASON
    add_crowded_day("2025-12-31", "other", first=100, versions=1_000, holders=1, notes=notes, reason=reason)
    first, second = id_of("c100"), id_of("c101")
    call("POST", "/quarters/2025-Q4/close")

    correction = {"day": "2026-01-01", "time": "00:10", "cause": "rail", "notes": notes, "reason": reason}
    call("PUT", f"/complaints/{first}", correction)
    assert retained_grains("other") == {"quarter": 20_000}
    assert call("GET", f"/complaints/{first}")["notes"] == notes
    versions = call("GET", f"/complaints/{first}/history")["items"]
    assert [(version["notes"], version["reason"]) for version in versions] == [(notes, reason)] * 100

    call("POST", f"/complaints/{second}/withdrawal", {"reason": reason})
    before = report()
    assert before["quarters"][-2] == {
        "quarter": "2025-Q4",
        "closed": True,
        "total": 20_030,
        "by_cause": {"other": 20_030},
        "adjustments": {"other": -2},
        "withdrawn": 1,
    }
    erase(100)
    assert count("complaint_version") == 0
    assert report() == before


def check_changing_hands():
    """A complaint that has gone back and forth 20,000 times is given away, withdrawn, and given again."""
    add_crowded_day("2025-09-30", "drilling", first=200, versions=20_000, holders=2, notes="Loud", reason="Wrong Lee")
    disputed, taker = id_of("c200"), id_of("r201")
    before = report()

    correction = {"day": "2025-09-30", "time": "23:00", "cause": "drilling"}
    correction.update(notes=LONGEST_NOTES, reason=LONGEST_REASON)
    call("PUT", f"/complaints/{disputed}", {**correction, "resident_id": taker})
    assert retained_grains("drilling") == {"quarter": 20_000}

    # Half of the versions were under its former author.
    erase(200)
    assert sql("select resident_id, count(*) from complaint_version group by 1") == f"{taker}|10000"
    versions = call("GET", f"/complaints/{disputed}/history")["items"]
    assert [version["resident_id"] for version in versions] == [taker] * 100
    assert call("GET", f"/complaints/{disputed}")["resident_id"] == taker
    assert report() == before

    call("POST", f"/complaints/{disputed}/withdrawal", {"reason": LONGEST_REASON})
    before = report()
    call("PUT", f"/complaints/{disputed}", {**correction, "resident_id": id_of("r202")})
    erase(202)
    assert count("complaint_version") == 0
    assert report() == before


server = subprocess.Popen(
    [os.environ["PROGRAM"]], env={**os.environ, "ADMIN_TOKEN": TOKEN}, stdout=subprocess.PIPE, text=True
)
try:
    assert server.stdout.readline().startswith("ready")
    sql(SEED)
    check_reads()
    check_longest_complaint()
    check_addresses()
    check_erasures()
    check_higher_numbers()
    check_daily_complainant()
    check_corrections()
    check_changing_hands()
finally:
    server.terminate()
    server.wait()
