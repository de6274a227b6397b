#!/usr/bin/env python3
"""Runs the built server on a district that's far larger than a real one, and times each route.

It has 521 areas, 10,000 households and 100,000 complaints over ten years. One resident made
20,000 of those, and 10,000 more are already retained. Another answered 20,000 callbacks about them.
Last, a complaint with a long history is moved out of a day that 20,000 retained ones share,
and another such complaint changes hands, both before and after it's withdrawn.
"""
import json
import os
import subprocess
import time
import urllib.error
import urllib.request
from collections import Counter

TOKEN = "a-token-only-for-this-script"

# 20 villages in a valley, with 25 roads each and 20 households on each road.
SEED = """
insert into area (id, name, parent_id) values (1, 'Valley', null);
insert into area select n, 'Village', 1 from generate_series(2, 21) n;
insert into area select n, 'Road', 2 + n % 20 from generate_series(22, 521) n;
insert into nesting select id, id, 0 from area;
insert into nesting select id, parent_id, 1 from area where id > 1;
insert into nesting select id, 1, 2 from area where id > 21;
insert into household
  select md5('h' || n)::uuid, 'House ' || n, 22 + n % 500, '2000-01-01' from generate_series(0, 9999) n;
insert into resident (id, household_id, name)
  select md5('r' || n)::uuid, md5('h' || n)::uuid, 'Resident ' || n from generate_series(0, 9999) n;
insert into complaint (resident_id, household_id, area_id, day, time, cause, notes)
  select md5('r' || who)::uuid, md5('h' || who)::uuid, 22 + who % 500, date '2015-01-01' + n % 3653,
    '23:00', (array['blasting', 'haulage', 'rail'])[1 + n % 3], 'Loud'
  from generate_series(1, 100000) n,
    lateral (select case when n <= 20000 then 0 else 1 + n % 9999 end as who) author;
insert into callback (complaint_id, resident_id, day, time, outcome)
  select id, resident_id, day, time, 'spoke' from complaint;
insert into callback (complaint_id, resident_id, day, time, outcome)
  select id, md5('r18')::uuid, day, time, 'spoke' from complaint where resident_id = md5('r0')::uuid;
insert into total select quarter, cause, count(*) from complaint group by quarter, cause;
insert into retained (area_id, grain, first_day, cause)
  select 22 + n % 500, 'quarter', date '2015-01-01' + n / 500 * interval '3 months', 'rail'
  from generate_series(0, 9999) n;
update total set complaints = complaints + 500 where cause = 'rail' and quarter < '2020-01-01';
analyze;
"""

DAILY_COMPLAINANT = """
insert into household values (md5('daily')::uuid, 'Far away', null, '2000-01-01');
insert into resident (id, household_id, name) values (md5('daily')::uuid, md5('daily')::uuid, 'Daily');
insert into complaint (resident_id, household_id, day, time, cause)
  select md5('daily')::uuid, md5('daily')::uuid, date '2015-01-01' + n, '23:00', 'alarms'
  from generate_series(0, 3652) n;
insert into total select quarter, cause, count(*) from complaint where cause = 'alarms' group by 1, 2;
"""

# Thirty homes share a day with 20,000 retained complaints, and one's complaint has 1,000 versions.
CROWDED_DAY = """
insert into total values ('2025-10-01', 'other', 20030);
insert into complaint (id, resident_id, household_id, area_id, day, time, cause)
  select md5('c' || n)::uuid, md5('r' || n)::uuid, md5('h' || n)::uuid, 22 + n, '2025-12-31', '23:00', 'other'
  from generate_series(100, 129) n;
insert into retained (grain, first_day, cause)
  select 'day', '2025-12-31', 'other' from generate_series(1, 20000);
insert into complaint_version
  select md5('c100')::uuid, n, '2025-12-31', '23:00', 'other', null, repeat(chr(128165), 10000),
    repeat(chr(128165), 1000), now(), md5('r100')::uuid
  from generate_series(1, 1000) n;
"""

# The same on another day, with a complaint that has gone back and forth 20,000 times.
DISPUTED = """
insert into total values ('2025-07-01', 'drilling', 20030);
insert into complaint (id, resident_id, household_id, area_id, day, time, cause)
  select md5('c' || n)::uuid, md5('r' || n)::uuid, md5('h' || n)::uuid, 22 + n, '2025-09-30', '23:00', 'drilling'
  from generate_series(200, 229) n;
insert into retained (grain, first_day, cause)
  select 'day', '2025-09-30', 'drilling' from generate_series(1, 20000);
insert into complaint_version
  select md5('c200')::uuid, n, '2025-09-30', '23:00', 'drilling', null, 'Loud', 'Wrong Lee', now(),
    md5('r' || 200 + n % 2)::uuid
  from generate_series(1, 20000) n;
"""


def sql(text):
    command = ["psql", os.environ["DATABASE_URL"], "-XqAt1", "-v", "ON_ERROR_STOP=1", "-f", "-"]
    return subprocess.run(command, input=text, text=True, stdout=subprocess.PIPE, check=True).stdout.strip()


def call(method, path, body=None):
    request = urllib.request.Request(
        os.environ["URL"] + path,
        method=method,
        data=None if body is None else json.dumps(body).encode(),
        headers={"Authorization": f"Bearer {TOKEN}", "Content-Type": "application/json"},
    )
    began = time.monotonic()
    with urllib.request.urlopen(request, timeout=120) as reply:
        text = reply.read()
    print(f"{time.monotonic() - began:6.2f} s  {method} {path}", flush=True)
    return json.loads(text) if text else None


def check():
    sql(SEED)
    busiest, ordinary, answerer = (
        call("GET", f"/residents/{sql(f'select md5({name!r})::uuid')}") for name in ["r0", "r1", "r18"]
    )

    # The longest notes, in characters that JSON makes as long as it can.
    notes = "\U0001F4A5" * 10_000
    complaint = {"resident_id": busiest["id"], "day": "2024-12-31", "time": "23:59", "cause": "rail"}
    added = call("POST", "/complaints", {**complaint, "notes": notes})
    assert call("GET", f"/complaints/{added['id']}")["notes"] == notes
    for path in ["/areas", "/households", "/residents?name=dent", "/complaints", "/retained-complaints"]:
        assert len(call("GET", path)["items"]) == 100

    # An address under the valley is compared with every household's.
    farm = {"address": "HOUSE 9999", "area_id": 1, "since": "2000-01-01"}
    try:
        call("POST", "/households", farm)
        raise AssertionError("it was added")
    except urllib.error.HTTPError as refusal:
        assert refusal.code == 409
    farm_id = call("POST", "/households", {**farm, "address": "Farm"})["id"]
    call("PUT", f"/households/{farm_id}", {**farm, "address": "Farm", "area_id": 2})

    report = call("GET", "/reports/quarterly")
    assert sum(quarter["total"] for quarter in report["quarters"]) == 110_001

    # The farm takes over the group of its village's first road, where the answerer lives.
    call("DELETE", f"/residents/{ordinary['id']}")
    call("DELETE", f"/residents/{answerer['id']}")
    assert sql("select count(*) from callback") == "99984"
    call("DELETE", f"/residents/{busiest['id']}")
    assert sql("select count(*) from retained where area_id > 21") == "30009"
    assert sql("select count(*) from retained where area_id = 2") == "8"
    assert sql("select count(*) from callback") == "79984"

    # Every retained complaint widens from its road to its village, and then loses its location.
    call("PUT", "/policy", {"required_households": 21})
    assert sql("select count(*) from retained where area_id between 2 and 21") == "30017"
    call("PUT", "/policy", {"required_households": 10_000})
    assert sql("select count(*) from retained where area_id is null") == "30017"
    assert call("GET", "/reports/quarterly") == report

    # The database counts who shares each day and month that's kept. From outside every area, a
    # daily complainant shares them with the whole district, which is the most there is to count.
    sql(DAILY_COMPLAINANT)
    call("PUT", "/policy", {"required_households": 21})
    call("DELETE", f"/residents/{call('GET', '/residents?name=Daily')['items'][0]['id']}")
    kept = sql("select grain, count(*) from retained where cause = 'alarms' group by 1 order by 1")
    others_by_day = Counter(n % 3653 for n in range(20_001, 100_001) if n % 9999 not in (0, 17))
    shared = sum(others > 21 for others in others_by_day.values())
    assert kept.split() == [f"day|{shared}", f"month|{3653 - shared}"], kept


def check_corrections():
    sql(CROWDED_DAY)
    first, second, author = (sql(f"select md5({name!r})::uuid") for name in ["c100", "c101", "r100"])
    call("POST", "/quarters/2025-Q4/close")

    # The longest notes and the longest reason, together.
    notes, reason = "\U0001F4A5" * 10_000, "\U0001F4A5" * 1_000
    correction = {"day": "2026-01-01", "time": "00:10", "cause": "rail", "notes": notes, "reason": reason}
    call("PUT", f"/complaints/{first}", correction)
    assert sql("select grain, count(*) from retained where cause = 'other' group by 1") == "quarter|20000"
    assert call("GET", f"/complaints/{first}")["notes"] == notes
    versions = call("GET", f"/complaints/{first}/history")["items"]
    assert [(version["notes"], version["reason"]) for version in versions] == [(notes, reason)] * 100

    call("POST", f"/complaints/{second}/withdrawal", {"reason": reason})
    report = call("GET", "/reports/quarterly")
    assert report["quarters"][-2] == {
        "quarter": "2025-Q4",
        "closed": True,
        "total": 20_030,
        "by_cause": {"other": 20_030},
        "adjustments": {"other": -2},
        "withdrawn": 1,
    }
    call("DELETE", f"/residents/{author}")
    assert sql("select count(*) from complaint_version") == "0"
    assert call("GET", "/reports/quarterly") == report


def check_changing_hands():
    sql(DISPUTED)
    disputed, giver, taker = (sql(f"select md5({name!r})::uuid") for name in ["c200", "r200", "r201"])
    report = call("GET", "/reports/quarterly")

    longest = {"notes": "\U0001F4A5" * 10_000, "reason": "\U0001F4A5" * 1_000}
    correction = {"resident_id": taker, "day": "2025-09-30", "time": "23:00", "cause": "drilling"}
    call("PUT", f"/complaints/{disputed}", {**correction, **longest})
    assert sql("select grain, count(*) from retained where cause = 'drilling' group by 1") == "quarter|20000"

    call("DELETE", f"/residents/{giver}")
    assert sql("select resident_id, count(*) from complaint_version group by 1") == f"{taker}|10000"
    versions = call("GET", f"/complaints/{disputed}/history")["items"]
    assert [version["resident_id"] for version in versions] == [taker] * 100
    assert call("GET", f"/complaints/{disputed}")["resident_id"] == taker
    assert call("GET", "/reports/quarterly") == report

    call("POST", f"/complaints/{disputed}/withdrawal", {"reason": longest["reason"]})
    report, author = call("GET", "/reports/quarterly"), sql("select md5('r202')::uuid")
    call("PUT", f"/complaints/{disputed}", {**correction, **longest, "resident_id": author})
    call("DELETE", f"/residents/{author}")
    assert sql("select count(*) from complaint_version") == "0"
    assert call("GET", "/reports/quarterly") == report


server = subprocess.Popen(
    [os.environ["PROGRAM"]], env={**os.environ, "ADMIN_TOKEN": TOKEN}, stdout=subprocess.PIPE, text=True
)
try:
    assert server.stdout.readline().startswith("ready")
    check()
    check_corrections()
    check_changing_hands()
finally:
    server.terminate()
    server.wait()
