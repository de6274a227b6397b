# Forgetting a noise complainant

An HTTP service on Postgres for a mine's noise complaints. A liaison logs complaints, callbacks and sound readings, and can correct or withdraw a complaint. Auditors get quarterly counts by cause, which stay fixed once an admin closes the quarter. When a resident asks to be erased, their records go, and each of their complaints is kept only as a cause, a widened area and a widened time.

## Running it
Postgres 14 or later has to be installed. This builds the service, and serves it at 127.0.0.1:8080 on a development database:

    export ADMIN_TOKEN=$(openssl rand -hex 16)
    stet run

`stet release` builds it into out/ for production, where DATABASE_URL names the database, HOST and PORT say where to listen, and HOSTS lists the names that it answers to. Give the database the encoding UTF8 and a UTF-8 locale, since it's what compares addresses.

Starting on an earlier release's database merges the households in an area that have the same address (NOTES.md) into the one that arrived last, with their residents and complaints. It also takes a household out of its area if its address is blank or only punctuation. If it finds any, retained complaints widen to areas that still have enough households, and to their quarters. That can't be undone, so first reword any two real homes that differ only by a space, such as "12 E Main St" and "12E Main St".

An earlier release also accepted one address in both an area and another around it, or twice outside the district. Those pairs are left for the liaison to mend, and count as two households until then. Changing either gets 409 `address_taken` while they'd still clash. If they're two homes, reword one. If they're one, move its residents to one entry and delete the other. An entry that complaints refer to can't be deleted, but it counts toward no area once its `area_id` is null. Its complaints still count (Limits, below).

An earlier release's quarters start open. Stop that release before you upgrade, since it knows nothing of withdrawals or closed quarters. It won't start on the upgraded database. The same goes for a release that kept a day which just the required number of households shared, and for one in which complaints couldn't change hands. The versions that the latter stored, and its callbacks that named nobody, get their complaint's author.

Postgres is told to keep no statistics of personal columns, since those are samples of their values. An upgrade drops the samples that it already has of words, times of day and readings. Old samples of ids, areas, and the dates of households and complaints stay until a superuser runs this, once:

    delete from pg_statistic where starelid = any ('{household,resident,complaint,callback,reading,retained}'::regclass[]);

In another shell with the same ADMIN_TOKEN, this logs a complaint and erases its author:

    api() { path=$1; shift; curl -s "127.0.0.1:8080$path" -H "Authorization: Bearer $ADMIN_TOKEN" "$@"; echo; }
    add() { api "$1" --json "$2" | sed 's/{"id":\(.*\)}/\1/'; }

    village=$(add /areas '{"name": "Coal Creek"}')
    track=$(add /areas '{"name": "Ridge Track", "parent_id": '$village'}')
    for n in 1 2 3 4 5; do add /households '{"address": "'$n' Main St", "area_id": '$village', "since": "2020-01-01"}'; done
    farm=$(add /households '{"address": "Hilltop Farm", "area_id": '$track', "since": "2020-01-01"}')
    ann=$(add /residents '{"household_id": '$farm', "name": "Ann Lee", "contact": "555 0100"}')
    add /complaints '{"resident_id": '$ann', "day": "2026-11-03", "time": "23:40", "cause": "haulage", "notes": "Woke the baby"}'

    api /residents/$(echo $ann | tr -d '"') -X DELETE
    api /retained-complaints   # {"items":[{"area_id":1,"period":"2026-Q4","cause":"haulage"}]}
    api /reports/quarterly     # {"quarters":[{"quarter":"2026-Q4","closed":false,"total":1,"by_cause":{"haulage":1},"adjustments":{},"withdrawn":0}]}

## Correcting, withdrawing and closing
- **A correction** replaces a complaint's day, time, cause, equipment and notes, and it then counts under its new quarter and cause. Its history lists each replaced version, oldest first, with the `resident_id` that it was under, the `reason` and `replaced_at` in UTC.
- **A correction that names another `resident_id`** makes the complaint theirs, in their present household and its present area. That adds a version, and by itself changes nothing in the report. The id, readings and callbacks stay, and each callback is still with whoever it was with. If `resident_id` is left out, null or the present author's, the author, household and area stay. An unknown one gets 400 `unknown_resident`.
- **A withdrawal** stops a complaint counting, for good. It stays listed, with its `withdrawn_reason`. It still takes a correction that names another resident and changes nothing else, so that it can be erased with its real author. It stays withdrawn, and the report and the retained complaints don't change. Any other correction, withdrawing it again, or adding a callback or a reading gets 409 `withdrawn`.
- **Closing** a quarter fixes its `total` and `by_cause`, and can't be undone. Late entries, corrections and withdrawals are still accepted, and `adjustments` gives their net effect by cause. Closing gets 409 `quarter_not_over` until a complaint could be dated in the next quarter, and 409 `already_closed` on a repeat.

Each quarter in the report also says whether it's `closed`, and how many of its complaints were ever `withdrawn`.

## What erasure does
- **It deletes** the resident, and their complaints with the callbacks, readings, notes, equipment blamed, earlier versions and reasons. It deletes any callback that was with them, whoever's complaint it was about. A complaint that was given to someone else stays, but loses the versions that were under them, with those versions' reasons. Their household goes too, unless someone else's records refer to it.
- **It retains** each complaint as last corrected, and nothing for a withdrawn one.
- **The place** of each complaint becomes the smallest area around it whose group (below) has the required number of households besides the resident's own, or no location if there's none.
- **The time** becomes its day, or else its month, if more than the required number of households complained then, from anywhere in that area, and more than that number in its group had arrived by the end of it. With no location, that's the district's group. The resident's own households count, though their own complaints don't, and each count needs the required number besides those. Otherwise it becomes its quarter. A withdrawn complaint shares no day, and a corrected one shares only its new day, for the household that it's now under.
- **Later,** if households leave or more are required, retained complaints widen again, to the smallest area where the required number live. Every household counts then, including the author's if it's still there. A day or a month widens to its quarter if a correction or a withdrawal takes away any household's last complaint from that area then. They never narrow.

**Groups** keep a lone home from being found by elimination, since a whole group's complaints name the same area. They're made once for each erasure, for the quarter of the resident's earliest complaint that still counts. They take in every household, including the author's, going from inner areas to outer ones:
- An area's pool is the households entered directly in it, and those passed on by the areas directly within it.
- A household that arrived after that quarter keeps a pool from being empty, but adds nothing to the size of a pool or a group.
- A pool of more than the required number becomes the area's group. An empty pool makes none.
- A smaller pool takes over the smallest of the outermost groups inside the area, or in a tie the one whose area was added first. Together they become the area's group, and the other area has none. If there's no group to take, the pool is passed on.
- The whole district comes last. Its pool also has the households outside the district, and its group means no location.

So in a village with roads of 22 and 9 homes and one lone farm, the shorter road's complaints name the village, as the farm's do.

## Limits
**An erased resident may still be found.**
- The register shows who left. Erasing the only resident of 4 Main leaves a gap in the numbers, beside a new retained complaint that names that road.
- Groups apply only at the moment of erasure. A complaint that has widened since names an area where enough households live, but elimination may still point to its road or its home. So may whatever an earlier release retained, which is left as it was.
- Complaints are safe taken together only if their author had one home, its area hasn't been changed, and more than the required number of households had arrived by the groups' quarter.
- Later widening counts the author's own homes. So if they had several in an area and the neighbors leave, it can still be named with no other household in it.
- A day can rest on fewer people than it seems. One neighbor who complained from two homes counts twice, and a day stays when those who shared it are erased.

**The register can miscount.**
- A home that's entered on two roads side by side counts twice in their village. So does one that's spelled two ways, as "1 Main St" and "1 Main Street", or "1 ½ Ash" and "1½ Ash".
- Once a second entry is taken out of its area, its complaints still count as another household's. They can help to keep the day of someone who lives in that same home.
- A space or a comma between digits other than 0 to 9 is ignored, so "१, २३ Main" and "१२, ३ Main" are taken for one home.
- Erasure deletes a home that the resident complained from even if an unnamed family lives there now. That can widen other retained complaints, and entering the home again doesn't narrow them.

**Erasure goes by whom each record is under.**
- A resident's words stay if they're in someone else's complaint, including one that was given away with the same notes or `withdrawn_reason`. Give it to them before they're erased, or, if it isn't withdrawn, correct its notes as it's given away.
- Erasing a complaint's former author takes the versions from when it was theirs, and the callbacks of that time that named nobody, even if those were really about its present author.
- Giving a complaint away and back doesn't undo it, if its author had moved. It's then placed in their new home, and the old one stays in the register after they're erased.
- A search by name can miss a spelling: "O'Brien" doesn't find "O’Brien", and "οδυσσεας" doesn't find "ΟΔΥΣΣΕΑΣ". Look by household before concluding that there's nobody to erase.
- A reason that has only control characters, such as U+0001, is accepted, though it shows nothing.

**The database shows more than the routes do.** Erasure can't reach backups, or what Postgres keeps in its write-ahead log and in rows that it hasn't yet vacuumed. Someone who reads the database directly can also tell which retained complaints had the same author, and which ones a correction or a withdrawal widened, and so what day or month they had before. The totals are stored in the order that they were last changed, so the named complaints that were logged around an erased one can narrow down its day. A gap in the numbers of a complaint's versions, which a page's `next` can also show, says that it was once under someone who's been erased, but not whom. The service keeps no list of who was erased, so after restoring a backup, repeat the erasures since. The server's log also shows when each route was called, and a write's `Idempotency-Key` records that for a day, though neither says whom it was about.

## Routes
Send `Authorization: Bearer TOKEN`. An admin can use every route, and a liaison can also use an auditor's. A field with `?` is optional. A POST that adds a record replies with its `id`, and other writes reply 204. A list has `items`, and while there are more, a `next` to pass as `after`.

| Role | Route | Body or filters |
|-|-|-|
| auditor | `GET /reports/quarterly` | `year?` |
| liaison | `POST`, `GET /areas` | `name`, `parent_id?` |
| liaison | `POST`, `GET /equipment` | `name` |
| liaison | `POST`, `GET /households`; `GET`, `PUT`, `DELETE /households/:id` | `address`, `area_id` (null if outside the district), `since`. Filter by `area_id` |
| liaison | `POST`, `GET /residents`; `GET`, `PUT /residents/:id` | `household_id`, `name`, `contact?`, `notes?`. Filter by `household_id` or part of `name` |
| liaison | `DELETE /residents/:id` | Erases the resident |
| liaison | `POST`, `GET /complaints`; `GET /complaints/:id` | `resident_id`, `day`, `time`, `cause`, `equipment_id?`, `notes?`. Filter by `resident_id` or `household_id` |
| liaison | `PUT /complaints/:id`; `GET /complaints/:id/history` | `resident_id?`, `day`, `time`, `cause`, `equipment_id?`, `notes?`, `reason` |
| liaison | `POST /complaints/:id/withdrawal` | `reason` |
| liaison | `POST`, `GET /complaints/:id/callbacks` | `day`, `time`, `outcome` (`spoke`, `left_message` or `no_answer`), `notes?`, `resident_id?` (whom it was with, or else the complaint's author at the time) |
| liaison | `POST`, `GET /complaints/:id/readings` | `day`, `time`, `decibels`, `notes?` |
| liaison | `GET /retained-complaints`, `GET /policy` | |
| admin | `POST /quarters/2026-Q3/close` | |
| admin | `PUT /policy` | `required_households`, which starts at 5 and is at least 2 |
| admin | `POST`, `GET /accounts`; `DELETE /accounts/:id` | `name`, `role`. The reply to the POST has the `token`, which is shown only once |
| anyone | `GET /healthz` | |

A cause is `alarms`, `blasting`, `conveyors`, `crushing`, `digging`, `drilling`, `haulage`, `rail`, `other` or `unknown`.

## How sure it is
**Proved,** of the functions that decide what's kept at erasure (src/blur.stet, src/census.stet, src/groups.stet and src/periods.stet). Here "enough" means the required number of households, not counting the erased resident's own. A group counts only those that had arrived by the end of the quarter that it was made for.
- Each complaint yields one retained complaint, with the same cause and in the same quarter.
- It names the smallest area around it whose group has enough households, and more than the required number in all. It has no location only if there's no such area.
- It keeps its day if, and only if, enough households and more than the required number in all complained that day from that area, and as many in its group had arrived by then. With no location, they may have complained from anywhere, and the group is the district's. Failing that, the same goes for its month. Otherwise it keeps its quarter.
- The complaints of a resident with one home, all from one place, can't be narrowed down by elimination, even taken together. Enough households would have led to the same area and the same period for every one of them, and had arrived by the end of each period. If they have no location, that's proved only when the district has a group.
- For any resident, a named area taken alone can't be narrowed down. Enough households live there whose own complaints would name it too.
- Nor can move-in dates narrow down any resident's kept day or month. Enough households had arrived by its end whose own complaints would name the same area, or likewise have no location.
- A month or a quarter is kept in the same form, whichever of its days the complaint was on.

The proofs hold for any households and complaints, as long as each household is listed once, and whichever areas have groups. These jobs aren't proved:
- choosing which areas have groups, so that every home is in one, and doing that once for an erasure
- reading the households and complaints, leaving out the withdrawn ones and the resident's own, and putting the areas in order of size
- finding which households are the resident's own
- saving and listing the result, and widening it again later

The database catches a slip there that names too small an area or time, as below. Only tests would catch one that widens too far, names a wrong area or time that's well shared, leaves a populous area or a shared time open to elimination, or counts the resident's own household toward an area.

**Proved,** of the function that makes a quarter's entry in the report (src/reports.stet), for any stored counts:
- A closed quarter shows the counts that were stored at closing. An open one shows the present counts, with no adjustments.
- For each cause, the count shown plus its adjustment is the present count, and no adjustment of zero is shown. The total is the sum of the counts shown.

Reading those counts, and which quarters are listed, are only tested.

**Checked by the compiler:**
- The report reaches no table but those of counts. Only src/reports.stet writes them, and erasure can't call it to.
- Erasure can't read a callback, a sound reading or an earlier version.

**Checked by the database at every commit,** whichever route makes it (src/database.stet):
- Each quarter's present count for each cause equals the named complaints that aren't withdrawn, plus the retained ones. The totals hold nothing else.
- An erasure changes no count, and a retained complaint is never deleted.
- A quarter closes with its present counts, and those never change or go.
- A withdrawn complaint never changes again except to change hands, and gets no new callback or reading. A quarter's count of withdrawals never falls.
- Each area that a retained complaint names has the required number of households. No household in an area has a blank address, or the same one as another that's entered there.
- No household is added or changed to have the same address as one in an area around or within its own, or as another outside the district if it's outside too.
- A complaint is retained with a day or a month only if more than the required number of households complained from its area then, and that number besides the erased resident's. Their own complaints and withdrawn ones don't count. After that it can only widen. It has to if more households are required, or if a household's last complaint from there then is withdrawn, moved out or given to another household.
- A retained complaint holds only an id, an area, a period and one of the listed causes.
- A resident's complaints, earlier versions, callbacks and readings go when the resident does, and no sooner, except that a callback also goes with whoever it was with, and a version with whoever it was under.
- Of those, only a complaint can be edited or handed to someone else, and it keeps the version that's replaced. It's under exactly one resident. Its household and area change only when its resident does, and then to that resident's present ones.
- An erased resident's present household goes too, unless someone else's records refer to it.

**Only tested:**
- Nothing of an erased resident is copied elsewhere. Every row of every table is compared before they arrive and a day after they're erased, and the log and Postgres's statistics are searched for what they said.
- In 2,000 drawn districts, every home is in a group if more than the required number had arrived. In 48 more, the server erases the same complaints from each home in turn, and enough other homes lead to the same descriptions.
- A complaint can be given to its real author, and is erased with them, whether or not it was corrected, withdrawn or in a closed quarter.
- The order in which an erasure stores retained complaints says nothing more of their days or times.
- Erasure takes only the one resident, and their housemates' records are unchanged but for callbacks with that resident and versions under them.
- An auditor is sent the same bytes by every route, whoever complained, from wherever, on whichever day of the quarter, and whether or not anyone was erased, or a correction was made and put back. That leaves out how long a reply takes, and watching the counts change (NOTES.md).
- Each role is refused the routes above its own.
- Which spellings count as the same address, and the merging of an earlier release's households.
- An erasure or a correction is whole or not begun, through crashes, lost replies and races. A write that races a closing is counted once, before it or after it.
- Changing only a complaint's resident leaves the report as it was, and a complaint that's given to several residents at once passes through each in turn.
- Each withdrawal is counted in the report, and a quarter can't be closed until it's over.
- The server agrees with a plain model over random histories in which households come, move and go, complaints are corrected, change hands and are withdrawn, and quarters close, including the report and how far each complaint widens. The groups agree with it in 2,000 drawn districts.
- With 10,000 households and 100,000 complaints, an ordinary erasure takes under half a second, and one of 20,000 complaints about three. A correction that widens 20,000 retained complaints takes about a second.
