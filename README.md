# Forgetting a noise complainant

This is an HTTP service for a mine's noise complaints, and it keeps its data in Postgres. The mine's community liaison logs each complaint, with any callbacks and sound readings. Auditors get quarterly counts by cause.

Its main job is to erase a resident who asks for that, without changing those counts. Deleting a name isn't enough, because in a thinly settled district a road and a date can point to one home. So the service deletes the resident's records, and keeps only a cause, an area and a period for each of their complaints. It widens the area and the period until enough other households could have been behind them. What's kept is called a **retained complaint**.

## Try it
You need Stet, curl, and Postgres 14 or later. This builds the service, starts a development database for it, and prints `ready` once it's serving at 127.0.0.1:8080. The token is the admin's, and this one is only for trying it out.

```sh
ADMIN_TOKEN=only-for-trying-it-out stet run
```

In a second shell, paste this. It logs one complaint, and then erases its author.

```sh
token=only-for-trying-it-out
api() { curl -sS -H "Authorization: Bearer $token" -H 'Content-Type: application/json' -X "$1" "http://127.0.0.1:8080$2" -d "$3"; }
add() { api POST "$1" "$2" | sed 's/{"id":"*\([^"]*\)"*}/\1/'; }

village=$(add /areas '{"name": "Coal Creek"}')
track=$(add /areas '{"name": "Ridge Track", "parent_id": '$village'}')
for n in 1 2 3 4 5; do
  home=$(add /households '{"address": "'$n' Main St", "area_id": '$village', "since": "2020-01-01"}')
done
farm=$(add /households '{"address": "Hilltop Farm", "area_id": '$track', "since": "2020-01-01"}')

ann=$(add /residents '{"household_id": "'$farm'", "name": "Ann Lee", "contact": "555 0100"}')
complaint=$(add /complaints '{"resident_id": "'$ann'", "day": "2026-11-03", "time": "23:40", "cause": "haulage", "notes": "Woke the baby"}')

api DELETE /residents/$ann
api GET /retained-complaints; echo
api GET /reports/quarterly; echo
```

The first two lines after the token define `api`, which sends a request, and `add`, which adds a record and prints its id. The next part enters a village of five homes, with a track inside it that has one farm. Ann, who lives at the farm, then complains about trucks on the night of 3 November. The `DELETE` erases her. On a new database, the last two requests print this:

```json
{"items":[{"area_id":1,"period":"2026-Q4","cause":"haulage"}]}
{"quarters":[{"quarter":"2026-Q4","closed":false,"total":1,"by_cause":{"haulage":1},"adjustments":{},"withdrawn":0}]}
```

Ann's name, phone number, notes and address are gone, and the report still counts her complaint. It names area 1, the village, because naming the track would give her farm away, and the village has the five other households that are required. It names the quarter because no other household complained on that day or in that month.

## How erasure works
The liaison keeps a register of the district's **areas**, which can lie within each other, and of the **households** in them. A household counts toward its area with or without named residents. The **required number** is how many households a description has to fit, and is 5 until an admin changes it. A resident's **own** households are their present one and any that they've complained from.

### What goes
Erasure deletes the resident and their complaints, with the callbacks, readings, notes, equipment blamed, earlier versions and reasons. It also deletes any callback that was with them, whoever's complaint it was about. A complaint that was given to someone else stays, but loses the versions that were under them, with those versions' reasons. Each of their own households goes too, unless someone else's records refer to it.

Each complaint is retained as it was last corrected. Nothing is retained for a withdrawn one.

### Which area is kept
It isn't enough that many people live in an area. If every other home's complaint would name its own road, then one that names the village can only be the lone farm's. So erasure puts the households in **groups**. A group is a set of households whose complaints all name the same area.

A complaint names the smallest area around it whose group has the required number of households besides the resident's own. If there's no such area, it has no location.

The groups are made once for each erasure, for the quarter of the resident's earliest complaint that still counts. They take in every household, including the author's, and are made from the inner areas outward. An area's **pool** is the households there that have no group yet: those entered directly in it, and those passed on by the areas directly within it.
- A pool of more than the required number becomes the area's group. An empty pool makes none.
- A smaller pool takes over the smallest of the outermost groups inside the area, or in a tie the one whose area was added first. Together they become the area's group, and the other area has none. If there's no group to take, the pool is passed on to the area around it.
- A household that arrived after the groups' quarter keeps a pool from being empty, but adds nothing to the size of a pool or a group.
- The whole district comes last. Its pool also has the households outside the district, and its group's complaints have no location.

In the example, the track's pool of one is passed on to the village, whose pool of six becomes a group. In a village with roads of 22 and 9 homes and one lone farm, the farm takes over the shorter road's group, so that road's complaints name the village as the farm's do.

### Which period is kept
A complaint keeps its day, or else its month, if both of these are true. Otherwise it keeps only its quarter.
- More than the required number of households complained then, from anywhere in the area that it names. With no location, they can be anywhere.
- More than the required number in that area's group had arrived by the end of the day or the month. With no location, that's the district's group.

The resident's own households are included in both counts, but each count needs the required number besides those. The resident's own complaints and withdrawn ones share no day. A corrected complaint shares only its new day, for the household that it's now under.

### What can happen later
A retained complaint can widen again, and it never narrows. If households leave or more are required, it widens to the smallest area where the required number live. Every household counts then, including the author's if it's still there. A day or a month widens to its quarter if more households are required, or if a correction or a withdrawal takes away any household's last complaint from that area then.

## What is proved and what is only tested
The choice of an area and a period from given groups is proved, and so is the report's arithmetic. The database refuses a commit that would lose a count or name a thinly settled area. The rest is only tested, including how the groups are made and that an erasure leaves no trace.

### Proved
These hold of the functions in src/blur.stet, which decide what's kept at erasure. src/specs.stet states the rule, and src/elimination.stet says which proof carries which promise. Here "enough" means the required number of households, not counting the erased resident's own. A group counts only those that had arrived by the end of the quarter that it was made for.
- Each complaint yields one retained complaint, with the same cause and in the same quarter.
- It names the smallest area around it whose group has enough households, and more than the required number in all. It has no location only if there's no such area.
- It keeps its day if, and only if, enough households and more than the required number in all complained that day from that area, and as many in its group had arrived by then. With no location, they may have complained from anywhere, and the group is the district's. Failing that, the same goes for its month. Otherwise it keeps its quarter.
- For a resident with one home, the period that's kept with a given area is the same whichever home that is.
- The complaints of a resident with one home, all from one place, can't be narrowed down by elimination, even taken together. Enough households would have led to the same area and the same period for every one of them, and had arrived by the end of each period. If they have no location, that's proved only when the district has a group.
- For any resident, a named area taken alone can't be narrowed down. Enough households live there whose own complaints would name it too.
- Nor can move-in dates narrow down any resident's kept day or month. Enough households had arrived by its end whose own complaints would name the same area, or likewise have no location.
- A month or a quarter is kept in the same form, whichever of its days the complaint was on.

The proofs hold for any households and complaints, as long as each household is listed once, and whichever areas have groups. They don't cover these jobs:
- The service chooses which areas have groups, so that every home is in one, and does that once for an erasure.
- It reads the households and complaints, leaves out the withdrawn ones and the resident's own, and puts the areas in order of size.
- It finds which households are the resident's own.
- It saves and lists the result, and widens it again later.

The database catches a slip there that names too small an area or time, as below. Only tests would catch one that widens too far, names a wrong area or time that's well shared, leaves a populous area or a shared time open to elimination, or counts the resident's own household toward an area.

These hold of the function in src/reports.stet that makes a quarter's entry in the report, for any stored counts:
- A closed quarter shows the counts that were stored at closing. An open one shows the present counts, with no adjustments.
- For each cause, the count shown plus its adjustment is the present count, and no adjustment of zero is shown. The total is the sum of the counts shown.

Reading those counts, and which quarters are listed, are only tested.

### Checked by the compiler
- The report reaches no table but those of counts. Only src/reports.stet writes them, and erasure can't call it to.
- Erasure can't read a callback, a sound reading or an earlier version.

### Checked by the database
Postgres checks these at every commit, whichever route makes it. src/database.stet lists the rules by name.
- Each quarter's present count for each cause equals the named complaints that aren't withdrawn, plus the retained ones. The totals hold nothing else.
- An erasure changes no count, and a retained complaint is never deleted.
- A quarter closes with its present counts, and those never change or go.
- A withdrawn complaint never changes again except to change hands, and gets no new callback or reading. A quarter's count of withdrawals never falls.
- Each area that a retained complaint names has the required number of households. No household in an area has a blank address, or the same one as another that's entered there.
- No household is added or changed to have the same address as one in an area around or within its own, or as another outside the district if it's outside too.
- A complaint is retained with a day or a month only if more than the required number of households complained from its area then, and that number besides the erased resident's. Their own complaints and withdrawn ones don't count. After that it can only widen. It has to if more households are required, or if a household's last complaint from there then is withdrawn, moved out or given to another household.
- A retained complaint holds only an id, an area, a period and one of the listed causes.
- A resident's complaints, earlier versions, callbacks and readings go when the resident does, and no sooner, except that a callback also goes with whoever it was with, and a version with whoever it was under.
- Of those, only a complaint can be edited or handed to someone else, and it keeps the version that's replaced. It's under exactly one resident. Its household and area change only when its resident does, and then to that resident's present ones.
- An erased resident's present household goes too, unless someone else's records refer to it.

### Only tested
The tests in src/scenes run the real server and database, with a file for each subject. `stet prove` checks the proofs, and `stet test --scripts` runs the tests and the example above.
- Nothing of an erased resident is copied elsewhere. Every row of every table is compared before they arrive and a day after they're erased, and the log and Postgres's statistics are searched for what they said.
- In 2,000 drawn districts, every home is in a group if more than the required number had arrived. In 48 more, the server erases the same complaints from each home in turn, and enough other homes lead to the same descriptions.
- A complaint can be given to its real author, and is erased with them, whether or not it was corrected, withdrawn or in a closed quarter.
- The order in which an erasure stores retained complaints says nothing more of their days or times.
- Erasure takes only the one resident, and their housemates' records are unchanged but for callbacks with that resident and versions under them.
- An auditor is sent the same bytes by every route, whoever complained, from wherever, on whichever day of the quarter, and whether or not anyone was erased, or a correction was made and put back. That leaves out how long a reply takes, and watching the counts change (NOTES.md).
- Each role is refused the routes above its own.
- Different spellings of an address count as one home, and an upgrade merges an earlier release's households that were entered twice.
- An erasure or a correction is whole or not begun, through crashes, lost replies and races. A write that races a closing is counted once, before it or after it.
- Changing only a complaint's resident leaves the report as it was, and a complaint that's given to several residents at once passes through each in turn.
- Each withdrawal is counted in the report, and a quarter can't be closed until it's over.
- The server agrees with a plain model over random histories in which households come, move and go, complaints are corrected, change hands and are withdrawn, and quarters close, including the report and how far each complaint widens. The groups agree with it in 2,000 drawn districts.
- With 10,000 households and 100,000 complaints, an ordinary erasure takes under half a second, and one of 20,000 complaints about three. A correction that widens 20,000 retained complaints takes about a second.

## Correcting, withdrawing and closing
- **A correction** replaces a complaint's day, time, cause, equipment and notes, and it then counts under its new quarter and cause. Its history lists each replaced version, oldest first, with the `resident_id` that it was under, the `reason` and `replaced_at` in UTC.
- **A correction that names another `resident_id`** makes the complaint theirs, in their present household and its present area. That adds a version, and by itself changes nothing in the report. The id, readings and callbacks stay, and each callback is still with whoever it was with. If `resident_id` is left out, null or the present author's, the author, household and area stay. An unknown one gets 400 `unknown_resident`.
- **A withdrawal** stops a complaint counting, for good. It stays listed, with its `withdrawn_reason`. It still takes a correction that names another resident and changes nothing else, so that it can be erased with its real author. It stays withdrawn, and the report and the retained complaints don't change. Any other correction, even one that only names an unknown resident, gets 409 `withdrawn`. So does withdrawing it again, or adding a callback or a reading.
- **Closing** a quarter fixes its `total` and `by_cause`, and can't be undone. Late entries, corrections and withdrawals are still accepted, and `adjustments` gives their net effect by cause. Closing gets 409 `quarter_not_over` until a complaint could be dated in the next quarter, and 409 `already_closed` on a repeat.

Each quarter in the report also says whether it's `closed`, and how many of its complaints were ever `withdrawn`.

## Routes
Send `Authorization: Bearer TOKEN`. An admin can use every route, and a liaison can also use an auditor's. A field with `?` is optional. A POST that adds a record replies with its `id`, and other writes reply 204. A list has `items`, and while there are more, a `next` to pass as `after`.

| Role | Route | Body or filters |
|-|-|-|
| auditor | `GET /reports/quarterly` | `year?` |
| liaison | `POST`, `GET /areas` | `name`, `parent_id?` |
| liaison | `POST`, `GET /equipment` | `name` |
| liaison | `POST`, `GET /households`; `GET`, `PUT`, `DELETE /households/:id` | `address`, `area_id` (null if outside the district), `since`. Filter by `area_id` |
| liaison | `POST`, `GET /residents`; `GET`, `PUT /residents/:id` | `household_id`, `name`, `contact?`, `notes?`. Filter by `household_id` or part of `name` |
| liaison | `DELETE /residents/:id` | Erases the resident |
| liaison | `POST`, `GET /complaints`; `GET /complaints/:id` | `resident_id`, `day`, `time`, `cause`, `equipment_id?`, `notes?`. Filter by `resident_id` or `household_id` |
| liaison | `PUT /complaints/:id`; `GET /complaints/:id/history` | `resident_id?`, `day`, `time`, `cause`, `equipment_id?`, `notes?`, `reason` |
| liaison | `POST /complaints/:id/withdrawal` | `reason` |
| liaison | `POST`, `GET /complaints/:id/callbacks` | `day`, `time`, `outcome` (`spoke`, `left_message` or `no_answer`), `notes?`, `resident_id?` (whom it was with, or else the complaint's author at the time) |
| liaison | `POST`, `GET /complaints/:id/readings` | `day`, `time`, `decibels`, `notes?` |
| liaison | `GET /retained-complaints`, `GET /policy` | |
| admin | `POST /quarters/2026-Q3/close` | |
| admin | `PUT /policy` | `required_households`, which starts at 5 and is at least 2 |
| admin | `POST`, `GET /accounts`; `DELETE /accounts/:id` | `name`, `role`. The reply to the POST has the `token`, which is shown only once |
| anyone | `GET /healthz` | |

A cause is `alarms`, `blasting`, `conveyors`, `crushing`, `digging`, `drilling`, `haulage`, `rail`, `other` or `unknown`.

Areas nest at most 10 deep, a reading is 0 to 200 decibels with at most one decimal place, and a page has at most 100 items, or fewer if you pass `limit`. Notes have at most 10,000 characters, a reason 1,000, an address or a contact 300, a resident's name 200, and any other name 100.

## Limits
**An erased resident may still be found.**
- The register shows who left. Erasing the only resident of 4 Main leaves a gap in the numbers, beside a new retained complaint that names that road.
- Groups apply only at the moment of erasure. A complaint that has widened since names an area where enough households live, but elimination may still point to its road or its home. So may whatever an earlier release retained, which is left as it was.
- Complaints are safe taken together only if their author had one home, its area hasn't been changed, and more than the required number of households had arrived by the groups' quarter.
- Later widening counts the author's own homes. So if they had several in an area and the neighbors leave, it can still be named with no other household in it.
- A day can rest on fewer people than it seems. One neighbor who complained from two homes counts twice, and a day stays when those who shared it are erased.

**The register can miscount.**
- A home that's entered on two roads side by side counts twice in their village. So does one that's spelled two ways, as "1 Main St" and "1 Main Street", or "1 ½ Ash" and "1½ Ash".
- Once a second entry is taken out of its area, its complaints still count as another household's. They can help to keep the day of someone who lives in that same home.
- A space or a comma between digits other than 0 to 9 is ignored, so "१, २३ Main" and "१२, ३ Main" are taken for one home.
- Erasure deletes a home that the resident complained from even if an unnamed family lives there now. That can widen other retained complaints, and entering the home again doesn't narrow them.

**Erasure goes by whom each record is under.**
- A resident's words stay if they're in someone else's complaint, including one that was given away with the same notes or `withdrawn_reason`. Give it to them before they're erased, or, if it isn't withdrawn, correct its notes as it's given away.
- Erasing a complaint's former author takes the versions from when it was theirs, and the callbacks of that time that named nobody, even if those were really about its present author.
- Giving a complaint away and back doesn't undo it, if its author had moved. It's then placed in their new home, and the old one stays in the register after they're erased.
- A search by name can miss a spelling: "O'Brien" doesn't find "O’Brien", and "οδυσσεας" doesn't find "ΟΔΥΣΣΕΑΣ". Look by household before concluding that there's nobody to erase.
- A reason that has only control characters, such as U+0001, is accepted, though it shows nothing.

**The database shows more than the routes do.** Erasure can't reach backups, or what Postgres keeps in its write-ahead log and in rows that it hasn't yet vacuumed. Someone who reads the database directly can also tell which retained complaints had the same author, and which ones a correction or a withdrawal widened, and so what day or month they had before. The totals are stored in the order that they were last changed, so the named complaints that were logged around an erased one can narrow down its day. A gap in the numbers of a complaint's versions, which a page's `next` can also show, says that it was once under someone who's been erased, but not whom. The service keeps no list of who was erased, so after restoring a backup, repeat the erasures since. The server's log also shows when each route was called, and a write's `Idempotency-Key` records that for a day, though neither says whom it was about.

**A very large erasure can get 503.** If other writes never stop, the service gives up after repeated conflicts with them. Nothing is erased then, and the request has to be sent again.

## Running it in production
`stet release` builds the service into out/. DATABASE_URL names its database, HOST and PORT say where to listen, and HOSTS lists the names that it answers to. ADMIN_TOKEN is the first admin's token, which `openssl rand -hex 16` can make. The service won't start if that's missing or under 16 bytes.

Give the database the encoding UTF8 and a UTF-8 locale, since it's what compares addresses.

## Upgrading from an earlier release
**Stop the earlier release first.** It won't start on the upgraded database if it knows nothing of withdrawals or closed quarters, if its complaints couldn't change hands, or if it kept a day which just the required number of households shared.

**An upgrade can merge households, and that can't be undone.** So first reword any two real homes that differ only by a space, such as "12 E Main St" and "12E Main St". The households in an area that have the same address (NOTES.md) are merged into the one that arrived last, with their residents and complaints. A household is taken out of its area if its address is blank or only punctuation. If the upgrade finds any of either, retained complaints widen to areas that still have enough households, and to their quarters.

**Some pairs are left for the liaison to mend.** An earlier release accepted one address in both an area and another around it, or twice outside the district. Such a pair counts as two households until it's mended. Changing either gets 409 `address_taken` while they'd still clash. If they're two homes, reword one. If they're one, move its residents to one entry and delete the other. An entry that complaints refer to can't be deleted, but it counts toward no area once its `area_id` is null. Its complaints still count (Limits, above).

**Older records are filled in.** Quarters from before they could be closed start open. Versions from before complaints could change hands, and callbacks that named nobody, get their complaint's author.

**Some old statistics stay.** Postgres is told to keep no statistics of personal columns, since those are samples of their values. An upgrade drops the samples that it already has of words, times of day and readings. Old samples of ids, areas, and the dates of households and complaints stay until a superuser runs this, once:

    delete from pg_statistic where starelid = any ('{household,resident,complaint,callback,reading,retained}'::regclass[]);
