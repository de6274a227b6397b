# Forgetting a noise complainant

An HTTP service on Postgres for a mine's noise complaints. A liaison logs complaints, callbacks and sound readings, and auditors get quarterly counts by cause. When a resident asks to be erased, their records go, and each of their complaints is kept only as a cause, a widened area and a widened time.

## Running it
Postgres 14 or later has to be installed. This builds the service, and serves it at 127.0.0.1:8080 on a development database:

    export ADMIN_TOKEN=$(openssl rand -hex 16)
    stet run

`stet release` builds it into out/ for production, where DATABASE_URL names the database, HOST and PORT say where to listen, and HOSTS lists the names that it answers to.

In another shell with the same ADMIN_TOKEN, this logs a complaint and erases its author:

    api() { path=$1; shift; curl -s "127.0.0.1:8080$path" -H "Authorization: Bearer $ADMIN_TOKEN" "$@"; echo; }
    add() { api "$1" --json "$2" | sed 's/{"id":\(.*\)}/\1/'; }

    village=$(add /areas '{"name": "Coal Creek"}')
    track=$(add /areas '{"name": "Ridge Track", "parent_id": '$village'}')
    for n in 1 2 3 4 5; do add /households '{"address": "'$n' Main St", "area_id": '$village', "since": "2020-01-01"}'; done
    farm=$(add /households '{"address": "Hilltop Farm", "area_id": '$track', "since": "2020-01-01"}')
    ann=$(add /residents '{"household_id": '$farm', "name": "Ann Lee", "contact": "555 0100"}')
    add /complaints '{"resident_id": '$ann', "day": "2026-11-03", "time": "23:40", "cause": "haulage", "notes": "Woke the baby"}'

    api /residents/$(echo $ann | tr -d '"') -X DELETE
    api /retained-complaints   # {"items":[{"area_id":1,"period":"2026-Q4","cause":"haulage"}]}
    api /reports/quarterly     # {"quarters":[{"quarter":"2026-Q4","total":1,"by_cause":{"haulage":1}}]}

## What erasure does
- **It deletes** the resident, and their complaints with the callbacks, readings, notes and equipment blamed. Their household goes too, unless someone else's records refer to it.
- **The place** of each complaint becomes the smallest area around it where the required number of other households live, or no location if there's none. A household counts if it had arrived by the end of the complaint's quarter.
- **The time** becomes its day, or else its month, if that many other households complained from that area then. Otherwise it becomes its quarter.
- **Later,** if households leave or more are required, retained complaints widen again. They never narrow.

It can't reach backups, or what Postgres keeps in its write-ahead log and in rows that it hasn't yet vacuumed. The service keeps no list of who was erased, so after restoring a backup, repeat the erasures since.

## Routes
Send `Authorization: Bearer TOKEN`. An admin can use every route, and a liaison can also use an auditor's. A field with `?` is optional. A POST replies with the new `id`. A list has `items`, and while there are more, a `next` to pass as `after`.

| Role | Route | Body or filters |
|-|-|-|
| auditor | `GET /reports/quarterly` | `year?` |
| liaison | `POST`, `GET /areas` | `name`, `parent_id?` |
| liaison | `POST`, `GET /equipment` | `name` |
| liaison | `POST`, `GET /households`; `GET`, `PUT`, `DELETE /households/:id` | `address`, `area_id` (null if outside the district), `since`. Filter by `area_id` |
| liaison | `POST`, `GET /residents`; `GET`, `PUT /residents/:id` | `household_id`, `name`, `contact?`, `notes?`. Filter by `household_id` or part of `name` |
| liaison | `DELETE /residents/:id` | Erases the resident |
| liaison | `POST`, `GET /complaints`; `GET /complaints/:id` | `resident_id`, `day`, `time`, `cause`, `equipment_id?`, `notes?`. Filter by `resident_id` or `household_id` |
| liaison | `POST`, `GET /complaints/:id/callbacks` | `day`, `time`, `outcome` (`spoke`, `left_message` or `no_answer`), `notes?` |
| liaison | `POST`, `GET /complaints/:id/readings` | `day`, `time`, `decibels`, `notes?` |
| liaison | `GET /retained-complaints`, `GET /policy` | |
| admin | `PUT /policy` | `required_households`, which starts at 5 and is at least 2 |
| admin | `POST`, `GET /accounts`; `DELETE /accounts/:id` | `name`, `role`. The reply to the POST has the `token`, which is shown only once |
| anyone | `GET /healthz` | |

A cause is `alarms`, `blasting`, `conveyors`, `crushing`, `digging`, `drilling`, `haulage`, `rail`, `other` or `unknown`.

## How sure it is
**Proved,** of the functions that decide what's kept (src/blur.stet, src/census.stet and src/periods.stet), for any households and complaints that they're given:
- Each complaint yields one retained complaint, with the same cause and in the same quarter.
- It names an area only if the required number of other households live there, and it has no location only if no area around it has that many.
- It keeps its day or its month only if that many other households complained from that area then, or from anywhere if it has no location.

Reading those households and complaints from the database, finding which households are the resident's own, and saving the result are only tested.

**Checked by the database at every commit:**
- Each quarter's count for each cause equals the named complaints plus the retained ones, and never falls.
- Each area that a retained complaint names has the required number of households.

**Only tested:**
- Nothing of an erased resident is left in any table or in the log, and housemates' records are unchanged.
- Each role is refused the routes above its own.
- An erasure is whole or not begun, through crashes, lost replies and races.
- The server agrees with a plain model over random histories, including how far each complaint widens.
- With 10,000 households and 100,000 complaints, an ordinary erasure takes about half a second, and one of 20,000 complaints about five.
