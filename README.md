# Familiar Faces Visiting Board

An HTTP service that offers visits to a congregation's volunteers. A coordinator records each homebound member's wishes. A volunteer asks for a visit and gets the most overdue member whom they could see. Where a member depends on one friend, other volunteers get a joint visit with that friend, who introduces them. NOTES.md has the finer rules, and the open questions.

## Running it

    stet build
    COORDINATOR_NAME=cora COORDINATOR_PASSWORD='a long password' tmp/main

The first start creates that coordinator. It listens on `HOST` and `PORT` (127.0.0.1:8080), keeps its data in the folder `DATA` (data/), and counts days in `TIME_ZONE` (UTC), such as America/Chicago.

In another shell, have Ann introduce Bo to Ruth:

```sh
call() { curl -s -X "$2" "127.0.0.1:8080$3" -H "Authorization: Bearer $1" --json "${4:-}"; echo; }
enter() { curl -s "127.0.0.1:8080/$1" --json '{"name":"'$2'","password":"a long password"}'; }
field() { python3 -c "import json, sys; print(json.load(sys.stdin)['$1'])"; }

cora=$(enter login cora | field token)
ann_id=$(enter join ann | field id); ann=$(enter login ann | field token)
bo_id=$(enter join bo | field id); bo=$(enter login bo | field token)
for id in $ann_id $bo_id; do call $cora PUT /people/$id/role '{"role":"volunteer"}'; done

ruth=$(call $cora POST /members '{"name":"Ruth","address":"1 Elm Street","wishes":{"every_days":7,
  "good_days":["mon","tue","wed","thu","fri","sat","sun"],"circle_limit":3}}' | field id)
call $cora PUT /members/$ruth/circle/$ann_id

visit=$(call $bo POST /visits '{"dates":["'$(date -u +%F)'"]}' | field id)
call $ann POST /visits/$visit/accept
call $ann POST /visits/$visit/report '{"outcome":"visited","introduced":"'$bo_id'"}'
call $cora GET /members
```

## Routes

Bodies are JSON, and `?` marks a field that may be left out. A refusal is `{"error": code, "message": …}`. A write may carry an `idempotency-key` header, so that it's safe to retry. Lists are `{"items": […], "next": …}` and take `?limit=` and `?from=NEXT`, apart from the board, which comes whole.

| Anyone | |
|-|-|
| `POST /join` | `name`, `password`, `phone?`. Returns a bearer `token`. They wait for a coordinator to let them in |
| `POST /login`, `POST /logout` | Logging in takes `name` and `password` |
| `GET /healthz` | Whether the server is ready |

| Volunteers and coordinators | |
|-|-|
| `POST /visits` | Books the best visit on one of `dates?`, from today to a week ahead. `{}` means the seven days from tomorrow. 409 `nobody_due` if there's none |
| `GET /visits`, `GET /past-visits`, `GET /visits/:id` | The caller's own. A `status` is `invited`, `planned`, `visited`, `no_answer`, `canceled` or `unreported` |
| `POST /visits/:id/accept` | The host agrees to a joint visit that a newcomer asked for |
| `POST /visits/:id/withdraw` | Backs out, or declines an invitation |
| `POST /visits/:id/report` | `outcome` (`visited` or `no_answer`), `note?`, `concern?` (true opens a follow-up), `introduced?` (the newcomer's id, which adds them to the circle) |

| Coordinators | |
|-|-|
| `GET /people`, `PUT /people/:id/role` | `role` is `waiting`, `volunteer` or `coordinator` |
| `GET /members` | The board, most overdue first. `knows` is `nobody`, `one_person` or `several` |
| `POST /members`, `PATCH /members/:id` | `name`, `address`, `notes?` (for visitors) and `wishes`: `every_days`, `good_days` (`mon` to `sun`), `circle_limit`, `avoid?` (people's ids), `is_paused?` |
| `GET /members/:id`, `GET /members/:id/visits` | One member, and their past visits |
| `PUT` or `DELETE /members/:id/circle/:volunteer` | Records an introduction made in person, or takes someone out |
| `GET /follow-ups`, `POST /follow-ups/:id/close` | The open ones, or `?closed=true`. A `reason` is `no_answer`, `concern`, `called_off` or `unreported`. Closing takes `note?` |

## What's proved

These hold for every route and background job, taking the store library's word for how it keeps rows (src/member.stet, and `State.rules` in src/state.stet):

- A circle is never larger than the member's number, and never has someone whom they'd prefer not to see.
- Every open visit has a host from the member's circle, is on one of their good days, and has nobody whom they avoid. A paused member has none.
- A circle changes only by a coordinator's hand, or by gaining the newcomer of a joint visit that its host reports as having taken place.
- A member's last visit, from which their due date is counted, only moves to the date of a visit that's saved as `visited`. Saving one as `no_answer` opens a follow-up in the same change, and only a coordinator can close it. A report is never changed or removed.
- Only a coordinator changes a member's wishes or someone else's role.

These are proved of one function each, and that the routes use them rightly is only tested:

- An offer is one that the volunteer could take, and nobody more overdue whom they could visit on those dates is passed over. If there is such a member, there is an offer. That includes a joint visit wherever a member has one friend and room for a second (src/offers.stet).
- A visit shows the member's address and notes only to its host, and only while it's open (src/visits.stet).

**Only tested:** that a report is saved as it was sent, who may read what, the board's order, ties, weekdays and time zones, the lapse of unreported visits, the other follow-ups, requests that race, and surviving crashes and disk faults. test/run.stet runs a full board through the built server.
