# Familiar Faces Visiting Board

An HTTP service that offers visits to a congregation's volunteers. A coordinator records each homebound member's wishes. A volunteer asks for a visit and gets the most overdue member whom they could see. Volunteers say when they're free or away, and are booked or invited only for dates that they can make. Where a member has fewer than two steady friends, other volunteers get a joint visit with someone from the circle, who introduces them. A friend who lets an invitation lapse isn't invited for the 14 dates after it. If a host can't go, a coordinator can send a stand-in. NOTES.md has the finer rules.

## Running it

    stet build
    COORDINATOR_NAME=cora COORDINATOR_PASSWORD='a long password' tmp/main

The first start creates that coordinator. If every coordinator is locked out, start it with a new name to add another. It listens on `HOST` and `PORT` (127.0.0.1:8080), keeps its data in the folder `DATA` (data/), and counts days in `TIME_ZONE` (UTC), such as America/Chicago.

In another shell, have Ann introduce Bo to Ruth:

```sh
call() { curl -s -X "$2" "127.0.0.1:8080$3" -H "Authorization: Bearer $1" --json "${4:-}"; echo; }
enter() { curl -s "127.0.0.1:8080/$1" --json '{"name":"'$2'","password":"a long password"}'; }
field() { python3 -c "import json, sys; print(json.load(sys.stdin)['$1'])"; }

cora=$(enter login cora | field token)
ann_id=$(enter join ann | field id); ann=$(enter login ann | field token)
bo_id=$(enter join bo | field id); bo=$(enter login bo | field token)
for id in $ann_id $bo_id; do call $cora PUT /people/$id/role '{"role":"volunteer"}'; done

ruth=$(call $cora POST /members '{"name":"Ruth","address":"1 Elm Street","wishes":{"every_days":7,
  "good_days":["mon","tue","wed","thu","fri","sat","sun"],"circle_limit":3}}' | field id)
call $cora PUT /members/$ruth/circle/$ann_id

visit=$(call $bo POST /visits '{"dates":["'$(date -u +%F)'"]}' | field id)
call $ann POST /visits/$visit/accept
call $ann POST /visits/$visit/report '{"outcome":"visited","introduced":"'$bo_id'"}'
call $cora GET /members
```

## Routes

Bodies are JSON, and `?` marks a field that may be left out. A refusal is `{"error": code, "message": …}`. A write may carry an `idempotency-key` header, so that it's safe to retry. A retry shows a volunteer their visit as it is now, so read its `status`. Lists are `{"items": […], "next": …}` and take `?limit=` and `?from=NEXT`, apart from the board, which comes whole. A page of long notes may end before its `limit`, so follow `next`.

| Anyone | |
|-|-|
| `POST /join` | `name`, `password`, `phone?`. Returns a bearer `token`. They wait for a coordinator to let them in |
| `POST /login`, `POST /logout` | Logging in takes `name` and `password`. A token lasts 30 days |
| `GET /healthz` | Whether the server is ready |

| Volunteers and coordinators | |
|-|-|
| `GET` or `PUT /people/:id/availability` | One's own, or anyone's for a coordinator. `days?` (1 to 7 of `mon` to `sun`), `away?` (up to 20 spans of `from` and `to?`, both included, where no `to` means until further notice) and `visits_per_day?` (1 to 20, or `null` for no limit). `PUT` replaces all three, and one that's left out goes back to every day, `[]` or `null`. It takes that person off their open visits, today or later, on which they aren't free |
| `POST /visits` | Books the best visit on one of `dates?`, from today to a week ahead. `{}` means the seven days from tomorrow. 409 `not_free` if the caller is full or isn't free on each of them, and `nobody_due` if there's no visit to offer |
| `GET /visits`, `GET /past-visits`, `GET /visits/:id` | The caller's own. A `status` is `invited`, `planned`, `visited`, `no_answer`, `canceled` or `unreported` |
| `POST /visits/:id/accept` | The host agrees to a joint visit that a newcomer asked for |
| `POST /visits/:id/withdraw` | Backs out, or declines an invitation |
| `POST /visits/:id/report` | `outcome` (`visited` or `no_answer`), `note?` (shown only to its writer and coordinators), `concern?`, `introduced?` (the newcomer's id, which adds them to the circle). A report with `no_answer` or `concern: true` is a *warning*, and opens a follow-up. 200 means that it was taken as the visit's report. 202 means that it couldn't be, so the warning was *passed on* to the coordinators and nothing else changed. A replaced host, or a newcomer who has left the visit, can still send a warning, and their 202 holds only the visit's `id` |

| Coordinators | |
|-|-|
| `GET /people`, `PUT /people/:id/role` | `role` is `waiting`, `volunteer` or `coordinator` |
| `GET /members` | The board, most overdue first. `knows` is `nobody`, `one_person` or `several`. `steady_friends` counts those who can come on a good day and are away on fewer than 14 of the 28 days from today. `needs_cover` is true if the member isn't paused, and no friend is free on a good day in the 14 days from today or their due date, whichever is later |
| `POST /members`, `PATCH /members/:id` | `name`, `address`, `notes?` (for visitors) and `wishes`: `every_days`, `good_days` (`mon` to `sun`), `circle_limit`, `avoid?` (people's ids), `is_paused?`. A patch whose `avoid` leaves out someone on the list gets 409 `still_avoided`, and changes nothing |
| `DELETE /members/:id/avoid/:person` | Takes that person off `avoid`, with any repeats, and answers with the member. 404 if they aren't on it |
| `GET /members/:id`, `GET /members/:id/visits` | One member, and their past visits |
| `PUT` or `DELETE /members/:id/circle/:volunteer` | Records an introduction made in person, or takes someone out. They then aren't offered that member until a new introduction is recorded |
| `PUT /visits/:id/host` | Makes `host` (a person's id) the host of an open visit, which becomes `planned`. If they were its newcomer, it no longer has one. Naming the present host changes nothing. After a malformed body's 400, the refusals are 403 `coordinators_only`, 404, 400 `unknown_person`, 409 `ended` and 409 `cannot_host`, whose message says whether they're `waiting`, avoided, not yet introduced, not free or full |
| `GET /follow-ups`, `POST /follow-ups/:id/close` | The open ones, or `?closed=true`. A `reason` is `no_answer`, `concern`, `called_off` or `unreported`. `raised_by` (`id`, `name` and `phone`) and `note` are who sent the warning and their words, or `null` and `""`. Closing takes `note?` |

## Limits

- **`avoid` can only name people who have an account.** A wish not to see anyone else can't be recorded, and someone who is avoided can join again under a new name. So check each new volunteer against members' wishes before letting them in.
- **Anyone who can reach the server can join.** It takes no invitation. One address can join 600 times an hour, with names that look like others', and accounts are never deleted. They're all `waiting`, and see no member or visit, until a coordinator lets them in. So make sure who an account belongs to first.
- **Data from earlier builds doesn't say who left a visit, who was taken out of a circle, or that a lapsed visit was an invitation.** Those are taken not to have happened. So someone who left a visit before the upgrade gets 404 for their warning, and an invitation that had already lapsed doesn't count against its host. Someone who was taken out before it can be offered that member again. To stop that, record an introduction and take them out again, or add them to `avoid`.

## What's proved

The proofs take the store library's word for how it keeps rows, and don't rule out a panic, which fails that request and saves nothing.

These hold for every route and background job (src/member.stet, and `State.rules` in src/state.stet):

- A circle is never larger than the member's number, and never has someone whom they'd prefer not to see.
- Every open visit has a host from the member's circle, is on one of their good days, and has nobody whom they avoid. A paused member has none.
- Nobody is put on an open visit, as its host or newcomer, for a date on which they're full or aren't free. When its newcomer becomes its host, that visit isn't counted against them.
- Only a coordinator changes a visit's host.
- A circle changes only by a coordinator's hand, or by gaining the newcomer of a joint visit that its host reports as having taken place.
- Anyone who leaves a circle, other than by being avoided or `waiting`, is noted as taken out. They're then neither in that circle nor the newcomer on that member's visit, until a coordinator puts them back in the circle. That nobody else is noted is only tested.
- A visit remembers everyone who has been on it. That it names nobody else is only tested.
- Nobody who is `waiting` is in a circle or on an open visit. It's true of an empty store and each change keeps it so, but data that was saved before this proof isn't checked.
- A member's last visit, from which their due date is counted, only moves to the date of a visit that's saved as `visited`, and the day that they were added never moves. Saving a visit as `no_answer` opens a new follow-up in the same change, and only a coordinator can close it.
- Only a visit's host reports it as `visited`, and only its host or newcomer as `no_answer`. Neither can while they're `waiting`. A report is never changed or removed, and its note is saved under the name of whoever sent it.
- When anyone but its host cancels a visit, the time is saved. That decides whether the host can still report it.
- Only a coordinator changes a member's wishes or someone else's role. Only that volunteer or a coordinator changes someone's availability.

These are proved of the function that does a route's work. That the route calls it with the real caller, request and time zone, and sends its answer, is only tested. So are each refusal's code and message.

- **Asking** (`book_best` in src/visits.stet).
  - A volunteer is booked on a date that they asked for, on which they're free and not full. They're the host only if they're in the member's circle.
  - They get the member who is most overdue today, of those whom they could visit by the rules on offers in NOTES.md. That includes a joint visit wherever a member has fewer than two steady friends, room for the newcomer, and a visit to join or a friend to invite, unless the newcomer is avoided or was taken out.
  - If there's such a member, they do get a visit, unless they're `waiting`, have an invitation to answer or gave a date out of range.
  - An invitation goes to the first friend in the circle who is free, isn't full, has no withdrawal saved for that date, and has no ignored invitation saved for any of the 14 dates before it. That the visit stays `invited` until that friend answers is only tested, and so is what counts as a withdrawal. In data from the earliest builds, a visit that was called off wrongly counts as one (REVIEWS.md).
- **Availability** (`view` and `save_availability` in src/plans.stet). That volunteer and coordinators can ask for it or set it, and anyone else is refused. It's saved as it was sent. Setting it changes no circle or due date, and leaves that person on no open visit, today or later, when they aren't free. Such a visit ends, unless they're the newcomer and its host has agreed to it, and no other open visit changes. It's only tested that the reply shows that person's saved availability, what status such a visit ends with, and whether it opens a follow-up.
- **Sending a stand-in** (`save_host` in src/stand_ins.stet). It works exactly when the caller is a coordinator, the visit is open, and the person named is its present host or can stand in. That means that they're let in, in the circle, not avoided, free on that date and not full of other visits. A stand-in becomes the host of a `planned` visit, whose newcomer stays unless it was them. Nothing else changes: not the visit's id, member or date, nor any circle, due date, follow-up or other visit. A refusal, or naming the present host, changes nothing at all. That the visit moves from one host's list to the other's is only tested.
- **Reporting** (`save_report` in src/reports.stet).
  - Until a visit has a report, it takes its host's `no_answer` at any time. From its day on, it also takes its host's `visited` or its newcomer's `no_answer`. Any other report from either of them is passed on if it's a warning, and otherwise refused.
  - `visited` isn't taken if the host withdrew, or if the visit was canceled before its day. Nor is it taken with `introduced`, unless that's the newcomer and the visit is still open.
  - A report that's taken is saved with the outcome and the note that were sent. `no_answer` leaves the member's last visit and circle as they were. `visited` counts for its planned date, and adds only the person in `introduced` to the circle.
- **Warnings** (`save_report` too). A warning from a volunteer who is let in, and is on the visit or has left it, is never refused. If they've left it, the warning is passed on, and any other report of theirs is refused. That their reply holds only the `id` is only tested. Each warning that isn't refused opens exactly one follow-up, with its sender and their words, and no other report opens any. One that's passed on changes no visit, member or person. Before a visit's day, no report but its host's changes the visit.
- **Ending without a report** (`lapse` in src/reports.stet, and `State.save_member`). A visit goes into the history and opens a follow-up if it lapses, or if a coordinator's change to the member's wishes or circle cancels it. One that lapses is saved as ignored just if it was still an invitation, and a later report doesn't change that. It's only tested that no other visit is saved as ignored, that a visit lapses on time, and that such a change cancels no visit needlessly.
- **Changing `avoid`** (`Member` in src/member.stet). None of a member's methods takes anyone off it, apart from `stop_avoiding`. That takes off just the person whom it's given, and changes nothing else. It's only tested that no other route uses it, and that a patch which keeps everyone is accepted.
- **Setting a role** (`save_role` in src/accounts.stet). Any role but `waiting` leaves every circle and open visit as it was.
- **Showing a visit** (`view` in src/visits.stet, which makes every visit in a reply). It's shown only to a coordinator, or to a volunteer who is on it. It has the address and notes only for its host while it's open, and so never for someone who is outside the circle or avoided. A report's note goes to coordinators and to its writer, and anyone else gets `""`. Where an older report doesn't name its writer, the host gets it only if nobody else could have sent it.
- **Showing a follow-up** (src/follow_ups.stet). It's made only for a coordinator. That it shows the saved sender and words is only tested.
- **Showing a member** (src/board.stet). The board and a member's page are made only for a coordinator. What they show is only tested.
- **Steady friends and cover** (src/roster.stet). Both are worked out from the saved availability as NOTES.md says. That the board shows them on the right line is only tested.
- **Looking up one visit** (src/privacy.stet). Neither the reply nor a refusal depends on a member's wishes, unless they call a visit off. For someone outside the circle, nor does it depend on the address or notes. This says nothing of timing. The other routes are only tested, by comparing two servers that differ in those. Offers do give something away: a volunteer can work out some of a member's wishes from them, and some of a friend's availability.

**Only tested:** retries, that the other volunteer sees no sign of a warning that's passed on, that no other part of a reply gives a note or someone's availability away, accepting and withdrawing, who may list people, the order of lists, ties, that the earliest date is chosen, signing in, requests that race, and surviving crashes and disk faults. src/model.tests compares the server with a plain model of the rules over random weeks, and test/run.stet runs a full board, a full circle of stand-ins and removals, a full `avoid`, and 200 of the longest warnings through the built server. slow/full_circles.py, which takes a few minutes and is run by hand, times a full board with 99 friends in every circle and 20 spans for each.

**Checked as it runs:** sizes and ranges, such as the length of a note, and that no two open visits share an id.
