# Familiar Faces Visiting Board

Some homebound members of a congregation get many visits, while others are quietly forgotten. This HTTP service shares the visits out. A volunteer asks for a visit, is given the most overdue member whom they could see, and afterward reports how it went. Each member sees only a few familiar faces, and nobody visits them alone without being introduced.

## How it works

A *member* is a homebound person, and has no account. A *volunteer* makes visits. A *coordinator* lets volunteers in and records each member's *wishes*: how often they'd like company, which days of the week are good, how many visitors they want, and whom they'd prefer to *avoid*. A coordinator can also do all that a volunteer can.

A member's *circle* is the volunteers who have been introduced to them, who are called their *friends*. A coordinator introduces the first friend in person, and records it. Until then, the member is offered to nobody.

Every visit has a *host*, who is one of the member's friends. On a *joint visit*, the host brings a *newcomer*, who is a volunteer from outside the circle. The newcomer joins the circle when the host reports that they were introduced.

Volunteers set their *availability*. They're *free* on a date if it's one of their days of the week and they aren't away. They're *full* once they're host or newcomer on as many of that date's visits as they allow, not counting canceled ones. A friend is *steady* if their days include one of the member's good days, and they're away on fewer than 14 of the 28 days starting today.

A member shouldn't depend on one person. So if they have fewer than two steady friends and room in their circle, other volunteers are offered a joint visit. The newcomer joins a visit that's already booked, or else a friend gets an *invitation* to bring them. If a host can't go, a coordinator can send another friend as a *stand-in*.

A visit is *open* until it's reported or canceled, or *lapses* because nobody reported it. A report of an unanswered door or of a concern is a *warning*. Each warning opens a *follow-up*, which stays on the coordinators' list until one of them closes it. The service sends no messages, so people have to look at their lists, or phone each other.

NOTES.md has the finer rules.

## Running it

Build the server, and start it:

```sh
stet build
COORDINATOR_NAME=cora COORDINATOR_PASSWORD='a long password' tmp/main
```

The first start creates that coordinator. If every coordinator is locked out, start it with a new name to add another. It listens on `HOST` and `PORT`, which default to 127.0.0.1 and 8080, and keeps its data in the folder that `DATA` names, or else in data/. It counts days in UTC, unless `TIME_ZONE` names a zone such as America/Chicago.

Then run this in another shell, to have Ann introduce Bo to Ruth. It needs curl and Python 3, and a server that's new.

```sh
call() { curl -s -X "$2" "127.0.0.1:8080$3" -H "Authorization: Bearer $1" --json "${4:-}"; echo; }
enter() { curl -s "127.0.0.1:8080/$1" --json '{"name":"'$2'","password":"a long password"}'; }
field() { python3 -c "import json, sys; print(json.load(sys.stdin)['$1'])"; }

# Ann and Bo join, and Cora lets them in.
cora=$(enter login cora | field token)
ann_id=$(enter join ann | field id); ann=$(enter login ann | field token)
bo_id=$(enter join bo | field id); bo=$(enter login bo | field token)
for id in $ann_id $bo_id; do call $cora PUT /people/$id/role '{"role":"volunteer"}'; done

# Cora adds Ruth, who already knows Ann.
ruth=$(call $cora POST /members '{"name":"Ruth","address":"1 Elm Street","wishes":{"every_days":7,
  "good_days":["mon","tue","wed","thu","fri","sat","sun"],"circle_limit":3}}' | field id)
call $cora PUT /members/$ruth/circle/$ann_id

# Bo asks for a visit today. Ann accepts the invitation, and reports that she introduced him.
visit=$(call $bo POST /visits '{"dates":["'$(date -u +%F)'"]}' | field id)
call $ann POST /visits/$visit/accept
call $ann POST /visits/$visit/report '{"outcome":"visited","introduced":"'$bo_id'"}'
call $cora GET /members
```

The last reply shows that Ruth now has two steady friends, and is next due in a week.

## Routes

Bodies are JSON, and `?` marks a field that may be left out. A refusal is `{"error": code, "message": …}`. A write may carry an `idempotency-key` header, so that it's safe to retry. A retry shows a volunteer their visit as it is now, so read its `status`.

A list is `{"items": […], "next": …}`. It takes a `?limit=` of 1 to 200, and `?from=NEXT` gets its next page. A page of long notes may end before its `limit`, so follow `next`. Only the board comes whole.

### For anyone

| Route | Body | What it does |
|-|-|-|
| `POST /join` | `name`, `password`, `phone?` | Makes an account |
| `POST /login` | `name`, `password` | Logs in |
| `POST /logout` | | Ends the caller's token |
| `GET /healthz` | | Says whether the server is ready |

Joining and logging in each return a bearer `token`, which lasts 30 days. Someone who joins is `waiting` until a coordinator lets them in.

### For volunteers

| Route | Body | What it does |
|-|-|-|
| `GET /people/:id/availability` | | Shows their availability |
| `PUT /people/:id/availability` | `days?`, `away?`, `visits_per_day?` | Replaces it |
| `POST /visits` | `dates?` | Asks for a visit, and books it |
| `GET /visits` | | Lists their open visits |
| `GET /past-visits` | | Lists their visits that have ended |
| `GET /visits/:id` | | Shows one of their visits |
| `POST /visits/:id/accept` | | Accepts an invitation |
| `POST /visits/:id/withdraw` | | Backs out, or declines an invitation |
| `POST /visits/:id/report` | `outcome`, `note?`, `concern?`, `introduced?` | Says how a visit went |

**Availability.** A volunteer reads and sets their own, and a coordinator anyone's. `days` lists 1 to 7 of `mon` to `sun`. `away` has up to 20 spans of `from` and `to?`. Both dates are included, and a span with no `to` lasts until further notice. `visits_per_day` is 1 to 20, or `null` for no limit. A field that's left out goes back to every day, `[]` or `null`. Setting availability takes that person off their open visits, today or later, on which they aren't free.

**Asking.** `dates` can be from today to a week ahead, and `{}` means the seven days from tomorrow. The caller gets 409 `not_free` if they're full or aren't free on each of those dates, and 409 `nobody_due` if there's no visit to offer. An open visit's `status` is `invited` or `planned`, and it ends as `visited`, `no_answer`, `canceled` or `unreported`.

**Reporting.** `outcome` is `visited` or `no_answer`, and `concern: true` asks a coordinator to look into something. `introduced` is the newcomer's id, and adds them to the circle. The `note` is shown only to its writer and to coordinators.

A reply of 200 means that the report was *taken* as the visit's own. A reply of 202 means that a warning couldn't be taken, so it was *passed on* to the coordinators and nothing else changed. A host who was replaced, or a newcomer who came off a planned visit, has *left* it. They can still send a warning, and their 202 holds only the visit's `id`.

### For coordinators

| Route | Body | What it does |
|-|-|-|
| `GET /people` | | Lists everyone who has an account |
| `PUT /people/:id/role` | `role` | Makes someone `waiting`, a `volunteer` or a `coordinator` |
| `GET /members` | | Shows the board |
| `POST /members` | `name`, `address`, `notes?`, `wishes` | Adds a member |
| `GET /members/:id` | | Shows one member |
| `PATCH /members/:id` | `name?`, `address?`, `notes?`, `wishes?` | Changes a member |
| `GET /members/:id/visits` | | Lists a member's past visits |
| `DELETE /members/:id/avoid/:person` | | Takes someone off `avoid` |
| `PUT /members/:id/circle/:volunteer` | | Records an introduction made in person |
| `DELETE /members/:id/circle/:volunteer` | | Takes someone out of a circle |
| `PUT /visits/:id/host` | `host` | Sends a stand-in |
| `GET /follow-ups` | | Lists the open follow-ups, or the others with `?closed=true` |
| `POST /follow-ups/:id/close` | `note?` | Closes a follow-up |

**The board** lists every member, with the most overdue first and those who are paused last. `knows` is `nobody`, `one_person` or `several`, and `steady_friends` counts the steady ones. `needs_cover` is true if the member isn't paused, and no friend is free on a good day in the 14 days starting today or on their due date, whichever is later.

**Wishes** are `every_days`, `good_days` (from `mon` to `sun`), `circle_limit`, `avoid?` (people's ids) and `is_paused?`. A member's `notes` are for their visitors. A patch whose `avoid` leaves out someone on the list gets 409 `still_avoided`, and changes nothing. The route that takes someone off removes any repeats too, and answers with the member, or with 404 if that person isn't on the list.

**Someone who is taken out** of a circle isn't offered that member again until a coordinator records a new introduction.

**A stand-in** is named by their id. The visit becomes `planned`, and keeps its newcomer unless that's the stand-in. Naming the present host changes nothing. After a malformed body's 400, the refusals are, in order, 403 `coordinators_only`, 404, 400 `unknown_person`, 409 `ended` and 409 `cannot_host`. The message of the last gives the first reason that applies: they're `waiting`, avoided, not yet introduced, not free, or full without counting this visit.

**A follow-up's** `reason` is `no_answer`, `concern`, `called_off` or `unreported`. If a warning opened it, `raised_by` has the sender's `id`, `name` and `phone`, and `note` has their words. Otherwise those are `null` and `""`.

## Limits

- **`avoid` can only name people who have an account.** A wish not to see anyone else can't be recorded, and someone who is avoided can join again under a new name. So check each new volunteer against members' wishes before letting them in.
- **Anyone who can reach the server can join.** It takes no invitation. One address can join 600 times an hour, with names that look like others', and accounts are never deleted. They're all `waiting`, and see no member or visit, until a coordinator lets them in. So make sure who an account belongs to first.
- **A person has at most 20 tokens.** A 21st ends their least recently used one.
- **Send a stand-in before marking the host away.** Marking them away cancels the visit, and a canceled visit can't have a stand-in.
- **A `visited` can't be undone.** One that's sent by mistake still moves the member's due date, and no route moves it back.
- **Nothing limits or removes warnings.** So they can fill the store, and writes then get 507, including further warnings.

### Upgrading

- **Back up the data before upgrading,** since an older build may refuse the newer data.
- **For a week after an upgrade from an early build, a withdrawal may be wrongly counted or missed.** So a friend may not be invited for a date that they never withdrew from, or be invited for one that they did.
- **Data from earlier builds doesn't say who left a visit, who was taken out of a circle, or that a lapsed visit was an invitation.** Those are taken not to have happened. So someone who left a visit before the upgrade gets 404 for their warning, and an invitation that had already lapsed doesn't count against its host. Someone who was taken out before it can be offered that member again. To stop that, record an introduction and take them out again, or add them to `avoid`.

## What's proved

`stet prove` proves these for every input. The proofs take the store library's word for how it keeps rows. They don't rule out a panic, which fails that request and saves nothing.

### Of every change

These hold whichever route or background job makes a change. They're in src/member.stet and src/rules.stet.

- Only a coordinator changes a member's wishes, someone else's role or a visit's host. Only that volunteer or a coordinator changes someone's availability.
- A circle is never larger than the member's number, and never has someone whom they avoid.
- A circle changes only by a coordinator's hand, or by gaining the newcomer of a joint visit that its host reports as having taken place.
- Anyone who leaves a circle, other than by being avoided or `waiting`, is noted as taken out. They're then neither in that circle nor the newcomer on that member's visit, until a coordinator puts them back in the circle.
- Nobody who is `waiting` is in a circle or on an open visit. That's true of an empty store and each change keeps it so, but data that was saved before this proof isn't checked.
- Every open visit has a host from the member's circle, is on one of their good days, and has nobody whom they avoid. A paused member has none.
- Nobody is put on an open visit, as its host or newcomer, for a date on which they're full or aren't free. When its newcomer becomes its host, that visit isn't counted against them.
- A visit that ends goes into the history, and a visit remembers everyone who has been on it.
- When anyone but its host cancels a visit, the time is saved. That decides whether the host can still report it.
- Only a visit's host reports it as `visited`, and only its host or newcomer as `no_answer`. Neither can while they're `waiting`. A report is never changed or removed, and its note is saved under the name of whoever sent it.
- A member's last visit, from which their due date is counted, only moves to the date of a visit that's saved as `visited`. The day that they were added never moves.
- Saving a visit as `no_answer` opens a new follow-up in the same change, and only a coordinator can close a follow-up.

### Of each job

These are proved of the function that does a route's work, which is named in brackets.

- **Asking** (`book_best` in src/visits.stet).
  - A volunteer is booked on a date that they asked for, on which they're free and not full. They're the host only if they're in the member's circle.
  - They get the member who is most overdue today, of those whom they could visit by the rules in NOTES.md. That includes a joint visit wherever a member has fewer than two steady friends, room for the newcomer, and a visit to join or a friend to invite, unless the newcomer is avoided or was taken out.
  - If there's such a member, they do get a visit, unless they're `waiting`, have an invitation to answer or gave a date out of range.
  - An invitation goes to the first friend in the circle who is free, isn't full, has no withdrawal saved for that date, and has no ignored invitation saved for any of the 14 dates before it.
- **Availability** (`view` and `save_availability` in src/availability_routes.stet). That volunteer and coordinators can ask for it or set it, and anyone else is refused. It's saved as it was sent. Setting it changes no circle or due date, and leaves that person on no open visit, today or later, when they aren't free. Such a visit ends, unless they're the newcomer and its host has agreed to it, and no other open visit changes.
- **Sending a stand-in** (`save_host` in src/stand_ins.stet).
  - It works exactly when the caller is a coordinator, the visit is open, and the person named is its present host or can stand in. That means that they're let in, in the circle, not avoided, free on that date and not full of other visits.
  - A stand-in becomes the host of a `planned` visit, whose newcomer stays unless it was them. The visit's id, member and date don't change, and nor does any circle, due date, follow-up or other visit.
  - A refusal, or naming the present host, changes nothing at all.
- **Reporting** (`save_report` in src/reports.stet).
  - Until a visit has a report, it takes its host's `no_answer` at any time. From its day on, it also takes its host's `visited` or its newcomer's `no_answer`. Any other report from either of them is passed on if it's a warning, and otherwise refused.
  - `visited` isn't taken if the host withdrew, or if the visit was canceled before its day. Nor is it taken with `introduced`, unless that's the newcomer and the visit is still open.
  - A report that's taken is saved with the outcome and the note that were sent. `no_answer` leaves the member's last visit and circle as they were. `visited` counts for its planned date, and adds only the person in `introduced` to the circle.
  - Before a visit's day, no report but its host's changes the visit.
- **Warnings** (`save_report` too).
  - A warning from a volunteer who is let in, and is on the visit or has left it, is never refused. If they've left it, the warning is passed on, and any other report of theirs is refused.
  - Each warning that isn't refused opens exactly one follow-up, with its sender and their words, and no other report opens any. One that's passed on changes no visit, member or person.
- **Ending without a report** (`lapse` and `save_and_call_off_dropped` in src/endings.stet). A visit opens a follow-up if it lapses, or if a coordinator's change to the member's wishes or circle cancels it. One that lapses is saved as ignored just if it was still an invitation, and a later report doesn't change that.
- **Changing `avoid`** (`Member` in src/member.stet). None of a member's methods takes anyone off it, apart from `stop_avoiding`. That takes off just the person whom it's given, and changes nothing else.
- **Setting a role** (`save_role` in src/accounts.stet). Any role but `waiting` leaves every circle and open visit as it was.
- **Showing a visit** (`view` in src/visits.stet, which makes every visit in a reply).
  - It's shown only to a coordinator, or to a volunteer who is on it.
  - It has the member's address and notes only for its host while it's open, and so never for someone who is outside the circle or avoided.
  - A report's note goes to coordinators and to its writer, and anyone else gets `""`. Where an older report doesn't name its writer, the host gets the note only if nobody else could have sent it.
- **Showing the board, a member or a follow-up** (src/board.stet and src/follow_ups.stet). Each is made only for a coordinator.
- **Steady friends and cover** (src/roster.stet). Both are worked out from the saved availability, as this page defines them.
- **Looking up one visit** (src/privacy.stet). Neither the reply nor a refusal depends on a member's wishes, unless they call a visit off. For someone outside the circle, nor does it depend on the address or notes. This says nothing of timing, or of offers, which do give something away: a volunteer can work out some of a member's wishes from them, and some of a friend's availability.

## What's only tested

`stet test --scripts` tests these, and no proof covers them.

- Each route calls its proved function with the real caller, request and time zone, and sends its answer. Each refusal has the right code and message.
- Joining and signing in work, and only coordinators list people.
- An offer is for the earliest date that suits, a tie goes to the member who was added first, and lists come in the right order.
- Accepting and withdrawing work. A visit stays `invited` until its host answers, and only a host's own withdrawal counts against inviting them.
- A visit lapses on time, and only a lapsed invitation is saved as ignored. A coordinator's change cancels no visit needlessly.
- A reply shows the availability that was saved. A visit that a change of availability ends gets the right status, and a follow-up if it's the host who can't go.
- A visit moves from its old host's list to its stand-in's.
- Nobody is noted as taken out of a circle, or as having been on a visit, unless they were.
- Only the route for it takes someone off `avoid`, and a patch that keeps everyone on it is accepted.
- Someone who has left a visit is shown only its `id` when they warn, and the other volunteer sees no sign of a warning that's passed on.
- The board, a member's page and a follow-up show what was saved or worked out for them.
- No other route or part of a reply gives away an address, a note, or a wish or someone's availability that doesn't bear on offers. The tests compare two servers that differ in just those.
- Retries and requests that race are handled correctly, and the data survives crashes and disk faults.

src/model.tests compares the server with a plain model of the rules over random weeks. test/run.stet runs a full board, a full circle of stand-ins and removals, a full `avoid`, and 200 of the longest warnings through the built server. slow/full_circles.py times a full board with 99 friends in every circle and 20 spans for each. It takes a few minutes, and is run by hand.

## What's checked as it runs

The server checks sizes and ranges, such as the length of a note, and that no two open visits share an id.
