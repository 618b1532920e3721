# Notes

## Open questions
None.

## Rules that must always hold
1. Nobody is sent to a member alone before being introduced to them.
2. A member's circle never grows beyond the number they chose.
3. An unanswered door never counts as a visit, and always creates a follow-up for the coordinator.
4. Nobody is sent to a member who'd prefer not to see them, or on a day that isn't one of their good days.
5. A volunteer who asks gets the most overdue member whom they could visit.
6. Only coordinators see or change a member's wishes, and only coordinators and the member's own circle see an address.
7. Only coordinators and its writer ever see a volunteer's note.
8. A well-formed warning from a volunteer who is let in, and has ever been on the visit, always opens a follow-up with their name and words.
9. A warning that's passed on changes no visit, circle or due date.
10. Nobody is booked or invited for a date on which they're full or aren't free.
11. Setting availability never changes a circle or a due date, and never leaves someone on an open visit, today or later, when they aren't free.
12. Only that volunteer and coordinators read or change someone's availability.
13. Only a coordinator changes a visit's host.
14. Sending a stand-in never changes the visit's member or date, a due date, or any other visit.
15. Nobody comes off `avoid` unless a coordinator takes that very person off.
16. Someone whom a coordinator took out of a circle gets back in only by a coordinator's hand.

## Other rules

### Circles
- A member who chose a circle of one gets no second friend. The board shows that they depend on one person.
- The coordinator introduces the first visitor in person, and records it. Until then the member is offered to nobody, and the board says so.
- The service arranges joint visits wherever a member has someone in their circle, fewer than two steady friends, and room for the newcomer. The coordinator records any other introductions, up to the member's number.
- A friend is *steady* if their `days` include one of the member's good days, and their `away` spans cover fewer than 14 of the 28 days starting today. Friends who are away keep their places.
- A member `needs_cover` if they aren't paused, and no friend is free on any of their good days in the 14 days starting today or on their due date, whichever is later. That includes a member who knows nobody. Being full, having withdrawn or being passed over affects neither this nor who is steady.

### Availability
- Someone is *free* on a date that's one of their `days` and in none of their `away` spans. They're *full* once they're host or newcomer on `visits_per_day` or more of its visits, counting every status but `canceled`.
- Availability is shown as it was sent, in the same order and with any repeats. It survives changes of role, and a coordinator can set it for someone who is `waiting`.
- Setting it affects that person's open visits, today or later, on which they aren't free. One that they host, even as an invitation, is canceled with a `called_off` follow-up, and that isn't a withdrawal. A newcomer is taken to have withdrawn. Lowering `visits_per_day` cancels nothing.
- A volunteer is never shown another's availability, but may work some of it out from whom their requests invite, and when.

### Offers
- Dates on which the asker is full or isn't free are skipped. If none is left, they get `not_free`, which is checked after `invitation_waiting` and `bad_dates`.
- How overdue a member is means their days late, as a share of the gap that they asked for. A week late on a weekly wish comes before ten days late on a monthly one.
- A member is due from the day that they're added, and then `every_days` after the planned date of their last visit. They aren't offered for an earlier date.
- A member has one open visit at a time. So someone who wants daily company can be booked again only once that visit has been reported, and a booking for next week turns away a friend who could come today.
- Of equally overdue members, the one added first is offered, on the earliest date that suits, even if the other could be seen sooner.
- Members are ranked by how overdue they are on the day of asking, whatever the visit's date.
- After an unanswered door, the member is offered again from the next day, even while the follow-up is open. The knock counts for the visit's date, or for the day of its report if that's earlier. A knock that's only passed on doesn't count.
- A volunteer is never shown a member's wishes, but may work some out from their offers. Someone who asks for each day in turn can find the good days, and someone whose visit is called off may guess that they're avoided.

### Joint visits
- If the member has a visit planned, one newcomer can join it, even if its host is full. Otherwise the newcomer's request invites a friend, who can't ask for more visits until they've answered.
- The invitation goes to whoever has been in the circle longest, of those who are free on that date, aren't full, haven't withdrawn as host from any member's visit on that date, and aren't passed over for ignoring an invitation. They needn't be steady. With no such friend, that date isn't offered. Someone who left the circle and came back counts from their return.
- A host who withdrew may still book that date themselves. Their withdrawal still counts if the visit is later reported as `no_answer`.
- Once an invitation lapses unanswered, its host is *passed over*: they aren't invited, to any member, for the 14 dates after that visit's date, even if they report it later. They may still book, be joined by a newcomer or stand in, and their other invitations stand. A `planned` visit that lapses doesn't count.
- A joint visit that's been arranged stands even if a friend becomes steady again.
- A newcomer gets the host's phone number, and not the member's address. A place in the circle is kept for them.
- A newcomer who withdraws cancels an invitation, but leaves a planned visit to its host. A host who withdraws cancels the visit. That opens no follow-up, so they have to tell the newcomer.

### Stand-ins
- A stand-in has to be let in, not avoided, in the member's circle, free on the visit's date, and not full without counting this visit. Otherwise it's `cannot_host`, and the message gives the first of those that fails. A withdrawal on that date, or an invitation to answer or that they ignored, doesn't matter.
- Naming a visit's newcomer doesn't introduce them, so they get `cannot_host` until a coordinator has recorded the introduction. They may then stand in even if that very visit is what makes them full.
- Any open visit can have one, even after its day. An invitation becomes `planned`. The newcomer stays, unless they're the stand-in.
- Naming the present host of an open visit changes nothing and is never `cannot_host`, so an invitation stays one.
- The old host hasn't withdrawn, and may be invited for that date again. No follow-up opens, so the coordinator has to tell them and any newcomer.
- The old host has left the visit. If they went anyway, they can send a warning, but can't report it.

### Reports
- Only the host's `visited` is taken, on its day or later. It isn't if they withdrew, or if the visit was canceled before its day, even if they went anyway.
- A visit that a coordinator's change, a change of availability or a newcomer cancels on its day, or later, may already have been made. So its host can still report it, but a coordinator has to record any introduction.
- A host's `no_answer` is taken at any time, and a newcomer's on the visit's day or later, even if it was canceled. The first report that's taken is final.
- A warning that can't be taken is passed on instead of being refused as `already_reported`, `hosts_only`, `canceled`, `too_early` or `not_expected`. So is a newcomer's early `no_answer`. Its `introduced` is ignored, and the other volunteer sees no sign of it. Each one opens its own follow-up.
- A replaced host has *left* the visit, and so has a newcomer who came off a planned one. Their warning is passed on whatever its date or status, and anything else that they send about it gets 404. If they're put back on it, they're on it like anyone else.
- A host's `visited` can't be taken if its `introduced` isn't the open visit's newcomer. That's `not_expected`, unless it has a concern and so is passed on. Either way, they can report again without `introduced`. A `no_answer`'s `introduced` is ignored.
- Anyone who may not read a report's note gets `""`. Older reports don't name their writer. It's taken to be the host, unless it's a joint visit's `no_answer`, whose note only coordinators see.
- A visit that's still open at 00:00 UTC three days after its date lapses as `unreported`, which opens a follow-up and frees the member. It can still be reported, but a coordinator then has to record any introduction.

### Changes by a coordinator
- Someone who is avoided leaves that circle, and someone who is set back to `waiting` leaves every circle. A member's number can't be lowered until their circle fits it.
- Someone who is `waiting` can't see or report even their old visits, and has to phone the coordinator with any warning. If they're let in again, they get that history back, but not their circles.
- Someone whom a coordinator takes out of a circle isn't offered that member, by invitation or by joining a visit, until a coordinator records a new introduction. That lasts through changes of role and of `avoid`. Someone who left a circle only by being avoided or `waiting` can come back as a newcomer.
- A change that rules out an open visit, or its newcomer, cancels the visit and opens a `called_off` follow-up. The service sends no messages, so the coordinator has to tell the volunteers.
- A patch's `avoid` is saved as it was sent, with any repeats, so long as it keeps everyone who is on the list. Otherwise it's `still_avoided`, which is checked after `unknown_person` and before `circle_too_large`. Taking someone off doesn't put them back in the circle.
- `avoid` only names accounts, and anyone can make one. Only the coordinator's care in letting people in keeps out someone who is avoided and joins under a new name.
- Coordinators can't change their own role, so one is always left.
- Members and accounts are never deleted. Pause a member who has moved or died. There's no password reset: someone who is locked out joins again, and needs their circles and any `avoid` entries recorded again.

### Retries
- A retry of `POST /visits`, an acceptance or a report, with the same `idempotency-key`, changes nothing and shows the visit as it is now. So its `status` may be `canceled`. Someone who has left it gets 404, or for a warning, 202 with only its `id`.
- A retry of sending a stand-in changes nothing and gets the first reply, like a coordinator's other changes.
- A key lasts a day. After that, the same request is done again.
- Once someone's role has been set, a retry of any earlier write of theirs gets 409 `already_done`.

### Sizes
- The board holds 2,000 members, including paused ones. `every_days` is 1 to 366, `circle_limit` is 1 to 100, and `avoid` has up to 100 ids.
- A member's name has up to 100 characters, an address 500, a note 2,000 and a phone number 40. An account's name has up to 64 bytes.
- There's no limit on a volunteer's bookings or warnings, or on how many people have left a visit or been taken out of a circle.
