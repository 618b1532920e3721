# Notes

## Open questions
None.

## Rules that must always hold
1. Nobody is sent to a member alone before being introduced to them.
2. A member's circle never grows beyond the number they chose.
3. Someone whom a coordinator took out of a circle gets back in only by a coordinator's hand.
4. Nobody is sent to a member who avoids them, and nobody comes off `avoid` unless a coordinator takes that very person off.
5. A volunteer who asks gets the most overdue member whom they could visit.
6. Nobody is sent on a day that isn't one of the member's good days. Nobody is booked or invited for a date on which they're full or aren't free, or left on an open visit, today or later, once they aren't free.
7. An unanswered door never counts as a visit.
8. A well-formed warning, of an unanswered door or a concern, from a volunteer who is let in and has ever been on the visit, always opens a follow-up with their name and words. If it's only passed on, it changes no visit, circle or due date.
9. Setting availability never changes a circle or a due date.
10. Only a coordinator changes a visit's host, and that never changes the visit's member or date, a due date, or any other visit.
11. Only coordinators see or change a member's wishes, and only coordinators and the member's own circle see an address.
12. Only that volunteer and coordinators ever see a volunteer's note, or read or change their availability.

## Other rules

### Circles
- A member who chose a circle of one gets no second friend. Friends who are away keep their places, and a place is kept for an open visit's newcomer.
- Someone who is avoided leaves that circle, and someone who is set back to `waiting` leaves every circle. Undoing either doesn't put them back, but they can come back as a newcomer.
- Being taken out of a circle lasts through changes of role and of `avoid`.
- Being full, having withdrawn or being passed over affects neither who is steady nor `needs_cover`.

### Availability
- Availability is shown as it was sent, in the same order and with any repeats. It survives changes of role, and a coordinator can set it for someone who is `waiting`.
- If it rules out a visit that they host, even an invitation, that's canceled with a `called_off` follow-up, and isn't a withdrawal. A newcomer is taken to have withdrawn. Lowering `visits_per_day` cancels nothing.
- A visit that's reported as `no_answer` counts toward a full day on its own date, even if the knock came early or the visit had been canceled.

### Offers
- `not_free` is checked after `invitation_waiting` and `bad_dates`.
- A member is due from the day that they're added, and then `every_days` after the planned date of their last visit. They aren't offered for an earlier date.
- How overdue a member is means their days late on the day of asking, good days or not, as a share of the gap that they asked for. A week late on a weekly wish comes before ten days late on a monthly one.
- Of equally overdue members, the one added first is offered, even if the other could be seen sooner.
- A member has one open visit at a time. So someone who wants daily company can be booked again only once that visit has ended, and a booking for next week turns away a friend who could come today.
- After an unanswered door, the member is offered again from the next day, even while the follow-up is open. They're as overdue as before, so one who never answers can keep others waiting. The knock counts for the visit's date, or for the day of its report if that's earlier. A knock that's only passed on doesn't count.

### Joint visits
- One newcomer can join a planned visit, even if its host is full. They get the host's phone number.
- A friend who is invited can't ask for more visits until they've answered.
- Of the friends who could be invited, the first is whoever has been in the circle longest, counting from any return to it. They needn't be steady. With no such friend, that date isn't offered.
- A host who withdrew isn't invited to any member for that date, even if the visit is later reported as `no_answer`. They may still book that date themselves.
- Once an invitation lapses unanswered, its host is *passed over*: they aren't invited, to any member, for the 14 dates after that visit's date. They may still book or be joined by a newcomer, and their other invitations stand.
- A joint visit that's been arranged stands even if a friend becomes steady again.

### How a visit ends
- A host who withdraws cancels the visit. A newcomer who withdraws cancels an invitation, but leaves a planned visit to its host. Neither opens a follow-up, so they have to tell the other.
- A coordinator's change to a member or a role that rules out an open visit, or its newcomer, cancels the visit and opens a `called_off` follow-up. The coordinator has to tell the volunteers, who may guess that they're avoided.
- A visit that's still open at 00:00 UTC three days after its date lapses as `unreported`.

### Stand-ins
- Any open visit can have one, even after its day. Their withdrawal on that date, or an invitation to answer or that they ignored, doesn't matter.
- Naming a visit's newcomer doesn't introduce them, so they get `cannot_host` until a coordinator has recorded the introduction.
- The old host hasn't withdrawn, and may be invited for that date again. The coordinator has to tell them and any newcomer.

### Reports
- A report that can't be taken, and isn't a warning, is refused as `already_reported`, `hosts_only`, `canceled`, `too_early` or `not_expected`.
- `not_expected` means that `introduced` isn't the open visit's newcomer. The host can report again without it, even if a concern of theirs was passed on. Once a visit has lapsed or been canceled, a coordinator has to record any introduction.
- `introduced` is ignored in a `no_answer`, and in a warning that's passed on.
- Someone who has left a visit, even a coordinator, gets 404 from a volunteer's routes for anything about it but a warning. If they're put back on it, they're on it like anyone else.
- A coordinator can read and close any follow-up, even a warning about themselves.

### Members and accounts
- A member's number can't be lowered until their circle fits it, which is `circle_too_large`.
- A patch's `avoid` is saved as it was sent, with any repeats. `still_avoided` is checked after `unknown_person` and before `circle_too_large`.
- Someone who is `waiting` can't see or report even their old visits, and has to phone the coordinator with any warning. If they're let in again, they get that history back.
- Coordinators can't change their own role, so one is always left. Naming an existing account in `COORDINATOR_NAME` doesn't change its role.
- Members are never deleted, so pause one who has moved or died.
- There's no password reset. Someone who is locked out joins again, and needs their circles and any `avoid` entries recorded again.

### Retries
- A retry changes nothing. Someone who has since left the visit gets 404, or for a warning, 202 with only its `id`. A retry of a coordinator's change, such as sending a stand-in, gets the first reply.
- A key lasts a day. After that, the same request is done again.
- Once someone's role has been set, a retry of any earlier write of theirs gets 409 `already_done`.

### Sizes
- The board holds 2,000 members, including paused ones. `every_days` is 1 to 366, `circle_limit` is 1 to 100, and `avoid` has up to 100 ids.
- A member's name has up to 100 characters and an address 500, and neither can be blank. A note has up to 2,000 characters, a phone number 40, and an account's name 64 bytes.
- There's no limit on a volunteer's bookings, or on how many people have left a visit or been taken out of a circle.
