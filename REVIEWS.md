# Reviews

## 2027-01-08, at c036b40

One small bug, which needs data from an early build. None was found on data that the present build saved.

### Bug: after an upgrade, a coordinator's old call-off counts as the host's withdrawal
- **Input.** On the build of 127be24, Ann and Cy are volunteers. Ruth wants a visit every 7 days on any day, allows a circle of 3, and knows only Ann. Ann books her for tomorrow. Cora pauses Ruth, which calls that off, and then ends the pause. Start the present build on that data, and have Cy ask for tomorrow.
- **Right answer.** 201, inviting Ann to Ruth. Ann is free, isn't full and never withdrew (NOTES.md, rule 5 and "Joint visits"). That is the answer if every step is done on the present build.
- **What it did.** 409 `nobody_due`. Only the date of the old visit is affected, so it's over a week after the upgrade.

### For the owner to decide
Each was tried, and could hurt a user. None is counted as a bug.

1. **A replaced host's warning is lost.** Ann books Ruth for today, and Cora sends Bo instead. Ann goes anyway and reports `no_answer`: 404, and no follow-up. Had the visit been canceled, it would have opened one. A newcomer also gets 404 if they go along, mark themselves away from today, and then send a concern. Should anyone who was once on a visit be able to warn?
2. **Someone who is taken out of a circle can come straight back.** Ruth knows Ann and Bo, and Cora takes Bo out without adding him to `avoid`. His next request invites Ann to bring him to Ruth. Ann's report puts him back in the circle, and Cora isn't told.
3. **One volunteer can hold many members for a week.** Cy asked 40 times for a week ahead, and so held all 40 of Ann's members. Ann couldn't book today without answering all 40 invitations. One ordinary booking for next week also turns away a friend who could see a daily member today.
4. **Recording an illness first rules out a stand-in.** If Cora marks Ann away before naming Bo, the visit is canceled, and naming him gets 409 `ended`.
5. **Some visits are canceled with no follow-up to prompt a phone call.** That's so when a host withdraws from a joint visit, and when Cora marks an invitation's newcomer away.
6. **A newcomer can end a visit on its day without having gone.** Their `no_answer` is taken, though they weren't given the address. The host's `visited` then gets `already_reported`, and never counts.
7. **A concern is refused along with an introduction.** Once a joint visit has lapsed or been called off on its day, the host's `visited` with a concern and its real newcomer as `introduced` gets 409 `not_expected`. The message doesn't say that the concern wasn't saved.
8. **Someone who is avoided can join under a new name,** and once let in is offered that member. Someone who is `waiting` can't report an unanswered door.

Earlier tickets accept the behavior in 6 to 8, and that of the newcomer in 5.

NOTES.md's line on `not_expected` says too much. A host's `no_answer` with the wrong `introduced` is taken (200), as the ticket on warnings asks, and only `visited` is refused.

### What was tried
All of this ran on the built server, apart from lapsing, which ran in a scene.
- Reading and changing others' data as a stranger, as someone `waiting` and as another volunteer. Another's idempotency key or page cursor. Odd names, ids, dates, nulls and patches. README.md's example.
- Stand-ins with invitations, kept places, full days, retries and past days. A lapse during a restart, at UTC−12 and UTC+14.
- Two runs of about 7,900 requests from 8 callers at once, each with 5 kills and with retries. Every warning that was accepted had exactly one follow-up, and no circle outgrew its number. A day went over `visits_per_day` only in the run that reported knocks, where canceled visits count again, as NOTES.md allows.
- A journal that was cut short or missing, and a second server on the same data, were refused at the start. Data behind a link opened. So did data from 127be24, whose notes stayed private.
- Paging through 230 of the longest warnings. On slow/full_circles.py's board, calling off 2,000 visits and retiring a friend from 2,000 circles each took under 0.7 s.
