# Reviews

## 2027-01-08, at c036b40

One small bug, which needs data from an early build. None was found on data that the present build saved.

### Bug: after an upgrade, a coordinator's old call-off counts as the host's withdrawal
- **Input.** On the build of 127be24, Ann and Cy are volunteers. Ruth wants a visit every 7 days on any day, allows a circle of 3, and knows only Ann. Ann books her for tomorrow. Cora pauses Ruth, which calls that off, and then ends the pause. Start the present build on that data, and have Cy ask for tomorrow.
- **Right answer.** 201, inviting Ann to Ruth. Ann is free, isn't full and never withdrew (NOTES.md, rule 5 and "Joint visits"). That is the answer if every step is done on the present build.
- **What it did.** 409 `nobody_due`. Only the date of the old visit is affected, so it's over a week after the upgrade.

### For the owner to decide
Each was tried, and could hurt a user. None is counted as a bug.

1. **A replaced host's warning is lost.** Ann books Ruth for today, and Cora sends Bo instead. Ann goes anyway and reports `no_answer`: 404, and no follow-up. Had the visit been canceled, it would have opened one. A newcomer also gets 404 if they go along, mark themselves away from today, and then send a concern. Should anyone who was once on a visit be able to warn?
2. **Someone who is taken out of a circle can come straight back.** Ruth knows Ann and Bo, and Cora takes Bo out without adding him to `avoid`. His next request invites Ann to bring him to Ruth. Ann's report puts him back in the circle, and Cora isn't told.
3. **One volunteer can hold many members for a week.** Cy asked 40 times for a week ahead, and so held all 40 of Ann's members. Ann couldn't book today without answering all 40 invitations. One ordinary booking for next week also turns away a friend who could see a daily member today.
4. **Recording an illness first rules out a stand-in.** If Cora marks Ann away before naming Bo, the visit is canceled, and naming him gets 409 `ended`.
5. **Some visits are canceled with no follow-up to prompt a phone call.** That's so when a host withdraws from a joint visit, and when Cora marks an invitation's newcomer away.
6. **A newcomer can end a visit on its day without having gone.** Their `no_answer` is taken, though they weren't given the address. The host's `visited` then gets `already_reported`, and never counts.
7. **A concern is refused along with an introduction.** Once a joint visit has lapsed or been called off on its day, the host's `visited` with a concern and its real newcomer as `introduced` gets 409 `not_expected`. The message doesn't say that the concern wasn't saved.
8. **Someone who is avoided can join under a new name,** and once let in is offered that member. Someone who is `waiting` can't report an unanswered door.

Earlier tickets accept the behavior in 6 to 8, and that of the newcomer in 5.

NOTES.md's line on `not_expected` says too much. A host's `no_answer` with the wrong `introduced` is taken (200), as the ticket on warnings asks, and only `visited` is refused.

### What was tried
All of this ran on the built server, apart from lapsing, which ran in a scene.
- Reading and changing others' data as a stranger, as someone `waiting` and as another volunteer. Another's idempotency key or page cursor. Odd names, ids, dates, nulls and patches. README.md's example.
- Stand-ins with invitations, kept places, full days, retries and past days. A lapse during a restart, at UTC−12 and UTC+14.
- Two runs of about 7,900 requests from 8 callers at once, each with 5 kills and with retries. Every warning that was accepted had exactly one follow-up, and no circle outgrew its number. A day went over `visits_per_day` only in the run that reported knocks, where canceled visits count again, as NOTES.md allows.
- A journal that was cut short or missing, and a second server on the same data, were refused at the start. Data behind a link opened. So did data from 127be24, whose notes stayed private.
- Paging through 230 of the longest warnings. On slow/full_circles.py's board, calling off 2,000 visits and retiring a friend from 2,000 circles each took under 0.7 s.

## 2027-01-08, second review, at 22701c3

The code is as it was in the review above, so this one looked elsewhere. It found one more small bug that needs data from an older build, and none on data that the present build saved.

### Bug: after an upgrade, a host who withdrew and then reported a knock is invited for that date again
- **Input.** On the build of 903d22c, the last before availability, Ann and Cy are volunteers. Ruth wants a visit every 7 days on any day, allows a circle of 3, and knows only Ann. Ann books her for tomorrow, withdraws, and then reports `no_answer` on that visit. Start the present build on that data, and have Cy ask for tomorrow.
- **Right answer.** 409 `nobody_due`. A host's "withdrawal still counts if the visit is later reported as `no_answer`" (NOTES.md, "Joint visits"). That is the answer if every step is done on the present build.
- **What it did.** 201, inviting Ann to Ruth on the date that she had withdrawn from. She can't ask for visits until she answers. Data from 2a354a0 does the same, and data from 8d14b8e doesn't. Only that date is affected, so it's over a week after the upgrade.

The bug in the review above also shows when it was a newcomer who took back their invitation, on 2a354a0. It doesn't show on data from 903d22c or 8d14b8e.

### For the owner to decide
Each was tried, and could hurt a user. None is counted as a bug. The numbers go on from those above.

9. **Adding one person to `avoid` can drop another.** Cora patches Ruth's `avoid` to `[Bo]`, and a second coordinator patches it to `[Cy]`. Both get 200, and Bo's next request invites Ann to bring him to Ruth. A patch replaces the whole list, which README.md doesn't say, and `If-Match` is ignored.
10. **A coordinator can close a warning about themselves.** Ann is a coordinator and the host. Bo, her newcomer, sends the concern "Ann was rough". She reads it with his name, and closes it, so it leaves the other coordinators' open list. It's still under `?closed=true`.
11. **A door that's never answered can keep another member waiting.** Ann makes one visit a day, and knows Ruth and Sam, who both want one a week. Ruth never answers, and so stays the most overdue. Ann was sent to her on 28 days out of 28, and never to Sam. Each knock opened a follow-up, but only about Ruth.
12. **Days on which a member wants no visit count as days late.** Ruth has `every_days` 1 with only Monday as a good day, and Sam wants a visit every 7 days. Ann makes one visit each Monday. In 16 weeks Ruth got 14 and Sam got 2, the first after 49 days.
13. **A friend who ignores invitations keeps getting them, which shuts out one who would go.** Ruth knows Ann and then Bo, who will be away in two weeks. Ann answers nothing. Each day Cy asks with `{}`, and then Bo does. Ann was invited again after each lapse, Bo got 409 on all 14 days, and Ruth had no visit. The coordinator did get three `unreported` follow-ups.
14. **A `visited` that was sent by mistake can't be undone.** Ann follows it with `no_answer`, which is passed on. Ruth's due date has still moved by her whole gap, and no route lets a coordinator move it back.
15. **One volunteer can fill the store with warnings,** since NOTES.md sets no limit on them. With `STET_MEMORY=256M`, about 19,600 of the longest did it in 10 s. Another volunteer's warning and request then got 507, as did a change to `avoid`. Setting the sender to `waiting` still worked. Small writes were taken again within 30 s, but nothing removes a follow-up, so the store stays nearly full.
16. **An early knock fills the day that it was booked for.** Ann allows one visit a day, books tomorrow, and reports `no_answer` today. Tomorrow she is `not_free`, though she has no visit to make.
17. **A 21st login ends the least recently used of that person's tokens.** README.md says only that a token lasts 30 days.

Earlier tickets ask for the behavior in 14 and 16.

### What was tried
- On the built server:
  - Misspelled, repeated and null fields, which are refused and not dropped. Ids of up to 60,000 characters, spans in the years 1 and 9999, and names that differ only in case or in how an accent is written.
  - One idempotency key on other routes, and on joining and logging in. A demoted coordinator's retry after an upgrade.
  - Starting with no coordinator, with a stranger's name as `COORDINATOR_NAME` (which gives them nothing), and with a bad `TIME_ZONE`. The log had no address, notes for visitors or password.
  - Data from 2a354a0, 903d22c and 8d14b8e, each compared with the same steps on the present build. Going back to 903d22c once availability has been set is refused, and loses nothing.
  - Full memory, and a journal that couldn't grow. After the latter and a restart, the 381 warnings that were accepted were all there in order, and none of the 119 that got 507.
  - 300 tied members, closing follow-ups while paging through them, and 24,000 withdrawals, after which asking and the histories took 2 ms or less.
- In scenes, which aren't committed: 11 to 13, 2,000 visits that lapse while the server is down, midnight in Chicago after the clocks change, and a key on each side of its day's end, across a restart.
