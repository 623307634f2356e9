# Reviews

## 2027-01-08, of c78ed43

**No bug was found.** All of this was tried on the built program, in Australia/Sydney unless it says otherwise.

- 3,000 drawn requests in turn, and then 4,000 from 16 callers on two copies, one of which was killed and restarted four times. They mixed timesheets, moves, corrections, amendments and claims. Shares and forecasts matched a separate minute-by-minute model, and no live line was doubled or too high. In the first run, each move was whole or absent, and each approval matched its preview.
- Moves across both clock changes, onto skipped and repeated times, to the first and last dates, two at once onto the same day, and after a new TIME_ZONE. An upgrade from 0fa3421 kept a claim and its outing's corrections, and one that was pending could be approved.
- Every route as a stranger and as an unrelated worker. Repeated and borrowed idempotency keys, odd text, times, hours and ids, and 100 writes at once to one outing.
- Size. Amending an agreement took 0.4 s with 780 daily outings of 40 people, and 11 to 14 s with five years of the largest outings. Claiming an outing of 40 took over a second once some 800 earlier ones were live on the same agreement lines. Adding one more 100-line agreement for a person who had ten took 10 s.

Reply times weren't measured for what they tell a worker.

### For the owner to decide

NOTES.md or README.md allows each of these, so none is counted as a bug. They were all seen, and the worst is first.

1. **The funder can be billed twice for the same date and hours, after a move.** Ann's 90 minutes on 2026-12-07, 09:00 to 12:00, are claimed and paid. The outing moves to the 8th, with 200. The same people and times are entered on a new outing on the 7th, and claimed, with 201. Ann now has two live lines of 90 minutes with the `service_date` 2026-12-07, and neither reply warned of it. Before the move, the second timesheet would have been an `overlap`. Should a live line stop a move? That's the open question in NOTES.md.
2. **Paid time can be claimed again before it's repaid.** The same outing's paid lines are withdrawn, and so are `repayment_due`. Its records are removed, and entered on a new outing with the same date and times. Claiming that gives 201, while the first payment hasn't gone back. Should that wait for the repayment, as a resubmission does?
3. **Nothing flags a line that has become too low.** Bo's line is paid at 60 minutes, and his attendance is then put right, so that his share is 90. The line still shows 0 `unfunded_minutes`. Claiming gives `nothing_to_claim`, and resubmitting `still_live`. The other 30 can only be claimed by repaying the 60 first. Should such lines be listed, or topped up?
4. **One person too many makes a whole group free.** Three people whose lines are only for groups of 2 share a worker for 180 minutes, and nobody is charged. The only sign is `group_too_large` in the outing's slices. Should the provider be warned?

These two were seen as well, and the owner has already accepted them:
- A worker who wasn't there added a one-minute shift to an unclaimed outing, removed Bo's attendance, and removed the shift. The timesheet shows no trace of it. From an outing of their own, a worker can also tell by `overlap` when a participant was recorded elsewhere.
- With a line for groups of 1 to 4, someone whose three companions left after the first of four hours was charged 195 minutes.

## 2027-01-08, a second review, of 4efb46d

**No bug was found.** The code is the same as in the review above, so this one looked elsewhere, again on the built program.

- A whole provider: 600 participants, 150 workers and 13,350 outings, recorded, claimed and paid by 2 to 150 callers at once. The only refusal was `nothing_to_claim`, once hours ran out. The running-out list took under 0.5 s. The slowest claim took 0.5 s with 4 callers, and 13 s with 150.
- A failing database. Its connections were cut over 500 times while 150 outings were claimed, paid, moved, corrected, repaid and resubmitted. Each 503 was retried with its idempotency key, and nothing was lost or doubled. A dump restored into an empty database gave the same replies, and still refused an overcharge and stale shares.
- 800 drawn moves in ten other time zones, with clock changes at midnight, one of half an hour, and Samoa's missing day. They matched Python's zoneinfo. So did the running-out list, for agreements that end yesterday, today and tomorrow. Havana was tried in 2024, since the two disagree about its clocks from November 2026, apparently because the program's zone data is newer (2026f against 2025b).
- Every paged list at three page sizes, odd filters and cursors, a full page of the largest corrections, fields that a route doesn't take, and a repeated request with a revoked token.
- Reply times. A worker's refusals and proposals took as long with a live line of 1 minute as with one of 37 or 90. They do show agreements, as 3 below says.

### For the owner to decide

NOTES.md or README.md allows each of these, so none is counted as a bug. They were all seen, and the worst is first.

1. **A payment that arrives after a correction can't be entered, so the provider can be paid twice with no record of it.** Ann and Bo share a worker from 09:00 to 12:00, and are claimed at 90 minutes each. Before the funder answers, a correction adds Cy, which withdraws Ann's line and claims 60. If the funder now pays the 90, both `pay` and `repay` on that line give 409 `wrong_status`. The 60 can be paid, with 200, and nothing is `repayment_due`. Should a withdrawn line be able to take a late payment, and then await repayment?
2. **A morning that's entered on the previous day's outing is claimed under the wrong date.** Ann's agreement ends on 2026-12-31. On an outing of that date, a worker enters times only from 09:00 to 12:00 on 2027-01-01, and gets 201. She's claimed for 90 minutes on the ended agreement, with the `service_date` 2026-12-31. Moving the outing to 2027-01-01 doesn't put it right, since the times then go to the 2nd. Should an outing's first record have to start on its own date?
3. **A worker can tell who has an agreement, and not only among those who were there.** On an unclaimed outing, a worker added and removed each of 40 participants 15 times. That took about 6.2 ms for those funded for that activity and date, and 4.7 ms for the rest, which sorted all 40 correctly. This was on one machine, and a network would blur it. Is README.md's warning about "someone there" enough?
4. **Undoing a correction leaves someone unclaimed.** Three people are claimed at 60 minutes each. One correction removes Cy by mistake, and another puts Cy back. The other two return to 60, but Cy's outcome is `none`, claiming gives `nothing_to_claim`, and `?status=rejected&latest=true` is empty. It takes `?status=withdrawn&latest=true` to find the line, which can then be resubmitted. Should a line that an approval withdrew come back by itself?
5. **An approval can do much more than its preview showed.** Adding a third person previews as three outcomes of `none`. The outing is then claimed and paid. Approving gives 200, makes both paid lines `repayment_due` and makes a new claim, and a line can't go back to `paid`. Should an approval be refused if its effects have changed?

These smaller things were seen as well:
- A route that takes no body ignores one. So `pay` with `{"minutes":30}` marks all 90 as paid, and claiming with a `participant_id` claims for everyone. Routes that take a body refuse an unknown field.
- While a line is rejected, a later outing can take its hours. Resubmitting it then gives `nothing_to_claim`.
- `GET /healthz` gives 200 while the database can't be reached.
