# Reviews

## 2027-01-08, of c78ed43

**No bug was found.** All of this was tried on the built program, in Australia/Sydney unless it says otherwise.

- 3,000 drawn requests in turn, and then 4,000 from 16 callers on two copies, one of which was killed and restarted four times. They mixed timesheets, moves, corrections, amendments and claims. Shares and forecasts matched a separate minute-by-minute model, and no live line was doubled or too high. In the first run, each move was whole or absent, and each approval matched its preview.
- Moves across both clock changes, onto skipped and repeated times, to the first and last dates, two at once onto the same day, and after a new TIME_ZONE. An upgrade from 0fa3421 kept a claim and its outing's corrections, and one that was pending could be approved.
- Every route as a stranger and as an unrelated worker. Repeated and borrowed idempotency keys, odd text, times, hours and ids, and 100 writes at once to one outing.
- Size. Amending an agreement took 0.4 s with 780 daily outings of 40 people, and 11 to 14 s with five years of the largest outings. Claiming an outing of 40 took over a second once some 800 earlier ones were live on the same agreement lines. Adding one more 100-line agreement for a person who had ten took 10 s.

Reply times weren't measured for what they tell a worker.

### For the owner to decide

NOTES.md or README.md allows each of these, so none is counted as a bug. They were all seen, and the worst is first.

1. **The funder can be billed twice for the same date and hours, after a move.** Ann's 90 minutes on 2026-12-07, 09:00 to 12:00, are claimed and paid. The outing moves to the 8th, with 200. The same people and times are entered on a new outing on the 7th, and claimed, with 201. Ann now has two live lines of 90 minutes with the `service_date` 2026-12-07, and neither reply warned of it. Before the move, the second timesheet would have been an `overlap`. Should a live line stop a move? That's the open question in NOTES.md.
2. **Paid time can be claimed again before it's repaid.** The same outing's paid lines are withdrawn, and so are `repayment_due`. Its records are removed, and entered on a new outing with the same date and times. Claiming that gives 201, while the first payment hasn't gone back. Should that wait for the repayment, as a resubmission does?
3. **Nothing flags a line that has become too low.** Bo's line is paid at 60 minutes, and his attendance is then put right, so that his share is 90. The line still shows 0 `unfunded_minutes`. Claiming gives `nothing_to_claim`, and resubmitting `still_live`. The other 30 can only be claimed by repaying the 60 first. Should such lines be listed, or topped up?
4. **One person too many makes a whole group free.** Three people whose lines are only for groups of 2 share a worker for 180 minutes, and nobody is charged. The only sign is `group_too_large` in the outing's slices. Should the provider be warned?

These two were seen as well, and the owner has already accepted them:
- A worker who wasn't there added a one-minute shift to an unclaimed outing, removed Bo's attendance, and removed the shift. The timesheet shows no trace of it. From an outing of their own, a worker can also tell by `overlap` when a participant was recorded elsewhere.
- With a line for groups of 1 to 4, someone whose three companions left after the first of four hours was charged 195 minutes.
