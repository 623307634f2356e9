# Notes

## Rules that must always hold
1. The minutes charged to participants never exceed the minutes that workers supplied.
2. Nobody pays more than their agreed share because someone else left early.
3. A rejected claim line can be resubmitted, but only one version is ever live.
4. Nobody is counted in two places at once, as a worker or as a participant.
5. No more is claimed against an agreement line than the hours that it funds.
6. No change, whether it's direct or an approved correction, leaves a live line charging more than the records support.
7. Workers never see agreements or claims, and never change each other's shifts. Replies to a worker never depend on a claim's minutes, or on whose it is.
8. A line that was paid is never claimed again until it's been repaid. No resubmission or approval makes a version while another is paid or awaits repayment.
9. An agreement line whose use exceeds its hours is given the date on which they really ran out.
10. A correction takes effect whole and once, or not at all, however requests race. If nothing else changes meanwhile, its approval does exactly what its preview showed.
11. An outing moves with its whole timesheet, or nothing changes. It then has the shares that it would have had if it had been entered on that date, with those clock times.
12. An outing's date never changes while it has a live line.
13. No line is made for an outing unless one of its shifts or attendance records starts on its date.

## Other rules
Shares
- It doesn't matter why a group is small. A late arrival, an absence or an extra worker is treated as an early departure is, so time that is meant to be one to one needs an outing of its own.
- A group size that isn't whole is rounded up to find a line, so five people with two workers match a line for groups of three.
- If no line permits the size, the person's next line for larger groups is used. If they have none, the time isn't charged.
- A share is rounded down to whole minutes once for each outing and agreement line. Funded hours have two decimal places, and are rounded down to whole minutes too.
- A share doesn't move to another line when its own runs out.

Outings and timesheets
- The outing's date decides which agreements apply, even if it runs past midnight.
- Changing an outing's planned group size can change everyone's agreed share of it.
- Times are whole minutes that have already passed, within 36 hours after the outing's day starts.
- A worker sees and changes only their own shifts, and the attendance of outings where they have one, so they submit their shift first. A refusal for an overlap then tells them that the participant was recorded somewhere at that time.
- A worker may still read a claimed outing's timesheet. Their change to it gets a 400, 403 or 404 if one applies, and otherwise always the same 409, `outing_claimed`.
- A move and the check for `wrong_date` both read times in today's TIME_ZONE, even if the outing was entered under another.

Moving an outing
- Its shifts and attendance move by as many calendar days, and keep their ids, people and clock times.
- A move gets 400 `bad_times` if a moved time breaks a rule for times, including that it has passed, or if the clocks skip or repeat it. A time may move out of a repeated hour.
- Failing that, it gets 409 `overlap` if someone would be in two places at once, and then `would_overcharge`, with the first live line's id, if any line is live.

Agreements
- Funded hours are a worker's hours, so three hours in a group of three use one funded hour.
- An agreement includes its first and last dates. Two of a person's lines can't fund the same activity, day and group size.
- A new or amended agreement applies to past outings in its period. A line that has ever been claimed against can't be removed.

Claims
- A claim's `service_date` is the date that its outing had when the claim was made, and never changes.
- Only a submitted line can become `paid` or `rejected`, and only a submitted or rejected one `withdrawn`.
- A line that isn't live, even one that awaits repayment, uses no funded hours, and doesn't stop its outing from being changed or moved.
- A late payment leaves any later version as it is, and that can still be paid, rejected or withdrawn.
- Only a line's latest version can be resubmitted, once it's rejected, withdrawn or repaid. The refusal is `replaced`, then `still_live`, then `repayment_due` if any version awaits repayment, then `nothing_to_claim`, and then `wrong_date`, which is a claim's last refusal too.
- When hours run short, the first claim to be made gets them. A line shows what was left out as `unfunded_minutes`, and someone with nothing funded gets no line.
- Any direct change that would make a live line too high, including a late shift or attendance, is refused until that line is rejected or withdrawn. The refusal gives the line's id. A direct change that raises a share leaves the line as it is.

Corrections
- Anyone may propose one on any outing, and that alters nothing else. Each change gets the 400, 403 or 404 that its own route would give, but never a 409. A worker with no shift there may add attendance if the correction also adds their shift.
- Another outing's record gets 404, and naming a record twice gets 400. A shift that a worker adds is shown with their `worker_id`.
- Workers see only their own corrections, and never `effects` or `claim_id`. A coordinator may approve their own.
- Only a pending correction can be previewed, approved or declined, and one that's refused stays pending.
- Only the resulting timesheet is judged. The refusal is `stale` if a named record is gone or no longer matches `was`, or if the outing isn't on the day that it was proposed for, then `overlap`, `outing_full` and `wrong_date`.
- Approval goes by the records and claims as they are then, even if they've changed since a preview. It doesn't ask again whether the proposer may make the changes.
- `effects` has everyone whose share on any agreement line changes, even if their total doesn't. Nobody else's line is touched.
- Their submitted line is withdrawn, and is `replaced` by what a resubmission would claim, or just `withdrawn` if that's nothing or rule 8 forbids it. If the portions would be the same, the line stays as it is, with its old `unfunded_minutes`.
- Their paid line becomes `repayment_due` if any of its portions is above the new share on that agreement line. Otherwise it stays paid, even if the share rose.
- If they've never had a line there, their funded minutes are `claimed`, provided that the outing had a live line just before.
- If their latest line is `withdrawn`, and an approval withdrew it, what a resubmission would claim is `claimed`, even if the outing has no live line. Any other line that isn't live is left for the coordinator. A line doesn't show who withdrew it.
- Withdrawn lines take the correction's reason, and all new lines go in one claim.

Forecasts
- The pace is the greater of two daily averages, with nothing rounded: from the agreement's first day through today, and over the 28 days that end today. Outings count by their date. An agreement younger than 28 days has only the first, so it's rough in the first few weeks.
- Where the minutes used exceed those funded, `runs_out_on` is the earliest outing date through which they did, even if the agreement has ended.
- Otherwise `runs_out_on` is the first day after today on which the minutes used, plus that pace for each day after today, would exceed the funded minutes. It's absent if that's after the agreement's last day.
- Every chargeable minute counts as used, even if it's unclaimed, rejected, withdrawn or beyond the funded hours. Agreements that have ended aren't listed as running out.
