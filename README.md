# Shared Support Hours

An HTTP service, on Postgres, that divides support workers' shifts among the people who share them, and claims each portion against that person's service agreement.

It slices an outing wherever someone comes or goes, and shares each slice's worker minutes equally. A *group size* is the number of participants for each worker. A share goes to the person's agreement line for the planned size, or for the actual size if that's larger. If the group is smaller than the line permits, they pay only what they would in its smallest group. NOTES.md has the finer rules.

## What to know before you rely on it

- **A line for groups of 1 to 4 agrees to a whole worker,** since the agreed share comes from a line's smallest group. On a four-hour outing planned for four, someone whose companions leave after an hour then pays 195 minutes, and not 60. So enter separate lines for groups of 1 and for groups of 2 to 4. They then pay 105.
- **Any worker is trusted with any unclaimed outing,** which is one with no live claim line. By submitting a shift for it they can see, change or remove its attendance, and they can then remove the shift.
- **An outing can't move while it has a live line.** Withdraw its lines, move it, and resubmit them, which gives them the new `service_date`. Any that were paid have to be repaid before they're resubmitted. Pending corrections become `stale`, and have to be proposed again.
- **Repaying a line doesn't claim it again.** While a late payment awaits repayment, an approval withdraws that person's submitted line instead of replacing it. Resubmit it afterwards. `GET /claim-lines?status=withdrawn&latest=true` lists such lines.
- **A worker may learn that an outing has a live claim line,** since their changes to its timesheet are then refused with `outing_claimed`, and they have to propose a correction. Reply times aren't hidden. A change that alters a share takes a few milliseconds longer, which can show that someone there has an agreement.

## An outing that's entered under the day before

Times may run into the morning after an outing's date, and can be entered in any order. But no line is made unless one of the outing's shifts or attendance records starts on its own date, in TIME_ZONE. A claim, a resubmission, or an approval or its preview, that would otherwise make one gets 409 `wrong_date`, and changes nothing. An approval is judged by the timesheet that it would leave.

That doesn't catch everything:
- One record that starts on the date is enough, even at 23:59, whoever it belongs to. All of the next morning is then claimed under the outing's date and agreements, as it is for a night out.
- Lines that already exist stay as they are, even if a later change takes the last record off the date.
- Shares and forecasts still count the time under the outing's date.
- If the date and the times are wrong by the same number of days, nothing shows it. Moving the outing puts that right.

Moving doesn't put a `wrong_date` outing right by itself, since its times move too. If it really began the evening before, add or correct that record. Otherwise:
1. Withdraw any live lines.
2. Note its times, and remove its attendance and shifts.
3. Give it the right `date` with `PUT /outings/:id`, and enter the records again.
4. Resubmit any lines that it had, once those that were paid are repaid, and claim it for everyone else.

## Running it

Build it with `stet build`, which writes tmp/main. Postgres 14 or later has to be installed.

    export ADMIN_TOKEN=$(openssl rand -hex 16) TIME_ZONE=Australia/Sydney
    kit/bin/with-database tmp/main &

That serves http://127.0.0.1:8080 on a development database. In production, set DATABASE_URL and run the program itself. HOST and PORT say where it listens, and HOSTS lists the names that it answers to. TIME_ZONE is the provider's, and is UTC if it isn't set.

Stop any build from before the migration `add_withdrawn_by_approval` when you upgrade. Such a build gives 500 where the database refuses a move or a new version, and the lines that its approvals withdraw count as withdrawn by hand. One from before `add_correction_day` can't make a claim, save a proposed correction, or start again. One from before `track_repayments` can't withdraw a paid line or read one that has a new status either, and one from before `mark_stale_shares` can't save a change that affects shares.

An outing that moved before the migration `date_stays_while_live` may still have live lines under its old date. Withdraw and resubmit any whose claim's `service_date` isn't the outing's `date`.

Builds from before the migration `mark_stale_on_truncate` could round a share a minute too low, where a group or a line's smallest group was over 22. Saving the outing again with `PUT /outings/:id` corrects its shares.

On an empty database, this claims for an outing where Bo leaves after an hour:

    post() { curl -s -w '\n' "127.0.0.1:8080$1" -H "Authorization: Bearer $ADMIN_TOKEN" --json "$2"; }
    during() { echo '"starts_at":"2027-01-04T'$1':00+11:00","ends_at":"2027-01-04T'$2':00+11:00"'; }

    post /accounts '{"name":"Wes","role":"worker"}'
    post /activities '{"name":"Community access"}'
    post /participants '{"name":"Ann"}'
    post /participants '{"name":"Bo"}'
    for id in 1 2; do
      post /agreements '{"participant_id":'$id',"reference":"2027 plan",
        "starts_on":"2027-01-01","ends_on":"2027-12-31",
        "lines":[{"activity_id":1,"hours":40,"min_group":2,"max_group":4}]}'
    done
    post /outings '{"title":"Beach","activity_id":1,"date":"2027-01-04","planned_group":2}'
    post /outings/1/shifts '{"worker_id":2,'$(during 09:00 12:00)'}'
    post /outings/1/attendance '{"participant_id":1,'$(during 09:00 12:00)'}'
    post /outings/1/attendance '{"participant_id":2,'$(during 09:00 10:00)'}'
    post /outings/1/claims ''
    post /claim-lines/1/reject '{"reason":"Unknown plan"}'
    post /claim-lines/1/resubmit ''

Of the 180 minutes supplied, Bo is charged 30 and Ann 90, since she agreed to half a worker at most. If Bo really stayed until 11:00, this replaces his line with one of 60:

    post /outings/1/corrections '{"reason":"Bo left later",
      "changes":[{"action":"change_attendance","id":2,'$(during 09:00 11:00)'}]}'
    post /corrections/1/approve ''

## Routes

Send `Authorization: Bearer TOKEN`. The admin may do all that a coordinator may, and a coordinator all that a worker may.

| Who | Route | Body, or what it does |
|-|-|-|
| Anyone | `GET /healthz` | |
| Admin | `POST /accounts` | `name`, and a `role` of `worker` or `coordinator` |
| Admin | `POST`, `DELETE /accounts/:id/token` | Replaces or revokes the account's token |
| Worker | `GET /participants`, `/activities`, `/outings?date=`, `/outings/:id` | |
| Worker | `POST /outings/:id/shifts` | `starts_at`, `ends_at`. A coordinator adds `worker_id` |
| Worker | `POST /outings/:id/attendance` | `participant_id`, `starts_at`, `ends_at` |
| Worker | `PUT`, `DELETE /shifts/:id` and `/attendance/:id` | `starts_at`, `ends_at` |
| Worker | `GET /outings/:id/timesheet` | Shifts and attendance |
| Worker | `POST /outings/:id/corrections` | `reason`, and 1 to 100 `changes` |
| Worker | `GET /corrections?status=&outing_id=`, `/corrections/:id` | Oldest first. The status is `pending`, `approved` or `declined` |
| Coordinator | `POST /participants`, `/activities` | `name` |
| Coordinator | `POST /agreements` | `participant_id`, `reference`, `starts_on`, `ends_on`, `lines` |
| Coordinator | `PUT /agreements/:id` | `reference`, `starts_on`, `ends_on` |
| Coordinator | `POST /agreements/:id/lines`, and `PUT`, `DELETE …/lines/:line_id` | `activity_id`, `hours`, `min_group`, `max_group` |
| Coordinator | `GET /accounts`, `/agreements?participant_id=`, `/agreements/:id` | |
| Coordinator | `GET /agreements/running-out` | Every line that will run out early, soonest first |
| Coordinator | `GET /agreements/:id/forecast` | Each line's use, and `runs_out_on` if it won't last or has run out |
| Coordinator | `POST /outings`, `PUT /outings/:id` | `title`, `activity_id`, `planned_group`, `date`. A `PUT` may leave out the date, and another one moves the outing with its timesheet |
| Coordinator | `GET /outings/:id/shares` | Totals, and each slice's shares with their `basis`: `equal_share`, `capped`, `no_worker`, `no_agreement` or `group_too_large` |
| Coordinator | `POST /outings/:id/claims` | Claims for everyone who has no line for the outing yet |
| Coordinator | `GET /claims/:id`, `/claim-lines/:id` | |
| Coordinator | `GET /claim-lines?outing_id=&participant_id=&status=&latest=` | `?status=rejected&latest=true` lists those awaiting correction |
| Coordinator | `POST /claim-lines/:id/pay`, `…/reject`, `…/withdraw` | The last two take a `reason`. A paid line that's withdrawn becomes `repayment_due`, and so does a withdrawn line that's paid |
| Coordinator | `POST /claim-lines/:id/repay` | Makes such a line `repaid`. No new version is made until every one that awaits repayment is repaid |
| Coordinator | `POST /claim-lines/:id/resubmit` | Claims a new version, from the corrected records |
| Coordinator | `GET /corrections/:id/preview` | The `effects` that approval would have now, or its refusal |
| Coordinator | `POST /corrections/:id/approve` | Makes all of the changes, and puts the claims right. Gives `effects`, and a `claim_id` if there are new lines |
| Coordinator | `POST /corrections/:id/decline` | `reason`, which is shown as `decline_reason` |

A change has an `action` of `add_shift`, `change_shift`, `remove_shift`, `add_attendance`, `change_attendance` or `remove_attendance`. It has the fields that its own route takes, and the record's `id` unless it adds one. That record's times are then kept in `was`. An effect has a `participant_id`, `minutes_before`, `minutes_after`, and an `outcome` of `replaced`, `withdrawn`, `repayment_due`, `claimed` or `none`.

A list has `items`, and a `next` to pass as `?after=` if there are more. A refusal has an `error`, and often a `code` or a `field`. A field that a write doesn't take gets 400 `unknown_name`. A write that takes no body accepts none or `{}`, and gives 400 for anything else. A write that's repeated with the same `Idempotency-Key` header is done once, apart from replacing a token.

## What's checked

**Proved.** The proofs cover the calculations, for any records that they're given. They don't cover SQL, or that a route passes in the right records and saves the answer.

Shares, for up to the 200 people that an outing holds, and for agreement lines that don't overlap:
- An outing's charges add up to no more than the minutes that its workers supplied.
- They add up to at least the minutes supplied while the group was as agreed, apart from under a minute of rounding for each charge. A group is *as agreed* for a person if one and the same line of theirs permits both the planned size and the actual size, unrounded. Here it has to be so for everyone present.
- Whoever else comes or goes, a person pays at most their agreed share of the time that they attended. That's one worker divided by the smallest group of their line for the planned size, or failing that of their next line for larger groups. If they have neither, they aren't charged.
- Charges only go to the person's own lines. Where a slice is charged, they pay exactly an equal share, or what they'd pay in that line's smallest group if that's less. While the group is as agreed for them, it's the equal share.
- Each slice has just the workers and participants who were there throughout it. The slices add up to exactly the minutes that workers supplied, and that each person attended.

Times:
- The minutes between two recorded times are those that really passed, even if the clocks changed.
- A time that's moved to another day keeps its clock time. It has no new time only if the clocks skip or repeat it on that day. The rest of moving an outing is only tested.

Claims. These rules are about one person's line for one outing, so they don't stop the same hours being claimed under another outing, once the first has been moved or its records removed:
- A new line takes the person's whole share, or else all the funded minutes that are left. That it takes nothing more is checked by the database.
- A line can't be resubmitted while any version of it is live or awaits repayment, and a version that has stopped being live never becomes live again. A paid line can only go on to await repayment, and from there to be repaid. A line that's withdrawn before the funder answers can still go on to await repayment.
- When a correction changes someone's share, the outcome that's chosen for them leaves no live line above the new share. Their paid line is withdrawn if it's too high, and only then. A new line is only chosen if they've had none, or to replace one that's submitted or that an approval withdrew, and never while a version awaits repayment. If an approval withdrew their latest line, and none awaits repayment, a new one is chosen whenever anything is funded. Finding those people and carrying out the outcomes is only tested.

Forecasts:
- Until a line's hours are exceeded, the forecast finds the first day of the agreement that they won't cover, if there is one. It goes at the average pace so far, or at that of the last 28 days if the agreement is that old and that pace is greater. Turning that day into a date is only tested.
- Once they're exceeded, it finds the date of the outing that took them over.

**Checked by the database** at every commit, whichever route or program writes:
- A claim line has at most one live version, nobody is in two places at once, and a person's agreement lines don't overlap.
- A paid line's status only goes on to `repayment_due` and then `repaid`, and no version of a line is made, or made live again, while another awaits repayment.
- An outing's date doesn't change while it has a live line.
- A correction is decided once, and isn't altered after that.
- Live claims exceed neither an outing's shifts, nor a line's hours, nor the person's stored share of the outing.
- If an outing's plan, shifts or attendance change, or the agreement lines that apply to it, its shares are marked as recalculated afterwards. The database takes the program's word for what they come to.

**Only tested:**
- That each person's total is just the sum of their shares, and on the right one of their lines. The proved limits leave room for a mistake there. Totals are compared with an exact minute-by-minute model, for crowds of up to 200, and for people who have different agreements, and leave and come back.
- That the right records are loaded and saved. After each of a drawn series of requests, stored shares and claims have to match ones worked out afresh, and a change has to be refused just when it would break a rule.
- That an approval finds the right people and lines, carries out their outcomes, and does what its preview showed. Drawn corrections are compared with a model, with other requests between proposal and approval. They're also mixed with late payments and moves, and undone, which has to leave everyone billed as before. Approvals also race with each other, payments and claims, and meet simulated faults.
- That an outing moves with its whole timesheet or not at all, and that claims keep their dates. Drawn outings, on days around the clock changes, are compared with the same ones entered on the new date. Moves also race with each other, attendance, approvals and claims, and meet simulated faults.
- That no line is made for an outing with no record on its date. That's part of the drawn series, and is tried on either side of midnight on days when the clocks change.
- That a forecast is given the right outings, including which are in the last 28 days, and turns its days into the right dates. Drawn histories are compared with a model that goes a day at a time.
- That no write ignores a field in its body. Every route that writes is sent stray ones.
- What a worker can learn of agreements and claims. While no line is live, their replies are the same with those and without. Once one is, each direct change to that outing's timesheet gets the same refusal, and their corrections read the same, whatever the line's minutes and whose it is.
- That a worker learns nothing of any timesheet until they have a shift there.
- Dates and time zones, including days when the clocks change, who may use each route, retries, and requests that race. slow/largest.py tries the largest outing, corrections and move, and slow/long_agreement.py amends five years of outings while others work.
