# Shared Support Hours

This is an HTTP service for a disability support provider. It divides support workers' shifts among the people who share them, and claims each person's portion against their service agreement. It keeps its data in Postgres.

Workers enter their shifts, and who attended each outing. Coordinators enter agreements, whose *lines* each fund some hours of one activity in groups of certain sizes. A *group size* is the number of participants for each worker.

The service slices an outing wherever someone comes or goes, and shares each slice's worker minutes equally. A share goes to the person's agreement line for the planned size, or for the actual size if that's larger. If the group is smaller than that line permits, they pay only what they would in its smallest group, and the provider bears the rest. One worker divided by the smallest group of their line for the planned size is their *agreed share*.

A coordinator then makes a claim, passes it on to the funder, and enters the answers. Claims are in minutes, and have no prices. A *claim line* is one person's charge for one outing, and it's *live* while it's submitted or paid. The service also puts claims right when a timesheet is corrected, and shows which agreements will run out early. NOTES.md has the finer rules.

## Claiming for an outing

You need Stet, Postgres 14 or later, curl 7.82 or later, and jq. These commands build the service, and start it on an empty development database:

    stet build
    export ADMIN_TOKEN=$(openssl rand -hex 16) TIME_ZONE=Australia/Sydney
    DATA=$(mktemp -d) kit/bin/with-database tmp/main 2> tmp/service.log &
    curl -s --retry 30 --retry-delay 1 --retry-connrefused 127.0.0.1:8080/healthz

In the same shell, enter an outing where Wes works from 09:00 to 12:00. Ann stays throughout, and Bo leaves after an hour. Each has agreed to groups of 2 to 4.

    post() { curl -s -w '\n' "127.0.0.1:8080$1" -H "Authorization: Bearer $ADMIN_TOKEN" --json "$2"; }
    during() { echo '"starts_at":"2024-01-04T'$1':00+11:00","ends_at":"2024-01-04T'$2':00+11:00"'; }

    post /accounts '{"name":"Wes","role":"worker"}'
    post /activities '{"name":"Community access"}'
    post /participants '{"name":"Ann"}'
    post /participants '{"name":"Bo"}'
    for id in 1 2; do
      post /agreements '{"participant_id":'$id',"reference":"2024 plan",
        "starts_on":"2024-01-01","ends_on":"2024-12-31",
        "lines":[{"activity_id":1,"hours":40,"min_group":2,"max_group":4}]}'
    done
    post /outings '{"title":"Beach","activity_id":1,"date":"2024-01-04","planned_group":2}'
    post /outings/1/shifts '{"worker_id":2,'$(during 09:00 12:00)'}'
    post /outings/1/attendance '{"participant_id":1,'$(during 09:00 12:00)'}'
    post /outings/1/attendance '{"participant_id":2,'$(during 09:00 10:00)'}'

Then claim for it:

    post /outings/1/claims '' | jq -c '.lines[]'

The claim has a line for each of them:

    {"id":1,"claim_id":1,"outing_id":1,"participant_id":1,"version":1,"status":"submitted","unfunded_minutes":0,"minutes":90,"portions":[{"agreement_line_id":1,"minutes":90}]}
    {"id":2,"claim_id":1,"outing_id":1,"participant_id":2,"version":1,"status":"submitted","unfunded_minutes":0,"minutes":30,"portions":[{"agreement_line_id":2,"minutes":30}]}

Of the 180 minutes that Wes supplied, Bo is charged 30, for half of the first hour. Ann is charged 90, since she agreed to half a worker at most, and the provider bears the other 60.

If the funder rejects Ann's line, enter that, and resubmit it as a new version:

    post /claim-lines/1/reject '{"reason":"Unknown plan"}'
    post /claim-lines/1/resubmit ''

If Bo really stayed until 11:00, approving this correction replaces his line with one of 60 minutes:

    post /outings/1/corrections '{"reason":"Bo left later",
      "changes":[{"action":"change_attendance","id":2,'$(during 09:00 11:00)'}]}'
    post /corrections/1/approve ''

Stop the service with `kill $!`.

## Running it in production

Set DATABASE_URL and ADMIN_TOKEN, and run the program itself. HOST and PORT say where it listens, which is 127.0.0.1:8080 by default, and HOSTS lists the names that it answers to. TIME_ZONE is the provider's, and is UTC if it isn't set.

## Routes

Send `Authorization: Bearer TOKEN`. The admin may do all that a coordinator may, and a coordinator all that a worker may.

| Who | Route | Body, or what it does |
|-|-|-|
| Anyone | `GET /healthz` | Gives 200 while the program is serving, even if the database can't be reached |
| Admin | `POST /accounts` | `name`, and a `role` of `worker` or `coordinator` |
| Admin | `POST`, `DELETE /accounts/:id/token` | Replaces or revokes the account's token |
| Worker | `GET /participants`, `/activities`, `/outings?date=`, `/outings/:id` | |
| Worker | `POST /outings/:id/shifts` | `starts_at`, `ends_at`. A coordinator adds `worker_id` |
| Worker | `POST /outings/:id/attendance` | `participant_id`, `starts_at`, `ends_at` |
| Worker | `PUT`, `DELETE /shifts/:id` and `/attendance/:id` | `starts_at`, `ends_at` |
| Worker | `GET /outings/:id/timesheet` | Shifts and attendance |
| Worker | `POST /outings/:id/corrections` | `reason`, and 1 to 100 `changes` |
| Worker | `GET /corrections?status=&outing_id=`, `/corrections/:id` | Oldest first. The status is `pending`, `approved` or `declined` |
| Coordinator | `POST /participants`, `/activities` | `name` |
| Coordinator | `POST /agreements` | `participant_id`, `reference`, `starts_on`, `ends_on`, `lines` |
| Coordinator | `PUT /agreements/:id` | `reference`, `starts_on`, `ends_on` |
| Coordinator | `POST /agreements/:id/lines`, and `PUT`, `DELETE …/lines/:line_id` | `activity_id`, `hours`, `min_group`, `max_group` |
| Coordinator | `GET /accounts`, `/agreements?participant_id=`, `/agreements/:id` | |
| Coordinator | `GET /agreements/running-out` | Every line that will run out early, soonest first |
| Coordinator | `GET /agreements/:id/forecast` | Each line's use, and `runs_out_on` if it won't last or has run out |
| Coordinator | `POST /outings`, `PUT /outings/:id` | `title`, `activity_id`, `planned_group`, `date`. A `PUT` may leave out the date, and another one moves the outing with its timesheet |
| Coordinator | `GET /outings/:id/shares` | Totals, and each slice's shares with their `basis`: `equal_share`, `capped`, `no_worker`, `no_agreement` or `group_too_large` |
| Coordinator | `POST /outings/:id/claims` | Claims for everyone who has no line for the outing yet |
| Coordinator | `GET /claims/:id`, `/claim-lines/:id` | |
| Coordinator | `GET /claim-lines?outing_id=&participant_id=&status=&latest=` | `?status=rejected&latest=true` lists those awaiting correction |
| Coordinator | `POST /claim-lines/:id/pay`, `…/reject`, `…/withdraw` | The last two take a `reason`. A paid line that's withdrawn becomes `repayment_due`, and so does a withdrawn line that's paid |
| Coordinator | `POST /claim-lines/:id/repay` | Makes a `repayment_due` line `repaid`. Send it once the money has gone back |
| Coordinator | `POST /claim-lines/:id/resubmit` | Claims a new version, from the corrected records |
| Coordinator | `GET /corrections/:id/preview` | The `effects` that approval would have now, or its refusal |
| Coordinator | `POST /corrections/:id/approve` | Makes all of the changes, and puts the claims right. Gives `effects`, and a `claim_id` if there are new lines |
| Coordinator | `POST /corrections/:id/decline` | `reason`, which is shown as `decline_reason` |

A change has an `action` of `add_shift`, `change_shift`, `remove_shift`, `add_attendance`, `change_attendance` or `remove_attendance`. It has the fields that its own route takes, and the record's `id` unless it adds one. That record's times are then kept in `was`. An effect has a `participant_id`, `minutes_before`, `minutes_after`, and an `outcome` of `replaced`, `withdrawn`, `repayment_due`, `claimed` or `none`.

A list has `items`, and a `next` to pass as `?after=` if there are more. A refusal has an `error`, and often a `code` or a `field`. A field that a write doesn't take gets 400 `unknown_name`. A write that takes no body accepts none or `{}`, and gives 400 for anything else. A write that's repeated with the same `Idempotency-Key` header is done once, apart from replacing a token.

## Limits

- **A line for groups of 1 to 4 agrees to a whole worker.** On a four-hour outing planned for four, someone whose companions leave after an hour then pays 195 minutes, and not 60. So enter separate lines for groups of 1 and for groups of 2 to 4. They then pay 105.
- **Any worker is trusted with any unclaimed outing,** which is one with no live claim line. Workers aren't rostered, since relief workers step in at short notice. By submitting a shift for an outing they can see, change or remove its attendance, and they can then remove the shift.
- **A worker may learn that an outing has a live line,** since their changes to its timesheet are then refused with `outing_claimed`, and they have to propose a correction.
- **Reply times can show a worker who is funded.** A change that alters a share takes a few milliseconds longer. By adding and removing attendance on an unclaimed outing, a worker can tell whether any participant at all is funded for its activity and date, even one who wasn't there.
- **An outing can't move while it has a live line.** Withdraw its lines, move it, and resubmit them, which gives them the new `service_date`. Any that were paid have to be repaid before they're resubmitted. Pending corrections become `stale`, and have to be proposed again.
- **Repaying a line doesn't claim it again.** While a late payment awaits repayment, an approval withdraws that person's submitted line instead of replacing it. Resubmit it afterwards. `GET /claim-lines?status=withdrawn&latest=true` lists such lines.
- **Repayment is tracked for each outing alone.** Time that's moved to another outing can be claimed there, while the first line still awaits repayment.

An outing has up to 100 shifts and 200 attendance records, and an agreement has up to 100 lines of up to a million hours each. Any number of corrections may be pending. A group size is 1 to 200. Names have up to 200 characters, and reasons up to 2,000. Dates are in the years 2000 to 2999.

### Putting a `wrong_date` outing right

Times may run into the morning after an outing's date, and can be entered in any order. But if none of its shifts or attendance starts on its own date, then a claim, a resubmission, an approval or a preview that would make a line gets 409 `wrong_date`, and changes nothing.

If the outing really began the evening before, add or correct that record. Otherwise, moving it isn't enough, since its times move too:
1. Withdraw any live lines.
2. Note its times, and remove its attendance and shifts.
3. Give it the right `date` with `PUT /outings/:id`, and enter the records again.
4. Resubmit any lines that it had, once those that were paid are repaid, and claim it for everyone else.

The check doesn't catch everything. One record that starts on the date is enough, even at 23:59, whoever it belongs to. Lines that already exist stay as they are if the last such record goes, and shares and forecasts still count the time under the outing's date. If the date and the times are wrong by the same number of days, nothing shows it, and moving the outing puts that right.

## What's checked

**These calculations are proved,** for any records that they're given. The proofs about shares assume at most 200 people, and agreement lines that don't overlap.
- An outing's charges add up to no more than the minutes that its workers supplied. Slicing it neither makes up time nor loses any.
- Whoever else comes or goes, nobody pays more than their agreed share of the time that they attended, or is charged on another person's line.
- While one of a person's lines permits both the planned size and the actual, unrounded size, their share of a slice is exactly an equal one. The charges add up to at least the minutes supplied while that's so for everyone, apart from under a minute of rounding each.
- The minutes between two recorded times are those that really passed, even if the clocks changed. A time that's moved to another day keeps its clock time, unless the clocks skip or repeat it.
- A new line includes the person's whole share, or else all the funded minutes that are left. The database checks that it has nothing more.
- A line can't be resubmitted while any version of it is live or awaits repayment. A version that has stopped being live never becomes live again, and a paid one can only go on to await repayment and be repaid.
- The outcome that's chosen for someone whose share a correction changes leaves no live line above the new share. It withdraws their paid line just when that's too high, and makes no new line while their latest is paid or any version awaits repayment.
- Given an agreement line's use, a forecast finds the first day that its hours won't cover at that pace, or the date of the outing that took them over.

**The database enforces these rules,** whichever route or program writes to it.
- A claim line has at most one live version, nobody is in two places at once, and a person's agreement lines don't overlap.
- Live lines exceed neither an outing's shifts, nor an agreement line's hours, nor the person's stored share.
- A payment isn't forgotten until it's repaid, and no version is made or revived while another awaits repayment.
- An outing's date doesn't change while it has a live line, and a correction isn't altered once it's decided.
- A change that can alter shares has to mark them as recalculated. The database takes the program's word for what they come to.

**Everything else is only tested.** That includes all of the SQL, and that each route loads the right records and saves the answer.
- Each person's total, and which of their lines it goes to, is compared with an exact minute-by-minute model. Forecasts and their dates are compared with a model that goes a day at a time.
- Drawn series of requests and corrections are compared with a model. They test that an approval finds the right people, carries out their outcomes and matches its preview, and that `wrong_date` is given when it should be.
- Moved outings are compared with the same ones entered on the new date, including days when the clocks change.
- Claims, payments, approvals and moves are raced with other requests. Approvals and moves also meet simulated faults.
- Every route is tried for who may use it, what its replies tell a worker, and whether a write ignores a stray field.

`stet prove --thorough` and `stet test --thorough --scripts` run all of that. The scripts in slow/ are run by hand, and try the largest outing and five years of outings.

## Upgrading

The service runs any new migrations when it starts. Stop any build from before the migration `add_withdrawn_by_approval` first, since it fails on some requests against the new tables, and doesn't record who withdrew a line. Then look at the data from before each of these migrations:
- Before `mark_stale_on_truncate`, a share could be a minute too low if a group, or a line's smallest group, was over 22. Saving the outing again with `PUT /outings/:id` corrects it.
- Before `track_repayments`, a paid line that was withdrawn became `withdrawn`. It stays so until you enter that payment again.
- Before `date_stays_while_live`, an outing could move and leave live lines under its old date. Withdraw and resubmit any whose claim's `service_date` isn't the outing's `date`.
- Before `add_withdrawn_by_approval`, nothing recorded who withdrew a line. No approval brings such a line back, so resubmit it yourself.
