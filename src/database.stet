// The tables, and the rules that the database enforces whichever route writes to them.
import server/db
import server/db_rules
import server/idempotency_sql

pub type Migrations {}

// At startup the server runs any of these that it hasn't run before. To change a table, add a step
// at the end, and never edit one that has run.
pub Migrations is db.Schema {
  steps = [
    db.app_id("48f5fc3a10cc7c2e"),
    idempotency_sql.create_table,
    db.step(
      "create_account",
      """
        create table account (
          id bigserial primary key,
          name text not null,
          role text not null check (role in ('worker', 'coordinator', 'admin')),
          token_hash bytea unique);
        insert into account (name, role) values ('admin', 'admin')
        """,
    ),
    db.step(
      "create_participant",
      "create table participant (id bigserial primary key, name text not null)",
    ),
    db.step(
      "create_activity",
      "create table activity (id bigserial primary key, name text not null unique)",
    ),
    db.step(
      "create_agreement",
      """
        create table agreement (
          id bigserial primary key,
          participant_id bigint not null references participant,
          reference text not null,
          starts_on date not null,
          ends_on date not null check (starts_on <= ends_on));
        create index on agreement (participant_id);
        create table agreement_line (
          id bigserial primary key,
          agreement_id bigint not null references agreement,
          activity_id bigint not null references activity,
          hours numeric(9, 2) not null check (hours >= 0),
          funded_minutes bigint not null generated always as (floor(hours * 60)) stored,
          min_group bigint not null check (min_group >= 1),
          max_group bigint not null check (min_group <= max_group));
        create index on agreement_line (agreement_id)
        """,
    ),
    // So one line at most permits a planned size, and that line sets the agreed share.
    db_rules.always(
      "agreement_lines_are_apart",
      "participant",
      """
        not exists (
          select 1 from agreement a
          join agreement_line x on x.agreement_id = a.id
          join agreement b on b.participant_id = a.participant_id
          join agreement_line y on y.agreement_id = b.id
          where a.participant_id = participant.id
            and x.id < y.id and x.activity_id = y.activity_id
            and a.starts_on <= b.ends_on and b.starts_on <= a.ends_on
            and x.min_group <= y.max_group and y.min_group <= x.max_group)
        """,
      message: "Two of this person's lines would fund the same activity, day and group size.",
    ),
    db.step(
      "create_outing",
      """
        create table outing (
          id bigserial primary key,
          title text not null,
          activity_id bigint not null references activity,
          planned_group bigint not null check (planned_group >= 1),
          date date not null,
          day_starts_at timestamptz not null);
        create index on outing (date, id)
        """,
    ),
    // An id is compared as a range of one number, which saves installing the extension btree_gist.
    db.step(
      "create_timesheets",
      """
        create table shift (
          id bigserial primary key,
          outing_id bigint not null references outing,
          worker_id bigint not null references account,
          starts_at timestamptz not null,
          ends_at timestamptz not null check (starts_at < ends_at),
          constraint worker_in_one_place exclude using gist (
            int8range(worker_id, worker_id, '[]') with &&,
            tstzrange(starts_at, ends_at) with &&));
        create index on shift (outing_id);
        create table attendance (
          id bigserial primary key,
          outing_id bigint not null references outing,
          participant_id bigint not null references participant,
          starts_at timestamptz not null,
          ends_at timestamptz not null check (starts_at < ends_at),
          constraint participant_in_one_place exclude using gist (
            int8range(participant_id, participant_id, '[]') with &&,
            tstzrange(starts_at, ends_at) with &&));
        create index on attendance (outing_id);
        create index on attendance (participant_id)
        """,
    ),
    db.step(
      "create_share",
      """
        create table share (
          outing_id bigint not null references outing,
          agreement_line_id bigint not null references agreement_line,
          participant_id bigint not null references participant,
          minutes bigint not null check (minutes > 0),
          primary key (outing_id, agreement_line_id));
        create index on share (agreement_line_id)
        """,
    ),
    db.step(
      "create_claim",
      """
        create table claim (
          id bigserial primary key,
          outing_id bigint not null references outing,
          created_at timestamptz not null default now());
        create table claim_line (
          id bigserial primary key,
          claim_id bigint not null references claim,
          outing_id bigint not null references outing,
          participant_id bigint not null references participant,
          version bigint not null,
          status text not null check (status in ('submitted', 'paid', 'rejected', 'withdrawn')),
          is_live boolean not null generated always as (status in ('submitted', 'paid')) stored,
          unfunded_minutes bigint not null,
          unique (outing_id, participant_id, version));
        create unique index one_live_version on claim_line (outing_id, participant_id) where is_live;
        create index on claim_line (claim_id);
        create index on claim_line (participant_id, id);
        create index on claim_line (status, id);
        create table portion (
          claim_line_id bigint not null references claim_line,
          agreement_line_id bigint not null references agreement_line,
          minutes bigint not null check (minutes > 0),
          primary key (claim_line_id, agreement_line_id));
        create index on portion (agreement_line_id)
        """,
    ),
    db_rules.always(
      "claims_within_supply",
      "outing",
      """
        interval '1 minute' * (
          select coalesce(sum(portion.minutes), 0) from claim_line
          join portion on portion.claim_line_id = claim_line.id
          where claim_line.outing_id = outing.id and claim_line.is_live)
        <= (
          select coalesce(sum(ends_at - starts_at), interval '0') from shift
          where outing_id = outing.id)
        """,
    ),
    db_rules.always(
      "claims_within_funding",
      "agreement_line",
      """
        funded_minutes >= (
          select coalesce(sum(portion.minutes), 0) from portion
          join claim_line on claim_line.id = portion.claim_line_id
          where portion.agreement_line_id = agreement_line.id and claim_line.is_live)
        """,
      message: "More would be claimed against the agreement line than it funds.",
    ),
    db.step(
      "add_claim_line_reasons",
      "alter table claim_line add rejection_reason text, add withdrawal_reason text",
    ),
    db.step(
      "shares_go_with_their_line",
      """
        alter table share
          drop constraint share_agreement_line_id_fkey,
          add constraint share_agreement_line_id_fkey
            foreign key (agreement_line_id) references agreement_line on delete cascade
        """,
    ),
    // shares.recalculate refuses such a change first, and says why.
    db_rules.always(
      "claims_within_shares",
      "claim_line",
      """
        not is_live or not exists (
          select 1 from portion
          where portion.claim_line_id = claim_line.id and not exists (
            select 1 from share
            where share.outing_id = claim_line.outing_id
              and share.agreement_line_id = portion.agreement_line_id
              and share.participant_id = claim_line.participant_id
              and share.minutes >= portion.minutes))
        """,
    ),
    // A write to anything that shares.load_records reads marks the outings that it can affect, and
    // shares.recalculate clears the mark. An older build doesn't, so it couldn't save a timesheet.
    db.step(
      "mark_stale_shares",
      """
        alter table outing add shares_are_stale boolean not null default false;

        create function plan_changed() returns trigger language plpgsql as $$ begin
          new.shares_are_stale = true;
          return new;
        end $$;
        create trigger marks_stale
          before update of activity_id, planned_group, date, day_starts_at on outing
          for each row execute function plan_changed();

        create function timesheet_changed() returns trigger language plpgsql as $$ begin
          update outing set shares_are_stale = true where id in (old.outing_id, new.outing_id);
          return null;
        end $$;
        create trigger marks_stale after insert or update or delete on shift
          for each row execute function timesheet_changed();
        create trigger marks_stale after insert or update or delete on attendance
          for each row execute function timesheet_changed();

        create function mark_outings_under(changed agreement) returns void language sql as $$
          update outing set shares_are_stale = true where id in (
            select id from outing
            where not shares_are_stale and date between changed.starts_on and changed.ends_on
              and id in (
                select outing_id from attendance where participant_id = changed.participant_id)
            order by id for no key update)
        $$;

        create function agreement_changed() returns trigger language plpgsql as $$ begin
          perform mark_outings_under(old), mark_outings_under(new);
          return null;
        end $$;
        create trigger marks_stale after update of participant_id, starts_on, ends_on on agreement
          for each row execute function agreement_changed();

        create function agreement_line_changed() returns trigger language plpgsql as $$ begin
          perform mark_outings_under(agreement) from agreement
          where id in (old.agreement_id, new.agreement_id);
          return null;
        end $$;
        create trigger marks_stale
          after insert or delete or update of agreement_id, activity_id, min_group, max_group
          on agreement_line for each row execute function agreement_line_changed()
        """,
    ).block_rollback(),
    db_rules.always("shares_are_fresh", "outing", "not shares_are_stale"),
    // A truncate fires no row's trigger. db_rules refuses one of the tables that a rule reads, but
    // none reads attendance.
    db.step(
      "mark_stale_on_truncate",
      """
        create function attendance_emptied() returns trigger language plpgsql as $$ begin
          update outing set shares_are_stale = true where id in (select outing_id from share);
          return null;
        end $$;
        create trigger marks_stale_on_truncate after truncate on attendance
          execute function attendance_emptied()
        """,
    ).ignorable(),
    // An older build can't read the new statuses, and would forget that a line had been paid.
    db.step(
      "track_repayments",
      """
        alter table claim_line
          drop constraint claim_line_status_check,
          add constraint claim_line_status_check check (
            status in ('submitted', 'paid', 'rejected', 'withdrawn', 'repayment_due', 'repaid'));
        create unique index one_version_live_or_owed on claim_line (outing_id, participant_id)
          where is_live or status = 'repayment_due'
        """,
    ).block_rollback(),
    db_rules.on_update(
      "paid_until_repaid",
      "claim_line",
      """
        old.status not in ('paid', 'repayment_due') or new.status = old.status
          or (old.status = 'paid' and new.status = 'repayment_due')
          or (old.status = 'repayment_due' and new.status = 'repaid')
        """,
    ),
    db.step(
      "create_correction",
      """
        create table correction (
          id bigserial primary key,
          outing_id bigint not null references outing,
          status text not null check (status in ('pending', 'approved', 'declined')),
          reason text not null,
          changes jsonb not null,
          proposed_by bigint not null references account,
          decided_by bigint references account,
          decline_reason text,
          effects jsonb,
          claim_id bigint references claim,
          check ((status = 'pending') = (decided_by is null)),
          check ((status = 'declined') = (decline_reason is not null)),
          check (status = 'approved' or (effects is null and claim_id is null)));
        create index on correction (outing_id, id);
        create index on correction (status, id);
        create index on correction (proposed_by, id)
        """,
    ),
    // The only change to a correction is its decision.
    db_rules.on_update(
      "corrections_are_decided_once",
      "correction",
      "old.status = 'pending' and new.status <> 'pending'",
    ),
    // An older build can't save a claim, and would show a moved outing's date on those it has.
    db.step(
      "add_service_date",
      """
        alter table claim add service_date date;
        update claim set service_date = (select date from outing where id = claim.outing_id);
        alter table claim alter service_date set not null
        """,
    ).block_rollback(),
    // The day that a correction's times were checked against. corrections_are_decided_once would
    // refuse to let it be filled in, so that's off within this step's transaction.
    db.step(
      "add_correction_day",
      """
        alter table correction add day_starts_at timestamptz, disable trigger user;
        update correction
          set day_starts_at = (select day_starts_at from outing where id = correction.outing_id);
        alter table correction alter day_starts_at set not null, enable trigger user
        """,
    ).block_rollback(),
    // The next two rules take over from the index one_version_live_or_owed. A late payment can
    // leave a version awaiting repayment beside one that was already live.
    db_rules.on_insert(
      "none_made_until_repaid",
      "claim_line",
      """
        not exists (
          select 1 from claim_line other
          where other.outing_id = new.outing_id and other.participant_id = new.participant_id
            and other.status = 'repayment_due')
        """,
    ),
    db_rules.on_update(
      "none_revived_until_repaid",
      "claim_line",
      """
        old.is_live or not new.is_live or not exists (
          select 1 from claim_line other
          where other.outing_id = new.outing_id and other.participant_id = new.participant_id
            and other.status = 'repayment_due')
        """,
    ),
    db.step("allow_late_payments", "drop index one_version_live_or_owed"),
    // The funder has a live line under that date.
    db_rules.on_update(
      "date_stays_while_live",
      "outing",
      "new.date = old.date or not exists (select 1 from claim_line where outing_id = new.id and is_live)",
    ),
    // Lines that are already withdrawn count as withdrawn by hand, so no approval brings them back.
    db.step(
      "add_withdrawn_by_approval",
      "alter table claim_line add withdrawn_by_approval boolean not null default false",
    ),
  ]
}
