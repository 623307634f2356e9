// An outing is one activity on one date, planned for a certain number of participants per worker.
import error
import json { Json }
import sql { Row }
import time { Date }
import server/db { Page, Tx }
import server/http { Created, SignedIn }
import server/row
import server/row_ids { Id }
import server/verbs { Verbs }
import ./access { Coordinator, Outings, Paging }
import ./activities
import ./calendar
import ./inputs { Day, Name }
import ./moves
import ./shares
import ./sharing { GroupSize }
import ./slicing { Minute, Span }

pub fn add_routes(edit router: http.Router<Text>) {
  router.read("GET /outings", list_outings)
  router.query("GET /outings/:id", show_outing)
  router.change("POST /outings", add_outing)
  router.change("PUT /outings/:id", change_outing)
}

pub data Outing is Json, Row {
  id: Id<Outings>,
  title: Text,
  activity_id: Int,
  planned_group: GroupSize,
  date: Date,
  day_starts_at: Moment,  // It's stored, so that a new TIME_ZONE leaves old outings as they were.
}

// Returns none unless the times are in order, and are whole minutes that the outing can include.
pub fn Outing.span(self, starts_at: Moment, ends_at: Moment) -> Span? {
  // A span counts the minutes that really passed, whatever the clocks did meanwhile.
  claim if result is some(span) {
    starts_at == @day_starts_at + 1m * span.start and ends_at - starts_at == 1m * span.minutes()
  }

  // No such times are refused.
  claim every span: Span {
    if starts_at - @day_starts_at == 1m * span.start and ends_at - @day_starts_at == 1m * span.end {
      result == span
    }
  }

  start = try @minute(starts_at)
  end = try @minute(ends_at)
  if start < end { Span { start, end } } else { none }
}

fn Outing.minute(self, at: Moment) -> Minute? {
  minute = try Minute.of((at - @day_starts_at).seconds() / 60)
  if @day_starts_at + 1m * minute == at { minute } else { none }
}

pub fn find(edit tx: Tx, id: Int) -> Outing { error.found(tx.find<Outing>(access.outings(), id)) }

data Filter is http.Query { date: Day? = none }

fn list_outings(_: SignedIn<Text>, filter: Filter, paging: Paging) -> Page<Outing> {
  var rows = access.outings()
  if filter.date is some(date) { rows = rows.where("date = {date}") }
  db.page<Outing>(rows, "id", paging.page())
}

fn show_outing(_: SignedIn<Text>, edit tx: Tx, id: Int) -> Outing { find(edit tx, id) }

data NewOuting is Json { title: Name, activity_id: Int, planned_group: GroupSize, date: Day }

fn add_outing(coordinator: Coordinator, edit tx: Tx, new: NewOuting) -> Created<Outing> {
  activities.check_exists(edit tx, new.activity_id)
  day_starts_at = calendar.start_of(new.date)
  Created(row.required(tx.execute_one<Outing>("""
    insert into {access.outings_to_edit(coordinator)}
      (title, activity_id, planned_group, date, day_starts_at)
    values ({new.title}, {new.activity_id}, {new.planned_group}, {new.date}, {day_starts_at})
    returning *
    """)))
}

data ChangedOuting is Json { title: Name, activity_id: Int, planned_group: GroupSize, date: Day? }

fn change_outing(coordinator: Coordinator, edit tx: Tx, id: Int, new: ChangedOuting) -> Outing {
  activities.check_exists(edit tx, new.activity_id)
  var outing = error.found(tx.execute_one<Outing>("""
    update {access.outings_to_edit(coordinator)}
    set title = {new.title}, activity_id = {new.activity_id}, planned_group = {new.planned_group}
    where id = {id} returning *
    """))
  if new.date is some(date) and date != outing.date {
    outing = moves.move_to(coordinator, edit tx, outing, date)
  }

  shares.recalculate(edit tx, id)
  outing
}
