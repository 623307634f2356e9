// The kinds of support that agreements fund and outings deliver.
import error
import json { Json }
import sql { Row }
import server/db { Page, Tx }
import server/http { Created, SignedIn }
import server/row_ids { Id }
import server/verbs { Verbs }
import ./access { Activities, Coordinator, Paging }
import ./inputs { Name }

pub fn add_routes(edit router: http.Router<Text>) {
  router.read("GET /activities", list_activities)
  router.change("POST /activities", add_activity)
}

data Activity is Json, Row { id: Id<Activities>, name: Text }

fn list_activities(_: SignedIn<Text>, paging: Paging) -> Page<Activity> {
  db.page<Activity>(access.activities(), "id", paging.page())
}

data NewActivity is Json { name: Name }

fn add_activity(coordinator: Coordinator, edit tx: Tx, new: NewActivity) -> Created<Activity> {
  added = tx.execute_one<Activity>("""
    insert into {access.activities_to_edit(coordinator)} (name) values ({new.name})
    on conflict (name) do nothing returning *
    """)
  Created(added else fail error.conflict("Another activity has that name.", code: "name_taken"))
}

pub fn check_exists(edit tx: Tx, id: Int) {
  found = tx.one<Int>("select id from {access.activities()} where id = {id}")
  _ = error.check_field("activity_id", found, "isn't an activity")
}
