// The people whom the provider supports.
import error
import json { Json }
import sql { Row }
import server/db { Page, Tx }
import server/http { Created, SignedIn }
import server/row
import server/row_ids { Id }
import server/verbs { Verbs }
import ./access { Coordinator, Paging, Participants }
import ./inputs { Name }

pub fn add_routes(edit router: http.Router<Text>) {
  router.read("GET /participants", list_participants)
  router.change("POST /participants", add_participant)
}

data Participant is Json, Row { id: Id<Participants>, name: Text }

fn list_participants(_: SignedIn<Text>, paging: Paging) -> Page<Participant> {
  db.page<Participant>(access.participants(), "id", paging.page())
}

data NewParticipant is Json { name: Name }

fn add_participant(
  coordinator: Coordinator,
  edit tx: Tx,
  new: NewParticipant,
) -> Created<Participant> {
  Created(
    row.required(
      tx.execute_one<Participant>(
        "insert into {access.participants_to_edit(coordinator)} (name) values ({new.name}) returning *"
      )
    )
  )
}

pub fn check_exists(edit tx: Tx, id: Int) {
  found = tx.one<Int>("select id from {access.participants()} where id = {id}")
  _ = error.check_field("participant_id", found, "isn't a participant")
}
