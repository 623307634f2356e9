// Puts effects and claim lines into words, so that a test can compare them with one string.
import server/scenarios { Reply, TestClient }
import ./books
import ./scenes { admin, approve, created, preview, propose }

const names: [Str] = ["", "Ann", "Bo", "Cy", "Di"]

// Has a correction approved, which has to go as its preview showed, and describes its effects.
pub fn effects_of(proposer: TestClient, changes: [Text]) -> Text {
  (id, rows) = (created(propose(proposer, changes)), books.load())
  shown = preview(id)
  expect shown.status() == 200 and books.load() == rows

  approved = approve(id)
  expect approved.status() == 200 and approved.json_at("effects") == shown.json_at("effects")
  expect admin().get("/corrections/{id}").body == approved.body
  List
    .filled_by(approved.int_at("effects.size"), at => {
      (before, after) = (
        approved.int_at("effects.{at}.minutes_before"),
        approved.int_at("effects.{at}.minutes_after"),
      )
      who = names[approved.int_at("effects.{at}.participant_id")]
      "{who} {before} to {after} {approved.text_at("effects.{at}.outcome")}"
    })
    .join(", ")
}

pub fn describe_lines(reply: Reply, list: Str) -> Text {
  List
    .filled_by(reply.int_at("{list}.size"), at => {
      who = names[reply.int_at("{list}.{at}.participant_id")]
      (version, minutes) =
        (reply.int_at("{list}.{at}.version"), reply.int_at("{list}.{at}.minutes"))
      "{who} v{version} {minutes}"
    })
    .join(", ")
}

pub fn lines(status: Str) -> Text {
  describe_lines(admin().get("/claim-lines?status={status}"), "items")
}
