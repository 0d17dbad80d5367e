// Reads what the server shows into plain values, for the scenes to compare.
import server/scenarios { Reply }
import ./scenes { admin }

// Each item of the list at `path`, as if it were a reply of its own.
pub fn items(reply: Reply, path: Str = "items") -> List<Reply> {
  List.filled_by(reply.int_at("{path}.size"), at => Reply {
    ..reply,
    body: reply.json_at("{path}.{at}"),
  })
}

// The status and the error's code, which is empty if there's none.
pub fn refusal(reply: Reply) -> (Int, Text) {
  (reply.status(), if reply.body.contains(`"code":`) { reply.text_at("code") } else { "" })
}

// The field that a 400 names, or none for any other reply.
pub fn bad_field(reply: Reply) -> Text? {
  if reply.status() == 400 { reply.text_at("field") } else { none }
}

// Each defect's position and times seen, and the score, from a survey or a condition.
pub fn findings(shown: Reply) -> (List<(Int, Int)>, Int) {
  defects =
    items(shown, "defects").map(one => (one.int_at("position_mm"), one.int_at("times_seen")))
  (defects, shown.int_at("score"))
}

// The pipe's current round, length and rate.
pub fn shown_terms(pipe_id: Int) -> (Int, Int, Int) {
  pipe = admin().get("/pipes/{pipe_id}")
  (pipe.int_at("round_id"), pipe.int_at("length_mm"), pipe.int_at("rate_cents_per_m"))
}

// The round that a pipe's condition covers, and its score.
pub fn shown_condition(pipe_id: Int, query: Str = "") -> (Int, Int) {
  condition = admin().get("/pipes/{pipe_id}/condition{query}")
  (condition.int_at("round_id"), condition.int_at("score"))
}

// Each pipe's length, rate, paid length and cents, from the round's first page.
pub fn shown_progress(round_id: Int, query: Str = "") -> List<(Int, Int, Int, Int)> {
  items(admin().get("/rounds/{round_id}/pipes{query}")).map(
    pipe => (
      pipe.int_at("length_mm"),
      pipe.int_at("rate_cents_per_m"),
      pipe.int_at("paid_mm"),
      pipe.int_at("amount_cents"),
    )
  )
}
