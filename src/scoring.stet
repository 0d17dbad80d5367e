// The city's defect types with their scores, and its tolerance for matching two sightings. Also
// the scored defects that each accepted survey keeps.
import error
import json { Json }
import sql { Row }
import server/db { Page, Tx }
import server/http { SignedIn }
import server/owned
import server/row
import server/verbs { Verbs }
import ./access { Admin, Reviewer, Surveys, User }
import ./axis { Millimetres }
import ./defects { Defect, Score, Scoring }

pub fn add_routes(edit router: http.Router<User>) {
  router.read("GET /defect-types", list_types)
  router.change("PUT /defect-types/:code", set_score)
  router.query("GET /tolerance", show_tolerance)
  router.change("PUT /tolerance", set_tolerance)
}

// Without capitals, "crack" and "Crack" can't become two types whose sightings never match.
type Code = Text where is_code(it)

fn is_code(text: Str) -> Bool {
  1 <= text.size <= 40 and text.bytes.all(byte => byte is 'a'..='z' | '0'..='9' | '-' | '_')
}

data DefectType is Json, Row { code: Text, score: Score }

fn list_types(_: SignedIn<User>, paging: owned.Wanted<100>) -> Page<DefectType> {
  db.page<DefectType>(access.readable_defect_types(), "code", paging.page())
}

data NewScore is Json { score: Score }

// Adds the type if it's new. A type is never removed, since sightings refer to it.
fn set_score(admin: Admin, edit tx: Tx, code: Text, new: NewScore) {
  checked = error.check_field("code", Code.of(code), "must be 1 to 40 of a-z, 0-9, - and _")
  tx.execute("""
    insert into {admin.writable_defect_types()} (code, score) values ({checked}, {new.score})
    on conflict (code) do update set score = excluded.score
    """)
}

data Tolerance is Json, Row { tolerance_mm: Millimetres }

fn show_tolerance(_: SignedIn<User>, edit tx: Tx) -> Tolerance {
  row.required(tx.one<Tolerance>("select * from {access.readable_settings()}"))
}

fn set_tolerance(admin: Admin, edit tx: Tx, new: Tolerance) {
  tx.must_change("update {admin.writable_settings()} set tolerance_mm = {new.tolerance_mm}")
}

pub fn load(edit tx: Tx) -> Scoring {
  types = tx.all<DefectType>("select * from {access.readable_defect_types()}")
  Scoring {
    tolerance_mm: row.required(
      tx.one<Tolerance>("select * from {access.readable_settings()}")
    ).tolerance_mm,
    scores: Map.of(types, each_type => (copy each_type.code, each_type.score)),
  }
}

data NumberedDefect is Row { number: Int, defect: Defect }

// Keeps a survey's defects as they were accepted, whatever the city sets later.
pub fn record_accepted(edit tx: Tx, reviewer: Reviewer, survey_id: Int, merged: [Defect]) {
  var rows = List<NumberedDefect>()
  for number, defect in merged { rows.push(NumberedDefect { number, defect }) }
  _ = tx.insert_all(reviewer.writable_accepted_defects().under_parent(survey_id), rows)
}

pub fn load_accepted(edit tx: Tx, survey: sql.Parents<Surveys>) -> List<Defect> {
  tx.all<Defect>("select * from {access.readable_accepted_defects(survey)} order by number")
}
