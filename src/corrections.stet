// An admin corrects a pipe's record. A new length or rate is for its current round only.
import error
import format
import json { Json }
import server/db { Db, Tx }
import server/http
import server/row
import server/verbs { Verbs }
import ./access { Admin, PipeRow, User }
import ./pipes { Pipe, PipeFields }
import ./rounds { first_round_id }

pub fn add_routes(edit router: http.Router<User>) { router.change("PUT /pipes/:id", correct_pipe) }

// The body has all of a pipe's fields, whether or not they change, and `round_id` beside them.
data Correction is Json { flat: format.Flat<PipeFields>, round_id: Int? = none }

fn Correction.fields(self) -> read PipeFields { @flat.value }

// The round that the admin had in mind. If they named none, a different length or rate is taken to
// be round 1's, so that sending an earlier round's fields back can't undo the current one's.
fn Correction.intended_round(self, pipe: Pipe) -> Int {
  if @round_id is some(named) { return named }
  PipeFields { length_mm, rate_cents_per_m, .. } = @fields()
  keeps_terms = length_mm == pipe.length_mm and rate_cents_per_m == pipe.rate_cents_per_m
  if keeps_terms { pipe.round_id } else { first_round_id }
}

fn pipe_to_correct(edit tx: Tx, id: Int, correction: Correction) -> Pipe {
  claim if succeeds and correction.round_id is some(named) { result.round_id == named }
  claim if succeeds and correction.round_id is none and result.round_id != first_round_id {
    correction.fields().length_mm == result.length_mm
      and correction.fields().rate_cents_per_m == result.rate_cents_per_m
  }

  pipe = error.found(tx.find<Pipe>(pipes.in_current_round(), id))
  rounds.check_is_current(pipe, correction.intended_round(pipe))
  pipe
}

// The database's rules refuse, with 409, a correction that would move the axis under a survey.
fn correct_pipe(admin: Admin, edit tx: Tx, id: Int, correction: Correction) -> Pipe {
  claim before Db.write { pipe_to_correct(_, id, correction) returned _ }

  round_id = pipe_to_correct(edit tx, id, correction).round_id
  PipeFields { name, upstream_manhole, downstream_manhole, length_mm, rate_cents_per_m } =
    correction.fields()
  pipe = row.required(tx.execute_one<PipeRow>("""
    update {admin.writable_pipes()}
    set name = {name}, upstream_manhole = {upstream_manhole},
      downstream_manhole = {downstream_manhole}
    where id = {id} returning *
    """))

  current = admin.writable_terms().where("round_id = {round_id} and pipe_id = {id}")
  tx.must_change("update {current} set rate_cents_per_m = {rate_cents_per_m}")

  // A new length is all unpaid. That can't offer a paid stretch again, since the database's rule
  // `length_is_final_once_paid_in_round` refuses a new length once any survey there is accepted.
  // The `where` leaves the unpaid stretch alone if the length is the same.
  tx.execute("""
    update {current}
    set length_mm = {length_mm}, unpaid_from_mm = 0, unpaid_to_mm = {length_mm}
    where length_mm <> {length_mm}
    """)

  pipes.as_saved(pipe, correction.fields())
}
