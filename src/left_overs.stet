// A survey is left over if it isn't accepted yet when its pipe moves on to a later round.
import error
import server/db { Tx }
import server/row
import ./access { Contractor }
import ./axis { Run }
import ./pipes { Pipe }
import ./runs
import ./surveys { Survey }

// Refuses new runs that would have a left-over survey see more of its pipe. Otherwise one drive
// could be paid for in both rounds.
pub fn check_sees_no_more(edit tx: Tx, contractor: Contractor, survey: Survey, new: [Run]) {
  pipe = row.required(tx.find<Pipe>(pipes.in_current_round(), survey.pipe_id))
  is_left_over = pipe.round_id != survey.round_id
  if not is_left_over { return }

  present = runs.load(edit tx, contractor.readable_parent(survey.id))
  if axis.sees_more(survey.pipe_length(edit tx), new, present) {
    fail error.conflict(
      "the pipe is now in round {pipe.round_id}, so this survey can't see more of it than it does",
      code: "round_closed",
    )
  }
}
