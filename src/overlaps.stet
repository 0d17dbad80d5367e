// Finds the other surveys that saw any of what one survey saw. This is only for information.
import json { Json }
import sql { Row }
import server/db { Tx }
import server/http { MaybeStaff }
import ./access { Surveys, User }
import ./axis { Length, Manhole, Millimetres, Run }
import ./surveys { Status, Survey }

const max_listed = 20

pub data Overlap is Json {
  survey_id: Int,
  contractor_id: Int,
  status: Status,
  shared_mm: Millimetres,
}

data OtherRun is Row {
  survey_id: Int,
  contractor_id: Int,
  status: Status,
  start: Manhole,
  length_mm: Length,
}

// A contractor sees only their own surveys, so nobody else's are listed for them, or count toward
// the limit. A pipe may have any number of surveys, so the database picks the ones to list.
pub fn list(
  edit tx: Tx,
  user: MaybeStaff<User>,
  survey: Survey,
  pipe_length: Length,
  ours: [Run],
) -> List<Overlap> {
  claim if succeeds {
    every other in result { access.may_see(user, other.contractor_id) }
  }

  is_other: sql.Where<Surveys> =
    "pipe_id = {survey.pipe_id} and round_id = {survey.round_id} and id <> {survey.id}"
  their_runs = access.readable_runs(access.readable_parents(user))
  rows = tx.all<OtherRun>("""
    select camera_run.survey_id, listed.contractor_id, listed.status,
      camera_run.start, camera_run.length_mm
    from (
      select * from {access.readable_surveys(user).where(is_other)}
      where exists (select 1 from {their_runs}
        where camera_run.survey_id = survey.id
          and camera_run.length_mm > case camera_run.start
            when 'upstream' then {axis.distance_to_seen(pipe_length, ours, :upstream)}
            else {axis.distance_to_seen(pipe_length, ours, :downstream)} end)
      order by id limit {max_listed}
    ) listed join {their_runs} on camera_run.survey_id = listed.id
    order by listed.id
    """)

  var listed = List<Overlap>()
  for of_one in rows.chunks_by(row => row.survey_id) {
    OtherRun { survey_id, contractor_id, status, .. } = of_one[0]
    access.check_visible(user, contractor_id)

    theirs = of_one.map(row => Run { start: row.start, length_mm: row.length_mm, defects: [] })
    shared_mm = axis.shared_length(pipe_length, ours, theirs)
    listed.push(Overlap { survey_id, contractor_id, status, shared_mm })
  }

  listed
}
