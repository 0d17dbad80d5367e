// A survey's own record, and the list of them. A contractor lists their own, and the city lists
// everyone's.
import json { Json }
import sql { Row }
import server/db { Page, Tx }
import server/http { MaybeStaff }
import server/owned
import server/row
import server/verbs { Verbs }
import ./access { User }
import ./axis { Length }
import ./filters
import ./pipes

pub fn add_routes(edit router: http.Router<User>) { router.read("GET /surveys", list_surveys) }

pub type Status = submitted | returned | accepted
pub Status is Json
pub Status is Row

pub data Survey is Json, Row {
  id: Int,
  contractor_id: Int,
  pipe_id: Int,
  round_id: Int,
  status: Status,
  revision: Int,
  submitted_at: Moment,
  reviewer_id: Int?,
  reviewed_at: Moment?,
  return_reason: Text?,
}

// Its own round's length, which a later round doesn't change.
pub fn Survey.pipe_length(self, edit tx: Tx) -> Length {
  row.required(pipes.length_in_round(edit tx, @pipe_id, @round_id))
}

data Filter is http.Query {
  status: Status? = none,
  pipe_id: Int? = none,
  round_id: Int? = none,
  contractor_id: Int? = none,
}

fn list_surveys(
  user: MaybeStaff<User>,
  request: http.Request,
  filter: Filter,
  paging: owned.Wanted<100>,
) -> Page<Survey> {
  claim if succeeds {
    every survey in result.items { access.may_see(user, survey.contractor_id) }
  }

  filters.check<Filter>(request, has_pages: true)
  var rows = access.readable_surveys(user)
  if filter.status is some(status) { rows = rows.where("status = {status}") }
  if filter.pipe_id is some(id) { rows = rows.where("pipe_id = {id}") }
  if filter.round_id is some(id) { rows = rows.where("round_id = {id}") }
  if filter.contractor_id is some(id) { rows = rows.where("contractor_id = {id}") }

  page = db.page<Survey>(rows, "id", paging.page())
  for survey in page.items { access.check_visible(user, survey.contractor_id) }
  page
}
