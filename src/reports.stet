// The reports on pay: what each contractor is owed, and how far each round has got.
import error
import json { Json }
import sql { Row }
import server/db { Page, Tx }
import server/http { MaybeStaff, Staff }
import server/owned
import server/verbs { Verbs }
import ./access { RoundRow, User }
import ./axis { Length, Millimetres }
import ./filters
import ./pay { CentsPerMetre }
import ./pipes

pub fn add_routes(edit router: http.Router<User>) {
  router.read("GET /earnings", list_earnings)
  router.query("GET /rounds/:id/pipes", list_progress)
}

data InRound is http.Query { round_id: Int? = none }

// `accepted_mm` leaves out any stretch that an earlier survey in the same round was paid for.
data Earnings is Json, Row {
  contractor_id: Int,
  name: Text,
  accepted_surveys: Int,
  accepted_mm: Int,
  owed_cents: Int,
}

fn list_earnings(
  user: MaybeStaff<User>,
  request: http.Request,
  wanted: InRound,
  paging: owned.Wanted<100>,
) -> Page<Earnings> {
  claim if succeeds {
    every line in result.items { access.may_see(user, line.contractor_id) }
  }

  filters.check<InRound>(request, has_pages: true)
  var counted = access.readable_surveys(user)
  if wanted.round_id is some(id) {
    // A round is never deleted, so this needn't share a snapshot with the page.
    round = error.found(db.find<RoundRow>(access.readable_rounds(), id))
    counted = counted.where("round_id = {round.id}")
  }

  rows: sql.Rows<Earnings> = """
    select account.id as contractor_id, account.name,
      count(payment.survey_id) as accepted_surveys,
      coalesce(sum(payment.paid_mm), 0)::bigint as accepted_mm,
      coalesce(sum(payment.amount_cents), 0)::bigint as owed_cents
    from {access.readable_accounts(user)}
      left join {counted} on survey.contractor_id = account.id
      left join {access.readable_payments(access.readable_parents(user))} on payment.survey_id = survey.id
    where account.role = 'contractor'
    group by account.id, account.name
    """

  page = db.page<Earnings>(rows, "contractor_id", paging.page())
  for line in page.items { access.check_visible(user, line.contractor_id) }
  page
}

data Progress is Json, Row {
  pipe_id: Int,
  name: Text,
  length_mm: Length,
  rate_cents_per_m: CentsPerMetre,
  paid_mm: Millimetres,
  amount_cents: Int,
}

data ProgressFilter is http.Query { unfinished: Bool = false }

// The amount adds up the payments, since each was rounded, and at the rate of its own day.
fn list_progress(
  staff: Staff<User>,
  edit tx: Tx,
  request: http.Request,
  id: Int,
  filter: ProgressFilter,
  paging: owned.Wanted<100>,
) -> Page<Progress> {
  filters.check<ProgressFilter>(request, has_pages: true)
  round = error.found(tx.find<RoundRow>(access.readable_rounds(), id))
  var listed = access.city_readable_terms_with_unpaid(staff).where("round_id = {round.id}")
  if filter.unfinished { listed = listed.where("unpaid_from_mm < unpaid_to_mm") }

  rows: sql.Rows<Progress> = """
    select round_pipe.pipe_id, pipe.name, round_pipe.length_mm, round_pipe.rate_cents_per_m,
      round_pipe.length_mm - (round_pipe.unpaid_to_mm - round_pipe.unpaid_from_mm) as paid_mm,
      (select coalesce(sum(payment.amount_cents), 0)::bigint
        from {access.city_readable_surveys(staff)}
          join {access.readable_payments(access.city_readable_parents(staff))} on payment.survey_id = survey.id
        where survey.pipe_id = round_pipe.pipe_id and survey.round_id = round_pipe.round_id
      ) as amount_cents
    from {listed} join {pipes.in_current_round()} pipe on pipe.id = round_pipe.pipe_id
    """

  tx.page<Progress>(rows, "pipe_id", paging.page())
}
