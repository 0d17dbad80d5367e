// Records what the city owes for an accepted survey, and for which stretches.
import format
import json { Json }
import sql { Row }
import server/db { Tx }
import server/http { Staff }
import server/row
import ./access { Reviewer, Surveys, User }
import ./axis { Length, Millimetres, Run, Stretch }
import ./pay { CentsPerMetre, Offer }
import ./surveys { Survey }

pub data Amount is Json, Row {
  paid_mm: Millimetres,
  rate_cents_per_m: CentsPerMetre,
  amount_cents: Int,
}

pub data Payment is Json { amount: format.Flat<Amount>, stretches: List<Stretch> }

data OfferRow is Row {
  length_mm: Length,
  rate_cents_per_m: CentsPerMetre,
  unpaid_from_mm: Millimetres,
  unpaid_to_mm: Millimetres,
}

fn offer_for(edit tx: Tx, staff: Staff<User>, round_id: Int, pipe_id: Int) -> Offer {
  pipe = row.required(tx.one<OfferRow>("""
    select * from {access.city_readable_terms_with_unpaid(staff)}
    where round_id = {round_id} and pipe_id = {pipe_id}
    """))

  Offer {
    pipe_length: pipe.length_mm,
    rate: pipe.rate_cents_per_m,
    unpaid: Stretch { from_mm: pipe.unpaid_from_mm, to_mm: pipe.unpaid_to_mm },
  }
}

data PaidStretch is Row { round_id: Int, pipe_id: Int, stretch: Stretch }

pub fn record(edit tx: Tx, reviewer: Reviewer, survey: Survey, runs: [Run]) -> Payment {
  Survey { round_id, pipe_id, .. } = survey
  offer = offer_for(edit tx, reviewer.staff, round_id, pipe_id)
  settled = pay.settle(offer, runs)

  // This write comes first. If two of a pipe's surveys are accepted at once, it makes one of them
  // run again, and that one then sees what the other was paid for.
  tx.must_change(reviewer.set_unpaid(round_id, pipe_id, settled.still_unpaid))

  amount = Amount {
    paid_mm: settled.paid_mm,
    rate_cents_per_m: offer.rate,
    amount_cents: settled.amount_cents,
  }

  tx.insert(reviewer.writable_payments().under_parent(survey.id), amount)
  _ = tx.insert_all(
    reviewer.writable_paid_stretches().under_parent(survey.id),
    settled.stretches.map(stretch => PaidStretch { round_id, pipe_id, stretch }),
  )

  Payment { amount: format.Flat(amount), stretches: settled.stretches }
}

// Returns none unless the survey has been accepted.
pub fn load(edit tx: Tx, survey: sql.Parents<Surveys>) -> Payment? {
  amount = try tx.one<Amount>("select * from {access.readable_payments(survey)}")
  stretches =
    tx.all<Stretch>("select * from {access.readable_paid_stretches(survey)} order by from_mm")
  Payment { amount: format.Flat(amount), stretches }
}
