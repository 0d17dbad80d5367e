// What a survey earns. Runs begin at the manholes, so what's left to pay for on a pipe is always
// one stretch, which each accepted survey can only shrink.
import ./axis { Length, Millimetres, Run, Stretch }

pub type CentsPerMetre = Int where 0 <= it <= 1_000_000

// What the city has on offer for one pipe.
pub data Offer { pipe_length: Length, rate: CentsPerMetre, unpaid: Stretch }
  where unpaid.to_mm <= pipe_length

pub data Settlement {
  stretches: List<Stretch>,
  paid_mm: Millimetres,
  amount_cents: Int,
  still_unpaid: Stretch,
}

// Pays for the part of the unpaid stretch that the runs saw.
pub fn settle(offer: Offer, runs: [Run]) -> Settlement {
  // A millimetre is paid for once if it's unpaid and a run saw it, and otherwise not at all.
  claim every at: Int {
    result.stretches.count(stretch => stretch.has(at))
      == if offer.unpaid.has(at) and any run in runs { run.saw(offer.pipe_length, at) } {
        1
      } else {
        0
      }
  }

  // What's paid for is never on offer again, and the rest stays on offer.
  claim every at: Int {
    result.still_unpaid.has(at)
      == (offer.unpaid.has(at) and every stretch in result.stretches { not stretch.has(at) })
  }

  claim result.paid_mm == result.stretches.sum(stretch => stretch.to_mm - stretch.from_mm)

  // The amount is that length at the rate, less any fraction of a cent.
  claim 0 <= result.paid_mm * offer.rate - result.amount_cents * 1000 < 1000

  // However many surveys follow, the city never pays for more pipe than there is.
  claim result.paid_mm + result.still_unpaid.length() == offer.unpaid.length()

  unpaid = offer.unpaid
  still_unpaid = part_within(axis.unseen(offer.pipe_length, runs), unpaid)
  stretches = parts_outside(unpaid, still_unpaid)
  paid_mm = unpaid.length() - still_unpaid.length()

  // Rounding down means that splitting a pipe among several surveys never earns more.
  Settlement { stretches, paid_mm, amount_cents: paid_mm * offer.rate / 1000, still_unpaid }
}

// If the two don't overlap, the result is an empty stretch at the nearer end of `bounds`.
fn part_within(stretch: Stretch, bounds: Stretch) -> Stretch {
  Stretch {
    from_mm: stretch.from_mm.clamp(bounds.from_mm, bounds.to_mm),
    to_mm: stretch.to_mm.clamp(bounds.from_mm, bounds.to_mm),
  }
}

fn parts_outside(whole: Stretch, inner: Stretch) -> List<Stretch> {
  require whole.from_mm <= inner.from_mm and inner.to_mm <= whole.to_mm

  var parts = List<Stretch>()
  if inner.length() == 0 {
    if whole.length() > 0 { parts.push(whole) }
    return parts
  }

  if whole.from_mm < inner.from_mm { parts.push(Stretch { ..whole, to_mm: inner.from_mm }) }
  if inner.to_mm < whole.to_mm { parts.push(Stretch { ..whole, from_mm: inner.to_mm }) }
  parts
}

// Sending the same runs again earns nothing, even if the rate has changed in between.
pub proof fn resubmission_earns_nothing(first: Offer, later: Offer, runs: [Run]) {
  require later.pipe_length == first.pipe_length
  require later.unpaid == settle(first, runs).still_unpaid

  claim settle(later, runs).paid_mm == 0 and settle(later, runs).amount_cents == 0
}
