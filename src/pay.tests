import ./axis { Manhole }

fn run(start: Manhole, length_mm: Length) -> Run { Run { start, length_mm, defects: [] } }

fn new_pipe(pipe_length: Length, rate: CentsPerMetre) -> Offer {
  Offer { pipe_length, rate, unpaid: Stretch { from_mm: 0, to_mm: pipe_length } }
}

test "runs that overlap are paid for the pipe's length" {
  settled = settle(new_pipe(100_000, 250), [run(:upstream, 60_000), run(:downstream, 55_000)])
  expect settled.stretches == [Stretch { from_mm: 0, to_mm: 100_000 }]
  expect settled.paid_mm == 100_000 and settled.amount_cents == 25_000
}

test "a fraction of a cent isn't paid" {
  expect settle(new_pipe(100_000, 250), [run(:upstream, 1_003)]).amount_cents == 250
}

test "the longest pipe at the highest rate" {
  settled = settle(new_pipe(10_000_000, 1_000_000), [run(:downstream, 10_000_000)])
  expect settled.amount_cents == 10_000_000_000
}

type Short = Int where 1 <= it <= 12

// The model ticks off each millimetre as the camera passes it.
test "a series of surveys pays for each millimetre once" (
  pipe_length: Short,
  surveys: List<List<(Manhole, Short)>>,
) {
  var offer = new_pipe(pipe_length, 3000), ticked = Set<Int>()
  for survey in surveys {
    var fresh = List<Int>()
    for (start, length) in survey {
      for step in 0..min(length, pipe_length) {
        at = if start is :upstream { step } else { pipe_length - 1 - step }
        if not ticked.has(at) { fresh.push(at) }
        ticked.add(at)
      }
    }

    settled = settle(offer, survey.map(((start, length)) => run(start, length)))
    var paid = List<Int>()
    for stretch in settled.stretches {
      expect stretch.length() > 0
      for at in stretch.from_mm..stretch.to_mm { paid.push(at) }
    }

    expect paid == fresh.sorted()
    expect settled.amount_cents == 3 * fresh.size
    offer = Offer { ..offer, unpaid: settled.still_unpaid }
  }
}
