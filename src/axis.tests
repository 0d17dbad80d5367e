test position {
  100, :upstream, 30    => 30
  100, :downstream, 30  => 70
  100, :upstream, 104   => 100
  100, :downstream, 104 => 0
}

fn run(start: Manhole, length_mm: Length) -> Run { Run { start, length_mm, defects: [] } }

test "blocked runs leave a stretch between them" {
  runs = [run(:upstream, 30), run(:downstream, 50), run(:upstream, 20)]
  expect unseen(100, runs) == Stretch { from_mm: 30, to_mm: 50 }
  expect overshoot(100, runs) == 0
}

test "runs that meet or pass each other leave nothing" {
  expect unseen(100, [run(:upstream, each(50, 51, 100)), run(:downstream, 50)]).length() == 0
}

test "a run past the far manhole sees the whole pipe, and no more" {
  runs = [run(:upstream, 10), run(each(Manhole.all), 107)]
  expect unseen(100, runs).length() == 0
  expect overshoot(100, runs) == 7
}

test "a run that stops at the far manhole is no overshoot, and one millimetre more is" {
  expect overshoot(100, []) == 0
  expect overshoot(100, [run(:upstream, 100), run(:downstream, 100)]) == 0
  expect overshoot(100, [run(:downstream, 101), run(:upstream, 101), run(:upstream, 5)]) == 1
}

test "surveys that only meet share nothing, and one millimetre more is shared" {
  expect shared_length(100, [run(:upstream, 60)], [run(:downstream, each(1, 39, 40))]) == 0
  expect shared_length(100, [run(:upstream, 60)], [run(:downstream, 41)]) == 1
  expect shared_length(100, [run(:upstream, 100)], []) == 0
}

test "a shared stretch counts once, however many runs saw it and however far they went" {
  both_ends = [run(:upstream, 20), run(:downstream, 45), run(:upstream, 30)]
  expect shared_length(100, both_ends, [run(:upstream, 60)]) == 35
  expect shared_length(100, both_ends, [run(each(Manhole.all), 120)]) == 75

  crossing = [run(:upstream, 70), run(:downstream, 170)]
  expect shared_length(100, crossing, crossing) == 100
}
