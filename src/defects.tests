import ./axis { Manhole, Sighting }

fn scoring(tolerance_mm: Millimetres) -> Scoring {
  Scoring { tolerance_mm, scores: Map.of_pairs([("crack", 3), ("roots", 5)]) }
}

fn run(start: Manhole, logged: [(Str, Millimetres)], length_mm: Length = 2000) -> Run {
  defects = logged.map(((defect_type, distance_mm)) => Sighting { defect_type, distance_mm })
  Run { start, length_mm, defects }
}

// A merged defect's type, position and times seen.
type Listed = (Text, Int, Int)

fn listed(runs: [Run], pipe_length: Length = 1000, tolerance_mm: Millimetres = 10) -> List<Listed> {
  merge(pipe_length, runs, scoring(tolerance_mm))
    .map(defect => (copy defect.defect_type, Int(defect.position_mm), defect.times_seen))
}

test "a defect that's seen from both directions is scored once" {
  runs = [
    run(:upstream, [("roots", 600), ("crack", 100)]),
    run(:downstream, [("crack", 50), ("roots", 390)]),
  ]
  expect listed(runs) == [("crack", 100, 1), ("roots", 600, 2), ("crack", 950, 1)]
  expect total_score(merge(1000, runs, scoring(10))) == 11
}

test "sightings of another type, or too far apart, are different defects" {
  first = run(:upstream, [("roots", 600)])
  expect listed([first, run(:downstream, [("crack", 400)])])
    == [("crack", 600, 1), ("roots", 600, 1)]
  expect listed([first, run(:downstream, [("roots", 389)])])
    == [("roots", 600, 1), ("roots", 611, 1)]
}

test "the same distance from opposite manholes isn't the same place" {
  runs = [run(:upstream, [("crack", 100)]), run(:downstream, [("crack", 100)])]
  expect listed(runs) == [("crack", 100, 1), ("crack", 900, 1)]
}

test "two defects that one run saw stay two" {
  runs = [run(:upstream, [("crack", 495), ("crack", 500)]), run(:downstream, [("crack", 500)])]
  expect listed(runs) == [("crack", 495, 1), ("crack", 500, 2)]
}

test "a defect that's logged past the end is at the far manhole" {
  runs = [run(:upstream, [("crack", 1040)]), run(:downstream, [("crack", 5)])]
  expect listed(runs) == [("crack", 1000, 2)]
}

test "a defect doesn't creep along the pipe with each run that sees it" {
  expect listed([100, 108, 116].map(at => run(:upstream, [("crack", at)])))
    == [("crack", 100, 2), ("crack", 116, 1)]
}

test "a run that's blocked in a long row of cracks moves none of them" {
  blocked = run(:downstream, List.filled_by(6, at => ("crack", 48_000 + 400 * at)), 50_100)
  row = List.filled_by(31, at => 40_000 + 400 * at)
  whole = run(:upstream, row.map(position => ("crack", position)), 60_000)
  expected: List<Listed> = row.map(at => ("crack", at, if at >= 50_000 { 2 } else { 1 }))
  expect listed([blocked, whole], pipe_length: 100_000, tolerance_mm: 500) == expected
}

test "the most matches come before the smallest distances" {
  runs = [
    run(:upstream, [("crack", 49_600), ("crack", 50_000), ("crack", 50_400)], 50_500),
    run(:downstream, [("crack", 49_200), ("crack", 49_600), ("crack", 50_000)], 50_100),
  ]
  expect listed(runs, pipe_length: 100_000, tolerance_mm: 500)
    == [("crack", 49_600, 2), ("crack", 50_000, 2), ("crack", 50_400, 2)]
}

type Kind = crack | roots
type Near = Int where 0 <= it <= 24
type Tolerance = Int where 0 <= it <= 6
data Logged { start: Manhole, sightings: List<(Kind, Near)> }

fn Logged.run(self) -> Run {
  run(@start, @sightings.map(((kind, distance)) => (kind.name, distance)))
}

test "no sighting is lost or counted twice" (logs: List<Logged>, tolerance: Tolerance) {
  merged = merge(20, logs.map(log => log.run()), scoring(tolerance))
  expect merged.all(defect => defect.times_seen <= logs.size)
  for kind in Kind.all {
    counts = logs.map(log => log.sightings.count(((seen, _)) => seen == kind))
    found = merged.filter(defect => defect.defect_type == kind.name)
    expect found.sum(defect => defect.times_seen) == counts.sum()
    expect found.size >= (counts.max() else 0)
  }
}

test "sending any run again adds no defect" (logs: List<Logged>, tolerance: Tolerance) {
  runs = logs.map(log => log.run())
  score = total_score(merge(20, runs, scoring(tolerance)))
  for again in runs {
    expect total_score(merge(20, runs + [again], scoring(tolerance))) == score
  }
}

test "two runs score the same in either order" (a: Logged, b: Logged, tolerance: Tolerance) {
  expect total_score(merge(20, [a.run(), b.run()], scoring(tolerance)))
    == total_score(merge(20, [b.run(), a.run()], scoring(tolerance)))
}

type Drift = Int where -10 <= it <= 10

test "a run back over the same defects adds none" (real: List<(Kind, Near, Drift)>) {
  there = run(:upstream, real.map(((kind, at, _)) => (kind.name, 100 + at)))
  back = run(:downstream, real.map(((kind, at, drift)) => (kind.name, 900 - at + drift)))
  merged = merge(1000, [there, back], scoring(10))
  expect merged.size == real.size and merged.all(defect => defect.times_seen == 2)
}

test "runs that measure exactly list each crack where it is, if one of two saw them all" (
  real: List<(Near, Bool)>,
) {
  // The cracks are 0.1 m apart or more, and the Bool says whether the other run saw one too.
  is_in_both = Map.of_pairs(real.map(((at, both)) => (Millimetres(100 * at), both)))
  all_of_them = run(:upstream, is_in_both.keys().map(at => ("crack", at)), 100_000)
  in_both = is_in_both.keys().filter(at => is_in_both[at])
  some_of_them = run(:downstream, in_both.map(at => ("crack", 100_000 - at)), 100_000)

  expected: List<Listed> =
    is_in_both.map((at, both) => ("crack", Int(at), if both { 2 } else { 1 }))
  for runs in [[some_of_them, all_of_them], [all_of_them, some_of_them]] {
    expect listed(runs, pipe_length: 100_000, tolerance_mm: 500) == expected.sorted()
  }
}
