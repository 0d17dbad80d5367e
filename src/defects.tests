import ./axis { Manhole, Sighting }

fn scoring(tolerance_mm: Millimetres) -> Scoring {
  Scoring { tolerance_mm, scores: Map.of_pairs([("crack", 3), ("roots", 5)]) }
}

fn run(start: Manhole, logged: [(Str, Millimetres)]) -> Run {
  defects = logged.map(((defect_type, distance_mm)) => Sighting { defect_type, distance_mm })
  Run { start, length_mm: 2000, defects }
}

// On a pipe of 1000 mm, with a tolerance of 10.
fn described(runs: [Run]) -> Text {
  merge(1000, runs, scoring(10))
    .map(defect => "{defect.defect_type} at {defect.position_mm} x{defect.times_seen}")
    .join(", ")
}

test "a defect that's seen from both directions is scored once" {
  runs = [
    run(:upstream, [("roots", 600), ("crack", 100)]),
    run(:downstream, [("crack", 50), ("roots", 390)]),
  ]
  expect described(runs) == "crack at 100 x1, roots at 600 x2, crack at 950 x1"
  expect total_score(merge(1000, runs, scoring(10))) == 11
}

test "sightings of another type, or too far apart, are different defects" {
  first = run(:upstream, [("roots", 600)])
  expect described([first, run(:downstream, [("crack", 400)])])
    == "crack at 600 x1, roots at 600 x1"
  expect described([first, run(:downstream, [("roots", 389)])])
    == "roots at 600 x1, roots at 611 x1"
}

test "the same distance from opposite manholes isn't the same place" {
  runs = [run(:upstream, [("crack", 100)]), run(:downstream, [("crack", 100)])]
  expect described(runs) == "crack at 100 x1, crack at 900 x1"
}

test "two defects that one run saw stay two" {
  runs = [run(:upstream, [("crack", 495), ("crack", 500)]), run(:downstream, [("crack", 500)])]
  expect described(runs) == "crack at 495 x1, crack at 500 x2"
}

test "a defect that's logged past the end is at the far manhole" {
  runs = [run(:upstream, [("crack", 1040)]), run(:downstream, [("crack", 5)])]
  expect described(runs) == "crack at 1000 x2"
}

test "a defect doesn't creep along the pipe with each run that sees it" {
  expect described([100, 108, 116].map(at => run(:upstream, [("crack", at)])))
    == "crack at 100 x2, crack at 116 x1"
}

fn cracks(start: Manhole, length_mm: Length, distances: [Millimetres]) -> Run {
  defects = distances.map(distance_mm => Sighting { defect_type: "crack", distance_mm })
  Run { start, length_mm, defects }
}

// Each defect's position and times seen, on a pipe of 100 m with a tolerance of 0.5 m.
fn listed(runs: [Run]) -> List<(Int, Int)> {
  merge(100_000, runs, scoring(500)).map(defect => (defect.position_mm, defect.times_seen))
}

test "a run that's blocked in a long row of cracks moves none of them" {
  blocked = cracks(:downstream, 50_100, List.filled_by(6, at => 48_000 + 400 * at))
  row = List.filled_by(31, at => Millimetres(40_000 + 400 * at))
  expect listed([blocked, cracks(:upstream, 60_000, row)])
    == row.map(position => (Int(position), if position >= 50_000 { 2 } else { 1 }))
}

test "the most matches come before the smallest distances" {
  runs = [
    cracks(:upstream, 50_500, [49_600, 50_000, 50_400]),
    cracks(:downstream, 50_100, [49_200, 49_600, 50_000]),
  ]
  expect listed(runs) == [(49_600, 2), (50_000, 2), (50_400, 2)]
}

type Kind = crack | roots
type Near = Int where 0 <= it <= 24
type Tolerance = Int where 0 <= it <= 6
data Logged { start: Manhole, sightings: List<(Kind, Near)> }

fn Logged.run(self) -> Run {
  run(@start, @sightings.map(((kind, distance)) => (kind.name, distance)))
}

test "no sighting is lost or counted twice" (logs: List<Logged>, tolerance: Tolerance) {
  merged = merge(20, logs.map(log => log.run()), scoring(tolerance))
  expect merged.all(defect => defect.times_seen <= logs.size)
  for kind in Kind.all {
    counts = logs.map(log => log.sightings.count(((seen, _)) => seen == kind))
    found = merged.filter(defect => defect.defect_type == kind.name)
    expect found.sum(defect => defect.times_seen) == counts.sum()
    expect found.size >= (counts.max() else 0)
  }
}

test "sending any run again adds no defect" (logs: List<Logged>, tolerance: Tolerance) {
  runs = logs.map(log => log.run())
  score = total_score(merge(20, runs, scoring(tolerance)))
  for again in runs {
    expect total_score(merge(20, runs + [again], scoring(tolerance))) == score
  }
}

test "two runs score the same in either order" (a: Logged, b: Logged, tolerance: Tolerance) {
  expect total_score(merge(20, [a.run(), b.run()], scoring(tolerance)))
    == total_score(merge(20, [b.run(), a.run()], scoring(tolerance)))
}

type Drift = Int where -10 <= it <= 10

test "a run back over the same defects adds none" (real: List<(Kind, Near, Drift)>) {
  there = run(:upstream, real.map(((kind, at, _)) => (kind.name, 100 + at)))
  back = run(:downstream, real.map(((kind, at, drift)) => (kind.name, 900 - at + drift)))
  merged = merge(1000, [there, back], scoring(10))
  expect merged.size == real.size and merged.all(defect => defect.times_seen == 2)
}

test "runs that measure exactly list each crack where it is, if one of two saw them all" (
  real: List<(Near, Bool)>,
) {
  // The cracks are 0.1 m apart or more, and the Bool says whether the other run saw one too.
  is_in_both = Map.of_pairs(real.map(((at, both)) => (Millimetres(100 * at), both)))
  all_of_them = cracks(:upstream, 100_000, is_in_both.keys())
  in_both = is_in_both.keys().filter(at => is_in_both[at])
  some_of_them = cracks(:downstream, 100_000, in_both.map(at => 100_000 - at))

  expected = is_in_both.map((at, both) => (Int(at), if both { 2 } else { 1 })).sorted()
  expect listed([some_of_them, all_of_them]) == expected
  expect listed([all_of_them, some_of_them]) == expected
}
