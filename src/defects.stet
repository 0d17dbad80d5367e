// Merges the sightings of several runs into a pipe's defects, and scores them.
part proofs/defects

import json { Json }
import sql { Row }
import ./axis { Length, Millimetres, Run }
import ./pairing { Pair, count_between, is_in_order, is_pairing }

pub type Score = Int where 0 <= it <= 1_000_000

// What the city has set: how far apart two sightings of one defect may be, and each type's score.
pub data Scoring { tolerance_mm: Millimetres, scores: Map<Text, Score> }

// Its position is where the first run to see it put it.
pub data Defect is Json, Row {
  defect_type: Text,
  position_mm: Millimetres,
  times_seen: Int,
  score: Score,
}

// ## What a merge has to do
// Each rule is about the defects of one type, and each run's log of that type.

// Where the run put its sightings of this type, in order along the pipe.
spec fn log_of(run: Run, pipe_length: Length, defect_type: Text) -> List<Millimetres> {
  run.defects
    .filter(sighting => sighting.defect_type == defect_type)
    .map(sighting => axis.position(pipe_length, run.start, sighting.distance_mm))
    .sorted()
}

spec fn logs_of(runs: [Run], pipe_length: Length, defect_type: Text) -> [List<Millimetres>] {
  runs.map(run => log_of(run, pipe_length, defect_type))
}

spec fn of_type(defects: [Defect], defect_type: Text) -> [Defect] {
  defects.filter(defect => defect.defect_type == defect_type)
}

spec fn positions_of(defects: [Defect]) -> [Millimetres] {
  defects.map(defect => defect.position_mm)
}

spec fn sightings_in(defects: [Defect]) -> Int { defects.sum(defect => defect.times_seen) }

// No sighting is lost or counted twice, and no defect is made up.
spec fn accounts_for(defects: [Defect], logs: [List<Millimetres>]) -> Bool {
  sightings_in(defects) == logs.sum(log => log.size) and every defect in defects {
    1 <= defect.times_seen <= logs.size and any log in logs { log.has(defect.position_mm) }
  }
}

// Two defects that one run saw are never taken for one. However many sightings a run has in any
// stretch, there are as many defects within the tolerance of it.
spec fn keeps_apart(defects: [Millimetres], log: [Millimetres], tolerance: Int) -> Bool {
  every from: Int {
    every to: Int {
      count_between(log, from, to) <= count_between(defects, from - tolerance, to + tolerance)
    }
  }
}

// If several defects are within the tolerance of each other, then a single run logged as many
// around there. It says nothing of defects further apart, even if their sightings were closer.
spec fn repeats_none(defects: [Millimetres], logs: [List<Millimetres>], tolerance: Int) -> Bool {
  every from: Int {
    together = count_between(defects, from, from + tolerance)
    together == 0 or any log in logs {
      together <= count_between(log, from - tolerance, from + 2 * tolerance)
    }
  }
}

// Whether no way of pairing the two lists would leave fewer defects than this.
spec fn is_fewest(count: Int, first: [Millimetres], second: [Millimetres], tolerance: Int) -> Bool {
  every pairs: List<Pair> {
    if is_pairing(pairs, first, second, tolerance) {
      count <= first.size + second.size - pairs.size
    }
  }
}

// ## Merging

// Returns the defects in order along the pipe. Each run in turn is matched against what the earlier
// ones found, so its own sightings always stay separate defects.
pub fn merge(pipe_length: Length, runs: [Run], scoring: Scoring) -> List<Defect> {
  claim is_in_order(positions_of(result))
  claim every defect in result { scoring.scores.get(defect.defect_type) == some(defect.score) }
  claim every code: Text {
    accounts_for(of_type(result, code), logs_of(runs, pipe_length, code))
  }

  claim every code: Text {
    every log in logs_of(runs, pipe_length, code) {
      keeps_apart(positions_of(of_type(result, code)), log, scoring.tolerance_mm)
    }
  }

  claim every code: Text {
    repeats_none(
      positions_of(of_type(result, code)),
      logs_of(runs, pipe_length, code),
      scoring.tolerance_mm,
    )
  }

  // The first run's defects stay exactly where it put them.
  claim every code: Text {
    if logs_of(runs, pipe_length, code).first() is some(log) {
      keeps_apart(positions_of(of_type(result, code)), log, tolerance: 0)
    }
  }

  // With one run from each end, or any other two, all that can be matched is.
  claim every code: Text {
    if logs_of(runs, pipe_length, code) is [first, second] {
      is_fewest(of_type(result, code).size, first, second, scoring.tolerance_mm)
    }
  }

  by_type = merge_by_type(pipe_length, runs, scoring)
  var merged = List<Defect>()
  for _, found in by_type {
    invariant every code: Text {
      of_type(merged, code) == if _rest.has(code) { [] } else { by_type.get(code) else [] }
    }

    merged.extend(found)
  }

  spec grouped = merged
  merged.sort_by(defect => (defect.position_mm, defect.defect_type[..]))
  prove every code: Text {
    meets_rules(of_type(merged, code), logs_of(runs, pipe_length, code), scoring.tolerance_mm)
  } by {
    prove is_permutation(of_type(merged, code), of_type(grouped, code))
    order_is_ignored(
      of_type(merged, code),
      of_type(grouped, code),
      logs_of(runs, pipe_length, code),
      scoring.tolerance_mm,
    )
  }

  merged
}

fn merge_by_type(pipe_length: Length, runs: [Run], scoring: Scoring) -> Map<Text, List<Defect>> {
  claim every code: Text { has_merged(result, code, runs, pipe_length, scoring) }

  var by_type = Map<Text, List<Defect>>()
  for at, run in runs {
    invariant every code: Text { has_merged(by_type, code, runs[..at], pipe_length, scoring) }

    prove every code: Text {
      if log_of(run, pipe_length, code).is_empty() {
        has_merged(by_type, code, runs[..at + 1], pipe_length, scoring)
      }
    } by {
      run_saw_none(by_type.get(code) else [], code, runs, at, pipe_length, scoring)
    }

    logged = positions_by_type(pipe_length, run)
    for defect_type, seen in logged {
      invariant every code: Text {
        if _rest.has(code) {
          has_merged(by_type, code, runs[..at], pipe_length, scoring)
        } else {
          has_merged(by_type, code, runs[..at + 1], pipe_length, scoring)
        }
      }

      edit known = by_type.get_or_insert(defect_type, [])
      spec before = known
      add_run(edit known, defect_type, seen, scoring)
      proof one_more_run(before, known, defect_type, runs, at, pipe_length, scoring)
    }
  }

  by_type
}

// Adds what one run saw of a type to the known defects of that type.
fn add_run(edit known: List<Defect>, defect_type: Text, seen: [Millimetres], scoring: Scoring) {
  // The pairing only finds every pair if both lists are in order.
  proved require is_in_order(positions_of(known)), is_in_order(seen)
  claim is_fewest(known.size, positions_of(old known), seen, scoring.tolerance_mm)
  claim is_added(old known, known, defect_type, seen, scoring)
  claim is_placed(positions_of(old known), positions_of(known), seen, scoring.tolerance_mm)

  score = scoring.scores.get(defect_type) else panic("a sighting's type is one of the city's")
  pairs = pairing.pair_up(known.map(defect => defect.position_mm), seen, scoring.tolerance_mm)
  count_seen_again(edit known, pairs)

  fresh = pairing.unpaired(seen, pairs)
  known.extend(fresh.map(position_mm => Defect { defect_type, position_mm, times_seen: 1, score }))
  known.sort_by_int(defect => defect.position_mm)
  proof fresh_are_placed(
    pairs,
    positions_of(old known),
    positions_of(known),
    seen,
    scoring.tolerance_mm,
  )
}

fn count_seen_again(edit known: List<Defect>, pairs: [Pair]) {
  proved require pairs.all_distinct(pair => pair.known)
  claim are_same_defects(old known, known)
  claim sightings_in(known) == sightings_in(old known) + pairs.size

  for done, pair in pairs {
    invariant every later in pairs[done..] {
      if later.known < known.size { known[later.known] == (old known)[later.known] }
    }

    known[pair.known].times_seen += 1
  }
}

fn positions_by_type(pipe_length: Length, run: Run) -> Map<Text, List<Millimetres>> {
  claim every code: Text { (result.get(code) else []) == log_of(run, pipe_length, code) }

  var by_type = Map<Text, List<Millimetres>>()
  for at, sighting in run.defects {
    invariant every code: Text {
      (by_type.get(code) else []) == run.defects[..at]
        .filter(done => done.defect_type == code)
        .map(done => axis.position(pipe_length, run.start, done.distance_mm))
    }

    position = axis.position(pipe_length, run.start, sighting.distance_mm)
    by_type.get_or_insert(sighting.defect_type, []).push(position)
  }

  spec as_logged = by_type
  for _, edit positions in by_type {
    invariant every code: Text {
      if not _rest.has(code) {
        (by_type.get(code) else []) == (as_logged.get(code) else []).sorted()
      }
    }

    positions.sort()
  }

  by_type
}

// ## Scoring

pub fn total_score(defects: [Defect]) -> Int { defects.sum(defect => defect.score) }

// The total has the city's score once for each defect, however many runs saw it.
pub proof fn each_defect_scores_once(pipe_length: Length, runs: [Run], scoring: Scoring) {
  claim if merge(pipe_length, runs, scoring) returns merged {
    total_score(merged) == merged.sum(defect => scoring.scores.get(defect.defect_type) else 0)
  }
}
