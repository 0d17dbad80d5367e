// Merges the sightings of several runs into a pipe's defects, and scores them.
part proofs/defects

import json { Json }
import sql { Row }
import ./axis { Length, Millimetres, Run }
import ./inserting
import ./pairing { Pair, count_between, is_in_order, is_pairing }

pub type Score = Int where 0 <= it <= 1_000_000

// What the city has set: how far apart two sightings of one defect may be, and each type's score.
pub data Scoring { tolerance_mm: Millimetres, scores: Map<Text, Score> }

// Its position is where the first run to see it put it.
pub data Defect is Json, Row {
  defect_type: Text,
  position_mm: Millimetres,
  times_seen: Int,
  score: Score,
}

// ## What a merge has to do
// Each rule is about the defects of one type, and each run's log of that type.

// Where the run put its sightings of this type, in order along the pipe.
spec fn log_of(run: Run, pipe_length: Length, defect_type: Text) -> List<Millimetres> {
  run.defects
    .filter(sighting => sighting.defect_type == defect_type)
    .map(sighting => axis.position(pipe_length, run.start, sighting.distance_mm))
    .sorted()
}

spec fn logs_of(runs: [Run], pipe_length: Length, defect_type: Text) -> [List<Millimetres>] {
  runs.map(run => log_of(run, pipe_length, defect_type))
}

spec fn of_type(defects: [Defect], defect_type: Text) -> [Defect] {
  defects.filter(defect => defect.defect_type == defect_type)
}

spec fn positions_of(defects: [Defect]) -> [Millimetres] {
  defects.map(defect => defect.position_mm)
}

spec fn sightings_in(defects: [Defect]) -> Int { defects.sum(defect => defect.times_seen) }

// No sighting is lost or counted twice, and no defect is made up.
spec fn accounts_for(defects: [Defect], logs: [List<Millimetres>]) -> Bool {
  sightings_in(defects) == logs.sum(log => log.size) and every defect in defects {
    1 <= defect.times_seen <= logs.size and any log in logs { log.has(defect.position_mm) }
  }
}

// Two defects that one run saw are never taken for one. However many sightings a run has in any
// stretch, there are as many defects within the tolerance of it.
spec fn keeps_apart(defects: [Millimetres], log: [Millimetres], tolerance: Int) -> Bool {
  every from: Int {
    every to: Int {
      count_between(log, from, to) <= count_between(defects, from - tolerance, to + tolerance)
    }
  }
}

// If several defects are within the tolerance of each other, then a single run logged as many
// around there. It says nothing of defects further apart, even if their sightings were closer.
spec fn repeats_none(defects: [Millimetres], logs: [List<Millimetres>], tolerance: Int) -> Bool {
  every from: Int {
    together = count_between(defects, from, from + tolerance)
    together == 0 or any log in logs {
      together <= count_between(log, from - tolerance, from + 2 * tolerance)
    }
  }
}

// Whether no way of pairing the two lists would leave fewer defects than this.
spec fn is_fewest(count: Int, first: [Millimetres], second: [Millimetres], tolerance: Int) -> Bool {
  every pairs: List<Pair> {
    if is_pairing(pairs, first, second, tolerance) {
      count <= first.size + second.size - pairs.size
    }
  }
}

// ## Merging

// Returns the defects in order along the pipe. Each run in turn is matched against what the earlier
// ones found, so its own sightings always stay separate defects.
pub fn merge(pipe_length: Length, runs: [Run], scoring: Scoring) -> List<Defect> {
  claim is_in_order(positions_of(result))
  claim every defect in result { scoring.scores.get(defect.defect_type) == some(defect.score) }
  claim every code: Text {
    accounts_for(of_type(result, code), logs_of(runs, pipe_length, code))
  }

  claim every code: Text {
    every log in logs_of(runs, pipe_length, code) {
      keeps_apart(positions_of(of_type(result, code)), log, scoring.tolerance_mm)
    }
  }

  claim every code: Text {
    repeats_none(
      positions_of(of_type(result, code)),
      logs_of(runs, pipe_length, code),
      scoring.tolerance_mm,
    )
  }

  // The first run's defects stay exactly where it put them.
  claim every code: Text {
    if logs_of(runs, pipe_length, code).first() is some(log) {
      keeps_apart(positions_of(of_type(result, code)), log, tolerance: 0)
    }
  }

  // With one run from each end, or any other two, all that can be matched is.
  claim every code: Text {
    if logs_of(runs, pipe_length, code) is [first, second] {
      is_fewest(of_type(result, code).size, first, second, scoring.tolerance_mm)
    }
  }

  by_type = merge_by_type(pipe_length, runs, scoring.tolerance_mm)
  var merged = List<Defect>()
  for defect_type, known in by_type {
    invariant every code: Text {
      is_listing(
        of_type(merged, code),
        if _rest.has(code) { Known {} } else { known_of(by_type, code) },
      )
    }

    score = scoring.scores.get(defect_type) else panic("a sighting's type is one of the city's")
    listed = known.list(defect_type, score)
    proof only_one_type(merged, listed, defect_type)
    merged.append(listed)
  }

  spec grouped = merged
  merged.sort_by(defect => (defect.position_mm, defect.defect_type[..]))
  prove every code: Text {
    accounts_for(of_type(merged, code), logs_of(runs, pipe_length, code))
      and positions_fit_logs(
        positions_of(of_type(merged, code)),
        logs_of(runs, pipe_length, code),
        scoring.tolerance_mm,
      )
  } by {
    prove is_permutation(of_type(merged, code), of_type(grouped, code))
    order_is_ignored(
      of_type(merged, code),
      of_type(grouped, code),
      known_of(by_type, code),
      logs_of(runs, pipe_length, code),
      scoring.tolerance_mm,
    )
  }

  merged
}

// The defects of one type so far, in order along the pipe, with an item in each list for each. A
// condition may have a great many runs, so these are bare numbers that are quick to move up.
data Known { positions: List<Millimetres> = [], times_seen: List<u32> = [] }

fn Known.list(self, defect_type: Text, score: Score) -> List<Defect> {
  proved require @times_seen.size == @positions.size
  claim is_listing(result, self)
  claim every defect in result { defect.defect_type == defect_type and defect.score == score }

  List.filled_by(@positions.size, at => Defect {
    defect_type,
    position_mm: @positions[at],
    times_seen: @times_seen[at],
    score,
  })
}

fn merge_by_type(pipe_length: Length, runs: [Run], tolerance: Millimetres) -> Map<Text, Known> {
  claim every code: Text { is_up_to_date(result, code, runs, pipe_length, tolerance) }

  var by_type = Map<Text, Known>()
  for at, run in runs {
    invariant every code: Text {
      is_up_to_date(by_type, code, runs[..at], pipe_length, tolerance)
    }

    prove every code: Text {
      if log_of(run, pipe_length, code).is_empty() {
        is_up_to_date(by_type, code, runs[..at + 1], pipe_length, tolerance)
      }
    } by {
      run_saw_none(known_of(by_type, code), code, runs, at, pipe_length, tolerance)
    }

    logged = positions_by_type(pipe_length, run)
    for defect_type, seen in logged {
      invariant every code: Text {
        if _rest.has(code) {
          is_up_to_date(by_type, code, runs[..at], pipe_length, tolerance)
        } else {
          is_up_to_date(by_type, code, runs[..at + 1], pipe_length, tolerance)
        }
      }

      edit known = by_type.get_or_insert(defect_type, Known {})
      spec before = known
      add_run(edit known, seen, tolerance)
      proof one_more_run(before, known, defect_type, runs, at, pipe_length, tolerance)
    }
  }

  by_type
}

// Adds what one run saw of a type to the known defects of that type.
fn add_run(edit known: Known, seen: [Millimetres], tolerance: Millimetres) {
  proved require is_in_order(known.positions), is_in_order(seen)
  proved require known.times_seen.size == known.positions.size
  claim is_fewest(known.positions.size, old known.positions, seen, tolerance)
  claim counts_follow_run(old known, known, seen)
  claim positions_follow_run(old known.positions, known.positions, seen, tolerance)

  pairs = pairing.pair_up(known.positions, seen, tolerance)
  count_seen_again(edit known.times_seen, pairs)

  fresh = pairing.unpaired(seen, pairs)
  places = fresh.map(new => known.positions.partition_point(position => position <= new))
  proof places_keep_order(known.positions, places, fresh)
  inserting.insert_all(edit known.positions, places, fresh)
  inserting.insert_all(edit known.times_seen, places, List.filled(fresh.size, u32(1)))
  proof fresh_positions_follow_run(pairs, old known.positions, known.positions, seen, tolerance)
}

fn count_seen_again(edit times_seen: List<u32>, pairs: [Pair]) {
  proved require pairs.all_distinct(pair => pair.known)
  claim times_seen.size == (old times_seen).size
  claim every at in 0..times_seen.size { 0 <= times_seen[at] - (old times_seen)[at] <= 1 }
  claim times_seen.sum() == (old times_seen).sum() + pairs.size

  for done, pair in pairs {
    invariant every later in pairs[done..] {
      if later.known < times_seen.size { times_seen[later.known] == (old times_seen)[later.known] }
    }

    times_seen[pair.known] += 1
  }
}

fn positions_by_type(pipe_length: Length, run: Run) -> Map<Text, List<Millimetres>> {
  claim every code: Text { (result.get(code) else []) == log_of(run, pipe_length, code) }

  var by_type = Map<Text, List<Millimetres>>()
  for at, sighting in run.defects {
    invariant every code: Text {
      (by_type.get(code) else []) == run.defects[..at]
        .filter(done => done.defect_type == code)
        .map(done => axis.position(pipe_length, run.start, done.distance_mm))
    }

    position = axis.position(pipe_length, run.start, sighting.distance_mm)
    by_type.get_or_insert(sighting.defect_type, []).push(position)
  }

  spec as_logged = by_type
  for _, edit positions in by_type {
    invariant every code: Text {
      if not _rest.has(code) {
        (by_type.get(code) else []) == (as_logged.get(code) else []).sorted()
      }
    }

    positions.sort()
  }

  by_type
}

// ## Scoring

pub fn total_score(defects: [Defect]) -> Int { defects.sum(defect => defect.score) }

// The total has the city's score once for each defect, however many runs saw it.
pub proof fn each_defect_scores_once(pipe_length: Length, runs: [Run], scoring: Scoring) {
  claim if merge(pipe_length, runs, scoring) returns merged {
    total_score(merged) == merged.sum(defect => scoring.scores.get(defect.defect_type) else 0)
  }
}
