// Merges the sightings of several runs into a pipe's defects, and scores them.
import json { Json }
import sql { Row }
import ./axis { Length, Millimetres, Run }
import ./pairing

pub type Score = Int where 0 <= it <= 1_000_000

// What the city has set: how far apart two sightings of one defect may be, and each type's score.
pub data Scoring { tolerance_mm: Millimetres, scores: Map<Text, Score> }

// Its position is where the first run to see it put it.
pub data Defect is Json, Row {
  defect_type: Text,
  position_mm: Millimetres,
  times_seen: Int,
  score: Score,
}

// Returns the defects in order along the pipe. Each run in turn is matched against what the earlier
// ones found, so its own sightings always stay separate defects.
pub fn merge(pipe_length: Length, runs: [Run], scoring: Scoring) -> List<Defect> {
  var by_type = Map<Text, List<Defect>>()
  for run in runs {
    for defect_type, seen in positions_by_type(pipe_length, run) {
      score = scoring.scores.get(defect_type) else panic("a sighting's type is one of the city's")
      edit known = by_type.get_or_insert(defect_type, [])

      var is_new = List.filled(seen.size, true)
      for pair in pairing.pair_up(
        known.map(defect => defect.position_mm),
        seen,
        scoring.tolerance_mm,
      ) {
        known[pair.known].times_seen += 1
        is_new[pair.seen] = false
      }

      for at, position_mm in seen {
        if is_new[at] {
          known.push(Defect { defect_type, position_mm, times_seen: 1, score })
        }
      }

      known.sort_by_int(defect => defect.position_mm)
    }
  }

  var merged = List<Defect>()
  for _, found in by_type { merged.extend(found) }
  merged.sort_by(defect => (defect.position_mm, defect.defect_type[..]))
  merged
}

// Each list is in order along the pipe.
fn positions_by_type(pipe_length: Length, run: Run) -> Map<Text, List<Millimetres>> {
  var by_type = Map<Text, List<Millimetres>>()
  for sighting in run.defects {
    position = axis.position(pipe_length, run.start, sighting.distance_mm)
    by_type.get_or_insert(sighting.defect_type, []).push(position)
  }

  for _, edit positions in by_type { positions.sort() }
  by_type
}

pub fn total_score(defects: [Defect]) -> Int { defects.sum(defect => defect.score) }
