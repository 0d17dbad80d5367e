// Places camera runs on one axis along a pipe. A position is in millimetres from the upstream
// manhole, while a distance is from whichever manhole the camera went in at.
import json { Json }
import sql { Row }

pub const max_mm = 10_000_000  // 10 km

pub type Millimetres = Int where 0 <= it <= max_mm
pub type Length = Int where 1 <= it <= max_mm

pub type Manhole = upstream | downstream
pub Manhole is Json
pub Manhole is Row

// A defect as the crew logged it.
pub data Sighting is Json, Row { defect_type: Text, distance_mm: Millimetres }

// One drive of the camera, from a manhole to wherever it stopped.
pub data Run is Json { start: Manhole, length_mm: Length, defects: List<Sighting> }
  where defects.all(defect => defect.distance_mm <= length_mm), "has a defect beyond its length_mm"

// The millimetres from `from_mm` up to `to_mm`. Two stretches that only touch share nothing.
pub data Stretch is Json, Row { from_mm: Millimetres, to_mm: Millimetres } where from_mm <= to_mm

pub fn Stretch.length(self) -> Millimetres { @to_mm - @from_mm }

// Whether it has the millimetre that begins at position `at`.
pub spec fn Stretch.has(self, at: Int) -> Bool { @from_mm <= at < @to_mm }

// Whether the camera passed through the millimetre of the pipe that begins at position `at`.
pub spec fn Run.saw(self, pipe_length: Int, at: Int) -> Bool {
  before_it = match @start {
    :upstream => at
    :downstream => pipe_length - at - 1
  }

  0 <= at < pipe_length and before_it < @length_mm
}

// A camera's cable slips and stretches, so a distance can be past the pipe's recorded length. That
// counts as the far manhole.
pub fn position(pipe_length: Length, start: Manhole, distance: Millimetres) -> Millimetres {
  claim result <= pipe_length
  claim if start is :upstream and distance <= pipe_length { result == distance }
  claim if start is :downstream and distance <= pipe_length { result + distance == pipe_length }
  claim if distance > pipe_length {
    result == if start is :upstream { pipe_length } else { 0 }
  }

  inside = min(distance, pipe_length)
  match start {
    :upstream => inside
    :downstream => pipe_length - inside
  }
}

// How far the longest run went past the pipe's recorded length.
pub fn overshoot(pipe_length: Length, runs: [Run]) -> Millimetres {
  // No run went further past the end than the reviewer is told.
  claim every run in runs { run.length_mm <= pipe_length + result }

  // An overshoot is only reported if a run really went that far.
  claim result == 0 or any run in runs { run.length_mm == pipe_length + result }

  longest = runs.max_by(run => run.length_mm) else return 0
  max(longest.length_mm - pipe_length, 0)
}

// Returns the stretch that no run saw, which is empty if the runs meet. Every run begins at a
// manhole, so there's never more than one such stretch.
pub fn unseen(pipe_length: Length, runs: [Run]) -> Stretch {
  claim result.to_mm <= pipe_length
  claim every at in 0..pipe_length {
    result.has(at) == every run in runs { not run.saw(pipe_length, at) }
  }

  var from_mm: Millimetres = 0, to_mm: Millimetres = pipe_length
  for run in runs {
    stopped_at = position(pipe_length, run.start, run.length_mm)
    match run.start {
      :upstream => from_mm = max(from_mm, stopped_at)
      :downstream => to_mm = min(to_mm, stopped_at)
    }
  }

  Stretch { from_mm, to_mm: max(from_mm, to_mm) }
}

// Whether the new runs saw any of the pipe that the present ones didn't.
pub fn sees_more(pipe_length: Length, new: [Run], present: [Run]) -> Bool {
  claim result == any at in 0..pipe_length {
    new.any(run => run.saw(pipe_length, at)) and not present.any(run => run.saw(pipe_length, at))
  }

  (gap, new_gap) = (unseen(pipe_length, present), unseen(pipe_length, new))
  gap.length() > 0 and (gap.from_mm < new_gap.from_mm or new_gap.to_mm < gap.to_mm)
}

// How much of the pipe two surveys both saw.
pub fn shared_length(pipe_length: Length, ours: [Run], theirs: [Run]) -> Millimetres {
  // Each millimetre that both saw counts once, and no other does.
  claim result == range_list(0, pipe_length).count(at => {
    ours.any(run => run.saw(pipe_length, at)) and theirs.any(run => run.saw(pipe_length, at))
  })

  // Nobody is told that more is shared than either survey's own `seen_mm`.
  claim result <= pipe_length - unseen(pipe_length, ours).length()
  claim result <= pipe_length - unseen(pipe_length, theirs).length()

  (our_gap, their_gap) = (unseen(pipe_length, ours), unseen(pipe_length, theirs))
  proof count_outside(our_gap, their_gap, pipe_length)

  in_both_gaps =
    max(min(our_gap.to_mm, their_gap.to_mm) - max(our_gap.from_mm, their_gap.from_mm), 0)
  pipe_length - (our_gap.length() + their_gap.length() - in_both_gaps)
}

// How many of the millimetres before `end` are in neither stretch.
proof fn count_outside(a: Stretch, b: Stretch, end: Millimetres) {
  claim range_list(0, end).count(at => not a.has(at) and not b.has(at))
    == end
      - max(min(a.to_mm, end) - a.from_mm, 0)
      - max(min(b.to_mm, end) - b.from_mm, 0)
      + max(min(min(a.to_mm, b.to_mm), end) - max(a.from_mm, b.from_mm), 0)
  decreases end

  if end > 0 { count_outside(a, b, end - 1) }
}

// How far a camera can go from a manhole before it reaches anything that the runs saw.
pub fn distance_to_seen(pipe_length: Length, runs: [Run], start: Manhole) -> Millimetres {
  gap = unseen(pipe_length, runs)
  is_at_manhole = match start {
    :upstream => gap.from_mm == 0
    :downstream => gap.to_mm == pipe_length
  }

  if is_at_manhole { gap.length() } else { 0 }
}

// Another survey shares something with ours exactly if one of its runs goes further than that. So
// the database can find the ones that overlap by their runs' lengths alone.
pub proof fn only_a_longer_run_overlaps(pipe_length: Length, ours: [Run], theirs: [Run]) {
  require not ours.is_empty()

  claim (shared_length(pipe_length, ours, theirs) > 0) == any run in theirs {
    run.length_mm > distance_to_seen(pipe_length, ours, run.start)
  }
}
