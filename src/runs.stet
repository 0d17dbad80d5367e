// Saves and loads a survey's camera runs, exactly as the crew logged them.
import error
import sql { Row }
import server/db { Tx }
import server/row
import ./access { Contractor, Surveys }
import ./axis { Length, Manhole, Millimetres, Run, Sighting }

data SightingRow is Row { number: Int, defect_type: Text, distance_mm: Millimetres }

pub fn save(edit tx: Tx, contractor: Contractor, survey_id: Int, runs: [Run]) {
  check_defect_types(edit tx, runs)
  for run in runs {
    run_id = row.required(tx.execute_one<Int>("""
      insert into {contractor.writable_runs().under_parent(survey_id)} (start, length_mm)
      values ({run.start}, {run.length_mm}) returning id
      """))

    var rows = List<SightingRow>()
    for number, Sighting { defect_type, distance_mm } in run.defects {
      rows.push(SightingRow { number, defect_type, distance_mm })
    }

    _ = tx.insert_all(contractor.writable_sightings().under_parent(run_id), rows)
  }
}

// A foreign key refuses these too, but can't tell the contractor which one is wrong.
fn check_defect_types(edit tx: Tx, runs: [Run]) {
  codes = Set.of(tx.all<Text>("select code from {access.readable_defect_types()}"))
  for run_at, run in runs {
    if run.defects.find_where(sighting => not codes.has(sighting.defect_type)) is some(at) {
      fail error.with_field(
        error.bad_request("isn't one of the city's defect types", code: "unknown_defect_type"),
        "runs[{run_at}].defects[{at}].defect_type",
      )
    }
  }
}

data RunRow is Row { id: Int, start: Manhole, length_mm: Length }
data SightingOfRun is Row { run_id: Int, sighting: Sighting }

// This many runs have at most 50,000 sightings, which is little work and memory for one read.
const runs_per_read = 50

// Returns the runs of all these surveys, in the order that they were saved. A pipe may have any
// number, so other requests get a turn between reads.
pub fn load(edit tx: Tx, surveys: sql.Parents<Surveys>) -> List<Run> {
  var runs = List<Run>()
  all_runs = tx.all<RunRow>("select * from {access.readable_runs(surveys)} order by id")
  for batch in all_runs.chunks(runs_per_read) {
    rows = access.readable_sightings(surveys, batch.map(run => run.id))
    sightings = tx.all<SightingOfRun>("select * from {rows} order by run_id, number")
    for RunRow { id, start, length_mm } in batch {
      defects = sightings.filter(found => found.run_id == id).map(found => found.sighting)
      runs.push(Run { start, length_mm, defects })
    }
  }

  runs
}
