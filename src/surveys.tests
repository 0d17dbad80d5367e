import keys
import server/scenarios
import ./scenes { add_pipe, admin, contractor, reviewer, run, server_keys, submit, with_city }

with scenarios, Keys, keys.KeyChecks = server_keys()

test "the city sees every survey but submits none, and a contractor sees only their own" {
  with_city(() => {
    (ann, bo, rita, pipe) = (contractor("ann"), contractor("bo"), reviewer("rita"), add_pipe("Elm"))
    id = submit(ann, pipe, [run(:upstream, 100)]).int_at("id")
    ann_id = rita.get("/surveys/{id}").int_at("contractor_id")

    expect rita.get("/surveys?status=submitted&pipe_id={pipe}").int_at("items.0.id") == id
    for filter in ["status=accepted", "pipe_id=99", "contractor_id=99"] {
      expect rita.get("/surveys?{filter}").int_at("items.size") == 0
    }

    expect bo.get("/surveys/{id}").status() == 404
    expect bo.get("/surveys?contractor_id={ann_id}").int_at("items.size") == 0
    expect submit(rita, pipe, [run(:upstream, 100)]).status() == 403
    expect submit(admin(), pipe, [run(:upstream, 100)]).status() == 403
  })
}
