import keys
import server/scenarios { Reply, anonymous }
import ./scenes { add_pipe, admin, contractor, get_accepted, run, server_keys, with_city }

with scenarios, Keys, keys.KeyChecks = server_keys()

// The field that a 400 names, or none for any other reply.
fn bad_field(reply: Reply) -> Text? {
  if reply.status() == 400 { reply.text_at("field") } else { none }
}

test "a filter that's misspelt or empty is refused, and doesn't give every round's earnings" {
  with_city(() => {
    (crew, pipe) = (contractor("Acme"), add_pipe("Elm"))
    _ = get_accepted(crew, pipe, [run(:upstream, 100_000)])
    round = scenes.open_round("2027", [scenes.entry(pipe)])
    _ = get_accepted(crew, pipe, [run(:upstream, 10_000)])

    for (query, cents) in [("", 27_500), ("?after=&limit=5", 27_500), ("?round_id=2", 2500)] {
      expect crew.get("/earnings{query}").int_at("items.0.owed_cents") == cents
    }

    expect bad_field(crew.get("/earnings?round={round}")) == "round"
    expect bad_field(crew.get("/earnings?round_id=")) == "round_id"
    expect anonymous().get("/earnings?round={round}").status() == 401

    for (target, field) in [
      ("/earnings?contractor_id=1", "contractor_id"),
      ("/surveys?staus=accepted", "staus"),
      ("/surveys?status=", "status"),
      ("/pipes?name=", "name"),
      ("/rounds/1/pipes?unfinshed=true", "unfinshed"),
      ("/pipes/1/condition?round=1", "round"),
    ] {
      expect bad_field(admin().get(target)) == field
    }
  })
}
