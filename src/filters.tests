import keys
import server/scenarios { anonymous }
import ./replies { bad_field }
import ./scenes { add_pipe, admin, contractor, get_accepted, run, server_keys, with_city }

with scenarios, Keys, keys.KeyChecks = server_keys()

test "a filter that's misspelt or empty is refused, and doesn't give every round's earnings" {
  with_city(() => {
    (crew, pipe) = (contractor("Acme"), add_pipe("Elm"))
    _ = get_accepted(crew, pipe, [run(:upstream, 100_000)])
    round = scenes.open_round("2027", [scenes.round_entry(pipe)])
    _ = get_accepted(crew, pipe, [run(:upstream, 10_000)])

    for (query, cents) in [("", 27_500), ("?after=&limit=5", 27_500), ("?round_id=2", 2500)] {
      expect crew.get("/earnings{query}").int_at("items.0.owed_cents") == cents
    }

    expect bad_field(crew.get("/earnings?round={round}")) == "round"
    expect bad_field(crew.get("/earnings?round_id=")) == "round_id"
    expect anonymous().get("/earnings?round={round}").status() == 401

    for (target, field) in [
      ("/earnings?contractor_id=1", "contractor_id"),
      ("/surveys?staus=accepted", "staus"),
      ("/surveys?status=", "status"),
      ("/pipes?name=", "name"),
      ("/rounds/1/pipes?unfinshed=true", "unfinshed"),
      ("/pipes/1/condition?round=1", "round"),
    ] {
      expect bad_field(admin().get(target)) == field
    }
  })
}

// Each route that has filters, with a valid value for each of them, and whether it has pages.
fn filtered_routes() -> List<(Text, List<(Text, Text)>, Bool)> {
  [
    ("/earnings", [("round_id", "1")], true),
    (
      "/surveys",
      [("status", "accepted"), ("pipe_id", "1"), ("round_id", "1"), ("contractor_id", "2")],
      true,
    ),
    ("/pipes", [("name", "Elm")], true),
    ("/rounds/1/pipes", [("unfinished", "true")], true),
    ("/pipes/1/condition", [("round_id", "1")], false),
  ]
}

type AnyName = Text where 1 <= it.char_count() <= 12

test "a route with filters takes its own, each with a value, and no other name" (drawn: AnyName) {
  set_time_limit(120s)
  with_city(() => {
    _ = add_pipe("Elm")
    every_filter = filtered_routes().flat_map(((_, filters, _)) => filters.map(((name, _)) => name))
    for (path, filters, has_pages) in filtered_routes() {
      valid = filters.map(((name, value)) => "{name}={value}").join("&")
      expect admin().get("{path}?{valid}&").status() == 200

      for name in Set.of(every_filter + [drawn, "after", "limit", "Round_id", "id"]) {
        is_filter = filters.any(((own, _)) => own == name)
        is_paging = has_pages and name is "after" | "limit"

        // An empty `after` asks for the first page, but `limit` has to be a number.
        refused: Text? = if is_paging and name == "after" { none } else { name }
        sent = name.percent_encode()
        for query in ["{sent}=", sent] {
          expect (path, query, bad_field(admin().get("{path}?{query}"))) == (path, query, refused)
        }

        if not is_filter and not is_paging {
          expect (path, bad_field(admin().get("{path}?{valid}&{sent}=1"))) == (path, refused)
        }
      }
    }
  })
}

test "a filter is checked after the caller and before the pipe, and only on a route that has some" {
  with_city(() => {
    (crew, pipe) = (contractor("Acme"), add_pipe("Elm"))
    expect crew.get("/pipes/999999/condition?round=1").status() == 403
    expect bad_field(scenes.reviewer("rita").get("/pipes/999999/condition?round=1")) == "round"
    for target in ["/rounds?x=1", "/defect-types?x=", "/pipes/{pipe}?x=1"] {
      expect crew.get(target).status() == 200
    }
  })
}
