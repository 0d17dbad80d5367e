// No route should be able to break these rules, so the tests write to the database themselves.
import keys
import sql
import server/scenarios
import server/test_db
import ./main
import ./scenes { add_pipe, contractor, run, server_keys, with_city }

with scenarios, Keys, keys.KeyChecks = server_keys()

// Survey 1 is accepted for the first 30 m of pipe 1, and survey 2 is waiting.
fn with_accepted_survey(scene: fn()) {
  with_city(() => {
    (ann, pipe, sent) =
      (contractor("ann"), add_pipe("Elm"), [run(:upstream, 30_000, [("crack", 5)])])
    expect scenes.get_accepted(ann, pipe, sent).status() == 200
    expect scenes.submit(ann, pipe, sent).status() == 201
    scene()
  })
}

// Returns why the database wouldn't commit these statements together, or none if it did.
fn refusal_of(statements: [Sql]) -> Text? {
  with db.Pool = db.new_pool(), db.Db = test_db.of_scene() {
    db.transaction(tx => {
      for statement in statements { tx.execute(db.unchecked(statement)) }
    }) catch e {
      return e.operator_message()
    }
  }

  none
}

fn are_refused_by(rule: Str, statements: [Sql]) -> Bool {
  refusal_of(statements) is some(reason) and reason.contains(rule)
}

fn is_refused_by(rule: Str, statement: Sql) -> Bool { are_refused_by(rule, [statement]) }

test "the database refuses to pay twice, or for more than the stretches" {
  with_accepted_survey(() => {
    expect is_refused_by(
      "paid_once",
      "insert into paid_stretch values (default, 2, 1, 29999, 40000, 1)",
    )
    expect is_refused_by(
      "payment_is_for_stretches",
      "insert into paid_stretch values (default, 1, 1, 30000, 40000, 1)",
    )
    expect is_refused_by("amount_is_at_rate", "insert into payment values (2, 0, 250, 1)")
    expect is_refused_by("accepted_has_payment", "insert into payment values (2, 0, 250, 0)")
  })
}

test "the database refuses any change to an accepted survey" {
  with_accepted_survey(() => {
    expect is_refused_by("accepted_survey_is_final", "update survey set revision = 2 where id = 1")
    expect is_refused_by("survey_id", "delete from survey where id = 1")
    expect is_refused_by(
      "payment_is_final",
      "update payment set rate_cents_per_m = 0, amount_cents = 0",
    )
    expect is_refused_by("payment", "delete from payment")
    expect is_refused_by(
      "paid_stretch_is_final",
      "update paid_stretch set from_mm = 1, to_mm = 30001",
    )
    expect is_refused_by("stretch", "delete from paid_stretch")
    expect is_refused_by("accepted_defect_is_final", "update accepted_defect set score = 0")
    expect is_refused_by("accepted_defect_stays", "delete from accepted_defect")
    expect is_refused_by("run_is_final", "update camera_run set length_mm = 9 where id = 1")
    expect is_refused_by(
      "no_run_added",
      "insert into camera_run values (default, 1, 'upstream', 9)",
    )
    expect is_refused_by("no_run_removed", "delete from camera_run where id = 1")
    expect is_refused_by(
      "sighting_is_final",
      "update sighting set distance_mm = 9 where run_id = 1",
    )
    expect is_refused_by("no_sighting_added", "insert into sighting values (1, 1, 'crack', 9)")
    expect is_refused_by("no_sighting_removed", "delete from sighting where run_id = 1")
  })
}

test "the database refuses an unpaid stretch that isn't what the payments left" {
  with_accepted_survey(() => {
    expect is_refused_by(
      "paid_and_unpaid_fill_pipe",
      "update round_pipe set unpaid_from_mm = 30001",
    )
    expect is_refused_by("paid_and_unpaid_fill_pipe", "update round_pipe set unpaid_to_mm = 99999")

    // This has the right length, in the wrong place.
    expect is_refused_by(
      "paid_is_in_pipe_and_not_unpaid",
      "update round_pipe set unpaid_from_mm = 29999, unpaid_to_mm = 99999",
    )

    oak: Sql = "insert into pipe values (9, 'Oak', 'MH-1', 'MH-2')"
    expect is_refused_by("pipe_is_in_its_round", oak)
    expect are_refused_by("paid_and_unpaid_fill_pipe", [
      oak,
      "insert into round_pipe values (1, 9, 100, 250, 1, 100)",
    ])
  })
}

// The statements of an acceptance whose stretches, total and amount all agree.
fn acceptance(id: Int, paid: [(Int, Int)], unpaid: (Int, Int), rate: Int = 250) -> List<Sql> {
  paid_mm = paid.sum(((from_mm, to_mm)) => to_mm - from_mm)
  var statements: List<Sql> = [
    "update round_pipe set unpaid_from_mm = {unpaid.0}, unpaid_to_mm = {unpaid.1}",
    "insert into payment values ({id}, {paid_mm}, {rate}, {paid_mm * rate / 1000})",
    "update survey set status = 'accepted', reviewer_id = 1 where id = {id}",
  ]

  for (from_mm, to_mm) in paid {
    statements.push("insert into paid_stretch values (default, {id}, 1, {from_mm}, {to_mm}, 1)")
  }

  statements
}

test "the database refuses to pay a survey for more or less than it was first to see" {
  with_accepted_survey(() => {
    sent = [run(:upstream, 50_000), run(:downstream, 20_000), run(:upstream, 10)]
    id = scenes.submit(contractor("bo"), 1, sent).int_at("id")

    // Pays from each end of the unpaid stretch, and leaves what's between the two positions.
    for (rule, from_mm, to_mm) in [
      ("paid_stretch_was_seen", 50_001, 80_000),
      ("paid_stretch_was_seen", 50_000, 79_999),
      ("nothing_seen_stays_unpaid", 49_999, 80_000),
      ("nothing_seen_stays_unpaid", 50_000, 80_001),
    ] {
      paid = [(30_000, from_mm), (to_mm, 100_000)]
      expect are_refused_by(rule, acceptance(id, paid, unpaid: (from_mm, to_mm)))
    }

    paid = [(30_000, 50_000), (80_000, 100_000)]
    unpaid = (50_000, 80_000)
    expect are_refused_by("payment_is_at_pipe_rate", acceptance(id, paid, unpaid, rate: 251))
    expect is_refused_by(
      "stretch_has_payment",
      "insert into paid_stretch values (default, {id}, 1, 30000, 50000, 1)",
    )

    expect refusal_of(acceptance(id, paid, unpaid)) is none
  })
}

test "the database refuses to pay past the end of the pipe" {
  with_accepted_survey(() => {
    id = scenes.submit(contractor("bo"), 1, [run(:upstream, 110_000)]).int_at("id")

    // The lengths add up, since this leaves out as much as it adds.
    past_end = acceptance(id, [(30_001, 100_001)], unpaid: (30_000, 30_000))
    expect are_refused_by("paid_is_in_pipe_and_not_unpaid", past_end)
    expect refusal_of(acceptance(id, [(30_000, 100_000)], unpaid: (100_000, 100_000))) is none
  })
}

test "the database takes a survey's scored defects only as it's being accepted" {
  with_accepted_survey(() => {
    rule = "no_defect_added_once_accepted"
    for id in [1, 2] {
      expect is_refused_by(rule, "insert into accepted_defect values ({id}, 1, 'crack', 900, 1, 3)")
    }

    // One late row spoils a statement, even inside another survey's acceptance.
    payment: Sql = "insert into payment values (2, 0, 250, 0)"
    own: Sql = "insert into accepted_defect values (2, 0, 'crack', 5, 1, 3)"
    status: Sql = "update survey set status = 'accepted', reviewer_id = 1 where id = 2"
    expect are_refused_by(rule, [payment, "{own}, (1, 1, 'crack', 900, 1, 3)", status])
    expect refusal_of([payment, own, status]) is none
  })
}

test "the database keeps a later round from changing an earlier one" {
  with_accepted_survey(() => {
    expect scenes.open_round("2027", [scenes.round_entry(1, 120_000, 400)]) == 2
    expect is_refused_by("survey_stays_in_its_round", "update survey set round_id = 2 where id = 2")
    expect is_refused_by("pipe_never_goes_back_a_round", "update pipe set round_id = 1")
    expect is_refused_by(
      "earlier_rounds_keep_their_terms",
      "update round_pipe set rate_cents_per_m = 400",
    )

    // This pipe has no accepted survey to lock its length.
    oak = add_pipe("Oak")
    _ = scenes.open_round("2028", [scenes.round_entry(oak)])
    expect is_refused_by(
      "earlier_rounds_keep_their_terms",
      "update round_pipe set length_mm = 9, unpaid_to_mm = 9 where pipe_id = {oak}",
    )

    // Both surveys are in round 1, so neither can be paid from round 2, or at its rate.
    expect is_refused_by(
      "stretch_is_in_survey_round",
      "insert into paid_stretch values (default, 1, 1, 0, 30000, 2)",
    )
    expect are_refused_by("payment_is_at_pipe_rate", [
      "insert into payment values (2, 0, 400, 0)",
      "update survey set status = 'accepted', reviewer_id = 1 where id = 2",
    ])
  })
}

test "an upgrade revokes a token that was stored for account 1, and no other" {
  earlier = Migrations.steps[..35]  // Those before first_admin_has_no_stored_token.
  stored: List<Sql> = [
    "update account set token_hash = sha256('second')",
    "insert into account (name, role, token_hash) values ('al', 'admin', sha256('own'))",
  ]

  test_db.run(main.main, earlier, inserts: stored, () => {
    expect scenes.with_token("eve", "second").get("/accounts").status() == 401
    expect scenes.with_token("al", "own").get("/accounts").status() == 200
    expect is_refused_by("no_stored_token", "update account set token_hash = 'x' where id = 1")
  })
}

test "an upgrade puts everything that's stored in round 1" {
  earlier = Migrations.steps[..36]  // Those before create_round.

  submitted: Sql = """
    insert into account (name, role, token_hash) values ('Acme', 'contractor', sha256('acme'));
    insert into defect_type values ('roots', 5);
    insert into pipe values (default, 'P', 'MH-1', 'MH-2', 100000, 250, 0, 100000);
    insert into survey (contractor_id, pipe_id) values (2, 1), (2, 1);
    insert into camera_run values (default, 1, 'upstream', 60000), (default, 2, 'upstream', 100000);
    insert into sighting values (1, 0, 'roots', 5000)
    """

  // The rules only take an acceptance as a whole, so it's one statement.
  first_accepted: Sql = """
    do $$ begin
      update pipe set unpaid_from_mm = 60000;
      insert into payment values (1, 60000, 250, 15000);
      insert into paid_stretch values (default, 1, 1, 0, 60000);
      insert into accepted_defect values (1, 0, 'roots', 5000, 1, 5);
      update survey set status = 'accepted', reviewer_id = 1 where id = 1;
    end $$
    """

  test_db.run(main.main, earlier, inserts: [submitted, first_accepted], () => {
    (acme, city) = (scenes.with_token("Acme", "acme"), scenes.admin())
    pipe = acme.get("/pipes/1")
    expect pipe.int_at("length_mm") == 100_000 and pipe.int_at("rate_cents_per_m") == 250
    for path in ["/pipes/1", "/surveys/1", "/surveys/2"] {
      expect acme.get(path).int_at("round_id") == 1
    }

    expect acme.get("/earnings").json_at("items.0")
      == `{"contractor_id":2,"name":"Acme","accepted_surveys":1,"accepted_mm":60000,"owed_cents":15000}`
    expect city.get("/pipes/1/condition").json_at("defects")
      == `[{"defect_type":"roots","position_mm":5000,"times_seen":1,"score":5}]`

    paid = scenes.accept(city, 2)
    expect paid.int_at("paid_mm") == 40_000 and paid.int_at("amount_cents") == 10_000
  })
}
