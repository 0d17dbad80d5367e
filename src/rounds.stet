// The city orders inspections in rounds, and each is paid for and scored by itself.
import error
import json { Json }
import sql { Row }
import server/db { Page, Tx }
import server/http { Created, SignedIn }
import server/owned
import server/row
import server/row_ids { Id }
import server/verbs { Verbs }
import ./access { Admin, Rounds, Terms, User }
import ./axis { Length }
import ./pay { CentsPerMetre }
import ./pipes { Pipe }

pub fn add_routes(edit router: http.Router<User>) {
  router.read("GET /rounds", list_rounds)
  router.with(http.Options { max_body: 1 << 20 }, large => large.change("POST /rounds", open_round))
}

data Round is Json, Row { id: Id<Rounds>, name: Text }

fn list_rounds(_: SignedIn<User>, paging: owned.Wanted<100>) -> Page<Round> {
  db.page<Round>(access.readable_rounds(), "id", paging.page())
}

// The migrations add this round, and every pipe begins in it.
pub const first_round_id = 1

// A caller names the round that they have in mind, since another may have opened in the meantime.
pub fn check_is_current(pipe: Pipe, named: Int?) {
  claim succeeds == (named is none or named == pipe.round_id)

  if named is some(round_id) and round_id != pipe.round_id {
    fail error.conflict("the pipe is in round {pipe.round_id}", code: "not_current_round")
  }
}

// ## Opening a round

type Name = Text
  where not it.is_blank() and it.char_count() <= 100,
    "must have 1 to 100 characters, and not be blank"

// A length or a rate that's left out is the pipe's present one.
data Entry is Json {
  pipe_id: Int,
  length_mm: Length? = none,
  rate_cents_per_m: CentsPerMetre? = none,
}

type Entries = List<Entry> where 1 <= it.size <= 1000, "must be 1 to 1000 pipes"

data NewRound is Json { name: Name, pipes: Entries }

// The unpaid stretch begins at 0, by default.
data NewRoundPipe is Row { terms: Terms, unpaid_to_mm: Length }

// If the name is taken, the unique key makes the reply a 409.
fn open_round(admin: Admin, edit tx: Tx, new: NewRound) -> Created<Round> {
  ids = new.pipes.map(entry => entry.pipe_id)
  found = tx.all<Pipe>("select * from {pipes.in_current_round().where("id = any({ids})")}")
  present = in_listed_order(ids, found)

  round = row.required(
    tx.execute_one<Round>(
      "insert into {admin.writable_rounds()} (name) values ({new.name}) returning *"
    )
  )

  round_id = round.id.value
  var rows = List<NewRoundPipe>()
  for at, entry in new.pipes {
    length_mm = entry.length_mm else present[at].length_mm
    rate_cents_per_m = entry.rate_cents_per_m else present[at].rate_cents_per_m
    terms = Terms { round_id, pipe_id: entry.pipe_id, length_mm, rate_cents_per_m }
    rows.push(NewRoundPipe { terms, unpaid_to_mm: length_mm })
  }

  _ = tx.insert_all(admin.writable_terms(), rows)
  tx.must_change("update {admin.writable_pipes()} set round_id = {round_id} where id = any({ids})")
  Created(round)
}

// Returns the pipe for each id. The database refuses an unknown or a repeated one too, but can't
// tell the admin which entry is wrong.
fn in_listed_order(ids: [Int], found: [Pipe]) -> List<Pipe> {
  var unlisted = Map.of(found, pipe => (pipe.id.value, pipe)), listed = List<Pipe>()
  for at, id in ids {
    listed.push(
      error.check_field(
        "pipes[{at}].pipe_id",
        unlisted.swap_remove(id),
        "must be one of the city's pipes, and listed only once",
      )
    )
  }

  listed
}
