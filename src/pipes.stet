// The city's pipes, with their lengths and pay rates. Anyone who's signed in may read them.
import error
import json { Json }
import sql { Row }
import server/db { Page, Tx }
import server/http { Created, SignedIn }
import server/owned
import server/row
import server/row_ids { Id }
import server/verbs { Verbs }
import ./access { Admin, PipeRow, Pipes, User }
import ./axis { Length }
import ./filters
import ./pay { CentsPerMetre }

pub fn add_routes(edit router: http.Router<User>) {
  router.read("GET /pipes", list_pipes)
  router.read("GET /pipes/:id", show_pipe)
  router.change("POST /pipes", add_pipe)
}

// A pipe with its current round, and that round's length and rate.
pub data Pipe is Json, Row {
  id: Id<Pipes>,
  name: Text,
  upstream_manhole: Text,
  downstream_manhole: Text,
  length_mm: Length,
  rate_cents_per_m: CentsPerMetre,
  round_id: Int,
}

pub fn in_current_round() -> sql.Rows<Pipe> {
  """
    select pipe.*, round_pipe.length_mm, round_pipe.rate_cents_per_m
    from {access.readable_pipes()}
      join {access.readable_terms()}
        on round_pipe.round_id = pipe.round_id and round_pipe.pipe_id = pipe.id
    """
}

// Returns none if the pipe was never in the round.
pub fn length_in_round(edit tx: Tx, pipe_id: Int, round_id: Int) -> Length? {
  terms = access.readable_terms().where("round_id = {round_id} and pipe_id = {pipe_id}")
  tx.one<Length>("select length_mm from {terms}")
}

type Label = Text where 1 <= it.char_count() <= 100

data Filter is http.Query { name: Label? = none }

fn list_pipes(
  _: SignedIn<User>,
  request: http.Request,
  filter: Filter,
  paging: owned.Wanted<100>,
) -> Page<Pipe> {
  filters.check<Filter>(request, has_pages: true)
  var rows = in_current_round()
  if filter.name is some(name) { rows = rows.where("name = {name}") }
  db.page<Pipe>(rows, "id", paging.page())
}

fn show_pipe(_: SignedIn<User>, id: Int) -> Pipe {
  error.found(db.find<Pipe>(in_current_round(), id))
}

// What an admin says of a pipe, to add it or to correct it.
pub data PipeFields is Json {
  name: Label,
  upstream_manhole: Label,
  downstream_manhole: Label,
  length_mm: Length,
  rate_cents_per_m: CentsPerMetre,
}

// Builds the reply to a write. Reading the pipe back would cost a trip to the database, and
// conflict with other writers.
pub fn as_saved(take pipe: PipeRow, sent: PipeFields) -> Pipe {
  PipeRow { id, name, upstream_manhole, downstream_manhole, round_id } = take pipe
  PipeFields { length_mm, rate_cents_per_m, .. } = sent
  Pipe { id, name, upstream_manhole, downstream_manhole, length_mm, rate_cents_per_m, round_id }
}

// Every pipe begins in round 1. If the name is taken, the unique key makes the reply a 409.
fn add_pipe(admin: Admin, edit tx: Tx, new: PipeFields) -> Created<Pipe> {
  pipe = row.required(tx.execute_one<PipeRow>("""
    insert into {admin.writable_pipes()} (name, upstream_manhole, downstream_manhole)
    values ({new.name}, {new.upstream_manhole}, {new.downstream_manhole}) returning *
    """))

  tx.execute("""
    insert into {admin.writable_terms()}
      (round_id, pipe_id, length_mm, rate_cents_per_m, unpaid_to_mm)
    values ({pipe.round_id}, {pipe.id}, {new.length_mm}, {new.rate_cents_per_m}, {new.length_mm})
    """)

  Created(as_saved(pipe, new))
}
