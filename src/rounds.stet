// The city orders inspections in rounds, and each is paid for and scored by itself.
import server/db { Page }
import server/http { SignedIn }
import server/owned
import server/verbs { Verbs }
import ./access { Round, User }

pub fn add_routes(edit router: http.Router<User>) { router.read("GET /rounds", list_rounds) }

fn list_rounds(_: SignedIn<User>, paging: owned.Wanted<100>) -> Page<Round> {
  db.page<Round>(access.rounds(), "id", paging.page())
}
