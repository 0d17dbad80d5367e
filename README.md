# Pipe survey acceptance service

Cities pay contractors to drive a camera through sewer pipes, and to log each defect that it passes. In this service a contractor submits that work as a survey, and the city accepts it or returns it. The service then says what each contractor is owed, and what condition each pipe is in. It's an HTTP API, which keeps its data in Postgres.

When a camera is blocked, the crew tries again from the opposite manhole, so the same part of a pipe is often seen more than once. The service places every run on one axis along the pipe, so that no stretch is paid for twice, and a defect that's seen from both ends is scored once.

## The main ideas
- A **pipe** joins two manholes. The city records its length, and the rate that it pays for each metre.
- A **run** is one drive of the camera, from either manhole to wherever it stopped. Each defect that the crew logs on it is a **sighting**.
- A **survey** is a contractor's runs on one pipe. The contractor can resubmit or withdraw it until it's accepted, and after that it never changes.
- **Accepting** a survey pays for the part of the pipe that it saw and that hasn't been paid for yet. Returning one sends it back with a reason.
- Sightings of one type in different runs are merged into one **defect** if they're within the city's **tolerance** of each other. A **score** adds up the city's score for each defect.
- A **round** is one inspection of some pipes, and is paid for and scored by itself. To have a pipe surveyed and paid for again, the city opens a new round.
- A pipe's **condition** is the defects and the score from all its accepted surveys in one round.

Lengths are whole millimetres, and money is whole cents. A `distance_mm` is measured from the manhole where its run began, and every other position from the upstream manhole.

## From submission to payment
You need Stet, Postgres 14 or later, curl 7.82 or later, jq and openssl. Start the server in one shell:

    export ADMIN_TOKEN=a-token-just-for-trying-it
    stet build
    DATA=$(mktemp -d) kit/bin/with-database tmp/main

It serves http://127.0.0.1:8080. So long as DATABASE_URL isn't set, the new DATA folder gives it an empty database of its own. `stet run` also starts the server, but keeps its data from one start to the next.

Run the rest in a second shell. First the admin adds a contractor, a reviewer, a type of defect and a pipe of 100 m, which pays 250 cents a metre. Each id comes from a reply, and the tag keeps the names unique, so you can run it more than once.

    admin=a-token-just-for-trying-it
    tag=$(openssl rand -hex 4)
    as() { token=$1; route=$2; shift 2; curl -s -w '\n' "127.0.0.1:8080$route" -H "Authorization: Bearer $token" "$@"; }

    crew=$(as $admin /accounts --json '{"name": "Acme", "role": "contractor"}' | jq -r .token)
    city=$(as $admin /accounts --json '{"name": "Rita", "role": "reviewer"}' | jq -r .token)
    as $admin /defect-types/roots -X PUT --json '{"score": 5}'
    pipe=$(as $admin /pipes --json '{"name": "Elm St '$tag'", "upstream_manhole": "MH-1",
      "downstream_manhole": "MH-2", "length_mm": 100000, "rate_cents_per_m": 250}' | jq .id)

Roots block the camera after 60 m, so the crew drives 45 m from the other end, and submits both runs.

    survey=$(as $crew /surveys --json '{"pipe_id": '$pipe', "runs": [
      {"start": "upstream", "length_mm": 60000, "defects": [{"defect_type": "roots", "distance_mm": 59800}]},
      {"start": "downstream", "length_mm": 45000, "defects": [{"defect_type": "roots", "distance_mm": 40000}]}]}' | jq .id)

The reviewer reads the survey. The two sightings are 0.2 m apart, so it has one defect, seen twice, and a score of 5. They accept the revision that they read.

    as $city /surveys/$survey
    as $city /surveys/$survey/accept --json '{"revision": 1}'

The camera drove 105 m, but the pipe is only 100 m long. So the crew's earnings show an `accepted_mm` of 100000, and `owed_cents` of 25000.

    as $crew /earnings

Later the admin opens a new round, at a new rate. The pipe has a `paid_mm` of 0 there, so it can be paid for again.

    round=$(as $admin /rounds --json '{"name": "Spring '$tag'",
      "pipes": [{"pipe_id": '$pipe', "rate_cents_per_m": 300}]}' | jq .id)
    as $city /rounds/$round/pipes

## Routes
Each route takes a bearer token, except `GET /healthz`. An account is a `contractor`, a `reviewer` or an `admin`, and "the city" means either of the last two.

| Route | Who may call it | What it does |
|-|-|-|
| `POST /accounts` | An admin | Adds an account, with a `name` and a `role`. |
| `GET /accounts` | An admin | Lists the accounts. |
| `POST`, `DELETE /accounts/:id/token` | An admin | Replaces or revokes an account's token. |
| `POST /pipes` | An admin | Adds a pipe. |
| `PUT /pipes/:id` | An admin | Corrects a pipe. |
| `POST /rounds` | An admin | Opens a round. |
| `PUT /defect-types/:code` | An admin | Sets a type's `score`, and adds the type if it's new. |
| `PUT /tolerance` | An admin | Sets `tolerance_mm`, which starts at 500. |
| `GET /pipes`, `/pipes/:id`, `/rounds`, `/defect-types`, `/tolerance` | Any account | Reads the city's records. |
| `POST /surveys` | A contractor | Submits a survey, with a `pipe_id` and `runs`. |
| `PUT /surveys/:id` | Its contractor | Submits new `runs` as the survey's next revision. |
| `DELETE /surveys/:id` | Its contractor | Withdraws the survey. |
| `GET /surveys` | Any account | Lists surveys. |
| `GET /surveys/:id` | Its contractor, or the city | Shows a survey in full. |
| `POST /surveys/:id/accept` | The city | Accepts a `revision`, and replies with the payment. |
| `POST /surveys/:id/return` | The city | Returns a `revision`, with a `reason`. |
| `GET /earnings` | Any account | Lists each contractor's `accepted_mm` and `owed_cents`. |
| `GET /rounds/:id/pipes` | The city | Shows how much of each pipe a round has paid for. |
| `GET /pipes/:id/condition` | The city | Shows a pipe's condition. |

A contractor's lists have only their own surveys and earnings. A list has up to 100 `items`, and if there are more, a `next` to send as `?after=`. An error is `{"error": …}`, sometimes with a `code` or a `field`. To retry a write safely, send it with an `Idempotency-Key` header.

Five routes have filters. On those, a query name that the route doesn't take, or a filter with an empty value, gets 400 with that name as `field`.
- `GET /pipes` finds a pipe by `name`.
- `GET /surveys` takes `status`, `pipe_id`, `round_id` and `contractor_id`.
- `GET /earnings` covers all rounds, or just the one in `round_id`.
- `GET /rounds/:id/pipes` keeps only the pipes with any length unpaid, if `unfinished` is `true`.
- `GET /pipes/:id/condition` takes a `round_id`.

## The rules in more detail
NOTES.md has the rules that must always hold, and the finer ones that aren't here.

### Accounts
An account's token is shown only once, in the reply that creates it. ADMIN_TOKEN signs in as account 1, and only changing that setting revokes it, so replacing or revoking that account's token gets 409.

### Surveys
A survey shows its `round_id`, its runs, the length that they saw as `seen_mm`, the merged `defects` and their `score`. An accepted one also has its `payment`, and any other has its `overlaps`.

A run that goes past the pipe's recorded length is taken, and `overshoot_mm` tells the reviewer by how much. Pay stops at the far manhole, and a defect that's logged beyond it is placed there.

`overlaps` lists the other surveys of the same pipe and round that saw any of what this one saw, whatever their status. The city sees every contractor's there, and a contractor only their own. Each entry has a `survey_id`, a `contractor_id`, a `status` and `shared_mm`. That's the length that both saw, paid for or not, by their present runs and their round's length, so surveys that only meet at a point don't overlap. The list is in order of id, and stops at 20. It has no effect on pay or scores.

### Merging defects
Runs are merged in the order that they were submitted. Each matches as many of the known defects as it can, and of the ways to do that, takes one whose distances have the smallest sum. A defect stays where the first run to see it put it. This has three side effects, shown here at a tolerance of 0.5 m.
- **The order of the runs can change the score.** Three runs with a crack at 50.0, 50.4 and 50.8 m score as two cracks, or as one if the first two runs are swapped.
- **Accepting an older survey can lower a condition's score,** since its runs are merged ahead of newer ones. Two surveys with a crack at 50.0 and at 50.8 m give two cracks, and accepting an older one with a crack at 50.4 m makes them one.
- **Defects of one type that are close together can be undercounted.** Take cracks at 49.6, 50.0, 50.4 and 50.8 m. A run that's blocked after the first three, and one from the other end that sees the last three, score as three cracks.

### Rounds
Every pipe begins in round 1. A new round takes a unique `name` and 1 to 1000 `pipes`. Each is a `pipe_id` with an optional `length_mm` and `rate_cents_per_m`, which default to the pipe's present ones. It becomes the current round of those pipes, with their whole length unpaid. **A round can't be undone,** so one that's opened by mistake still makes its pipes payable again.

A pipe shows its current `round_id`, with that round's length and rate. `GET /rounds/:id/pipes` lists each pipe that was ever in a round, with its length, rate, `paid_mm` and `amount_cents` there.

A new survey joins its pipe's current round. It may name that as `round_id`, and gets 409 `not_current_round` if it names any other.

A survey that isn't accepted yet when its pipe moves on is **left over.** It can still be accepted, returned, withdrawn or resubmitted, and is paid by its own round's length and rate. But new runs that see anything that its present ones don't, on that length, get 409 `round_closed`.

### Corrections
A correction sends all the fields of a new pipe. Its length and rate are for the pipe's current round only, so an earlier round's can't be corrected once the pipe has moved on. It may name the current round as `round_id`, and has to if it changes the length or rate of a pipe that's past round 1. If it then names none, or if it ever names another round, it gets 409 `not_current_round`.

### Conditions
A condition has the defects and the score from one round's accepted surveys together, and any stretch that's still `unseen`. Unless a `round_id` is given, it's for the newest round in which the pipe has an accepted survey, or else for its current round.

## Known limits
- **A very dense survey can get 500.** The densest that's allowed has 10 runs of 1000 cracks within a metre, as in `densest_survey` in test/two_servers.py. It takes about 0.15 s to read, and a request may use 250 ms of CPU time. Twice, a request for a survey of that shape took about 0.5 s and got 500. One was a read, and the other an acceptance, which wasn't saved. Hundreds of repeats passed.
- **A large condition is slow.** One is always answered up to 300,000 sightings, counted over the round's accepted surveys of that pipe, in up to as many runs. With that many crowded together, four readers at once waited 2 to 4 s. If each sighting has a run of its own, it takes about half a minute.
- **A larger condition can get 507.** It has to fit in a request's 256 MiB, which holds about 900,000 different defects, or 3 million sightings of far fewer. It also has to finish in two minutes, or else its 507 has the code `took_too_long`. It never gets 500 for its size.

## What's proved, and what's only tested
### Proved
These hold for every input. The proofs say that an answer is right whenever one is given. They can't see into SQL, so it's only tested that the right rows are loaded and saved, and that a valid request succeeds.
- **Pay** (src/pay.stet). Given a pipe's unpaid stretch in a round and a survey's runs, each millimetre that's unpaid and that a run saw is paid for once, and nothing else is. What's paid for leaves the unpaid stretch, so the same runs then earn nothing. The amount is that length at the rate, rounded down to a cent.
- **The axis** (src/axis.stet). A distance from either manhole is put at the right position on the pipe. The overshoot is exactly how far the longest run went past the end, or 0 if none did.
- **Shared length** (src/axis.stet). Given a pipe's length and two surveys' runs, each millimetre of the pipe that both saw is counted once, and no other is. It's never more than either saw.
- **Seeing more** (src/axis.stet). Given a pipe's length and a survey's present and new runs, the new ones are found to see more exactly if they saw a millimetre of the pipe that the present ones didn't.
- **Pairing** (src/pairing.stet). A run's sightings of one type are paired with the known defects so that each pair is within the tolerance, and nothing is in two pairs. No other way of pairing them has more pairs, or as many with a smaller sum of distances. That needs both lists to be in order, and the merge is proved to pass them in order.
- **Merging** (src/defects.stet). After any number of runs, the defects are in order along the pipe, each has its type's score, and the total has that score once for each. These hold for each type by itself:
  - The defects' `times_seen` add up to the number of sightings. Each defect is where some run put it, and the first run's defects never move.
  - Two defects that one run saw are never scored as one. However many sightings a run has in a stretch, there are at least as many defects within the tolerance of that stretch.
  - With exactly two runs in all, a defect that both saw is scored once: no way of pairing their sightings within the tolerance would leave fewer defects. For a pipe's condition, that means two runs among all the round's accepted surveys.
  - With three or more runs, less is proved. If several defects end up within the tolerance of each other, then one run logged at least that many within the tolerance of that stretch. Two runs' sightings that are within the tolerance can still be scored as two defects, as "Merging defects" shows above.
- **The checks before a write** (src/reviews.stet, src/submissions.stet and src/corrections.stet). Accepting and returning write nothing until they have found the survey submitted, at the revision that the reviewer named. Resubmitting and withdrawing write nothing until they have found it not accepted. If a new survey or a correction names a round, nothing is written until that's found to be its pipe's current one. A correction that names none writes nothing until it has found the pipe in round 1, or with the length and rate that were sent.

### Checked by the database
Postgres checks these on every write, whichever route or program makes it (src/database.stet).
- In each of its rounds, each millimetre of a pipe is in exactly one paid stretch or else in its unpaid stretch, and no paid stretch goes past its end.
- A new payment is at its pipe's rate in its survey's round, and for its own stretches in that round. Its survey's runs saw all of those, and saw nothing that's left unpaid there.
- A survey never moves to another round, a pipe never goes back to an earlier one, and only its current round's length and rate can change.
- An accepted survey's row, runs, sightings, payment and scored defects can't be altered, removed or added to.
- Account 1 has no stored token.

### Checked on every call
A survey, an entry in `overlaps` or a line of earnings is only shown to its own contractor or to the city. The three routes that show them test each row's contractor, and fail with 500 rather than show another's. It's proved that they make that check. Whose token a request has, and whether that account is the city's, is only tested.

### Only tested
src/model.tests compares the server with a simple model, over generated series of submissions, decisions, corrections and new rounds. It checks these:
- A contractor's earnings are the sum of their own payments, in all rounds or in one, and a round's list of pipes adds up the same payments.
- A new survey joins its pipe's current round and is shown on that round's length. A condition has the right round, and no other's sightings.
- A survey that's left over is refused if it would see more, and otherwise can be resubmitted.
- `overlaps` has the right surveys, in order, and never the survey itself or one of another pipe or round. Each is measured by its present runs, on its round's length.

Other tests check these:
- `overlaps` stops at 20, and leaves out none of the first 20.
- A misspelt or empty filter is refused.
- A round opens with all its pipes or not at all, and an upgrade keeps what was stored.
- The runs, defects and payment that are shown with a survey are its own, and only the right accounts may call each route.
- Every route that writes refuses a token that was revoked or replaced while its request was under way.
- A contractor can't infer another's work from a reply or a refusal, with two exceptions. A new survey's id shows how many have been submitted in all, and a payment shows which stretches had already been paid for, though not to whom.
- A decision changes nothing but its own survey, its payment and defects, and its pipe's unpaid stretch in its own round.
- The merge counts each sighting toward the defect that the pairing chose, and keeps a later run's defects where it put them. Sending a run again adds no defect.
- Runs, scores and defects are saved and loaded intact, and valid requests succeed. Races, retries and crashes break no rule.
- A condition of 300,000 sightings is answered, however they're spread, and a larger one is answered or gets 507. slow/long_history.py tries that with four readers at once, and is run by hand.

## Running it for real
`stet release` builds the program into out/. It needs DATABASE_URL and a secret ADMIN_TOKEN, such as one from `openssl rand -hex 16`, and also reads HOST and PORT. Several copies can share one database.

To upgrade from a build without rounds, stop its copies first. The new build puts everything that's stored in round 1. After that, an older build can't start, and one that's still running fails on pipes and surveys.

AGENTS.md says where things are in the code, and how to change it.
