# Pipe survey acceptance service

An HTTP service on Postgres, where contractors submit sewer camera surveys and the city accepts or returns them. Runs from opposite manholes are placed on one axis along the pipe, so that no stretch is paid for twice and no defect is scored twice. The city orders inspections in rounds, and each round is paid for and scored by itself. Lengths are whole millimetres, and money is whole cents.

## Running it
Postgres 14 or later has to be installed.

    export ADMIN_TOKEN=$(openssl rand -hex 16)
    stet run        # serves http://127.0.0.1:8080, on a development database

`stet release` builds the program into out/. It needs ADMIN_TOKEN and DATABASE_URL, and also reads HOST and PORT. Several copies can share one database.

**Upgrading from a build without rounds:** stop its copies first. The new build puts everything that's stored in round 1. After that, an older build can't start, and one that's still running fails on pipes and surveys.

With the same ADMIN_TOKEN in another shell, this takes one survey from start to finish:

    as() { token=$1; path=$2; shift 2; curl -s "127.0.0.1:8080$path" -H "Authorization: Bearer $token" "$@"; }
    crew=$(as $ADMIN_TOKEN /accounts --json '{"name": "Acme", "role": "contractor"}' | jq -r .token)
    city=$(as $ADMIN_TOKEN /accounts --json '{"name": "Rita", "role": "reviewer"}' | jq -r .token)
    as $ADMIN_TOKEN /defect-types/roots -X PUT --json '{"score": 5}'
    as $ADMIN_TOKEN /pipes --json '{"name": "Elm St 1", "upstream_manhole": "MH-1",
      "downstream_manhole": "MH-2", "length_mm": 100000, "rate_cents_per_m": 250}'

    as $crew /surveys --json '{"pipe_id": 1, "runs": [
      {"start": "upstream", "length_mm": 60000, "defects": [{"defect_type": "roots", "distance_mm": 59800}]},
      {"start": "downstream", "length_mm": 45000, "defects": [{"defect_type": "roots", "distance_mm": 40000}]}]}'
    as $city /surveys/1                                  # one defect, seen twice, with a score of 5
    as $city /surveys/1/accept --json '{"revision": 1}'  # pays for 100 m, though the camera drove 105
    as $crew /earnings                                   # "accepted_mm":100000,"owed_cents":25000

    as $ADMIN_TOKEN /rounds --json '{"name": "2027", "pipes": [{"pipe_id": 1, "rate_cents_per_m": 300}]}'
    as $city /rounds/2/pipes                             # "paid_mm":0, so it can be paid for again

## Routes
Each takes a bearer token. An account is a `contractor`, a `reviewer` or an `admin`, and "city" means either of the last two.

| Route | Who | What |
|-|-|-|
| `POST /accounts` | admin | Takes `name` and `role`. The reply has the token, which is shown only once |
| `GET /accounts` | admin | Lists the accounts |
| `POST`, `DELETE /accounts/:id/token` | admin | Replaces or revokes a token. Account 1 gets 409, since its token is ADMIN_TOKEN |
| `POST /pipes`, `PUT /pipes/:id` | admin | Adds or corrects a pipe, with all the fields shown above. A new pipe is in round 1, and a corrected length or rate is for its current round only. A correction may name that round as `round_id`, and has to if it changes the length or rate of a pipe that's past round 1. Without it then, or with another round, it gets 409 `not_current_round` |
| `POST /rounds` | admin | Takes a unique `name` and 1 to 1000 `pipes`, each a `pipe_id` with an optional `length_mm` and `rate_cents_per_m`, which default to its present ones. It becomes their current round |
| `PUT /defect-types/:code` | admin | Takes `score`, and adds the type if it's new |
| `PUT /tolerance` | admin | Takes `tolerance_mm`, which starts at 500 |
| `GET /pipes`, `/pipes/:id`, `/rounds`, `/defect-types`, `/tolerance` | any | Reads those. A pipe has its current `round_id`, with that round's length and rate. `?name=` finds a pipe |
| `POST /surveys` | contractor | Takes `pipe_id` and `runs`. If it names a `round_id` that isn't the pipe's current one, it gets 409 |
| `PUT /surveys/:id` | its contractor | Takes new `runs`, and submits them as the next revision, unless the survey is accepted. Once its pipe is in a later round, runs that see anything that its present ones don't, on its own round's length, get 409 `round_closed` |
| `DELETE /surveys/:id` | its contractor | Withdraws the survey, unless it's accepted |
| `GET /surveys` | any | Lists a contractor's own, or all for the city. Filters: `status`, `pipe_id`, `round_id`, `contractor_id` |
| `GET /surveys/:id` | its contractor, city | Its `round_id`, the runs, `seen_mm`, `overshoot_mm`, the merged `defects`, the `score`, and its `payment` if it's accepted or else its `overlaps` |
| `POST /surveys/:id/accept` | city | Takes the `revision` that was reviewed, and replies with the payment |
| `POST /surveys/:id/return` | city | Takes `revision` and `reason` |
| `GET /earnings` | any | Each contractor's `accepted_mm` and `owed_cents`, in all rounds or in `?round_id=`. A contractor gets only their own |
| `GET /rounds/:id/pipes` | city | Each pipe that was ever in the round, with that round's length, rate, `paid_mm` and `amount_cents`. `?unfinished=true` keeps those with any length unpaid |
| `GET /pipes/:id/condition` | city | The defects and score from one round's accepted surveys together, and any stretch still `unseen`. It's for `?round_id=`, or else the newest round with an accepted survey, or else the current one |

A `distance_mm` is from the manhole where its run began, and every other position is from the upstream manhole. A list has up to 100 `items`, and if there are more, a `next` to send as `?after=`. On the five routes that have filters, a query name that the route doesn't take, or a filter with an empty value, gets 400 with that name as `field`. An error is `{"error": …}`, sometimes with a `code` or a `field`. To retry a write safely, send it with an `Idempotency-Key` header. `GET /healthz` needs no token.

**A run that overshoots** the recorded length is taken, and the reviewer sees by how much. Pay stops at the far manhole, and a defect that's logged beyond it is placed there. NOTES.md has the finer rules.

**Runs are merged in the order that they were submitted.** Each matches as many of the known defects as it can, and of the ways to do that, takes one whose distances have the smallest sum. That has two side effects:
- **Defects of one type that are within the tolerance of each other can be undercounted.** With cracks at 49.6, 50.0, 50.4 and 50.8 m, a run that's blocked after the first three and one from the other end that sees the last three score as three cracks.
- **Accepting an older survey can lower a condition's score,** since its runs are merged ahead of newer ones. Two surveys with a crack at 50.0 and at 50.8 m give two cracks, and accepting an older one with a crack at 50.4 m makes them one.

**A condition is always answered up to 300,000 sightings,** counted over the round's accepted surveys of that pipe, in up to as many runs. That takes about a second, or half a minute if each sighting has a run of its own. A larger one is answered if it fits in a request's 256 MiB and in two minutes, and otherwise gets 507.

**`overlaps`** lists the other surveys of the same pipe and round that saw any of what this one saw, whatever their status. The city sees every contractor's there, and a contractor only their own. Each entry has `survey_id`, `contractor_id`, `status` and `shared_mm`, which is the length that both saw, paid for or not, by their present runs and their round's length. Surveys that only meet at a point don't overlap. The list is in order of id and stops at 20. It's only for information, and has no effect on pay or scores.

**A round can't be undone,** so one that's opened by mistake still makes its pipes payable again. **An earlier round's length and rate can't be corrected** once the pipe has moved on, and a survey that's left over from that round is paid by them.

## What's proved, and what's only tested
**Proved,** for every input. The proofs say that an answer is right whenever one is given. They can't see into SQL, so that the right rows are loaded and saved is only tested, as is that a valid request succeeds.
- **Pay** (src/pay.stet). Given a pipe's unpaid stretch in a round and a survey's runs, each millimetre that's unpaid and that a run saw is paid for once, and nothing else is. What's paid for leaves the unpaid stretch, so the same runs then earn nothing. The amount is that length at the rate, rounded down to a cent.
- **The axis** (src/axis.stet). A distance from either manhole is put at the right position on the pipe. The overshoot is exactly how far the longest run went past the end, or 0 if none did.
- **Shared length** (src/axis.stet). Given a pipe's length and two surveys' runs, each millimetre of the pipe that both saw is counted once, and no other is. It's never more than either saw.
- **Seeing more** (src/axis.stet). Given a pipe's length and a survey's present and new runs, the new ones are found to see more exactly if they saw a millimetre of the pipe that the present ones didn't.
- **Pairing** a run's sightings of one type with the known defects (src/pairing.stet). Each pair is within the tolerance, and nothing is in two pairs. No other way of pairing them has more pairs, or as many with a smaller sum of distances. That needs both lists to be in order, and the merge is proved to pass them in order.
- **Merging** any number of runs (src/defects.stet). The defects are in order along the pipe, each has its type's score, and the total has that score once for each. For each type by itself:
  - The defects' `times_seen` add up to the number of sightings. Each defect is where some run put it, and the first run's defects never move.
  - Two defects that one run saw are never scored as one. However many sightings a run has in a stretch, there are at least as many defects within the tolerance of that stretch.
  - With exactly two runs in all, a defect that both saw is scored once: no way of pairing their sightings within the tolerance would leave fewer defects. For a pipe's condition, that means two runs among all the round's accepted surveys.
  - With three or more runs, less is proved. If several defects end up within the tolerance of each other, then one run logged at least that many within the tolerance of that stretch. Two runs' sightings that are within the tolerance can still be scored as two defects, as NOTES.md shows.
- **The checks before a write** (src/reviews.stet, src/surveys.stet and src/pipes.stet). Accepting and returning write nothing until they have found the survey submitted, at the revision that the reviewer named. Resubmitting and withdrawing write nothing until they have found it not accepted. If a new survey or a correction names a round, nothing is written until that's found to be its pipe's current one. A correction that names none writes nothing until it has found the pipe in round 1, or with the length and rate that were sent.

**Checked by the database** on every write, whichever route or program makes it (src/database.stet):
- In each of its rounds, each millimetre of a pipe is in exactly one paid stretch or else in its unpaid stretch, and no paid stretch goes past its end.
- A new payment is at its pipe's rate in its survey's round, and for its own stretches in that round. Its survey's runs saw all of those, and saw nothing that's left unpaid there.
- A survey never moves to another round, a pipe never goes back to an earlier one, and only its current round's length and rate can change.
- An accepted survey's row, runs, sightings, payment and scored defects can't be altered, removed or added to.
- Account 1 has no stored token.

**Checked on every call:** a survey, an entry in `overlaps` or a line of earnings is only shown to its own contractor or to the city. The three routes that show them test each row's contractor, and fail with 500 rather than show another's. It's proved that they make that check. Whose token a request has, and whether that account is the city's, is only tested.

**Only tested:**
- That a contractor's earnings are the sum of their own payments, in all rounds or in one, and that a round's list of pipes adds up the same payments. The server is compared with a model over generated series of submissions, decisions, corrections and new rounds.
- That a new survey joins its pipe's current round and is shown on that round's length, and that a condition has the right round and no other's sightings.
- That a survey that's left over from an earlier round is refused if it would see more, and otherwise can be resubmitted. The model covers that.
- That `overlaps` has the right surveys, in order: never the survey itself, nor one of another pipe or round, and none left out of the first 20. Also that each is measured by its present runs, on its round's length. The model covers all of that but the limit of 20.
- That a misspelt or empty filter is refused.
- That a round opens with all its pipes or not at all, and that an upgrade keeps what was stored.
- That the runs, defects and payment shown with a survey are its own, and who may call each route.
- That every route that writes refuses a token that was revoked or replaced while its request was under way.
- That a contractor can't infer another's work from a reply or a refusal. Two things do show, as NOTES.md says: a new survey's id, and the stretches that a payment leaves out.
- That a decision changes nothing but its own survey, its payment and defects, and its pipe's unpaid stretch in its own round.
- That the merge counts each sighting toward the defect that the pairing chose, where a later run's defects are put, and that sending a run again adds no defect.
- That a condition of 300,000 sightings is answered, however they're spread, and that a larger one is answered or gets 507. slow/long_history.py tries that with four readers at once, and is run by hand.
- Saving and loading runs, scores and defects; that valid requests succeed; and races, retries and crashes.
