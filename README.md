# Pipe survey acceptance service

An HTTP service on Postgres, where contractors submit sewer camera surveys and the city accepts or returns them. Runs from opposite manholes are placed on one axis along the pipe, so that no stretch is paid for twice and no defect is scored twice. Lengths are whole millimetres, and money is whole cents.

## Running it
Postgres 14 or later has to be installed.

    export ADMIN_TOKEN=$(openssl rand -hex 16)
    stet run        # serves http://127.0.0.1:8080, on a development database

`stet release` builds the program into out/. It needs ADMIN_TOKEN and DATABASE_URL, and also reads HOST and PORT. Several copies can share one database.

With the same ADMIN_TOKEN in another shell, this takes one survey from start to finish:

    as() { token=$1; path=$2; shift 2; curl -s "127.0.0.1:8080$path" -H "Authorization: Bearer $token" "$@"; }
    crew=$(as $ADMIN_TOKEN /accounts --json '{"name": "Acme", "role": "contractor"}' | jq -r .token)
    city=$(as $ADMIN_TOKEN /accounts --json '{"name": "Rita", "role": "reviewer"}' | jq -r .token)
    as $ADMIN_TOKEN /defect-types/roots -X PUT --json '{"score": 5}'
    as $ADMIN_TOKEN /pipes --json '{"name": "Elm St 1", "upstream_manhole": "MH-1",
      "downstream_manhole": "MH-2", "length_mm": 100000, "rate_cents_per_m": 250}'

    as $crew /surveys --json '{"pipe_id": 1, "runs": [
      {"start": "upstream", "length_mm": 60000, "defects": [{"defect_type": "roots", "distance_mm": 59800}]},
      {"start": "downstream", "length_mm": 45000, "defects": [{"defect_type": "roots", "distance_mm": 40000}]}]}'
    as $city /surveys/1                                  # one defect, seen twice, with a score of 5
    as $city /surveys/1/accept --json '{"revision": 1}'  # pays for 100 m, though the camera drove 105
    as $crew /earnings                                   # "accepted_mm":100000,"owed_cents":25000

## Routes
Each takes a bearer token. An account is a `contractor`, a `reviewer` or an `admin`, and "city" means either of the last two.

| Route | Who | What |
|-|-|-|
| `POST /accounts` | admin | Takes `name` and `role`. The reply has the token, which is shown only once |
| `GET /accounts` | admin | Lists the accounts |
| `POST`, `DELETE /accounts/:id/token` | admin | Replaces or revokes a token |
| `POST /pipes`, `PUT /pipes/:id` | admin | Adds or corrects a pipe, with all the fields shown above |
| `PUT /defect-types/:code` | admin | Takes `score`, and adds the type if it's new |
| `PUT /tolerance` | admin | Takes `tolerance_mm`, which starts at 500 |
| `GET /pipes`, `/pipes/:id`, `/defect-types`, `/tolerance` | any | Reads those. `?name=` finds a pipe |
| `POST /surveys` | contractor | Takes `pipe_id` and `runs` |
| `PUT /surveys/:id` | its contractor | Takes new `runs`, and submits them as the next revision, unless the survey is accepted |
| `DELETE /surveys/:id` | its contractor | Withdraws the survey, unless it's accepted |
| `GET /surveys` | any | Lists a contractor's own, or all for the city. Filters: `status`, `pipe_id`, `contractor_id` |
| `GET /surveys/:id` | its contractor, city | The runs, `seen_mm`, `overshoot_mm`, the merged `defects`, the `score` and any `payment` |
| `POST /surveys/:id/accept` | city | Takes the `revision` that was reviewed, and replies with the payment |
| `POST /surveys/:id/return` | city | Takes `revision` and `reason` |
| `GET /earnings` | any | Each contractor's `accepted_mm` and `owed_cents`. A contractor gets only their own |
| `GET /pipes/:id/condition` | city | The defects and score from all accepted surveys together, and any stretch still `unseen` |

A `distance_mm` is from the manhole where its run began, and every other position is from the upstream manhole. A list has up to 100 `items`, and if there are more, a `next` to send as `?after=`. An error is `{"error": …}`, sometimes with a `code` or a `field`. To retry a write safely, send it with an `Idempotency-Key` header. `GET /healthz` needs no token.

**A run that overshoots** the recorded length is taken, and the reviewer sees by how much. Pay stops at the far manhole, and a defect that's logged beyond it is placed there. NOTES.md has the finer rules.

## What's proved, and what's only tested
**Proved,** for every input:
- Given a pipe's unpaid stretch and a survey's runs, each millimetre that's unpaid and that a run saw is paid for once, and nothing else is. What's paid for leaves the unpaid stretch, so the same runs then earn nothing. The amount is that length at the rate, rounded down to a cent (src/pay.stet).
- A distance from either manhole is put at the right position on the pipe (src/axis.stet).
- When a run's sightings of one type are paired with the known defects, each pair is within the tolerance, and nothing is in two pairs. If both lists are in order, no two that could be a pair are both left out. If the lists agree one for one, every sighting is paired (src/pairing.stet).
- The check before a decision passes only a submitted survey at the named revision, and the check before a resubmission or a withdrawal never passes an accepted one. That the routes make those checks is only tested.

**Checked by the database** on every write: a pipe's paid stretches never overlap, and each payment is for its own stretches at its rate. An accepted survey's row, runs, sightings and payment can't change, and its scored defects can't be altered or removed.

**Only tested:** grouping sightings by type, sorting them, merging run after run and adding up scores; that pairing finds the most pairs possible; saving and loading, including the unpaid stretch; the earnings query; who may see and do what; and races, retries and crashes.
