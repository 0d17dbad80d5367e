# Reviews

## 2027-01-06, second review, at e98d4d5
**One bug was found.**

### Bug: a crack drops out of the list, and is then scored twice
A 100 m pipe has three cracks, at 49.6, 50.0 and 50.4 m. A crack scores 3, and the tolerance is the default 0.5 m. Run 1 is blocked before it reaches the crack at 49.6 m. Runs 1 and 2 measure exactly, and run 3 reads 0.2 m long.

| Run | `start` | `length_mm` | Each crack's `distance_mm` | Which is, on the axis |
|-|-|-|-|-|
| 1 | downstream | 50100 | 49600, 50000 | 50.4, 50.0 m |
| 2 | upstream | 60000 | 49600, 50000, 50400 | 49.6, 50.0, 50.4 m |
| 3 | downstream | 60000 | 49800, 50200, 50600 | 50.2, 49.8, 49.4 m |

- **Runs 1 and 2** should give cracks at 49.6 m (seen once), 50.0 m (twice) and 50.4 m (twice). They agree to the millimetre wherever both went, and NOTES.md says that a defect stays where the first run to see it put it. The program lists 50.0 m (twice), 50.0 m (once) and 50.4 m (twice). The score is right, but **there's no crack at 49.6 m, and there are two at 50.0 m,** where each run saw one.
- **All three runs** should give those three cracks and a score of 9, by SPEC.md and rule 3 of NOTES.md: each of run 3's sightings is 0.2 m from where that crack was first put. The program lists **four, at 49.4, 50.0, 50.0 and 50.4 m, and scores 12.**

It happens in one survey, whose acceptance keeps the 12 for good, and in the pipe's condition if each run is a survey of its own. With every `start` swapped, the same logs give the right positions and a score of 9. It differs from item 5 of the earlier review, since here all the sightings of each crack are within 0.2 m of each other.

The false crack can be far from the lost one. Take a crack every 0.4 m from 40 to 52 m, logged exactly by runs like 1 and 2. The list has none at 49.6 m, and two at 51.6 m.

### What else was tried
All of it ran on one server, under `stet run`, and showed no other bug.
- 4,500 surveys of two to four runs, built from known clusters of cracks, with blocked runs and up to 0.2 m of error. Each was also sent with its ends swapped. Some lost a crack's position or scored one twice, as above, and some scored too few, as in item 1 below.
- 22,000 pipes, each surveyed and accepted, among 130 contractors. Paged to the end, the earnings were exact, and agreed with the round's list of pipes. Then 24 clients wrote at once for one contractor, with no failure and no wait over 3 s.
- 600 submissions and acceptances, with keys, while the database's connections were cut 43 times. Each was saved and paid once.
- 20 writes straight to the database, against what README.md says that it checks, `truncate` among them. All were refused.
- One `Idempotency-Key` on two surveys, after a refusal, and across a change of token. Repeated resubmissions, withdrawals and rounds.
- Misspelt fields and filters, NUL and emoji in names, and codes such as `null` and `1e5`. The largest survey as indented JSON, then resubmitted and withdrawn, each in under 0.4 s.

### For the owner to decide
Each of these was seen, and breaks no written rule, but could hurt a user. The earlier review's eight still stand.

1. **Pairing as many as possible can hide a real crack, even where the runs overlap and agree.** Cracks are at 49.6, 50.0, 50.4 and 50.8 m. An upstream run of 50.5 m logs the first three exactly, and a downstream run of 50.1 m the last three. They score as three, with none at 50.8 m, and the one at 49.6 m "seen twice" though only one run reached it. This widens the earlier item 6.
2. **A misspelt or empty filter is ignored.** A crew earned 25,000 cents in round 1 and 2,500 in round 5. `GET /earnings?round=5` and `?round_id=` both answer 27,500, and the reply doesn't say which rounds it covers. A misspelt field in a body gets 400. Should these?
3. **A crew can erase a return.** Withdrawing a returned survey deletes it with the reviewer's reason, and the city then gets 404. Should the city keep a record of work that it rejected?
4. **Accepting one more survey can lower a pipe's score.** Three surveys are submitted with a crack at 50.4, 50.0 and 50.8 m in turn. With the last two accepted, the condition scores 6. Accepting the first makes that 3, since runs merge in the order of submission. This follows from the earlier item 5.

## 2027-01-06, at 9346aff
**No bug was found in the program.**

### What was tried
All of it ran on two copies of the built server that shared a database.
- 6,000 random submissions, decisions, corrections and new rounds, against a separate model that counts each millimetre. Pay, earnings and `overlaps` agreed. The overlaps were read as the city and as a contractor, often at the limit of 20.
- No token, a false one, a rival's and a reviewer's on each restricted route. Odd names, ids, queries and JSON. Paging by defect code. Sightings at the tolerance, and 1 mm past it.
- Repeats with an `Idempotency-Key`, and one key from two contractors. 1,000 submissions and acceptances while the servers were killed six times: each was saved and paid once.
- 150 races of two acceptances, a resubmission, a withdrawal, a correction and a new round on one pipe. Up to 48 writers at once, with no failure. 10,005 submissions, four at a time, of which exactly 10,000 were taken.
- The largest survey and the largest round, which took about a second each among other writes.

### For the owner to decide
Each of these was seen, and follows README.md or NOTES.md, but could hurt a user. The worst is first. A pipe is 100 m long at 250 cents a metre, unless it says otherwise, and the tolerance is 0.5 m.

1. **A leftover survey lets one drive be paid for in two rounds.** A crew submits a 1 mm run in round 1, at 900 cents a metre. Round 2 opens at 250. The crew submits a 100 m run there, and resubmits the old survey with the same run. The old survey's `overlaps` is empty, and the two are accepted for 25,000 and 90,000 cents. Should a survey from an earlier round be able to grow, with no warning to the reviewer?
2. **A barely begun round hides known defects.** Round 1 finds two cracks. Once a 1 mm run is accepted in round 2, the default condition has no defects and a score of 0. Only `seen_mm` and `unseen` show that the pipe is almost unseen. Should it point to the earlier round?
3. **A correction doesn't name its round.** Round 2 opens at 90 m and 300 cents. An admin who still has round 1's fields sends them back just to rename the pipe. Round 2 becomes 100 m at 250, and a full survey earns 25,000 cents where it would have earned 27,000. An acceptance likewise pays by a length or a rate that changed after its reviewer read the survey. Should either be refused?
4. **A wrong recorded length scores a defect twice.** If a 101 m pipe is recorded as 100 m, one crack that's logged 50 m from upstream and 51 m from downstream scores as two. With runs of 60 m there's no overshoot to warn of it. Once any survey is accepted, even of 1 mm, that round's length can't be corrected.
5. **The order of three runs changes the score.** Cracks at 50.0, 50.4 and 50.8 m score as two, or as one with the first two runs swapped.
6. **Runs that never met can share a defect.** Two 49.8 m runs from opposite ends each log a crack where they stopped. They score as one, though the 0.4 m between them is unseen. That suits one blockage, but not two cracks.
7. **A crew isn't warned of a rival's overlap,** so it can have an empty list and still be accepted for nothing. This is the open question in NOTES.md. A list that stops at 20 also gives no sign that there are more.
8. **A pipe that's entered twice is paid for twice,** if the names differ, even with the same manholes and length.

### Also noticed
- README.md had lost the first words of its entry on pairing, which left the rest attached to "Shared length".
- NOTES.md says that a condition gets 507 past about 3 million sightings. Here one with 4 million was still answered, in 4.4 s. The 507 wasn't reached.
- A repeat of `POST /accounts` with the same key gets 409, with no id or token. So if the first reply is lost, the admin has to find the account and replace its token.
