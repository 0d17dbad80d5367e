# Reviews

## 2027-01-06, at 9346aff
**No bug was found in the program.**

### What was tried
All of it ran on two copies of the built server that shared a database.
- 6,000 random submissions, decisions, corrections and new rounds, against a separate model that counts each millimetre. Pay, earnings and `overlaps` agreed. The overlaps were read as the city and as a contractor, often at the limit of 20.
- No token, a false one, a rival's and a reviewer's on each restricted route. Odd names, ids, queries and JSON. Paging by defect code. Sightings at the tolerance, and 1 mm past it.
- Repeats with an `Idempotency-Key`, and one key from two contractors. 1,000 submissions and acceptances while the servers were killed six times: each was saved and paid once.
- 150 races of two acceptances, a resubmission, a withdrawal, a correction and a new round on one pipe. Up to 48 writers at once, with no failure. 10,005 submissions, four at a time, of which exactly 10,000 were taken.
- The largest survey and the largest round, which took about a second each among other writes.

### For the owner to decide
Each of these was seen, and follows README.md or NOTES.md, but could hurt a user. The worst is first. A pipe is 100 m long at 250 cents a metre, unless it says otherwise, and the tolerance is 0.5 m.

1. **A leftover survey lets one drive be paid for in two rounds.** A crew submits a 1 mm run in round 1, at 900 cents a metre. Round 2 opens at 250. The crew submits a 100 m run there, and resubmits the old survey with the same run. The old survey's `overlaps` is empty, and the two are accepted for 25,000 and 90,000 cents. Should a survey from an earlier round be able to grow, with no warning to the reviewer?
2. **A barely begun round hides known defects.** Round 1 finds two cracks. Once a 1 mm run is accepted in round 2, the default condition has no defects and a score of 0. Only `seen_mm` and `unseen` show that the pipe is almost unseen. Should it point to the earlier round?
3. **A correction doesn't name its round.** Round 2 opens at 90 m and 300 cents. An admin who still has round 1's fields sends them back just to rename the pipe. Round 2 becomes 100 m at 250, and a full survey earns 25,000 cents where it would have earned 27,000. An acceptance likewise pays by a length or a rate that changed after its reviewer read the survey. Should either be refused?
4. **A wrong recorded length scores a defect twice.** If a 101 m pipe is recorded as 100 m, one crack that's logged 50 m from upstream and 51 m from downstream scores as two. With runs of 60 m there's no overshoot to warn of it. Once any survey is accepted, even of 1 mm, that round's length can't be corrected.
5. **The order of three runs changes the score.** Cracks at 50.0, 50.4 and 50.8 m score as two, or as one with the first two runs swapped.
6. **Runs that never met can share a defect.** Two 49.8 m runs from opposite ends each log a crack where they stopped. They score as one, though the 0.4 m between them is unseen. That suits one blockage, but not two cracks.
7. **A crew isn't warned of a rival's overlap,** so it can have an empty list and still be accepted for nothing. This is the open question in NOTES.md. A list that stops at 20 also gives no sign that there are more.
8. **A pipe that's entered twice is paid for twice,** if the names differ, even with the same manholes and length.

### Also noticed
- README.md had lost the first words of its entry on pairing, which left the rest attached to "Shared length".
- NOTES.md says that a condition gets 507 past about 3 million sightings. Here one with 4 million was still answered, in 4.4 s. The 507 wasn't reached.
- A repeat of `POST /accounts` with the same key gets 409, with no id or token. So if the first reply is lost, the admin has to find the account and replace its token.
