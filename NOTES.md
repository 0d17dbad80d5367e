# Notes

## Open questions about the spec
None.

## Rules that must always hold
1. Within a round, no stretch of a pipe is paid for twice, whoever surveys it, from whichever end, and however often.
2. A contractor is owed the round's rate for each stretch that their accepted survey was the first in its round to see, and nothing for anything else, such as a run past the end of the pipe.
3. A defect that's seen from both directions in one round is scored once, if the later sighting is within the tolerance of where it was first put. Two defects that one run saw are never scored as one.
4. A contractor sees only their own surveys and earnings.
5. An accepted survey never changes.
6. Only the city accepts or returns work, and only the version that its reviewer was looking at.
7. A write is only saved if its token is still valid when its transaction begins, so a revocation can't be undone by the token that it revoked.
8. Opening a round, and whatever is done in it, never changes what another round has paid, has left unpaid, or found.
9. A survey belongs for good to the round that was its pipe's current one when it was first submitted. It's always placed, measured and paid by that round's length, rate and unpaid stretch.
10. In a survey's `overlaps`, `shared_mm` counts each millimetre that both surveys saw exactly once, and no other.
11. A survey's `overlaps` never list itself, or a survey of another pipe or round.
12. No other way of matching a run to the known defects has more matches, or as many with a smaller sum of distances.
13. A survey that's left over from an earlier round never comes to see more of the pipe.
14. A correction never changes the length or rate of a round that it didn't name, except round 1.

## Other rules
- Every pipe begins in round 1, "Initial", even one that's added after later rounds have opened. Opening a round makes it the current round of each pipe that it lists, with the whole length unpaid.
- A survey that's left over from an earlier round can still be withdrawn, returned or accepted, and resubmitted with runs that see no more than its present ones. So once it's shortened, it can't grow back. That round's length and rate can no longer be corrected.
- Round ids rise in the order that the rounds opened, and may have gaps. An unknown `round_id` gets 409 in a new survey or a correction, and an empty list from `GET /surveys`. `?unfinished=false` lists all of a round's pipes.
- A condition has no pages, so it refuses `after` and `limit` as it does any other name that it doesn't take. A route with no filters passes over such names.
- The rate is the same for every contractor, and is that of the survey's round on the day of acceptance.
- A pipe's condition covers one round, so sightings from different rounds never merge. By default it's the newest round in which the pipe has an accepted survey, or its current round if there's none.
- An accepted survey keeps the defects and scores that it was accepted with, while a condition uses today's tolerance and scores.
- The city's own changes don't make a reviewer look again. If an admin changes the length, the rate, the tolerance or a score after the reviewer has read a survey, it's paid and scored by the new values.
- The count of surveys is no secret. They're numbered in one series, so a new one's id shows how many have been submitted in all.
- Two pipes may join the same manholes, and each is paid for. Names of pipes and of rounds are compared exactly, so "Elm" and "elm " differ.
- A run begins at its manhole, and covers everything up to its length. It can't log a defect beyond that length.
- A contractor's accepted length is the length that they were paid for. A survey that adds nothing can still be accepted, for nothing, and its defects count toward the pipe's condition.
- A payment shows a contractor which stretches had already been paid for, but not to whom.
- The amount owed is everything earned so far. The service doesn't record money being paid out.
- Runs are merged in the order that they were submitted. A defect stays where the first run to see it put it, and later sightings are compared with that position, even if they're from the same direction. So the score can depend on the order: with a tolerance of 0.5 m, cracks at 50.0, 50.4 and 50.8 m in three runs score as two, or as one if the first two runs are swapped.
- Runs are never scaled. If a 101 m pipe is recorded as 100 m, the two directions put each defect 1 m apart, so with a tolerance of 0.5 m it's scored twice.
- Two sightings that are exactly the tolerance apart match. If two ways of matching a run tie on both matches and distance, a fixed rule picks one, which needn't be the same with the pipe's ends swapped.
- A survey's score covers that survey alone, so the scores of one pipe's surveys shouldn't be added up. The pipe's condition has the total.
- A survey can be resubmitted while it's waiting, as well as after a return. Its earlier runs aren't kept, and it can't move to another pipe. A returned survey has to be resubmitted before it can be accepted.
- A contractor's `overlaps` warn of their own repeats, but not that another crew may take the pay.
- The 20 entries of `overlaps` are the first 20 that overlap and that the reader may see, so a contractor's list can have one that the city's stops short of. Nothing says whether there are more.
- The last reason for a return stays on the survey until it's accepted. Withdrawing a survey deletes it, with that reason.
- A correction changes a pipe's length and rate for its current round only. The length can be corrected until one of its surveys in that round is accepted, and its manholes while it has no surveys in any round. Its name and rate can always change, and its name is unique.
- Rounds, pipes, defect types and accounts are never deleted, and an account's role never changes. The city's staff can't submit surveys.
- ADMIN_TOKEN signs in as account 1. That account has no other token, and only changing the setting revokes it.
- A defect type's code is 1 to 40 of a-z, 0-9, `-` and `_`.
- The limits are 10 km for a length, 1,000,000 for a score or a rate in cents per metre, 10 runs in a survey, 1000 defects in a run, 1000 pipes in a new round, 100 characters in a name and 2000 in a reason. A contractor can have 10,000 surveys that aren't accepted.
- A pipe's condition is always answered up to 300,000 sightings, as README.md says. Past that, memory allows about 900,000 different defects, or 3 million sightings of far fewer. One that runs out of time gets 507 with the code `took_too_long`. It never gets 500 for its size.
