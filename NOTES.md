# Notes

## Open questions about the spec
None.

## Rules that must always hold
1. Within a round, no stretch of a pipe is paid for twice, whoever surveys it, from whichever end, and however often.
2. A contractor is owed the round's rate for each stretch that their accepted survey was the first in its round to see, and nothing for anything else, such as a run past the end of the pipe.
3. A defect that's seen from both directions in one round is scored once, if the later sighting is within the tolerance of where it was first put. Two defects that one run saw are never scored as one. No other way of matching a run to the known defects has more matches, or as many with a smaller sum of distances.
4. A contractor sees only their own surveys and earnings.
5. An accepted survey never changes.
6. Only the city accepts or returns work, and only the version that its reviewer was looking at.
7. A write is only saved if its token is still valid when its transaction begins, so a revocation can't be undone by the token that it revoked.
8. Opening a round, and whatever is done in it, never changes what another round has paid, has left unpaid, or found.
9. A survey belongs for good to the round that was its pipe's current one when it was first submitted, and is always placed, measured and paid by that round's length, rate and unpaid stretch. Once it's left over, it never comes to see more of the pipe, even what it saw before it was shortened.
10. A correction never changes the length or rate of a round that it didn't name, except round 1. It can't change the length once a survey in that round is accepted, or the manholes while the pipe has a survey in any round.
11. A survey's `overlaps` never list itself, or a survey of another pipe or round. Their `shared_mm` counts each millimetre that both surveys saw exactly once, and no other.

## Other rules
These are the ones that neither SPEC.md nor README.md gives.

### Surveys
- A run covers everything from its manhole up to its length, and can't log a defect beyond that length.
- A survey can be resubmitted while it's waiting, as well as after a return. Its earlier runs aren't kept, the new ones are merged as the latest submitted, and it can't move to another pipe. A returned survey has to be resubmitted before it can be accepted.
- The last reason for a return stays on the survey until it's accepted. Withdrawing a survey deletes it, with that reason.
- `overlaps` has the first 20 that the reader may see, so a contractor's list can have one that the city's stops short of. Nothing says whether there are more.

### Pay and scores
- A survey is paid and scored by the length, rate, tolerance and scores that apply as it's accepted, even if they changed after the reviewer read it. The rate is the same for every contractor.
- An accepted survey keeps those defects and scores, while a condition uses today's tolerance and scores.
- A contractor's accepted length is the length that they were paid for. A survey that adds nothing can still be accepted, for nothing, and its defects count toward the pipe's condition.
- The amount owed is everything earned so far. The service doesn't record money being paid out.
- A survey's score covers that survey alone, so the scores of one pipe's surveys shouldn't be added up. The pipe's condition has the total.
- Two sightings that are exactly the tolerance apart match, even from the same direction. If two ways of matching a run tie on both matches and distance, a fixed rule picks one, which needn't be the same with the pipe's ends swapped.
- Runs are never scaled. If a 101 m pipe is recorded as 100 m, the two directions put each defect 1 m apart, so with a tolerance of 0.5 m it's scored twice.

### The city's records
- Round 1 is named "Initial", and a pipe begins in it even if later rounds have opened. Round ids rise in the order that the rounds opened, and may have gaps.
- A pipe's name is unique, and its name and rate can always be corrected. Two pipes may join the same manholes, and each is paid for.
- Names of pipes and of rounds are compared exactly, so "Elm" and "elm " differ. A round's name can't be blank, but a pipe's or an account's can be just a space.
- A defect type's code is 1 to 40 of a-z, 0-9, `-` and `_`.
- Rounds, pipes, defect types and accounts are never deleted, and an account's role never changes.

### Requests
- `GET /surveys` answers an unknown `round_id` with an empty list, and `?unfinished=false` lists all of a round's pipes.
- A condition has no pages, so it refuses `after` and `limit`. A route with no filters passes over query names that it doesn't know.
- The limits are 10 km for a length, 1,000,000 for a score or a rate in cents per metre, 10 runs in a survey, 1000 defects in a run, 100 characters in a name and 2000 in a reason. A contractor can have 10,000 surveys that aren't accepted.
