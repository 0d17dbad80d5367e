# Notes

## Open questions about the spec
- **Is a pipe ever paid for again?** The spec says that no stretch is paid for twice, and has no inspection cycles. So a stretch is paid for once, ever, to whichever contractor's survey is accepted first. Paying for a fresh inspection years later would need a cycle or a contract to count within.
- **What does a pay rate belong to?** Here each pipe has its own rate per metre, the same for every contractor, and the rate on the day of acceptance applies.
- **Should a score follow the city's later changes?** Here an accepted survey keeps the defects and scores that it was accepted with, while a pipe's condition always uses today's tolerance and scores.
- **Is the number of other contractors' surveys a secret?** Surveys are numbered in one series, so the id of a new one shows a contractor how many have been submitted in all, though not whose or for which pipe. By submitting and withdrawing, they can follow that count as often as they like. Hiding that would need random ids, and so a change to the API.
- **How should three or more runs be matched?** Here each run is compared with where the first run to see a defect put it, so the score can depend on their order. With a tolerance of 0.5 m, cracks at 50.0 and 50.4 m from upstream and at 50.8 m from downstream score as two, though the last two are within the tolerance. With the first two runs swapped, they score as one. Matching all the runs at once would end the dependence on order, and change some scores. A pipe's condition is merged in the same way.
- **Should runs be scaled to a pipe whose recorded length is wrong?** Here they aren't. If a 101 m pipe is recorded as 100 m, the two directions put each defect 1 m apart, so with a tolerance of 0.5 m it's scored twice. The reviewer sees any overshoot, but has to get the length corrected before the pipe's first acceptance.
- **Can two pipes join the same manholes?** Here they can, and names are compared exactly. So a pipe that's entered again as "elm " beside "Elm", or from its other end, is paid for again. Refusing that would also refuse real parallel pipes.
- **Should the city's own changes make a reviewer look again?** Here an acceptance names only the survey's revision. If an admin changes the pipe's length or rate, the tolerance or a score after the reviewer has read the survey, it's paid and scored by the new values, with no warning.

## Rules that must always hold
1. No stretch of a pipe is paid for twice, whoever surveys it, from whichever end, and however often.
2. A contractor is owed the city's rate for each stretch that their accepted survey was the first to see, and nothing for anything else, such as a run past the end of the pipe.
3. A defect that's seen from both directions is scored once, if the later sighting is within the tolerance of where it was first put. Two defects that one run saw are never scored as one.
4. A contractor sees only their own surveys and earnings.
5. An accepted survey never changes.
6. Only the city accepts or returns work, and only the version that its reviewer was looking at.
7. A write is only saved if its token is still valid when its transaction begins, so a revocation can't be undone by the token that it revoked.

## Other rules
- A run begins at its manhole, and covers everything up to its length. It can't log a defect beyond that length.
- A contractor's accepted length is the length that they were paid for. A survey that adds nothing can still be accepted, for nothing, and its defects count toward the pipe's condition.
- A payment shows a contractor which stretches had already been paid for, but not to whom.
- The amount owed is everything earned so far. The service doesn't record money being paid out.
- Runs are merged in the order that they were submitted. A defect stays where the first run to see it put it, and later sightings are compared with that position, even if they're from the same direction.
- Two sightings that are exactly the tolerance apart match. Each run is paired so as to match as many defects as possible.
- A survey's score covers that survey alone, so the scores of one pipe's surveys shouldn't be added up. The pipe's condition has the total.
- A survey can be resubmitted while it's waiting, as well as after a return. Its earlier runs aren't kept, and it can't move to another pipe. A returned survey has to be resubmitted before it can be accepted.
- The last reason for a return stays on the survey until it's accepted.
- A pipe's length can be corrected until one of its surveys is accepted, and its manholes while it has no surveys. Its name and rate can always change, and its name is unique.
- Pipes, defect types and accounts are never deleted, and an account's role never changes. The city's staff can't submit surveys.
- ADMIN_TOKEN signs in as account 1. That account has no other token, and only changing the setting revokes it.
- A defect type's code is 1 to 40 of a-z, 0-9, `-` and `_`.
- The limits are 10 km for a length, 1,000,000 for a score or a rate in cents per metre, 10 runs in a survey, 1000 defects in a run, 100 characters in a name and 2000 in a reason. A contractor can have 10,000 surveys that aren't accepted.
- A pipe's condition can be read until its accepted surveys have about 3 million sightings in all, which is 300 of the largest. Past that it gets 507, for memory.
