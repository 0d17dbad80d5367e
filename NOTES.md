# Notes

## Open questions about the spec
- **Is a pipe ever paid for again?** The spec says that no stretch is paid for twice, and has no inspection cycles. So a stretch is paid for once, ever, to whichever contractor's survey is accepted first. Paying for a fresh inspection years later would need a cycle or a contract to count within.
- **What does a pay rate belong to?** Here each pipe has its own rate per metre, the same for every contractor, and the rate on the day of acceptance applies.
- **Should a score follow the city's later changes?** Here an accepted survey keeps the defects and scores that it was accepted with, while a pipe's condition always uses today's tolerance and scores.

## Rules that must always hold
1. No stretch of a pipe is paid for twice, whoever surveys it, from whichever end, and however often.
2. A contractor is owed the city's rate for each stretch that their accepted survey was the first to see, and nothing for anything else, such as a run past the end of the pipe.
3. A defect that's seen from both directions is scored once, and two different defects are never scored as one.
4. A contractor sees only their own surveys and earnings.
5. An accepted survey never changes.
6. Only the city accepts or returns work, and only the version that its reviewer was looking at.
