# Notes

## Open questions
SPEC.md is a brief, so these are decisions that the mutual should confirm.

1. **Which of several policies answers?** One that is in force, then the one that leaves the longest time to report, then the one that covers the latest work, then the lowest id. "Other insurance" clauses and limits of liability aren't modelled.
2. **What is "properly reported"?** The policy that received the report would have answered a claim on the day that it arrived. The report's contents aren't judged.
3. **What becomes of an incident whose reports were all improper?** It's treated like any other work of that day. A real policy may exclude incidents that the doctor already knew of, so each refused report is shown with its reason.
4. **Is the free tail earned by anything but retirement?** No. Death and disability aren't modelled, and a record holds one retirement.

## Rules that must always hold
1. A policy never answers for work before its earliest covered date, for work after it ended, or for a job that it doesn't insure. A tail only adds time to report.
2. I'm never told that I'm covered when it's too late to report, and never told that I'm uncovered while some policy would answer.
3. Every day that I practiced is listed exactly once for each job, as covered or uncovered, and no other day is listed.
4. An incident that I properly reported stays with the policy that received the report, however much time passes.
5. I get the free tail only if I retired as a member, old enough, and with enough days of membership.
