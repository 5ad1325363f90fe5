# Notes

## Rules that must always hold
1. A policy never answers for work before its earliest covered date, for work after it ended, or for a job that it doesn't insure. A tail, or marking a report as accepted, only adds time to report.
2. I'm never told that I'm covered when it's too late to report, and never told that I'm uncovered while some policy would answer.
3. Every day that I practiced is listed exactly once for each job, as covered or uncovered, and no other day is listed.
4. An incident that I properly reported stays with the policy that received the report, however much time passes, and whatever is recorded about later days.
5. I get the free tail only if I retired as a member, old enough, and with enough days of membership.
6. If I report by the deadline that I'm shown, I'm in time, as long as my record doesn't change.
7. If I keep to my record and renew, retiring on the forecast day earns the free tail. No earlier day would earn it.
8. My history is refused only for a problem that it really has.
9. Once my report is accepted and proper, no change of terms leaves that incident uncovered.
10. Leave from a job never costs me a day of membership on which I didn't hold that job.
11. Work that isn't listed as at risk is covered on every day that's watched, and listed work really is uncovered on the day of its loss.
12. If I buy the tail that's named, by the date that's shown, that work is never uncovered afterward.
13. Looking ahead changes none of today's answers.
14. My real deadline is never earlier than the last day of the basis that I'm shown.
15. The real deadline plays no part in what's covered, by which policy or on what basis.
16. A look ahead never passes in silence over my last chance to buy a tail that I'll need, or over an incident's real deadline. For work that's already listed, that's the tail for its first loss.

## Other rules
- Of several policies, the one that answers is one in force, then the one whose basis today leaves the longest time to report, then the one that covers the latest work, then the lowest id. "Other insurance" clauses and limits of liability aren't modelled.
- A policy takes no report before it begins, and a purchased tail takes none before it's bought.
- A tail on record is honored whenever it was bought, even after the offer closed. So one that's entered years late covers even an incident whose report was refused, and one that's planned for after the offer closes is counted on, with no warning.
- The grace period and the free tail belong only to the mutual's own policies. The grace period follows each of them, even one that was renewed.
- A covered row shows the last day of the basis that answers now. If the real deadline is later, it adds "; report by DATE", or "; report at any time".
- The real deadline is the last day through which the policy that answers takes the claim on every day from today. Its term, its grace, its purchased tails and the free tail all count, with the tails and retirements on record for a later day. No other policy counts, not even a renewal.
- A tail that's bought by the day after the policy would stop taking reports extends the real deadline. One that's bought later doesn't, even if another policy covers the days between.
- An incident that a report holds has no deadline.
- If two of one policy's bases tie, a purchased tail is shown before the free tail, and either before grace. That's settled after the policy is chosen, so it never changes which one answers.
- A report is proper if the policy that received it would have answered a claim on the day that it arrived. Its contents aren't judged. One that's marked as accepted is never too late, but the policy still has to have begun by then, insure the job and reach the day of the work.
- The first proper report holds the incident, marked or not. So the incident can move to another policy if an earlier, late report is marked, or if new terms make an earlier, unmarked one proper or improper.
- A report that isn't marked can become improper if a return to practice is entered late, with a date on or before it.
- An incident whose reports were all improper is treated like any other work of that day. A real policy may exclude incidents that the doctor already knew of, so each refused report is shown with its reason.
- Cover by report is for the incident alone. The rest of that day's work may still be uncovered.
- If proper reports reach two policies on the same day, the lower id holds the incident.
- Incidents and reports dated after today aren't listed or counted yet. A job that begins after today is listed with no days, and if it will forfeit the free tail, that deadline is already shown.
- A job with no end stops at the next retirement. A job that begins after retirement is a return to practice, and its days are listed like any others.
- Only retirement earns the free tail, and death and disability aren't modelled. A second retirement is judged like the first, so it can earn another, even after a forfeit.
- The free tail has no deadline, unless it's forfeited. It attaches to the mutual's policies that are in force on the last day of practice, for work up to that day, so it mends no earlier gap.
- A return to practice ends the free tail on the eve of the new job, unless the terms say that it survives. Incidents already reported under it stay.
- Once a member has retired, the progress shown is that of their latest retirement so far. A tail that survives from an earlier one shows only in the periods that it covers.
- Membership is the days with one of the mutual's policies in force. An allowed lapse doesn't restart it, but doesn't count. Nor does a day on leave, unless the terms count leave or the member practiced in another job.
- Leave that names a job pauses membership only on days when that job is held, from its first day through its last, or through the retirement that ends it. Leave from all jobs pauses it even between jobs.
- Insured days with no job count as membership, and a retirement needn't be a day of any job. So one year of practice and four of idle membership earn a five-year tail.
- The years needed are counted in days, from the start of membership to its anniversary. In a common year, an anniversary or birthday of February 29 falls on March 1.
- The forecast is the first day after today on which retiring would earn the free tail, counting the leave, jobs and lapses on record for later days. It supposes that the mutual's policy that ends last is renewed without a break, and sets aside any planned retirement, so a job with no end goes on. There's none if there's no such day, or if none of the mutual's policies is in force today.
- A day after the forecast needn't earn the free tail, since a lapse may follow. Only the look ahead warns of a planned retirement that won't. A job that's planned for after the forecast day is a return to practice, and the forecast doesn't say that it would forfeit the tail.
- A history that has jobs is refused if the member is under 18 or over 100 on the first day of the earliest, with age counted as for the free tail, or if a retirement comes before the first day of every job. If several jobs begin on the earliest day, the message names the first in the history.
- A history is refused if it repeats an id within its jobs, policies or incidents, names an unknown job or policy, or has dates that run backward. So is one with a job that runs past a retirement, two retirements with no new job between them, an incident on a day that wasn't practiced, or a job that begins during leave from all jobs, even on the leave's first or last day.
- Leave that names a job is taken at its word, even on that job's first day. So leave that names a locum by mistake hides the locum's days.
- Work that's covered on every day watched is at risk too, if a look through 9999-12-31 would list it with a tail to buy, and that tail's offer closes on or before the last day watched. It has that look's loss and remedies, and is never shown as restored. It's the offer's close that counts, and not the date to buy by.
- A loss reads "uncovered now" if it's today, or else "uncovered as it's done" if it's the day of the work, or else "uncovered from" its day. Work that's covered again on the last day watched is "restored on" the day after its last uncovered one, so it may also be covered for a while between those two dates.
- The tail to buy is on a policy that insures the job, reaches the work, has begun by the loss, and whose offer closes today or later. Of those, it's the one whose offer closes last, then the one that reaches furthest back, then the lowest id.
- A tail is to be bought by the close of its offer or by the eve of the loss, whichever is earlier, or by the close if the work is uncovered now. An offer that closes after 9999-12-31 is ranked by its true close, and shown as closing on that day.
- The policy to ask for an earlier covered date insures the job and is in force on the day of the loss. Of those, it's the one that ends last, then the lowest id. The date to ask for is the row's first day.
- A job's consecutive days at risk are joined into the longest rows that agree in how the loss reads, the day restored, the tail's policy and date, and the policy to ask. Jobs and incidents keep the history's order, and rows and retirements go by date.
- An incident is to be reported to the policy that answers today, by its real deadline, if that's on or before the last day watched. Its work needn't be at risk, so it has that line even if a renewal reaches back. It has no such line if it's uncovered today or a report holds it, and a report dated after today doesn't remove the line.
- A retirement that won't earn the free tail is warned of once, even if it's entered twice, and even if no work is at risk. One dated today or earlier isn't.
