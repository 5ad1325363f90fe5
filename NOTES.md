# Notes

## Rules that must always hold
1. A policy never answers for work before its earliest covered date, for work after it ended, or for a job that it doesn't insure. A tail, or marking a report as accepted, only adds time to report.
2. I'm never told that I'm covered when it's too late to report, and never told that I'm uncovered while some policy would answer.
3. Every day that I practiced is listed exactly once for each job, as covered or uncovered, and no other day is listed.
4. An incident that I properly reported stays with the policy that received the report, whatever is recorded about later days. If the report was also accepted, no change of terms leaves the incident uncovered.
5. If I report by the real deadline, I'm in time, as long as my record doesn't change. It's never earlier than the last day of the basis that I'm shown.
6. I get the free tail only if I retired as a member, old enough, and with enough days of membership.
7. If I keep to my record and renew, retiring on the forecast day earns the free tail. No earlier day would earn it.
8. Leave from a job never costs me a day of membership on which I didn't hold that job.
9. My history is refused only for a problem that it really has.
10. Looking ahead changes none of today's answers. Work that isn't listed as at risk is covered on every day that's watched, and listed work really is uncovered on the day of its loss.
11. If I buy the tail that's named, by the date that's shown, that work is never uncovered afterward.
12. A look ahead never passes in silence over my last chance to buy the tail for a first loss, or over an incident's real deadline.

## Other rules

### Who answers
- Of several policies, the one that answers is one in force, then the one whose basis today leaves the longest time to report, then the one that covers the latest work, then the lowest id. The real deadline plays no part.
- If two of that policy's bases then tie, a purchased tail is shown before the free tail, and either before grace.
- A policy takes no report before it begins, and a purchased tail takes none before it's bought. So a planned tail extends the real deadline only if it's bought by the day after its policy would stop taking reports.
- The grace period follows each of the mutual's policies, even one that was renewed.

### Jobs and refusals
- A job with no end stops at the next retirement. One that begins after a retirement is a return to practice, and its days are listed like any others. One that begins after today is listed with no days.
- Of several problems, the one that's named is the first of these: a repeated id, an unknown job in a policy or in leave, a job that begins during leave, a problem with an incident, a job that runs past a retirement, two retirements with no job between them, an impossible age, and a retirement before every job. If several jobs begin on the earliest day, the message about age names the first in the history.

### Reports
- A report's contents aren't judged. Even an accepted one is proper only if its policy had begun when it arrived. A report holds its incident alone, so the rest of that day's work may be uncovered.
- The first proper report holds the incident, accepted or not, and of two on one day, the one to the lower id. So the incident can move to another policy if an earlier report becomes proper or improper, as by being marked, by new terms or by a tail that's entered late.
- Incidents and reports dated after today aren't listed or counted yet, even in a look ahead.

### The free tail
- Only retirement earns it, and death and disability aren't modelled. Each retirement is judged by itself, so a second can earn another, even after a forfeit.
- It attaches to the mutual's policies that are in force on the last day of practice, for work up to that day, so it mends no earlier gap.
- It has no deadline, except that a return to practice ends it on the eve of the new job, unless the terms say that it survives. A planned return's deadline is shown in the rows already, but the forecast doesn't warn of it.
- The progress shown is that of the latest retirement so far, or of retiring today if there's been none. A tail that survives from an earlier retirement shows only in the periods that it covers.
- Membership is the days with one of the mutual's policies in force. An allowed lapse doesn't restart it, but doesn't count. Insured days with no job do count, and a retirement needn't be a day of any job.
- A day on leave doesn't count, unless the terms count leave or the member practiced in another job. Leave that names a job pauses membership only while that job is held, and leave from all jobs pauses it even between jobs.
- The years needed are counted in days, from the start of membership to its anniversary. In a common year, an anniversary or a birthday of February 29 falls on March 1, for the limits of age too.

### Looking ahead
- A loss reads "uncovered now" if it's today, or else "uncovered as it's done" if it's the day of the work, or else "uncovered from" its day. Work that's covered again on the last day watched is "restored on" the day after its last uncovered one, so it may also be covered for a while between those dates.
- Work that's listed only because its offer closes has the loss and remedies that a look through 9999-12-31 gives it, and is never shown as restored. It's the offer's close that counts, and not the date to buy by.
- The tail to buy is on a policy that insures the job, reaches the work, has begun by the loss, and whose offer closes today or later. Of those, it's the one whose offer closes last, then the one that reaches furthest back, then the lowest id.
- It's to be bought by the close of its offer or by the eve of the loss, whichever is earlier, or by the close if the work is uncovered now. An offer that closes after 9999-12-31 is ranked by its true close, and shown as closing on that day.
- The policy to ask for an earlier covered date insures the job and is in force on the day of the loss. Of those, it's the one that ends last, then the lowest id. The date to ask for is the row's first day.
- A job's consecutive days at risk are joined into the longest rows that agree in how the loss reads, the day restored, the tail's policy and date, and the policy to ask. Jobs and incidents keep the history's order, and rows and retirements go by date.
- An incident is to be reported to the policy that answers for it today.
- If the terms offer a free tail, a retirement after today and by the last day watched that won't earn it is warned of once, even if it's entered twice or no work is at risk.
