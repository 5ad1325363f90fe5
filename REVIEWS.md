# Reviews

## 2027-01-09, of d6e3526

**No bug was found.**

### What was tried
- A new model in Python that goes one day at a time, against the built command on 20,000 random histories with `--until`. It compared periods, totals, real deadlines, incidents, risks, remedies and the free tail's unmet conditions in the JSON, and the rows, totals and "Report incident" lines in the text. Nothing differed. It didn't model the forecast, or the choice between answers whose last days tie.
- Bad files: repeated keys, a file given twice over, cut short, empty or not UTF-8, the two files swapped, and malformed dates, numbers and deadlines. Each was refused with exit code 1.
- Ids with newlines, escapes and wide letters, the years 0000 and 9999, the largest numbers in the terms, and a history with no jobs or policies.
- Large histories: 2,000 locums with a policy each, leave every week for 42 years, 41 retirements, and 4,160 policies that all reach back to the first day. The slowest took 8 seconds, looking ahead to 9999-12-31.
- README.md's library example, and `look_ahead`, from another project.

### For the owner to decide
Each of these is what README.md or NOTES.md says should happen, but could hurt a member. The worst come first. Unless one says otherwise, today is 2026-12-08, and the terms are `{"grace_days": 30, "tail_offer_days": 60, "free_tail": {"years": 5, "min_age": 55}}`. The member was born on 1965-01-01. Job clinic runs from 2020-01-01, and the mutual's M1 from 2020-01-01 through 2026-12-31, reaching back to its first day.

1. **The forecast can name a date that the member's own record rules out.** Clinic and M1 begin on 2022-06-01, M1 runs through 2027-12-31, leave is on record for 2027-01-01 through 2027-03-31, and `retired_after` is 2027-05-31. It says "with no more leave or lapses, retiring on 2027-05-31 would earn it", which is the very day that she plans. By 2028-03-01 the tail is "not earned", and all 1,736 days are uncovered. Only `--until` warns her. Nor does the forecast say when it needs a renewal: a member born on 1972-01-01 is told to retire on 2027-01-01, the day after M1 ends. Should it count planned leave, and warn of a planned retirement that falls short?
2. **A slip in a year can grant cover with no deadline, and no warning.** With `retired_after` 2026-12-31, a birth in 1080 for 1980 turns "report by 2027-01-30" into "report at any time". An unlimited tail that was bought in 2017, three years before M1 began, is honored too. Should such dates be refused?
3. **Leave that's entered wrongly hides uninsured work.** M1 ends on 2022-12-31, and leave from 2022-03-01 was never closed, though she went back. Nothing after 2022-02-28 is listed, and no line mentions leave, so four uninsured years don't show. Likewise, leave that names a locum by mistake gives "0 days practiced, 0 uncovered". You chose to take leave at its word. Should a job's heading show its days on leave?
4. **An unmarked report can be undone by a later edit.** Clinic and M1 end on 2022-12-31, and an incident of 2022-05-01 is reported to M1 on 2024-06-01, under a tail. It's held. It turns UNCOVERED if a purchased tail is canceled by deleting it, and not by giving it a last day. Under the free tail, it does so if a locum of 2024-03-01 is entered late, or if the terms come to ask for more years. Marking the report as accepted prevents all three. Is every report marked when it's taken?
5. **An incident that's already known is counted on a later policy, which may exclude it.** Another issuer's N2 runs from 2027-01-01 through 2028-12-31, and reaches back to 2020-01-01. An incident of 2022-05-01 has no report. With `--until 2028-06-30` it says "Nothing is at risk", and doesn't tell her to report it to M1. You confirmed this rule for today's answers, before there was a look ahead. Should every unreported incident get a "Report incident" line?
6. **A tail that's agreed, and within its offer, may not count.** This is the open question in NOTES.md. Clinic ends on 2026-12-31, and M1 has an unlimited tail for 2027-02-15. The row says "report by 2027-01-30", and on 2027-02-05 all 2,557 days are UNCOVERED. The look ahead says "Buy a tail on M1", though she has one on record. This errs on the safe side, but can arise whenever the offer outlasts grace.
7. **"Report by" can be earlier than she needs.** If another issuer's N1 has an unlimited tail for the same work, the row still says only "M1, in force through 2026-12-31; report by 2027-01-30". The ticket's case 6 asks for this, but she may ring to ask where that tail went.

## 2027-01-09, of 75fb6d7

This review looked where the one above didn't. **It found one small bug, which changes no cover and no deadline.** The cases use the same day, terms, member, job and policy as above, unless they say otherwise.

### Bug
1. **Grace is shown before the free tail when their last days tie.**
   - Input: `retired_after` is 2026-06-30, job locum begins on 2027-01-31, and today is 2027-01-10. So M1's free tail and its grace period both end on 2027-01-30.
   - Right answer: the clinic's row ends "M1, free tail through 2027-01-30", and its `basis` is `"free_tail"`. NOTES.md says, "If two of one policy's bases tie, a purchased tail is shown before the free tail, and either before grace."
   - What it did: the row ends "M1, grace period through 2027-01-30", and its `basis` is `"grace_period"`. With `retired_after` 2026-12-31, the same tie shows the free tail.

### What was tried
- A new model against the built command, on 20,000 random histories around leap days, of which 15,983 weren't refused. It compared the free tail's text, with 4,359 forecasts, and the policy and basis in about 1,900 ties. It also compared the look ahead's text with its JSON. Nothing differed, taking a tie's "covers the latest work" to speak of the basis, and not of the whole policy. The bug's tie wasn't drawn, and was set up by hand.
- Doing as the program says, in those histories, and assessing again: retiring on the forecast date and on its eve, buying the named tail on its last day, getting the earlier covered date, and reporting on the deadline and a day late. Each came out as promised. Shuffling the lists, and repeating leave, tails and retirements, changed nothing.
- JSON that resembles a valid value, such as `{"unlimited": false}`, `"accepted": "false"`, nulls, and a key repeated through an escape. None widened the cover.
- Files reached through links and slow pipes, a folder, bad and repeated options, output to a full disk or a closed descriptor, and ids that reverse the direction of text.
- Other large shapes, through 9999-12-31: 10,000 incidents with five reports each, 5,000 locums that every policy names, 10,500 spells of leave from single jobs, and 500 retirements. The slowest took about 6 seconds.
- The library from another project: a history, its terms and 7,000 days' assessments were each written as JSON and read back unchanged.

### For the owner to decide
These follow README.md and NOTES.md, but could hurt a member. They're in addition to the seven above, and the worst come first.

1. **"Nothing is at risk" can span the last day to buy a tail.** The member was born on 1980-01-01, clinic ends on 2026-12-31, and M1 has a tail bought on 2026-12-01 that runs through 2027-12-31. Looking a year ahead, to 2027-12-08, says "Nothing is at risk". Only a look to 2028-01-01 or later says "Buy a tail on M1 by 2027-03-01". Once that day has passed, all that's left is "Find a new policy". With the default `tail_offer_days` of 0, the same goes for a look that ends within grace. Should it warn of an offer that closes by DATE, when the loss comes later?
2. **A retirement silently ends a job that she kept.** M1 and clinic end on 2025-06-30, which is `retired_after`. She still works at job hospice, from 2024-01-01 with no end. It says "547 days practiced, 0 uncovered" and "Free tail: granted", so 526 uninsured days don't show, nor that she never stopped practicing. If hospice has a later `through`, the history is refused. Should a job's heading say that the retirement ended it?
3. **Nothing says that a planned job will forfeit the free tail.** In the ticket's case 3, a week's locum in April 2027 costs her the tail for 2,373 days of work. The row gives the deadline, but the summary says only "Free tail: granted", and the look ahead says "Buy a tail on M1 by 2027-03-01". Without the locum, nothing is at risk. Should it name the job, while she can still turn it down?
4. **An incident with a slip in its year vanishes.** One entered as 2052-03-10, for 2025-03-10, is accepted and isn't listed. With `--until 2027-06-30` it gets no "Report incident" line, though it has to be reported by 2027-01-30. Should the output count the incidents that are dated after today?
5. **A member who has returned sees no progress toward another free tail.** `retired_after` is 2021-06-30, and a new job begins on 2022-01-01. It says "not earned by retirement, 2021-06-30", with "547 days counted". Yet retiring today would earn it, with 2,534 days, so she may buy a tail that she doesn't need. Should progress be as of today once she's back?
