# Reviews

## 2027-01-09, of d6e3526

**No bug was found.**

### What was tried
- A new model in Python that goes one day at a time, against the built command on 20,000 random histories with `--until`. It compared periods, totals, real deadlines, incidents, risks, remedies and the free tail's unmet conditions in the JSON, and the rows, totals and "Report incident" lines in the text. Nothing differed. It didn't model the forecast, or the choice between answers whose last days tie.
- Bad files: repeated keys, a file given twice over, cut short, empty or not UTF-8, the two files swapped, and malformed dates, numbers and deadlines. Each was refused with exit code 1.
- Ids with newlines, escapes and wide letters, the years 0000 and 9999, the largest numbers in the terms, and a history with no jobs or policies.
- Large histories: 2,000 locums with a policy each, leave every week for 42 years, 41 retirements, and 4,160 policies that all reach back to the first day. The slowest took 8 seconds, looking ahead to 9999-12-31.
- README.md's library example, and `look_ahead`, from another project.

### For the owner to decide
Each of these is what README.md or NOTES.md says should happen, but could hurt a member. The worst come first. Unless one says otherwise, today is 2026-12-08, and the terms are `{"grace_days": 30, "tail_offer_days": 60, "free_tail": {"years": 5, "min_age": 55}}`. The member was born on 1965-01-01. Job clinic runs from 2020-01-01, and the mutual's M1 from 2020-01-01 through 2026-12-31, reaching back to its first day.

1. **The forecast can name a date that the member's own record rules out.** Clinic and M1 begin on 2022-06-01, M1 runs through 2027-12-31, leave is on record for 2027-01-01 through 2027-03-31, and `retired_after` is 2027-05-31. It says "with no more leave or lapses, retiring on 2027-05-31 would earn it", which is the very day that she plans. By 2028-03-01 the tail is "not earned", and all 1,736 days are uncovered. Only `--until` warns her. Nor does the forecast say when it needs a renewal: a member born on 1972-01-01 is told to retire on 2027-01-01, the day after M1 ends. Should it count planned leave, and warn of a planned retirement that falls short?
2. **A slip in a year can grant cover with no deadline, and no warning.** With `retired_after` 2026-12-31, a birth in 1080 for 1980 turns "report by 2027-01-30" into "report at any time". An unlimited tail that was bought in 2017, three years before M1 began, is honored too. Should such dates be refused?
3. **Leave that's entered wrongly hides uninsured work.** M1 ends on 2022-12-31, and leave from 2022-03-01 was never closed, though she went back. Nothing after 2022-02-28 is listed, and no line mentions leave, so four uninsured years don't show. Likewise, leave that names a locum by mistake gives "0 days practiced, 0 uncovered". You chose to take leave at its word. Should a job's heading show its days on leave?
4. **An unmarked report can be undone by a later edit.** Clinic and M1 end on 2022-12-31, and an incident of 2022-05-01 is reported to M1 on 2024-06-01, under a tail. It's held. It turns UNCOVERED if a purchased tail is canceled by deleting it, and not by giving it a last day. Under the free tail, it does so if a locum of 2024-03-01 is entered late, or if the terms come to ask for more years. Marking the report as accepted prevents all three. Is every report marked when it's taken?
5. **An incident that's already known is counted on a later policy, which may exclude it.** Another issuer's N2 runs from 2027-01-01 through 2028-12-31, and reaches back to 2020-01-01. An incident of 2022-05-01 has no report. With `--until 2028-06-30` it says "Nothing is at risk", and doesn't tell her to report it to M1. You confirmed this rule for today's answers, before there was a look ahead. Should every unreported incident get a "Report incident" line?
6. **A tail that's agreed, and within its offer, may not count.** This is the open question in NOTES.md. Clinic ends on 2026-12-31, and M1 has an unlimited tail for 2027-02-15. The row says "report by 2027-01-30", and on 2027-02-05 all 2,557 days are UNCOVERED. The look ahead says "Buy a tail on M1", though she has one on record. This errs on the safe side, but can arise whenever the offer outlasts grace.
7. **"Report by" can be earlier than she needs.** If another issuer's N1 has an unlimited tail for the same work, the row still says only "M1, in force through 2026-12-31; report by 2027-01-30". The ticket's case 6 asks for this, but she may ring to ask where that tail went.
