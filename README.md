# Gaps in Liability Cover

This program tells a doctor which periods of her past practice would be covered if a claim arrived today. Her kind of insurance answers a claim only if both the work and the report fall within the right dates, so a change of job or insurer can leave a gap that nobody notices. The program can also look ahead, to warn of cover that's about to be lost.

It's a Stet library with a small command, written for a doctors' mutual. It takes the **terms** that the mutual gives to all of its members, and a **history**, which is one member's record of jobs, policies, leave, incidents and retirements.

## How cover works

- A policy takes reports while it's **in force**, from its first day through its last.
- Its **earliest covered date** is how far back it reaches. It never answers for work before that date, or for work after it ended.
- The **grace period** is a number of days after one of the mutual's policies ends, in which it still takes reports.
- A **tail** gives a policy more time to take reports, and adds no days of work. A member can buy one until its offer closes. She earns the **free tail** by retiring old enough, with enough years of membership.
- An **incident** is something in a day's work that may lead to a claim. A report of it is **proper** if the policy that received it would have taken a claim for that work on the day that it arrived. That policy then holds the incident, with no deadline.

## Assessing a member

From this folder, build the command, and give it the terms and a history:

```sh
stet build src/cover/main.stet -o tmp/cover
tmp/cover examples/terms.json examples/rao.json --today 2027-01-08
```

The second line prints this:

```text
Dr. Asha Rao, if a claim arrived on 2027-01-08

Job hospital: 2,191 days practiced, 0 uncovered
  2012-07-01 to 2018-06-30  covered  H-12, purchased tail with no deadline

Job clinic: 2,930 days practiced, 915 uncovered
  2018-07-01 to 2020-12-31  UNCOVERED  M-18 took reports only through 2025-06-30
  2021-01-01 to 2024-02-29  covered    M-23, in force through 2027-12-31; report by 2028-01-30
  2024-09-01 to 2027-01-08  covered    M-23, in force through 2027-12-31; report by 2028-01-30

Job urgent-care: 1,095 days practiced, 1,095 uncovered
  2017-01-01 to 2018-06-30  UNCOVERED  no policy reaches this work
  2018-07-01 to 2019-12-31  UNCOVERED  M-18 took reports only through 2025-06-30

Incident late-referral, in job clinic
  2019-11-04  covered  M-18, held by an advance report with no deadline

Incident missed-fracture, in job urgent-care
  2019-05-20  UNCOVERED  M-18 took reports only through 2025-06-30
  The report to M-18 on 2025-09-01 doesn't count: that policy wasn't taking reports of it then

Free tail: not yet earned; with no more leave or lapses, retiring on 2028-07-02 would earn it
  1,285 days counted since 2023-01-01, of 1,826 needed
  Missing: the years of membership
```

A covered row names the policy that would answer, its **basis** for doing so today, such as being in force, and that basis's last day.

The **real deadline** for a claim to reach that policy can be later, and then the row adds "report by" a date, or "report at any time". It counts the policy's term, grace period and tails, including tails and retirements that are on record for a later day. No other policy counts, not even a renewal. It never runs past a day on which the policy would refuse the claim, so a tail that's planned for after such a day doesn't count yet.

The **forecast** is the first day after today on which retiring would earn the free tail. It counts the leave, jobs and lapses on record, so "no more leave or lapses" means none beyond those. It supposes that the mutual's policy that ends last is renewed without a break, and sets aside any planned retirement. There's none if no day would do, or if none of the mutual's policies is in force today.

Without `--today`, the command uses today's date in UTC. With `--json`, it prints JSON, in which a covered answer has the basis's last day as `reporting` and the real one as `deadline`, each written like a tail's `reporting` below. It exits with 0 whatever gaps or risks it finds, 1 for invalid terms or history, 2 for a wrong option or an unreadable file, and 3 if output was lost.

## Looking ahead

`--until DATE` asks what would be lost if what's on record happens and nothing else does, not even a renewal. DATE may be any day from today through 9999-12-31, and an earlier one exits with 2.

```sh
tmp/cover examples/terms.json examples/rao.json --today 2027-01-08 --until 2028-06-30
```

That prints the same report, followed by this section, which is `ahead` in the JSON:

```text
At risk through 2028-06-30:
  clinic, 2018-07-01 to 2020-12-31: uncovered now
    Ask M-23 to cover work from 2018-07-01
  clinic, 2021-01-01 to 2024-02-29: uncovered from 2028-01-31
    Buy a tail on M-23 by 2027-12-31
  clinic, 2024-09-01 to 2027-12-31: uncovered from 2028-01-31
    Buy a tail on M-23 by 2027-12-31
  clinic, 2028-01-01 to 2028-06-30: uncovered as it's done
    Find a new policy to cover work from 2028-01-01
  urgent-care, 2017-01-01 to 2019-12-31: uncovered now
    Ask M-23 to cover work from 2017-01-01
```

Each day's work is watched from today, or from its own day if that's later, through DATE. It's at risk if a claim would be uncovered on any of those days, and the first of them is its **loss**. Work that would be lost after DATE is listed too, if the offer of its tail closes on or before DATE.

After the risks come the incidents to report, and the planned retirements that won't earn the free tail. A covered incident that no report holds is to be reported if its real deadline is on or before DATE. That's so even if a later policy reaches its work, since a new policy usually excludes a known incident.

## The input

Both files are JSON, and [examples/](examples) has one of each. Dates are written YYYY-MM-DD, and a range includes both ends. Lists may be in any order. A field with `?` is optional, and an unknown field is an error.

| Terms | |
|-|-|
| `grace_days?` | This is the length of the grace period. The default is 0. |
| `tail_offer_days?` | A tail is still sold for this many days after one of the mutual's policies ends. The default is 0, and only the look ahead uses it. |
| `free_tail?` | This has the `years` of continuous membership, and the `min_age` at retirement. `max_lapse_days?` (0) is the longest lapse that doesn't restart the count. `leave_counts?` (false) counts leave as membership. `survives_return?` (false) keeps the tail after a return to practice. |

| History | |
|-|-|
| `member`, `born` | These are a name and a date. |
| `jobs` | Each has `id`, `from` and `through?`. Jobs may overlap. |
| `policies` | Each has `id`, `issuer` (`"mutual"` or `"other"`), `from`, `through`, `earliest_covered`, `only_jobs?` (a list of ids; by default it insures all) and `tails?`. |
| a policy's `tails?` | Each has `bought`, and `reporting`, which is `"unlimited"` or `{"through": DATE}`. |
| `leave?` | Each has `from`, `through?` and `job?`. By default it's leave from every job. |
| `incidents?` | Each has `id`, `job`, `occurred` and `notices?`, which are its reports. Each of those has `policy`, `received` and `accepted?` (false). An accepted report is never too late. |
| `retired_after?` | This is the last day of practice before the first retirement. Keep it if the member returns, since reports made under its free tail depend on it. |
| `retired_again_after?` | This lists the last day of practice before each later retirement. |

A history is refused if it has any of these problems:

- It repeats an id within its jobs, policies or incidents, or names an unknown job or policy.
- A job begins during leave from all jobs. If it really did, enter that leave once for each job that it's from.
- An incident is on a day that wasn't practiced in its job.
- A job runs past a retirement, or two retirements have no new job between them.
- It has jobs, and the member is under 18 or over 100 on the first day of the earliest, or retires before that day.

## Limits

The program takes the record at its word, so a wrong date gives a wrong answer.

- Cover depends only on the dates and the job. Exclusions, limits of liability and "other insurance" clauses aren't modelled.
- Small slips aren't caught, such as a birth in 1970 for 1980.
- Leave that was never closed hides the work after it, since none of those days is listed. Leave that names a job by mistake hides that job's days too, even its first.
- A tail on record is honored whenever it was bought, even before its policy began or after its offer closed, and there's no warning. Enter one only once its sale is agreed.
- Terms have no dates, so new terms can take back a free tail, or a report that isn't marked as accepted. Deleting a tail, backdating a job or overwriting a retirement can undo such a report too. Mark each report that was accepted, and assess retired members under the terms that they retired under.
- A day after the forecast needn't earn the free tail, since a lapse may follow. To check a planned retirement, look ahead.
- The forecast doesn't wait for a first job. If every job is still to come, it can name a day on which a retirement would be refused.

The look ahead's remedies have limits too.

- A row names the remedies for its first loss only. If its work is restored and lost again, the tail for that second loss isn't named.
- The tail to buy is one with no deadline. Work that's uncovered now stays so until it's bought.
- We suppose that another issuer sells such a tail through its policy's last day and no later, so ask them.
- An earlier covered date helps only while that policy takes reports.

[NOTES.md](NOTES.md) has the finer rules, such as how ties are settled.

## The library

Add it to a Stet project with `stet add DIR mutual/cover`, where DIR is this folder. `assess(history, terms, today)` returns the assessment, or fails with a `Problem`. `look_ahead(history, terms, today, until)` also fills in `ahead`, and can also fail with `UntilBeforeToday`. Neither reads a file or the clock.

```stet
import time { Date }
import mutual/cover { History, Terms }

pub fn print_gaps(history: History, terms: Terms, today: Date) {
  for listed in cover.assess(history, terms, today).jobs {
    for period in listed.periods {
      if period.answer is :covered(_) { continue }
      Console.print("{listed.job}: {period.days.from} to {period.days.through}")
    }
  }
}
```

## What's proved

The proofs begin at the history and terms given to `assess` or `look_ahead`, and end at the assessment. What they say of later days supposes the same record and terms, unless a rule says otherwise. They don't cover running out of time or memory. The exact claims are in [cover.stet](cover.stet) and [src/promises.stet](src/promises.stet).

- Neither function panics or loops forever. A history is refused exactly when it has one of the problems above, and the one that's named is really there.
- No period or incident is given to a policy that doesn't insure its job or reach the day of its work, even by an accepted report.
- Every day practiced up to today is in exactly one of its job's periods, and no other day is in any. It's called covered exactly when some policy would take a report of it today.
- The policy and basis that are shown are chosen as NOTES.md says, except that a tie between two policies is only tested. That policy takes the report on every day through the real deadline, and not on the next.
- Uncovered work shows the last day so far on which it could have been reported, if there was one.
- Each incident that has occurred is listed once, with the true reason for refusing each improper report so far. The policy that received the first proper report holds it, and otherwise it's answered like any other work.
- A held incident stays with its policy whatever is recorded about other incidents or about the days after the report, unless the history is then refused. Once a report is accepted and proper, its incident is covered under any terms.
- A retirement earns the free tail exactly when the member retired old enough, with one of the mutual's policies in force, and with enough days of membership. Only a return to practice ends it.
- The progress toward it, with its days counted and what's missing, follows NOTES.md. If the years would be complete after 9999, it's only proved that the days needed reach past the end of the calendar.
- If the member keeps to her record and renews, retiring on the forecast day earns the free tail, and no earlier day after today would.
- Looking ahead changes none of today's answers. Each day's work that's at risk is in exactly one row, with its true loss, any day on which it's restored, and the remedies that NOTES.md calls for, and no other day is in any.
- The date to buy a tail by is never past, and every look from the same day that goes beyond that date names the same tail. If it's bought in time, no assessment from then on calls the row's work uncovered.
- The incidents to report and the retirements that fall short are exactly those described above. A report that's made as told is proper.

## What's only tested

Reading the files, the words of the report and of each problem, the names in the JSON and the exit codes are tested by examples. So is which problem is named when there are several.

Two slow models that go one day at a time, one for today and one for looking ahead, are each compared with the library on 12,000 random careers, of which over 5,000 aren't refused. Besides much of what's proved, they cover ties between policies, the joining of days into the longest periods and rows, each job's totals, and the order of jobs and incidents in a look ahead. Random careers also test that an earlier covered date, given as asked, covers the row through that policy's last day, and that accepted reports keep an incident with the same policy once grace and the free tail are withdrawn.

Some rules are checked as the program runs. Dates that run backward, a blank id and a negative number of days are refused as the input is read, and a caller that builds such a value in code gets a panic there. A job's totals are checked for overflow.

To run the proofs and the tests, use `stet prove` and `stet test --scripts`.

## Speed

The example takes about a millisecond. For each job, time grows with the square of the number of policies and spells of leave. 4,160 policies with 10 jobs, 1,000 spells of leave and 1,000 incidents take about 5 seconds, and 1,000 jobs held at once with as many spells of leave take about 7. At those sizes the forecast adds up to about a second, and looking ahead up to about 8, even through 9999-12-31.
