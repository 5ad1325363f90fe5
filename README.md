# Gaps in Liability Cover

A library, with a small command, that shows which periods of a doctor's past practice would be covered if a claim arrived today. Claims-made insurance answers only if both the work and the report fall within the right dates. Given the mutual's terms and one member's history, this names the policy that would answer for each period of each job and for each known incident, exposes the gaps, and shows progress toward the free tail. It can also look ahead, to warn of cover that's about to be lost and say what would save it.

## The command

    stet build src/cover/main.stet -o tmp/cover
    tmp/cover examples/terms.json examples/rao.json --today 2027-01-08

Here's part of [what it prints](examples/rao.txt):

    Job clinic: 2,930 days practiced, 915 uncovered
      2018-07-01 to 2020-12-31  UNCOVERED  M-18 took reports only through 2025-06-30
      2021-01-01 to 2024-02-29  covered    M-23, in force through 2027-12-31; report by 2028-01-30
      2024-09-01 to 2027-01-08  covered    M-23, in force through 2027-12-31; report by 2028-01-30

    Free tail: not yet earned; with no more leave or lapses, retiring on 2028-07-02 would earn it
      1,285 days counted since 2023-01-01, of 1,826 needed

`--json` prints the same assessment as JSON. Without `--today`, it uses today's date in UTC. It exits with 0 whether or not there are gaps, 1 for invalid terms or history, 2 for a wrong option or an unreadable file, and 3 if output was lost.

## The forecast

The day that's forecast for the free tail is the first after today on which retiring would earn it. It counts the leave, jobs and lapses on record for later days, so "no more leave or lapses" means none beyond those. It supposes that the mutual's policy that ends last is renewed without a break, and sets aside any planned retirement. A later day needn't earn it too, since a lapse may follow. The forecast doesn't wait for a first job, so if every job is still to come, it can name a day on which a retirement would be refused.

## The real deadline

A covered row shows the basis on which its policy answers today, and that basis's last day. The real deadline for a claim to reach that policy can be later, since it counts the policy's term, its grace period, its purchased tails and the free tail. Tails and retirements that are on record for a later day count too. No other policy does, not even a renewal.

Where it's later, the row adds "; report by DATE", or "; report at any time". In the JSON and the library, every covered answer has it as `deadline`, beside the basis's own `reporting`. Both are `"unlimited"` or `{"through": DATE}`. An incident that a report holds has no deadline.

The deadline never runs past a day on which the policy would refuse the claim. A tail takes no report before it's bought, so one that's planned for after such a day doesn't count yet.

## Looking ahead

`--until DATE` adds a last section, or `ahead` in the JSON. It supposes that the policies, tails, jobs, leave and retirements on record happen, and nothing else, not even a renewal. DATE may be any day from today through 9999-12-31, and an earlier one exits with 2. With `--until 2028-06-30`, the example's section includes:

    At risk through 2028-06-30:
      clinic, 2018-07-01 to 2020-12-31: uncovered now
        Ask M-23 to cover work from 2018-07-01
      clinic, 2021-01-01 to 2024-02-29: uncovered from 2028-01-31
        Buy a tail on M-23 by 2027-12-31
      clinic, 2028-01-01 to 2028-06-30: uncovered as it's done
        Find a new policy to cover work from 2028-01-01

Each day's work through DATE is watched from today, or from its own day if that's later, through DATE. It's at risk if a claim would be uncovered on any of those days, and the first of them is its loss. Work that would be lost after DATE is listed too, if the offer of its tail closes on or before DATE. It has the loss and the remedies that a look through 9999-12-31 gives it, and is never shown as restored.

After the risks come the incidents to report, and the planned retirements that won't earn the free tail. An incident is to be reported if its real deadline is on or before DATE, even if a later policy reaches its work, since a new policy usually excludes an incident that's already known. The exit code is 0 whatever is at risk.

The remedies have limits:

- The tail to buy is one with no deadline. Work that's uncovered now stays so until it's bought.
- We don't know other issuers' offers. We suppose that each sells such a tail through its policy's last day and no later, so ask them.
- A row's remedies are for its first loss. If its work is restored and later lost again, the tail for that second loss isn't named.
- An earlier covered date helps only while that policy takes reports. Once it stops, the work is at risk again.

## The library

Add it to a Stet project with `stet add DIR mutual/cover`, where DIR is this folder. The entry point is `assess` in cover.stet. It reads no files and no clock, and fails with a `Problem` if the history contradicts itself. `look_ahead(history, terms, today, until)` returns the same assessment with its `ahead` filled in, and also fails with `UntilBeforeToday`.

```stet
import time { Date }
import mutual/cover { History, Terms }

pub fn print_gaps(history: History, terms: Terms, today: Date) {
  for listed in cover.assess(history, terms, today).jobs {
    for period in listed.periods {
      if period.answer is :covered(_) { continue }
      Console.print("{listed.job}: {period.days.from} to {period.days.through}")
    }
  }
}
```

## The input

Dates are written YYYY-MM-DD, and a range includes both ends. Lists may be in any order. A field with `?` is optional, and an unknown field is an error. [examples/](examples) has one file of each kind.

| Terms | |
|-|-|
| `grace_days?` | Days after one of the mutual's policies ends in which it still takes reports. The default is 0. |
| `tail_offer_days?` | Days after one of the mutual's policies ends in which a tail on it is still sold. The default is 0. Only the look ahead uses it, and a tail on record is honored whenever it was bought. |
| `free_tail?` | `years` of continuous membership, and `min_age` at retirement. `max_lapse_days?` (0) is the longest lapse that doesn't restart the count. `leave_counts?` (false) counts leave as membership. `survives_return?` (false) keeps the tail after a return to practice. |

| History | |
|-|-|
| `member`, `born` | A name, and a date. |
| `jobs` | Each has `id`, `from` and `through?`. Jobs may overlap. |
| `policies` | Each has `id`, `issuer` (`"mutual"` or `"other"`), `from`, `through`, `earliest_covered`, `only_jobs?` (a list of ids; by default it insures all) and `tails?`. |
| a policy's `tails?` | Each has `bought`, and `reporting`, which is `"unlimited"` or `{"through": DATE}`. |
| `leave?` | Each has `from`, `through?` and `job?`. By default it's leave from every job. |
| `incidents?` | Each has `id`, `job`, `occurred` and `notices?`, which are its advance reports, each with `policy`, `received` and `accepted?` (false). An accepted report is never too late. It's proper if the policy had begun when it was received, insures the job, and reaches the day of the work. |
| `retired_after?` | The last day of practice before the first retirement. Keep it if the member returns, since reports made under its free tail depend on it. |
| `retired_again_after?` | A list, with the last day of practice before each later retirement. |

A history is refused if any job begins during leave from all jobs, since that leave may have been meant for just one. To enter a contract that really began during leave, name the job in the leave, with one entry for each job that it's from. Leave that names a job is taken at its word, even on that job's first day.

A history that has jobs is also refused if the member is under 18 or over 100 on the first day of the earliest one, or if a retirement comes before the first day of every job. Smaller slips in a date aren't caught, so a birth in 1970 for 1980 is taken at its word. A tail that was bought before its policy began is still honored.

Enter a tail only once its sale is agreed. A tail on record is counted on, and there's no warning if it's planned for after its offer closes.

Terms have no dates. Unmarked reports and free tails are judged under the terms supplied, so new terms can take either back. Mark each report that was accepted, and assess retired members under the terms that they retired under.

[NOTES.md](NOTES.md) has the rules that were decided where the spec is silent.

## What's proved

The proofs begin at the history and terms given to `assess` or `look_ahead`, and end at the assessment. Reading the files and printing the result are only tested. The proofs take the record at its word, so a wrong date gives a wrong answer, and what they say of later days holds for the same record and terms, unless a rule says otherwise. They follow the rules in [NOTES.md](NOTES.md), where cover depends only on the dates and the job, and not on a policy's exclusions or limits. They don't cover running out of time or memory. The main claims are in cover.stet and src/promises.stet.

`assess` never panics, and never loops forever. It refuses a history exactly when it has a repeated id, an unknown job or policy, an incident on a day that wasn't practiced, a job that runs past a retirement, two retirements with no new job between them, a job that begins during leave from all jobs, an age under 18 or over 100 on the first day of the earliest job, or jobs that all begin after a retirement. The problem that it names is really there.

These hold for every assessment that it returns.

**Periods**

- No period or incident is given to a policy if the work was before that policy's earliest covered date, or after it ended.
- Every day practiced up to today is in exactly one of its job's periods, and no other day is in any. A day on leave from that job isn't practiced.
- Once a job has begun, its first day is listed, unless that day is in leave that names the job.
- A day is called covered only by a policy that insures the job and takes a report of that work today: in force, under a tail, or in grace. It's called uncovered only if no policy does.
- The basis that's shown is one on which that policy takes the report today, and `reporting` is that basis's last day. Of that policy's bases that end on the same day, a purchased tail is shown before the free tail, and either before grace.
- That policy takes the report on every day from today through the real deadline, and not on the next day. The real deadline is never earlier than the basis's last day.
- A policy in force answers first, and then the one whose basis today leaves the longest to report.
- Uncovered work shows the last day so far on which it could have been reported, and a policy that would have taken it then. It shows none only if there has been no such day.

**Incidents**

- Each incident that has occurred is listed once, and no other is.
- One that was properly reported is held, with no deadline, by the policy that received the first proper report. Nothing else has the basis "advance report". Any other incident is answered by the rules for periods.
- It stays with that policy whatever is recorded about other incidents, or about the days after the report: a renewal, a new tail, a tail that's cut short, a retirement or a return to practice. This supposes the same terms, and a history that isn't refused.
- That doesn't cover a change to the record of the report's own day or earlier ones. Deleting a tail, backdating a job or overwriting a retirement can undo a report that isn't marked as accepted.
- Once a report is accepted and proper, its incident is covered with no deadline under any terms.
- Marking a report as accepted never gives an incident to a policy that doesn't insure its job, or doesn't reach the day of the work.
- Each improper report received so far is listed, with its true reason.

**The free tail**

- Each retirement earns one exactly when the member retired old enough, with one of the mutual's policies in force, and with enough days of membership. Unless the terms allow a return, it ends on the eve of a new job, and nothing else ends it.
- The days counted are the days with one of the mutual's policies in force, since the last lapse that was too long. Days that leave pauses are left out, unless the terms count them.
- The days needed run from the start of that membership to its anniversary. If that's after the year 9999, it's only proved that they reach past the end of the calendar.
- Leave from a job never costs a day of membership on which the member didn't hold that job.
- The progress shown is that of the latest retirement so far, or of retiring today if there's been none. It says truly whether the tail is earned, which conditions are missing, and when it was forfeited. It says "granted" on just the days when that retirement's tail takes reports.
- If the member keeps to the leave, jobs and lapses on record, renews the mutual's last policy without a break and doesn't retire sooner, retiring on the forecast date earns it. No earlier day after today would. There's no forecast only if no such day would, or none of the mutual's policies is in force today. Nothing is promised of a later day, so to check a planned retirement, look ahead.

**Looking ahead**

- `look_ahead` never panics, and never loops forever. It refuses only a DATE before today, or a history that `assess` refuses. It changes none of today's answers.
- Work that isn't listed as at risk is covered on every day that's watched. Work that's covered on all those days is at risk exactly when it would be lost later, and the offer of the tail to buy for that loss closes on or before DATE. Each day's work that's at risk is in exactly one row, no other day is in any, and a job's rows go by date.
- A row's loss is the first day on which its work is uncovered, from today or from its own day. If that work is lost by DATE and covered again on DATE, and only then, it's shown as restored on the day after its last uncovered one.
- If one look says to buy a tail by some date, every look from the same day that goes past that date lists that work, with the same loss, tail and date.
- The tail to buy, the date to buy it by and the policy to ask are chosen as NOTES.md says, and each is left out only if no policy fits. That an earlier covered date would cover the work is only tested.
- The date to buy a tail by is never past. If that tail is bought by then, with no deadline, no assessment from that day on calls the row's work uncovered.
- An incident is to be reported exactly when it's covered today, though not by a report, and its real deadline is on or before DATE. The policy and the real deadline are today's, and a report to that policy on any day from today through that deadline is proper. If such an incident isn't to be reported, its policy still takes the report on the day after DATE.
- If the terms offer a free tail, each retirement after today, through DATE, that won't earn it is listed once, by date, with just what would be missing. No other is.

## What's only tested

A slow model that goes one day at a time is compared with the library on 12,000 random careers, including those that are refused, and on births near both limits of age. Besides much of what's proved, it covers which policy answers when the last days of two tie, the joining of days into the longest periods, and each job's totals. Random careers also test that marking the proper reports as accepted keeps an incident with the same policy once grace and the free tail are withdrawn.

A second model asks about each day's work on each day that's watched, and is compared with the look ahead on 12,000 random careers of a few weeks, of which over 5,000 aren't refused. It covers the joining of days into the longest rows, and the order of jobs and incidents. Random careers also test that an earlier covered date, given as asked, covers the row from today through that policy's last day.

Examples cover reading the JSON, with its defaults and unknown fields, the words of the text report and of each problem, when a row adds its real deadline, every field, status, basis, reason, loss and condition in the JSON output, and the exit codes.

## What's checked at run time

Dates that run backward, a blank id and a negative number of days are refused as the input is read. A caller that builds such a value in code gets a panic there, before `assess` is called. Overflow in a job's totals is checked as they're added up.

## Speed

Time grows with the square of the number of policies and spells of leave, for each job. The example takes about a millisecond, and 4,160 policies with 10 jobs, 1,000 spells of leave and 1,000 incidents take about 5 seconds. 1,000 jobs held at once, with 1,000 spells of leave, take about 7. The forecast adds up to about a second. Looking ahead adds up to about 8 seconds to histories of those sizes, even through 9999-12-31, since it never goes day by day.
