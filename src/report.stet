// An assessment as text for a person to read.
import printf
import unicode
import ./ahead { Ahead }
import ./answers { Answer, Cover }
import ../cover { Assessment, JobPeriods }
import ./free_tail { Condition, Progress }
import ./incidents { Outcome, Reason }
import ./risks { Risk }
import ./windows { Basis }

pub fn text_of(assessment: Assessment) -> Text {
  var sections: List<Text> = [line("{assessment.member}, if a claim arrived on {assessment.today}")]
  for listed in assessment.jobs { sections.push(job_section(listed)) }
  for outcome in assessment.incidents { sections.push(incident_section(outcome)) }
  if assessment.free_tail is some(progress) { sections.push(free_tail_section(progress)) }
  if assessment.ahead is some(ahead) { sections.push(ahead_section(ahead)) }
  sections.join("\n")
}

fn job_section(listed: JobPeriods) -> Text {
  practiced = listed.practiced_days().with_noun("day", "days")
  uncovered = listed.uncovered_days().with_commas()
  rows =
    listed.periods.map(period => row("{period.days.from} to {period.days.through}", period.answer))
  line("Job {listed.job}: {practiced} practiced, {uncovered} uncovered")
    + unicode.format_table(rows, [])
}

fn incident_section(outcome: Outcome) -> Text {
  var section = line("Incident {outcome.incident}, in job {outcome.job}")
    + unicode.format_table([row("{outcome.occurred}", outcome.answer)], [])
  for refusal in outcome.refused {
    notice = refusal.notice
    section += line(
      "  The report to {notice.policy} on {notice.received} doesn't count: {reason_text(refusal.reason)}"
    )
  }

  section
}

fn free_tail_section(progress: Progress) -> Text {
  stage: Text = match progress.stage {
    :earning(outlook) => match outlook.earliest_retirement {
      some(day) => "not yet earned; with no more leave or lapses, retiring on {day} would earn it"
      none => "not yet earned"
    }
    :ready => "retiring today would earn it"
    :granted => "granted on retirement, {progress.as_of}"
    :missed => "not earned by retirement, {progress.as_of}"
    :forfeited(forfeit) => "forfeited by returning to practice on {forfeit.returned_on}"
  }

  var section = line("Free tail: {stage}")
  if progress.membership is some(membership) {
    counted = membership.days_counted.with_noun("day", "days")
    needed = membership.days_needed.with_commas()
    section += line("  {counted} counted since {membership.since}, of {needed} needed")
  }

  if not progress.unmet.is_empty() { section += line("  {missing(progress.unmet)}") }
  section
}

fn ahead_section(ahead: Ahead) -> Text {
  if ahead.risks.is_empty() and ahead.reports.is_empty() and ahead.retirements.is_empty() {
    return line("Nothing is at risk through {ahead.until}")
  }

  var section = line("At risk through {ahead.until}:")
  for risk in ahead.risks { section += risk_lines(risk) }
  for due in ahead.reports {
    section += line("  Report incident {due.incident} to {due.policy} by {due.report_by}")
  }

  for shortfall in ahead.retirements {
    section += line(
      "  Retiring on {shortfall.on} won't earn the free tail. {missing(shortfall.unmet)}"
    )
  }

  section
}

fn risk_lines(risk: Risk) -> Text {
  var loss: Text = match risk.lost {
    :now => "uncovered now"
    :as_done => "uncovered as it's done"
    :on(day) => "uncovered from {day}"
  }

  if risk.restored is some(day) { loss += ", restored on {day}" }
  var lines = line("  {risk.job}, {risk.days.from} to {risk.days.through}: {loss}")
  if risk.tail is some(tail) {
    lines += line("    Buy a tail on {tail.policy} by {tail.buy_by}")
  }

  if risk.backdate is some(policy) {
    lines += line("    Ask {policy} to cover work from {risk.days.from}")
  }

  if risk.tail is none and risk.backdate is none {
    lines += line("    Find a new policy to cover work from {risk.days.from}")
  }

  lines
}

fn missing(unmet: [Condition]) -> Text { "Missing: {unmet.map(condition_name).join(", ")}" }

fn row(subject: Str, answer: Answer) -> List<Text> {
  (status, reason) = explain(answer)
  ["  {subject}", status, reason]
}

fn explain(answer: Answer) -> (Text, Text) {
  match answer {
    :covered(cover) => {
      lasts: Text = match cover.reporting {
        :unlimited => "with no deadline"
        :through(last_day) => "through {last_day}"
      }

      ("covered", "{cover.policy}, {basis_name(cover.basis)} {lasts}{time_to_report(cover)}")
    }
    :too_late(lapse) =>
      ("UNCOVERED", "{lapse.policy} took reports only through {lapse.last_report_day}")
    :uninsured => ("UNCOVERED", "no policy reaches this work")
  }
}

// The real deadline is only worth adding if it's later than the basis's last day.
fn time_to_report(cover: Cover) -> Text {
  if cover.deadline.last_day() <= cover.reporting.last_day() { return "" }
  match cover.deadline {
    :unlimited => "; report at any time"
    :through(last_day) => "; report by {last_day}"
  }
}

table basis_name(basis: Basis) -> Str {
  :in_force       => "in force"
  :purchased_tail => "purchased tail"
  :free_tail      => "free tail"
  :advance_report => "held by an advance report"
  :grace_period   => "grace period"
}

table reason_text(reason: Reason) -> Str {
  :job_not_insured      => "that policy doesn't insure the job"
  :work_outside_dates   => "the work is outside that policy's dates"
  :report_outside_dates => "that policy wasn't taking reports of it then"
}

table condition_name(condition: Condition) -> Str {
  :policy_in_force => "a policy of the mutual's in force"
  :years           => "the years of membership"
  :age             => "the minimum age"
}

// Names come from a file, so they mustn't be able to forge a line or control the terminal.
fn line(text: Str) -> Text { printf.replace_control_chars(text) + "\n" }
