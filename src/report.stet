// An assessment as text for a person to read.
import printf
import unicode
import ./answers { Answer }
import ./cover { Assessment, JobPeriods }
import ./windows { Basis }

pub fn text_of(assessment: Assessment) -> Text {
  var sections: List<Text> = [line("{assessment.member}, if a claim arrived on {assessment.today}")]
  for listed in assessment.jobs { sections.push(job_section(listed)) }
  sections.join("\n")
}

fn job_section(listed: JobPeriods) -> Text {
  practiced = listed.practiced_days().with_noun("day", "days")
  uncovered = listed.uncovered_days().with_commas()
  rows =
    listed.periods.map(period => row("{period.days.from} to {period.days.through}", period.answer))
  line("Job {listed.job}: {practiced} practiced, {uncovered} uncovered")
    + unicode.format_table(rows, [])
}

fn row(subject: Str, answer: Answer) -> List<Text> {
  (status, reason) = explain(answer)
  ["  {subject}", status, reason]
}

fn explain(answer: Answer) -> (Text, Text) {
  match answer {
    :covered(cover) => {
      deadline: Text = match cover.reporting {
        :unlimited => "with no deadline"
        :through(last_day) => "through {last_day}"
      }

      ("covered", "{cover.policy}, {basis_name(cover.basis)} {deadline}")
    }
    :too_late(lapse) =>
      ("UNCOVERED", "{lapse.policy} took reports only through {lapse.last_report_day}")
    :uninsured => ("UNCOVERED", "no policy reaches this work")
  }
}

table basis_name(basis: Basis) -> Str {
  :in_force       => "in force"
  :purchased_tail => "purchased tail"
  :grace_period   => "grace period"
}

// Names come from a file, so they mustn't be able to forge a line or control the terminal.
fn line(text: Str) -> Text { printf.replace_control_chars(text) + "\n" }
