// How the command's tests run a history. Each test builds a Case from `member` and `usual_terms`,
// and spells out what's different.
import json
import server/scenarios { CommandResult }
import ./main { run_main }
import ../history { History, Policy }
import ../samples { date, grace_and_free_tail, job, policy }
import ../terms { Terms }

pub const clinic = job("clinic", "2020-01-01")
pub const closing_clinic = job("clinic", "2020-01-01", "2026-12-31")  // It ends with M1.
pub const m1 = policy("M1", "2020-01-01", "2026-12-31", earliest: "2020-01-01")

pub const member = History {
  member: "Dr. Rao",
  born: date("1965-01-01"),
  jobs: [clinic],
  policies: [m1],
}

// The year after M1.
pub fn renewal(earliest: Str) -> Policy { policy("M2", "2027-01-01", "2027-12-31", earliest) }

// 30 days of grace, 60 days to buy a tail, and a free tail after five years, from the age of 55.
pub const usual_terms = Terms { ..grace_and_free_tail, tail_offer_days: 60 }

pub data Case { history: History = member, terms: Terms = usual_terms, today: Text = "2026-12-08" }

pub fn Case.run(self, options: Str = "") -> CommandResult {
  run_main(
    "terms history --today {@today} {options}",
    terms: json.encode(@terms),
    history: json.encode(@history),
  )
}

// What a run that succeeds prints.
pub fn Case.text(self, options: Str = "") -> Text {
  result = @run(options)
  expect result.exit_code == 0 and result.stderr == ""
  result.stdout
}

pub fn Case.json(self, options: Str = "") -> json.Doc { json.parse(@text("--json {options}")) }

// How a run ends if the history is refused.
pub fn refusal(message: Str) -> CommandResult {
  CommandResult { exit_code: 1, stderr: "cover: history: {message}\n" }
}
