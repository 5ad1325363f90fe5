// These tests run the real main on a simulated machine.
import tasks
import server/scenarios { CommandResult, run_command, write_file }

const example_terms: [u8] = embed "../../examples/terms.json"
const example_history: [u8] = embed "../../examples/rao.json"
const example_report: [u8] = embed "../../examples/rao.txt"

// Runs the command on a machine that has just two files, named terms and history.
pub fn run_main(arguments: Str, terms: [u8], history: [u8]) -> CommandResult {
  var result = CommandResult {}
  files = [("terms", terms), ("history", history)]
  scenarios.run(main, autostart: false, files: files, () => { result = run_command(arguments) })
  result
}

fn with_tool(scene: fn()) {
  files = [("terms", example_terms), ("rao", example_history)]
  scenarios.run(main, autostart: false, files: files, scene)
}

// Runs the tool on the example, with `part` replaced.
fn run_changed(part: Str, replacement: Str) -> CommandResult {
  write_file("changed", example_history.replace(part, replacement))
  run_command("terms changed --today 2027-01-08")
}

test "the example's report" with scenarios {
  with_tool(() => {
    expect run_command("terms rao --today 2027-01-08")
      == CommandResult { stdout: example_report.utf8_lossy() }
  })
}

test "the JSON names each period's status" with scenarios {
  with_tool(() => {
    printed = json.parse(run_command("terms rao --today 2027-01-08 --json").stdout)
    periods = printed.at("jobs").item(1).at("periods")
    expect periods.item(0).at("days").at("through").text() == "2020-12-31"
    expect periods.item(0).at("answer").at("status").text() == "too_late"
    expect periods.item(1).at("answer").at("status").text() == "covered"
    expect periods.item(1).at("answer").at("policy").text() == "M-23"
    expect printed.at("incidents").item(0).at("answer").at("basis").text() == "advance_report"
    expect printed.at("free_tail").at("stage").at("earliest_retirement").text() == "2028-07-02"
  })
}

test "a missing file or a wrong option exits with 2" with scenarios {
  with_tool(() => {
    expect run_command("terms x")
      == CommandResult { exit_code: 2, stderr: "cover: \"x\": no such file or folder\n" }
    expect run_command("terms rao --today soon").exit_code == 2
  })
}

test "a name can't forge a line of the report" with scenarios {
  with_tool(() => {
    expect run_changed("Asha Rao", `Rao\nJob x`).stdout.starts_with("Dr. Rao\u{FFFD}Job x, if")
  })
}

// Changes one byte of a valid history, or truncates it there.
test "a damaged history is refused or assessed, and never hangs" (position: u16, new_byte: u8?) {
  var input = copy example_history
  index = Int(position) % input.size
  if new_byte is some(byte) { input[index] = byte } else { input.truncate(index) }
  terms = json.decode_strict<Terms>(example_terms)
  _ = tasks.isolated(limits: tasks.Limits { cpu: :total(1s), memory: 1 << 28 }, () => {
    history = json.decode_strict<History>(input) catch _ { return 0 }
    assessment = cover.assess(history, terms, Date { year: 2027, month: 1, day: 8 }) catch _ {
      return 0
    }

    report.text_of(assessment).size
  })
}

// The cases for looking ahead. Each changes a part of this record, or of these terms.
const renewal_resets = """
  \{"member": "Dr. Rao", "born": "1965-01-01",
   "jobs": [\{"id": "clinic", "from": "2020-01-01"}],
   "policies": [
     \{"id": "M1", "issuer": "mutual", "from": "2020-01-01", "through": "2026-12-31",
      "earliest_covered": "2020-01-01"},
     \{"id": "M2", "issuer": "mutual", "from": "2027-01-01", "through": "2027-12-31",
      "earliest_covered": "2027-01-01"}],
   "incidents": [\{"id": "fall", "job": "clinic", "occurred": "2025-03-10", "notices": []}]}
  """

const tail_offered =
  `{"grace_days": 30, "tail_offer_days": 60, "free_tail": {"years": 5, "min_age": 55}}`

data Case {
  history: Text = renewal_resets,
  terms: Text = tail_offered,
  today: Text = "2026-12-08",
  until: Text = "2027-06-30",
}

fn Case.run(self, options: Str) -> CommandResult {
  write_file("offered", @terms)
  write_file("history", @history)
  run_command("offered history --today {@today} {options}")
}

// What `--until` adds to the text, after a blank line.
fn Case.section(self) -> Text {
  printed = @run("--until {@until}")
  expect printed.exit_code == 0 and printed.stderr == ""
  printed.stdout.strip_prefix(@run("").stdout + "\n") else panic("today's answers changed")
}

fn Case.ahead_json(self) -> Text {
  json.parse(@run("--until {@until} --json").stdout).at("ahead").json()
}

const reset_risk = """
  At risk through 2027-06-30:
    clinic, 2020-01-01 to 2026-12-31: uncovered from 2027-01-31
      Buy a tail on M1 by 2027-01-30
      Ask M2 to cover work from 2020-01-01

  """

const fall_due = "  Report incident fall to M1 by 2027-01-30\n"

test "a renewal that resets the earliest covered date is warned of" with scenarios {
  with_tool(() => {
    expect Case {}.section() == reset_risk + fall_due
    expect Case {}.ahead_json()
      == `{"until":"2027-06-30","risks":[{"job":"clinic",`
        + `"days":{"from":"2020-01-01","through":"2026-12-31"},"lost":{"on":"2027-01-31"},`
        + `"tail":{"policy":"M1","buy_by":"2027-01-30"},"backdate":"M2"}],`
        + `"reports":[{"incident":"fall","policy":"M1","report_by":"2027-01-30"}],"retirements":[]}`
    expect not Case {}.run("--json").stdout.contains("ahead")
  })
}

test "an incident is due until its report has been received" with scenarios {
  (received, due) = each(("2026-12-08", ""), ("2026-12-09", fall_due))
  history =
    renewal_resets.replace("[]", `[{"policy": "M1", "received": ` + json.quote(received) + "}]")
  with_tool(() => { expect Case { history }.section() == reset_risk + due })
}

test "nothing is at risk before grace ends, or with either remedy" with scenarios {
  tail = `"id": "M1", "tails": [{"bought": "2027-01-30", "reporting": "unlimited"}]`
  safe = each(
    Case { until: "2027-01-29" },
    Case { history: with_no_fall(), until: "2027-01-30" },
    Case { history: with_no_fall().replace(`covered": "2027-01-01"`, `covered": "2020-01-01"`) },
    Case { history: renewal_resets.replace(`"id": "M1"`, tail) },
  )

  with_tool(() => {
    expect safe.section() == "Nothing is at risk through {safe.until}\n"
    expect safe.ahead_json()
      == `{"until":` + json.quote(safe.until) + `,"risks":[],"reports":[],"retirements":[]}`
  })
}

test "an incident is due on the last day of grace, and if the renewal reaches back" with scenarios {
  case = each(
    Case { until: "2027-01-30" },
    Case { history: renewal_resets.replace(`covered": "2027-01-01"`, `covered": "2020-01-01"`) },
  )

  with_tool(() => {
    expect case.section() == "At risk through {case.until}:\n" + fall_due
  })
}

test "an --until before today exits with 2" with scenarios {
  with_tool(() => {
    expect Case {}.run("--until 2026-12-07") == CommandResult {
      exit_code: 2,
      stderr: "cover: --until 2026-12-07 is before today, 2026-12-08\n",
    }
  })
}

test "work that's uncovered now has a tail until the offer closes" with scenarios {
  (today, tail) = each(("2027-03-01", "    Buy a tail on M1 by 2027-03-01\n"), ("2027-03-02", ""))
  with_tool(() => {
    expect Case { today }.section()
      == "At risk through 2027-06-30:\n  clinic, 2020-01-01 to 2026-12-31: uncovered now\n"
        + tail
        + "    Ask M2 to cover work from 2020-01-01\n"
    expect Case { today }.ahead_json().contains(`"lost":"now"`)
  })
}

test "the offer closes with the policy by default, and for another issuer" with scenarios {
  sooner = reset_risk.replace("by 2027-01-30", "by 2026-12-31") + fall_due
  with_tool(() => {
    expect Case { terms: tail_offered.replace(`"tail_offer_days": 60, `, "") }.section() == sooner
    history = renewal_resets.replace(`"M1", "issuer": "mutual"`, `"M1", "issuer": "other"`)
    expect Case { history }.section()
      == sooner.replace("from 2027-01-31", "from 2027-01-01").replace("2027-01-30", "2026-12-31")
  })
}

// The same member, with no incident.
fn with_no_fall() -> Text {
  renewal_resets.replace(
    `{"id": "fall", "job": "clinic", "occurred": "2025-03-10", "notices": []}`,
    "",
  )
}

test "a late renewal restores cover, and the work before it needs a new policy" with scenarios {
  history = with_no_fall()
    .replace(`"from": "2027-01-01"`, `"from": "2027-03-01"`)
    .replace(`covered": "2027-01-01"`, `covered": "2020-01-01"`)
  with_tool(() => {
    expect Case { history }.section() == """
      At risk through 2027-06-30:
        clinic, 2020-01-01 to 2026-12-31: uncovered from 2027-01-31, restored on 2027-03-01
          Buy a tail on M1 by 2027-01-30
        clinic, 2027-01-01 to 2027-02-28: uncovered as it's done, restored on 2027-03-01
          Find a new policy to cover work from 2027-01-01

      """
    expect json.parse(Case { history }.ahead_json()).at("risks").item(1).json()
      == `{"job":"clinic","days":{"from":"2027-01-01","through":"2027-02-28"},`
        + `"lost":"as_done","restored":"2027-03-01"}`
  })
}

const retiring = """
  \{"member": "Dr. Rao", "born": "1965-01-01", "retired_after": "2026-12-31",
   "jobs": [\{"id": "clinic", "from": "2020-01-01"}],
   "policies": [\{"id": "M1", "issuer": "mutual", "from": "2020-01-01", "through": "2026-12-31",
     "earliest_covered": "2020-01-01"}]}
  """

test "a retirement is warned of if it won't earn the free tail" with scenarios {
  until = "9999-12-31"
  too_soon = Case { history: retiring.replace("2020-01-01", "2022-03-01"), until }
  with_tool(() => {
    expect Case { history: retiring, until }.section() == "Nothing is at risk through 9999-12-31\n"
    expect too_soon.section() == """
      At risk through 9999-12-31:
        clinic, 2022-03-01 to 2026-12-31: uncovered from 2027-01-31
          Buy a tail on M1 by 2027-01-30
        Retiring on 2026-12-31 won't earn the free tail. Missing: the years of membership

      """
    expect too_soon.ahead_json().ends_with(`"retirements":[{"on":"2026-12-31","unmet":["years"]}]}`)
    expect Case { ..too_soon, until: "2026-12-31" }.section() == """
      At risk through 2026-12-31:
        Retiring on 2026-12-31 won't earn the free tail. Missing: the years of membership

      """
  })
}

test "a planned locum puts the free tail at risk, unless it survives a return" with scenarios {
  history = retiring.replace(
    `"from": "2020-01-01"}`,
    `"from": "2020-01-01"}, {"id": "locum", "from": "2027-04-01", "through": "2027-04-07"}`,
  )
  (terms, clinic) = each(
    (
      Text(tail_offered),
      "  clinic, 2020-01-01 to 2026-12-31: uncovered from 2027-04-01\n"
        + "    Buy a tail on M1 by 2027-03-01\n",
    ),
    (tail_offered.replace("55", `55, "survives_return": true`), ""),
  )

  with_tool(() => {
    expect Case { history, terms }.section()
      == "At risk through 2027-06-30:\n"
        + clinic
        + "  locum, 2027-04-01 to 2027-04-07: uncovered as it's done\n"
        + "    Find a new policy to cover work from 2027-04-01\n"
  })
}

test "of several policies, each remedy names one, and leave splits the rows" with scenarios {
  (earliest, named) = each(("2024-01-01", "M1"), ("2020-01-01", "L1"))
  history = with_no_fall().replace(
    `"policies": [`,
    """
      "leave": [\{"from": "2022-01-01", "through": "2022-06-30"}],
      "policies": [
        \{"id": "L1", "issuer": "mutual", "from": "2024-01-01", "through": "2026-12-31",
         "earliest_covered": "{earliest}"},
        \{"id": "N2", "issuer": "other", "from": "2027-01-01", "through": "2028-12-31",
         "earliest_covered": "2027-01-01"},
      """,
  )
  with_tool(() => {
    expect Case { history }.section() == """
      At risk through 2027-06-30:
        clinic, 2020-01-01 to 2021-12-31: uncovered from 2027-01-31
          Buy a tail on {named} by 2027-01-30
          Ask N2 to cover work from 2020-01-01
        clinic, 2022-07-01 to 2026-12-31: uncovered from 2027-01-31
          Buy a tail on {named} by 2027-01-30
          Ask N2 to cover work from 2022-07-01

      """
  })
}

test "an id can't forge a line of the look ahead" with scenarios {
  id = each("clinic", "M1", "M2", "fall")
  with_tool(() => {
    expect Case { history: renewal_resets.replace(id, `x\ny`) }.section()
      == (reset_risk + fall_due).replace(id, "x\u{FFFD}y")
  })
}

fn one_policy() -> Text { retiring.replace(` "retired_after": "2026-12-31",`, "") }

fn with_policy(fields: Str) -> Text {
  one_policy().replace(`"policies": [`, `"policies": [{` + fields + "},")
}

fn with_tail(history: Str, bought: Str, reporting: Str) -> Text {
  tail = `{"bought": ` + json.quote(bought) + `, "reporting": ` + reporting + "}"
  history.replace(`"id": "M1"`, `"id": "M1", "tails": [` + tail + "]")
}

// The clinic ends with M1.
fn clinic_closing() -> Text {
  one_policy().replace(`"from": "2020-01-01"}`, `"from": "2020-01-01", "through": "2026-12-31"}`)
}

test "an incident is due before a break in cover, though a planned tail follows it" with scenarios {
  history = with_tail(renewal_resets, "2027-02-15", `"unlimited"`)
  with_tool(() => {
    section = Case { history }.section()
    expect section.contains(": uncovered from 2027-01-31, restored on 2027-02-15\n")
    expect section.ends_with(fall_due)
  })
}

fn with_fields(history: Str, fields: Str) -> Text { history.replace(`"jobs"`, fields + `, "jobs"`) }

// The cases for last chances. Here the next insurer reaches back, so no work is at risk.
fn fall_before_a_move(notices: Str = "[]") -> Text {
  history = with_policy(
    `"id": "N2", "issuer": "other", "from": "2027-01-01", "through": "2028-12-31", `
      + `"earliest_covered": "2020-01-01"`
  )
  fall = `{"id": "fall", "job": "clinic", "occurred": "2022-05-01", "notices": ` + notices + "}"
  with_fields(history, `"incidents": [` + fall + "]")
}

test "an incident is due by its real deadline, though the next insurer reaches it" with scenarios {
  case = Case { history: fall_before_a_move(), until: each("2028-06-30", "2027-01-30") }
  with_tool(() => {
    expect case.section() == "At risk through {case.until}:\n" + fall_due
    expect case.ahead_json().ends_with(
      `"risks":[],"reports":[{"incident":"fall","policy":"M1","report_by":"2027-01-30"}],`
        + `"retirements":[]}`
    )
  })
}

test "it isn't due if its deadline is later, if it has none, or if it's held" with scenarios {
  case = each(
    Case { history: fall_before_a_move(), until: "2027-01-29" },
    Case {
      history: with_fields(fall_before_a_move(), `"retired_after": "2026-12-31"`),
      until: "9999-12-31",
    },
    Case {
      history: fall_before_a_move(`[{"policy": "M1", "received": "2026-12-08"}]`),
      until: "2028-06-30",
    },
  )

  with_tool(() => {
    expect case.section() == "Nothing is at risk through {case.until}\n"
  })
}

fn with_a_years_tail() -> Text {
  with_tail(clinic_closing(), "2026-12-01", `{"through": "2027-12-31"}`)
}

test "work that's lost later is listed if its tail's offer closes by the last day" with scenarios {
  case = Case { history: with_a_years_tail(), until: each("2027-12-08", "2027-03-01") }
  with_tool(() => {
    expect case.section() == """
      At risk through {case.until}:
        clinic, 2020-01-01 to 2026-12-31: uncovered from 2028-01-01
          Buy a tail on M1 by 2027-03-01

      """
    expect json.parse(case.ahead_json()).at("risks").json()
      == `[{"job":"clinic","days":{"from":"2020-01-01","through":"2026-12-31"},`
        + `"lost":{"on":"2028-01-01"},"tail":{"policy":"M1","buy_by":"2027-03-01"}}]`
  })
}

test "it isn't listed if the offer closes after the last day, or has closed" with scenarios {
  case = each(
    Case { history: with_a_years_tail(), until: "2027-02-28" },
    Case { history: with_a_years_tail(), until: "2027-12-08", today: "2027-03-02" },
  )

  with_tool(() => {
    expect case.section() == "Nothing is at risk through {case.until}\n"
  })
}

test "an offer that closes with the policy is warned of, if the tail is needed" with scenarios {
  case = Case {
    history: clinic_closing(),
    terms: tail_offered.replace(`"tail_offer_days": 60, `, ""),
    until: "2027-01-15",
  }

  safe = each(
    with_fields(case.history, `"retired_after": "2026-12-31"`),
    case.history.replace(
      `"policies": [`,
      `"policies": [{"id": "M2", "issuer": "mutual", "from": "2027-01-01", `
        + `"through": "2027-12-31", "earliest_covered": "2020-01-01"},`,
    ),
  )

  with_tool(() => {
    expect case.section() == """
      At risk through 2027-01-15:
        clinic, 2020-01-01 to 2026-12-31: uncovered from 2027-01-31
          Buy a tail on M1 by 2026-12-31

      """
    expect Case { ..case, history: safe }.section() == "Nothing is at risk through 2027-01-15\n"
  })
}
