// The tests in this folder run the real main on a simulated machine. This file has the example and
// the options. Each of the others has one subject, and runs its histories as cases.tests says.
import tasks
import server/scenarios { CommandResult, run_command }

const example_terms: [u8] = embed "../../examples/terms.json"
const example_history: [u8] = embed "../../examples/rao.json"
const example_report: [u8] = embed "../../examples/rao.txt"
const readme: [u8] = embed "../../README.md"

// Runs the command on a machine that has just two files, named terms and history.
pub fn run_main(arguments: Str, terms: [u8], history: [u8]) -> CommandResult {
  var result = CommandResult {}
  files = [("terms", terms), ("history", history)]
  scenarios.run(main, autostart: false, files: files, () => { result = run_command(arguments) })
  result
}

fn run_example(arguments: Str) -> CommandResult {
  run_main(arguments, example_terms, example_history)
}

test "the example's report" with scenarios {
  expect run_example("terms history --today 2027-01-08")
    == CommandResult { stdout: example_report.utf8_lossy() }
}

test "README.md shows all that its two commands print" with scenarios {
  today = "--today 2027-01-08"
  looking_ahead = "{today} --until 2028-06-30"
  printed = run_example("terms history {today}").stdout
  added = run_example("terms history {looking_ahead}").stdout.strip_prefix(printed + "\n")
    else panic("today's answers changed")
  for (options, output) in [(Text(today), printed), (looking_ahead, Text(added))] {
    expect readme.contains("tmp/cover examples/terms.json examples/rao.json {options}\n")
    expect readme.contains("```text\n{output}```\n")
  }
}

test "the JSON names each period's status" with scenarios {
  printed = json.parse(run_example("terms history --today 2027-01-08 --json").stdout)
  periods = printed.at("jobs").item(1).at("periods")
  expect periods.item(0).at("days").at("through").text() == "2020-12-31"
  expect periods.item(0).at("answer").at("status").text() == "too_late"
  expect periods.item(1).at("answer").at("status").text() == "covered"
  expect periods.item(1).at("answer").at("policy").text() == "M-23"
  expect printed.at("incidents").item(0).at("answer").at("basis").text() == "advance_report"
  expect printed.at("free_tail").at("stage").at("earliest_retirement").text() == "2028-07-02"
}

test "a missing file or a wrong option exits with 2" with scenarios {
  expect run_example("terms x")
    == CommandResult { exit_code: 2, stderr: "cover: \"x\": no such file or folder\n" }
  expect run_example("terms history --today soon").exit_code == 2
}

test "an --until before today exits with 2" with scenarios {
  expect run_example("terms history --today 2026-12-08 --until 2026-12-07") == CommandResult {
    exit_code: 2,
    stderr: "cover: --until 2026-12-07 is before today, 2026-12-08\n",
  }
}

test "a name can't forge a line of the report" with scenarios {
  history = `{"member": "Dr. Rao\nJob x", "born": "1965-01-01", "jobs": [], "policies": []}`
  expect run_main("terms history --today 2027-01-08", example_terms, history).stdout
    .starts_with("Dr. Rao\u{FFFD}Job x, if")
}

// Changes one byte of a valid history, or truncates it there.
test "a damaged history is refused or assessed, and never hangs" (position: u16, new_byte: u8?) {
  var input = copy example_history
  index = Int(position) % input.size
  if new_byte is some(byte) { input[index] = byte } else { input.truncate(index) }
  terms = json.decode_strict<Terms>(example_terms)
  _ = tasks.isolated(limits: tasks.Limits { cpu: :total(1s), memory: 1 << 28 }, () => {
    history = json.decode_strict<History>(input) catch _ { return 0 }
    assessment = cover.assess(history, terms, Date { year: 2027, month: 1, day: 8 }) catch _ {
      return 0
    }

    report.text_of(assessment).size
  })
}
