import ./samples { date, doctor, job, policy, span }

test "retirement ends an open job, but not one that begins afterward" {
  history = History { ..doctor(), retired_after: date("2024-06-30") }
  expect history.employment(job("clinic", "2015-01-01")) == span("2015-01-01", "2024-06-30")
  expect history.employment(job("locum", "2024-07-01")) == span("2024-07-01", "9999-12-31")
}

test "leave from one job leaves the others practiced" {
  clinic = job("clinic", "2015-01-01")
  nights = job("nights", "2015-01-01")
  history = History {
    ..doctor(),
    jobs: [clinic, nights],
    leave: [
      Leave { from: date("2020-03-01"), through: date("2020-03-31"), job: "clinic" },
      Leave { from: date("2021-01-01") },
    ],
  }

  expect not history.practices(clinic, date(each("2020-03-01", "2020-03-31", "2030-01-01")))
  expect history.practices(clinic, date(each("2020-02-29", "2020-04-01")))
  expect history.practices(nights, date("2020-03-15"))
  expect not history.practices(nights, date("2021-01-01"))
}

const every_field = """
  \{"member": "Dr. Rao", "born": "1965-06-15",
   "retired_after": "2022-12-31", "retired_again_after": ["2025-12-31"],
   "jobs": [\{"id": "clinic", "from": "2015-01-01", "through": "2022-12-31"},
     \{"id": "locum", "from": "2024-01-01"}],
   "leave": [\{"from": "2020-03-01", "through": "2020-03-31", "job": "clinic"},
     \{"from": "2025-01-01"}],
   "policies": [
     \{"id": "M1", "issuer": "mutual", "from": "2016-01-01", "through": "2021-12-31",
      "earliest_covered": "2015-01-01"},
     \{"id": "N2", "issuer": "other", "from": "2022-01-01", "through": "2022-12-31",
      "earliest_covered": "2021-01-01", "only_jobs": ["clinic"],
      "tails": [\{"bought": "2023-01-15", "reporting": \{"through": "2026-12-31"}},
        \{"bought": "2026-12-01", "reporting": "unlimited"}]}],
   "incidents": [\{"id": "burn", "job": "locum", "occurred": "2024-05-02"},
     \{"id": "fall", "job": "clinic", "occurred": "2019-05-02",
      "notices": [\{"policy": "M1", "received": "2019-06-01"},
        \{"policy": "M1", "received": "2019-06-02", "accepted": false},
        \{"policy": "M1", "received": "2019-06-03", "accepted": true}]}]}
  """

test "every field is read by its name, and one that's left out has its default" {
  history = json.decode_strict<History>(every_field)
  expect (history.member, history.born) == ("Dr. Rao", date("1965-06-15"))
  expect history.retired_after == date("2022-12-31")
  expect history.retired_again_after == [date("2025-12-31")]
  expect history.jobs == [job("clinic", "2015-01-01", "2022-12-31"), job("locum", "2024-01-01")]
  expect history.leave == [
    Leave { from: date("2020-03-01"), through: date("2020-03-31"), job: "clinic" },
    Leave { from: date("2025-01-01"), through: none, job: none },
  ]

  expect history.policies == [
    policy("M1", "2016-01-01", "2021-12-31", earliest: "2015-01-01"),
    Policy {
      ..policy("N2", "2022-01-01", "2022-12-31", earliest: "2021-01-01"),
      issuer: :other,
      only_jobs: ["clinic"],
      tails: [
        Tail { bought: date("2023-01-15"), reporting: :through(date("2026-12-31")) },
        Tail { bought: date("2026-12-01"), reporting: :unlimited },
      ],
    },
  ]

  notices: List<Notice> = [
    Notice { policy: "M1", received: date("2019-06-01"), accepted: false },
    Notice { policy: "M1", received: date("2019-06-02"), accepted: false },
    Notice { policy: "M1", received: date("2019-06-03"), accepted: true },
  ]

  expect history.incidents == [
    Incident { id: "burn", job: "locum", occurred: date("2024-05-02"), notices: [] },
    Incident { id: "fall", job: "clinic", occurred: date("2019-05-02"), notices },
  ]
}

test "a history may leave out its leave, incidents and retirements" {
  bare = `{"member": "Dr. Rao", "born": "1965-06-15", "jobs": [], "policies": []}`
  expect json.decode_strict<History>(bare) == History { ..doctor(), jobs: [] }
}

const sample = """
  \{"member": "Dr. Rao", "born": "1965-06-15",
   "jobs": [\{"id": "clinic", "from": "2015-01-01", "through": "2024-06-30"}],
   "leave": [\{"from": "2020-03-01", "through": "2020-03-31"}],
   "policies": [\{"id": "M1", "issuer": "mutual", "from": "2016-01-01", "through": "2021-12-31",
     "earliest_covered": "2015-02-01",
     "tails": [\{"bought": "2022-01-15", "reporting": \{"through": "2026-12-31"}}]}]}
  """

// What's wrong with the sample once `part` has been replaced.
fn error_after(part: Str, replacement: Str) -> Text? {
  expect sample.count(part) == 1
  _ = json.decode_strict<History>(sample.replace(part, replacement)) catch e {
    return "{e.path}: {e.reason}"
  }

  none
}

test "dates that run backward are refused as they're read" {
  expect error_after("2024-06-30", "2015-01-01") is none
  expect error_after("2024-06-30", "2014-12-31") == "jobs[0]: ends before it begins"
  expect error_after("2020-03-31", "2020-02-29") == "leave[0]: ends before it begins"
  expect error_after("2021-12-31", "2015-12-31") == "policies[0]: ends before it begins"
  expect error_after("2015-02-01", "2022-01-01")
    == "policies[0]: ends before its earliest covered date"
  expect error_after("2026-12-31", "2022-01-14")
    == "policies[0].tails[0]: ends before it was bought"
}

test "a tail is only unlimited if it says so" {
  expect error_after(`{"through": "2026-12-31"}`, `"unlimited"`) is none
  expect error_after(`, "reporting": {"through": "2026-12-31"}`, "")
    == "policies[0].tails[0].reporting: is needed"
}

test "an incident can be reported on its own day, but not before" {
  incident = `"incidents": [{"id": "fall", "job": "clinic", "occurred": "2019-05-02",`
    + ` "notices": [{"policy": "M1", "received": "DAY"}]}], "born"`
  expect error_after(`"born"`, incident.replace("DAY", "2019-05-02")) is none
  expect error_after(`"born"`, incident.replace("DAY", "2019-05-01"))
    == "incidents[0]: was reported before it occurred"
}
