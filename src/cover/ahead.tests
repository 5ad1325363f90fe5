// What `--until` adds: work that's at risk and its remedies, last chances to buy a tail, incidents
// to report, and retirements that fall short. M1's grace ends on 2027-01-30, and the offer of its
// tail closes on 2027-03-01.
import json
import server/scenarios
import ./cases { Case, clinic, closing_clinic, m1, member, renewal, usual_terms }
import ../history { History, Policy }
import ../samples {
  date, five_years, grace_and_free_tail, incident, job, leave, notice, policy, with_tail,
}
import ../terms { FreeTailTerms, Terms }

// What `--until` adds to the text, after a blank line.
fn section(case: Case, until: Str) -> Text {
  case.text("--until {until}").strip_prefix(case.text() + "\n")
    else panic("today's answers changed")
}

fn ahead_json(case: Case, until: Str) -> Text { case.json("--until {until}").at("ahead").json() }

fn expect_nothing_at_risk(case: Case, until: Str) {
  expect section(case, until) == "Nothing is at risk through {until}\n"
  expect ahead_json(case, until)
    == `{"until":` + json.quote(until) + `,"risks":[],"reports":[],"retirements":[]}`
}

// The renewal reaches none of M1's work, and so not the fall.
const renewal_resets = History {
  ..member,
  policies: [m1, renewal(earliest: "2027-01-01")],
  incidents: [incident("fall", "clinic", "2025-03-10")],
}

const reset_risk = """
  At risk through 2027-06-30:
    clinic, 2020-01-01 to 2026-12-31: uncovered from 2027-01-31
      Buy a tail on M1 by 2027-01-30
      Ask M2 to cover work from 2020-01-01

  """

const fall_due = "  Report incident fall to M1 by 2027-01-30\n"

// Work that's at risk, and its remedies.

test "a renewal that resets the earliest covered date is warned of" with scenarios {
  case = Case { history: renewal_resets }
  expect section(case, "2027-06-30") == reset_risk + fall_due
  expect ahead_json(case, "2027-06-30")
    == `{"until":"2027-06-30","risks":[{"job":"clinic",`
      + `"days":{"from":"2020-01-01","through":"2026-12-31"},"lost":{"on":"2027-01-31"},`
      + `"tail":{"policy":"M1","buy_by":"2027-01-30"},"backdate":"M2"}],`
      + `"reports":[{"incident":"fall","policy":"M1","report_by":"2027-01-30"}],"retirements":[]}`
  expect not case.text("--json").contains("ahead")
}

test "nothing is at risk before grace ends, or with either remedy" with scenarios {
  tailed = with_tail(m1, :unlimited, bought: "2027-01-30")
  (history, until) = each(
    (renewal_resets, "2027-01-29"),
    (History { ..renewal_resets, incidents: [] }, "2027-01-30"),
    (History { ..member, policies: [m1, renewal(earliest: "2020-01-01")] }, "2027-06-30"),
    (
      History { ..renewal_resets, policies: [tailed, renewal(earliest: "2027-01-01")] },
      "2027-06-30",
    ),
  )

  expect_nothing_at_risk(Case { history }, until)
}

test "work that's uncovered now has a tail until the offer closes" with scenarios {
  (today, tail) = each(("2027-03-01", "    Buy a tail on M1 by 2027-03-01\n"), ("2027-03-02", ""))
  case = Case { history: renewal_resets, today }
  expect section(case, "2027-06-30")
    == "At risk through 2027-06-30:\n  clinic, 2020-01-01 to 2026-12-31: uncovered now\n"
      + tail
      + "    Ask M2 to cover work from 2020-01-01\n"
  expect ahead_json(case, "2027-06-30").contains(`"lost":"now"`)
}

test "the offer closes with the policy by default, and for another issuer" with scenarios {
  policies: List<Policy> = [Policy { ..m1, issuer: :other }, renewal(earliest: "2027-01-01")]
  (case, lost_on, report_by) = each(
    (Case { history: renewal_resets, terms: grace_and_free_tail }, "2027-01-31", "2027-01-30"),
    (Case { history: History { ..renewal_resets, policies } }, "2027-01-01", "2026-12-31"),
  )

  expect section(case, "2027-06-30") == """
    At risk through 2027-06-30:
      clinic, 2020-01-01 to 2026-12-31: uncovered from {lost_on}
        Buy a tail on M1 by 2026-12-31
        Ask M2 to cover work from 2020-01-01
      Report incident fall to M1 by {report_by}

    """
}

test "a late renewal restores cover, and the work before it needs a new policy" with scenarios {
  late = policy("M2", "2027-03-01", "2027-12-31", earliest: "2020-01-01")
  case = Case { history: History { ..member, policies: [m1, late] } }
  expect section(case, "2027-06-30") == """
    At risk through 2027-06-30:
      clinic, 2020-01-01 to 2026-12-31: uncovered from 2027-01-31, restored on 2027-03-01
        Buy a tail on M1 by 2027-01-30
      clinic, 2027-01-01 to 2027-02-28: uncovered as it's done, restored on 2027-03-01
        Find a new policy to cover work from 2027-01-01

    """
  expect json.parse(ahead_json(case, "2027-06-30")).at("risks").item(1).json()
    == `{"job":"clinic","days":{"from":"2027-01-01","through":"2027-02-28"},`
      + `"lost":"as_done","restored":"2027-03-01"}`
}

test "rows that differ only in being restored aren't joined" with scenarios {
  late = policy("M2", "2027-03-01", "2027-12-31", earliest: "2023-01-01")
  history = History { ..member, jobs: [closing_clinic], policies: [m1, late] }
  expect section(Case { history }, "2027-06-30") == """
    At risk through 2027-06-30:
      clinic, 2020-01-01 to 2022-12-31: uncovered from 2027-01-31
        Buy a tail on M1 by 2027-01-30
      clinic, 2023-01-01 to 2026-12-31: uncovered from 2027-01-31, restored on 2027-03-01
        Buy a tail on M1 by 2027-01-30

    """
}

test "a row names the remedies for its first loss only" with scenarios {
  m2 = renewal(earliest: "2020-01-01")
  history = History {
    ..member,
    jobs: [job("clinic", "2020-01-01", "2025-12-31")],
    policies: [
      Policy { ..m1, through: date("2025-12-31") },
      with_tail(m2, :through(date("2028-12-31")), bought: "2027-12-01"),
    ],
  }

  expect section(Case { history }, "2028-06-30") == """
    At risk through 2028-06-30:
      clinic, 2020-01-01 to 2025-12-31: uncovered now, restored on 2027-01-01
        Find a new policy to cover work from 2020-01-01

    """
  expect section(Case { history, today: "2027-01-01" }, "2028-06-30") == """
    At risk through 2028-06-30:
      clinic, 2020-01-01 to 2025-12-31: uncovered from 2029-01-01
        Buy a tail on M2 by 2028-02-29

    """
}

test "a planned locum puts the free tail at risk, unless it survives a return" with scenarios {
  history = History {
    ..member,
    jobs: [clinic, job("locum", "2027-04-01", "2027-04-07")],
    retired_after: date("2026-12-31"),
  }

  (survives_return, clinic_row) = each(
    (
      false,
      "  clinic, 2020-01-01 to 2026-12-31: uncovered from 2027-04-01\n"
        + "    Buy a tail on M1 by 2027-03-01\n",
    ),
    (true, ""),
  )

  terms = Terms { ..usual_terms, free_tail: FreeTailTerms { ..five_years, survives_return } }
  expect section(Case { history, terms }, "2027-06-30")
    == "At risk through 2027-06-30:\n"
      + clinic_row
      + "  locum, 2027-04-01 to 2027-04-07: uncovered as it's done\n"
      + "    Find a new policy to cover work from 2027-04-01\n"
}

test "of several policies, each remedy names one, and leave splits the rows" with scenarios {
  (earliest, named) = each(("2024-01-01", "M1"), ("2020-01-01", "L1"))
  history = History {
    ..member,
    policies: [
      policy("L1", "2024-01-01", "2026-12-31", earliest),
      Policy { ..policy("N2", "2027-01-01", "2028-12-31", earliest: "2027-01-01"), issuer: :other },
      m1,
      renewal(earliest: "2027-01-01"),
    ],
    leave: [leave("2022-01-01", "2022-06-30")],
  }

  expect section(Case { history }, "2027-06-30") == """
    At risk through 2027-06-30:
      clinic, 2020-01-01 to 2021-12-31: uncovered from 2027-01-31
        Buy a tail on {named} by 2027-01-30
        Ask N2 to cover work from 2020-01-01
      clinic, 2022-07-01 to 2026-12-31: uncovered from 2027-01-31
        Buy a tail on {named} by 2027-01-30
        Ask N2 to cover work from 2022-07-01

    """
}

test "an id can't forge a line of the look ahead" with scenarios {
  history = History {
    ..member,
    jobs: [job("a\nb", "2020-01-01")],
    policies: [
      Policy { ..m1, id: "c\nd" },
      Policy { ..renewal(earliest: "2027-01-01"), id: "e\nf" },
    ],
    incidents: [incident("g\nh", "a\nb", "2025-03-10")],
  }

  expect section(Case { history }, "2027-06-30") == """
    At risk through 2027-06-30:
      a\u{FFFD}b, 2020-01-01 to 2026-12-31: uncovered from 2027-01-31
        Buy a tail on c\u{FFFD}d by 2027-01-30
        Ask e\u{FFFD}f to cover work from 2020-01-01
      Report incident g\u{FFFD}h to c\u{FFFD}d by 2027-01-30

    """
}

// The last chance to buy a tail, for a loss that comes after the last day watched.

const a_years_tail = History {
  ..member,
  jobs: [closing_clinic],
  policies: [with_tail(m1, :through(date("2027-12-31")), bought: "2026-12-01")],
}

test "work that's lost later is listed if its tail's offer closes by the last day" with scenarios {
  case = Case { history: a_years_tail }
  until = each("2027-12-08", "2027-03-01")
  expect section(case, until) == """
    At risk through {until}:
      clinic, 2020-01-01 to 2026-12-31: uncovered from 2028-01-01
        Buy a tail on M1 by 2027-03-01

    """
  expect json.parse(ahead_json(case, until)).at("risks").json()
    == `[{"job":"clinic","days":{"from":"2020-01-01","through":"2026-12-31"},`
      + `"lost":{"on":"2028-01-01"},"tail":{"policy":"M1","buy_by":"2027-03-01"}}]`
}

test "a loss after the last day has both remedies" with scenarios {
  m2 = policy("M2", "2027-01-01", "2028-12-31", earliest: "2027-01-01")
  history = History { ..a_years_tail, policies: a_years_tail.policies + [m2] }
  expect section(Case { history }, "2027-03-01") == """
    At risk through 2027-03-01:
      clinic, 2020-01-01 to 2026-12-31: uncovered from 2028-01-01
        Buy a tail on M1 by 2027-03-01
        Ask M2 to cover work from 2020-01-01

    """
}

test "an offer that outlasts the calendar is no last chance, and runs to its end" with scenarios {
  case = Case { history: a_years_tail, terms: Terms { ..usual_terms, tail_offer_days: 3_000_000 } }
  expect_nothing_at_risk(case, "2027-12-31")
  expect section(case, "9999-12-31") == """
    At risk through 9999-12-31:
      clinic, 2020-01-01 to 2026-12-31: uncovered from 2028-01-01
        Buy a tail on M1 by 2027-12-31

    """
  expect section(Case { ..case, today: "2028-01-01" }, "9999-12-31") == """
    At risk through 9999-12-31:
      clinic, 2020-01-01 to 2026-12-31: uncovered now
        Buy a tail on M1 by 9999-12-31

    """
}

test "work isn't listed if its offer closes after the last day, or has closed" with scenarios {
  expect_nothing_at_risk(Case { history: a_years_tail }, "2027-02-28")
  expect_nothing_at_risk(Case { history: a_years_tail, today: "2027-03-02" }, "2027-12-08")
}

test "an offer that closes with the policy is warned of, if the tail is needed" with scenarios {
  history = History { ..member, jobs: [closing_clinic] }
  terms = Terms { ..usual_terms, tail_offer_days: 0 }
  expect section(Case { history, terms }, "2027-01-15") == """
    At risk through 2027-01-15:
      clinic, 2020-01-01 to 2026-12-31: uncovered from 2027-01-31
        Buy a tail on M1 by 2026-12-31

    """

  safe = each(
    History { ..history, retired_after: date("2026-12-31") },
    History { ..history, policies: [renewal(earliest: "2020-01-01"), m1] },
  )

  expect_nothing_at_risk(Case { history: safe, terms }, "2027-01-15")
}

// Incidents to report.

test "an incident is due until its report has been received" with scenarios {
  (received, due) = each(("2026-12-08", ""), ("2026-12-09", fall_due))
  fall = incident("fall", "clinic", "2025-03-10", [notice("M1", received)])
  history = History { ..renewal_resets, incidents: [fall] }
  expect section(Case { history }, "2027-06-30") == reset_risk + due
}

test "an incident is due on the last day of grace, and if the renewal reaches back" with scenarios {
  (earliest, until) = each(("2027-01-01", "2027-01-30"), ("2020-01-01", "2027-06-30"))
  history = History { ..renewal_resets, policies: [m1, renewal(earliest)] }
  expect section(Case { history }, until) == "At risk through {until}:\n" + fall_due
}

test "an incident is due before a break in cover, though a planned tail follows it" with scenarios {
  tailed = with_tail(m1, :unlimited, bought: "2027-02-15")
  history = History { ..renewal_resets, policies: [tailed, renewal(earliest: "2027-01-01")] }
  printed = section(Case { history }, "2027-06-30")
  expect printed.contains(": uncovered from 2027-01-31, restored on 2027-02-15\n")
  expect printed.ends_with(fall_due)
}

// The next insurer reaches back, so no work is at risk.
const fall_before_a_move = History {
  ..member,
  policies: [
    Policy { ..policy("N2", "2027-01-01", "2028-12-31", earliest: "2020-01-01"), issuer: :other },
    m1,
  ],
  incidents: [incident("fall", "clinic", "2022-05-01")],
}

test "an incident is due by its real deadline, though the next insurer reaches it" with scenarios {
  case = Case { history: fall_before_a_move }
  until = each("2028-06-30", "2027-01-30")
  expect section(case, until) == "At risk through {until}:\n" + fall_due
  expect ahead_json(case, until).ends_with(
    `"risks":[],"reports":[{"incident":"fall","policy":"M1","report_by":"2027-01-30"}],`
      + `"retirements":[]}`
  )
}

test "an incident isn't due if its deadline is later, it has none, or it's held" with scenarios {
  held = incident("fall", "clinic", "2022-05-01", [notice("M1", "2026-12-08")])
  (history, until) = each(
    (fall_before_a_move, "2027-01-29"),
    (History { ..fall_before_a_move, retired_after: date("2026-12-31") }, "9999-12-31"),
    (History { ..fall_before_a_move, incidents: [held] }, "2028-06-30"),
  )

  expect_nothing_at_risk(Case { history }, until)
}

// Planned retirements.

test "a retirement that earns the free tail leaves nothing at risk" with scenarios {
  history = History { ..member, retired_after: date("2026-12-31") }
  expect_nothing_at_risk(Case { history }, "9999-12-31")
}

test "a retirement is warned of if it won't earn the free tail" with scenarios {
  history = History {
    ..member,
    jobs: [job("clinic", "2022-03-01")],
    policies: [policy("M1", "2022-03-01", "2026-12-31", earliest: "2022-03-01")],
    retired_after: date("2026-12-31"),
  }

  expect section(Case { history }, "9999-12-31") == """
    At risk through 9999-12-31:
      clinic, 2022-03-01 to 2026-12-31: uncovered from 2027-01-31
        Buy a tail on M1 by 2027-01-30
      Retiring on 2026-12-31 won't earn the free tail. Missing: the years of membership

    """
  expect ahead_json(Case { history }, "9999-12-31")
    .ends_with(`"retirements":[{"on":"2026-12-31","unmet":["years"]}]}`)
  expect section(Case { history }, "2026-12-31") == """
    At risk through 2026-12-31:
      Retiring on 2026-12-31 won't earn the free tail. Missing: the years of membership

    """
}
