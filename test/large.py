#!/usr/bin/env python3
# Builds the command, and runs it on histories far larger than any real one.
import json
import subprocess
import tempfile
from datetime import date, timedelta
from pathlib import Path

WEEKS, JOBS, SPELLS = 4160, 10, 1000
FIVE_YEARS = {"free_tail": {"years": 5, "min_age": 55}}


def day(number):
    return str(date(1950, 1, 1) + timedelta(number))


def length(days):
    return (date.fromisoformat(days["through"]) - date.fromisoformat(days["from"])).days + 1


def run(program, terms, history, *options):
    folder = program.parent
    (folder / "terms").write_text(json.dumps(terms))
    (folder / "history").write_text(json.dumps(history))
    command = [program, "terms", "history", *options, "--json"]
    return json.loads(subprocess.check_output(command, cwd=folder))


def policy(week):
    first, last = day(7 * week), day(7 * week + 6)
    tails = [{"bought": last, "reporting": "unlimited"}] if week % 2 else []
    return {"id": f"P{week}", "issuer": "mutual", "from": first, "through": last,
            "earliest_covered": first, "tails": tails}


# 80 years with a policy for each week, 10 jobs at once, 1,000 days of leave and 1,000 incidents.
# Only odd weeks have tails. All the leave and the incidents fall in even weeks, and every other
# incident is reported a day late.
WEEKLY = {
    "member": "Dr. Large",
    "born": "1925-01-01",
    "jobs": [{"id": f"J{n}", "from": day(0)} for n in range(JOBS)],
    "policies": [policy(week) for week in range(WEEKS)],
    "leave": [{"from": day(28 * n + 3), "through": day(28 * n + 3)} for n in range(SPELLS)],
    "incidents": [{"id": f"I{n}", "job": "J0", "occurred": day(28 * n),
                   "notices": [{"policy": f"P{4 * n}", "received": day(28 * n + 6 + n % 2)}]}
                  for n in range(SPELLS)],
}


# One job's rows for the even weeks, each of which is lost on the day after it ends.
def even_weeks_at_risk():
    rows = []
    for week in range(0, WEEKS, 2):
        has_leave = week % 4 == 0 and week < 4 * SPELLS
        for first, last in [(0, 2), (4, 6)] if has_leave else [(0, 6)]:
            rows.append({"days": {"from": day(7 * week + first), "through": day(7 * week + last)},
                         "lost": {"on": day(7 * week + 7)},
                         "tail": {"policy": f"P{week}", "buy_by": day(7 * week + 6)},
                         "backdate": f"P{week + 1}"})
    return rows


def for_each_job(rows):
    return [{"job": f"J{n}", **row} for n in range(JOBS) for row in rows]


def assess_the_last_day(program):
    result = run(program, FIVE_YEARS, WEEKLY, "--today", day(7 * WEEKS - 1))

    assert len(result["jobs"]) == JOBS
    for job in result["jobs"]:
        totals = {"covered": 0, "too_late": 0}
        for period in job["periods"]:
            totals[period["answer"]["status"]] += length(period["days"])
        assert totals == {"covered": 7 * WEEKS // 2, "too_late": 7 * WEEKS // 2 - SPELLS}, totals
    statuses = [incident["answer"]["status"] for incident in result["incidents"]]
    assert statuses == ["covered", "too_late"] * (SPELLS // 2)
    assert result["free_tail"]["membership"]["days_counted"] == 7 * WEEKS - SPELLS


def look_ahead_to_the_end_of_the_calendar(program):
    ahead = run(program, FIVE_YEARS, WEEKLY, "--today", day(0), "--until", "9999-12-31")["ahead"]

    uninsured = {"days": {"from": day(7 * WEEKS), "through": "9999-12-31"}, "lost": "as_done"}
    assert ahead["risks"] == for_each_job(even_weeks_at_risk() + [uninsured])
    assert ahead["reports"] == [{"incident": "I0", "policy": "P0", "report_by": day(6)}]


# One policy for all 80 years, and then a planned tail for each week of 80 more, except the next to
# last.
def follow_a_deadline_through_many_tails(program):
    tails = [{"bought": day(7 * week), "reporting": {"through": day(7 * week + 6)}}
             for week in range(WEEKS, 2 * WEEKS) if week != 2 * WEEKS - 2]
    history = {**WEEKLY, "incidents": [],
               "policies": [{**policy(0), "through": day(7 * WEEKS - 1), "tails": tails}]}
    jobs = run(program, FIVE_YEARS, history, "--today", day(7 * WEEKS - 1))["jobs"]

    deadlines = [period["answer"]["deadline"] for job in jobs for period in job["periods"]]
    assert deadlines == [{"through": day(7 * (2 * WEEKS - 2) - 1)}] * (JOBS * (SPELLS + 1))


# The free tail takes longer than all the years on record. The look ends on the day that the last
# even week's offer closes, which is the eve of that week's loss.
def forecast_a_century_and_meet_the_last_offer(program):
    terms = {"free_tail": {"years": 100, "min_age": 55}}
    result = run(program, terms, WEEKLY, "--today", day(0), "--until", day(7 * WEEKS - 8))

    # Each day of leave puts the forecast off by a day.
    forecast = result["free_tail"]["stage"]["earliest_retirement"]
    assert forecast == str(date(2049, 12, 31) + timedelta(SPELLS))
    assert result["ahead"]["risks"] == for_each_job(even_weeks_at_risk())


with tempfile.TemporaryDirectory() as scratch:
    built = Path(scratch) / "cover"
    subprocess.run(["stet", "build", "src/cover/main.stet", "-o", built], check=True)
    assess_the_last_day(built)
    look_ahead_to_the_end_of_the_calendar(built)
    follow_a_deadline_through_many_tails(built)
    forecast_a_century_and_meet_the_last_offer(built)
