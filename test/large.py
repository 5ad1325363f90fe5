#!/usr/bin/env python3
# Builds the command, and runs it on a history far larger than any real one: 80 years with a
# policy for each week, 10 jobs at once, 1,000 spells of leave and 1,000 incidents. It assesses
# the last day, and looks ahead from the first to the end of the calendar. Then it follows one
# policy's deadline through a tail for each of those weeks. Last, it forecasts a free tail that
# takes longer than all those years, and looks ahead to the day on which the last offer closes.
import json
import subprocess
import tempfile
from datetime import date, timedelta

WEEKS, JOBS, SPELLS = 4160, 10, 1000


def day(number):
    return str(date(1950, 1, 1) + timedelta(number))


def length(days):
    return (date.fromisoformat(days["through"]) - date.fromisoformat(days["from"])).days + 1


def policy(week):
    first, last = day(7 * week), day(7 * week + 6)
    tails = [{"bought": last, "reporting": "unlimited"}] if week % 2 else []
    return {"id": f"P{week}", "issuer": "mutual", "from": first, "through": last,
            "earliest_covered": first, "tails": tails}


# Only odd weeks have tails. All the leave and the incidents fall in even weeks.
history = {
    "member": "Dr. Large",
    "born": "1925-01-01",
    "jobs": [{"id": f"J{n}", "from": day(0)} for n in range(JOBS)],
    "policies": [policy(week) for week in range(WEEKS)],
    "leave": [{"from": day(28 * n + 3), "through": day(28 * n + 3)} for n in range(SPELLS)],
    "incidents": [{"id": f"I{n}", "job": "J0", "occurred": day(28 * n),
                   "notices": [{"policy": f"P{4 * n}", "received": day(28 * n + 6 + n % 2)}]}
                  for n in range(SPELLS)],
}
terms = {"free_tail": {"years": 5, "min_age": 55}}
century = {"free_tail": {"years": 100, "min_age": 55}}

# One policy for all those years, and then a planned tail for each week, except the next to last.
tails = [{"bought": day(7 * week), "reporting": {"through": day(7 * week + 6)}}
         for week in range(WEEKS, 2 * WEEKS) if week != 2 * WEEKS - 2]
chained = {**history, "incidents": [],
           "policies": [{**policy(0), "through": day(7 * WEEKS - 1), "tails": tails}]}
with tempfile.TemporaryDirectory() as scratch:
    subprocess.run(["stet", "build", "src/cover/main.stet", "-o", f"{scratch}/cover"], check=True)
    for name, value in [("terms", terms), ("century", century), ("history", history),
                        ("chained", chained)]:
        with open(f"{scratch}/{name}", "w") as file:
            json.dump(value, file)

    command = ["./cover", "terms", "history", "--today", day(7 * WEEKS - 1), "--json"]
    result = json.loads(subprocess.check_output(command, cwd=scratch))
    command = ["./cover", "terms", "history", "--today", day(0), "--until", "9999-12-31", "--json"]
    ahead = json.loads(subprocess.check_output(command, cwd=scratch))["ahead"]
    command = ["./cover", "terms", "chained", "--today", day(7 * WEEKS - 1), "--json"]
    followed = json.loads(subprocess.check_output(command, cwd=scratch))
    command = ["./cover", "century", "history", "--today", day(0), "--until", day(7 * WEEKS - 8),
               "--json"]
    planned = json.loads(subprocess.check_output(command, cwd=scratch))

assert len(result["jobs"]) == JOBS
for job in result["jobs"]:
    totals = {"covered": 0, "too_late": 0}
    for period in job["periods"]:
        totals[period["answer"]["status"]] += length(period["days"])
    assert totals == {"covered": 7 * WEEKS // 2, "too_late": 7 * WEEKS // 2 - SPELLS}, totals
statuses = [incident["answer"]["status"] for incident in result["incidents"]]
assert statuses == ["covered", "too_late"] * (SPELLS // 2)
assert result["free_tail"]["membership"]["days_counted"] == 7 * WEEKS - SPELLS

# An even week is lost on the day after it ends, and all the work after the last policy as it's done.
rows = []
for week in range(0, WEEKS, 2):
    has_leave = week % 4 == 0 and week < 4 * SPELLS
    for first, last in [(0, 2), (4, 6)] if has_leave else [(0, 6)]:
        rows.append({"days": {"from": day(7 * week + first), "through": day(7 * week + last)},
                     "lost": {"on": day(7 * week + 7)},
                     "tail": {"policy": f"P{week}", "buy_by": day(7 * week + 6)},
                     "backdate": f"P{week + 1}"})
rows.append({"days": {"from": day(7 * WEEKS), "through": "9999-12-31"}, "lost": "as_done"})
assert ahead["risks"] == [{"job": f"J{n}", **row} for n in range(JOBS) for row in rows]
assert ahead["reports"] == [{"incident": "I0", "policy": "P0", "report_by": day(6)}]

deadlines = [period["answer"]["deadline"] for job in followed["jobs"] for period in job["periods"]]
assert deadlines == [{"through": day(7 * (2 * WEEKS - 2) - 1)}] * (JOBS * (SPELLS + 1))

# Each spell of leave puts the forecast off by a day. The last even week is lost after the look.
forecast = planned["free_tail"]["stage"]["earliest_retirement"]
assert forecast == str(date(2049, 12, 31) + timedelta(SPELLS))
assert planned["ahead"]["risks"] == [risk for risk in ahead["risks"] if risk["lost"] != "as_done"]
