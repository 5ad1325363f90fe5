#!/bin/sh
# Uses the library as the mutual would: adds it to a new project, and calls it from there.
set -eu

library=$(cd "$(dirname "$0")/.." && pwd)
scratch=$(mktemp -d)
trap 'rm -rf "$scratch"' EXIT
cd "$scratch"

stet new portal tool empty
cd portal
stet add "$library" mutual/cover
cat > src/main.stet <<'END'
import json
import time { Date }
import mutual/cover { History, Job, Terms }

fn main() {
  history = History {
    member: "Dr. Rao",
    born: Date { year: 1970, month: 6, day: 15 },
    jobs: [Job { id: "clinic", from: Date { year: 2027, month: 1, day: 1 } }],
    policies: [],
  }

  terms = json.decode_strict<Terms>(`{"grace_days": 30}`)
  for listed in cover.assess(history, terms, Date { year: 2027, month: 1, day: 8 }).jobs {
    for period in listed.periods {
      Console.print("{listed.job} {period.days.day_count()} {period.answer.name}")
    }
  }

  until = Date { year: 2027, month: 1, day: 31 }
  ahead = cover.look_ahead(history, terms, Date { year: 2027, month: 1, day: 8 }, until).ahead
  for risk in ahead?.risks else [] {
    Console.print("{risk.job} {risk.days.day_count()} {risk.lost.name}")
  }
}
END

stet run src/main.stet > out
printf 'clinic 8 uninsured\nclinic 8 now\nclinic 23 as_done\n' | diff - out
