#!/bin/sh
# Adds the library to an empty program, as a user would, and counts an election through it.
set -eu
library="$(cd "$(dirname "$0")/.." && pwd)"

stet new office tool empty
cd office
stet add "$library" university/nominate
cat > src/main.stet <<'END'
import university/nominate { Election, Outcome }

const source = `
  {
    "places": 2,
    "departments": [{"name": "Law"}],
    "proposals": [{"id": "A", "department": "Law"}, {"id": "B", "department": "Law"}],
    "reviewers": ["Ann"],
    "conflicts": [{"reviewer": "Ann", "proposal": "A"}],
    "ballots": [{"reviewer": "Ann", "ranking": ["A", "B"]}]
  }
  `

fn main() {
  election = Election.from_json(source)
  outcome: Outcome = nominate.run(election)
  Console.print("{outcome.nominees} with {outcome.stages[0].tally.votes(1)}")
  Console.print("unranked: {outcome.unranked}")
  Console.print(nominate.report_text(election, outcome))
}
END

stet run src/main.stet > printed
[ "$(head -n 3 printed)" = "[1, 0] with 1
unranked: [0]
Nominees: 2 for 2 places" ] || { cat printed; exit 1; }
