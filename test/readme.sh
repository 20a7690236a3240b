#!/bin/sh
# Counts the first election in README.md, and compares the report with the one that's shown there.
set -eu
readme="$(dirname "$0")/../README.md"

# Prints the first fenced block in this language.
block() {
  awk -v fence="\`\`\`$1" 'inside && /^```/ { exit } inside { print } $0 == fence { inside = 1 }' "$readme"
}

block json > election.json
block text > shown
"$PROGRAM" election.json > printed
diff shown printed
