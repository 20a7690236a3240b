#!/bin/sh
# Runs the built program, $PROGRAM, on the example and on a far larger election.
set -eu
example="$(dirname "$0")/../examples/nineteen-teams.json"

fail() {
  echo "$1"
  exit 1
}

"$PROGRAM" - < "$example" > report
nominees=$(sed -n '2,5p' report | awk '{ printf "%s ", $1 }')
[ "$nominees" = "P01 P05 P11 P17 " ] || fail "unexpected nominees: $nominees"

code=0
"$PROGRAM" missing.json 2> error || code=$?
[ "$code" = 2 ] || fail "a missing file ended with $code"

# A report that's cut short mustn't pass for the whole count.
if [ -w /dev/full ]; then
  code=0
  "$PROGRAM" - < "$example" > /dev/full 2> error || code=$?
  [ "$code" = 3 ] || fail "a report that couldn't be written ended with $code"
fi

# 200 proposals from 20 departments, each capped at one. All 2,000 reviewers rank P1 first, but have
# a conflict with it. P200 is the only early-career proposal, and nobody ranks it.
awk 'BEGIN {
  srand(1)
  printf "{\"places\": 4, \"departments\": ["
  for (d = 0; d < 20; d++) printf "%s{\"name\": \"D%d\", \"cap\": 1}", d ? "," : "", d
  printf "], \"career_stages\": [{\"name\": \"early\", \"reserved\": 2}, {\"name\": \"senior\"}]"
  printf ", \"proposals\": ["
  for (p = 1; p <= 200; p++) {
    printf "%s{\"id\": \"P%d\", \"department\": \"D%d\"", (p > 1 ? "," : ""), p, p % 20
    printf ", \"career_stage\": \"%s\"}", p == 200 ? "early" : "senior"
  }
  printf "], \"reviewers\": ["
  for (r = 0; r < 2000; r++) printf "%s\"R%d\"", r ? "," : "", r
  printf "], \"conflicts\": ["
  for (r = 0; r < 2000; r++) printf "%s{\"reviewer\": \"R%d\", \"proposal\": \"P1\"}", r ? "," : "", r
  printf "], \"ballots\": ["
  for (r = 0; r < 2000; r++) {
    printf "%s{\"reviewer\": \"R%d\", \"ranking\": [\"P1\"", r ? "," : "", r
    first = int(rand() * rand() * 198)
    for (p = 0; p < 198; p++) printf ",\"P%d\"", 2 + (first + p) % 198
    printf "]}"
  }
  print "]}"
}' > large.json

"$PROGRAM" large.json > report
sed -n '2,5p' report > nominees
[ "$(awk '{ print $2 }' nominees | sort -u | wc -l)" -eq 4 ] || fail "not four departments"
grep -q '^  P200 ' nominees || fail "the reserved place wasn't filled"
grep -q '^Unfilled: 1 of 2 places reserved' report || fail "the unfillable place wasn't reported"
[ "$(awk '/^Unranked: / { print $2 }' report)" = P200 ] || fail "not just P200 was flagged"
grep -q '^Conflicts of interest declared: 2000$' report || fail "conflicts were missed"
[ "$(awk '$1 == "P1" && $2 ~ /^[0-9]/ { print $2 }' report | sort -u)" = 0.000 ] || fail "P1 got votes"

# In the same election, P1 withdraws before the count, and P200 and another nominee after it.
other=$(awk '$1 != "P200" { print $1; exit }' nominees)
lists="\"withdrawn_before_count\": [\"P1\"], \"withdrawn_after_count\": [\"P200\", \"$other\"]"
sed "s/^{/{$lists, /" large.json | "$PROGRAM" --alternates - > report
staying=$(awk -v other="$other" '$1 != "P200" && $1 != other { print $1 }' nominees)
[ "$(sed -n '2,3p' report | awk '{ print $1 }')" = "$staying" ] || fail "a nominee was unseated"
[ "$(sed -n '2,5p' report | awk '{ print $2 }' | sort -u | wc -l)" -eq 4 ] || fail "a cap was broken"
[ "$(grep -c '^Recount after ' report)" -eq 2 ] || fail "not two recounts"
[ "$(grep -c '^If .* withdraws: replaced by ' report)" -eq 4 ] || fail "not four alternates"
grep -q '^Unfilled: 2 of 2 .* It has 0 proposals.$' report || fail "P200 was still counted"

# With P1 early-career too, two proposals that no ballot counts for tie for one reserved place. The
# chair prefers P200, but R0 has a conflict with P1, and so has no say as the chair.
vote='"casting_vote": {"reviewer": "R0", "ranking": ["P200", "P1"]}'
sed 's/"reserved": 2/"reserved": 1/; s/"career_stage": "senior"/"career_stage": "early"/' large.json > tied.json
"$PROGRAM" tied.json > report
grep -q '^Unranked: P1 ' report || fail "the list didn't settle the tie"
sed "s/^{/{$vote, /" tied.json | "$PROGRAM" - > report
grep -q '^Unranked: P1 ' report || fail "the chair didn't stand aside"
vote='"casting_vote": {"reviewer": "Ann", "ranking": ["P200", "P1"]}'
sed "s/^{/{$vote, /; s/\"reviewers\": \[/&\"Ann\", /" tied.json | "$PROGRAM" - > report
grep -q '^Unranked: P200 ' report || fail "the casting vote didn't settle the tie"
