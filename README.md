# nominate

A funder will accept only a few proposals from a university, and many more teams want to apply. This
program chooses the nominees from a committee's ranked ballots, and prints every stage of the count
so that anyone can check it.

It counts by single transferable vote. Each reviewer has one vote, which moves to their later
choices when a favorite is eliminated or has votes to spare. A department or a career stage can have
a cap on its places, or have places reserved for it. A reviewer's vote never goes to a proposal that
they have a conflict of interest with.

It's a library in Stet, with a small command that drives it.

## Running a count

Describe the election in JSON. In this one, three proposals compete for two places. Physics may have
only one of them, one is reserved for an early-career team, and Ann has a conflict with A. Save it
as `election.json` in the project's folder:

```json
{
  "places": 2,
  "departments": [{"name": "Physics", "cap": 1}, {"name": "History"}],
  "career_stages": [{"name": "early", "reserved": 1}, {"name": "senior"}],
  "proposals": [
    {"id": "A", "title": "Cold atoms", "department": "Physics", "career_stage": "senior"},
    {"id": "B", "title": "Quiet qubits", "department": "Physics", "career_stage": "early"},
    {"id": "C", "title": "Old ports", "department": "History", "career_stage": "early"}
  ],
  "reviewers": ["Ann", "Bo", "Cy", "Di"],
  "conflicts": [{"reviewer": "Ann", "proposal": "A"}],
  "ballots": [
    {"reviewer": "Ann", "ranking": ["A", "B", "C"]},
    {"reviewer": "Bo", "ranking": ["A", "B", "C"]},
    {"reviewer": "Cy", "ranking": ["A", "C"]},
    {"reviewer": "Di", "ranking": ["C"]}
  ]
}
```

Then build the program and run it:

```sh
stet build
tmp/main election.json
```

The count prints the nominees first, and then how they were chosen:

```text
Nominees: 2 for 2 places
  A  Cold atoms  Physics  senior
  C  Old ports   History  early

Ballots cast: 4
Conflicts of interest declared: 1
Quota to exceed: 1 1/3

Stage 1. First preferences.
  A  2.000
  B  1.000
  C  1.000
  Active 4 + retained 0 + exhausted 0 = 4

Stage 2. A exceeds the quota and is nominated, passing on 1/3 of its votes.
  A  1.333  was 2.000  nominated  exactly 1 1/3
  B  1.333  was 1.000             exactly 1 1/3
  C  1.333  was 1.000             exactly 1 1/3
  Active 2 2/3 + retained 1 1/3 + exhausted 0 = 4

Stage 3. Excluded by a cap: B.
  B: the department Physics is at its cap.
  A  1.333             nominated  exactly 1 1/3
  B  0.000  was 1.333  out
  C  2.667  was 1.333             exactly 2 2/3
  Active 2 2/3 + retained 1 1/3 + exhausted 0 = 4

Stage 4. C exceeds the quota and is nominated, passing on 1/2 of its votes.
  A  1.333             nominated  exactly 1 1/3
  C  1.333  was 2.667  nominated  exactly 1 1/3
  Active 0 + retained 2 2/3 + exhausted 1 1/3 = 4
```

Ann's vote skips A and starts with B. A has more than the *quota*, which is the number of votes that
a winner has to exceed, so it's nominated and passes on the rest. That fills the one place that
Physics may have, so B is excluded, and its votes take C over the quota.

For an election of the real size, run `tmp/main examples/nineteen-teams.json`.

Two things matter before you hold a real one. **List the proposals in an order drawn by lot,** since
that order settles the last ties. And though the report names no reviewer, **the totals of a small
committee can give a vote away.**

## What's proved, and what's only tested

These things are proved for every election that the program counts:

- No vote is lost or made up. At every stage, the votes add up exactly to the ballots cast.
- No part of a ballot ever counts for a proposal that its reviewer has a conflict with.
- There are never more nominees than places, and no department or career stage exceeds its cap.
- Every reserved place that isn't filled is listed in the result.
- A nominee loses its place only by withdrawing, and no withdrawn proposal is on the final list.

**That the right proposals win, and that every place is filled that could be, is only tested.** The
tests compare the count with a separate slow model, on thousands of random elections. Reading the
JSON and printing the report are only tested too, and no proof rules out a crash or a hang.

[The last section](#more-on-the-proofs-and-tests) says more. Those before it give the fine points,
and [NOTES.md](NOTES.md) has the remaining rules.

## Writing an election

Any department or career stage may have a `cap`, `reserved` places or both. Titles are optional, and
so are career stages, but if any is declared then every proposal needs one.

Each name has to be declared and spelled the same throughout, and unknown fields are refused. So a
typo can't hide a conflict or dodge a cap unless it's declared too. Even then it's refused if it
differs from another name only in these ways:

- It has a different case. The letters I, i, İ and ı all count as one.
- It has invisible characters, which include any control character that isn't spacing.
- It has a different kind or amount of space around its words.
- It has a different apostrophe (U+0027, U+2018, U+2019 or U+02BC) or a different hyphen (U+002D,
  U+2010 to U+2015 or U+2212).

Accents count, so "José" and "Jose" differ. **Other look-alikes, such as letters of different
alphabets, aren't caught.**

## The command and its report

Give `-` in place of the file to read standard input. The command exits with 0 after a count, even
if a place is unfilled. It exits with 1 if the election is refused, with 2 for a wrong command line
or an unreadable file, and with 3 if the report couldn't be written.

Below the nominees, the report gives any place that couldn't be filled. It also flags each nominee
that no reviewer who may vote for it ranked, as can happen when a reserved place needs it:

    Unranked: D is nominated, though no ballot has a usable preference for it.

The report says how many conflicts of interest were declared. It's the same whether or not a
reviewer ranked a proposal that they have a conflict with, and wherever they ranked it.

Outside the tables, an id that has a comma is put in double quotes, as in `replaced by "Lee, Wu"`.
The name of a department or a career stage never is. **A double quote in an id is neither escaped
nor refused,** so two proposals called `"Lee` and `Wu"` are listed just as the one id `Lee, Wu` is.
The direction marks U+200E, U+200F and U+061C are left out of the whole report.

## How the votes are counted

Each conflicted preference is first removed from that reviewer's ballot, and their later preferences
move up. The quota is the ballots that still have a preference, divided by one more than the places
that the caps allow to be filled. Until those are filled, each stage takes the first of these steps
that applies:

1. Exclude the proposals whose department or career stage is at its cap.
2. Exclude those whose nomination would cost a reserved place, or leave a place empty.
3. Nominate the strongest proposal if it exceeds the quota. It retains the quota, and passes on the
   same share of each ballot that it holds.
4. Nominate the strongest if there's a place for every proposal that's left.
5. Eliminate the weakest, passing over any that's needed for a reserved place or to fill the places.

Votes move to the ballot's next continuing choice, and are *exhausted* if it has none. Those held by
continuing proposals are *active*, and those held by nominees are *retained*. A tie is settled by
the latest stage at which the proposals differed, then by second preferences, third and so on, then
by any casting vote, and last by the order of the list.

Nothing is rounded in the count. The tables show three decimal places, and give the exact fraction
beside any number that isn't whole.

One quota covers open and reserved places alike, so **a cap or a reserved place can let a minority's
favorite take an open place.** Say that there are two places, and one is reserved for D. Of thirteen
reviewers, five rank only A, four rank B then C, and four rank C then B. A exceeds the quota of
4 1/3 and takes the only open place, though eight of the thirteen prefer both B and C. The same
happens with no reserved place, if A, B and C share a department that's capped at one.

Nineteen proposals for four places take a few milliseconds, even with 1,000 ballots. Each recount or
alternate takes up to as long again. Two things make a far larger count slow:

- Nothing is rounded, so each surplus can double the length of the fractions. With nineteen
  proposals and 200 ballots, 12 places took 0.03 seconds, but 18 took 10 seconds and gave a report
  of 5 MB. Twenty places from forty proposals didn't finish in 40 seconds.
- Looking ahead grows with the number of groups. A thousand proposals and ballots took 1 second with
  20 departments, and 40 seconds with 200.

## Withdrawals and alternates

An election may list proposals that have pulled out. Ballots and conflicts may still name them. An
unknown id is refused, and so is one that's listed twice, in one list or across both.

```json
"withdrawn_before_count": ["E"],
"withdrawn_after_count": ["A", "F"]
```

Those withdrawn before the count are struck from the list and from every ballot, and later
preferences move up. The others leave the first count as it is, and then take effect one at a time.
If a nominee withdraws and any remaining proposal fits beside the others, there's a recount. It
starts afresh, with every proposal that has withdrawn so far struck out and the quota worked out
anew. **The other nominees keep their places:** they gather votes and are nominated like any
proposal, but step 2 excludes whatever wouldn't fit beside them, and step 5 passes over them.

Keeping them outranks filling a place, even a reserved one. It also outranks the votes, so **the
final list can differ from a fresh count's,** and a proposal that exceeds a recount's quota can lose
to a kept nominee that doesn't.

**The order of `withdrawn_after_count` can pick the nominees.** Among the nineteen teams in
examples/, P11 then P17 brings in P07 and P12, while P17 then P11 brings in P08 and P13. So list
withdrawals as they arrived, and draw lots between any that arrived together. The report warns of
this when two or more withdraw after the count, and at least one was a nominee at its turn.

The report begins with the nominees as they now stand, with replacements at the end, and a line for
each withdrawal. The recounts follow the first count. With `--alternates`, it also says who would
come in if each nominee withdrew next, without printing those recounts:

    Withdrawn: E, before the count.
    Withdrawn: A, replaced by C.
    Withdrawn: F, not a nominee.
    Withdrawals after the count took effect in the order shown. Another order may give other nominees.
    If B withdraws: replaced by D.
    If C withdraws: not replaced.

Each recount publishes more totals from the same ballots, so a small committee's votes are easier to
work out.

## The chair's casting vote

An election may have one casting vote, written like a ballot:

```json
"casting_vote": {"reviewer": "Ann", "ranking": ["C", "B"]}
```

It settles only ties that would otherwise go to the order of the list, in the first count, in
recounts and for alternates. The proposal that it ranks higher is the stronger, and one that it
ranks is stronger than one that it leaves out. Between two that it leaves out, the list decides.
Proposals that the report lists by strength follow this order too. The reason doesn't name the
chair, but it does show some of the chair's ranking:

    Its tie with A, C was settled by the chair's casting vote.

It isn't a ballot. It counts for nothing in the ballots cast, the quota, later preferences or
"Unranked", and can't save an election with no usable preference. The chair may have an ordinary
ballot too, which needn't agree. The ranking may be empty, and may name withdrawn proposals. An
undeclared name is refused, and so is a proposal that's ranked twice.

**The chair stands aside from any tie that includes a proposal they have a conflict with,** whether
or not they ranked it. At each stage, a tie is all the continuing proposals, protected or not, that
the votes, earlier stages and later preferences can't separate. The list then orders that whole tie,
and is given as the reason. Other ties still go to the casting vote, and so does what's left of this
one once its conflicted proposals are nominated or out.

## The library

Add it to a Stet program with `stet add DIR university/nominate`, and `import university/nominate`.
[nominate.stet](nominate.stet) is all that it offers. `nominate.run(election)` returns the nominees,
the unfilled reserved places and every stage, or fails with a `Refusal`. Build an `Election` in
code, as [examples/from_code.stet](examples/from_code.stet) does, or read one with
`Election.from_json`. `nominate.report_text(election, outcome)` writes the report. None of them does
any input or output.

The outcome's `unranked` lists the nominees that the report flags, by their positions in the list of
proposals. Its `removed_preferences` is the number removed from the ballots for conflicts. That's
for the office's own records, since it could show that a conflicted reviewer ranked the proposal.

Its `nominees`, `shortfalls` and `unranked` describe the final list, while its `quota` and `stages`
are the first count's. `withdrawals` gives each one's effect, with any recount in full. Positions
never shift, and a count shows a proposal that has withdrawn as `out` from its first stage.
`nominate.run(election, with_alternates: true)` also fills in `alternates`, which the report then
prints.

`Election.casting_vote` is an optional `Ballot`. A `Tie` that it settled has `:casting_vote` as its
`settled_by`.

## More on the proofs and tests

`stet prove` checks the proofs, and `stet test --scripts` runs the tests. The main claims are on
`count.run` in [src/count.stet](src/count.stet), which `nominate.run` just calls. They begin at the
`Election` and stop at the `Outcome`, and they rely on the claims of Stet's own packages.

### The count and each recount

It's proved that:

- Each ballot stays one whole vote. Any part that no nominee retains is with its best continuing
  choice that has no conflict, and is exhausted only if there's none.
- The active and retained totals match the proposals' votes, and a proposal that's out has none.
- Each stage nominates or excludes just the proposals that it says it does, and nothing is undone.
- The quota is the ballots with a usable preference, divided by one more than the number of
  nominees. A proposal that's said to exceed it did, and then retains exactly the quota.
- A cap that's blamed for an exclusion is that proposal's, and is full by the end of the count.

What's proved of the quota rests on one rule that's checked on every call, which is that reducing a
fraction leaves its value alone. The same goes for any amount that's read as a fraction.

Who wins, and the share that a surplus passes on, are only tested. Besides the slow model, the tests
try every list that the caps allow, to see that none fills more places or more reserved places. They
also check that, without limits, each bloc of reviewers gets its share of the first count.

### Withdrawals and the final list

It's proved that:

- Withdrawals take effect in the order listed. There's a recount just when a nominee withdraws after
  the count and a remaining proposal fits beside the others, and it nominates all of those others.
- The final list is the first count's nominees and then the replacements, less those that withdrew.
- Any alternate hasn't withdrawn, isn't a nominee already, and fits beside the other nominees.
- Just the groups that are short of reserved places are listed, each with its true numbers.
- A nominee is listed as unranked exactly when no reviewer who's free to vote for it ranked it.

It's only tested that the right replacements come in, that an alternate is who would really get the
place, and that withdrawing before the count is the same as being edited out.

### Ties and the casting vote

It's proved that:

- Proposals are sorted by votes, earlier stages, later preferences, the casting vote and the list,
  and none of those overrules one before it.
- A tie with a continuing conflict of the chair's is sorted by the list alone.
- All of the chair's conflicts are found, and just those are removed from the casting vote.

It's only tested that the count gives the sorting the right figures and conflicts, follows its
answer and reports the right reason.

### Refusals

It's proved that an `Election` is refused for these faults, and for no others:

- A name is undeclared or declared twice, or a proposal lacks the career stage that it needs.
- A reviewer has two ballots, a ranking has a proposal twice, or a proposal withdraws twice.
- No ballot has a usable preference for a proposal that's in the first count.

Which names look so alike that they count as one is only tested, though on every character. The
reason that's given for a refusal and the command's exit codes are only tested too.

### The report

It's proved that removing conflicts drops just those preferences, and leaves the same rankings
whether or not a conflict was ranked. That the whole report is then the same is only tested.

Everything else about the report is only tested too. Each line is compared with the model's, for
thousands of elections of up to nineteen proposals. Other tests check that it doesn't depend on who
cast which ballot, that no name can add a line, and that it warns if the order of withdrawals
matters.
