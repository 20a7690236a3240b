# nominate

Fills a funder's few nomination places from a committee's ranked ballots, by single transferable
vote, with caps, reserved places and reviewers' conflicts of interest. It's a library in Stet, with
a small command that drives it.

    stet build
    tmp/main examples/nineteen-teams.json

That prints the nominees, any place that couldn't be filled, and every stage of the count. It names
no reviewer, though the totals of a small committee can give a vote away. Give `-` to read standard
input. It exits with 0 after a count, even if a place is unfilled, with 1 if the election is
refused, with 2 for a wrong command line or an unreadable file, and with 3 if the report couldn't be
written.

The report says how many conflicts of interest were declared. It's the same whether or not a
reviewer ranked a proposal that they have a conflict with, and wherever they ranked it.

A proposal can be nominated though no reviewer who may vote for it ranked it, as when a reserved
place needs it. The report flags each one below the nominees:

    Unranked: D is nominated, though no ballot has a usable preference for it.

Outside the tables, an id that has a comma is put in double quotes, as in `replaced by "Lee, Wu"`.
The name of a department or a career stage never is. **A double quote in an id is neither escaped
nor refused,** so two proposals called `"Lee` and `Wu"` are listed just as the one id `Lee, Wu` is.
The direction marks U+200E, U+200F and U+061C are left out of the whole report.

## The election

```json
{
  "places": 2,
  "departments": [{"name": "Physics", "cap": 1}, {"name": "History"}],
  "career_stages": [{"name": "early", "reserved": 1}, {"name": "senior"}],
  "proposals": [
    {"id": "A", "title": "Cold atoms", "department": "Physics", "career_stage": "senior"},
    {"id": "B", "title": "Quiet qubits", "department": "Physics", "career_stage": "early"},
    {"id": "C", "title": "Old ports", "department": "History", "career_stage": "senior"}
  ],
  "reviewers": ["Ann", "Bo"],
  "conflicts": [{"reviewer": "Ann", "proposal": "A"}],
  "ballots": [
    {"reviewer": "Ann", "ranking": ["A", "C", "B"]},
    {"reviewer": "Bo", "ranking": ["A", "B"]}
  ]
}
```

Any department or career stage may have a `cap`, `reserved` places or both. Titles are optional, and
so are career stages, but if any is declared then every proposal needs one. Each name has to be
declared and spelled the same throughout, and unknown fields are refused, so a typo can't hide a
conflict or dodge a cap unless it's declared too. Even then it's refused if it differs from another
name only in case, in invisible characters, or in the kind or amount of space around its words. For
that, I, i, İ and ı are one letter, and a control character that isn't spacing is invisible. The
apostrophes U+0027, U+2018, U+2019 and U+02BC are one character, and so are the hyphens U+002D,
U+2010 to U+2015 and U+2212. Accents count, so "José" and "Jose" differ. **Other look-alikes, such
as letters of different alphabets, aren't caught.**

List the proposals in an order drawn by lot, since it settles the last ties.

## The count

Each conflicted preference is first removed from that reviewer's ballot, and their later preferences
move up. The quota is the ballots that still have a preference, divided by one more than the places
that the caps allow to be filled. Until those are filled, each stage takes the first of these steps
that applies:

1. Exclude the proposals whose department or career stage is at its cap.
2. Exclude those whose nomination would cost a reserved place, or leave a place empty.
3. Nominate the strongest proposal if it exceeds the quota. It retains the quota, and passes on the
   same share of each ballot that it holds.
4. Nominate the strongest if there's a place for every proposal that's left.
5. Eliminate the weakest, passing over any that's needed for a reserved place or to fill the places.

Votes move to the ballot's next continuing choice, and are *exhausted* if it has none. Those held by
continuing proposals are *active*, and those held by nominees are *retained*. A tie is settled by
the latest stage at which the proposals differed, then by second preferences, third and so on, then
by any casting vote, and last by the order of the list. [NOTES.md](NOTES.md) has the rules that the
spec doesn't give.

One quota covers open and reserved places alike, so **a cap or a reserved place can let a minority's
favorite take an open place.** Say that there are two places, and one is reserved for D. Of thirteen
reviewers, five rank only A, four rank B then C, and four rank C then B. A exceeds the quota of
4 1/3 and takes the only open place, though eight of the thirteen prefer both B and C. The same
happens with no reserved place, if A, B and C share a department that's capped at one.

Nineteen proposals for four places take a few milliseconds, even with 1,000 ballots. Each recount or
alternate takes up to as long again. Two things make a far larger count slow:

- Nothing is rounded, so each surplus can double the length of the fractions. With nineteen
  proposals and 200 ballots, 12 places took 0.03 seconds, but 18 took 10 seconds and gave a report
  of 5 MB. Twenty places from forty proposals didn't finish in 40 seconds.
- Looking ahead grows with the number of groups. A thousand proposals and ballots took 1 second with
  20 departments, and 40 seconds with 200.

## Withdrawals and alternates

An election may list proposals that have pulled out. Ballots and conflicts may still name them. An
unknown id is refused, and so is one that's listed twice, in one list or across both.

```json
"withdrawn_before_count": ["E"],
"withdrawn_after_count": ["A", "F"]
```

Those withdrawn before the count are struck from the list and from every ballot, and later
preferences move up. The others leave the first count as it is, and then take effect one at a time.
If a nominee withdraws and any remaining proposal fits beside the others, there's a recount. It
starts afresh, with every proposal that has withdrawn so far struck out and the quota worked out
anew. **The other nominees keep their places:** they gather votes and are nominated like any
proposal, but step 2 excludes whatever wouldn't fit beside them, and step 5 passes over them.

Keeping them outranks filling a place, even a reserved one. It also outranks the votes, so **the
final list can differ from a fresh count's,** and a proposal that exceeds a recount's quota can lose
to a kept nominee that doesn't.

**The order of `withdrawn_after_count` can pick the nominees.** In the example, P11 then P17 brings
in P07 and P12, while P17 then P11 brings in P08 and P13. So list withdrawals as they arrived, and
draw lots between any that arrived together. The report warns of this when two or more withdraw
after the count, and at least one was a nominee at its turn.

The report begins with the nominees as they now stand, with replacements at the end, and a line for
each withdrawal. The recounts follow the first count. With `--alternates`, it also says who would
come in if each nominee withdrew next, without printing those recounts:

    Withdrawn: E, before the count.
    Withdrawn: A, replaced by C.
    Withdrawn: F, not a nominee.
    Withdrawals after the count took effect in the order shown. Another order may give other nominees.
    If B withdraws: replaced by D.
    If C withdraws: not replaced.

Each recount publishes more totals from the same ballots, so a small committee's votes are easier to
work out.

## The chair's casting vote

An election may have one casting vote, written like a ballot:

```json
"casting_vote": {"reviewer": "Ann", "ranking": ["C", "B"]}
```

It settles only ties that would otherwise go to the order of the list, in the first count, in
recounts and for alternates. The proposal that it ranks higher is the stronger, and one that it
ranks is stronger than one that it leaves out. Between two that it leaves out, the list decides.
Proposals that the report lists by strength follow this order too. The reason doesn't name the
chair, but it does show some of the chair's ranking:

    Its tie with A, C was settled by the chair's casting vote.

It isn't a ballot. It counts for nothing in the ballots cast, the quota, later preferences or
"Unranked", and can't save an election with no usable preference. The chair may have an ordinary
ballot too, which needn't agree. The ranking may be empty, and may name withdrawn proposals. An
undeclared name is refused, and so is a proposal that's ranked twice.

**The chair stands aside from any tie that includes a proposal they have a conflict with,** whether
or not they ranked it. At each stage, a tie is all the continuing proposals, protected or not, that
the votes, earlier stages and later preferences can't separate. The list then orders that whole tie,
and is given as the reason. Other ties still go to the casting vote, and so does what's left of this
one once its conflicted proposals are nominated or out.

## The library

Add it to a Stet program with `stet add DIR university/nominate`, and `import university/nominate`.
[nominate.stet](nominate.stet) is all that it offers. `nominate.run(election)` returns the nominees,
the unfilled reserved places and every stage, or fails with a `Refusal`. Build an `Election` in
code, as [examples/from_code.stet](examples/from_code.stet) does, or read one with
`Election.from_json`. `nominate.report_text(election, outcome)` writes the report. None of them does
any input or output.

The outcome's `unranked` lists the nominees that the report flags, by their positions in the list of
proposals. Its `removed_preferences` is the number removed from the ballots for conflicts. That's
for the office's own records, since it could show that a conflicted reviewer ranked the proposal.

Its `nominees`, `shortfalls` and `unranked` describe the final list, while its `quota` and `stages`
are the first count's. `withdrawals` gives each one's effect, with any recount in full. Positions
never shift, and a count shows a proposal that has withdrawn as `out` from its first stage.
`nominate.run(election, with_alternates: true)` also fills in `alternates`, which the report then
prints.

`Election.casting_vote` is an optional `Ballot`. A `Tie` that it settled has `:casting_vote` as its
`settled_by`.

## What's proved, and what isn't

The proofs show that no vote is lost or made up, that no ballot counts for a proposal that its
reviewer has a conflict with, and that no cap is exceeded. **That the right proposals win, and that
every place is filled that could be, is only tested.**

The claims are on `count.run`, in [src/count.stet](src/count.stet), which `nominate.run` just calls.
Proved of the first count and of every recount that it returns:

- The count starts with the proposals that have withdrawn so far out, and all the others continuing.
  Each later stage nominates or excludes just the proposals that it says it does, and no decision is
  undone. So there's at most one later stage for each proposal, and the stages can't go on forever.
- It nominates different proposals, and they're the ones that its last stage shows as nominated.
- At every stage, the active, retained and exhausted votes add up exactly to the ballots cast. The
  active ones are the continuing proposals', the retained ones are the nominees', and a proposal
  that's out has none.
- At every stage, the parts of each ballot add up to one vote, and each proposal's votes come only
  from ballots whose reviewers declared no conflict with it.
- At every stage, each part of a ballot that no nominee retains is with the best choice on it that's
  still continuing and has no conflict. It's exhausted only if there's none.
- The quota is the number of ballots with a usable preference, divided by one more than the number
  of nominees. A proposal that's said to exceed it did so, and then retains exactly the quota.
- There are no more nominees than places, and no department or career stage has more than its cap.
- A proposal that's said to be excluded by a cap is in the group that's named, and that group is at
  its cap by the end of the count.

Proved of the withdrawals and the final list:

- A nominee loses its place only by withdrawing, and no withdrawn proposal is on the final list.
- Each withdrawal is listed once, in order. There's a recount just when a nominee withdraws after
  the count and a remaining proposal fits beside the others. It nominates all of those others, and
  the rest that it nominates are the replacements.
- The final list is the first count's nominees and then the replacements, in the order nominated,
  less those that withdrew. They're different proposals, within the places and the caps.
- If alternates are asked for, each nominee has an entry. Any replacements in it haven't withdrawn,
  aren't nominees already, and fit beside the other nominees. Who they are is only tested.
- Every department or career stage that's short of its reserved places is listed, with the numbers
  of nominees and remaining proposals that it has, and no other group is listed.
- A nominee is listed as unranked exactly when no reviewer who's free to vote for it ranked it. That
  list is in the order of the nominees, and has no other proposal.

Also proved:

- Removing conflicts drops just the conflicted preferences, and keeps the rest in order. The
  rankings that it leaves are the same whether or not a conflict was ranked, and wherever it was.
  That the whole report is then the same is only tested.
- Every conflict of the chair's is found, and no other. Removing them from the casting vote drops
  just those, and keeps the order.
- Proposals are sorted by votes, earlier stages, later preferences, the casting vote and the list,
  and none of those overrules one before it. A tie with a continuing conflict of the chair's is
  sorted by the list alone, and the casting vote is never its reason. Only the sorting is proved.
  That the count gives it the right figures and conflicts, follows its answer and reports the right
  reason is only tested.
- An election is refused if a name is undeclared or declared twice, a proposal lacks the career
  stage that it needs, a reviewer has two ballots, a ballot or the casting vote ranks a proposal
  twice, a proposal withdraws twice, or no ballot has a usable preference for a proposal that's in
  the first count. No other `Election` is refused.

The proofs begin at the `Election` and stop at the `Outcome`, so they cover neither the JSON nor the
printed report. They don't rule out a crash or a hang, and they rely on the claims of Stet's own
packages, such as `big`.

Checked on every call: reducing a fraction to its lowest terms leaves its value alone. What's proved
of the quota, and of amounts that are read as fractions, rests on that check.

Only tested:

- Who wins, and the votes at each stage: that the strongest proposal is nominated and the weakest
  eliminated, how ties are settled, and that a surplus takes the same share of each ballot. These
  are compared with a separate slow model, on 3,000 random elections of up to seven proposals, on
  300 of nineteen, and on the example.
- That reserved places are filled where they can be, and that no place is wasted. The nominees are
  compared with every list that the caps allow, in 3,000 small elections, and in 1,000 of nineteen
  proposals for three to five places.
- That without limits each bloc of reviewers gets its share of the first count, at both sizes.
- Who wins a recount, and the reasons that it gives. The whole report is compared with the model's,
  for 2,000 small elections with withdrawals and 100 of nineteen proposals.
- That a recount fills all the places and reserved places that it can, and that an alternate is
  exactly who comes in if that nominee withdraws next, each in about 1,000 elections.
- That the report warns of the order of withdrawals if shuffling them changes the nominees, in 1,000
  elections.
- That withdrawing before the count is the same as being edited out, in 600 elections.
- That the casting vote settles the right ties, in recounts too. For 1,000 elections each, the whole
  report is the model's, the list orders every tie that has a conflict of the chair's, and the first
  decision that the casting vote changes is one that the ballots leave open. With no such conflict,
  the nominees and alternates are those that listing the chair's choices first would give.
- That an empty casting vote changes nothing, and that the report is the same whether or not the
  chair ranks a conflict, each in 500 elections.
- That an election which isn't refused is counted to the end, without a crash or a hang.
- The printed report. Every line of it, with each figure and reason, is compared with the model's,
  for 3,000 small elections and 500 of nineteen proposals.
- That a choice which the votes alone don't explain is given a reason.
- That the report is the same with conflicted preferences left out, added or moved, in 300 small
  elections and 600 of nineteen proposals, and in 200 more with withdrawals and alternates.
- The numbers of conflicts declared and of preferences removed.
- That the report doesn't depend on who cast which ballot, and that no name can add a line to it.
- That ids with commas are quoted in every sentence, and that direction marks change nothing, in 500
  and 200 elections.
- Which names look so alike that they count as one name declared twice. Every character is tried,
  and so are 2,500 names that are retyped with a mix of changes.
- Reading the JSON, the reason that's given for a refusal, and the command's exit codes.
- That another program can add the library and count with it.
