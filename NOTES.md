# Notes

## Open questions about the spec
- Should an id that has a double quote be escaped or refused? Only a comma causes quoting, and
  nothing is escaped. So two proposals called `"Lee` and `Wu"` are listed just as `Lee, Wu` is.

## Rules that must always hold
1. No vote is lost or made up. At every stage of every count, the active, retained and exhausted
   votes equal the ballots cast, in exact fractions.
2. No reviewer's vote, nor any part of it, ever reaches a proposal that they have a conflict with.
   Nor does the casting vote ever settle a tie that includes one that the chair has a conflict with.
3. No department or career stage gets more nominees than its cap, and the funder never gets more
   nominees than it has places. That holds in every recount, and for the final list.
4. A reserved place is filled whenever the proposals and the limits allow it without unseating a
   nominee, and one that isn't filled is reported.
5. No place is left empty that the caps would let a remaining proposal take beside the nominees.
6. Where no limit is in the way, reviewers who together hold more than so many quotas, and who put
   the same proposals first, get that many of them nominated. In a recount, a kept place outranks a
   bloc's share.
7. The report is the same, byte for byte, whether or not a reviewer ranked a proposal that they have
   a conflict with, and wherever they ranked it, on a ballot or in the casting vote.
8. A nominee is flagged as unranked exactly when no reviewer who is free to vote for it ranked it.
9. A nominee loses its place only by withdrawing, and a withdrawn proposal is never a current
   nominee.
10. An alternate is exactly who gets the place if that nominee withdraws next.
11. The casting vote never overrules the votes, an earlier stage or later preferences.
12. An empty casting vote gives the same answers as none: the list settles the last ties.
13. Two names of one kind are never both accepted if they differ only in case, spacing, invisible
    characters, how an accent is encoded or their kind of i, apostrophe or hyphen, in any mix.

## Other rules that a user would notice
- One quota covers open and reserved places alike, even where a cap or a reserved place then lets a
  minority's favorite take an open place.
- The quota is the exact Droop quota, which has to be exceeded. A surplus moves the same share of
  every ballot that the winner holds.
- A reserved place that can't be filled is reported, and goes to open competition.
- Filling every place outranks the committee's favorite. A proposal whose nomination would leave a
  place empty is excluded, however many votes it has.
- A tie that the ballots can't settle goes to the casting vote, in every count, unless the chair
  stands aside. Between proposals that it leaves out, the one that's listed first is the stronger.
- A proposal that a stage excludes is still part of its tie at that stage. So if the chair has a
  conflict with it, the list orders that tie among the proposals that are excluded together.
- Only proposals' ids are quoted for a comma, and never the names of departments or career stages.
- The rivals in a line about a tie are in the order of the list, whatever the casting vote says.
- The casting vote is checked after the withdrawals, and before looking for a usable preference: its
  reviewer first, and then its ranking in order. Ranking a proposal twice is refused, even if it has
  withdrawn or the chair has a conflict with it.
- The casting vote isn't a ballot, so what's removed from it isn't among the preferences removed.
- Nothing is rounded in the count, which is published in full, in exact fractions. No number of
  places is refused as too large.
- The report gives the number of conflicts declared, in plain digits, even if it's 0. Each different
  pair of a reviewer and a proposal counts once, whether or not the reviewer voted or ranked it.
  Only the library's result gives the number of preferences removed. Both numbers include conflicts
  with withdrawn proposals, and neither includes a preference that's struck only for a withdrawal.
- A proposal that no ballot has a usable preference for may still be nominated. Each such nominee
  gets an "Unranked" line, in the order of the nominees, after any "Left empty" and "Unfilled"
  lines. One with a usable preference anywhere gets none, even if no vote ever reached it.
- When reserved places compete, as many as possible are filled, none outranks another, and the votes
  decide which goes unfilled. A cap wins over a larger reservation for the same group.
- One nominee can fill a department's reserved place and a career stage's at once.
- Winners are nominated one at a time, strongest first, and each surplus moves at once. So a surplus
  can reach a proposal that's already over the quota.
- A protected proposal keeps its votes, and has no place until it's nominated like any other.
- When several proposals are tied, the report gives each rival with the rule that separated it from
  the chosen one. A rival that would have lost the tie, but is needed, is shown as protected.
- İ may be typed as an I and a separate dot above, so that dot never makes a different name of any
  kind of i. Other accents on an i still do, and so does a dot above any other letter.
- A conflict only stops that reviewer's vote. Their later preferences move up.
- A reviewer needn't vote, and a ballot may be empty. It can't rank two proposals equally. Ranking
  one twice is refused, even if the reviewer has a conflict with it.
- An election in which no ballot has a usable preference is refused, once the proposals that
  withdrew before the count are struck out. A recount with none goes ahead, with a quota of 0.
- A withdrawal of an unknown proposal, or a second one of the same proposal, is refused. Withdrawals
  are checked after the ballots, in the order listed, with those before the count first.
- Withdrawals after the count take effect one at a time. So a proposal that's listed later can still
  be a replacement, until its own turn comes.
- The notice about the order of withdrawals is printed whether or not another order really would
  give other nominees. A nominee that isn't replaced counts toward it, and an alternate doesn't.
- A recount fills as many places and reserved places as it can beside the other nominees, so one
  withdrawal can bring in several replacements. They join the end of the list.
- In a recount, step 1 still comes first, and looks only at those nominated in that recount. In
  steps 2 and 5, unseating a nominee is the reason that's given, if it's one of several.
- "Left empty", "Unfilled" and "Unranked" describe the final list, and "It has N proposals" leaves
  out every withdrawn one.
