# Notes

## Rules that must always hold
1. No vote is lost or made up. At every stage of every count, the active, retained and exhausted
   votes equal the ballots cast, in exact fractions.
2. No reviewer's vote, nor any part of it, ever reaches a proposal that they have a conflict with.
   The report is the same, byte for byte, whether or not they ranked that proposal, and wherever
   they ranked it, on a ballot or in the casting vote.
3. No department or career stage gets more nominees than its cap, and the funder never gets more
   nominees than it has places. That holds in every recount, and for the final list.
4. A reserved place is filled whenever the proposals and the limits allow it without unseating a
   nominee, and one that isn't filled is reported. No place is left empty that the caps would let a
   remaining proposal take beside the nominees.
5. Where no limit is in the way, reviewers who together hold more than so many quotas, and who put
   the same proposals first, get that many of them nominated. In a recount, a kept place outranks a
   bloc's share.
6. A nominee is flagged as unranked exactly when no reviewer who is free to vote for it ranked it.
7. A nominee loses its place only by withdrawing, and a withdrawn proposal is never a current
   nominee.
8. An alternate is exactly who gets the place if that nominee withdraws next.
9. The casting vote never overrules the votes, an earlier stage or later preferences, and never
   settles a tie that includes a proposal that the chair has a conflict with. An empty one gives the
   same answers as none.
10. Two names of one kind are never both accepted if they differ only in case, spacing, invisible
    characters, how an accent is encoded or their kind of i, apostrophe or hyphen, in any mix.

## Other rules that a user would notice

### What's accepted
- A reviewer needn't vote, and a ballot may be empty, but it can't rank two proposals equally. A
  ballot or a casting vote that ranks a proposal twice is refused, even if that proposal has
  withdrawn or the reviewer has a conflict with it.
- No number of places is refused as too large.
- İ may be typed as an I and a separate dot above, so that dot never makes a different name of any
  kind of i. Other accents on an i still do, and so does a dot above any other letter.
- A refusal gives the first fault. The declared names are checked first, and then the proposals, the
  conflicts, the ballots, the withdrawals before the count, those after it and the casting vote.
  Each list is checked in order, and a reviewer before their ranking. The lack of any usable
  preference comes last.

### The count
- A reserved place that can't be filled goes to open competition. When reserved places compete, as
  many as possible are filled, none outranks another, and the votes decide which goes unfilled. A
  cap wins over a larger reservation for the same group.
- One nominee can fill a department's reserved place and a career stage's at once.
- A proposal goes on gathering votes until it's nominated. So a surplus can reach one that's already
  over the quota, and a protected one has no place until its turn comes.
- A proposal that a stage excludes is still part of its tie at that stage. So if the chair has a
  conflict with it, the list orders that tie among the proposals that are excluded together.

### Recounts
- A proposal that's listed to withdraw later can still be a replacement, until its own turn comes.
- A recount goes ahead even if no usable preference is left, with a quota of 0.
- A recount fills as many places and reserved places as it can beside the other nominees, so one
  withdrawal can bring in several replacements.
- In a recount, step 1 looks only at those nominated in that recount. In steps 2 and 5, unseating a
  nominee is the reason that's given, if it's one of several.

### The report
- When several proposals are tied, each rival is given with the rule that separated it from the
  chosen one. The rivals in one line are in the order of the list, whatever the casting vote says. A
  rival that would have lost the tie, but is needed, is shown as protected.
- The number of conflicts declared is given in plain digits, even if it's 0. Each different pair of
  a reviewer and a proposal counts once, whether or not the reviewer voted or ranked it. That number
  and the library's `removed_preferences` both include conflicts with withdrawn proposals. The
  latter leaves out what's struck only for a withdrawal, and what's struck from the casting vote.
- The lines below the nominees describe the final list. "Left empty" comes first, then "Unfilled",
  and then "Unranked" in the order of the nominees. "It has N proposals" leaves out withdrawn ones.
- The notice about the order of withdrawals is printed whether or not another order really would
  give other nominees. A nominee that isn't replaced counts toward it, and an alternate doesn't.
