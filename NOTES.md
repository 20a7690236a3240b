# Notes

## Open questions about the spec
- **Should a limit let a minority's favorite beat a majority's?** Today it can, because the quota
  counts every place, even one that the limits have already settled. Say that there are two places,
  and one is reserved for D. Five reviewers rank only A, four rank B then C, and four C then B. A
  exceeds the quota of 4 1/3 and takes the only open place, though eight of the thirteen prefer both
  B and C. A department's cap can do the same. The alternative is to fill the reserved places first,
  and to count the open ones with their own quota. That would change who wins.
- **What becomes of a reserved place that can't be filled?** It's reported, and goes to open
  competition, so that the university doesn't waste a nomination. If a funder wants it left empty,
  the office has to count again with fewer places.
- **May a proposal that nobody ranked be nominated?** It may, if a reserved place needs it or no
  other proposal can take a place. The count then shows it nominated with no votes.
- **Do full places outrank the committee's favorite?** They do. Where a department's cap and a
  career stage's cap cross, a proposal that would use up both and leave a place empty is excluded,
  however many votes it has.
- **Which transferable vote?** The quota is the exact Droop quota, which has to be exceeded, since
  rounding it up distorts a small committee's vote. A surplus moves the same share of every ballot
  that the winner holds (weighted inclusive Gregory).
- **Who settles a tie that the ballots can't?** The proposal that's listed first wins it, and the
  count says so. The office should therefore draw the order of the list by lot.
- **Does the published count have to keep each ballot secret?** It names no reviewer, but it's
  exact. So if just one conflict is declared, "Preferences removed: 1" shows that this reviewer
  ranked that proposal, and the transfers can trace a lone ballot. The alternative is to publish
  less than the full count.
- **Will there ever be more than a dozen or so places?** Exact fractions can double in length with
  each surplus, so a count for twenty places may not finish in useful time, and nothing refuses it.
  The alternative is to round each transfer, which the spec rules out.

## Rules that must always hold
1. No vote is lost or made up. At every stage, the active, retained and exhausted votes equal the
   ballots cast, in exact fractions.
2. No reviewer's vote, nor any part of it, ever reaches a proposal that they have a conflict with.
3. No department or career stage gets more nominees than its cap, and the funder never gets more
   nominees than it has places.
4. A reserved place is filled whenever the proposals and the limits allow it, and one that isn't
   filled is reported.
5. No place is left empty that the caps would let a proposal take.
6. Where no limit is in the way, reviewers who together hold more than so many quotas, and who put
   the same proposals first, get that many of them nominated.

## Other rules that a user would notice
- When reserved places compete, as many as possible are filled, none outranks another, and the votes
  decide which goes unfilled. A cap wins over a larger reservation for the same group.
- One nominee can fill a department's reserved place and a career stage's at once.
- Winners are nominated one at a time, strongest first, and each surplus moves at once. So a surplus
  can reach a proposal that's already over the quota.
- A protected proposal keeps its votes, and has no place until it's nominated like any other.
- When several proposals are tied, the report gives each rival with the rule that separated it from
  the chosen one. A rival that would have lost the tie, but is needed, is shown as protected.
- A conflict only stops that reviewer's vote. Their later preferences move up.
- A reviewer needn't vote, and a ballot may be empty. It can't rank two proposals equally.
- An election in which no ballot has a usable preference is refused.
