# Reviews

## 2027-01-08, of 839e7dd

I found one small bug, in the check for names that look alike, and none in the count.

### What I tried
- A new model, written from the rules, that tries every list the caps allow. It agreed with the
  built program on 20,000 random elections of up to nineteen proposals, 3,594 of them refused for
  having no usable preference. They had many ties, crossed caps and reserved places, limits up to
  2^63 - 1, conflicts, withdrawals, casting votes and alternates. I compared the nominees, quotas,
  decisions, reasons and each stage's three totals, but not the tables of each proposal's votes.
- JSON that's cut short, doubled or in another encoding, fields that are repeated, null or
  misspelled, wrong command lines, and the report piped back in.
- Names that look alike, and names with line breaks, escapes and direction marks.
- The library from another program, and elections of up to 20,000 ballots or 2,000 proposals.

### Bug: some names that differ only in case or in invisible characters are accepted

    {"places": 1, "departments": [{"name": "Law"}],
     "proposals": [{"id": "A", "department": "Law"}, {"id": "B", "department": "Law"}],
     "reviewers": ["Yılmaz", "YILMAZ"],
     "conflicts": [{"reviewer": "Yılmaz", "proposal": "A"}],
     "ballots": [{"reviewer": "YILMAZ", "ranking": ["A", "B"]}]}

- **Right answer:** exit code 1, with `the reviewer "YILMAZ" is declared twice`. YILMAZ is Yılmaz in
  capitals, and README.md says that a name is refused "if it differs from another name only in case,
  in invisible characters", or in spacing. "Yilmaz" with "YILMAZ" is refused.
- **What it did:** exited with 0, and nominated A on the conflicted reviewer's vote, with no warning.

The same happens with "İpek" and "ipek", and with "Ann" and "Ann" plus an invisible control
character (`\u007f`, `\u001f` or `\u009d`). The departments "Tıp", capped at one, and "TIP" got two
nominees between them. Both spellings have to be declared, so it should be rare.

### For the owner to decide
These follow the written rules, but could hurt someone. A ballot is written here as its ranking.

1. **The chair's conflict can cost that proposal the place.** There's one place, and the ballots are
   A and B. The chair has a conflict with A, and the casting vote is A, B. B wins, and the report
   says that the casting vote settled it, though both the chair and the list put A first. This is
   the open question in NOTES.md.
2. **The casting vote can also win the place for a proposal that the chair has a conflict with.**
   There's one place, the list is A, B, C, and the ballots are A C, B A and C B. The chair has a
   conflict with A. With no casting vote B wins. With a casting vote of just C, B is eliminated, its
   vote moves to A, and A wins. Rule 2 holds, since the list separated A from B. Having the chair
   stand aside from any tie that includes A would settle both this and the first.
3. **The report shows some of the chair's ranking,** since the committee knows who its chair is. In
   the second case, it shows that the chair put C above B.
4. **A proposal that everyone ranks first can lose to two that nobody ranked** (already accepted).
   There are two places. A shares a department with B and a career stage with C, and both are capped
   at one. All five ballots rank only A. B and C are nominated, and flagged as unranked.
5. **Limits and kept places can outweigh the votes** (already accepted). README.md's example of
   thirteen reviewers goes as it says. With two places and the ballots C A, A B, B D, A D, C A and
   D B, A's withdrawal after the count leaves B and C, where a fresh count gives B and D.
6. **Many places are slow, and nothing says so while it runs** (already accepted). With 200 ballots,
   18 places from nineteen proposals took 6 seconds, or 42 with alternates. Twenty from forty took
   102 seconds, for a report of 56 MB. Four from nineteen took 0.14 seconds with 20,000 ballots.

## 2027-01-08, of 51d872e

I looked where the review above didn't, and found no new bug. The code hasn't changed, so its bug
and its six cases still stand.

### What I tried
- Replaying the printed report from the ballots, in exact fractions, for 9,372 random elections with
  5,690 recounts. Every row of every table of votes agreed, as did the lines for empty, unfilled,
  unranked and withdrawn. Each count filled as many places and reserved places as any list could.
- In the same elections, withdrawing each nominee to check its alternate, tripling every ballot,
  moving conflicted preferences, and shuffling the ballots and groups. No answer changed.
- Files reached through links, a named pipe that pauses, odd file names, a byte-order mark, closed
  input and output, and a report that's cut short by a limit on its size.
- Ids and titles with commas, Hebrew, Persian, Chinese and emoji, and a title of 5 MB.
- Every proposal withdrawing in turn, 2,000 unused departments, and up to nineteen places with
  9 to 25 ballots. None took over 0.2 seconds. 300 proposals in 80 departments took 4, with
  alternates.
- From another program, writing an `Election` as JSON and reading it back, and an empty election.

### For the owner to decide
These follow the written rules too.

7. **The order in which withdrawals are listed can change who's nominated,** and the report doesn't
   say so. In examples/nineteen-teams.json, `"withdrawn_after_count": ["P11", "P17"]` brings in P07
   and P12, while `["P17", "P11"]` brings in P08 and P13. If two teams pull out on the same day,
   whoever types the list chooses. Swapping two nominees' withdrawals changed the final list in 409
   of 1,000 elections with thirteen random ballots and four places. Even a loser's turn matters:
   with one place and the ballots A C, B C, B D and D C, B wins, and is replaced by C if A is listed
   before it, or by D if A is listed after it.
8. **A withdrawal after the count can leave a reserved place unfilled, though a proposal for it
   remains** (already accepted). There are two places, one reserved for the early career stage. A
   and C are early. B and C are in Law, capped at one, and A and D are in Art. The ballots are three
   of A, two of B, and one each of C and D, so A and B win. If A then withdraws, the list is B and
   D, with an "Unfilled" line. Had it withdrawn before the count, the list would be C and D.
9. **The count can give away one reviewer's ranking,** as README.md warns. Of thirteen reviewers,
   twelve have a conflict with A, and split evenly between B and C. The other ranks A C. Anyone who
   knows the conflicts can read from stages 1 and 2 that this reviewer put A first and C second.
10. **Two spellings that look alike in other ways count as two people.** Declare both "O'Neil" and
    "O’Neil" (a curly apostrophe), with a conflict with A under one and a ballot for A under the
    other. A wins on that vote, with no warning. README.md doesn't promise to refuse this pair.
11. **Some allowed ids print unclearly.** With the proposals "Lee", "Wu" and "Lee, Wu", the line
    "If Wu withdraws: replaced by Lee, Wu." names one proposal, but reads as two. An id that ends in
    a direction mark (`"A\u200e"`) is "A" in the tables, but has a U+FFFD after it in the sentences.
