# Reviews

## 2027-01-08, of 839e7dd

I found one small bug, in the check for names that look alike, and none in the count.

### What I tried
- A new model, written from the rules, that tries every list the caps allow. It agreed with the
  built program on 20,000 random elections of up to nineteen proposals, 3,594 of them refused for
  having no usable preference. They had many ties, crossed caps and reserved places, limits up to
  2^63 - 1, conflicts, withdrawals, casting votes and alternates. I compared the nominees, quotas,
  decisions, reasons and each stage's three totals, but not the tables of each proposal's votes.
- JSON that's cut short, doubled or in another encoding, fields that are repeated, null or
  misspelled, wrong command lines, and the report piped back in.
- Names that look alike, and names with line breaks, escapes and direction marks.
- The library from another program, and elections of up to 20,000 ballots or 2,000 proposals.

### Bug: some names that differ only in case or in invisible characters are accepted

    {"places": 1, "departments": [{"name": "Law"}],
     "proposals": [{"id": "A", "department": "Law"}, {"id": "B", "department": "Law"}],
     "reviewers": ["Yılmaz", "YILMAZ"],
     "conflicts": [{"reviewer": "Yılmaz", "proposal": "A"}],
     "ballots": [{"reviewer": "YILMAZ", "ranking": ["A", "B"]}]}

- **Right answer:** exit code 1, with `the reviewer "YILMAZ" is declared twice`. YILMAZ is Yılmaz in
  capitals, and README.md says that a name is refused "if it differs from another name only in case,
  in invisible characters", or in spacing. "Yilmaz" with "YILMAZ" is refused.
- **What it did:** exited with 0, and nominated A on the conflicted reviewer's vote, with no warning.

The same happens with "İpek" and "ipek", and with "Ann" and "Ann" plus an invisible control
character (`\u007f`, `\u001f` or `\u009d`). The departments "Tıp", capped at one, and "TIP" got two
nominees between them. Both spellings have to be declared, so it should be rare.

### For the owner to decide
These follow the written rules, but could hurt someone. A ballot is written here as its ranking.

1. **The chair's conflict can cost that proposal the place.** There's one place, and the ballots are
   A and B. The chair has a conflict with A, and the casting vote is A, B. B wins, and the report
   says that the casting vote settled it, though both the chair and the list put A first. This is
   the open question in NOTES.md.
2. **The casting vote can also win the place for a proposal that the chair has a conflict with.**
   There's one place, the list is A, B, C, and the ballots are A C, B A and C B. The chair has a
   conflict with A. With no casting vote B wins. With a casting vote of just C, B is eliminated, its
   vote moves to A, and A wins. Rule 2 holds, since the list separated A from B. Having the chair
   stand aside from any tie that includes A would settle both this and the first.
3. **The report shows some of the chair's ranking,** since the committee knows who its chair is. In
   the second case, it shows that the chair put C above B.
4. **A proposal that everyone ranks first can lose to two that nobody ranked** (already accepted).
   There are two places. A shares a department with B and a career stage with C, and both are capped
   at one. All five ballots rank only A. B and C are nominated, and flagged as unranked.
5. **Limits and kept places can outweigh the votes** (already accepted). README.md's example of
   thirteen reviewers goes as it says. With two places and the ballots C A, A B, B D, A D, C A and
   D B, A's withdrawal after the count leaves B and C, where a fresh count gives B and D.
6. **Many places are slow, and nothing says so while it runs** (already accepted). With 200 ballots,
   18 places from nineteen proposals took 6 seconds, or 42 with alternates. Twenty from forty took
   102 seconds, for a report of 56 MB. Four from nineteen took 0.14 seconds with 20,000 ballots.
