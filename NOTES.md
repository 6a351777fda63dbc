# Notes

## Rules that must always hold
1. Places in a contest run 1, 2, 3 with no gaps, in the order that the runners finished, just as a
   plain scorer would give them.
2. A team with too few finishers gets no score, and pushes nobody back.
3. Only a team's scorers and displacers take places, and only its scorers' places are added up.
4. A lower score always beats a higher one.
5. A tie is broken only by the rule that I supplied, and stays a tie if that can't separate it.
6. What I'm shown for a disqualification, including who goes in or out, is just what I'd get by
   scoring the race without the disqualified runners. `--dq` shows every changed rank and score.
   `--dq-each` shows every changed rank, and leaves out changes of score alone, which would bury
   them. Both show every change in who advances.
7. A mistake in my files is reported, and nothing is scored. That includes an unknown or repeated
   bib, a time that's malformed or less than one above it, and a row below the header that has two
   of the four headings.
8. An unattached runner never scores or pushes anyone back, whether the school is blank or says
   "Unattached".
9. In a school's or a division's name, an invisible character never changes a place, a score or a
   rank. Nor does which of README.md's apostrophes, quotes, dashes or four i's was typed there.
10. Nobody advances from a division both with a team and as an individual, and nobody whose team
    stays home is passed over for a later finisher.
11. Times never change a place, a score, a rank or who advances.
12. All the schools' wins add up to all their losses.
13. Asking for the records changes no other line of the results.
14. In a meet with divisions, every finisher is either in a division or counted once in the first
    line's "including".

The places in rules 1 to 3 and 8 are those in a team's row, which a runners' table calls Points. Its
Place column counts every finisher in the table.

## Other rules
- Divisions are in the order of the entries, and so are dual meets and tied teams.
- An unattached runner's row doesn't give a division its spelling.
- `next-runner` goes by the finishing order, so it works even with no displacers.
- `--dq` and `--dq-each` each start from the results as printed, and don't combine.
- A disqualification's block shows no runners' tables, and says `No result changes.` only if it's
  otherwise empty.
- A time is what follows a line's last comma. The finishing order isn't CSV, so a bib that has a
  comma isn't quoted there.
- Times are checked even without `--runners`, and are compared by value, so 61:00 equals 1:01:00.0.
- A point with no decimal after it is a malformed time, and a comma with no bib before it is a
  mistake too.
- A division with no finishers still has its runners' table, with just the headings.
