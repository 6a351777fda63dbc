# Notes

## Rules that must always hold
1. Places in a contest run 1, 2, 3 with no gaps, in the order that the runners finished, just as a
   plain scorer would give them.
2. A team with too few finishers gets no score, and pushes nobody back.
3. Only a team's scorers and displacers take places, and only its scorers' places are added up.
4. A lower score always beats a higher one.
5. A tie is broken only by the rule that I supplied, and stays a tie if that can't separate it.
6. What I'm shown for a disqualification is what I'd get by scoring the race without that runner.
   `--dq` shows every changed rank and score. `--dq-each` shows every changed rank, and leaves out
   changes of score alone, which would bury them.
7. A mistake in my files, such as an unknown or repeated bib, is reported and never scored.
8. An unattached runner never scores or pushes anyone back, whether the school is blank or says
   "Unattached".
9. Which of README.md's apostrophes, quotes or dashes was typed in a school's or a division's name
   never changes a place, a score or a rank.

## Other rules
- Each entry names its own divisions, and a dual meet takes all of a school's runners in the race.
- A short team gets no score, also in a dual meet. There's no forfeit score of 50.
- Disqualifications can be named, or each tried in turn.
- A finishing order that's cut short can't be told from one in which runners dropped out, so it's
  scored.
- Divisions come first and then dual meets, each in the order of the entries. So do tied teams.
- An unattached runner's divisions are ignored, so they don't make a division or give its spelling.
- Bibs are text, and are matched exactly apart from spaces and invisible characters around them, so
  007 isn't 7.
- The entries' columns can be in any order and case, and others are ignored. Blank lines and rows are
  skipped.
- A second header row is a mistake, since joined files may not have their columns in the same order.
- Tied teams share a rank, and the next rank is skipped: 1, 1, 3.
- `next-runner` goes by the finishing order, so it works even with no displacers.
- Making or breaking a tie, or losing a score, counts as a change of ranking.
- `--dq` and `--dq-each` each start from the results as printed, and don't combine.
