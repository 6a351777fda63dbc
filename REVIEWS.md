# Reviews

## 2027-01-08, at cecc558
One bug, in reading the entries. No wrong place, score or rank was found for a file without mistakes.

### Tried
- About 50,000 random meets, against a new plain scorer, byte for byte, with no difference. They had
  0 to 131 schools, 1 to 17 scorers, 0 to 100 displacers, every option, chains of tie-breaks,
  overlapping divisions, long and wide names, several spellings, byte-order marks and CR LF.
- Files that are empty, cut short, doubled, joined, swapped, piped, or not UTF-8. Stray quotes, bare
  CRs, malformed times, names that look alike, the largest Int for each option, and a full disk.
- For speed and panics only: 1,000 schools all tied, 70,000 finishers, 2,000 scorers, 10,000
  divisions and 9,000 `--dq`. None took over 1.3 s.

### Bug: a second header is entered as a runner, if one of its headings differs
Two schools' files are joined, and the second calls its school column `Team`. The entries are:

    bib,name,school,division
    1,Ana,Oak Hill,Large
    2,Bea,Elm Grove,Large
    Bib,Name,Division,Team
    3,Cleo,Large,Pine Ridge

The finishing order is 3, 1, 2, and the options are `--scorers 1 --advance-teams 1 --records`.

- **Right:** exit 1 for line 4, with nothing scored. NOTES.md says "A second header row is a mistake,
  since joined files may not have their columns in the same order", and by its rule 7 a mistake is
  reported and never scored.
- **Seen:** exit 0, with no warning. Cleo won for Pine Ridge, but she's left out of Large, so Oak Hill
  wins it and advances. There are schools called "Division" and "Large", and divisions called "Team"
  and "Pine Ridge".

It does harm with the columns in order too. Add the line `Bib,Name,Team,Division` to
sample/entries.csv, and use `--records --tie-break next-runner`. Every full team gets a win over a
school called "Team", so Oak Hill is 4-0 and not 3-0. The false names do show in the output.

### For the owner to decide
None of these is counted as a bug. Each was run, and could surprise an official.
1. **A tied dual meet vanishes from the records.** With no tie-break, the sample's Oak Hill and Pine
   Ridge are both 2-0 after three meets. TICKET.md would give the win to the school listed first.
   This is NOTES.md's open question.
2. **A finishing order that's cut short is scored.** With the sample's first 20 lines, Elm Grove loses
   its score and its division. The count on the first line is the only sign. A cut inside a bib, as
   from 106 to 10, credits bib 10 if that runner hasn't finished. Entries that are cut inside their
   last cell make a new division, such as "Lar".
3. **A blank school means unattached.** If a sheet names Oak Hill only on its first runner's row, as
   merged cells do, Oak Hill has no score. The only other sign is "including 8 unattached".
4. **A second spelling makes a second school.** With the sample's bib 101 under "Oak Hill HS", Pine
   Ridge wins Large by 23 to 32. The extra school shows as a short team.
5. **An unattached runner never advances,** even after winning the race with a division in her row.
6. **A runner in two divisions can advance twice,** with her team in one and as an individual in the
   other, where she uses up a place.
7. **Two stray quotes join rows.** `1,"a,A,D` and then `2,b",B,D` are one valid CSV row, so bib 1
   scores for school B. It's only reported if bib 2 finishes.
8. **A pasted direction mark is printed as U+FFFD.** "Oak Hill" with U+200E after it matches "Oak
   Hill", but if it's the first spelling, every table shows "Oak Hill�". That keeps a terminal safe,
   but README.md says that names are shown as first spelled.
