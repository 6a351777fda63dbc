# Reviews

Nothing below is still open. Both bugs are fixed, and so are the blank division, the characters that
can't be seen and the direction mark. The owner settled the other questions as the program works.

## 2027-01-08, at 3a392e2
A second look at the same code, where the review below didn't look. One small new bug, in matching
Turkish names. The second header bug below is still there.

### Tried
- 300 large meets, against a new plain scorer, with no difference. They had up to 513 schools, 1 to
  150 scorers and up to 70,000 finishers, with sizes on either side of 128 and 256 schools and of
  32,768 and 65,536 finishers. Results, records, who advances and `--dq` were compared byte for byte,
  and so were up to 33 finishers' blocks of `--dq-each` in each meet.
- 200,000 small pairs of files, most with a few random typos, against a new plain reader. Both refused
  the same files, about half, and scored the rest alike. The line of a mistake was compared too,
  unless it was bad CSV or a missing header.
- Each letter of Unicode 14 in a school's name, against its other cases and its decomposed form. Most
  Hangul syllables were left out. Also control characters, a 20 MB cell, 100,000 columns, and options
  that are repeated or misspelled.
- A 5 MB printout, made 2,000 times under load, on one core and two, and under valgrind. It was sent
  to a terminal, a socket, a non-blocking pipe and a reader that stalled for 35 s, and was stopped and
  resumed. It was the same each time. Output that fails partway through exits with 2.
- The slower code for `--dq-each`. With 1,000 schools and `--displacers 99` it took 2 s for 10,000
  finishers, and 4 s for 30,000. Only unlikely rules took longer: 12 s for 150 scorers and 65,600
  finishers, and 27 s for 30 scorers and 4 GB of output.

### Bug: a name with a Turkish ı or İ is two schools, if one row is in capitals
The entries are:

    bib,name,school,division
    1,Ana,Işık,Large
    2,Bea,IŞIK,Large
    3,Cleo,Oak Hill,Large
    4,Dina,Oak Hill,Large

The finishing order is 1, 2, 3, 4, and the options are `--scorers 2 --advance-teams 1 --records`.

- **Right:** Işık wins Large by 3 to 7, and advances, as it does when both rows say "Işık". README.md
  says that names "are matched whatever their case", and "IŞIK" is just "Işık" in capitals.
- **Seen:** exit 0. "Işık" and "IŞIK" are two short teams, so Oak Hill wins, advances and is 2-0.

"İzmir" and "İZMİR" split in the same way. Few meets would have such a name, and the extra school does
show in the output. No other letter that was tried failed.

### For the owner to decide
These are besides the eight below. None is counted as a bug, and each was run on the sample.
1. **A division that's left blank by mistake shows no sign.** With bib 101's blank, the race's winner
   is left out of Large and doesn't advance, and Pine Ridge wins it by 23 to 32. The first line counts
   unattached runners, but not those in no division. If every division is blank, the advance options
   print nothing at all.
2. **A comma between divisions makes one new division.** With Oak Hill in `"Large, League"`, it and
   Pine Ridge each win a division alone, and both advance with `--advance-teams 1`.
3. **A runner under two bibs scores twice,** as README.md warns. With Ana Diaz of Oak Hill also entered
   as 109, and both bibs in the finishing order, Oak Hill's tie at 28 becomes a win by 24 to 33.
4. **Some characters that can't be seen in a spreadsheet do split a school.** README.md says that
   invisible characters are ignored, but NUL, DEL, U+2800 and U+FFFC aren't. With one after bib 101's
   "Oak Hill", Pine Ridge wins Large by 23 to 32. The extra school shows as a short team.

## 2027-01-08, at cecc558
One bug, in reading the entries. No wrong place, score or rank was found for a file without mistakes.

### Tried
- About 50,000 random meets, against a new plain scorer, byte for byte, with no difference. They had
  0 to 131 schools, 1 to 17 scorers, 0 to 100 displacers, every option, chains of tie-breaks,
  overlapping divisions, long and wide names, several spellings, byte-order marks and CR LF.
- Files that are empty, cut short, doubled, joined, swapped, piped, or not UTF-8. Stray quotes, bare
  CRs, malformed times, names that look alike, the largest Int for each option, and a full disk.
- For speed and panics only: 1,000 schools all tied, 70,000 finishers, 2,000 scorers, 10,000
  divisions and 9,000 `--dq`. None took over 1.3 s.

### Bug: a second header is entered as a runner, if one of its headings differs
Two schools' files are joined, and the second calls its school column `Team`. The entries are:

    bib,name,school,division
    1,Ana,Oak Hill,Large
    2,Bea,Elm Grove,Large
    Bib,Name,Division,Team
    3,Cleo,Large,Pine Ridge

The finishing order is 3, 1, 2, and the options are `--scorers 1 --advance-teams 1 --records`.

- **Right:** exit 1 for line 4, with nothing scored. NOTES.md says "A second header row is a mistake,
  since joined files may not have their columns in the same order", and by its rule 7 a mistake is
  reported and never scored.
- **Seen:** exit 0, with no warning. Cleo won for Pine Ridge, but she's left out of Large, so Oak Hill
  wins it and advances. There are schools called "Division" and "Large", and divisions called "Team"
  and "Pine Ridge".

It does harm with the columns in order too. Add the line `Bib,Name,Team,Division` to
sample/entries.csv, and use `--records --tie-break next-runner`. Every full team gets a win over a
school called "Team", so Oak Hill is 4-0 and not 3-0. The false names do show in the output.

### For the owner to decide
None of these is counted as a bug. Each was run, and could surprise an official.
1. **A tied dual meet vanishes from the records.** With no tie-break, the sample's Oak Hill and Pine
   Ridge are both 2-0 after three meets. TICKET.md would give the win to the school listed first.
   This is NOTES.md's open question.
2. **A finishing order that's cut short is scored.** With the sample's first 20 lines, Elm Grove loses
   its score and its division. The count on the first line is the only sign. A cut inside a bib, as
   from 106 to 10, credits bib 10 if that runner hasn't finished. Entries that are cut inside their
   last cell make a new division, such as "Lar".
3. **A blank school means unattached.** If a sheet names Oak Hill only on its first runner's row, as
   merged cells do, Oak Hill has no score. The only other sign is "including 8 unattached".
4. **A second spelling makes a second school.** With the sample's bib 101 under "Oak Hill HS", Pine
   Ridge wins Large by 23 to 32. The extra school shows as a short team.
5. **An unattached runner never advances,** even after winning the race with a division in her row.
6. **A runner in two divisions can advance twice,** with her team in one and as an individual in the
   other, where she uses up a place.
7. **Two stray quotes join rows.** `1,"a,A,D` and then `2,b",B,D` are one valid CSV row, so bib 1
   scores for school B. It's only reported if bib 2 finishes.
8. **A pasted direction mark is printed as U+FFFD.** "Oak Hill" with U+200E after it matches "Oak
   Hill", but if it's the first spelling, every table shows "Oak Hill�". That keeps a terminal safe,
   but README.md says that names are shown as first spelled.
