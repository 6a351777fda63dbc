# xcscore

xcscore scores a high school cross country meet. One race often settles many contests: each
division's, and a *dual meet* between every pair of schools. You give it the entries and the
finishing order, and it prints the result of every contest. It can also list the runners, say who
advances, count each school's wins and losses, and show what a disqualification would change.

## How a meet is scored
A team's first five finishers are its *scorers*. Their places are added up, and the lowest score
wins. Its next two finishers are its *displacers*. They add nothing to their team's score, but they
take places, and so push back the opponents who finish behind them. You can change both numbers.

Each contest has its own places, which run 1, 2, 3 among just the scorers and displacers of its
teams. A dual meet takes all of the two schools' runners, and a division takes those who are entered
in it.

A team that has too few finishers to fill its scorers is *short*. It gets no score and pushes nobody
back, even in a dual meet. A runner who has no school is *unattached*, and counts in no contest.

## Scoring a meet
You need two text files, both in UTF-8. The folder sample/ has a pair for a meet of four schools.

**The entries** are a CSV file, such as a spreadsheet saves, with the columns `bib`, `name`,
`school` and `division`. sample/entries.csv begins:

    bib,name,school,division
    101,Ana Diaz,Oak Hill,Large
    102,Bea Cole,Oak Hill,Large
    103,Cleo Park,Oak Hill,Large

A runner can be in no division, or in several with semicolons between them, as in `Large;League`.
For an unattached runner, leave the school blank or write "Unattached".

**The finishing order** has one bib on each line, winner first. Leave out anyone who didn't finish,
or whose disqualification is final. sample/finish.txt begins:

    101
    301
    201
    401

From this folder, build the program and run it on those files:

    stet build -o tmp/xcscore
    tmp/xcscore sample/entries.csv sample/finish.txt --tie-break next-runner

It prints the divisions and then the dual meets. All of its output is in sample/results.txt, which
begins:

    Finishers: 25 of 26 entered, including 1 unattached
    Scorers: 5. Displacers: 2. Tie-break: next-runner.

    Division: Large
      1  Oak Hill    28  1 4 6 8 9 (10 13)  by tie-break
      2  Pine Ridge  28  2 3 5 7 11 (12 14)  by tie-break

    Division: Small
      1  Elm Grove  15  1 2 3 4 5
      -  Ash Creek  no score: 4 of 5 finishers

    Oak Hill vs. Pine Ridge
      1  Oak Hill    28  1 4 6 8 9 (10 13)  by tie-break
      2  Pine Ridge  28  2 3 5 7 11 (12 14)  by tie-break

Each row has a team's rank, its score and its scorers' places, with its displacers' places in
parentheses. Here Oak Hill and Pine Ridge both score 28, and Oak Hill wins because its sixth runner
finished first.

**Check the counts on the first line.** A finishing order that's cut short can't be told from one in
which runners dropped out, so it's scored. The line also counts the finishers who are unattached,
and those who have a school and no division, in case a cell was left blank by mistake.

If a file has a mistake, such as an unknown or repeated bib, the program names the line and scores
nothing. It exits with 1 for that or for a wrong `--dq` bib. It exits with 2 for a wrong option or a
file that can't be read, and then too nothing is scored. Output that can't be written also gives 2.

## Options
| Option | What it does |
|-|-|
| `--scorers N` | Sets how many of a team's runners score. The default is 5. |
| `--displacers N` | Sets how many more take places. The default is 2. |
| `--tie-break RULE` | Breaks ties by this rule. Repeat it to add fallbacks. |
| `--dq BIB` | Shows every rank and score that would change without this runner. Repeat it to remove several together. |
| `--dq-each` | Tries each finisher alone, and shows the teams whose ranks would change, and who would go in or out. |
| `--runners` | Lists all the runners, and each division's. |
| `--advance-teams N` | Advances each division's teams that are ranked N or better. |
| `--advance-runners N` | Advances each division's first N finishers whose teams don't advance. |
| `--records` | Lists each school's wins and losses in dual meets. |

### Ties
A tie stands unless a rule that you give separates the teams. Teams that stay tied share a rank, and
the next rank is skipped, as in 1, 1, 3.

| Rule | The winner has |
|-|-|
| `next-runner` | the earlier first runner after its scorers, usually the sixth. Having one beats having none. |
| `last-scorer` | the earlier last scorer. |
| `drop-last` | the lower score without its last scorer. |
| `head-to-head` | the most wins of first scorer against first, second against second and so on, over all the tied teams. |

### Disqualifications
`--dq` prints the results as they stand, and then what would change. If you add `--dq 106` to the
command above, its output ends with:

    If 106 Faye Novak (Oak Hill) is disqualified:
      Division: Large (new ranking)
        Oak Hill    1st with 28 -> 2nd with 28
        Pine Ridge  2nd with 28 -> 1st with 27
      Oak Hill vs. Pine Ridge (new ranking)
        Oak Hill    1st with 28 -> 2nd with 28
        Pine Ridge  2nd with 28 -> 1st with 27
      Oak Hill vs. Elm Grove (scores only)
        Elm Grove  2nd with 35 -> 2nd with 33

`--dq-each` prints such a block for each finisher who would change a ranking, and then counts them.
Making or breaking a tie, or losing a score, counts as a change of ranking. It leaves out changes of
score alone, so **a runner who isn't listed may still change a score,** which `--dq` shows.

### Runners and their times
Any bib in the finishing order can have a comma and a time after it, as in `106,17:02.3`. Times are
only shown, and the order alone decides the results.

`--runners` adds a table of all the runners before the first contest, and one after each division's
teams, which begins like this:

    Runners: Small
      Place  Points     Time  Runner
          1       1  17:13.0  301 Pia Ward (Elm Grove)
          2       -        -  401 Uma Ford (Ash Creek)

Place counts all of the table's finishers. Points is the runner's place in the team's row, in
parentheses for a displacer. Time is as written, and is left out if the file has none. `All runners`
has no Points, is the only table with unattached runners, and ends with those who didn't finish.

### Who advances
With `--advance-teams` or `--advance-runners`, each division ends with a list. If you give only one
of the two, the other advances nobody.

    Advancing: Large
      Team: Oak Hill
      Individual: 201 Iris Tran (Pine Ridge)
      Individual: 202 Jo Ruiz (Pine Ridge)

Teams that stay tied across the cut all go, and a short team never does. An individual needn't have
taken points. Each division is decided alone, so a runner who's in two can advance from both.
Unattached runners are in none. An empty list says `Nobody.`

A disqualification's block then begins with each division whose list would change, other than in its
order:

    If 106 Faye Novak (Oak Hill) is disqualified:
      Advancing: Large
        Team out: Oak Hill
        Team in: Pine Ridge
        Individual out: 201 Iris Tran (Pine Ridge)
        Individual out: 202 Jo Ruiz (Pine Ridge)
        Individual in: 101 Ana Diaz (Oak Hill)
        Individual in: 102 Bea Cole (Oak Hill)

Those who go out are in the old list's order, and those who come in are in the new one's. Such a
change alone is enough for `--dq-each` to show the runner, and its last line then counts those who
"would change a ranking or who advances".

sample/individual_results.txt shows these tables and lists in full. It comes from:

    tmp/xcscore sample/entries.csv sample/timed_finish.txt --tie-break next-runner --runners \
      --advance-teams 1 --advance-runners 2 --dq 106

### Win-loss records
`--records` adds a line for every school in the entries, after the last dual meet:

    Dual meet records
      Oak Hill    3-0
      Pine Ridge  2-1
      Elm Grove   1-2
      Ash Creek   0-3

A dual meet is a win for the school that's ranked first alone, even by a tie-break, and a loss for
the other. So a full team beats a short one. **A meet that stays tied counts for neither school,**
and nor does one between two short teams. There's no third number for ties. Divisions don't count.

The most wins come first, then the fewest losses, and otherwise the order is that of the entries.
The records are those of the results as printed, and a disqualification's block shows none.

## What's proved and what's only tested
Stet, the language that this is written in, can prove that code follows a rule for every input. The
scoring is proved in that way. Reading your files and printing the results are only tested.

The *rulebook*, src/rulebook.stet, states the rules plainly. These are proved of it:
- Places run 1, 2, 3 with no gaps or repeats, in the order that the runners finished.
- A team with too few finishers takes no place, and changes nobody else's.
- A lower score always ranks ahead of a higher one, whatever the tie-breaks.
- Two teams that are alone on a score stay tied just when none of your tie-breaks separates them.
- A full team beats a short one in a dual meet, and a short team beats nobody. Of two full teams the
  lower score wins, and on equal scores neither does unless one of your tie-breaks separates them.

The rulebook also says that only scorers are added up, which team each tie-break prefers, and who
advances. It knows nothing of times. The code that works out one contest, vector code included, is
proved to give its answers for any race and any rules:
- **Teams.** Each has just its own finishers, in order. No bib finishes twice, or counts for two
  teams in one contest. A runner who's entered under two bibs is taken for two runners.
- **Divisions and dual meets.** A team gets a score just when it has enough finishers, and its
  places, score and rank are the rulebook's.
- **`--dq`.** In a contest, it finds just the teams whose rank or score would change without those
  runners, with the right results before and after. Nothing would change in a contest that it skips.
- **`--dq-each`.** In a runner's contests, it finds just the changes of ranking, with the right
  results before and after.
- **Who advances.** A division's teams and individuals are just the rulebook's. Within one division,
  nobody advances both with a team and as an individual, and nobody whose team stays home is passed
  over for a later finisher.
- **Going in or out.** From a division's changes of ranking, it finds just the teams and individuals
  who would go in or out without the disqualified runners.
- **Records.** Each school is listed once, in the order given above, with the rulebook's wins and
  losses against all the others. The wins add up to the losses. That every dual meet is counted just
  once is checked on every run.

The proofs don't rule out a crash. For two lookup tables and one conversion in the vector code, they
rely on the build trying every value.

These jobs are only tested:
- Reading the files and options: that the finishing order is the file's with nobody left out, which
  bib is whose, which school and divisions a row names, which spellings are one name, who is
  unattached, and which mistakes are refused. That includes noticing a second header, reading and
  checking times, and that a time leaves the finishing order as it is.
- Making the counts on the first line, and showing names and bibs.
- Making the runners' tables, with their places, points and times.
- Printing the records, and that asking for them changes no other line.
- Going through every contest and every finisher just once, and passing the results between threads.
- For `--dq` and `--dq-each`: trying the right contests with your tie-breaks, keeping every change
  that's found, and using the right division's changes to say who goes in or out.
- Printing the results: the ranks, scores and places on each line, how many finishers a short team
  is said to have, which teams are shown when a dual meet's ranking changes, and the order of tied
  teams. So is listing each team that changes, advances, or goes in or out, just once and in order.

On generated meets, the output is compared with an independent plain scorer's, which scores the race
again for each disqualification, and byte for byte with a plain version of the program. The built
program, with its vectors and threads, is compared with a scorer in Python on a meet of 300 schools.
That's done under six sets of rules, with every tie-break, the records, `--dq`, and a sample of
`--dq-each`. The runners' tables, who advances, and who goes in or out without each finisher are
compared under two sets of rules.

## Details of the files
### Columns, bibs and times
The entries' columns can be in any order and case, and others are ignored. Blank lines and rows are
skipped. Only a semicolon separates divisions, so `"Large, League"` is one.

**A second header is a mistake,** since joined files may not have their columns in the same order.
That's any later row in which at least two different words of `bib`, `name`, `school` and `division`
are whole cells, in any columns. Like headings, they can have any case, spaces around them or
invisible characters. A row with only one of the words is a runner, so a header such as
`No.,Runner,Team,Division` isn't noticed.

Bibs are text, and are matched exactly apart from spaces and invisible characters around them, so
007 isn't 7. A line of the finishing order that's an entered bib as it stands is that bib, even if
it has a comma.

A time is `M:SS` or `H:MM:SS`, with one or two digits first, `MM` and `SS` under 60, and up to three
decimals. It can be blank, or equal to the one above, but not less than any above it.

### Runners with no school or no division
"Unattached" can have any case, and spaces around it or invisible characters in it, but it has to be
the school's whole name. "Unattached TC", "Un attached" and "UNA" are schools, and a division may be
called "Unattached". An unattached runner's row makes no division.

A runner who has a school and no division still counts in dual meets, so the first line is the only
warning of a division that was left blank by mistake:

    Finishers: 25 of 26 entered, including 1 unattached and 1 in no division

It doesn't notice a runner who's missing from just one of several divisions. A count of 0 is left
out. So is the second count on a day of dual meets, when the entries make no division and neither
advance option is given.

### Which spellings are one name
Names of schools and of divisions are matched whatever their case, extra spaces or invisible
characters, and are shown as they were first spelled. Phones and word processors change punctuation
as people type, so the marks in each of these groups count as the same too:
- The apostrophes are `'`, U+2018, U+2019, U+02BB and U+02BC.
- The quotes are `"`, U+201C and U+201D. As in any CSV file, a cell with a straight one is written
  like `"Girls ""A"""`, which a spreadsheet does for you.
- The dashes are `-` and U+2010 to U+2014.

Any other difference in punctuation makes two names, so "St Mary's" isn't "St. Mary's". In a bib each
of those marks matches only itself, and in a runner's name it's shown as written.

So that Turkish names match in capitals, `I`, `i`, `İ` and `ı` count as one letter in a school's or a
division's name. "Işık" is "IŞIK", and "Kır" is also "Kir". Other accents still make two names, so
"Işık" isn't "Isik". In a bib or a heading, `İ` and `ı` are letters of their own.

### Characters that can't be seen
*Invisible characters* are those that Unicode calls default ignorable, such as a zero-width space or
a direction mark, along with U+2800, U+FFFC and every control character that isn't white space. They
are ignored anywhere in a school, a division or a heading, and around a bib or a time, and a cell or
a line with nothing else is blank. They don't separate words, as a tab does. Inside a bib one makes
another bib, and inside a time it's a mistake. U+FFFD isn't invisible.

A school's, a division's or a runner's name is shown with single spaces between its words and none
around them, and without the characters that are unsafe in a terminal. Those are control characters,
direction marks, and the private-use U+10FE80 to U+10FEFF, which aren't invisible and so still make
another name. Other invisible characters are printed as written, and so is a U+FFFD that's really in
the file. Inside a bib, an unsafe character is shown as U+FFFD.

## For programmers
`stet prove` proves the claims, whose longer steps are in src/proofs/. `stet test --scripts` runs
the tests. Those beside a module test that module, those in src/end_to_end/ run the whole command,
and the scripts in test/ run the built program. NOTES.md has the rules that a change has to keep.

The rulebook and the plain scorers and readers in src/plain*.tests may look like copies of the code.
They're what it's checked against, so keep them apart from it.

### How it works
For each contest, the program squeezes the runners who don't count out of the finishing order with
SIMD mask compaction, renumbers the rest and adds up each team's places.
- A division is one compaction of the whole finishing order. For dual meets, the order is first cut
  down to a few schools at a time, and each meet is a compaction of that (src/heats.stet).
- `--dq-each` doesn't score every contest again. It works out how far the runner's removal shifts
  each score (src/standings.stet and src/opponents.stet).
- Who advances is only chosen again if a team goes in or out. Otherwise the next in line steps up
  (src/advancing.stet). Even so, `--dq-each` goes through a division's individuals for each finisher.
- One thread writes a page of output while another words the next, and the rest score what follows
  (src/printout.stet).

Slower code takes over the dual meets if any team takes more than 16 places. It does so for
`--dq-each` past 7 scorers, 5 displacers or 65,535 finishers.

### Speed
These times are from four cores of a recent Xeon, with the output going to a file:

| Schools | Finishers | All results | With two `--dq` | With `--dq-each` |
|-:|-:|-:|-:|-:|
| 60 | 600 | 3 ms | 3 ms | 4 ms |
| 300 | 3,000 | 8 ms | 8 ms | 13 ms |
| 1,000 | 10,000 | 34 ms | 36 ms | 72 ms |

The largest prints 64 MB, or 129 MB with `--dq-each`, and writing that takes most of the time. It
needs 5 to 6 MB of memory. On one core it takes about one and a half times as long.
`python3 bench/time.py tmp/xcscore` repeats the last row. With times, `--runners`,
`--advance-teams 3` and `--advance-runners 10`, that meet's `--dq-each` takes about 80 ms and 9 MB.
`--records` adds up to 3 ms to its results.
