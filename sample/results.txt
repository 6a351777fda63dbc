Finishers: 25 of 26 entered, including 1 unattached
Scorers: 5. Displacers: 2. Tie-break: next-runner.

Division: Large
  1  Oak Hill    28  1 4 6 8 9 (10 13)  by tie-break
  2  Pine Ridge  28  2 3 5 7 11 (12 14)  by tie-break

Division: Small
  1  Elm Grove  15  1 2 3 4 5
  -  Ash Creek  no score: 4 of 5 finishers

Oak Hill vs. Pine Ridge
  1  Oak Hill    28  1 4 6 8 9 (10 13)  by tie-break
  2  Pine Ridge  28  2 3 5 7 11 (12 14)  by tie-break

Oak Hill vs. Elm Grove
  1  Oak Hill   23  1 3 5 6 8 (9 11)
  2  Elm Grove  35  2 4 7 10 12

Oak Hill vs. Ash Creek
  1  Oak Hill   15  1 2 3 4 5 (6 7)
  -  Ash Creek  no score: 4 of 5 finishers

Pine Ridge vs. Elm Grove
  1  Pine Ridge  24  2 3 4 6 9 (10 12)
  2  Elm Grove   32  1 5 7 8 11

Pine Ridge vs. Ash Creek
  1  Pine Ridge  15  1 2 3 4 5 (6 7)
  -  Ash Creek   no score: 4 of 5 finishers

Elm Grove vs. Ash Creek
  1  Elm Grove  15  1 2 3 4 5
  -  Ash Creek  no score: 4 of 5 finishers
