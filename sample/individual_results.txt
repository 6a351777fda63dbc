Finishers: 25 of 26 entered, including 1 unattached
Scorers: 5. Displacers: 2. Tie-break: next-runner.

All runners
  Place     Time  Runner
      1  17:02.3  101 Ana Diaz (Oak Hill)
      2  17:13.0  301 Pia Ward (Elm Grove)
      3  17:24.7  201 Iris Tran (Pine Ridge)
      4        -  401 Uma Ford (Ash Creek)
      5  17:46.1  202 Jo Ruiz (Pine Ridge)
      6  17:57.8  102 Bea Cole (Oak Hill)
      7  18:08.5  501 Zoe Webb (unattached)
      8  18:19.2  203 Kira Hall (Pine Ridge)
      9  18:30.9  302 Quinn Lund (Elm Grove)
     10  18:41.6  103 Cleo Park (Oak Hill)
     11  18:52.3  204 Lena Kim (Pine Ridge)
     12  19:03.0  402 Vera Adler (Ash Creek)
     13  19:14.7  104 Dina Shah (Oak Hill)
     14  19:25.4  303 Rosa Cruz (Elm Grove)
     15  19:36.1  105 Eva Reed (Oak Hill)
     16  19:47.8  106 Faye Novak (Oak Hill)
     17  19:58.5  304 Sara Nash (Elm Grove)
     18  20:09.2  205 Mia Moss (Pine Ridge)
     19  20:20.9  206 Nora Bell (Pine Ridge)
     20  20:31.6  403 Wren Chen (Ash Creek)
     21  20:42.3  107 Gia Okoye (Oak Hill)
     22  20:53.0  305 Tess Vega (Elm Grove)
     23  21:04.7  108 Hana Berg (Oak Hill)
     24  21:15.4  207 Opal Ito (Pine Ridge)
     25  21:26.1  404 Xena Roy (Ash Creek)
      -        -  405 Yara Katz (Ash Creek)

Division: Large
  1  Oak Hill    28  1 4 6 8 9 (10 13)  by tie-break
  2  Pine Ridge  28  2 3 5 7 11 (12 14)  by tie-break

Runners: Large
  Place  Points     Time  Runner
      1       1  17:02.3  101 Ana Diaz (Oak Hill)
      2       2  17:24.7  201 Iris Tran (Pine Ridge)
      3       3  17:46.1  202 Jo Ruiz (Pine Ridge)
      4       4  17:57.8  102 Bea Cole (Oak Hill)
      5       5  18:19.2  203 Kira Hall (Pine Ridge)
      6       6  18:41.6  103 Cleo Park (Oak Hill)
      7       7  18:52.3  204 Lena Kim (Pine Ridge)
      8       8  19:14.7  104 Dina Shah (Oak Hill)
      9       9  19:36.1  105 Eva Reed (Oak Hill)
     10    (10)  19:47.8  106 Faye Novak (Oak Hill)
     11      11  20:09.2  205 Mia Moss (Pine Ridge)
     12    (12)  20:20.9  206 Nora Bell (Pine Ridge)
     13    (13)  20:42.3  107 Gia Okoye (Oak Hill)
     14       -  21:04.7  108 Hana Berg (Oak Hill)
     15    (14)  21:15.4  207 Opal Ito (Pine Ridge)

Advancing: Large
  Team: Oak Hill
  Individual: 201 Iris Tran (Pine Ridge)
  Individual: 202 Jo Ruiz (Pine Ridge)

Division: Small
  1  Elm Grove  15  1 2 3 4 5
  -  Ash Creek  no score: 4 of 5 finishers

Runners: Small
  Place  Points     Time  Runner
      1       1  17:13.0  301 Pia Ward (Elm Grove)
      2       -        -  401 Uma Ford (Ash Creek)
      3       2  18:30.9  302 Quinn Lund (Elm Grove)
      4       -  19:03.0  402 Vera Adler (Ash Creek)
      5       3  19:25.4  303 Rosa Cruz (Elm Grove)
      6       4  19:58.5  304 Sara Nash (Elm Grove)
      7       -  20:31.6  403 Wren Chen (Ash Creek)
      8       5  20:53.0  305 Tess Vega (Elm Grove)
      9       -  21:26.1  404 Xena Roy (Ash Creek)

Advancing: Small
  Team: Elm Grove
  Individual: 401 Uma Ford (Ash Creek)
  Individual: 402 Vera Adler (Ash Creek)

Oak Hill vs. Pine Ridge
  1  Oak Hill    28  1 4 6 8 9 (10 13)  by tie-break
  2  Pine Ridge  28  2 3 5 7 11 (12 14)  by tie-break

Oak Hill vs. Elm Grove
  1  Oak Hill   23  1 3 5 6 8 (9 11)
  2  Elm Grove  35  2 4 7 10 12

Oak Hill vs. Ash Creek
  1  Oak Hill   15  1 2 3 4 5 (6 7)
  -  Ash Creek  no score: 4 of 5 finishers

Pine Ridge vs. Elm Grove
  1  Pine Ridge  24  2 3 4 6 9 (10 12)
  2  Elm Grove   32  1 5 7 8 11

Pine Ridge vs. Ash Creek
  1  Pine Ridge  15  1 2 3 4 5 (6 7)
  -  Ash Creek   no score: 4 of 5 finishers

Elm Grove vs. Ash Creek
  1  Elm Grove  15  1 2 3 4 5
  -  Ash Creek  no score: 4 of 5 finishers

If 106 Faye Novak (Oak Hill) is disqualified:
  Advancing: Large
    Team out: Oak Hill
    Team in: Pine Ridge
    Individual out: 201 Iris Tran (Pine Ridge)
    Individual out: 202 Jo Ruiz (Pine Ridge)
    Individual in: 101 Ana Diaz (Oak Hill)
    Individual in: 102 Bea Cole (Oak Hill)
  Division: Large (new ranking)
    Oak Hill    1st with 28 -> 2nd with 28
    Pine Ridge  2nd with 28 -> 1st with 27
  Oak Hill vs. Pine Ridge (new ranking)
    Oak Hill    1st with 28 -> 2nd with 28
    Pine Ridge  2nd with 28 -> 1st with 27
  Oak Hill vs. Elm Grove (scores only)
    Elm Grove  2nd with 35 -> 2nd with 33
