// A plain scorer, written from the spec and README.md, and a generator of meets for it. It calls
// none of the program's code. It prints the same words as the program, with single spaces.
import sim
import unicode

pub data Entrant { bib: Int, school: Text, divisions: List<Text> }

pub data Meet {
  entrants: List<Entrant>,
  order: List<Entrant>,
  scorers: Int,
  displacers: Int,
  tie_breaks: List<Text>,
  lists_runners: Bool = false,
  advance_teams: Int = 0,  // This and the next are 0 if the option is left out.
  advance_runners: Int = 0,
  lists_records: Bool = false,
}

// Small teams make ties and short teams common. A large meet can pass 512 finishers, and so
// fill more than one block of a mask.
pub fn any_meet(is_large: Bool) -> Meet {
  school_count = 2 + Sim.below(if is_large { 10 } else { 4 })
  entrants = List.filled_by(Sim.below(if is_large { 800 } else { 20 }), bib => Entrant {
    bib,
    school: if Sim.below(12) == 0 { "" } else { "S{Sim.below(school_count)}" },
    divisions: ["A", "B"].filter(_ => Sim.below(3) > 0).map(name => "{name}"),
  })

  var order = List<Entrant>()
  for entrant in entrants {
    if Sim.below(10) > 0 { order.insert(Sim.below(order.size + 1), entrant) }
  }

  rules = ["next-runner", "last-scorer", "drop-last", "head-to-head"]
  Meet {
    entrants,
    order,
    scorers: 1 + Sim.below(if is_large { 12 } else { 3 }),
    displacers: Sim.below(if is_large { 12 } else { 3 }),
    tie_breaks: List.filled_by(Sim.below(3), _ => "{sim.one_of(rules)}"),
  }
}

// The same, with some of the options that name runners.
pub fn any_individual_meet(is_large: Bool) -> Meet {
  Meet {
    ..any_meet(is_large),
    lists_runners: Sim.below(2) == 0,
    advance_teams: sim.one_of([0, 1, 1, 2, 3, Int.max_value()]),
    advance_runners: sim.one_of([0, 1, 2, 3, 8, Int.max_value()]),
  }
}

// Each list is one mark or letter, in all the ways that it can be typed.
pub const marks: List<List<Char>> = [
  ['i', 'I', 'İ', 'ı'],
  ['\'', '\u{2018}', '\u{2019}', '\u{2bb}', '\u{2bc}'],
  ['"', '\u{201c}', '\u{201d}'],
  ['-', '\u{2010}', '\u{2011}', '\u{2012}', '\u{2013}', '\u{2014}'],
]

pub fn is_invisible(char: Char) -> Bool {
  unicode.is_default_ignorable(char)
    or (unicode.category(char) == :control and not char.is_space())
    or char is '\u{2800}' | '\u{fffc}'
}

fn cell(text: Str) -> Text {
  if text.has('"') { "\"{text.replace("\"", "\"\"")}\"" } else { text }
}

pub fn Meet.entries_file(self) -> Text {
  rows = @entrants.map(
    each_one => "{each_one.bib},Ann,{cell(each_one.school)},{cell(each_one.divisions.join(";"))}\n"
  )
  "bib,name,school,division\n{rows.join("")}"
}

pub fn Meet.finish_file(self) -> Text { @order.map(runner => "{runner.bib}\n").join("") }

pub fn Meet.options(self) -> Text {
  tie_breaks = @tie_breaks.map(rule => " --tie-break {rule}").join("")
  var options = "--scorers {@scorers} --displacers {@displacers}{tie_breaks}"
  if @lists_runners { options += " --runners" }
  if @advance_teams > 0 { options += " --advance-teams {@advance_teams}" }
  if @advance_runners > 0 { options += " --advance-runners {@advance_runners}" }
  if @lists_records { options += " --records" }
  options
}

data Contest { title: Text, schools: List<Text>, division: Text? }

data Team {
  school: Text,
  finishers: List<Int>,  // Indexes into the race's order.
  places: List<Int> = [],
  score: Int? = none,
  rank: Int = 1,
}

fn distinct(names: [Text]) -> List<Text> { Set.of(names).keys() }

fn Meet.contests(self) -> List<Contest> {
  attached = @entrants.filter(entrant => entrant.school != "")
  var contests = List<Contest>()
  for division in distinct(attached.flat_map(entrant => entrant.divisions)) {
    members = attached.filter(entrant => entrant.divisions.has(division))
    contests.push(Contest {
      title: "Division: {division}",
      schools: distinct(members.map(member => member.school)),
      division,
    })
  }

  schools = distinct(attached.map(entrant => entrant.school))
  for a, first in schools {
    for b, second in schools {
      if a < b {
        contests.push(Contest {
          title: "{first} vs. {second}",
          schools: [first, second],
          division: none,
        })
      }
    }
  }

  contests
}

// Walks down the finishing order, and hands the next place to each runner who counts.
fn Meet.score(self, contest: Contest) -> List<Team> {
  var teams = contest.schools.map(school => Team { school, finishers: [] })
  for at, runner in @order {
    if contest.division is some(division) and not runner.divisions.has(division) { continue }
    for edit team in teams {
      if team.school == runner.school { team.finishers.push(at) }
    }
  }

  var place = 0
  for at in 0..@order.size {
    for edit team in teams {
      has_room = team.places.size < @scorers + @displacers
      if team.finishers.has(at) and team.finishers.size >= @scorers and has_room {
        place += 1
        team.places.push(place)
        if team.places.size == @scorers { team.score = team.places.sum() }
      }
    }
  }

  scored = teams.filter(team => team.score is not none)
  teams.map(team => Team {
    ..team,
    rank: 1 + scored.count(other => team.score is not none and @beats(other, team, scored)),
  })
}

fn Meet.beats(self, a: Team, b: Team, scored: [Team]) -> Bool {
  if a.score != b.score {
    return a.places[..@scorers].sum() < b.places[..@scorers].sum()
  }

  var tied = scored.filter(team => team.score == a.score)
  for rule in @tie_breaks {
    (merit_a, merit_b) = (@merit(rule, a, tied), @merit(rule, b, tied))
    if merit_a != merit_b { return merit_a > merit_b }
    tied = tied.filter(team => @merit(rule, team, tied) == merit_a)
  }

  false
}

// Higher is better.
fn Meet.merit(self, rule: Str, team: Team, tied: [Team]) -> Int {
  match rule {
    "next-runner" => -(team.finishers.get(@scorers) else @order.size)
    "last-scorer" => -team.finishers[@scorers - 1]
    "drop-last" => -team.places[..@scorers - 1].sum()
    else => {
      var wins = 0
      for nth in 0..@scorers {
        wins += tied.count(other => team.finishers[nth] < other.finishers[nth])
      }

      wins
    }
  }
}

// The lines of every contest's table.
pub fn Meet.results(self) -> List<Text> {
  var lines = if @lists_runners { @all_runners() } else { List<Text>() }
  for contest in @contests() {
    lines.push(contest.title)
    teams = @score(contest)
    scored = teams.filter(team => team.score is not none)
    for team in scored.sorted_by(team => team.rank) { lines.push(@scored_line(team, scored)) }
    for team in teams.filter(team => team.score is none) {
      lines.push("- {team.school} no score: {team.finishers.size} of {@scorers} finishers")
    }

    division = contest.division else continue
    if @lists_runners { lines.append(@runners(division, teams)) }
    if @has_advancing() {
      listed = @advancing(teams).map(line => "{line.kind}: {line.name}")
      lines.push("Advancing: {division}")
      if listed.is_empty() { lines.push("Nobody.") } else { lines.append(listed) }
    }
  }

  if @lists_records { lines.append(@records()) }
  lines
}

fn Meet.records(self) -> List<Text> {
  var winners = List<Text>(), losers = List<Text>()
  for contest in @contests().filter(contest => contest.division is none) {
    teams = @score(contest)
    on_top = teams.filter(team => team.score is not none and team.rank == 1)
    [winner] = on_top[..] else continue  // It's a tie, or both teams are short.
    winners.push(winner.school)
    losers.append(contest.schools.filter(school => school != winner.school))
  }

  schools = distinct(@entrants.map(entrant => entrant.school)).filter(school => school != "")
  lines = schools
    .map(
      own => (own, winners.count(school => school == own), losers.count(school => school == own))
    )
    .sorted_by(((_, wins, losses)) => (-wins, losses))
    .map(((school, wins, losses)) => "{school} {wins}-{losses}")
  ["Dual meet records"].map(heading => "{heading}") + lines
}

fn Meet.all_runners(self) -> List<Text> {
  var lines: List<Text> = ["All runners", "Place Runner"]
  for at, runner in @order { lines.push("{at + 1} {runner.label()}") }
  for entrant in @entrants {
    if not @order.has(entrant) { lines.push("- {entrant.label()}") }
  }

  lines
}

fn Meet.runners(self, division: Str, teams: [Team]) -> List<Text> {
  var lines: List<Text> = ["Runners: {division}", "Place Points Runner"], place = 0
  for at, runner in @order {
    team = teams.first_where(team => team.finishers.has(at)) else continue
    nth = team.finishers.count(other => other < at)
    points = match team.places.get(nth) {
      some(own) if nth < @scorers => "{own}"
      some(own) => "({own})"
      none => "-"
    }

    place += 1
    lines.push("{place} {points} {runner.label()}")
  }

  lines
}

pub fn Meet.has_advancing(self) -> Bool { @advance_teams > 0 or @advance_runners > 0 }

data Qualifier { kind: Text, name: Text }

fn Meet.advancing(self, teams: [Team]) -> List<Qualifier> {
  going = teams.filter(team => team.score is not none and team.rank <= @advance_teams)
  var list =
    going.sorted_by(team => team.rank).map(team => Qualifier { kind: "Team", name: team.school })
  for at, runner in @order {
    stays_home = teams.any(team => team.finishers.has(at) and not going.has(team))
    if stays_home and list.size - going.size < @advance_runners {
      list.push(Qualifier { kind: "Individual", name: runner.label() })
    }
  }

  list
}

fn Meet.scored_line(self, team: Team, scored: [Team]) -> Text {
  places = team.places.map(place => "{place}")
  var line =
    "{team.rank} {team.school} {team.places[..@scorers].sum()} {places[..@scorers].join(" ")}"
  if places.size > @scorers { line += " ({places[@scorers..].join(" ")})" }
  if scored.count(other => other.rank == team.rank) > 1 {
    line += " tied"
  } else if scored.count(other => other.score == team.score) > 1 {
    line += " by tie-break"
  }

  line
}

fn ordinal(rank: Int) -> Text {
  ["1st", "2nd", "3rd"].get(rank - 1).map(word => "{word}") else "{rank}th"
}

// A team's standing, without its score.
fn standing(team: Team, teams: [Team]) -> Text {
  if team.score is none { return "no score" }
  is_tied = teams.count(other => other.score is not none and other.rank == team.rank) > 1
  if is_tied { "tied {ordinal(team.rank)}" } else { ordinal(team.rank) }
}

fn mark(team: Team, teams: [Team]) -> Text {
  if team.score is some(score) { "{standing(team, teams)} with {score}" } else { "no score" }
}

// Scores the whole meet again without these runners, and lists every difference.
pub fn Meet.changes(self, disqualified: [Entrant], only_moves: Bool = false) -> List<Text> {
  rerun = Meet { ..self, order: @order.filter(runner => not disqualified.has(runner)) }
  var lines = if @has_advancing() { @turnovers(rerun) } else { List<Text>() }
  for contest in @contests() {
    (before, after) = (@score(contest), rerun.score(contest))
    teams = List.filled_by(before.size, team => team).sorted_by(team => before[team].rank)
    moved = teams.filter(team => standing(before[team], before) != standing(after[team], after))
    changed = teams.filter(team => mark(before[team], before) != mark(after[team], after))
    shown = if only_moves { moved } else { changed }
    if shown.is_empty() { continue }

    lines.push("{contest.title} ({if moved.is_empty() { "scores only" } else { "new ranking" }})")
    for team in shown {
      lines.push("{before[team].school} {mark(before[team], before)} -> {mark(after[team], after)}")
    }
  }

  lines
}

fn Meet.turnovers(self, rerun: Meet) -> List<Text> {
  var lines = List<Text>()
  for contest in @contests() {
    division = contest.division else continue
    (before, after) = (@advancing(@score(contest)), rerun.advancing(rerun.score(contest)))
    if before.all(line => after.has(line)) and after.all(line => before.has(line)) { continue }

    lines.push("Advancing: {division}")
    for kind in ["Team", "Individual"] {
      for line in before {
        if line.kind == kind and not after.has(line) { lines.push("{kind} out: {line.name}") }
      }

      for line in after {
        if line.kind == kind and not before.has(line) { lines.push("{kind} in: {line.name}") }
      }
    }
  }

  lines
}

pub fn Entrant.label(self) -> Text {
  "{@bib} Ann ({if @school == "" { "unattached" } else { @school }})"
}
