// Tries each finisher's disqualification, for `--dq-each`. Nearly every scorer's changes some
// score, so this lists only the teams that move, and who would go in or out.
part of agenda

type Scan {
  baseline: Baseline,
  shares: List<Share>,
  pace: Pace = Pace {},
  decisive: Size = 0,  // How many of the finishers tried so far would change a ranking or a list.
}
  claim every share in @shares { share.is_for(@baseline.race, @baseline.request) }

fn Scan.new(entries: Entries, race: Race, request: Request) -> Scan {
  proved require race.is_of(entries)

  opponents = Opponents.of(entries, race, request.rules, request.tie_breaks)
  Scan {
    baseline: Baseline { entries, race, request, opponents },
    shares: List.filled(shares, Share {
      reranker: Reranker(race.teams, request.rules, request.tie_breaks),
    }),
  }
}

// Tries about as many finishers from `first` as will make `wanted` bytes, and returns the next one.
fn Scan.try_batch(
  edit self,
  selections: [Selection],
  first: Size,
  wanted: Int,
  is_parallel: Bool,
  edit items: List<Item>,
) -> Size {
  baseline = @baseline
  count = min(@pace.batch_size(wanted), baseline.race.order.size - first)
  if is_parallel {
    @shares.parallel_each(
      (number, edit share) => baseline.try_share(selections, first, count, number, edit share)
    )
  } else {
    for number, edit share in @shares {
      baseline.try_share(selections, first, count, number, edit share)
    }
  }

  var bytes = 0
  for edit share in @shares {
    @decisive += replace(edit share.decisive, 0)
    bytes += share.items.sum(item => item.rough_size())
    drain(edit share.items, item => items.push(item))
  }

  @pace.add_batch(count, bytes)
  first + count
}

// How many finishers were tried lately, and how much text they made.
type Pace { finishers: Int = 0, bytes: Int = 0 }

// This bounds the items that are held, if finishers suddenly make far more text than those before.
const most_at_once = 256

// Guesses how many finishers will make `wanted` bytes. Batches start small and grow, since the
// first guesses have little to go by.
fn Pace.batch_size(self, wanted: Int) -> Int {
  guess = wanted * @finishers / (@bytes + 1)
  guess.clamp(shares, min(2 * @finishers + shares, most_at_once))
}

// Finishers in different parts of the race make different amounts of text. So the earlier batches
// lose a quarter of their weight each time, and a guess mostly follows the last four or so.
fn Pace.add_batch(edit self, finishers: Int, bytes: Int) {
  @finishers = @finishers * 3 / 4 + finishers
  @bytes = @bytes * 3 / 4 + bytes
}

// The results as printed, which every trial starts from. All the threads read it.
type Baseline {
  entries: read Entries,
  race: read Race,
  request: read Request,
  opponents: Opponents?,
  standings: List<Standings> = [],  // Each division's.
}
  claim @race.is_of(@entries)
  claim every own in @standings {
    own.division.finishers == @race.teams
      and own.division.rules == @request.rules
      and own.division.tie_breaks == @request.tie_breaks
  }

  claim if @opponents is some(found) {
    found.finishers == @race.schools(@entries)
      and found.rules == @request.rules
      and found.tie_breaks == @request.tie_breaks
  }

// The divisions have to be added in order.
fn Baseline.add_division(edit self, outcome: Outcome, entrants: [TeamId]) {
  proved require outcome.is_of(@race.teams, entrants, @request.rules, @request.tie_breaks)
  proved require is_field(@race.teams.field(entrants)), has_no_repeats(entrants)
  proved require every team in entrants { team < @entries.teams.size }

  @standings.push(Standings(outcome, @race.teams, entrants, @request.rules, @request.tie_breaks))
}

// One thread's share of the finishers. Its lists keep their memory from one finisher to the next.
type Share {
  reranker: Reranker,
  upsets: List<Upset> = [],
  turnovers: List<Item> = [],  // Who would go in or out without the finisher who's being tried.
  contests: List<Item> = [],   // The rankings that would change without that finisher.
  items: List<Item> = [],      // The blocks of those who have been tried.
  decisive: Size = 0,
}

spec fn Share.is_for(self, race: Race, request: Request) -> Bool {
  @reranker.is_for(race.teams, request.rules, request.tie_breaks)
}

const shares = 4

fn Baseline.try_share(
  self,
  selections: [Selection],
  first: Size,
  count: Size,
  number: Size,
  edit share: Share,
) {
  proved require share.is_for(@race, @request)
  claim share.is_for(@race, @request)

  for index in count * number / shares..count * (number + 1) / shares {
    @try_finisher(selections, Position(first + index), edit share)
  }
}

fn Baseline.try_finisher(self, selections: [Selection], position: Position, edit share: Share) {
  proved require share.is_for(@race, @request)
  claim share.is_for(@race, @request)

  for team in @entries.squad_of(@race.order[position]).teams {
    removal = Removal.of(team, position, @race.teams, @request.rules)
    if @entries.teams[team].division is some(division) {
      @try_division(selections, division, position, removal, edit share)
    } else if removal is some(own) {
      @try_duals(own, edit share.upsets, edit share.contests)
    }
  }

  if share.turnovers.is_empty() and share.contests.is_empty() { return }

  share.decisive += 1
  edit items = share.items
  items.push(:disqualified([position]))
  drain(edit share.turnovers, item => items.push(item))
  drain(edit share.contests, item => items.push(item))
}

// With no removal no team moves, but the runner may still be an individual who advances.
inline fn Baseline.try_division(
  self,
  selections: [Selection],
  division: DivisionId,
  position: Position,
  removal: Removal?,
  edit share: Share,
) {
  proved require share.is_for(@race, @request)
  proved require if removal is some(own) {
    own.is_of(@race.teams.runners(own.team), @request.rules)
  }

  claim share.is_for(@race, @request)

  moves: [Change] = if removal is some(own) {
    share.reranker.moves(@standings[division], own)
  } else {
    []
  }

  if not moves.is_empty() {
    share.contests.push(:changes(:division(division), with_room(moves, changes_per_block)))
  }

  if @request.quota is none { return }

  turnover = selections[division].turnover(moves, [position])
  if turnover.size() > 0 { share.turnovers.push(:turnover(division, Box.of(turnover))) }
}

fn Baseline.try_duals(self, removal: Removal, edit upsets: List<Upset>, edit items: List<Item>) {
  proved require @entries.teams.get(removal.team) is some(team) and team.division is none
  proved require removal.is_of(@race.teams.runners(removal.team), @request.rules)

  school: SchoolId = @entries.teams[removal.team].school
  if @opponents is some(opponents) {
    upsets.clear()
    opponents.find_upsets(school, removal, edit upsets)
    for chunk in upsets.chunks(upsets_per_block) {
      items.push(:upsets(school, with_room(chunk, upsets_per_block)))
    }

    return
  }

  for opponent in 0..@entries.schools.size {
    if opponent == school { continue }

    (host, guest) = (min(school, opponent), max(school, opponent))
    moves = @dual_moves(removal, [@entries.schools[host].team, @entries.schools[guest].team])
    if not moves.is_empty() { items.push(:changes(:dual(host, guest), moves)) }
  }
}

// The slower way, for a race or teams that don't fit in vectors.
fn Baseline.dual_moves(self, removal: Removal, teams: [TeamId; 2]) -> List<Change> {
  spec rules = @request.rules
  spec own = @race.teams.runners(removal.team)
  spec field = @race.teams.field(teams)
  spec rerun = teams.map(team => if team == removal.team {
    own.without(removal.nth)
  } else {
    @race.teams.runners(team)
  })

  proved require removal.is_of(own, rules),
    teams[0] != teams[1],
    every team in teams { team < @entries.teams.size }
  claim are_moves(
    result,
    teams,
    results_in(field, rules, @request.tie_breaks),
    results_in(rerun, rules, @request.tie_breaks),
    2,
  )

  left = [
    removal.finishers_after(teams[0], @race.teams),
    removal.finishers_after(teams[1], @race.teams),
  ]
  proof {
    disqualification.removal_is_alike(removal, own, rules)
    disqualification.only_deciders_matter(left, rerun, rules, @request.tie_breaks)
  }

  var moves = disqualification.dual_changes(teams, @race, left, @request.rules, @request.tie_breaks)
  spec changes = moves
  moves.retain(change => change.moves_team())
  prove every change in changes {
    moves.has(change) == disqualification.moves(shown(change.before), shown(change.after))
  }

  moves
}

// This many of each fill a block of about 1 KB. A school's upsets are split into such blocks, but a
// division's changes make one table, so they may need a larger one.
const changes_per_block = 24
const upsets_per_block = 80

// Copies a list into a block of one of a few sizes, from about 1 KB up. Each thread keeps spare
// blocks of every size that it has freed, so lists of all sizes would take megabytes more.
fn with_room<T: Copy>(items: [T], least: Size) -> List<T> {
  var room = least, list = List<T>()
  while room < items.size { room *= 4 }
  list.reserve_exact(room)
  list.extend(items)
  list
}
