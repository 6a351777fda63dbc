// What `--dq` and `--dq-each` show.
import sim
import server/scenarios { CommandResult }
import /src/main { sample }
import /src/plain
import ./meets { files_of, result_lines, sample_results }
import ./spellings { padded }

with scenarios

test "a sixth runner's disqualification can decide a meet" {
  changes = """

    If 106 Faye Novak (Oak Hill) is disqualified:
      Division: Large (new ranking)
        Oak Hill    1st with 28 -> 2nd with 28
        Pine Ridge  2nd with 28 -> 1st with 27
      Oak Hill vs. Pine Ridge (new ranking)
        Oak Hill    1st with 28 -> 2nd with 28
        Pine Ridge  2nd with 28 -> 1st with 27
      Oak Hill vs. Elm Grove (scores only)
        Elm Grove  2nd with 35 -> 2nd with 33

    """
  expect sample.run("--tie-break next-runner --dq 106 --dq 106")
    == CommandResult { stdout: sample_results + changes }
}

test "spaces around a bib don't matter to --dq" {
  expect sample.run("--dq ' 106 '") == sample.run("--dq 106")
}

test "only a finisher can be disqualified" {
  expect sample.run("--dq 999")
    == CommandResult { exit_code: 1, stderr: "xcscore: --dq: bib 999 isn't entered\n" }
  expect sample.run("--dq 405")
    == CommandResult { exit_code: 1, stderr: "xcscore: --dq: bib 405 didn't finish\n" }
}

fn check_disqualification(meet: plain.Meet) {
  if meet.order.is_empty() { return }

  var runners = List<plain.Entrant>()
  for _ in 0..=Sim.below(3) { runners.push_unique(sim.one_of(meet.order)) }
  trace((meet, runners))

  names = runners.map(runner => runner.label()).join(" and ")
  var expected = meet.results()
  expected.push("If {names} {if runners.size == 1 { "is" } else { "are" }} disqualified:")
  changes = meet.changes(runners)
  if changes.is_empty() { expected.push("No result changes.") } else { expected.append(changes) }

  options = runners.map(runner => " --dq '{padded("{runner.bib}")}'").join("")
  expect result_lines(files_of(meet).run("{meet.options()}{options}")) == expected
}

test "a disqualification matches a plain scoring of the race without those runners" (size: u8) {
  check_disqualification(plain.any_meet(is_large: size % 4 == 3))
}

test "--dq puts in and out those whom a plain scorer would" (size: u8) {
  check_disqualification(plain.any_individual_meet(is_large: size % 4 == 3))
}

fn check_each_finisher(meet: plain.Meet) {
  trace(meet)

  var expected = meet.results(), decisive = 0
  for runner in meet.order {
    moves = meet.changes([runner], only_moves: true)
    if moves.is_empty() { continue }
    expected.push("If {runner.label()} is disqualified:")
    expected.append(moves)
    decisive += 1
  }

  what = if meet.has_advancing() { "a ranking or who advances" } else { "a ranking" }
  expected.push(
    "Finishers whose disqualification would change {what}: {decisive} of {meet.order.size}"
  )
  expect result_lines(files_of(meet).run("{meet.options()} --dq-each")) == expected
}

test "trying each finisher finds every ranking that a plain scorer would change" (_seed: u8) {
  check_each_finisher(plain.any_meet(is_large: false))
}

test "--dq-each puts in and out those whom a plain scorer would" (_seed: u8) {
  check_each_finisher(plain.any_individual_meet(is_large: false))
}
