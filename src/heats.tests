import sim
import ./entries as entry_file
import ./race as finish_file
import ./scoring { Scorer }

fn as_bits(places: [Int]) -> u32 { u32(places.sum(place => 1 << (place - 1))) }

// Each finisher is given by its school's number.
fn check_duals(order: [Int], rules: Rules) {
  rows = List.filled_by(order.size, bib => "{bib},,{order[bib]},\n")
  entry_list =
    entry_file.parse("bib,name,school,division\n{rows.sorted_by(row => row.size).join("")}")
  finish = finish_file.parse(List.filled_by(order.size, bib => "{bib}\n").join(""), entry_list)
  var heats = Heats.of(entry_list, finish, rules) else panic("the teams should fit")
  var scorer = Scorer(rules, order.size), duals = [Dual { host: 0, guest: 0 }; batch_size]
  for host, home in entry_list.schools {
    for guest in host + 1..entry_list.schools.size {
      expect heats.score(host, guest, edit duals) > 0

      tallies = scorer.tally(finish.teams, [home.team, entry_list.schools[guest].team]).complete
      taken = [duals[0].host, duals[0].guest].filter(places => places != 0)
      expect taken == tallies.map(tally => as_bits(tally.places))
      expect (duals[0].host != 0) == tallies.any(tally => tally.team == home.team)
    }
  }
}

test "a heat gives the general scorer's places" (_seed: u8) {
  schools = 1 + Sim.below(24)
  order = List.filled_by(Sim.below(150), _ => Sim.below(schools))
  rules = Rules { scorers: 1 + Sim.below(7), displacers: sim.one_of([0, 1, 2, 9]) }
  trace((order, rules))
  check_duals(order, rules)
}

test "two of the largest teams fill a heat" {
  rules = Rules { scorers: each(1, 14), displacers: 2 }
  check_duals(List.filled_by(99, at => at % 3), rules)
  check_duals(List.filled_by(99, at => at / 33), rules)
}
