import sim
import ./entry_file
import ./race as finish_file
import ./scoring { Scorer }

fn as_bits(places: [Int]) -> u32 { u32(places.sum(place => 1 << (place - 1))) }

// Each finisher is given by its school's number.
fn check_duals(order: [Int], rules: Rules) {
  rows = List.filled_by(order.size, bib => "{bib},,{order[bib]},\n")
  entry_list =
    entry_file.parse("bib,name,school,division\n{rows.sorted_by(row => row.size).join("")}")
  finish = finish_file.parse(List.filled_by(order.size, bib => "{bib}\n").join(""), entry_list)
  var heats = Heats.of(entry_list, finish, rules) else panic("the teams should fit")
  var scorer = Scorer(rules, order.size), duals = Duals {}
  for host, home in entry_list.schools {
    var first_guest = host + 1
    while first_guest < entry_list.schools.size {
      heats.score(host, first_guest, edit duals)
      for index in 0..duals.count {
        teams = [home.team, entry_list.schools[first_guest + index].team]
        tallies = scorer.tally(finish.teams, teams).complete
        for which, side in [duals.home, duals.away] {
          tally = tallies.first_where(each_one => each_one.team == teams[which])
          expect side.places[index] == (tally.map(found => as_bits(found.places)) else 0)
          expect side.scores[index] == (tally?.score else 0)
        }
      }

      first_guest += duals.count
    }
  }
}

test "a heat gives the general scorer's places" (_seed: u8) {
  schools = 1 + Sim.below(24)
  order = List.filled_by(Sim.below(150), _ => Sim.below(schools))
  rules = Rules { scorers: 1 + Sim.below(7), displacers: sim.one_of([0, 1, 2, 9]) }
  trace((order, rules))
  check_duals(order, rules)
}

test "two of the largest teams fill a heat" {
  rules = Rules { scorers: each(1, 14), displacers: 2 }
  check_duals(List.filled_by(99, at => at % 3), rules)
  check_duals(List.filled_by(99, at => at / 33), rules)
}

test "a host has more guests than fit in a batch" {
  check_duals(List.filled_by(270, at => at * 7 % 135), Rules { scorers: 2, displacers: 0 })
}
