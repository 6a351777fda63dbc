part of records

// A meet adds to the records of its own two schools, and to no other.
proof fn one_more_meet(league: League, school: Int, host: Int, guest: Int, everyone: Int) {
  require 0 <= host < guest < everyone, 0 <= school < everyone

  spec before = met(school, host, guest, everyone)
  spec after = if guest + 1 < everyone {
    met(school, host, guest + 1, everyone)
  } else {
    met(school, host + 1, host + 2, everyone)
  }

  spec opponent = if school == host { guest } else { host }
  spec is_in = school == host or school == guest

  claim league.wins(school, after)
    == league.wins(school, before) + Int(is_in and league.beats(school, opponent))
  claim league.losses(school, after)
    == league.losses(school, before) + Int(is_in and league.beats(opponent, school))
}
