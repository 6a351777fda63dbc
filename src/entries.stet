// Who's entered, and each school's teams: one for its dual meets, and one in each division that it
// has a runner in.
import ./roster { Roster, RunnerId }
import ./scoring { TeamId }
import ./spelling { is_word, printable_name, set_name_key, trim }

pub type SchoolId = Size
pub type DivisionId = Size

// The runners who are in just the same teams. Those are in the order that their contests are
// printed. Unattached runners have no school, and are in no team.
pub data Squad { school: u32?, teams: List<TeamId> }

// A school's runner is always in its own team, and any other is a division's.
pub fn Squad.has_only_school(self) -> Bool { @teams.size == 1 }

// A team with no division is the whole school.
pub data Team { school: u32, division: u32? }

pub data School { name: Text, team: TeamId }
pub data Division { name: Text, teams: List<TeamId> }

// Every list is in order of first appearance in the file.
pub type Entries {
  pub readonly roster: Roster,
  pub readonly squad_ids: List<u32> = [],  // Each runner's.
  pub readonly squads: List<Squad> = [],
  pub readonly teams: List<Team> = [],
  pub readonly schools: List<School> = [],
  pub readonly divisions: List<Division> = [],
}
  claim every id, school in @schools {
    @teams.get(school.team) is some(team) and team.school == id and team.division is none
  }

  claim every id, team in @teams {
    team.division is not none or (@schools.get(team.school) is some(school) and school.team == id)
  }

  // A school has at most one team in a division.
  claim every id, division in @divisions {
    (every team in division.teams {
      team < @teams.size and @teams[team].division is some(own) and own == id
    })
      and every j in 0..division.teams.size, i in 0..j {
        @teams[division.teams[i]].school != @teams[division.teams[j]].school
      }
  }

  // A runner only counts for one school, and just once for each of its teams.
  claim every squad in @squads {
    has_no_repeats(squad.teams)
      and every team in squad.teams { team < @teams.size and @teams[team].school == squad.school }
  }

pub spec fn has_no_repeats(teams: [TeamId]) -> Bool {
  every j in 0..teams.size, i in 0..j { teams[i] != teams[j] }
}

pub fn Entries.squad_of(self, runner: RunnerId) -> read Squad { @squads[@squad_ids[runner]] }

// A runner's school and divisions just as they're written, with a separator between them. A new key
// is empty, and so is for nobody.
type SquadKey { bytes: List<u8> = [] }

const separator: u8 = 0xff  // No UTF-8 text has this byte.

inline fn SquadKey.set(edit self, school_name: Str, division_names: Str) {
  @bytes.clear()
  @bytes.extend(school_name)
  @bytes.push(separator)
  @bytes.extend(division_names)
}

inline fn SquadKey.is_for(self, school_name: Str, division_names: Str) -> Bool {
  @bytes.get(school_name.size) == separator
    and @bytes[..school_name.size] == school_name.bytes
    and @bytes[school_name.size + 1..] == division_names.bytes
}

// The entries so far, with the indexes that are only needed while they're read.
pub type Builder {
  entries: Entries,
  school_ids: Map<List<u8>, u32> = Map(),
  division_ids: Map<List<u8>, u32> = Map(),
  division_team_ids: Map<(u32, u32), u32> = Map(),
  squad_ids: Map<List<u8>, u32> = Map(),
  squad_key: SquadKey = SquadKey {},  // The last runner's.
  name_key: List<u8> = [],
}
  claim every key, id in @division_team_ids {
    id < @entries.teams.size and @entries.teams[id] == Team { school: key.0, division: key.1 }
  }

  claim every team in @entries.teams {
    if team.division is some(division) { @division_team_ids.has((team.school, division)) }
  }

// `expected` is a guess at the number of runners.
pub fn Builder.new(expected: Size, file_size: Size) -> Builder {
  var entries = Entries { roster: Roster(expected, file_size * 2 / 5) }
  entries.squad_ids.reserve_exact(expected)
  Builder { entries }
}

pub fn Builder.finish(take self) -> Entries { take @entries }

// Returns false if the bib is taken. Semicolons separate the divisions.
pub inline fn Builder.add_runner(
  edit self,
  bib: Str,
  name: Str,
  school_name: Str,
  division_names: Str,
) -> Bool {
  if not @entries.roster.add(bib, name) { return false }

  squad = @squad_for(school_name, division_names)
  @entries.squad_ids.push(squad)
  true
}

// This and the next three add what they're asked for, if it's new.
inline fn Builder.squad_for(edit self, school_name: Str, division_names: Str) -> u32 {
  // Teammates tend to be entered together, and then there's nothing to look up.
  if @squad_key.is_for(school_name, division_names) {
    return @entries.squad_ids[@entries.squad_ids.size - 1]
  }

  @squad_key.set(school_name, division_names)
  id = @squad_ids.get_or_insert(@squad_key.bytes[..], u32(@entries.squads.size))
  if id == @entries.squads.size { @add_squad(school_name, division_names) }
  id
}

fn Builder.add_squad(edit self, school_name: Str, division_names: Str) {
  var squad = Squad { school: none, teams: [] }
  if not is_unattached(school_name) {
    school = @school_named(school_name)
    squad.school = school
    for division_name in division_names.split(';') {
      invariant squad.school == school and has_no_repeats(squad.teams)
      invariant every team in squad.teams {
        @entries.teams.get(team) is some(own) and own.school == school and own.division is not none
      }

      if trim(division_name).is_empty() { continue }
      division = @division_named(division_name)
      squad.teams.push_unique(@division_team(school, division))
    }

    squad.teams.sort_by(team => @entries.teams[team].division else 0)
    squad.teams.push(@entries.schools[school].team)
  }

  @entries.squads.push(squad)
}

fn Builder.school_named(edit self, name: Str) -> u32 {
  set_name_key(edit @name_key, name)
  id = @school_ids.get_or_insert(@name_key[..], u32(@entries.schools.size))
  if id == @entries.schools.size {
    @entries.schools.push(School { name: printable_name(name), team: @entries.teams.size })
    @entries.teams.push(Team { school: id, division: none })
  }

  id
}

fn Builder.division_named(edit self, name: Str) -> u32 {
  set_name_key(edit @name_key, name)
  id = @division_ids.get_or_insert(@name_key[..], u32(@entries.divisions.size))
  if id == @entries.divisions.size {
    @entries.divisions.push(Division { name: printable_name(name), teams: [] })
  }

  id
}

fn Builder.division_team(edit self, school: u32, division: u32) -> TeamId {
  id = @division_team_ids.get_or_insert((school, division), u32(@entries.teams.size))
  if id == @entries.teams.size {
    @entries.teams.push(Team { school, division })
    @entries.divisions[division].teams.push(id)
  }

  id
}

fn is_unattached(school_name: Str) -> Bool {
  trim(school_name).is_empty() or is_word(school_name, "unattached")
}
