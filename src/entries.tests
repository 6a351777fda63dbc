import ./entry_file
import ./plain_input { Runner }
import ./spelling

// Each runner in the plain reader's form.
pub fn runners_of(entries: Entries) -> List<Runner> {
  List.filled_by(entries.roster.count(), index => {
    id = RunnerId(index)
    Runner {
      bib: spelling.printable_bib(entries.roster.bib_and_name(id).0.utf8_lossy()),
      name: spelling.printable_name(entries.roster.bib_and_name(id).1.utf8_lossy()),
      school: entries.squad_of(id).school.map(school => entries.schools[school].name),
      teams: entries.squad_of(id).teams.sorted(),
    }
  })
}

pub fn with_header(rows: Str) -> Entries { entry_file.parse("bib,name,school,division\n{rows}") }

fn school_names(entries: Entries, teams: [TeamId]) -> List<Text> {
  teams.map(team => entries.schools[entries.teams[team].school].name)
}

test "a school has a team of its own, and one in each of its divisions" {
  entries = with_header("1,Ann,Oak,Large;League\n2,Bo,Elm,League\n3,Cy,Oak,\n")
  expect school_names(entries, entries.schools.map(school => school.team)) == ["Oak", "Elm"]
  expect entries.divisions.map(division => division.name) == ["Large", "League"]
  expect school_names(entries, entries.divisions[1].teams) == ["Oak", "Elm"]
  expect runners_of(entries).map(runner => runner.teams) == [[0, 1, 2], [3, 4], [0]]
  expect entries.roster.find("2") == 1 and entries.roster.find("02") is none
}

test "a runner's teams are in the order of their contests" {
  expect with_header("1,Ann,Oak,A;B\n2,Bo,Elm,B;A\n").squad_of(1).teams == [5, 4, 3]
}

test "a runner with no school is in no team" {
  entries = with_header("1,Ann, ,Large\n")
  expect runners_of(entries) == [Runner { bib: "1", name: "Ann", school: none, teams: [] }]
  expect entries.teams.is_empty() and entries.divisions.is_empty()
}

test "neighboring rows aren't one squad just because their cells join to the same text" {
  entries = with_header("1,,,\n2,,Oak,A\n3,,OakA,\n4,,Oa,kA\n5,,Oa,kA\n6,,Oak,A\n")
  expect entries.squad_ids == [0, 1, 2, 3, 3, 1]
}
