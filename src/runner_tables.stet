// Words the tables of runners.
part of report

// A column that's left out has none.
data ColumnWidths { place: Size, points: Size?, time: Size? }

// Adds everyone who finished, and then the other entrants.
fn Report.add_all_runners(self, edit out: Page) {
  columns = ColumnWidths {
    place: place_width(@race.order.size),
    points: none,
    time: @time_width(List.filled_by(@race.order.size, position => Position(position))),
  }

  out.add("\nAll runners\n")
  columns.add_headings(edit out)
  var has_finished = List.filled(@entries.roster.count(), false)
  for position, runner in @race.order {
    has_finished[runner] = true
    columns.add_cells(edit out, "{position + 1}", "", @time_cell(Position(position)))
    @add_runner_line(edit out, runner)
  }

  for runner, is_listed in has_finished {
    if is_listed { continue }
    columns.add_cells(edit out, "-", "", "-")
    @add_runner_line(edit out, RunnerId(runner))
  }
}

fn Report.add_runners(self, edit out: Page, division: DivisionId, rows: [RunnerRow]) {
  columns = ColumnWidths {
    place: place_width(rows.size),
    points: widest("Points", rows.map(row => points_cell(row.points).size)),
    time: @time_width(rows.map(row => row.position)),
  }

  out.add("\nRunners: {@entries.divisions[division].name}\n")
  columns.add_headings(edit out)
  for index, row in rows {
    columns.add_cells(edit out, "{index + 1}", points_cell(row.points), @time_cell(row.position))
    @add_runner_line(edit out, @race.order[row.position])
  }
}

fn Report.add_runner_line(self, edit out: Page, runner: RunnerId) {
  @add_runner(edit out, runner)
  out.add("\n")
}

fn points_cell(points: Points) -> Text {
  match points {
    :scorer(place) => "{place}"
    :displacer(place) => "({place})"
    :nothing => "-"
  }
}

fn Report.time_cell(self, position: Position) -> Str { @race.times.get(position) else "-" }

fn widest(heading: Str, cell_sizes: [Size]) -> Size { max(heading.size, cell_sizes.max() else 0) }
fn place_width(last_place: Size) -> Size { widest("Place", [digit_count(last_place)]) }

fn Report.time_width(self, positions: [Position]) -> Size? {
  if @race.times.is_empty() { return none }
  widest("Time", positions.map(position => @time_cell(position).size))
}

fn ColumnWidths.add_headings(self, edit out: Page) {
  @add_cells(edit out, "Place", "Points", "Time")
  out.add("Runner\n")
}

// Adds all that comes before a runner's name.
fn ColumnWidths.add_cells(self, edit out: Page, place: Str, points: Str, time: Str) {
  add_text_cell(edit out, place, @place)
  if @points is some(width) { add_text_cell(edit out, points, width) }
  if @time is some(width) { add_text_cell(edit out, time, width) }
  out.add("  ")
}

fn add_text_cell(edit out: Page, text: Str, width: Size) {
  out.add_spaces(2 + width - text.size)
  out.add(text)
}
