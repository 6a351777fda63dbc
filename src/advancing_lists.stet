// Words who advances, and how that would change.
part of report

fn Report.add_advancing(self, edit out: Page, division: DivisionId, qualifiers: Qualifiers) {
  out.add("\nAdvancing: {@entries.divisions[division].name}\n")
  @add_team_lines(edit out, "  Team: ", qualifiers.teams)
  @add_individual_lines(edit out, "  Individual: ", qualifiers.individuals)
  if qualifiers.size() == 0 { out.add("  Nobody.\n") }
}

fn Report.add_turnover(self, edit out: Page, division: DivisionId, turnover: Turnover) {
  out.add("  Advancing: {@entries.divisions[division].name}\n")
  @add_team_lines(edit out, "    Team out: ", turnover.outs.teams)
  @add_team_lines(edit out, "    Team in: ", turnover.ins.teams)
  @add_individual_lines(edit out, "    Individual out: ", turnover.outs.individuals)
  @add_individual_lines(edit out, "    Individual in: ", turnover.ins.individuals)
}

fn Report.add_team_lines(self, edit out: Page, prefix: Str, teams: [TeamId]) {
  for team in teams {
    out.add(prefix)
    @add_name(edit out, @school_of(team))
    out.add("\n")
  }
}

fn Report.add_individual_lines(self, edit out: Page, prefix: Str, individuals: [Position]) {
  for position in individuals {
    out.add(prefix)
    @add_runner_line(edit out, @race.order[position])
  }
}
