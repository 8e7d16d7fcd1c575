// Lays out the series.
import printf
import unicode
import ./doubt_report
import ./reconstruction { Reconstruction }
import ./regatta { BoatId, FleetId }
import ./scores { Code, Points, Score }
import ./series { Standing }

// `numbers` has, for each history, the doubts that its row in the results would cite.
pub fn write(day: Reconstruction, numbers: [List<Int>]) -> Text {
  var text = "PROVISIONAL SERIES\n"
  for id, fleet in day.regatta.fleets {
    text.add("\n{printf.replace_control_chars(fleet.name)}: {fleet_table(day, numbers, id)}")
  }

  text
}

fn fleet_table(day: Reconstruction, numbers: [List<Int>], fleet: FleetId) -> Text {
  scored = series.of(day, fleet)
  if scored.races.is_empty() { return "no races scored\n" }

  var heading: List<Text> = ["Place", "Sail", "Name"]
  heading.append(scored.races.map(id => "R{day.regatta.starts[id].race}"))
  heading.append(["Total", "Net", "Notes"])
  var alignments: List<unicode.Align> = [:right, :left, :left]
  alignments.grow_to(heading.size - 1, :right)

  rows = [heading] + scored.standings.map(standing => row(day, numbers, standing))
  counts = "{scored.races.size.with_noun("race")}, {scored.discards.with_noun("discard")}"
  "{counts}\n{unicode.format_table(rows, alignments)}"
}

fn row(day: Reconstruction, numbers: [List<Int>], standing: Standing) -> List<Text> {
  card = standing.card
  boat = day.regatta.boats[card.boat]
  var cells: List<Text> = ["{standing.place}", boat.sail, boat.name]
  cells.append(card.scores.map(score_text))
  cells + [points_text(card.total()), points_text(card.net()), notes_on(day, numbers, card.boat)]
}

fn points_text(points: Points) -> Text { points.text().without_trailing_zeros() }

fn score_text(score: Score) -> Text {
  var text = points_text(score.points)
  if score.code is some(code) { text.add(" {code_text(code)}") }
  if score.is_discarded { "({text})" } else { text }
}

fn code_text(code: Code) -> Text {
  match code {
    :penalty(penalty) => penalty.code()
    :ret => "RET"
    :dnc => "DNC"
    :dnf => "DNF"
    :rdg => "RDG"
  }
}

// A race that isn't scored has rows in the results too, but an abandoned start has none.
fn notes_on(day: Reconstruction, numbers: [List<Int>], boat: BoatId) -> Text {
  var cited = day
    .find_histories(one => one.boat == boat and not day.regatta.starts[one.start].is_abandoned)
    .flat_map(index => numbers[index])
  cited.sort()
  cited.dedup()
  if cited.is_empty() { "" } else { doubt_report.citation(cited) }
}
