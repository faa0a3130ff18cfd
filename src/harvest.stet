// The table at the end of a season.
import extra/term_ui as ui
import extra/tui { Style }
import ./pair_cards
import ./season { Season }

const headings = ["Day", "Field", "Score", "Plowed", "Unasked turns"]

pub fn show(season: Season) {
  ui.label("Harvest", style: Style { bold: true })
  ui.label("")
  ui.label(row(headings.map(heading => Text(heading)), "Lead pair"), style: Style { bold: true })
  for index, outcome in season.days {
    numbers: List<Text> = [
      "{index + 1}",
      "{season.field_on(index)}",
      "{outcome.score}",
      "{outcome.percent_plowed}%",
      "{outcome.unasked_turns}",
    ]

    ui.label(row(numbers, pair_cards.names(outcome.lead)))
  }

  ui.label("")
  ui.label(row(["Total", "", "{season.total()}"], ""), style: Style { bold: true })
}

// Each number lines up with the end of its heading.
fn row(numbers: [Text], lead: Str) -> Text {
  cells = List.filled_by(numbers.size, i => numbers[i].pad_start(headings[i].size + 4))
  "{cells.join("")}    {lead}"
}
