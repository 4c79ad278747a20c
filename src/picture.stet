// Draws charts as lines of text, two abreast, in under 80 columns.
import ./chart { Chart }
import ./creatures { Role, Trio }
import ./mind { Mind }
import ./percept
import ./sea { Cell, Layer }

const panel_width = 2 * sea.width

pub const legend = """
  J jellyfish   H hunter   S squid   * plankton   + lit
  · ruled out   .. a faint chance   ░▒▓█ likely to likeliest
  """

pub data Panel { title: Text, chart: Chart }

fn shade(chance: F64) -> Str? {
  if chance >= 0.25 { return "█" }
  if chance >= 0.08 { return "▓" }
  if chance >= 0.025 { return "▒" }
  if chance >= 0.008 { return "░" }
  if chance > 0.0 { "." } else { none }
}

spec fn looks_shaded(drawn: Str) -> Bool {
  drawn.ends_with(".")
    or drawn.ends_with("░")
    or drawn.ends_with("▒")
    or drawn.ends_with("▓")
    or drawn.ends_with("█")
}

// Two characters. If all three creatures share a cell, the jellyfish is left out.
fn draw_cell(mind: Mind, chart: Chart, places: Trio<Cell?>, cell: Cell) -> Text {
  // Unless creatures share it, a cell is shaded just when the chart hasn't ruled it out.
  claim if Role.all.count(role => places.of(role) == cell) <= 1 {
    looks_shaded(result) == chart.allows(cell)
  }

  here = Role.all.filter(role => places.of(role) == cell).map(role => role.letter)
  if here.size > 1 { return here.last_items(2).join("") }

  background = shade(chart.chance(cell))
  is_bloom = mind.plankton[cell.index()] > 0

  // A creature that's sensed shades at most one of the player's two maps, so the other has room.
  if here is [letter] {
    return "{letter}{background else if is_bloom { "*" } else { " " }}"
  }

  mark = if is_bloom {
    "*"
  } else {
    background else if percept.is_lit(mind.latest.flash, cell) { "+" } else { "·" }
  }

  "{mark}{background else " "}"
}

fn line(margin: Str, panels: [Panel], draw: fn(Panel) -> Text) -> Text {
  parts = panels.map(panel => draw(panel).pad_end(panel_width))
  "{margin.pad_end(2)}{parts.join("   ")}".trim_end()
}

// Draws some of a mind's charts, with its memory of the plankton and the creatures in `places`.
pub fn draw(mind: Mind, panels: [Panel], places: Trio<Cell?>) -> Text {
  letters = List.filled_by(sea.width, column => sea.column_name(column)).join(" ")
  var lines: List<Text> = [line("", panels, panel => panel.title), line("", panels, _ => letters)]
  for layer in Layer.all {
    lines.push(line("", panels, _ => "~~ {layer.name} ".pad_end(panel_width, '~')))
    for row in layer.cells().chunks(sea.width) {
      lines.push(
        line(
          "{row[0].row + 1}",
          panels,
          panel => row.map(cell => draw_cell(mind, panel.chart, places, cell)).join(""),
        )
      )
    }
  }

  lines.join("\n")
}
