// A plain model of the drawing, written from the legend, for the tests of the screen and the
// replay.
import ./helpers { at, mind_after, staged }

fn expected_cell(known: Mind, chart: Chart, shown: Trio<Cell?>, cell: Cell) -> Text {
  var letters = ""
  if shown.jellyfish == cell { letters.add("J") }
  if shown.hunter == cell { letters.add("H") }
  if shown.squid == cell { letters.add("S") }
  if letters.size > 1 { return letters.last_bytes(2) }

  shades = [" ", ".", "░", "▒", "▓", "█"]
  chance = chart.chance(cell)
  faintest = if chance > 0.0 { 1 } else { 0 }
  depth = faintest + [0.008, 0.025, 0.08, 0.25].count(least => chance >= least)
  has_plankton = known.plankton[cell.index()] > 0
  if letters.size == 1 and depth == 0 and has_plankton { return "{letters}*" }
  if letters.size == 1 { return "{letters}{shades[depth]}" }
  if has_plankton { return "*{shades[depth]}" }
  if depth > 0 { return shades[depth].repeat(2) }
  if known.latest.flash is some(site) and site.distance(cell) <= 3 { "+ " } else { "· " }
}

// All the lines of a mind's two charts, under these titles and with these creatures on top.
pub fn expected_lines(known: Mind, title: fn(Role) -> Text, shown: Trio<Cell?>) -> List<Text> {
  subjects = known.role().others()
  columns = "a b c d e f g h i j k l m n o p q r"
  var lines: List<Text> = [
    "  {title(subjects[0]).pad_end(39)}{title(subjects[1])}",
    "  {columns}    {columns}",
  ]

  for row in 0..9 {
    if row % 3 == 0 {
      heading = "~~ {["twilight", "midnight", "abyss"][row / 3]} ".pad_end(36, '~')
      lines.push("  {heading}   {heading}")
    }

    cells = List.filled_by(18, column => Cell { column, row })
    halves = subjects.map(
      subject => cells.map(cell => expected_cell(known, known.chart(subject), shown, cell)).join("")
    )
    lines.push("{row + 1} {halves[0]}   {halves[1]}".trim_end())
  }

  lines
}

// Reads back every map in some output, in order. Each is nine rows of 36 characters.
pub fn read_maps(printed: Str) -> List<List<Text>> {
  rows = printed.lines().filter(line => line.bytes is ['1'..='9', ' ', ..])
  var found = List<List<Text>>()
  for pair in rows.chunks(9) {
    for start in [2, 41] {
      found.push(pair.map(row => {
        row.pad_end(77).char_list()[start..start + 36].map(mark => "{mark}").join("")
      }))
    }
  }

  found
}

// The two characters of a cell, in a map that was read back.
pub fn marks_at(rows: [Text], cell: Cell) -> (Char, Char) {
  row = rows[cell.row].char_list()
  (row[2 * cell.column], row[2 * cell.column + 1])
}

pub fn is_shaded(rows: [Text], cell: Cell) -> Bool {
  marks_at(rows, cell).1 is '.' | '░' | '▒' | '▓' | '█'
}

test "creatures that share a cell share its two characters" {
  (jellyfish, squid, letters) = each(("e5", "o9", "JH"), ("a4", "e5", "HS"), ("e5", "e5", "HS"))
  known = mind_after(:squid, staged("e5", "n1", "o9"), [])
  shown: Trio<Cell?> = Trio { jellyfish: at(jellyfish), hunter: at("e5"), squid: at(squid) }
  expect draw_cell(known, known.chart(:hunter), shown, at("e5")) == letters
}
