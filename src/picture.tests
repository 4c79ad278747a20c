import ./helpers { at, playing, say, staged, staged_mind }
import ./session { Session, night_of }
import ./world { World }

// A plain model of the drawing, written from the legend, for the tests of the screen and the
// replay.
fn expected_cell(known: Mind, chart: Chart, shown: Trio<Cell?>, cell: Cell) -> Text {
  var letters = ""
  if shown.jellyfish == cell { letters.add("J") }
  if shown.hunter == cell { letters.add("H") }
  if shown.squid == cell { letters.add("S") }
  if letters.size > 1 { return letters.last_bytes(2) }

  shades = [" ", ".", "░", "▒", "▓", "█"]
  chance = chart.chance(cell)
  faintest = if chance > 0.0 { 1 } else { 0 }
  depth = faintest + [0.008, 0.025, 0.08, 0.25].count(least => chance >= least)
  has_plankton = known.plankton[cell.index()] > 0
  if letters.size == 1 and depth == 0 and has_plankton { return "{letters}*" }
  if letters.size == 1 { return "{letters}{shades[depth]}" }
  if has_plankton { return "*{shades[depth]}" }
  if depth > 0 { return shades[depth].repeat(2) }
  if known.latest.flash is some(site) and site.distance(cell) <= 3 { "+ " } else { "· " }
}

// All the lines of a mind's two charts, under these titles and with these creatures on top.
pub fn expected_lines(known: Mind, title: fn(Role) -> Text, shown: Trio<Cell?>) -> List<Text> {
  subjects = known.role().others()
  columns = "a b c d e f g h i j k l m n o p q r"
  var lines: List<Text> = [
    "  {title(subjects[0]).pad_end(39)}{title(subjects[1])}",
    "  {columns}    {columns}",
  ]

  for row in 0..9 {
    if row % 3 == 0 {
      heading = "~~ {["twilight", "midnight", "abyss"][row / 3]} ".pad_end(36, '~')
      lines.push("  {heading}   {heading}")
    }

    cells = List.filled_by(18, column => Cell { column, row })
    halves = subjects.map(
      subject => cells.map(cell => expected_cell(known, known.chart(subject), shown, cell)).join("")
    )
    lines.push("{row + 1} {halves[0]}   {halves[1]}".trim_end())
  }

  lines
}

// Reads back every map in some output, in order. Each is nine rows of 36 characters.
pub fn read_maps(printed: Str) -> List<List<Text>> {
  rows = printed.lines().filter(line => line.bytes is ['1'..='9', ' ', ..])
  var found = List<List<Text>>()
  for pair in rows.chunks(9) {
    for start in [2, 41] {
      found.push(pair.map(row => {
        row.pad_end(77).char_list()[start..start + 36].map(mark => "{mark}").join("")
      }))
    }
  }

  found
}

// The two characters of a cell, in a map that was read back.
pub fn marks_at(rows: [Text], cell: Cell) -> (Char, Char) {
  row = rows[cell.row].char_list()
  (row[2 * cell.column], row[2 * cell.column + 1])
}

pub fn is_shaded(rows: [Text], cell: Cell) -> Bool {
  marks_at(rows, cell).1 is '.' | '░' | '▒' | '▓' | '█'
}

test "creatures that share a cell share its two characters" {
  (jellyfish, squid, letters) = each(("e5", "o9", "JH"), ("a4", "e5", "HS"), ("e5", "e5", "HS"))
  known = staged_mind(:squid, staged("e5", "n1", "o9"), [])
  shown: Trio<Cell?> = Trio { jellyfish: at(jellyfish), hunter: at("e5"), squid: at(squid) }
  expect draw_cell(known, known.chart(:hunter), shown, at("e5")) == letters
}

test "a jellyfish that starts on plankton is shown it" {
  var session = playing("jellyfish", 16)
  expect night_of(session).now.truth.footing(:jellyfish).is_on_plankton
  expect session.respond("map").contains("J*")
}

test "the legend explains a faint chance and none, at dusk and in the help" {
  var session = Session.new(16)
  opening = session.begin(:jellyfish)
  expected = """
    J jellyfish   H hunter   S squid   * plankton   + lit
    · ruled out   .. a faint chance   ░▒▓█ likely to likeliest
    """
  expect opening.contains("\n{expected}\n\n  Where the hunter may be")
  expect session.respond("help").ends_with("\n{expected}")
}

test "no chance is faint at dusk" {
  var session = Session.new(16)
  expect session.begin(:jellyfish).contains("""
      ~~ twilight ~~~~~~~~~~~~~~~~~~~~~~~~   ~~ twilight ~~~~~~~~~~~~~~~~~~~~~~~~
    1 ▒▒*▒▒▒▒▒· * · · · · · ▒▒▒▒▒▒▒▒▒▒▒▒▒▒   · * · · · * · · · · · · · · · · · ·
    2 ▒▒▒▒▒▒· · · · · · · · · ▒▒▒▒▒▒▒▒▒▒▒▒   · · · · · · · · · · · · · · · · · ·
    3 ▒▒▒▒· * · · · · * · · · · *▒*▒▒▒▒▒*▒   · · · * · · · · * · · · · * * · · *
      ~~ midnight ~~~~~~~~~~~~~~~~~~~~~~~~   ~~ midnight ~~~~~~~~~~~~~~~~~~~~~~~~
    4 · * · · · · · · · · · * · · · · · ·    · * · · · · · · · · · * · · · · · ·
    5 · · · * * · · · · · · · · · * · · ·    · · · * * · · · · · · · · · * · · ·
    6 · · · · * · · J*· · · · · · · · · ·    · · · · * · · J*· · · · · · · · · ·
      ~~ abyss ~~~~~~~~~~~~~~~~~~~~~~~~~~~   ~~ abyss ~~~~~~~~~~~~~~~~~~~~~~~~~~~
    7 · · · · · · · · · · · · · · · · · ·    · · · · · · · · · · · · · · · ▒▒▒▒▒▒
    8 · · * · · · · · · · · · · · · · * ·    ▒▒· * · · · · · · · · · · · ▒▒▒▒*▒▒▒
    9 · · · · · * · · * · · · · · · · · ·    ▒▒▒▒· · · * · · * · · · · ▒▒▒▒▒▒▒▒▒▒
    """)
}

test "a faint chance doesn't look like clear water" {
  var session = playing("jellyfish", 16)
  hunter = read_maps(say(edit session, ["g", "g", "u"]))[0]
  expect hunter[0] == "▒▒*▓▒▒....*...· ..........░░░░....░░"
  expect hunter[1] == "░░▒▒░░░░....· · · ....░░░░▒▒▒▒░░░░▒▒"
}

test "the replay shows a faint chance under the hunter, and none of the squid there" {
  var session = playing("jellyfish", 16)
  answer = say(edit session, ["g", "g", "u", "reveal"])
  expect answer.lines()[2].starts_with("  Its map of the hunter (<1%)")
  maps = read_maps(answer)
  expect maps[0][1] == "░░▒▒░░░░..H.· · · ....░░░░▒▒▒▒░░░░▒▒"
  expect marks_at(maps[1], at("f2")) == ('H', ' ')
}

test "a flash leaves no faint chance of a hunter that it shows, or of a squid in its light" {
  var session = playing("jellyfish", 16)
  answer = say(edit session, ["g", "g", "u", "u", "r", "f"])
  expect answer.contains("The light shows the hunter at h3.")
  maps = read_maps(answer)
  expect not maps[0].any(row => row.contains("."))
  expect maps[1][2] == "......*.....+ H * + + ....*.*.....*."
}

test "after a long wait, only the cells in touch are ruled out" {
  var session = playing("jellyfish", 16)
  maps = read_maps(say(edit session, ["wait"; 12]))
  expect maps[0][5] == "........*...· J*· ..........░░......"
  drawn = maps[each(0, 1)]
  unshaded = sea.cells.filter(cell => not is_shaded(drawn, cell))
  expect unshaded.map(cell => cell.name()) == ["h5", "g6", "h6", "i6", "h7"]
}

// The maps that were printed are of these charts, and each shades just the cells that it allows.
fn expect_shades(printed: Str, charts: [Chart], truth: World) {
  maps = read_maps(printed)
  expect maps.size == charts.size
  for index, held in charts {
    for cell in sea.cells {
      if marks_at(maps[index], cell).1 is 'H' | 'S' {
        expect Role.all.count(role => truth.place(role) == cell) > 1
        continue
      }

      expect is_shaded(maps[index], cell) == (held.chance(cell) > 0.0)
      if cell == truth.place(held.subject) { expect is_shaded(maps[index], cell) }
    }
  }
}

test "a cell with no shade is one that's ruled out, in the dark and in the replay" {
  set_time_limit(120s)
  role = each(Role.all)
  var session = Session.new(each(0..6))
  var printed = session.begin(role)
  while night_of(session).ending() is none {
    now = night_of(session).now
    expect_shades(printed, now.minds.of(role).charts, now.truth)
    printed = session.respond("auto")
  }

  for turn in 0..=night_of(session).past.size {
    printed = session.respond("{turn}")
    frame = night_of(session).frame(turn)
    expect_shades(printed, Role.all.flat_map(other => frame.minds.of(other).charts), frame.truth)
  }
}
