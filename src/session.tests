import ./chart { Chart }
import ./helpers { playing, resumed, say }
import ./sea
import ./world { World }

fn Session.night(self) -> read Night {
  game = @game else panic("no night has begun")
  game.night
}

fn status_in(answer: Str) -> Text {
  answer.lines().first_where(line => line.contains("you are at")) else panic("no status line")
}

test "a role is chosen by its name or its letter, in any case" {
  expect playing(each("hunter", "h", " HUNTER ")).prompt() == guide.prompt(:hunter)
  expect playing(each("", "whale", "h s")).prompt() == guide.role_prompt
}

test "a line that isn't a move costs no turn" {
  (line, reply) = each(
    ("", "There's no order to repeat yet."),
    ("sing", "That isn't an order. Try help."),
    ("flash", "Only the jellyfish can do that."),
    ("uuuu", "The sea ends there."),
    ("ddd", "You can't go that far in one turn."),
    ("ud", "That leaves you where you are. To stay, wait."),
    ("help", guide.help),
  )

  var session = playing("hunter")
  expect session.respond(line) == reply
  expect session.night().now.truth.turn == 0
}

test "a jellyfish that starts on plankton is shown it" {
  var session = playing("jellyfish", 16)
  expect session.night().now.truth.footing(:jellyfish).is_on_plankton
  expect session.respond("map").contains("J*")
}

test "the legend explains a faint chance and none, at dusk and in the help" {
  var session = Session.new(16)
  opening = session.begin(:jellyfish)
  legend = """
    J jellyfish   H hunter   S squid   * plankton   + lit
    · ruled out   .. a faint chance   ░▒▓█ likely to likeliest
    """
  expect opening.contains("\n{legend}\n\n  Where the hunter may be")
  expect session.respond("help").ends_with("\n{legend}")
}

test "no chance is faint at dusk" {
  var session = Session.new(16)
  expect session.begin(:jellyfish).contains("""
      ~~ twilight ~~~~~~~~~~~~~~~~~~~~~~~~   ~~ twilight ~~~~~~~~~~~~~~~~~~~~~~~~
    1 ▒▒*▒▒▒▒▒· * · · · · · ▒▒▒▒▒▒▒▒▒▒▒▒▒▒   · * · · · * · · · · · · · · · · · ·
    2 ▒▒▒▒▒▒· · · · · · · · · ▒▒▒▒▒▒▒▒▒▒▒▒   · · · · · · · · · · · · · · · · · ·
    3 ▒▒▒▒· * · · · · * · · · · *▒*▒▒▒▒▒*▒   · · · * · · · · * · · · · * * · · *
      ~~ midnight ~~~~~~~~~~~~~~~~~~~~~~~~   ~~ midnight ~~~~~~~~~~~~~~~~~~~~~~~~
    4 · * · · · · · · · · · * · · · · · ·    · * · · · · · · · · · * · · · · · ·
    5 · · · * * · · · · · · · · · * · · ·    · · · * * · · · · · · · · · * · · ·
    6 · · · · * · · J*· · · · · · · · · ·    · · · · * · · J*· · · · · · · · · ·
      ~~ abyss ~~~~~~~~~~~~~~~~~~~~~~~~~~~   ~~ abyss ~~~~~~~~~~~~~~~~~~~~~~~~~~~
    7 · · · · · · · · · · · · · · · · · ·    · · · · · · · · · · · · · · · ▒▒▒▒▒▒
    8 · · * · · · · · · · · · · · · · * ·    ▒▒· * · · · · · · · · · · · ▒▒▒▒*▒▒▒
    9 · · · · · * · · * · · · · · · · · ·    ▒▒▒▒· · · * · · * · · · · ▒▒▒▒▒▒▒▒▒▒
    """)
}

test "a faint chance doesn't look like clear water" {
  var session = playing("jellyfish", 16)
  hunter = picture.read_maps(say(edit session, ["g", "g", "u"]))[0]
  expect hunter[0] == "▒▒*▓▒▒....*...· ..........░░░░....░░"
  expect hunter[1] == "░░▒▒░░░░....· · · ....░░░░▒▒▒▒░░░░▒▒"
}

test "the replay shows a faint chance under the hunter, and none of the squid there" {
  var session = playing("jellyfish", 16)
  answer = say(edit session, ["g", "g", "u", "reveal"])
  expect answer.lines()[2].starts_with("  Its map of the hunter (<1%)")
  maps = picture.read_maps(answer)
  expect maps[0][1] == "░░▒▒░░░░..H.· · · ....░░░░▒▒▒▒░░░░▒▒"
  expect picture.marks_at(maps[1], helpers.at("f2")) == ('H', ' ')
}

test "a flash leaves no faint chance of a hunter that it shows, or of a squid in its light" {
  var session = playing("jellyfish", 16)
  answer = say(edit session, ["g", "g", "u", "u", "r", "f"])
  expect answer.contains("The light shows the hunter at h3.")
  maps = picture.read_maps(answer)
  expect not maps[0].any(row => row.contains("."))
  expect maps[1][2] == "......*.....+ H * + + ....*.*.....*."
}

test "after a long wait, only the cells in touch are ruled out" {
  var session = playing("jellyfish", 16)
  maps = picture.read_maps(say(edit session, ["wait"; 12]))
  expect maps[0][5] == "........*...· J*· ..........░░......"
  drawn = maps[each(0, 1)]
  unshaded = sea.cells.filter(cell => not picture.is_shaded(drawn, cell))
  expect unshaded.map(cell => cell.name()) == ["h5", "g6", "h6", "i6", "h7"]
}

// The maps that were printed are of these charts, and each shades just the cells that it allows.
fn expect_shades(printed: Str, charts: [Chart], truth: World) {
  maps = picture.read_maps(printed)
  expect maps.size == charts.size
  for index, held in charts {
    for cell in sea.cells {
      if picture.marks_at(maps[index], cell).1 is 'H' | 'S' {
        expect Role.all.count(role => truth.place(role) == cell) > 1
        continue
      }

      expect picture.is_shaded(maps[index], cell) == (held.chance(cell) > 0.0)
      if cell == truth.place(held.subject) { expect picture.is_shaded(maps[index], cell) }
    }
  }
}

test "a cell with no shade is one that's ruled out, in the dark and in the replay" {
  set_time_limit(120s)
  role = each(Role.all)
  var session = Session.new(each(0..6))
  var printed = session.begin(role)
  while session.night().ending() is none {
    now = session.night().now
    expect_shades(printed, now.minds.of(role).charts, now.truth)
    printed = session.respond("auto")
  }

  for turn in 0..=session.night().past.size {
    printed = session.respond("{turn}")
    frame = session.night().frame(turn)
    expect_shades(printed, Role.all.flat_map(other => frame.minds.of(other).charts), frame.truth)
  }
}

test "the squid's trust is on the status line at dusk, after map and after a turn" {
  var session = Session.new(27)
  status = "Turn 1 of 40  |  you are at r4  |  energy 6/28  |  bites 0/5  |  trust 4/5"
  expect session.respond("jellyfish").ends_with("\n{status}")
  expect status_in(say(edit session, ["map"])) == status

  session = playing("hunter", 27)
  expect status_in(say(edit session, ["dd"]))
    == "Turn 2 of 40  |  you are at f5  |  energy 4/6  |  bites 0/5  |  trust 4/5"
}

test "the squid sees its trust rise, and the next nights show that to the other two" {
  var session = playing("squid", 27)
  expect status_in(say(edit session, ["auto"; 15]))
    == "Turn 16 of 40  |  you are at m5  |  energy 4/8  |  trust 5/5"
  expect status_in(say(edit session, ["auto", "auto", "jellyfish"]))
    == "Turn 1 of 40  |  you are at c6  |  energy 6/28  |  bites 0/5  |  trust 5/5"
  expect status_in(say(edit session, ["reveal", "hunter"]))
    == "Turn 1 of 40  |  you are at j1  |  energy 6/6  |  bites 0/5  |  trust 5/5"
}

test "a trust of nothing is shown too" {
  var session = playing("squid", 9)
  _ = say(edit session, ["auto"; 40])
  expect session.night().ending() == :dawn
  expect status_in(say(edit session, ["jellyfish", "w"]))
    == "Turn 2 of 40  |  you are at c6  |  energy 6/28  |  bites 0/5  |  trust 0/5"
}

test "the other two are shown the trust from dusk all night, even on resuming" {
  (role, lines, level) = each<(Str, List<Str>, Int)>(
    ("jellyfish", ["f", "w", "w", "w", "w"], 2),
    ("jellyfish", List.filled(15, "auto"), 5),
    ("hunter", List.filled(15, "auto"), 5),
  )

  var session = Session.for_season(27)
  _ = session.respond(role)
  status = status_in(say(edit session, lines))
  expect session.night().now.trust().level == level and status.ends_with("  |  trust was 4/5")
  expect status_in(say(edit session, ["map"])) == status

  expect resumed(session).1.lines().has(status)
  expect status_in(say(edit session, ["reveal", "again"])).ends_with("  |  trust {level}/5")
}

test "from its first flash, the jellyfish is told what trust was, until the next night" {
  var session = playing("jellyfish", 27)
  expect status_in(say(edit session, ["f"]))
    == "Turn 2 of 40  |  you are at r4  |  energy 3/28  |  bites 0/5  |  trust was 4/5"
  expect status_in(say(edit session, ["f", "w", "w", "w", "w", "w"]))
    == "Turn 8 of 40  |  you are at r4  |  energy 0/28  |  bites 0/5  |  trust was 4/5"
  expect status_in(say(edit session, ["reveal", "again"]))
    == "Turn 1 of 40  |  you are at c6  |  energy 6/28  |  bites 0/5  |  trust 0/5"
}

test "so is the hunter, from the screen that shows the flash, after map and on resuming" {
  var session = Session.for_season(1885)
  expect status_in(say(edit session, ["hunter", "auto", "auto", "auto", "auto"]))
    == "Turn 5 of 40  |  you are at l4  |  energy 6/6  |  bites 0/5  |  trust 4/5"

  status = "Turn 6 of 40  |  you are at k4  |  energy 6/6  |  bites 0/5  |  trust was 4/5"
  expect session.respond("auto").contains("\n{status}\nA wheel of blue light bursts out at p5!")
  expect status_in(say(edit session, ["map"])) == status

  expect resumed(session).1.lines().has(status)
}

test "whatever is played, the status line is true of the squid's trust, and fits" (
  seed: u32,
  role: Role,
) {
  set_time_limit(120s)
  var rng = random.new(seed)
  var played = night.at_dusk(edit rng, rng.between(0, 5))
  at_dusk = played.now.trust().level
  var has_flashed = false
  while played.ending() is none {
    status = view.status(played.now.minds.of(role))
    expect status.char_count() <= 80
    if has_flashed and role != :squid {
      expect status.ends_with("  |  trust was {at_dusk}/5")
    } else {
      expect status.ends_with("  |  trust {played.now.trust().level}/5")
    }

    played.play(:jellyfish, helpers.random_act(played.now.truth, :jellyfish, edit rng))
    if played.now.truth.flash is not none { has_flashed = true }
  }
}

test "the help says whose figure is from dusk, in its part on trust" {
  part = guide.help.split_text("\n\n").first_where(text => text.starts_with("The squid's trust\n"))
  expect (part else panic("there's no such part")).contains(
    each(
      "status line",
      "trust 4/5",
      "as it is now",
      "the hunter see it as it was at dusk",
      "first flash",
      "trust was 4/5",
    )
  )
}

test "a hunter can win by following a jellyfish that swims, from nearer if the squid is tired" {
  (seed, lines, last_turn, distance, energy) = each<(Int, List<Str>, Int, Int, Int)>(
    (930, List.filled(5, "auto") + ["i3", "w", "i4", "i5"], 9, 7, 8),
    (4945, List.filled(8, "auto") + ["d3", "w", "d4", "e4"], 12, 3, 0),
  )

  var session = playing("hunter", seed)
  expect say(edit session, lines).ends_with("You win!") and session.night().past.size == last_turn

  // The alarm came with the second bite, and the squid trusted it.
  alarm = session.night().frame(last_turn - 3)
  site = alarm.truth.flash else panic("there was a flash")
  squid = alarm.truth.bodies.squid
  expect squid.place.distance(site) == distance and squid.energy == energy
  expect alarm.truth.bites == 2 and alarm.trust().range() >= distance
}

test "a squid that arrives in the sixth turn after a flash never finds out, and turns back" {
  var session = playing("jellyfish", 58)
  _ = say(edit session, ["f"] + List.filled(8, "w"))
  expect session.respond("reveal")
    .contains("The squid never found out.\nThe squid's trust stayed at 4 out of 5.")
  expect session.respond("log").contains("""
       6  waits at r4     swims to g3     swims to r6     0      4
       7  waits at r4     swims to h3     swims to r5     0      4
       8  waits at r4     waits at h3     swims to r6     0      4
    """)
}

test "an empty line repeats the last order, until it can't be paid for" {
  var session = playing("jellyfish")
  expect session.respond("flash").contains("energy 3/28")
  expect session.respond("").contains("energy 0/28")
  expect session.respond("") == "You don't have the energy for that."
}

test "instinct plays any role to an ending" {
  var session = playing(each("j", "h", "s"), each(0..3))
  var reply = session.respond("auto")
  while session.night().ending() is none { reply = session.respond("") }
  expect ["You win!", "You lose.", "Nobody wins."].count(result => reply.contains(result)) == 1
}

test "the other minds stay hidden until the night is over, and then no more turns are played" {
  var session = playing("jellyfish")
  _ = session.respond("wait")
  expect session.respond(each("log", "1")) == "That isn't an order. Try help."
  expect session.respond("reveal").ends_with("You give up the night.")
  expect session.respond(each("wait", "2", "-1"))
    == "The night is over. Its turns run from 0, for dusk, to 1."
}

test "an empty line steps through the night from dusk, and a number jumps" {
  var session = playing("squid")
  _ = say(edit session, ["wait", "wait", "reveal"])
  for (line, turn) in [("", 0), ("", 1), ("", 2), ("", 0), ("2", 2), ("1", 1), ("", 2)] {
    expect session.respond(line) == "\n{review.maps(session.night(), turn)}"
  }
}

test "the next night is a new sea, in any role, and the squid remembers" {
  var session = playing("jellyfish")
  first_sea = session.night().now.truth.plankton
  _ = say(edit session, ["flash", "wait", "wait", "wait", "wait", "reveal"])
  expect session.night().now.trust().level == 2

  (line, role) = each(("again", Role.jellyfish), ("again h", Role.hunter), ("squid", Role.squid))
  expect session.respond(line).contains("The squid's trust in alarms is 2 out of 5.")
  expect session.prompt() == guide.prompt(role)
  expect session.night().now.trust() == trust.Trust.new(2)
  expect session.night().now.truth.plankton != first_sea
}

table Typed  | line: Str {
  up         | "u"
  down       | "d"
  left       | "l"
  right      | "r"
  short_dash | "ur"
  long_dash  | "dash a1"
  far_corner | "r9"
  graze      | "g"
  flash      | "f"
  wait       | "w"
  auto       | "auto"
  repeat     | ""
  map        | "map"
  help       | "help"
  reveal     | "reveal"
  log        | "log"
  first_turn | "1"
  again      | "again"
  hunter     | "hunter"
  score      | "score"
  rival      | "rival"
}

type Line = known(Typed) | noise(Text)

fn Line.text(self) -> Str {
  match self {
    :known(typed) => typed.line
    :noise(text) => text
  }
}

fn expect_80_columns(take session: Session, role: Role, lines: [Text]) {
  var printed = session.begin(role)
  for line in lines {
    printed += "\n{session.prompt()}\n"
    printed += session.respond(line)
  }

  for shown in printed.lines() { expect shown.char_count() <= 80 }
}

test "whatever is typed, the game goes on and fits in 80 columns" (
  seed: Int,
  role: Role,
  lines: List<Line>,
) {
  expect_80_columns(Session.new(seed), role, lines.map(line => "{line.text()}"))
}

type FewLines = List<Line> where it.size <= 64

test "so does a season" (seed: Int, role: Role, lines: FewLines) {
  set_time_limit(120s)
  expect_80_columns(Session.for_season(seed), role, lines.map(line => "{line.text()}"))
}

test "so does a season's end, and all that's typed after it, with the longest seed" {
  set_time_limit(120s)
  nights = "reveal again ".repeat(5).words().map(word => "{word}")
  afterward = Typed.all.map(typed => "{typed.line}")
  expect_80_columns(Session.for_season(Int.min_value()), each(Role.all), nights + afterward)
}

test "all that's printed in the dark is the same in two seas that feel the same" {
  role = each(Role.all)
  var turns = 0
  for seed in 0..20 {
    var rng = random.new(seed), a = playing(role.name, seed)
    var b = Session {
      ..a,
      game: Game { player: role, night: night.twin_for(a.night(), role, edit rng) },
    }

    for _ in 0..60 {
      typed = rng.choice(Typed.all) else panic("there are lines")
      if typed == :reveal { continue }
      (in_a, in_b) = (a.respond(typed.line), b.respond(typed.line))
      expect a.night().past.size == b.night().past.size
      if a.night().ending() is not none or b.night().ending() is not none { break }
      if not night.feel_alike(a.night(), b.night(), role) { break }
      expect in_a == in_b and a.prompt() == b.prompt()
    }

    turns += a.night().past.size
  }

  expect turns >= 100
}

test "a season that's stopped at any line answers as one that never was" {
  set_time_limit(120s)
  role = each(Role.all)
  seed = Int(role)
  var rng = random.new(seed), steady = Session.for_season(seed)
  var latest = steady.begin(role), stopped = copy steady, stops = 0
  lines = Typed.all.map(typed => typed.line) + ["auto", "auto", "", "", "reveal", "again"]
  var lines_left = 10  // These are typed once the season is over.
  while lines_left > 0 {
    if steady.game?.season is some(current) and current.is_over() { lines_left -= 1 }
    line = rng.choice(lines) else panic("there are lines")
    before = steady.history() else panic("it's a season")
    answer = steady.respond(line)
    expect stopped.respond(line) == answer and stopped.prompt() == steady.prompt()

    history = stopped.history() else panic("it's a season")
    expect history == steady.history()
      and history.moves.first_items(before.moves.size) == before.moves
    if history != before { latest = answer }
    if not rng.chance(0.25) { continue }

    (later, shown) = resumed(stopped)
    number = 1 + history.moves.count(move => move == :next_night)
    expect shown.starts_with("\nNight {number} of 5.\n") and shown.ends_with(latest)
    stopped = later
    stops += 1

    // The replay starts over, so that Enter shows dusk.
    if steady.game?.stage is some(:revealed(_)) { _ = steady.respond("{steady.night().past.size}") }
  }

  expect stops >= 8
}
