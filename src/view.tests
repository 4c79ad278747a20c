import random
import ./creatures { Action, Trio }
import ./helpers { acts, at, playing, resumed, say, staged, staged_mind, to }
import ./sea { Cell }
import ./senses
import ./session { Session, night_of }
import ./world { World }

fn last_news(role: Role, start: World, turns: [Trio<Action>]) -> Text {
  news(staged_mind(role, start, turns[..turns.size - 1]), staged_mind(role, start, turns))
}

test "the maps show the light, the plankton and the odds, and not the hidden hunter" {
  var start = staged("e5", "n1", "o9")
  start.plankton[at("c5").index()] = 2
  expect maps(staged_mind(:squid, start, [acts(:flash)])) == """
      Where the jellyfish may be             Where the hunter may be
      a b c d e f g h i j k l m n o p q r    a b c d e f g h i j k l m n o p q r
      ~~ twilight ~~~~~~~~~~~~~~~~~~~~~~~~   ~~ twilight ~~~~~~~~~~~~~~~~~~~~~~~~
    1 · · · · · · · · · · · · · · · · · ·    ..░░░░▒▒▒▒▒▒░░░░░░░░░░░░............
    2 · · · · + · · · · · · · · · · · · ·    ..░░▓▓▒▒+ ▒▒▒▒░░░░░░░░░░......░░░░..
    3 · · · + + + · · · · · · · · · · · ·    ..▒▒▒▒+ + + ▒▒▒▒░░░░░░......· ..░░..
      ~~ midnight ~~~~~~~~~~~~~~~~~~~~~~~~   ~~ midnight ~~~~~~~~~~~~~~~~~~~~~~~~
    4 · · + + + + + · · · · · · · · · · ·    ░░░░+ + + + + ░░░░........· · · ....
    5 · + * + J█+ + + · · · · · · · · · ·    ..+ * + J + + + ........· · · · · ..
    6 · · + + + + + · · · · · · · · · · ·    · · + + + + + · · · · · · · · · · ·
      ~~ abyss ~~~~~~~~~~~~~~~~~~~~~~~~~~~   ~~ abyss ~~~~~~~~~~~~~~~~~~~~~~~~~~~
    7 · · · + + + · · · · · · · · · · · ·    · · · + + + · · · · · · · · · · · ·
    8 · · · · + · · · · · · · · · · · · ·    · · · · + · · · · · · · · · · · · ·
    9 · · · · · · · · · · · · · · S · · ·    · · · · · · · · · · · · · · S · · ·
    """
}

test "a quiet turn" {
  expect last_news(each(Role.all), staged("e5", "n1", "o9"), [acts()]) == "The water is still."
}

test "the jellyfish is told of ripples, bites and plankton" {
  var start = staged("e4", "m3", "o9")
  start.plankton[at("e4").index()] = 1
  approach = ["k3", "i3", "h3", "g3", "e3"].map(name => acts(hunter: to(name)))
  expect last_news(:jellyfish, start, approach[..2]) == """
    A ripple passes through you. Something is moving out there.
    There's plankton here: 1 mouthful, worth 2 each.
    """
  expect last_news(:jellyfish, start, approach)
    .starts_with("The hunter is upon you, at e3!\nTeeth tear into you!")
  expect last_news(:hunter, start, approach) == "The jellyfish is upon you, at e4!\nYou bite!"
}

test "the squid is told of a flash, and later that it was false" {
  start = staged("j5", "a1", "o9")
  turns = [
    acts(:flash),
    acts(squid: to("m8")),
    acts(squid: to("k7")),
    acts(squid: to("j6")),
    acts(),
  ]
  expect last_news(:squid, start, turns[..1]) == """
    A wheel of blue light bursts out at j5!
    There's no hunter in the light.
    The light shows the jellyfish at j5.
    """
  expect last_news(:squid, start, turns[..4])
    .ends_with("The alarm at j5 was false: it showed no hunter, and you sense none there.")
  expect last_news(:squid, start, turns) == "The jellyfish is upon you, at j5!"
}

test "the squid isn't told that a hunter has gone, when it's only keeping still" {
  // The squid ends up at k5, beside the jellyfish, while the hunter bites from the other side.
  turns = [acts(squid: to("p7")), acts(squid: to("n6"))]
    + ["c4", "e4", "g4", "h4", "h5", "i5"].map(name => acts(hunter: to(name)))
    + [acts(:flash), acts(squid: to("l5")), acts(squid: to("k5"))]
  expect last_news(:squid, staged("j5", "b3", "r8"), turns) == """
    The jellyfish is upon you, at j5!
    The alarm at j5 was honest, but you sense no hunter there now.
    """
}

test "everyone's status line ends with the squid's trust" {
  start = staged("e5", "n1", "o9")
  expect status(staged_mind(:squid, start, []))
    == "Turn 1 of 40  |  you are at o9  |  energy 8/8  |  trust 3/5"
  expect status(staged_mind(:jellyfish, start, []))
    == "Turn 1 of 40  |  you are at e5  |  energy 6/28  |  bites 0/5  |  trust 3/5"
  expect status(staged_mind(:hunter, start, []))
    == "Turn 1 of 40  |  you are at n1  |  energy 6/6  |  bites 0/5  |  trust 3/5"
}

test "the longest status line fits in 80 columns" {
  var late = World { ..staged("e5", "n1", "o9"), turn: 38 }
  late.bodies.jellyfish.energy = 27
  longest = status(staged_mind(:jellyfish, late, [acts(:flash)]))
  expect longest
    == "Turn 40 of 40  |  you are at e5  |  energy 24/28  |  bites 0/5  |  trust was 3/5"
  expect longest.size <= 80
}

test "the screen doesn't give away that the squid has come to an alarm unfelt" {
  // The jellyfish flashes and swims off. In one sea the squid then creeps up to the spot.
  start = staged("j4", "a1", "o9")
  earlier = ["m8", "m6", "l4"].map(name => acts(squid: to(name)))
    + [acts(:flash)]
    + ["i4", "h4", "g4", "f4"].map(name => acts(to(name)))
  judged = earlier + [acts(to("e4"), squid: to("k4"))]
  ignored = earlier + [acts(to("e4"))]
  expect status(staged_mind(:squid, start, judged)).ends_with("trust 1/5")
  expect status(staged_mind(:squid, start, ignored)).ends_with("trust 3/5")

  role = each(Role.jellyfish, Role.hunter)
  (a, b) = (staged_mind(role, start, judged), staged_mind(role, start, ignored))
  expect a.latest == b.latest
  expect screen(a) == screen(b) and status(a).ends_with("trust was 3/5")
}

fn status_in(answer: Str) -> Text {
  answer.lines().first_where(line => line.contains("you are at")) else panic("no status line")
}

test "the squid's trust is on the status line at dusk, after map and after a turn" {
  var session = Session.new(27)
  status = "Turn 1 of 40  |  you are at r4  |  energy 6/28  |  bites 0/5  |  trust 4/5"
  expect session.respond("jellyfish").ends_with("\n{status}")
  expect status_in(say(edit session, ["map"])) == status

  session = playing("hunter", 27)
  expect status_in(say(edit session, ["dd"]))
    == "Turn 2 of 40  |  you are at f5  |  energy 4/6  |  bites 0/5  |  trust 4/5"
}

test "the squid sees its trust rise, and the next nights show that to the other two" {
  var session = playing("squid", 27)
  expect status_in(say(edit session, ["auto"; 15]))
    == "Turn 16 of 40  |  you are at m5  |  energy 4/8  |  trust 5/5"
  expect status_in(say(edit session, ["auto", "auto", "jellyfish"]))
    == "Turn 1 of 40  |  you are at c6  |  energy 6/28  |  bites 0/5  |  trust 5/5"
  expect status_in(say(edit session, ["reveal", "hunter"]))
    == "Turn 1 of 40  |  you are at j1  |  energy 6/6  |  bites 0/5  |  trust 5/5"
}

test "a trust of nothing is shown too" {
  var session = playing("squid", 9)
  _ = say(edit session, ["auto"; 40])
  expect night_of(session).ending() == :dawn
  expect status_in(say(edit session, ["jellyfish", "w"]))
    == "Turn 2 of 40  |  you are at c6  |  energy 6/28  |  bites 0/5  |  trust 0/5"
}

test "the other two are shown the trust from dusk all night, even on resuming" {
  (role, lines, level) = each<(Str, List<Str>, Int)>(
    ("jellyfish", ["f", "w", "w", "w", "w"], 2),
    ("jellyfish", List.filled(15, "auto"), 5),
    ("hunter", List.filled(15, "auto"), 5),
  )

  var session = Session.for_season(27)
  _ = session.respond(role)
  status = status_in(say(edit session, lines))
  expect night_of(session).now.trust().level == level and status.ends_with("  |  trust was 4/5")
  expect status_in(say(edit session, ["map"])) == status

  expect resumed(session).1.lines().has(status)
  expect status_in(say(edit session, ["reveal", "again"])).ends_with("  |  trust {level}/5")
}

test "from its first flash, the jellyfish is told what trust was, until the next night" {
  var session = playing("jellyfish", 27)
  expect status_in(say(edit session, ["f"]))
    == "Turn 2 of 40  |  you are at r4  |  energy 3/28  |  bites 0/5  |  trust was 4/5"
  expect status_in(say(edit session, ["f", "w", "w", "w", "w", "w"]))
    == "Turn 8 of 40  |  you are at r4  |  energy 0/28  |  bites 0/5  |  trust was 4/5"
  expect status_in(say(edit session, ["reveal", "again"]))
    == "Turn 1 of 40  |  you are at c6  |  energy 6/28  |  bites 0/5  |  trust 0/5"
}

test "the hunter is told what trust was on the screen of a flash, after map and on resuming" {
  var session = Session.for_season(1885)
  expect status_in(say(edit session, ["hunter", "auto", "auto", "auto", "auto"]))
    == "Turn 5 of 40  |  you are at l4  |  energy 6/6  |  bites 0/5  |  trust 4/5"

  status = "Turn 6 of 40  |  you are at k4  |  energy 6/6  |  bites 0/5  |  trust was 4/5"
  expect session.respond("auto").contains("\n{status}\nA wheel of blue light bursts out at p5!")
  expect status_in(say(edit session, ["map"])) == status

  expect resumed(session).1.lines().has(status)
}

test "whatever is played, the status line is true of the squid's trust, and fits" (
  seed: u32,
  role: Role,
) {
  set_time_limit(120s)
  var rng = random.new(seed)
  var played = night.at_dusk(edit rng, rng.between(0, 5))
  at_dusk = played.now.trust().level
  var has_flashed = false
  while played.ending() is none {
    line = status(played.now.minds.of(role))
    expect line.char_count() <= 80
    if has_flashed and role != :squid {
      expect line.ends_with("  |  trust was {at_dusk}/5")
    } else {
      expect line.ends_with("  |  trust {played.now.trust().level}/5")
    }

    played.play(:jellyfish, helpers.random_act(played.now.truth, :jellyfish, edit rng))
    if played.now.truth.flash is not none { has_flashed = true }
  }
}

test "the player is shown whoever is lit or touched where it really is, and nobody else" {
  role = each(Role.all)
  var others_shown = 0
  for seed in 0..12 {
    var rng = random.new(seed)
    var played = night.at_dusk(edit rng, 4)
    while played.ending() is none {
      before = copy played.now.minds.of(role)
      played.play(role, played.choose(role))
      (truth, known) = (played.now.truth, played.now.minds.of(role))
      shown: Trio<Cell?> = trio(other => {
        place = truth.place(other)
        is_lit = truth.flash is some(site) and site.distance(place) <= 3
        if is_lit or place.distance(truth.place(role)) <= 1 { some(place) } else { none }
      })

      drawing = picture.expected_lines(known, subject => "Where the {subject.name} may be", shown)
      expect turn(before, known)
        == "\n{drawing.join("\n")}\n\n{status(known)}\n{news(before, known)}"

      for other in role.others() {
        name = truth.place(other).name()
        is_named = news(before, known)
          .lines()
          .any(
            line => line == "The light shows the {other.name} at {name}."
              or line == "The {other.name} is upon you, at {name}!"
          )
        expect is_named == (shown.of(other) is not none)
        if is_named { others_shown += 1 }
      }
    }
  }

  expect others_shown >= 20
}

test "the player is shown just the plankton that's there, at dusk and by touch or light" {
  role = each(Role.all)
  var occupied_blooms = 0
  for seed in 0..12 {
    var rng = random.new(seed)
    var played = night.at_dusk(edit rng, 4)
    while played.ending() is none {
      truth = played.now.truth
      drawn = picture.read_maps(screen(played.now.minds.of(role)))
      for cell in sea.cells {
        is_lit = truth.flash is some(site) and site.distance(cell) <= 3
        is_sensed = truth.turn == 0 or is_lit or cell.distance(truth.place(role)) <= 1
        creatures_here = Role.all.count(other => truth.place(other) == cell)
        if not is_sensed or creatures_here > 1 { continue }  // Two letters fill a cell.

        is_bloom = truth.plankton[cell.index()] > 0
        expect drawn.any(rows => picture.marks_at(rows, cell) is ('*', _) | (_, '*')) == is_bloom
        if is_bloom and creatures_here == 1 { occupied_blooms += 1 }
      }

      played.play(role, played.choose(role))
    }
  }

  expect occupied_blooms >= 5
}

// All that could truly be said now of a flash in an earlier sea, or in this one.
fn truths_about_alarm(then: World, now: World) -> List<(Bool, Text)> {
  site = then.flash else return []
  was_lit = site.distance(then.place(:hunter)) <= 3
  contact = senses.perceive(now, :squid).contacts.hunter
  is_sensed_there = contact is :toward(_) or (contact is :at(cell) and site.distance(cell) <= 3)
  alarm = "The alarm at {site.name()}"
  [
    (contact != :nothing, "{alarm} was true: you sense the hunter."),
    (was_lit and not is_sensed_there, "{alarm} was honest, but you sense no hunter there now."),
    (
      not was_lit and not is_sensed_there,
      "{alarm} was false: it showed no hunter, and you sense none there.",
    ),
    (now.turn - then.turn > 5, "{alarm} has gone cold. You'll never know."),
  ]
}

fn truths_about_creature(now: World, role: Role, other: Role) -> List<(Bool, Text)> {
  (here, there) = (now.place(role), now.place(other))
  is_moving = now.wakes.of(other) != :still
  is_lit = now.flash is some(site) and site.distance(there) <= 3
  [
    (is_moving, "You feel the {other.name} moving, {here.bearing(there).phrase}."),
    (is_moving, "A ripple passes through you. Something is moving out there."),
    (here.distance(there) <= 1, "The {other.name} is upon you, at {there.name()}!"),
    (is_lit, "The light shows the {other.name} at {there.name()}."),
  ]
}

// Each sentence of the news, and whether a player who took it at its word would be right.
fn truths(seas: [World], role: Role) -> List<(Bool, Text)> {
  now = seas[seas.size - 1]
  (here, jellyfish) = (now.place(role), now.place(:jellyfish))
  has_flashed = now.flash is not none
  seen = senses.perceive(now, role)
  is_quiet = not has_flashed
    and not seen.felt_ripple
    and role.others().all(other => seen.contacts.of(other) == :nothing)
  mouthfuls = Int(now.plankton[here.index()]).with_noun("mouthful", "mouthfuls")
  own: List<(Bool, Text)> = [
    (has_flashed and role == :jellyfish, "You blaze with blue light!"),
    (has_flashed, "A wheel of blue light bursts out at {jellyfish.name()}!"),
    (jellyfish.distance(now.place(:hunter)) > 3, "There's no hunter in the light."),
    (now.was_bitten and role == :jellyfish, "Teeth tear into you!"),
    (now.was_bitten and role == :hunter, "You bite!"),
    (is_quiet, "The water is still."),
    (true, "There's plankton here: {mouthfuls}, worth {3 - here.row / 3} each."),
  ]

  own
    + role.others().flat_map(other => truths_about_creature(now, role, other))
    + seas.flat_map(then => truths_about_alarm(then, now))
}

// A sea in which all three are within a few cells, so that a lot happens in a few turns.
fn crowded_sea(edit rng: random.Rng) -> World {
  var now = world.at_dusk(edit rng)
  for role in Role.all {
    now.bodies.of(role).place = rng.choice(at("j5").within(3)) else panic("there are cells")
  }

  now
}

test "every sentence of the news is true of the real sea" {
  role = each(Role.all)
  var verdicts = Set<trust.Verdict>()
  for seed in 0..150 {
    var rng = random.new(seed)
    var now = crowded_sea(edit rng)
    var known = staged_mind(role, now, []), seas: List<World> = [now]
    while now.ending() is none and now.turn < 12 {
      now = now.after(trio(other => if rng.chance(0.5) {
        :rest
      } else {
        helpers.random_act(now, other, edit rng)
      }))

      seas.push(now)
      after = known.having_learned(senses.perceive(now, role))
      true_lines = truths(seas, role).filter(((is_true, _)) => is_true).map(((_, line)) => line)
      for line in news(known, after).lines() { expect true_lines.has(line) }
      known = after
    }

    if known.trust is some(held) {
      verdicts.extend(held.alarms.filter_map(alarm => alarm.verdict))
    }
  }

  expect role != :squid or verdicts.size == trust.Verdict.all.size
}
