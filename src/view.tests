import random
import ./creatures { Action, Trio }
import ./helpers { acts, at, mind_after, staged, to }
import ./night
import ./sea { Cell }
import ./world { World }

fn last_news(role: Role, start: World, turns: [Trio<Action>]) -> Text {
  news(mind_after(role, start, turns[..turns.size - 1]), mind_after(role, start, turns))
}

test "the maps show the light, the plankton and the odds, and not the hidden hunter" {
  var start = staged("e5", "n1", "o9")
  start.plankton[at("c5").index()] = 2
  expect maps(mind_after(:squid, start, [acts(:flash)])) == """
      Where the jellyfish may be             Where the hunter may be
      a b c d e f g h i j k l m n o p q r    a b c d e f g h i j k l m n o p q r
      ~~ twilight ~~~~~~~~~~~~~~~~~~~~~~~~   ~~ twilight ~~~~~~~~~~~~~~~~~~~~~~~~
    1 · · · · · · · · · · · · · · · · · ·    · ░░░░▒▒▒▒▒▒░░░░░░░░░░░░· · · · · ·
    2 · · · · + · · · · · · · · · · · · ·    · ░░▓▓▒▒+ ▒▒▒▒░░░░░░░░░░· · · ░░░░·
    3 · · · + + + · · · · · · · · · · · ·    · ▒▒▒▒+ + + ▒▒▒▒░░░░░░· · · · · ░░·
      ~~ midnight ~~~~~~~~~~~~~~~~~~~~~~~~   ~~ midnight ~~~~~~~~~~~~~~~~~~~~~~~~
    4 · · + + + + + · · · · · · · · · · ·    ░░░░+ + + + + ░░░░· · · · · · · · ·
    5 · + * + J█+ + + · · · · · · · · · ·    · + * + J + + + · · · · · · · · · ·
    6 · · + + + + + · · · · · · · · · · ·    · · + + + + + · · · · · · · · · · ·
      ~~ abyss ~~~~~~~~~~~~~~~~~~~~~~~~~~~   ~~ abyss ~~~~~~~~~~~~~~~~~~~~~~~~~~~
    7 · · · + + + · · · · · · · · · · · ·    · · · + + + · · · · · · · · · · · ·
    8 · · · · + · · · · · · · · · · · · ·    · · · · + · · · · · · · · · · · · ·
    9 · · · · · · · · · · · · · · S · · ·    · · · · · · · · · · · · · · S · · ·
    """
}

test "a quiet turn" {
  expect last_news(each(Role.all), staged("e5", "n1", "o9"), [acts()]) == "The water is still."
}

test "the jellyfish is told of ripples, bites and plankton" {
  var start = staged("e4", "m3", "o9")
  start.plankton[at("e4").index()] = 1
  approach = ["k3", "i3", "h3", "g3", "e3"].map(name => acts(hunter: to(name)))
  expect last_news(:jellyfish, start, approach[..2]) == """
    A ripple passes through you. Something is moving out there.
    There's plankton here: 1 mouthful, worth 2 each.
    """
  expect last_news(:jellyfish, start, approach)
    .starts_with("The hunter is upon you, at e3!\nTeeth tear into you!")
  expect last_news(:hunter, start, approach) == "The jellyfish is upon you, at e4!\nYou bite!"
}

test "the squid is told of a flash, and later that it was false" {
  start = staged("j5", "a1", "o9")
  turns = [
    acts(:flash),
    acts(squid: to("m8")),
    acts(squid: to("k7")),
    acts(squid: to("j6")),
    acts(),
  ]
  expect last_news(:squid, start, turns[..1]) == """
    A wheel of blue light bursts out at j5!
    There's no hunter in the light.
    The light shows the jellyfish at j5.
    """
  expect last_news(:squid, start, turns[..4])
    .ends_with("The alarm at j5 was false. There's nothing here for you.")
  expect last_news(:squid, start, turns) == "The jellyfish is upon you, at j5!"
}

test "the squid isn't told that a hunter has gone, when it's only keeping still" {
  // The squid ends up at k5, beside the jellyfish, while the hunter bites from the other side.
  turns = [acts(squid: to("p7")), acts(squid: to("n6"))]
    + ["c4", "e4", "g4", "h4", "h5", "i5"].map(name => acts(hunter: to(name)))
    + [acts(:flash), acts(squid: to("l5")), acts(squid: to("k5"))]
  expect last_news(:squid, staged("j5", "b3", "r8"), turns) == """
    The jellyfish is upon you, at j5!
    The alarm at j5 was honest, but you sense no hunter there now.
    """
}

test "only the squid is shown its trust" {
  start = staged("e5", "n1", "o9")
  expect status(mind_after(:squid, start, []))
    == "Turn 1 of 40  |  you are at o9  |  energy 8/8  |  trust 3/5"
  expect status(mind_after(:jellyfish, start, []))
    == "Turn 1 of 40  |  you are at e5  |  energy 6/28  |  bites 0/5"
}

test "the player is shown whoever is lit or touched where it really is, and nobody else" {
  role = each(Role.all)
  var others_shown = 0
  for seed in 0..12 {
    var rng = random.new(seed)
    var played = night.at_dusk(edit rng, 4)
    while played.ending() is none {
      before = copy played.now.minds.of(role)
      played.play(role, played.choose(role))
      (truth, known) = (played.now.truth, played.now.minds.of(role))
      shown: Trio<Cell?> = trio(other => {
        place = truth.place(other)
        is_lit = truth.flash is some(site) and site.distance(place) <= 3
        if is_lit or place.distance(truth.place(role)) <= 1 { some(place) } else { none }
      })

      drawing = picture.expected_lines(known, subject => "Where the {subject.name} may be", shown)
      expect turn(before, known)
        == "\n{drawing.join("\n")}\n\n{status(known)}\n{news(before, known)}"

      for other in role.others() {
        name = truth.place(other).name()
        is_named = news(before, known)
          .lines()
          .any(
            line => line == "The light shows the {other.name} at {name}."
              or line == "The {other.name} is upon you, at {name}!"
          )
        expect is_named == (shown.of(other) is not none)
        if is_named { others_shown += 1 }
      }
    }
  }

  expect others_shown >= 20
}
