import random
import ./helpers { playing, say }
import ./trust

pub fn night_of(played: Session) -> read Night {
  nights = played.series else panic("no night has begun")
  nights.game.night
}

test "a role is chosen by its name or its letter, in any case" {
  expect playing(each("hunter", "h", " HUNTER ")).prompt() == guide.prompt(:hunter)
  expect playing(each("", "whale", "h s")).prompt() == guide.role_prompt
}

test "a line that isn't a move costs no turn" {
  (line, reply) = each(
    ("", "There's no order to repeat yet."),
    ("sing", "That isn't an order. Try help."),
    ("flash", "Only the jellyfish can do that."),
    ("uuuu", "The sea ends there."),
    ("ddd", "You can't go that far in one turn."),
    ("ud", "That leaves you where you are. To stay, wait."),
    ("help", guide.help),
  )

  var session = playing("hunter")
  expect session.respond(line) == reply
  expect night_of(session).now.truth.turn == 0
}

test "an empty line repeats the last order, until it can't be paid for" {
  var session = playing("jellyfish")
  expect session.respond("flash").contains("energy 3/28")
  expect session.respond("").contains("energy 0/28")
  expect session.respond("") == "You don't have the energy for that."
}

test "an empty line repeats the last order that was played, and not one that was refused" {
  var session = playing("jellyfish", 27)
  expect session.respond("u").contains("you are at r3")
  expect session.respond("uu") == "You can't go that far in one turn."
  expect session.respond("")
    .lines()
    .has("Turn 3 of 40  |  you are at r2  |  energy 6/28  |  bites 0/5  |  trust 4/5")
  expect session.respond("r") == "The sea ends there."
  expect session.respond("").contains("you are at r1")
  expect session.respond("q2").contains("you are at q1")
  expect session.respond("").contains("you are at q2")
  expect session.respond("") == "That leaves you where you are. To stay, wait."
}

test "instinct plays any role to an ending" {
  var session = playing(each("j", "h", "s"), each(0..3))
  var reply = session.respond("auto")
  while night_of(session).ending() is none { reply = session.respond("") }
  expect ["You win!", "You lose.", "Nobody wins."].count(result => reply.contains(result)) == 1
}

test "the other minds stay hidden until the night is over, and then no more turns are played" {
  var session = playing("jellyfish")
  _ = session.respond("wait")
  expect session.respond(each("log", "1")) == "That isn't an order. Try help."
  expect session.respond("reveal").ends_with("You give up the night.")
  expect session.respond(each("wait", "2", "-1"))
    == "The night is over. Its turns run from 0, for dusk, to 1."
}

test "an empty line steps through the night from dusk, and a number jumps" {
  var session = playing("squid")
  _ = say(edit session, ["wait", "wait", "reveal"])
  for (line, turn) in [("", 0), ("", 1), ("", 2), ("", 0), ("2", 2), ("1", 1), ("", 2)] {
    expect session.respond(line) == "\n{review.maps(night_of(session), turn)}"
  }
}

test "each night's replay begins at dusk, wherever the last was left" {
  var session = playing("squid")
  _ = say(edit session, ["wait", "wait", "reveal", "1", "again", "wait", "wait", "reveal"])
  expect session.respond("") == "\n{review.maps(night_of(session), 0)}"
}

test "the next night is a new sea, in any role, and the squid remembers" {
  var session = playing("jellyfish")
  first_sea = night_of(session).now.truth.plankton
  _ = say(edit session, ["flash", "wait", "wait", "wait", "wait", "reveal"])
  expect night_of(session).now.trust().level == 2

  (line, role) = each(("again", Role.jellyfish), ("again h", Role.hunter), ("squid", Role.squid))
  expect session.respond(line).contains("The squid's trust in alarms is 2 out of 5.")
  expect session.prompt() == guide.prompt(role)
  expect night_of(session).now.trust() == trust.Trust.new(2)
  expect night_of(session).now.truth.plankton != first_sea
}

table Typed  | line: Str {
  up         | "u"
  down       | "d"
  left       | "l"
  right      | "r"
  short_dash | "ur"
  long_dash  | "dash a1"
  far_corner | "r9"
  graze      | "g"
  flash      | "f"
  wait       | "w"
  auto       | "auto"
  repeat     | ""
  map        | "map"
  help       | "help"
  reveal     | "reveal"
  log        | "log"
  first_turn | "1"
  again      | "again"
  hunter     | "hunter"
  score      | "score"
  rival      | "rival"
}

type Line = known(Typed) | noise(Text)

fn Line.text(self) -> Str {
  match self {
    :known(typed) => typed.line
    :noise(text) => text
  }
}

fn expect_80_columns(take session: Session, role: Role, lines: [Text]) {
  var printed = session.begin(role)
  for line in lines {
    printed += "\n{session.prompt()}\n"
    printed += session.respond(line)
  }

  for shown in printed.lines() { expect shown.char_count() <= 80 }
}

test "whatever is typed, the game goes on and fits in 80 columns" (
  seed: Int,
  role: Role,
  lines: List<Line>,
) {
  expect_80_columns(Session.new(seed), role, lines.map(line => "{line.text()}"))
}

type FewLines = List<Line> where it.size <= 64

test "whatever is typed, a season goes on and fits in 80 columns" (
  seed: Int,
  role: Role,
  lines: FewLines,
) {
  set_time_limit(120s)
  expect_80_columns(Session.for_season(seed), role, lines.map(line => "{line.text()}"))
}

test "a season's end, and all that's typed after it, fits in 80 columns with the longest seed" {
  set_time_limit(120s)
  nights = "reveal again ".repeat(5).words().map(word => "{word}")
  afterward = Typed.all.map(typed => "{typed.line}")
  expect_80_columns(Session.for_season(Int.min_value()), each(Role.all), nights + afterward)
}

test "all that's printed in the dark is the same in two seas that feel the same" {
  role = each(Role.all)
  var turns = 0
  for seed in 0..20 {
    var rng = random.new(seed), a = playing(role.name, seed)
    var b = Session { ..a, series: series.twin_of(a.series else panic("it has begun"), edit rng) }
    for _ in 0..60 {
      typed = rng.choice(Typed.all) else panic("there are lines")
      if typed == :reveal { continue }
      (in_a, in_b) = (a.respond(typed.line), b.respond(typed.line))
      expect night_of(a).past.size == night_of(b).past.size
      if night_of(a).ending() is not none or night_of(b).ending() is not none { break }
      if not night.feel_alike(night_of(a), night_of(b), role) { break }
      expect in_a == in_b and a.prompt() == b.prompt()
    }

    turns += night_of(a).past.size
  }

  expect turns >= 100
}
