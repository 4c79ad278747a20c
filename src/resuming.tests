import random
import ./helpers { resumed, say }

test "a resumed season shows the latest screen, and Enter repeats the last order" {
  var played = Session.for_season(16)
  latest = say(edit played, ["jellyfish", "g", "g", "u"])
  (later, shown) = resumed(played)
  expect shown == "\nNight 1 of 5.\n{latest}"
  expect shown.ends_with(
    "Turn 4 of 40  |  you are at h5  |  energy 10/28  |  bites 0/5  |  trust 4/5\n"
      + "The water is still."
  )

  played = later
  next = played.respond("")
  expect next.contains("you are at h4") and next.contains("A ripple passes through you.")
}

test "a season that's resumed at dusk shows the opening, and has no order to repeat" {
  var played = Session.for_season(27)
  opening = say(edit played, each<List<Str>>(["h"], ["h", "wait", "reveal", "again"]))
  expect resumed(played).1 == opening
  played = resumed(played).0
  expect played.respond("") == "There's no order to repeat yet."
}

test "a history that couldn't have been played doesn't resume" {
  five_nights: List<Move> =
    List.filled_by(9, index => if index % 2 == 0 { Move.give_up } else { :next_night })
  expect resume(History { seed: 27, role: :hunter, moves: five_nights }) is not none

  moves = each<List<Move>>(
    [:next_night],
    [:give_up, :give_up],
    [:give_up, :turn(:auto)],
    [:turn(:order(:act(:flash)))],
    [:turn(:order(:steps(Size.largest(), -Size.largest())))],
    List.filled(18, :turn(:auto)),
    five_nights + [:next_night],
  )
  expect resume(History { seed: 27, role: :hunter, moves }) is none
}

test "any history is either refused or resumed as it is" (history: History) {
  if resume(history) is some((played, _)) { expect played.history() == history }
}

test "a season that's stopped at any line answers as one that never was" {
  set_time_limit(120s)
  role = each(Role.all)
  seed = Int(role)
  var rng = random.new(seed), steady = Session.for_season(seed)
  var latest = steady.begin(role), stopped = copy steady, stops = 0
  lines = Typed.all.map(typed => typed.line) + ["auto", "auto", "", "", "reveal", "again"]
  var lines_left = 10  // These are typed once the season is over.
  while lines_left > 0 {
    if steady.series?.season is some(current) and current.is_over() { lines_left -= 1 }
    line = rng.choice(lines) else panic("there are lines")
    before = steady.history() else panic("it's a season")
    answer = steady.respond(line)
    expect stopped.respond(line) == answer and stopped.prompt() == steady.prompt()

    history = stopped.history() else panic("it's a season")
    expect history == steady.history()
      and history.moves.first_items(before.moves.size) == before.moves
    if history != before { latest = answer }
    if not rng.chance(0.25) { continue }

    (later, shown) = resumed(stopped)
    number = 1 + history.moves.count(move => move == :next_night)
    expect shown.starts_with("\nNight {number} of 5.\n") and shown.ends_with(latest)
    stopped = later
    stops += 1

    // The replay starts over, so that Enter shows dusk.
    if steady.series?.game.stage is some(:revealed) {
      _ = steady.respond("{night_of(steady).past.size}")
    }
  }

  expect stops >= 8
}
