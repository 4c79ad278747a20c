// These tests play seasons through a session, a line at a time.
import ./helpers { say }
import ./session { Session }

// Plays `auto` until the night is over, and returns the number of turns and the last answer.
fn play_out(edit played: Session) -> (Int, Text) {
  var turns = 0, answer = ""
  while played.prompt().starts_with("Your move?") {
    answer = played.respond("auto")
    turns += 1
  }

  (turns, answer)
}

test "a season opens without its seed, with no score and nothing of the rival" {
  var played = Session.for_season(27)
  opening = played.begin(:jellyfish)
  expect opening.starts_with("\nNight 1 of 5.\n") and not opening.contains("27")
  expect opening.ends_with(
    "Turn 1 of 40  |  you are at r4  |  energy 6/28  |  bites 0/5  |  trust 4/5"
  )
  expect played.respond("score") == "Total: you 0, rival 0"
  expect played.respond("rival") == "The rival's night stays dark until yours is over."
  expect played.respond("map").contains("Turn 1 of 40")
}

test "a season by instinct is the rival's, in every role" {
  (role, points, total) = each(
    (Role.jellyfish, [2, 2, 3, 0, 1], 8),
    (Role.hunter, [0, 0, 1, 3, 1], 5),
    (Role.squid, [3, 3, 1, 1, 1], 9),
  )
  nights = [
    ("r4", 0, 4, 17, "hunter eaten"),
    ("c6", 2, 5, 16, "hunter eaten"),
    ("r6", 2, 5, 23, "jellyfish full"),
    ("b4", 1, 5, 10, "jellyfish eaten"),
    ("c6", 0, 5, 40, "dawn"),
  ]

  var played = Session.for_season(27), lines = ""
  for index, (start, wounds, level, length, label) in nights {
    opening = played.respond(if index == 0 { role.name } else { "again" })
    expect opening.starts_with("\nNight {index + 1} of 5.\n")
    if role == :jellyfish { expect opening.contains("you are at {start}") }
    if role == :squid {
      expect not opening.contains("bites")
    } else {
      expect opening.ends_with("bites {wounds}/5  |  trust {level}/5")
    }

    expect played.respond("rival") == "The rival's night stays dark until yours is over."
    (turns, ending) = play_out(edit played)
    expect turns == length and played.respond("rival") == played.respond("log")

    result = "{points[index]} ({label})"
    lines += "Night {index + 1}: you {result}, rival {result}\n"
    told = played.respond("score")
    expect told.starts_with("{lines}Total: ")
    seed = if index == 4 { "\n\nThis was sea 27.\nTo dive here again, use --seed 27." } else { "" }
    expect ending.ends_with("\n\n{told}{seed}")
  }

  expect played.respond(each("again", role.name)) == "The season is over. There are no more nights."
  expect played.respond("score") == "{lines}Total: you {total}, rival {total}\nThe season is drawn."
}

test "outside a season there are no wounds, no score and no rival" {
  var played = Session.new(27)
  var last: (Int, Text) = (0, "")
  for (line, level) in [("jellyfish", 4), ("again", 5), ("again", 5), ("again", 5)] {
    opening = played.respond(line)
    expect opening.starts_with("\nYou are the jellyfish.")
    expect opening.ends_with("bites 0/5  |  trust {level}/5")
    expect ["score", "rival"].all(word => played.respond(word) == "That isn't an order. Try help.")
    last = play_out(edit played)
    expect ["score", "rival"].all(word => played.respond(word).starts_with("The night is over."))
  }

  expect last.0 == 12 and last.1.ends_with("and the jellyfish is safe.\nYou win!")
}

test "wounds and trust carry through nights that are given up, and the rival plays on" {
  var played = Session.for_season(27)
  _ = played.begin(:jellyfish)
  _ = play_out(edit played)
  for wounds in [2, 1, 0, 0] {
    opening = played.respond("again")
    expect opening.ends_with("bites {wounds}/5  |  trust 5/5")
    expect opening.contains("is 5 out of 5.")
    _ = played.respond("reveal")
  }

  expect played.respond("score") == """
    Night 1: you 2 (hunter eaten), rival 2 (hunter eaten)
    Night 2: you 0 (given up), rival 2 (hunter eaten)
    Night 3: you 0 (given up), rival 3 (jellyfish full)
    Night 4: you 0 (given up), rival 0 (jellyfish eaten)
    Night 5: you 0 (given up), rival 1 (dawn)
    Total: you 2, rival 8
    The rival wins the season.
    """
}

test "an old wound doesn't stop the jellyfish from grazing" {
  var played = Session.for_season(24)
  _ = played.begin(:jellyfish)
  _ = say(edit played, ["auto"; 18])
  expect played.respond("again")
    .ends_with("\nTurn 1 of 40  |  you are at n5  |  energy 6/28  |  bites 1/5  |  trust 5/5")
  expect played.respond("g")
    .lines()
    .has("Turn 2 of 40  |  you are at n5  |  energy 8/28  |  bites 1/5  |  trust 5/5")
}

test "alarms that are still open when a night is given up leave the next night's trust alone" {
  var played = Session.for_season(27)
  expect say(edit played, ["jellyfish", "f", "f", "w", "w", "reveal"]).contains("""
    Turn 1: a flash at r4 showed no hunter. The night ended first.
    Turn 2: a flash at r4 showed no hunter. The night ended first.
    The squid's trust stayed at 4 out of 5.
    """)
  for line in ["map", "reveal", "again whale"] {
    expect played.respond(line) == "The night is over. Its turns run from 0, for dusk, to 4."
  }

  opening = played.respond("again")
  expect opening.starts_with("\nNight 2 of 5.\n")
  expect opening.ends_with(
    "\nTurn 1 of 40  |  you are at c6  |  energy 6/28  |  bites 0/5  |  trust 4/5"
  )
}

test "a season keeps its role, and its prompts offer only what's allowed" {
  var played = Session.for_season(27)
  _ = say(edit played, ["j", "reveal"])
  expect played.respond(each("hunter", "squid", "again s", "again squid"))
    == "You're the jellyfish for the whole season."
  expect played.prompt().contains("again")
  expect not Role.all.any(role => played.prompt().contains(role.name))

  for line in ["again", "again jellyfish", "jellyfish", "again j"] {
    _ = say(edit played, [line, "reveal"])
  }

  expect played.respond("score").contains("Night 5:")
  expect not played.prompt().contains("again")
  expect not Role.all.any(role => played.prompt().contains(role.name))
}

test "once a season has begun, a lone letter is an unknown word, unless it's an order or quit" {
  (role, stage) = (each(Role.all), each(0, 1, 9))  // In the dark, between nights, and at the end.
  var played = Session.for_season(27)
  _ = played.respond(role.letter)
  for step in 0..stage {
    _ = played.respond(if step % 2 == 0 { "reveal" } else { "again" })
  }

  before = played.history() else panic("a letter begins a season")
  unknown = played.respond("whale")
  for letter in "abcdefghijklmnopqrstuvwxyz".chars {
    if letter == 'q' or (stage == 0 and letter is 'u' | 'd' | 'l' | 'r' | 'w' | 'g' | 'f') {
      continue
    }

    for line in ["{letter}", " {letter} ".upper_ascii()] {
      expect played.respond(line) == unknown and played.history() == before
    }
  }
}

test "until it's wounded, a season has the seas and dice of the same seed outside one" {
  (seed, role) = (each(0..3), each(Role.all))
  var played = Session.for_season(seed), plain = Session.new(seed)
  for number in 1..=5 {
    line = if number == 1 { role.name } else { "again" }
    expect played.respond(line) == "\nNight {number} of 5.\n{plain.respond(line)}"
    for _ in 0..2 { expect played.respond("auto") == plain.respond("auto") }
    expect played.respond("reveal").starts_with(plain.respond("reveal"))
  }
}
