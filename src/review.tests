import random
import ./creatures { Trio }
import ./helpers

// A night in which the jellyfish flashes at dusk, and then waits for some turns.
fn cried_wolf(waits: Int) -> Night {
  var rng = random.new(1)
  var played = night.at_dusk(edit rng, 5)
  played.play(:jellyfish, :flash)
  for _ in 0..waits { played.play(:jellyfish, :rest) }
  played
}

test "the outcome is told from the player's side" {
  expect outcome(:hunter_eaten, each(:squid, :jellyfish)).ends_with("You win!")
  expect outcome(:hunter_eaten, :hunter).ends_with("You lose.")
  expect outcome(:jellyfish_eaten, :hunter).ends_with("You win!")
  expect outcome(:jellyfish_eaten, each(:squid, :jellyfish)).ends_with("You lose.")
  expect outcome(:jellyfish_full, :jellyfish).ends_with("You win!")
  expect outcome(:jellyfish_full, each(:squid, :hunter)).ends_with("You lose.")
  expect outcome(:dawn, each(Role.all)).ends_with("Nobody wins.")
}

test "the maps are the ones that each mind held then, under the true positions" {
  played = cried_wolf(3)
  turn = each(0..=4)
  frame = played.frame(turn)
  drawn = picture.read_maps(maps(played, turn))
  for index, chart in Role.all.flat_map(role => frame.minds.of(role).charts) {
    for cell in sea.cells {
      (mark, shade) = picture.marks_at(drawn[index], cell)
      expect (shade is '░' | '▒' | '▓' | '█') == (chart.chance(cell) >= 0.008)
      expect (shade == '.') == (0.0 < chart.chance(cell) < 0.008)
      expect (mark is 'J' | 'H' | 'S') == Role.all.any(other => frame.truth.place(other) == cell)
    }
  }
}

fn expected_deed(before: Frame, frame: Frame, role: Role) -> Text {
  place = frame.truth.place(role)
  verb = match frame.actions.of(role) {
    :rest => "waits at"
    :graze => "grazes at"
    :flash => "FLASHES at"
    :move(_) => if before.truth.place(role).distance(place) > 1 { "dashes to" } else { "swims to" }
  }

  "{verb} {place.name()}"
}

fn expected_section(before: Frame, frame: Frame, role: Role) -> List<Text> {
  bodies = frame.truth.bodies
  known = frame.minds.of(role)
  heading =
    "The {role.name} {expected_deed(before, frame, role)}, with {bodies.of(role).energy} energy."
  drawing = picture.expected_lines(
    known,
    subject => {
      hundredths = (100.0 * known.chart(subject).chance(bodies.of(subject).place)).round()
      "Its map of the {subject.name} ({if hundredths == 0.0 { "<1" } else { "{hundredths}" }}%)"
    },
    Trio {
      jellyfish: bodies.jellyfish.place,
      hunter: bodies.hunter.place,
      squid: bodies.squid.place,
    },
  )

  [heading] + drawing + [""]
}

// A whole night, and a copy of each frame that was made as soon as it had been played.
fn watched(seed: Int) -> (Night, List<Frame>) {
  var rng = random.new(seed)
  var played = night.at_dusk(edit rng, 4)
  var frames: List<Frame> = [played.now]
  while played.ending() is none {
    played.play(:jellyfish, played.choose(:jellyfish))
    frames.push(played.now)
  }

  (played, frames)
}

test "every character of the replay is what was so in that turn" {
  (played, frames) = watched(each(0..8))
  for turn, frame in frames {
    moment = if turn == 0 { "At dusk" } else { "After turn {turn}" }
    expected = Role.all.flat_map(role => expected_section(frames[max(turn - 1, 0)], frame, role))
      + ["{moment}: letters are the truth, and (%) is what a map gave the true cell."]
    expect maps(played, turn) == expected.join("\n")
  }
}

test "the log has every turn as it was played" {
  (played, frames) = watched(each(0..8))
  lines = log(played).lines()
  expect lines.size == frames.size
  for turn in 1..frames.size {
    frame = frames[turn]
    deeds = Role.all.map(role => expected_deed(frames[turn - 1], frame, role))
    expect lines[turn].words().list().join(" ")
      == "{turn} {deeds.join(" ")} {frame.truth.bites} {frame.trust().level}"
  }
}

test "each alarm is told as the squid judged it" {
  (showed_hunter, verdict, told) = each<(Bool, Verdict?, Str)>(
    (true, :borne_out, "the hunter. The squid came, and found the hunter."),
    (true, :missed, "the hunter. The squid came, but missed it."),
    (false, :false_alarm, "no hunter. The squid came for nothing."),
    (false, :unobserved, "no hunter. The squid never found out."),
    (true, none, "the hunter. The night ended first."),
  )
  expect alarm_line(Alarm { turn: 7, site: helpers.at("c4"), showed_hunter, verdict })
    == "Turn 7: a flash at c4 showed {told}"
}

test "the story of a false alarm" {
  expect alarms(cried_wolf(4)) == """
    Turn 1: a flash at i5 showed no hunter. The squid came for nothing.
    The squid's trust went from 5 to 3 out of 5.
    """
  expect log(cried_wolf(4)) == """
    turn  jellyfish       hunter          squid           bites  trust
       1  FLASHES at i5   swims to n2     swims to b8     0      5
       2  waits at i5     swims to m2     dashes to c6    0      5
       3  waits at i5     swims to l2     dashes to f6    0      5
       4  waits at i5     swims to k2     dashes to i6    0      3
       5  waits at i5     swims to k3     swims to i7     0      3
    """
}
