import random

// A night in which the jellyfish flashes at dusk, and then waits for some turns.
fn cried_wolf(waits: Int) -> Night {
  var rng = random.new(1)
  var played = night.at_dusk(edit rng, 5)
  played.play(:jellyfish, :flash)
  for _ in 0..waits { played.play(:jellyfish, :rest) }
  played
}

test "the outcome is told from the player's side" {
  expect outcome(:hunter_eaten, each(:squid, :jellyfish)).ends_with("You win!")
  expect outcome(:hunter_eaten, :hunter).ends_with("You lose.")
  expect outcome(:jellyfish_eaten, :hunter).ends_with("You win!")
  expect outcome(:jellyfish_eaten, each(:squid, :jellyfish)).ends_with("You lose.")
  expect outcome(:jellyfish_full, :jellyfish).ends_with("You win!")
  expect outcome(:jellyfish_full, each(:squid, :hunter)).ends_with("You lose.")
  expect outcome(:dawn, each(Role.all)).ends_with("Nobody wins.")
}

test "the maps are the ones that each mind held then, under the true positions" {
  played = cried_wolf(3)
  turn = each(0..=4)
  frame = played.frame(turn)
  sections = maps(played, turn).split_text("\n\n").list()
  for index, role in Role.all {
    // Below its three lines of headings, a section is the rows and the layers' names.
    rows = sections[index].lines()[3..]
      .filter(line => not line.contains("~"))
      .map(line => line.char_list())
    for panel, chart in frame.minds.of(role).charts {
      for cell in sea.cells {
        row = rows[cell.row]
        at = 2 + 39 * panel + 2 * cell.column
        is_shaded = row.get(at + 1) is some('░' | '▒' | '▓' | '█')
        expect is_shaded == (chart.chance(cell) >= 0.008)
        expect (row[at] is 'J' | 'H' | 'S')
          == Role.all.any(other => frame.truth.place(other) == cell)
      }
    }
  }
}

test "the story of a false alarm" {
  expect alarms(cried_wolf(4)) == """
    Turn 1: a flash at i5 showed no hunter. The squid came for nothing.
    The squid's trust went from 5 to 3 out of 5.
    """
  expect log(cried_wolf(4)) == """
    turn  jellyfish       hunter          squid           bites  trust
       1  FLASHES at i5   swims to n2     swims to b8     0      5
       2  waits at i5     swims to m2     dashes to c6    0      5
       3  waits at i5     swims to l2     dashes to f6    0      5
       4  waits at i5     swims to k2     dashes to i6    0      3
       5  waits at i5     swims to k3     swims to i7     0      3
    """
}
