// What a season's nights are worth, and how the score is told.
import ./creatures { Role }
import ./world { Ending }

pub const nights_per_season = 5

// How each side's night in one sea ended. A night that was given up has no ending.
pub data Result { yours: Ending?, rivals: Ending? }

table points(role: Role, ending: Ending?) -> Int {
  _          | none             => 0
  :jellyfish | :jellyfish_full  => 3
  :jellyfish | :hunter_eaten    => 2
  :jellyfish | :jellyfish_eaten => 0
  :hunter    | :jellyfish_eaten => 3
  :hunter    | :hunter_eaten    => 0
  :squid     | :hunter_eaten    => 3
  _          | _                => 1
}

// The points in the season's own words, going by who wins a night.
claim every role: Role {
  every ending: Ending {
    is_eaten = (role, ending) is (:jellyfish, :jellyfish_eaten) | (:hunter, :hunter_eaten)
    points(role, ending)
      == if role == :jellyfish and ending == :hunter_eaten {
        2
      } else if ending.winners.has(role) {
        3
      } else if is_eaten {
        0
      } else {
        1
      }
  }
}

// Giving up never pays.
claim every role: Role { points(role, none) == 0 }

table label(ending: Ending?) -> Str {
  none             => "given up"
  :hunter_eaten    => "hunter eaten"
  :jellyfish_eaten => "jellyfish eaten"
  :jellyfish_full  => "jellyfish full"
  :dawn            => "dawn"
}

fn entry(role: Role, ending: Ending?) -> Text { "{points(role, ending)} ({label(ending)})" }

fn verdict(yours: Int, rivals: Int) -> Str {
  if yours > rivals { return "You win the season!" }
  if yours < rivals { "The rival wins the season." } else { "The season is drawn." }
}

// A line for each finished night, the totals, and after the last night, who has won.
pub fn report(role: Role, results: [Result]) -> Text {
  var lines = List<Text>()
  for index, night in results {
    lines.push(
      "Night {index + 1}: you {entry(role, night.yours)}, rival {entry(role, night.rivals)}"
    )
  }

  yours = results.sum(night => points(role, night.yours))
  rivals = results.sum(night => points(role, night.rivals))
  lines.push("Total: you {yours}, rival {rivals}")
  if results.size == nights_per_season { lines.push(verdict(yours, rivals)) }
  lines.join("\n")
}
