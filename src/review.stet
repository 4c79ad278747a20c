// What's revealed once a night is over.
import ./creatures { Role }
import ./world { Ending }

table story(ending: Ending) -> Str {
  :hunter_eaten    => "Arms close out of the dark. The squid has the hunter, and the jellyfish is safe."
  :jellyfish_eaten => "The last light goes out. The hunter has eaten the jellyfish."
  :jellyfish_full  => "The jellyfish has grazed its fill, and drifts away. The others go hungry."
  :dawn            => "Dawn comes, and all three sink away hungry."
}

pub fn outcome(ending: Ending, player: Role) -> Text {
  result = if ending.winners.has(player) {
    "You win!"
  } else if ending.winners.is_empty() {
    "Nobody wins."
  } else {
    "You lose."
  }

  "{story(ending)}\n{result}"
}
