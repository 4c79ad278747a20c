// A season's rival, who plays every turn by instinct. It's given the seed and the role and nothing
// else, so its nights and the player's can't touch each other.
import random
import ./creatures { Role }
import ./night { Night }
import ./world { Ending }

fn play_out(edit played: Night, role: Role) {
  while played.ending() is none { played.play(role, played.choose(role)) }
}

// The rival's night with this number, from 1, as it ended. The earlier ones are played again for
// the trust and wounds that they leave.
pub fn night_in(seed: Int, role: Role, number: Int) -> Night {
  var rng = random.new(seed)
  var played = night.first(edit rng)
  play_out(edit played, role)
  for _ in 1..number {
    played = played.next(edit rng, is_season: true)
    play_out(edit played, role)
  }

  played
}

pub fn ending_in(seed: Int, role: Role, number: Int) -> Ending? {
  night_in(seed, role, number).ending()
}
