// The nights that a player plays, one after another. In a season, it also has each move noted and
// each night scored.
import random
import ./creatures { Role }
import ./game { Game }
import ./night
import ./orders { Choice }
import ./score { nights_per_season }
import ./season { Move, Season }
import ./view

pub type Series {
  pub readonly rng: random.Rng,  // The nights to come are drawn from this.
  pub readonly game: Game,
  pub readonly season: Season?,
}
  claim @is_scored_rightly()

// A season keeps its role. A night in the dark is one of its five, and a night that's over is the
// last that was scored, by how it ended.
spec fn Series.is_scored_rightly(self) -> Bool {
  current = @season else return true
  current.history.role == @game.player and match @game.stage {
    :in_the_dark(_) => current.results.size < 5
    :revealed => current.results.last() is some(last) and last.yours == @game.night.ending()
  }
}

// A season has the same role and results, and one more result if the dark has just lifted.
pub spec fn Series.has_kept_score(self, before: Series) -> Bool {
  earlier = before.season else return @season is none
  current = @season else return false
  if current.history.role != earlier.history.role { return false }
  if before.game.stage is :in_the_dark(_) and @game.stage is :revealed {
    current.results.last() is some(last) and current.results == earlier.results + [last]
  } else {
    current.results == earlier.results
  }
}

// A season's history has gained just this move.
spec fn Series.has_noted(self, before: Series, move: Move) -> Bool {
  earlier = before.season else return @season is none
  current = @season else return false
  current.history.seed == earlier.history.seed
    and current.history.moves == earlier.history.moves + [move]
}

// The night that's over is the one with this number, in the season with this seed and role.
pub spec fn Series.has_just_finished(self, seed: Int, role: Role, number: Int) -> Bool {
  @game.stage is :revealed
    and @season is some(current)
    and seed == current.history.seed
    and role == @game.player
    and number == current.results.size
}

// The level that the squid has reached, which it takes into the next night.
pub spec fn Series.trust_level(self) -> Int { @game.night.now.trust().level }

pub fn Series.new(seed: Int, player: Role, is_season: Bool) -> Series {
  claim result.game.player == player and result.game.stage == :in_the_dark(none)
  claim result.trust_level() == 4 and result.game.night.now.truth.bites == 0

  // The sea and the dice are the seed's first, in a season or not.
  claim identical((result.game.night, result.rng), night.drawn_from(random.new(seed), 4, 0))

  var rng = random.new(seed)
  first = Game.new(player, night.first(edit rng))
  Series { rng, game: first, season: if is_season { Season.new(seed, player) } else { none } }
}

// A season's next night has to wait for this one, keep the role, and be one of the five.
pub spec fn Series.may_go_on(self, player: Role) -> Bool {
  current = @season else return true
  @game.stage is :revealed and player == @game.player and current.results.size < 5
}

// Why the next night can't start in this role, whether the player asks for it or a saved move does.
pub fn Series.next_night_refusal(self, player: Role) -> Text? {
  claim (result is none) == @may_go_on(player)

  current = @season else return none
  if @game.stage is :in_the_dark(_) { return "This night isn't over yet." }
  if current.is_over() { return "The season is over. There are no more nights." }
  if player != @game.player {
    return "You're the {@game.player.name} for the whole season."
  }

  none
}

// The series at its next dusk.
pub fn Series.next(self, player: Role) -> Series {
  proved require @may_go_on(player)

  claim result.game.player == player and result.game.stage == :in_the_dark(none)
  claim result.has_noted(self, :next_night) and result.has_kept_score(self)
  claim result.trust_level() == @trust_level()

  // In a season, half the bites of a jellyfish that wasn't eaten carry over. Otherwise none do.
  claim result.game.night.now.truth.bites
    == if @season is not none and @game.night.ending() != :jellyfish_eaten {
      @game.night.now.truth.bites / 2
    } else {
      0
    }

  // The sea and the dice are the generator's next, in a season or not.
  claim identical(
    (result.game.night, result.rng),
    night.drawn_from(@rng, result.game.night.now.trust().level, result.game.night.now.truth.bites),
  )

  var rng = @rng, season = @season
  next = Game.new(player, @game.night.next(edit rng, is_season: season is not none))
  if edit season is some(current) { current.note(:next_night) }
  Series { rng, game: next, season }
}

// Which night of the season this is. Outside a season, it's empty.
pub fn Series.heading(self) -> Text {
  current = @season else return ""
  number = current.results.size + if @game.stage is :in_the_dark(_) { 1 } else { 0 }
  "\nNight {number} of {nights_per_season}.\n"
}

pub fn Series.opening(self) -> Text { "{@heading()}{@game.opening()}" }

// In a season, notes a move that was made in the dark. If the dark has lifted, it also scores the
// night, and adds the score to what the move showed.
fn note_and_score(edit season: Season?, move: Move, after: Game, take shown: Text) -> Text {
  proved require if season is some(current) { not current.is_over() }

  edit current = season else return shown
  current.note(move)
  if after.stage is :in_the_dark(_) { return shown }
  "{shown}\n\n{current.finish_night(after.night.ending())}"
}

pub fn Series.take_turn(edit self, choice: Choice) -> Text {
  proved require @game.stage is :in_the_dark(_)

  claim @has_kept_score(old self) and identical(@rng, old @rng)
  claim if succeeds {
    @game.has_played(old @game, choice) and @has_noted(old self, :turn(choice))
  } else {
    identical(self, old self)
  }

  claim if succeeds and @game.stage is :in_the_dark(_) {
    result == view.turn((old @game).mind(), @game.mind())
  }

  shown = @game.take_turn(choice)
  note_and_score(edit @season, :turn(choice), @game, shown)
}

pub fn Series.give_up(edit self) -> Text {
  proved require @game.stage is :in_the_dark(_)

  claim @has_kept_score(old self) and identical(@rng, old @rng)
  claim @has_noted(old self, :give_up)
  claim @game.stage is :revealed and identical(@game.night, old @game.night)

  shown = @game.give_up()
  note_and_score(edit @season, :give_up, @game, shown)
}
