// What a season keeps from night to night, besides the trust and wounds that are in the sea.
import bytes { Bytes }
import ./creatures { Role }
import ./guide
import ./orders { Choice }
import ./review
import ./rival
import ./score { Result, nights_per_season }
import ./world { Ending }

// A turn keeps the choice and not the action that it led to, since Enter repeats the choice, and
// `auto` rolls the player's dice.
pub type Move = turn(Choice) | give_up | next_night

// All that has happened since the first dusk. Playing the moves again gives the same season, as
// long as the game plays as it did then. See the warning at the top of instinct.stet.
pub data History { seed: Int, role: Role, moves: List<Move> = [] }

pub History is Bytes { is_saved = true }

pub type Season {
  pub readonly history: History,
  pub readonly results: List<Result> = [],  // One for each night that the player has finished.
}
  claim @results.size <= 5

  // The rival's results come from the seed and the role alone.
  claim every index, night in @results {
    night.rivals == rival.ending_in(@history.seed, @history.role, index + 1)
  }

pub fn Season.new(seed: Int, role: Role) -> Season { Season { history: History { seed, role } } }

pub fn Season.note(edit self, move: Move) { @history.moves.push(move) }

pub fn Season.is_over(self) -> Bool { @results.size == nights_per_season }

pub fn Season.score(self) -> Text { score.report(@history.role, @results) }

// Scores the night that has just ended or been given up, and returns the lines that follow it. The
// rival only plays that sea now, so not even a pause can give its night away.
pub fn Season.finish_night(edit self, yours: Ending?) -> Text {
  proved require not @is_over()

  claim @history == old @history
  claim @results.last() is some(last) and last.yours == yours and @results == old @results + [last]

  rivals = rival.ending_in(@history.seed, @history.role, @results.size + 1)
  @results.push(Result { yours, rivals })
  if not @is_over() { return @score() }

  "{@score()}\n\n{guide.seed_at_end(@history.seed)}"
}

// The rival's night in the latest sea that the player has finished.
pub fn Season.rivals_log(self) -> Text {
  proved require not @results.is_empty()

  review.log(rival.night_in(@history.seed, @history.role, @results.size))
}
