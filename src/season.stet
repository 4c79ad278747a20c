// What a season keeps from night to night, besides the trust and wounds that are in the sea.
import ./creatures { Role }
import ./review
import ./rival
import ./score { Result, nights_per_season }
import ./world { Ending }

pub type Season {
  pub readonly seed: Int,
  pub readonly role: Role,
  pub readonly results: List<Result> = [],  // One for each night that the player has finished.
}

pub fn Season.new(seed: Int, role: Role) -> Season { Season { seed, role } }

pub fn Season.is_over(self) -> Bool { @results.size == nights_per_season }

// Why the player can't start the next night in this role.
pub fn Season.refusal(self, role: Role) -> Text? {
  if @is_over() { return "The season is over. There are no more nights." }
  if role != @role { "You're the {@role.name} for the whole season." } else { none }
}

pub fn Season.score(self) -> Text { score.report(@role, @results) }

// Scores the night that has just ended or been given up, and returns the lines that follow it. The
// rival only plays that sea now, so not even a pause can give its night away.
pub fn Season.finish_night(edit self, yours: Ending?) -> Text {
  rivals = rival.night_in(@seed, @role, @results.size + 1).ending()
  @results.push(Result { yours, rivals })
  if not @is_over() { return @score() }

  "{@score()}\n\nThis was sea {@seed}.\nTo dive here again, use --seed {@seed}."
}

// The rival's night in the latest sea that the player has finished.
pub fn Season.rivals_log(self) -> Text {
  proved require not @results.is_empty()

  review.log(rival.night_in(@seed, @role, @results.size))
}
