// Resumes a season, by making its moves again.
part of session

// Makes a move of a season again, and returns what it showed, or none if it can't be made now.
fn Session.redo(edit self, move: Move) -> Text? {
  // The proof of `a_history_has_all_that_happened` needs this.
  claim if move is :next_night
      and old @series is some(before)
      and before.may_go_on(before.game.player) {
    @series is some(after)
      and identical(after, before.next(before.game.player))
      and result == after.opening()
  }

  edit nights = @series else return none
  player = nights.game.player
  match (nights.game.stage, move) {
    (:in_the_dark(_), :turn(choice)) => nights.take_turn(choice) catch _ { return none }
    (:in_the_dark(_), :give_up) => nights.give_up()
    (_, :next_night) if nights.next_night_refusal(player) is none => @begin(player)
    else => none
  }
}

// Plays a season again up to where it stopped, and returns it with what its latest move showed.
// It's none if no season could have had this history.
pub fn resume(history: History) -> (Session, Text)? uses nothing {
  var resumed = Session.for_season(history.seed)
  var shown = resumed.begin(history.role)
  for move in history.moves { shown = try resumed.redo(move) }

  // An opening already says which night it is.
  if history.moves.last() is some(:turn(_) | :give_up) and resumed.series is some(nights) {
    shown = "{nights.heading()}{shown}"
  }

  (resumed, shown)
}
