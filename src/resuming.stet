// Resumes a season, by making its moves again.
part of session

// Makes a move of a season again, and returns what it showed, or none if it can't be made now.
fn Session.redo(edit self, move: Move) -> Text? {
  edit game = @game else return none
  match (game.stage, move) {
    (:in_the_dark(_), :turn(:order(order))) if ruling(order, game.mind()) is :refused(_) => none
    (:in_the_dark(_), :turn(choice)) => game.take_turn(choice)
    (:in_the_dark(_), :give_up) => game.give_up()
    (:revealed, :next_night) if game.season is some(current) and not current.is_over() =>
      @begin(game.player)
    else => none
  }
}

// Plays a season again up to where it stopped, and returns it with what its latest move showed.
// It's none if no season could have had this history.
pub fn resume(history: History) -> (Session, Text)? uses nothing {
  var resumed = Session.for_season(history.seed)
  var shown = resumed.begin(history.role)
  for move in history.moves { shown = try resumed.redo(move) }

  // An opening already says which night it is.
  if history.moves.last() is some(:turn(_) | :give_up) and resumed.game is some(game) {
    shown = "{game.heading()}{shown}"
  }

  (resumed, shown)
}
