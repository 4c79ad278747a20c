// What's true of any two sessions. These functions are here to be proved, and nothing calls them.
part of session

// Two games in the dark that the player can't tell apart. The seas and the other minds may differ,
// and so may a season's seed, and with it all the rival's nights that haven't been scored.
spec fn are_alike(a: Series, b: Series) -> Bool {
  a.game.player == b.game.player
    and a.season?.results == b.season?.results
    and a.game.stage is :in_the_dark(_)
    and a.game.stage == b.game.stage
    and night.are_alike_for(a.game.player, a.game.night, b.game.night)
}

spec fn feel_the_same_in_the_dark(a: Game, b: Game) -> Bool {
  a.stage is :in_the_dark(_)
    and b.stage is :in_the_dark(_)
    and night.feel_the_same(a.player, a.night, b.night)
}

// A line plays a turn in both of two such games or in neither, and it's the same action in both.
// They answer with the same text and are still alike, unless the turn feels different or the dark
// lifts.
pub fn the_player_is_told_only_what_they_sense(
  edit a: Session,
  edit b: Session,
  line: Str,
) -> ProofOnly<Bool> {
  proved require a.series is some(x) and b.series is some(y) and are_alike(x, y)

  claim result

  spec turn = if a.series is some(first) { first.game.night.past.size } else { 0 }

  // The player knows the turn, so both games are at the same one.
  prove b.series is some(y) and y.game.night.past.size == turn
  reply_in_a = a.respond(line)
  reply_in_b = b.respond(line)
  prompt_in_a = a.prompt()
  prompt_in_b = b.prompt()
  prove a.series is some(x) and turn <= x.game.night.past.size <= turn + 1
  prove b.series is some(y) and turn <= y.game.night.past.size <= turn + 1
  prove a.series is some(x)
    and b.series is some(y)
    and x.game.night.past.size == y.game.night.past.size
  prove a.series is some(x)
    and b.series is some(y)
    and if feel_the_same_in_the_dark(x.game, y.game) { are_alike(x, y) }
  proof_only(
    a.series is some(x)
      and b.series is some(y)
      and x.game.night.past.size == y.game.night.past.size
      and (x.game.night.past.size == turn
        or x.game.night.now.actions.of(x.game.player) == y.game.night.now.actions.of(y.game.player))
      and if feel_the_same_in_the_dark(x.game, y.game) {
        reply_in_a == reply_in_b and prompt_in_a == prompt_in_b and are_alike(x, y)
      }
  )
}

// The number of a season's nights that have been scored, or none outside a season.
spec fn Session.nights_scored(self) -> Int? {
  nights = @series else return if @is_season { 0 } else { none }
  nights.season?.results.size
}

// Two nights that feel the same at dusk open with the same text, whatever came before, as long as
// the squid's trust and a season's night are the same. Everyone is told those.
pub fn the_opening_tells_only_what_is_sensed(
  edit a: Session,
  edit b: Session,
  player: Role,
) -> ProofOnly<Bool> {
  proved require a.trust_level() == b.trust_level() and a.nights_scored() == b.nights_scored()
  proved require a.may_begin(player) and b.may_begin(player)

  claim result

  opening_in_a = a.begin(player)
  opening_in_b = b.begin(player)
  prompt_in_a = a.prompt()
  prompt_in_b = b.prompt()

  // Both have the same heading, and the same mind if they feel the same. The text is made of those.
  prove a.series is some(x)
    and b.series is some(y)
    and x.season?.results.size == y.season?.results.size
  prove a.series is some(x)
    and b.series is some(y)
    and if night.feel_the_same(player, x.game.night, y.game.night) {
      identical(x.game.mind(), y.game.mind())
    }

  proof_only(
    a.series is some(x)
      and b.series is some(y)
      and if night.feel_the_same(player, x.game.night, y.game.night) {
        opening_in_a == opening_in_b
          and prompt_in_a == prompt_in_b
          and identical(x.game.mind(), y.game.mind())
      }
  )
}

// Two sessions in the same season, which differ at most in the turn that a replay has reached.
spec fn are_in_step(a: Session, b: Session) -> Bool {
  a.series is some(x) and b.series is some(y) and x.season is not none and identical(x, y)
}

// Resuming loses nothing. A line either leaves a season as it was, or adds one move to its history.
// Making that move again in a season that has kept up shows the same text, and it has still kept
// up.
pub fn a_history_has_all_that_happened(
  edit live: Session,
  edit resumed: Session,
  line: Str,
) -> ProofOnly<Bool> {
  proved require are_in_step(live, resumed)

  claim result

  before = live.history() else return proof_only(false)
  answer = live.respond(line)
  after = live.history() else return proof_only(false)

  // A line that isn't a move, such as a refused order or a look at the replay, changes nothing.
  prove if after == before { are_in_step(live, resumed) }
  if after == before { return proof_only(are_in_step(live, resumed)) }

  // Any other adds one move, and leaves the earlier ones alone.
  prove after.moves.size == before.moves.size + 1
  move = after.moves.last() else return proof_only(false)
  prove after.moves == before.moves + [move]

  // If that was a new night, the line did just what `redo` claims to do.
  prove if move is :next_night {
    old live.series is some(x)
      and x.may_go_on(x.game.player)
      and live.series is some(y)
      and identical(y, x.next(x.game.player))
      and answer == y.opening()
  }

  shown = resumed.redo(move)

  // Each kind of move is compared by itself, which keeps the search small.
  prove if move is :next_night { shown == answer and are_in_step(live, resumed) }
  prove if move is :give_up { shown == answer and are_in_step(live, resumed) }
  prove if move is :turn(_) { shown == answer and are_in_step(live, resumed) }
  proof_only(
    after.moves == before.moves + [move] and shown == answer and are_in_step(live, resumed)
  )
}
