// The conversation with the player: a line comes in, and lines go out. It uses no ports.
part resuming, session_theorems

import random
import ./creatures { Action, Role }
import ./guide
import ./mind { Mind }
import ./night { Night }
import ./orders { Choice, Order }
import ./picture
import ./review
import ./rival
import ./score { nights_per_season }
import ./season { History, Move, Season }
import ./trust
import ./view

type Ruling = allowed(Action) | refused(Text)

// Nothing but the player's own mind is shown until the stage is `revealed`, and there's no way
// back.
type Stage = in_the_dark(last_choice: Choice?) | revealed

// Each night of a season hands `season` on to the next.
type Game { player: Role, night: Night, stage: Stage = :in_the_dark(none), season: Season? = none }

pub type Session {
  rng: random.Rng,
  season_seed: Int? = none,  // If there is one, the first night begins a season.
  game: Game? = none,
  replayed_turn: Int? = none,  // The latest turn that was asked for, once the night is over.
  pub readonly has_quit: Bool = false,
}
  // A night that has ended is always revealed.
  claim if @game is some(game) and game.stage is :in_the_dark(_) { game.night.ending() is none }
  claim if @game is some(game) { game.is_scored_rightly() }

// A season keeps its role. A night in the dark is one of its five, and a night that's over is the
// last that was scored, by how it ended.
spec fn Game.is_scored_rightly(self) -> Bool {
  current = @season else return true
  current.history.role == @player and match @stage {
    :in_the_dark(_) => current.results.size < 5
    :revealed => current.results.last() is some(last) and last.yours == @night.ending()
  }
}

// A season has the same role and results, and one more result if the dark has just lifted.
spec fn Game.has_kept_score(self, before: Game) -> Bool {
  earlier = before.season else return @season is none
  current = @season else return false
  if current.history.role != earlier.history.role { return false }
  if before.stage is :in_the_dark(_) and @stage is :revealed {
    current.results.last() is some(last) and current.results == earlier.results + [last]
  } else {
    current.results == earlier.results
  }
}

// A season's history has gained just this move.
spec fn Game.has_noted(self, before: Game, move: Move) -> Bool {
  earlier = before.season else return @season is none
  current = @season else return false
  current.history.seed == earlier.history.seed
    and current.history.moves == earlier.history.moves + [move]
}

// The night that's over is the one with this number, in the season with this seed and role.
spec fn Game.has_just_finished(self, seed: Int, role: Role, number: Int) -> Bool {
  @stage is :revealed
    and @season is some(current)
    and seed == current.history.seed
    and role == @player
    and number == current.results.size
}

pub fn Session.new(seed: Int) -> Session { Session { rng: random.new(seed) } }

pub fn Session.for_season(seed: Int) -> Session {
  Session { rng: random.new(seed), season_seed: seed }
}

fn parse_role(word: Str) -> Role? {
  Role.all.first_where(role => word == role.name or word == role.letter.lower_ascii())
}

// In a season, a lone letter is likelier to be a guess at `score` or `help` than a role.
fn Game.role_for_next_night(self, words: [Str]) -> Role? {
  match words {
    ["again"] => @player
    [word] if @season is not none => Role.all.first_where(role => word == role.name)
    ["again", word] | [word] => parse_role(word)
    else => none
  }
}

fn Game.mind(self) -> read Mind { @night.now.minds.of(@player) }

// Which night of the season this is. Outside a season, it's empty.
fn Game.heading(self) -> Text {
  current = @season else return ""
  number = current.results.size + if @stage is :in_the_dark(_) { 1 } else { 0 }
  "\nNight {number} of {nights_per_season}.\n"
}

fn Game.opening(self) -> Text {
  dusk =
    "Dusk falls. The squid's trust in alarms is {@night.now.trust().level} out of {trust.highest}."
  "{@heading()}\n{guide.briefing(@player)}\n\n{dusk}\n{picture.legend}\n\n{view.screen(@mind())}"
}

fn Game.lift_the_dark(edit self, outcome: Str) -> Text {
  proved require @stage is :in_the_dark(_) and @is_scored_rightly()

  claim @stage is :revealed and identical(@night, old @night)

  @stage = :revealed
  told = "\n{review.maps(@night, @night.past.size)}\n\n{review.alarms(@night)}\n\n{outcome}"
  edit current = @season else return told
  "{told}\n\n{current.finish_night(@night.ending())}"
}

fn Game.note(edit self, move: Move) {
  if edit @season is some(current) { current.note(move) }
}

fn Game.give_up(edit self) -> Text {
  proved require @stage is :in_the_dark(_) and @is_scored_rightly()

  claim @has_noted(old self, :give_up) and @has_kept_score(old self) and @is_scored_rightly()
  claim @player == old @player and @stage is :revealed and identical(@night, old @night)

  @note(:give_up)
  @lift_the_dark("You give up the night.")
}

// It's given only the player's mind, so that a refusal can't give anything away.
fn ruling(order: Order, known: Mind) -> Ruling {
  claim if result is :allowed(action) { known.latest.footing.refusal(action) is none }

  action = order.action(known.role(), known.place()) catch _ {
    return :refused("The sea ends there.")
  }

  if known.latest.footing.refusal(action) is some(refusal) { return :refused(refusal.message) }
  :allowed(action)
}

// The one turn that was played had this choice in it, and taught the player only their own percept.
spec fn Game.has_played(self, before: Game, choice: Choice) -> Bool {
  @night.has_followed(before.night, @player, choice is :auto)
    and if choice is :order(order) {
      ruling(order, before.mind()) is :allowed(action) and @night.now.actions.of(@player) == action
    }
}

fn Game.take_turn(edit self, choice: Choice) -> Text {
  proved require @stage is :in_the_dark(_) and @night.ending() is none and @is_scored_rightly()

  claim @player == old @player and @has_kept_score(old self) and @is_scored_rightly()
  claim if choice is :order(order) and ruling(order, (old self).mind()) is :refused(why) {
    result == why and identical(self, old self)
  } else {
    @has_played(old self, choice)
      and @has_noted(old self, :turn(choice))
      and if @stage is :in_the_dark(last_choice) {
        result == view.turn((old self).mind(), @mind()) and last_choice == choice
      }
  }

  claim (@stage is :in_the_dark(_)) == (@night.ending() is none)
  claim identical(@night.now, old @night.now) or Night.play called

  action = match choice {
    :auto => @night.choose(@player)
    :order(order) => match ruling(order, @mind()) {
      :allowed(allowed) => allowed
      :refused(why) => return why
    }
  }

  @stage = :in_the_dark(choice)
  @note(:turn(choice))
  before = copy @mind()
  @night.play(@player, action)
  if @night.ending() is some(ending) { return @lift_the_dark(review.outcome(ending, @player)) }

  view.turn(before, @mind())
}

fn Game.respond_in_the_dark(edit self, words: [Str], last_choice: Choice?) -> Text {
  proved require @stage is :in_the_dark(_) and @night.ending() is none and @is_scored_rightly()

  // The dark lifts only when the night has ended, or the player gives it up.
  claim if @stage is :revealed { @night.ending() is not none or words is ["reveal"] }
  claim if @stage is :in_the_dark(_) { @night.ending() is none }
  claim identical(@night.now, old @night.now) or (Game.take_turn called and Night.play called)
  claim Game.take_turn called or identical(@night, old @night)
  claim every rival.night_in(seed, role, number) returned _ {
    @has_just_finished(seed, role, number)
  }

  claim @player == old @player and @has_kept_score(old self) and @is_scored_rightly()

  match words {
    [] => @take_turn(last_choice else return "There's no order to repeat yet.")
    ["auto"] => @take_turn(:auto)
    ["map"] => view.screen(@mind())
    ["reveal"] => @give_up()
    else => @take_turn(:order(orders.parse(words) else return "That isn't an order. Try help."))
  }
}

// It only reads the night, so looking back can't change it.
fn respond_in_review(played: Night, words: [Str], edit replayed_turn: Int?) -> Text {
  last_turn = played.past.size
  asked = match words {
    ["log"] => return review.log(played)
    [] => if replayed_turn is some(turn) and turn < last_turn { turn + 1 } else { 0 }
    [word] => word.to_int()
    else => none
  }

  if asked is some(turn) and 0 <= turn <= last_turn {
    replayed_turn = turn
    return "\n{review.maps(played, turn)}"
  }

  "The night is over. Its turns run from 0, for dusk, to {last_turn}."
}

// The level that the squid has reached, which it takes into the next night.
spec fn Session.trust_level(self) -> Int {
  if @game is some(game) { game.night.now.trust().level } else { 4 }
}

// A season's next night has to wait for this one, keep the role, and be one of the five.
pub spec fn Session.may_begin(self, player: Role) -> Bool {
  game = @game else return true
  current = game.season else return true
  game.stage is :revealed and player == game.player and current.results.size < 5
}

// The number of a season's nights that have been scored, or none outside a season.
spec fn Session.nights_scored(self) -> Int? {
  game = @game else return if @season_seed is none { none } else { 0 }
  game.season?.results.size
}

// Begins a night, and returns its opening lines.
pub fn Session.begin(edit self, player: Role) -> Text uses nothing {
  proved require @may_begin(player)

  claim @trust_level() == (old self).trust_level()

  claim @game is some(game)
    and game.player == player
    and game.stage == :in_the_dark(none)
    and result == game.opening()
  claim if old @game is some(last) {
    @game is some(game) and game.has_noted(last, :next_night) and game.has_kept_score(last)
  }

  // The sea and the dice are the generator's next, in a season or not.
  claim @game is some(game)
    and identical(
      (game.night, @rng),
      night.drawn_from(old @rng, game.night.now.trust().level, game.night.now.truth.bites),
    )

  // In a season, half the bites of a jellyfish that wasn't eaten carry over. Otherwise none do.
  claim @game is some(game)
    and game.night.now.truth.bites
      == if old @game is some(last)
          and last.season is not none
          and last.night.ending() != :jellyfish_eaten {
            last.night.now.truth.bites / 2
          } else {
            0
          }

  game = match @game {
    some(last) => {
      drawn = last.night.next(edit @rng, is_season: last.season is not none)
      var next = Game { player, night: drawn, season: last.season }
      next.note(:next_night)
      next
    }
    none => Game {
      player,
      night: night.first(edit @rng),
      season: @season_seed.map(seed => Season.new(seed, player)),
    }
  }

  opening = game.opening()
  @game = game
  @replayed_turn = none
  opening
}

pub fn Session.prompt(self) -> Text uses nothing {
  game = @game else return guide.role_prompt
  match game.stage {
    :in_the_dark(_) => guide.prompt(game.player)
    :revealed if game.season is some(current) => guide.season_prompt(current.is_over())
    :revealed => guide.review_prompt
  }
}

pub fn Session.respond(edit self, line: Str) -> Text uses nothing {
  // Only a turn of play can change the squid's trust, and one of the rival's doesn't count.
  claim @trust_level() == (old self).trust_level() or (Game.take_turn called and Night.play called)

  // The rival never touches the player's night, or the generator that the next is drawn from.
  claim Session.begin called
    or (identical(@rng, old @rng)
      and if old @game is some(before) {
        Game.take_turn called or (@game is some(game) and identical(game.night, before.night))
      })

  // Each night of a season is scored once, as the dark lifts.
  claim if old @game is some(before) { @game is some(game) and game.has_kept_score(before) }

  // The only night of the rival's that's ever played or shown is in a sea that the player has just
  // finished.
  claim every rival.night_in(seed, role, number) returned _ {
    @game is some(game) and game.has_just_finished(seed, role, number)
  }

  // The dark lifts only when the night ends or is given up, and falls again only on a new night.
  claim if old @game is some(before) and @game is some(game) {
    match (before.stage, game.stage) {
      (:in_the_dark(_), :revealed) => game.night.ending() is not none
        or any Game.respond_in_the_dark(_, words, _) returned _ { words is ["reveal"] }
      (:revealed, :in_the_dark(_)) => Session.begin called
      else => true
    }
  }

  // A season's replay can't be had back, so it's left only by `again` or the role's full name.
  claim if old @game is some(before) and before.season is not none and Session.begin called {
    line.lower_ascii().words().list() is [first, ..]
      and (first == "again" or first == before.player.name)
  }

  lowered = line.lower_ascii()
  words = lowered.words().list()
  if words is ["help" | "?"] { return guide.help }
  if words is ["quit" | "q"] {
    @has_quit = true
    return "You slip away into the dark."
  }

  edit game = @game else {
    if words is [word] and parse_role(word) is some(role) { return @begin(role) }
    return "That isn't one of the three."
  }

  if game.season is some(current) {
    match (words, game.stage) {
      (["score"], _) => return current.score()
      (["rival"], :in_the_dark(_)) => return "The rival's night stays dark until yours is over."
      (["rival"], :revealed) => return current.rivals_log()
      else => {}
    }
  }

  match game.stage {
    :in_the_dark(last_choice) => game.respond_in_the_dark(words, last_choice)
    :revealed if game.role_for_next_night(words) is some(role) => {
      if game.season is some(current) and current.refusal(role) is some(why) { return why }
      @begin(role)
    }
    :revealed => respond_in_review(game.night, words, edit @replayed_turn)
  }
}

// What has to be saved. It's none outside a season, and until the first night has begun.
pub fn Session.history(self) -> History? { @game?.season?.history }
