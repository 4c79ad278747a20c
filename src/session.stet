// The conversation with the player: a line comes in, and lines go out. It uses no ports.
part resuming, session_theorems

import ./creatures { Role }
import ./game { Game, Refused }
import ./guide
import ./night { Night }
import ./orders { Choice }
import ./review
import ./rival
import ./season { History, Move }
import ./series { Series }
import ./view

pub type Session {
  seed: Int,
  is_season: Bool,
  series: Series? = none,      // There's none until a role has been chosen.
  replayed_turn: Int? = none,  // The latest turn that was asked for, once the night is over.
  pub readonly has_quit: Bool = false,
}

pub fn Session.new(seed: Int) -> Session { Session { seed, is_season: false } }

pub fn Session.for_season(seed: Int) -> Session { Session { seed, is_season: true } }

// What has to be saved. It's none outside a season, and until the first night has begun.
pub fn Session.history(self) -> History? { @series?.season?.history }

spec fn Session.trust_level(self) -> Int {
  if @series is some(nights) { nights.trust_level() } else { 4 }
}

pub spec fn Session.may_begin(self, player: Role) -> Bool {
  if @series is some(nights) { nights.may_go_on(player) } else { true }
}

// Begins a night, and returns its opening lines.
pub fn Session.begin(edit self, player: Role) -> Text uses nothing {
  proved require @may_begin(player)

  claim @trust_level() == (old self).trust_level()
  claim @series is some(nights) and result == nights.opening()
  claim @series is some(nights)
    and if old @series is some(before) {
      identical(nights, before.next(player))
    } else {
      identical(nights, Series.new(@seed, player, @is_season))
    }

  nights = match @series {
    some(before) => before.next(player)
    none => Series.new(@seed, player, @is_season)
  }

  opening = nights.opening()
  @series = nights
  @replayed_turn = none
  opening
}

pub fn Session.prompt(self) -> Text uses nothing {
  nights = @series else return guide.role_prompt
  match nights.game.stage {
    :in_the_dark(_) => guide.prompt(nights.game.player)
    :revealed if nights.season is some(current) => guide.season_prompt(current.is_over())
    :revealed => guide.review_prompt
  }
}

fn parse_role(word: Str) -> Role? {
  Role.all.first_where(role => word == role.name or word == role.letter.lower_ascii())
}

// The role in which these words ask for another night, if they do. In a season, a lone letter is
// likelier to be a guess at `score` or `help` than a role.
fn role_asked_for(nights: Series, words: [Str]) -> Role? {
  match words {
    ["again"] => nights.game.player
    [word] if nights.season is not none => Role.all.first_where(role => word == role.name)
    ["again", word] | [word] => parse_role(word)
    else => none
  }
}

fn respond_in_the_dark(edit nights: Series, words: [Str], last_choice: Choice?) -> Text {
  proved require nights.game.stage is :in_the_dark(_)

  // The dark lifts only when the night has ended, or the player gives it up.
  claim if nights.game.stage is :revealed {
    nights.game.night.ending() is not none or words is ["reveal"]
  }

  claim identical(nights.game.night.now, old nights.game.night.now)
    or (Game.take_turn called and Night.play called)
  claim Game.take_turn called or identical(nights.game.night, old nights.game.night)
  claim every rival.night_in(seed, role, number) returned _ {
    nights.has_just_finished(seed, role, number)
  }

  claim nights.game.player == old nights.game.player and nights.has_kept_score(old nights)

  choice: Choice = match words {
    ["map"] => return view.screen(nights.game.mind())
    ["reveal"] => return nights.give_up()
    [] => last_choice else return "There's no order to repeat yet."
    ["auto"] => :auto
    else => :order(orders.parse(words) else return "That isn't an order. Try help.")
  }

  nights.take_turn(choice) catch Refused { why } { why }
}

// It only reads the night, so looking back can't change it.
fn respond_in_review(played: Night, words: [Str], edit replayed_turn: Int?) -> Text {
  last_turn = played.past.size
  asked = match words {
    ["log"] => return review.log(played)
    [] => if replayed_turn is some(turn) and turn < last_turn { turn + 1 } else { 0 }
    [word] => word.to_int()
    else => none
  }

  if asked is some(turn) and 0 <= turn <= last_turn {
    replayed_turn = turn
    return "\n{review.maps(played, turn)}"
  }

  "The night is over. Its turns run from 0, for dusk, to {last_turn}."
}

pub fn Session.respond(edit self, line: Str) -> Text uses nothing {
  // Only a turn of play can change the squid's trust, and one of the rival's doesn't count.
  claim @trust_level() == (old self).trust_level() or (Game.take_turn called and Night.play called)

  // The rival never touches the player's night, or the generator that the next is drawn from.
  claim @seed == old @seed
  claim if old @series is some(before) {
    Session.begin called
      or (@series is some(nights)
        and identical(nights.rng, before.rng)
        and (Game.take_turn called or identical(nights.game.night, before.game.night)))
  }

  // Each night of a season is scored once, as the dark lifts.
  claim if old @series is some(before) { @series is some(nights) and nights.has_kept_score(before) }

  // The only night of the rival's that's ever played or shown is in a sea that the player has just
  // finished.
  claim every rival.night_in(seed, role, number) returned _ {
    @series is some(nights) and nights.has_just_finished(seed, role, number)
  }

  // The dark lifts only when the night ends or is given up, and falls again only on a new night.
  claim if old @series is some(before) and @series is some(nights) {
    match (before.game.stage, nights.game.stage) {
      (:in_the_dark(_), :revealed) => nights.game.night.ending() is not none
        or any respond_in_the_dark(_, words, _) returned _ { words is ["reveal"] }
      (:revealed, :in_the_dark(_)) => Session.begin called
      else => true
    }
  }

  // A season's replay can't be had back, so it's left only by `again` or the role's full name.
  claim if old @series is some(before) and before.season is not none and Session.begin called {
    line.lower_ascii().words().list() is [first, ..]
      and (first == "again" or first == before.game.player.name)
  }

  lowered = line.lower_ascii()
  words = lowered.words().list()
  if words is ["help" | "?"] { return guide.help }
  if words is ["quit" | "q"] {
    @has_quit = true
    return "You slip away into the dark."
  }

  edit nights = @series else {
    if words is [word] and parse_role(word) is some(role) { return @begin(role) }
    return "That isn't one of the three."
  }

  if nights.season is some(current) {
    match (words, nights.game.stage) {
      (["score"], _) => return current.score()
      (["rival"], :in_the_dark(_)) => return "The rival's night stays dark until yours is over."
      (["rival"], :revealed) => return current.rivals_log()
      else => {}
    }
  }

  match nights.game.stage {
    :in_the_dark(last_choice) => respond_in_the_dark(edit nights, words, last_choice)
    :revealed if role_asked_for(nights, words) is some(role) =>
      nights.next_night_refusal(role) else @begin(role)
    :revealed => respond_in_review(nights.game.night, words, edit @replayed_turn)
  }
}
