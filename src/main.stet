import cli
import io
import ./creatures { Role }
import ./guide
import ./save { SeasonFile }
import ./session { Session }

// Every write goes through `keep`, whose claims say what it may replace.
claim never uses files except [files.read, io.sync_parent, SeasonFile.keep]

// The Jellyfish Raises the Alarm: a three-sided pursuit in the dark.
data Options {
  role: Role?,        // jellyfish, hunter or squid
  seed: Int?,         // the same seed and orders give the same game
  season: cli.File?,  // play five scored nights against a rival, kept in FILE
}

Options is cli.Cli {
  role as "ROLE", seed as "--seed N", season as "--season FILE"
}

type Problem =
  | unopened(io.Error)
  | not_a_season
  | other_role(Role)
  | other_seed
  | changed
  | unsaved(io.Error)

// No message may give the season's seed.
Problem is Shown {
  fn text(self) -> LogLine {
    match self {
      :unopened(e) => "can't open the season: {e}"
      :not_a_season => "that file isn't a saved season, or is damaged"
      :other_role(role) => "that season is played as the {role.name}"
      :other_seed => "that season has a different seed"
      :changed => "the season's file has changed, so that move wasn't saved"
      :unsaved(e) => "can't save the season: {e}"
    }
  }
}

// The session, and its first lines if the role is known.
fn start(options: Options, seed: Int, file: SeasonFile?) -> (Session, Text?) {
  if file?.history() is some(history) {
    if options.role is some(role) and role != history.role { fail Problem.other_role(history.role) }
    if options.seed is some(given) and given != history.seed { fail Problem.other_seed }
    (resumed, latest) = session.resume(history) else fail Problem.not_a_season
    return (resumed, latest)
  }

  var conversation = if file is none { Session.new(seed) } else { Session.for_season(seed) }
  opening = options.role.map(role => conversation.begin(role))
  (conversation, opening)
}

// In a season, nothing that has happened is shown until it has been saved.
fn show(text: Str, conversation: Session, edit file: SeasonFile?) {
  claim before Console.print(_) {
    if old file is not none and conversation.history() is some(history) {
      SeasonFile.keep(_, history) returned _
    }
  }

  if edit file is some(kept) and conversation.history() is some(history) {
    kept.keep(history) catch e {
      match e {
        io.Error(reason) => fail Problem.unsaved(reason)
        save.Changed(_) => fail Problem.changed
      }
    }
  }

  Console.print(text)
}

fn play(options: Options) {
  var file = options.season.map(name => save.open(name.path())) catch e {
    match e {
      io.Error(reason) => fail Problem.unopened(reason)
      save.NotASeason(_) => fail Problem.not_a_season
    }
  }

  seed = options.seed else Random.below(1_000_000)
  var (conversation, opening) = start(options, seed, file)
  var input = io.stdin()
  Console.print(guide.welcome)
  if file is none { Console.print("\n{guide.seed_at_start(seed)}") }
  if opening is some(text) { show(text, conversation, edit file) }

  while not conversation.has_quit {
    Console.print(conversation.prompt())
    line = input.read_line() else break
    answer = conversation.respond(line.utf8_lossy())
    show(answer, conversation, edit file)
  }
}

fn main() -> u8 {
  options = cli.read<Options>("jellyfish") catch e { return cli.report(e) }
  play(options) catch e { return io.report(2, "jellyfish: {e}") }
  0
}
