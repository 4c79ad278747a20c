import cli
import io
import ./creatures { Role }
import ./guide
import ./session { Session }

// The Jellyfish Raises the Alarm: a three-sided pursuit in the dark.
data Options {
  role: Role?,  // jellyfish, hunter or squid
  seed: Int?,   // the same seed and orders give the same game
}

Options is cli.Cli { role as "ROLE", seed as "--seed N" }

fn main() -> u8 {
  options = cli.read<Options>("jellyfish") catch e { return cli.report(e) }
  seed = options.seed else Random.below(1_000_000)
  var conversation = Session.new(seed), input = io.stdin()
  Console.print("{guide.welcome}\n\nThis is sea {seed}. To dive here again, use --seed {seed}.")
  if options.role is some(role) { Console.print(conversation.begin(role)) }

  while not conversation.is_over {
    Console.print(conversation.prompt())
    line = input.read_line() catch e { return io.report(2, "jellyfish: {e}") }
    Console.print(conversation.respond((line else break).utf8_lossy()))
  }

  0
}
