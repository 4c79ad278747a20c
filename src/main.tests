// These tests run the real main on a simulated machine.
import codec
import sim
import server/scenarios {
  CommandResult, HostProcess, becomes_true, check_all_or_nothing, read_file, read_file_bytes,
  remove_file, run_command, set_disk_fault, start_command, write_file,
}

fn with_game(scene: fn()) { scenarios.run(main, autostart: false, scene) }

// The answers to these lines, after what's shown at the start.
fn answers(command: Str, lines: [Str], prompt: Str) -> List<Text> {
  result = run_command(command, input: lines.map(line => "{line}\n").join(""))
  expect result.exit_code == 0 and result.stderr == ""
  result.stdout.split_text("\n{prompt}\n").map(part => "{part}")
}

// Waits until the window asks for a line or exits, and returns what it has printed from `start` on.
fn printed_until_it_stops(window: HostProcess, start: Int) -> Text {
  expect becomes_true(1s, () => window.stdout()[start..].contains("?") or window.exit_code() == 2)
  window.stdout()[start..]
}

// Starts the game, and leaves it waiting for a line. Returns none if it exits instead.
fn try_window(command: Str) -> HostProcess? {
  window = start_command(command)
  _ = printed_until_it_stops(window, 0)
  if window.exit_code() is none { window } else { none }
}

fn open_window(command: Str) -> HostProcess { try_window(command) else panic("the game exited") }

// Types a line, and returns what's printed before the window asks for the next or exits.
fn answer_in(window: HostProcess, line: Str) -> Text {
  start = window.stdout().size
  window.type_text("{line}\n")
  printed_until_it_stops(window, start)
}

test "the same seed and orders give the same game" with scenarios {
  with_game(() => {
    first = run_command("squid --seed 7", input: "u\nwait\nquit\n")
    expect first.exit_code == 0 and first.stdout.contains("Turn 3 of 40")
    expect run_command("squid --seed 7", input: "u\nwait\nquit\n") == first
    expect run_command("squid --seed 8", input: "u\nwait\nquit\n").stdout.lines()[10..]
      != first.stdout.lines()[10..]
  })
}

test "it asks for a role if none is named, and stops at the end of its input" with scenarios {
  with_game(() => {
    result = run_command("", input: "j")
    expect result.exit_code == 0 and result.stdout.contains(guide.role_prompt)
    expect result.stdout.ends_with("{guide.prompt(:jellyfish)}\n")
  })
}

test "it asks again after help or a wrong role, and answers nothing after quit" with scenarios {
  with_game(() => {
    result = run_command("--seed 27", input: "?\nwhale\nH\nQ\nw\n")
    told = result.stdout.split_text("\n{guide.role_prompt}\n").list()
    expect result.exit_code == 0 and told.size == 4
    expect told[1] == guide.help and told[2] == "That isn't one of the three."
    expect told[3].ends_with(
      "\nTurn 1 of 40  |  you are at f3  |  energy 6/6  |  bites 0/5  |  trust 4/5\n"
        + "{guide.prompt(:hunter)}\nYou slip away into the dark.\n"
    )
  })
}

test "the program prints what the session says, and nothing more" with scenarios {
  with_game(() => {
    role = each(Role.all)
    lines = ["auto", "map", "sing", "", "reveal", "1", "log", "again", "wait", "quit"]
    var session = Session.new(7)
    var expected: List<Text> = [
      "{guide.welcome}\n\nThis is sea 7. To dive here again, use --seed 7.",
      session.begin(role),
    ]
    for line in lines { expected.append([session.prompt(), session.respond(line)]) }

    result = run_command("{role.name} --seed 7", input: lines.join("\n"))
    expect result.stdout == "{expected.join("\n")}\n"
    expect result.stderr == "" and result.exit_code == 0
  })
}

const readme: [u8] = embed "../README.md"

test "the README's first night runs as shown" with scenarios {
  with_game(() => {
    lines = ["g", "g", "u", "u", "r", "f", "auto"] + List.filled(11, "")
    told = answers("jellyfish --seed 16", lines, guide.prompt(:jellyfish))
    indented = told[6].lines().map(line => if line == "" { "" } else { "    {line}" }).join("\n")
    expect readme.contains(
      "This is what you then see:\n{indented}\n    {guide.prompt(:jellyfish)}\n"
    )
    expect told[lines.size].ends_with("the jellyfish is safe.\nYou win!\n{guide.review_prompt}\n")
  })
}

test "a wrong command line is refused" with scenarios {
  with_game(() => { expect run_command(each("whale", "--seed x")).exit_code == 2 })
}

test "without a season, nothing is written" with scenarios {
  with_game(() => {
    before = scenarios.main_host().edit_disk(disk => disk.files.keys())
    expect run_command("squid --seed 7", input: "u\nreveal\nagain\nquit\n").exit_code == 0
    expect scenarios.main_host().edit_disk(disk => disk.files.keys()) == before
  })
}

test "a season prints what the session says, and not the seed" with scenarios {
  with_game(() => {
    lines = ["score", "rival", "auto", "reveal", "rival", "again", "wait", "quit"]
    var session = Session.for_season(27)
    var expected: List<Text> = [guide.welcome, session.begin(:jellyfish)]
    for line in lines { expected.append([session.prompt(), session.respond(line)]) }

    result = run_command("jellyfish --seed 27 --season s", input: lines.join("\n"))
    expect result == CommandResult { stdout: "{expected.join("\n")}\n" }
    expect not result.stdout.contains("seed") and not result.stdout.contains("sea 27")
  })
}

test "a season begins once the role is known, and remembers it and the seed" with scenarios {
  with_game(() => {
    expect run_command("--season s", input: "whale\nquit\n").stdout.contains(guide.role_prompt)
    expect read_file_bytes("s") is none
    first = run_command("--season s", input: "h\n")
    expect first.stdout.contains("Night 1 of 5.\n\nYou are the hunter.")
    expect run_command("--season s").stdout == first.stdout.replace("{guide.role_prompt}\n", "")
  })
}

test "a season that's killed resumes at its latest screen" with scenarios {
  with_game(() => {
    game = start_command("jellyfish --seed 16 --season s")
    game.type_text("g\ng\nu\n")
    expect becomes_true(1s, () => game.stdout().count(guide.prompt(:jellyfish)) == 4)
    game.signal(:kill)
    latest = game.stdout().split_text("{guide.prompt(:jellyfish)}\n").list()[3]
    expect latest.ends_with(
      "Turn 4 of 40  |  you are at h5  |  energy 10/28  |  bites 0/5  |  trust 4/5\n"
        + "The water is still.\n"
    )

    resumed = run_command("--season s", input: "\n").stdout
    expect resumed.starts_with("{guide.welcome}\n\nNight 1 of 5.\n{latest}Your move?")
    expect resumed.contains(
      "\nTurn 5 of 40  |  you are at h4  |  energy 10/28  |  bites 0/5  |  trust 4/5\n"
    )
    expect resumed.contains("A ripple passes through you.")
  })
}

test "every kind of move is saved as the same bytes as ever, which resume" with scenarios {
  with_game(() => {
    saved = codec.from_hex(
      "833407e63de9ec68c13143c1bb63c2019d0121c13143c1bb63c1ddb682df2775"
        + "590203c13143c1bb63c10d2582df2775590000c13143c1bb63c1c168c02ad7c1"
        + "3143c0a931c0e6ecc0569dc13143c1bb63c2019d2000c0ebbf227ea44948"
    ) else panic("it's hex")

    lines = "uur\nc4\ndash a1\nw\nauto\nreveal\nagain\nl\n"
    _ = run_command("squid --seed -3 --season y", input: lines)
    expect read_file_bytes("y") == saved

    told = answers("--season y", ["score"], guide.prompt(:squid))
    expect told[0].contains("\nNight 2 of 5.\n")
    expect told[0].lines().has("Turn 2 of 40  |  you are at o9  |  energy 8/8  |  trust 4/5")
    expect told[1] == "Night 1: you 0 (given up), rival 1 (jellyfish full)\nTotal: you 0, rival 1"
  })
}

test "quitting neither dodges a false alarm nor reopens a night" with scenarios {
  with_game(() => {
    command = "jellyfish --seed 27 --season s"
    score = "Night 1: you 0 (given up), rival 2 (hunter eaten)\nTotal: you 0, rival 2"
    _ = run_command(command, input: "f\nw\nquit\n")
    ended = run_command(command, input: "w\nw\nw\nreveal\nquit\n").stdout
    expect ended.contains("The squid came for nothing.\nThe squid's trust went from 4 to 2")
    expect ended.contains("You give up the night.\n\n{score}\n")

    told =
      answers(command, ["log", "rival", "hunter", "w", "", "again"], guide.season_prompt(false))
    expect told[0].contains("Night 1 of 5.")
      and told[0].ends_with("You give up the night.\n\n{score}")
    expect told[1].lines().size == 1 + 5 and told[2].lines().size == 1 + 17
    expect told[3] == "You're the jellyfish for the whole season."
    expect told[4].starts_with("The night is over.") and told[5].contains("At dusk:")
    expect told[6].starts_with("\nNight 2 of 5.") and told[6].contains("is 2 out of 5.")
    expect told[6].contains("you are at c6  |  energy 6/28  |  bites 0/5  |  trust 2/5")
  })
}

test "a role's letter doesn't lose a season's replay, and its name still goes on" with scenarios {
  with_game(() => {
    dusk = "\nTurn 1 of 40  |  you are at l9  |  energy 8/8  |  trust 4/5\n"
    window = open_window("squid --seed 3 --season y")
    _ = answer_in(window, "reveal")
    saved = read_file_bytes("y")
    rivals_log = answer_in(window, "rival")
    for letter in ["s", "h", "j"] {
      expect answer_in(window, letter)
        .starts_with("The night is over. Its turns run from 0, for dusk, to 0.\n")
      expect read_file_bytes("y") == saved
    }

    expect answer_in(window, "rival") == rivals_log and rivals_log.starts_with("turn  jellyfish")
    opening = answer_in(window, "squid")
    expect opening.starts_with("\nNight 2 of 5.\n") and opening.contains(dusk)
    expect run_command("squid --seed 3", input: "reveal\ns\n").stdout
      .ends_with("{dusk}{guide.prompt(:squid)}\n")
  })
}

test "a finished season can be looked at, with no need to save" with scenarios {
  with_game(() => {
    _ = run_command("squid --seed 27 --season s", input: "reveal\nagain\n".repeat(5))
    set_disk_fault(:full, optional: true)
    told = answers("--season s", ["again", "score", "rival"], guide.season_prompt(true))
    expect told[0].contains("Night 5 of 5.") and told[0].ends_with("use --seed 27.")
    expect told[1] == "The season is over. There are no more nights."
    expect told[2].ends_with("Total: you 0, rival 9\nThe rival wins the season.")
    expect told[3].lines().size == 1 + 40
  })
}

fn expect_refusal(command: Str, message: Str) {
  before = read_file_bytes("s")
  expect run_command(command, input: "w\n")
    == CommandResult { exit_code: 2, stderr: "jellyfish: {message}\n" }
  expect read_file_bytes("s") == before
}

test "another role or seed is refused, and so is a file that isn't a whole season" with scenarios {
  with_game(() => {
    _ = run_command("jellyfish --seed 16 --season s", input: "g\ng\nu\n")
    expect_refusal("hunter --season s", "that season is played as the jellyfish")
    expect_refusal("--seed 17 --season s", "that season has a different seed")

    good = read_file_bytes("s") else panic("it was saved")
    for contents in ["".bytes, "hello".bytes, good[..good.size / 2]] {
      write_file("s", contents)
      expect_refusal("--season s", "that file isn't a saved season, or is damaged")
      expect_refusal(
        "jellyfish --seed 16 --season s",
        "that file isn't a saved season, or is damaged",
      )
    }
  })
}

test "a season that can't be saved shows no map" with scenarios {
  with_game(() => {
    result = run_command("jellyfish --season nowhere/s", input: "w\n")
    expect result.exit_code == 2 and result.stdout == "{guide.welcome}\n"
    expect result.stderr.starts_with("jellyfish: can't save the season: ")
  })
}

test "a turn, a giving up or a new night that can't be saved isn't shown" with scenarios {
  with_game(() => {
    (earlier, line) = each(("w\n", "w\n"), ("w\n", "reveal\n"), ("reveal\n", "again\n"))
    _ = run_command("jellyfish --seed 27 --season s", input: earlier)
    before = run_command("--season s")
    set_disk_fault(each<scenarios.DiskFault>(:full, :error_after(1)))  // Opening it takes one sync.
    result = run_command("--season s", input: line)
    expect result.exit_code == 2 and result.stdout == before.stdout
    expect result.stderr.starts_with("jellyfish: can't save the season: ")

    set_disk_fault(:ok)
    expect run_command("--season s") == before
  })
}

test "a kill, a power cut or a failing disk leaves the season before a move or after it"
    with scenarios {
  set_time_limit(120s)
  with_game(() => {
    _ = run_command("jellyfish --seed 27 --season s", input: "f\nreveal\n")
    check_all_or_nothing("--season s", input: "again\n", reads: ["--season s"])
  })
}

test "a fault in a season's first save, or in a turn's, leaves it before the move or after it"
    with scenarios {
  set_time_limit(120s)
  with_game(() => {
    if each(false, true) {
      check_all_or_nothing("jellyfish --seed 27 --season s", reads: ["--season s"])
    } else {
      _ = run_command("jellyfish --seed 27 --season s")
      check_all_or_nothing("--season s", input: "w\n", reads: ["--season s"])
    }
  })
}

const changed = "jellyfish: the season's file has changed, so that move wasn't saved\n"

// The window shows nothing of this move, says why, and exits.
fn expect_refused_move(window: HostProcess, line: Str) {
  expect answer_in(window, line) == ""
  expect window.exit_code() == 2 and window.stderr() == changed
}

test "a forgotten window can look, but can't undo what another has played" with scenarios {
  with_game(() => {
    forgotten = open_window("jellyfish --seed 27 --season s")
    expect run_command("--season s", input: "w\nw\nquit\n").exit_code == 0
    saved = read_file_bytes("s")

    expect answer_in(forgotten, "score").starts_with("Total: you 0, rival 0\n")
    expect_refused_move(forgotten, each("w", "reveal"))
    expect read_file_bytes("s") == saved
    expect run_command("--season s").stdout
      .contains("\nTurn 3 of 40  |  you are at r4  |  energy 6/28  |  bites 0/5  |  trust 4/5\n")
  })
}

test "a file that takes the name while the game asks for a role is left alone" with scenarios {
  with_game(() => {
    window = open_window("--season t")
    write_file("t", "my notes")
    expect_refused_move(window, "jellyfish")
    expect read_file("t") == "my notes"
  })
}

test "a season whose file was removed is saved again by its next move" with scenarios {
  with_game(() => {
    window = open_window("jellyfish --seed 27 --season r")
    _ = answer_in(window, "w")
    remove_file("r")
    expect read_file_bytes("r") is none
    expect answer_in(window, "w").contains("\nTurn 3 of 40")
    expect run_command("--season r").stdout.contains("\nTurn 3 of 40")
  })
}

type Seat = first | second | third
type Foreign = empty | notes | huge | earlier_save

// What may happen to a season's file. A move ends or begins a night, or else is a turn.
type Event = open(Seat) | move(Seat, ends_night: Bool) | look(Seat) | remove | write(Foreign)
type Events = List<Event> where it.size <= 16

// A running game, and what the file held when it last read or saved it.
data Window { process: HostProcess, known: List<u8>? }

// Returns none if the file isn't a season.
fn window_on_season() -> Window? {
  process = try try_window("jellyfish --seed 27 --season s")
  Window { process, known: read_file_bytes("s") }
}

// Returns none once the window has exited.
fn Window.after_move(self, ends_night: Bool) -> Window? {
  if @process.stdout().contains("The season is over.") { return self }
  is_dark = @process.stdout().ends_with("{guide.prompt(:jellyfish)}\n")
  line = if not is_dark { "again" } else if ends_night { "reveal" } else { "w" }
  found = read_file_bytes("s")
  if found is not none and found != @known {
    expect_refused_move(@process, line)
    expect read_file_bytes("s") == found
    return none
  }

  answer = answer_in(@process, line)
  expect answer != "" and run_command("--season s").stdout.ends_with(answer)
  Window { ..self, known: read_file_bytes("s") }
}

test "a move is saved just when the file is missing, or is as its window left it" (events: Events)
    with scenarios {
  set_time_limit(120s)
  with_game(() => {
    var windows = Seat.all.map(_ => window_on_season())
    earlier_save = read_file_bytes("s") else panic("it was saved")
    for event in events {
      found = read_file_bytes("s")
      match event {
        :open(seat) => windows[Int(seat)] = window_on_season()
        :move(seat, ends_night) => if windows[Int(seat)] is some(window) {
          windows[Int(seat)] = window.after_move(ends_night)
        }
        :look(seat) => if windows[Int(seat)] is some(window) {
          expect answer_in(window.process, "score").contains("Total: ")
        }
        :remove => if found is not none { remove_file("s") }
        :write(:empty) => write_file("s", "")
        :write(:notes) => write_file("s", "my notes")
        :write(:huge) => write_file("s", earlier_save + List.filled(70_000, u8(0)))
        :write(:earlier_save) => write_file("s", earlier_save)
      }

      if event is :look(_) or (event is :open(_) and found is not none) {
        expect read_file_bytes("s") == found
      }
    }
  })
}

test "of two windows that move at the same instant, one is kept and the other refused"
    with scenarios {
  set_time_limit(120s)
  with_game(() => {
    start = each("no file yet", "a season", "a season that's removed")
    if start != "no file yet" { _ = run_command("jellyfish --seed 27 --season s") }
    (a, b) = (open_window("--season s"), open_window("--season s"))
    if start == "a season that's removed" { remove_file("s") }
    (line_a, line_b) = if start == "no file yet" { ("hunter", "squid") } else { ("u", "d") }

    // The second moves just before each of the first's file operations in turn.
    operation = each(1..=40)
    (answer_a, during) = sim.pause_at_file_operation(
      operation,
      100ms,
      () => answer_in(a, line_a),
      _ => answer_in(b, line_b),
    )

    if operation == 40 { expect during is none }  // So no operation was left out.
    answer_b = during else answer_in(b, line_b)
    expect (answer_a == "") != (answer_b == "")
    (kept, refused) = if answer_a == "" { (answer_b, a) } else { (answer_a, b) }
    expect refused.exit_code() == 2 and refused.stderr() == changed
    expect run_command("--season s").stdout.ends_with(kept)
  })
}

test "a file that appears during a season's first save is left alone" with scenarios {
  with_game(() => {
    window = open_window("--season t")
    operation = each(1..=40)
    (_, written) = sim.pause_at_file_operation(
      operation,
      100ms,
      () => answer_in(window, "jellyfish"),
      _ => write_file("t", "my notes"),
    )

    if operation == 40 { expect written is none }  // So no operation was left out.
    if written is not none { expect read_file("t") == "my notes" }
  })
}
