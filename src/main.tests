// These tests run the real main on a simulated machine.
import server/scenarios { run_command }

fn with_game(scene: fn()) { scenarios.run(main, autostart: false, scene) }

test "the same seed and orders give the same game" with scenarios {
  with_game(() => {
    first = run_command("squid --seed 7", input: "u\nwait\nquit\n")
    expect first.exit_code == 0 and first.stdout.contains("Turn 3 of 40")
    expect run_command("squid --seed 7", input: "u\nwait\nquit\n") == first
    expect run_command("squid --seed 8", input: "u\nwait\nquit\n").stdout.lines()[10..]
      != first.stdout.lines()[10..]
  })
}

test "it asks for a role if none is named, and stops at the end of its input" with scenarios {
  with_game(() => {
    result = run_command("", input: "j")
    expect result.exit_code == 0 and result.stdout.contains(guide.role_prompt)
    expect result.stdout.ends_with("{guide.prompt(:jellyfish)}\n")
  })
}

test "the program prints what the session says, and nothing more" with scenarios {
  with_game(() => {
    role = each(Role.all)
    lines = ["auto", "map", "sing", "", "reveal", "1", "log", "again", "wait", "quit"]
    var session = Session.new(7)
    var expected: List<Text> = [
      "{guide.welcome}\n\nThis is sea 7. To dive here again, use --seed 7.",
      session.begin(role),
    ]
    for line in lines { expected.append([session.prompt(), session.respond(line)]) }

    result = run_command("{role.name} --seed 7", input: lines.join("\n"))
    expect result.stdout == "{expected.join("\n")}\n"
    expect result.stderr == "" and result.exit_code == 0
  })
}

test "a wrong command line is refused" with scenarios {
  with_game(() => { expect run_command(each("whale", "--seed x")).exit_code == 2 })
}
