// These tests run the real main on a simulated machine.
import server/scenarios { run_command }

fn with_game(scene: fn()) { scenarios.run(main, autostart: false, scene) }

test "a job is assigned, and a week is worked" with scenarios {
  with_game(() => {
    result = run_command("--seed 1", input: "otto features money\nnext\n")
    expect result.exit_code == 0 and result.stderr == ""
    expect result.stdout.contains("== Friday of week 1 ==")
    expect result.stdout.contains("  * Otto worked on money (18%).\n")
    expect result.stdout.contains("$75,000 (25 weeks of wages)")
  })
}

test "shipping the prototype brings customers, and then letters" with scenarios {
  with_game(() => {
    output = run_command("--seed 1", input: "ship\n" + "next\n".repeat(8)).stdout
    expect output.contains("== Crumb 0.1: release notes, week 0 ==")
    expect output.contains("  * New customer: ")
    expect output.contains("  .-- NEW complaint 1, from ")

    // The pile can be read again.
    reread = run_command("--seed 1", input: "ship\n" + "next\n".repeat(8) + "letters\n").stdout
    expect reread.count("  .-- ") == 2 * output.count("  .-- ")
  })
}

test "the reviewer gets 1.0, or else the last release that was posted" with scenarios {
  with_game(() => {
    moves = "ship\n" + "next\n".repeat(20)
    launched = run_command("--seed 1", input: moves + "launch\n").stdout
    expect launched.contains("reviews Crumb 1.0") and launched.contains("8   x 5")
    abandoned = run_command("--seed 1", input: moves + "quit\n").stdout
    expect abandoned.contains("reviews Crumb 0.1") and not abandoned.contains("8   x 5")
  })
}

test "the end of the input is like quitting, and nothing is read after that" with scenarios {
  with_game(() => {
    expect run_command("--seed 1", input: "next")
      == run_command("--seed 1", input: "\r\nnext\r\nquit\r\nnext\r\n")
  })
}

test "a bad seed is refused" with scenarios {
  with_game(() => {
    result = run_command(each("--seed -1", "--seed 4294967296", "--seed x"))
    expect result.exit_code == 2 and result.stdout == ""
  })
}
