// These tests run the real main on a simulated machine.
import server/scenarios { run_command }
import ./reading { unwrapped }

fn with_game(scene: fn()) { scenarios.run(main, autostart: false, scene) }

test "a job is assigned, and a week is worked" with scenarios {
  with_game(() => {
    result = run_command("--seed 1", input: "otto features money\nnext\n")
    expect result.exit_code == 0 and result.stderr == ""
    expect result.stdout.contains("== Friday of week 1 ==")
    expect result.stdout.contains("  * Otto worked on money (18%).\n")
    expect result.stdout.contains("$75,000 (25 weeks of wages)")
  })
}

test "shipping the prototype brings customers, and then letters" with scenarios {
  with_game(() => {
    output = run_command("--seed 1", input: "ship\n" + "next\n".repeat(8)).stdout
    expect output.contains("== Crumb 0.1: release notes, week 0 ==")
    expect output.contains("  * New customer: ")
    expect output.contains("  .-- NEW complaint 1, from ")

    // The pile can be read again.
    reread = run_command("--seed 1", input: "ship\n" + "next\n".repeat(8) + "letters\n").stdout
    expect reread.count("  .-- ") == 2 * output.count("  .-- ")
  })
}

test "the reviewer gets 1.0, or else the last release that was posted" with scenarios {
  with_game(() => {
    moves = "ship\n" + "next\n".repeat(20)
    launched = run_command("--seed 1", input: moves + "launch\n").stdout
    expect launched.contains("reviews Crumb 1.0") and launched.contains("8   x 5")
    abandoned = run_command("--seed 1", input: moves + "quit\n").stdout
    expect abandoned.contains("reviews Crumb 0.1") and not abandoned.contains("8   x 5")
  })
}

test "the end of the input is like quitting, and nothing is read after that" with scenarios {
  with_game(() => {
    expect run_command("--seed 1", input: "next")
      == run_command("--seed 1", input: "\r\nnext\r\nquit\r\nnext\r\n")
  })
}

test "the end of the input breaks a standing promise" with scenarios {
  with_game(() => {
    output = run_command("--seed 1", input: "ship\nnext\nnext\nnext\ndeal\n").stdout
    expect output.contains("  * Thierry, accounts by week 6: broken.\n")
  })
}

test "a bad seed is refused" with scenarios {
  with_game(() => {
    result = run_command(each("--seed -1", "--seed 4294967296", "--seed x"))
    expect result.exit_code == 2 and result.stdout == ""
  })
}

const two_releases: Text = "ship\n" + "next\n".repeat(5) + "ship\nnext\nnext\n"

// Returns the life stories in a game's output, in order.
fn stories(output: Str) -> List<Text> {
  output.split_text("\n\n")
    .filter(block => block.starts_with("Bug "))
    .map(block => unwrapped(block))
}

test "after quitting, a bug in the last release is said to be alive in it" with scenarios {
  with_game(() => {
    output = run_command("--seed 1", input: two_releases + "quit\n").stdout
    lives = stories(output)
    expect lives.size == 19
    for at, story in lives {
      if at + 1 is 14 | 16..=19 {
        expect story.ends_with("It's still ALIVE, on a hard disk above the laundry.")
      } else {
        expect story.ends_with("It's ALIVE in 0.2.")
      }
    }

    expect unwrapped(output).contains("SCORE -21 [")
    expect run_command("--seed 1", input: two_releases).stdout == output
  })
}

test "after quitting, a bug that the last release hides is said to be asleep" with scenarios {
  with_game(() => {
    moves = two_releases + "priya complaint 2\nnext\nship\nquit\n"
    expect stories(run_command("--seed 1", input: moves).stdout)[7]
      .ends_with("It's ALIVE in 0.3, asleep under the logging.")
  })
}
