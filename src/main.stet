// Ship It by Friday. This is the only module that reads or prints.
import cli
import io
import ./session { Session }

// Run a tiny software studio, and finish its product before the cash runs out.
data Options {
  seed: u32?,  // play the game with this number, and not a random one
}

Options is cli.Cli { seed as "--seed N" }

// The end of the input counts as quitting.
fn play(seed: u32) {
  var session = Session.new(seed), input = io.stdin()
  print(session.opening())
  while not session.is_over {
    line = input.read_line()
    print(if line is some(typed) { session.respond(typed.utf8_lossy()) } else { session.quit() })
  }
}

fn print(page: Str) {
  for line in page.lines() { Console.print(line) }
}

fn main() -> u8 {
  options = cli.read<Options>("friday") catch e { return cli.report(e) }

  // A random game gets a number that's short enough to type again.
  seed = options.seed else u32(Random.below(1_000_000))
  play(seed) catch e { return io.report(2, "friday: {e}") }

  0
}
