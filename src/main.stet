// Ship It by Friday. This is the only module that reads or prints.
import cli
import ./product { Part, Web }
import ./prose

// Run a tiny software studio, and finish its product before the cash runs out.
data Options {
  seed: u32?,  // play the game with this number, and not a random one
}

Options is cli.Cli { seed as "--seed N" }

fn main() -> u8 {
  options = cli.read<Options>("friday") catch e { return cli.report(e) }
  web = Web.new(options.seed else u32(Random.below(1_000_000)))
  for part in Part.all {
    Console.print("{part.name}: {prose.listing(web.needs(part).map(used => "{used.name}"))}")
  }

  0
}
