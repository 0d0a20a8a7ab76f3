import cli
import io
import ./game { FlashNumber }
import ./play

// Closest to the Lightning: count the seconds to the thunder, and bet that you were nearest.
data Options {
  flashes: FlashNumber = 15,  // how many flashes the storm lasts
  seed: u64?,                 // play the same storm as an earlier game
}

Options is cli.Cli

fn main() -> u8 {
  options = cli.read<Options>("lightning") catch e { return cli.report(e) }
  seed = options.seed else u64(Random.below(1_000_000_000))
  play.run(options.flashes, seed) catch e { return io.report(1, "lightning: {e}") }
  0
}
