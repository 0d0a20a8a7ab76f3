import cli
import io
import ./game { FlashNumber }
import ./play

// Closest to the Lightning: count the seconds to the thunder, and bet that you were nearest.
data Options {
  flashes: FlashNumber = game.usual_length,  // how many flashes the storm lasts
  seed: u64?,                                // play the same storm as an earlier game
}

Options is cli.Cli

// Only the storm prints anything until it's over, and no storm follows the printing of its seed.
claim never uses Stdout except [cli.read, cli.report, play.Session.play_storm, play.print_replay]
claim never uses Log except [cli.read, cli.report, io.report]
claim before play.print_replay(_, _) { play.Session.play_storm returned _ }

claim before play.Session.play_storm(_) {
  play.print_replay never called and io.report never called
}

fn main() -> u8 {
  options = cli.read<Options>("lightning") catch e { return cli.report(e) }

  // The showdowns give the seed away to anyone who can try them all, so it needs all of its bits.
  seed = options.seed else Random.bytes(8).load_le64(0)
  play.run(options.flashes, seed) catch e { return io.report(1, "lightning: {e}") }
  0
}
