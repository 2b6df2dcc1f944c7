// volunteer-merge: merges duplicate volunteers on a volunteer center's server.
import cli
import io
import ./center
import ./suggest

// Merges duplicate volunteers on the server at CENTER_URL.
type Command =
  | suggest  // list likely duplicates

Command is cli.Cli

const exit_bad_usage: u8 = 2
const exit_failed: u8 = 3

fn main() -> u8 {
  command = cli.read<Command>("volunteer-merge") catch e { return cli.report(e) }
  server = center.from_env() catch e { return io.report(exit_bad_usage, "volunteer-merge: {e}") }
  match command {
    :suggest => suggest.run(server) catch e {
      return io.report(exit_failed, "volunteer-merge: {e}")
    }
  }

  0
}
