// volunteer-merge: merges duplicate volunteers on a volunteer center's server.
import cli

// Merges duplicate volunteers.
data Options is cli.Cli {}

fn main() -> u8 {
  _ = cli.read<Options>("volunteer-merge") catch e { return cli.report(e) }
  0
}
