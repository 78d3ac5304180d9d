import cli
import session/commands { Command }
import session/driver

// Keeps every version of every shot's grade for a show, in the folder SHOW.
data Options { show: cli.File, command: Command }

Options is cli.Cli { show as "SHOW", command as "COMMAND" }

fn main() -> u8 {
  options = cli.read<Options>("grades", reject_repeats: true) catch e { return cli.report(e) }
  driver.run(options.show.path(), options.command)
}
