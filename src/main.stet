import cli
import ledger/extents
import ledger/store
import server/wal
import session/commands { Command }
import session/driver

// Keeps every version of every shot's grade for a show, in the folder SHOW.
data Options { show: cli.File, command: Command }

Options is cli.Cli { show as "SHOW", command as "COMMAND" }

// Nothing else adds to the log, and no checkpoint ever replaces its history.
claim never uses wal.BlockingLog.append except [store.create, store.Ledger.record]
claim never uses wal.BlockingLog.checkpoint_if_due

// So the claims on these two cover every extent that's saved.
claim never uses extents.save except [store.create, store.Ledger.finish]

fn main() -> u8 {
  options = cli.read<Options>("grades", reject_repeats: true) catch e { return cli.report(e) }
  driver.run(options.show.path(), options.command)
}
