// meter-desk --port N [--data DIR]
//
// A desk for doubtful meter readings, with a line-based protocol. README.md lists the commands.
import cli
import net
import system
import tasks
import server/listener
import server/saved_state
import ./accounts { Account }
import ./desk { Desk }
import ./inquiries { Inquiry }
import ./pending_changes { PendingChange }
import ./state { database }
import ./talk

// Nothing adds a reading or a meter to an account, except through a clerk's confirmation.
claim never uses Account.record_reading except [Inquiry.settle]
claim never uses Account.fit_meter except [Inquiry.settle]
claim never uses Inquiry.settle except [Desk.confirm]
claim never uses Desk.confirm except [Desk.respond]
claim never uses Desk.respond except [talk.respond]

// Nor does anything else put a stored reading right.
claim never uses Account.amend except [PendingChange.settle]
claim never uses Account.withdraw except [PendingChange.settle]
claim never uses PendingChange.settle except [Desk.confirm]

// Nothing answers for the householder.
claim never uses Inquiry.answer except [Desk.respond]
claim never uses PendingChange.answer except [Desk.respond]

data Options is cli.Cli {
  port: net.Port,   // where clerks connect, on this machine
  data: cli.File?,  // the folder that holds the accounts (data by default)
}

fn serve_clerks(port: net.Port) {
  has_listened = listener.serve(
    "127.0.0.1",
    port,
    talk.options,
    number => Console.line("listening on 127.0.0.1:{number}"),
    connection => talk.handle_connection(edit connection),
    talk.send_goodbye,
  )
  if not has_listened { tasks.quit(1) }
}

fn main() {
  system.private_file_modes()  // Readings show when people are at home.
  options = cli.read<Options>("meter-desk")
  folder: Path = options.data?.path() else "data"
  with saved_state.Store = database.open_in(folder, saved_state.Options {}) {
    database.upkeep().run(() => serve_clerks(options.port))
  }
}
