// lights --listen HOST:PORT [--data DIR]
//
// A lighting console for a theater with weak wiring. README.md describes its protocol.
import cli
import cores
import net
import shared_state
import system
import tasks
import server/config
import server/listener
import server/mailbox
import server/saved_state
import ./archive { database }
import ./console
import ./logbook
import ./talk

// Every change is made in one place, which hands it to `Desk.run`.
claim never uses shared_state.change except [console.apply]
claim never uses console.apply except [console.run]
claim never uses console.run except [talk.Client.handle_line]

// The store is read at startup, and after that only written, when `console.run` asks.
claim never uses saved_state.Database.change except [archive.answer_saves]
claim never uses mailbox.call except [archive.save]
claim never uses archive.save except [console.run]
claim never uses saved_state.Database.state except [console.start]

data Options is cli.Cli {
  listen: net.Address,  // where clients connect
  data: cli.File?,      // the folder that holds the show (data by default)
}

fn serve(address: net.Address) {
  // A call on the disk can block its whole core, and the stage runs on this one.
  claim never uses files
  claim never uses saved_state.Store

  clock = console.ShowClock.start()

  // The log can be a file too, so anything here that may write to it belongs in this block.
  with Log = logbook.Relay {} {
    has_listened = listener.serve(
      address.host,
      address.port,
      talk.options,
      port => Console.line("listening on {address.line_with_port(port)}"),
      connection => talk.handle_connection(edit connection, clock),
      talk.send_goodbye,
    )

    // Quitting here would lose the listener's reason, which the other core has yet to log.
    if not has_listened { fail config.exit_error(1, "the console didn't start") }
  }
}

fn tend_disk() {
  database.upkeep().run(() => config.run_until_servers_exit(() => {
    _ = tasks.all(archive.answer_saves, logbook.write_lines)
  }))
}

fn main() {
  system.private_file_modes()
  options = cli.read<Options>("lights")
  folder: Path = options.data?.path() else "data"
  with saved_state.Store = database.open_in(folder) {
    with console.Running = console.start(),
        archive.Saves = mailbox.new(),
        logbook.Unwritten = logbook.new() {
      // The disk and the stage each get a thread, however few processors there are.
      cores.each(
        2,
        _ => config.run_core_role(dedicated: true, tend_disk, () => serve(options.listen)),
      )
    }
  }
}
