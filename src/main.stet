// lights --listen HOST:PORT [--data DIR]
//
// A lighting console for a theater with weak wiring. README.md describes its protocol.
import cli
import net
import system
import tasks
import server/listener
import server/saved_state
import ./desk { database }
import ./talk

// Every change is made in one place, which hands it to `Desk.run`.
claim never uses saved_state.Database.change except [talk.run]

data Options is cli.Cli {
  listen: net.Address,  // where clients connect
  data: cli.File?,      // the folder that holds the show (data by default)
}

fn serve(address: net.Address) {
  clock = talk.ShowClock.start()
  has_listened = listener.serve(
    address.host,
    address.port,
    talk.options,
    port => Console.line("listening on {address.line_with_port(port)}"),
    connection => talk.handle_connection(edit connection, clock),
    talk.send_goodbye,
  )
  if not has_listened { tasks.quit(1) }
}

fn main() {
  system.private_file_modes()
  options = cli.read<Options>("lights")
  folder: Path = options.data?.path() else "data"
  with saved_state.Store = database.open_in(folder) {
    database.upkeep().run(() => serve(options.listen))
  }
}
