// A store-and-forward node for trail reports. README.md says how to run it.
import cli
import net
import system
import tasks
import server/listener
import server/saved_state
import ./desk
import ./state { database }

// Carries trail reports between huts.
data Options is cli.Cli {
  desk: net.Port = 4557,  // the port on this machine where wardens post and read
  data: cli.File?,        // the folder that holds the reports (data by default)
}

fn serve_desk(port: net.Port) {
  has_listened = listener.serve(
    "127.0.0.1",
    port,
    desk.options,
    number => Console.line("desk on 127.0.0.1:{number}"),
    connection => desk.handle_connection(edit connection),
    desk.send_goodbye,
  )
  if not has_listened { tasks.quit(1) }
}

// The exit code is 2 for a bad option, 3 if the data is in use, 4 if it's damaged, and 1 for any
// other failure.
fn main() {
  system.private_file_modes()
  options = cli.read<Options>("hut")
  data: Path = options.data?.path() else "data"
  with saved_state.Store = database.open_in(data, saved_state.Options {}) {
    database.upkeep().run(() => serve_desk(options.desk))
  }
}
