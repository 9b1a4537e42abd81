// A store-and-forward node for trail reports. README.md says how to run it.
import cli
import net
import system
import tasks
import server/listener
import server/saved_state
import ./admission { Quota }
import ./desk
import ./endpoint
import ./hut { Hut }
import ./hut_clock
import ./state { database }

type Megabytes = Int where 1 <= it <= 1 << 20
type Downtime = Duration where it >= 0s

// Carries trail reports between huts.
data Options is cli.Cli {
  node: Text,  // this hut's name, such as col, dtn://col/ or ipn:7.0
  desk: net.Port = 4557,  // the port on this machine where wardens post and read
  data: cli.File?,  // the folder that holds the reports (data by default)
  storage_mb: Megabytes = 256,  // the room for the inbox, and as much again for other huts' reports
  assumed_downtime: Downtime = 1h,  // how long the hut was off, if its calendar can't say
}

fn serve_desk(hut: Hut, port: net.Port) {
  has_listened = listener.serve(
    "127.0.0.1",
    port,
    desk.options,
    number => Console.line("desk on 127.0.0.1:{number}"),
    connection => desk.handle_connection(edit connection, hut),
    desk.send_goodbye,
    background: () => hut.keep_house(),
  )
  if not has_listened { tasks.quit(1) }
}

fn bad_node_name() -> cli.Error {
  cli.invalid("hut", "--node has to look like col, dtn://col/ or ipn:7.0")
}

// The exit code is 2 for a bad option, 3 if the data is in use, 4 if it's damaged, and 1 for any
// other failure.
fn main() {
  system.private_file_modes()
  options = cli.read<Options>("hut")
  some(id) = endpoint.parse(options.node) else fail bad_node_name()
  if not id.is_node() { fail bad_node_name() }
  data: Path = options.data?.path() else "data"
  with saved_state.Store = database.open_in(data, saved_state.Options {}) {
    hut = Hut {
      id,
      quota: Quota { bytes: options.storage_mb << 20 },
      clock: hut_clock.start(options.assumed_downtime),
    }

    database.upkeep().run(() => serve_desk(hut, options.desk))
  }
}
