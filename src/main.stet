// A store-and-forward node for trail reports. README.md says how to run it.
import cli
import net
import settings
import system
import tasks
import server/listener
import server/saved_state
import ./admission { Quota }
import ./age { Downtime }
import ./cargo
import ./desk
import ./dialer
import ./endpoint
import ./failures { Failures, Ledger }
import ./hut { Hut }
import ./hut_clock
import ./itinerary
import ./opening { Listeners, Opening }
import ./session
import ./state { database }

type TransferSize = Int where 1024 <= it <= hut.max_bundle_size
type Megabytes = Int where 1 <= it <= 1 << 20

// A report's pieces are all removed in one change, and the store's usual limit on a change is too
// low for as many as the quota allows.
const store_options = saved_state.Options { max_change_bytes: system.no_limit }

// Carries trail reports between huts.
data Options is cli.Cli {
  node: Text,  // this hut's name, such as col, dtn://col/ or ipn:7.0
  listen: net.Address,  // where neighbors connect, usually port 4556
  neighbor: List<settings.Peer>,  // a hut to keep calling; give it once for each
  desk: net.Port = 4557,  // the local port where wardens post and read (4557 by default)
  data: cli.File?,  // the folder that holds the reports (data by default)
  transfer_mru: TransferSize = hut.max_bundle_size,  // the most bytes to take in one transfer
  storage_mb: Megabytes = 256,  // the room for the inbox, and as much again for other huts' reports
  assumed_downtime: Downtime = 1h,  // how long the hut was off, if its calendar can't say
  ignore_calendar: Bool,  // always use the assumed downtime
}

// A neighbor is credited with an acknowledgment only by way of `Session.handle` and
// `Session.settle`, so their claims cover every bundle that's released.
claim never uses session.Session.settle except [session.Session.handle]
claim never uses cargo.Cargo.hand_over except [session.Session.settle]
claim never uses itinerary.Itinerary.note_taken except [session.Session.settle]

fn serve_neighbors(here: Hut, address: net.Address, neighbors: [settings.Peer]) {
  has_listened = listener.serve(
    address.host,
    address.port,
    session.options,
    port => {
      opening.count_start_once_both_listen(here.clock)
      Console.line("listening on {address.line_with_port(port)}")
    },
    connection => session.run(edit connection, here, :passive),
    session.send_goodbye,
    background: () => dialer.keep_calling(here, neighbors),
  )
  if not has_listened { tasks.quit(1) }
}

fn serve_desk(here: Hut, port: net.Port) {
  has_listened = listener.serve(
    "127.0.0.1",
    port,
    desk.options,
    number => {
      opening.count_start_once_both_listen(here.clock)
      Console.line("the desk is on 127.0.0.1:{number}")
    },
    connection => desk.handle_connection(edit connection, here),
    desk.send_goodbye,
    background: () => here.keep_house(),
  )
  if not has_listened { tasks.quit(1) }
}

fn bad_node_name() -> cli.Error {
  cli.invalid("hut", "--node has to look like col, dtn://col/ or ipn:7.0")
}

// The exit code is 2 for a bad option, 3 if the data is in use, 4 if it's damaged, and 1 for any
// other failure.
fn main() {
  system.private_file_modes()
  options = cli.read<Options>("hut")
  some(id) = endpoint.parse(options.node) else fail bad_node_name()
  if not id.is_node() { fail bad_node_name() }
  data: Path = options.data?.path() else "data"
  with saved_state.Store = database.open_in(data, store_options) {
    hut.upgrade_cargo()
    here = Hut {
      id,
      quota: Quota { bytes: options.storage_mb << 20 },
      transfer_mru: options.transfer_mru,
      clock: hut_clock.start(options.assumed_downtime, options.ignore_calendar),
    }

    with Listeners = Opening(), Failures = Ledger() {
      database.upkeep().run(() => {
        _ = tasks.all(
          () => serve_neighbors(here, options.listen, options.neighbor),
          () => serve_desk(here, options.desk),
        )
      })
    }
  }
}
