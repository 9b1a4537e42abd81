// Keeps trying to reach the neighbors that this hut was told about.
import backoff
import net
import settings
import tasks
import server/listener
import ./hut { Hut }
import ./session

const first_delay = 1s

// A link may be up only briefly, so the wait between tries stays short.
const longest_delay = 30s

// Runs until it's canceled.
pub fn keep_calling(here: Hut, neighbors: [settings.Peer]) {
  _ = tasks.map(neighbors, neighbor => call_again_and_again(here, neighbor))
}

fn call_again_and_again(here: Hut, neighbor: settings.Peer) {
  var failures = 0
  loop {
    began = Clock.monotonic()

    // As on a connection that was accepted, a panic ends only the session.
    tasks.isolated(session.options.limits, () => call(here, neighbor)) catch e {
      // Links are usually down, so only the first failure in a row is news.
      if failures == 0 and not tasks.is_canceled() {
        Log.line("no link to {neighbor.host}:{neighbor.port}: {e}")
      }
    }

    failures = if Clock.monotonic() - began > longest_delay { 0 } else { failures + 1 }
    delay = backoff.delay_after(failures, first_delay, longest_delay)
    if tasks.sleep(delay) is not :woke or listener.is_draining() { return }
  }
}

fn call(here: Hut, neighbor: settings.Peer) {
  socket = net.connect(neighbor.host, neighbor.port)
  var connection = listener.wrap_outgoing(socket.id(), session.options.idle_timeout)
  session.run(edit connection, here, :active)
  connection.flush()
}
