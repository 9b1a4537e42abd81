// The wardens' desk: a line protocol for posting and reading reports. README.md lists its commands.
import net
import server/listener
import server/rules
import ./hut { Hut }
import ./state { database }

const max_line_size = 64 << 10

pub const options: listener.Options = listener.Options { idle_timeout: 10m, shutdown_timeout: 4s }

pub fn handle_connection(edit connection: listener.Connection, hut: Hut) {
  loop {
    connection.mark_idle()
    line = connection.read_line(max_line_size)

    if line == "TIME" {
      time = hut.clock.now() catch _ { return connection.send("ERR down\n") }
      connection.send("OK {time}\n")
      continue
    }

    // The client may be speaking another protocol, so its later lines mustn't run as commands.
    text = line.strip_prefix("POST ") else return connection.send("ERR unknown\n")
    number = database.change(rules.no_caller(), (state, _) => state.post(text)) catch e {
      Log.line("can't save a report: {e}")
      return connection.send("ERR down\n")
    }

    connection.send("OK {number}\n")
  }
}

pub fn send_goodbye(_socket: net.Conn, _reason: listener.EndReason) {}
