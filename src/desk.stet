// The wardens' desk: a line protocol for posting and reading reports. README.md lists its commands.
import error
import net
import server/listener
import ./admission { max_report_size }
import ./commands { Command, Envelope }
import ./hut { Hut }
import ./inbox { Report }

const max_line_size = 64 << 10
const max_listed = 1000
const preview_size = 80

pub const options: listener.Options = listener.Options {
  idle_timeout: 10m,
  shutdown_timeout: 4s,
  files_per_connection: 0,
  memory_per_connection: max_line_size,
}

pub fn handle_connection(edit connection: listener.Connection, here: Hut) {
  loop {
    connection.mark_idle()
    line = connection.read_line(max_line_size)

    // What follows a bad line may be a report or another protocol, and mustn't run as commands.
    command = commands.parse(line) catch mistake { return connection.send("ERR {mistake.name}\n") }
    if command is :upload(_, size) and size > max_report_size { fail listener.EndReason.too_long }
    reply = run(edit connection, here, command) catch error.Error(e) {
      Log.line("can't save a change: {e}")
      return connection.send("ERR disk\n")
    }

    connection.send(reply + ['\n'])
  }
}

pub fn send_goodbye(socket: net.Conn, reason: listener.EndReason) {
  if reason is :too_long { _ = Net.write(socket, "ERR too_long\n") }
}

fn run(edit connection: listener.Connection, here: Hut, command: Command) -> List<u8> {
  reply: Text = match command {
    :post(envelope, text) => post(here, envelope, text)
    :upload(envelope, size) => post(here, envelope, connection.read_exact(Int(size)))
    :list(listing, after) => {
      reports = here.list(listing, after, max_listed, preview_size)
      "OK {reports.size}" + reports.map(it => "\n{heading(it)} {preview(it.bytes)}").join("")
    }
    :show(number) => {
      connection.reserve_memory(3 * max_report_size)
      if here.report(number) is some(it) { return concat(["OK {heading(it)}\n", it.bytes]) }
      "ERR missing"
    }
    :delete(number) => if hut.delete(number) { "OK" } else { "ERR missing" }
    :cargo => {
      (count, size) = hut.load()
      "OK {count} {size}"
    }
    :downtime(time) => if here.correct_downtime(time) { "OK" } else { "ERR downtime" }
  }

  reply.into_bytes()
}

fn post(here: Hut, envelope: Envelope, text: [u8]) -> Text {
  claim if succeeds and result == "OK" { Hut.post returned :kept }

  verdict = here.post(envelope.to, envelope.lifetime_ms, text)
  if verdict is :kept { "OK" } else { "ERR {verdict.name}" }
}

fn heading(report: Report) -> Text {
  "{report.number} {report.source} {report.age_ms / 1000}s {report.size}"
}

// A report from elsewhere mustn't be able to add a line to the list, or control a terminal.
fn preview(start: [u8]) -> Text {
  var shown = ""
  for char in start.trim_partial_char().utf8_lossy().chars {
    shown.push_char(if char.is_unsafe_to_print() or char.is_space() { ' ' } else { char })
  }

  shown
}
