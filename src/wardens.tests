// Plays a warden in a scene.
import server/scenarios { close, power_loss, start, write_bytes }

// Starts the hut called col. Its desk is on the port that a scene calls by default.
pub const col = ["--node", "col", "--desk", "8090", "--listen", "127.0.0.1:4556"]

// Sends a command on a connection of its own. The reply is empty if there wasn't one.
pub fn ask(command: Str, warden: Str = "warden") -> Text {
  reply = write_bytes(warden, "{command}\n", 10s)
  close(warden)
  reply.bytes().utf8_lossy().trim_end()
}

// The number of each report that a command lists, and up to four bytes of its first word.
pub fn listed(command: Str) -> List<Text> {
  reply = ask(command)
  lines = reply.lines()
  expect lines[0] == "OK {lines.size - 1}"
  lines[1..].map(line => {
    words = line.words().list()
    "{words[0]} {words[4].first_bytes(4)}"
  })
}

pub fn cut_power_for(time: Duration) {
  power_loss()
  scenarios.wait(time)
  start([])
}
