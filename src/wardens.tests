// Plays a warden in a scene.
import server/scenarios { close, write_bytes }

// Sends a command on a connection of its own. The reply is empty if there wasn't one.
pub fn ask(command: Str, warden: Str = "warden") -> Text {
  reply = write_bytes(warden, "{command}\n", 10s)
  close(warden)
  reply.bytes().utf8_lossy().trim_end()
}

// Uploads a report that begins with `word`.
pub fn upload(to: Str, word: Str, size: Size = 600_000, lifetime: Str = "1h") -> Text {
  ask("UPLOAD {to} {lifetime} {size}\n{word.pad_end(size - 1)}")
}

// The number of each report that a command lists, and up to four bytes of its first word.
pub fn listed(command: Str) -> List<Text> {
  reply = ask(command)
  lines = reply.lines()
  expect lines[0] == "OK {lines.size - 1}"
  lines[1..].map(line => {
    words = line.words().list()
    "{words[0]} {words[4].first_bytes(4)}"
  })
}

// ## Ages

pub fn age_of_first_report() -> Text { ask("READ 1").words().get(3) else panic("it's not there") }

pub fn seconds(word: Str?) -> Int { word?.trim_suffix("s").to_int() else panic("not an age") }

pub fn listed_ages() -> List<Int> {
  ask("INBOX").lines()[1..].map(line => seconds(line.words().get(2)))
}

// An age may be ten seconds higher for each restart, and a scene here takes up to three more.
pub fn are_about(ages: [Int], expected: [Int], restarts: Int = 1) -> Bool {
  if ages.size != expected.size { return false }
  for i, age in ages {
    if not 0 <= age - expected[i] <= 10 * restarts + 3 { return false }
  }

  true
}
