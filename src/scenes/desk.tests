// What wardens can do at the desk.
import tasks
import server/scenarios { set_disk_fault, wait, write_bytes }
import ../main { cut_power_for, with_hut }
import ../wardens { ask, listed }

with scenarios

test "a warden posts, lists, reads and deletes reports" {
  with_hut(() => {
    expect ask("POST col 1h Bridge is out") == "OK"
    expect ask("UPLOAD dtn://col/snow 1h 9\n1 m\n\u{1b}deep") == "OK\nERR command"
    expect ask("INBOX") == "OK 2\n1 dtn://col/ 0s 13 Bridge is out\n2 dtn://col/ 0s 9 1 m  deep"
    expect ask("INBOX 1") == "OK 1\n2 dtn://col/ 0s 9 1 m  deep"
    expect ask("READ 2") == "OK 2 dtn://col/ 0s 9\n1 m\n\u{1b}deep"
    expect ask("DELETE 2\nDELETE 2\nREAD 2") == "OK\nERR missing\nERR missing"
  })
}

test "a report for another hut is carried until it expires" {
  with_hut(() => {
    expect ask("POST lake 1m Bridge is out\nINBOX") == "OK\nOK 0"
    cut_power_for(0s)
    expect ask("CARGO").starts_with("OK 1 ")
    wait(1m)
    expect ask("CARGO") == "OK 0 0"
  })
}

test "the lines after a bad one aren't run" {
  with_hut(() => {
    expect ask("UPLOAD col soon 14\nPOST col 1h x") == "ERR lifetime"
    expect ask("UPLOAD col 1h 4194305\nPOST col 1h x") == "ERR too_long"
    expect ask("INBOX") == "OK 0"
  })
}

test "wardens who post at once each get their report in" {
  with_hut(() => {
    replies = simulate(only: [], () => tasks.map_index(3, i => ask("POST col 1h x", "warden {i}")))
    expect replies == ["OK", "OK", "OK"]
    expect ask("INBOX").starts_with("OK 3\n")
  })
}

test "a report that can't be saved isn't confirmed" {
  with_hut(() => {
    set_disk_fault(:full)
    expect ask("POST col 1h x") == "ERR disk"
    set_disk_fault(:ok)
    expect ask("INBOX") == "OK 0"
  })
}

test "a list has up to 1,000 reports, and the next page has the rest" {
  set_time_limit(120s)
  with_hut(() => {
    for _ in 0..1001 { expect ask("POST all 1d x") == "OK" }
    for command in ["INBOX", "NOTICES"] {
      expect listed(command) == List.filled_by(1000, i => "{i + 1} x")
      expect listed("{command} 1000") == ["1001 x"]
    }
  })
}

test "a preview leaves out a character that it would cut in two" {
  start = "x".repeat(79)
  with_hut(() => {
    expect ask("POST col 1h {start}é!") == "OK"
    expect ask("INBOX") == "OK 1\n1 dtn://col/ 0s 82 {start}"
    expect ask("READ 1") == "OK 1 dtn://col/ 0s 82\n{start}é!"
  })
}

test "a line that's too long closes the connection, and the next isn't run" {
  with_hut(() => {
    reply = write_bytes("wordy", "POST col 1h {"x".repeat(70_000)}\nPOST col 1h Ice\n", 10s)
    expect reply.bytes() == "ERR too_long\n" and reply.is_closed()
    expect ask("INBOX") == "OK 0"
  })
}
