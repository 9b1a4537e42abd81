// These tests run the real main on a simulated network, disk and clock.
import tasks
import server/scenarios { move_clock, power_loss, set_disk_fault, start, wait }
import ./wardens { ask, cut_power_for }

with scenarios

fn with_hut(scenario: fn()) { scenarios.run(main, settings: wardens.col, scenario) }

// ## Wardens

test "a warden posts, lists, reads and deletes reports" {
  with_hut(() => {
    expect ask("POST col 1h Bridge is out") == "OK"
    expect ask("UPLOAD dtn://col/snow 1h 9\n1 m\n\u{1b}deep") == "OK\nERR command"
    expect ask("INBOX") == "OK 2\n1 dtn://col/ 0s 13 Bridge is out\n2 dtn://col/ 0s 9 1 m  deep"
    expect ask("INBOX 1") == "OK 1\n2 dtn://col/ 0s 9 1 m  deep"
    expect ask("READ 2") == "OK 2 dtn://col/ 0s 9\n1 m\n\u{1b}deep"
    expect ask("DELETE 2\nDELETE 2\nREAD 2") == "OK\nERR missing\nERR missing"
  })
}

test "the lines after a bad one aren't run" {
  with_hut(() => {
    expect ask("UPLOAD col soon 14\nPOST col 1h x") == "ERR lifetime"
    expect ask("UPLOAD col 1h 4194305\nPOST col 1h x") == "ERR too_long"
    expect ask("INBOX") == "OK 0"
  })
}

test "wardens who post at once each get their report in" {
  with_hut(() => {
    replies = simulate(only: [], () => tasks.map_index(3, i => ask("POST col 1h x", "warden {i}")))
    expect replies == ["OK", "OK", "OK"]
    expect ask("INBOX").starts_with("OK 3\n")
  })
}

test "a report that can't be saved isn't confirmed" {
  with_hut(() => {
    set_disk_fault(:full)
    expect ask("POST col 1h x") == "ERR disk"
    set_disk_fault(:ok)
    expect ask("INBOX") == "OK 0"
  })
}

// ## Time

fn age_of_first_report() -> Text { ask("READ 1").words().get(3) else panic("it's not there") }

test "a report ages and expires by the time that it's held, whatever the calendar says" {
  with_hut(() => {
    expect ask("POST col 64s x") == "OK"
    move_clock(each(24h, -24h))
    wait(63s)
    expect age_of_first_report() == "63s"
    wait(1s)
    expect ask("READ 1\nINBOX") == "ERR missing\nOK 0"
  })
}

test "time spent powered off counts, and a calendar that makes no sense counts as an hour" {
  (jump, age) = each((0s, "183s"), (-48h, "3660s"), (24h * 365 * 50, "3660s"))
  with_hut(() => {
    expect ask("POST col 1d x") == "OK"
    wait(63s)
    power_loss()
    wait(2m)
    move_clock(jump)
    start([])
    expect age_of_first_report() == age
  })
}

test "a restart doesn't make a report younger, even if the calendar loses the last few seconds" {
  with_hut(() => {
    expect ask("POST col 1d x") == "OK"
    wait(64s)
    expect age_of_first_report() == "64s"
    move_clock(-4s)
    cut_power_for(0s)
    expect age_of_first_report() == "70s"
  })
}

test "no age is given out that a restart could take back" {
  with_hut(() => {
    expect ask("POST col 1d x") == "OK"
    set_disk_fault(:full)
    wait(1m)
    expect ask("READ 1") == "ERR disk"
    set_disk_fault(:ok)
    expect age_of_first_report() == "60s"
  })
}
