// These tests run the real main on a simulated network, disk and clock.
import server/scenarios { move_clock, power_loss, start, wait, write_bytes }

with scenarios

fn with_hut(scenario: fn()) { scenarios.run(main, settings: ["--desk", "8090"], scenario) }

fn ask(command: Str) -> Text {
  write_bytes("warden", "{command}\n", 10s).bytes().utf8_lossy().trim_end()
}

test "a posted report survives a power failure" {
  with_hut(() => {
    expect ask("POST Bridge is out") == "OK 1"
    power_loss()
    start([])
    scenarios.close("warden")
    expect ask("POST Bridge is mended") == "OK 2"
  })
}

fn hut_seconds() -> Int {
  (ask("TIME").trim_prefix("OK ").to_int() else panic("no time")) / 1000
}

test "the hut's time ignores the calendar while it runs, and never goes back at a restart" {
  with_hut(() => {
    wait(63s)
    move_clock(24h)
    expect hut_seconds() == 63
    power_loss()
    move_clock(-48h)
    start([])
    scenarios.close("warden")
    expect hut_seconds() == 3660
  })
}
