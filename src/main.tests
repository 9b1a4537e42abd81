// These tests run the real main on a simulated network, disk and clock.
import server/scenarios { power_loss, start, write_bytes }

with scenarios

fn with_hut(scenario: fn()) { scenarios.run(main, settings: ["--desk", "8090"], scenario) }

fn ask(command: Str) -> Text {
  write_bytes("warden", "{command}\n", 10s).bytes().utf8_lossy().trim_end()
}

test "a posted report survives a power failure" {
  with_hut(() => {
    expect ask("POST Bridge is out") == "OK 1"
    power_loss()
    start([])
    scenarios.close("warden")
    expect ask("POST Bridge is mended") == "OK 2"
  })
}
