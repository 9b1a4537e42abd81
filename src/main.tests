// Runs the real main on a simulated network, disk and clock, for the tests in scenes/.
import server/rules
import server/scenarios { power_loss, start, wait }
import ./state { State }

// Its inbox and its cargo each have room for one report of 600,000 bytes.
pub const small = ["--storage-mb", "1"]

pub const dateless = ["--ignore-calendar"]

// Its desk is on the port that a scene calls by default.
pub fn arguments(options: [Str] = [], name: Str = "col") -> List<Str> {
  copy ["--node", name, "--desk", "8090", "--listen", "0.0.0.0:4556"][..] + options
}

pub fn with_hut(options: [Str] = [], name: Str = "col", autostart: Bool = true, scene: fn()) {
  scenarios.run(main, autostart: autostart, settings: arguments(options, name), scene)
}

// The hut starts on the data that `fill` makes, which may be too much to give it in a scene.
pub fn with_saved_hut(fill: concurrent fn(edit State), options: [Str] = [], scene: fn()) {
  scenarios.run(() => main_after(fill), settings: arguments(options), scene)
}

fn main_after(fill: concurrent fn(edit State)) -> u8 {
  save(fill) catch _ { panic("the disk works") }
  main()
}

fn save(fill: concurrent fn(edit State)) {
  with saved_state.Store = database.open_in("data", store_options) {
    database.change(rules.no_caller(), (state, _) => fill(edit state))
  }
}

pub fn restart() {
  scenarios.kill()
  start([])
}

pub fn cut_power_for(time: Duration) {
  power_loss()
  wait(time)
  start([])
}
