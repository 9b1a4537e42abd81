// What a hut does. Each action here reads the time and the store, and applies the rules to them.
import tasks
import ./hut_clock { HutClock }

pub data Hut { clock: HutClock }

// Runs until it's canceled.
pub fn Hut.keep_house(self) {
  loop {
    @clock.save() catch e { Log.line("can't save the hut's time: {e}") }
    if tasks.sleep(hut_clock.save_interval) is not :woke { return }
  }
}
