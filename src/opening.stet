// Holds back each of the hut's two listeners until the other is listening too.
//
// A start counts once it has saved the time, and nearly all that a hut does saves it. So nothing
// may run while the start can still fail.
import tasks
import ./hut_clock { HutClock }

const listener_count = 2
const has_listened = tasks.Notify.new()

pub shared port Listeners = Opening { add, are_all_ready }

pub type Opening { ready: Int = 0 }

pub fn Opening.new() -> Opening { Opening {} }

pub fn Opening.add(edit self) {
  @ready += 1
  has_listened.wake_all()
}

pub fn Opening.are_all_ready(self) -> Bool { @ready == listener_count }

// Each listener calls this once it has its port, and before it says so or serves anyone.
pub fn count_start_once_both_listen(clock: HutClock) {
  Listeners.add()
  if not has_listened.wait_until(forever, () => Listeners.are_all_ready()) { return }

  // This is what makes the start count, however soon the hut stops again.
  clock.save() catch e { Log.line("can't save the time: {e}") }
}
