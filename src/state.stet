// The stored data, and the rules that every change to it has to follow.
import server/saved_state
import server/store
import ./age { Mark }

pub data Body { bytes: List<u8> }

pub type State {
  pub readonly mark: Mark? = none,  // none until the hut first saves its time
  bodies: store.Table<Int, Body> = store.Table(),
}

pub State is store.Tables

pub const database = saved_state.Database<State>.new()

pub State is saved_state.Stored {
  // This runs after every change, and nothing is saved if a rule is broken.
  fn rules(before: State, after: State, edit tx: saved_state.Tx) {
    tx.guard_rule("the hut's time never goes back", after.saved_time() >= before.saved_time())
  }
}

fn State.saved_time(self) -> Int { @mark?.time else 0 }

// Two tasks' marks may be saved in either order, so an earlier one is ignored.
pub fn State.advance_to(edit self, mark: Mark) {
  if mark.time >= @saved_time() { @mark = mark }
}

// Saves a report, and returns its number.
pub fn State.post(edit self, text: [u8]) -> Int {
  number = @bodies.size() + 1
  @bodies.insert(number, Body { bytes: text })
  number
}
