// The stored data, and the rules that every change to it has to follow.
import server/saved_state
import server/store

pub data Body { bytes: List<u8> }

pub type State { bodies: store.Table<Int, Body> = store.Table() }
pub State is store.Tables

pub const database = saved_state.Database<State>.new()

pub State is saved_state.Stored {
  fn rules(_before: State, _after: State, edit _tx: saved_state.Tx) {}
}

// Saves a report, and returns its number.
pub fn State.post(edit self, text: [u8]) -> Int {
  number = @bodies.size() + 1
  @bodies.insert(number, Body { bytes: text })
  number
}
