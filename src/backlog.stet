// Remembers when the input that a session hasn't handled yet arrived.
import ./age { HutTime }

data Batch { size: Size, arrived: HutTime }

pub type Backlog { batches: Deque<Batch> = Deque() }

pub fn Backlog.new() -> Backlog { Backlog {} }

pub fn Backlog.add(edit self, size: Size, arrived: HutTime) {
  if size > 0 { @batches.push_back(Batch { size, arrived }) }
}

// Removes a message from the front, and returns when its first byte arrived.
pub fn Backlog.remove(edit self, size: Size) -> HutTime {
  began = @batches[0].arrived
  var left = size
  while left > 0 and left >= @batches[0].size {
    left -= @batches[0].size
    @batches.pop_front()
  }

  if left > 0 { @batches[0].size -= left }
  began
}

// Notes that all of it is the start of one message, so that one that trickles in takes no memory.
pub fn Backlog.join(edit self) {
  while @batches.size > 1 {
    last = @batches.pop_back() else never
    @batches[0].size += last.size
  }
}
