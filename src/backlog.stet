// Remembers when the input that a session hasn't handled yet arrived.
import ./age { HutTime }

data Chunk { size: Size, arrived: HutTime }

pub type Backlog { chunks: Deque<Chunk> = Deque() }

pub fn Backlog.new() -> Backlog { Backlog {} }

pub fn Backlog.add(edit self, size: Size, arrived: HutTime) {
  if size > 0 { @chunks.push_back(Chunk { size, arrived }) }
}

// Removes a message from the front, and returns when its first byte arrived.
pub fn Backlog.remove(edit self, size: Size) -> HutTime {
  began = @chunks[0].arrived
  var left = size
  while left > 0 and left >= @chunks[0].size {
    left -= @chunks[0].size
    @chunks.pop_front()
  }

  if left > 0 { @chunks[0].size -= left }
  began
}

// Notes that all of it is the start of one message, so that one that trickles in takes no memory.
pub fn Backlog.join(edit self) {
  while @chunks.size > 1 {
    last = @chunks.pop_back() else never
    @chunks[0].size += last.size
  }
}
