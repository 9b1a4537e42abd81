// Plays a neighboring hut in a scene. Its connection has the same name as it does.
import server/scenarios { close, connect_to, wait, write_bytes }
import ./bundle { Bundle }
import ./messages { Ack, Init, Message, Segment }
import ./samples { age_in_seconds }

pub fn init(name: Str, segment_mru: u64 = 1 << 20, transfer_mru: u64 = 1 << 30) -> Init {
  Init { keepalive_seconds: 0, segment_mru, transfer_mru, node_id: "dtn://{name}/".into_bytes() }
}

pub fn parse_all(bytes: [u8]) -> List<Message> {
  var found = List<Message>(), rest = bytes
  while (messages.parse(rest, 1 << 20) catch _ { panic("unreadable") }) is some((message, size)) {
    found.push(message)
    rest = rest[size..]
  }

  found
}

// Sends the messages, and returns those that arrive within a second.
pub fn tell(name: Str, said: [Message]) -> List<Message> {
  parse_all(write_bytes(name, said.flat_map(message => message.encode()), 1s).bytes())
}

pub fn hear(name: Str) -> List<Message> { tell(name, []) }

pub fn dial(name: Str) { connect_to(name, 4556) }

// Sets up a session, and returns what the hut says after its SESS_INIT.
pub fn join_with(name: Str, offer: Init) -> List<Message> {
  dial(name)
  expect write_bytes(name, messages.contact_header, 1s).bytes() == messages.contact_header
  heard = tell(name, [:init(offer)])
  expect heard.first() is some(:init(_))
  heard[1..]
}

pub fn join(name: Str) -> List<Message> { join_with(name, init(name)) }

pub fn hang_up(name: Str) {
  close(name)
  wait(1s)
}

// A transfer in one segment.
pub fn transfer(id: u64, carried: Bundle) -> Message {
  :segment(Segment { is_start: true, is_end: true, transfer: id, bytes: carried.encode() })
}

// Sends a bundle to the hut, and returns whether it got its final acknowledgment.
pub fn bring(name: Str, carried: Bundle) -> Bool {
  ack = Ack { is_start: true, is_end: true, transfer: 0, size: u64(carried.encode().size) }
  tell(name, [transfer(0, carried)]).has(:ack(ack))
}

// Returns whether the hut refused the transfer as Not Acceptable.
pub fn is_unacceptable(name: Str, carried: Bundle) -> Bool {
  tell(name, [transfer(0, carried)]) == [:refuse(:not_acceptable, 0)]
}

// The bundle in a transfer of one segment, which has to be all that was heard.
pub fn offered(heard: [Message]) -> Bundle {
  [:segment(segment)] = heard else panic("not one segment")
  bundle.decode(segment.bytes) catch _ { panic("not a bundle") }
}

// Acknowledges such a transfer, and returns what the hut says next.
pub fn accept(name: Str, heard: [Message]) -> List<Message> {
  [:segment(segment)] = heard else panic("not one segment")
  size = u64(segment.bytes.size)
  tell(name, [:ack(Ack { is_start: true, is_end: true, transfer: segment.transfer, size })])
}

// Sets up a session, and accepts every bundle that's offered.
pub fn collect(name: Str) -> List<Bundle> {
  var heard = join(name), taken = List<Bundle>()
  while not heard.is_empty() {
    taken.push(offered(heard))
    heard = accept(name, heard)
  }

  taken
}

// The same, but returns their ages in seconds.
pub fn passed_ages(neighbor: Str) -> List<Int> {
  collect(neighbor).map(it => Int(age_in_seconds(it) else panic("it has no age")))
}

// Sends a bundle that needs many segments, and returns the hut's answer to the last.
pub fn send_large(name: Str, carried: Bundle) -> Message {
  encoded = carried.encode()
  chunks = encoded.chunks(60_000).list()
  var heard = List<Message>()
  for i, bytes in chunks {
    segment = Segment { is_start: i == 0, is_end: i == chunks.size - 1, transfer: 0, bytes }
    heard = tell(name, [:segment(segment)])
  }

  [answer] = heard else panic("not one answer")
  answer
}

// Accepts a transfer of many segments, of which the first have been heard.
pub fn receive_large(name: Str, heard: [Message]) -> Bundle {
  var unanswered = copy heard, bytes = List<u8>()
  loop {
    :segment(segment) = unanswered.remove(0) else panic("not a segment")
    Segment { is_start, is_end, .. } = segment
    bytes.extend(segment.bytes)
    ack = Ack { is_start, is_end, transfer: segment.transfer, size: u64(bytes.size) }
    unanswered.append(tell(name, [:ack(ack)]))
    if is_end {
      return bundle.decode(bytes) catch _ { panic("not a bundle") }
    }
  }
}
