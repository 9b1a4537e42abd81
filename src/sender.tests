import ./age { Life }
import ./reassembly { Span }
import ./samples { report }

const load = Load { parcel: 3, kind: :ordinary, part: Span { start: 0, end: 1 } }

fn sending(segment_mru: u64) -> Sender {
  var sender = Sender(segment_mru)
  sender.begin(Offer { load, bundle: report("lake", "x"), life: Life.on_arrival(1000, 0, 0) })
  sender
}

fn ack(size: u64, is_end: Bool = false, transfer: u64 = 0) -> Ack {
  Ack { is_start: false, is_end, transfer, size }
}

type Mru = u64 where 1 <= it <= 100

test "segments fit the MRU, and add up to the bundle" (mru: Mru) {
  var sender = sending(mru), bytes = List<u8>()
  while sender.next_segment() is some(segment) {
    expect u64(segment.bytes.size) <= mru and segment.is_start == bytes.is_empty()
    bytes.extend(segment.bytes)
    outcome = sender.acknowledge(ack(u64(bytes.size), segment.is_end))
    expect outcome == if segment.is_end { :taken(load) } else { :nothing_yet }
  }

  expect bytes == report("lake", "x").encode() and not sender.is_busy()
}

test "only eight segments go unanswered" {
  var sender = sending(2)
  for _ in 0..8 { expect sender.next_segment() is not none }
  expect sender.next_segment() is none
  expect sender.acknowledge(ack(2)) == :nothing_yet
  expect sender.next_segment() is not none
}

test "an acknowledgment of what wasn't sent, or an early final one, isn't believed" {
  var sender = sending(2)
  _ = sender.next_segment()
  size = u64(report("lake", "x").encode().size)
  expect sender.acknowledge(each(ack(size, true), ack(2, true), ack(2, transfer: 1))) == :unexpected
  expect sender.is_busy()
}

test "a refusal ends a transfer, and its echoes are ignored" {
  var sender = sending(2)
  expect sender.refuse(:no_resources, 0) == :postponed(load)
  expect sender.refuse(:no_resources, 0) == :nothing_yet
  expect sender.next_segment() is none
}
