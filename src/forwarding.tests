import ./bundle { Block }
import ./reassembly { Piece }
import ./samples { fragment, node, report }

const life = Life.on_arrival(1000, 200, 50)

fn leaving(mru: u64 = 1 << 20, now: HutTime = 350) -> Trip {
  Trip { from: node("col"), to: node("lake"), mru, now }
}

test "a bundle leaves with its age, its hop count and its previous node brought up to date" {
  held = Bundle { ..report("lake", "x"), hops: Hops { limit: 5, count: 1 } }
  expect prepare(held, life, 0, leaving())
    == Bundle { ..held, age_ms: 500, previous_node: node("col"), hops: Hops { limit: 5, count: 2 } }
  expect prepare(held, life, 0, leaving(now: 851)) is none
}

test "a bundle that mustn't be fragmented goes whole or not at all" {
  var held = report("lake", List.filled(300, u8(1)))
  held.primary.flags = 4
  size = u64((prepare(held, life, 0, leaving()) else panic("it fits")).encode().size)
  expect prepare(held, life, 0, leaving(mru: size))?.payload == held.payload
  expect prepare(held, life, 0, leaving(mru: size - 1)) is none
}

expect prepare(report("lake", "abc"), life, 0, leaving(mru: 20)) is none
expect prepare(report("lake", ""), life, 0, leaving(mru: 20)) is none

test "later fragments have only the blocks that ask to be in every one" {
  once = Block { kind: 40, number: 2, flags: 0, contents: [] }
  always = Block { kind: 41, number: 3, flags: 1, contents: [] }
  held = Bundle { ..report("lake", List.filled(300, u8(1))), unknown_blocks: [once, always] }
  expect prepare(held, life, 0, leaving(mru: 200))?.unknown_blocks == [once, always]
  expect prepare(held, life, 9, leaving(mru: 200))?.unknown_blocks == [always]
  expect cut(held, Span { start: 0, end: 9 }).unknown_blocks == [once, always]
  expect cut(held, Span { start: 9, end: 300 }).unknown_blocks == [always]
}

type Mru = u64 where 120 <= it <= 600
type Length = Int where 1 <= it <= 700

test "fragments of a fragment fit the MRU, and add up to the report" (mru: Mru, size: Length) {
  whole = report("lake", List.filled_by(size + 30, i => u8.wrap(i * 7)))
  held = fragment(whole, 30, whole.payload.size)
  var pieces: List<Piece> = [Piece { offset: 0, bytes: whole.payload[..30] }], taken = 0
  while taken < size {
    wire = (prepare(held, life, taken, leaving(mru)) else panic("there's room")).encode()
    expect u64(wire.size) <= mru
    arrival = bundle.decode(wire)
    pieces.push(Piece { offset: arrival.place().offset, bytes: arrival.payload })
    taken += arrival.payload.size
  }

  expect reassembly.assemble(pieces, whole.payload.size) == whole.payload
}
