import codec

fn from_hex(hex: Str) -> List<u8> { codec.from_hex(hex) else panic("not hex") }

// These blocks were put together by hand, and their CRCs worked out bit by bit.
const primary_hex = "89070001820282010282028202018201008200182a1a000f424042b7c2"
const age_hex = "86070201024319012c444aeb6a21"
const payload_hex = "8601010002426869441ff585a4"

fn with_blocks(blocks: Str) -> List<u8> { from_hex("9f{primary_hex}{blocks}ff") }

fn sample() -> Bundle {
  primary = Primary {
    checksum: :crc16,
    destination: :ipn(1, 2),
    source: :ipn(2, 1),
    sequence: 42,
    lifetime_ms: 1_000_000,
  }

  Bundle { primary, age_ms: 300, payload: copy "hi".bytes }
}

expect sample().encode() == with_blocks(age_hex + payload_hex)
expect decode(with_blocks(age_hex + payload_hex)) == sample()

test "a bundle with one bit flipped is refused" {
  intact = sample().encode()
  for at in 0..intact.size {
    for bit in 0..8 {
      var damaged = copy intact
      damaged[at] ^= u8(1) << bit
      expect decode(damaged) fails Malformed { .. }
    }
  }
}

test "a bundle that's cut short or has more after it is refused" {
  intact = sample().encode()
  for size in 0..intact.size { expect decode(intact[..size]) fails Malformed { .. } }
  expect decode(intact + [0]) fails Malformed { expected: "nothing more" }
}

test "blocks that break the format's rules are refused" {
  (blocks, expected) = each(
    (payload_hex, "a creation time or an age"),
    (payload_hex + age_hex, "the payload to be last"),
    (age_hex + "85070300004100" + payload_hex, "one age"),
    (age_hex + "85182a02000040" + payload_hex, "a new number for each block"),
    (age_hex + "85182a03040040" + payload_hex, "no essential block of unknown type"),
    (age_hex + "850103000040", "the payload to be block 1"),
  )
  _ = decode(with_blocks(blocks)) catch e {
    expect e.expected == expected
    return
  }

  panic("it was accepted")
}

test "an unknown block is kept, unless it asks to be discarded" {
  decoded = decode(with_blocks(age_hex + "85182a0310004101" + "85182b0400004102" + payload_hex))
  expect decoded.unknown_blocks == [Block { kind: 43, number: 4, flags: 0, contents: [2] }]
}

test "a fragment that reaches past its report's end is refused" {
  var fragment = sample()
  fragment.primary.fragment = Fragment { offset: 4, total: 5 }
  expect decode(fragment.encode()) fails Malformed {
    expected: "a fragment to be inside its report",
  }
}

test "what's written reads back" (
  primary: Primary,
  age: u64,
  previous_node: Endpoint?,
  hops: Hops?,
  payload: List<u8>,
) {
  var original = Bundle { primary, age_ms: age, previous_node, hops, payload }
  original.primary.flags &= ~is_fragment_flag
  original.unknown_blocks = [Block { kind: 200, number: 3, flags: 1, contents: payload }]
  if original.place().offset + payload.size > original.place().total {
    expect decode(original.encode()) fails Malformed { .. }
  } else {
    expect decode(original.encode()) == original
  }
}
