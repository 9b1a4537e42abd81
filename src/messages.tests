import codec

fn from_hex(hex: Str) -> List<u8> { codec.from_hex(hex.replace(" ", "")) else panic("not hex") }

test "each message is laid out as RFC 9174 draws it" {
  length = Extension { is_critical: true, kind: 1, value: [9] }
  first = Segment { is_start: true, is_end: false, transfer: 5, extensions: [length], bytes: [7] }
  last = Segment { is_start: false, is_end: true, transfer: 5, bytes: [8] }
  init = Init { keepalive_seconds: 30, segment_mru: 2, transfer_mru: 3, node_id: ['a'] }
  cases: List<(Message, Text)> = [
    (:segment(first), "01 02 0000000000000005 00000006 01 0001 0001 09 0000000000000001 07"),
    (:segment(last), "01 01 0000000000000005 0000000000000001 08"),
    (
      :ack(Ack { is_start: false, is_end: true, transfer: 5, size: 2 }),
      "02 01 0000000000000005 0000000000000002",
    ),
    (:refuse(:no_resources, 5), "03 02 0000000000000005"),
    (:refuse(:session_terminating, 5), "03 06 0000000000000005"),
    (:keepalive, "04"),
    (:term(:contact_failure, true), "05 01 04"),
    (:reject(:unexpected, 7), "06 03 07"),
    (:init(init), "07 001e 0000000000000002 0000000000000003 0001 61 00000000"),
  ]
  for (message, hex) in cases {
    bytes = from_hex(hex)
    expect message.encode() == bytes
    expect parse(bytes + [4], 100) == (message, bytes.size)
    for size in 0..bytes.size { expect parse(bytes[..size], 100) is none }
  }
}

expect contact_version(from_hex("64746e21 04 01")) == 4
expect contact_version("SSH-2.") is none
expect parse([8], 100) fails :unknown_type(8)

// These are refused before their bytes arrive.
expect parse(from_hex("01 00 0000000000000000 0000000000000065"), 100) fails :too_large
expect parse(from_hex("01 02 0000000000000000 ffffffff"), 100) fails :too_large
expect parse(from_hex("01 02 0000000000000000 00000002 0000"), 100) fails :bad_extensions
