import codec

// These are from appendix A of RFC 8949.
expect codec.hex(number(23)) == "17"
expect codec.hex(number(24)) == "1818"
expect codec.hex(number(1000)) == "1903e8"
expect codec.hex(number(1_000_000)) == "1a000f4240"
expect codec.hex(number(18_446_744_073_709_551_615)) == "1bffffffffffffffff"
expect codec.hex(bytes([1, 2, 3, 4])) == "4401020304"
expect codec.hex(text("IETF")) == "6449455446"
expect codec.hex(array(25)) == "9819"

test "what's written reads back" (size: u64, value: u64, blob: List<u8>, words: Text) {
  encoded = concat([array(size), number(value), bytes(blob), text(words)])
  var reader = Reader(encoded)
  expect reader.array() == size
  expect reader.number() == value
  expect reader.bytes() == blob
  expect reader.text() == words
  reader.end()
}

test "a string that claims more bytes than there are is refused" {
  input: List<u8> = [0x5b, 0xff, 0xff, 0xff, 0xff, 0xff, 0xff, 0xff, 0xff, 1]
  var reader = Reader(input)
  expect reader.bytes() fails Malformed { expected: "more bytes" }
}

test "a negative number or a reserved size isn't a number" {
  input: List<u8> = [each(0x20, 0x1c, 0x1f), 0, 0]
  var reader = Reader(input)
  expect reader.number() fails Malformed { expected: "an unsigned integer" }
}
