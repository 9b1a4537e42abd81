// The part of CBOR (RFC 8949) that bundles use: unsigned integers, strings and arrays.
must not panic

// The input isn't what the format calls for. `expected` says what that was.
pub data Malformed { expected: Text }

table Kind | major_type: u8 | description: Str {
  number   | 0              | "an unsigned integer"
  bytes    | 2              | "a byte string"
  text     | 3              | "a text string"
  array    | 4              | "an array"
}

// These open and close an array of indefinite length.
pub const array_start: u8 = 0x9f
pub const array_end: u8 = 0xff

// ## Writing

// Uses the shortest form, as RFC 9171 requires.
fn head(kind: Kind, argument: u64) -> List<u8> {
  claim 1 <= result.size <= if argument < 24 { 1 } else { 9 }

  major = kind.major_type << 5
  if argument < 24 { return [major | u8(argument)] }
  if argument < 1 << 8 { return [major | 24, u8(argument)] }
  if argument < 1 << 16 { return concat([[major | 25], u16(argument).be_bytes()]) }
  if argument < 1 << 32 { return concat([[major | 26], u32(argument).be_bytes()]) }
  concat([[major | 27], argument.be_bytes()])
}

pub fn number(value: u64) -> List<u8> { head(:number, value) }

pub fn bytes(value: [u8]) -> List<u8> { concat([head(:bytes, u64(value.size)), value]) }

pub fn text(value: Str) -> List<u8> { concat([head(:text, u64(value.size)), value]) }

// The start of an array, which `size` items have to follow.
pub fn array(size: u64) -> List<u8> { head(:array, size) }

// ## Reading

pub type Reader { pub readonly rest: [u8] }

pub fn Reader.new(input: [u8]) -> Reader { Reader { rest: input } }

// Consumes the next byte only if it's this one.
pub fn Reader.skip_if(edit self, byte: u8) -> Bool {
  claim @rest.size <= old @rest.size

  if @rest.first() != byte { return false }
  @rest = @rest[1..]
  true
}

fn Reader.next_bytes(edit self, size: u64) -> [u8] {
  claim @rest.size <= old @rest.size
  claim if succeeds { result.size == size }

  if size > u64(@rest.size) { fail Malformed { expected: "more bytes" } }
  taken = @rest[..Int(size)]
  @rest = @rest[Int(size)..]
  taken
}

// Also accepts an argument that's longer than it needs to be.
fn Reader.head(edit self, kind: Kind) -> u64 {
  first = @next_bytes(1)[0]
  info = first & 31
  if (first >> 5) != kind.major_type or info > 27 { fail Malformed { expected: kind.description } }
  if info < 24 { return u64(info) }

  var argument = u64(0)
  for byte in @next_bytes(u64(1) << (info - 24)) { argument = (argument <<% 8) | u64(byte) }
  argument
}

pub fn Reader.number(edit self) -> u64 { @head(:number) }

pub fn Reader.bytes(edit self) -> [u8] { @next_bytes(@head(:bytes)) }

pub fn Reader.text(edit self) -> Str {
  @next_bytes(@head(:text)).utf8() else fail Malformed { expected: "UTF-8" }
}

// Reads the start of an array, and returns how many items follow.
pub fn Reader.array(edit self) -> u64 { @head(:array) }

pub fn Reader.pair(edit self) {
  if @array() != 2 { fail Malformed { expected: "an array of two items" } }
}

pub fn Reader.end(self) {
  if not @rest.is_empty() { fail Malformed { expected: "nothing more" } }
}
