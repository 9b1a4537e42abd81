// Bundles, and how they're encoded (RFC 9171, section 4).
import crc
import ./cbor { Malformed, Reader }
import ./endpoint { Endpoint }

const version = 7
const max_unknown_blocks = 64

// A bundle's flags.
const is_fragment_flag: u64 = 0x01
const is_admin_record_flag: u64 = 0x02
const must_not_fragment_flag: u64 = 0x04

// A block's flags.
const replicate_flag: u64 = 0x01
const delete_bundle_if_unknown_flag: u64 = 0x04
const discard_if_unknown_flag: u64 = 0x10

// The types of block that are known here. The payload's block number is always 1 too.
const payload_block = 1
const previous_node_block = 6
const age_block = 7
const hop_count_block = 10

pub table Checksum | code: u64 | size: Size {
  absent           | 0         | 0
  crc16            | 1         | 2
  crc32c           | 2         | 4
}

// Where a fragment's payload belongs in the whole report, and the size of that.
pub data Fragment { offset: Size, total: Size }

pub data Primary {
  flags: u64 = 0,  // without the fragment flag, which `fragment` stands for
  checksum: Checksum = :crc32c,
  destination: Endpoint,
  source: Endpoint,
  report_to: Endpoint = :nowhere,
  created: u64 = 0,  // 0 if the source has no accurate clock
  sequence: u64,
  lifetime_ms: u64,
  fragment: Fragment? = none,
}

pub data Hops { limit: u64, count: u64 }
pub data Block { kind: u64, number: u64, flags: u64, contents: List<u8> }

pub data Bundle {
  primary: Primary,
  age_ms: u64?,
  previous_node: Endpoint? = none,
  hops: Hops? = none,
  unknown_blocks: List<Block> = [],
  payload: List<u8>,
}

pub fn Primary.is_admin_record(self) -> Bool { (@flags & is_admin_record_flag) != 0 }

pub fn Primary.may_fragment(self) -> Bool { (@flags & must_not_fragment_flag) == 0 }

pub fn Block.is_in_every_fragment(self) -> Bool { (@flags & replicate_flag) != 0 }

// Where the payload belongs in its report. A whole bundle is its own only fragment.
pub fn Bundle.place(self) -> Fragment {
  claim match @primary.fragment {
    some(fragment) => result == fragment
    none => result.offset == 0 and result.total == @payload.size
  }

  @primary.fragment else Fragment { offset: 0, total: @payload.size }
}

// ## Checksums

const x25 = crc.Crc.of(0x8408)

// `before` is a block up to the checksum's value, which is counted as zeros.
fn Checksum.of(self, before: [u8]) -> List<u8> {
  claim result.size == @size

  match self {
    :absent => []
    :crc16 => {
      register = x25.update_raw(x25.update_raw(0xffff, before), [0, 0])
      concat([u16.wrap(~register).be_bytes()])
    }
    :crc32c => concat([crc.crc32c(crc.crc32c(0, before), [0, 0, 0, 0]).be_bytes()])
  }
}

fn Checksum.item_count(self) -> u64 {
  if self is :absent { 0 } else { 1 }
}

// ## Writing

// Enough bytes for everything but the payload, when a bundle is sent by `from`.
pub spec fn Bundle.allowance(self, from: Endpoint) -> Int {
  300 + @primary.name_size() + from.name_size() + blocks_allowance(@unknown_blocks)
}

pub spec fn Primary.name_size(self) -> Int {
  @destination.name_size() + @source.name_size() + @report_to.name_size()
}

pub spec fn blocks_allowance(blocks: [Block]) -> Int {
  blocks.sum(block => 43 + block.contents.size)
}

pub fn Bundle.encode(self) -> List<u8> {
  claim 0 < result.size <= @allowance(@previous_node else :nowhere) + @payload.size

  var known = List<(u64, List<u8>)>()
  if @previous_node is some(node) { known.push((previous_node_block, node.encode())) }
  if @age_ms is some(age) { known.push((age_block, cbor.number(age))) }
  if @hops is some(hops) {
    contents = concat([cbor.array(2), cbor.number(hops.limit), cbor.number(hops.count)])
    known.push((hop_count_block, contents))
  }

  var out: List<u8> = [cbor.array_start], number = u64(payload_block)
  out.append(@primary.encode())
  spec start = out.size
  for done, (kind, contents) in known {
    invariant 0 < out.size <= start + known[..done].sum(block => 27 + block.1.size)

    number += 1
    while @unknown_blocks.any(block => block.number == number) { number += 1 }
    out.append(encode_block(kind, number, replicate_flag, contents))
  }

  spec after_known = out.size
  for done, block in @unknown_blocks {
    invariant 0 < out.size <= after_known + blocks_allowance(@unknown_blocks[..done])

    out.append(encode_block(block.kind, block.number, block.flags, block.contents))
  }

  out.append(encode_block(payload_block, payload_block, 0, @payload))
  out.push(cbor.array_end)
  out
}

fn Primary.item_count(self) -> u64 {
  @checksum.item_count() + if @fragment is none { 8 } else { 10 }
}

fn Primary.encode(self) -> List<u8> {
  claim result.size <= 126 + @name_size()

  var out = concat([
    cbor.array(@item_count()),
    cbor.number(version),
    cbor.number(if @fragment is none { @flags } else { @flags | is_fragment_flag }),
    cbor.number(@checksum.code),
    @destination.encode(),
    @source.encode(),
    @report_to.encode(),
    cbor.array(2),
    cbor.number(@created),
    cbor.number(@sequence),
    cbor.number(@lifetime_ms),
  ])
  if @fragment is some(fragment) {
    out.append(cbor.number(u64(fragment.offset)))
    out.append(cbor.number(u64(fragment.total)))
  }

  with_checksum(out, @checksum)
}

fn encode_block(kind: u64, number: u64, flags: u64, contents: [u8]) -> List<u8> {
  claim result.size <= contents.size + if kind < 24 and flags < 24 { 27 } else { 43 }

  fields = concat([
    cbor.array(6),
    cbor.number(kind),
    cbor.number(number),
    cbor.number(flags),
    cbor.number(Checksum.crc32c.code),
    cbor.bytes(contents),
  ])
  with_checksum(fields, :crc32c)
}

fn with_checksum(take block: List<u8>, checksum: Checksum) -> List<u8> {
  claim result.size <= old block.size + 5

  if checksum is :absent { return block }
  block.append(cbor.bytes(List.filled(checksum.size, u8(0))))
  block.truncate(block.size - checksum.size)
  block.append(checksum.of(block))
  block
}

// ## Reading

pub fn decode(input: [u8]) -> Bundle fails Malformed {
  claim never panics
  claim if succeeds {
    result.place().offset + result.payload.size <= result.place().total
  }

  var reader = Reader(input)
  check(reader.skip_if(cbor.array_start), "an array of blocks")
  var bundle = Bundle { primary: decode_primary(edit reader), age_ms: none, payload: [] }
  var numbers = Set.of([u64(0), payload_block])
  var block = decode_block(edit reader)
  while block.kind != payload_block {
    check(numbers.add(block.number), "a new number for each block")
    bundle.add_extension(block)

    // Known blocks don't count, since a hut may add some to a bundle that it has accepted.
    check(bundle.unknown_blocks.size <= max_unknown_blocks, "fewer blocks")
    block = decode_block(edit reader)
  }

  check(block.number == payload_block, "the payload to be block 1")
  check(reader.skip_if(cbor.array_end), "the payload to be last")
  reader.end()
  bundle.payload = take block.contents
  check(bundle.primary.created != 0 or bundle.age_ms is not none, "a creation time or an age")
  place = bundle.place()
  check(place.offset + bundle.payload.size <= place.total, "a fragment to be inside its report")
  bundle
}

fn check(holds: Bool, expected: Str) {
  if not holds { fail Malformed { expected } }
}

fn decode_primary(edit reader: Reader) -> Primary {
  start = reader.rest
  item_count = reader.array()
  check(reader.number() == version, "version 7")
  flags = reader.number()
  checksum = decode_checksum_type(edit reader)
  destination = endpoint.decode(edit reader)
  source = endpoint.decode(edit reader)
  report_to = endpoint.decode(edit reader)
  reader.pair()
  var primary = Primary {
    flags: flags & ~is_fragment_flag,
    checksum,
    destination,
    source,
    report_to,
    created: reader.number(),
    sequence: reader.number(),
    lifetime_ms: reader.number(),
  }

  if (flags & is_fragment_flag) != 0 {
    primary.fragment = Fragment {
      offset: decode_size(edit reader),
      total: decode_size(edit reader),
    }
  }

  check(item_count == primary.item_count(), "the primary block's fields")
  verify_checksum(edit reader, start, checksum)
  primary
}

fn decode_size(edit reader: Reader) -> Size {
  Size.of(reader.number()) else fail Malformed { expected: "a smaller report" }
}

fn decode_block(edit reader: Reader) -> Block {
  start = reader.rest
  item_count = reader.array()
  kind = reader.number()
  number = reader.number()
  flags = reader.number()
  checksum = decode_checksum_type(edit reader)
  check(item_count == 5 + checksum.item_count(), "a block's fields")
  block = Block { kind, number, flags, contents: reader.bytes() }
  verify_checksum(edit reader, start, checksum)
  block
}

fn decode_checksum_type(edit reader: Reader) -> Checksum {
  code = reader.number()
  Checksum.all.first_where(it => it.code == code) else fail Malformed { expected: "a CRC type" }
}

// `start` is the input from the beginning of the block.
fn verify_checksum(edit reader: Reader, start: [u8], checksum: Checksum) {
  if checksum is :absent { return }
  given = reader.bytes()
  before = start[..start.size - reader.rest.size - given.size]
  check(given == checksum.of(before), "a matching CRC")
}

fn Bundle.add_extension(edit self, block: Block) {
  var reader = Reader(block.contents)
  if block.kind == previous_node_block {
    check(@previous_node is none, "one previous node")
    @previous_node = endpoint.decode(edit reader)
  } else if block.kind == age_block {
    check(@age_ms is none, "one age")
    @age_ms = reader.number()
  } else if block.kind == hop_count_block {
    check(@hops is none, "one hop count")
    reader.pair()
    @hops = Hops { limit: reader.number(), count: reader.number() }
  } else {
    check((block.flags & delete_bundle_if_unknown_flag) == 0, "no essential block of unknown type")
    if (block.flags & discard_if_unknown_flag) == 0 { @unknown_blocks.push(block) }
    return
  }

  reader.end()
}
