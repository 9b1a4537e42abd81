// The messages of the TCP convergence layer, version 4 (RFC 9174).
import cursor { Cursor }

pub const version: u8 = 4
pub const contact_header_size = 6

// TLS isn't offered, so the flags are 0.
pub const contact_header: [u8] = ['d', 't', 'n', '!', version, 0]

const max_extensions_size = 64 << 10

// The kind of extension that gives a transfer's total size.
pub const transfer_length: u16 = 1

const end_flag: u8 = 1
const start_flag: u8 = 2
const reply_flag: u8 = 1
const critical_flag: u8 = 1

// In these three, a case's position is its code.
pub type RefuseReason =
  | unknown
  | completed
  | no_resources
  | retransmit
  | not_acceptable
  | extension_failure
  | session_terminating

pub type TermReason =
  | unknown
  | idle_timeout
  | version_mismatch
  | busy
  | contact_failure
  | resource_exhaustion

pub type RejectReason = reserved | type_unknown | unsupported | unexpected

pub data Extension { is_critical: Bool, kind: u16, value: List<u8> }

// SESS_INIT. An MRU is the most that its sender can receive in a segment, or in a transfer.
pub data Init {
  keepalive_seconds: u16,
  segment_mru: u64,
  transfer_mru: u64,
  node_id: List<u8>,
  extensions: List<Extension> = [],
}

// XFER_SEGMENT. Only a transfer's first segment has extensions.
pub data Segment {
  is_start: Bool,
  is_end: Bool,
  transfer: u64,
  extensions: List<Extension> = [],
  bytes: List<u8>,
}

// XFER_ACK. It repeats its segment's flags, and `size` counts all of the transfer so far.
pub data Ack { is_start: Bool, is_end: Bool, transfer: u64, size: u64 }

pub type Message =
  | segment(Segment)
  | ack(Ack)
  | refuse(RefuseReason, transfer: u64)
  | keepalive
  | term(TermReason, is_reply: Bool)
  | reject(RejectReason, code: u8)
  | init(Init)

pub fn Message.code(self) -> u8 {
  match self {
    :segment(_) => 1
    :ack(_) => 2
    :refuse(_, _) => 3
    :keepalive => 4
    :term(_, _) => 5
    :reject(_, _) => 6
    :init(_) => 7
  }
}

// ## Writing

pub fn Message.encode(self) -> List<u8> {
  var out: List<u8> = [@code()]
  match self {
    :segment(segment) => {
      out.push(transfer_flags(segment.is_start, segment.is_end))
      out.put_be64(segment.transfer)
      if segment.is_start { put_extensions(edit out, segment.extensions) }
      out.put_be64(u64(segment.bytes.size))
      out.extend(segment.bytes)
    }
    :ack(ack) => {
      out.push(transfer_flags(ack.is_start, ack.is_end))
      out.put_be64(ack.transfer)
      out.put_be64(ack.size)
    }
    :refuse(reason, transfer) => {
      out.push(u8(Int(reason)))
      out.put_be64(transfer)
    }
    :keepalive => {}
    :term(reason, is_reply) => out.extend([flag_if(is_reply, reply_flag), u8(Int(reason))])
    :reject(reason, code) => out.extend([u8(Int(reason)), code])
    :init(init) => {
      out.put_be16(init.keepalive_seconds)
      out.put_be64(init.segment_mru)
      out.put_be64(init.transfer_mru)
      out.put_be16(u16(init.node_id.size))
      out.extend(init.node_id)
      put_extensions(edit out, init.extensions)
    }
  }

  out
}

fn flag_if(is_set: Bool, flag: u8) -> u8 {
  if is_set { flag } else { 0 }
}

fn transfer_flags(is_start: Bool, is_end: Bool) -> u8 {
  flag_if(is_start, start_flag) | flag_if(is_end, end_flag)
}

fn put_extensions(edit out: List<u8>, extensions: [Extension]) {
  out.put_be32(u32(extensions.sum(extension => 5 + extension.value.size)))
  for extension in extensions {
    out.push(flag_if(extension.is_critical, critical_flag))
    out.put_be16(extension.kind)
    out.put_be16(u16(extension.value.size))
    out.extend(extension.value)
  }
}

// ## Reading

// Returns the peer's version, or none if it doesn't speak this protocol.
pub fn contact_version(header: [u8]) -> u8? { (try header.strip_prefix("dtn!")).first() }

// After any of these, there's no telling where the next message starts.
pub type Unreadable = unknown_type(u8) | too_large | bad_extensions

// Returns the first message and its size, or none if it hasn't all arrived.
pub fn parse(input: [u8], segment_mru: Size) -> (Message, Size)? fails Unreadable {
  claim never panics

  var reader = cursor.new(input)
  message = read_message(edit reader, segment_mru) catch cursor.Error(_) { return none }
  (message, reader.position())
}

fn read_message(edit reader: Cursor, segment_mru: Size) -> Message {
  match reader.u8() {
    1 => {
      (is_start, is_end) = read_transfer_flags(edit reader)
      transfer = reader.be64()
      extensions: List<Extension> = if is_start { read_extensions(edit reader) } else { [] }
      size = reader.be64()
      if size > u64(segment_mru) { fail Unreadable.too_large }
      :segment(Segment { is_start, is_end, transfer, extensions, bytes: reader.bytes(Int(size)) })
    }
    2 => {
      (is_start, is_end) = read_transfer_flags(edit reader)
      :ack(Ack { is_start, is_end, transfer: reader.be64(), size: reader.be64() })
    }
    3 => :refuse(RefuseReason.all.get(reader.u8()) else :unknown, reader.be64())
    4 => :keepalive
    5 => {
      is_reply = (reader.u8() & reply_flag) != 0
      :term(TermReason.all.get(reader.u8()) else :unknown, is_reply)
    }
    6 => :reject(RejectReason.all.get(reader.u8()) else :reserved, reader.u8())
    7 => :init(Init {
      keepalive_seconds: reader.be16(),
      segment_mru: reader.be64(),
      transfer_mru: reader.be64(),
      node_id: read_short_bytes(edit reader),
      extensions: read_extensions(edit reader),
    })
    code => fail Unreadable.unknown_type(code)
  }
}

fn read_transfer_flags(edit reader: Cursor) -> (Bool, Bool) {
  flags = reader.u8()
  ((flags & start_flag) != 0, (flags & end_flag) != 0)
}

fn read_short_bytes(edit reader: Cursor) -> List<u8> {
  size = reader.be16()
  reader.bytes(size)
}

fn read_extensions(edit reader: Cursor) -> List<Extension> {
  size = reader.be32()
  if size > max_extensions_size { fail Unreadable.too_large }
  var items = cursor.new(reader.bytes(size)), extensions = List<Extension>()
  while not items.is_at_end() {
    extensions.push(read_extension(edit items) catch _ { fail Unreadable.bad_extensions })
  }

  extensions
}

fn read_extension(edit reader: Cursor) -> Extension {
  is_critical = (reader.u8() & critical_flag) != 0
  Extension { is_critical, kind: reader.be16(), value: read_short_bytes(edit reader) }
}
