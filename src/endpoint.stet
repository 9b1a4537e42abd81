// Endpoint IDs, which name where a bundle is from or going (RFC 9171, section 4.2.5).
must not panic

import server/store
import ./cbor { Malformed, Reader }

const max_part_size = 255
const dtn_scheme = 1
const ipn_scheme = 2

// Names are shown to wardens, so they have only visible characters.
pub type Service = Text where it.size <= max_part_size and it.bytes.all(byte => byte is '!'..='~')
pub type NodeName = Service where not it.is_empty() and not it.has('/')

pub type Endpoint =
  | nowhere                 // dtn:none
  | dtn(NodeName, Service)  // dtn://node/service
  | ipn(u64, u64)           // ipn:node.service

pub Endpoint is store.Row

// Where a notice is addressed.
pub const all_huts: Endpoint = :dtn("all", "~huts")

pub Endpoint is Shown {
  fn text(self) -> Text {
    match self {
      :nowhere => "dtn:none"
      :dtn(node, service) => "dtn://{node}/{service}"
      :ipn(node, service) => "ipn:{node}.{service}"
    }
  }
}

// The ID of the node that this endpoint is on.
pub fn Endpoint.node(self) -> Endpoint {
  match self {
    :nowhere => :nowhere
    :dtn(node, _) => :dtn(node, "")
    :ipn(node, _) => :ipn(node, 0)
  }
}

// So a report is never taken to be for another hut than its own.
pub proof fn nodes_are_told_apart(a: Endpoint, b: Endpoint) {
  claim (a.node() == b.node()) == match (a, b) {
    (:dtn(one, _), :dtn(other, _)) => one == other
    (:ipn(one, _), :ipn(other, _)) => one == other
    else => a is :nowhere and b is :nowhere
  }
}

pub fn Endpoint.is_node(self) -> Bool { self is not :nowhere and self == @node() }

// Reads a URI. A bare name, such as `col`, is short for `dtn://col/`.
pub fn parse(uri: Str) -> Endpoint? {
  match uri.cut(':') {
    (name, none) => :dtn(try NodeName.of(name), "")
    ("dtn", some("none")) => :nowhere
    ("dtn", some(path)) => parse_dtn_path(path)
    ("ipn", some(numbers)) => {
      (node, service) = numbers.cut('.')
      :ipn(try node.to_u64(), try (try service).to_u64())
    }
    else => none
  }
}

fn parse_dtn_path(path: Str) -> Endpoint? {
  (node, service) = (try path.strip_prefix("//")).cut('/')
  :dtn(try NodeName.of(node), try Service.of(try service))
}

// The bytes of text that it's named with.
pub spec fn Endpoint.name_size(self) -> Int {
  if self is :dtn(node, service) { node.size + service.size } else { 0 }
}

pub fn Endpoint.encode(self) -> List<u8> {
  claim result.size <= 21 + @name_size()

  (scheme, part) = match self {
    :nowhere => (u64(dtn_scheme), cbor.number(0))
    :dtn(node, service) => (u64(dtn_scheme), cbor.text("//{node}/{service}"))
    :ipn(node, service) => {
      (u64(ipn_scheme), concat([cbor.array(2), cbor.number(node), cbor.number(service)]))
    }
  }

  concat([cbor.array(2), cbor.number(scheme), part])
}

pub fn decode(edit reader: Reader) -> Endpoint {
  reader.pair()
  scheme = reader.number()
  if scheme == ipn_scheme {
    reader.pair()
    return :ipn(reader.number(), reader.number())
  }

  if scheme != dtn_scheme { fail Malformed { expected: "a dtn or ipn endpoint" } }
  if reader.skip_if(0) { return :nowhere }
  parse_dtn_path(reader.text()) else fail Malformed { expected: "//node/service" }
}
