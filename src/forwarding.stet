// Makes the bundle that leaves a hut from the one that it holds (RFC 9171, sections 5.4 and 5.8).
import ./admission { Kind }
import ./age { HutTime, Life }
import ./bundle { Bundle, Fragment, Hops, Primary }
import ./cbor
import ./endpoint { Endpoint }
import ./reassembly { Span }

// Who a bundle would go between, the most that one transfer can hold, and when it would leave.
pub data Trip { from: Endpoint, to: Endpoint, mru: u64, now: HutTime }

// How much of some parcels' payloads a neighbor has, by their numbers.
pub type Taken = Map<Int, Size>

// What one transfer carries. `part` is where that is in the parcel's payload.
pub data Load { parcel: Int, kind: Kind, part: Span }

// A load that's ready to leave, and the life that its bundle's age was taken from.
pub data Offer { load: Load, bundle: Bundle, life: Life }

pub fn has_hops_left(held: Bundle) -> Bool {
  if held.hops is some(hops) { hops.count < hops.limit } else { true }
}

// Whether `sent` is of the same report as `held`, and has its payload from `start` onward.
pub spec fn is_part(sent: Bundle, held: Bundle, start: Size) -> Bool {
  start <= held.payload.size
    and held.payload[start..].starts_with(sent.payload)
    and sent.place().offset == held.place().offset + start
    and sent.place().total == held.place().total
    and Primary { ..sent.primary, fragment: none } == Primary { ..held.primary, fragment: none }
}

// Whether `piece` is `whole` just as it was, or else a fragment that it allows to be made.
pub spec fn is_cut_from(piece: Bundle, whole: Bundle) -> Bool {
  start = piece.place().offset - whole.place().offset
  piece == whole
    or (whole.primary.may_fragment()
      and start >= 0
      and is_part(piece, whole, start)
      and piece.hops == whole.hops)
}

// Returns the part of a bundle that's at these positions in its report.
pub fn cut(whole: Bundle, part: Span) -> Bundle {
  spec is_all = part.end - part.start == whole.payload.size
  claim result.place().offset == part.start and result.payload.size == part.end - part.start
  claim if is_all { result == whole }
  claim result.allowance(result.previous_node else :nowhere)
    <= whole.allowance(whole.previous_node else :nowhere)
  claim if is_all or whole.primary.may_fragment() { is_cut_from(result, whole) }

  place = whole.place()
  payload = whole.payload[part.start - place.offset..part.end - place.offset]
  if payload.size == whole.payload.size { return whole }
  Bundle {
    primary: Primary { ..whole.primary, fragment: Fragment { ..place, offset: part.start } },
    age_ms: whole.age_ms,
    previous_node: whole.previous_node,
    hops: whole.hops,
    unknown_blocks: whole.unknown_blocks.filter(block => {
      part.start == place.offset or block.is_in_every_fragment()
    }),
    payload,
  }
}

// Whether a transfer is sure to have room for the bundle, or for another byte of it.
pub spec fn has_room_for(held: Bundle, taken: Size, trip: Trip) -> Bool {
  room = trip.mru - held.allowance(trip.from)
  (taken == 0 and room >= held.payload.size)
    or (held.primary.may_fragment() and taken < held.payload.size and room > 0)
}

// Returns the bundle, or its next fragment if the neighbor has `taken` bytes of its payload.
// Returns none if it has expired or can't be made to fit.
pub fn prepare(held: Bundle, life: Life, taken: Size, trip: Trip) -> Bundle? {
  require taken <= held.payload.size and has_hops_left(held)

  // **Forwarding.** Nothing leaves once it has expired, and what leaves carries its present age.
  claim if result is some(sent) {
    not life.has_expired(trip.now) and sent.age_ms is some(age) and age == trip.now - life.born
  }

  // What leaves is the next part of the same report, and says where it belongs.
  claim if result is some(sent) { is_part(sent, held, taken) }

  // **Progress.** A live bundle that there's room for does leave, and each transfer moves it on.
  claim if life.born <= trip.now
      and not life.has_expired(trip.now)
      and has_room_for(held, taken, trip) {
    result is not none
  }

  claim if result is some(sent) { sent.payload.size > 0 or held.payload.size == 0 }

  var sent = Bundle {
    primary: held.primary,
    age_ms: try life.age_at(trip.now),
    previous_node: trip.from,
    hops: held.hops.map(hops => Hops { ..hops, count: hops.count + 1 }),
    unknown_blocks: held.unknown_blocks,
    payload: [],
  }

  rest = held.payload[taken..]
  if taken == 0 and room_in(sent, rest.size, trip.mru) == rest.size {
    sent.payload = rest
    return sent
  }

  if not held.primary.may_fragment() { return none }
  place = held.place()
  sent.primary.fragment = Fragment { offset: place.offset + taken, total: place.total }
  if taken > 0 {
    sent.unknown_blocks.retain(block => block.is_in_every_fragment())
  }

  size = try room_in(sent, rest.size, trip.mru)
  if size == 0 { return none }
  sent.payload = rest[..size]
  sent
}

// Returns how many of `wanted` bytes fit in a bundle that has no payload yet, or none if it's too
// large already.
fn room_in(empty: Bundle, wanted: Size, mru: u64) -> Size? {
  claim if result is some(size) { size <= wanted }
  claim if mru >= empty.encode().size + 8 {
    result is some(size) and size >= min(wanted, mru - empty.encode().size - 8)
  }

  // The payload's length takes more bytes to write than a length of 0 does.
  overhead = empty.encode().size + cbor.number(u64(wanted)).size - cbor.number(0).size
  Size.of(min(i128(mru) - overhead, wanted))
}
