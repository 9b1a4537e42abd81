// The bundles that this hut carries for others.
//
// Routing is by flooding, so it needs no map of the huts. Each bundle is offered to every neighbor
// that isn't known to have it, until it expires or its destination has acknowledged it.
import server/store
import ./admission { Quota, ReportId, Verdict }
import ./age { HutTime, Life }
import ./bundle { Bundle }
import ./endpoint { Endpoint }
import ./forwarding { Departure }
import ./reassembly { Span }

const max_removed_at_once = 1000

// A neighbor that's forgotten is just offered the bundle again.
const max_holders = 64

// A neighbor that has the first `taken` bytes of a payload.
data Holder { neighbor: Endpoint, taken: Size }

// What's known about a bundle. It stays until the bundle expires, so that copies aren't taken on.
data Parcel {
  report: ReportId,
  span: Span,
  destination: Endpoint,
  life: Life,
  stored_size: Size,  // 0 once the bundle itself is gone
  holders: List<Holder> = [],
}

data ParcelIndexes {
  identity: store.Index<(ReportId, Size, Size)>,
  deadline: store.Index<Int>,
  stored: store.Index<Int>,
}

ParcelIndexes is store.Indexes<Int, Parcel> {
  fn add_keys(edit self, _number: Int, parcel: Parcel) {
    @identity.add_unique((parcel.report, parcel.span.start, parcel.span.end))
    @deadline.add(parcel.life.deadline())
    @stored.add_amount(0, parcel.stored_size)
  }
}

// Parcels are numbered in the order that they came.
pub type Cargo {
  parcels: store.Table<Int, Parcel, store.InMemory, ParcelIndexes> = store.Table(),
  bundles: store.Table<Int, Bundle> = store.Table(),
  pub readonly last_number: Int = 0,
}

pub Cargo is store.Tables

pub fn Cargo.new() -> Cargo { Cargo {} }

// Returns none if the neighbor has none of it. That differs from 0 for an empty payload.
fn Parcel.taken_by(self, neighbor: Endpoint) -> Size? {
  @holders.first_where(holder => holder.neighbor == neighbor)?.taken
}

fn Parcel.payload_size(self) -> Size { @span.end - @span.start }

fn Parcel.is_held_by(self, neighbor: Endpoint) -> Bool { @taken_by(neighbor) == @payload_size() }

// Notes that a neighbor has `part` of the payload, unless that would leave a gap.
fn Parcel.note_holder(edit self, neighbor: Endpoint, part: Span) {
  taken = @taken_by(neighbor) else 0
  if part.start > taken { return }
  @holders.retain(holder => holder.neighbor != neighbor)
  if @holders.size == max_holders { _ = @holders.remove(0) }
  @holders.push(Holder { neighbor, taken: max(taken, part.end) })
}

// ## Arrivals

// `sender` is the neighbor that it came from, or `:nowhere`.
pub fn Cargo.admit(
  edit self,
  arrival: Bundle,
  sender: Endpoint,
  life: Life,
  now: HutTime,
  quota: Quota,
) -> Verdict {
  destination = arrival.primary.destination.node()
  if destination is :nowhere or not forwarding.has_hops_left(arrival) { return :unacceptable }
  report = admission.report_id(arrival.primary)
  offset = arrival.place().offset
  span = Span { start: offset, end: offset + arrival.payload.size }

  var (number, parcel) = @parcels.find(it => it.identity, (report, span.start, span.end)) else {
    if life.has_expired(now) { return :expired }
    stored_size = arrival.encode().size
    if @parcels.size() >= quota.rows or @stored_size() + stored_size > quota.bytes {
      return :no_room
    }

    @last_number += 1
    @bundles.insert(@last_number, arrival)
    (@last_number, Parcel { report, span, destination, life, stored_size })
  }

  if parcel.destination != destination or parcel.life.lifetime_ms != life.lifetime_ms {
    return :unacceptable
  }

  parcel.life.learn_from(life)
  if sender is not :nowhere and sender != destination {
    parcel.note_holder(sender, Span { start: 0, end: parcel.payload_size() })
  }

  @parcels.put(number, parcel)
  if parcel.life.has_expired(now) { :expired } else { :kept }
}

pub fn Cargo.stored_size(self) -> Size { @parcels.sum_by(it => it.stored, 0) }

pub fn Cargo.bundle_count(self) -> Size { @bundles.size() }

// ## Departures

// One transfer's worth of a parcel. `part` is where that is in the parcel's payload.
pub data Offer { parcel: Int, part: Span, life: Life, bundle: Bundle }

// A search for something to send to a neighbor, among the parcels that come after a number.
pub data Search { neighbor: Endpoint, mru: u64, after: Int, declined: Set<Int> = Set() }

pub fn Cargo.next_offer(self, search: Search, from: Endpoint, now: HutTime) -> Offer? {
  claim if result is some(offer) {
    not offer.life.has_expired(now)
      and offer.bundle.age_ms is some(age)
      and age == now - offer.life.born
  }

  for row in @parcels.all().after(search.after) {
    number = row.key()
    parcel = row.value()
    if parcel.is_held_by(search.neighbor) or search.declined.has(number) { continue }
    taken = parcel.taken_by(search.neighbor) else 0
    departure = Departure { from, now, taken, mru: search.mru }
    prepared = @bundles.read(number, held => forwarding.prepare(held, parcel.life, departure))
    if prepared is some(some(sent)) {
      part = Span { start: taken, end: taken + sent.payload.size }
      return Offer { parcel: number, part, life: parcel.life, bundle: sent }
    }
  }

  none
}

// Records that a neighbor has acknowledged a part. The parcel may have expired meanwhile.
pub fn Cargo.hand_over(edit self, number: Int, neighbor: Endpoint, part: Span) {
  var parcel = @parcels.get(number) else return
  parcel.note_holder(neighbor, part)
  if parcel.is_held_by(parcel.destination) {
    @bundles.remove(number)
    parcel.stored_size = 0
  }

  @parcels.put(number, parcel)
}

// This only frees room, since every offer checks the time itself.
pub fn Cargo.remove_expired(edit self, now: HutTime) {
  for number in @parcels.all_by(it => it.deadline).before(now).limit(max_removed_at_once).keys() {
    @parcels.remove(number)
    @bundles.remove(number)
  }
}

// ## Rules for every change

// `time` is the latest that the hut's time can be.
pub fn Cargo.has_lost_nothing_since(self, before: Cargo, time: Int) -> Bool {
  @bundles.all_changes(before.bundles, (number, _, _) => {
    was = before.parcels.get(number) else return true
    was.life.deadline() < time
      or (@parcels.get(number) is some(parcel) and parcel.is_held_by(parcel.destination))
  })
}

pub fn Cargo.is_no_younger_than(self, before: Cargo) -> Bool {
  @parcels.all_changes(before.parcels, (_, was, now) => {
    if was is some(earlier) and now is some(later) {
      later.life.born <= earlier.life.born
    } else {
      true
    }
  })
}
