import ./bundle { Hops, Primary }
import ./samples { fragment, node, notice, report }

// Each bundle here lives for 100 ms, and comes from the hut called peak.
fn Cargo.add(edit self, arrival: Bundle, age: u64 = 0, bytes: Size = 1 << 20) -> Verdict {
  @admit(arrival, node("peak"), Life.on_arrival(100, age, 0), 0, Quota { bytes })
}

fn Cargo.offer_to(self, name: Str, now: HutTime = 0, mru: u64 = 1 << 20) -> Offer? {
  samples.first_offer(self, name, now, mru)
}

// Hands over the next offer, and returns its payload.
fn Cargo.pass_to(edit self, name: Str, mru: u64 = 1 << 20) -> List<u8>? {
  offer = try @offer_to(name, mru: mru)
  @hand_over(offer.load.parcel, node(name), offer.load.part.end)
  offer.bundle.payload
}

test "a bundle goes once to each neighbor but its sender, until its destination has it" {
  text = copy each("", "abc").bytes
  var cargo = Cargo()
  expect cargo.add(report("dtn://lake/news", text)) == :kept
  expect cargo.pass_to("peak") is none
  expect cargo.pass_to("pass") == text and cargo.pass_to("pass") is none
  expect cargo.pass_to("lake") == text
  expect cargo.add(report("dtn://lake/news", text)) == :kept
  expect cargo.pass_to("glen") is none and cargo.stored_size() == 0
}

test "a notice goes once to each neighbor but its sender, and is kept whoever takes it" {
  text = copy each("", "abc").bytes
  var cargo = Cargo()
  expect cargo.add(notice(text)) == :kept and cargo.pass_to("peak") is none
  for name in ["all", "dtn://all/~huts", "glen"] {
    expect cargo.pass_to(name) == text and cargo.pass_to(name) is none
  }

  var after = copy cargo
  after.remove_expired(101)
  expect cargo.bundle_count() == 1 and after.bundle_count() == 0

  after = copy cargo
  after.bundles.remove(1)
  expect not after.has_lost_nothing_since(cargo, 100)
}

test "a report for any other endpoint of the hut named all is ordinary" {
  var cargo = Cargo()
  expect cargo.add(report(each("dtn://all/", "dtn://all/~hut", "dtn://all/~Huts"), "x")) == :kept
  expect cargo.pass_to("all") is not none and cargo.bundle_count() == 0
}

test "a bundle is kept until its destination has the last fragment" {
  text = List.filled_by(500, i => u8.wrap(i))
  var cargo = Cargo(), passed = List<u8>()
  expect cargo.add(report("lake", text)) == :kept
  while cargo.bundle_count() == 1 {
    passed.append(cargo.pass_to("lake", 200) else panic("no offer"))
  }

  expect passed == text
}

test "however many neighbors take a bundle, it's kept for its destination" {
  var cargo = Cargo()
  expect cargo.add(report("lake", "x")) == :kept
  for i in 0..70 { expect cargo.pass_to("hut{i}") is not none }
  for i in 0..70 {
    expect (cargo.offer_to("hut{i}") is none) == (i >= 70 - max_holders)
  }

  expect cargo.pass_to("lake") is not none and cargo.bundle_count() == 0
}

test "a copy can make a bundle older, but not younger" {
  var cargo = Cargo()
  for age in [u64(10), 60, 30] { expect cargo.add(report("lake", "x"), age) == :kept }
  expect cargo.offer_to("lake", 40)?.bundle.age_ms == 100
  expect cargo.offer_to("lake", 41) is none
  cargo.remove_expired(40)
  expect cargo.bundle_count() == 1
  cargo.remove_expired(41)
  expect cargo.bundle_count() == 0 and cargo.parcels.size() == 0
}

test "different fragments of one report are each carried" {
  whole = report("lake", "abcd")
  var cargo = Cargo()
  for end in [2, 3, 2] { expect cargo.add(fragment(whole, 0, end)) == :kept }
  expect cargo.bundle_count() == 2
}

test "only the new bytes of a fragment are stored, and its sender isn't offered them" {
  whole = report("lake", "abcdef")
  var cargo = Cargo()
  for (start, end) in [(2, 3), (2, 3), (0, 6)] {
    expect cargo.add(fragment(whole, start, end)) == :kept
  }

  expect cargo.offer_to("peak") is none
  for text in ["c", "ab", "def"] { expect cargo.pass_to("lake") == copy text.bytes }
  expect cargo.bundle_count() == 0
}

test "a neighbor that has sent back only part of a bundle is still offered it" {
  whole = report("lake", "abcd")
  var cargo = Cargo()
  expect cargo.add(whole) == :kept
  (start, end) = each((0, 3), (1, 4))
  life = Life.on_arrival(100, 0, 0)
  expect cargo.admit(fragment(whole, start, end), node("pass"), life, 0, Quota { bytes: 0 })
    == :kept
  expect cargo.pass_to("pass") == whole.payload
}

test "a fragment that's older ages the bundle that it's part of" {
  whole = report("lake", "abcd")
  var cargo = Cargo()
  expect cargo.add(whole) == :kept and cargo.add(fragment(whole, 1, 2), 60) == :kept
  expect cargo.offer_to("lake", 40)?.bundle.age_ms == 100
  expect cargo.add(fragment(whole, 2, 3), 101) == :expired and cargo.offer_to("lake") is none
}

test "a piece that has no room or no hops left still ages its report" {
  whole = report("lake", "abcd")
  (count, verdict) = each((u64(1), Verdict.no_room), (u64(2), Verdict.unacceptable))
  var cargo = Cargo()
  expect cargo.add(fragment(whole, 0, 2)) == :kept
  piece = Bundle { ..fragment(whole, 2, 4), hops: Hops { limit: 2, count } }
  expect cargo.add(piece, 60, bytes: 0) == verdict
  expect cargo.offer_to("lake")?.bundle.age_ms == 60
}

test "a piece that disagrees about the lifetime is refused, and ages nothing" {
  whole = report("lake", "abcd")
  var cargo = Cargo()
  expect cargo.add(fragment(whole, 0, 2)) == :kept
  life = Life.on_arrival(each(u64(99), 101), each(u64(60), 200), 0)
  piece = fragment(whole, each(1, 2), 4)
  expect cargo.admit(piece, node("peak"), life, 0, Quota { bytes: 1000 }) == :unacceptable
  expect cargo.offer_to("lake")?.bundle.age_ms == 0 and cargo.add(piece) == :kept
}

test "a bundle that only partly fits is refused, and is finished by a later copy" {
  whole = report("lake", "abc")
  var cargo = Cargo()
  expect cargo.add(fragment(whole, 1, 2)) == :kept
  expect cargo.add(whole, bytes: 2 * cargo.stored_size()) == :no_room
  expect cargo.add(whole) == :kept and cargo.bundle_count() == 3
}

test "a bundle that mustn't be fragmented is refused rather than cut" {
  var whole = report("lake", "abcd"), cargo = Cargo()
  expect cargo.add(fragment(whole, 0, 2)) == :kept
  whole.primary.flags = 4
  expect cargo.add(whole) == :unacceptable
}

type Position = Int where 0 <= it <= 8

// Each step brings a piece of the report, and may then let its destination take all that's on
// offer.
test "however a report is cut, each byte of it is passed on exactly once" (
  steps: List<(Position, Position, Bool)>,
) {
  whole = report("lake", "icy path")
  var cargo = Cargo(), came = [0; 8], went = [0; 8]
  for (a, b, is_link_up) in steps {
    expect cargo.add(fragment(whole, min(a, b), max(a, b))) == :kept
    for at in min(a, b)..max(a, b) { came[at] = 1 }
    if not is_link_up { continue }
    while cargo.offer_to("lake") is some(offer) {
      cargo.hand_over(offer.load.parcel, node("lake"), offer.load.part.end)
      expect offer.bundle.place().total == 8
      for i, byte in offer.bundle.payload {
        at = offer.bundle.place().offset + i
        expect byte == whole.payload[at]
        went[at] += 1
      }
    }

    expect went == came and cargo.stored_size() == 0
  }
}

// Each run of missing bytes is a new part, and the quota has just a row for each.
test "a report is accepted around any of its bytes, if there's a row for each new part" (
  is_held: List<Bool>,
) {
  whole = report("lake", "x".repeat(is_held.size + 1))
  var cargo = Cargo(), rows = 0
  for at in 0..whole.payload.size {
    if is_held.get(at) == true {
      expect cargo.add(fragment(whole, at, at + 1)) == :kept
      rows += 1
    } else if at == 0 or is_held[at - 1] {
      rows += 1
    }
  }

  life = Life.on_arrival(100, 0, 0)
  (spare, verdict) = each((0, Verdict.kept), (-1, Verdict.no_room))
  expect cargo.admit(whole, :nowhere, life, 0, Quota { bytes: 1 << 20, rows: rows + spare })
    == verdict
}

type Sequence = Int where 0 <= it <= 1
type LiveAge = u64 where it <= 100

// Each step brings a piece of one of two reports, and may then let lake take all that's on offer.
test "however a report is cut, each piece leaves with the oldest age that any has had" (
  steps: List<(Sequence, Position, Position, LiveAge, Bool)>,
) {
  var cargo = Cargo(), oldest = [u64(0); 2]
  for (sequence, a, b, age, is_link_up) in steps {
    whole = report("lake", "icy path", u64(sequence))
    expect cargo.add(fragment(whole, min(a, b), max(a, b)), age) == :kept
    oldest[sequence] = max(oldest[sequence], age)
    while is_link_up and cargo.offer_to("lake") is some(offer) {
      expect offer.bundle.age_ms == oldest[Int(offer.bundle.primary.sequence)]
      cargo.hand_over(offer.load.parcel, node("lake"), offer.load.part.end)
    }
  }
}

test "a bundle that can't be carried is refused" {
  var cargo = Cargo()
  expect cargo.add(report("lake", "x", 2), 101) == :expired
  expect cargo.add(report("lake", "x"), bytes: 20) == :no_room
  expect cargo.add(report("dtn:none", "x")) == :unacceptable
  expect cargo.add(Bundle { ..report("lake", "x"), hops: Hops { limit: 2, count: 2 } })
    == :unacceptable
  expect cargo.bundle_count() == 0

  expect cargo.add(report("lake", "x")) == :kept
  expect cargo.add(report("glen", "x")) == :unacceptable
}

test "a bundle that has been delivered leaves room for another" {
  quota = Quota { bytes: 1000, rows: 1 }
  life = Life.on_arrival(100, 0, 0)
  var cargo = Cargo()
  expect cargo.admit(report("lake", "a", 1), :nowhere, life, 0, quota) == :kept
  expect cargo.admit(report("lake", "b", 2), :nowhere, life, 0, quota) == :no_room
  expect cargo.pass_to("lake") is not none
  expect cargo.admit(report("lake", "b", 2), :nowhere, life, 0, quota) == :kept
}

test "only a delivered bundle is forgotten, once there are too many, and the oldest goes first" {
  var before = Cargo()
  expect before.add(report("glen", "x", 1), 90) == :kept
  before.hand_over(1, node("lake"), 1)
  for (sequence, age) in [(u64(2), u64(10)), (3, 20)] {
    expect before.add(report("lake", "x", sequence), age) == :kept
    expect before.pass_to("lake") is not none
  }

  var after = copy before
  after.forget_delivered(0, 3)
  expect after.parcels.all().keys() == [1, 2, 3]
  after.forget_delivered(0, 2)
  expect after.parcels.all().keys() == [1, 2] and after.has_lost_nothing_since(before, 0)
}

test "only the destination's first acknowledgment of a whole bundle is a delivery" {
  lake = node("lake")
  var cargo = Cargo()
  expect cargo.add(report("lake", "ab")) == :kept and cargo.is_delivery(1, lake, 2)
  expect not cargo.is_delivery(1, node("glen"), 2) and not cargo.is_delivery(2, lake, 2)
  expect not cargo.is_delivery(1, node("lake"), 1)
  expect cargo.pass_to("lake") is not none and not cargo.is_delivery(1, lake, 2)
}

test "deliveries are forgotten in the order that their whole reports will expire" {
  whole = report("lake", "abc", 2)
  var cargo = Cargo()
  expect cargo.add(report("lake", "x"), 10) == :kept
  for at in 0..2 { expect cargo.add(fragment(whole, at, at + 1)) == :kept }
  for _ in 0..3 { expect cargo.pass_to("lake") is not none }
  expect cargo.add(fragment(whole, 2, 3), 20) == :kept
  for forgotten in [2, 3, 1] {
    cargo.forget_delivered(0, 1)
    expect not cargo.parcels.has(forgotten)
  }

  expect cargo.offer_to("lake")?.bundle.age_ms == 20
}

test "a delivered report that's forgotten once it has expired stays expired" {
  var cargo = Cargo()
  expect cargo.add(report("lake", "x")) == :kept and cargo.pass_to("lake") is not none
  (now, verdict) = each((100, Verdict.kept), (101, Verdict.expired))
  cargo.forget_delivered(now, 1)
  expect cargo.parcels.size() == 0
  life = Life.on_arrival(100, 0, now)
  expect cargo.admit(report("lake", "x"), :nowhere, life, now, Quota { bytes: 1000 }) == verdict
}

test "expired reports take no room from live ones" {
  var cargo = Cargo()
  expect cargo.add(report("lake", "a", 1)) == :kept
  expect cargo.add(report("lake", "b", 2), 101) == :expired
  cargo.remove_expired(101)
  expect cargo.bundle_count() == 0 and cargo.stored_size() == 0
  life = Life.on_arrival(100, 0, 101)
  quota = Quota { bytes: 100, rows: 1 }
  expect cargo.admit(report("lake", "c", 3), :nowhere, life, 101, quota) == :kept
}

test "a report with too many pieces to clear away at once stays expired throughout" {
  whole = report("lake", "x".repeat(max_parcels_at_once + 1))
  var cargo = Cargo()
  for at in 0..whole.payload.size { expect cargo.add(fragment(whole, at, at + 1)) == :kept }
  life = Life.on_arrival(100, 0, 101)
  for left in [1, 0] {
    cargo.remove_expired(101)
    expect cargo.admit(whole, :nowhere, life, 101, Quota { bytes: 1 << 20 }) == :expired
    expect cargo.bundle_count() == left and cargo.offer_to("lake", 101) is none
  }
}

fn Cargo.upgrade_all(edit self, upgrade: Upgrade) {
  for number in @outdated_parcels(upgrade) { @upgrade_parcel(number, upgrade) }
  expect @outdated_parcels(upgrade) == []
}

test "an upgrade gives each report the oldest age and shortest lifetime of its parcels" {
  whole = report("lake", "abc")
  var cargo = Cargo()
  for at in 0..3 { expect cargo.add(fragment(whole, at, at + 1)) == :kept }
  expect cargo.add(report("lake", "x", 2)) == :kept and cargo.pass_to("lake") is not none
  cargo.waybills.clear()
  for i, (lifetime, age) in [(u64(100), u64(10)), (90, 0), (100, 60), (100, 5)] {
    life = Life.on_arrival(lifetime, age, 0)
    expect cargo.parcels.update(i + 1, parcel => { parcel.legacy_life = life })
  }

  cargo.upgrade_all(:from_before_waybills)
  expect cargo.waybills.all().values() == [
    Waybill { life: Life.on_arrival(90, 60, 0), has_delivered: true },
    Waybill { life: Life.on_arrival(100, 5, 0) },
  ]
  for text in ["b", "c", "x"] { expect cargo.pass_to("lake") == copy text.bytes }
}

// Stores a notice's bundle as a build that knew nothing of notices did.
fn Cargo.add_legacy(edit self, arrival: Bundle) {
  primary = Primary { ..arrival.primary, destination: node("dtn://all/other") }
  expect @add(Bundle { ..arrival, primary }) == :kept
  @bundles.put(@last_number, arrival)
}

test "an upgrade makes the notices wait, and takes back what was let go to a hut named all" {
  whole = notice("abc")
  var before = Cargo()
  for at in 0..3 { before.add_legacy(fragment(whole, at, at + 1)) }
  expect before.add(report("all", "Old", 2)) == :kept and before.pass_to("all") == ['a']
  expect before.outdated_parcels(:from_before_notices) == [2, 3]

  var cargo = copy before
  cargo.upgrade_all(:from_before_notices)
  expect cargo.remembers_deliveries_since(before, 0) and cargo.has_lost_nothing_since(before, 0)
  expect cargo.waiting_notices() == [admission.report_id(whole.primary)]
  expect cargo.add(whole) == :kept
  for text in ["b", "c", "a", "Old"] { expect cargo.pass_to("all") == copy text.bytes }
  expect cargo.bundle_count() == 3
}

test "the store's rules catch a bundle that's dropped early or made younger" {
  var before = Cargo()
  expect before.add(report("lake", "x")) == :kept

  var after = copy before
  after.remove_expired(101)
  expect after.has_lost_nothing_since(before, 101) and not after.has_lost_nothing_since(before, 100)

  after = copy before
  if each(false, true) { after.parcels.remove(1) } else { after.bundles.remove(1) }
  expect not after.has_lost_nothing_since(before, 100)

  after = copy before
  id = admission.report_id(report("lake", "x").primary)
  after.waybills.put(id, Waybill { life: Life.on_arrival(100, 0, 1) })
  expect not after.is_no_younger_than(before)
}

test "the store's rules catch an expired report that's cleared away without a trace" {
  var before = Cargo()
  expect before.add(report("lake", "x")) == :kept

  var after = copy before
  after.remove_expired(101)
  expect after.remembers_expired_since(before)
  after.expired = copy before.expired
  expect not after.remembers_expired_since(before)
}

test "the store's rules let a live delivery be forgotten just when another passes the limit" {
  var before = Cargo()
  for sequence in [u64(1), 2, 3] { expect before.add(report("lake", "x", sequence)) == :kept }
  for _ in 0..2 { expect before.pass_to("lake") is not none }

  forgets = each(false, true)
  delivers = each(false, true)
  var after = copy before
  if forgets { after.forget_delivered(0, 2) }
  if delivers { expect after.pass_to("lake") is not none }
  expect after.remembers_deliveries_since(before, 100, 2) == (forgets == delivers)
  expect after.remembers_deliveries_since(before, 100, 3) == not forgets
  expect after.remembers_deliveries_since(before, 101, 3)
}
