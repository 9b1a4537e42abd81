// The bundles that this hut carries for others.
//
// Routing is by flooding, so it needs no map of the huts. Each bundle is offered to every neighbor
// that isn't known to have it, until it expires or its destination has acknowledged it. No neighbor
// is a notice's destination.
import server/store
import ./admission { Kind, Quota, ReportId, Verdict }
import ./age { HutTime, Life, Run }
import ./bundle { Bundle }
import ./downtime { Batch, Shift }
import ./endpoint { Endpoint }
import ./expired { Expired }
import ./forwarding { Departure }
import ./reassembly { Span }

pub const max_parcels_at_once = 1000

// A delivered bundle that's forgotten is just carried again, if a copy of it comes.
const max_delivered = 100_000

// A neighbor that's forgotten is just offered the bundle again, at its next contact.
const max_holders = 64

// A neighbor that has the first `taken` bytes of a payload.
data Holder { neighbor: Endpoint, taken: Size }

// What a report's parcels have in common. It lasts for as long as any of them does.
data Waybill {
  life: Life,                   // by the oldest copy or piece that has come
  has_delivered: Bool = false,  // whether any of the parcels has been delivered
  notice_size: Size? = none,    // none for an ordinary report
}

data WaybillIndexes { deadline: store.Index<Int>, delivered_until: store.Index<Int> }

WaybillIndexes is store.Indexes<ReportId, Waybill> {
  fn add_keys(edit self, _report: ReportId, waybill: Waybill) {
    @deadline.add(waybill.life.deadline())
    if waybill.has_delivered { @delivered_until.add(waybill.life.deadline()) }
  }
}

// What's known about a bundle. It outlasts the bundle's delivery, so that copies aren't taken on.
data Parcel {
  report: ReportId,
  span: Span,
  destination: Endpoint,  // a hut, or `all_huts`
  stored_size: Size,      // 0 once the bundle itself is gone
  holders: List<Holder> = [],
  is_waiting: Bool = false,   // whether it's of a notice, and has yet to be copied to the inbox
  legacy_life: Life? = none,  // only in data from before waybills, until `upgrade` moves it
}

Parcel is store.Row { legacy_life as "life" }

data ParcelIndexes {
  identity: store.Index<(ReportId, Size, Size)>,
  report: store.Index<ReportId>,
  delivered: store.Index<ReportId>,
  stored: store.Index<Int>,
  waiting: store.Index<ReportId>,
  legacy: store.Index<Int>,
}

ParcelIndexes is store.Indexes<Int, Parcel> {
  fn add_keys(edit self, _number: Int, parcel: Parcel) {
    @identity.add_unique((parcel.report, parcel.span.start, parcel.span.end))
    @report.add(parcel.report)
    if parcel.stored_size == 0 { @delivered.add(parcel.report) }
    @stored.add_amount(0, parcel.stored_size)
    if parcel.is_waiting { @waiting.add_amount(parcel.report, parcel.payload_size()) }
    if parcel.legacy_life is not none { @legacy.add(0) }
  }
}

// Parcels are numbered in the order that they came.
pub type Cargo {
  waybills: store.Table<ReportId, Waybill, store.InMemory, WaybillIndexes> = store.Table(),
  parcels: store.Table<Int, Parcel, store.InMemory, ParcelIndexes> = store.Table(),
  bundles: store.Table<Int, Bundle> = store.Table(),
  expired: Expired = Expired(),
  pub readonly last_number: Int = 0,
}

pub Cargo is store.Tables

pub fn Cargo.new() -> Cargo { Cargo {} }

fn Cargo.waybill(self, report: ReportId) -> Waybill {
  @waybills.get(report) else panic("a report that has a parcel has a waybill")
}

// Whether the cargo remembers that this report has expired.
pub fn Cargo.has_expired(self, report: ReportId, now: HutTime) -> Bool {
  @expired.has(report) or (@waybills.get(report) is some(waybill) and waybill.life.has_expired(now))
}

pub fn Cargo.remembered_kind(self, report: ReportId) -> Kind? {
  waybill = try @waybills.get(report)
  if waybill.notice_size is none { :ordinary } else { :notice }
}

pub fn Cargo.remembered_life(self, report: ReportId) -> Life? { @waybills.get(report)?.life }

// Returns none if the neighbor has none of it. That differs from 0 for an empty payload.
fn Parcel.taken_by(self, neighbor: Endpoint) -> Size? {
  @holders.first_where(holder => holder.neighbor == neighbor)?.taken
}

fn Parcel.payload_size(self) -> Size { @span.end - @span.start }

fn Parcel.is_held_by(self, neighbor: Endpoint) -> Bool { @taken_by(neighbor) == @payload_size() }

fn Parcel.kind(self) -> Kind {
  if @destination == endpoint.all_huts { :notice } else { :ordinary }
}

fn Parcel.is_delivered(self) -> Bool { @kind() is :ordinary and @is_held_by(@destination) }

fn destination_of(carried: Bundle) -> Endpoint {
  to = carried.primary.destination
  if to == endpoint.all_huts { to } else { to.node() }
}

fn notice_size(carried: Bundle) -> Size? {
  if admission.kind(carried.primary) is :notice { carried.place().total } else { none }
}

// Notes that a neighbor has `part` of the payload, unless that would leave a gap.
fn Parcel.note_holder(edit self, neighbor: Endpoint, part: Span) {
  spec had = (old @taken_by(neighbor)) else 0
  claim self == Parcel { ..old self, holders: @holders }
  claim if part.start <= had { @taken_by(neighbor) == max(had, part.end) } else { self == old self }
  claim every holder in @holders {
    (old @holders).has(holder) or holder == Holder { neighbor, taken: max(had, part.end) }
  }

  taken = @taken_by(neighbor) else 0
  if part.start > taken { return }
  @holders.retain(holder => holder.neighbor != neighbor)
  if @holders.size == max_holders { _ = @holders.remove(0) }
  @holders.push(Holder { neighbor, taken: max(taken, part.end) })
}

// ## What every change keeps true

// Each bundle has a parcel that describes it, and only an ordinary parcel of no size has none.
pub spec fn Cargo.is_valid(self) -> Bool {
  @last_number >= 0 and @has_right_waybills() and every number: Int {
    match (@parcels.row(number), @bundles.row(number)) {
      (some(parcel), some(held)) => 0 < number <= @last_number and parcel.describes(held)
      (some(parcel), none) =>
        0 < number <= @last_number and parcel.stored_size == 0 and parcel.kind() is :ordinary
      (none, held) => held is none
    }
  }
}

// A report is in `expired` only once its waybill has gone, and so all of its parcels.
spec fn Cargo.has_right_waybills(self) -> Bool {
  (every id: ReportId {
    if @expired.has(id) { @waybills.row(id) is none }
  })
    and every number: Int {
      if @parcels.row(number) is some(parcel) { @waybills.row(parcel.report) is not none }
    }
}

// Whether every report that had expired is still known to have, unless there are too many.
spec fn Cargo.remembers_expired(self, before: Cargo, now: HutTime) -> Bool {
  @expired.is_full()
    or (not before.expired.is_full() and every id: ReportId {
      if before.has_expired(id, now) { @has_expired(id, now) }
    })
}

// Whether every report that had a waybill still does, and is at least as old.
pub spec fn Cargo.has_ages_of(self, before: Cargo) -> Bool {
  every id: ReportId {
    if before.waybills.row(id) is some(was) {
      @waybills.row(id) is some(waybill) and age.is_no_younger(waybill.life, was.life)
    }
  }
}

// The life of a parcel's report.
spec fn Cargo.life_of(self, number: Int) -> Life? {
  parcel = try @parcels.row(number)
  @waybills.row(parcel.report)?.life
}

spec fn Parcel.describes(self, held: Bundle) -> Bool {
  @is_for(held)
    and @stored_size > 0
    and forwarding.has_hops_left(held)
    and (@kind() is :notice
      or not @holders.has(Holder { neighbor: @destination, taken: @payload_size() }))
}

// Whether it's for this very part of this report, on its way to the same hut.
spec fn Parcel.is_for(self, carried: Bundle) -> Bool {
  @report == admission.report_id(carried.primary)
    and @span.start == carried.place().offset
    and @span.end == carried.place().offset + carried.payload.size
    and @destination == destination_of(carried)
}

// ## Arrivals

// Whether it shares a byte with this part of a report. An empty part matches itself too.
fn Parcel.overlaps(self, report: ReportId, span: Span) -> Bool {
  @report == report and (@span == span or (@span.start < span.end and span.start < @span.end))
}

spec fn Parcel.has_some_of(self, carried: Bundle) -> Bool {
  start = carried.place().offset
  end = start + carried.payload.size
  @report == admission.report_id(carried.primary)
    and ((@span.start == start and @span.end == end) or (@span.start < end and start < @span.end))
}

// Whether the report is alive by the oldest of its pieces, and every byte of `arrival` is in a
// parcel that keeps it. Even an empty one needs a parcel.
pub spec fn Cargo.has_kept(self, before: Cargo, arrival: Bundle, life: Life, now: HutTime) -> Bool {
  report = admission.report_id(arrival.primary)
  start = arrival.place().offset
  @has_counted(before, report, life)
    and not @has_expired(report, now)
    and (any number: Int { @keeps(number, before, arrival) })
    and every at in start..start + arrival.payload.size {
      any number: Int { @keeps(number, before, arrival) and @covers(number, at) }
    }
}

// Whether the report dates from `life`, or from an older copy or piece that came before.
spec fn Cargo.has_counted(self, before: Cargo, report: ReportId, life: Life) -> Bool {
  @waybills.row(report) is some(waybill)
    and waybill.life.lifetime_ms == life.lifetime_ms
    and waybill.life.born == min(life.born, before.waybills.row(report)?.life.born else life.born)
}

spec fn Cargo.covers(self, number: Int, at: Int) -> Bool {
  @parcels.row(number) is some(parcel) and parcel.span.start <= at < parcel.span.end
}

// Whether this parcel has just been cut from `arrival`, or else was made for an earlier copy.
spec fn Cargo.keeps(self, number: Int, before: Cargo, arrival: Bundle) -> Bool {
  @parcels.row(number) is some(parcel)
    and parcel.has_some_of(arrival)
    and parcel.destination == destination_of(arrival)
    and match before.parcels.row(number) {
      none => @bundles.row(number) is some(held)
        and parcel.is_for(held)
        and parcel.is_waiting == (parcel.kind() is :notice)
        and forwarding.is_cut_from(held, arrival)
      some(was) => parcel.is_updated_from(was)
    }
}

// Whether it differs from `was` only in its holders.
spec fn Parcel.is_updated_from(self, was: Parcel) -> Bool {
  self == Parcel { ..was, holders: @holders }
}

// Whether every bundle that `before` held is still there, unchanged.
pub spec fn Cargo.has_all_of(self, before: Cargo) -> Bool {
  every number: Int {
    if before.bundles.row(number) is some(held) { @bundles.row(number) == some(held) }
  }
}

// Whether no neighbor but `sender` is newly thought to have a bundle, and never its destination.
spec fn Cargo.credits_only(self, sender: Endpoint, before: Cargo) -> Bool {
  every number: Int {
    if @parcels.row(number) is some(parcel) {
      every holder in parcel.holders {
        (holder.neighbor == sender and sender != parcel.destination)
          or (before.parcels.row(number) is some(was) and was.holders.has(holder))
      }
    }
  }
}

// Whether each of these parts fits as a bundle of its own. Only those still held take up room.
spec fn Cargo.has_room_for(self, arrival: Bundle, parts: [Span], quota: Quota) -> Bool {
  parts.is_empty()
    or (@bundles.count_in(:all) + parts.size <= quota.rows
      and @stored_size() + room_for(arrival, parts) <= quota.bytes)
}

spec fn room_for(arrival: Bundle, parts: [Span]) -> Int {
  allowance = arrival.allowance(arrival.previous_node else :nowhere)
  parts.sum(part => allowance + part.end - part.start)
}

// Whether it has a destination, and nothing that's known of its report contradicts it.
spec fn Cargo.agrees_with(self, arrival: Bundle, life: Life) -> Bool {
  known = @waybills.row(admission.report_id(arrival.primary))
  arrival.primary.destination is not :nowhere
    and (if known is some(waybill) {
      waybill.life.lifetime_ms == life.lifetime_ms and waybill.notice_size == notice_size(arrival)
    })
    and every number: Int {
      if @parcels.row(number) is some(other) and other.has_some_of(arrival) {
        other.destination == destination_of(arrival)
          and (arrival.primary.may_fragment() or other.is_for(arrival))
      }
    }
}

spec fn Cargo.can_carry(self, arrival: Bundle, life: Life, now: HutTime) -> Bool {
  @agrees_with(arrival, life)
    and (if arrival.hops is some(hops) { hops.count < hops.limit })
    and not life.has_expired(now)
    and not @has_expired(admission.report_id(arrival.primary), now)
}

// Whether its report's waybill gives another lifetime or kind, or another size for a notice.
pub fn Cargo.contradicts(self, arrival: Bundle, life: Life) -> Bool {
  known = @waybills.get(admission.report_id(arrival.primary)) else return false
  known.life.lifetime_ms != life.lifetime_ms or known.notice_size != notice_size(arrival)
}

// Stores the bytes of `arrival` that no parcel has had. Huts cut a report in different places, so
// keeping each fragment as it came would multiply the report at every hut that it floods through.
// `sender` is the neighbor that it came from, or `:nowhere`.
pub fn Cargo.admit(
  edit self,
  arrival: Bundle,
  sender: Endpoint,
  life: Life,
  now: HutTime,
  quota: Quota,
) -> Verdict {
  spec was_valid = (old self).is_valid()
  spec id = admission.report_id(arrival.primary)
  spec parts = new_parts(span_of(arrival), (old self).overlapping(id, span_of(arrival)))
  claim if was_valid { @is_valid() }

  // **Keeping.** The verdict is to keep a bundle only if it's in the cargo, or was there before.
  claim if was_valid and result is :kept { @has_kept(old self, arrival, life, now) }
  claim @has_all_of(old self)
  claim every number: Int {
    if was_valid and (old @parcels).row(number) is some(was) {
      @parcels.row(number) is some(parcel)
        and (parcel == was or (was.has_some_of(arrival) and parcel.is_updated_from(was)))
    }
  }

  // **The oldest age counts,** even from a bundle that's refused, unless its lifetime is wrong.
  claim if (old @waybills).row(id) is not none and (old self).agrees_with(arrival, life) {
    @has_counted(old self, id, life)
  }

  claim if (old @waybills).row(id) is some(was) and was.life.lifetime_ms != life.lifetime_ms {
    result is not :kept and identical(self, old self)
  }

  claim if result is not :unacceptable and @waybills.row(id) is not none {
    @has_counted(old self, id, life)
      and @remembered_life(id) == ((old self).remembered_life(id)?.joined(life) else life)
  }

  claim if result is :unacceptable and forwarding.has_hops_left(arrival) {
    identical(self, old self)
  }

  claim @has_ages_of(old self)
  claim every other: ReportId {
    if other != id { @waybills.row(other) == (old @waybills).row(other) }
  }

  // **Expiry is final.** A report that has expired is refused, and a bundle can show that it has.
  claim if (old self).has_expired(id, now) or life.has_expired(now) {
    result is :expired | :unacceptable and identical(@bundles, old @bundles)
  }

  claim if life.has_expired(now) and (old self).agrees_with(arrival, life) {
    @has_expired(id, now) or @expired.is_full()
  }

  claim @remembers_expired(old self, now)

  // **Accepting.** However it overlaps, a live bundle that can go on is kept if its new parts fit.
  claim if (old self).can_carry(arrival, life, now)
      and (old self).has_room_for(arrival, parts, quota) {
    result is :kept
  }

  // An arrival only shows that its sender has the bundle, and never counts as its delivery.
  claim if was_valid { @credits_only(sender, old self) }

  if arrival.primary.destination is :nowhere or @contradicts(arrival, life) { return :unacceptable }
  report = admission.report_id(arrival.primary)
  span = span_of(arrival)
  copies = @overlapping(report, span)
  if not copies.all(it => it.parcel.agrees_with(arrival)) { return :unacceptable }
  if @waybills.has(report) {
    @learn_age(report, life)
  } else if life.has_expired(now) and not @expired.has(report) {
    @expired.add(report, life)
  }

  if life.has_expired(now) or @has_expired(report, now) { return :expired }
  if not forwarding.has_hops_left(arrival) { return :unacceptable }

  room = Room { bytes: quota.bytes - @stored_size(), rows: quota.rows - @bundles.size() }
  @note_copies(copies, sender, span)
  new = new_parts(span, copies)
  if not @store_parts(arrival, new, sender, life, room) { return :no_room }

  // Each byte is either in a copy or in a new part.
  prove if was_valid {
    every it in copies { @keeps(it.number, old self, arrival) }
  }

  prove if was_valid {
    every i in 0..new.size { @keeps(old @last_number + 1 + i, old self, arrival) }
  }

  :kept
}

// Makes a report as old as a copy of it, if that's older.
pub fn Cargo.learn_age(edit self, report: ReportId, life: Life) {
  known = @waybills.get(report) else return
  var waybill = known
  waybill.life.learn_from(life)
  if waybill != known { @waybills.put(report, waybill) }
}

fn span_of(carried: Bundle) -> Span {
  offset = carried.place().offset
  Span { start: offset, end: offset + carried.payload.size }
}

data Numbered { number: Int, parcel: Parcel }

// A report's parcels don't overlap each other, so only one that starts before `span` can reach it.
fn Cargo.overlapping(self, report: ReportId, span: Span) -> List<Numbered> {
  claim every it in result {
    @parcels.row(it.number) == some(it.parcel) and it.parcel.overlaps(report, span)
  }

  earlier = @parcels.all_by(it => it.identity).before((report, span.start)).reversed().limit(1)
  later = @parcels.all_by(it => it.identity).from((report, span.start)).through((report, span.end))
  var found = List<Numbered>()
  for number in earlier.keys() + later.keys() {
    parcel = @parcels.get(number) else panic("the number came from an index")
    if parcel.overlaps(report, span) { found.push(Numbered { number, parcel }) }
  }

  found
}

fn new_parts(span: Span, copies: [Numbered]) -> List<Span> {
  claim if copies.is_empty() { result == [span] }
  claim if any it in copies { it.parcel.span == span } { result.is_empty() }
  claim reassembly.are_apart(result) and result.size <= copies.size + 1
  claim every part in result {
    part == span or span.start <= part.start < part.end <= span.end
  }

  claim every at in span.start..span.end {
    reassembly.is_in(result, at)
      == not any it in copies { it.parcel.span.start <= at < it.parcel.span.end }
  }

  // An empty report has no gaps, but still has to be carried.
  if copies.is_empty() { return [span] }
  reassembly.gaps(span, copies.map(it => it.parcel.span))
}

// A bundle that mustn't be fragmented can only have exact copies.
fn Parcel.agrees_with(self, arrival: Bundle) -> Bool {
  @destination == destination_of(arrival)
    and (arrival.primary.may_fragment() or @span == span_of(arrival))
}

// Notes that `sender` has this part of the report, if that's all of the parcel.
fn Parcel.note_sender(edit self, sender: Endpoint, span: Span) {
  if sender is :nowhere or sender == @destination { return }
  if span.start <= @span.start and @span.end <= span.end {
    @note_holder(sender, Span { start: 0, end: @payload_size() })
  }
}

fn Cargo.note_copies(edit self, copies: [Numbered], sender: Endpoint, span: Span) {
  proved require every it in copies { @parcels.row(it.number) == some(it.parcel) }
  claim if (old self).is_valid() { @is_valid() }
  claim identical(self, Cargo { ..old self, parcels: @parcels })
  claim if copies.is_empty() { identical(self, old self) }
  claim @credits_only(sender, old self)
  claim every it in copies {
    @parcels.row(it.number) is some(parcel) and parcel.is_updated_from(it.parcel)
  }

  claim every number: Int {
    @parcels.row(number) == (old @parcels).row(number) or any it in copies { it.number == number }
  }

  for it in copies {
    var parcel = it.parcel
    parcel.note_sender(sender, span)
    @parcels.put(it.number, parcel)
  }
}

// What's left of the quota. It's below zero if the quota has been lowered.
data Room { bytes: Int, rows: Int }

// Returns false if the room ran out. The parts that did fit stay, so a later copy can finish it.
fn Cargo.store_parts(
  edit self,
  arrival: Bundle,
  parts: [Span],
  sender: Endpoint,
  life: Life,
  room: Room,
) -> Bool {
  proved require forwarding.has_hops_left(arrival)
  proved require not @expired.has(admission.report_id(arrival.primary))
  proved require arrival.primary.may_fragment()
    or every part in parts { part.end - part.start == arrival.payload.size }
  spec was_valid = (old self).is_valid()
  claim if was_valid {
    @is_valid() and @credits_only(sender, old self) and @has_parcels_of(old self)
  }

  claim @has_all_of(old self)
  claim @has_waybills_of(old self, admission.report_id(arrival.primary), life)
  claim if parts.is_empty() { result }
  claim if parts.size <= room.rows and room_for(arrival, parts) <= room.bytes { result }
  claim if was_valid and result {
    @last_number == old @last_number + parts.size
      and every i, part in parts { @holds(old @last_number + 1 + i, arrival, part) }
  }

  var used = 0
  for done, part in parts {
    invariant used <= room_for(arrival, parts[..done])
    invariant if was_valid {
      @last_number == old @last_number + done
        and every i in 0..done { @holds(old @last_number + 1 + i, arrival, parts[i]) }
    }

    held = forwarding.cut(arrival, part)
    size = held.encode().size
    used += size
    if done >= room.rows or used > room.bytes { return false }
    @store(held, size, sender, life)
  }

  true
}

spec fn Cargo.has_parcels_of(self, before: Cargo) -> Bool {
  every number: Int {
    if before.parcels.row(number) is some(was) { @parcels.row(number) == some(was) }
  }
}

// Whether the waybills are as they were, except that `report` may have a new one with this life.
spec fn Cargo.has_waybills_of(self, before: Cargo, report: ReportId, life: Life) -> Bool {
  every id: ReportId {
    @waybills.row(id) == before.waybills.row(id)
      or (id == report and before.waybills.row(id) is none and @waybills.row(id)?.life == life)
  }
}

spec fn Cargo.holds(self, number: Int, arrival: Bundle, part: Span) -> Bool {
  @parcels.row(number) is some(parcel)
    and @bundles.row(number) is some(held)
    and parcel.span == part
    and parcel.is_waiting == (parcel.kind() is :notice)
    and parcel.is_for(held)
    and forwarding.is_cut_from(held, arrival)
}

fn Cargo.store(edit self, take held: Bundle, stored_size: Size, sender: Endpoint, life: Life) {
  proved require forwarding.has_hops_left(held) and stored_size > 0
  proved require not @expired.has(admission.report_id(held.primary))
  spec was_valid = (old self).is_valid()
  claim if was_valid {
    @is_valid() and @credits_only(sender, old self) and @has_parcels_of(old self)
  }

  claim @has_all_of(old self)
  claim @has_waybills_of(old self, admission.report_id((old held).primary), life)
  claim if was_valid {
    @last_number == old @last_number + 1
      and @bundles.row(@last_number) == some(old held)
      and @parcels.row(@last_number) is some(parcel)
      and parcel.is_for(old held)
      and parcel.is_waiting == (parcel.kind() is :notice)
  }

  var parcel = Parcel {
    report: admission.report_id(held.primary),
    span: span_of(held),
    destination: destination_of(held),
    stored_size,
    is_waiting: admission.kind(held.primary) is :notice,
  }

  parcel.note_sender(sender, span_of(held))
  if not @waybills.has(parcel.report) {
    @waybills.put(parcel.report, Waybill { life, notice_size: notice_size(held) })
  }

  @last_number += 1
  @bundles.insert(@last_number, held)
  @parcels.put(@last_number, parcel)
}

pub fn Cargo.stored_size(self) -> Size { @parcels.sum_by(it => it.stored, 0) }

pub fn Cargo.bundle_count(self) -> Size { @bundles.size() }

pub fn Cargo.has_bundle(self, number: Int) -> Bool { @bundles.has(number) }

fn Cargo.delivered_count(self) -> Int { @parcels.size() - @bundles.size() }

// ## Notices that wait for room in the inbox

// The whole ones come first, so that one that may never be finished can't take their room.
// Otherwise they're in the order that they came.
pub fn Cargo.waiting_notices(self) -> List<ReportId> {
  var found = Set<ReportId>()
  for number in @parcels.all_by(it => it.waiting).keys().sorted() {
    found.add(@parcels.get(number)?.report else panic("the number came from an index"))
  }

  found.keys().sorted_by(report => {
    if @waybill(report).notice_size == @waiting_size(report) { 0 } else { 1 }
  })
}

// How many of a notice's bytes are waiting.
pub fn Cargo.waiting_size(self, report: ReportId) -> Size {
  @parcels.sum_by(it => it.waiting, report)
}

pub spec fn Cargo.has_waiting(self, report: ReportId) -> Bool {
  any number: Int {
    @parcels.row(number) is some(parcel) and parcel.report == report and parcel.is_waiting
  }
}

// Whether nothing has changed but which parcels wait.
pub spec fn Cargo.carries_the_same(self, before: Cargo) -> Bool {
  identical(self, Cargo { ..before, parcels: @parcels }) and every number: Int {
    @parcels.row(number) == before.parcels.row(number)
      or (before.parcels.row(number) is some(was)
        and @parcels.row(number) == some(Parcel { ..was, is_waiting: false }))
  }
}

// Whether it holds a bundle of a notice for each byte of `arrival`, and at least one.
pub spec fn Cargo.carries(self, arrival: Bundle) -> Bool {
  start = arrival.place().offset
  (any number: Int { @carries_some(number, arrival) })
    and every at in start..start + arrival.payload.size {
      any number: Int { @carries_some(number, arrival) and @covers(number, at) }
    }
}

spec fn Cargo.carries_some(self, number: Int, arrival: Bundle) -> Bool {
  @parcels.row(number) is some(parcel)
    and @bundles.row(number) is some(held)
    and parcel.is_for(held)
    and parcel.has_some_of(arrival)
    and parcel.kind() is :notice
}

pub data Waiting { parcel: Int, bundle: Bundle, life: Life }

pub fn Cargo.first_waiting(self, report: ReportId) -> Waiting? {
  claim if result is some(waiting) {
    @bundles.row(waiting.parcel) == some(waiting.bundle)
      and @remembered_life(report) == waiting.life
      and if @is_valid() { admission.report_id(waiting.bundle.primary) == report }
  }

  claim if result is none { not @has_waiting(report) }

  [number] = @parcels.all_with_key(it => it.waiting, report).limit(1).keys() else return none
  held = @bundles.get(number) else panic("a notice's parcel keeps its bundle")
  Waiting { parcel: number, bundle: held, life: @waybill(report).life }
}

pub fn Cargo.end_wait(edit self, number: Int) {
  claim if (old self).is_valid() { @is_valid() }
  claim @carries_the_same(old self) and @parcels.differs_only_at(old @parcels, number)

  parcel = @parcels.get(number) else panic("it was waiting")
  @parcels.put(number, Parcel { ..parcel, is_waiting: false })
}

// ## Departures

// One transfer's worth of a parcel. `part` is where that is in the parcel's payload.
pub data Offer { parcel: Int, kind: Kind, part: Span, bundle: Bundle, life: Life }

// Who a bundle would go between, the most that one transfer can hold, and when it would leave.
pub data Trip { from: Endpoint, to: Endpoint, mru: u64, now: HutTime }

fn Trip.departure(self, taken: Size) -> Departure {
  Departure { from: @from, now: @now, taken, mru: @mru }
}

// A search for something to send to a neighbor, among the parcels that come after a number. Each
// kind has its own number. It leaves out the parcels that have failed with the neighbor.
pub data Search { reports_after: Int = 0, notices_after: Int = 0, failed: Set<Int> = Set() }

fn Search.after(self, kind: Kind) -> Int {
  if kind is :notice { @notices_after } else { @reports_after }
}

// Moves past every parcel of this kind up to and including this one.
pub fn Search.pass(edit self, kind: Kind, parcel: Int) {
  if kind is :notice { @notices_after = parcel } else { @reports_after = parcel }
}

// A parcel to offer, and how much of it the session knows that its neighbor has, if any.
pub data Stop { parcel: Int, taken: Size? = none }

// The further of the session's figure and the saved one.
fn Parcel.taken_at(self, stop: Stop, neighbor: Endpoint) -> Size? {
  saved = @taken_by(neighbor) else return stop.taken
  max(saved, stop.taken else 0)
}

// Whether a bundle is stored and alive, and the neighbor lacks it and has room for it.
pub spec fn Cargo.can_send(self, stop: Stop, trip: Trip) -> Bool {
  @parcels.row(stop.parcel) is some(parcel)
    and @bundles.row(stop.parcel) is some(held)
    and parcel.taken_at(stop, trip.to) != parcel.payload_size()
    and @life_of(stop.parcel) is some(life)
    and life.born <= trip.now
    and not life.has_expired(trip.now)
    and forwarding.has_room_for(held, trip.departure(parcel.taken_at(stop, trip.to) else 0))
}

// Whether it's of this kind, can be sent, hasn't failed, and the search has yet to pass it.
pub spec fn Cargo.is_due(self, number: Int, kind: Kind, search: Search, trip: Trip) -> Bool {
  @parcels.row(number)?.kind() == kind
    and number > search.after(kind)
    and not search.failed.has(number)
    and @can_send(Stop { parcel: number }, trip)
}

// Whether it's a true part of a stored bundle that's alive, with the age of its whole report.
pub spec fn Cargo.may_offer(self, offer: Offer, now: HutTime) -> Bool {
  @parcels.row(offer.parcel) is some(parcel)
    and @bundles.row(offer.parcel) is some(held)
    and offer.kind == parcel.kind()
    and offer.part.end == offer.part.start + offer.bundle.payload.size
    and (offer.bundle.payload.size > 0 or held.payload.size == 0)
    and forwarding.is_part(offer.bundle, held, offer.part.start)
    and @life_of(offer.parcel) is some(life)
    and not life.has_expired(now)
    and offer.bundle.age_ms is some(age)
    and age == now - life.born
    and offer.life == life
    and if @is_valid() {
      not @has_expired(admission.report_id(offer.bundle.primary), now)
        and offer.kind == admission.kind(offer.bundle.primary)
    }
}

// Whether the neighbor lacks it, and it begins just where what the neighbor has ends.
pub spec fn Cargo.goes_on_from(self, offer: Offer, stop: Stop, neighbor: Endpoint) -> Bool {
  offer.parcel == stop.parcel
    and @parcels.row(stop.parcel) is some(parcel)
    and parcel.taken_at(stop, neighbor) != parcel.payload_size()
    and offer.part.start == (parcel.taken_at(stop, neighbor) else 0)
}

// Returns the first parcel of this kind that's due.
pub fn Cargo.first_offer(self, kind: Kind, search: Search, trip: Trip) -> Offer? {
  claim if result is some(offer) {
    @may_offer(offer, trip.now)
      and @goes_on_from(offer, Stop { parcel: offer.parcel }, trip.to)
      and offer.kind == kind
      and offer.parcel > search.after(kind)
      and not search.failed.has(offer.parcel)
  }

  claim every number: Int {
    if @is_due(number, kind, search, trip) { result is some(offer) and offer.parcel <= number }
  }

  for row in @parcels.all().after(search.after(kind)) {
    invariant every due: Int {
      if @is_due(due, kind, search, trip) { _rest.rows_left().has(due) }
    }

    number = row.key()
    parcel = row.value()
    if parcel.kind() != kind or search.failed.has(number) { continue }
    if parcel.is_held_by(trip.to) or not @bundles.has(number) { continue }
    if @offer_at(Stop { parcel: number }, trip) is some(offer) { return offer }
  }

  none
}

pub fn Cargo.offer_at(self, stop: Stop, trip: Trip) -> Offer? {
  // **Offers.** Each is a true part of a stored bundle, and never of one that has expired.
  claim if result is some(offer) {
    @may_offer(offer, trip.now) and @goes_on_from(offer, stop, trip.to)
  }

  claim if @can_send(stop, trip) { result is not none }

  parcel = try @parcels.get(stop.parcel)
  had = parcel.taken_at(stop, trip.to)
  if had == parcel.payload_size() { return none }
  taken = had else 0
  prepared = @bundles.read(stop.parcel, held => {
    forwarding.prepare(held, @waybill(parcel.report).life, trip.departure(taken))
  })

  some(some(sent)) = prepared else return none
  part = Span { start: taken, end: taken + sent.payload.size }
  life = @waybill(parcel.report).life
  Offer { parcel: stop.parcel, kind: parcel.kind(), part, bundle: sent, life }
}

// A copy can make a parcel older at any time, so ask this again after each wait.
pub fn Cargo.is_alive(self, number: Int, now: HutTime) -> Bool {
  claim if result {
    @life_of(number) is some(life) and now - life.born <= life.lifetime_ms
  }

  @parcels.get(number) is some(parcel) and not @waybill(parcel.report).life.has_expired(now)
}

// Records that a neighbor has acknowledged a part. The parcel may have expired meanwhile.
pub fn Cargo.hand_over(edit self, number: Int, neighbor: Endpoint, part: Span) {
  claim if (old self).is_valid() { @is_valid() }

  // **Custody.** A bundle is let go only when its destination acknowledges all that it lacked.
  claim if (old self).is_valid() and not @has_all_of(old self) {
    (old self).parcels.row(number) is some(was)
      and was.kind() is :ordinary
      and neighbor == was.destination
      and part.start <= (was.taken_by(neighbor) else 0)
      and part.end >= was.payload_size()
  }

  // The next offer to this neighbor goes on from the end of the part.
  claim if (old @parcels).row(number) is some(was)
      and part.start == (was.taken_by(neighbor) else 0) {
    @parcels.row(number)?.taken_by(neighbor) == part.end
  }

  // No age changes, and nothing is put down to another neighbor or another parcel.
  claim every id: ReportId { @waybills.row(id)?.life == (old @waybills).row(id)?.life }
  claim if (old @parcels).row(number) is some(was) {
    @parcels.row(number) is some(parcel)
      and every holder in parcel.holders { holder.neighbor == neighbor or was.holders.has(holder) }
  }

  claim every other: Int {
    if other != number {
      @bundles.row(other) == (old @bundles).row(other)
        and @parcels.row(other) == (old @parcels).row(other)
    }
  }

  var parcel = @parcels.get(number) else return
  parcel.note_holder(neighbor, part)
  if parcel.is_delivered() {
    @bundles.remove(number)
    parcel.stored_size = 0
    @waybills.put(parcel.report, Waybill { ..@waybill(parcel.report), has_delivered: true })
  }

  @parcels.put(number, parcel)
}

// Whether this acknowledgment would deliver a bundle that's still held.
pub fn Cargo.is_delivery(self, number: Int, neighbor: Endpoint, part: Span) -> Bool {
  var parcel = @parcels.get(number) else return false
  parcel.note_holder(neighbor, part)
  parcel.stored_size > 0 and parcel.is_delivered()
}

// Makes room to remember one more delivery, by forgetting the one that will expire first.
pub fn Cargo.forget_delivered(edit self, now: HutTime, limit: Size = max_delivered) {
  claim if (old self).is_valid() { @is_valid() }
  claim @has_no_new_life(old self) and @remembers_expired(old self, now)
  claim if (old self).is_valid() {
    every number: Int { @bundles.row(number) == (old @bundles).row(number) }
  }

  claim every number: Int {
    @parcels.row(number) == (old @parcels).row(number)
      or (@parcels.row(number) is none and (old @parcels).row(number)?.stored_size == 0)
  }

  if @delivered_count() < limit { return }
  [report] = @waybills.all_by(it => it.delivered_until).limit(1).keys()
    else panic("a delivery is noted on its waybill")
  [number] = @parcels.all_with_key(it => it.delivered, report).limit(1).keys()
    else panic("the waybill says that a parcel was delivered")
  @remove(number, now)
}

// This only frees room, since every offer checks the time itself.
pub fn Cargo.remove_expired(edit self, now: HutTime) {
  claim if (old self).is_valid() { @is_valid() }
  claim @has_no_new_life(old self)
  claim @has_live_reports_of(old self, now) and @remembers_expired(old self, now)

  for _ in 0..max_parcels_at_once {
    invariant @has_no_new_life(old self)
    invariant @has_live_reports_of(old self, now) and @remembers_expired(old self, now)

    [report] = @waybills.all_by(it => it.deadline).before(now).limit(1).keys() else return
    [number] = @parcels.all_with_key(it => it.report, report).limit(1).keys()
      else panic("a waybill goes with its last parcel")
    @remove(number, now)
  }
}

// Whether `remove_expired` has nothing left to do.
pub fn Cargo.is_clear_of_expired(self, now: HutTime) -> Bool {
  claim result == every id: ReportId {
    if @waybills.row(id) is some(waybill) { not waybill.life.has_expired(now) }
  }

  @waybills.all_by(it => it.deadline).before(now).limit(1).keys().is_empty()
}

// Whether every parcel that was alive is as it was.
spec fn Cargo.has_live_reports_of(self, before: Cargo, now: HutTime) -> Bool {
  every number: Int {
    if before.life_of(number) is some(life) and not life.has_expired(now) {
      @life_of(number) == life
        and @parcels.row(number) == before.parcels.row(number)
        and @bundles.row(number) == before.bundles.row(number)
    }
  }
}

// Whether every waybill that's left has the life that it had.
spec fn Cargo.has_no_new_life(self, before: Cargo) -> Bool {
  every id: ReportId {
    if @waybills.row(id) is some(waybill) { before.waybills.row(id)?.life == waybill.life }
  }
}

// Removes a parcel with any bundle that it has, and its waybill if that has no other parcel.
fn Cargo.remove(edit self, number: Int, now: HutTime) {
  claim if (old self).is_valid() { @is_valid() }
  claim @remembers_expired(old self, now)

  report = @parcels.get(number)?.report else panic("the number came from an index")
  waybill = @waybill(report)
  @parcels.remove(number)
  @bundles.remove(number)
  if @parcels.all_with_key(it => it.report, report).limit(1).keys().is_empty() {
    @waybills.remove(report)
    if waybill.life.has_expired(now) { @expired.add(report, waybill.life) }
  } else if @parcels.count_by(it => it.delivered, report) == 0 {
    @waybills.put(report, Waybill { ..waybill, has_delivered: false })
  }
}

// ## Downtime

// Returns up to `count` of the reports that have a waybill, and as many of the expired ones.
pub fn Cargo.ids_from(self, first: ReportId, count: Size) -> List<ReportId> {
  @waybills.all().from(first).limit(count).keys() + @expired.ids_from(first, count)
}

spec fn Waybill.corrected(self, id: ReportId, batch: Batch, shift: Shift) -> Waybill {
  if batch.has(id) { Waybill { ..self, life: shift.apply(@life) } } else { self }
}

pub fn Cargo.correct(edit self, batch: Batch, shift: Shift) {
  claim identical(self, Cargo { ..old self, waybills: @waybills, expired: @expired })
  claim every id: ReportId { @expired.has(id) == (old @expired).has(id) }
  claim every id: ReportId {
    @waybills.row(id) == (old @waybills).row(id).map(it => it.corrected(id, batch, shift))
  }

  waybills = copy @waybills
  for row in waybills.all().from(batch.from).before(batch.until) {
    invariant every id: ReportId {
      @waybills.row(id)
        == if _rest.rows_left().has(id) {
          waybills.row(id)
        } else {
          waybills.row(id).map(it => it.corrected(id, batch, shift))
        }
    }

    waybill = row.value()
    @waybills.put(row.key(), Waybill { ..waybill, life: shift.apply(waybill.life) })
  }

  @expired.correct(batch, shift)
}

// Whether a correction has changed a parcel's age since its report had the life `was`.
pub fn Cargo.was_corrected(self, number: Int, was: Life, run: Run) -> Bool {
  parcel = @parcels.get(number) else return false
  life = @waybill(parcel.report).life

  // An older copy changes the birth too, but not that of the copies from before this run.
  life.born != was.born and life.copies_in(run).earlier != was.copies_in(run).earlier
}

// ## Data from before waybills

pub fn Cargo.needs_upgrade(self) -> Bool { @parcels.count_by(it => it.legacy, 0) > 0 }

// Moves some parcels' own lives to their reports' waybills. Pieces that share no byte weren't
// compared then, so they may disagree about the lifetime too.
pub fn Cargo.upgrade(edit self) {
  claim if (old self).is_valid() { @is_valid() }
  claim identical(@bundles, old @bundles)
  claim @has_ages_of(old self)

  for number in @parcels.all_with_key(it => it.legacy, 0).limit(max_parcels_at_once).keys() {
    parcel = @parcels.get(number) else panic("the number came from an index")
    life = parcel.legacy_life else panic("the index has only parcels with a life")
    var waybill = @waybills.get(parcel.report) else Waybill { life }
    waybill.life.learn_from(life)
    waybill.life.lifetime_ms = min(waybill.life.lifetime_ms, life.lifetime_ms)
    if parcel.stored_size == 0 { waybill.has_delivered = true }
    @waybills.put(parcel.report, waybill)
    @parcels.put(number, Parcel { ..parcel, legacy_life: none })
  }
}

// ## Data from before notices

// Earlier builds took a notice to be for this hut.
const hut_named_all = endpoint.all_huts.node()

// The numbers of the parcels that `upgrade_notice` has yet to mend.
pub fn Cargo.legacy_notices(self) -> List<Int> {
  @bundles.all().keys().filter(number => {
    @bundles.read(number, held => admission.kind(held.primary)) == :notice
      and @parcels.get(number)?.destination == hut_named_all
  })
}

// Makes a parcel wait for the inbox. Any part of its notice that was let go, to a hut named `all`,
// is forgotten, so that a copy can bring those bytes back.
pub fn Cargo.upgrade_notice(edit self, number: Int) {
  claim if (old self).is_valid() { @is_valid() }
  claim identical(@bundles, old @bundles)
  claim @has_ages_of(old self)

  parcel = @parcels.get(number) else panic("a bundle has a parcel")
  some(some(size)) = @bundles.read(number, held => notice_size(held)) else panic("it's a notice")
  @parcels.put(number, Parcel { ..parcel, destination: endpoint.all_huts, is_waiting: true })
  waybill = @waybill(parcel.report)
  if waybill.notice_size is not none { return }
  @waybills.put(parcel.report, Waybill { ..waybill, has_delivered: false, notice_size: size })
  for delivered in @parcels.all_with_key(it => it.delivered, parcel.report).keys() {
    @parcels.remove(delivered)
  }
}

// ## Rules for every change

// `time` is the latest that the hut's time can be.
pub fn Cargo.has_lost_nothing_since(self, before: Cargo, time: Int) -> Bool {
  has_bundles = @bundles.all_changes(before.bundles, (number, _, _) => {
    was = before.parcels.get(number) else return true
    before.waybill(was.report).life.deadline() < time
      or (was.kind() is :ordinary
        and @parcels.get(number) is some(parcel)
        and parcel.is_held_by(was.destination))
  })

  // A bundle that had lost its parcel would never be offered again.
  has_bundles and @parcels.all_changes(before.parcels, (number, was, now) => {
    parcel = was else return true
    now is not none
      or before.waybill(parcel.report).life.deadline() < time
      or not before.bundles.has(number)
  })
}

// The deliveries don't grow past the limit, and a live parcel goes only if that leaves them at it.
// What an earlier build took for a notice's delivery wasn't one.
pub fn Cargo.remembers_deliveries_since(
  self,
  before: Cargo,
  time: Int,
  limit: Size = max_delivered,
) -> Bool {
  count = @delivered_count()
  if count >= limit { return count <= max(limit, before.delivered_count()) }
  @parcels.all_changes(before.parcels, (_, was, now) => {
    parcel = was else return true
    now is not none
      or before.waybill(parcel.report).life.deadline() < time
      or @remembered_kind(parcel.report) == :notice
  })
}

// A waybill goes only when its report is remembered as expired, or a delivery is forgotten.
pub fn Cargo.remembers_expired_since(self, before: Cargo) -> Bool {
  @expired.forgets_only_when_full(before.expired)
    and @waybills.all_changes(before.waybills, (report, was, now) => {
      now is not none or @expired.has(report) or @expired.is_full() or was?.has_delivered == true
    })
}

pub fn Cargo.is_no_younger_than(self, before: Cargo, shift: Shift = downtime.no_shift) -> Bool {
  @waybills.all_changes(before.waybills, (_, was, now) => shift.allows(now?.life, was?.life))
}

// Whether `rule` holds of each notice whose waybill has changed.
pub fn Cargo.all_changed_notices(self, before: Cargo, rule: fn(ReportId) -> Bool) -> Bool {
  @waybills.all_changes(before.waybills, (id, _, now) => now?.notice_size is none or rule(id))
}
