// The bundles that this hut carries for others.
//
// Routing is by flooding, so it needs no map of the huts. Each bundle is offered to every neighbor
// that isn't known to have it, until it expires or its destination has acknowledged it. No neighbor
// is a notice's destination.
//
// This file has what's stored, and each part has one job that's done with it.
part cargo/arrivals, cargo/waiting, cargo/departures, cargo/clearing
part cargo/corrections, cargo/upgrades, cargo/rules

import server/store
import ./admission { Kind, Quota, ReportId, Verdict }
import ./age { HutTime, Life, Run }
import ./bundle { Bundle }
import ./downtime { Batch, Shift }
import ./endpoint { Endpoint }
import ./expired { Expired }
import ./forwarding { Load, Offer, Taken, Trip }
import ./reassembly { Span }

pub const max_parcels_at_once = 1000

// A delivered bundle that's forgotten is just carried again, if a copy of it comes.
const max_delivered = 100_000

// A neighbor that's forgotten is just offered the bundle again, at its next contact.
const max_holders = 64

// A neighbor that has the first `taken` bytes of a payload.
data Holder { neighbor: Endpoint, taken: Size }

// What a report's parcels have in common. It lasts for as long as any of them does.
data Waybill {
  life: Life,                   // by the oldest copy or piece that has come
  has_delivered: Bool = false,  // whether any of the parcels has been delivered
  notice_size: Size? = none,    // none for an ordinary report
}

data WaybillIndexes { deadline: store.Index<Int>, delivered_until: store.Index<Int> }

WaybillIndexes is store.Indexes<ReportId, Waybill> {
  fn add_keys(edit self, _report: ReportId, waybill: Waybill) {
    @deadline.add(waybill.life.deadline())
    if waybill.has_delivered { @delivered_until.add(waybill.life.deadline()) }
  }
}

// What's known about a bundle. It outlasts the bundle's delivery, so that copies aren't taken on.
data Parcel {
  report: ReportId,
  span: Span,
  destination: Endpoint,  // a hut, or `all_huts`
  stored_size: Size,      // 0 once the bundle itself is gone
  holders: List<Holder> = [],
  is_waiting: Bool = false,   // whether it's of a notice, and has yet to be copied to the inbox
  legacy_life: Life? = none,  // only in data from before waybills, until it's upgraded
}

Parcel is store.Row { legacy_life as "life" }

data ParcelIndexes {
  identity: store.Index<(ReportId, Size, Size)>,
  report: store.Index<ReportId>,
  delivered: store.Index<ReportId>,
  stored: store.Index<Int>,
  waiting: store.Index<ReportId>,
  legacy: store.Index<Int>,
}

ParcelIndexes is store.Indexes<Int, Parcel> {
  fn add_keys(edit self, _number: Int, parcel: Parcel) {
    @identity.add_unique((parcel.report, parcel.span.start, parcel.span.end))
    @report.add(parcel.report)
    if parcel.stored_size == 0 { @delivered.add(parcel.report) }
    @stored.add_amount(0, parcel.stored_size)
    if parcel.is_waiting { @waiting.add_amount(parcel.report, parcel.payload_size()) }
    if parcel.legacy_life is not none { @legacy.add(0) }
  }
}

// Parcels are numbered in the order that they came.
pub type Cargo {
  waybills: store.Table<ReportId, Waybill, store.InMemory, WaybillIndexes> = store.Table(),
  parcels: store.Table<Int, Parcel, store.InMemory, ParcelIndexes> = store.Table(),
  bundles: store.Table<Int, Bundle> = store.Table(),
  expired: Expired = Expired(),
  pub readonly last_number: Int = 0,
}

pub Cargo is store.Tables

pub fn Cargo.new() -> Cargo { Cargo {} }

fn Cargo.waybill(self, report: ReportId) -> Waybill {
  @waybills.get(report) else panic("a report that has a parcel has a waybill")
}

// Whether the cargo remembers that this report has expired.
pub fn Cargo.has_expired(self, report: ReportId, now: HutTime) -> Bool {
  @expired.has(report) or (@waybills.get(report) is some(waybill) and waybill.life.has_expired(now))
}

pub fn Cargo.remembered_kind(self, report: ReportId) -> Kind? {
  waybill = try @waybills.get(report)
  if waybill.notice_size is none { :ordinary } else { :notice }
}

pub fn Cargo.remembered_life(self, report: ReportId) -> Life? { @waybills.get(report)?.life }

pub fn Cargo.stored_size(self) -> Size { @parcels.sum_by(it => it.stored, 0) }

pub fn Cargo.bundle_count(self) -> Size { @bundles.size() }

pub fn Cargo.has_bundle(self, number: Int) -> Bool { @bundles.has(number) }

fn Cargo.delivered_count(self) -> Int { @parcels.size() - @bundles.size() }

// Returns none if the neighbor has none of it. That differs from 0 for an empty payload.
fn Parcel.taken_by(self, neighbor: Endpoint) -> Size? {
  @holders.first_where(holder => holder.neighbor == neighbor)?.taken
}

fn Parcel.payload_size(self) -> Size { @span.end - @span.start }

fn Parcel.is_held_by(self, neighbor: Endpoint) -> Bool { @taken_by(neighbor) == @payload_size() }

fn Parcel.kind(self) -> Kind {
  if @destination == endpoint.all_huts { :notice } else { :ordinary }
}

fn Parcel.is_delivered(self) -> Bool { @kind() is :ordinary and @is_held_by(@destination) }

fn destination_of(carried: Bundle) -> Endpoint {
  to = carried.primary.destination
  if to == endpoint.all_huts { to } else { to.node() }
}

fn notice_size(carried: Bundle) -> Size? {
  if admission.kind(carried.primary) is :notice { carried.place().total } else { none }
}

// Notes that a neighbor has at least the first `taken` bytes of the payload.
fn Parcel.note_holder(edit self, neighbor: Endpoint, taken: Size) {
  spec most = max((old @taken_by(neighbor)) else 0, taken)
  claim self == Parcel { ..old self, holders: @holders }
  claim @taken_by(neighbor) == most
  claim every holder in @holders {
    (old @holders).has(holder) or holder == Holder { neighbor, taken: most }
  }

  had = @taken_by(neighbor) else 0
  @holders.retain(holder => holder.neighbor != neighbor)
  if @holders.size == max_holders { _ = @holders.remove(0) }
  @holders.push(Holder { neighbor, taken: max(had, taken) })
}

// ## What every change keeps true

// Each bundle has a parcel that describes it, and only an ordinary parcel of no size has none.
pub spec fn Cargo.is_valid(self) -> Bool {
  @last_number >= 0 and @has_right_waybills() and every number: Int {
    match (@parcels.row(number), @bundles.row(number)) {
      (some(parcel), some(held)) => 0 < number <= @last_number and parcel.describes(held)
      (some(parcel), none) =>
        0 < number <= @last_number and parcel.stored_size == 0 and parcel.kind() is :ordinary
      (none, held) => held is none
    }
  }
}

// A report is in `expired` only once its waybill has gone, and so all of its parcels.
spec fn Cargo.has_right_waybills(self) -> Bool {
  (every id: ReportId {
    if @expired.has(id) { @waybills.row(id) is none }
  })
    and every number: Int {
      if @parcels.row(number) is some(parcel) { @waybills.row(parcel.report) is not none }
    }
}

// Whether every report that had expired is still known to have, unless there are too many.
spec fn Cargo.remembers_expired(self, before: Cargo, now: HutTime) -> Bool {
  @expired.is_full()
    or (not before.expired.is_full() and every id: ReportId {
      if before.has_expired(id, now) { @has_expired(id, now) }
    })
}

// Whether every report that had a waybill still does, and is at least as old.
pub spec fn Cargo.has_ages_of(self, before: Cargo) -> Bool {
  every id: ReportId {
    if before.waybills.row(id) is some(was) {
      @waybills.row(id) is some(waybill) and age.is_no_younger(waybill.life, was.life)
    }
  }
}

// The life of a parcel's report.
spec fn Cargo.life_of(self, number: Int) -> Life? {
  parcel = try @parcels.row(number)
  @waybills.row(parcel.report)?.life
}

spec fn Parcel.describes(self, held: Bundle) -> Bool {
  @is_for(held)
    and @stored_size > 0
    and forwarding.has_hops_left(held)
    and (@kind() is :notice
      or not @holders.has(Holder { neighbor: @destination, taken: @payload_size() }))
}

// Whether it's for this very part of this report, on its way to the same hut.
spec fn Parcel.is_for(self, carried: Bundle) -> Bool {
  @report == admission.report_id(carried.primary)
    and @span.start == carried.place().offset
    and @span.end == carried.place().offset + carried.payload.size
    and @destination == destination_of(carried)
}
