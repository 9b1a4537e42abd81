// The cargo's share of the rules that state.stet checks after every change.
part of cargo

// `time` is the latest that the hut's time can be.
pub fn Cargo.has_lost_nothing_since(self, before: Cargo, time: Int) -> Bool {
  has_bundles = @bundles.all_changes(before.bundles, (number, _, _) => {
    was = before.parcels.get(number) else return true
    before.waybill(was.report).life.deadline() < time
      or (was.kind() is :ordinary
        and @parcels.get(number) is some(parcel)
        and parcel.is_held_by(was.destination))
  })

  // A bundle that had lost its parcel would never be offered again.
  has_bundles and @parcels.all_changes(before.parcels, (number, was, now) => {
    parcel = was else return true
    now is not none
      or before.waybill(parcel.report).life.deadline() < time
      or not before.bundles.has(number)
  })
}

// The deliveries don't grow past the limit, and a live parcel goes only if that leaves them at it.
// What an earlier build took for a notice's delivery wasn't one.
pub fn Cargo.remembers_deliveries_since(
  self,
  before: Cargo,
  time: Int,
  limit: Size = max_delivered,
) -> Bool {
  count = @delivered_count()
  if count >= limit { return count <= max(limit, before.delivered_count()) }
  @parcels.all_changes(before.parcels, (_, was, now) => {
    parcel = was else return true
    now is not none
      or before.waybill(parcel.report).life.deadline() < time
      or @remembered_kind(parcel.report) == :notice
  })
}

// A waybill goes only when its report is remembered as expired, or a delivery is forgotten.
pub fn Cargo.remembers_expired_since(self, before: Cargo) -> Bool {
  @expired.forgets_only_when_full(before.expired)
    and @waybills.all_changes(before.waybills, (report, was, now) => {
      now is not none or @expired.has(report) or @expired.is_full() or was?.has_delivered == true
    })
}

pub fn Cargo.is_no_younger_than(self, before: Cargo, shift: Shift = downtime.no_shift) -> Bool {
  @waybills.all_changes(before.waybills, (_, was, now) => shift.allows(now?.life, was?.life))
}

// Whether `rule` holds of each notice whose waybill has changed.
pub fn Cargo.all_changed_notices(self, before: Cargo, rule: fn(ReportId) -> Bool) -> Bool {
  @waybills.all_changes(before.waybills, (id, _, now) => now?.notice_size is none or rule(id))
}
