// Clears away reports that have expired, and deliveries that there's no room to remember.
part of cargo

// Makes room to remember one more delivery, by forgetting the one that will expire first.
pub fn Cargo.forget_delivered(edit self, now: HutTime, limit: Size = max_delivered) {
  claim if (old self).is_valid() { @is_valid() }
  claim @has_no_new_life(old self) and @remembers_expired(old self, now)
  claim if (old self).is_valid() {
    every number: Int { @bundles.row(number) == (old @bundles).row(number) }
  }

  claim every number: Int {
    @parcels.row(number) == (old @parcels).row(number)
      or (@parcels.row(number) is none and (old @parcels).row(number)?.stored_size == 0)
  }

  if @delivered_count() < limit { return }
  [report] = @waybills.all_by(it => it.delivered_until).limit(1).keys()
    else panic("a delivery is noted on its waybill")
  [number] = @parcels.all_with_key(it => it.delivered, report).limit(1).keys()
    else panic("the waybill says that a parcel was delivered")
  @remove(number, now)
}

// This only frees room, since every offer checks the time itself.
pub fn Cargo.remove_expired(edit self, now: HutTime) {
  claim if (old self).is_valid() { @is_valid() }
  claim @has_no_new_life(old self)
  claim @has_live_reports_of(old self, now) and @remembers_expired(old self, now)

  for _ in 0..max_parcels_at_once {
    invariant @has_no_new_life(old self)
    invariant @has_live_reports_of(old self, now) and @remembers_expired(old self, now)

    [report] = @waybills.all_by(it => it.deadline).before(now).limit(1).keys() else return
    [number] = @parcels.all_with_key(it => it.report, report).limit(1).keys()
      else panic("a waybill goes with its last parcel")
    @remove(number, now)
  }
}

// Whether `remove_expired` has nothing left to do.
pub fn Cargo.is_clear_of_expired(self, now: HutTime) -> Bool {
  claim result == every id: ReportId {
    if @waybills.row(id) is some(waybill) { not waybill.life.has_expired(now) }
  }

  @waybills.all_by(it => it.deadline).before(now).limit(1).keys().is_empty()
}

// Whether every parcel that was alive is as it was.
spec fn Cargo.has_live_reports_of(self, before: Cargo, now: HutTime) -> Bool {
  every number: Int {
    if before.life_of(number) is some(life) and not life.has_expired(now) {
      @life_of(number) == life
        and @parcels.row(number) == before.parcels.row(number)
        and @bundles.row(number) == before.bundles.row(number)
    }
  }
}

// Whether every waybill that's left has the life that it had.
spec fn Cargo.has_no_new_life(self, before: Cargo) -> Bool {
  every id: ReportId {
    if @waybills.row(id) is some(waybill) { before.waybills.row(id)?.life == waybill.life }
  }
}

// Removes a parcel with any bundle that it has, and its waybill if that has no other parcel.
fn Cargo.remove(edit self, number: Int, now: HutTime) {
  claim if (old self).is_valid() { @is_valid() }
  claim @remembers_expired(old self, now)

  report = @parcels.get(number)?.report else panic("the number came from an index")
  waybill = @waybill(report)
  @parcels.remove(number)
  @bundles.remove(number)
  if @parcels.all_with_key(it => it.report, report).limit(1).keys().is_empty() {
    @waybills.remove(report)
    if waybill.life.has_expired(now) { @expired.add(report, waybill.life) }
  } else if @parcels.count_by(it => it.delivered, report) == 0 {
    @waybills.put(report, Waybill { ..waybill, has_delivered: false })
  }
}
