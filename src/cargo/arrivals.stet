// Takes bundles into the cargo, so that it holds each byte of a report once.
part of cargo

// Whether it shares a byte with this part of a report. An empty part matches itself too.
fn Parcel.overlaps(self, report: ReportId, span: Span) -> Bool {
  @report == report and (@span == span or (@span.start < span.end and span.start < @span.end))
}

spec fn Parcel.has_some_of(self, carried: Bundle) -> Bool {
  start = carried.place().offset
  end = start + carried.payload.size
  @report == admission.report_id(carried.primary)
    and ((@span.start == start and @span.end == end) or (@span.start < end and start < @span.end))
}

// Whether the report is alive by the oldest of its pieces, and every byte of `arrival` is in a
// parcel that keeps it. Even an empty one needs a parcel.
pub spec fn Cargo.has_kept(self, before: Cargo, arrival: Bundle, life: Life, now: HutTime) -> Bool {
  report = admission.report_id(arrival.primary)
  start = arrival.place().offset
  @has_counted(before, report, life)
    and not @has_expired(report, now)
    and (any number: Int { @keeps(number, before, arrival) })
    and every at in start..start + arrival.payload.size {
      any number: Int { @keeps(number, before, arrival) and @covers(number, at) }
    }
}

// Whether the report dates from `life`, or from an older copy or piece that came before.
spec fn Cargo.has_counted(self, before: Cargo, report: ReportId, life: Life) -> Bool {
  @waybills.row(report) is some(waybill)
    and waybill.life.lifetime_ms == life.lifetime_ms
    and waybill.life.born == min(life.born, before.waybills.row(report)?.life.born else life.born)
}

spec fn Cargo.covers(self, number: Int, at: Int) -> Bool {
  @parcels.row(number) is some(parcel) and parcel.span.start <= at < parcel.span.end
}

// Whether this parcel has just been cut from `arrival`, or else was made for an earlier copy.
spec fn Cargo.keeps(self, number: Int, before: Cargo, arrival: Bundle) -> Bool {
  @parcels.row(number) is some(parcel)
    and parcel.has_some_of(arrival)
    and parcel.destination == destination_of(arrival)
    and match before.parcels.row(number) {
      none => @bundles.row(number) is some(held)
        and parcel.is_for(held)
        and parcel.is_waiting == (parcel.kind() is :notice)
        and forwarding.is_cut_from(held, arrival)
      some(was) => parcel.is_updated_from(was)
    }
}

// Whether it differs from `was` only in its holders.
spec fn Parcel.is_updated_from(self, was: Parcel) -> Bool {
  self == Parcel { ..was, holders: @holders }
}

// Whether every bundle that `before` held is still there, unchanged.
pub spec fn Cargo.has_all_of(self, before: Cargo) -> Bool {
  every number: Int {
    if before.bundles.row(number) is some(held) { @bundles.row(number) == some(held) }
  }
}

// Whether every parcel is as it was, but for the holders of those that overlap `arrival`.
spec fn Cargo.has_touched_only(self, arrival: Bundle, before: Cargo) -> Bool {
  every number: Int {
    if before.parcels.row(number) is some(was) {
      @parcels.row(number) is some(parcel)
        and (parcel == was or (was.has_some_of(arrival) and parcel.is_updated_from(was)))
    }
  }
}

// Whether no neighbor but `sender` is newly thought to have a bundle, and never its destination.
spec fn Cargo.credits_only(self, sender: Endpoint, before: Cargo) -> Bool {
  every number: Int {
    if @parcels.row(number) is some(parcel) {
      every holder in parcel.holders {
        (holder.neighbor == sender and sender != parcel.destination)
          or (before.parcels.row(number) is some(was) and was.holders.has(holder))
      }
    }
  }
}

// Whether each of these parts fits as a bundle of its own. Only those still held take up room.
spec fn Cargo.has_room_for(self, arrival: Bundle, parts: [Span], quota: Quota) -> Bool {
  parts.is_empty()
    or (@bundles.count_in(:all) + parts.size <= quota.rows
      and @stored_size() + room_for(arrival, parts) <= quota.bytes)
}

spec fn room_for(arrival: Bundle, parts: [Span]) -> Int {
  allowance = arrival.allowance(arrival.previous_node else :nowhere)
  parts.sum(part => allowance + part.end - part.start)
}

// Whether it has a destination, and nothing that's known of its report contradicts it.
spec fn Cargo.agrees_with(self, arrival: Bundle, life: Life) -> Bool {
  known = @waybills.row(admission.report_id(arrival.primary))
  arrival.primary.destination is not :nowhere
    and (if known is some(waybill) {
      waybill.life.lifetime_ms == life.lifetime_ms and waybill.notice_size == notice_size(arrival)
    })
    and every number: Int {
      if @parcels.row(number) is some(other) and other.has_some_of(arrival) {
        other.destination == destination_of(arrival)
          and (arrival.primary.may_fragment() or other.is_for(arrival))
      }
    }
}

spec fn Cargo.can_carry(self, arrival: Bundle, life: Life, now: HutTime) -> Bool {
  @agrees_with(arrival, life)
    and (if arrival.hops is some(hops) { hops.count < hops.limit })
    and not life.has_expired(now)
    and not @has_expired(admission.report_id(arrival.primary), now)
}

// Whether its report's waybill gives another lifetime or kind, or another size for a notice.
pub fn Cargo.contradicts(self, arrival: Bundle, life: Life) -> Bool {
  known = @waybills.get(admission.report_id(arrival.primary)) else return false
  known.life.lifetime_ms != life.lifetime_ms or known.notice_size != notice_size(arrival)
}

// Stores the bytes of `arrival` that no parcel has had. Huts cut a report in different places, so
// keeping each fragment as it came would multiply the report at every hut that it floods through.
// `sender` is the neighbor that it came from, or `:nowhere`.
pub fn Cargo.admit(
  edit self,
  arrival: Bundle,
  sender: Endpoint,
  life: Life,
  now: HutTime,
  quota: Quota,
) -> Verdict {
  spec was_valid = (old self).is_valid()
  spec id = admission.report_id(arrival.primary)
  spec parts = new_parts(span_of(arrival), (old self).overlapping(id, span_of(arrival)))
  claim if was_valid { @is_valid() }

  // **Accepting.** However it overlaps, a live bundle that can go on is kept if its new parts fit.
  claim if (old self).can_carry(arrival, life, now)
      and (old self).has_room_for(arrival, parts, quota) {
    result is :kept
  }

  // **Keeping.** A bundle is kept only if it's in the cargo, or was there before.
  claim if was_valid and result is :kept { @has_kept(old self, arrival, life, now) }

  // **A contradiction** changes nothing. Another lifetime is one, and a lack of hops isn't.
  claim if ((old @waybills).row(id) is some(was) and was.life.lifetime_ms != life.lifetime_ms)
      or (result is :unacceptable and forwarding.has_hops_left(arrival)) {
    result is :unacceptable and identical(self, old self)
  }

  // **The oldest age counts,** even from a bundle that's refused for any other reason.
  claim if @waybills.row(id) is not none
      and (result is not :unacceptable or (old self).agrees_with(arrival, life)) {
    @has_counted(old self, id, life)
      and @remembered_life(id) == ((old self).remembered_life(id)?.joined(life) else life)
  }

  // **Expiry is final.** A report that has expired is refused, and is remembered if there's room.
  claim if (old self).has_expired(id, now) or life.has_expired(now) {
    result is :expired | :unacceptable
      and identical(@bundles, old @bundles)
      and if (old self).agrees_with(arrival, life) { @has_expired(id, now) or @expired.is_full() }
  }

  // **Nothing is lost,** forgotten or made younger.
  claim @has_all_of(old self) and @remembers_expired(old self, now) and @has_ages_of(old self)

  // **Nothing else changes,** except that the sender is known to have its copies of the bundle.
  // That never counts as a delivery.
  claim every other: ReportId {
    if other != id { @waybills.row(other) == (old @waybills).row(other) }
  }

  claim if was_valid {
    @has_touched_only(arrival, old self) and @credits_only(sender, old self)
  }

  if arrival.primary.destination is :nowhere or @contradicts(arrival, life) { return :unacceptable }
  id = admission.report_id(arrival.primary)
  span = span_of(arrival)
  copies = @overlapping(id, span)
  if not copies.all(it => it.parcel.agrees_with(arrival)) { return :unacceptable }
  if @waybills.has(id) {
    @learn_age(id, life)
  } else if life.has_expired(now) and not @expired.has(id) {
    @expired.add(id, life)
  }

  if life.has_expired(now) or @has_expired(id, now) { return :expired }
  if not forwarding.has_hops_left(arrival) { return :unacceptable }

  room = Room { bytes: quota.bytes - @stored_size(), rows: quota.rows - @bundles.size() }
  @note_copies(copies, sender, span)
  new = new_parts(span, copies)
  if not @store_parts(arrival, new, sender, life, room) { return :no_room }

  // Each byte is either in a copy or in a new part.
  prove if was_valid {
    every it in copies { @keeps(it.number, old self, arrival) }
  }

  prove if was_valid {
    every i in 0..new.size { @keeps(old @last_number + 1 + i, old self, arrival) }
  }

  :kept
}

// Makes a report as old as a copy of it, if that's older.
pub fn Cargo.learn_age(edit self, report: ReportId, life: Life) {
  known = @waybills.get(report) else return
  var waybill = known
  waybill.life.learn_from(life)
  if waybill != known { @waybills.put(report, waybill) }
}

fn span_of(carried: Bundle) -> Span {
  offset = carried.place().offset
  Span { start: offset, end: offset + carried.payload.size }
}

data Numbered { number: Int, parcel: Parcel }

// A report's parcels don't overlap each other, so only one that starts before `span` can reach it.
fn Cargo.overlapping(self, report: ReportId, span: Span) -> List<Numbered> {
  claim every it in result {
    @parcels.row(it.number) == some(it.parcel) and it.parcel.overlaps(report, span)
  }

  earlier = @parcels.all_by(it => it.identity).before((report, span.start)).reversed().limit(1)
  later = @parcels.all_by(it => it.identity).from((report, span.start)).through((report, span.end))
  var found = List<Numbered>()
  for number in earlier.keys() + later.keys() {
    parcel = @parcels.get(number) else panic("the number came from an index")
    if parcel.overlaps(report, span) { found.push(Numbered { number, parcel }) }
  }

  found
}

fn new_parts(span: Span, copies: [Numbered]) -> List<Span> {
  claim if copies.is_empty() { result == [span] }
  claim if any it in copies { it.parcel.span == span } { result.is_empty() }
  claim reassembly.are_apart(result) and result.size <= copies.size + 1
  claim every part in result {
    part == span or span.start <= part.start < part.end <= span.end
  }

  claim every at in span.start..span.end {
    reassembly.is_in(result, at)
      == not any it in copies { it.parcel.span.start <= at < it.parcel.span.end }
  }

  // An empty report has no gaps, but still has to be carried.
  if copies.is_empty() { return [span] }
  reassembly.gaps(span, copies.map(it => it.parcel.span))
}

// A bundle that mustn't be fragmented can only have exact copies.
fn Parcel.agrees_with(self, arrival: Bundle) -> Bool {
  @destination == destination_of(arrival)
    and (arrival.primary.may_fragment() or @span == span_of(arrival))
}

// Notes that `sender` has this part of the report, if that's all of the parcel.
fn Parcel.note_sender(edit self, sender: Endpoint, span: Span) {
  if sender is :nowhere or sender == @destination { return }
  if span.start <= @span.start and @span.end <= span.end { @note_holder(sender, @payload_size()) }
}

fn Cargo.note_copies(edit self, copies: [Numbered], sender: Endpoint, span: Span) {
  proved require every it in copies { @parcels.row(it.number) == some(it.parcel) }
  claim if (old self).is_valid() { @is_valid() }
  claim identical(self, Cargo { ..old self, parcels: @parcels })
  claim if copies.is_empty() { identical(self, old self) }
  claim @credits_only(sender, old self)
  claim every it in copies {
    @parcels.row(it.number) is some(parcel) and parcel.is_updated_from(it.parcel)
  }

  claim every number: Int {
    @parcels.row(number) == (old @parcels).row(number) or any it in copies { it.number == number }
  }

  for it in copies {
    var parcel = it.parcel
    parcel.note_sender(sender, span)
    @parcels.put(it.number, parcel)
  }
}

// What's left of the quota. It's below zero if the quota has been lowered.
data Room { bytes: Int, rows: Int }

// Returns false if the room ran out. The parts that did fit stay, so a later copy can finish it.
fn Cargo.store_parts(
  edit self,
  arrival: Bundle,
  parts: [Span],
  sender: Endpoint,
  life: Life,
  room: Room,
) -> Bool {
  proved require forwarding.has_hops_left(arrival)
  proved require not @expired.has(admission.report_id(arrival.primary))
  proved require arrival.primary.may_fragment()
    or every part in parts { part.end - part.start == arrival.payload.size }
  spec was_valid = (old self).is_valid()
  claim if was_valid {
    @is_valid() and @credits_only(sender, old self) and @has_parcels_of(old self)
  }

  claim @has_all_of(old self)
  claim @has_waybills_of(old self, admission.report_id(arrival.primary), life)
  claim if parts.is_empty() { result }
  claim if parts.size <= room.rows and room_for(arrival, parts) <= room.bytes { result }
  claim if was_valid and result {
    @last_number == old @last_number + parts.size
      and every i, part in parts { @holds(old @last_number + 1 + i, arrival, part) }
  }

  var used = 0
  for done, part in parts {
    invariant used <= room_for(arrival, parts[..done])
    invariant if was_valid {
      @last_number == old @last_number + done
        and every i in 0..done { @holds(old @last_number + 1 + i, arrival, parts[i]) }
    }

    held = forwarding.cut(arrival, part)
    size = held.encode().size
    used += size
    if done >= room.rows or used > room.bytes { return false }
    @store(held, size, sender, life)
  }

  true
}

spec fn Cargo.has_parcels_of(self, before: Cargo) -> Bool {
  every number: Int {
    if before.parcels.row(number) is some(was) { @parcels.row(number) == some(was) }
  }
}

// Whether the waybills are as they were, except that `report` may have a new one with this life.
spec fn Cargo.has_waybills_of(self, before: Cargo, report: ReportId, life: Life) -> Bool {
  every id: ReportId {
    @waybills.row(id) == before.waybills.row(id)
      or (id == report and before.waybills.row(id) is none and @waybills.row(id)?.life == life)
  }
}

spec fn Cargo.holds(self, number: Int, arrival: Bundle, part: Span) -> Bool {
  @parcels.row(number) is some(parcel)
    and @bundles.row(number) is some(held)
    and parcel.span == part
    and parcel.is_waiting == (parcel.kind() is :notice)
    and parcel.is_for(held)
    and forwarding.is_cut_from(held, arrival)
}

fn Cargo.store(edit self, take held: Bundle, stored_size: Size, sender: Endpoint, life: Life) {
  proved require forwarding.has_hops_left(held) and stored_size > 0
  proved require not @expired.has(admission.report_id(held.primary))
  spec was_valid = (old self).is_valid()
  claim if was_valid {
    @is_valid() and @credits_only(sender, old self) and @has_parcels_of(old self)
  }

  claim @has_all_of(old self)
  claim @has_waybills_of(old self, admission.report_id((old held).primary), life)
  claim if was_valid {
    @last_number == old @last_number + 1
      and @bundles.row(@last_number) == some(old held)
      and @parcels.row(@last_number) is some(parcel)
      and parcel.is_for(old held)
      and parcel.is_waiting == (parcel.kind() is :notice)
  }

  var parcel = Parcel {
    report: admission.report_id(held.primary),
    span: span_of(held),
    destination: destination_of(held),
    stored_size,
    is_waiting: admission.kind(held.primary) is :notice,
  }

  parcel.note_sender(sender, span_of(held))
  if not @waybills.has(parcel.report) {
    @waybills.put(parcel.report, Waybill { life, notice_size: notice_size(held) })
  }

  @last_number += 1
  @bundles.insert(@last_number, held)
  @parcels.put(@last_number, parcel)
}
