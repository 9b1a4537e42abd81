// What a neighbor can be offered, and what its acknowledgment does.
part of cargo

// A parcel to offer, and how much of it the session knows that its neighbor has, if any.
pub data Stop { parcel: Int, taken: Size? = none }

// The further of the session's figure and the saved one.
fn Parcel.taken_at(self, stop: Stop, neighbor: Endpoint) -> Size? {
  saved = @taken_by(neighbor) else return stop.taken
  max(saved, stop.taken else 0)
}

// Whether a bundle is stored and alive, and the neighbor lacks it and has room for it.
pub spec fn Cargo.can_send(self, stop: Stop, trip: Trip) -> Bool {
  @parcels.row(stop.parcel) is some(parcel)
    and @bundles.row(stop.parcel) is some(held)
    and parcel.taken_at(stop, trip.to) != parcel.payload_size()
    and @life_of(stop.parcel) is some(life)
    and life.born <= trip.now
    and not life.has_expired(trip.now)
    and forwarding.has_room_for(held, parcel.taken_at(stop, trip.to) else 0, trip)
}

// Whether it's of this kind, can be sent, and comes after a number without being skipped.
pub spec fn Cargo.is_due(
  self,
  number: Int,
  kind: Kind,
  after: Int,
  skipped: Set<Int>,
  trip: Trip,
) -> Bool {
  @parcels.row(number)?.kind() == kind
    and number > after
    and not skipped.has(number)
    and @can_send(Stop { parcel: number }, trip)
}

// Whether it's a true part of a stored bundle that's alive, with the age of its whole report.
pub spec fn Cargo.may_offer(self, offer: Offer, now: HutTime) -> Bool {
  @parcels.row(offer.load.parcel) is some(parcel)
    and @bundles.row(offer.load.parcel) is some(held)
    and offer.load.kind == parcel.kind()
    and offer.load.part.end == offer.load.part.start + offer.bundle.payload.size
    and (offer.bundle.payload.size > 0 or held.payload.size == 0)
    and forwarding.is_part(offer.bundle, held, offer.load.part.start)
    and @life_of(offer.load.parcel) is some(life)
    and not life.has_expired(now)
    and offer.bundle.age_ms is some(age)
    and age == now - life.born
    and offer.life == life
    and if @is_valid() {
      not @has_expired(admission.report_id(offer.bundle.primary), now)
        and offer.load.kind == admission.kind(offer.bundle.primary)
    }
}

// Whether the neighbor lacks it, and it begins just where what the neighbor has ends.
pub spec fn Cargo.goes_on_from(self, offer: Offer, stop: Stop, neighbor: Endpoint) -> Bool {
  offer.load.parcel == stop.parcel
    and @parcels.row(stop.parcel) is some(parcel)
    and parcel.taken_at(stop, neighbor) != parcel.payload_size()
    and offer.load.part.start == (parcel.taken_at(stop, neighbor) else 0)
}

// Returns the first parcel of this kind that's due.
pub fn Cargo.first_offer(self, kind: Kind, after: Int, skipped: Set<Int>, trip: Trip) -> Offer? {
  claim if result is some(offer) {
    @may_offer(offer, trip.now)
      and @goes_on_from(offer, Stop { parcel: offer.load.parcel }, trip.to)
      and offer.load.kind == kind
      and offer.load.parcel > after
      and not skipped.has(offer.load.parcel)
  }

  claim every number: Int {
    if @is_due(number, kind, after, skipped, trip) {
      result is some(offer) and offer.load.parcel <= number
    }
  }

  for row in @parcels.all().after(after) {
    invariant every due: Int {
      if @is_due(due, kind, after, skipped, trip) { _rest.rows_left().has(due) }
    }

    number = row.key()
    parcel = row.value()
    if parcel.kind() != kind or skipped.has(number) { continue }
    if parcel.is_held_by(trip.to) or not @bundles.has(number) { continue }
    if @offer_at(Stop { parcel: number }, trip) is some(offer) { return offer }
  }

  none
}

pub fn Cargo.offer_at(self, stop: Stop, trip: Trip) -> Offer? {
  // **Offers.** Each is a true part of a stored bundle, and never of one that has expired.
  claim if result is some(offer) {
    @may_offer(offer, trip.now) and @goes_on_from(offer, stop, trip.to)
  }

  claim if @can_send(stop, trip) { result is not none }

  parcel = try @parcels.get(stop.parcel)
  had = parcel.taken_at(stop, trip.to)
  if had == parcel.payload_size() { return none }
  taken = had else 0
  prepared = @bundles.read(stop.parcel, held => {
    forwarding.prepare(held, @waybill(parcel.report).life, taken, trip)
  })

  some(some(sent)) = prepared else return none
  part = Span { start: taken, end: taken + sent.payload.size }
  life = @waybill(parcel.report).life
  Offer { load: Load { parcel: stop.parcel, kind: parcel.kind(), part }, bundle: sent, life }
}

// A copy can make a parcel older at any time, so ask this again after each wait.
pub fn Cargo.is_alive(self, number: Int, now: HutTime) -> Bool {
  claim if result {
    @life_of(number) is some(life) and now - life.born <= life.lifetime_ms
  }

  @parcels.get(number) is some(parcel) and not @waybill(parcel.report).life.has_expired(now)
}

// Records that a neighbor has acknowledged a part. The parcel may have expired meanwhile.
pub fn Cargo.hand_over(edit self, number: Int, neighbor: Endpoint, part: Span) {
  claim if (old self).is_valid() { @is_valid() }

  // **Custody.** A bundle is let go only when its destination acknowledges all that it lacked.
  claim if (old self).is_valid() and not @has_all_of(old self) {
    (old self).parcels.row(number) is some(was)
      and was.kind() is :ordinary
      and neighbor == was.destination
      and part.start <= (was.taken_by(neighbor) else 0)
      and part.end >= was.payload_size()
  }

  // The next offer to this neighbor goes on from the end of the part.
  claim if (old @parcels).row(number) is some(was)
      and part.start == (was.taken_by(neighbor) else 0) {
    @parcels.row(number)?.taken_by(neighbor) == part.end
  }

  // No age changes, and nothing is put down to another neighbor or another parcel.
  claim every id: ReportId { @waybills.row(id)?.life == (old @waybills).row(id)?.life }
  claim if (old @parcels).row(number) is some(was) {
    @parcels.row(number) is some(parcel)
      and every holder in parcel.holders { holder.neighbor == neighbor or was.holders.has(holder) }
  }

  claim every other: Int {
    if other != number {
      @bundles.row(other) == (old @bundles).row(other)
        and @parcels.row(other) == (old @parcels).row(other)
    }
  }

  var parcel = @parcels.get(number) else return
  parcel.note_holder(neighbor, part)
  if parcel.is_delivered() {
    @bundles.remove(number)
    parcel.stored_size = 0
    @waybills.put(parcel.report, Waybill { ..@waybill(parcel.report), has_delivered: true })
  }

  @parcels.put(number, parcel)
}

// Whether this acknowledgment would deliver a bundle that's still held.
pub fn Cargo.is_delivery(self, number: Int, neighbor: Endpoint, part: Span) -> Bool {
  var parcel = @parcels.get(number) else return false
  parcel.note_holder(neighbor, part)
  parcel.stored_size > 0 and parcel.is_delivered()
}
