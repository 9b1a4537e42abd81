// What a neighbor can be offered, and what its acknowledgment does.
//
// A crowd can push a neighbor out of a parcel's holders, so each function that makes an offer is
// also given what the session knows that its neighbor has.
part of cargo

// ## Offers

// The further of the session's figure and the saved one.
fn Parcel.furthest(self, neighbor: Endpoint, known: Size?) -> Size? {
  claim (result is none) == (@taken_by(neighbor) is none and known is none)
  claim (result else 0) == max(@taken_by(neighbor) else 0, known else 0)

  saved = @taken_by(neighbor) else return known
  max(saved, known else 0)
}

// Whether a bundle is stored and alive, and the neighbor lacks it and has room for it.
pub spec fn Cargo.can_send(self, number: Int, known: Taken, trip: Trip) -> Bool {
  parcel = @parcels.row(number) else return false
  had = parcel.furthest(trip.to, known.get(number))
  (had is none or (had else 0) < parcel.payload_size())
    and @bundles.row(number) is some(held)
    and @life_of(number) is some(life)
    and life.born <= trip.now
    and not life.has_expired(trip.now)
    and forwarding.has_room_for(held, had else 0, trip)
}

// Whether it's of this kind, and comes after a number without being skipped.
pub spec fn Cargo.is_ahead(self, number: Int, kind: Kind, after: Int, skipped: Set<Int>) -> Bool {
  @parcels.row(number)?.kind() == kind and number > after and not skipped.has(number)
}

// Whether it's a true part of a stored bundle that's alive, with the age of its whole report.
pub spec fn Cargo.may_offer(self, offer: Offer, now: HutTime) -> Bool {
  @parcels.row(offer.load.parcel) is some(parcel)
    and @bundles.row(offer.load.parcel) is some(held)
    and offer.load.kind == parcel.kind()
    and offer.load.part.end == offer.load.part.start + offer.bundle.payload.size
    and (offer.bundle.payload.size > 0 or held.payload.size == 0)
    and forwarding.is_part(offer.bundle, held, offer.load.part.start)
    and @life_of(offer.load.parcel) is some(life)
    and not life.has_expired(now)
    and offer.bundle.age_ms is some(age)
    and age == now - life.born
    and offer.life == life
    and if @is_valid() {
      not @has_expired(admission.report_id(offer.bundle.primary), now)
        and offer.load.kind == admission.kind(offer.bundle.primary)
    }
}

// Whether the neighbor lacks it, and it begins just where what the neighbor has ends.
pub spec fn Cargo.goes_on_from(self, load: Load, known: Taken, neighbor: Endpoint) -> Bool {
  parcel = @parcels.row(load.parcel) else return false
  had = parcel.furthest(neighbor, known.get(load.parcel))
  had != parcel.payload_size() and load.part.start == (had else 0)
}

// Offers the first parcel that's ahead and can be sent.
pub fn Cargo.first_offer(
  self,
  kind: Kind,
  after: Int,
  skipped: Set<Int>,
  known: Taken,
  trip: Trip,
) -> Offer? {
  claim if result is some(offer) {
    @may_offer(offer, trip.now)
      and @goes_on_from(offer.load, known, trip.to)
      and @is_ahead(offer.load.parcel, kind, after, skipped)
  }

  claim every number: Int {
    if @is_ahead(number, kind, after, skipped) and @can_send(number, known, trip) {
      result is some(offer) and offer.load.parcel <= number
    }
  }

  for row in @parcels.all().after(after) {
    invariant every due: Int {
      if @is_ahead(due, kind, after, skipped) and @can_send(due, known, trip) {
        _rest.rows_left().has(due)
      }
    }

    number = row.key()
    parcel = row.value()
    if parcel.kind() != kind or skipped.has(number) { continue }
    if parcel.is_held_by(trip.to) or not @bundles.has(number) { continue }
    if @offer_at(number, known, trip) is some(offer) { return offer }
  }

  none
}

pub fn Cargo.offer_at(self, number: Int, known: Taken, trip: Trip) -> Offer? {
  // **Offers.** Each is a true part of a stored bundle, and never of one that has expired.
  claim if result is some(offer) {
    offer.load.parcel == number
      and @may_offer(offer, trip.now)
      and @goes_on_from(offer.load, known, trip.to)
  }

  claim if @can_send(number, known, trip) { result is not none }

  parcel = try @parcels.get(number)
  had = parcel.furthest(trip.to, known.get(number))
  if had == parcel.payload_size() { return none }
  taken = had else 0
  prepared = @bundles.read(number, held => {
    forwarding.prepare(held, @waybill(parcel.report).life, taken, trip)
  })

  some(some(sent)) = prepared else return none
  part = Span { start: taken, end: taken + sent.payload.size }
  life = @waybill(parcel.report).life
  Offer { load: Load { parcel: number, kind: parcel.kind(), part }, bundle: sent, life }
}

// A copy can make a parcel older at any time, so ask this again after each wait.
pub fn Cargo.is_alive(self, number: Int, now: HutTime) -> Bool {
  claim if result {
    @life_of(number) is some(life) and now - life.born <= life.lifetime_ms
  }

  @parcels.get(number) is some(parcel) and not @waybill(parcel.report).life.has_expired(now)
}

// ## Acknowledgments

// Records that a neighbor has the first `taken` bytes of a parcel, which may have expired
// meanwhile.
pub fn Cargo.hand_over(edit self, number: Int, neighbor: Endpoint, taken: Size) {
  claim if (old self).is_valid() { @is_valid() }

  // **Custody.** A bundle is let go only when its destination has all of it. `Session.settle`,
  // which is the only way here, claims that the neighbor does have what it's credited with.
  claim if (old self).is_valid() and not @has_all_of(old self) {
    (old self).parcels.row(number) is some(was)
      and was.kind() is :ordinary
      and neighbor == was.destination
      and taken >= was.payload_size()
  }

  // The next offer to this neighbor goes on from there.
  claim if (old @parcels).row(number) is some(was) {
    @parcels.row(number)?.taken_by(neighbor) == max(was.taken_by(neighbor) else 0, taken)
  }

  // No age changes, and nothing is put down to another neighbor or another parcel.
  claim every id: ReportId { @waybills.row(id)?.life == (old @waybills).row(id)?.life }
  claim if (old @parcels).row(number) is some(was) {
    @parcels.row(number) is some(parcel)
      and every holder in parcel.holders { holder.neighbor == neighbor or was.holders.has(holder) }
  }

  claim every other: Int {
    if other != number {
      @bundles.row(other) == (old @bundles).row(other)
        and @parcels.row(other) == (old @parcels).row(other)
    }
  }

  var parcel = @parcels.get(number) else return
  parcel.note_holder(neighbor, taken)
  if parcel.is_delivered() {
    @bundles.remove(number)
    parcel.stored_size = 0
    @waybills.put(parcel.report, Waybill { ..@waybill(parcel.report), has_delivered: true })
  }

  @parcels.put(number, parcel)
}

// Whether this acknowledgment would deliver a bundle that's still held.
pub fn Cargo.is_delivery(self, number: Int, neighbor: Endpoint, taken: Size) -> Bool {
  var parcel = @parcels.get(number) else return false
  parcel.note_holder(neighbor, taken)
  parcel.stored_size > 0 and parcel.is_delivered()
}
