// What a session offers next, and when it will try again what was put off.
//
// It goes through the notices and the ordinary reports separately, and never goes back. So it needs
// to remember only the parcels that it hasn't finished with, and doesn't rely on the cargo's record
// of who has what, from which a crowd can push its neighbor.
//
// Parcels that failed at earlier contacts come last, whatever their kind. This is the only module
// that tells the ledger of failures what a session has offered, and what came of it.
import ./admission { Kind }
import ./age { HutTime }
import ./cargo { Cargo }
import ./endpoint { Endpoint }
import ./failures { Failures }
import ./forwarding { Load, Offer, Taken, Trip }

const retry_delay = 5m

// The session's place among the parcels of one kind. It has come to all of them up to `after`, and
// has finished with those that aren't due or put off.
data Lane {
  after: Int = 0,
  due: Deque<Int> = Deque(),
  put_off: List<Int> = [],
  retry_at: MonotonicTime? = none,
}

// The parcels that had failed when this contact began. One leaves when the neighbor takes some of
// it, but none joins, since a new failure only counts at later contacts.
data Failed { parcels: Set<Int>, due: Deque<Int> = Deque(), first_offered: Int? = none }

pub type Itinerary {
  pub readonly neighbor: Endpoint,
  mru: u64,
  taken: Taken = Map(),  // only of the parcels that it hasn't finished with
  notices: Lane = Lane {},
  reports: Lane = Lane {},
  failed: Failed,
  cut_in_at: MonotonicTime? = none,  // when notices that were put off may go ahead of reports again

  // There's nothing to offer until a parcel comes after this one, or until this time.
  pub readonly last_seen: Int = 0,
  pub readonly resume_at: MonotonicTime = MonotonicTime.distant_future(),
}
  claim (every parcel in @notices.due { not @failed.parcels.has(parcel) })
    and every parcel in @reports.due { not @failed.parcels.has(parcel) }

  // Only the cargo's record and the neighbor's acknowledgments show that it has more.
  claim every method except [lane, next_offer, note_start, note_taken] {
    @credits_no_more_than(old self, but_for: none)
  }

// How many of a parcel's first bytes the session knows that its neighbor has.
pub spec fn Itinerary.known(self, parcel: Int) -> Int { @taken.get(parcel) else 0 }

// Whether a load begins just where those bytes end.
pub spec fn Itinerary.reaches(self, load: Load) -> Bool { @known(load.parcel) == load.part.start }

spec fn Itinerary.credits_no_more_than(self, before: Itinerary, but_for: Int?) -> Bool {
  every parcel: Int { parcel == but_for or @known(parcel) <= before.known(parcel) }
}

pub fn Itinerary.new(neighbor: Endpoint, mru: u64, cargo: Cargo) -> Itinerary {
  claim result.neighbor == neighbor and every parcel: Int { result.known(parcel) == 0 }

  line = Failures.line_up(neighbor, cargo)
  var failed = Failed { parcels: Set.of(line) }
  for parcel in line { failed.due.push_back(parcel) }
  Itinerary { neighbor, mru, failed }
}

fn Itinerary.lane(self, kind: Kind) -> edit Lane {
  if kind is :notice { @notices } else { @reports }
}

// ## Picking

pub fn Itinerary.has_more(self, last_parcel: Int) -> Bool {
  last_parcel > @last_seen or @resume_at <= Clock.monotonic()
}

// Whether something of this kind that hasn't failed can be sent, and isn't put off or declined.
spec fn Itinerary.has_due(self, kind: Kind, cargo: Cargo, trip: Trip) -> Bool {
  can_send_any(@lane(kind).due, @taken, cargo, trip) or any number: Int {
    cargo.is_ahead(number, kind, @lane(kind).after, @failed.parcels)
      and cargo.can_send(number, @taken, trip)
  }
}

spec fn can_send_any(parcels: Deque<Int>, taken: Taken, cargo: Cargo, trip: Trip) -> Bool {
  any parcel in parcels { cargo.can_send(parcel, taken, trip) }
}

// Whether notices go before reports, both go before what has failed, and nothing is passed over.
spec fn Itinerary.is_in_order(self, picked: Offer?, cargo: Cargo, trip: Trip) -> Bool {
  has_not_failed = picked is some(offer) and not @failed.parcels.has(offer.load.parcel)
  (if @has_due(:notice, cargo, trip) { has_not_failed and picked?.load.kind == :notice })
    and (if @has_due(:ordinary, cargo, trip) { has_not_failed })
    and if can_send_any(@failed.due, @taken, cargo, trip) { picked is not none }
}

// Tell it what became of an offer before asking for another.
pub fn Itinerary.next_offer(edit self, cargo: Cargo, from: Endpoint, now: HutTime) -> Offer? {
  claim if result is some(offer) { cargo.may_offer(offer, now) }
  claim (old self).is_in_order(result, cargo, Trip { from, to: old @neighbor, mru: old @mru, now })

  // **No gaps.** An offer begins just where the neighbor's bytes end, by the cargo's record or by
  // what the session already knew. That's all that the session learns here.
  claim if result is some(offer) {
    cargo.goes_on_from(offer.load, old @taken, @neighbor) and @reaches(offer.load)
  }

  claim @credits_no_more_than(old self, but_for: result?.load.parcel)

  trip = Trip { from, to: @neighbor, mru: @mru, now }
  moment = Clock.monotonic()
  @resume_at = moment
  var finished = List<Int>()
  var found = @pick(cargo, trip, moment, edit finished)

  // It retries only from the end, so that every parcel gets its turn.
  if found is none {
    for kind in Kind.all {
      if has_come(@lane(kind).retry_at, moment) { @retry(kind) }
    }

    found = @pick(cargo, trip, moment, edit finished)
  }

  // Figures are dropped only now, so that the whole search goes by the same ones.
  for parcel in finished {
    invariant @credits_no_more_than(old self, but_for: none)

    @taken.swap_remove(parcel)
  }

  if found is some(offer) { @note_start(offer.load) } else { @rest(cargo.last_number) }
  found
}

fn Itinerary.note_start(edit self, load: Load) {
  // The figure may have come from the cargo, which could forget it before the neighbor answers.
  if load.part.start > 0 { @taken[load.parcel] = load.part.start }
  if @failed.parcels.has(load.parcel) {
    @failed.first_offered = @failed.first_offered else load.parcel
  }

  Failures.note_start(@neighbor, load.parcel, @failed.first_offered == load.parcel)
}

fn Itinerary.rest(edit self, last_parcel: Int) {
  distant = MonotonicTime.distant_future()
  @last_seen = last_parcel
  @resume_at = min(@notices.retry_at else distant, @reports.retry_at else distant)
}

spec fn is_next_part(offer: Offer, taken: Taken, cargo: Cargo, trip: Trip) -> Bool {
  cargo.may_offer(offer, trip.now) and cargo.goes_on_from(offer.load, taken, trip.to)
}

// Adds to `finished` each parcel that was due, and turns out to have nothing more to offer.
fn Itinerary.pick(
  edit self,
  cargo: Cargo,
  trip: Trip,
  moment: MonotonicTime,
  edit finished: List<Int>,
) -> Offer? {
  claim if result is some(offer) { is_next_part(offer, @taken, cargo, trip) }
  claim (old self).is_in_order(result, cargo, trip)

  if @next_of(:notice, cargo, trip, edit finished) is some(offer) { return offer }
  if has_come(@cut_in_at, moment) {
    @retry(:notice)
    if @next_of(:notice, cargo, trip, edit finished) is some(offer) { return offer }
  }

  if @next_of(:ordinary, cargo, trip, edit finished) is some(offer) { return offer }
  first_in(edit @failed.due, @taken, cargo, trip, edit finished)
}

// Whether it has moved on through nothing but the parcels of this kind.
spec fn Itinerary.has_moved_only(self, kind: Kind, before: Itinerary) -> Bool {
  @failed.parcels == before.failed.parcels
    and (every parcel in before.failed.due { @failed.due.has(parcel) })
    and if kind is :notice {
      @reports.due == before.reports.due and @reports.after == before.reports.after
    }
}

fn Itinerary.next_of(
  edit self,
  kind: Kind,
  cargo: Cargo,
  trip: Trip,
  edit finished: List<Int>,
) -> Offer? {
  claim if result is some(offer) {
    is_next_part(offer, @taken, cargo, trip)
      and offer.load.kind == kind
      and not @failed.parcels.has(offer.load.parcel)
  }

  claim if (old self).has_due(kind, cargo, trip) { result is not none }
  claim @has_moved_only(kind, old self)

  if first_in(edit @lane(kind).due, @taken, cargo, trip, edit finished) is some(offer) {
    if offer.load.kind != kind { panic("a parcel's kind never changes") }
    return offer
  }

  found = cargo.first_offer(kind, @lane(kind).after, @failed.parcels, @taken, trip)
  @lane(kind).after = found?.load.parcel else cargo.last_number
  found
}

// Removes parcels from the front until it finds one with something to offer.
fn first_in(
  edit due: Deque<Int>,
  taken: Taken,
  cargo: Cargo,
  trip: Trip,
  edit finished: List<Int>,
) -> Offer? {
  claim if result is some(offer) {
    is_next_part(offer, taken, cargo, trip) and (old due).has(offer.load.parcel)
  }

  claim if can_send_any(old due, taken, cargo, trip) { result is not none }
  claim every parcel in due { (old due).has(parcel) }

  while due.pop_front() is some(parcel) {
    if cargo.offer_at(parcel, taken, trip) is some(offer) { return offer }
    finished.push(parcel)
  }

  none
}

fn Itinerary.retry(edit self, kind: Kind) {
  claim @has_moved_only(kind, old self)

  if kind is :notice { @cut_in_at = none }
  @lane(kind).retry_at = none
  put_off = replace(edit @lane(kind).put_off, [])
  for parcel in put_off {
    edit due = if @failed.parcels.has(parcel) { @failed.due } else { @lane(kind).due }
    due.push_back(parcel)
  }
}

fn has_come(time: MonotonicTime?, moment: MonotonicTime) -> Bool {
  time is some(it) and it <= moment
}

// For when the cargo can't be looked through.
pub fn Itinerary.pause(edit self, last_parcel: Int) {
  @last_seen = last_parcel
  @resume_at = Clock.monotonic() + retry_delay
}

// ## Answers

// The neighbor has taken this part, and any more of its parcel is the next of that kind to go.
// `save` records that in the cargo. If it fails, the part is put off and sent again.
pub fn Itinerary.note_taken<E>(edit self, load: Load, save: fn() fails E) {
  // The session's figure grows by just the part that was acknowledged.
  proved require @reaches(load)
  claim @known(load.parcel) == if succeeds { load.part.end } else { load.part.start }
  claim @credits_no_more_than(old self, but_for: load.parcel)

  // The neighbor's next contact may begin while this one waits for the disk.
  Failures.note_taken(@neighbor, load.parcel)
  save() catch e {
    @put_off(load)
    fail e
  }

  @failed.parcels.swap_remove(load.parcel)
  @taken[load.parcel] = load.part.end
  @lane(load.kind).due.push_front(load.parcel)
}

// The neighbor has refused this part, but may want it later.
pub fn Itinerary.note_postponed(edit self, load: Load) {
  Failures.note_refusal(@neighbor, load.parcel)
  @put_off(load)
}

// The neighbor won't be offered this parcel again before its next contact.
pub fn Itinerary.note_declined(edit self, load: Load) {
  Failures.note_refusal(@neighbor, load.parcel)
  @taken.swap_remove(load.parcel)
}

fn Itinerary.put_off(edit self, load: Load) {
  later = Clock.monotonic() + retry_delay

  // This runs from the latest refusal, or notices that are refused could take up a slow link.
  if load.kind is :notice { @cut_in_at = later }
  edit lane = @lane(load.kind)
  lane.retry_at = lane.retry_at else later
  lane.put_off.push(load.parcel)
}
