// What a session offers next, and when it will try again what was put off.
//
// It goes through the notices and the ordinary reports separately, and never goes back. So it needs
// to remember only the parcels that it hasn't finished with, and doesn't rely on the cargo's record
// of who has what, from which a crowd can push its neighbor.
//
// Parcels that failed at earlier contacts come last, whatever their kind. This is the only module
// that tells the ledger of failures what a session has offered, and what came of it.
import ./admission { Kind }
import ./age { HutTime }
import ./cargo { Cargo, Stop }
import ./endpoint { Endpoint }
import ./failures { Failures }
import ./forwarding { Load, Offer, Trip }

const retry_delay = 5m

// The session's place among the parcels of one kind.
data Lane {
  after: Int = 0,  // it has come to every parcel up to this one, and is done with all but these:
  due: Deque<Stop> = Deque(),
  put_off: List<Stop> = [],
  retry_at: MonotonicTime? = none,
}

// The parcels that had failed when this contact began. One leaves when the neighbor takes some of
// it, but none joins, since a new failure only counts at later contacts.
data Failed { parcels: Set<Int>, due: Deque<Stop> = Deque(), first_offered: Int? = none }

pub type Itinerary {
  neighbor: Endpoint,
  mru: u64,
  notices: Lane = Lane {},
  reports: Lane = Lane {},
  failed: Failed,
  cut_in_at: MonotonicTime? = none,  // when notices that were put off may go ahead of reports again

  // There's nothing to offer until a parcel comes after this one, or until this time.
  pub readonly last_seen: Int = 0,
  pub readonly resume_at: MonotonicTime = MonotonicTime.distant_future(),
}
  claim (every stop in @notices.due { not @failed.parcels.has(stop.parcel) })
    and every stop in @reports.due { not @failed.parcels.has(stop.parcel) }

pub fn Itinerary.new(neighbor: Endpoint, mru: u64, cargo: Cargo) -> Itinerary {
  line = Failures.line_up(neighbor, cargo)
  var failed = Failed { parcels: Set.of(line) }
  for parcel in line { failed.due.push_back(Stop { parcel }) }
  Itinerary { neighbor, mru, failed }
}

fn Itinerary.lane(self, kind: Kind) -> edit Lane {
  if kind is :notice { @notices } else { @reports }
}

// ## Picking

pub fn Itinerary.has_more(self, last_parcel: Int) -> Bool {
  last_parcel > @last_seen or @resume_at <= Clock.monotonic()
}

// Whether something of this kind that hasn't failed can be sent, and isn't put off or declined.
spec fn Itinerary.has_due(self, kind: Kind, cargo: Cargo, trip: Trip) -> Bool {
  (any number: Int {
    cargo.is_due(number, kind, @lane(kind).after, @failed.parcels, trip)
  }) or can_send_any(@lane(kind).due, cargo, trip)
}

spec fn can_send_any(stops: Deque<Stop>, cargo: Cargo, trip: Trip) -> Bool {
  any stop in stops { cargo.can_send(stop, trip) }
}

// Whether notices go before reports, both go before what has failed, and nothing is passed over.
spec fn Itinerary.is_in_order(self, picked: Offer?, cargo: Cargo, trip: Trip) -> Bool {
  has_not_failed = picked is some(offer) and not @failed.parcels.has(offer.load.parcel)
  (if @has_due(:notice, cargo, trip) { has_not_failed and picked?.load.kind == :notice })
    and (if @has_due(:ordinary, cargo, trip) { has_not_failed })
    and if can_send_any(@failed.due, cargo, trip) { picked is not none }
}

// Tell it what became of an offer before asking for another.
pub fn Itinerary.next_offer(edit self, cargo: Cargo, from: Endpoint, now: HutTime) -> Offer? {
  claim if result is some(offer) { cargo.may_offer(offer, now) }
  claim (old self).is_in_order(result, cargo, Trip { from, to: old @neighbor, mru: old @mru, now })

  trip = Trip { from, to: @neighbor, mru: @mru, now }
  moment = Clock.monotonic()
  @resume_at = moment
  var found = @pick(cargo, trip, moment)

  // It retries only from the end, so that every parcel gets its turn.
  if found is none {
    for kind in Kind.all {
      if has_come(@lane(kind).retry_at, moment) { @retry(kind) }
    }

    found = @pick(cargo, trip, moment)
  }

  if found is some(offer) { @note_start(offer.load) } else { @rest(cargo.last_number) }
  found
}

fn Itinerary.note_start(edit self, load: Load) {
  if @failed.parcels.has(load.parcel) {
    @failed.first_offered = @failed.first_offered else load.parcel
  }

  Failures.note_start(@neighbor, load.parcel, @failed.first_offered == load.parcel)
}

fn Itinerary.rest(edit self, last_parcel: Int) {
  distant = MonotonicTime.distant_future()
  @last_seen = last_parcel
  @resume_at = min(@notices.retry_at else distant, @reports.retry_at else distant)
}

fn Itinerary.pick(edit self, cargo: Cargo, trip: Trip, moment: MonotonicTime) -> Offer? {
  claim if result is some(offer) { cargo.may_offer(offer, trip.now) }
  claim (old self).is_in_order(result, cargo, trip)

  if @next_of(:notice, cargo, trip) is some(offer) { return offer }
  if has_come(@cut_in_at, moment) {
    @retry(:notice)
    if @next_of(:notice, cargo, trip) is some(offer) { return offer }
  }

  @next_of(:ordinary, cargo, trip) else first_in(edit @failed.due, cargo, trip)
}

// Whether it has moved on through nothing but the parcels of this kind.
spec fn Itinerary.has_moved_only(self, kind: Kind, before: Itinerary) -> Bool {
  @failed.parcels == before.failed.parcels
    and (every stop in before.failed.due { @failed.due.has(stop) })
    and if kind is :notice {
      @reports.due == before.reports.due and @reports.after == before.reports.after
    }
}

fn Itinerary.next_of(edit self, kind: Kind, cargo: Cargo, trip: Trip) -> Offer? {
  claim if result is some(offer) {
    cargo.may_offer(offer, trip.now)
      and offer.load.kind == kind
      and not @failed.parcels.has(offer.load.parcel)
  }

  claim if (old self).has_due(kind, cargo, trip) { result is not none }
  claim @has_moved_only(kind, old self)

  if first_in(edit @lane(kind).due, cargo, trip) is some(offer) {
    if offer.load.kind != kind { panic("a parcel's kind never changes") }
    return offer
  }

  found = cargo.first_offer(kind, @lane(kind).after, @failed.parcels, trip)
  @lane(kind).after = found?.load.parcel else cargo.last_number
  found
}

// Removes stops until it finds one with something to offer.
fn first_in(edit stops: Deque<Stop>, cargo: Cargo, trip: Trip) -> Offer? {
  claim if result is some(offer) {
    cargo.may_offer(offer, trip.now)
      and any stop in old stops { cargo.goes_on_from(offer, stop, trip.to) }
  }

  claim if can_send_any(old stops, cargo, trip) { result is not none }
  claim every stop in stops { (old stops).has(stop) }

  while stops.pop_front() is some(stop) {
    if cargo.offer_at(stop, trip) is some(offer) { return offer }
  }

  none
}

fn Itinerary.retry(edit self, kind: Kind) {
  claim @has_moved_only(kind, old self)

  if kind is :notice { @cut_in_at = none }
  @lane(kind).retry_at = none
  put_off = replace(edit @lane(kind).put_off, [])
  for stop in put_off {
    edit due = if @failed.parcels.has(stop.parcel) { @failed.due } else { @lane(kind).due }
    due.push_back(stop)
  }
}

fn has_come(time: MonotonicTime?, moment: MonotonicTime) -> Bool {
  time is some(it) and it <= moment
}

// For when the cargo can't be looked through.
pub fn Itinerary.pause(edit self, last_parcel: Int) {
  @last_seen = last_parcel
  @resume_at = Clock.monotonic() + retry_delay
}

// ## Answers

// The neighbor has taken this part, and any more of its parcel is the next of that kind to go.
// `save` records that in the cargo. If it fails, the part is put off and sent again.
pub fn Itinerary.note_taken<E>(edit self, load: Load, save: fn() fails E) {
  // The neighbor's next contact may begin while this one waits for the disk.
  Failures.note_taken(@neighbor, load.parcel)
  save() catch e {
    @put_off(load)
    fail e
  }

  @failed.parcels.swap_remove(load.parcel)
  @lane(load.kind).due.push_front(Stop { parcel: load.parcel, taken: load.part.end })
}

// The neighbor has refused this part, but may want it later.
pub fn Itinerary.note_postponed(edit self, load: Load) {
  Failures.note_refusal(@neighbor, load.parcel)
  @put_off(load)
}

// The neighbor won't be offered this parcel again before its next contact.
pub fn Itinerary.note_declined(self, load: Load) { Failures.note_refusal(@neighbor, load.parcel) }

fn Itinerary.put_off(edit self, load: Load) {
  later = Clock.monotonic() + retry_delay

  // This runs from the latest refusal, or notices that are refused could take up a slow link.
  if load.kind is :notice { @cut_in_at = later }
  edit lane = @lane(load.kind)
  lane.retry_at = lane.retry_at else later
  taken: Size? = if load.part.start > 0 { load.part.start } else { none }
  lane.put_off.push(Stop { parcel: load.parcel, taken })
}
