// What a session offers next, and when it will try again what was put off.
//
// It goes through the notices and the ordinary reports separately, and never goes back. So it needs
// to remember only the parcels that it hasn't finished with, and doesn't rely on the cargo's record
// of who has what, from which a crowd can push its neighbor.
//
// Parcels that failed at earlier contacts come last, whatever their kind.
import ./admission { Kind }
import ./age { HutTime }
import ./cargo { Cargo, Search, Stop }
import ./endpoint { Endpoint }
import ./forwarding { Load, Offer, Trip }

const retry_delay = 5m

// The unfinished parcels of one kind.
data Lane { due: Deque<Stop> = Deque(), put_off: List<Stop> = [], retry_at: MonotonicTime? = none }

pub type Itinerary {
  neighbor: Endpoint,
  mru: u64,
  search: Search,
  notices: Lane = Lane {},
  reports: Lane = Lane {},
  failed: Deque<Stop> = Deque(),  // those of `search.failed` that are due
  pub readonly first_failed: Int? = none,  // the first of them that it offered
  cut_in_at: MonotonicTime? = none,  // when notices that were put off may go ahead of reports again

  // There's nothing to offer until a parcel comes after this one, or until this time.
  pub readonly last_seen: Int = 0,
  pub readonly resume_at: MonotonicTime = MonotonicTime.distant_future(),
}
  claim (every stop in @notices.due { not @search.failed.has(stop.parcel) })
    and every stop in @reports.due { not @search.failed.has(stop.parcel) }

// `failed` has the parcels that have failed with this neighbor, in the order of their turns.
pub fn Itinerary.new(neighbor: Endpoint, mru: u64, failed: [Int] = []) -> Itinerary {
  var itinerary = Itinerary { neighbor, mru, search: Search { failed: Set.of(failed) } }
  for parcel in failed { itinerary.failed.push_back(Stop { parcel }) }
  itinerary
}

fn Itinerary.lane(self, kind: Kind) -> edit Lane {
  if kind is :notice { @notices } else { @reports }
}

// ## Picking

pub fn Itinerary.has_more(self, last_parcel: Int, moment: MonotonicTime) -> Bool {
  last_parcel > @last_seen or @resume_at <= moment
}

// Whether something of this kind that hasn't failed can be sent, and isn't put off or declined.
spec fn Itinerary.has_due(self, kind: Kind, cargo: Cargo, trip: Trip) -> Bool {
  (any number: Int { cargo.is_due(number, kind, @search, trip) })
    or can_send_any(@lane(kind).due, cargo, trip)
}

spec fn can_send_any(stops: Deque<Stop>, cargo: Cargo, trip: Trip) -> Bool {
  any stop in stops { cargo.can_send(stop, trip) }
}

// Whether notices go before reports, both go before what has failed, and nothing is passed over.
spec fn Itinerary.is_in_order(self, picked: Offer?, cargo: Cargo, trip: Trip) -> Bool {
  has_not_failed = picked is some(offer) and not @search.failed.has(offer.load.parcel)
  (if @has_due(:notice, cargo, trip) { has_not_failed and picked?.load.kind == :notice })
    and (if @has_due(:ordinary, cargo, trip) { has_not_failed })
    and if can_send_any(@failed, cargo, trip) { picked is not none }
}

// Tell it what became of an offer before asking for another, unless the neighbor declined it.
pub fn Itinerary.next_offer(
  edit self,
  cargo: Cargo,
  from: Endpoint,
  now: HutTime,
  moment: MonotonicTime,
) -> Offer? {
  claim if result is some(offer) { cargo.may_offer(offer, now) }
  claim (old self).is_in_order(result, cargo, Trip { from, to: old @neighbor, mru: old @mru, now })

  trip = Trip { from, to: @neighbor, mru: @mru, now }
  @resume_at = moment
  if @pick(cargo, trip, moment) is some(offer) { return offer }

  // It retries only from the end, so that every parcel gets its turn.
  for kind in Kind.all {
    if has_come(@lane(kind).retry_at, moment) { @retry(kind) }
  }

  if @pick(cargo, trip, moment) is some(offer) { return offer }
  distant = MonotonicTime.distant_future()
  @last_seen = cargo.last_number
  @resume_at = min(@notices.retry_at else distant, @reports.retry_at else distant)
  none
}

fn Itinerary.pick(edit self, cargo: Cargo, trip: Trip, moment: MonotonicTime) -> Offer? {
  claim if result is some(offer) { cargo.may_offer(offer, trip.now) }
  claim (old self).is_in_order(result, cargo, trip)

  if @next_of(:notice, cargo, trip) is some(offer) { return offer }
  if has_come(@cut_in_at, moment) {
    @retry(:notice)
    if @next_of(:notice, cargo, trip) is some(offer) { return offer }
  }

  if @next_of(:ordinary, cargo, trip) is some(offer) { return offer }
  found = first_in(edit @failed, cargo, trip)
  @first_failed = @first_failed else found?.load.parcel
  found
}

// Whether it has moved on through nothing but the parcels of this kind.
spec fn Itinerary.has_moved_only(self, kind: Kind, before: Itinerary) -> Bool {
  @search.failed == before.search.failed
    and (every stop in before.failed { @failed.has(stop) })
    and if kind is :notice {
      @reports.due == before.reports.due and @search.reports_after == before.search.reports_after
    }
}

fn Itinerary.next_of(edit self, kind: Kind, cargo: Cargo, trip: Trip) -> Offer? {
  claim if result is some(offer) {
    cargo.may_offer(offer, trip.now)
      and offer.load.kind == kind
      and not @search.failed.has(offer.load.parcel)
  }

  claim if (old self).has_due(kind, cargo, trip) { result is not none }
  claim @has_moved_only(kind, old self)

  if first_in(edit @lane(kind).due, cargo, trip) is some(offer) {
    if offer.load.kind != kind { panic("a parcel's kind never changes") }
    return offer
  }

  found = cargo.first_offer(kind, @search, trip)
  @search.pass(kind, found?.load.parcel else cargo.last_number)
  found
}

// Removes stops until it finds one with something to offer.
fn first_in(edit stops: Deque<Stop>, cargo: Cargo, trip: Trip) -> Offer? {
  claim if result is some(offer) {
    cargo.may_offer(offer, trip.now)
      and any stop in old stops { cargo.goes_on_from(offer, stop, trip.to) }
  }

  claim if can_send_any(old stops, cargo, trip) { result is not none }
  claim every stop in stops { (old stops).has(stop) }

  while stops.pop_front() is some(stop) {
    if cargo.offer_at(stop, trip) is some(offer) { return offer }
  }

  none
}

fn Itinerary.retry(edit self, kind: Kind) {
  claim @has_moved_only(kind, old self)

  if kind is :notice { @cut_in_at = none }
  @lane(kind).retry_at = none
  put_off = replace(edit @lane(kind).put_off, [])
  for stop in put_off {
    edit due = if @search.failed.has(stop.parcel) { @failed } else { @lane(kind).due }
    due.push_back(stop)
  }
}

fn has_come(time: MonotonicTime?, moment: MonotonicTime) -> Bool {
  time is some(it) and it <= moment
}

// For when the cargo can't be looked through.
pub fn Itinerary.pause(edit self, last_parcel: Int, moment: MonotonicTime) {
  @last_seen = last_parcel
  @resume_at = moment + retry_delay
}

// ## Answers

// The neighbor has taken this part, and any more of its parcel is the next of that kind to go.
pub fn Itinerary.go_on(edit self, load: Load) {
  @search.failed.swap_remove(load.parcel)
  @lane(load.kind).due.push_front(Stop { parcel: load.parcel, taken: load.part.end })
}

pub fn Itinerary.postpone(edit self, load: Load, moment: MonotonicTime) {
  later = moment + retry_delay

  // This runs from the latest refusal, or notices that are refused could take up a slow link.
  if load.kind is :notice { @cut_in_at = later }
  edit lane = @lane(load.kind)
  lane.retry_at = lane.retry_at else later
  taken: Size? = if load.part.start > 0 { load.part.start } else { none }
  lane.put_off.push(Stop { parcel: load.parcel, taken })
}
