// What a session offers next, and when it will try again what was put off.
//
// It goes through the notices and the ordinary reports separately, and never goes back. So it needs
// to remember only the parcels that it hasn't finished with, and doesn't rely on the cargo's record
// of who has what, from which a crowd can push its neighbor.
//
// Parcels that failed at earlier contacts come last, whatever their kind.
import ./admission { Kind }
import ./age { HutTime }
import ./cargo { Cargo, Offer, Search, Stop }
import ./endpoint { Endpoint }
import ./sender { Load }

const retry_delay = 5m

// The unfinished parcels of one kind.
data Lane { due: Deque<Stop> = Deque(), put_off: List<Stop> = [], retry_at: MonotonicTime? = none }

pub type Itinerary {
  search: Search,
  notices: Lane = Lane {},
  reports: Lane = Lane {},
  failed: Deque<Stop> = Deque(),  // those of `search.failed` that are due
  pub readonly first_failed: Int? = none,  // the first of them that it offered
  cut_in_at: MonotonicTime? = none,  // when notices that were put off may go ahead of reports again

  // There's nothing to offer until a parcel comes after this one, or until this time.
  pub readonly last_seen: Int = 0,
  pub readonly resume_at: MonotonicTime = MonotonicTime.distant_future(),
}

// `failed` has the parcels that have failed with this neighbor, in the order of their turns.
pub fn Itinerary.new(neighbor: Endpoint, mru: u64, failed: [Int] = []) -> Itinerary {
  var itinerary = Itinerary { search: Search { neighbor, mru, failed: Set.of(failed) } }
  for parcel in failed { itinerary.failed.push_back(Stop { parcel }) }
  itinerary
}

fn Itinerary.lane(self, kind: Kind) -> edit Lane {
  if kind is :notice { @notices } else { @reports }
}

// ## Picking

pub fn Itinerary.has_more(self, last_parcel: Int, moment: MonotonicTime) -> Bool {
  last_parcel > @last_seen or @resume_at <= moment
}

// Tell it what became of an offer before asking for another, unless the neighbor declined it.
pub fn Itinerary.next_offer(
  edit self,
  cargo: Cargo,
  from: Endpoint,
  now: HutTime,
  moment: MonotonicTime,
) -> Offer? {
  @resume_at = moment
  loop {
    if @next_of(:notice, cargo, from, now) is some(offer) { return offer }
    if has_come(@cut_in_at, moment) {
      @retry(:notice)
      continue
    }

    if @next_of(:ordinary, cargo, from, now) is some(offer) { return offer }
    if first_in(edit @failed, cargo, @search, from, now) is some(offer) {
      @first_failed = @first_failed else offer.parcel
      return offer
    }

    // Otherwise it retries only from the end, so that every parcel gets its turn.
    kinds = Kind.all.filter(kind => has_come(@lane(kind).retry_at, moment))
    if kinds.is_empty() { break }
    for kind in kinds { @retry(kind) }
  }

  distant = MonotonicTime.distant_future()
  @last_seen = cargo.last_number
  @resume_at = min(@notices.retry_at else distant, @reports.retry_at else distant)
  none
}

fn Itinerary.next_of(edit self, kind: Kind, cargo: Cargo, from: Endpoint, now: HutTime) -> Offer? {
  edit lane = if kind is :notice { @notices } else { @reports }
  if first_in(edit lane.due, cargo, @search, from, now) is some(offer) { return offer }
  found = cargo.first_offer(kind, @search, from, now)
  @search.pass(kind, found?.parcel else cargo.last_number)
  found
}

// Removes stops until it finds one with something to offer.
fn first_in(
  edit stops: Deque<Stop>,
  cargo: Cargo,
  search: Search,
  from: Endpoint,
  now: HutTime,
) -> Offer? {
  while stops.pop_front() is some(stop) {
    if cargo.offer_at(stop, search, from, now) is some(offer) { return offer }
  }

  none
}

fn Itinerary.retry(edit self, kind: Kind) {
  if kind is :notice { @cut_in_at = none }
  @lane(kind).retry_at = none
  put_off = replace(edit @lane(kind).put_off, [])
  for stop in put_off {
    edit due = if @search.failed.has(stop.parcel) { @failed } else { @lane(kind).due }
    due.push_back(stop)
  }
}

fn has_come(time: MonotonicTime?, moment: MonotonicTime) -> Bool {
  time is some(it) and it <= moment
}

// For when the cargo can't be looked through.
pub fn Itinerary.pause(edit self, last_parcel: Int, moment: MonotonicTime) {
  @last_seen = last_parcel
  @resume_at = moment + retry_delay
}

// ## Answers

// The neighbor has taken this part, and any more of its parcel is the next of that kind to go.
pub fn Itinerary.go_on(edit self, load: Load) {
  @search.failed.swap_remove(load.parcel)
  @lane(load.kind).due.push_front(Stop { parcel: load.parcel, taken: load.part.end })
}

pub fn Itinerary.postpone(edit self, load: Load, moment: MonotonicTime) {
  later = moment + retry_delay

  // This runs from the latest refusal, or notices that are refused could take up a slow link.
  if load.kind is :notice { @cut_in_at = later }
  edit lane = @lane(load.kind)
  lane.retry_at = lane.retry_at else later
  taken: Size? = if load.part.start > 0 { load.part.start } else { none }
  lane.put_off.push(Stop { parcel: load.parcel, taken })
}
