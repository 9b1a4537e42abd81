// How far a session has got through the cargo, and when it will try again what was put off.
import ./cargo { Search }
import ./endpoint { Endpoint }

const retry_delay = 5m

pub type Itinerary { pub readonly search: Search, pub readonly retry_at: MonotonicTime? = none }

pub fn Itinerary.new(neighbor: Endpoint, mru: u64) -> Itinerary {
  Itinerary { search: Search { neighbor, mru, after: 0 } }
}

// Moves past every parcel up to and including this one.
pub fn Itinerary.pass(edit self, parcel: Int) { @search.after = parcel }

pub fn Itinerary.postpone(edit self, parcel: Int, now: MonotonicTime) {
  @pass(parcel)
  @retry_at = @retry_at else now + retry_delay
}

pub fn Itinerary.decline(edit self, parcel: Int) {
  @pass(parcel)
  @search.declined.add(parcel)
}

// It goes back to the start only from the end, so that every parcel gets its turn.
pub fn Itinerary.has_more(edit self, last_parcel: Int, now: MonotonicTime) -> Bool {
  if @search.after >= last_parcel and @retry_at is some(time) and time <= now {
    @search.after = 0
    @retry_at = none
  }

  @search.after < last_parcel
}
