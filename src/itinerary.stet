// How far a session has got through the cargo, and when it will try again what was put off. It goes
// through the notices and the ordinary reports separately.
import ./admission { Kind }
import ./cargo { Search }
import ./endpoint { Endpoint }

const retry_delay = 5m

pub type Itinerary {
  pub readonly search: Search,
  retry_reports_at: MonotonicTime? = none,
  retry_notices_at: MonotonicTime? = none,
  cut_in_at: MonotonicTime? = none,  // when those notices may go ahead of reports again
}

pub fn Itinerary.new(neighbor: Endpoint, mru: u64) -> Itinerary {
  Itinerary { search: Search { neighbor, mru } }
}

// It has passed every parcel of either kind up to and including this one.
pub fn Itinerary.passed(self) -> Int { min(@search.reports_after, @search.notices_after) }

pub fn Itinerary.retry_deadline(self) -> MonotonicTime {
  distant = MonotonicTime.distant_future()
  min(@retry_reports_at else distant, @retry_notices_at else distant)
}

// Moves past every parcel of this kind up to and including this one.
pub fn Itinerary.pass(edit self, kind: Kind, parcel: Int) {
  if kind is :notice { @search.notices_after = parcel } else { @search.reports_after = parcel }
}

pub fn Itinerary.postpone(edit self, kind: Kind, parcel: Int, now: MonotonicTime) {
  @pass(kind, parcel)
  later = now + retry_delay
  if kind is :ordinary {
    @retry_reports_at = @retry_reports_at else later
  } else {
    @retry_notices_at = @retry_notices_at else later

    // This runs from the latest refusal, or notices that are refused could take up a slow link.
    @cut_in_at = later
  }
}

pub fn Itinerary.decline(edit self, kind: Kind, parcel: Int) {
  @pass(kind, parcel)
  @search.declined.add(parcel)
}

// It goes back to the start only from the end, so that every parcel gets its turn.
pub fn Itinerary.has_more(edit self, last_parcel: Int, now: MonotonicTime) -> Bool {
  if @passed() >= last_parcel {
    if has_come(@retry_notices_at, now) { @retry_notices() }
    if has_come(@retry_reports_at, now) {
      @search.reports_after = 0
      @retry_reports_at = none
    }
  }

  @passed() < last_parcel
}

// Call this when no notice is left. Returns true if it has gone back for those that were put off.
pub fn Itinerary.end_notices(edit self, last_parcel: Int, now: MonotonicTime) -> Bool {
  is_time = has_come(@cut_in_at, now)
  if is_time { @retry_notices() } else { @pass(:notice, last_parcel) }
  is_time
}

fn Itinerary.retry_notices(edit self) {
  @search.notices_after = 0
  @retry_notices_at = none
  @cut_in_at = none
}

fn has_come(time: MonotonicTime?, now: MonotonicTime) -> Bool { time is some(it) and it <= now }
