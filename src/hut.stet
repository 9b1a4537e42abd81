// What a hut does. Each action here reads the time and the store, and applies the rules to them.
import tasks
import server/rules
import server/saved_state
import ./admission { Quota, Verdict }
import ./age { Copies, Downtime, HutTime, Life }
import ./bundle { Bundle, Primary }
import ./cargo { Cargo, Upgrade }
import ./downtime { Correction }
import ./endpoint { Endpoint }
import ./failures { Failures }
import ./forwarding { Offer }
import ./hut_clock { HutClock }
import ./inbox { Inbox, Listing, Report }
import ./itinerary { Itinerary }
import ./notices
import ./state { change_even_if_full, database, State }

// The largest report, and room for its other blocks.
pub const max_bundle_size = admission.max_report_size + (64 << 10)

pub data Hut { id: Endpoint, quota: Quota, transfer_mru: Size, clock: HutClock }

// Whether the clock gave this time during the call that a claim is about.
spec fn is_from_clock(time: HutTime) -> Bool {
  any HutClock.now returned given { given == time }
}

fn Hut.admit(
  self,
  edit state: State,
  arrival: Bundle,
  sender: Endpoint,
  life: Life,
  now: HutTime,
) -> Verdict {
  // **Keeping.** A bundle that's kept is in the inbox or the cargo, and is dated by `life`.
  claim if (old state).is_valid() and result is :kept {
    if arrival.primary.destination == :dtn("all", "~huts") {
      notices.has_kept(state, arrival, life, now)
    } else if arrival.primary.destination.node() == @id {
      state.inbox.has_kept(old state.inbox, arrival, life, now)
    } else {
      state.cargo.has_kept(old state.cargo, arrival, life, now)
    }
  }

  claim if (old state).is_valid() { notices.is_sound_change(state, old state) }

  // **Expiry is final,** whichever destination a later copy gives.
  spec id = admission.report_id(arrival.primary)
  claim if (old state).inbox.has_expired(id, now) or (old state).cargo.has_expired(id, now) {
    result is :expired | :unacceptable
  }

  // A notice and an ordinary report are never taken for copies of each other.
  claim if ((old state).inbox.remembered_kind(id) else (old state).cargo.remembered_kind(id))
        is some(was)
      and was != admission.kind(arrival.primary) {
    result is :unacceptable and identical(state, old state)
  }

  id = admission.report_id(arrival.primary)
  kind = admission.kind(arrival.primary)
  remembered = state.inbox.remembered_kind(id) else state.cargo.remembered_kind(id)
  if remembered is some(known) and known != kind { return :unacceptable }
  if kind is :notice {
    return notices.admit(edit state, arrival, sender, life, now, @quota)
  }

  if state.has_expired(id, now) { return :expired }
  if arrival.primary.destination.node() != @id {
    return state.cargo.admit(arrival, sender, life, now, @quota)
  }

  state.inbox.admit(arrival, life, now, @quota)
}

// ## Neighbors

// Takes in a bundle that began to arrive at `arrived`.
pub fn Hut.receive(self, arrival: Bundle, sender: Endpoint, arrived: HutTime) -> Verdict {
  // The store's `change` returns only once it has synced.
  claim if succeeds and result is :kept {
    saved_state.Database<State>.change<Verdict>(_, _) returned :kept
  }

  claim if succeeds and result is :kept { Hut.admit returned :kept }

  // It's as old as it said that it was when it began to arrive.
  claim before Hut.admit(_, _, admitted, from, life, now) {
    admitted == arrival
      and from == sender
      and life.born == arrived - (arrival.age_ms else 0)
      and life.lifetime_ms == arrival.primary.lifetime_ms
      and life.copies == Copies { run: @clock.run, during: life.born }
      and is_from_clock(now)
  }

  // Anonymous bundles can't be told from their copies.
  primary = arrival.primary
  if primary.source is :nowhere { return :unacceptable }

  // A bundle with no age block counts as new, since only an accurate clock could tell its age.
  life = Life.on_arrival(primary.lifetime_ms, arrival.age_ms else 0, arrived, @clock.run)
  now = @clock.now()
  database.change(rules.no_caller(), (state, _) => @admit(edit state, arrival, sender, life, now))
}

pub fn last_parcel() -> Int { database.state().cargo.last_number }

// Lets a wait end when there's a parcel after this one.
pub fn watch_for_parcels(after: Int) -> saved_state.Watch {
  database.watch(state => state.cargo.last_number > after)
}

pub fn new_itinerary(neighbor: Endpoint, mru: u64) -> Itinerary {
  Itinerary(neighbor, mru, database.state().cargo)
}

// The offer's age is right at this moment, so send it without waiting for anything else.
pub fn Hut.next_offer(self, edit itinerary: Itinerary) -> Offer? {
  claim before Itinerary.next_offer(_, cargo, _, now) {
    is_from_clock(now)
      and any saved_state.Database<State>.state(_) returned saved { identical(cargo, saved.cargo) }
  }

  claim if succeeds { last Itinerary.next_offer returned offer and offer == result }

  now = @clock.now()
  itinerary.next_offer(database.state().cargo, @id, now)
}

// This never waits for the disk. A time that isn't saved yet can only call a transfer off sooner.
pub fn Hut.is_alive(self, parcel: Int) -> Bool {
  now = @clock.unsaved_time()
  database.state().cargo.is_alive(parcel, now)
}

pub fn Hut.was_corrected(self, parcel: Int, offered: Life) -> Bool {
  database.state().cargo.was_corrected(parcel, offered, @clock.run)
}

pub fn Hut.hand_over(self, parcel: Int, neighbor: Endpoint, taken: Size) {
  claim before Cargo.forget_delivered(_, now, _) { is_from_clock(now) }

  now = @clock.now()
  change_even_if_full(state => {
    if state.cargo.is_delivery(parcel, neighbor, taken) { state.cargo.forget_delivered(now) }
    state.cargo.hand_over(parcel, neighbor, taken)
  })
}

// ## Wardens

type NoRoom {}

pub fn Hut.post(self, destination: Endpoint, lifetime_ms: u64, text: [u8]) -> Verdict {
  claim if succeeds and result is :kept {
    Hut.admit returned :kept and saved_state.Database<State>.change<Verdict>(_, _) returned :kept
  }

  claim before Hut.admit(_, _, report, _, life, now) {
    report.payload == text
      and report.primary.destination == destination
      and report.primary.lifetime_ms == lifetime_ms
      and (any State.next_sequence returned sequence { sequence == report.primary.sequence })
      and life.born == now
      and life.lifetime_ms == lifetime_ms
      and life.copies == Copies { run: @clock.run, during: life.born }
      and is_from_clock(now)
  }

  now = @clock.now()
  database.change(rules.no_caller(), (state, _) => {
    primary = Primary { destination, source: @id, sequence: state.next_sequence(), lifetime_ms }
    report = Bundle { primary, age_ms: 0, payload: text }
    life = Life.on_arrival(lifetime_ms, 0, now, @clock.run)
    verdict = @admit(edit state, report, :nowhere, life, now)

    // Failing undoes the change, in case the inbox took a notice that the cargo had no room for.
    if verdict is :no_room { fail NoRoom {} }
    verdict
  }) catch NoRoom(_) {
    Verdict.no_room
  }
}

pub fn Hut.list(self, listing: Listing, after: Int, count: Size, max_bytes: Size) -> List<Report> {
  claim before Inbox.list(_, _, _, _, now, _) { is_from_clock(now) }

  now = @clock.now()
  database.state().inbox.list(listing, after, count, now, max_bytes)
}

pub fn Hut.report(self, number: Int) -> Report? {
  claim before Inbox.report(_, _, now, _) { is_from_clock(now) }

  now = @clock.now()
  database.state().inbox.report(number, now, admission.max_report_size)
}

// Counts `time` for the downtime before this run. Returns false if the hut has never been off.
pub fn Hut.correct_downtime(self, time: Downtime) -> Bool {
  claim if succeeds { result == (@clock.downtime_ms is not none) }
  claim if succeeds and result { saved_state.Database<State>.change<Bool>(_, _) returned true }
  claim if succeeds and result { State.begin_correction returned true }
  claim before State.begin_correction(_, correction) {
    correction.run == @clock.run
      and @clock.downtime_ms is some(counted_ms)
      and counted_ms + correction.added_ms == time.ms()
  }

  counted_ms = @clock.downtime_ms else return false
  correction = Correction { run: @clock.run, added_ms: time.ms() - counted_ms }

  // Another warden's correction may be under way, and has to be finished before this one can begin.
  @clock.catch_up()
  while not change_even_if_full(state => state.begin_correction(correction)) { @clock.catch_up() }

  // Beginning only notes the figure. This is what corrects the reports.
  @clock.catch_up()
  true
}

// How many bundles the hut holds for others, and their size in bytes.
pub fn load() -> (Size, Size) {
  state = database.state()
  (state.cargo.bundle_count(), state.cargo.stored_size())
}

// Returns false if there's no such report.
pub fn delete(number: Int) -> Bool { change_even_if_full(state => state.inbox.delete(number)) }

// ## Upkeep

// Call this before anything else uses the cargo. If it's cut short, the next start goes on with it.
pub fn upgrade_cargo() {
  for upgrade in Upgrade.all {
    numbers = database.state().cargo.outdated_parcels(upgrade)
    for batch in numbers.chunks(cargo.max_parcels_at_once) {
      change_even_if_full(state => {
        for number in batch { state.cargo.upgrade_parcel(number, upgrade) }
      })
    }
  }
}

// Runs until it's canceled.
pub fn Hut.keep_house(self) {
  loop {
    next_round = Clock.monotonic() + hut_clock.save_interval
    @tidy(next_round) catch e {
      if not tasks.is_canceled() {
        Log.line("can't save the time, clear expired reports or deliver notices: {e}")
      }
    }

    if tasks.sleep(max(next_round - Clock.monotonic(), 0s)) is not :woke { return }
  }
}

fn Hut.tidy(self, next_round: MonotonicTime) {
  Failures.trim(database.state().cargo, failures.Limits {})
  @clock.save()
  @clear_expired(next_round)
  @deliver_waiting_notices()
}

// Clears a batch at a time, so that other changes can come between. It leaves the rest for the next
// round if that's due, so that waiting notices still get their turn.
fn Hut.clear_expired(self, next_round: MonotonicTime) {
  claim before Inbox.close_expired(_, now, _) { is_from_clock(now) }
  claim before Cargo.remove_expired(_, now) { is_from_clock(now) }

  now = @clock.now()
  loop {
    is_clear = change_even_if_full(state => {
      state.inbox.close_expired(now)
      state.cargo.remove_expired(now)
      state.inbox.is_clear_of_expired(now) and state.cargo.is_clear_of_expired(now)
    })

    if is_clear or Clock.monotonic() >= next_round { return }
  }
}

fn Hut.deliver_waiting_notices(self) {
  claim before notices.unload_some(_, _, now, _) { is_from_clock(now) }

  waiting = database.state().cargo.waiting_notices()
  var done = 0
  while done < waiting.size {
    now = @clock.now()
    rest = waiting[done..]
    done += database.change(
      rules.no_caller(),
      (state, _) => notices.unload_some(edit state, rest, now, @quota),
    )
  }
}
