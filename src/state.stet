// The stored data, and the rules that every change to it has to follow.
import server/rules
import server/saved_state
import server/store
import ./admission { ReportId }
import ./age { HutTime, Mark, Run }
import ./cargo { Cargo }
import ./downtime { Batch, Correction, Shift }
import ./inbox { Inbox }

// The store gives up on a change that takes too long, so a correction is made in batches.
const max_corrected_at_once = 1000

const first_id = ReportId { source: "", created: 0, sequence: 0 }

// A correction that has reached the reports before `next`.
data Progress { shift: Shift, next: ReportId }

pub type State {
  pub readonly mark: Mark? = none,  // none until the hut first saves its time
  pub inbox: Inbox = Inbox(),
  pub cargo: Cargo = Cargo(),
  last_sequence: u64 = 0,
  correction: Correction = Correction {},  // the latest
  correcting: Progress? = none,
}

pub State is store.Tables

pub fn State.new() -> State { State {} }

pub const database = saved_state.Database<State>.new()

// When the disk is full or memory is short, the store refuses changes that add data. This is for
// those that add next to nothing, and that a full hut can't do without: it has to start, keep its
// time and its ages right, and let reports go, or it would never have room again.
pub inline fn change_even_if_full<T: Copy + Owned>(change: fn(edit State) -> T) -> T {
  database.change(rules.no_caller(), (state, tx) => {
    tx.allow_when_full()
    change(edit state)
  })
}

pub State is saved_state.Stored {
  // This runs after every change, and nothing is saved if a rule is broken.
  fn rules(before: State, after: State, edit tx: saved_state.Tx) {
    kept_time =
      tx.keeps_rule("the hut's time never goes back", after.saved_time() >= before.saved_time())
    proved require kept_time

    kept_sequence = tx.keeps_rule(
      "the sequence number never goes back",
      after.last_sequence >= before.last_sequence,
    )
    proved require kept_sequence

    shift = before.correcting?.shift else downtime.no_shift
    is_no_younger = after.inbox.is_no_younger_than(before.inbox, shift)
      and after.cargo.is_no_younger_than(before.cargo, shift)
    tx.guard_rule(
      "only a lower downtime makes a report younger, and only a live one",
      is_no_younger,
    )

    delivers_once = after.inbox.delivers_once_since(before.inbox)
    tx.guard_rule("no report is delivered twice", delivers_once)

    remembers_expired = after.cargo.remembers_expired_since(before.cargo)
    tx.guard_rule("the cargo forgets an expired report only at its limit", remembers_expired)

    has_one_age = after.inbox.all_changed_notices(before.inbox, id => after.has_one_age(id))
      and after.cargo.all_changed_notices(before.cargo, id => after.has_one_age(id))
    tx.guard_rule("a notice has one age", has_one_age)

    // These three aren't proved, since a proof doesn't know that a change's `now` is at most this.
    latest = after.latest_time()
    is_remembered = after.inbox.has_forgotten_nothing_since(before.inbox, latest)
    tx.guard_rule("a report is remembered until it expires", is_remembered)
    is_kept = after.cargo.has_lost_nothing_since(before.cargo, latest)
    tx.guard_rule("a bundle is kept until it expires or its destination has it", is_kept)
    remembers_deliveries = after.cargo.remembers_deliveries_since(before.cargo, latest)
    tx.guard_rule("live deliveries are remembered up to their limit", remembers_deliveries)

    // A new hut's data is valid, and no change can make it otherwise.
    if not tx.skips_proof {
      proved require if before.is_valid() { after.is_valid() }
      proved require if before.is_valid() { is_no_younger }
      proved require if before.is_valid() { delivers_once }
    }
  }
}

pub spec fn State.is_valid(self) -> Bool { @inbox.is_valid() and @cargo.is_valid() }

pub proof fn new_state_is_valid() { claim State {}.is_valid() }

pub fn State.has_expired(self, id: ReportId, now: HutTime) -> Bool {
  @inbox.has_expired(id, now) or @cargo.has_expired(id, now)
}

// Whether the inbox and the cargo give a notice the same life, if they both have it.
pub fn State.has_one_age(self, id: ReportId) -> Bool {
  @inbox.remembered_kind(id) != :notice
    or @cargo.remembered_kind(id) != :notice
    or @inbox.remembered_life(id) == @cargo.remembered_life(id)
}

fn State.saved_time(self) -> Int { @mark?.time else 0 }

// The latest that the hut's time can be.
fn State.latest_time(self) -> Int { @saved_time() + age.lead_ms }

// Two tasks' marks may be saved in either order, so an earlier one is ignored.
pub fn State.advance_to(edit self, mark: Mark) {
  if mark.time >= @saved_time() { @mark = mark }
}

// Without a clock, only the sequence number tells a hut's reports apart. It rises by a random step,
// so that a hut whose disk was wiped or restored doesn't send new reports that pass for copies.
pub fn State.next_sequence(edit self) -> u64 {
  claim result == @last_sequence > old @last_sequence

  @last_sequence += 1 + u64(Random.below(1 << 32))
  @last_sequence
}

// ## Downtime

// While this is true, some reports have their corrected ages and others don't.
pub fn State.is_correcting(self) -> Bool { @correcting is not none }

spec fn State.added_in(self, run: Run) -> Int {
  if @correction.run == run { @correction.added_ms } else { 0 }
}

// Replaces any earlier correction for the same run. Returns false if one has yet to be finished.
pub fn State.begin_correction(edit self, correction: Correction) -> Bool {
  claim result == not (old self).is_correcting()
  claim identical(self, State { ..old self, correction: @correction, correcting: @correcting })

  // A figure replaces the last for its run, so giving it twice is the same as giving it once.
  spec change_ms = correction.added_ms - (old self).added_in(correction.run)
  claim if result { @added_in(correction.run) == correction.added_ms }
  claim if not result or change_ms == 0 { identical(self, old self) }
  claim if result and change_ms != 0 {
    @correcting is some(it)
      and it.shift.run == correction.run
      and it.shift.ms == change_ms
      and it.shift.latest == @saved_time() + age.lead_ms
      and it.next == first_id
  }

  if @is_correcting() { return false }
  shift = correction.shift_from(@correction, @latest_time())
  if shift.ms != 0 {
    @correction = correction
    @correcting = Progress { shift, next: first_id }
  }

  true
}

spec fn State.has_corrected(self, before: State, batch: Batch, shift: Shift) -> Bool {
  every id: ReportId {
    @inbox.remembered_life(id) == batch.corrected(id, before.inbox.remembered_life(id), shift)
      and @cargo.remembered_life(id) == batch.corrected(id, before.cargo.remembered_life(id), shift)
  }
}

// A report's rows are all in one batch, so other changes can come between batches.
pub fn State.correct_some(edit self, limit: Size = max_corrected_at_once) {
  // **Batches.** Each begins where the last ended, and corrects its own reports and no others.
  claim if old @correcting is some(was) {
    @has_corrected(old self, Batch { from: was.next, until: @correcting?.next }, was.shift)
      and if @correcting is some(it) { it.shift == was.shift }
  }

  Progress { shift, next } = @correcting else return
  ids = Set.of(@inbox.ids_from(next, limit + 1) + @cargo.ids_from(next, limit + 1))
  batch = Batch { from: next, until: ids.keys().sorted().get(limit) }
  @inbox.correct(batch, shift)
  @cargo.correct(batch, shift)
  @correcting = batch.until.map(until => Progress { shift, next: until })
}
