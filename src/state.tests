import ./admission { Quota }
import ./age { HutTime, Life }
import ./notices
import ./samples { fragment, node, notice, report, with_hops }

const one_row = Quota { bytes: 1000, rows: 1 }

// The hut has saved a time of 0, so its time may be as late as 10 s.
fn started() -> State {
  var state = State {}
  state.advance_to(Mark { time: 0, date: Moment.epoch() })
  state
}

fn State.deliver(edit self, sequence: u64, lifetime_ms: u64, now: HutTime) {
  life = Life.on_arrival(lifetime_ms, 0, now)
  expect @inbox.admit(report("col", "x", sequence), life, now, one_row) == :kept
}

fn broken_rule(before: State, after: State) -> Text? {
  var tx = saved_state.fake_tx("", Moment.epoch())
  saved_state.run_rules(before, after, edit tx)
  tx.broken_rule.map(rule => "{rule.text()}")
}

test "a change can't forget a deleted report that may still be alive" {
  (lifetime_ms, is_refused) = each((u64(9_999), false), (u64(10_000), true))
  var before = started()
  before.deliver(1, lifetime_ms, 0)
  expect before.inbox.delete(1)

  var after = copy before
  after.deliver(2, 100, 20_000)
  expect broken_rule(before, after)
    == if is_refused { "a report is remembered until it expires" } else { none }
}

test "a change can't drop a bundle that may still be alive" {
  (lifetime_ms, is_refused) = each((u64(9_999), false), (u64(10_000), true))
  var before = started()
  life = Life.on_arrival(lifetime_ms, 0, 0)
  expect before.cargo.admit(report("lake", "x"), node("peak"), life, 0, one_row) == :kept

  var after = copy before
  after.cargo.remove_expired(20_000)
  expect broken_rule(before, after)
    == if is_refused {
      "a bundle is kept until it expires or its destination has it"
    } else {
      none
    }
}

test "a change can't forget a live delivery below the limit" {
  var before = started()
  life = Life.on_arrival(10_000, 0, 0)
  expect before.cargo.admit(report("lake", "x"), node("peak"), life, 0, one_row) == :kept
  before.cargo.hand_over(1, node("lake"), 1)

  var after = copy before
  after.cargo.forget_delivered(0, 1)
  expect broken_rule(before, after) == "live deliveries are remembered up to their limit"
}

test "a change can't age a notice in just the inbox or just the cargo" {
  (fresh, older) = (Life.on_arrival(100, 0, 0), Life.on_arrival(100, 1, 0))
  var before = started()
  expect before.inbox.admit(notice("x"), fresh, 0, one_row) == :kept
  expect before.cargo.admit(notice("x"), :nowhere, fresh, 0, one_row) == :kept

  in_inbox = each(false, true)
  in_cargo = each(false, true)
  var after = copy before
  if in_inbox { _ = after.inbox.admit(notice("x"), older, 0, one_row) }
  if in_cargo {
    _ = after.cargo.admit(notice("x"), :nowhere, older, 0, one_row)
  }

  expect broken_rule(before, after)
    == if in_inbox != in_cargo { "a notice has one age" } else { none }
}

test "a change can't make a report younger unless it lowers the downtime" {
  var before = started()
  life = Life.on_arrival(100_000, 50, 0)
  expect if each(false, true) {
    before.inbox.admit(report("col", "x"), life, 0, one_row) == :kept
  } else {
    before.cargo.admit(report("lake", "x"), :nowhere, life, 0, one_row) == :kept
  }

  expect before.begin_correction(Correction { run: 100, added_ms: -5 })
  var after = copy before
  after.correct_some()
  expect broken_rule(before, after) is none
  before.correcting =
    each(none, Progress { shift: Shift { run: 100, ms: -4, latest: 0 }, next: first_id })
  expect broken_rule(before, after)
    == "only a lower downtime makes a report younger, and only a live one"
}

type Sequence = Int where 0 <= it <= 3
type Position = Int where 0 <= it <= 4
type Millis = Int where 0 <= it <= 120
type Step = piece(Sequence, Position, Position, Millis) | wait(Millis) | tidy | link_up

// Each report lives for 100 ms. Those with even numbers are for this hut, and the rest for lake.
test "whatever comes and goes, a report expires by its oldest piece, and stays expired" (
  steps: List<Step>,
) {
  quota = Quota { bytes: 1 << 20 }
  var state = State {}, now: HutTime = 0, born = [Int.max_value(); 4]
  for step in steps {
    match step {
      :piece(sequence, a, b, age_ms) => {
        to = if sequence % 2 == 0 { "col" } else { "lake" }
        piece = fragment(report(to, "snow", u64(sequence)), min(a, b), max(a, b))
        life = Life.on_arrival(100, u64(age_ms), now)
        verdict = if to == "col" {
          state.inbox.admit(piece, life, now, quota)
        } else {
          state.cargo.admit(piece, node("peak"), life, now, quota)
        }

        born[sequence] = min(born[sequence], now - age_ms)
        expect verdict == if now - born[sequence] > 100 { :expired } else { :kept }
      }
      :wait(ms) => now += ms
      :tidy => {
        state.inbox.close_expired(now)
        state.cargo.remove_expired(now)
      }
      :link_up => {
        while samples.first_offer(state.cargo, "lake", now, 1000) is some(offer) {
          age_ms = now - born[Int(offer.bundle.primary.sequence)]
          expect age_ms <= 100 and offer.bundle.age_ms == u64(age_ms)
          state.cargo.hand_over(offer.load.parcel, node("lake"), offer.load.part.end)
        }
      }
    }
  }
}

// ## Downtime

type Event =
  | arrive(Sequence, age_ms: Millis, has_hops: Bool)
  | wait(Millis)
  | restart(assumed_ms: Millis)
  | correct(Millis, batches: Position)
  | tidy

data Heard { sequence: Sequence, age_ms: Int, is_since_start: Bool = true }

// It remembers every copy, and adds each stretch of time to the age of each.
data Model { copies: List<Heard> = [], counted_ms: Int = 0, expired: Set<Int> = Set() }

fn Model.age(self, sequence: Sequence) -> Int? {
  if @expired.has(sequence) { return none }
  @copies.filter(it => it.sequence == sequence).map(it => it.age_ms).max()
}

fn Model.apply(edit self, event: Event) {
  match event {
    :arrive(sequence, age_ms, _) => @copies.push(Heard { sequence, age_ms })
    :wait(ms) => for edit it in @copies { it.age_ms += ms }
    :restart(ms) => {
      for edit it in @copies {
        it.age_ms += 1 + ms
        it.is_since_start = false
      }

      @counted_ms = ms
    }
    :correct(ms, _) => {
      for edit it in @copies {
        if not it.is_since_start { it.age_ms += ms - @counted_ms }
      }

      @counted_ms = ms
    }
    :tidy => {}
  }

  for it in @copies {
    if it.age_ms > 200 { @expired.add(it.sequence) }
  }
}

// Report 0 is for this hut and 1 for lake, and the others are notices.
fn State.take_in(edit self, sequence: Sequence, has_hops: Bool, life: Life, now: HutTime) {
  quota = Quota { bytes: 1 << 20 }
  for_all = with_hops(notice("x", u64(sequence)), if has_hops { 0 } else { 3 })
  _ = match sequence {
    0 => @inbox.admit(report("col", "x", 0), life, now, quota)
    1 => @cargo.admit(report("lake", "x", 1), :nowhere, life, now, quota)
    else => notices.admit(edit self, for_all, :nowhere, life, now, quota)
  }
}

// The ages that the inbox and the cargo give a report, leaving out any that has expired.
fn State.ages(self, sequence: Sequence, now: HutTime) -> List<Int> {
  id = ReportId { source: "dtn://peak/", created: 0, sequence: u64(sequence) }
  lives = [@inbox.remembered_life(id), @cargo.remembered_life(id)]
  lives.filter_map(life => life?.age_at(now).map(age_ms => Int(age_ms)))
}

fn State.change(edit self, f: fn(edit State)) {
  before = copy self
  f(edit self)
  expect broken_rule(before, self) is none
}

fn State.finish_and_compare(edit self, model: Model, now: HutTime) {
  while @is_correcting() { @change(it => it.correct_some(1)) }
  for sequence in 0..4 {
    ages = @ages(sequence, now)
    expect ages.first() == model.age(sequence) and ages.last() == model.age(sequence)
  }
}

// Each report lives for 200 ms. The time is always at its ceiling, so no expiry is in doubt. A
// correction stops after `batches`, for the changes that were already waiting or for a restart.
test "whatever is corrected, a report has its oldest copy's age, and stays expired" (
  events: List<Event>,
) {
  var state = started(), model = Model {}, now: HutTime = age.lead_ms, run = now, assumed_ms = 0
  for event in events {
    if event is :wait(_) | :correct(_, _) { state.finish_and_compare(model, now) }
    match event {
      :arrive(sequence, age_ms, has_hops) => state.change(it => {
        it.take_in(sequence, has_hops, Life.on_arrival(200, u64(age_ms), now, run), now)
      })
      :wait(ms) => now += ms
      :restart(ms) => {
        now += 1 + ms
        run = now
        assumed_ms = ms
      }
      :correct(ms, batches) => {
        expect state.begin_correction(Correction { run, added_ms: ms - assumed_ms })
        for _ in 0..batches { state.change(it => it.correct_some(1)) }
      }
      :tidy => state.change(it => {
        it.inbox.close_expired(now)
        it.cargo.remove_expired(now)
      })
    }

    state.advance_to(Mark { time: now - age.lead_ms, date: Moment.epoch() })
    model.apply(event)
    if event is :restart(_) or not state.is_correcting() { state.finish_and_compare(model, now) }
  }

  state.finish_and_compare(model, now)
}

test "a correction waits for the one before it, and the same figure again changes nothing" {
  var state = started()
  correction = Correction { run: 100, added_ms: 5 }
  expect state.begin_correction(correction) and not state.begin_correction(correction)
  state.correct_some()
  expect state.begin_correction(correction) and not state.is_correcting()
}

// ## Saved numbers

test "marks that are saved out of order don't turn the time back" {
  var state = started()
  for time in [HutTime(7), 5] { state.advance_to(Mark { time, date: Moment.epoch() }) }
  expect state.saved_time() == 7
  expect broken_rule(state, started()) == "the hut's time never goes back"
}

test "a hut whose disk was wiped or restored doesn't repeat its sequence numbers" {
  var state = State {}, restored = State {}
  expect state.next_sequence() != restored.next_sequence()
  expect broken_rule(state, State {}) == "the sequence number never goes back"
}
