// How a hut tells a report's age without an accurate clock.
must not panic

// A hut's own time: the milliseconds since it first ran. It never goes back.
pub type HutTime = Int where 0 <= it <= 1 << 62

// A run lasts from a start to the next stop, and is known by the time at which it started.
pub type Run = HutTime

// ## A report's life

// When a report was written, in hut time. That may be long before the hut first ran.
pub type Birth = i128 where -(1 << 64) <= it <= 1 << 62

pub const first_birth: Birth = -(1 << 64)

// When a report was born by the oldest copy that came before a run, and by the oldest that came
// during it. They're kept apart because only the first has been through that run's downtime.
pub data Copies { run: Run = 0, earlier: Birth? = none, during: Birth? = none }

// Ages are judged by `born` alone. `copies` is only for correcting the downtime, and can't stand in
// for it: it's empty in data from before `DOWNTIME`, and it goes stale at the next start, when
// every copy becomes an earlier one. So read it through `copies_in`.
pub data Life { born: Birth, lifetime_ms: u64, copies: Copies = Copies {} }

pub fn Life.on_arrival(lifetime_ms: u64, age_ms: u64, arrived: HutTime, run: Run = 0) -> Life {
  born = i128(arrived) - age_ms
  Life { born, lifetime_ms, copies: Copies { run, during: born } }
}

// Splits the copies at the start of `run`, which is the latest.
pub fn Life.copies_in(self, run: Run) -> Copies {
  if @copies.run == run { @copies } else { Copies { run, earlier: @born } }
}

pub fn Life.has_expired(self, now: HutTime) -> Bool { now - @born > @lifetime_ms }

// The last moment of the report's life, as a key for an index. Every deadline that's before the
// first HutTime gets one key, and so does every one that's after the last.
pub fn Life.deadline(self) -> Int {
  claim every now: HutTime { @has_expired(now) == (result < now) }

  Int(min(max(@born + @lifetime_ms, -1), 1 << 62))
}

// Returns none once the report has expired.
pub fn Life.age_at(self, now: HutTime) -> u64? {
  if @has_expired(now) { return none }
  u64.of(now - @born)
}

// A hut can miss some of the time that it was off, so when two copies of a report disagree, the
// older one is nearer the truth.
pub fn Life.learn_from(edit self, other: Life) {
  claim @born == min(old @born, other.born) and @lifetime_ms == old @lifetime_ms

  self = @joined(other)
}

pub fn Life.joined(self, other: Life) -> Life {
  run = max(@copies.run, other.copies.run)
  (ours, theirs) = (@copies_in(run), other.copies_in(run))
  copies = Copies {
    run,
    earlier: oldest(ours.earlier, theirs.earlier),
    during: oldest(ours.during, theirs.during),
  }

  Life { born: min(@born, other.born), lifetime_ms: @lifetime_ms, copies }
}

fn oldest(a: Birth?, b: Birth?) -> Birth? {
  if a is some(first) and b is some(second) { min(first, second) } else { a else b }
}

// Whether a stored life, after a change, is as old as it was and has no longer to run. A life is
// none if its row isn't there.
pub fn is_no_younger(life: Life?, before: Life?) -> Bool {
  later = life else return true
  earlier = before else return true
  later.born <= earlier.born and later.lifetime_ms <= earlier.lifetime_ms
}

// **Age.** It's the age that a report carried plus the time that it's been held, and the report
// expires exactly when that exceeds its lifetime.
pub proof fn age_is_carried_plus_held(lifetime: u64, carried: u64, arrived: HutTime, now: HutTime) {
  require arrived <= now

  spec life = Life.on_arrival(lifetime, carried, arrived)
  claim life.has_expired(now) == (carried + (now - arrived) > lifetime)
  claim match life.age_at(now) {
    some(age) => age == carried + (now - arrived) and not life.has_expired(now)
    none => life.has_expired(now)
  }
}

// Whether a life dates from the older of the copies before a run and those during it.
pub spec fn Life.goes_by_oldest(self, run: Run) -> Bool {
  copies = @copies_in(run)
  @copies.run <= run
    and (copies.earlier == @born or copies.during == @born)
    and (copies.earlier else @born) >= @born
    and (copies.during else @born) >= @born
}

// A copy that arrives counts among those during its run, and leaves the earlier ones as they were.
pub proof fn copies_are_kept_apart(life: Life, carried: u64, arrived: HutTime, run: Run) {
  require life.goes_by_oldest(run)

  spec arrival = Life.on_arrival(life.lifetime_ms, carried, arrived, run)
  spec was = life.copies_in(run)
  spec joined = life.joined(arrival)
  claim arrival.goes_by_oldest(run) and arrival.copies_in(run).earlier is none
  claim joined.goes_by_oldest(run) and joined.copies_in(run).earlier == was.earlier
  claim joined.copies_in(run).during is some(during)
    and during == min(arrived - carried, was.during else arrival.born)
}

// ## Restarts

// How far the hut's time may run past the reading that's on disk. A restart skips all of that.
pub const lead_ms = 10_000

// A calendar that says the hut was off for longer than this has been set, as from 1970.
const longest_downtime = 24h * 3653

pub type Downtime = Duration where it >= 0s

// A reading of the hut's time, and what the machine's calendar said then.
pub data Mark { time: HutTime, date: Moment }

// The latest time that the hut may act on until it saves another mark.
pub fn Mark.ceiling(self) -> Int { @time + lead_ms }

// Returns the time at which the hut starts again, or none if that's beyond a HutTime. `assumed` is
// how long it's taken to have been off if there's no `date`, or one that makes no sense.
pub fn Mark.resume(self, date: Moment?, assumed: Downtime) -> HutTime? {
  claim if @time <= 1 << 61 { result is not none }
  claim if result is some(time) { time >= @ceiling() }
  claim if result is some(time) and date is none { time == @ceiling() + assumed.ms() }
  claim if result is some(time)
      and date is some(today)
      and 0s <= today - @date <= longest_downtime {
    time == @time + max((today - @date).ms(), lead_ms)
  }

  // The calendar's gap runs from this mark, but an assumed one only from when the hut stopped.
  if date is some(today) and 0s <= today - @date <= longest_downtime {
    return HutTime.of(max(@time + (today - @date).ms(), @ceiling()))
  }

  HutTime.of(@ceiling() + assumed.ms())
}

// **Restarts.** Whatever the calendar says, a report is at least as old after a restart as at any
// time that the hut could act on before it, and one that had expired stays expired.
pub proof fn restart_never_makes_younger(
  life: Life,
  mark: Mark,
  before: HutTime,
  date: Moment?,
  assumed: Downtime,
) {
  require before <= mark.ceiling()
  claim if mark.resume(date, assumed) is some(after) {
    (if life.has_expired(before) { life.has_expired(after) })
      and if life.age_at(before) is some(was) and life.age_at(after) is some(age) { age >= was }
  }
}
