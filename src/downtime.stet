// What a warden's figure for the downtime does to the reports' lives.
//
// A correction moves births and not the hut's time, which would also age what came since the start.
import ./admission { ReportId }
import ./age { Birth, Copies, Life, Run }

// The warden's figure for the downtime before a run, less the hut's own.
pub data Correction { run: Run = 0, added_ms: Int = 0 }

// Adds `ms` to the downtime before a run. `latest` is the latest that the hut's time could be when
// that was decided.
pub data Shift { run: Run, ms: Int, latest: Int }

pub const no_shift = Shift { run: 0, ms: 0, latest: 0 }

// The reports from one ID up to but not including another, or else all the rest.
pub data Batch { from: ReportId, until: ReportId? }

pub fn Batch.has(self, id: ReportId) -> Bool {
  @from <= id and if @until is some(end) { id < end } else { true }
}

pub fn Correction.shift_from(self, before: Correction, latest: Int) -> Shift {
  already = if before.run == @run { before.added_ms } else { 0 }
  Shift { run: @run, ms: @added_ms - already, latest }
}

pub fn Shift.apply(self, life: Life) -> Life {
  copies = life.copies_in(@run)
  earlier = copies.earlier else return life

  // Until the correction is on disk, other tasks may yet find such a report expired.
  if @ms < 0 and life.deadline() < @latest { return life }

  born = match copies.during {
    _ if @ms >= 0 => min(life.born, @move(earlier))
    some(during) => min(@move(life.born), during)
    none => @move(life.born)
  }

  Life { ..life, born, copies: Copies { ..copies, earlier: @move(earlier) } }
}

// A report with the first birth is older than any lifetime, so it needn't go back further.
fn Shift.move(self, born: Birth) -> Birth { max(born - @ms, age.first_birth) }

// The store's rule for a life that has changed. It may get younger only by what's been taken off
// the downtime, and only if it can't have expired.
pub fn Shift.allows(self, life: Life?, before: Life?) -> Bool {
  age.is_no_younger(life, before)
    or (life is some(later)
      and before is some(earlier)
      and later.born <= earlier.born - @ms
      and later.lifetime_ms <= earlier.lifetime_ms
      and @ms < 0
      and earlier.deadline() >= @latest)
}
