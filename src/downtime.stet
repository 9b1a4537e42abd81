// What a warden's figure for the downtime does to the reports' lives.
//
// A correction moves births and not the hut's time, which would also age what came since the start.
import server/store
import ./admission { ReportId }
import ./age { Birth, Copies, HutTime, Life, Run }

// The warden's figure for the downtime before a run, less the hut's own.
pub data Correction { run: Run = 0, added_ms: Int = 0 }

// Adds `ms` to the downtime before a run. `latest` is the latest that the hut's time could be when
// that was decided.
pub data Shift { run: Run, ms: Int, latest: Int }

pub const no_shift = Shift { run: 0, ms: 0, latest: 0 }

// The reports from one ID up to but not including another, or else all the rest.
pub data Batch { from: ReportId, until: ReportId? }

pub spec fn Batch.has(self, id: ReportId) -> Bool {
  not is_before(id, @from) and if @until is some(end) { is_before(id, end) } else { true }
}

pub spec fn Batch.corrected(self, id: ReportId, life: Life?, shift: Shift) -> Life? {
  if @has(id) { shift.apply(try life) } else { life }
}

spec fn is_before(id: ReportId, other: store.Prefix<ReportId>) -> Bool { other.follows(id) }

pub fn Correction.shift_from(self, before: Correction, latest: Int) -> Shift {
  already = if before.run == @run { before.added_ms } else { 0 }
  Shift { run: @run, ms: @added_ms - already, latest }
}

pub fn Shift.apply(self, life: Life) -> Life {
  claim result.lifetime_ms == life.lifetime_ms and @allows(result, life)

  // **Corrections** move the copies from before the run, and no others. The oldest still counts.
  spec was = life.copies_in(@run)
  claim if was.earlier is none { result == life }
  claim if life.goes_by_oldest(@run) { result.goes_by_oldest(@run) }
  claim result.copies_in(@run).during == was.during
  claim if was.earlier is some(earlier) and (@ms >= 0 or life.deadline() >= @latest) {
    result.copies_in(@run).earlier is some(moved) and moved == max(earlier - @ms, -(1 << 64))
  }

  // So a report of which nothing has come since the start is older by just that much.
  claim if life.copies.run < @run and (@ms >= 0 or life.deadline() >= @latest) {
    result.born == max(life.born - @ms, -(1 << 64))
  }

  // Nothing comes back from expiry, and only a lower figure makes a report younger.
  claim every now: HutTime {
    if now <= @latest and life.has_expired(now) { result.has_expired(now) }
  }

  claim if @ms >= 0 { result.born <= life.born }

  copies = life.copies_in(@run)
  earlier = copies.earlier else return life

  // Until the correction is on disk, other tasks may yet find such a report expired.
  if @ms < 0 and life.deadline() < @latest { return life }

  born = match copies.during {
    _ if @ms >= 0 => min(life.born, @move(earlier))
    some(during) => min(@move(life.born), during)
    none => @move(life.born)
  }

  Life { ..life, born, copies: Copies { ..copies, earlier: @move(earlier) } }
}

// A report with the first birth is older than any lifetime, so it needn't go back further.
fn Shift.move(self, born: Birth) -> Birth { max(born - @ms, age.first_birth) }

// The store's rule for a life that has changed. It may get younger only by what's been taken off
// the downtime, and only if it can't have expired.
pub fn Shift.allows(self, life: Life?, before: Life?) -> Bool {
  age.is_no_younger(life, before)
    or (life is some(later)
      and before is some(earlier)
      and later.born <= earlier.born - @ms
      and later.lifetime_ms <= earlier.lifetime_ms
      and @ms < 0
      and earlier.deadline() >= @latest)
}
