// Keeps the hut's time, and saves it often enough that a restart never turns it back.
import unix
import server/saved_state
import ./age { Downtime, HutTime, Mark, Run }
import ./state { change_even_if_full, database, State }

// Saving this often means that `now` seldom has to wait for the disk.
pub const save_interval = Duration.from_ms(age.lead_ms / 2)

pub type HutClock {
  offset_ms: Int,
  pub readonly run: Run,
  pub readonly downtime_ms: Int?,  // the hut's own figure, or none if it has never been off
}

// Unlike Clock.monotonic, this counts the time that the machine spends asleep.
fn ms_since_boot() -> Int {
  claim last Process.read_clock(:since_boot) returned nanoseconds
    and result == nanoseconds / 1_000_000

  Process.read_clock(:since_boot) / 1_000_000
}

spec fn HutClock.time_at(self, uptime_ms: Int) -> Int { @offset_ms + uptime_ms }

pub fn start(assumed_downtime: Downtime, ignores_calendar: Bool) -> HutClock {
  // **Restarts.** The clock begins at the time that the saved mark gives for resuming.
  claim any saved_state.Database<State>.state(_) returned saved {
    last ms_since_boot returned uptime and match saved.mark {
      none => result.time_at(uptime) == 0
      some(mark) if ignores_calendar =>
        mark.resume(none, assumed_downtime) is some(time) and time == result.time_at(uptime)
      some(mark) => any Clock.now returned date {
        mark.resume(date, assumed_downtime) is some(time) and time == result.time_at(uptime)
      }
    }
  }

  // The hut's own figure for the downtime is what it has skipped past the last run's ceiling.
  claim last ms_since_boot returned uptime and result.run == result.time_at(uptime)
  claim any saved_state.Database<State>.state(_) returned saved {
    match saved.mark {
      none => result.downtime_ms is none
      some(mark) => result.downtime_ms is some(ms) and ms == result.run - mark.ceiling()
    }
  }

  date: Moment? = if ignores_calendar { none } else { Clock.now() }
  last_mark = database.state().mark
  time = match last_mark {
    none => 0
    some(mark) => mark.resume(date, assumed_downtime) else panic("hut time has run out")
  }

  downtime_ms = last_mark.map(mark => time - mark.ceiling())
  HutClock { offset_ms: time - ms_since_boot(), run: time, downtime_ms }
}

// The time, which a restart may yet turn back. So it's only for uses that can't wait for the disk,
// and that give out no age: noting when something arrived, calling off a transfer that has expired,
// and saving the time itself.
pub fn HutClock.unsaved_time(self) -> HutTime {
  claim last ms_since_boot returned uptime and result == @time_at(uptime)

  @offset_ms + ms_since_boot()
}

// The time to judge ages by. It catches up first, and fails if the disk won't let it.
pub fn HutClock.now(self) -> HutTime {
  // It's never past the point from which a restart would resume, and no correction is half made.
  claim if succeeds {
    any saved_state.Database<State>.state(_) returned saved {
      saved.mark is some(mark)
        and result <= mark.ceiling()
        and @run < mark.ceiling()
        and not saved.is_correcting()
    }
  }

  claim if succeeds { last HutClock.unsaved_time returned time and time == result }

  loop {
    time = @unsaved_time()
    if @is_caught_up(time) { return time }
    @catch_up()
  }
}

fn HutClock.is_caught_up(self, time: HutTime) -> Bool {
  saved = database.state()
  mark = saved.mark else return false

  // The mark has to be this run's own, or the next run could start at the same time as this one.
  not saved.is_correcting() and @run <= mark.time and time <= mark.ceiling()
}

// Finishes any correction of the downtime, also after a crash, so that nobody sees one half made.
// Then it saves the time, if that has run too far ahead of what's on disk.
pub fn HutClock.catch_up(self) {
  while not @is_caught_up(@unsaved_time()) {
    if database.state().is_correcting() {
      change_even_if_full(state => state.correct_some())
    } else {
      @save()
    }
  }
}

pub fn HutClock.save(self) {
  mark = Mark { time: @unsaved_time(), date: Clock.now() }
  change_even_if_full(state => state.advance_to(mark))
}
