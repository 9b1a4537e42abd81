// A warden corrects how long the hut was off.
import tasks
import server/scenarios { set_disk_fault, write_bytes }
import ../admission { Quota }
import ../age { Life, Mark }
import ../downtime { Correction }
import ../main { cut_power_for, dateless, restart, with_hut, with_saved_hut }
import ../messages { Ack, Init }
import ../neighbors {
  bring, collect, init, is_unacceptable, join, join_with, passed_ages, tell, transfer,
}
import ../notices
import ../samples { aged, fragment, notice, report, texts, with_hops }
import ../state { State }
import ../wardens { age_of_first_report, are_about, ask, listed, listed_ages, seconds }

with scenarios

test "a corrected downtime counts for wardens and neighbors" {
  with_hut(dateless, () => {
    expect ask("POST col 2d Soup\nPOST lake 2d Rope") == "OK\nOK"
    restart()
    expect are_about(listed_ages(), [3600]) and ask("DOWNTIME 5h") == "OK"
    ages = listed_ages() + [seconds(age_of_first_report())] + passed_ages("lake")
    expect are_about(ages, [18_000; 3])
  })
}

test "a downtime replaces the last figure, and leaves earlier times off as they were counted" {
  with_hut(dateless, () => {
    expect ask("POST col 2d Soup") == "OK"
    restart()
    for (time, age) in [("5h", 18_000), ("300m", 18_000), ("6h", 21_600)] {
      expect ask("DOWNTIME {time}") == "OK" and are_about(listed_ages(), [age])
    }

    restart()
    expect are_about(listed_ages(), [25_200], restarts: 2)
    for (time, age) in [("2h", 28_800), ("1s", 21_601)] {
      expect ask("DOWNTIME {time}") == "OK" and are_about(listed_ages(), [age], restarts: 2)
    }
  })
}

test "a notice that a correction expires is neither listed nor passed on" {
  with_hut(dateless, () => {
    expect ask("POST all 12h The pass is safe today\nPOST all 7d The bridge is out") == "OK\nOK"
    restart()
    expect ask("DOWNTIME 3d\nREAD 1") == "OK\nERR missing" and listed("NOTICES") == ["2 The"]
    expect are_about(listed_ages() + passed_ages("glen"), [259_200; 2])
    expect texts(collect("moor")) == ["The bridge is out"]
  })
}

test "a correction ages a report's pieces" {
  whole = aged(report("col", "abcd"), 0s, 12h)
  with_hut(dateless, () => {
    _ = join("peak")
    expect bring("peak", aged(fragment(whole, 0, 2), 2h, 12h))
    restart()
    _ = join_with("peak again", init("peak"))
    if each(false, true) {
      expect ask("DOWNTIME 9h") == "OK" and bring("peak again", fragment(whole, 2, 4))
      expect are_about(listed_ages(), [39_600])
    } else {
      expect ask("DOWNTIME 11h") == "OK" and is_unacceptable("peak again", fragment(whole, 2, 4))
      expect ask("INBOX") == "OK 0"
    }
  })
}

test "a correction replaces the calendar's figure" {
  off = each(0s, 2h, 24h)
  with_hut(() => {
    expect ask("POST col 2d Soup") == "OK"
    cut_power_for(off)
    expect are_about(listed_ages(), [off.seconds()])
    expect ask("DOWNTIME 5h") == "OK" and are_about(listed_ages(), [18_000])
    cut_power_for(1m)
    expect are_about(listed_ages(), [18_060])
  })
}

test "a new hut has no downtime to correct, and a bad time closes the connection" {
  with_hut(dateless, () => {
    expect ask("DOWNTIME 5h\nINBOX") == "ERR downtime\nOK 0"
    restart()
    for line in ["DOWNTIME", "DOWNTIME 5", "DOWNTIME 3654d"] {
      reply = write_bytes(line, "{line}\nINBOX\n", 10s)
      expect reply.bytes() == "ERR time\n" and reply.is_closed()
    }

    expect ask("DOWNTIME 3653d") == "OK"
  })
}

test "a correction doesn't age what has come since the start, or is still coming" {
  wire = transfer(0, report("col", "Wind", 2)).encode()
  with_hut(dateless, () => {
    expect ask("POST col 2d Soup") == "OK"
    restart()
    _ = join("peak")
    expect write_bytes("peak", wire[..5], 20s).bytes() == []
    expect ask("POST col 1h Tea\nPOST lake 1h Rope\nDOWNTIME {each("1s", "1d")}") == "OK\nOK\nOK"
    _ = write_bytes("peak", wire[5..], 1s)
    expect are_about(listed_ages()[1..] + passed_ages("lake"), [0, 20, 0], restarts: 0)
  })
}

test "a copy that has come since the start counts only while it's the oldest" {
  fresh = aged(notice("Ice"), 0s, 48h)
  with_hut(dateless, () => {
    _ = join("peak")
    expect bring("peak", with_hops(fresh, each(u64(0), 3)))
    restart()
    _ = join_with("peak again", init("peak"))
    expect bring("peak again", aged(fresh, 4h, 48h))
    for (time, age) in [("3h", 14_400), ("5h", 18_000), ("1m", 14_400)] {
      expect ask("DOWNTIME {time}") == "OK"
      expect are_about(listed_ages() + passed_ages("hut{time}"), [age; 2])
    }
  })
}

test "a lower figure makes live reports younger, and brings back none that has expired" {
  brief = aged(report(each("col", "glen", "dtn://all/~huts"), "Ice"), 0s, each(30m, 12h))
  with_hut(dateless, () => {
    _ = join("peak")
    expect bring("peak", brief) and ask("POST col 7d Soup") == "OK"
    restart()
    expect ask("DOWNTIME 3d\nDOWNTIME 10m") == "OK\nOK"
    expect are_about(listed_ages(), [600]) and join("glen") == []
    _ = join_with("peak again", init("peak"))
    expect is_unacceptable("peak again", brief)
  })
}

test "a report that expires while a lower figure is on its way to the disk doesn't come back" {
  with_hut(dateless, () => {
    expect ask("POST col 3612s Soup") == "OK"
    restart()
    expect listed("INBOX") == ["1 Soup"]
    set_disk_fault(:slow(4s))
    expect write_bytes("slow", "DOWNTIME 10m\n", 3s).bytes() == [] and ask("INBOX") == "OK 0"
    set_disk_fault(:ok)
    expect write_bytes("slow", [], 10s).bytes() == "OK\n" and ask("INBOX") == "OK 0"
  })
}

const first_ack = Ack { is_start: true, is_end: false, transfer: 0, size: 4 }

test "a transfer whose age is corrected isn't finished, and goes again unless it has expired" {
  (time, ages): (Str, List<Int>) = each(("10m", [600]), ("5h", [18_000]), ("3d", []))
  with_hut(dateless, () => {
    expect ask("POST lake 2d Rope") == "OK"
    restart()
    expect join_with("slow", init("lake", segment_mru: 4)).size == 8
    expect ask("DOWNTIME {time}") == "OK"
    expect tell("slow", [:ack(first_ack)]) == [:term(:unknown, false)]
    expect are_about(passed_ages("lake"), ages)
  })
}

test "a transfer goes on if a correction leaves its age alone, or only a copy changes it" {
  carried = report("lake", "Rope")
  with_hut(dateless, () => {
    _ = join("peak")
    if each(false, true) { expect bring("peak", carried) }
    restart()
    _ = join_with("peak again", init("peak"))
    expect bring("peak again", aged(carried, 6h, 24h))
    expect join_with("slow", init("lake", segment_mru: 4)).size == 8
    expect if each(false, true) {
      ask("DOWNTIME 5h") == "OK"
    } else {
      bring("peak again", aged(carried, 7h, 24h))
    }

    expect tell("slow", [:ack(first_ack)]) is [:segment(_)]
  })
}

test "a correction that can't be saved isn't confirmed, and can be given again" {
  with_hut(dateless, () => {
    expect ask("POST col 2d Soup") == "OK"
    restart()
    expect are_about(listed_ages(), [3600])
    set_disk_fault(:full)
    expect ask("DOWNTIME 5h") == "ERR disk" and are_about(listed_ages(), [3600])
    set_disk_fault(:ok)
    expect ask("DOWNTIME 5h") == "OK" and are_about(listed_ages(), [18_000])
  })
}

test "wardens who give figures as a copy and a new report arrive leave one of the figures" {
  set_time_limit(120s)
  arrivals = [aged(notice("Ice"), 4h, 48h), report("col", "Wind", 2)]
  with_hut(dateless, () => {
    _ = join("peak")
    expect bring("peak", aged(notice("Ice"), 0s, 48h))
    restart()
    for i in 0..2 {
      _ = join_with("hut{i}", Init { ..init("peak"), node_id: [] })
    }

    results = simulate(only: [], () => tasks.map_index(4, i => {
      if i < 2 { return bring("hut{i}", arrivals[i]) }
      ask("DOWNTIME {i * 3}h", "warden {i}") == "OK"
    }))

    minutes = (listed_ages() + passed_ages("glen")).map(age => age / 60)
    expect results == [true; 4] and minutes is [360, 0, 360] | [540, 0, 540]
  })
}

// Each start adds an hour, which is little beside the correction.
test "whatever fails, a correction is made wholly or not at all, and stays if it got OK" {
  set_time_limit(120s)
  with_hut(dateless, () => {
    expect ask("POST col 9d Soup\nPOST all 9d Ice\nPOST lake 9d Rope") == "OK\nOK\nOK"
    restart()
    reply = simulate(() => ask("DOWNTIME 5d"))
    cut_power_for(0s)
    days = (listed_ages() + passed_ages("lake")).map(age => age / 86_400)
    expect days == [5; 4] or (reply != "OK" and days == [0; 4])
  })
}

// The hut has 1,100 notices, and stopped partway through adding five hours.
fn add_half_a_correction(edit state: State) {
  for sequence in 0..1100 {
    posted = aged(notice("Ice", u64(sequence)), 0s, 48h)
    life = Life.on_arrival(posted.primary.lifetime_ms, 0, 0)
    _ = notices.admit(edit state, posted, :nowhere, life, 0, Quota { bytes: 1 << 20 })
  }

  state.advance_to(Mark { time: 10_000, date: Clock.now() })
  expect state.begin_correction(Correction { run: 10_000, added_ms: 5h.ms() })
  state.correct_some(500)
}

test "a correction that was cut short is finished before any age is given" {
  set_time_limit(120s)
  with_saved_hut(add_half_a_correction, () => {
    for number in [1100, 501, 500, 1] {
      expect are_about([seconds(ask("READ {number}").words().get(3))], [18_010])
    }
  })
}
