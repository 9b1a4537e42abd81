// Bundles that the hut passes on.
import server/scenarios { set_disk_fault, wait, write_bytes }
import ../admission { Quota }
import ../age { Life }
import ../bundle { Bundle }
import ../main { cut_power_for, with_hut, with_saved_hut }
import ../messages { Ack, Init, Message, Segment }
import ../neighbors {
  accept, bring, collect, hear, init, join, join_with, offered, parse_all, tell,
}
import ../samples { age_in_seconds, aged, fragment, node, report }
import ../state { State }
import ../wardens { ask }

with scenarios

test "a bundle is passed on with the time that it was held added to its age" {
  original = Bundle { ..report("lake", "Rockfall"), age_ms: 100_000 }
  with_hut(() => {
    _ = join("peak")
    expect bring("peak", original)
    wait(1m)
    cut_power_for(2m)
    heard = join("lake")
    passed = offered(heard)
    expect passed.primary == original.primary and passed.payload == "Rockfall"
    expect age_in_seconds(passed) == 280 and passed.previous_node == node("col")
    expect accept("lake", heard) == []
    expect ask("CARGO") == "OK 0 0"
  })
}

test "a bundle is passed on with the time that it took to cross a slow link" {
  bytes = Bundle { ..report("lake", "Rockfall"), age_ms: 100_000 }.encode()
  first = Segment { is_start: true, is_end: false, transfer: 0, bytes: bytes[..30] }
  last = Segment { is_start: false, is_end: true, transfer: 0, bytes: bytes[30..] }
  with_hut(() => {
    _ = join("peak")
    wait(1m)
    wire = Message.segment(first).encode()
    expect write_bytes("peak", wire[..5], 20s).bytes() == []
    expect parse_all(write_bytes("peak", wire[5..], 1s).bytes()) is [:ack(_)]
    wait(10s)
    expect tell("peak", [:segment(last)]) is [:ack(_)]
    expect age_in_seconds(offered(join("lake"))) == 130
  })
}

test "every piece of a report leaves with the age of the oldest, whichever came first" {
  whole = report("glen", "abcd")
  older = aged(fragment(whole, 0, 2), 50m)
  younger = aged(fragment(whole, 2, 4), 0s)
  (pieces, age) = each(([older, younger], u64(3120)), ([younger, older], u64(3060)))
  with_hut(() => {
    _ = join("peak")
    for piece in pieces {
      expect bring("peak", piece)
      wait(1m)
    }

    passed = collect("glen")
    expect passed.size == 2 and passed.all(piece => age_in_seconds(piece) == age)
  })
}

test "a new report goes out at once to the neighbors that are connected" {
  with_hut(() => {
    for name in ["pass", "glen"] { expect join(name) == [] }
    expect ask("POST lake 1h Ice") == "OK"
    for name in ["pass", "glen"] {
      heard = hear(name)
      expect offered(heard).payload == "Ice" and offered(heard).primary.created == 0
      expect accept(name, heard) == []
    }

    cut_power_for(0s)
    expect join_with("pass again", init("pass")) == []
    expect offered(join("lake")).payload == "Ice"
  })
}

test "a report for any service of an ipn node goes to that node" {
  with_hut(name: "ipn:7.0", () => {
    expect ask("POST ipn:7.3 1h Ice\nPOST ipn:8.5 1h Rope") == "OK\nOK"
    expect ask("INBOX") == "OK 1\n1 ipn:7.0 0s 3 Ice"
    heard = join_with("eight", Init { ..init("eight"), node_id: copy "ipn:8.0".bytes })
    expect offered(heard).payload == "Rope" and accept("eight", heard) == []
    expect ask("CARGO") == "OK 0 0"
  })
}

test "an expired report isn't offered, though it hasn't been cleared away yet" {
  with_hut(() => {
    expect ask("POST lake 1s Ice") == "OK"
    wait(1s)
    expect join("lake") == []
    expect ask("CARGO").starts_with("OK 1 ")
  })
}

test "a report that expires partway through its transfer isn't finished" {
  with_hut(() => {
    expect ask("POST lake 20s Ice") == "OK"
    expect join_with("lake", init("lake", segment_mru: 4)).size == 8
    wait(20s)
    ack = Ack { is_start: true, is_end: false, transfer: 0, size: 4 }
    expect tell("lake", [:ack(ack)]) == [:term(:unknown, false)]
  })
}

test "a report that an older copy expires partway through its transfer isn't finished" {
  carried = report("lake", "Ice")
  with_hut(() => {
    _ = join("peak")
    expect bring("peak", carried)
    expect join_with("lake", init("lake", segment_mru: 4)).size == 8
    _ = bring("peak", Bundle { ..carried, age_ms: each(u64(86_399_000), 86_400_001) })
    wait(each(2s, 20s))  // After the longer wait, it has been cleared away.
    ack = Ack { is_start: true, is_end: false, transfer: 0, size: 4 }
    expect tell("lake", [:ack(ack)]) == [:term(:unknown, false)]
  })
}

test "fragments fit the neighbor's limit, and go on from where a broken link left off" {
  text = "0123456789".repeat(30)
  with_hut(() => {
    expect ask("POST lake 1h {text}") == "OK"
    heard = join_with("lake", init("lake", transfer_mru: 200))
    first = offered(heard)
    expect first.encode().size <= 200 and first.place().offset == 0
    _ = accept("lake", heard)
    scenarios.close("lake")

    rest = offered(join_with("lake again", init("lake")))
    expect rest.place().offset == first.payload.size and first.payload + rest.payload == text
  })
}

test "a report that comes back in fragments isn't carried a second time" {
  whole = report("lake", "Avalanche")
  with_hut(() => {
    _ = join("peak")
    expect bring("peak", whole)
    load = ask("CARGO")
    for (start, end) in [(0, 5), (5, 9), (0, 4)] {
      expect bring("peak", fragment(whole, start, end))
    }

    expect ask("CARGO") == load
    expect accept("lake", join("lake")) == []
    expect bring("peak", fragment(whole, 4, 9))
    expect ask("CARGO") == "OK 0 0"
  })
}

test "a whole report is accepted around many fragments, and each byte goes on once" {
  whole = report("glen", "abcdefghijkl")
  with_hut(() => {
    _ = join("peak")
    for at in 1..10 by 2 { expect bring("peak", fragment(whole, at, at + 1)) }
    expect bring("peak", whole)
    passed = collect("glen").sorted_by(piece => piece.place().offset)
    expect passed.flat_map(piece => piece.payload) == whole.payload
  })
}

test "copies of the reports that a hut has delivered aren't carried again" {
  reports = [u64(1), 2].map(sequence => report("lake", "Ice", sequence))
  with_hut(() => {
    _ = join("peak")
    for it in reports { expect bring("peak", it) }
    expect collect("lake").size == 2
    for it in reports { expect bring("peak", it) }
    expect ask("CARGO") == "OK 0 0" and join("glen") == []
  })
}

// Lake has taken 100,000 reports, of which the first expires soonest.
fn add_many_deliveries(edit state: State) {
  for number in 1..=100_000 {
    carried = report("lake", "x", u64(number))
    life = Life.on_arrival(carried.primary.lifetime_ms, u64(100_001 - number), 0)
    _ = state.cargo.admit(carried, :nowhere, life, 0, Quota { bytes: 1000 })
    state.cargo.hand_over(number, node("lake"), 1)
  }
}

test "a hut remembers 100,000 deliveries, and forgets one only for the next" {
  set_time_limit(300s)
  with_saved_hut(add_many_deliveries, () => {
    _ = join("peak")
    expect bring("peak", report("lake", "x", 100_001))
    expect collect("glen").size == 1 and join_with("glen again", init("glen")) == []
    expect bring("peak", report("lake", "x", 1)) and hear("glen") == []

    expect collect("lake").size == 1
    for sequence in [u64(2), 100_001] { expect bring("peak", report("lake", "x", sequence)) }
    expect ask("CARGO") == "OK 0 0"
    expect bring("peak", report("lake", "x", 1))
    expect offered(hear("glen")).primary.sequence == 1
  })
}

test "a refused bundle doesn't hold up the next, and is tried again if there was no room" {
  with_hut(() => {
    for text in ["a", "b", "c"] { expect ask("POST lake 1h {text}") == "OK" }
    expect offered(join("lake")).payload == "a"
    expect offered(tell("lake", [:refuse(:not_acceptable, 0)])).payload == "b"
    expect offered(tell("lake", [:refuse(:no_resources, 1)])).payload == "c"
    expect tell("lake", [:refuse(:completed, 2)]) == []
    wait(5m)
    heard = hear("lake")
    expect offered(heard).payload == "b" and accept("lake", heard) == []
    expect ask("CARGO").starts_with("OK 1 ")
  })
}

test "a hut that couldn't save its time forwards nothing, and tries again later" {
  to = each("lake", "all")
  with_hut(() => {
    expect ask("POST {to} 1h Ice") == "OK"
    set_disk_fault(:full)
    wait(11s)
    expect join("lake") == []
    set_disk_fault(:ok)
    wait(5m)
    expect offered(hear("lake")).payload == "Ice"
  })
}

test "a bundle whose acknowledgment can't be saved is kept, and sent again" {
  with_hut(() => {
    expect ask("POST lake 1h Ice") == "OK"
    heard = join("lake")
    set_disk_fault(:full)
    expect accept("lake", heard) == []
    set_disk_fault(:ok)
    expect ask("CARGO").starts_with("OK 1 ")
    wait(5m)
    expect accept("lake", hear("lake")) == []
    expect ask("CARGO") == "OK 0 0"
  })
}

test "a copy isn't acknowledged while the first is still on its way to the disk" {
  carried = report(each("col", "lake"), "Ice")
  with_hut(() => {
    for name in ["peak", "pass"] { _ = join(name) }
    set_disk_fault(:slow(4s))
    expect not bring("peak", carried) and not bring("pass", carried)
  })
}

test "whatever fails, an acknowledged bundle is passed on, and is no younger" {
  original = Bundle { ..report("lake", "Rockfall"), age_ms: 100_000 }
  with_hut(() => {
    _ = join("peak")
    was_acknowledged = simulate(() => bring("peak", original))
    wait(4s)
    cut_power_for(0s)
    heard = join("lake")
    if was_acknowledged {
      expect offered(heard).payload == "Rockfall"
      expect offered(heard).age_ms is some(age) and age >= 104_000
    }
  })
}
