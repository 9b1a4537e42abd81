// Bundles that neighbors bring.
import tasks
import server/scenarios { set_disk_fault, wait, write_bytes }
import ../bundle { Bundle, Primary }
import ../hut_clock
import ../main { cut_power_for, small, with_hut }
import ../messages { Ack, Init, Message, Segment }
import ../neighbors { bring, dial, init, join, join_with, parse_all, tell, transfer }
import ../samples { fragment, node, report }
import ../wardens { age_of_first_report, ask }

with scenarios

test "each segment is acknowledged, and a bundle ages while it arrives" {
  bytes = Bundle { ..report("dtn://col/news", "Rockfall"), age_ms: 100_000 }.encode()
  first = Segment { is_start: true, is_end: false, transfer: 9, bytes: bytes[..30] }
  last = Segment { is_start: false, is_end: true, transfer: 9, bytes: bytes[30..] }
  with_hut(() => {
    _ = join("peak")
    wait(1m)
    wire = Message.segment(first).encode()
    expect write_bytes("peak", wire[..5], 20s).bytes() == []
    expect parse_all(write_bytes("peak", wire[5..], 1s).bytes())
      == [:ack(Ack { is_start: true, is_end: false, transfer: 9, size: 30 })]

    // A transfer that has begun may finish after SESS_TERM.
    expect tell("peak", [:term(:unknown, false)]) == [:term(:unknown, true)]
    wait(10s)
    expect tell("peak", [:segment(last)])
      == [:ack(Ack { is_start: false, is_end: true, transfer: 9, size: u64(bytes.size) })]
    expect ask("READ 1") == "OK 1 dtn://peak/ 130s 8\nRockfall"
  })
}

test "a bundle ages while the hut is stuck writing to the neighbor that sent it" {
  with_hut(() => {
    expect ask("UPLOAD peak 1h 200000\n{"x".repeat(199_999)}") == "OK"
    dial("peak")
    _ = write_bytes("peak", messages.contact_header, 1s)

    // It reads nothing for a minute.
    _ = write_bytes("peak", Message.init(init("peak")).encode(), 0s)
    wait(500ms)
    _ = write_bytes("peak", transfer(0, report("col", "Ice")).encode(), 0s)
    wait(1m)
    expect ask("INBOX") == "OK 0"
    _ = write_bytes("peak", [], 1s)
    expect age_of_first_report() == "60s"
  })
}

test "bundles that arrive back to back each date from their own first byte" {
  wires = [u64(0), 1, 2].map(i => transfer(i, report("col", "x", i)).encode())
  with_hut(() => {
    _ = join("peak")
    wait(3s)
    _ = write_bytes("peak", wires[0][..5], 20s)
    _ = write_bytes("peak", concat([wires[0][5..], wires[1], wires[2][..5]]), 1s)
    wait(10s)
    _ = write_bytes("peak", wires[2][5..], 1s)
    expect ask("INBOX")
      == "OK 3\n1 dtn://peak/ 30s 1 x\n2 dtn://peak/ 10s 1 x\n3 dtn://peak/ 10s 1 x"
  })
}

test "a segment that takes minutes to cross a slow link isn't taken for silence" {
  wire = transfer(0, report("col", "x".repeat(16_000))).encode()
  with_hut(() => {
    _ = join_with("peak", Init { ..init("peak"), keepalive_seconds: 30 })
    for chunk in wire.chunks(500) {
      wait(10s)
      expect not write_bytes("peak", chunk, 10ms).is_closed()
    }

    wait(1s)
    expect ask("INBOX").starts_with("OK 1\n")
  })
}

test "a bundle that's expired, damaged, anonymous or a status report is refused" {
  fine = report("col", "x")
  bad = each(
    Bundle { ..report("col", "x", 2), age_ms: 86_400_001 }.encode(),
    fine.encode().replace("peak", "peek"),
    Bundle { ..fine, primary: Primary { ..fine.primary, source: :nowhere } }.encode(),
    Bundle { ..fine, primary: Primary { ..fine.primary, flags: 2 } }.encode(),
  )
  with_hut(() => {
    _ = join("peak")
    segment = Segment { is_start: true, is_end: true, transfer: 3, bytes: bad }
    expect tell("peak", [:segment(segment)]) == [:refuse(:not_acceptable, 3)]
    expect ask("INBOX") == "OK 0"
    expect bring("peak", fine)
  })
}

test "a bundle with a creation time and no age starts at zero" {
  fine = report("col", "x")
  with_hut(() => {
    _ = join("peak")
    expect bring("peak", Bundle {
      ..fine,
      age_ms: none,
      primary: Primary { ..fine.primary, created: 1 },
    })

    wait(5s)
    expect age_of_first_report() == "5s"
  })
}

test "reports that differ only in their source, creation time or sequence number are each kept" {
  first = report(each("col", "lake"), "Ice")
  primary = each(
    Primary { ..first.primary, source: node("dtn://peak/snow") },
    Primary { ..first.primary, created: 1 },
    Primary { ..first.primary, sequence: 2 },
  )
  with_hut(() => {
    _ = join("peak")
    expect bring("peak", first) and bring("peak", Bundle { ..first, primary })
    expect ask(if primary.destination == node("col") { "INBOX" } else { "CARGO" })
      .starts_with("OK 2")
  })
}

test "pieces and receipts outlast a power failure" {
  whole = report("col", "Avalanche")
  with_hut(() => {
    _ = join("peak")
    for (start, end) in [(5, 9), (0, 3), (5, 9), (1, 4)] {
      expect bring("peak", fragment(whole, start, end))
    }

    expect ask("INBOX") == "OK 0"
    cut_power_for(0s)
    _ = join("lake")
    expect bring("lake", fragment(whole, 2, 7))
    expect ask("READ 1").ends_with("\nAvalanche")
    expect ask("DELETE 1") == "OK"

    cut_power_for(0s)
    _ = join("pass")
    expect bring("pass", whole)
    expect ask("INBOX") == "OK 0"
  })
}

test "neighbors that bring the same report at once deliver it once" {
  whole = report("col", "Avalanche")
  pieces = [fragment(whole, 0, 6), fragment(whole, 3, 9), fragment(whole, 0, 9)]
  with_hut(() => {
    for i in 0..3 { _ = join("hut{i}") }
    acks = simulate(only: [], () => tasks.map_index(3, i => bring("hut{i}", pieces[i])))
    expect acks == [true, true, true]
    expect ask("INBOX").starts_with("OK 1\n") and ask("READ 1").ends_with("\nAvalanche")
  })
}

test "a warden who deletes a report as copies of it arrive doesn't see it again" {
  whole = report("col", "Avalanche")
  with_hut(() => {
    for i in 0..2 { _ = join("hut{i}") }
    expect bring("hut0", whole)
    results = simulate(only: [], () => tasks.map_index(3, i => {
      if i == 2 { ask("DELETE 1") == "OK" } else { bring("hut{i}", fragment(whole, i, 9)) }
    }))

    expect results == [true, true, true] and ask("INBOX") == "OK 0"
  })
}

test "a report with the longest name and the largest numbers is kept through a restart" {
  (to, listing) = each(("col", "INBOX"), ("lake", "CARGO"))
  name = "~".repeat(255)
  most = u64.max_value()
  primary = Primary {
    destination: node(to),
    source: node("dtn://{name}/{name}"),
    created: most,
    sequence: most,
    lifetime_ms: most,
  }

  whole = Bundle { primary, age_ms: most - 60_000, payload: copy "Avalanche".bytes }
  with_hut(() => {
    _ = join("peak")
    expect bring("peak", fragment(whole, 4, 9))
    cut_power_for(0s)
    _ = join_with("peak again", init("peak"))
    expect bring("peak again", fragment(whole, 0, 4))
    expect ask(listing).starts_with(if to == "col" { "OK 1\n" } else { "OK 2 " })
    wait(1m + hut_clock.save_interval)  // `CARGO` counts a bundle until it's cleared away.
    expect ask(listing).starts_with("OK 0")
  })
}

test "a transfer that can't be saved is refused" {
  with_hut(() => {
    _ = join("peak")
    set_disk_fault(:full)
    expect tell("peak", [transfer(4, report("col", "x"))]) == [:refuse(:no_resources, 4)]
  })
}

test "a full hut refuses more from wardens and neighbors, and drops nothing to make room" {
  (to, listing) = each(("col", "INBOX"), ("lake", "CARGO"))
  text = "x".repeat(2000)
  with_hut(small, () => {
    size = (1 << 20) - 1000
    expect ask("UPLOAD {to} 1h {size}\n{"x".repeat(size - 1)}") == "OK"
    expect ask("POST {to} 1h {text}") == "ERR no_room"
    _ = join_with("stranger", Init { ..init("peak"), node_id: [] })
    expect tell("stranger", [transfer(4, report(to, text))]) == [:refuse(:no_resources, 4)]
    expect ask(listing).starts_with("OK 1")
    expect bring("stranger", report(to, "Ice", 2))
  })
}

// This runs many times, with a crash, a power loss or a disk fault at each write and sync in turn.
test "whatever fails, an acknowledged report is kept, and sending it again delivers it once" {
  whole = report("col", "Avalanche")
  with_hut(() => {
    _ = join("peak")
    expect bring("peak", fragment(whole, 0, 5))
    was_acknowledged = simulate(() => bring("peak", fragment(whole, 4, 9)))
    cut_power_for(0s)
    if was_acknowledged { expect ask("READ 1").ends_with("\nAvalanche") }

    _ = join("lake")
    expect bring("lake", fragment(whole, 4, 9))
    expect ask("INBOX").starts_with("OK 1\n") and ask("READ 1").ends_with("\nAvalanche")
  })
}
