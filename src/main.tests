// These tests run the real main on a simulated network, disk and clock.
import net
import tasks
import server/listener
import server/rules
import server/scenarios {
  checkpoint, host, main_host, TestHost, listen_at, move_clock, power_loss, send_sigterm,
  set_disk_fault, start, wait, write_bytes,
}
import ./age { Life, Mark }
import ./bundle { Bundle, Fragment, Primary }
import ./downtime { Correction }
import ./messages { Ack, Extension, Init, Message, RefuseReason, Segment }
import ./neighbors {
  accept, bring, collect, dial, hang_up, hear, init, is_unacceptable, join, join_with, offered,
  parse_all, passed_ages, receive_large, send_large, tell, transfer,
}
import ./notices
import ./reassembly { Span }
import ./samples { age_in_seconds, aged, fragment, node, notice, report, texts, with_hops }
import ./state { State }
import ./wardens { age_of_first_report, are_about, ask, listed, listed_ages, seconds, upload }

with scenarios

// ## Running a hut

// Its inbox and its cargo each have room for one report of 600,000 bytes.
pub const small = ["--storage-mb", "1"]

pub const dateless = ["--ignore-calendar"]

// Its desk is on the port that a scene calls by default.
pub fn arguments(options: [Str] = [], name: Str = "col") -> List<Str> {
  copy ["--node", name, "--desk", "8090", "--listen", "0.0.0.0:4556"][..] + options
}

pub fn with_hut(options: [Str] = [], name: Str = "col", autostart: Bool = true, scene: fn()) {
  scenarios.run(main, autostart: autostart, settings: arguments(options, name), scene)
}

// The hut starts on the data that `fill` makes, which may be too much to give it in a scene.
pub fn with_saved_hut(fill: concurrent fn(edit State), options: [Str] = [], scene: fn()) {
  scenarios.run(() => main_after(fill), settings: arguments(options), scene)
}

fn main_after(fill: concurrent fn(edit State)) -> u8 {
  save(fill) catch _ { panic("the disk works") }
  main()
}

fn save(fill: concurrent fn(edit State)) {
  with saved_state.Store = database.open_in("data", store_options) {
    database.change(rules.no_caller(), (state, _) => fill(edit state))
  }
}

pub fn restart() {
  scenarios.kill()
  start([])
}

pub fn cut_power_for(time: Duration) {
  power_loss()
  wait(time)
  start([])
}

// ## Wardens

test "a warden posts, lists, reads and deletes reports" {
  with_hut(() => {
    expect ask("POST col 1h Bridge is out") == "OK"
    expect ask("UPLOAD dtn://col/snow 1h 9\n1 m\n\u{1b}deep") == "OK\nERR command"
    expect ask("INBOX") == "OK 2\n1 dtn://col/ 0s 13 Bridge is out\n2 dtn://col/ 0s 9 1 m  deep"
    expect ask("INBOX 1") == "OK 1\n2 dtn://col/ 0s 9 1 m  deep"
    expect ask("READ 2") == "OK 2 dtn://col/ 0s 9\n1 m\n\u{1b}deep"
    expect ask("DELETE 2\nDELETE 2\nREAD 2") == "OK\nERR missing\nERR missing"
  })
}

test "a report for another hut is carried until it expires" {
  with_hut(() => {
    expect ask("POST lake 1m Bridge is out\nINBOX") == "OK\nOK 0"
    cut_power_for(0s)
    expect ask("CARGO").starts_with("OK 1 ")
    wait(1m)
    expect ask("CARGO") == "OK 0 0"
  })
}

test "the lines after a bad one aren't run" {
  with_hut(() => {
    expect ask("UPLOAD col soon 14\nPOST col 1h x") == "ERR lifetime"
    expect ask("UPLOAD col 1h 4194305\nPOST col 1h x") == "ERR too_long"
    expect ask("INBOX") == "OK 0"
  })
}

test "wardens who post at once each get their report in" {
  with_hut(() => {
    replies = simulate(only: [], () => tasks.map_index(3, i => ask("POST col 1h x", "warden {i}")))
    expect replies == ["OK", "OK", "OK"]
    expect ask("INBOX").starts_with("OK 3\n")
  })
}

test "a report that can't be saved isn't confirmed" {
  with_hut(() => {
    set_disk_fault(:full)
    expect ask("POST col 1h x") == "ERR disk"
    set_disk_fault(:ok)
    expect ask("INBOX") == "OK 0"
  })
}

// ## Time

test "a report ages and expires by the time that it's held, whatever the calendar says" {
  with_hut(() => {
    expect ask("POST col 64s x") == "OK"
    move_clock(each(24h, -24h))
    wait(63s)
    expect age_of_first_report() == "63s"
    wait(1s)
    expect ask("READ 1\nINBOX") == "ERR missing\nOK 0"
  })
}

test "time spent powered off counts, and a calendar that makes no sense counts as an hour" {
  (jump, age) = each((0s, "183s"), (-48h, "3670s"), (24h * 365 * 50, "3670s"))
  with_hut(() => {
    expect ask("POST col 1d x") == "OK"
    wait(63s)
    power_loss()
    wait(2m)
    move_clock(jump)
    start([])
    expect age_of_first_report() == age
  })
}

test "a hut that ignores its calendar keeps its reports when that jumps" {
  with_hut(["--ignore-calendar", "--assumed-downtime", "10m"], () => {
    expect ask("POST col 1d x") == "OK"
    wait(3s)
    move_clock(24h * 30)
    cut_power_for(0s)
    expect age_of_first_report() == "610s"
  })
}

test "a restart doesn't make a report younger, even if the calendar loses the last few seconds" {
  with_hut(() => {
    expect ask("POST col 1d x") == "OK"
    wait(64s)
    expect age_of_first_report() == "64s"
    move_clock(-4s)
    cut_power_for(0s)
    expect age_of_first_report() == "70s"
  })
}

test "no age is given out that a restart could take back" {
  with_hut(() => {
    expect ask("POST col 1d x") == "OK"
    set_disk_fault(:full)
    wait(1m)
    expect ask("READ 1") == "ERR disk"
    set_disk_fault(:ok)
    expect age_of_first_report() == "60s"
  })
}

// ## Sessions

test "a session is set up, and ends with a reply to SESS_TERM" {
  with_hut(() => {
    dial("peak")
    expect write_bytes("peak", "dtn", 1s).bytes() == []
    expect write_bytes("peak", ['!', 4, 1], 1s).bytes() == ['d', 't', 'n', '!', 4, 0]
    [:init(theirs)] = tell("peak", [:init(init("peak"))]) else panic("no SESS_INIT")
    expect theirs.node_id == "dtn://col/" and theirs.keepalive_seconds == 30
    expect tell("peak", [:init(init("peak"))]) == [:reject(:unexpected, 7)]
    reply = write_bytes("peak", Message.term(:busy, false).encode(), 1s)
    expect parse_all(reply.bytes()) == [:term(:busy, true)] and reply.is_closed()
  })
}

test "another protocol gets no reply, and another version is told so" {
  with_hut(() => {
    dial("stranger")
    silence = write_bytes("stranger", "SSH-2.0\r\n", 1s)
    expect silence.bytes() == [] and silence.is_closed()

    dial("elder")
    reply = write_bytes("elder", ['d', 't', 'n', '!', 3, 0], 1s)
    expect reply.bytes() == ['d', 't', 'n', '!', 4, 0, 5, 0, 2] and reply.is_closed()
  })
}

test "terms that can't be met end the session" {
  critical = Extension { is_critical: true, kind: 99, value: [] }
  offer =
    each(init("col"), init("a b"), init("peak", 0), Init { ..init("peak"), extensions: [critical] })
  with_hut(() => expect join_with("peak", offer) == [:term(:contact_failure, false)])
}

test "a message of an unknown type is rejected, and closes the connection" {
  with_hut(() => {
    _ = join("peak")
    reply = write_bytes("peak", [99, 4], 1s)
    expect parse_all(reply.bytes()) == [:reject(:type_unknown, 99)] and reply.is_closed()
  })
}

test "keepalives go out at the shorter interval, and silence ends the session" {
  with_hut(() => {
    _ = join_with("peak", Init { ..init("peak"), keepalive_seconds: 10 })
    wait(10s)
    expect tell("peak", [:keepalive]) == [:keepalive]
    wait(18s)
    expect hear("peak") == [:keepalive]
    wait(2s)
    expect hear("peak") == [:keepalive, :term(:idle_timeout, false)]
  })
}

test "a shutdown ends each session with SESS_TERM" {
  with_hut(() => {
    _ = join("peak")
    since = checkpoint()
    send_sigterm()
    expect since.exit_codes() == [0]
    expect hear("peak") == [:term(:unknown, false)]
  })
}

// ## Receiving

test "each segment is acknowledged, and a bundle ages while it arrives" {
  bytes = Bundle { ..report("dtn://col/news", "Rockfall"), age_ms: 100_000 }.encode()
  first = Segment { is_start: true, is_end: false, transfer: 9, bytes: bytes[..30] }
  last = Segment { is_start: false, is_end: true, transfer: 9, bytes: bytes[30..] }
  with_hut(() => {
    _ = join("peak")
    wait(1m)
    wire = Message.segment(first).encode()
    expect write_bytes("peak", wire[..5], 20s).bytes() == []
    expect parse_all(write_bytes("peak", wire[5..], 1s).bytes())
      == [:ack(Ack { is_start: true, is_end: false, transfer: 9, size: 30 })]

    // A transfer that has begun may finish after SESS_TERM.
    expect tell("peak", [:term(:unknown, false)]) == [:term(:unknown, true)]
    wait(10s)
    expect tell("peak", [:segment(last)])
      == [:ack(Ack { is_start: false, is_end: true, transfer: 9, size: u64(bytes.size) })]
    expect ask("READ 1") == "OK 1 dtn://peak/ 130s 8\nRockfall"
  })
}

test "a bundle ages while the hut is stuck writing to the neighbor that sent it" {
  with_hut(() => {
    expect ask("UPLOAD peak 1h 200000\n{"x".repeat(199_999)}") == "OK"
    dial("peak")
    _ = write_bytes("peak", messages.contact_header, 1s)

    // It reads nothing for a minute.
    _ = write_bytes("peak", Message.init(init("peak")).encode(), 0s)
    wait(500ms)
    _ = write_bytes("peak", transfer(0, report("col", "Ice")).encode(), 0s)
    wait(1m)
    expect ask("INBOX") == "OK 0"
    _ = write_bytes("peak", [], 1s)
    expect age_of_first_report() == "60s"
  })
}

test "bundles that arrive back to back each date from their own first byte" {
  wires = [u64(0), 1, 2].map(i => transfer(i, report("col", "x", i)).encode())
  with_hut(() => {
    _ = join("peak")
    wait(3s)
    _ = write_bytes("peak", wires[0][..5], 20s)
    _ = write_bytes("peak", concat([wires[0][5..], wires[1], wires[2][..5]]), 1s)
    wait(10s)
    _ = write_bytes("peak", wires[2][5..], 1s)
    expect ask("INBOX")
      == "OK 3\n1 dtn://peak/ 30s 1 x\n2 dtn://peak/ 10s 1 x\n3 dtn://peak/ 10s 1 x"
  })
}

test "a segment that takes minutes to cross a slow link isn't taken for silence" {
  wire = transfer(0, report("col", "x".repeat(16_000))).encode()
  with_hut(() => {
    _ = join_with("peak", Init { ..init("peak"), keepalive_seconds: 30 })
    for chunk in wire.chunks(500) {
      wait(10s)
      expect not write_bytes("peak", chunk, 10ms).is_closed()
    }

    wait(1s)
    expect ask("INBOX").starts_with("OK 1\n")
  })
}

test "a bundle that's expired, damaged, anonymous or a status report is refused" {
  fine = report("col", "x")
  bad = each(
    Bundle { ..report("col", "x", 2), age_ms: 86_400_001 }.encode(),
    fine.encode().replace("peak", "peek"),
    Bundle { ..fine, primary: Primary { ..fine.primary, source: :nowhere } }.encode(),
    Bundle { ..fine, primary: Primary { ..fine.primary, flags: 2 } }.encode(),
  )
  with_hut(() => {
    _ = join("peak")
    segment = Segment { is_start: true, is_end: true, transfer: 3, bytes: bad }
    expect tell("peak", [:segment(segment)]) == [:refuse(:not_acceptable, 3)]
    expect ask("INBOX") == "OK 0"
    expect bring("peak", fine)
  })
}

test "a bundle with a creation time and no age starts at zero" {
  fine = report("col", "x")
  with_hut(() => {
    _ = join("peak")
    expect bring("peak", Bundle {
      ..fine,
      age_ms: none,
      primary: Primary { ..fine.primary, created: 1 },
    })

    wait(5s)
    expect age_of_first_report() == "5s"
  })
}

test "reports that differ only in their source, creation time or sequence number are each kept" {
  first = report(each("col", "lake"), "Ice")
  primary = each(
    Primary { ..first.primary, source: node("dtn://peak/snow") },
    Primary { ..first.primary, created: 1 },
    Primary { ..first.primary, sequence: 2 },
  )
  with_hut(() => {
    _ = join("peak")
    expect bring("peak", first) and bring("peak", Bundle { ..first, primary })
    expect ask(if primary.destination == node("col") { "INBOX" } else { "CARGO" })
      .starts_with("OK 2")
  })
}

test "pieces and receipts outlast a power failure" {
  whole = report("col", "Avalanche")
  with_hut(() => {
    _ = join("peak")
    for (start, end) in [(5, 9), (0, 3), (5, 9), (1, 4)] {
      expect bring("peak", fragment(whole, start, end))
    }

    expect ask("INBOX") == "OK 0"
    cut_power_for(0s)
    _ = join("lake")
    expect bring("lake", fragment(whole, 2, 7))
    expect ask("READ 1").ends_with("\nAvalanche")
    expect ask("DELETE 1") == "OK"

    cut_power_for(0s)
    _ = join("pass")
    expect bring("pass", whole)
    expect ask("INBOX") == "OK 0"
  })
}

test "neighbors that bring the same report at once deliver it once" {
  whole = report("col", "Avalanche")
  pieces = [fragment(whole, 0, 6), fragment(whole, 3, 9), fragment(whole, 0, 9)]
  with_hut(() => {
    for i in 0..3 { _ = join("hut{i}") }
    acks = simulate(only: [], () => tasks.map_index(3, i => bring("hut{i}", pieces[i])))
    expect acks == [true, true, true]
    expect ask("INBOX").starts_with("OK 1\n") and ask("READ 1").ends_with("\nAvalanche")
  })
}

test "a warden who deletes a report as copies of it arrive doesn't see it again" {
  whole = report("col", "Avalanche")
  with_hut(() => {
    for i in 0..2 { _ = join("hut{i}") }
    expect bring("hut0", whole)
    results = simulate(only: [], () => tasks.map_index(3, i => {
      if i == 2 { ask("DELETE 1") == "OK" } else { bring("hut{i}", fragment(whole, i, 9)) }
    }))

    expect results == [true, true, true] and ask("INBOX") == "OK 0"
  })
}

test "a report with the longest name and the largest numbers is kept through a restart" {
  (to, listing) = each(("col", "INBOX"), ("lake", "CARGO"))
  name = "~".repeat(255)
  most = u64.max_value()
  primary = Primary {
    destination: node(to),
    source: node("dtn://{name}/{name}"),
    created: most,
    sequence: most,
    lifetime_ms: most,
  }

  whole = Bundle { primary, age_ms: most - 60_000, payload: copy "Avalanche".bytes }
  with_hut(() => {
    _ = join("peak")
    expect bring("peak", fragment(whole, 4, 9))
    cut_power_for(0s)
    _ = join_with("peak again", init("peak"))
    expect bring("peak again", fragment(whole, 0, 4))
    expect ask(listing).starts_with(if to == "col" { "OK 1\n" } else { "OK 2 " })
    wait(1m + hut_clock.save_interval)  // `CARGO` counts a bundle until it's cleared away.
    expect ask(listing).starts_with("OK 0")
  })
}

test "a transfer that can't be saved is refused" {
  with_hut(() => {
    _ = join("peak")
    set_disk_fault(:full)
    expect tell("peak", [transfer(4, report("col", "x"))]) == [:refuse(:no_resources, 4)]
  })
}

test "a full hut refuses more from wardens and neighbors, and drops nothing to make room" {
  (to, listing) = each(("col", "INBOX"), ("lake", "CARGO"))
  text = "x".repeat(2000)
  with_hut(small, () => {
    size = (1 << 20) - 1000
    expect ask("UPLOAD {to} 1h {size}\n{"x".repeat(size - 1)}") == "OK"
    expect ask("POST {to} 1h {text}") == "ERR no_room"
    _ = join_with("stranger", Init { ..init("peak"), node_id: [] })
    expect tell("stranger", [transfer(4, report(to, text))]) == [:refuse(:no_resources, 4)]
    expect ask(listing).starts_with("OK 1")
    expect bring("stranger", report(to, "Ice", 2))
  })
}

// This runs many times, with a crash, a power loss or a disk fault at each write and sync in turn.
test "whatever fails, an acknowledged report is kept, and sending it again delivers it once" {
  whole = report("col", "Avalanche")
  with_hut(() => {
    _ = join("peak")
    expect bring("peak", fragment(whole, 0, 5))
    was_acknowledged = simulate(() => bring("peak", fragment(whole, 4, 9)))
    cut_power_for(0s)
    if was_acknowledged { expect ask("READ 1").ends_with("\nAvalanche") }

    _ = join("lake")
    expect bring("lake", fragment(whole, 4, 9))
    expect ask("INBOX").starts_with("OK 1\n") and ask("READ 1").ends_with("\nAvalanche")
  })
}

// ## Forwarding

test "a bundle is passed on with the time that it was held added to its age" {
  original = Bundle { ..report("lake", "Rockfall"), age_ms: 100_000 }
  with_hut(() => {
    _ = join("peak")
    expect bring("peak", original)
    wait(1m)
    cut_power_for(2m)
    heard = join("lake")
    passed = offered(heard)
    expect passed.primary == original.primary and passed.payload == "Rockfall"
    expect age_in_seconds(passed) == 280 and passed.previous_node == node("col")
    expect accept("lake", heard) == []
    expect ask("CARGO") == "OK 0 0"
  })
}

test "a bundle is passed on with the time that it took to cross a slow link" {
  bytes = Bundle { ..report("lake", "Rockfall"), age_ms: 100_000 }.encode()
  first = Segment { is_start: true, is_end: false, transfer: 0, bytes: bytes[..30] }
  last = Segment { is_start: false, is_end: true, transfer: 0, bytes: bytes[30..] }
  with_hut(() => {
    _ = join("peak")
    wait(1m)
    wire = Message.segment(first).encode()
    expect write_bytes("peak", wire[..5], 20s).bytes() == []
    expect parse_all(write_bytes("peak", wire[5..], 1s).bytes()) is [:ack(_)]
    wait(10s)
    expect tell("peak", [:segment(last)]) is [:ack(_)]
    expect age_in_seconds(offered(join("lake"))) == 130
  })
}

test "every piece of a report leaves with the age of the oldest, whichever came first" {
  whole = report("glen", "abcd")
  older = aged(fragment(whole, 0, 2), 50m)
  younger = aged(fragment(whole, 2, 4), 0s)
  (pieces, age) = each(([older, younger], u64(3120)), ([younger, older], u64(3060)))
  with_hut(() => {
    _ = join("peak")
    for piece in pieces {
      expect bring("peak", piece)
      wait(1m)
    }

    passed = collect("glen")
    expect passed.size == 2 and passed.all(piece => age_in_seconds(piece) == age)
  })
}

test "a new report goes out at once to the neighbors that are connected" {
  with_hut(() => {
    for name in ["pass", "glen"] { expect join(name) == [] }
    expect ask("POST lake 1h Ice") == "OK"
    for name in ["pass", "glen"] {
      heard = hear(name)
      expect offered(heard).payload == "Ice" and offered(heard).primary.created == 0
      expect accept(name, heard) == []
    }

    cut_power_for(0s)
    expect join_with("pass again", init("pass")) == []
    expect offered(join("lake")).payload == "Ice"
  })
}

test "an expired report isn't offered, though it hasn't been cleared away yet" {
  with_hut(() => {
    expect ask("POST lake 1s Ice") == "OK"
    wait(1s)
    expect join("lake") == []
    expect ask("CARGO").starts_with("OK 1 ")
  })
}

test "a report that expires partway through its transfer isn't finished" {
  with_hut(() => {
    expect ask("POST lake 20s Ice") == "OK"
    expect join_with("lake", init("lake", segment_mru: 4)).size == 8
    wait(20s)
    ack = Ack { is_start: true, is_end: false, transfer: 0, size: 4 }
    expect tell("lake", [:ack(ack)]) == [:term(:unknown, false)]
  })
}

test "a report that an older copy expires partway through its transfer isn't finished" {
  carried = report("lake", "Ice")
  with_hut(() => {
    _ = join("peak")
    expect bring("peak", carried)
    expect join_with("lake", init("lake", segment_mru: 4)).size == 8
    _ = bring("peak", Bundle { ..carried, age_ms: each(u64(86_399_000), 86_400_001) })
    wait(each(2s, 20s))  // After the longer wait, it has been cleared away.
    ack = Ack { is_start: true, is_end: false, transfer: 0, size: 4 }
    expect tell("lake", [:ack(ack)]) == [:term(:unknown, false)]
  })
}

test "fragments fit the neighbor's limit, and go on from where a broken link left off" {
  text = "0123456789".repeat(30)
  with_hut(() => {
    expect ask("POST lake 1h {text}") == "OK"
    heard = join_with("lake", init("lake", transfer_mru: 200))
    first = offered(heard)
    expect first.encode().size <= 200 and first.place().offset == 0
    _ = accept("lake", heard)
    scenarios.close("lake")

    rest = offered(join_with("lake again", init("lake")))
    expect rest.place().offset == first.payload.size and first.payload + rest.payload == text
  })
}

test "a report that comes back in fragments isn't carried a second time" {
  whole = report("lake", "Avalanche")
  with_hut(() => {
    _ = join("peak")
    expect bring("peak", whole)
    load = ask("CARGO")
    for (start, end) in [(0, 5), (5, 9), (0, 4)] {
      expect bring("peak", fragment(whole, start, end))
    }

    expect ask("CARGO") == load
    expect accept("lake", join("lake")) == []
    expect bring("peak", fragment(whole, 4, 9))
    expect ask("CARGO") == "OK 0 0"
  })
}

test "a whole report is accepted around many fragments, and each byte goes on once" {
  whole = report("glen", "abcdefghijkl")
  with_hut(() => {
    _ = join("peak")
    for at in 1..10 by 2 { expect bring("peak", fragment(whole, at, at + 1)) }
    expect bring("peak", whole)
    passed = collect("glen").sorted_by(piece => piece.place().offset)
    expect passed.flat_map(piece => piece.payload) == whole.payload
  })
}

test "copies of the reports that a hut has delivered aren't carried again" {
  reports = [u64(1), 2].map(sequence => report("lake", "Ice", sequence))
  with_hut(() => {
    _ = join("peak")
    for it in reports { expect bring("peak", it) }
    expect collect("lake").size == 2
    for it in reports { expect bring("peak", it) }
    expect ask("CARGO") == "OK 0 0" and join("glen") == []
  })
}

// Lake has taken 100,000 reports, of which the first expires soonest.
fn add_many_deliveries(edit state: State) {
  for number in 1..=100_000 {
    carried = report("lake", "x", u64(number))
    life = Life.on_arrival(carried.primary.lifetime_ms, u64(100_001 - number), 0)
    _ = state.cargo.admit(carried, :nowhere, life, 0, Quota { bytes: 1000 })
    state.cargo.hand_over(number, node("lake"), Span { start: 0, end: 1 })
  }
}

test "a hut remembers 100,000 deliveries, and forgets one only for the next" {
  set_time_limit(300s)
  with_saved_hut(add_many_deliveries, () => {
    _ = join("peak")
    expect bring("peak", report("lake", "x", 100_001))
    expect collect("glen").size == 1 and join_with("glen again", init("glen")) == []
    expect bring("peak", report("lake", "x", 1)) and hear("glen") == []

    expect collect("lake").size == 1
    for sequence in [u64(2), 100_001] { expect bring("peak", report("lake", "x", sequence)) }
    expect ask("CARGO") == "OK 0 0"
    expect bring("peak", report("lake", "x", 1))
    expect offered(hear("glen")).primary.sequence == 1
  })
}

test "a refused bundle doesn't hold up the next, and is tried again if there was no room" {
  with_hut(() => {
    for text in ["a", "b", "c"] { expect ask("POST lake 1h {text}") == "OK" }
    expect offered(join("lake")).payload == "a"
    expect offered(tell("lake", [:refuse(:not_acceptable, 0)])).payload == "b"
    expect offered(tell("lake", [:refuse(:no_resources, 1)])).payload == "c"
    expect tell("lake", [:refuse(:completed, 2)]) == []
    wait(5m)
    heard = hear("lake")
    expect offered(heard).payload == "b" and accept("lake", heard) == []
    expect ask("CARGO").starts_with("OK 1 ")
  })
}

test "a hut that couldn't save its time forwards nothing, and tries again later" {
  to = each("lake", "all")
  with_hut(() => {
    expect ask("POST {to} 1h Ice") == "OK"
    set_disk_fault(:full)
    wait(11s)
    expect join("lake") == []
    set_disk_fault(:ok)
    wait(5m)
    expect offered(hear("lake")).payload == "Ice"
  })
}

test "a bundle whose acknowledgment can't be saved is kept, and sent again" {
  with_hut(() => {
    expect ask("POST lake 1h Ice") == "OK"
    heard = join("lake")
    set_disk_fault(:full)
    expect accept("lake", heard) == []
    set_disk_fault(:ok)
    expect ask("CARGO").starts_with("OK 1 ")
    wait(5m)
    expect accept("lake", hear("lake")) == []
    expect ask("CARGO") == "OK 0 0"
  })
}

test "a copy isn't acknowledged while the first is still on its way to the disk" {
  carried = report(each("col", "lake"), "Ice")
  with_hut(() => {
    for name in ["peak", "pass"] { _ = join(name) }
    set_disk_fault(:slow(4s))
    expect not bring("peak", carried) and not bring("pass", carried)
  })
}

test "whatever fails, an acknowledged bundle is passed on, and is no younger" {
  original = Bundle { ..report("lake", "Rockfall"), age_ms: 100_000 }
  with_hut(() => {
    _ = join("peak")
    was_acknowledged = simulate(() => bring("peak", original))
    wait(4s)
    cut_power_for(0s)
    heard = join("lake")
    if was_acknowledged {
      expect offered(heard).payload == "Rockfall"
      expect offered(heard).age_ms is some(age) and age >= 104_000
    }
  })
}

// ## Expired reports

test "a report that has expired in the cargo doesn't come back, even after a restart" {
  brief = aged(report("glen", "Ice"), 0s, 2s)
  with_hut(() => {
    _ = join("peak")
    expect bring("peak", brief)
    wait(12s)
    if each(false, true) { restart() }

    _ = join_with("peak again", init("peak"))
    expect is_unacceptable("peak again", brief)
    expect ask("CARGO") == "OK 0 0" and join("glen") == []
  })
}

test "a report that came expired is refused when a younger copy follows" {
  fresh = aged(report(each("col", "glen"), "Ice"), 0s)
  with_hut(() => {
    _ = join("peak")
    expect is_unacceptable("peak", aged(fresh, 2h))
    if each(false, true) { cut_power_for(0s) }
    _ = join_with("peak again", init("peak"))
    expect is_unacceptable("peak again", fresh)
    expect ask("INBOX\nCARGO") == "OK 0\nOK 0 0" and join("glen") == []
  })
}

test "once a piece has expired, the rest of its report is refused" {
  whole = report(each("col", "glen"), "abcd")
  with_hut(() => {
    _ = join("peak")
    expect bring("peak", aged(fragment(whole, 0, 2), 1h - 2s))
    wait(each(3s, 12s))  // After the longer wait, it has been cleared away.
    expect is_unacceptable("peak", aged(fragment(whole, 2, 4), 0s))
    expect ask("INBOX") == "OK 0" and join("glen") == []
  })
}

test "an expired report doesn't come back under another destination" {
  (first, second) = each(("col", "glen"), ("glen", "col"), ("glen", "lake"))
  with_hut(() => {
    _ = join("peak")
    expect is_unacceptable("peak", aged(report(first, "Ice"), 2h))
    expect is_unacceptable("peak", aged(report(second, "Ice"), 0s))
  })
}

test "when an expired copy and a younger one come at once, the report ends up expired" {
  fresh = aged(report(each("col", "glen"), "Ice"), 0s)
  copies = [fresh, aged(fresh, 2h)]
  with_hut(() => {
    for i in 0..2 {
      _ = join_with("hut{i}", Init { ..init("peak"), node_id: [] })
    }

    acks = simulate(only: [], () => tasks.map_index(2, i => bring("hut{i}", copies[i])))
    expect not acks[1] and is_unacceptable("hut0", fresh)
    expect ask("INBOX") == "OK 0" and join("glen") == []
  })
}

table Litter | to: Str {
  held       | "glen"
  delivered  | "lake"
  listed     | "col"
  notices    | "dtn://all/~huts"
  held_parts | "glen"
  gathering  | "col"
}

// There's more of each kind than three changes can clear away.
const litter_count = 3200

fn Litter.piece(self, number: Size) -> Bundle {
  whole = match self {
    :held_parts => fragment(report(@to, "x".repeat(litter_count + 1)), number, number + 1)
    :gathering => fragment(report(@to, "xy", u64(number)), 0, 1)
    :held | :delivered | :listed | :notices => report(@to, "x", u64(number))
  }

  aged(whole, 0s, 1m)
}

// It lives for a minute.
fn add_litter(edit state: State, litter: Litter) {
  quota = Quota { bytes: 1 << 20 }
  life = Life.on_arrival(60_000, 0, 0)
  for number in 1..=litter_count {
    piece = litter.piece(number)
    expect :kept == match litter {
      :notices => notices.admit(edit state, piece, :nowhere, life, 0, quota)
      :listed | :gathering => state.inbox.admit(piece, life, 0, quota)
      :held | :delivered | :held_parts => state.cargo.admit(piece, :nowhere, life, 0, quota)
    }

    if litter is :delivered {
      state.cargo.hand_over(number, node("lake"), Span { start: 0, end: 1 })
    }
  }
}

test "whatever has expired, all its room is free in ten seconds, and just what's alive is left" {
  set_time_limit(120s)
  litter = each(Litter.all)
  with_saved_hut((edit state) => add_litter(edit state, litter), small, () => {
    expect ask("POST all 1h Ice") == "OK" and upload("all", "Soup", lifetime: "1m") == "OK"
    wait(70s)
    expect ask("CARGO").starts_with("OK 1 ") and texts(collect("moor")) == ["Ice"]
    for number in [1, litter_count] { expect is_unacceptable("moor", litter.piece(number)) }
    expect upload("col", "Wind", (1 << 20) - 3) == "OK" and ask("INBOX").starts_with("OK 2\n")
  })
}

// ## Notices

test "a notice's pieces go on as they come, and it's listed once it's whole" {
  whole = notice("abcdef")
  with_hut(() => {
    _ = join("peak")
    for start in [0, 4] { expect bring("peak", fragment(whole, start, start + 2)) }
    expect ask("INBOX") == "OK 0" and texts(collect("glen")) == ["ab", "ef"]
    expect tell("peak", [transfer(0, fragment(whole, 1, 5))]) is [:ack(_)]
    expect ask("READ 1").ends_with("\nabcdef")
    heard = hear("glen")
    expect offered(heard).payload == "cd" and accept("glen", heard) == [] and hear("peak") == []
    expect is_unacceptable("peak", aged(report("col", "abcdef"), 2h))
    expect ask("READ 1").ends_with("\nabcdef")
  })
}

test "a hut named all carries notices like any other" {
  with_hut(name: "all", () => {
    expect ask("POST all 1h Ice\nPOST dtn://all/ 1h Soup") == "OK\nOK"
    expect ask("INBOX").starts_with("OK 2\n") and texts(collect("glen")) == ["Ice"]
  })
}

test "an older copy ages a notice in the inbox and the cargo, and expires it from both" {
  fresh = notice("Ice")
  with_hut(() => {
    _ = join("peak")
    expect bring("peak", fresh) and bring("peak", aged(fresh, 50m))
    expect ask("INBOX") == "OK 1\n1 dtn://peak/ 3000s 3 Ice"
    expect collect("glen").map(age_in_seconds) == [3000]
    expect is_unacceptable("peak", each(aged(fresh, 2h), with_hops(aged(fresh, 2h), 3)))
    expect ask("INBOX") == "OK 0" and join("moor") == []
    cut_power_for(0s)
    _ = join_with("peak again", init("peak"))
    expect is_unacceptable("peak again", fresh)
  })
}

test "a notice with no hops left is only listed, until a copy comes that can go on" {
  (first, second, age) = each((0s, 0s, u64(1)), (50m, 0s, u64(3001)), (0s, 50m, u64(3000)))
  with_hut(() => {
    _ = join("peak")
    expect bring("peak", with_hops(aged(notice("Ice"), first), 3))
    expect ask("INBOX").starts_with("OK 1\n") and join("glen") == [] and hear("glen") == []
    expect bring("peak", with_hops(aged(notice("Ice"), second), 1))
    passed = offered(hear("glen"))
    expect passed.hops?.count == 2 and age_in_seconds(passed) == age
    expect ask("INBOX") == "OK 1\n1 dtn://peak/ {age}s 3 Ice"
  })
}

test "a notice that's too large for the inbox, or is a status report, isn't carried" {
  fine = notice("ab")
  primary = each(
    Primary { ..fine.primary, fragment: Fragment { offset: 0, total: 4_194_305 } },
    Primary { ..fine.primary, flags: 2 },
  )
  with_hut(() => {
    _ = join("peak")
    expect is_unacceptable("peak", Bundle { ..fine, primary })
    expect ask("INBOX\nCARGO") == "OK 0\nOK 0 0" and join("glen") == []
  })
}

test "a bundle that contradicts a notice is refused, and neither ages nor finishes it" {
  older = aged(notice("abcd"), 50m)
  bad = each(aged(older, 50m, 2h), aged(notice("abcde"), 50m), Bundle {
    ..older,
    primary: Primary { ..older.primary, flags: 4 },
  })

  with_hut(() => {
    _ = join("peak")
    expect bring("peak", fragment(notice("abcd"), 0, 2)) and is_unacceptable("peak", bad)
    expect ask("INBOX") == "OK 0" and bring("peak", notice("abcd"))
    expect age_of_first_report() == "0s" and collect("glen").map(age_in_seconds) == [0, 0]
  })
}

test "a notice and an ordinary report can't share an ID, and the second changes nothing" {
  ordinary = aged(report(each("col", "glen", "dtn://all/"), "abcd"), 0s)
  for_all = with_hops(notice("abcd"), each(u64(0), 3))
  (first, second) = if each(false, true) { (ordinary, for_all) } else { (for_all, ordinary) }
  with_hut(() => {
    _ = join("peak")
    expect bring("peak", fragment(first, 0, 2))
    before = ask("INBOX\nCARGO")
    for age in [0s, 2h] {
      expect is_unacceptable("peak", aged(fragment(second, 2, 4), age))
    }

    expect ask("INBOX\nCARGO") == before and bring("peak", fragment(first, 2, 4))
  })
}

test "notices are listed by their inbox numbers, and one that's deleted is still carried" {
  with_hut(() => {
    expect ask("POST col 1h Soup\nPOST all 1h Ice\nPOST all 1h Wind") == "OK\nOK\nOK"
    expect ask("NOTICES") == "OK 2\n2 dtn://col/ 0s 3 Ice\n3 dtn://col/ 0s 4 Wind"
    expect ask("NOTICES 2") == "OK 1\n3 dtn://col/ 0s 4 Wind"
    expect ask("NOTICES x") == "ERR number" and ask("DELETE 2") == "OK"
    expect texts(collect("all")) == ["Ice", "Wind"]
    taken = collect("glen")
    expect texts(taken) == ["Ice", "Wind"] and bring("glen", taken[0])
    for _ in 0..2 {
      expect listed("INBOX") == ["1 Soup", "3 Wind"] and ask("CARGO").starts_with("OK 2 ")
      wait(15s)
    }
  })
}

// ## Room for notices

fn large_notice(word: Str, sequence: u64 = 1) -> Bundle { notice(word.pad_end(600_000), sequence) }

fn fill_inbox(lifetime: Str = "1h") { expect upload("col", "Soup", 1 << 20, lifetime) == "OK" }

test "if the cargo has no room, a post leaves nothing, and a neighbor's notice is only listed" {
  photo = large_notice("Ice")
  with_hut(small, () => {
    expect upload("glen", "Soup") == "OK"
    expect upload("all", "Wind") == "ERR no_room" and ask("INBOX") == "OK 0"
    _ = join_with("peak", each(init("peak", transfer_mru: 1), Init { ..init("peak"), node_id: [] }))
    expect send_large("peak", photo) == :refuse(:no_resources, 0)
    expect ask("READ 1").ends_with(" 600000\nIce")
    expect receive_large("glen", join("glen")).payload.starts_with("Soup")
    expect send_large("peak", photo) is :ack(_)
    expect receive_large("glen", hear("glen")).payload == photo.payload
    expect listed("INBOX") == ["1 Ice"]
  })
}

test "a notice that only the inbox has no room for is carried, and enters once there's room" {
  photo = large_notice("Ice")
  with_hut(small, () => {
    expect upload("col", "Soup") == "OK"
    _ = join("peak")
    expect if each(false, true) {
      upload("all", "Ice") == "OK"
    } else {
      send_large("peak", photo) is :ack(_)
    }

    expect receive_large("glen", join("glen")).payload.size == 600_000 and ask("NOTICES") == "OK 0"
    restart()
    expect ask("DELETE 1") == "OK"
    wait(10s)
    expect listed("NOTICES") == ["2 Ice"] and ask("DELETE 2") == "OK"
    cut_power_for(0s)
    wait(10s)
    expect ask("INBOX") == "OK 0" and ask("CARGO").starts_with("OK 1 ")
  })
}

test "a waiting notice is aged or expired by a copy, but not by one of another size" {
  (age, listing) = each((50m, "OK 1\n2 dtn://peak/ 3010s 3 Ice"), (2h, "OK 0"))
  with_hut(small, () => {
    fill_inbox()
    _ = join("peak")
    expect bring("peak", notice("Ice")) and is_unacceptable("peak", aged(notice("Iced"), 2h))
    _ = bring("peak", with_hops(aged(notice("Ice"), age), each(u64(0), 3)))
    expect ask("DELETE 1") == "OK"
    wait(10s)
    expect ask("INBOX") == listing
  })
}

test "a notice with no hops left is refused if the inbox has no room" {
  with_hut(small, () => {
    fill_inbox()
    _ = join("peak")
    expect tell("peak", [transfer(0, with_hops(notice("Ice"), 3))]) == [:refuse(:no_resources, 0)]
  })
}

test "a notice's last piece brings in those that were waiting, and their bytes win" {
  with_hut(small, () => {
    fill_inbox()
    _ = join("peak")
    expect bring("peak", fragment(notice("abcd"), 0, 2)) and ask("DELETE 1") == "OK"
    expect bring("peak", with_hops(fragment(notice("aXcd"), 1, 4), each(u64(0), 3)))
    expect listed("NOTICES") == ["2 abcd"]
  })
}

test "whole notices get the room first, in order, and one that doesn't fit holds up no other" {
  with_hut(small, () => {
    fill_inbox("1m")
    _ = join("peak")
    expect bring("peak", fragment(large_notice("Half", 9), 0, 4))
    expect send_large("peak", large_notice("Ice", 8)) is :ack(_)
    expect bring("peak", notice("Wind", 7))
    wait(70s)
    expect listed("INBOX") == ["2 Ice", "3 Wind"]

    expect upload("col", "Soup", (1 << 20) - 600_004) == "OK"
    expect ask("POST all 1h Rockfall\nPOST all 1h Snow\nDELETE 3") == "OK\nOK\nOK"
    wait(10s)
    expect listed("NOTICES") == ["2 Ice", "5 Snow"]
  })
}

test "a notice enters once when its copies arrive as the warden makes room" {
  whole = notice("Snow")
  with_hut(small, () => {
    fill_inbox()
    for i in 0..2 {
      _ = join_with("hut{i}", Init { ..init("peak"), node_id: [] })
    }

    results = simulate(only: [], () => tasks.map_index(3, i => {
      if i == 2 { ask("DELETE 1") == "OK" } else { bring("hut{i}", fragment(whole, i, 3 + i)) }
    }))

    wait(10s)
    expect results == [true, true, true] and listed("INBOX") == ["2 Snow"]
  })
}

test "whatever fails, an acknowledged notice that had to wait is listed once, and is carried" {
  set_time_limit(120s)
  with_hut(small, () => {
    fill_inbox("3s")
    _ = join("peak")
    was_acknowledged = simulate(() => {
      answer = bring("peak", notice("Ice"))
      wait(6s)
      answer
    })

    cut_power_for(0s)
    if not was_acknowledged {
      _ = join_with("peak again", init("peak"))
      expect bring("peak again", notice("Ice"))
    }

    wait(10s)
    expect listed("INBOX") == ["2 Ice"] and texts(collect("glen")) == ["Ice"]
  })
}

// ## Notices go first

test "notices go before a report and between its fragments, and a refused one holds nothing up" {
  text = "0123456789".repeat(1000)
  refuses_first = each(false, true)
  with_hut(() => {
    expect ask("UPLOAD glen 1h 10000\n{text}POST all 1h A\nPOST all 1h B") == "OK\nOK\nOK"
    var heard = join_with("lake", init("lake", transfer_mru: 1024))
    expect offered(heard).payload == "A"
    heard = if refuses_first {
      tell("lake", [:refuse(:no_resources, 0)])
    } else {
      accept("lake", heard)
    }

    expect offered(heard).payload == "B"
    heard = accept("lake", heard)
    var passed = offered(heard).payload
    expect ask("POST all 1h C") == "OK" and hear("lake") == []
    heard = accept("lake", heard)
    expect offered(heard).payload == "C"
    heard = accept("lake", heard)
    while not heard.is_empty() {
      expect offered(heard).place().offset == passed.size
      passed.extend(offered(heard).payload)
      heard = accept("lake", heard)
    }

    expect passed == text
    wait(5m)
    expect if refuses_first { offered(hear("lake")).payload == "A" } else { hear("lake") == [] }
  })
}

test "a notice that's declined, or can't be made to fit, holds nothing up" {
  var rigid = notice("x".repeat(2000))
  rigid.primary.flags = 4
  with_hut(() => {
    _ = join("peak")
    expect bring("peak", rigid) and ask("POST glen 1h Soup\nPOST all 1h Ice") == "OK\nOK"
    expect offered(join_with("lake", init("lake", transfer_mru: 1024))).payload == "Ice"
    heard = tell("lake", [:refuse(:not_acceptable, 0)])
    expect offered(heard).payload == "Soup" and accept("lake", heard) == []
    wait(5m)
    expect hear("lake") == []
  })
}

test "on a slow link, refused notices go first again once reports have had five minutes" {
  with_hut(() => {
    for post in ["glen 1h a", "glen 1h b", "glen 1h c", "all 1h A", "all 1h B", "all 1h C"] {
      expect ask("POST {post}") == "OK"
    }

    var heard = join("lake")
    for id, text in ["A", "B", "C", "a", "b", "A", "B", "C", "c"] {
      expect offered(heard).payload == text
      wait(3m)
      heard = if text == text.upper_ascii() {
        tell("lake", [:refuse(:no_resources, u64(id))])
      } else {
        accept("lake", heard)
      }
    }
  })
}

test "on an idle link, a refused notice comes again in five minutes, whatever is refused since" {
  with_hut(() => {
    expect ask("POST all 1h A") == "OK" and offered(join("lake")).payload == "A"
    expect tell("lake", [:refuse(:no_resources, 0)]) == []
    wait(4m)
    expect ask("POST all 1h B") == "OK" and offered(hear("lake")).payload == "B"
    expect tell("lake", [:refuse(:no_resources, 1)]) == []
    wait(1m)
    expect offered(hear("lake")).payload == "A"
  })
}

// ## Brief links

test "a report that's too large for a contact goes behind the others after two" {
  to = each("lake", "all")
  with_hut(() => {
    expect upload(to, "Photo", 100_000) == "OK" and ask("POST lake 2d Send the doctor") == "OK"
    for _ in 0..2 {
      expect join("lake").first() is some(:segment(first)) and first.bytes.contains("Photo")
      hang_up("lake")
    }

    heard = join("lake")
    expect offered(heard).payload == "Send the doctor"
    expect receive_large("lake", accept("lake", heard)).payload.size == 100_000
  })
}

test "a notice that gets a fragment through at each contact stays ahead" {
  with_hut(() => {
    expect ask("POST lake 2d Rope") == "OK" and upload("all", "Photo", 20_000) == "OK"
    var taken = 0
    while taken < 20_000 {
      heard = join_with("lake", init("lake", transfer_mru: 4000))
      expect offered(heard).place() == Fragment { offset: taken, total: 20_000 }
      taken += offered(heard).payload.size
      expect (offered(accept("lake", heard)).payload == "Rope") == (taken == 20_000)
      hang_up("lake")
    }

    expect texts(collect("lake")) == ["Rope"]
  })
}

// Lake answers two transfers and hangs up. It takes only D. Returns what it answered.
fn answer_two(reason: RefuseReason) -> List<Text> {
  var heard = join("lake"), answered = List<Bundle>()
  for id in 0..2 {
    answered.push(offered(heard))
    is_wanted = offered(heard).payload == "D"
    heard = if is_wanted { accept("lake", heard) } else { tell("lake", [:refuse(reason, u64(id))]) }
  }

  hang_up("lake")
  texts(answered)
}

test "what a neighbor has refused goes last at later contacts, however late, and takes turns" {
  to = each("all", "tarn")
  (reason, gap) = each((RefuseReason.no_resources, 0s), (RefuseReason.not_acceptable, 6m))
  with_hut(() => {
    for post in ["{to} 2d A", "{to} 2d B", "{to} 2d C", "lake 2d D"] {
      expect ask("POST {post}") == "OK"
    }

    expect answer_two(reason) == ["A", "B"]
    wait(gap)
    expect answer_two(reason) == ["C", "D"]
    expect Set.of(answer_two(reason) + answer_two(reason)) == Set.of(["A", "B", "C"])
    expect texts(collect("glen")) == ["A", "B", "C"]
  })
}

test "reports that are too large take turns, even if the hut hasn't seen the link drop" {
  with_hut(() => {
    for word in ["Ice", "Fog"] { expect upload("lake", word, 20_000) == "OK" }
    for i, word in ["Ice", "Ice", "Fog", "Fog", "Ice", "Fog", "Ice"] {
      expect join_with("lake {i}", init("lake")).first() is some(:segment(first))
        and first.bytes.contains(word)
    }
  })
}

test "a failed bundle goes as any other once a fragment of it has got through" {
  (to, next) = each(("all", "all"), ("all", "lake"), ("lake", "lake"))
  with_hut(() => {
    expect upload(to, "Photo", 150) == "OK"
    _ = join("lake")
    expect tell("lake", [:refuse(:no_resources, 0)]) == []
    hang_up("lake")
    heard = join_with("lake", init("lake", transfer_mru: 200))
    expect ask("POST {next} 1h Rope") == "OK"
    rest = accept("lake", heard)
    expect offered(rest).place().offset > 0 and offered(accept("lake", rest)).payload == "Rope"
  })
}

test "a failed notice that's refused again waits five minutes, and still follows the reports" {
  with_hut(() => {
    expect ask("POST all 1h A") == "OK"
    for is_last in [false, true] {
      expect offered(join("lake")).payload == "A"
        and tell("lake", [:refuse(:no_resources, 0)]) == []
      if not is_last { hang_up("lake") }
    }

    wait(290s)
    expect hear("lake") == [] and ask("POST lake 1h a\nPOST lake 1h b") == "OK\nOK"
    var heard = hear("lake")
    wait(10s)
    for text in ["a", "b", "A"] {
      expect offered(heard).payload == text
      heard = accept("lake", heard)
    }
  })
}

test "neighbors that refuse at once each have their own failures" {
  with_hut(() => {
    expect ask("POST all 1h A\nPOST all 1h B") == "OK\nOK"
    first_offers = ["lake", "glen", "moor"].map(name => (name, join(name)))
    _ = simulate(only: [], () => tasks.map(first_offers, ((name, heard)) => {
      if name == "glen" { accept(name, heard) } else { tell(name, [:refuse(:no_resources, 0)]) }
    }))

    for name in ["lake", "glen", "moor"] { hang_up(name) }
    expect ["lake", "glen", "moor", "tarn"].map(name => texts(collect(name)).join(""))
      == ["BA", "B", "BA", "AB"]
  })
}

// What lake does when it's offered a bundle. It hangs up during one that's too large.
type Fate = taken | taken_in_halves | refused_once | refused | declined | too_large

// A bundle, and its standing with lake as README.md words the rule.
data Tracked {
  is_notice: Bool,
  fate: Fate,
  transfers_left: Int,
  breaks: Int = 0,
  has_failed: Bool = false,
}

type Posts = List<(Bool, Fate)> where it.size <= 5
type Patience = Int where 1 <= it <= 3

// Lake answers this many transfers, and checks that each is the right one to come next.
fn have_contact(edit bundles: [Tracked], patience: Patience) {
  var heard = join_with("lake", init("lake", transfer_mru: 200)), refused = Set<Int>()
  for id in 0..=patience {
    left = List
      .filled_by(bundles.size, i => i)
      .filter(i => bundles[i].transfers_left > 0 and not refused.has(i))
    expect heard.is_empty() == left.is_empty()
    if heard.is_empty() { break }
    number = Int(offered(heard).payload[0] - '0')
    sound = left.filter(i => not bundles[i].has_failed)
    expect number == (sound.first_where(i => bundles[i].is_notice) else sound.first() else number)
    expect left.has(number)

    edit it = bundles[number]
    if id == patience or it.fate is :too_large {
      it.breaks += 1
      if it.breaks >= 2 { it.has_failed = true }
      break
    }

    if it.fate is :taken | :taken_in_halves {
      it = Tracked { ..it, transfers_left: it.transfers_left - 1, breaks: 0, has_failed: false }
      heard = accept("lake", heard)
    } else {
      reason: RefuseReason = if it.fate is :declined { :not_acceptable } else { :no_resources }
      if it.fate is :refused_once { it.fate = :taken_in_halves }
      it.has_failed = true
      refused.add(number)
      heard = tell("lake", [:refuse(reason, u64(id))])
    }
  }

  hang_up("lake")
}

test "whatever a neighbor can't or won't take goes last, and it gets all the rest" (
  posts: Posts,
  patience: Patience,
) {
  set_time_limit(300s)
  with_hut(() => {
    var bundles = List<Tracked>()
    for number, (is_notice, fate) in posts {
      transfers_left = if fate is :taken_in_halves | :refused_once { 2 } else { 1 }
      text = "{number}".repeat(if transfers_left == 2 { 150 } else { 1 })
      expect ask("POST {if is_notice { "all" } else { "lake" }} 2d {text}") == "OK"
      bundles.push(Tracked { is_notice, fate, transfers_left })
    }

    for _ in 0..4 * posts.size { have_contact(edit bundles, patience) }
    for it in bundles {
      expect (it.transfers_left == 0) == (it.fate is :taken | :taken_in_halves)
    }
  })
}

// ## Crowds

// Lake's side of a session in which it has been offered at most one transfer of one segment.
data Contact { heard: List<Message>, taken: List<Bundle> = [] }

// Returns false if there's nothing to answer.
fn Contact.answer(edit self, refuses: Bool = false) -> Bool {
  [:segment(segment)] = @heard else return false
  piece = offered(@heard)
  expect not @taken.any(it => it.primary == piece.primary)
  if refuses {
    @heard = tell("lake", [:refuse(:no_resources, segment.transfer)])
  } else {
    @taken.push(piece)
    @heard = accept("lake", @heard)
  }

  true
}

fn Contact.wait_for_retry(edit self) {
  wait(5m)
  @heard.append(tell("lake", [:keepalive]))
}

type CrowdStep = lake_takes | lake_refuses | lake_waits | crowd_takes_all
type CrowdSteps = List<CrowdStep> where it.size <= 6

// A crowd is enough to push lake out of the saved record of who has what.
test "whatever crowds come, a connected neighbor is sent each byte once" (steps: CrowdSteps) {
  set_time_limit(300s)
  text = "0123456789".repeat(15)
  with_hut(() => {
    expect ask("UPLOAD all 1d 0\nPOST all 1d {text}\nPOST lake 1d {text}") == "OK\nOK\nOK"
    var lake = Contact { heard: join_with("lake", init("lake", transfer_mru: 200)) }
    for i, step in steps {
      match step {
        :lake_takes | :lake_refuses => _ = lake.answer(step is :lake_refuses)
        :lake_waits => lake.wait_for_retry()
        :crowd_takes_all => for name in List.filled_by(64, n => "hut{i}-{n}") {
          expect collect(name).size >= 2
          scenarios.close(name)
        }
      }
    }

    for _ in 0..2 {
      while lake.answer() {}
      lake.wait_for_retry()
    }

    pieces = lake.taken.sorted_by(it => it.primary.sequence)
    expect pieces[0].payload.is_empty() and pieces.flat_map(it => it.payload) == text + text
    expect lake.heard == [] and ask("CARGO").starts_with("OK 2 ")
  })
}

// ## Downtime

test "a corrected downtime counts for wardens and neighbors" {
  with_hut(dateless, () => {
    expect ask("POST col 2d Soup\nPOST lake 2d Rope") == "OK\nOK"
    restart()
    expect are_about(listed_ages(), [3600]) and ask("DOWNTIME 5h") == "OK"
    ages = listed_ages() + [seconds(age_of_first_report())] + passed_ages("lake")
    expect are_about(ages, [18_000; 3])
  })
}

test "a downtime replaces the last figure, and leaves earlier times off as they were counted" {
  with_hut(dateless, () => {
    expect ask("POST col 2d Soup") == "OK"
    restart()
    for (time, age) in [("5h", 18_000), ("300m", 18_000), ("6h", 21_600)] {
      expect ask("DOWNTIME {time}") == "OK" and are_about(listed_ages(), [age])
    }

    restart()
    expect are_about(listed_ages(), [25_200], restarts: 2)
    for (time, age) in [("2h", 28_800), ("1s", 21_601)] {
      expect ask("DOWNTIME {time}") == "OK" and are_about(listed_ages(), [age], restarts: 2)
    }
  })
}

test "a notice that a correction expires is neither listed nor passed on" {
  with_hut(dateless, () => {
    expect ask("POST all 12h The pass is safe today\nPOST all 7d The bridge is out") == "OK\nOK"
    restart()
    expect ask("DOWNTIME 3d\nREAD 1") == "OK\nERR missing" and listed("NOTICES") == ["2 The"]
    expect are_about(listed_ages() + passed_ages("glen"), [259_200; 2])
    expect texts(collect("moor")) == ["The bridge is out"]
  })
}

test "a correction ages a report's pieces" {
  whole = aged(report("col", "abcd"), 0s, 12h)
  with_hut(dateless, () => {
    _ = join("peak")
    expect bring("peak", aged(fragment(whole, 0, 2), 2h, 12h))
    restart()
    _ = join_with("peak again", init("peak"))
    if each(false, true) {
      expect ask("DOWNTIME 9h") == "OK" and bring("peak again", fragment(whole, 2, 4))
      expect are_about(listed_ages(), [39_600])
    } else {
      expect ask("DOWNTIME 11h") == "OK" and is_unacceptable("peak again", fragment(whole, 2, 4))
      expect ask("INBOX") == "OK 0"
    }
  })
}

test "a correction replaces the calendar's figure" {
  off = each(0s, 2h, 24h)
  with_hut(() => {
    expect ask("POST col 2d Soup") == "OK"
    cut_power_for(off)
    expect are_about(listed_ages(), [off.seconds()])
    expect ask("DOWNTIME 5h") == "OK" and are_about(listed_ages(), [18_000])
    cut_power_for(1m)
    expect are_about(listed_ages(), [18_060])
  })
}

test "a new hut has no downtime to correct, and a bad time closes the connection" {
  with_hut(dateless, () => {
    expect ask("DOWNTIME 5h\nINBOX") == "ERR downtime\nOK 0"
    restart()
    for line in ["DOWNTIME", "DOWNTIME 5", "DOWNTIME 3654d"] {
      reply = write_bytes(line, "{line}\nINBOX\n", 10s)
      expect reply.bytes() == "ERR time\n" and reply.is_closed()
    }

    expect ask("DOWNTIME 3653d") == "OK"
  })
}

test "a correction doesn't age what has come since the start, or is still coming" {
  wire = transfer(0, report("col", "Wind", 2)).encode()
  with_hut(dateless, () => {
    expect ask("POST col 2d Soup") == "OK"
    restart()
    _ = join("peak")
    expect write_bytes("peak", wire[..5], 20s).bytes() == []
    expect ask("POST col 1h Tea\nPOST lake 1h Rope\nDOWNTIME {each("1s", "1d")}") == "OK\nOK\nOK"
    _ = write_bytes("peak", wire[5..], 1s)
    expect are_about(listed_ages()[1..] + passed_ages("lake"), [0, 20, 0], restarts: 0)
  })
}

test "a copy that has come since the start counts only while it's the oldest" {
  fresh = aged(notice("Ice"), 0s, 48h)
  with_hut(dateless, () => {
    _ = join("peak")
    expect bring("peak", with_hops(fresh, each(u64(0), 3)))
    restart()
    _ = join_with("peak again", init("peak"))
    expect bring("peak again", aged(fresh, 4h, 48h))
    for (time, age) in [("3h", 14_400), ("5h", 18_000), ("1m", 14_400)] {
      expect ask("DOWNTIME {time}") == "OK"
      expect are_about(listed_ages() + passed_ages("hut{time}"), [age; 2])
    }
  })
}

test "a lower figure makes live reports younger, and brings back none that has expired" {
  brief = aged(report(each("col", "glen", "dtn://all/~huts"), "Ice"), 0s, each(30m, 12h))
  with_hut(dateless, () => {
    _ = join("peak")
    expect bring("peak", brief) and ask("POST col 7d Soup") == "OK"
    restart()
    expect ask("DOWNTIME 3d\nDOWNTIME 10m") == "OK\nOK"
    expect are_about(listed_ages(), [600]) and join("glen") == []
    _ = join_with("peak again", init("peak"))
    expect is_unacceptable("peak again", brief)
  })
}

test "a report that expires while a lower figure is on its way to the disk doesn't come back" {
  with_hut(dateless, () => {
    expect ask("POST col 3612s Soup") == "OK"
    restart()
    expect listed("INBOX") == ["1 Soup"]
    set_disk_fault(:slow(4s))
    expect write_bytes("slow", "DOWNTIME 10m\n", 3s).bytes() == [] and ask("INBOX") == "OK 0"
    set_disk_fault(:ok)
    expect write_bytes("slow", [], 10s).bytes() == "OK\n" and ask("INBOX") == "OK 0"
  })
}

const first_ack = Ack { is_start: true, is_end: false, transfer: 0, size: 4 }

test "a transfer whose age is corrected isn't finished, and goes again unless it has expired" {
  (time, ages): (Str, List<Int>) = each(("10m", [600]), ("5h", [18_000]), ("3d", []))
  with_hut(dateless, () => {
    expect ask("POST lake 2d Rope") == "OK"
    restart()
    expect join_with("slow", init("lake", segment_mru: 4)).size == 8
    expect ask("DOWNTIME {time}") == "OK"
    expect tell("slow", [:ack(first_ack)]) == [:term(:unknown, false)]
    expect are_about(passed_ages("lake"), ages)
  })
}

test "a transfer goes on if a correction leaves its age alone, or only a copy changes it" {
  carried = report("lake", "Rope")
  with_hut(dateless, () => {
    _ = join("peak")
    if each(false, true) { expect bring("peak", carried) }
    restart()
    _ = join_with("peak again", init("peak"))
    expect bring("peak again", aged(carried, 6h, 24h))
    expect join_with("slow", init("lake", segment_mru: 4)).size == 8
    expect if each(false, true) {
      ask("DOWNTIME 5h") == "OK"
    } else {
      bring("peak again", aged(carried, 7h, 24h))
    }

    expect tell("slow", [:ack(first_ack)]) is [:segment(_)]
  })
}

test "a correction that can't be saved isn't confirmed, and can be given again" {
  with_hut(dateless, () => {
    expect ask("POST col 2d Soup") == "OK"
    restart()
    expect are_about(listed_ages(), [3600])
    set_disk_fault(:full)
    expect ask("DOWNTIME 5h") == "ERR disk" and are_about(listed_ages(), [3600])
    set_disk_fault(:ok)
    expect ask("DOWNTIME 5h") == "OK" and are_about(listed_ages(), [18_000])
  })
}

test "wardens who give figures as a copy and a new report arrive leave one of the figures" {
  set_time_limit(120s)
  arrivals = [aged(notice("Ice"), 4h, 48h), report("col", "Wind", 2)]
  with_hut(dateless, () => {
    _ = join("peak")
    expect bring("peak", aged(notice("Ice"), 0s, 48h))
    restart()
    for i in 0..2 {
      _ = join_with("hut{i}", Init { ..init("peak"), node_id: [] })
    }

    results = simulate(only: [], () => tasks.map_index(4, i => {
      if i < 2 { return bring("hut{i}", arrivals[i]) }
      ask("DOWNTIME {i * 3}h", "warden {i}") == "OK"
    }))

    minutes = (listed_ages() + passed_ages("glen")).map(age => age / 60)
    expect results == [true; 4] and minutes is [360, 0, 360] | [540, 0, 540]
  })
}

// Each start adds an hour, which is little beside the correction.
test "whatever fails, a correction is made wholly or not at all, and stays if it got OK" {
  set_time_limit(120s)
  with_hut(dateless, () => {
    expect ask("POST col 9d Soup\nPOST all 9d Ice\nPOST lake 9d Rope") == "OK\nOK\nOK"
    restart()
    reply = simulate(() => ask("DOWNTIME 5d"))
    cut_power_for(0s)
    days = (listed_ages() + passed_ages("lake")).map(age => age / 86_400)
    expect days == [5; 4] or (reply != "OK" and days == [0; 4])
  })
}

// The hut has 1,100 notices, and stopped partway through adding five hours.
fn add_half_a_correction(edit state: State) {
  for sequence in 0..1100 {
    posted = aged(notice("Ice", u64(sequence)), 0s, 48h)
    life = Life.on_arrival(posted.primary.lifetime_ms, 0, 0)
    _ = notices.admit(edit state, posted, :nowhere, life, 0, Quota { bytes: 1 << 20 })
  }

  state.advance_to(Mark { time: 10_000, date: Clock.now() })
  expect state.begin_correction(Correction { run: 10_000, added_ms: 5h.ms() })
  state.correct_some(500)
}

test "a correction that was cut short is finished before any age is given" {
  set_time_limit(120s)
  with_saved_hut(add_half_a_correction, () => {
    for number in [1100, 501, 500, 1] {
      expect are_about([seconds(ask("READ {number}").words().get(3))], [18_010])
    }
  })
}

// ## Starts that fail

// Tries to start a hut that's stopped, while something else has one of its ports.
fn fail_to_start(options: [Str], taken_port: net.Port) {
  listen_at("squatter", taken_port)
  wait(10ms)
  expect scenarios.run_command(arguments(options).join(" ")).exit_code == 1
  scenarios.close("squatter")
  wait(10ms)
}

test "a hut whose first start couldn't listen has never been off" {
  with_hut(autostart: false, () => {
    taken_port = each(net.Port(4556), 8090)
    simulate(only: [], () => fail_to_start([], taken_port))
    start(arguments().map(word => "{word}"))
    expect ask("DOWNTIME 5h") == "ERR downtime"
  })
}

type Start = desk_in_use | listen_in_use | killed_at_once
type Starts = List<Start> where it.size <= 4

// Only a start that listens on both ports ends a time off, and so adds an assumed hour.
test "whatever starts are tried, just those that listen count" (starts: Starts) {
  set_time_limit(120s)
  with_hut(dateless, () => {
    expect ask("POST col 2d Soup\nPOST lake 2d Rope") == "OK\nOK"
    scenarios.kill()
    simulate(
      only: [],
      () => for it in starts {
        match it {
          :desk_in_use => fail_to_start(dateless, 8090)
          :listen_in_use => fail_to_start(dateless, 4556)
          :killed_at_once => {
            start([])
            scenarios.kill()
          }
        }
      },
    )

    start([])
    earlier = starts.count(it => it is :killed_at_once)
    expect are_about(listed_ages(), [3600 * (earlier + 1)], earlier + 1)
    expect ask("DOWNTIME 1m") == "OK"
    expect are_about(listed_ages() + passed_ages("lake"), [3600 * earlier + 60; 2], earlier + 1)
  })
}

// ## Calling

test "a hut calls until its neighbor answers, speaks first, and says goodbye at a shutdown" {
  with_hut(["--neighbor", "127.0.0.1:9000"], () => {
    expect ask("POST lake 1h Ice") == "OK"
    wait(5m)
    listen_at("lake", 9000)
    expect write_bytes("lake", [], 31s).bytes() == messages.contact_header
    expect parse_all(write_bytes("lake", messages.contact_header, 1s).bytes()) is [:init(_)]
    heard = tell("lake", [:init(init("lake"))])
    expect offered(heard).payload == "Ice" and accept("lake", heard) == []
    expect bring("lake", report("col", "Thanks"))

    since = checkpoint()
    send_sigterm()
    expect since.exit_codes() == [0]
    expect hear("lake") == [:term(:unknown, false)]
  })
}

// ## Several huts

// Sends a command to the desk on another machine, and returns the last of `lines` lines of reply.
fn ask_at(machine: TestHost, command: Str, lines: Size = 1) -> Text {
  machine.run_function(() => {
    socket = net.connect("127.0.0.1", 4557)
    var connection = listener.wrap_outgoing(socket.id(), 10s)
    connection.send("{command}\n")
    for _ in 1..lines { connection.skip_line() }
    connection.read_line(2000).utf8_lossy()
  })
}

// The only way from col, which is the main machine, to lake is through pass.
test "whatever fails, a report crosses two links in fragments and is delivered once" {
  set_time_limit(120s)
  text = "0123456789".repeat(150)
  with_hut(() => {
    lake = host("lake")
    lake.start_service("--node lake --listen 0.0.0.0:4556")
    calls = "--neighbor {lake.address()}:4556 --neighbor {main_host().address()}:4556"
    host("pass").start_service("--node pass --listen 0.0.0.0:4556 --transfer-mru 1024 {calls}")
    wait(1s)
    reply = simulate(() => {
      answer = ask("POST lake 1d {text}")
      wait(1s)
      answer
    })

    // A transfer that was refused for want of disk is tried again after five minutes.
    for _ in 0..20 {
      if ask_at(lake, "INBOX") != "OK 0" { break }
      wait(20s)
    }

    if reply != "OK" and ask_at(lake, "INBOX") == "OK 0" { return }
    expect ask_at(lake, "INBOX") == "OK 1" and ask_at(lake, "READ 1", 2) == text
  })
}

test "a notice goes round a ring once, outlasts restarts, and reaches a hut that comes later" {
  with_hut(() => {
    expect ask("POST all 2d The bridge is out") == "OK"
    for command in ["INBOX", "NOTICES"] {
      expect ask(command) == "OK 1\n1 dtn://col/ 0s 17 The bridge is out"
    }

    (lake, glen, moor) = (host("lake"), host("glen"), host("moor"))
    options = "--listen 0.0.0.0:4556 --neighbor {main_host().address()}:4556"
    lake.start_service("--node lake {options}")
    glen.start_service("--node glen {options} --neighbor {lake.address()}:4556")
    for restarts in [false, true] {
      if restarts {
        for machine in [lake, glen] { machine.kill() }
        restart()
        for machine in [lake, glen] { machine.start() }
      }

      wait(40s)
      expect listed("NOTICES") == ["1 The"] and ask("CARGO").starts_with("OK 1 ")
      for machine in [lake, glen] {
        expect ask_at(machine, "NOTICES") == "OK 1"
          and ask_at(machine, "CARGO").starts_with("OK 1 ")
      }
    }

    moor.start_service("--node moor --listen 0.0.0.0:4556 --neighbor {glen.address()}:4556")
    wait(5s)
    expect ask_at(moor, "NOTICES", 2).ends_with(" 17 The bridge is out")
  })
}
