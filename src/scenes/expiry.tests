// Reports that have expired stay expired, and give up their room.
import tasks
import server/scenarios { wait }
import ../admission { Quota }
import ../age { Life }
import ../bundle { Bundle }
import ../main { cut_power_for, restart, small, with_hut, with_saved_hut }
import ../messages { Init }
import ../neighbors { bring, collect, init, is_unacceptable, join, join_with }
import ../notices
import ../samples { aged, fragment, node, report, texts }
import ../state { State }
import ../wardens { ask, upload }

with scenarios

test "a report that has expired in the cargo doesn't come back, even after a restart" {
  brief = aged(report("glen", "Ice"), 0s, 2s)
  with_hut(() => {
    _ = join("peak")
    expect bring("peak", brief)
    wait(12s)
    if each(false, true) { restart() }

    _ = join_with("peak again", init("peak"))
    expect is_unacceptable("peak again", brief)
    expect ask("CARGO") == "OK 0 0" and join("glen") == []
  })
}

test "a report that came expired is refused when a younger copy follows" {
  fresh = aged(report(each("col", "glen"), "Ice"), 0s)
  with_hut(() => {
    _ = join("peak")
    expect is_unacceptable("peak", aged(fresh, 2h))
    if each(false, true) { cut_power_for(0s) }
    _ = join_with("peak again", init("peak"))
    expect is_unacceptable("peak again", fresh)
    expect ask("INBOX\nCARGO") == "OK 0\nOK 0 0" and join("glen") == []
  })
}

test "once a piece has expired, the rest of its report is refused" {
  whole = report(each("col", "glen"), "abcd")
  with_hut(() => {
    _ = join("peak")
    expect bring("peak", aged(fragment(whole, 0, 2), 1h - 2s))
    wait(each(3s, 12s))  // After the longer wait, it has been cleared away.
    expect is_unacceptable("peak", aged(fragment(whole, 2, 4), 0s))
    expect ask("INBOX") == "OK 0" and join("glen") == []
  })
}

test "an expired report doesn't come back under another destination" {
  (first, second) = each(("col", "glen"), ("glen", "col"), ("glen", "lake"))
  with_hut(() => {
    _ = join("peak")
    expect is_unacceptable("peak", aged(report(first, "Ice"), 2h))
    expect is_unacceptable("peak", aged(report(second, "Ice"), 0s))
  })
}

test "when an expired copy and a younger one come at once, the report ends up expired" {
  fresh = aged(report(each("col", "glen"), "Ice"), 0s)
  copies = [fresh, aged(fresh, 2h)]
  with_hut(() => {
    for i in 0..2 {
      _ = join_with("hut{i}", Init { ..init("peak"), node_id: [] })
    }

    acks = simulate(only: [], () => tasks.map_index(2, i => bring("hut{i}", copies[i])))
    expect not acks[1] and is_unacceptable("hut0", fresh)
    expect ask("INBOX") == "OK 0" and join("glen") == []
  })
}

table Litter | to: Str {
  held       | "glen"
  delivered  | "lake"
  listed     | "col"
  notices    | "dtn://all/~huts"
  held_parts | "glen"
  gathering  | "col"
}

// There's more of each kind than three changes can clear away.
const litter_count = 3200

fn Litter.piece(self, number: Size) -> Bundle {
  whole = match self {
    :held_parts => fragment(report(@to, "x".repeat(litter_count + 1)), number, number + 1)
    :gathering => fragment(report(@to, "xy", u64(number)), 0, 1)
    :held | :delivered | :listed | :notices => report(@to, "x", u64(number))
  }

  aged(whole, 0s, 1m)
}

// It lives for a minute.
fn add_litter(edit state: State, litter: Litter) {
  quota = Quota { bytes: 1 << 20 }
  life = Life.on_arrival(60_000, 0, 0)
  for number in 1..=litter_count {
    piece = litter.piece(number)
    expect :kept == match litter {
      :notices => notices.admit(edit state, piece, :nowhere, life, 0, quota)
      :listed | :gathering => state.inbox.admit(piece, life, 0, quota)
      :held | :delivered | :held_parts => state.cargo.admit(piece, :nowhere, life, 0, quota)
    }

    if litter is :delivered { state.cargo.hand_over(number, node("lake"), 1) }
  }
}

test "whatever has expired, all its room is free in ten seconds, and just what's alive is left" {
  set_time_limit(120s)
  litter = each(Litter.all)
  with_saved_hut((edit state) => add_litter(edit state, litter), small, () => {
    expect ask("POST all 1h Ice") == "OK" and upload("all", "Soup", lifetime: "1m") == "OK"
    wait(70s)
    expect ask("CARGO").starts_with("OK 1 ") and texts(collect("moor")) == ["Ice"]
    for number in [1, litter_count] { expect is_unacceptable("moor", litter.piece(number)) }
    expect upload("col", "Wind", (1 << 20) - 3) == "OK" and ask("INBOX").starts_with("OK 2\n")
  })
}
