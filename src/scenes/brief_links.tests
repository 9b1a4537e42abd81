// What has failed with a neighbor goes last.
import tasks
import server/scenarios { set_disk_fault, wait }
import ../bundle { Bundle, Fragment }
import ../main { restart, with_hut }
import ../messages { RefuseReason }
import ../neighbors {
  accept, collect, hang_up, hear, init, join, join_with, offered, receive_large, tell,
}
import ../samples { texts }
import ../wardens { ask, upload }

with scenarios

test "a report that's too large for a contact goes behind the others after two" {
  to = each("lake", "all")
  with_hut(() => {
    expect upload(to, "Photo", 100_000) == "OK" and ask("POST lake 2d Send the doctor") == "OK"
    for _ in 0..2 {
      expect join("lake").first() is some(:segment(first)) and first.bytes.contains("Photo")
      hang_up("lake")
    }

    heard = join("lake")
    expect offered(heard).payload == "Send the doctor"
    expect receive_large("lake", accept("lake", heard)).payload.size == 100_000
  })
}

test "a notice that gets a fragment through at each contact stays ahead" {
  with_hut(() => {
    expect ask("POST lake 2d Rope") == "OK" and upload("all", "Photo", 20_000) == "OK"
    var taken = 0
    while taken < 20_000 {
      heard = join_with("lake", init("lake", transfer_mru: 4000))
      expect offered(heard).place() == Fragment { offset: taken, total: 20_000 }
      taken += offered(heard).payload.size
      expect (offered(accept("lake", heard)).payload == "Rope") == (taken == 20_000)
      hang_up("lake")
    }

    expect texts(collect("lake")) == ["Rope"]
  })
}

// Lake answers two transfers and hangs up. It takes only D. Returns what it answered.
fn answer_two(reason: RefuseReason) -> List<Text> {
  var heard = join("lake"), answered = List<Bundle>()
  for id in 0..2 {
    answered.push(offered(heard))
    is_wanted = offered(heard).payload == "D"
    heard = if is_wanted { accept("lake", heard) } else { tell("lake", [:refuse(reason, u64(id))]) }
  }

  hang_up("lake")
  texts(answered)
}

test "what a neighbor has refused goes last at later contacts, however late, and takes turns" {
  to = each("all", "tarn")
  (reason, gap) = each((RefuseReason.no_resources, 0s), (RefuseReason.not_acceptable, 6m))
  with_hut(() => {
    for post in ["{to} 2d A", "{to} 2d B", "{to} 2d C", "lake 2d D"] {
      expect ask("POST {post}") == "OK"
    }

    expect answer_two(reason) == ["A", "B"]
    wait(gap)
    expect answer_two(reason) == ["C", "D"]
    expect Set.of(answer_two(reason) + answer_two(reason)) == Set.of(["A", "B", "C"])
    expect texts(collect("glen")) == ["A", "B", "C"]
  })
}

test "a restart forgets what a neighbor has refused" {
  restarts = each(false, true)
  with_hut(() => {
    expect ask("POST lake 2d A") == "OK" and offered(join("lake")).payload == "A"
    expect tell("lake", [:refuse(:no_resources, 0)]) == []
    hang_up("lake")
    expect ask("POST lake 2d B") == "OK"
    if restarts { restart() }
    expect texts(collect("lake")) == if restarts { ["A", "B"] } else { ["B", "A"] }
  })
}

test "a failed bundle whose acknowledgment can't be saved stays last, but just for that contact" {
  comes_back = each(false, true)
  with_hut(() => {
    expect ask("POST all 1h A") == "OK" and offered(join("lake")).payload == "A"
    expect tell("lake", [:refuse(:no_resources, 0)]) == []
    hang_up("lake")
    var heard = join("lake")
    set_disk_fault(:full)
    expect accept("lake", heard) == []
    set_disk_fault(:ok)
    wait(290s)
    expect ask("POST lake 1h a\nPOST lake 1h b") == "OK\nOK"
    if comes_back { hang_up("lake") }
    heard = if comes_back { join("lake") } else { hear("lake") }
    wait(10s)
    for text in if comes_back { ["A", "a", "b"] } else { ["a", "b", "A"] } {
      expect offered(heard).payload == text
      heard = accept("lake", heard)
    }
  })
}

test "reports that are too large take turns, even if the hut hasn't seen the link drop" {
  with_hut(() => {
    for word in ["Ice", "Fog"] { expect upload("lake", word, 20_000) == "OK" }
    for i, word in ["Ice", "Ice", "Fog", "Fog", "Ice", "Fog", "Ice"] {
      expect join_with("lake {i}", init("lake")).first() is some(:segment(first))
        and first.bytes.contains(word)
    }
  })
}

test "a failed bundle goes as any other once a fragment of it has got through" {
  (to, next) = each(("all", "all"), ("all", "lake"), ("lake", "lake"))
  with_hut(() => {
    expect upload(to, "Photo", 150) == "OK"
    _ = join("lake")
    expect tell("lake", [:refuse(:no_resources, 0)]) == []
    hang_up("lake")
    heard = join_with("lake", init("lake", transfer_mru: 200))
    expect ask("POST {next} 1h Rope") == "OK"
    rest = accept("lake", heard)
    expect offered(rest).place().offset > 0 and offered(accept("lake", rest)).payload == "Rope"
  })
}

test "a failed notice that's refused again waits five minutes, and still follows the reports" {
  with_hut(() => {
    expect ask("POST all 1h A") == "OK"
    for is_last in [false, true] {
      expect offered(join("lake")).payload == "A"
        and tell("lake", [:refuse(:no_resources, 0)]) == []
      if not is_last { hang_up("lake") }
    }

    wait(290s)
    expect hear("lake") == [] and ask("POST lake 1h a\nPOST lake 1h b") == "OK\nOK"
    var heard = hear("lake")
    wait(10s)
    for text in ["a", "b", "A"] {
      expect offered(heard).payload == text
      heard = accept("lake", heard)
    }
  })
}

test "neighbors that refuse at once each have their own failures" {
  with_hut(() => {
    expect ask("POST all 1h A\nPOST all 1h B") == "OK\nOK"
    first_offers = ["lake", "glen", "moor"].map(name => (name, join(name)))
    _ = simulate(only: [], () => tasks.map(first_offers, ((name, heard)) => {
      if name == "glen" { accept(name, heard) } else { tell(name, [:refuse(:no_resources, 0)]) }
    }))

    for name in ["lake", "glen", "moor"] { hang_up(name) }
    expect ["lake", "glen", "moor", "tarn"].map(name => texts(collect(name)).join(""))
      == ["BA", "B", "BA", "AB"]
  })
}

// What lake does when it's offered a bundle. It hangs up during one that's too large.
type Fate = taken | taken_in_halves | refused_once | refused | declined | too_large

// A bundle, and its standing with lake as README.md words the rule.
data Tracked {
  is_notice: Bool,
  fate: Fate,
  transfers_left: Int,
  breaks: Int = 0,
  has_failed: Bool = false,
}

type Posts = List<(Bool, Fate)> where it.size <= 5
type Patience = Int where 1 <= it <= 3

// Lake answers this many transfers, and checks that each is the right one to come next.
fn have_contact(edit bundles: [Tracked], patience: Patience) {
  var heard = join_with("lake", init("lake", transfer_mru: 200)), refused = Set<Int>()
  for id in 0..=patience {
    left = List
      .filled_by(bundles.size, i => i)
      .filter(i => bundles[i].transfers_left > 0 and not refused.has(i))
    expect heard.is_empty() == left.is_empty()
    if heard.is_empty() { break }
    number = Int(offered(heard).payload[0] - '0')
    sound = left.filter(i => not bundles[i].has_failed)
    expect number == (sound.first_where(i => bundles[i].is_notice) else sound.first() else number)
    expect left.has(number)

    edit it = bundles[number]
    if id == patience or it.fate is :too_large {
      it.breaks += 1
      if it.breaks >= 2 { it.has_failed = true }
      break
    }

    if it.fate is :taken | :taken_in_halves {
      it = Tracked { ..it, transfers_left: it.transfers_left - 1, breaks: 0, has_failed: false }
      heard = accept("lake", heard)
    } else {
      reason: RefuseReason = if it.fate is :declined { :not_acceptable } else { :no_resources }
      if it.fate is :refused_once { it.fate = :taken_in_halves }
      it.has_failed = true
      refused.add(number)
      heard = tell("lake", [:refuse(reason, u64(id))])
    }
  }

  hang_up("lake")
}

test "whatever a neighbor can't or won't take goes last, and it gets all the rest" (
  posts: Posts,
  patience: Patience,
) {
  set_time_limit(300s)
  with_hut(() => {
    var bundles = List<Tracked>()
    for number, (is_notice, fate) in posts {
      transfers_left = if fate is :taken_in_halves | :refused_once { 2 } else { 1 }
      text = "{number}".repeat(if transfers_left == 2 { 150 } else { 1 })
      expect ask("POST {if is_notice { "all" } else { "lake" }} 2d {text}") == "OK"
      bundles.push(Tracked { is_notice, fate, transfers_left })
    }

    for _ in 0..4 * posts.size { have_contact(edit bundles, patience) }
    for it in bundles {
      expect (it.transfers_left == 0) == (it.fate is :taken | :taken_in_halves)
    }
  })
}
