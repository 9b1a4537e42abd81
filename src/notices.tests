import ./samples { fragment, node, notice, report, with_hops }

fn State.tidy(edit self, now: HutTime, quota: Quota) {
  @inbox.close_expired(now)
  @cargo.remove_expired(now)
  _ = unload_some(edit self, @cargo.waiting_notices(), now, quota)
}

test "many waiting notices, or large ones, are unloaded a few at a time" {
  (count, size, at_once) = each((1001, 1, 1000), (3, 2 << 20, 2))
  quota = Quota { bytes: 8 << 20 }
  var state = State()
  for sequence in 0..count {
    posted = notice("x".repeat(size), u64(sequence))
    expect state.cargo.admit(posted, :nowhere, Life.on_arrival(100, 0, 0), 0, quota) == :kept
  }

  expect unload_some(edit state, state.cargo.waiting_notices(), 0, quota) == at_once
  expect state.cargo.waiting_notices().size == 1
}

test "a notice that expired as it waited doesn't come back with no hops left" {
  quota = Quota { bytes: 1000 }
  var state = State()
  expect state.cargo.admit(notice("x"), :nowhere, Life.on_arrival(100, 0, 0), 0, quota) == :kept
  state.tidy(101, quota)
  life = Life.on_arrival(100, 0, 101)
  expect admit(edit state, with_hops(notice("x"), 3), :nowhere, life, 101, quota) == :expired
}

// Only an earlier build's data can have a notice with the ID of an ordinary report.
test "a change that forgets an expired receipt doesn't open it again for a notice" {
  quota = Quota { bytes: 1000, rows: 2 }
  (fresh, stale) = (Life.on_arrival(100, 0, 0), Life.on_arrival(100, 200, 0))
  var before = State()
  for (for_all, for_col) in [(u64(1), u64(2)), (2, 3)] {
    expect before.cargo.admit(notice("x", for_all), :nowhere, fresh, 0, quota) == :kept
    expect before.inbox.admit(report("col", "x", for_col), stale, 0, quota) == :expired
  }

  var after = copy before
  after.tidy(0, quota)
  expect after.inbox.delivers_once_since(before.inbox)
  after.tidy(0, quota)
  expect after.inbox.list(:notices, 0, 10, 0, 0).size == 2
}

type Sequence = Int where 0 <= it <= 1
type Position = Int where 0 <= it <= 3
type Millis = Int where 0 <= it <= 110
data Piece { sequence: Sequence, a: Position, b: Position, age_ms: Millis, has_hops: Bool }

// A step's quota. The inbox starts with an ordinary report of 10,000 bytes.
table Room   | bytes: Size {
  in_both    | 1 << 20
  in_cargo   | 10_000
  in_neither | 0
}

type Step = piece(Piece, Room) | wait(Millis) | tidy(Room) | delete | link_up

// What the hut has been told of one notice, and what its warden has seen.
data Model {
  born: Int? = none,
  is_acknowledged: [Bool; 3] = [false; 3],
  is_carried: [Bool; 3] = [false; 3],
  number: Int? = none,
}

fn Model.is_alive(self, now: Int) -> Bool { @born is some(born) and now - born <= 100 }

fn look_at_inbox(state: State, edit models: [Model], now: HutTime) {
  for shown in state.inbox.list(:notices, 0, 10, now, 10) {
    edit model = models[if shown.bytes == "ice" { 0 } else { 1 }]
    expect shown.bytes == "ice" or shown.bytes == "fog"
    expect model.is_alive(now) and model.born == now - Int(shown.age_ms)
    expect model.number is none or model.number == shown.number
    model.number = shown.number
  }
}

// A new neighbor has to get every acknowledged byte that could go on, once.
fn link_up(edit state: State, models: [Model], name: Str, now: HutTime) {
  var got = [[false; 3]; 2]
  while samples.first_offer(state.cargo, name, now, 1000) is some(offer) {
    sequence = Int(offer.bundle.primary.sequence)
    expect models[sequence].born == offer.bundle.age_ms.map(age => now - Int(age))
    start = offer.bundle.place().offset
    for at in start..start + offer.bundle.payload.size {
      expect not replace(edit got[sequence][at], true)
    }

    state.cargo.hand_over(offer.load.parcel, node(name), offer.load.part.end)
  }

  for sequence, model in models {
    expect got[sequence] == if model.is_alive(now) { model.is_carried } else { [false; 3] }
  }
}

// Each notice lives for 100 ms.
test "whatever comes and goes, a notice is carried, is listed once and has one age" (
  steps: List<Step>,
) {
  roomy = Quota { bytes: Room.in_both.bytes }
  var state = State(), now: HutTime = 0, models = [Model {}, Model {}]
  filler = report("col", "x".repeat(Room.in_cargo.bytes), 9)
  expect state.inbox.admit(filler, Life.on_arrival(1 << 40, 0, 0), 0, roomy) == :kept
  for i, step in steps {
    match step {
      :piece(it, room) => {
        whole = notice(["ice", "fog"][it.sequence], u64(it.sequence))
        (start, end) = (min(it.a, it.b), max(it.a, it.b))
        piece = with_hops(fragment(whole, start, end), if it.has_hops { 0 } else { 3 })
        life = Life.on_arrival(100, u64(it.age_ms), now)
        verdict = admit(edit state, piece, node("peak"), life, now, Quota { bytes: room.bytes })

        edit model = models[it.sequence]
        born = min(model.born else now, now - it.age_ms)
        has_room = room is :in_both or (room is :in_cargo and it.has_hops)
        expect if now - born > 100 {
          verdict is :expired
        } else {
          verdict is :kept or (verdict is :no_room and not has_room)
        }

        if verdict is not :no_room or model.born is not none { model.born = born }
        for at in start..end {
          if verdict is :kept { model.is_acknowledged[at] = true }
          if verdict is :kept and it.has_hops { model.is_carried[at] = true }
        }
      }
      :wait(ms) => now += ms
      :tidy(room) => state.tidy(now, Quota { bytes: room.bytes })
      :delete => {
        for shown in state.inbox.list(:notices, 0, 1, now, 0) {
          expect state.inbox.delete(shown.number)
        }
      }
      :link_up => link_up(edit state, models, "hut{i}", now)
    }

    look_at_inbox(state, edit models, now)
  }

  state.tidy(now, roomy)
  look_at_inbox(state, edit models, now)
  for name in ["all", "glen"] { link_up(edit state, models, name, now) }
  for model in models {
    if model.is_alive(now) and model.is_acknowledged == [true; 3] {
      expect model.number is not none
    }
  }
}
