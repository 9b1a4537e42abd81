import ./samples { fragment, notice, report }

const roomy = Quota { bytes: 1 << 20 }

// Each report here lives for 100 ms.
fn Inbox.add(
  edit self,
  arrival: Bundle,
  now: HutTime = 0,
  age: u64 = 0,
  quota: Quota = roomy,
) -> Verdict {
  @admit(arrival, Life.on_arrival(100, age, now), now, quota)
}

fn Inbox.texts(self, now: HutTime = 0) -> List<Text> {
  @list(:everything, 0, 10, now, 100).map(it => it.bytes.utf8_lossy())
}

type Position = Int where 0 <= it <= 8

test "a report is delivered once, with its last missing byte" (cuts: List<(Position, Position)>) {
  whole = report("col", "icy path")
  var inbox = Inbox(), is_present = [false; 8]
  for (a, b) in cuts {
    expect inbox.add(fragment(whole, min(a, b), max(a, b))) == :kept
    for at in min(a, b)..max(a, b) { is_present[at] = true }
    expect inbox.texts() == if is_present.all(it => it) { ["icy path"] } else { [] }
  }

  expect inbox.add(whole) == :kept
  expect inbox.texts() == ["icy path"] and inbox.pieces.size() == 0
}

test "ordinary reports take up none of a page of notices" {
  var inbox = Inbox()
  for i in u64(0)..4 {
    expect inbox.add(report("col", "x", 2 * i)) == :kept
      and inbox.add(notice("x", 2 * i + 1)) == :kept
  }

  expect inbox.list(:notices, 2, 2, 0, 100).map(it => it.number) == [4, 6]
}

test "an empty report is delivered" {
  var inbox = Inbox()
  expect inbox.add(report("col", "")) == :kept
  expect inbox.texts() == [""]
}

test "a copy doesn't bring back a report that was deleted or has expired" {
  var inbox = Inbox()
  expect inbox.add(report("col", "a")) == :kept
  expect inbox.delete(1) and not inbox.delete(1)
  expect inbox.add(report("col", "a"), now: 50) == :kept
  inbox.close_expired(500)
  expect inbox.add(report("col", "a"), now: 500) == :expired
  expect inbox.last_number == 1
}

test "a report is as old as its oldest piece" {
  whole = report("col", "abcd")
  var inbox = Inbox()
  expect inbox.add(fragment(whole, 0, 2), now: 0, age: 70) == :kept
  expect inbox.add(fragment(whole, 2, 4), now: 10, age: 5) == :kept
  expect inbox.report(1, 30, 4)?.age_ms == 100
  expect inbox.texts(31) == []
}

test "a last piece that comes too late delivers nothing, and the others are cleared away" {
  whole = report("col", "abcd")
  var inbox = Inbox()
  expect inbox.add(fragment(whole, 0, 2)) == :kept
  inbox.close_expired(100)
  expect inbox.pieces.size() == 1
  expect inbox.add(fragment(whole, 2, 4), now: 101) == :expired
  inbox.close_expired(101)
  expect inbox.last_number == 0 and inbox.pieces.size() == 0
}

test "a piece that disagrees about its report's size is refused" {
  var inbox = Inbox()
  expect inbox.add(fragment(report("col", "abcd"), 0, 2)) == :kept
  expect inbox.add(fragment(report("col", "abc"), 2, 3)) == :unacceptable
}

test "a report that has begun has room to finish" {
  quota = Quota { bytes: 5, rows: 2 }
  whole = report("col", "abcd")
  var inbox = Inbox()
  for at in 0..2 {
    expect inbox.add(fragment(whole, at, at + 1), quota: quota) == :kept
  }

  expect inbox.add(report("col", "xy", 2), quota: quota) == :no_room
  expect inbox.add(fragment(whole, 2, 3), quota: quota) == :no_room
  expect inbox.add(fragment(whole, 2, 4), quota: quota) == :kept
  expect inbox.texts() == ["abcd"]
}

test "reports in small fragments don't jam an inbox that has room for them" {
  quota = Quota { bytes: 20_000, rows: 4 }
  wholes = [u64(1), 2].map(sequence => report("col", "x".repeat(9500), sequence))
  var inbox = Inbox()
  for i in 0..10 {
    for whole in wholes {
      expect inbox.add(fragment(whole, 950 * i, 950 * (i + 1)), quota: quota) == :kept
    }
  }

  expect inbox.texts().size == 2
}

type FullFragments = Int where 0 <= it <= 6
type FullSize = Int where 512 <= it <= 520
type LastSize = Int where 1 <= it <= 520

// The quota has no byte or row to spare. `order` says which of the remaining fragments comes next.
test "reports that fit can all be finished, in any order of fragments of 512 bytes or more" (
  cuts: List<(FullFragments, FullSize, LastSize)>,
  order: List<Size>,
) {
  var fragments = List<Bundle>(), quota = Quota { bytes: 0, rows: cuts.size }
  for sequence, (count, size, last_size) in cuts {
    whole = report("col", "x".repeat(count * size + last_size), u64(sequence))
    quota.bytes += whole.payload.size
    fragments.push(fragment(whole, count * size, whole.payload.size))
    for i in 0..count { fragments.push(fragment(whole, i * size, (i + 1) * size)) }
  }

  var inbox = Inbox()
  for choice in order.first_items(fragments.size) {
    expect inbox.add(fragments.remove(choice % fragments.size), quota: quota) == :kept
  }

  for rest in fragments { expect inbox.add(rest, quota: quota) == :kept }
  expect inbox.reports.size() == cuts.size
}

test "the inbox holds a loose piece for each row and each 512 bytes, and no more" {
  quota = Quota { bytes: 1535, rows: 3 }
  whole = report("col", "icy path")
  var inbox = Inbox()
  for at in 0..5 {
    expect inbox.add(fragment(whole, at, at + 1), quota: quota) == :kept
  }

  expect inbox.add(fragment(whole, 5, 6), quota: quota) == :no_room
  expect Quota { bytes: 256 << 20 }.max_pieces() == 624_288
}

test "a great many expired pieces are cleared away a few reports at a time" {
  var inbox = Inbox()
  for sequence in [u64(1), 2, 3] {
    whole = report("col", "abc", sequence)
    for at in 0..2 { expect inbox.add(fragment(whole, at, at + 1)) == :kept }
  }

  for left in [2, 0] {
    inbox.close_expired(101, 3)
    expect inbox.pieces.size() == left
  }
}

test "a report whose first piece is refused takes no room from others" {
  quota = Quota { bytes: 10, rows: 3 }
  var inbox = Inbox()
  for at in 0..3 {
    expect inbox.add(fragment(report("col", "abcd"), at, at + 1), quota: quota) == :kept
  }

  expect inbox.add(fragment(report("col", "abcdef", 2), 0, 1), quota: quota) == :no_room
  expect inbox.add(report("col", "xy", 3), quota: quota) == :kept
}

test "a receipt gives up its row only after its report has expired" {
  quota = Quota { bytes: 5, rows: 1 }
  var inbox = Inbox()
  expect inbox.add(report("col", "a"), quota: quota) == :kept
  expect inbox.delete(1)
  expect inbox.add(report("col", "b", 2), now: 100, quota: quota) == :no_room
  expect inbox.add(report("col", "b", 2), now: 101, quota: quota) == :kept
}

test "a report that came expired is remembered, but never in place of a live one" {
  quota = Quota { bytes: 2, rows: 2 }
  var inbox = Inbox()
  expect inbox.add(report("col", "stale", 1), age: 101, quota: quota) == :expired
  expect inbox.add(report("col", "a", 2), quota: quota) == :kept
  expect inbox.add(report("col", "stale", 1), quota: quota) == :expired
  expect inbox.add(report("col", "b", 3), quota: quota) == :kept and inbox.delete(2)
  expect inbox.add(report("col", "stale", 4), age: 101, quota: quota) == :expired
  expect inbox.add(report("col", "b", 3), quota: quota) == :kept
  expect inbox.texts() == ["a"] and inbox.receipts.size() == 2
}

test "the store's rules catch a report that's reopened or made younger" {
  id = admission.report_id(report("col", "a").primary)
  var before = Inbox()
  expect before.add(report("col", "a")) == :kept
  receipt = before.receipts.get(id) else panic("it was kept")

  var after = copy before
  after.receipts.put(id, Receipt { ..receipt, stage: each(Stage.gathering(0), Stage.delivered(2)) })
  expect not after.delivers_once_since(before) and after.is_no_younger_than(before)
  after.receipts.put(id, Receipt { ..receipt, life: Life.on_arrival(100, 0, 1) })
  expect after.delivers_once_since(before) and not after.is_no_younger_than(before)
  after.receipts.put(id, Receipt { ..receipt, life: Life.on_arrival(101, 0, 0) })
  expect not after.is_no_younger_than(before)
}

test "the store's rules catch a report that's shown again or rewritten behind its receipt's back" {
  var before = Inbox()
  expect before.add(report("col", "a")) == :kept
  if each(false, true) { expect before.delete(1) }

  var after = copy before
  expect after.add(report("col", "b", 2)) == :kept and after.delivers_once_since(before)
  after.reports.put(each(1, 3), Contents { bytes: ['x'] })
  expect not after.delivers_once_since(before)
}

test "the store's rules catch a deleted report that's forgotten before it expires" {
  var before = Inbox()
  expect before.add(report("col", "a")) == :kept and before.delete(1)

  var after = copy before
  after.receipts.remove(admission.report_id(report("col", "a").primary))
  expect not after.has_forgotten_nothing_since(before, 100)
  expect after.has_forgotten_nothing_since(before, 101)
}
