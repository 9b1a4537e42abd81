import ./admission { Quota }
import ./age { Life }
import ./samples { node, report }

// Parcels 1 to 3 are held.
fn three_parcels() -> Cargo {
  var cargo = Cargo()
  for sequence in [u64(1), 2, 3] {
    life = Life.on_arrival(100, 0, 0)
    verdict = cargo.admit(report("lake", "x", sequence), :nowhere, life, 0, Quota { bytes: 1000 })
    expect verdict == :kept
  }

  cargo
}

fn Ledger.line(edit self, name: Str) -> List<Int> { @line_up(node(name), three_parcels()) }

test "a parcel fails at the second broken transfer, unless a fragment got through in between" {
  got_through = each(false, true)
  var ledger = Ledger()
  ledger.note_start(node("lake"), 1, false)
  expect ledger.line("lake") == []
  if got_through { ledger.note_taken(node("lake"), 1) }
  ledger.note_start(node("lake"), 1, false)
  expect ledger.line("lake").has(1) == not got_through and ledger.line("glen") == []
}

test "a failed parcel goes to the back when it's refused, or has led a contact's failed ones" {
  var ledger = Ledger()
  for parcel in [2, 1, 3, 2] { ledger.note_refusal(node("lake"), parcel) }
  expect ledger.line("lake") == [1, 3, 2]
  ledger.note_start(node("lake"), 1, true)
  ledger.note_start(node("lake"), 3, false)
  expect ledger.line("lake") == [3, 2, 1]
}

test "past a limit, bundles that are gone are forgotten first, and then the stalest neighbor" {
  (limits, glen_is_kept) = each(
    (Limits { standings: 3, neighbors: 2 }, true),
    (Limits { standings: 2 }, false),
    (Limits { neighbors: 1 }, false),
  )
  var ledger = Ledger()
  for (name, parcel) in [("lake", 1), ("glen", 1), ("lake", 2), ("lake", 9), ("moor", 9)] {
    ledger.note_refusal(node(name), parcel)
  }

  ledger.trim(three_parcels(), limits)
  expect ledger.standing_count() == if glen_is_kept { 3 } else { 2 }
  expect ledger.line("lake") == [1, 2] and ledger.line("glen").has(1) == glen_is_kept
}
