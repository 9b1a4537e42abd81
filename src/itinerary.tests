import tasks
import ./admission { Quota }
import ./age { Life }
import ./failures { Ledger }
import ./samples { node, report }

with Failures = Ledger()

type Answer = takes | refuses | calls_again

// Each step answers an offer, perhaps after a crowd has pushed lake out of the cargo's record. Lake
// takes whatever is left after the last.
test "whatever the cargo forgets, offers leave no gap, and only the last byte releases a bundle" (
  steps: List<(Answer, Bool)>,
) {
  text = List.filled_by(500, i => u8.wrap(i))
  var cargo = Cargo()
  life = Life.on_arrival(100, 0, 0)
  expect cargo.admit(report("lake", text), :nowhere, life, 0, Quota { bytes: 1000 }) == :kept

  var itinerary = Itinerary(node("lake"), 200, cargo), has = 0, expected_start = 0, is_saved = true
  for (answer, has_crowd) in steps + List.filled(text.size, (Answer.takes, false)) {
    offer = itinerary.next_offer(cargo, node("col"), 0) else break
    load = offer.load
    expect load.part.start == expected_start <= has
    expect offer.bundle.payload == text[load.part.start..load.part.end]
    if has_crowd {
      for i in 0..64 { cargo.hand_over(1, node("hut{i}"), 1) }
      is_saved = false
    }

    match answer {
      :takes => {
        itinerary.note_taken(load, () => cargo.hand_over(1, node("lake"), load.part.end))
        (has, expected_start, is_saved) = (max(has, load.part.end), load.part.end, true)
      }
      :refuses => {
        itinerary.note_postponed(load)
        _ = tasks.sleep(5m)
      }
      :calls_again => {
        itinerary = Itinerary(node("lake"), 200, cargo)
        if not is_saved { expected_start = 0 }
      }
    }

    expect cargo.has_bundle(1) == (has < text.size)
  }

  expect has == text.size and itinerary.taken.is_empty()
}
