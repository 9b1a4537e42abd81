// Bundles for the tests.
import ./age { HutTime }
import ./bundle { Bundle, Fragment, Hops, Primary }
import ./cargo { Cargo }
import ./endpoint { Endpoint }
import ./failures { Failures, Ledger }
import ./forwarding { Offer }
import ./itinerary { Itinerary }

pub fn node(name: Str) -> Endpoint { endpoint.parse(name) else panic("not an endpoint") }

// A new report from the hut called peak, which lasts for a day.
pub fn report(to: Str, text: [u8], sequence: u64 = 1) -> Bundle {
  primary = Primary {
    destination: node(to),
    source: node("peak"),
    sequence,
    lifetime_ms: 86_400_000,
  }

  Bundle { primary, age_ms: 0, payload: text }
}

// The same bundle with another age, and by default a lifetime of an hour.
pub fn aged(carried: Bundle, age: Duration, lifetime: Duration = 1h) -> Bundle {
  primary = Primary { ..carried.primary, lifetime_ms: u64(lifetime.ms()) }
  Bundle { ..carried, primary, age_ms: u64(age.ms()) }
}

// A new notice from peak, which lasts for an hour.
pub fn notice(text: [u8], sequence: u64 = 1) -> Bundle {
  aged(report("dtn://all/~huts", text, sequence), 0s)
}

pub fn fragment(whole: Bundle, start: Size, end: Size) -> Bundle {
  primary = Primary {
    ..whole.primary,
    fragment: Fragment { offset: start, total: whole.payload.size },
  }

  Bundle { ..whole, primary, payload: whole.payload[start..end] }
}

// The same bundle after `count` of its three hops.
pub fn with_hops(carried: Bundle, count: u64) -> Bundle {
  Bundle { ..carried, hops: Hops { limit: 3, count } }
}

pub fn age_in_seconds(carried: Bundle) -> u64? { carried.age_ms.map(ms => ms / 1000) }

pub fn texts(bundles: [Bundle]) -> List<Text> { bundles.map(it => it.payload.utf8_lossy()) }

// What a new session of col's would offer to this neighbor.
pub fn first_offer(cargo: Cargo, neighbor: Str, now: HutTime, mru: u64) -> Offer? {
  with Failures = Ledger() {
    var itinerary = Itinerary(node(neighbor), mru, cargo)
    itinerary.next_offer(cargo, node("col"), now)
  }
}
