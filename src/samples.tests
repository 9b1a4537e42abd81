// Bundles for the tests.
import ./bundle { Bundle, Fragment, Primary }
import ./endpoint { Endpoint }

pub fn node(name: Str) -> Endpoint { endpoint.parse(name) else panic("not an endpoint") }

// A new report from the hut called peak, which lasts for a day.
pub fn report(to: Str, text: [u8], sequence: u64 = 1) -> Bundle {
  primary = Primary {
    destination: node(to),
    source: node("peak"),
    sequence,
    lifetime_ms: 86_400_000,
  }

  Bundle { primary, age_ms: 0, payload: text }
}

pub fn fragment(whole: Bundle, start: Size, end: Size) -> Bundle {
  primary = Primary {
    ..whole.primary,
    fragment: Fragment { offset: start, total: whole.payload.size },
  }

  Bundle { ..whole, primary, payload: whole.payload[start..end] }
}
