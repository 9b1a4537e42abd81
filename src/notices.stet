// Notices, which a hut holds in both its inbox and its cargo. This keeps the two in step.
import ./admission { Quota, ReportId, Verdict }
import ./age { HutTime, Life }
import ./bundle { Bundle }
import ./endpoint { Endpoint }
import ./forwarding
import ./state { State }

// Other changes wait while notices are copied to the inbox, so that stops at either of these.
const max_tried_at_once = 1000
const max_bytes_at_once = 4 << 20

// The verdict is the cargo's, or the inbox's for a bundle with no hops left.
pub fn admit(
  edit state: State,
  arrival: Bundle,
  sender: Endpoint,
  life: Life,
  now: HutTime,
  quota: Quota,
) -> Verdict {
  id = admission.report_id(arrival.primary)
  if state.has_expired(id, now) { return :expired }
  if not state.inbox.is_acceptable(arrival, life) or state.cargo.contradicts(arrival, life) {
    return :unacceptable
  }

  oldest = oldest_life(state, id, life)
  if not forwarding.has_hops_left(arrival) {
    state.cargo.learn_age(id, oldest)
    return deliver(edit state, arrival, oldest, now, quota)
  }

  verdict = state.cargo.admit(arrival, sender, oldest, now, quota)
  if verdict is not :unacceptable { _ = deliver(edit state, arrival, oldest, now, quota) }
  verdict
}

// The pieces that wait go in first, since the first to arrive wins where two disagree.
fn deliver(edit state: State, arrival: Bundle, life: Life, now: HutTime, quota: Quota) -> Verdict {
  unload(edit state, admission.report_id(arrival.primary), now, quota)
  state.inbox.admit(arrival, life, now, quota)
}

// An earlier copy may have reached only the inbox, or only the cargo.
fn oldest_life(state: State, id: ReportId, life: Life) -> Life {
  var oldest = life
  if state.inbox.remembered_life(id) is some(known) { oldest.learn_from(known) }
  if state.cargo.remembered_life(id) is some(known) { oldest.learn_from(known) }
  oldest
}

// Copies a notice's waiting bundles from the cargo to the inbox, for as long as there's room.
fn unload(edit state: State, id: ReportId, now: HutTime, quota: Quota) {
  while state.cargo.first_waiting(id) is some(waiting) {
    if state.inbox.admit(waiting.bundle, waiting.life, now, quota) is :no_room { return }
    state.cargo.end_wait(waiting.parcel)
  }
}

// Unloads one change's worth of these notices, and returns how many it tried.
pub fn unload_some(edit state: State, ids: [ReportId], now: HutTime, quota: Quota) -> Size {
  var tried: Size = 0, copied = 0
  for id in ids.first_items(max_tried_at_once) {
    size = state.cargo.waiting_size(id)
    unload(edit state, id, now, quota)
    tried += 1
    copied += size - state.cargo.waiting_size(id)
    if copied >= max_bytes_at_once { break }
  }

  tried
}
