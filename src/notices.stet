// Notices, which a hut holds in both its inbox and its cargo. This keeps the two in step.
import ./admission { Quota, ReportId, Verdict }
import ./age { HutTime, Life }
import ./bundle { Bundle }
import ./endpoint { Endpoint }
import ./forwarding
import ./state { State }

// The verdict is the cargo's, or the inbox's for a bundle with no hops left.
pub fn admit(
  edit state: State,
  arrival: Bundle,
  sender: Endpoint,
  life: Life,
  now: HutTime,
  quota: Quota,
) -> Verdict {
  if not state.inbox.is_acceptable(arrival, life) or state.cargo.contradicts(arrival, life) {
    return :unacceptable
  }

  id = admission.report_id(arrival.primary)
  oldest = oldest_life(state, id, life)
  if not forwarding.has_hops_left(arrival) {
    state.cargo.learn_age(id, oldest)
    return state.inbox.admit(arrival, oldest, now, quota)
  }

  verdict = state.cargo.admit(arrival, sender, oldest, now, quota)
  if verdict is :unacceptable { return verdict }
  _ = state.inbox.admit(arrival, oldest, now, quota)
  verdict
}

// An earlier copy may have reached only the inbox, or only the cargo.
fn oldest_life(state: State, id: ReportId, life: Life) -> Life {
  var oldest = life
  if state.inbox.remembered_life(id) is some(known) { oldest.learn_from(known) }
  if state.cargo.remembered_life(id) is some(known) { oldest.learn_from(known) }
  oldest
}
