// Notices, which a hut holds in both its inbox and its cargo. This keeps the two in step.
import ./admission { Quota, ReportId, Verdict }
import ./age { HutTime, Life }
import ./bundle { Bundle }
import ./cargo { Cargo }
import ./endpoint { Endpoint }
import ./forwarding
import ./inbox { Inbox }
import ./state { State }

// Other changes wait while notices are copied to the inbox, so that stops at either of these.
const max_tried_at_once = 1000
const max_bytes_at_once = 4 << 20

// Whether the hut has this part of a notice, which is alive and no younger than `life`.
pub spec fn has_kept(state: State, arrival: Bundle, life: Life, now: HutTime) -> Bool {
  id = admission.report_id(arrival.primary)
  if forwarding.has_hops_left(arrival) {
    state.cargo.carries(arrival) and lives_on(state.cargo.remembered_life(id), life, now)
  } else {
    state.inbox.has_had(arrival) and lives_on(state.inbox.remembered_life(id), life, now)
  }
}

spec fn lives_on(stored: Life?, life: Life, now: HutTime) -> Bool {
  stored is some(it) and age.is_no_younger(it, life) and not it.has_expired(now)
}

// What the store's rules need of each change here.
pub spec fn is_sound_change(state: State, before: State) -> Bool {
  state.is_valid()
    and state.inbox.has_only_gathered_since(before.inbox)
    and state.cargo.has_ages_of(before.cargo)
}

// The verdict is the cargo's, or the inbox's for a bundle with no hops left.
pub fn admit(
  edit state: State,
  arrival: Bundle,
  sender: Endpoint,
  life: Life,
  now: HutTime,
  quota: Quota,
) -> Verdict {
  spec was_valid = (old state).is_valid()
  spec id = admission.report_id(arrival.primary)
  claim if was_valid { is_sound_change(state, old state) }
  claim state.cargo.has_all_of(old state.cargo)
  claim if (old state).has_expired(id, now) { result is :expired and identical(state, old state) }

  // **Keeping.** A notice that's kept is carried, or with no hops left is in the inbox.
  claim if was_valid and result is :kept and admission.kind(arrival.primary) is :notice {
    has_kept(state, arrival, life, now)
  }

  // **One age,** whichever of the two had the notice before, and whichever has room for it now.
  claim if was_valid and (old state).has_one_age(id) { state.has_one_age(id) }

  // What the inbox can't accept isn't carried.
  claim if not (old state).inbox.is_acceptable(arrival, life) {
    result is :expired | :unacceptable and identical(state, old state)
  }

  id = admission.report_id(arrival.primary)
  if state.has_expired(id, now) { return :expired }
  if not state.inbox.is_acceptable(arrival, life) or state.cargo.contradicts(arrival, life) {
    return :unacceptable
  }

  oldest = oldest_life(state, id, life)
  if not forwarding.has_hops_left(arrival) {
    state.cargo.learn_age(id, oldest)
    return deliver(edit state, arrival, oldest, now, quota)
  }

  verdict = state.cargo.admit(arrival, sender, oldest, now, quota)
  if verdict is not :unacceptable { _ = deliver(edit state, arrival, oldest, now, quota) }
  verdict
}

// The pieces that wait go in first, since the first to arrive wins where two disagree.
fn deliver(edit state: State, arrival: Bundle, life: Life, now: HutTime, quota: Quota) -> Verdict {
  spec was_valid = (old state).is_valid()
  spec id = admission.report_id(arrival.primary)
  claim state.cargo.carries_the_same(old state.cargo)
  claim if was_valid { is_sound_change(state, old state) }
  claim if was_valid and result is :kept {
    state.inbox.has_had(arrival) and lives_on(state.inbox.remembered_life(id), life, now)
  }

  claim if was_valid
      and (old state).cargo.remembered_life(id) == life
      and (old state).inbox.is_acceptable(arrival, life)
      and ((old state).inbox.remembered_life(id)?.joined(life) else life) == life {
    state.inbox.remembered_life(id) is none or state.inbox.remembered_life(id) == life
  }

  unload(edit state, admission.report_id(arrival.primary), now, quota)
  spec so_far = state.inbox
  verdict = state.inbox.admit(arrival, life, now, quota)
  proof {
    if was_valid {
      inbox.gathering_adds_up(old state.inbox, so_far, state.inbox)
    }
  }

  verdict
}

// An earlier copy may have reached only the inbox, or only the cargo.
fn oldest_life(state: State, id: ReportId, life: Life) -> Life {
  var oldest = life
  if state.inbox.remembered_life(id) is some(known) { oldest.learn_from(known) }
  if state.cargo.remembered_life(id) is some(known) { oldest.learn_from(known) }
  oldest
}

// Whether the inbox has begun no other report, and this one has learned at most the cargo's age.
spec fn has_unloaded_only(id: ReportId, state: State, before: State) -> Bool {
  life = state.inbox.remembered_life(id)
  is_sound_change(state, before)
    and (life == before.inbox.remembered_life(id)
      or (before.cargo.remembered_life(id) is some(carried)
        and life == (before.inbox.remembered_life(id)?.joined(carried) else carried)))
    and every other: ReportId {
      if other != id and before.inbox.remembered_life(other) is none {
        state.inbox.remembered_life(other) is none
      }
    }
}

// Copies a notice's waiting bundles from the cargo to the inbox, for as long as there's room.
fn unload(edit state: State, id: ReportId, now: HutTime, quota: Quota) {
  claim state.cargo.carries_the_same(old state.cargo)
  claim if (old state).is_valid() { has_unloaded_only(id, state, old state) }

  // **Waiting** ends only once the inbox has had the bundle, and goes on only for lack of room.
  claim before Cargo.end_wait(_, number) {
    last Cargo.first_waiting returned some(found)
      and found.parcel == number
      and last Inbox.admit(_, given, life, _, _) returned verdict
      and given == found.bundle
      and life == found.life
      and verdict is not :no_room
  }

  claim if state.cargo.has_waiting(id) { last Inbox.admit returned :no_room }

  while state.cargo.first_waiting(id) is some(waiting) {
    invariant if (old state).is_valid() { has_unloaded_only(id, state, old state) }

    spec so_far = state.inbox
    answer = state.inbox.admit(waiting.bundle, waiting.life, now, quota)
    proof {
      if (old state).is_valid() {
        inbox.gathering_adds_up(old state.inbox, so_far, state.inbox)
      }
    }

    if answer is :no_room { return }
    state.cargo.end_wait(waiting.parcel)
  }
}

// Unloads one change's worth of these notices, and returns how many it tried.
pub fn unload_some(edit state: State, ids: [ReportId], now: HutTime, quota: Quota) -> Size {
  claim state.cargo.carries_the_same(old state.cargo)
  claim if (old state).is_valid() { is_sound_change(state, old state) }

  was_known =
    ids.first_items(max_tried_at_once).map(id => state.inbox.remembered_life(id) is not none)
  var copied = 0
  for i, id in ids[..was_known.size] {
    invariant if (old state).is_valid() { is_sound_change(state, old state) }

    if copied >= max_bytes_at_once { return i }

    // An expired receipt may have given up its row, and the same change mustn't open it again.
    if was_known[i] and state.inbox.remembered_life(id) is none { continue }
    size = state.cargo.waiting_size(id)
    spec so_far = state.inbox
    unload(edit state, id, now, quota)
    proof {
      if (old state).is_valid() {
        inbox.gathering_adds_up(old state.inbox, so_far, state.inbox)
      }
    }

    copied += size - state.cargo.waiting_size(id)
  }

  was_known.size
}
