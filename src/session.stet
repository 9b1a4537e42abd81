// Runs a session with a neighbor. One task does all of a session's reading and writing.
import net
import tasks
import server/listener { Connection }
import server/saved_state
import ./age { HutTime, Life }
import ./backlog { Backlog }
import ./bundle
import ./cargo { Cargo }
import ./handshake { Role, Terms }
import ./hut { Hut }
import ./hut_clock { HutClock }
import ./itinerary { Itinerary }
import ./messages { Ack, Message, RefuseReason, Segment }
import ./receiver { Receiver, Transfer }
import ./sender { Outcome, Sender }
import ./state { State }

// How long a neighbor may be silent if it has turned keepalives off.
const idle_limit_without_keepalives = 10m

// Input is still read while a write waits, so that two huts that both send can't block each other.
const max_unread_input = 2 * handshake.max_segment_size

pub const options: listener.Options = listener.Options {
  idle_timeout: 2m,
  write_timeout: 2m,
  shutdown_timeout: 4s,
  files_per_connection: 0,
  memory_per_connection: 8 << 20,
}

// An ending session lets its transfers finish, but starts no more.
type Phase = open | ending | over

type Session {
  here: Hut,
  terms: Terms,
  receiver: Receiver,
  sender: Sender,
  itinerary: Itinerary,
  offered_life: Life? = none,  // what the latest transfer's age was taken from
  phase: Phase = :open,
  output: List<u8> = [],
  backlog: Backlog = Backlog(),
  last_heard: MonotonicTime,
  last_sent: MonotonicTime,
}
  // What's being sent begins just where the bytes that this neighbor is known to have end.
  claim @itinerary.neighbor == @terms.neighbor
  claim if @sender.load() is some(load) { @itinerary.reaches(load) }

pub fn run(edit connection: Connection, here: Hut, role: Role) {
  terms = handshake.open(edit connection, here, role) else return
  Log.line("session with {terms.neighbor} began")
  var session = Session(here, terms)
  session.note_input(connection.buffered_size(), here.clock.unsaved_time())
  loop {
    had_message = session.handle_next_message(edit connection)
    session.check_timers()
    session.begin_transfer()
    session.send_segments()

    // A write can wait for minutes, and doesn't say when it read. So what it reads is dated from
    // its start, which never makes a bundle younger.
    unread = connection.buffered_size()
    var arrived = here.clock.unsaved_time()
    session.flush(edit connection)
    if session.is_finished() { return }
    if not had_message and connection.buffered_size() == unread {
      session.wait(edit connection)
      arrived = here.clock.unsaved_time()
    }

    session.note_input(connection.buffered_size() - unread, arrived)
  }
}

// A session says its own goodbyes, since only it knows whether the handshake got far enough.
pub fn send_goodbye(_socket: net.Conn, _reason: listener.EndReason) {}

fn Session.new(here: Hut, terms: Terms) -> Session {
  Session {
    here,
    terms,
    receiver: Receiver(here.transfer_mru),
    sender: Sender(terms.segment_mru),
    itinerary: hut.new_itinerary(terms.neighbor, terms.transfer_mru),
    last_heard: Clock.monotonic(),
    last_sent: Clock.monotonic(),
  }
}

fn Session.is_finished(self) -> Bool {
  match @phase {
    :open => false
    :ending => not @receiver.is_busy() and not @sender.is_busy()
    :over => true
  }
}

// ## Output

fn Session.say(edit self, message: Message) { @output.append(message.encode()) }

fn Session.end_with(edit self, message: Message) {
  // Each side sends only one SESS_TERM.
  if @phase is :open or message is not :term(_, _) { @say(message) }
  @phase = :over
}

fn Session.flush(edit self, edit connection: Connection) {
  if @output.is_empty() { return }
  connection.send_while_reading(@output, max_unread_input)
  @output.clear()
  @last_sent = Clock.monotonic()
}

// ## Waiting

fn Session.idle_deadline(self) -> MonotonicTime {
  @last_heard + (@terms.keepalive.map(interval => interval * 2) else idle_limit_without_keepalives)
}

fn Session.keepalive_deadline(self) -> MonotonicTime {
  @terms.keepalive.map(interval => @last_sent + interval) else MonotonicTime.distant_future()
}

fn Session.check_timers(edit self) {
  if @phase is :over { return }
  if listener.is_draining() { return @end_with(handshake.term(:unknown)) }
  if Clock.monotonic() >= @idle_deadline() { return @end_with(handshake.term(:idle_timeout)) }
  if Clock.monotonic() >= @keepalive_deadline() { @say(:keepalive) }
}

fn Session.wait(edit self, edit connection: Connection) {
  var deadline = min(@idle_deadline(), @keepalive_deadline())
  if @can_offer() { deadline = min(deadline, @itinerary.resume_at) }
  after = if @can_offer() { @itinerary.last_seen } else { Int.max_value() }
  news = hut.watch_for_parcels(after) catch _ { fail listener.EndReason.aborted }

  connection.mark_idle()
  timeout = deadline - Clock.monotonic()
  _ = connection.wait_for_more_input_or(news.key, timeout, () => news.is_due()) catch reason {
    // A shutdown cancels this task, so the connection's own methods can't send any more.
    if @phase is :open and listener.is_draining() {
      _ = as_cleanup(() => Net.write(connection.socket, handshake.term(:unknown).encode()))
    }

    fail reason
  }
}

// ## Input

fn Session.note_input(edit self, size: Size, arrived: HutTime) {
  if size > 0 { @last_heard = Clock.monotonic() }
  @backlog.add(size, arrived)
}

// Returns false if no whole message has arrived.
fn Session.handle_next_message(edit self, edit connection: Connection) -> Bool {
  parsed = messages.parse(connection.buffered(), handshake.max_segment_size) catch problem {
    @end_with(handshake.last_word(problem))
    return false
  }

  (message, size) = parsed else {
    @backlog.join()
    return false
  }

  connection.skip(size)
  @handle(message, @backlog.remove(size))

  // Time spent waiting for the disk isn't the neighbor's silence.
  @last_heard = Clock.monotonic()
  true
}

fn Session.handle(edit self, message: Message, arrived: HutTime) {
  // Only the neighbor's answer to a transfer counts as taking it.
  claim before Session.settle(_, outcome, _) {
    (last Sender.acknowledge(_, ack) returned given and given == outcome and message == :ack(ack))
      or (last Sender.refuse(_, reason, id) returned answer
        and answer == outcome
        and message == :refuse(reason, id))
  }

  match message {
    :segment(segment) => @say(@answer(segment, arrived))
    :ack(ack) => @settle(@sender.acknowledge(ack), message)
    :refuse(reason, transfer) => @settle(@sender.refuse(reason, transfer), message)
    :keepalive => {}
    :term(reason, is_reply) => {
      if @phase is :open and not is_reply { @say(:term(reason, true)) }
      @phase = :ending
    }

    // The two sides no longer agree on where they are, so it's best to start again.
    :reject(_, _) => @end_with(handshake.term(:unknown))
    :init(_) => @say(:reject(:unexpected, message.code()))
  }
}

// ## Receiving

fn Session.answer(edit self, segment: Segment, arrived: HutTime) -> Message {
  // **Acknowledgments.** A last segment is acknowledged only if the hut has kept its bundle.
  claim if result is :ack(ack) and ack.is_end { Hut.receive returned :kept }

  // A neighbor would take this refusal for an acknowledgment.
  claim result is not :refuse(:completed, _)
  claim before Receiver.add(_, added, time, _) { added == segment and time == arrived }
  claim before Session.keep(_, kept) {
    last Receiver.add returned :complete(whole) and whole == kept
  }

  size = match @receiver.add(segment, arrived, @phase is :ending) {
    :partial(so_far) => so_far
    :complete(transfer) => {
      @keep(transfer) catch reason { return :refuse(reason, segment.transfer) }
      transfer.bytes.size
    }
    :refused(reason) => return :refuse(reason, segment.transfer)
    :unexpected => return :reject(:unexpected, Message.segment(segment).code())
  }

  :ack(Ack {
    is_start: segment.is_start,
    is_end: segment.is_end,
    transfer: segment.transfer,
    size: u64(size),
  })
}

fn Session.keep(self, transfer: Transfer) fails RefuseReason {
  claim before Hut.receive(_, arrival, _, arrived) {
    arrived == transfer.began
      and bundle.decode(transfer.bytes) returns decoded
      and decoded == arrival
  }

  arrival = bundle.decode(transfer.bytes) catch e {
    Log.line("refused a bundle from {@terms.neighbor}: expected {e.expected}")
    fail RefuseReason.not_acceptable
  }

  verdict = @here.receive(arrival, @terms.neighbor, transfer.began) catch e {
    Log.line("can't save a bundle from {@terms.neighbor}: {e}")
    fail RefuseReason.no_resources
  }

  if verdict is :kept { return }
  Log.line("refused a bundle from {@terms.neighbor}: {verdict}")
  fail if verdict is :no_room { RefuseReason.no_resources } else { RefuseReason.not_acceptable }
}

// ## Sending

// There'd be no way to remember what a neighbor with no ID has been given.
fn Session.can_offer(self) -> Bool {
  @phase is :open and not @sender.is_busy() and @terms.neighbor is not :nowhere
}

fn Session.begin_transfer(edit self) {
  claim before Sender.begin(_, offer) {
    last Hut.next_offer returned some(picked) and picked == offer
  }

  last_parcel = hut.last_parcel()
  if not @can_offer() or not @itinerary.has_more(last_parcel) { return }
  found = @here.next_offer(edit @itinerary) catch e {
    Log.line("can't forward while the hut's time can't be saved: {e}")
    return @itinerary.pause(last_parcel)
  }

  offer = found else return
  @offered_life = offer.life
  @sender.begin(offer)
}

fn Session.send_segments(edit self) {
  // **Expiry.** A segment is queued only if the store has just said that its parcel is alive.
  claim before Sender.next_segment(sender) {
    if sender.unsent_parcel() is some(parcel) {
      last HutClock.unsaved_time returned now
        and any saved_state.Database<State>.state(_) returned saved {
          saved.cargo.is_alive(parcel, now)
        }
    }
  }

  if @phase is :over { return }
  parcel = @sender.unsent_parcel() else return

  // The only way for a sender to call off a transfer is to end the session.
  has_wrong_age = @offered_life is some(life) and @here.was_corrected(parcel, life)
  if has_wrong_age or not @here.is_alive(parcel) { return @end_with(handshake.term(:unknown)) }
  while @sender.next_segment() is some(segment) { @say(:segment(segment)) }
}

fn Session.settle(edit self, outcome: Outcome, answer: Message) {
  proved require if outcome is :taken(load) { @itinerary.reaches(load) }
  proved require outcome is :nothing_yet | :unexpected or not @sender.is_busy()

  // **Custody.** The cargo is told that the neighbor has a byte only if it was already known to, or
  // has just acknowledged it. So a bundle is released only if that covers all that it lacked.
  claim before Cargo.hand_over(_, parcel, neighbor, taken) {
    outcome is :taken(load)
      and parcel == load.parcel
      and neighbor == old @terms.neighbor
      and load.part.start <= (old @itinerary).known(parcel)
      and taken == load.part.end
  }

  claim before Itinerary.note_taken(_, load, _) { outcome == :taken(load) }

  match outcome {
    :nothing_yet => {}
    :taken(load) => @itinerary.note_taken(load, () => {
      @here.hand_over(load.parcel, @terms.neighbor, load.part.end)
    }) catch e {
      Log.line("can't record a transfer to {@terms.neighbor}, so it will be sent again: {e}")
    }
    :postponed(load) => @itinerary.note_postponed(load)
    :declined(load) => @itinerary.note_declined(load)
    :unexpected => @say(:reject(:unexpected, answer.code()))
  }
}
