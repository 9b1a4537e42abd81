// Sends a session's outgoing transfers, one at a time (RFC 9174, section 5.2).
import ./forwarding { Load, Offer }
import ./messages { Ack, Extension, RefuseReason, Segment }

// Small segments let acknowledgments and keepalives through on a slow link.
const max_segment_size = 16 << 10
const max_unacknowledged_segments = 8

data Transfer { id: u64, load: Load, bytes: List<u8>, sent: Size = 0, acknowledged: Size = 0 }

pub type Sender { segment_size: Size, next_id: u64 = 0, transfer: Transfer? = none }

// What an acknowledgment or a refusal comes to.
pub type Outcome =
  | nothing_yet
  | taken(Load)
  | postponed(Load)  // The neighbor may want it later.
  | declined(Load)
  | unexpected

pub fn Sender.new(segment_mru: u64) -> Sender {
  Sender { segment_size: Size(min(segment_mru, max_segment_size)) }
}

pub fn Sender.is_busy(self) -> Bool { @transfer is not none }

pub spec fn Sender.load(self) -> Load? { @transfer?.load }

pub fn Sender.begin(edit self, offer: Offer) {
  require not @is_busy()
  claim @transfer is some(transfer)
    and transfer.bytes == offer.bundle.encode()
    and transfer.load == offer.load

  @transfer = Transfer { id: @next_id, load: offer.load, bytes: offer.bundle.encode() }
  @next_id += 1
}

// The parcel that's being sent, if any of its transfer has yet to go.
pub fn Sender.unsent_parcel(self) -> Int? {
  transfer = try @transfer
  if transfer.sent < transfer.bytes.size { transfer.load.parcel } else { none }
}

// Returns none if there's nothing to send until the neighbor has answered.
pub fn Sender.next_segment(edit self) -> Segment? {
  claim if result is not none { (old self).unsent_parcel() is not none }

  edit transfer = @transfer else return none
  rest = transfer.bytes[transfer.sent..]
  if rest.is_empty() { return none }
  if transfer.sent - transfer.acknowledged >= max_unacknowledged_segments * @segment_size {
    return none
  }

  var segment = Segment {
    is_start: transfer.sent == 0,
    is_end: rest.size <= @segment_size,
    transfer: transfer.id,
    bytes: rest.first_items(@segment_size),
  }

  if segment.is_start and not segment.is_end {
    value = concat([u64(transfer.bytes.size).be_bytes()])
    segment.extensions = [Extension { is_critical: false, kind: messages.transfer_length, value }]
  }

  transfer.sent += segment.bytes.size
  segment
}

pub fn Sender.acknowledge(edit self, ack: Ack) -> Outcome {
  // Only a final acknowledgment of every byte of this transfer counts as taking it.
  claim if result is :taken(load) {
    old @transfer is some(was)
      and load == was.load
      and ack.is_end
      and ack.transfer == was.id
      and ack.size == was.bytes.size
  }

  if not @is_current(ack.transfer) { return @outcome_of_stray(ack.transfer) }
  edit transfer = @transfer else never
  if ack.size > u64(transfer.sent) { return :unexpected }
  if not ack.is_end {
    transfer.acknowledged = max(transfer.acknowledged, Size(ack.size))
    return :nothing_yet
  }

  if Size(ack.size) != transfer.bytes.size { return :unexpected }
  load = transfer.load
  @transfer = none
  :taken(load)
}

pub fn Sender.refuse(edit self, reason: RefuseReason, id: u64) -> Outcome {
  // The only refusal that counts as taking a transfer is the one that says "I have it already".
  claim if result is :taken(load) {
    reason is :completed and old @transfer is some(was) and was.id == id and load == was.load
  }

  if not @is_current(id) { return @outcome_of_stray(id) }
  transfer = @transfer.take() else never
  match reason {
    :completed => :taken(transfer.load)
    :not_acceptable | :extension_failure => :declined(transfer.load)
    :unknown | :no_resources | :retransmit | :session_terminating => :postponed(transfer.load)
  }
}

fn Sender.is_current(self, id: u64) -> Bool { @transfer is some(transfer) and transfer.id == id }

// A neighbor refuses each segment that was already on its way, so answers can outlast a transfer.
fn Sender.outcome_of_stray(self, id: u64) -> Outcome {
  if id < @next_id { :nothing_yet } else { :unexpected }
}
