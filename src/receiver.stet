// Joins the segments of a session's incoming transfers (RFC 9174, section 5.2).
import ./age { HutTime }
import ./messages { Extension, RefuseReason, Segment }

// `began` is when its first byte was seen, since a bundle also ages while it crosses a slow link.
pub data Transfer { id: u64, began: HutTime, promised_size: u64?, bytes: List<u8> = [] }

// Segments may still be on their way when a transfer is refused, and each is refused in turn.
type Progress = idle | receiving(Transfer) | refusing(id: u64, RefuseReason)

pub type Receiver { max_size: Size, progress: Progress = :idle }
  claim @progress is not :refusing(_, :completed)

pub type Step = partial(size: Size) | complete(Transfer) | refused(RefuseReason) | unexpected

pub fn Receiver.new(max_size: Size) -> Receiver { Receiver { max_size } }

pub fn Receiver.is_busy(self) -> Bool { @progress is :receiving(_) }

spec fn Receiver.leads_to(self, transfer: Transfer, segment: Segment, arrived: HutTime) -> Bool {
  if segment.is_start {
    return transfer.began == arrived and transfer.bytes == segment.bytes
  }

  @progress is :receiving(was)
    and was.id == segment.transfer
    and transfer.began == was.began
    and transfer.bytes == was.bytes + segment.bytes
}

// A first segment abandons any transfer that's unfinished.
pub fn Receiver.add(edit self, segment: Segment, arrived: HutTime, is_ending: Bool) -> Step {
  claim if result is :partial(_) { not segment.is_end }
  claim if result is :complete(transfer) { segment.is_end and transfer.id == segment.transfer }
  claim result is not :refused(:completed)

  // A transfer is its segments' bytes in order, and dates from the first of them.
  claim if result is :complete(transfer) { (old self).leads_to(transfer, segment, arrived) }
  claim if result is :partial(_) {
    @progress is :receiving(transfer) and (old self).leads_to(transfer, segment, arrived)
  }

  @extend(segment, arrived, is_ending) catch reason {
    @progress = :refusing(segment.transfer, reason)
    :refused(reason)
  }
}

fn Receiver.extend(edit self, segment: Segment, arrived: HutTime, is_ending: Bool) -> Step {
  if segment.is_start {
    if is_ending { fail RefuseReason.session_terminating }
    promised_size = read_promised_size(segment.extensions)
    @progress = :receiving(Transfer { id: segment.transfer, began: arrived, promised_size })
  }

  if @progress is :refusing(id, reason) and id == segment.transfer { fail reason }
  if not (@progress is :receiving(current) and current.id == segment.transfer) {
    return :unexpected
  }

  :receiving(taken) = replace(edit @progress, :idle) else never
  var transfer = taken
  size = transfer.bytes.size + segment.bytes.size
  if size > @max_size { fail RefuseReason.no_resources }
  if transfer.promised_size is some(promised) {
    if promised > u64(@max_size) { fail RefuseReason.no_resources }
    if size > Int(promised) or (segment.is_end and size < Int(promised)) {
      fail RefuseReason.not_acceptable
    }
  }

  transfer.bytes.extend(segment.bytes)
  if segment.is_end { return :complete(transfer) }
  @progress = :receiving(transfer)
  :partial(size)
}

fn read_promised_size(extensions: [Extension]) -> u64? {
  var size: u64? = none
  for extension in extensions {
    if extension.kind == messages.transfer_length {
      if size is not none or extension.value.size != 8 { fail RefuseReason.extension_failure }
      size = extension.value.be64(0)
    } else if extension.is_critical {
      fail RefuseReason.extension_failure
    }
  }

  size
}
