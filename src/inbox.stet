// Notices and the reports for this hut, from their first piece until they're gone.
import server/store
import ./admission { Kind, Quota, ReportId, Verdict }
import ./age { HutTime, Life }
import ./bundle { Bundle }
import ./downtime { Batch, Shift }
import ./pieces { Contents, Pieces }
import ./reassembly { Span }

// Other changes wait while expired reports are cleared away, so that stops at either of these.
const max_closed_at_once = 1000
const max_pieces_cleared_at_once = 100_000

// A report only ever moves to a later stage. It's closed once it's deleted or has expired.
type Stage = gathering(received: Size) | delivered(number: Int) | closed

// This outlasts its report, so that a late copy isn't delivered again, or after it has expired.
data Receipt { life: Life, size: Size, stage: Stage, kind: Kind = :ordinary }

data ReceiptIndexes {
  number: store.Index<Int>,
  open_until: store.Index<Int>,
  closed_until: store.Index<Int>,
  reserved: store.Index<Int>,
}

ReceiptIndexes is store.Indexes<ReportId, Receipt> {
  fn add_keys(edit self, _id: ReportId, receipt: Receipt) {
    if receipt.stage is :closed { return @closed_until.add(receipt.life.deadline()) }
    if receipt.stage is :delivered(number) { @number.add_unique(number) }
    @open_until.add(receipt.life.deadline())

    // Room for the whole report is set aside at once, so that half-gathered ones can't jam.
    @reserved.add_amount(0, receipt.size)
  }
}

pub type Inbox {
  receipts: store.Table<ReportId, Receipt, store.InMemory, ReceiptIndexes> = store.Table(),
  pieces: Pieces = store.Table(),
  reports: store.Table<Int, Contents> = store.Table(),
  last_number: Int = 0,
}

pub Inbox is store.Tables

pub fn Inbox.new() -> Inbox { Inbox {} }

// ## What every change keeps true

// Each receipt tells the truth about its report's bytes, and no two share a number.
pub spec fn Inbox.is_valid(self) -> Bool {
  (every id: ReportId { @is_described(id, @receipts.row(id)) }) and every a: ReportId, b: ReportId {
    if @number_of(a) is some(number) and @number_of(b) == number { a == b }
  }
}

spec fn Inbox.is_described(self, id: ReportId, receipt: Receipt?) -> Bool {
  Receipt { size, stage, .. } = receipt else return pieces.has_none(@pieces, id)
  match stage {
    :gathering(received) => {
      received < size <= admission.max_report_size
        and received == pieces.count(@pieces, id, size)
        and pieces.are_sound(@pieces, id, size)
    }
    :delivered(number) => {
      number <= @last_number
        and @reports.row(number)?.bytes.size == size
        and pieces.has_none(@pieces, id)
    }
    :closed => pieces.has_none(@pieces, id)
  }
}

spec fn Inbox.number_of(self, id: ReportId) -> Int? {
  if @receipts.row(id)?.stage is some(:delivered(number)) { number } else { none }
}

// Whether the inbox remembers that this report has expired.
pub fn Inbox.has_expired(self, id: ReportId, now: HutTime) -> Bool {
  @receipts.get(id) is some(receipt) and receipt.life.has_expired(now)
}

pub fn Inbox.remembered_kind(self, id: ReportId) -> Kind? { @receipts.get(id)?.kind }

pub fn Inbox.remembered_life(self, id: ReportId) -> Life? { @receipts.get(id)?.life }

// Whether every row is taken, and none just to remember that a report has expired.
spec fn Inbox.has_no_row(self, now: HutTime, quota: Quota) -> Bool {
  @receipts.count_in(:all) >= quota.rows and every id: ReportId {
    if @receipts.row(id)?.stage == :closed { not @has_expired(id, now) }
  }
}

// Whether a report's receipt and bytes are as they were.
spec fn Inbox.is_unchanged(self, before: Inbox, id: ReportId) -> Bool {
  @receipts.row(id) == before.receipts.row(id)
    and pieces.agree_on(@pieces, before.pieces, id)
    and if @number_of(id) is some(number) { @reports.row(number) == before.reports.row(number) }
}

// Whether reports have only aged, grown and been delivered, or been forgotten once closed.
pub spec fn Inbox.has_only_gathered_since(self, before: Inbox) -> Bool {
  (every id: ReportId {
    if before.receipts.row(id) is some(was) {
      match @receipts.row(id) {
        some(receipt) => receipt.follows(was)
        none => was.stage is :closed
      }
    }
  })
    and every number: Int {
      @reports.row(number) == before.reports.row(number)
        or (before.reports.row(number) is none and any id: ReportId {
          @number_of(id) == number and before.receipts.row(id)?.stage is none | some(:gathering(_))
        })
    }
}

spec fn Receipt.follows(self, was: Receipt) -> Bool {
  @size == was.size
    and @kind == was.kind
    and @life.lifetime_ms == was.life.lifetime_ms
    and @life.born <= was.life.born
    and if was.stage is :gathering(_) { @stage is not :closed } else { @stage == was.stage }
}

// Two such steps make one, unless the second begins a report that the first forgot.
pub proof fn gathering_adds_up(first: Inbox, second: Inbox, third: Inbox) {
  require second.has_only_gathered_since(first), third.has_only_gathered_since(second)
  require every id: ReportId {
    if first.remembered_life(id) is not none and second.remembered_life(id) is none {
      third.remembered_life(id) is none
    }
  }

  claim third.has_only_gathered_since(first)
}

// ## Arrivals

// Whether the inbox has this byte of a report, in a piece or in the report that a warden reads.
pub spec fn Inbox.has_byte(self, id: ReportId, at: Size, byte: u8) -> Bool {
  if @number_of(id) is some(number) {
    @reports.row(number) is some(report) and report.bytes.get(at) == byte
  } else {
    pieces.has_byte(@pieces, id, at, byte)
  }
}

// Whether it would still take this byte of a report.
spec fn Inbox.lacks(self, id: ReportId, at: Size) -> Bool {
  @receipts.row(id)?.stage is none | some(:gathering(_)) and not pieces.is_present(@pieces, id, at)
}

// Whether it has each of this bundle's positions in its report, or has finished with that.
pub spec fn Inbox.has_had(self, arrival: Bundle) -> Bool {
  every at: Size, byte: u8 {
    if brings(arrival, at, byte) { not @lacks(admission.report_id(arrival.primary), at) }
  }
}

spec fn brings(arrival: Bundle, at: Size, byte: u8) -> Bool {
  arrival.payload.get(at - arrival.place().offset) == byte
}

// Whether the report has a receipt, and is alive by the oldest of its pieces. Its bytes are those
// that were here before, and all of the arrival's that it lacked.
pub spec fn Inbox.has_kept(self, before: Inbox, arrival: Bundle, life: Life, now: HutTime) -> Bool {
  id = admission.report_id(arrival.primary)
  @receipts.row(id) is some(receipt)
    and receipt.size == arrival.place().total
    and receipt.kind == admission.kind(arrival.primary)
    and receipt.life.lifetime_ms == life.lifetime_ms
    and receipt.life.born == min(life.born, before.receipts.row(id)?.life.born else life.born)
    and not receipt.life.has_expired(now)
    and every at: Size, byte: u8 {
      @has_byte(id, at, byte)
        == (before.has_byte(id, at, byte) or (before.lacks(id, at) and brings(arrival, at, byte)))
    }
}

// Whether it's too large, is a status report, or contradicts its report's receipt.
spec fn Inbox.is_unfit(self, arrival: Bundle, life: Life) -> Bool {
  size = arrival.place().total
  size > admission.max_report_size
    or arrival.primary.is_admin_record()
    or (@receipts.row(admission.report_id(arrival.primary)) is some(known)
      and (known.size != size
        or known.kind != admission.kind(arrival.primary)
        or known.life.lifetime_ms != life.lifetime_ms))
}

// Whether there's no room for its loose pieces, or it's of a new report that there's no room for.
spec fn Inbox.lacks_room(self, arrival: Bundle, now: HutTime, quota: Quota) -> Bool {
  id = admission.report_id(arrival.primary)
  size = arrival.place().total
  not (@is_finished_by(id, arrival, size) or @has_room_for_pieces(id, arrival, quota))
    or (@receipts.row(id) is none
      and (@reserved_size() + size > quota.bytes or @has_no_row(now, quota)))
}

// There's room for a loose piece for each report, and another for each 512 bytes.
spec fn Inbox.has_room_for_pieces(self, id: ReportId, arrival: Bundle, quota: Quota) -> Bool {
  start = arrival.place().offset
  @pieces.count_in(:all)
      + pieces.gaps(@pieces, id, Span { start, end: start + arrival.payload.size }).size
    <= quota.rows + quota.bytes / 512
}

spec fn Inbox.is_finished_by(self, id: ReportId, arrival: Bundle, size: Size) -> Bool {
  every at in 0..size {
    pieces.is_present(@pieces, id, at) or 0 <= at - arrival.place().offset < arrival.payload.size
  }
}

// Whether it's fit for a warden, and agrees with what's known of its report.
pub fn Inbox.is_acceptable(self, arrival: Bundle, life: Life) -> Bool {
  claim result == not @is_unfit(arrival, life)

  // Status reports aren't supported, and mean nothing to a warden.
  size = arrival.place().total
  if size > admission.max_report_size or arrival.primary.is_admin_record() { return false }
  known = @receipts.get(admission.report_id(arrival.primary)) else return true
  known.size == size
    and known.kind == admission.kind(arrival.primary)
    and known.life.lifetime_ms == life.lifetime_ms
}

pub fn Inbox.admit(edit self, arrival: Bundle, life: Life, now: HutTime, quota: Quota) -> Verdict {
  require arrival.place().offset + arrival.payload.size <= arrival.place().total

  spec was_valid = (old self).is_valid()
  spec id = admission.report_id(arrival.primary)
  claim if was_valid { @is_valid() }

  // **The verdict.** A bundle is refused if it's unfit or its report has expired, and otherwise
  // only for lack of room.
  spec is_too_late = life.has_expired(now) or (old self).has_expired(id, now)
  claim (result is :unacceptable) == (old self).is_unfit(arrival, life)
  claim (result is :expired) == (is_too_late and result is not :unacceptable)
  claim if was_valid and result is :no_room { (old self).lacks_room(arrival, now, quota) }

  // **Keeping.** A bundle is kept only if its bytes are here, or have been before.
  claim if was_valid and result is :kept {
    @has_kept(old self, arrival, life, now) and @has_had(arrival)
  }

  // **Refusing** stores no byte, delivers nothing and sets no room aside.
  claim if result is not :kept {
    identical(self, Inbox { ..old self, receipts: @receipts })
      and if (old @receipts).row(id) is none and @receipts.row(id) is some(new) {
        new.stage is :closed and new.life.has_expired(now)
      }
  }

  // **The oldest age counts,** even from a bundle that's refused. But an unfit one changes nothing.
  claim if result is :unacceptable {
    identical(self, old self)
  } else if (old self).remembered_life(id) is some(was) {
    @remembered_life(id) is some(it)
      and it == was.joined(life)
      and it.born == min(life.born, was.born)
      and it.lifetime_ms == life.lifetime_ms
  } else {
    @remembered_life(id) is none or @remembered_life(id) == life
  }

  // **Expiry is remembered,** if there's a row for it.
  claim if result is :expired {
    @has_expired(id, now) or ((old @receipts).row(id) is none and (old self).has_no_row(now, quota))
  }

  // **Nothing goes back,** and no other report is begun, or is touched unless it has expired.
  claim @has_only_gathered_since(old self)
  claim every other: ReportId {
    if other != id {
      (if (old @receipts).row(other) is none { @receipts.row(other) is none })
        and if was_valid {
          @is_unchanged(old self, other) or (old self).has_expired(other, now)
        }
    }
  }

  if not @is_acceptable(arrival, life) { return :unacceptable }
  id = admission.report_id(arrival.primary)
  size = arrival.place().total
  kind = admission.kind(arrival.primary)
  known = @receipts.get(id)
  var receipt = known else {
    if life.has_expired(now) {
      if @make_row(now, quota) {
        @receipts.put(id, Receipt { life, size, stage: :closed, kind })
      }

      return :expired
    }

    if @reserved_size() + size > quota.bytes or not @make_row(now, quota) { return :no_room }
    Receipt { life, size, stage: :gathering(0), kind }
  }

  receipt.life.learn_from(life)
  verdict: Verdict = match receipt.stage {
    _ if receipt.life.has_expired(now) => :expired
    :gathering(received) => @gather(id, edit receipt, received, arrival, quota)
    :delivered(_) | :closed => :kept
  }

  // Even a piece that's refused can show that a known report is older.
  if verdict is :kept or known is not none { @receipts.put(id, receipt) }
  verdict
}

// A receipt is forgotten only when its row is needed, and its report has expired.
fn Inbox.make_row(edit self, now: HutTime, quota: Quota) -> Bool {
  claim result or (old self).has_no_row(now, quota)
  claim every id: ReportId {
    @receipts.row(id) == (old @receipts).row(id)
      or (@receipts.row(id) is none
        and (old @receipts).row(id) is some(was)
        and was.stage is :closed
        and was.life.has_expired(now))
  }

  if @receipts.size() < quota.rows { return true }
  oldest = @receipts.all_by(it => it.closed_until).before(now).limit(1).keys()
  for id in oldest { @receipts.remove(id) }
  not oldest.is_empty()
}

fn Inbox.reserved_size(self) -> Size { @receipts.sum_by(it => it.reserved, 0) }

fn Inbox.gather(
  edit self,
  id: ReportId,
  edit receipt: Receipt,
  received: Size,
  arrival: Bundle,
  quota: Quota,
) -> Verdict {
  spec size = old receipt.size
  spec was_valid = arrival.place().offset + arrival.payload.size
      <= size
      <= admission.max_report_size
    and received == pieces.count(old @pieces, id, size)
    and pieces.are_sound(old @pieces, id, size)
  claim receipt.size == size and receipt.life == old receipt.life
  claim every other: ReportId {
    if other != id { pieces.agree_on(@pieces, old @pieces, other) }
  }

  claim if result is not :kept {
    result is :no_room and identical(self, old self) and receipt == old receipt
  }

  claim if was_valid and (old self).is_finished_by(id, arrival, size) { result is :kept }
  claim if was_valid and (old self).has_room_for_pieces(id, arrival, quota) { result is :kept }
  claim if result is :kept and was_valid { @is_described(id, receipt) }
  claim if result is :kept and was_valid and receipt.stage is :gathering(_) {
    every at: Size, byte: u8 {
      if brings(arrival, at, byte) { pieces.is_present(@pieces, id, at) }
    }
  }

  claim if result is :kept {
    match receipt.stage {
      :gathering(_) => identical(@reports, old @reports) and @last_number == old @last_number
      :delivered(number) => number == @last_number == old @last_number + 1
        and @reports.differs_only_at(old @reports, number)
        and (old @reports).row(number) is none
      :closed => false
    }
  }

  claim if result is :kept and was_valid {
    every at: Size, byte: u8 {
      (if receipt.stage is :delivered(number) {
        @reports.row(number) is some(report) and report.bytes.get(at) == byte
      } else {
        pieces.has_byte(@pieces, id, at, byte)
      })
        == (pieces.has_byte(old @pieces, id, at, byte)
          or (not pieces.is_present(old @pieces, id, at) and brings(arrival, at, byte)))
    }
  }

  offset = arrival.place().offset
  wanted = Span { start: offset, end: offset + arrival.payload.size }
  gaps = pieces.gaps(@pieces, id, wanted)
  total = received + gaps.sum(gap => gap.end - gap.start)
  is_whole = total == receipt.size

  // **The running count** says that the report is whole exactly when every byte of it is present.
  prove if was_valid { is_whole == @is_finished_by(id, arrival, size) } by {
    pieces.count_with_gaps(@pieces, id, wanted, gaps, size)
  }

  if not is_whole and @pieces.size() + gaps.size > quota.max_pieces() { return :no_room }

  pieces.fill(edit @pieces, id, offset, arrival.payload, gaps, proof_only(receipt.size))

  // So `deliver` finds every byte, and doesn't reach its panic.
  prove if was_valid and is_whole { pieces.count(@pieces, id, size) == size }
  receipt.stage = if is_whole { :delivered(@deliver(id, receipt.size)) } else { :gathering(total) }
  :kept
}

// Returns the report's number in the inbox.
fn Inbox.deliver(edit self, id: ReportId, size: Size) -> Int {
  claim result == @last_number == old @last_number + 1
  claim @reports.differs_only_at(old @reports, result) and (old @reports).row(result) is none
  claim pieces.has_none(@pieces, id)
  claim every other: ReportId {
    if other != id { pieces.agree_on(@pieces, old @pieces, other) }
  }

  claim @reports.row(result) is some(report)
    and report.bytes.size == size
    and if pieces.are_sound(old @pieces, id, size) {
      every at: Size, byte: u8 {
        (report.bytes.get(at) == byte) == pieces.has_byte(old @pieces, id, at, byte)
      }
    }

  bytes = pieces.assemble(@pieces, id, size) else panic("the pieces were counted and don't overlap")
  pieces.remove(edit @pieces, id)
  @last_number += 1
  @reports.insert(@last_number, Contents { bytes })
  @last_number
}

// **Whole reports.** One that's open has been delivered exactly when every byte of it is here.
pub proof fn is_delivered_when_whole(inbox: Inbox, id: ReportId) {
  require inbox.is_valid()
  claim if inbox.receipts.row(id) is some(receipt) and receipt.stage is not :closed {
    (receipt.stage is :delivered(_)) == every at in 0..receipt.size {
      any byte: u8 { inbox.has_byte(id, at, byte) }
    }
  }

  if inbox.receipts.row(id) is some(receipt) { pieces.full_count(inbox.pieces, id, receipt.size) }
  if inbox.number_of(id) is some(number) and inbox.reports.row(number) is some(report) {
    prove every at in 0..report.bytes.size { inbox.has_byte(id, at, report.bytes[at]) }
  }
}

// ## Reading

pub data Report { number: Int, kind: Kind, source: Text, age_ms: u64, size: Size, bytes: List<u8> }

// Whether it has been delivered and hasn't expired, and has its receipt's kind and age.
spec fn Inbox.is_alive(self, report: Report, now: HutTime) -> Bool {
  any id: ReportId {
    @receipts.row(id) is some(receipt)
      and receipt.stage == :delivered(report.number)
      and receipt.kind == report.kind
      and not receipt.life.has_expired(now)
      and report.age_ms == now - receipt.life.born
  }
}

// A report's number, if it has been delivered and is alive.
spec fn Inbox.readable_number(self, id: ReportId, now: HutTime) -> Int? {
  life = try @receipts.row(id)?.life
  if life.born <= now and not life.has_expired(now) { @number_of(id) } else { none }
}

// Returns a report with at most its first `max_bytes`, or none if it's gone or has expired.
pub fn Inbox.report(self, number: Int, now: HutTime, max_bytes: Size) -> Report? {
  claim if result is some(report) { @is_alive(report, now) }

  claim if result is some(report) {
    report.number == number
      and @reports.row(number) is some(whole)
      and report.bytes == whole.bytes.first_items(max_bytes)
  }

  // A report that has been delivered can be read for as long as it lives.
  claim every id: ReportId {
    if @is_valid() and @readable_number(id, now) == number {
      result is some(report) and report.source == id.source
    }
  }

  (id, receipt) = try @receipts.find(it => it.number, number)
  age_ms = try receipt.life.age_at(now)
  bytes = @reports.read(number, contents => copy contents.bytes.first_items(max_bytes))
    else panic("a delivered report has contents")
  Report { number, kind: receipt.kind, source: id.source, age_ms, size: receipt.size, bytes }
}

pub type Listing = everything | notices

spec fn Inbox.belongs_in(self, listing: Listing, id: ReportId) -> Bool {
  listing is :everything or @receipts.row(id)?.kind == :notice
}

// Returns up to `count` reports, in the order that they were delivered.
pub fn Inbox.list(
  self,
  listing: Listing,
  after: Int,
  count: Size,
  now: HutTime,
  max_bytes: Size,
) -> List<Report> {
  claim every report in result { @is_alive(report, now) }
  claim if listing is :notices {
    every report in result { report.kind is :notice }
  }

  // Only a full page leaves out a report that can be read.
  claim every id: ReportId {
    if @is_valid()
        and result.size < count
        and @belongs_in(listing, id)
        and @readable_number(id, now) is some(number)
        and number > after {
      any report in result { report.number == number }
    }
  }

  var found = List<Report>()
  for row in @reports.all().after(after) {
    invariant every id: ReportId {
      if @is_valid()
          and @belongs_in(listing, id)
          and @readable_number(id, now) is some(number)
          and number > after {
        _rest.rows_left().has(number) or any report in found { report.number == number }
      }
    }

    if found.size == count { break }
    report = @report(row.key(), now, max_bytes) else continue
    if listing is :everything or report.kind is :notice { found.push(report) }
  }

  found
}

// ## Leaving

// Returns false if there's no such report.
pub fn Inbox.delete(edit self, number: Int) -> Bool {
  claim if (old self).is_valid() { @is_valid() }
  claim every id: ReportId {
    if (old self).is_valid() and (old self).number_of(id) != number { @is_unchanged(old self, id) }
  }

  (id, _) = @receipts.find(it => it.number, number) else return false
  @close(id)
  true
}

// This only frees room, since every read checks the time itself.
pub fn Inbox.close_expired(
  edit self,
  now: HutTime,
  piece_limit: Size = max_pieces_cleared_at_once,
) {
  claim every id: ReportId { @receipts.row(id)?.life == (old @receipts).row(id)?.life }
  claim every id: ReportId {
    @receipts.row(id) == (old @receipts).row(id) or @receipts.row(id)?.stage == :closed
  }

  claim every number: Int {
    @reports.row(number) is none or @reports.row(number) == (old @reports).row(number)
  }

  claim if (old self).is_valid() { @is_valid() }
  claim every id: ReportId {
    if (old self).is_valid() {
      @is_unchanged(old self, id) or (old self).has_expired(id, now)
    }
  }

  expired = @receipts.all_by(it => it.open_until).before(now).limit(max_closed_at_once)
  ids = expired.keys()
  prove every id in ids { @has_expired(id, now) }

  piece_count = @pieces.size()
  for id in ids {
    if piece_count - @pieces.size() >= piece_limit { return }
    @close(id)
  }
}

// Whether `close_expired` has nothing left to do.
pub fn Inbox.is_clear_of_expired(self, now: HutTime) -> Bool {
  claim result == every id: ReportId {
    if @has_expired(id, now) { @receipts.row(id)?.stage == :closed }
  }

  @receipts.all_by(it => it.open_until).before(now).limit(1).keys().is_empty()
}

fn Inbox.close(edit self, id: ReportId) {
  claim if (old self).is_valid() { @is_valid() }
  claim every other: ReportId {
    if (old self).is_valid() and other != id { @is_unchanged(old self, other) }
  }

  receipt = @receipts.get(id) else panic("the ID came from an index")
  if receipt.stage is :delivered(number) { @reports.remove(number) }
  pieces.remove(edit @pieces, id)
  @receipts.put(id, Receipt { ..receipt, stage: :closed })
}

// ## Downtime

pub fn Inbox.ids_from(self, first: ReportId, count: Size) -> List<ReportId> {
  @receipts.all().from(first).limit(count).keys()
}

spec fn Receipt.corrected(self, id: ReportId, batch: Batch, shift: Shift) -> Receipt {
  if batch.has(id) { Receipt { ..self, life: shift.apply(@life) } } else { self }
}

pub fn Inbox.correct(edit self, batch: Batch, shift: Shift) {
  claim identical(self, Inbox { ..old self, receipts: @receipts })
  claim every id: ReportId {
    @receipts.row(id) == (old @receipts).row(id).map(it => it.corrected(id, batch, shift))
  }

  receipts = copy @receipts
  for row in receipts.all().from(batch.from).before(batch.until) {
    invariant every id: ReportId {
      @receipts.row(id)
        == if _rest.rows_left().has(id) {
          receipts.row(id)
        } else {
          receipts.row(id).map(it => it.corrected(id, batch, shift))
        }
    }

    receipt = row.value()
    @receipts.put(row.key(), Receipt { ..receipt, life: shift.apply(receipt.life) })
  }
}

// ## Rules for every change

// A receipt only moves forward, and a warden sees a new report only as its receipt is delivered.
pub fn Inbox.delivers_once_since(self, before: Inbox) -> Bool {
  claim if @is_valid() and @has_only_gathered_since(before) { result }

  moves_forward = @receipts.all_changes(
    before.receipts,
    (_, was, now) => match (was?.stage, now?.stage) {
      (none | some(:gathering(_)), some(_)) | (some(:closed), none) | (_, some(:closed)) => true
      (old_stage, new_stage) => old_stage == new_stage
    },
  )

  moves_forward and @reports.all_changes(before.reports, (number, was, now) => {
    if now is none { return true }
    (id, _) = @receipts.find(it => it.number, number) else return false
    was is none and before.receipts.get(id)?.stage is none | some(:gathering(_))
  })
}

// `time` is the latest that the hut's time can be.
pub fn Inbox.has_forgotten_nothing_since(self, before: Inbox, time: Int) -> Bool {
  @receipts.all_changes(before.receipts, (_, was, now) => {
    if was is some(receipt) and now is none { receipt.life.deadline() < time } else { true }
  })
}

pub fn Inbox.is_no_younger_than(self, before: Inbox, shift: Shift = downtime.no_shift) -> Bool {
  @receipts.all_changes(before.receipts, (_, was, now) => shift.allows(now?.life, was?.life))
}

// Whether `rule` holds of each notice whose receipt has changed.
pub fn Inbox.all_changed_notices(self, before: Inbox, rule: fn(ReportId) -> Bool) -> Bool {
  @receipts.all_changes(before.receipts, (id, _, now) => now?.kind != :notice or rule(id))
}
