// The reports that are addressed to this hut, from their first piece until they're gone.
import server/store
import ./admission { Quota, ReportId, Verdict }
import ./age { HutTime, Life }
import ./bundle { Bundle }
import ./pieces { Contents, Pieces }
import ./reassembly { Span }

const max_closed_at_once = 1000

// A report only ever moves to a later stage. It's closed once it's deleted or has expired.
type Stage = gathering(received: Size) | delivered(number: Int) | closed

// This outlasts its report, so that a late copy isn't delivered again.
data Receipt { life: Life, size: Size, stage: Stage }

data ReceiptIndexes {
  number: store.Index<Int>,
  open_until: store.Index<Int>,
  closed_until: store.Index<Int>,
  reserved: store.Index<Int>,
}

ReceiptIndexes is store.Indexes<ReportId, Receipt> {
  fn add_keys(edit self, _id: ReportId, receipt: Receipt) {
    if receipt.stage is :closed { return @closed_until.add(receipt.life.deadline()) }
    if receipt.stage is :delivered(number) { @number.add_unique(number) }
    @open_until.add(receipt.life.deadline())

    // Room for the whole report is set aside at once, so that half-gathered ones can't jam.
    @reserved.add_amount(0, receipt.size)
  }
}

pub type Inbox {
  receipts: store.Table<ReportId, Receipt, store.InMemory, ReceiptIndexes> = store.Table(),
  pieces: Pieces = store.Table(),
  reports: store.Table<Int, Contents> = store.Table(),
  last_number: Int = 0,
}

pub Inbox is store.Tables

pub fn Inbox.new() -> Inbox { Inbox {} }

// ## Arrivals

pub fn Inbox.admit(edit self, arrival: Bundle, life: Life, now: HutTime, quota: Quota) -> Verdict {
  claim if life.has_expired(now) { result is not :kept and @last_number == old @last_number }

  id = admission.report_id(arrival.primary)
  size = arrival.place().total
  if size > admission.max_report_size { return :unacceptable }
  if not @receipts.has(id) {
    if life.has_expired(now) { return :expired }
    if not @make_room(size, now, quota) { return :no_room }
    @receipts.insert(id, Receipt { life, size, stage: :gathering(0) })
  }

  var receipt = @receipts.get(id) else panic("it has a receipt by now")
  if receipt.size != size or receipt.life.lifetime_ms != life.lifetime_ms { return :unacceptable }
  receipt.life.learn_from(life)
  verdict: Verdict = match receipt.stage {
    _ if receipt.life.has_expired(now) => :expired
    :gathering(received) => @gather(id, edit receipt, received, arrival, quota)
    :delivered(_) | :closed => :kept
  }

  @receipts.put(id, receipt)
  verdict
}

// A receipt is forgotten only when its row is needed, and its report has expired.
fn Inbox.make_room(edit self, size: Size, now: HutTime, quota: Quota) -> Bool {
  if @receipts.sum_by(it => it.reserved, 0) + size > quota.bytes { return false }
  if @receipts.size() < quota.rows { return true }
  oldest = @receipts.all_by(it => it.closed_until).before(now).limit(1).keys()
  for id in oldest { @receipts.remove(id) }
  not oldest.is_empty()
}

fn Inbox.gather(
  edit self,
  id: ReportId,
  edit receipt: Receipt,
  received: Size,
  arrival: Bundle,
  quota: Quota,
) -> Verdict {
  offset = arrival.place().offset
  wanted = Span { start: offset, end: offset + arrival.payload.size }
  gaps = pieces.gaps(@pieces, id, wanted)
  total = received + gaps.sum(gap => gap.end - gap.start)
  is_whole = total == receipt.size
  if not is_whole and @pieces.size() + gaps.size > quota.rows { return :no_room }

  pieces.fill(edit @pieces, id, offset, arrival.payload, gaps, proof_only(receipt.size))
  receipt.stage = if is_whole { :delivered(@deliver(id, receipt.size)) } else { :gathering(total) }
  :kept
}

// Returns the report's number in the inbox.
fn Inbox.deliver(edit self, id: ReportId, size: Size) -> Int {
  bytes = pieces.assemble(@pieces, id, size) else panic("the pieces were counted and don't overlap")
  pieces.remove(edit @pieces, id)
  @last_number += 1
  @reports.insert(@last_number, Contents { bytes })
  @last_number
}

// ## Reading

pub data Report { number: Int, source: Text, age_ms: u64, size: Size, bytes: List<u8> }

// Returns a report with at most its first `max_bytes`, or none if it's gone or has expired.
pub fn Inbox.report(self, number: Int, now: HutTime, max_bytes: Size) -> Report? {
  claim if result is some(report) {
    @receipts.find(it => it.number, number) is some((_, receipt))
      and not receipt.life.has_expired(now)
      and receipt.life.age_at(now) == report.age_ms
  }

  (id, receipt) = try @receipts.find(it => it.number, number)
  age_ms = try receipt.life.age_at(now)
  bytes = @reports.read(number, contents => copy contents.bytes.first_items(max_bytes))
    else panic("a delivered report has contents")
  Report { number, source: id.source, age_ms, size: receipt.size, bytes }
}

// Returns up to `count` reports, in the order that they were delivered.
pub fn Inbox.list(self, after: Int, count: Size, now: HutTime, max_bytes: Size) -> List<Report> {
  var found = List<Report>()
  for row in @reports.all().after(after) {
    if found.size == count { break }
    if @report(row.key(), now, max_bytes) is some(report) { found.push(report) }
  }

  found
}

// ## Leaving

// Returns false if there's no such report.
pub fn Inbox.delete(edit self, number: Int) -> Bool {
  (id, _) = @receipts.find(it => it.number, number) else return false
  @close(id)
  true
}

// This only frees room, since every read checks the time itself.
pub fn Inbox.close_expired(edit self, now: HutTime) {
  expired = @receipts.all_by(it => it.open_until).before(now).limit(max_closed_at_once)
  for id in expired.keys() { @close(id) }
}

fn Inbox.close(edit self, id: ReportId) {
  receipt = @receipts.get(id) else panic("the ID came from an index")
  if receipt.stage is :delivered(number) { @reports.remove(number) }
  pieces.remove(edit @pieces, id)
  @receipts.put(id, Receipt { ..receipt, stage: :closed })
}

// ## Rules for every change

pub fn Inbox.delivers_once_since(self, before: Inbox) -> Bool {
  @receipts.all_changes(before.receipts, (_, was, now) => match (was?.stage, now?.stage) {
    (none | some(:gathering(_)), some(_)) | (some(:closed), none) | (_, some(:closed)) => true
    (old_stage, new_stage) => old_stage == new_stage
  })
}

pub fn Inbox.is_no_younger_than(self, before: Inbox) -> Bool {
  @receipts.all_changes(before.receipts, (_, was, now) => {
    if was is some(earlier) and now is some(later) {
      later.life.born <= earlier.life.born
    } else {
      true
    }
  })
}
