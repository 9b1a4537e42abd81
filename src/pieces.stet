// The stored pieces of reports that aren't whole yet.
import server/store
import ./admission { ReportId }
import ./reassembly { Piece, Span }

pub data Contents { bytes: List<u8> }

// By report and offset.
pub type Pieces = store.Table<(ReportId, Size), Contents>

// ## Terms for claims

pub spec fn is_present(held: Pieces, id: ReportId, at: Int) -> Bool {
  any start: Size {
    held.row((id, start)) is some(piece) and start <= at < start + piece.bytes.size
  }
}

pub spec fn has_byte(held: Pieces, id: ReportId, at: Int, byte: u8) -> Bool {
  any start: Size {
    held.row((id, start)) is some(piece)
      and start <= at < start + piece.bytes.size
      and piece.bytes[at - start] == byte
  }
}

// How many of the bytes before `end` are present.
pub spec fn count(held: Pieces, id: ReportId, end: Int) -> Int {
  claim 0 <= result <= max(end, 0)

  if end <= 0 { return 0 }
  count(held, id, end - 1) + if is_present(held, id, end - 1) { 1 } else { 0 }
}

// Whether a report's pieces are inside its `size`, and none is empty or overlaps another.
pub spec fn are_sound(held: Pieces, id: ReportId, size: Int) -> Bool {
  every start: Size {
    if held.row((id, start)) is some(piece) {
      0 < piece.bytes.size <= size - start and every other: Size {
        if start < other < start + piece.bytes.size { held.row((id, other)) is none }
      }
    }
  }
}

pub spec fn has_none(held: Pieces, id: ReportId) -> Bool {
  every start: Size { held.row((id, start)) is none }
}

pub spec fn agree_on(held: Pieces, before: Pieces, id: ReportId) -> Bool {
  every start: Size { held.row((id, start)) == before.row((id, start)) }
}

// ## Adding

// Returns the parts of `wanted` that no piece has.
pub fn gaps(held: Pieces, id: ReportId, wanted: Span) -> List<Span> {
  claim if are_sound(held, id, admission.max_report_size) { are_gaps(result, held, id, wanted) }

  reassembly.gaps(wanted, spans_near(held, id, wanted))
}

pub spec fn are_gaps(spans: [Span], held: Pieces, id: ReportId, wanted: Span) -> Bool {
  reassembly.are_apart(spans)
    and (every gap in spans { wanted.start <= gap.start < gap.end <= wanted.end })
    and every at in wanted.start..wanted.end {
      reassembly.is_in(spans, at) == not is_present(held, id, at)
    }
}

// The pieces that start inside `wanted`, and the one before them, which may reach into it.
fn spans_near(held: Pieces, id: ReportId, wanted: Span) -> List<Span> {
  claim every span in result { is_piece(held, id, span) }
  claim if are_sound(held, id, admission.max_report_size) {
    every start: Size {
      if held.row((id, start)) is some(piece)
          and start < wanted.end
          and start + piece.bytes.size > wanted.start {
        any span in result { span.start == start }
      }
    }
  }

  // A proof doesn't know where a key with a ReportId divides the rows, only that these two walks
  // have them all between them. So each has its own test for when to stop.
  var spans = List<Span>()
  later = held.all().under(id).from((id, wanted.start))
  spec later_rows = later.rows_left()
  for row in later {
    invariant every span in spans { is_piece(held, id, span) }
    invariant every start: Size {
      if later_rows.has((id, start)) and not _rest.rows_left().has((id, start)) {
        any span in spans { span.start == start }
      }
    }

    start = row.key().1
    prove row.key() == (id, start)
    prove every other: Size {
      if _rest.rows_left().has((id, other)) { other > start }
    }

    if start >= wanted.end { break }
    spans.push(Span { start, end: start + row.value().bytes.size })
  }

  prove every start: Size {
    if later_rows.has((id, start)) and start < wanted.end {
      any span in spans { span.start == start }
    }
  }

  for row in held.all().under(id).before((id, wanted.start)).reversed() {
    invariant every span in spans { is_piece(held, id, span) }
    invariant every start: Size {
      if held.row((id, start)) is not none
          and start < wanted.end
          and not _rest.rows_left().has((id, start)) {
        any span in spans { span.start == start }
      }
    }

    start = row.key().1
    prove row.key() == (id, start)
    prove held.row((id, start)) == some(row.value())
    spans.push(Span { start, end: start + row.value().bytes.size })
    if start <= wanted.start { break }
  }

  spans
}

spec fn is_piece(held: Pieces, id: ReportId, span: Span) -> Bool {
  held.row((id, span.start)) is some(piece) and span.end == span.start + piece.bytes.size
}

// Stores the parts of a payload that `gaps` found to be new.
pub fn fill(
  edit held: Pieces,
  id: ReportId,
  offset: Size,
  payload: [u8],
  new: [Span],
  size: ProofOnly<Size>,
) {
  spec fits = offset + payload.size <= size
    and are_sound(old held, id, size)
    and are_gaps(new, old held, id, Span { start: offset, end: offset + payload.size })
  claim every other: ReportId {
    if other != id { agree_on(held, old held, other) }
  }

  claim if fits { are_sound(held, id, size) }
  claim if fits {
    every at in offset..offset + payload.size { is_present(held, id, at) }
  }

  claim if fits {
    count(held, id, size) == count(old held, id, size) + new.sum(gap => gap.end - gap.start)
  }

  claim if fits {
    every at: Size, byte: u8 {
      has_byte(held, id, at, byte)
        == (has_byte(old held, id, at, byte)
          or (not is_present(old held, id, at)
            and offset <= at < offset + payload.size
            and payload[at - offset] == byte))
    }
  }

  for done, gap in new {
    invariant if fits { are_sound(held, id, size) }
    invariant if fits {
      count(held, id, size) == count(old held, id, size) + new[..done].sum(it => it.end - it.start)
    }

    invariant every at: Size {
      is_present(held, id, at)
        == (is_present(old held, id, at) or reassembly.is_in(new[..done], at))
    }

    invariant if fits {
      every at: Size, byte: u8 {
        has_byte(held, id, at, byte)
          == (has_byte(old held, id, at, byte)
            or (reassembly.is_in(new[..done], at) and payload[at - offset] == byte))
      }
    }

    add(edit held, id, gap.start, payload[gap.start - offset..gap.end - offset], size)
  }
}

fn add(edit held: Pieces, id: ReportId, start: Size, bytes: [u8], size: ProofOnly<Size>) {
  spec is_new = every at in start..start + bytes.size { not is_present(old held, id, at) }
  claim every other: ReportId {
    if other != id { agree_on(held, old held, other) }
  }

  claim every at: Size {
    is_present(held, id, at) == (is_present(old held, id, at) or start <= at < start + bytes.size)
  }

  claim every at: Size, byte: u8 {
    has_byte(held, id, at, byte)
      == (has_byte(old held, id, at, byte)
        or (start <= at < start + bytes.size and bytes[at - start] == byte))
  }

  claim if is_new and 0 < bytes.size <= size - start and are_sound(old held, id, size) {
    are_sound(held, id, size) and count(held, id, size) == count(old held, id, size) + bytes.size
  }

  held.insert((id, start), Contents { bytes })
  proof {
    if is_new {
      count_after_adding(old held, held, id, start, start + bytes.size, size)
    }
  }
}

// ## Taking out

// Returns the report, or none if any of it is missing.
pub fn assemble(held: Pieces, id: ReportId, size: Size) -> List<u8>? {
  claim (result is not none) == (count(held, id, size) == size)
  claim if result is some(report) {
    report.size == size and every at in 0..size { has_byte(held, id, at, report[at]) }
  }

  found = held.all().under(id).map(row => Piece { offset: row.key().1, bytes: row.value().bytes })
  prove every piece in found {
    held.row((id, piece.offset)) is some(it) and it.bytes == piece.bytes
  }

  prove every start: Size {
    if held.row((id, start)) is not none {
      any piece in found { piece.offset == start }
    }
  }

  proof full_count(held, id, size)
  reassembly.assemble(found, size)
}

pub fn remove(edit held: Pieces, id: ReportId) {
  claim has_none(held, id)
  claim every other: ReportId {
    if other != id { agree_on(held, old held, other) }
  }

  keys = held.all().under(id).keys()
  prove every key in keys { key.0 == id }
  for done, key in keys {
    invariant every other: ReportId {
      if other != id { agree_on(held, old held, other) }
    }

    invariant every start: Size {
      if held.row((id, start)) is not none { keys[done..].has((id, start)) }
    }

    held.remove(key)
  }
}

// ## Lemmas

pub proof fn full_count(held: Pieces, id: ReportId, end: Size) {
  claim (count(held, id, end) == end) == every at in 0..end { is_present(held, id, at) }
}

proof fn count_after_adding(
  before: Pieces,
  after: Pieces,
  id: ReportId,
  from: Int,
  to: Int,
  end: Size,
) {
  require 0 <= from <= to
  require every at in 0..end {
    is_present(after, id, at) == (is_present(before, id, at) or from <= at < to)
  }

  require every at in from..to { not is_present(before, id, at) }
  claim count(after, id, end) == count(before, id, end) + max(min(to, end) - from, 0)
}

pub proof fn same_count(held: Pieces, before: Pieces, id: ReportId, end: Int) {
  about count(held, id, end), count(before, id, end)

  require agree_on(held, before, id)

  claim count(held, id, end) == count(before, id, end)
}

pub proof fn no_count(held: Pieces, id: ReportId, end: Int) {
  about count(held, id, end)

  require has_none(held, id)

  claim count(held, id, end) == 0
}

// The pieces and their gaps add up to `end` exactly when no byte before it is outside both.
pub proof fn count_with_gaps(held: Pieces, id: ReportId, wanted: Span, new: [Span], end: Size) {
  require are_gaps(new, held, id, wanted), wanted.end <= end
  claim (count(held, id, end) + new.sum(gap => gap.end - gap.start) == end)
    == every at in 0..end { is_present(held, id, at) or wanted.start <= at < wanted.end }

  reassembly.sizes_add_up(new, end)
  count_both(held, id, new, end)
}

proof fn count_both(held: Pieces, id: ReportId, new: [Span], end: Size) {
  require every at in 0..end { not (is_present(held, id, at) and reassembly.is_in(new, at)) }
  claim count(held, id, end) + reassembly.count_in(new, end) <= end
  claim (count(held, id, end) + reassembly.count_in(new, end) == end)
    == every at in 0..end { is_present(held, id, at) or reassembly.is_in(new, at) }

  if end > 0 { count_both(held, id, new, end - 1) }
}
