// Puts a report together from pieces that may overlap, repeat and come in any order.

// The positions from `start` up to, but not including, `end`.
pub data Span { start: Size, end: Size } where start <= end

pub data Piece { offset: Size, bytes: List<u8> }

pub spec fn is_in(spans: [Span], at: Int) -> Bool {
  any span in spans { span.start <= at < span.end }
}

// Whether they're in order, and no two overlap.
pub spec fn are_apart(spans: [Span]) -> Bool {
  every later in 0..spans.size {
    every earlier in 0..later { spans[earlier].end <= spans[later].start }
  }
}

spec fn covers(piece: Piece, at: Int) -> Bool {
  piece.offset <= at < piece.offset + piece.bytes.size
}

spec fn is_present(pieces: [Piece], at: Int) -> Bool {
  any piece in pieces { covers(piece, at) }
}

spec fn is_part_of(piece: Piece, report: [u8]) -> Bool {
  piece.offset + piece.bytes.size <= report.size
    and every at in piece.offset..piece.offset + piece.bytes.size {
      report[at] == piece.bytes[at - piece.offset]
    }
}

// Returns the parts of `wanted` that aren't in any of `held`.
pub fn gaps(wanted: Span, held: [Span]) -> List<Span> {
  // **Overlaps.** Exactly the bytes that are new are kept.
  claim every at in wanted.start..wanted.end { is_in(result, at) == not is_in(held, at) }
  claim every gap in result { wanted.start <= gap.start < gap.end <= wanted.end }
  claim are_apart(result) and result.size <= held.size + 1

  sorted = held.sorted_by(span => span.start)
  var found = List<Span>(), next = wanted.start
  for done, span in sorted {
    invariant every gap in found { wanted.start <= gap.start < gap.end <= min(next, wanted.end) }
    invariant next >= wanted.start and every earlier in sorted[..done] { earlier.end <= next }
    invariant every at in wanted.start..min(next, wanted.end) {
      is_in(found, at) == not is_in(sorted, at)
    }

    end = min(span.start, wanted.end)
    if next < end { found.push(Span { start: next, end }) }
    next = max(next, span.end)
  }

  if next < wanted.end { found.push(Span { start: next, end: wanted.end }) }
  found
}

// How many of the positions before `end` are in some span.
pub spec fn count_in(spans: [Span], end: Int) -> Int {
  if end <= 0 { return 0 }
  count_in(spans, end - 1) + if is_in(spans, end - 1) { 1 } else { 0 }
}

// Adding up the sizes of spans that are apart counts each of their positions once.
pub proof fn sizes_add_up(spans: [Span], end: Size) {
  require are_apart(spans), every span in spans { span.end <= end }
  claim spans.sum(span => span.end - span.start) == count_in(spans, end)

  if spans.is_empty() { return }
  sizes_add_up(spans[..spans.size - 1], end)
  count_with_last(spans, end)
}

proof fn count_with_last(spans: [Span], end: Size) {
  require spans.size > 0, are_apart(spans)

  spec last = spans[spans.size - 1]
  claim count_in(spans, end)
    == count_in(spans[..spans.size - 1], end) + max(min(last.end, end) - last.start, 0)

  if end > 0 { count_with_last(spans, end - 1) }
}

// Returns the report that's `size` bytes long, or none if any of it is missing.
pub fn assemble(take pieces: List<Piece>, size: Size) -> List<u8>? {
  require every piece in pieces { piece.offset + piece.bytes.size <= size }

  // **Whole reports.** There's a report exactly when every byte is present, and each of its bytes
  // is one that a piece has at that position.
  claim (result is not none) == every at in 0..size { is_present(old pieces, at) }
  claim if result is some(report) {
    report.size == size and every at in 0..size { has_byte(old pieces, at, report[at]) }
  }

  pieces.sort_by(piece => piece.offset)
  var report = List<u8>()
  for done, piece in pieces {
    invariant every earlier in pieces[..done] { earlier.offset + earlier.bytes.size <= report.size }
    invariant every at in 0..report.size { has_byte(pieces, at, report[at]) }

    if piece.offset > report.size {
      prove not is_present(pieces, report.size)
      return none
    }

    overlap = report.size - piece.offset
    if overlap < piece.bytes.size { report.extend(piece.bytes[overlap..]) }
  }

  if report.size == size { report } else { none }
}

spec fn has_byte(pieces: [Piece], at: Int, byte: u8) -> Bool {
  any piece in pieces { covers(piece, at) and piece.bytes[at - piece.offset] == byte }
}

// However a report was cut up, what's put together from its pieces is that report.
pub proof fn reads_as_written(written: List<u8>, pieces: List<Piece>) {
  require every piece in pieces { is_part_of(piece, written) }
  claim if assemble(pieces, written.size) is some(report) { report == written }
}
