fn span(start: Size, end: Size) -> Span { Span { start, end } }

fn piece(offset: Size, text: Str) -> Piece { Piece { offset, bytes: copy text.bytes } }

expect gaps(span(2, 9), []) == [span(2, 9)]
expect gaps(span(2, 9), [span(5, 6), span(0, 3), span(12, 14)]) == [span(3, 5), span(6, 9)]
expect gaps(span(2, 9), [span(0, 9)]) == []

expect assemble([piece(3, "de"), piece(0, "ab"), piece(1, "bcd"), piece(0, "a")], 5)
  == copy "abcde".bytes

expect assemble([piece(0, "ab"), piece(0, "ab"), piece(3, "de")], 5) is none
expect assemble([piece(0, "abcd")], 5) is none
expect assemble([], 0) == List<u8>()
