// Lemmas for the claims in shortening.stet, about where each part of a message lies.
part of shortening

proof fn counts_add(a: [u8], b: [u8]) {
  decreases b.size
  claim (a + b).char_count() == a.char_count() + b.char_count()

  if not b.is_empty() { counts_add(a, b[..b.size - 1]) }
}

proof fn start_is_shorter(text: [u8], start: [u8]) {
  require text.starts_with(start)
  claim start.char_count() <= text.char_count()

  prove text == start + text[start.size..]

  counts_add(start, text[start.size..])
}

proof fn values_are_in_parts(
  parts: [Text],
  pieces: [Piece],
  values: Map<Text, Text>,
  grammar: Grammar,
) {
  require parts.size == pieces.size
  require every at, piece in pieces { piece.becomes(values, grammar, parts[at]) }
  claim every at, part in parts {
    value_of(pieces[at], values).char_count() <= part.char_count()
  } by {
    start_is_shorter(part, value_of(pieces[at], values))
  }
}

proof fn part_comes_before(parts: [Text], at: Int, end: Int) {
  require 0 <= at < end <= parts.size
  decreases end
  claim parts[..end].join("").starts_with(parts[..at].join("") + parts[at].bytes)

  prove parts[..end].join("") == parts[..end - 1].join("") + parts[end - 1].bytes

  if at < end - 1 { part_comes_before(parts, at, end - 1) }
}

proof fn parts_are_in_order(parts: [Text], at: Int) {
  require 0 <= at < parts.size
  claim parts.join("").starts_with(parts[..at].join("") + parts[at].bytes)
  claim every later in at + 1..parts.size {
    parts[..at].join("").char_count() + parts[at].char_count()
      <= parts[..later].join("").char_count()
  } by {
    part_comes_before(parts, at, later)
    start_is_shorter(parts[..later].join(""), parts[..at].join("") + parts[at].bytes)
    counts_add(parts[..at].join(""), parts[at])
  }

  part_comes_before(parts, at, parts.size)
}
