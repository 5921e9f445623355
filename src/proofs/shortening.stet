// Lemmas for the claims in shortening.stet, about where each part of a message lies.
part of shortening

proof fn start_is_shorter(text: [u8], start: [u8]) {
  require text.starts_with(start)
  claim start.char_count() <= text.char_count()
}

proof fn values_are_in_parts(
  parts: [Text],
  pieces: [Piece],
  values: Map<Text, Text>,
  grammar: Grammar,
) {
  require parts.size == pieces.size
  require every at, piece in pieces { piece.becomes(values, grammar, parts[at]) }
  claim every at, part in parts {
    value_of(pieces[at], values).char_count() <= part.char_count()
  } by {
    start_is_shorter(part, value_of(pieces[at], values))
  }
}

proof fn parts_are_in_order(parts: [Text], at: Int) {
  require 0 <= at < parts.size
  claim parts.join("").starts_with(parts[..at].join("") + parts[at].bytes)
  claim every later in at + 1..parts.size {
    parts[..at].join("").char_count() + parts[at].char_count()
      <= parts[..later].join("").char_count()
  }
}
