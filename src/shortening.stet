// Shortens a message to fit a text message. It's never cut inside an amount, since 5,000… would be
// read as another amount than 5,000,000.
part proofs/shortening

import ./amounts { Amount }
import ./grammar { Grammar }
import ./numbers { splits_number }
import ./templates { Incomplete, Piece, Template }

// The most characters that a message may have, counted in code points.
pub type Limit = Int where it >= 1

// The value that's given for a slot. Plain text has none, so it's empty.
spec fn value_of(piece: Piece, values: Map<Text, Text>) -> Str {
  if piece is :value(name) | :inflected(name, _) { values.get(name) else "" } else { "" }
}

// Whether a message that's cut after this many characters has some of an amount, and not all of it.
spec fn splits_amount(parts: [Text], pieces: [Piece], values: Map<Text, Text>, cut: Int) -> Bool {
  any at in 0..min(parts.size, pieces.size) {
    0 < cut - parts[..at].join("").char_count() < value_of(pieces[at], values).char_count()
      and Amount.parse(value_of(pieces[at], values)) succeeds
  }
}

// The amount that a piece's part of the message begins with. A slot needn't take an ending to
// hold one.
fn leading_amount(piece: Piece, values: Map<Text, Text>) -> Text? {
  (:value(name) | :inflected(name, _)) = piece else return none
  written = try values.get(name)
  _ = Amount.parse(written) catch _ { return none }
  written
}

// Returns as much of the start as fits in `room` characters, with all of an amount or none of it.
fn start_within(parts: [Text], pieces: [Piece], values: Map<Text, Text>, room: Int) -> Text {
  proved require room >= 0 and parts.size == pieces.size
  proved require every at, part in parts {
    value_of(pieces[at], values).char_count() <= part.char_count()
  }

  claim parts.join("").starts_with(result) and result.char_count() <= room
  claim not splits_amount(parts, pieces, values, result.char_count())
  claim every longer in result.char_count() + 1..=min(room, parts.join("").char_count()) {
    splits_amount(parts, pieces, values, longer)
  }

  var kept = "", left = room
  for at, part in parts {
    invariant kept == parts[..at].join("") and left == room - kept.char_count() and left >= 0
    invariant every done in 0..at {
      parts[..done].join("").char_count() + parts[done].char_count() <= kept.char_count()
    }

    length = part.char_count()
    if length > left {
      proof parts_are_in_order(parts, at)
      is_in_amount =
        leading_amount(pieces[at], values) is some(amount) and amount.char_count() > left
      return if is_in_amount { kept } else { kept + part.first_chars(left) }
    }

    kept.add(part)
    left -= length
  }

  kept
}

pub fn fill_within(
  template: Template,
  values: Map<Text, Text>,
  grammar: Grammar,
  limit: Limit,
) -> Text {
  // No message is longer than the limit, and one that fits is unchanged.
  claim if succeeds { result.char_count() <= limit }
  claim if template.fill(values, grammar) returns message and message.char_count() <= limit {
    succeeds and result == message
  }

  // Shortening never fails, and hides no missing entry.
  claim succeeds == (template.fill(values, grammar) succeeds)
  claim if template.fill(values, grammar) fails Incomplete(needed) {
    fails Incomplete(named) and named == needed
  }

  // A longer message becomes the longest start of it that fits and splits no number or amount, and
  // then ….
  claim if template.fill(values, grammar) returns message and message.char_count() > limit {
    succeeds
      and template.fill_pieces(values, grammar) returns parts
      and result.strip_suffix("…") is some(kept)
      and message.starts_with(kept)
      and not splits_number(message.char_list(), kept.char_count())
      and not splits_amount(parts, template.pieces, values, kept.char_count())
      and every longer in kept.char_count() + 1..limit {
        splits_number(message.char_list(), longer)
          or splits_amount(parts, template.pieces, values, longer)
      }
  }

  parts = template.fill_pieces(values, grammar)
  proof values_are_in_parts(parts, template.pieces, values, grammar)
  message = parts.join("")
  if message.char_count() <= limit { return message }
  start_within(parts, template.pieces, values, limit - 1) + "…"
}
