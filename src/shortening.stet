// Shortens a message to fit a text message. It's never cut inside a number or an amount, since
// 5,000… would be read as another sum than 5,000,000.
part proofs/shortening

import unicode
import ./amounts { Amount }
import ./grammar { Grammar }
import ./printed_numbers { printed_number_splits, splits_printed_number }
import ./templates { Incomplete, Piece, Template }

// The most characters that a message may have, counted in code points.
pub type Limit = Int where it >= 1

// The value that's given for a slot. Plain text has none, so it's empty.
spec fn value_of(piece: Piece, values: Map<Text, Text>) -> Str {
  if piece is :value(name) | :inflected(name, _) { values.get(name) else "" } else { "" }
}

// An amount ends in a digit unless its unit comes last.
fn has_unit_in_front(amount: Amount) -> Bool {
  amount.unit is not none and amount.written.bytes.last() is some('0'..='9')
}

// A name such as Номин 24 reads as an amount, whose unit is in front, has a letter and isn't
// listed.
fn is_numbered_name(amount: Amount, grammar: Grammar) -> Bool {
  unit = amount.unit else return false
  has_unit_in_front(amount) and unit.chars.any(unicode.is_letter) and not grammar.units.has(unit)
}

// Whether a message that's cut after this many characters has some of an amount, and not all of it.
spec fn splits_amount(
  parts: [Text],
  pieces: [Piece],
  values: Map<Text, Text>,
  grammar: Grammar,
  cut: Int,
) -> Bool {
  any at in 0..min(parts.size, pieces.size) {
    0 < cut - parts[..at].join("").char_count() < value_of(pieces[at], values).char_count()
      and Amount.parse(value_of(pieces[at], values)) returns amount
      and not is_numbered_name(amount, grammar)
  }
}

// The amount that a piece's part of the message begins with. A slot needn't take an ending to
// hold one.
fn leading_amount(piece: Piece, values: Map<Text, Text>, grammar: Grammar) -> Text? {
  (:value(name) | :inflected(name, _)) = piece else return none
  written = try values.get(name)
  amount = Amount.parse(written) catch _ { return none }
  if is_numbered_name(amount, grammar) { none } else { written }
}

// Says for each cut, from 0 to `last` characters, whether it would split a slot's amount.
fn amount_splits(
  parts: [Text],
  pieces: [Piece],
  values: Map<Text, Text>,
  grammar: Grammar,
  last: Size,
) -> List<Bool> {
  proved require parts.size == pieces.size
  claim result.size == last + 1
  claim every cut, is_split in result {
    is_split == splits_amount(parts, pieces, values, grammar, cut)
  }

  var splits = List.filled(last + 1, false), start = 0
  for at, part in parts {
    invariant start == parts[..at].join("").char_count() and splits.size == last + 1
    invariant every cut, is_split in splits {
      is_split == splits_amount(parts[..at], pieces, values, grammar, cut)
    }

    proof parts_are_in_order(parts, at)
    if start >= last { break }
    if leading_amount(pieces[at], values, grammar) is some(amount) {
      spec earlier = splits
      for cut in start + 1..min(start + amount.char_count(), last + 1) {
        invariant splits.size == last + 1
        invariant every other, is_split in splits {
          is_split == (earlier[other] or start < other < cut)
        }

        splits[cut] = true
      }
    }

    start += part.char_count()
  }

  splits
}

pub fn fill_within(
  template: Template,
  values: Map<Text, Text>,
  grammar: Grammar,
  limit: Limit,
) -> Text {
  // No message is longer than the limit, and one that fits is unchanged.
  claim if succeeds { result.char_count() <= limit }
  claim if template.fill(values, grammar) returns message and message.char_count() <= limit {
    succeeds and result == message
  }

  // Shortening never fails, and hides no missing entry.
  claim succeeds == (template.fill(values, grammar) succeeds)
  claim if template.fill(values, grammar) fails Incomplete(needed) {
    fails Incomplete(named) and named == needed
  }

  // A longer message becomes the longest start of it that fits and splits no number or amount, and
  // then ….
  claim if template.fill(values, grammar) returns message and message.char_count() > limit {
    succeeds
      and template.fill_pieces(values, grammar) returns parts
      and result.strip_suffix("…") is some(kept)
      and message.starts_with(kept)
      and not splits_printed_number(message.char_list(), kept.char_count())
      and not splits_amount(parts, template.pieces, values, grammar, kept.char_count())
      and every longer in kept.char_count() + 1..limit {
        splits_printed_number(message.char_list(), longer)
          or splits_amount(parts, template.pieces, values, grammar, longer)
      }
  }

  parts = template.fill_pieces(values, grammar)
  message = parts.join("")
  if message.char_count() <= limit { return message }

  var length = limit - 1
  in_number = printed_number_splits(message, length)
  in_amount = amount_splits(parts, template.pieces, values, grammar, length)
  while in_number[length] or in_amount[length] { length -= 1 }
  message.first_chars(length) + "…"
}
