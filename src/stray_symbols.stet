// A symbol, which is a currency sign or %, can't touch a slot that takes an ending unless it's part
// of a slot's amount. It wouldn't count toward the ending, and would give $20-оос or 20-оос₮.
import ./amounts { Amount }
import ./templates { Piece }
import ./units { is_unit_symbol }

pub data StraySymbol { symbol: Char }

StraySymbol is Shown {
  fn text(self) -> Text {
    "{@symbol} touches a slot that takes an ending. Put it in the value"
  }
}

// Whether a piece adds nothing to the message.
spec fn is_blank(piece: Piece, values: Map<Text, Text>) -> Bool {
  match piece {
    :text(text) => text.is_empty()
    :value(name) => values.get(name) == ""
    :inflected(_, _) => false
  }
}

// What a piece adds to the message, unless that's a slot's amount.
spec fn loose_text(piece: Piece, values: Map<Text, Text>) -> Str {
  match piece {
    :text(text) => text
    :value(name) => if values.get(name) is some(value) and Amount.parse(value) fails {
      value
    } else {
      ""
    }
    :inflected(_, _) => ""
  }
}

// Whether one of two pieces takes an ending, and the other's loose text faces it with a symbol.
spec fn meet_at_symbol(left: Piece, right: Piece, values: Map<Text, Text>) -> Bool {
  (right is :inflected(_, _)
      and loose_text(left, values).char_list().last() is some(last)
      and is_unit_symbol(last))
    or (left is :inflected(_, _)
      and loose_text(right, values).char_list().first() is some(first)
      and is_unit_symbol(first))
}

// Whether the filled message has a symbol that belongs to no slot's amount, and touches a slot that
// takes an ending.
pub spec fn has_stray_symbol(pieces: [Piece], values: Map<Text, Text>) -> Bool {
  any right in 0..pieces.size {
    any left in 0..right {
      meet_at_symbol(pieces[left], pieces[right], values)
        and every between in left + 1..right { is_blank(pieces[between], values) }
    }
  }
}

// Returns none for a slot that takes an ending, or whose value isn't known.
fn plain_text(piece: Piece, values: Map<Text, Text>) -> Str? {
  match piece {
    :text(text) => text
    :value(name) => values.get(name)
    :inflected(_, _) => none
  }
}

fn is_amount(value: Str) -> Bool {
  _ = Amount.parse(value) catch _ { return false }
  true
}

type Edge = start | end

// A value may be very long, so this decodes just the one character.
fn char_at(edge: Edge, text: Str) -> Char? {
  claim result == if edge == :start { text.char_list().first() } else { text.char_list().last() }

  var rest = text
  if edge == :start { return rest.next_char() }
  last = try rest.next_back()
  proof utf8_chars_cut(text, rest.size)
  last
}

// The symbol at one edge of a piece, unless it's part of a slot's amount.
fn loose_symbol(piece: Piece, edge: Edge, values: Map<Text, Text>) -> Char? {
  text = try plain_text(piece, values)
  char = try char_at(edge, text)
  if not is_unit_symbol(char) { return none }
  if piece is :value(_) and is_amount(text) { none } else { char }
}

fn stray_symbol_between(left: Piece, right: Piece, values: Map<Text, Text>) -> Char? {
  claim (result is not none) == meet_at_symbol(left, right, values)

  match (left, right) {
    (_, :inflected(_, _)) => loose_symbol(left, :end, values)
    (:inflected(_, _), _) => loose_symbol(right, :start, values)
    else => none
  }
}

// Fails with the first stray symbol. A slot that has no value yet keeps its neighbors apart, so
// with no values this checks just the template's own text.
pub fn refuse_stray_symbols(pieces: [Piece], values: Map<Text, Text>) {
  claim fails == has_stray_symbol(pieces, values)

  var previous: Int? = none  // the latest piece that added anything to the message
  for at, piece in pieces {
    invariant if previous is some(left) { 0 <= left < at and not is_blank(pieces[left], values) }
    invariant every between in (previous else -1) + 1..at { is_blank(pieces[between], values) }
    invariant not has_stray_symbol(pieces[..at], values)

    if plain_text(piece, values) == "" { continue }
    if previous is some(left)
        and stray_symbol_between(pieces[left], piece, values) is some(symbol) {
      fail StraySymbol { symbol }
    }

    previous = at
  }
}
