// The new filler. Its templates are written as the old one's are: {name} is a value, {name:case} is
// an amount with its ending, and a doubled brace is a brace.
import ./amounts { Amount, NotAnAmount }
import ./grammar { Grammar, Missing }
import ./units { is_unit_sign }

pub type Piece = text(Text) | value(name: Text) | inflected(name: Text, case: Text)

pub type Template { pub readonly source: Text, pub readonly pieces: List<Piece> }
  // The pieces are the whole of the source, in order, and can be cut from it in just one way.
  claim @pieces.flat_map(piece => piece.source()) == @source.bytes
  claim every piece in @pieces { piece.hides_no_syntax() }

  // No currency sign or % in the text touches a slot that takes an ending.
  claim every at in 1..@pieces.size { touching_sign(@pieces[at - 1], @pieces[at]) is none }

pub type InvalidTemplate = unmatched_brace | invalid_slot(Text) | touching_sign(Char)

InvalidTemplate is Shown {
  fn text(self) -> Text {
    match self {
      :unmatched_brace => "a brace has no partner. To print one, double it"
      :invalid_slot(slot) => "\{{slot}} isn't \{name} or \{name:case}"
      :touching_sign(sign) => "{sign} touches a slot that takes an ending. Put it in the value"
    }
  }
}

const braces = ascii_set("\{}")

fn is_name(text: Str) -> Bool {
  not text.is_empty()
    and not text.bytes.any(byte => byte is '{' | '}' | ':' | '=')
    and not text.chars.any(char => char.is_space())
}

// How a piece is written in a template.
spec fn Piece.source(self) -> [u8] {
  match self {
    :text(text) => if text == `{` or text == `}` { text.bytes + text.bytes } else { text.bytes }
    :value(name) => ['{'] + name.bytes + ['}']
    :inflected(name, case) => ['{'] + name.bytes + [':'] + case.bytes + ['}']
  }
}

spec fn has_no_syntax(name: Str) -> Bool {
  every byte in name.bytes { byte is not '{' | '}' | ':' }
}

// No slot is left in plain text, and no name takes in a case or another slot.
spec fn Piece.hides_no_syntax(self) -> Bool {
  match self {
    :text(text) => text.size == 1 or every byte in text.bytes { byte is not '{' | '}' }
    :value(name) => has_no_syntax(name)
    :inflected(name, case) => has_no_syntax(name) and has_no_syntax(case)
  }
}

fn parse_slot(slot: Str) -> Piece {
  claim if succeeds {
    result.source() == ['{'] + slot.bytes + ['}'] and result.hides_no_syntax()
  }

  match slot.cut(':') {
    (name, none) if is_name(name) => :value(name)
    (name, some(case)) if is_name(name) and is_name(case) => :inflected(name, case)
    else => fail InvalidTemplate.invalid_slot(slot)
  }
}

// A unit in the text wouldn't count toward the ending, and would give $20-оос or 20-оос₮.
fn touching_sign(left: Piece, right: Piece) -> Char? {
  char = try match (left, right) {
    (:text(text), :inflected(_, _)) => text.char_list().last()
    (:inflected(_, _), :text(text)) => text.char_list().first()
    else => none
  }

  if is_unit_sign(char) { char } else { none }
}

pub fn Template.parse(source: Str) -> Template {
  claim if succeeds { result.source == source }

  var pieces = List<Piece>(), rest: Str = source
  while not rest.is_empty() {
    invariant pieces.flat_map(piece => piece.source()) + rest.bytes == source.bytes

    text_size = rest.find_in(braces) else rest.size
    if text_size > 0 {
      pieces.push(:text(rest[..text_size]))
      rest = rest[text_size..]
    } else if rest.starts_with(`{{`) or rest.starts_with(`}}`) {
      pieces.push(:text(rest[..1]))
      rest = rest[2..]
    } else {
      opened = rest.strip_prefix(`{`) else fail InvalidTemplate.unmatched_brace
      (slot, some(after)) = opened.cut('}') else fail InvalidTemplate.unmatched_brace
      pieces.push(parse_slot(slot))
      rest = after
    }
  }

  for at in 1..pieces.size {
    if touching_sign(pieces[at - 1], pieces[at]) is some(sign) {
      fail InvalidTemplate.touching_sign(sign)
    }
  }

  Template { source, pieces }
}

pub data NoValue { name: Text }

NoValue is Shown {
  fn text(self) -> Text { "no value was given for \{{@name}}" }
}

// Every table entry that a message needs and lacks, once each.
pub data Incomplete { missing: List<Missing> }

// What a piece has to become. An amount is just as it was written, and then come a hyphen and the
// ending that the tables give for it.
pub spec fn Piece.becomes(self, values: Map<Text, Text>, grammar: Grammar, part: [u8]) -> Bool {
  match self {
    :text(text) => part == text.bytes
    :value(name) => values.get(name) is some(value) and part == value.bytes
    :inflected(name, case) => values.get(name) is some(written)
      and part.starts_with(written.bytes + ['-'])
      and Amount.parse(written) returns amount
      and grammar.gives(amount, case, part[written.size + 1..])
  }
}

// Whether a slot has its value, which has to be an amount if it takes an ending.
pub spec fn Piece.has_value(self, values: Map<Text, Text>) -> Bool {
  match self {
    :text(_) => true
    :value(name) => values.has(name)
    :inflected(name, _) => values.get(name) is some(written) and Amount.parse(written) succeeds
  }
}

// Whether the tables have what a slot's amount needs.
pub spec fn Piece.is_covered(self, values: Map<Text, Text>, grammar: Grammar) -> Bool {
  :inflected(name, case) = self else return true
  any amount: Amount {
    values.get(name) == amount.written and grammar.covers(amount, case)
  }
}

// Whether a slot's amount gets no ending for want of this entry.
pub spec fn Piece.needs(self, values: Map<Text, Text>, grammar: Grammar, entry: Missing) -> Bool {
  self is :inflected(name, case) and any amount: Amount {
    values.get(name) == amount.written and grammar.lacks(amount, case, entry)
  }
}

// Whether a piece adds nothing to the message.
spec fn Piece.is_blank(self, values: Map<Text, Text>) -> Bool {
  match self {
    :text(text) => text.is_empty()
    :value(name) => values.get(name) == ""
    :inflected(_, _) => false
  }
}

// What a piece adds to the message, unless that's a slot's amount.
spec fn Piece.loose_text(self, values: Map<Text, Text>) -> Str {
  match self {
    :text(text) => text
    :value(name) => if values.get(name) is some(value) and Amount.parse(value) fails {
      value
    } else {
      ""
    }
    :inflected(_, _) => ""
  }
}

// Whether one of two pieces takes an ending, and the other's loose text faces it with a sign.
spec fn meet_at_sign(left: Piece, right: Piece, values: Map<Text, Text>) -> Bool {
  (right is :inflected(_, _)
      and left.loose_text(values).char_list().last() is some(last)
      and is_unit_sign(last))
    or (left is :inflected(_, _)
      and right.loose_text(values).char_list().first() is some(first)
      and is_unit_sign(first))
}

// Whether the filled message has a currency sign or % that belongs to no slot's amount, and touches
// a slot that takes an ending.
spec fn has_stray_sign(pieces: [Piece], values: Map<Text, Text>) -> Bool {
  any right in 0..pieces.size {
    any left in 0..right {
      meet_at_sign(pieces[left], pieces[right], values)
        and every between in left + 1..right { pieces[between].is_blank(values) }
    }
  }
}

// Whether this piece has the other's loose text as its own text, and takes an ending if that does.
spec fn Piece.stands_for(self, other: Piece, values: Map<Text, Text>) -> Bool {
  (self is :inflected(_, _)) == (other is :inflected(_, _))
    and other.loose_text(values) == if self is :text(text) { text } else { "" }
}

// Once it's filled in, a value that isn't an amount is just like the template's own text.
fn Piece.as_filled(self, values: Map<Text, Text>) -> Piece {
  claim result.stands_for(self, values) and (result == :text("")) == @is_blank(values)

  :value(name) = self else return self
  value = values.get(name) else return self
  _ = Amount.parse(value) catch _ { return :text(value) }
  self
}

// The first sign that touches a slot with an ending once the values are filled in.
fn stray_sign(pieces: [Piece], values: Map<Text, Text>) -> Char? {
  claim (result is not none) == has_stray_sign(pieces, values)

  var previous = Piece.text("")
  spec var last = -1
  for at, piece in pieces {
    invariant -1 <= last < at and every between in last + 1..at { pieces[between].is_blank(values) }
    invariant if last < 0 {
      previous == :text("")
    } else {
      previous.stands_for(pieces[last], values) and not pieces[last].is_blank(values)
    }

    invariant not has_stray_sign(pieces[..at], values)

    filled = piece.as_filled(values)
    if filled is :text("") { continue }
    found = touching_sign(previous, filled)
    prove (found is not none) == (last >= 0 and meet_at_sign(pieces[last], piece, values))
    if found is not none { return found }
    previous = filled
    spec last = at
  }

  none
}

fn Piece.fill(self, values: Map<Text, Text>, grammar: Grammar) -> Text {
  claim if succeeds { @becomes(values, grammar, result) }
  claim succeeds == (@has_value(values) and @is_covered(values, grammar))
  claim (fails NoValue or fails NotAnAmount) == not @has_value(values)
  claim every entry: Missing {
    (@has_value(values) and @needs(values, grammar, entry))
      == (fails Missing(named) and named == entry)
  }

  match self {
    :text(text) => text
    :value(name) => values.get(name) else fail NoValue { name }
    :inflected(name, case) => {
      written = values.get(name) else fail NoValue { name }
      amount = Amount.parse(written)
      proof amount.is_decided_by_text()
      written + "-" + grammar.ending(amount, case)
    }
  }
}

// Returns the parts of the message, one for each piece.
pub fn Template.fill_pieces(self, values: Map<Text, Text>, grammar: Grammar) -> List<Text> {
  claim if succeeds {
    result.size == @pieces.size
      and every at, piece in @pieces { piece.becomes(values, grammar, result[at]) }
  }

  // It's filled whenever each slot has its value, no sign strays, and the tables cover each amount.
  claim succeeds
    == (not has_stray_sign(@pieces, values) and every piece in @pieces {
      piece.has_value(values) and piece.is_covered(values, grammar)
    })

  // If it's only the tables that fall short, it names each entry that's needed, once, and no other.
  claim (succeeds or fails Incomplete)
    == (not has_stray_sign(@pieces, values) and every piece in @pieces { piece.has_value(values) })
  claim if fails Incomplete(incomplete) {
    not incomplete.missing.is_empty() and every entry: Missing {
      incomplete.missing.count(named => named == entry)
        == if @pieces.any(piece => piece.needs(values, grammar, entry)) { 1 } else { 0 }
    }
  }

  var parts = List<Text>(), missing = List<Missing>()
  for at, piece in @pieces {
    invariant if missing.is_empty() {
      parts.size == at
        and every done in 0..at { @pieces[done].becomes(values, grammar, parts[done]) }
    }

    invariant every done in 0..at { @pieces[done].has_value(values) }
    invariant missing.is_empty()
      == every done in 0..at { @pieces[done].is_covered(values, grammar) }
    invariant every entry: Missing {
      missing.count(named => named == entry)
        == if @pieces[..at].any(done => done.needs(values, grammar, entry)) { 1 } else { 0 }
    }

    parts.push(piece.fill(values, grammar)) catch Missing(entry) { missing.push_unique(entry) }
  }

  if stray_sign(@pieces, values) is some(sign) { fail InvalidTemplate.touching_sign(sign) }
  if not missing.is_empty() { fail Incomplete { missing } }
  parts
}

pub fn Template.fill(self, values: Map<Text, Text>, grammar: Grammar) -> Text {
  // The message is what each piece becomes, in order, so it never lacks a digit or an ending.
  claim if succeeds {
    any texts: List<Text> {
      result == texts.join("")
        and texts.size == @pieces.size
        and every at, piece in @pieces { piece.becomes(values, grammar, texts[at]) }
    }
  }

  // It fails just when its pieces do, and names the same missing entries.
  claim succeeds == (@fill_pieces(values, grammar) succeeds)
  claim every needed: Incomplete {
    (fails Incomplete(named) and named == needed)
      == (@fill_pieces(values, grammar) fails Incomplete(found) and found == needed)
  }

  @fill_pieces(values, grammar).join("")
}
