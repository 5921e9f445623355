// The new filler. Its templates are written as the old one's are: {name} is a value, {name:case} is
// an amount with its ending, and a doubled brace is a brace.
import ./amounts { Amount, NotAnAmount }
import ./grammar { Grammar, Missing }
import ./stray_symbols { has_stray_symbol, refuse_stray_symbols }

pub type Piece = text(Text) | value(name: Text) | inflected(name: Text, case: Text)

pub type Template { pub readonly source: Text, pub readonly pieces: List<Piece> }
  // The pieces are the whole of the source, in order, and can be cut from it in just one way.
  claim @pieces.flat_map(piece => piece.source()) == @source.bytes
  claim every piece in @pieces { piece.hides_no_syntax() }

  // No currency sign or % in the text touches a slot that takes an ending.
  claim not has_stray_symbol(@pieces, Map())

pub type InvalidTemplate = unmatched_brace | invalid_slot(Text)

InvalidTemplate is Shown {
  fn text(self) -> Text {
    match self {
      :unmatched_brace => "a brace has no partner. To print one, double it"
      :invalid_slot(slot) => "\{{slot}} isn't \{name} or \{name:case}"
    }
  }
}

const braces = ascii_set("\{}")

// Whether a text can be a slot's name or its case.
fn is_identifier(text: Str) -> Bool {
  not text.is_empty()
    and not text.bytes.any(byte => byte is '{' | '}' | ':' | '=')
    and not text.chars.any(char => char.is_space())
}

// How a piece is written in a template.
spec fn Piece.source(self) -> [u8] {
  match self {
    :text(text) => if text == `{` or text == `}` { text.bytes + text.bytes } else { text.bytes }
    :value(name) => ['{'] + name.bytes + ['}']
    :inflected(name, case) => ['{'] + name.bytes + [':'] + case.bytes + ['}']
  }
}

spec fn has_no_syntax(identifier: Str) -> Bool {
  every byte in identifier.bytes { byte is not '{' | '}' | ':' }
}

// No slot is left in plain text, and no name takes in a case or another slot.
spec fn Piece.hides_no_syntax(self) -> Bool {
  match self {
    :text(text) => text.size == 1 or every byte in text.bytes { byte is not '{' | '}' }
    :value(name) => has_no_syntax(name)
    :inflected(name, case) => has_no_syntax(name) and has_no_syntax(case)
  }
}

fn parse_slot(slot: Str) -> Piece {
  claim if succeeds {
    result.source() == ['{'] + slot.bytes + ['}'] and result.hides_no_syntax()
  }

  match slot.cut(':') {
    (name, none) if is_identifier(name) => :value(name)
    (name, some(case)) if is_identifier(name) and is_identifier(case) => :inflected(name, case)
    else => fail InvalidTemplate.invalid_slot(slot)
  }
}

pub fn Template.parse(source: Str) -> Template {
  claim if succeeds { result.source == source }

  var pieces = List<Piece>(), rest: Str = source
  while not rest.is_empty() {
    invariant pieces.flat_map(piece => piece.source()) + rest.bytes == source.bytes

    text_size = rest.find_in(braces) else rest.size
    if text_size > 0 {
      pieces.push(:text(rest[..text_size]))
      rest = rest[text_size..]
    } else if rest.starts_with(`{{`) or rest.starts_with(`}}`) {
      pieces.push(:text(rest[..1]))
      rest = rest[2..]
    } else {
      opened = rest.strip_prefix(`{`) else fail InvalidTemplate.unmatched_brace
      (slot, some(after)) = opened.cut('}') else fail InvalidTemplate.unmatched_brace
      pieces.push(parse_slot(slot))
      rest = after
    }
  }

  refuse_stray_symbols(pieces, Map())
  Template { source, pieces }
}

pub data NoValue { name: Text }

NoValue is Shown {
  fn text(self) -> Text { "no value was given for \{{@name}}" }
}

// Every table entry that a message needs and lacks, once each.
pub data Incomplete { missing: List<Missing> }

// What a piece has to become. An amount is just as it was written, and then come a hyphen and the
// ending that the tables give for it.
pub spec fn Piece.becomes(self, values: Map<Text, Text>, grammar: Grammar, part: [u8]) -> Bool {
  match self {
    :text(text) => part == text.bytes
    :value(name) => values.get(name) is some(value) and part == value.bytes
    :inflected(name, case) => values.get(name) is some(written)
      and part.starts_with(written.bytes + ['-'])
      and Amount.parse(written) returns amount
      and grammar.gives(amount, case, part[written.size + 1..])
  }
}

// Whether a slot has its value, which has to be an amount if it takes an ending.
pub spec fn Piece.has_value(self, values: Map<Text, Text>) -> Bool {
  match self {
    :text(_) => true
    :value(name) => values.has(name)
    :inflected(name, _) => values.get(name) is some(written) and Amount.parse(written) succeeds
  }
}

// Whether the tables have what a slot's amount needs.
pub spec fn Piece.is_covered(self, values: Map<Text, Text>, grammar: Grammar) -> Bool {
  :inflected(name, case) = self else return true
  any amount: Amount {
    values.get(name) == amount.written and grammar.covers(amount, case)
  }
}

// Whether a slot's amount gets no ending for want of this entry.
pub spec fn Piece.needs(self, values: Map<Text, Text>, grammar: Grammar, entry: Missing) -> Bool {
  self is :inflected(name, case) and any amount: Amount {
    values.get(name) == amount.written and grammar.lacks(amount, case, entry)
  }
}

fn Piece.fill(self, values: Map<Text, Text>, grammar: Grammar) -> Text {
  claim if succeeds { @becomes(values, grammar, result) }
  claim succeeds == (@has_value(values) and @is_covered(values, grammar))
  claim (fails NoValue or fails NotAnAmount) == not @has_value(values)
  claim every entry: Missing {
    (@has_value(values) and @needs(values, grammar, entry))
      == (fails Missing(named) and named == entry)
  }

  match self {
    :text(text) => text
    :value(name) => values.get(name) else fail NoValue { name }
    :inflected(name, case) => {
      written = values.get(name) else fail NoValue { name }
      amount = Amount.parse(written)
      proof amount.is_decided_by_text()
      written + "-" + grammar.ending(amount, case)
    }
  }
}

// Returns the parts of the message, one for each piece.
pub fn Template.fill_pieces(self, values: Map<Text, Text>, grammar: Grammar) -> List<Text> {
  claim if succeeds {
    result.size == @pieces.size
      and every at, piece in @pieces { piece.becomes(values, grammar, result[at]) }
  }

  // It's filled whenever each slot has its value, no symbol strays, and the tables cover each
  // amount.
  claim succeeds
    == (not has_stray_symbol(@pieces, values) and every piece in @pieces {
      piece.has_value(values) and piece.is_covered(values, grammar)
    })

  // If it's only the tables that fall short, it names each entry that's needed, once, and no other.
  claim (succeeds or fails Incomplete)
    == (not has_stray_symbol(@pieces, values)
      and every piece in @pieces { piece.has_value(values) })
  claim if fails Incomplete(incomplete) {
    not incomplete.missing.is_empty() and every entry: Missing {
      incomplete.missing.count(named => named == entry)
        == if @pieces.any(piece => piece.needs(values, grammar, entry)) { 1 } else { 0 }
    }
  }

  var parts = List<Text>(), missing = List<Missing>()
  for at, piece in @pieces {
    invariant if missing.is_empty() {
      parts.size == at
        and every done in 0..at { @pieces[done].becomes(values, grammar, parts[done]) }
    }

    invariant every done in 0..at { @pieces[done].has_value(values) }
    invariant missing.is_empty()
      == every done in 0..at { @pieces[done].is_covered(values, grammar) }
    invariant every entry: Missing {
      missing.count(named => named == entry)
        == if @pieces[..at].any(done => done.needs(values, grammar, entry)) { 1 } else { 0 }
    }

    parts.push(piece.fill(values, grammar)) catch Missing(entry) { missing.push_unique(entry) }
  }

  refuse_stray_symbols(@pieces, values)
  if not missing.is_empty() { fail Incomplete { missing } }
  parts
}

pub fn Template.fill(self, values: Map<Text, Text>, grammar: Grammar) -> Text {
  // The message is what each piece becomes, in order, so it never lacks a digit or an ending.
  claim if succeeds {
    any texts: List<Text> {
      result == texts.join("")
        and texts.size == @pieces.size
        and every at, piece in @pieces { piece.becomes(values, grammar, texts[at]) }
    }
  }

  // It fails just when its pieces do, and names the same missing entries.
  claim succeeds == (@fill_pieces(values, grammar) succeeds)
  claim every needed: Incomplete {
    (fails Incomplete(named) and named == needed)
      == (@fill_pieces(values, grammar) fails Incomplete(found) and found == needed)
  }

  @fill_pieces(values, grammar).join("")
}
