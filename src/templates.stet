// The new filler. Its templates are written as the old one's are: {name} is a value, {name:case} is
// an amount with its ending, and a doubled brace is a brace.
import ./amounts { Amount }
import ./grammar { Grammar, Missing }

pub type Piece = text(Text) | value(name: Text) | inflected(name: Text, case: Text)
pub type Template { pub readonly source: Text, pub readonly pieces: List<Piece> }

pub type InvalidTemplate = unmatched_brace | invalid_slot(Text)

InvalidTemplate is Shown {
  fn text(self) -> Text {
    match self {
      :unmatched_brace => "a brace has no partner. To print one, double it"
      :invalid_slot(slot) => "\{{slot}} isn't \{name} or \{name:case}"
    }
  }
}

const braces = ascii_set("\{}")

fn is_name(text: Str) -> Bool {
  not text.is_empty() and not text.chars.any(char => char is '{' | ':' | '=' or char.is_space())
}

fn parse_slot(slot: Str) -> Piece {
  match slot.cut(':') {
    (name, none) if is_name(name) => :value(name)
    (name, some(case)) if is_name(name) and is_name(case) => :inflected(name, case)
    else => fail InvalidTemplate.invalid_slot(slot)
  }
}

pub fn Template.parse(source: Str) -> Template {
  var pieces = List<Piece>(), rest: Str = source
  while not rest.is_empty() {
    text_size = rest.find_in(braces) else rest.size
    if text_size > 0 {
      pieces.push(:text(rest[..text_size]))
      rest = rest[text_size..]
    } else if rest.starts_with(`{{`) or rest.starts_with(`}}`) {
      pieces.push(:text(rest[..1]))
      rest = rest[2..]
    } else {
      opened = rest.strip_prefix(`{`) else fail InvalidTemplate.unmatched_brace
      (slot, some(after)) = opened.cut('}') else fail InvalidTemplate.unmatched_brace
      pieces.push(parse_slot(slot))
      rest = after
    }
  }

  Template { source, pieces }
}

pub data NoValue { name: Text }

NoValue is Shown {
  fn text(self) -> Text { "no value was given for \{{@name}}" }
}

// Every table entry that a message needs and lacks, once each.
pub data Incomplete { missing: List<Missing> }

fn Piece.fill(self, values: Map<Text, Text>, grammar: Grammar) -> Text {
  match self {
    :text(text) => text
    :value(name) => values.get(name) else fail NoValue { name }
    :inflected(name, case) => {
      written = values.get(name) else fail NoValue { name }
      written + "-" + grammar.ending(Amount.parse(written).number, case)
    }
  }
}

pub fn Template.fill(self, values: Map<Text, Text>, grammar: Grammar) -> Text {
  var message = "", missing = List<Missing>()
  for piece in @pieces {
    message.add(piece.fill(values, grammar)) catch Missing(entry) { missing.push_unique(entry) }
  }

  if not missing.is_empty() { fail Incomplete { missing } }
  message
}
