// Lemmas for the claims in comparison.stet.
part of comparison

spec fn takes_amount(piece: Piece, amount: Amount, values: Map<Text, Text>) -> Bool {
  if piece is :inflected(name, _) { values.get(name) == amount.written }
}

// An amount's text decides its number and its unit, so each slot needs what the amount needs.
proof fn needs_of_slots(
  template: Template,
  amount: Amount,
  values: Map<Text, Text>,
  grammar: Grammar,
) {
  require every piece in template.pieces { takes_amount(piece, amount, values) }
  claim every entry: Missing {
    template.pieces.any(piece => piece.needs(values, grammar, entry))
      == needs(template, amount, grammar, entry)
  }

  amount.is_decided_by_text()
}

// A slot's value is written by just one amount, which can't be both covered and lacking an entry.
proof fn covered_slots_need_nothing(template: Template, values: Map<Text, Text>, grammar: Grammar) {
  claim every piece in template.pieces {
    if piece.is_covered(values, grammar) {
      every entry: Missing { not piece.needs(values, grammar, entry) }
    }
  }

  prove every a: Amount {
    every b: Amount {
      if a.written == b.written { a == b }
    }
  } by {
    a.is_decided_by_text()
  }
}
