// Shortens a message to fit a text message. It's never cut inside an amount, since 5,000… would be
// read as another amount than 5,000,000.
import ./amounts { Amount }
import ./grammar { Grammar }
import ./templates { Piece, Template }

// The most characters that a message may have, counted in code points.
pub type Limit = Int where it >= 1

// The amount that a piece's part of the message begins with. A slot needn't take an ending to
// hold one.
fn leading_amount(piece: Piece, values: Map<Text, Text>) -> Text? {
  (:value(name) | :inflected(name, _)) = piece else return none
  written = try values.get(name)
  _ = Amount.parse(written) catch _ { return none }
  written
}

// Returns as much of the start as fits in `room` characters, with all of an amount or none of it.
fn start_within(parts: [Text], pieces: [Piece], values: Map<Text, Text>, room: Int) -> Text {
  var kept = "", left = room
  for at, part in parts {
    length = part.char_count()
    if length > left {
      splits_amount =
        leading_amount(pieces[at], values) is some(amount) and amount.char_count() > left
      return if splits_amount { kept } else { kept + part.first_chars(left) }
    }

    kept.add(part)
    left -= length
  }

  kept
}

pub fn fill_within(
  template: Template,
  values: Map<Text, Text>,
  grammar: Grammar,
  limit: Limit,
) -> Text {
  parts = template.fill_pieces(values, grammar)
  message = parts.join("")
  if message.char_count() <= limit { return message }
  start_within(parts, template.pieces, values, limit - 1) + "…"
}
