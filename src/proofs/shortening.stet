// Lemmas for the claims in shortening.stet, about where each part of a message lies.
part of shortening

proof fn parts_are_in_order(parts: [Text], at: Int) {
  require 0 <= at < parts.size
  claim parts.join("").starts_with(parts[..at].join("") + parts[at].bytes)
  claim every later in at + 1..parts.size {
    parts[..at].join("").char_count() + parts[at].char_count()
      <= parts[..later].join("").char_count()
  }
}
