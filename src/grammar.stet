// Chooses the ending for an amount, from what the translator supplied and nothing else.
import unicode
import ./amounts { Amount, Number, Numeral, last_spoken }

fn is_mark(char: Char) -> Bool {
  unicode.category(char) is :nonspacing_mark | :spacing_mark | :enclosing_mark
}

// Whether a text is letters, of any script, and the combining marks that follow them. A few letters
// are invisible, and it can't begin with one of those.
fn is_letters(text: Str) -> Bool {
  first = text.chars.first() else return false
  unicode.is_letter(first)
    and not unicode.is_default_ignorable(first)
    and text.chars.all(char => unicode.is_letter(char) or is_mark(char))
}

// An ending's hyphen is added when a message is filled.
pub type Ending = Text where is_letters(it), "must be made of letters"

pub data Word { text: Text, class: Text }

// What an exception applies to: every amount that ends in a word, or just one plain number.
pub type Subject = word(Text) | number(Number)

pub type Grammar {
  pub readonly words: Map<Numeral, Word> = Map(),
  pub readonly units: Map<Text, Word> = Map(),
  pub readonly endings: Map<(Text, Text), Ending> = Map(),  // by vowel class and case
  pub readonly exceptions: Map<(Subject, Text), Ending> = Map(),  // by subject and case
  by_folded_text: Map<Text, Word> = Map(),  // the words of both tables, whatever their capitals
}
  // Numerals and units may share a word, as 1000 and k do, but it has one class and one spelling.
  claim every _, word in @words { word.is_indexed_in(@by_folded_text) }
  claim every _, word in @units { word.is_indexed_in(@by_folded_text) }

  // The index has no other words.
  claim every _, word in @by_folded_text { word.is_listed_in(@words, @units) }

spec fn Word.is_indexed_in(self, index: Map<Text, Word>) -> Bool {
  any key, listed in index { key == unicode.folded(@text) and listed == self }
}

spec fn Word.is_listed_in(self, words: Map<Numeral, Word>, units: Map<Text, Word>) -> Bool {
  (any _, listed in words { listed == self }) or (any _, listed in units { listed == self })
}

// Why an entry can't be added. An exception that could never apply is probably misspelled, and
// ignoring it would give the regular ending without a warning.
pub type Refusal =
  | repeated
  | second_class
  | second_spelling(earlier: Text, later: Text)
  | unknown_word
  | unknown_case

Refusal is Shown {
  fn text(self) -> Text {
    match self {
      :repeated => "an earlier row already has this entry"
      :second_class => "an earlier row gives this word another class"
      :second_spelling(earlier, later) =>
        "{later} differs only in capital and small letters from {earlier}, in an earlier row"
      :unknown_word =>
        "the exception is for a word that isn't among the number words or the units' words"
      :unknown_case => "the exception is for a case that no class has an ending for"
    }
  }
}

// There are no built-in entries. Each of the methods below adds the one that it's given.
pub fn Grammar.new() -> Grammar {
  claim result.words.is_empty() and result.units.is_empty()
  claim result.endings.is_empty() and result.exceptions.is_empty()

  Grammar {}
}

// Whether a numeral or a unit has this word, in just this spelling.
pub fn Grammar.has_word(self, text: Str) -> Bool {
  claim result == any word: Word { word.is_listed_in(@words, @units) and word.text == text }

  @by_folded_text.get(unicode.fold_simple(text)) is some(word) and word.text == text
}

// A word has to get the same ending wherever it's listed. With other capitals it would miss its
// exceptions, which name one spelling, and with another class it would get that class's endings.
fn index_word(edit index: Map<Text, Word>, word: Word) {
  listed = index.get_or_insert(unicode.fold_simple(word.text), word)
  if listed.text != word.text { fail Refusal.second_spelling(listed.text, word.text) }
  if listed.class != word.class { fail Refusal.second_class }
}

pub fn Grammar.add_word(edit self, numeral: Numeral, word: Word) {
  claim if succeeds {
    SpecMap.of(@words) == SpecMap.of(old @words).with_entry(numeral, word)
  }

  claim identical(self, Grammar { ..old self, words: @words, by_folded_text: @by_folded_text })

  if @words.has(numeral) { fail Refusal.repeated }
  index_word(edit @by_folded_text, word)
  @words[numeral] = word
}

pub fn Grammar.add_unit(edit self, unit: Text, word: Word) {
  claim if succeeds {
    SpecMap.of(@units) == SpecMap.of(old @units).with_entry(unit, word)
  }

  claim identical(self, Grammar { ..old self, units: @units, by_folded_text: @by_folded_text })

  if @units.has(unit) { fail Refusal.repeated }
  index_word(edit @by_folded_text, word)
  @units[unit] = word
}

pub fn Grammar.add_ending(edit self, class: Text, case: Text, ending: Ending) {
  claim if succeeds {
    SpecMap.of(@endings) == SpecMap.of(old @endings).with_entry((class, case), ending)
  }

  claim identical(self, Grammar { ..old self, endings: @endings })

  if @endings.has((class, case)) { fail Refusal.repeated }
  @endings[(class, case)] = ending
}

// Add the words, the units and the endings first.
pub fn Grammar.add_exception(edit self, subject: Subject, case: Text, ending: Ending) {
  claim if succeeds {
    SpecMap.of(@exceptions) == SpecMap.of(old @exceptions).with_entry((subject, case), ending)
  }

  claim identical(self, Grammar { ..old self, exceptions: @exceptions })

  if @exceptions.has((subject, case)) { fail Refusal.repeated }
  if subject is :word(text) and not @has_word(text) { fail Refusal.unknown_word }
  if not @endings.any((key, _) => key.1 == case) { fail Refusal.unknown_case }
  @exceptions[(subject, case)] = ending
}

// An entry that the translator has yet to supply.
pub type Missing = word(Numeral) | unit(Text) | ending(class: Text, case: Text)

Missing is Shown {
  fn text(self) -> Text {
    match self {
      :word(numeral) => "no word for {numeral}"
      :unit(unit) => "no word for the unit {unit}"
      :ending(class, case) => "no {case} ending for the class {class}"
    }
  }
}

// A unit is spoken last, even where it's written first.
pub fn Grammar.last_word(self, amount: Amount) -> read Word {
  if amount.unit is some(unit) { return @units.get(unit) else fail Missing.unit(unit) }
  numeral = amount.number.last_numeral()
  @words.get(numeral) else fail Missing.word(numeral)
}

// The word that the tables say an amount ends in.
pub spec fn Grammar.word_for(self, amount: Amount) -> Word? {
  if amount.unit is some(unit) {
    @units.get(unit)
  } else {
    @words.get(amount.number.last_numeral())
  }
}

// The entry that would give that word.
pub spec fn word_entry(amount: Amount) -> Missing {
  if amount.unit is some(unit) { :unit(unit) } else { :word(amount.number.last_numeral()) }
}

// Whether an amount is a plain number that's itself listed as an exception.
pub spec fn Grammar.singles_out(self, amount: Amount, case: Text) -> Bool {
  amount.unit is none and @exceptions.has((:number(amount.number), case))
}

// Whether a row of the tables covers this amount in this case.
pub spec fn Grammar.covers(self, amount: Amount, case: Text) -> Bool {
  @word_for(amount) is some(word)
    and (@singles_out(amount, case)
      or @exceptions.has((:word(word.text), case))
      or @endings.has((word.class, case)))
}

// Whether the row that applies to this amount, the most specific one, gives this ending.
pub spec fn Grammar.gives(self, amount: Amount, case: Text, ending: [u8]) -> Bool {
  word = @word_for(amount) else return false
  if @singles_out(amount, case) {
    return @exceptions[(:number(amount.number), case)].bytes == ending
  }

  if @exceptions.get((:word(word.text), case)) is some(listed) { return listed.bytes == ending }
  @endings.get((word.class, case)) is some(listed) and listed.bytes == ending
}

// Whether this is the entry that has to be added before this amount can get its ending: its last
// word, or else the ending for that word's class.
pub spec fn Grammar.lacks(self, amount: Amount, case: Text, entry: Missing) -> Bool {
  word = @word_for(amount) else return entry == word_entry(amount)
  not @covers(amount, case) and entry == :ending(word.class, case)
}

pub fn Grammar.ending(self, amount: Amount, case: Text) -> Text {
  claim succeeds == @covers(amount, case)

  // Nothing is guessed: the translator wrote this very ending, for this case.
  claim if succeeds { @gives(amount, case, result) }
  claim if succeeds { is_letters(result) }

  // The translator is never asked for an entry that's already there.
  claim if fails Missing(entry) { @lacks(amount, case, entry) }

  word = @last_word(amount)
  if amount.unit is none and @exceptions.get((:number(amount.number), case)) is some(ending) {
    return ending
  }

  @exceptions.get((:word(word.text), case))
    else @endings.get((word.class, case))
    else fail Missing.ending(word.class, case)
}

// Amounts that end in the same spoken word, a unit's or a number's, get the same ending, or both
// get none, unless one of them is a plain number that's listed as an exception. Capitals don't make
// it another word.
pub proof fn same_word_same_ending(grammar: Grammar, a: Amount, b: Amount, case: Text) {
  require grammar.word_for(a) is some(word_a)
    and grammar.word_for(b) is some(word_b)
    and unicode.equals_no_case(word_a.text, word_b.text)
  require not grammar.singles_out(a, case), not grammar.singles_out(b, case)

  claim grammar.covers(a, case) == grammar.covers(b, case)
  claim if grammar.covers(a, case) { grammar.ending(a, case) == grammar.ending(b, case) }
}

// The ending follows the last word that's spoken. Unless it's itself listed as an exception, a
// plain number gets the ending that the tables give for that word, whatever its digits are.
pub proof fn ending_follows_speech(grammar: Grammar, amount: Amount, numeral: Numeral, case: Text) {
  require amount.unit is none, last_spoken(amount.written) == numeral.said()
  require not grammar.singles_out(amount, case)

  claim if not grammar.words.has(numeral) {
    grammar.ending(amount, case) fails Missing.word(named) and named == numeral
  }

  claim if grammar.words.get(numeral) is some(word) {
    if (grammar.exceptions.get((:word(word.text), case))
          else grammar.endings.get((word.class, case)))
        is some(listed) {
      grammar.ending(amount, case) == listed
    }
  }

  amount.ends_as_spoken()
}

// An amount with a unit gets the ending of the unit's word, or is reported. Its number has no say.
pub proof fn ending_follows_unit(grammar: Grammar, amount: Amount, unit: Text, case: Text) {
  require amount.unit == unit

  claim if not grammar.units.has(unit) {
    grammar.ending(amount, case) fails Missing.unit(named) and named == unit
  }

  claim if grammar.units.get(unit) is some(word) {
    if (grammar.exceptions.get((:word(word.text), case))
          else grammar.endings.get((word.class, case)))
        is some(listed) {
      grammar.ending(amount, case) == listed
    } else {
      grammar.ending(amount, case) fails Missing.ending(class, _) and class == word.class
    }
  }
}
