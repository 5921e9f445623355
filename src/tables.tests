import ./grammar { Missing }
import ./samples { endings_csv, exceptions_csv, grammar_of, units_csv, words_csv }

fn Grammar.ending_for(self, written: Str, case: Text) -> Text {
  @ending(Amount.parse(written), case)
}

// Returns what's wrong with the tables, or "accepted".
fn verdict(
  words: Str = words_csv,
  endings: Str = endings_csv,
  exceptions: Str = exceptions_csv,
  units: Str = units_csv,
) -> Text {
  _ = grammar_of(words, endings, exceptions, units) catch e { return "{e}" }
  "accepted"
}

// Every character that has one of these Unicode properties.
fn chars_with(properties: [Str]) -> List<Char> {
  var found = List<Char>()
  for property in properties {
    ranges = unicode.property_ranges(property) else panic("Unicode has this property")
    for range in ranges.chunks(2) {
      for code in range[0]..=range[1] {
        if Char.of(u32(code)) is some(char) { found.push(char) }
      }
    }
  }

  found
}

// The ending that 5 gets from tables with just these two cells, or none if they're refused.
fn ending_from(word: Str, ending: Str) -> Text? {
  (quoted_word, quoted_ending) = (word.replace(`"`, `""`), ending.replace(`"`, `""`))
  grammar = grammar_of(
    "number,word,class\n5,\"{quoted_word}\",a\n",
    "class,case,ending\na,dative,\"{quoted_ending}\"\n",
    "for,case,ending\n",
    "unit,word,class\n",
  ) catch _ {
    return none
  }

  grammar.ending_for("5", "dative")
}

// The sample tables

test "the sample tables tell apart numbers that all end in 0" {
  grammar = grammar_of()
  endings = ["0", "10", "20", "40", "100", "1,000"].map(n => grammar.ending_for(n, "ablative"))
  expect endings.join(" ") == "ээс аас оос өөс гаас аас"
  expect grammar.ending_for("1,000", "dative") == "д" and grammar.ending_for("10", "dative") == "т"
}

test "the sample tables have the tögrög, the dollar and the percent" {
  grammar = grammar_of()
  expect ["20₮", "$20", "20%"].map(n => grammar.ending_for(n, "ablative")) == ["өөс", "аас", "иас"]
}

// Files and rows

test "a spreadsheet's mark, line ends, empty rows and extra columns are accepted" {
  exceptions = "\u{feff}note,for,case,ending\r\n,,,\r\nas spoken,зуу,genitive,ны\r\n"
  expect grammar_of(exceptions: exceptions).ending_for("500", "genitive") == "ны"
}

test "a file with no header isn't taken for an empty table" {
  expect verdict(exceptions: each("", "зуу,genitive,ны\n"))
    == "exceptions.csv: the header has no column for"
  expect verdict(exceptions: "for,case,ending\n") == "accepted"
}

test "a row with too few cells is refused" {
  expect verdict(words: "number,word,class\n1,нэг\n").starts_with("words.csv: line 2")
}

test "a comma that isn't quoted doesn't shift a row's cells" {
  expect verdict(words: "number,word,class\n1,000,мянга,a\n")
    == "words.csv: line 2: a row has a different number of cells than the header"
}

test "a blank cell is refused" {
  expect verdict(words: "number,word,class\n{each(",нэг,e", "1,,e", "1,нэг,")}\n")
    .starts_with("words.csv: line 2")
  expect verdict(endings: "class,case,ending\n{each(",dative,д", "a,,д")}\n")
    .starts_with("endings.csv: line 2")
  expect verdict(exceptions: "for,case,ending\n{each(",dative,д", "зуу,,д")}\n")
    .starts_with("exceptions.csv: line 2")
}

test "a refused row is named by its file and line" {
  expect verdict(exceptions: "for,case,ending\n1000,dative,т\n01000.0,dative,д\n")
    == "exceptions.csv: line 3: an earlier row already has this entry"
}

// Words and their classes

test "a word's number has to be one that a single word names" {
  number = each("25", "200", "10000", "-1", "0.5")
  expect verdict(words: "number,word,class\n{number},үг,a\n")
    .starts_with("words.csv: line 2: {number} has no word of its own")
}

test "a row of words that can't be used is refused, and not skipped" {
  expect verdict(words: "number,word,class\nнэг,нэг,e\n")
    == `words.csv: line 2: "нэг" isn't an amount, such as 1500 or -1,500.25`
  expect verdict(words: "number,word,class\n1,нэг,e\n01,ганц,a\n")
    == "words.csv: line 3: an earlier row already has this entry"
  expect verdict(words: "number,word,class\n1,нэг,e\n2,нэг,a\n")
    == "words.csv: line 3: an earlier row gives this word another class"
}

test "a number in the tables takes no unit" {
  number = each("5₮", "$5", "1 k")
  reason = "line 2: {number} has a unit, which a number in this table can't have"
  expect verdict(words: "number,word,class\n{number},үг,a\n") == "words.csv: {reason}"
  expect verdict(exceptions: "for,case,ending\n{number},dative,т\n") == "exceptions.csv: {reason}"
}

test "a word is just one word" {
  expect verdict(words: "number,word,class\n1000000000000,их наяд,a\n")
    == "words.csv: line 2: word must be one word"
}

test "a word that can't be seen is as blank as an empty one" {
  for char in chars_with(["White_Space", "Default_Ignorable_Code_Point"]) {
    expect ending_from("{char}", "д") is none
  }
}

test "a word has one class across the tables" {
  expect verdict(units: units_csv + "k,мянга,a\n") == "accepted"
  expect verdict(units: units_csv + each("k,мянга,o\n", "USD,доллар,o\n"))
    == "units.csv: line 5: an earlier row gives this word another class"
}

test "two rows of either table can't spell a word with different capitals, in any script" {
  (class, layout) = (each("a", "o"), each(0..=2))
  for pair in unicode.case_pairs().chunks(2) {
    [earlier, later] = pair.map(code => "ү{Char.of(u32(code)) else panic("it's a letter")}г")
      else panic("it's a pair")
    (words, units) = match layout {
      0 => ("1,{earlier},a\n2,нэг,e\n3,{later},{class}\n", "")
      1 => ("1,{earlier},a\n2,нэг,e\n", "k,{later},{class}\n")
      else => ("", "k,{earlier},a\n%,хувь,a\nM,{later},{class}\n")
    }

    expect verdict(
      "number,word,class\n{words}",
      "class,case,ending\n",
      "for,case,ending\n",
      "unit,word,class\n{units}",
    )
      .ends_with(
        "{later} differs only in capital and small letters from {earlier}, in an earlier row"
      )
  }
}

test "a class or a case that's spelled another way is missing" {
  grammar =
    grammar_of(words: "number,word,class\n5,тав,A\n3,гурав,a\n", exceptions: "for,case,ending\n")
  expect grammar.ending_for("5", "dative") fails Missing.ending("A", "dative")
  expect grammar.ending_for("3", "Dative") fails Missing.ending("a", "Dative")
}

// Units

test "a unit is letters, currency signs and %, and is listed once" {
  expect verdict(units: units_csv + "{each("USD", "US$", "төг", "元", "%%")},үг,a\n") == "accepted"
  expect verdict(units: units_csv + "USD,доллар,a\nusd,доллар,a\n") == "accepted"
  expect verdict(units: units_csv + "$,доллар,a\n")
    == "units.csv: line 5: an earlier row already has this entry"
}

test "a cell that isn't a unit is refused" {
  unit = each("", " ", "$ ", " $", "US $", "5", "5$", "м²", "төг.", "-$", "‰", "°C", "\u{3164}")
  expect verdict(units: "unit,word,class\n{unit},үг,a\n").starts_with("units.csv: line 2: unit ")
}

test "a unit's word and class are checked as a number's are" {
  expect verdict(units: "unit,word,class\n$,ам доллар,a\n")
    == "units.csv: line 2: word must be one word"
  expect verdict(units: "unit,word,class\n{each("$,,a", "$,доллар,", "$,доллар")}\n")
    .starts_with("units.csv: line 2")
}

test "units that differ in capitals are distinct, and so are words with look-alike letters" {
  grammar = grammar_of(units: units_csv + "k,мянга,a\nK,кельвин,e\nMNT,тѳгрѳг,o\n")
  expect ["5k", "5K", "5₮", "5MNT"].map(n => grammar.ending_for(n, "ablative"))
    == ["аас", "ээс", "өөс", "оос"]
}

// Endings

test "an ending that isn't made of letters is refused, in either table" {
  blanks = ["", " ", "\u{fe0f}"]
  figures = ["00", "аас0", "᠕", "аас²"]
  placeholders = ["?", "—", "#N/A"]
  with_dash_or_space = ["-аас", "–аас", "\u{2011}аас", "аас "]
  for kind in [blanks[..], figures[..], placeholders[..], with_dash_or_space[..]] {
    for ending in kind {
      reason = "line 2: ending must be made of letters"
      expect verdict(endings: "class,case,ending\na,ablative,{ending}\n") == "endings.csv: {reason}"
      expect verdict(exceptions: "for,case,ending\nзуу,ablative,{ending}\n")
        == "exceptions.csv: {reason}"
    }
  }
}

test "an ending can't begin with punctuation, a symbol, a mark or anything invisible" {
  for char in chars_with([
    "Dash", "Punctuation", "Symbol", "Mark", "White_Space", "Default_Ignorable_Code_Point",
  ]) {
    expect ending_from("тав", "{char}") is none and ending_from("тав", "{char}д") is none
  }
}

test "a figure of any script isn't a letter, first or later in an ending" {
  for char in chars_with(["Number"]) {
    expect ending_from("тав", "{char}") is none and ending_from("тав", "д{char}") is none
  }
}

test "after its first letter, an ending may have every letter and mark, and nothing else" {
  allowed = chars_with(["Letter", "Mark"]).map(char => "{char}").join("")
  expect ending_from("тав", "д{allowed}") == "д{allowed}"
  for char in chars_with(["Punctuation", "Symbol", "Number", "Separator", "Cc", "Cf"])
      + ['\u{378}', '\u{e000}'] {
    expect ending_from("тав", "д{char}") is none and ending_from("тав", "д{char}д") is none
  }
}

test "any letter of Mongolian's three scripts can begin a word or an ending, and take a mark" {
  for char in chars_with(["Cyrillic", "Latin", "Mongolian"]).filter(c => unicode.is_letter(c)) {
    for text in ["{char}", "{char}\u{306}", "{char}\u{180b}"] {
      expect ending_from(text, text) == text
    }
  }
}

// Exceptions

test "an exception is for a word or a number" {
  grammar = grammar_of(exceptions: "for,case,ending\nмянга,genitive,ны\n\"2,000\",genitive,ий\n")
  expect grammar.ending_for("3000", "genitive") == "ны"
  expect grammar.ending_for("2000", "genitive") == "ий"
}

test "an exception for a number ignores how it's written, but not how it's spoken" {
  grammar = grammar_of(exceptions: "for,case,ending\n1,dative,х\n1.5,dative,х\n")
  expect grammar.ending_for(each("+1", "001", "1.00", "01.5"), "dative") == "х"
  expect grammar.ending_for(each("-1", "11", "0.1", "1.50", "1.05", "15"), "dative") == "д"
}

test "a number's exception doesn't stand in for its missing word" {
  grammar = grammar_of(exceptions: "for,case,ending\n1000000000000000,dative,т\n")
  expect grammar.ending_for("1000000000000000", "dative") fails Missing.word(_)
}

test "an exception may name a unit's word, but not the unit" {
  expect verdict(exceptions: "for,case,ending\nдоллар,dative,т\n") == "accepted"
  expect verdict(exceptions: "for,case,ending\n{each("$", "евро")},dative,т\n")
    .starts_with("exceptions.csv: line 2: the exception is for a word that isn't among")
}

test "an exception may name a word that looks like an amount with a unit" {
  grammar =
    grammar_of(words: "number,word,class\n5,w5,a\n", exceptions: "for,case,ending\nw5,dative,т\n")
  expect grammar.ending_for("15", "dative") == "т"
}
