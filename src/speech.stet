// How a number is said, from its first word to its last. Only claims use this. It works by
// arithmetic, and shares nothing with the code that it checks, which looks at the digits.

// A word, as the number that it names: a digit and the zeros after it.
pub spec data Said { digit: Int, zeros: Int }

// Says a number below 1,000. 345 is "three hundred forty five", and zeros are silent.
pub spec fn say_group(group: Int) -> [Said] {
  (hundreds, tens, ones) = (group / 100, group / 10 % 10, group % 10)
  var words = List<Said>()
  if hundreds > 0 {
    words += [Said { digit: hundreds, zeros: 0 }, Said { digit: 1, zeros: 2 }]
  }

  if tens > 0 { words += [Said { digit: tens, zeros: 1 }] }
  if ones > 0 { words += [Said { digit: ones, zeros: 0 }] }
  words
}

// Says `count` ones, thousands or millions, for 0, 3 or 6 zeros, and so on. Each group of three
// digits is followed by the word for its scale, unless the group is 000.
pub spec fn say_scaled(count: Int, zeros: Int) -> [Said] {
  decreases count

  if count <= 0 { return [] }
  group = count % 1000
  words = say_scaled(count / 1000, zeros + 3) + say_group(group)
  if group > 0 and zeros > 0 { words + [Said { digit: 1, zeros }] } else { words }
}

pub spec fn say(number: Int) -> [Said] {
  if number == 0 { [Said { digit: 0, zeros: 0 }] } else { say_scaled(number, 0) }
}

// A fraction's digits are said last, as a whole number, unless they're all zeros.
pub spec fn last_said(whole: Int, fraction: Int) -> Said? {
  say(if fraction > 0 { fraction } else { whole }).last()
}

// 120,045 is "one hundred twenty thousand forty five".
pub proof fn says_an_example() {
  claim say(120_045).map(word => (word.digit, word.zeros))
    == [(1, 0), (1, 2), (2, 1), (1, 3), (4, 1), (5, 0)]
}
