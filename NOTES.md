# Notes

## Open questions
- **The team's own filler and the translator's tables weren't supplied.** legacy/filler.py is written
  from the spec's description, and no translator has checked the tables in sample/.

## Rules that must always hold
1. Amounts that end in the same spoken word, a unit's or a number's, get the same ending in a case,
   unless one is a plain number listed as an exception.
2. The ending follows the last word that is spoken, so 20, 1,000 and 1,000,000 aren't treated alike.
3. An amount with a unit never gets its ending from its number. If the unit's entry is missing, that's
   reported.
4. An amount is printed exactly as given, unit and all, and its digits are never altered. So a
   shortened message has all of an amount or none of it. For shortening alone, a value isn't an amount
   if its unit is in front, has a letter and isn't in units.csv.
5. A missing table entry is reported and never guessed.
6. Every message that changes is counted under its spoken word, and no other message is.
7. The example shown for a word is its smallest: its number is nearest to zero, whatever its unit.
8. With `--max N`, no printed message is longer than N characters.
9. A message that fits is the same with `--max` as without it.
10. A shortened message has all of a number or none of it, wherever its digits came from.
11. No message is printed in which a currency sign or % that belongs to no slot's amount touches a
    slot with an ending.
12. Every printed ending is made of letters, and the combining marks that follow them.
13. Words that differ only in capitals never get different endings.

## Other rules
- In `compare`, every slot that takes an ending gets the same amount, so that a message has one word
  to be grouped under. Other slots show their own names.
- Groups are listed in order of their smallest examples, and those that tie in the order of their
  first messages. Between equal numbers, such as $5 and 5k, the example is the one on the earlier
  line, in the earlier template. An amount that's listed twice counts twice.
- A message that either version can't fill is "not compared". It's listed under each of its reasons,
  and the rest are still compared. `fill` prints no message if an entry is missing.
- A plain number whose word is missing is reported even if an exception names that number.
- An exception for a number ignores separators, leading zeros, a plus sign and a fraction of zeros.
  But -1 isn't 1, -0 isn't 0, and 1.50 isn't 1.5, since they're spoken differently.
- The tables are refused as a whole for a blank or invisible cell, a repeated entry, a word with two
  classes across words.csv and units.csv, or an exception whose word or case is in no other table.
  So they are for an ending that begins with an invisible letter, such as U+3164.
- In telling whether two words differ only in capitals, a letter matches one letter, by Unicode's
  simple case folding. So ß and SS are different, and so are й and и with a combining breve.
- The tables are refused too for a cell of the unit column that isn't a unit, and for a number with a
  unit in words.csv or exceptions.csv. A listed word that looks like one, such as w5, is still a word.
- A units.csv that's there but can't be read is bad input, and isn't taken for an absent one.
- A unit has no figure or combining mark, so м² isn't one.
- A CSV file needs a header, even with no rows, and no two columns may have one name. Extra columns,
  empty lines and rows of blank cells are ignored, but a row needs as many cells as the header.
- A table's file can't be a link that leads out of the tables' folder.
- Words, units, classes, cases and slot names match only if they're spelled exactly alike.
- `fill` refuses a template or a value that isn't UTF-8, or that has one of the private-use
  characters U+10FE80 to U+10FEFF.
- A template with an unmatched brace is refused, though the old filler would print the brace. So are
  two templates with one name, and two values for one slot. A value that no slot uses is ignored.
- The error for a sign that touches a slot with an ending shows the first such sign in the template's
  own text, or else the first in the filled message. A value that's absent, or should be an amount and
  isn't, is reported before a sign that touches only once the message is filled.
- A value that `--max` cuts as a name, such as "$US 5", is still an amount in deciding whether its sign
  may touch a slot with an ending.
- The report shows a line break or a tab in a message as \n, \r or \t.
- A message is filled in full before it's shortened, so a missing entry or a bad value is reported
  even if its slot would have been cut off.
- The N of `--max` is written in the digits 0 to 9, with no separators. It may have a plus sign or
  leading zeros, and be of any size. Giving `--max` twice is bad input.
