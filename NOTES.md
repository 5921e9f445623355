# Notes

## Open questions
- **What do the team's own filler and the translator's tables say?** Neither was supplied. In
  particular, does the real filler fail on an amount such as 20₮, as the stand-in does? If so,
  `compare` can't compare most of a bank's messages.

## Rules that must always hold
1. The ending follows the last word that is spoken, so 20, 1,000 and 1,000,000 aren't treated alike.
   A unit is spoken last, so an amount with a unit never gets its ending from its number.
2. Amounts that end in the same spoken word, a unit's or a number's, get the same ending in a case,
   unless one is a plain number listed as an exception. Capitals never make it another word.
3. A missing table entry, a unit's included, is reported and never guessed.
4. Every printed ending is made of letters, and the combining marks that follow them.
5. An amount is printed exactly as given, unit and all, and its digits are never altered.
6. No message is printed in which a currency sign or % that belongs to no slot's amount touches a
   slot with an ending.
7. In `compare`, every message that changes is counted under its spoken word, and no other message is.
8. The example shown for a word is its smallest: its number is nearest to zero, whatever its unit.
9. With `--max N`, no printed message is longer than N characters, and one that fits is unchanged.
10. A shortened message has all or none of each number, wherever its digits came from, and of each
    slot's amount. For shortening alone, a value isn't an amount if its unit is in front, has a letter
    and isn't in units.csv.

## Other rules
### Tables and other files
- A CSV file needs a header, even with no rows, and no two columns may have one name. Extra columns
  and empty lines are ignored, and so are rows of blank cells below the header. A row needs as many
  cells as the header.
- A table's file can't be a link that leads out of the tables' folder.
- A units.csv that's there but can't be read is bad input, and isn't taken for an absent one.
- The tables are refused as a whole for any of these:
  - a blank or invisible cell, or an ending that begins with an invisible letter, such as U+3164
  - a repeated entry, or a word with two classes across words.csv and units.csv
  - an exception whose word or case is in no other table
  - a cell of the unit column that isn't a unit
  - a number with a unit in words.csv or exceptions.csv. A listed word that looks like one, such as
    w5, counts as a word.
- Words, classes, cases and slot names match only if they're spelled exactly alike.
- In telling whether two words differ only in capitals, a letter matches one letter, by Unicode's
  simple case folding. So ß and SS are different, and so are й and и with a combining breve.
- An exception for a number ignores separators, leading zeros, a plus sign and a fraction of zeros.
  But -1 isn't 1, and 1.50 isn't 1.5, since they're spoken differently.
- A plain number whose word is missing is reported even if an exception names that number.

### Templates and `fill`
- A template with an unmatched brace is refused, though the old filler would print the brace. So are
  two values for one slot. A value that no slot uses is ignored.
- `fill` refuses a template or a value that isn't UTF-8, or that has one of the private-use
  characters U+10FE80 to U+10FEFF.
- The error for a currency sign or % that touches a slot with an ending shows the first one in the
  template's own text, or else the first in the filled message. A value that's absent, or should be an
  amount and isn't, is reported before one that touches only once the message is filled.
- A message is filled in full before it's shortened, so a bad value is reported even if its slot would
  have been cut off.
- The N of `--max` is written in the digits 0 to 9, with no separators. It may have a plus sign or
  leading zeros, and be of any size. Giving `--max` twice is bad input.

### `compare`
- Two templates with one name are refused. An amount that's listed twice counts twice.
- Groups are listed in order of their smallest examples, and those that tie in the order of their
  first messages. Between equal numbers, the example is the one on the earlier line, in the earlier
  template.
- The report shows a line break or a tab in a message as \n, \r or \t.
