# Notes

## Open questions
- **How is a fraction spoken?** The spec doesn't say. We read its digits as written, so 12.5 ends in
  the word for 5, and 12.50 in the word for 50. A fraction of only zeros is silent, so 1,000.00 ends
  in the word for 1,000. A translator should confirm both.
- **Does any amount have a decimal comma, or points between thousands?** We take it that none does.
  So 0,500 is five hundred, which ranks above 200 and takes an exception for 500, and 1.000 is one,
  and ends in the word for 1. We could refuse both forms, as we do 1,5.
- **What may an exception name?** We allow a spoken word, which covers every number that ends in it,
  or one exact number. If both apply, the number's wins.
- **Is -0 the number 0?** We read it as "minus zero", so an exception for 0 doesn't cover -0.00,
  which rounding can give. An exception for zero's word covers both. We could ignore that sign.
- **Does a template ever build one number from several parts?** We choose an ending from its own
  slot alone. So `{whole}.{cents:ablative}` with 20 and 00 gives 20.00-ээс, where the one amount 20.00
  gives 20.00-оос. We could refuse a slot that follows digits in this way.
- **Will the tables use the traditional script?** A word or an ending with its vowel separator
  (U+180E) is refused, like one with any other formatting character. We could allow that one.
- **What is the "smallest" example?** We take the amount nearest to zero, so 5 comes before -5,000.
- **The team's own filler and the translator's tables weren't supplied.** legacy/filler.py is written
  from the spec's description, and no translator has checked the tables in sample/.

## Rules that must always hold
1. Numbers that end in the same spoken word get the same ending for the same case, unless a listed
   exception applies.
2. The ending follows the last word that is spoken, so 20, 1,000 and 1,000,000 aren't treated alike.
3. The digits of an amount are never altered.
4. A missing table entry is reported and never guessed.
5. Every message that changes is counted under its spoken word, and no other message is.
6. The example shown for a word is its smallest.

## Other rules
- In `compare`, every slot that takes an ending gets the same amount, so that a message has one word
  to be grouped under. Other slots show their own names.
- Groups are listed in order of their smallest examples. Between equal amounts, the example is the
  one on the earlier line, in the earlier template. An amount that's listed twice counts twice.
- A message that either version can't fill is "not compared". It's listed under each of its reasons,
  and the rest are still compared. `fill` prints no message if an entry is missing.
- A number whose word is missing is reported even if an exception names that number.
- An exception for a number ignores separators, leading zeros, a plus sign and a fraction of zeros.
  But -1 isn't 1, -0 isn't 0, and 1.50 isn't 1.5, since they're spoken differently.
- The tables are refused as a whole for a blank or invisible cell, a repeated entry, a word with two
  classes, or an exception whose word or case is in no other table. So they are for an ending that
  doesn't begin with a letter, such as ? or -аас, or that has a space or any figure, such as 5 or ².
  A placeholder made of letters, such as TODO, is taken for an ending, so leave that row out.
- A CSV file needs a header, even with no rows, and no two columns may have one name. Extra columns,
  empty lines and rows of blank cells are ignored, but a row needs as many cells as the header.
- A table's file can't be a link that leads out of the tables' folder.
- Words, classes, cases and slot names match only if they're spelled exactly alike.
- `fill` refuses a template or a value that isn't UTF-8, or that has one of the private-use
  characters U+10FE80 to U+10FEFF.
- A template with an unmatched brace is refused, though the old filler would print the brace. So are
  two templates with one name, and two values for one slot. A value that no slot uses is ignored.
- The report shows a line break or a tab in a message as \n, \r or \t.
