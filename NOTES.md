# Notes

## Open questions
- **How is a fraction spoken?** The spec doesn't say. We read its digits as written, so 12.5 ends in
  the word for 5, and 12.50 in the word for 50. A fraction of only zeros is silent, so 1,000.00 ends
  in the word for 1,000. A translator should confirm both.
- **What may an exception name?** We allow a spoken word, which covers every number that ends in it,
  or one exact number. If both apply, the number's wins.
- **What is the "smallest" example?** We take the amount nearest to zero, so 5 comes before -5,000.
- **The team's own filler and the translator's tables weren't supplied.** legacy/filler.py is written
  from the spec's description, and no translator has checked the tables in sample/.

## Rules that must always hold
1. Numbers that end in the same spoken word get the same ending for the same case, unless a listed
   exception applies.
2. The ending follows the last word that is spoken, so 20, 1,000 and 1,000,000 aren't treated alike.
3. The digits of an amount are never altered.
4. A missing table entry is reported and never guessed.
5. Every message that changes is counted under its spoken word, and no other message is.
6. The example shown for a word is its smallest.

## Other rules
- In `compare`, every slot that takes an ending gets the same amount, so that a message has one word
  to be grouped under. Other slots show their own names.
- Groups are listed in order of their smallest examples. Between equal amounts, the example is the
  one on the earlier line, in the earlier template. An amount that's listed twice counts twice.
- A message that either version can't fill is "not compared". It's listed under each of its reasons,
  and the rest are still compared. `fill` prints no message if an entry is missing.
- A number whose word is missing is reported even if an exception names that number.
- An exception for a number ignores separators, leading zeros, a plus sign and a fraction of zeros.
  But -1 isn't 1, -0 isn't 0, and 1.50 isn't 1.5, since they're spoken differently.
- The tables are refused as a whole for a blank cell, a repeated entry, a word with two classes, an
  ending with a digit, a space or a leading hyphen, or an exception whose word or case is in no other
  table. All three files need a header, even with no rows. Empty rows and extra columns are ignored.
- Words, classes, cases and slot names match only if they're spelled exactly alike.
- 1,5 is refused, since it may have a decimal comma. But a comma before three digits always
  separates thousands, even in 0,500, and in 1.500 the point is always a decimal point.
- A template with an unmatched brace is refused, though the old filler would print the brace. So are
  two templates with one name, and two values for one slot. A value that no slot uses is ignored.
- The report shows a line break or a tab in a message as \n, \r or \t.
