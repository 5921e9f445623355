# Notes

## Open questions
- **How is a fraction spoken?** The spec doesn't say. We read its digits as written, so 12.5 ends in
  the word for 5, and 12.50 in the word for 50. A fraction of only zeros is silent, so 1,000.00 ends
  in the word for 1,000. A translator should confirm both.
- **What may an exception name?** We allow a spoken word, which covers every number that ends in it,
  or one exact number. If both apply, the number's wins.
- **What is the "smallest" example?** We take the amount nearest to zero, so 5 comes before -5,000.
- **The team's own filler and the translator's tables weren't supplied.** legacy/filler.py is written
  from the spec's description, and no translator has checked the tables in sample/.

## Rules that must always hold
1. Numbers that end in the same spoken word get the same ending for the same case, unless a listed
   exception applies.
2. The ending follows the last word that is spoken, so 20, 1,000 and 1,000,000 aren't treated alike.
3. The digits of an amount are never altered.
4. A missing table entry is reported and never guessed.
5. Every message that changes is counted under its spoken word, and no other message is.
6. The example shown for a word is its smallest.
