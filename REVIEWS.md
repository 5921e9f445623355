# Reviews

## 2027-01-08, at 09d34e8
**No bug found.** T below is sample/tables.

### What was tried
- 4,000 random runs of `fill --max` and 100 of `compare`, against a model written for this review.
  They had every form of sign, separator, fraction and unit, and emoji, braces and line breaks.
- The edges of N, odd amounts, values that look like options or slots, and bytes that aren't UTF-8.
- CSV files with a byte order mark, CR LF, stray quotes, extra columns, a second header or no rows.
  Tables that are cut short, reached through links, or in folders with odd names.
- Pipes as input, the report piped back in, a full or closed output, an empty environment, another
  filler.py in the current folder, and a replacement filler that prints or exits.
- A million messages (7 s), and 100,000 templates, 50,000 slots or an amount of 20 million digits
  (each about a second or less).

### For the owner to decide
README.md or NOTES.md allows each of these, but each could hurt, and exits with 0 and no warning. The
worst is first.

1. **`--max` can show a customer the wrong sum.** It protects only a slot whose whole value is an
   amount. Should it keep any run of figures whole, with the word after it? NOTES.md asks part of this.

   | Command | Prints |
   |-|-|
   | `fill --max 14 T 'Хязгаар 5,000,000₮ байна'` | Хязгаар 5,000… |
   | `fill --max 15 T 'Үлдэгдэл {a} байна' 'a=5,000,000 төг.'` | Үлдэгдэл 5,000… |
   | The same with `'a=5,000,000 '`, which has a stray space, or with `a=5,000,000₮/сар` | Үлдэгдэл 5,000… |
   | The same with `a=−5,000,000`, whose minus is U+2212 | Үлдэгдэл −5,00… |
   | `fill --max 11 T 'Үлдэгдэл {a} сая төгрөг' a=5`, which means 5 million | Үлдэгдэл 5… |

2. **A placeholder or a doubt in a table reaches the customer.** With the row `хорь,ablative,N/A` in
   exceptions.csv, `fill T '{a:ablative}' a=20` prints 20-N/A. So it goes for TODO, NULL, `аас?` and
   `аас/ээс`. Should an ending have to be all Cyrillic letters?
3. **One word, spelled two ways, gets two endings.** Add `USD,Доллар,a` to units.csv, which has
   `$,доллар,a`. In the dative, 1USD gets -д and misses доллар's exception, -т. So does a word that's
   typed with a look-alike letter, such as ѳ for ө. Should tables with such near twins be refused?
4. **A unit outside the slot's value gives a wrong ending.** `'{c}{a:ablative}' 'c=$' a=20` prints
   $20-оос, and `'{a:ablative}{c}' c=₮ a=20` prints 20-оос₮. The owner has settled that an ending
   depends on its own slot alone. But these are the very messages that are refused when the sign is in
   the template's text. Should a sign that touches from another slot be refused too?
