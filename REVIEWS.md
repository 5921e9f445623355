# Reviews

## 2027-01-08, at 09d34e8
**No bug found.** T below is sample/tables.

### What was tried
- 4,000 random runs of `fill --max` and 100 of `compare`, against a model written for this review.
  They had every form of sign, separator, fraction and unit, and emoji, braces and line breaks.
- The edges of N, odd amounts, values that look like options or slots, and bytes that aren't UTF-8.
- CSV files with a byte order mark, CR LF, stray quotes, extra columns, a second header or no rows.
  Tables that are cut short, reached through links, or in folders with odd names.
- Pipes as input, the report piped back in, a full or closed output, an empty environment, another
  filler.py in the current folder, and a replacement filler that prints or exits.
- A million messages (7 s), and 100,000 templates, 50,000 slots or an amount of 20 million digits
  (each about a second or less).

### For the owner to decide
README.md or NOTES.md allows each of these, but each could hurt, and exits with 0 and no warning. The
worst is first.

1. **`--max` can show a customer the wrong sum.** It protects only a slot whose whole value is an
   amount. Should it keep any run of figures whole, with the word after it? NOTES.md asks part of this.

   | Command | Prints |
   |-|-|
   | `fill --max 14 T 'Хязгаар 5,000,000₮ байна'` | Хязгаар 5,000… |
   | `fill --max 15 T 'Үлдэгдэл {a} байна' 'a=5,000,000 төг.'` | Үлдэгдэл 5,000… |
   | The same with `'a=5,000,000 '`, which has a stray space, or with `a=5,000,000₮/сар` | Үлдэгдэл 5,000… |
   | The same with `a=−5,000,000`, whose minus is U+2212 | Үлдэгдэл −5,00… |
   | `fill --max 11 T 'Үлдэгдэл {a} сая төгрөг' a=5`, which means 5 million | Үлдэгдэл 5… |

2. **A placeholder or a doubt in a table reaches the customer.** With the row `хорь,ablative,N/A` in
   exceptions.csv, `fill T '{a:ablative}' a=20` prints 20-N/A. So it goes for TODO, NULL, `аас?` and
   `аас/ээс`. Should an ending have to be all Cyrillic letters?
3. **One word, spelled two ways, gets two endings.** Add `USD,Доллар,a` to units.csv, which has
   `$,доллар,a`. In the dative, 1USD gets -д and misses доллар's exception, -т. So does a word that's
   typed with a look-alike letter, such as ѳ for ө. Should tables with such near twins be refused?
4. **A unit outside the slot's value gives a wrong ending.** `'{c}{a:ablative}' 'c=$' a=20` prints
   $20-оос, and `'{a:ablative}{c}' c=₮ a=20` prints 20-оос₮. The owner has settled that an ending
   depends on its own slot alone. But these are the very messages that are refused when the sign is in
   the template's text. Should a sign that touches from another slot be refused too?

## 2027-01-08, at ebfbdc3
**No bug found.** This review looked where the one above didn't. T is sample/tables again.

### What was tried
- Names that look like amounts, amounts spread over slots, templates that look like options, and
  points and commas in amounts and in exceptions.
- What a spreadsheet or a hand edit leaves in a CSV file: unnamed columns, blank rows, 1E+12, swapped
  columns and ditto marks.
- NUL, byte order marks, line separators and private-use characters on their way through Python.
- The order of 3,000 groups, nearly all tied, against a stable sort.
- 24 runs at once, a run paused for 35 s while its amounts were replaced, and signals to the command
  and to its Python process. None gave a wrong or partial report.
- The program moved, linked, found on the PATH or without main.foreign, and with PYTHONPATH,
  PYTHONHOME or the locale set against it.
- 200,000 exceptions, 20,000 units or 100,000 groups (each under a second), a template of 200 MB
  (6 s), and 1,000 templates with 2,000 amounts (10 s).

### For the owner to decide
These are in addition to the four above. README.md or NOTES.md allows each. The worst is first, and
the first four exit with 0 and no warning.

1. **`--max` drops a whole name if it ends in a number.** Any run of letters can be a unit, so
   "Номин 24", GS25 and Бат99 are read as amounts.
   `fill --max 20 T 'Төлбөр: {shop}' 'shop=Номинсупермаркет 24'` prints "Төлбөр: …", which has 9
   characters. Without the 24, it prints "Төлбөр: Номинсуперм…". Should letters before a number count
   as a unit here only if units.csv lists them?
2. **Points between thousands give another number's ending.** `fill T '{a:ablative}' a=20.000` prints
   20.000-оос, where 20,000 gets -аас. The owner has settled that for amounts, but it holds in the
   tables too: the row `2.000,ablative,наас` in exceptions.csv gives 2-наас, and leaves 2,000 as it
   was. Should an exception for a number with just three zeros after its point be refused?
3. **Two ditto marks in a column of notes hide a row.** With the three lines below as exceptions.csv,
   `fill T '{a:dative}' a=2` prints 2-д, and not 2-т. As CSV, the last line is part of the note above
   it. Should a table's cell that has a line break be refused?

       for,case,ending,note
       тэг,dative,т,"
       хоёр,dative,т,"

4. **A message with an emoji can still cost a second part.** `--max` counts code points, as the ticket
   asks, but a text message holds 70 UTF-16 units, and 🏦 takes two. With a template of 🏦, a space
   and 80 letters, `--max 70` prints 71 units. Should it count those units instead?
5. **`compare` can't compare an amount that ends in ₮ or %,** since the stand-in filler fails on it.
   20₮ and 1,000₮ give "0 changed, 0 unchanged, 2 not compared", and exit code 1. Most of a bank's
   messages would be like that. Does the team's own filler fail there too?

Two harmless files are refused, with exit code 2: a table with a row of just commas above its header,
and a list of amounts in which one is followed by a no-break space.
