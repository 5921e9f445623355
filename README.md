# Word endings after numbers

In Mongolian, the ending after a number depends on its last spoken word: 20-оос (хорь), but
20,000-аас (мянга). A unit is spoken last, even where it's written first: 20₮-өөс (төгрөг), $20-аас
(доллар). This command chooses endings that way, from a translator's tables. It also runs the app's
older Python filler, which looks only at the final digit, and shows which messages change.

## Running it
`stet build` writes tmp/main, and needs Python 3.11 or later and a C compiler. Keep the folder
tmp/main.foreign beside the program.

Fill one message:

    $ tmp/main fill sample/tables '{name}, {amount:ablative} их' name=Бат amount=20,000
    Бат, 20,000-аас их
    $ tmp/main fill sample/tables '{low:ablative} {high:ablative}' 'low=$20' high=20%
    $20-аас 20%-иас

Shorten it to fit a text message, with `--max N`:

    $ tmp/main fill --max 24 sample/tables '{name}, {n:ablative} их дүн оруулна уу.' name=Бат n=20,000₮
    Бат, 20,000₮-өөс их дүн…
    $ tmp/main fill --max 10 sample/tables '{name}, {n:ablative} их дүн оруулна уу.' name=Бат n=20,000₮
    Бат, …

N is a whole number, 1 or more, and counts Unicode code points, without the line break that's printed
after the message. A message that fits is unchanged. A longer one keeps as much of its start as it
can, and ends in …. **A number is kept whole or left out whole,** since 20,0… would misstate 20,000₮.
That goes for any number in the filled message, from the template, a value or several. A number is:
- a run of the digits 0 to 9, taking in any single character between two digits, as in 5,000.50 or
  2027-01-28,
- with the run of letters, currency signs and % that follows it, directly or after one space. That may
  be a no-break space (U+00A0 or U+202F).

**A slot's amount stays whole too,** with its sign and its unit. But a value such as "Номин 24", whose
unit is in front, has a letter and isn't in units.csv, is cut as a name, and only its number stays
whole. Shortening isn't a failure, and `compare` doesn't take the option.

Fill each template with each amount, through both versions:

    $ tmp/main compare sample/tables sample/templates.csv sample/amounts.txt
    27 messages: 21 changed, 6 unchanged, 0 not compared

    Changed, by last spoken word:
      тавь: 3 messages (limit, raised, rounded)
        smallest: 12.50 in limit
        old: {name}, 12.50-ээс их дүн оруулна уу.
        new: {name}, 12.50-аас их дүн оруулна уу.
      ...

The exit code is 0 on success, whether or not messages change. It's 1 if a table entry is missing or
the old filler fails on a message, 2 for bad input, and 3 if the message or the report
couldn't be written.

## What it reads
All files, and `fill`'s template and values, are UTF-8. The tables are CSV files in one folder.
**No translator has checked those in sample/tables.**

| File | Columns | Rows |
|-|-|-|
| words.csv | number, word, class | 0 to 9, the tens, 100 and each power of 1,000. Give just the last word: наяд for их наяд |
| units.csv | unit, word, class | A unit and the word that it's spoken as. Units may share a word, with each other or with a number. Without this file, no unit is listed |
| endings.csv | class, case, ending | The ending for a vowel class in a case, without its hyphen. The translator names the classes and cases |
| exceptions.csv | for, case, ending | `for` is a number's or a unit's word, or one exact number. A number's row beats a word's, which beats the class's. An amount with a unit never takes a number's row |

- **Endings** are made of letters, of any script, and the combining marks that follow them. Tables
  with any other, such as аас/ээс or N/A, are refused.
- **Words** are spelled one way. Tables are refused if two words, in words.csv and units.csv together,
  differ only in capital and small letters, as доллар and Доллар do. Units such as k and K are distinct.
- **Templates.** `{name}` is a value, `{name:case}` is an amount with a hyphen and its ending, and
  `{{` and `}}` are braces. `compare` reads a CSV file with the columns name and template. A currency
  sign or % can't touch a slot that takes an ending, as in `${a:dative}`: put it in the value. `fill`
  also refuses one that touches from another slot or across an empty value, unless it's part of that
  other slot's amount.
- **Amounts** have any number of digits, and may have a sign, commas or spaces between thousands, and
  a fraction after a point. `compare` reads one from each line.
- **Units** are runs of letters, currency signs and %, matched exactly as spelled. An amount may have
  one, before or after its number, with one space or none: 20₮, USD 20, -$5 or $-5. The hyphen and
  the ending follow the whole amount.
- **The old filler** is legacy/filler.py. **It's a stand-in, written from the spec's description, and
  isn't the team's own.** It's built into the program and runs in a sandbox. To use another, replace
  that file, keep its `fill(template, values)`, and build again. It fails on a message if it raises
  an exception, as the stand-in does when a unit comes last, or returns anything but text. If it ends
  its whole process, as `os._exit` does, the command stops with 101 and no report.

## Limits
- A fraction's digits are spoken as written, so 12.5 ends in the word for 5, and 12.50 in the word
  for 50. A fraction of only zeros is silent, so 1,000.00 ends in the word for 1,000.
- A comma always groups thousands, and a point always begins a fraction. So 0,500 is five hundred,
  1.000 is one, and 1,5 is refused.
- An ending depends on its own slot's value alone, so a number can't be split over slots.
  `{whole}.{cents:ablative}` with 20 and 00 gives 20.00-ээс, where the one amount gives 20.00-оос. A
  unit counts only if it's in that value too.
- Only a sign that touches a slot is refused, since one that's further off may belong to another
  amount. So `{a:ablative} ₮` is filled, and with 20 it gets the ending of 20 and not of төгрөг.
- A unit has no point, so the abbreviation "төг." isn't one.
- An exception names a word or one exact number, and nothing else.
- -0 isn't 0, so an exception for 0 doesn't cover -0.00. An exception for zero's word covers both.
- The smallest example is the one whose number is nearest to zero, so 5 comes before -5,000. Units
  aren't converted, so $5 and 5k tie.
- A point begins a fraction in the tables too, so an exception for 2.000 applies to 2, and not to 2,000.
- A quoted cell may span lines, so a lone " in a note can swallow the rows up to the next one.
- A placeholder that's made of letters, such as TODO, is taken for an ending, so leave that row out.
- Words with look-alike letters, such as ѳ for ө, count as different, and may get different endings.
- `--max` leaves out a number or an amount that doesn't fit, so a message may be much shorter than N.
  All else may be cut anywhere, even an ending.
- Only one word stays with a number, so "5 зуун мянга" may become "5 зуун…".
- `--max` counts code points, though an emoji takes two places in a text message.
- The stand-in filler fails on an amount that ends in a unit, such as 20₮, so `compare` can't compare it.
- The traditional script isn't supported: a word or an ending with its vowel separator (U+180E) is
  refused.

## What's proved, and what's tested
Proved, for any tables and for amounts of any length:
- **The ending follows the last spoken word.** For a plain number, that's the word that saying it
  aloud ends in. src/speech.stet defines how a number is said, and a translator has yet to confirm it.
- **The same word gets the same ending.** If the tables give two amounts the same last word, whatever
  its capitals, they get the same ending in a case, or both get none. Only a plain number that's
  listed as an exception can differ.
- **Every ending that's chosen is made of letters** and their combining marks. That's checked on each
  row as the tables are read, and it's proved that no other text becomes an ending.
- **An amount with a unit never gets its ending from its number.** Its unit is all of its letters,
  currency signs and %. It gets the ending of that unit's word, or a missing entry is named.
- **No ending is guessed.** An amount gets an ending exactly when the tables have its word and a row
  that applies. If several rows apply, the most specific one wins.
- **Amounts aren't altered.** Unless it's shortened, `fill` prints the template's text with each value
  exactly as it was given, and adds a hyphen and an ending where a slot asks for one. `compare` gives
  both fillers each amount as its line has it, less the spaces around it.
- **`--max N` is kept to.** No printed message has more than N code points, and one that fits is the
  same as without the option. Shortening never makes filling fail, and hides no missing entry.
- **`--max` never cuts a number,** wherever its digits came from, nor a value that's read as an amount
  and not as a name. Short of that, it keeps as much of the message's start as fits before the ….
- **No stray sign touches a slot with an ending.** No message is filled in which a currency sign or %
  does so, unless it's in a value that's read as an amount.
- **Missing entries are named.** A template is filled exactly when each slot has a valid value, no
  stray sign touches a slot with an ending, and the tables cover each amount. If only the tables fall
  short, each entry that's needed is named once, and no other is. Where a word is missing, an ending
  that it needs is only named once the word is added.
- **`compare` counts every message.** Each amount goes in each template, and each message is in just
  one of the three totals. A message is counted under a word exactly when the two versions fill it
  differently and its amount ends in that word. One that can't be compared is counted under each entry
  that it lacks, and under the old filler's error if there was one.
- **Each example is the smallest.** It's one of its group's messages, and none of those has a number
  nearer to zero, by exact arithmetic.

Only tested:
- **Which values are read as amounts.** It's proved only that plain digits, such as 20000, always are.
  So it rests on tests that -$20 is read as one, and therefore that `--max` keeps its sign and unit
  with it, and that a lone $ isn't. Which values `--max` takes for names is only tested too.
- **Reading the rest of the input:** the CSV files, which templates and table cells are accepted,
  which characters are letters, marks and currency signs, and refusing an argument that isn't UTF-8.
- **The report's text and order,** including which of two equal examples is shown, and what `compare`
  puts in a slot with no ending. The proofs stop at the groups and the totals.
- **Error messages and exit codes,** including printing the names of missing entries.
- **All of the Python,** including treating an answer that isn't text as the old filler's error.
