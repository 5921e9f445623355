# Word endings after numbers

This command fills in a Mongolian app's messages, and gives each number the right grammatical ending.

In Mongolian, the ending after a number depends on the last word that is spoken. So 20 (хорь) becomes
20-оос, but 20,000 ends in мянга and becomes 20,000-аас. A unit is spoken last, even where it's written
first, which gives 20₮-өөс (төгрөг) and $20-аас (доллар). The app's older Python filler looks only at
the final digit, so it treats tens, thousands and millions alike.

`fill` chooses each ending by the spoken word, from a translator's tables. `compare` runs both fillers
and shows which messages would change.

Two things here aren't the real ones yet:
- **The old filler is a stand-in.** legacy/filler.py was written from the spec's description, and isn't
  the team's own.
- **No translator has checked the tables in sample/tables.**

## Building it
Run `stet build`, which needs Python 3.11 or later and a C compiler. It writes the program to tmp/main.
If you move the program, keep the folder tmp/main.foreign beside it. Run the examples below from the
top of the project.

## Filling a message
Give `fill` the folder of tables, a template, and a value for each of the template's slots. The slot
`{name}` takes its value as it is. The slot `{amount:ablative}` takes an amount, and adds a hyphen and
the ending for that grammatical case.

    $ tmp/main fill sample/tables '{name}, {amount:ablative} их' name=Бат amount=20,000
    Бат, 20,000-аас их
    $ tmp/main fill sample/tables '{low:ablative} {high:ablative}' 'low=$20' high=20%
    $20-аас 20%-иас

If the tables lack an entry, `fill` names it and prints no message.

    $ tmp/main fill sample/tables '{amount:ablative}' amount=20€
    endings: the tables have no word for the unit €

## Comparing the two fillers
Give `compare` the folder of tables, a CSV file of templates with the columns name and template, and a
file with an amount on each line. It puts each amount in each template, and fills that through both
versions. Every slot that takes an ending gets the amount, and other slots show their own names.

    $ tmp/main compare sample/tables sample/templates.csv sample/amounts.txt
    27 messages: 21 changed, 6 unchanged, 0 not compared

    Changed, by last spoken word:
      тавь: 3 messages (limit, raised, rounded)
        smallest: 12.50 in limit
        old: {name}, 12.50-ээс их дүн оруулна уу.
        new: {name}, 12.50-аас их дүн оруулна уу.
      хорь: 6 messages (limit, raised, rounded)
        smallest: 20 in limit
        old: {name}, 20-ээс их дүн оруулна уу.
        new: {name}, 20-оос их дүн оруулна уу.
      мянга: 6 messages (limit, raised, rounded)
        smallest: 1,000 in limit
        old: {name}, 1,000-ээс их дүн оруулна уу.
        new: {name}, 1,000-аас их дүн оруулна уу.
      зуу: 3 messages (limit, raised, rounded)
        smallest: 2,500 in limit
        old: {name}, 2,500-ээс их дүн оруулна уу.
        new: {name}, 2,500-гаас их дүн оруулна уу.
      сая: 3 messages (limit, raised, rounded)
        smallest: 3,000,000 in limit
        old: {name}, 3,000,000-ээс их дүн оруулна уу.
        new: {name}, 3,000,000-аас их дүн оруулна уу.

The messages that change are grouped by their last spoken word. Each group names its templates, and
shows the message whose number is nearest to zero. A message that either version can't fill is "not
compared". It's listed under each of its reasons, and the rest are still compared.

## Shortening a message
`fill --max N` shortens a message to at most N characters, so that it fits in a text message. N is a
whole number, 1 or more. It counts Unicode code points, without the line break that's printed after
the message. `compare` doesn't take this option.

    $ tmp/main fill --max 24 sample/tables '{name}, {n:ablative} их дүн оруулна уу.' name=Бат n=20,000₮
    Бат, 20,000₮-өөс их дүн…
    $ tmp/main fill --max 10 sample/tables '{name}, {n:ablative} их дүн оруулна уу.' name=Бат n=20,000₮
    Бат, …

A message that fits is unchanged. A longer one keeps as much of its start as it can, and ends in ….
Since 20,0… would misstate 20,000₮, two things are kept whole or left out whole, even if that leaves
the message much shorter than N. All else may be cut anywhere, even an ending.
- **Any number stays whole,** whether it came from the template, a value or several. A number is a run
  of the digits 0 to 9, taking in any single character between two digits, as in 5,000.50 or
  2027-01-28. It includes the run of letters, currency signs and % that follows it, directly or after
  one space. That may be a no-break space (U+00A0 or U+202F).
- **A slot's amount stays whole,** with its + or - and its unit. But a value such as "Номин 24", whose
  unit is in front, has a letter and isn't in units.csv, is cut as a name. Only its number stays whole.

## Exit codes
| Code | Meaning |
|-|-|
| 0 | The command succeeded, whether or not messages changed or were shortened. |
| 1 | A table entry is missing, or the old filler failed on a message. |
| 2 | The input is bad. |
| 3 | The message or the report couldn't be written. |

## What it reads
All files, and `fill`'s template and values, are UTF-8.

### The tables
The translator's tables are CSV files in one folder.

| File | Columns | What its rows give |
|-|-|-|
| words.csv | number, word, class | They give the word and its vowel class for 0 to 9, the tens, 100 and each power of 1,000. Give just the last word, such as наяд for их наяд. |
| units.csv | unit, word, class | They give the word that a unit is spoken as. Units may share a word, with each other or with a number. Without this file, no unit is listed. |
| endings.csv | class, case, ending | They give the ending for a vowel class in a case, without its hyphen. The translator names the classes and cases. |
| exceptions.csv | for, case, ending | They give another ending for a number's or a unit's word, or for one exact number. A number's row beats a word's, which beats the class's. An amount with a unit never takes a number's row. |

An ending is made of letters, of any script, and the combining marks that follow them. Tables with any
other ending, such as аас/ээс or N/A, are refused. They're also refused if two words, in words.csv and
units.csv together, differ only in capital and small letters, as доллар and Доллар do.

### Templates
A template is text with slots in it. To print a brace, double it, as in `{{` or `}}`.

A currency sign or % can't touch a slot that takes an ending, as it does in `${a:dative}`, so put it in
the value. `fill` also refuses one that touches from another slot or across an empty value, unless it's
part of that other slot's amount.

### Amounts and units
An amount has any number of digits. It may have a + or -, commas or spaces between thousands, and a
fraction after a point.

It may also have one unit, before or after its number, with one space or none, as in 20₮, USD 20, -$5
or $-5. The hyphen and the ending follow the whole amount. A unit is a run of letters, currency signs
and %, so neither "төг." nor м² is one. Units are matched exactly as spelled, so k and K are distinct.

### The old filler
legacy/filler.py is built into the program, and runs in a sandbox. To use the team's own filler,
replace that file, keep its `fill(template, values)`, and build again. The filler fails on a message if
it raises an exception or returns anything but text.

## Limits
### How amounts are read
- A comma always groups thousands, and a point always begins a fraction. So 0,500 is five hundred,
  1.000 is one, and 1,5 is refused. In the tables too, an exception for 2.000 applies to 2.
- A fraction's digits are spoken as written, so 12.5 ends in the word for 5, and 12.50 in the word
  for 50. A fraction of only zeros is silent, so 1,000.00 ends in the word for 1,000.
- An ending depends on its own slot's value alone. `{whole}.{cents:ablative}` with 20 and 00 gives
  20.00-ээс, where the one amount gives 20.00-оос.
- For the same reason, a unit outside the value doesn't count. `{a:ablative} ₮` is filled, since that ₮
  may belong to another amount, and with 20 it gets the ending of 20 and not of төгрөг.

### What the tables can get wrong or can't say
- A placeholder that's made of letters, such as TODO, is taken for an ending, so leave that row out.
- Words with look-alike letters, such as ѳ for ө, count as different, and may get different endings.
- A quoted cell may span lines, so a lone " in a note can swallow the rows up to the next one.
- -0 isn't 0, so an exception for 0 doesn't cover -0.00. An exception for zero's word covers both.
- The traditional script isn't supported. A word or an ending with its vowel separator (U+180E) is
  refused.

### Comparing
- The stand-in filler fails on an amount that ends in a unit, such as 20₮, so that isn't compared.
- If a filler ends its whole process, as `os._exit` does, the command exits with 101 and no report.
- In choosing an example, a minus is ignored and units aren't converted. So 5 is smaller than -5,000,
  and $5 and 5k tie.

### Shortening
- A minus or $ in front of a number in the template's text isn't part of that number, so "Дүн -5,000"
  may become "Дүн -…".
- Only one word stays with a number, so "5 зуун мянга" may become "5 зуун…".
- An emoji such as 🏦 counts as one character, though it takes two places in a text message.

## What's proved, and what's tested
Stet's prover has shown that these hold for any tables, and for amounts of any length:
- **The ending follows the last spoken word.** For a plain number, that's the word that saying it
  aloud ends in. src/speech.stet defines how a number is said, and a translator has yet to confirm it.
- **The same word gets the same ending.** If the tables give two amounts the same last word, whatever
  its capitals, they get the same ending in a case, or both get none. Only a plain number that's
  listed as an exception can differ.
- **Every ending that's chosen is made of letters** and their combining marks. That's checked on each
  row as the tables are read, and it's proved that no other text becomes an ending.
- **An amount with a unit never gets its ending from its number.** Its unit is all of its letters,
  currency signs and %. It gets the ending of that unit's word, or a missing entry is named.
- **No ending is guessed.** An amount gets an ending exactly when the tables have its word and a row
  that applies. If several rows apply, the most specific one wins.
- **Amounts aren't altered.** Unless it's shortened, `fill` prints the template's text with each value
  exactly as it was given, and adds a hyphen and an ending where a slot asks for one. `compare` gives
  both fillers each amount as its line has it, less the spaces around it.
- **`--max N` is kept to.** No printed message has more than N code points, and one that fits is the
  same as without the option. Shortening never makes filling fail, and hides no missing entry.
- **`--max` never cuts a number,** wherever its digits came from, nor a value that's read as an amount
  and not as a name. Short of that, it keeps as much of the message's start as fits before the ….
- **No stray currency sign or % touches a slot with an ending.** No message is filled in which one
  does, unless it's in a value that's read as an amount.
- **Missing entries are named.** A template is filled exactly when each slot has a valid value, no
  stray currency sign or % touches a slot with an ending, and the tables cover each amount. If only the
  tables fall short, each entry that's needed is named once, and no other is. Where a word is missing,
  an ending that it needs is only named once the word is added.
- **`compare` counts every message.** Each amount goes in each template, and each message is in just
  one of the three totals. A message is counted under a word exactly when the two versions fill it
  differently and its amount ends in that word. One that can't be compared is counted under each entry
  that it lacks, and under the old filler's error if there was one.
- **Each example is the smallest.** It's one of its group's messages, and none of those has a number
  nearer to zero, by exact arithmetic.

The rest is only tested:
- **Tests check which values are read as amounts.** It's proved only that plain digits, such as 20000,
  always are. So it rests on tests that -$20 is read as one, and therefore that `--max` keeps its minus
  and unit with it, and that a lone $ isn't. Which values `--max` takes for names is only tested too.
- **Tests check how the rest of the input is read.** That covers the CSV files, which templates and
  table cells are accepted, which characters are letters, marks and currency signs, and refusing an
  argument that isn't UTF-8.
- **Tests check the report's text and order,** including which of two equal examples is shown, and what
  `compare` puts in a slot with no ending. The proofs stop at the groups and the totals.
- **Tests check the error messages and exit codes,** including printing the names of missing entries.
- **Tests check the Python,** including treating an answer that isn't text as the old filler's error.
  None of it is proved.

To check all of this, run `stet prove --thorough` and then `stet test --thorough --scripts`. NOTES.md
lists the rules that a change has to keep.
