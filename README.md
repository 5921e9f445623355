# Word endings after numbers

In Mongolian, the ending after a number depends on its last spoken word: 20-оос (хорь), but
20,000-аас (мянга). This command chooses endings that way, from a translator's tables. It also runs
the app's older Python filler, which looks only at the final digit, and shows which messages change.

## Running it
`stet build` writes tmp/main, and needs Python 3.11 or later and a C compiler. Keep the folder
tmp/main.foreign beside the program.

Fill one message:

    $ tmp/main fill sample/tables '{name}, {amount:ablative} их' name=Бат amount=20,000
    Бат, 20,000-аас их

Fill each template with each amount, through both versions:

    $ tmp/main compare sample/tables sample/templates.csv sample/amounts.txt
    27 messages: 21 changed, 6 unchanged, 0 not compared

    Changed, by last spoken word:
      тавь: 3 messages (limit, raised, rounded)
        smallest: 12.50 in limit
        old: {name}, 12.50-ээс их дүн оруулна уу.
        new: {name}, 12.50-аас их дүн оруулна уу.
      ...

The exit code is 0 on success, whether or not messages change. It's 1 if a table entry is missing or
the old filler fails on a message, 2 for bad input, and 3 if output was lost.

## What it reads
All files are UTF-8. The tables are three CSV files in one folder. **No translator has checked those
in sample/tables.**

| File | Columns | Rows |
|-|-|-|
| words.csv | number, word, class | 0 to 9, the tens, 100 and each power of 1,000. Give just the last word: наяд for их наяд |
| endings.csv | class, case, ending | The ending for a vowel class in a case, without its hyphen. The translator names the classes and cases |
| exceptions.csv | for, case, ending | `for` is a word, or one exact number. A number's row beats a word's, which beats the class's |

- **Templates.** `{name}` is a value, `{name:case}` is an amount with a hyphen and its ending, and
  `{{` and `}}` are braces. `compare` reads a CSV file with the columns name and template.
- **Amounts** have any number of digits, and may have a sign, commas or spaces between thousands, and
  a fraction after a point. `compare` reads one from each line.
- **The old filler** is legacy/filler.py, which is built into the program and runs in a sandbox. To
  use another, replace that file, keep its `fill(template, values)`, and build again.

## What's proved, and what's tested
Proved, for any tables:
- Two numbers that are found to end in the same word get the same ending in a case, or both get none,
  unless one of them is itself listed as an exception. Finding the last word is only tested, against
  a model that says the whole number.
- A number gets an ending exactly when the tables have its word and a row that applies. That ending
  is the most specific row's, so none is guessed.
- A filled message is the template's pieces in order, with each amount exactly as it was written,
  followed by a hyphen and its ending. So no message is returned with an ending left out.
- A group's count is the number of messages that were put in it, and its example is one of them, with
  none smaller. Which group a message goes in, and the order of amounts by size, are only tested.

Also only tested: reading the tables, templates and amounts; that a message with all its entries is
filled, and that each missing entry is named; the report, its totals and the exit codes; and all of
the Python.
