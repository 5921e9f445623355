// These tests run the real main on a simulated machine, whose folder t has the sample tables.
import shlex
import server/scenarios { CommandResult, run_command, start_command, write_file }
import ./drawn { DrawnAmount }
import ./model { Form, Gaps }
import ./samples

fn with_tool(scene: fn()) {
  scenarios.run(
    main,
    autostart: false,
    files: [
      ("t/words.csv", samples.words_csv),
      ("t/endings.csv", samples.endings_csv),
      ("t/exceptions.csv", samples.exceptions_csv),
      ("t/units.csv", samples.units_csv),
    ],
    scene,
  )
}

fn refused(reason: Str) -> CommandResult {
  CommandResult { exit_code: 2, stderr: "endings: {reason}\n" }
}

fn advice_on(symbol: Char) -> Text {
  "{symbol} touches a slot that takes an ending. Put it in the value"
}

test "fill prints the message" with scenarios {
  with_tool(() => {
    expect run_command(`fill t '{who}: {n:ablative} их' n=20,000 who=a=b`)
      == CommandResult { stdout: "a=b: 20,000-аас их\n" }
    expect run_command(`fill t -- '-{n:dative}' n=10`) == CommandResult { stdout: "-10-т\n" }
    expect run_command("fill t text unused=1") == CommandResult { stdout: "text\n" }
    expect run_command("fill").exit_code == 2
    expect run_command("--help").stdout.contains("usage")
  })
}

const fives: List<Text> = [
  "005",
  "+5",
  "-05.000",
  "0.50005",
  "0,005",
  "1 005",
  "1\u{a0}005",
  "1\u{202f}005",
]

test "fill prints an amount just as it was given" with scenarios {
  with_tool(() => {
    for written in fives {
      expect run_command("fill t '\{n:ablative} \{n}' 'n={written}'")
        == CommandResult { stdout: "{written}-аас {written}\n" }
    }
  })
}

test "fill prints no message if the tables lack an entry" with scenarios {
  with_tool(() => {
    expect run_command(`fill t '{a:directive} {b:dative}' a=20 b=2000000000000000`)
      == CommandResult {
        exit_code: 1,
        stderr: "endings: the tables have no directive ending for the class o\n"
          + "endings: the tables have no word for 1000000000000000\n",
      }
  })
}

test "fill refuses a bad template or value" with scenarios {
  with_tool(() => {
    expect run_command(`fill t '{n:}'`) == refused(`{n:} isn't {name} or {name:case}`)
    expect run_command(`fill t '{n}'`) == refused(`no value was given for {n}`)
    expect run_command(`fill t '{n}' 5`) == refused(`"5" isn't NAME=VALUE`)
    expect run_command(`fill t '{n}' n=1 n=2`) == refused("n has two values")
    expect run_command(`fill t '{n:dative}' n=1,5`)
      == refused(`"1,5" isn't an amount, such as 1500 or -1,500.25`)
  })
}

test "both commands refuse a symbol that touches a slot with an ending" with scenarios {
  with_tool(() => {
    expect run_command(`fill t '${a:dative}' a=20`) == refused(advice_on('$'))
    expect run_compare([`a,{a}₮`, `b,{a:dative}₮`], "20")
      == refused("templates.csv: line 3: {advice_on('₮')}")
  })
}

test "fill refuses a symbol that touches once the message is filled" with scenarios {
  with_tool(() => {
    expect run_command(`fill t '{c}{a:ablative}' 'c=$' a=20`) == refused(advice_on('$'))
    expect run_command(`fill t '{a:ablative}{c}' c=₮ a=20`) == refused(advice_on('₮'))
    expect run_command(`fill t '{c}{sign}{a:ablative}' 'c=$' sign= a=20`) == refused(advice_on('$'))
    expect run_command(`fill t '{a:ablative}{gap}%' gap= a=20`) == refused(advice_on('%'))

    // That comes before a missing entry, and before shortening.
    expect run_command(`fill t '{a:directive} {c}{a:dative}' 'c=$' a=20`) == refused(advice_on('$'))
    expect run_command(`fill --max 3 t 'Сайн уу {a:dative}{c}' c=₮ a=20`) == refused(advice_on('₮'))
  })
}

test "compare takes a template whose symbol would touch across an empty value" with scenarios {
  with_tool(() => {
    run = run_compare([`a,${gap}{n:ablative}`], "20")
    expect run.exit_code == 0 and run.stdout.ends_with("new: $\{gap}20-оос\n")
  })
}

test "fill refuses a name that isn't UTF-8, and doesn't print another in its place" with scenarios {
  name = system.decode_file_name([0xc1, 0xe0, 0xf2])  // Бат, in Windows-1251
  with_tool(() => {
    expect run_command("fill t '\{who}' who={name}")
      == refused("VALUE: must be UTF-8 text (see --help)")
  })
}

// Whole characters are drawn too, since few runs of random bytes are UTF-8.
type Typed = byte(u8) | letter | mongolian | emoji

test "fill prints the bytes that it was given, or refuses them if they aren't UTF-8" (
  typed: List<Typed>,
  is_in_template: Bool,
) with scenarios {
  given = typed.flat_map(part => match part {
    // NUL can't be typed, and a brace is syntax.
    :byte(byte) => if byte is 0 | '{' | '}' { [] } else { [byte] }
    :letter => copy "ө".bytes
    :mongolian => copy "ᠮ".bytes
    :emoji => copy "💳".bytes
  })

  argument = system.decode_file_name(given)
  (template, value) = if is_in_template { (argument, "") } else { ("\{a}", argument) }
  with_tool(() => {
    run = run_command(shlex.join(["fill", "t", "--", template, "a={value}"]))
    expect (run.exit_code, run.stdout) == match given.utf8() {
      some(text) if not text.chars.any(char => char is '\u{10fe80}'..='\u{10feff}') =>
        (0, "{text}\n")
      else => (2, "")  // That range is std/cli's escapes.
    }
  })
}

test "tables that are absent or wrong are refused" with scenarios {
  with_tool(() => {
    write_file("t/endings.csv", "class,case,ending\na,dative,д\na,dative,т\n")
    expect run_command("fill t text")
      == refused("endings.csv: line 3: an earlier row already has this entry")
    expect run_command("fill x text") == refused(`"x/words.csv": no such file or folder`)
  })
}

test "both commands refuse an ending that has a translator's doubt in it" with scenarios {
  doubt = each("аас/ээс", "N/A", "аас?")
  reason = "exceptions.csv: line 3: ending must be made of letters"
  with_tool(() => {
    write_file("t/exceptions.csv", "for,case,ending\nдоллар,dative,т\nхорь,ablative,{doubt}\n")
    expect run_command(`fill t '{a:ablative}' a=20`) == refused(reason)
    expect run_compare([`a,{a:ablative}`], "20") == refused(reason)
  })
}

test "a placeholder that's made of letters is taken for an ending" with scenarios {
  with_tool(() => {
    write_file("t/exceptions.csv", "for,case,ending\nхорь,ablative,TODO\n")
    expect run_command(`fill t '{a:ablative}' a=20`) == CommandResult { stdout: "20-TODO\n" }
  })
}

test "both commands refuse two words that differ only in capitals" with scenarios {
  reason = "units.csv: line 5: Доллар differs only in capital and small letters from доллар, in an earlier row"
  with_tool(() => {
    write_file("t/units.csv", samples.units_csv + "USD,Доллар,a\n")
    expect run_command(`fill t '{a:dative}' a=1USD`) == refused(reason)
    expect run_compare([`a,{a:dative}`], "USD1") == refused(reason)
  })
}

test "units.csv may be absent, but not unreadable" with scenarios {
  files: [(Str, [u8])] = [
    ("t/words.csv", samples.words_csv),
    ("t/endings.csv", samples.endings_csv),
    ("t/exceptions.csv", "for,case,ending\n"),
  ]

  scenarios.run(main, autostart: false, files: files, () => {
    expect run_command(`fill t '{n:ablative}' n=20`) == CommandResult { stdout: "20-оос\n" }
    expect run_command(`fill t '{n:ablative}' n=20₮`)
      == CommandResult { exit_code: 1, stderr: "endings: the tables have no word for the unit ₮\n" }

    write_file("t/units.csv", [0xc1, 0xe0, 0xf2])
    expect run_command("fill t text") == refused(`"t/units.csv": it isn't UTF-8 text`)
    write_file("t/units.csv", "")
    expect run_command("fill t text") == refused("units.csv: the header has no column unit")
  })
}

test "output that is lost is reported" with scenarios {
  with_tool(() => {
    process = start_command("fill t text")
    process.close_output()
    expect process.wait_for_exit(1m) == 3
  })
}

fn run_compare(template_rows: [Str], amount_lines: Str) -> CommandResult {
  write_file("templates.csv", "name,template\n{template_rows.join("\n")}\n")
  write_file("amounts.txt", amount_lines)
  run_command("compare t templates.csv amounts.txt")
}

test "compare lists the words in order of their smallest examples" with scenarios {
  expected = """
    8 messages: 5 changed, 3 unchanged, 0 not compared

    Changed, by last spoken word:
      хорь: 1 message (from)
        smallest: 20 in from
        old: 20-ээс
        new: 20-оос
      мянга: 4 messages (from, to)
        smallest: 9,000 in from
        old: 9,000-ээс
        new: 9,000-аас

    """

  with_tool(() => {
    rows = [`from,{n:ablative}`, `to,{n:genitive}`]
    expect run_compare(rows, "\u{feff}10,000\r\n\r\n 5 \r\n9,000\r\n20")
      == CommandResult { stdout: expected }
  })
}

test "compare shows an amount just as it was given" with scenarios {
  with_tool(() => {
    for written in ["0020", "+20", "-020.000", "0.20", "0,020", "1\u{a0}020", "1\u{202f}020"] {
      expect run_compare([`a,{n:ablative}`], written).stdout
        .ends_with("    smallest: {written} in a\n    old: {written}-ээс\n    new: {written}-оос\n")
    }
  })
}

test "compare reports what it couldn't compare, and exits with 1" with scenarios {
  expected = """
    1 message: 0 changed, 0 unchanged, 1 not compared

    Missing from the tables:
      no directive ending for the class a: 1 message (toward)
        smallest: 5 in toward

    The old filler failed:
      KeyError: 'directive': 1 message (toward)
        smallest: 5 in toward

    """

  with_tool(() => {
    expect run_compare([`toward,{n:directive}`], "5") == CommandResult {
      exit_code: 1,
      stdout: expected,
      stderr: "endings: 1 message couldn't be compared\n",
    }
  })
}

test "a message with several lines takes one line of the report" with scenarios {
  with_tool(() => {
    expect run_compare(["a,\"x\n\{n:ablative}\""], "20").stdout.ends_with("new: x\\n20-оос\n")
    expect run_compare(["a,\"x\r\t\{n:ablative}\""], "20").stdout.ends_with("new: x\\r\\t20-оос\n")
  })
}

test "compare with no amounts has nothing to list" with scenarios {
  with_tool(() => {
    expect run_compare([`a,{n:ablative}`], "")
      == CommandResult { stdout: "0 messages: 0 changed, 0 unchanged, 0 not compared\n" }
  })
}

test "compare refuses a bad template or amount, and says where it is" with scenarios {
  with_tool(() => {
    expect run_compare(["a,x", "a,y"], "5")
      == refused("templates.csv: line 3: an earlier template has this name")
    expect run_compare([" ,x"], "5") == refused("templates.csv: line 2: name can't be blank")
    expect run_compare([`a,{n`], "5")
      == refused("templates.csv: line 2: a brace has no partner. To print one, double it")
    expect run_compare([each("a,x", `from,{n:ablative}`)], "5\n\n1,5\n")
      == refused(`amounts.txt: line 3: "1,5" isn't an amount, such as 1500 or -1,500.25`)
  })
}

type Amounts = List<DrawnAmount> where it.size <= 20

test "compare agrees with a plain model" (drawn: List<Form>, listed: Amounts, gaps: Gaps)
    with scenarios {
  forms = Set.of(drawn).keys()
  supplied = model.sample_without(gaps)
  rows = forms.map(form => form.row())
  with_tool(() => {
    for (name, text) in supplied.files() { write_file("t/{name}", text) }
    expect run_compare(rows.map(row => row[..]), listed.map(amount => amount.written()).join("\n"))
      == model.expected_result(forms, listed, supplied)
  })
}

// These tables have gaps, units that share words, and an exception for an exact number.
fn with_units(scene: fn()) {
  words = "number,word,class\n2,хоёр,o\n5,тав,a\n20,хорь,o\n1000,мянга,a\n"
  endings = "class,case,ending\na,ablative,аас\no,ablative,оос\nö,ablative,өөс\n"
    + "a,dative,д\no,dative,д\n"
  exceptions =
    "for,case,ending\nхувь,ablative,иас\nдоллар,dative,т\nмянга,dative,нд\n" + "5,ablative,наас\n"
  with_tool(() => {
    write_file("t/words.csv", words)
    write_file("t/endings.csv", endings)
    write_file("t/exceptions.csv", exceptions)
    write_file("t/units.csv", samples.more_units_csv)
    scene()
  })
}

test "fill gives an amount with a unit the ending of the unit's word" with scenarios {
  with_units(() => {
    ablatives = `{a:ablative}; {b:ablative}; {c:ablative}; {d:ablative}; {e:ablative}; {a}₮`
    expect run_command("fill t '{ablatives}' a=20 b=20₮ 'c=$20' d=20% 'e=-1 000.20 USD'")
      == CommandResult { stdout: "20-оос; 20₮-өөс; $20-аас; 20%-иас; -1 000.20 USD-аас; 20₮\n" }

    mixed = `{a:ablative}; {b:ablative}; {c:dative}; {d:dative}; {e:dative}; {f:dative}`
    expect run_command("fill t '{mixed}' a=5 b=5₮ 'c=-$7' 'd=USD -7' e=20k f=20,000")
      == CommandResult { stdout: "5-наас; 5₮-өөс; -$7-т; USD -7-т; 20k-нд; 20,000-нд\n" }
  })
}

test "fill reports an unlisted unit, and refuses two units or a second class" with scenarios {
  with_units(() => {
    expect run_command(`fill t '{a:ablative}' 'a=20 usd'`) == CommandResult {
      exit_code: 1,
      stderr: "endings: the tables have no word for the unit usd\n",
    }

    expect run_command(`fill t '{a:ablative}' 'a=$5₮'`)
      == refused(`"$5₮" isn't an amount, such as 1500 or -1,500.25`)
    write_file("t/units.csv", samples.more_units_csv.replace("мянга,a", "мянга,o"))
    expect run_command(`fill t '{a:ablative}' a=20`)
      == refused("units.csv: line 6: an earlier row gives this word another class")
  })
}

test "compare groups amounts under their units' words, and orders them by number" with scenarios {
  expected = """
    9 messages: 5 changed, 1 unchanged, 3 not compared

    Changed, by last spoken word:
      доллар: 2 messages (limit)
        smallest: USD 2 in limit
        old: USD 2-оос их
        new: USD 2-аас их
      төгрөг: 1 message (limit)
        smallest: ₮5 in limit
        old: ₮5-аас их
        new: ₮5-өөс их
      мянга: 2 messages (limit)
        smallest: k30 in limit
        old: k30-ээс их
        new: k30-аас их

    Missing from the tables:
      no word for the unit €: 1 message (limit)
        smallest: €7 in limit
        old: €7-гоос их

    The old filler failed:
      ValueError: invalid literal for int() with base 10: '₮': 2 messages (limit)
        smallest: 900 ₮ in limit
        new: 900 ₮-өөс их

    """

  with_units(() => {
    lines = "-$20\n1,000\n1,500₮\n€7\nUSD 2\n$5\nk30\n₮5\n900 ₮\n"
    expect run_compare([`limit,{amount:ablative} их`], lines) == CommandResult {
      exit_code: 1,
      stdout: expected,
      stderr: "endings: 3 messages couldn't be compared\n",
    }
  })
}

test "amounts with the same number tie, whatever their units" with scenarios {
  (first, second) = each(("k1,000", "1,000"), ("1,000", "k1,000"), ("USD -2", "$2.0"))
  with_units(() => {
    report = run_compare([`a,{n:ablative}`], "{first}\n{second}").stdout
    expect report.contains(": 2 messages (a)\n    smallest: {first} in a\n")
  })
}

// Each case is what follows `fill --max`, and the message that it prints.
fn expect_shortened(cases: [(Text, Text)]) {
  with_tool(() => {
    for (arguments, message) in cases {
      expect run_command("fill --max {arguments}") == CommandResult { stdout: "{message}\n" }
    }
  })
}

test "fill --max shortens a message only if it's too long" with scenarios {
  limit = `'{name}, {amount:ablative} их дүн оруулна уу.' name=Бат amount=20,000₮`
  branch = `'{name} танаа, {amount:ablative} их гүйлгээ хийхийн тулд салбарт хандана уу.'`
  cases: List<(Text, Text)> = [
    ("35 t {limit}", "Бат, 20,000₮-өөс их дүн оруулна уу."),
    ("34 t {limit}", "Бат, 20,000₮-өөс их дүн оруулна у…"),
    (
      "70 t {branch} name=Мөнх-Эрдэнэ amount=5,000,000₮",
      "Мөнх-Эрдэнэ танаа, 5,000,000₮-өөс их гүйлгээ хийхийн тулд салбарт хан…",
    ),
    (`15 t '{amount:ablative} их: {name}' amount=20 name=Батбаяр`, "20-оос их: Бат…"),
    ("14 t '\{\{🏦}}\n\{amount:ablative} их дүн оруулна уу.' amount=5", "\{🏦}\n5-аас их …"),
    ("1 t 'Сайн уу'", "…"),
  ]

  expect_shortened(cases)
}

test "fill --max never prints a part of an amount" with scenarios {
  with_tool(() => {
    for slot in [`{n}`, `{n:ablative}`] {
      expect run_command("fill --max 15 t 'Дүн: {slot} их' n=5,000,000₮")
        == CommandResult { stdout: "Дүн: …\n" }
      expect run_command("fill --max 16 t 'Дүн: {slot} их' n=5,000,000₮")
        == CommandResult { stdout: "Дүн: 5,000,000₮…\n" }
    }
  })
}

test "fill --max reports a missing entry, even in what it would cut off" with scenarios {
  with_tool(() => {
    expect run_command(`fill --max 3 t 'Сайн уу {a:directive}' a=20`) == CommandResult {
      exit_code: 1,
      stderr: "endings: the tables have no directive ending for the class o\n",
    }
  })
}

test "--max takes any whole number from 1, and nothing else" with scenarios {
  with_tool(() => {
    for given in ["3", "+3", "003"] {
      expect run_command("fill t text --max={given}") == CommandResult { stdout: "te…\n" }
    }

    expect run_command("fill --max {"9".repeat(40)} t text") == CommandResult { stdout: "text\n" }
    for given in ["0", "00", "-1", "", "+", "++3", "1.5", "7.0", "1,000", " 3", "0x3", "x", "٣"] {
      expect run_command("fill --max '{given}' t text")
        == refused("--max must be a whole number, 1 or more")
    }

    expect run_command("fill t text --max")
      == refused("--max needs a value after it: N (see --help)")
    expect run_command("fill --max 2 --max 70 t text")
      == refused("--max was given twice (see --help)")
  })
}

test "compare doesn't take --max" with scenarios {
  with_tool(() => {
    expect run_compare([`limit,{amount:ablative} их`], "20\n").exit_code == 0
    expect run_command("compare --max 70 t templates.csv amounts.txt")
      == refused("unknown option --max (see --help)")
  })
}

test "fill --max never prints a part of a number that isn't a slot's amount" with scenarios {
  card = `'{name} танаа, таны картын нэг өдрийн гүйлгээний дээд хязгаар 5,000,000₮ боллоо.'`
  balance = `'Үлдэгдэл {a}.{b} сая төгрөг' a=5 b=25`
  cases: List<(Text, Text)> = [
    ("14 t 'Хязгаар 5,000,000₮ байна'", "Хязгаар …"),
    (
      "70 t {card} name=Мөнх-Эрдэнэ",
      "Мөнх-Эрдэнэ танаа, таны картын нэг өдрийн гүйлгээний дээд хязгаар …",
    ),
    (`15 t 'Үлдэгдэл {a} байна' 'a=5,000,000 төг.'`, "Үлдэгдэл …"),
    (`11 t 'Үлдэгдэл {a} сая төгрөг' a=5`, "Үлдэгдэл …"),
    ("17 t {balance}", "Үлдэгдэл …"),
    ("18 t {balance}", "Үлдэгдэл 5.25 сая…"),
  ]

  expect_shortened(cases)
}

test "fill --max doesn't take a name that ends in a number for an amount" with scenarios {
  shop = `t 'Төлбөр: {shop}' 'shop=Номинсупермаркет 24'`
  with_tool(() => {
    expect run_command("fill --max 20 {shop}") == CommandResult { stdout: "Төлбөр: Номинсуперм…\n" }

    // Its number is still kept whole.
    expect run_command("fill --max 27 {shop}00")
      == CommandResult { stdout: "Төлбөр: Номинсупермаркет …\n" }

    // Outside shortening, it's still an amount with a unit that isn't listed.
    expect run_command(`fill --max 20 t '{shop:dative}' 'shop=Номин 24'`) == CommandResult {
      exit_code: 1,
      stderr: "endings: the tables have no word for the unit Номин\n",
    }
  })
}

test "fill follows the last spoken word of zero, a ten, a scale or a fraction" with scenarios {
  (written, ending) = each(
    ("0", "ээс"),
    ("40", "өөс"),
    ("300", "гаас"),
    ("40,000", "аас"),
    ("7,000,000,000", "аас"),
    ("12.6", "гаас"),
    ("12.60", "аас"),
    ("1,000.00", "аас"),
  )
  with_tool(() => {
    expect run_command("fill t '\{n:ablative}' n={written}")
      == CommandResult { stdout: "{written}-{ending}\n" }
  })
}

test "fill takes a number's exception first, then its word's, then its class's" with scenarios {
  genitives = `{a:genitive}; {b:genitive}; {c:genitive}; {d:genitive}; {e:genitive}`
  with_tool(() => {
    write_file("t/exceptions.csv", "for,case,ending\nмянга,genitive,ны\n1000,genitive,ий\n")
    expect run_command("fill t '{genitives}' a=1,000 b=+01000.00 c=-1,000 d=21,000 e=5")
      == CommandResult { stdout: "1,000-ий; +01000.00-ий; -1,000-ны; 21,000-ны; 5-ын\n" }
  })
}

test "fill lets another slot's amount touch a slot with an ending" with scenarios {
  with_tool(() => {
    expect run_command(`fill t '{a:ablative}{gap}{b} $ {a:dative}' a=20 gap= 'b=$5'`)
      == CommandResult { stdout: "20-оос$5 $ 20-д\n" }
  })
}

test "fill --max reports a missing word, even in what it would cut off" with scenarios {
  with_tool(() => {
    expect run_command(`fill --max 3 t 'Сайн уу {a:dative}' a=2,000,000,000,000,000`)
      == CommandResult {
        exit_code: 1,
        stderr: "endings: the tables have no word for 1000000000000000\n",
      }
  })
}

test "fill --max may part a number in the text from a minus or $ in front of it" with scenarios {
  front = each("-", "$")
  with_tool(() => {
    expect run_command("fill --max 8 t 'Дүн {front}5,000 байна'")
      == CommandResult { stdout: "Дүн {front}…\n" }
  })
}

test "compare counts a repeated amount twice, and shows the first of equal ones" with scenarios {
  expected = """
    10 messages: 7 changed, 3 unchanged, 0 not compared

    Changed, by last spoken word:
      арав: 3 messages (from)
        smallest: -10 in from
        old: \{name}:\\n-10-ээс их
        new: \{name}:\\n-10-аас их
      мянга: 4 messages (from, to)
        smallest: 9000 in from
        old: \{name}:\\n9000-ээс их
        new: \{name}:\\n9000-аас их

    """

  with_tool(() => {
    rows = ["from,\"\{name}:\n\{n:ablative} их\"", `to,{n:dative}`]
    expect run_compare(rows, "\u{feff}10,000\r\n\r\n -10 \r\n10.0\r\n9000\r\n10.0\r\n")
      == CommandResult { stdout: expected }
  })
}

test "compare lists a message once under each reason, and compares the rest" with scenarios {
  expected = """
    2 messages: 0 changed, 1 unchanged, 1 not compared

    Missing from the tables:
      no directive ending for the class a: 1 message (toward)
        smallest: 5 in toward
      no privative ending for the class a: 1 message (toward)
        smallest: 5 in toward

    The old filler failed:
      KeyError: 'directive': 1 message (toward)
        smallest: 5 in toward

    """

  with_tool(() => {
    rows = [`toward,{n:directive} {n:privative} {n:directive}`, `from,{n:ablative}`]
    expect run_compare(rows, "5\n") == CommandResult {
      exit_code: 1,
      stdout: expected,
      stderr: "endings: 1 message couldn't be compared\n",
    }
  })
}
