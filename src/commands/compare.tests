// Runs the compare command.
import server/scenarios { CommandResult, run_command, write_file }
import ../drawn { DrawnAmount }
import ../main { refused, run_compare, with_tool, with_units }
import ../model { Form, Gaps }

// Messages that change

test "compare lists the words in order of their smallest examples" with scenarios {
  expected = """
    8 messages: 5 changed, 3 unchanged, 0 not compared

    Changed, by last spoken word:
      хорь: 1 message (from)
        smallest: 20 in from
        old: 20-ээс
        new: 20-оос
      мянга: 4 messages (from, to)
        smallest: 9,000 in from
        old: 9,000-ээс
        new: 9,000-аас

    """

  with_tool(() => {
    rows = [`from,{n:ablative}`, `to,{n:genitive}`]
    expect run_compare(rows, "\u{feff}10,000\r\n\r\n 5 \r\n9,000\r\n20")
      == CommandResult { stdout: expected }
  })
}

test "compare counts a repeated amount twice, and shows the first of equal ones" with scenarios {
  expected = """
    10 messages: 7 changed, 3 unchanged, 0 not compared

    Changed, by last spoken word:
      арав: 3 messages (from)
        smallest: -10 in from
        old: \{name}:\\n-10-ээс их
        new: \{name}:\\n-10-аас их
      мянга: 4 messages (from, to)
        smallest: 9000 in from
        old: \{name}:\\n9000-ээс их
        new: \{name}:\\n9000-аас их

    """

  with_tool(() => {
    rows = ["from,\"\{name}:\n\{n:ablative} их\"", `to,{n:dative}`]
    expect run_compare(rows, "\u{feff}10,000\r\n\r\n -10 \r\n10.0\r\n9000\r\n10.0\r\n")
      == CommandResult { stdout: expected }
  })
}

test "amounts with the same number tie, whatever their units" with scenarios {
  (first, second) = each(("k1,000", "1,000"), ("1,000", "k1,000"), ("USD -2", "$2.0"))
  with_units(() => {
    report = run_compare([`a,{n:ablative}`], "{first}\n{second}").stdout
    expect report.contains(": 2 messages (a)\n    smallest: {first} in a\n")
  })
}

test "compare shows an amount just as it was given" with scenarios {
  with_tool(() => {
    for written in ["0020", "+20", "-020.000", "0.20", "0,020", "1\u{a0}020", "1\u{202f}020"] {
      expect run_compare([`a,{n:ablative}`], written).stdout
        .ends_with("    smallest: {written} in a\n    old: {written}-ээс\n    new: {written}-оос\n")
    }
  })
}

test "a message with several lines takes one line of the report" with scenarios {
  with_tool(() => {
    expect run_compare(["a,\"x\n\{n:ablative}\""], "20").stdout.ends_with("new: x\\n20-оос\n")
    expect run_compare(["a,\"x\r\t\{n:ablative}\""], "20").stdout.ends_with("new: x\\r\\t20-оос\n")
  })
}

test "compare takes a template whose symbol would touch across an empty value" with scenarios {
  with_tool(() => {
    run = run_compare([`a,${gap}{n:ablative}`], "20")
    expect run.exit_code == 0 and run.stdout.ends_with("new: $\{gap}20-оос\n")
  })
}

test "compare with no amounts has nothing to list" with scenarios {
  with_tool(() => {
    expect run_compare([`a,{n:ablative}`], "")
      == CommandResult { stdout: "0 messages: 0 changed, 0 unchanged, 0 not compared\n" }
  })
}

// Messages that can't be compared

test "compare reports what it couldn't compare, and exits with 1" with scenarios {
  expected = """
    1 message: 0 changed, 0 unchanged, 1 not compared

    Missing from the tables:
      no directive ending for the class a: 1 message (toward)
        smallest: 5 in toward

    The old filler failed:
      KeyError: 'directive': 1 message (toward)
        smallest: 5 in toward

    """

  with_tool(() => {
    expect run_compare([`toward,{n:directive}`], "5") == CommandResult {
      exit_code: 1,
      stdout: expected,
      stderr: "endings: 1 message couldn't be compared\n",
    }
  })
}

test "compare lists a message once under each reason, and compares the rest" with scenarios {
  expected = """
    2 messages: 0 changed, 1 unchanged, 1 not compared

    Missing from the tables:
      no directive ending for the class a: 1 message (toward)
        smallest: 5 in toward
      no privative ending for the class a: 1 message (toward)
        smallest: 5 in toward

    The old filler failed:
      KeyError: 'directive': 1 message (toward)
        smallest: 5 in toward

    """

  with_tool(() => {
    rows = [`toward,{n:directive} {n:privative} {n:directive}`, `from,{n:ablative}`]
    expect run_compare(rows, "5\n") == CommandResult {
      exit_code: 1,
      stdout: expected,
      stderr: "endings: 1 message couldn't be compared\n",
    }
  })
}

test "compare groups amounts under their units' words, and orders them by number" with scenarios {
  expected = """
    9 messages: 5 changed, 1 unchanged, 3 not compared

    Changed, by last spoken word:
      доллар: 2 messages (limit)
        smallest: USD 2 in limit
        old: USD 2-оос их
        new: USD 2-аас их
      төгрөг: 1 message (limit)
        smallest: ₮5 in limit
        old: ₮5-аас их
        new: ₮5-өөс их
      мянга: 2 messages (limit)
        smallest: k30 in limit
        old: k30-ээс их
        new: k30-аас их

    Missing from the tables:
      no word for the unit €: 1 message (limit)
        smallest: €7 in limit
        old: €7-гоос их

    The old filler failed:
      ValueError: invalid literal for int() with base 10: '₮': 2 messages (limit)
        smallest: 900 ₮ in limit
        new: 900 ₮-өөс их

    """

  with_units(() => {
    lines = "-$20\n1,000\n1,500₮\n€7\nUSD 2\n$5\nk30\n₮5\n900 ₮\n"
    expect run_compare([`limit,{amount:ablative} их`], lines) == CommandResult {
      exit_code: 1,
      stdout: expected,
      stderr: "endings: 3 messages couldn't be compared\n",
    }
  })
}

// Bad input

test "compare refuses a bad template or amount, and says where it is" with scenarios {
  with_tool(() => {
    expect run_compare(["a,x", "a,y"], "5")
      == refused("templates.csv: line 3: an earlier template has this name")
    expect run_compare([" ,x"], "5") == refused("templates.csv: line 2: name can't be blank")
    expect run_compare([`a,{n`], "5")
      == refused("templates.csv: line 2: a brace has no partner. To print one, double it")
    expect run_compare([each("a,x", `from,{n:ablative}`)], "5\n\n1,5\n")
      == refused(`amounts.txt: line 3: "1,5" isn't an amount, such as 1500 or -1,500.25`)
  })
}

test "compare doesn't take --max" with scenarios {
  with_tool(() => {
    expect run_compare([`limit,{amount:ablative} их`], "20\n").exit_code == 0
    expect run_command("compare --max 70 t templates.csv amounts.txt")
      == refused("unknown option --max (see --help)")
  })
}

// Generated input

type Amounts = List<DrawnAmount> where it.size <= 20

test "compare agrees with a plain model" (drawn: List<Form>, listed: Amounts, gaps: Gaps)
    with scenarios {
  forms = Set.of(drawn).keys()
  supplied = model.sample_without(gaps)
  rows = forms.map(form => form.row())
  with_tool(() => {
    for (name, text) in supplied.files() { write_file("t/{name}", text) }
    expect run_compare(rows.map(row => row[..]), listed.map(amount => amount.written()).join("\n"))
      == model.expected_result(forms, listed, supplied)
  })
}
