// Runs the fill command with --max.
import server/scenarios { CommandResult, run_command }
import ../main { refused, with_tool }

// Each case is what follows `fill --max`, and the message that it prints.
fn expect_shortened(cases: [(Text, Text)]) {
  with_tool(() => {
    for (arguments, message) in cases {
      expect run_command("fill --max {arguments}") == CommandResult { stdout: "{message}\n" }
    }
  })
}

test "fill --max shortens a message only if it's too long" with scenarios {
  limit = `'{name}, {amount:ablative} их дүн оруулна уу.' name=Бат amount=20,000₮`
  branch = `'{name} танаа, {amount:ablative} их гүйлгээ хийхийн тулд салбарт хандана уу.'`
  cases: List<(Text, Text)> = [
    ("35 t {limit}", "Бат, 20,000₮-өөс их дүн оруулна уу."),
    ("34 t {limit}", "Бат, 20,000₮-өөс их дүн оруулна у…"),
    (
      "70 t {branch} name=Мөнх-Эрдэнэ amount=5,000,000₮",
      "Мөнх-Эрдэнэ танаа, 5,000,000₮-өөс их гүйлгээ хийхийн тулд салбарт хан…",
    ),
    (`15 t '{amount:ablative} их: {name}' amount=20 name=Батбаяр`, "20-оос их: Бат…"),
    ("14 t '\{\{🏦}}\n\{amount:ablative} их дүн оруулна уу.' amount=5", "\{🏦}\n5-аас их …"),
    ("1 t 'Сайн уу'", "…"),
  ]

  expect_shortened(cases)
}

test "fill --max never prints a part of an amount" with scenarios {
  with_tool(() => {
    for slot in [`{n}`, `{n:ablative}`] {
      expect run_command("fill --max 15 t 'Дүн: {slot} их' n=5,000,000₮")
        == CommandResult { stdout: "Дүн: …\n" }
      expect run_command("fill --max 16 t 'Дүн: {slot} их' n=5,000,000₮")
        == CommandResult { stdout: "Дүн: 5,000,000₮…\n" }
    }
  })
}

test "fill --max never prints a part of a number that isn't a slot's amount" with scenarios {
  card = `'{name} танаа, таны картын нэг өдрийн гүйлгээний дээд хязгаар 5,000,000₮ боллоо.'`
  balance = `'Үлдэгдэл {a}.{b} сая төгрөг' a=5 b=25`
  cases: List<(Text, Text)> = [
    ("14 t 'Хязгаар 5,000,000₮ байна'", "Хязгаар …"),
    (
      "70 t {card} name=Мөнх-Эрдэнэ",
      "Мөнх-Эрдэнэ танаа, таны картын нэг өдрийн гүйлгээний дээд хязгаар …",
    ),
    (`15 t 'Үлдэгдэл {a} байна' 'a=5,000,000 төг.'`, "Үлдэгдэл …"),
    (`11 t 'Үлдэгдэл {a} сая төгрөг' a=5`, "Үлдэгдэл …"),
    ("17 t {balance}", "Үлдэгдэл …"),
    ("18 t {balance}", "Үлдэгдэл 5.25 сая…"),
  ]

  expect_shortened(cases)
}

test "fill --max may part a number in the text from a minus or $ in front of it" with scenarios {
  front = each("-", "$")
  with_tool(() => {
    expect run_command("fill --max 8 t 'Дүн {front}5,000 байна'")
      == CommandResult { stdout: "Дүн {front}…\n" }
  })
}

test "fill --max doesn't take a name that ends in a number for an amount" with scenarios {
  shop = `t 'Төлбөр: {shop}' 'shop=Номинсупермаркет 24'`
  with_tool(() => {
    expect run_command("fill --max 20 {shop}") == CommandResult { stdout: "Төлбөр: Номинсуперм…\n" }

    // Its number is still kept whole.
    expect run_command("fill --max 27 {shop}00")
      == CommandResult { stdout: "Төлбөр: Номинсупермаркет …\n" }

    // Outside shortening, it's still an amount with a unit that isn't listed.
    expect run_command(`fill --max 20 t '{shop:dative}' 'shop=Номин 24'`) == CommandResult {
      exit_code: 1,
      stderr: "endings: the tables have no word for the unit Номин\n",
    }
  })
}

test "fill --max reports a missing entry, even in what it would cut off" with scenarios {
  with_tool(() => {
    expect run_command(`fill --max 3 t 'Сайн уу {a:directive}' a=20`) == CommandResult {
      exit_code: 1,
      stderr: "endings: the tables have no directive ending for the class o\n",
    }
  })
}

test "fill --max reports a missing word, even in what it would cut off" with scenarios {
  with_tool(() => {
    expect run_command(`fill --max 3 t 'Сайн уу {a:dative}' a=2,000,000,000,000,000`)
      == CommandResult {
        exit_code: 1,
        stderr: "endings: the tables have no word for 1000000000000000\n",
      }
  })
}

test "--max takes any whole number from 1, and nothing else" with scenarios {
  with_tool(() => {
    for given in ["3", "+3", "003"] {
      expect run_command("fill t text --max={given}") == CommandResult { stdout: "te…\n" }
    }

    expect run_command("fill --max {"9".repeat(40)} t text") == CommandResult { stdout: "text\n" }
    for given in ["0", "00", "-1", "", "+", "++3", "1.5", "7.0", "1,000", " 3", "0x3", "x", "٣"] {
      expect run_command("fill --max '{given}' t text")
        == refused("--max must be a whole number, 1 or more")
    }

    expect run_command("fill t text --max")
      == refused("--max needs a value after it: N (see --help)")
    expect run_command("fill --max 2 --max 70 t text")
      == refused("--max was given twice (see --help)")
  })
}
