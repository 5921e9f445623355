// Runs the fill command, without --max.
import shlex
import system
import server/scenarios { CommandResult, run_command, write_file }
import ../main { advice_on, refused, with_tool, with_units }
import ../samples

// Messages that are printed

test "fill prints the message" with scenarios {
  with_tool(() => {
    expect run_command(`fill t '{who}: {n:ablative} их' n=20,000 who=a=b`)
      == CommandResult { stdout: "a=b: 20,000-аас их\n" }
    expect run_command(`fill t -- '-{n:dative}' n=10`) == CommandResult { stdout: "-10-т\n" }
    expect run_command("fill t text unused=1") == CommandResult { stdout: "text\n" }
    expect run_command("fill").exit_code == 2
    expect run_command("--help").stdout.contains("usage")
  })
}

const fives: List<Text> = [
  "005",
  "+5",
  "-05.000",
  "0.50005",
  "0,005",
  "1 005",
  "1\u{a0}005",
  "1\u{202f}005",
]

test "fill prints an amount just as it was given" with scenarios {
  with_tool(() => {
    for written in fives {
      expect run_command("fill t '\{n:ablative} \{n}' 'n={written}'")
        == CommandResult { stdout: "{written}-аас {written}\n" }
    }
  })
}

test "fill follows the last spoken word of zero, a ten, a scale or a fraction" with scenarios {
  (written, ending) = each(
    ("0", "ээс"),
    ("40", "өөс"),
    ("300", "гаас"),
    ("40,000", "аас"),
    ("7,000,000,000", "аас"),
    ("12.6", "гаас"),
    ("12.60", "аас"),
    ("1,000.00", "аас"),
  )
  with_tool(() => {
    expect run_command("fill t '\{n:ablative}' n={written}")
      == CommandResult { stdout: "{written}-{ending}\n" }
  })
}

test "fill takes a number's exception first, then its word's, then its class's" with scenarios {
  genitives = `{a:genitive}; {b:genitive}; {c:genitive}; {d:genitive}; {e:genitive}`
  with_tool(() => {
    write_file("t/exceptions.csv", "for,case,ending\nмянга,genitive,ны\n1000,genitive,ий\n")
    expect run_command("fill t '{genitives}' a=1,000 b=+01000.00 c=-1,000 d=21,000 e=5")
      == CommandResult { stdout: "1,000-ий; +01000.00-ий; -1,000-ны; 21,000-ны; 5-ын\n" }
  })
}

test "fill gives an amount with a unit the ending of the unit's word" with scenarios {
  with_units(() => {
    ablatives = `{a:ablative}; {b:ablative}; {c:ablative}; {d:ablative}; {e:ablative}; {a}₮`
    expect run_command("fill t '{ablatives}' a=20 b=20₮ 'c=$20' d=20% 'e=-1 000.20 USD'")
      == CommandResult { stdout: "20-оос; 20₮-өөс; $20-аас; 20%-иас; -1 000.20 USD-аас; 20₮\n" }

    mixed = `{a:ablative}; {b:ablative}; {c:dative}; {d:dative}; {e:dative}; {f:dative}`
    expect run_command("fill t '{mixed}' a=5 b=5₮ 'c=-$7' 'd=USD -7' e=20k f=20,000")
      == CommandResult { stdout: "5-наас; 5₮-өөс; -$7-т; USD -7-т; 20k-нд; 20,000-нд\n" }
  })
}

test "fill lets another slot's amount touch a slot with an ending" with scenarios {
  with_tool(() => {
    expect run_command(`fill t '{a:ablative}{gap}{b} $ {a:dative}' a=20 gap= 'b=$5'`)
      == CommandResult { stdout: "20-оос$5 $ 20-д\n" }
  })
}

// Missing entries and bad input

test "fill prints no message if the tables lack an entry" with scenarios {
  with_tool(() => {
    expect run_command(`fill t '{a:directive} {b:dative}' a=20 b=2000000000000000`)
      == CommandResult {
        exit_code: 1,
        stderr: "endings: the tables have no directive ending for the class o\n"
          + "endings: the tables have no word for 1000000000000000\n",
      }
  })
}

test "fill reports an unlisted unit, and refuses two units or a second class" with scenarios {
  with_units(() => {
    expect run_command(`fill t '{a:ablative}' 'a=20 usd'`) == CommandResult {
      exit_code: 1,
      stderr: "endings: the tables have no word for the unit usd\n",
    }

    expect run_command(`fill t '{a:ablative}' 'a=$5₮'`)
      == refused(`"$5₮" isn't an amount, such as 1500 or -1,500.25`)
    write_file("t/units.csv", samples.more_units_csv.replace("мянга,a", "мянга,o"))
    expect run_command(`fill t '{a:ablative}' a=20`)
      == refused("units.csv: line 6: an earlier row gives this word another class")
  })
}

test "fill refuses a bad template or value" with scenarios {
  with_tool(() => {
    expect run_command(`fill t '{n:}'`) == refused(`{n:} isn't {name} or {name:case}`)
    expect run_command(`fill t '{n}'`) == refused(`no value was given for {n}`)
    expect run_command(`fill t '{n}' 5`) == refused(`"5" isn't NAME=VALUE`)
    expect run_command(`fill t '{n}' n=1 n=2`) == refused("n has two values")
    expect run_command(`fill t '{n:dative}' n=1,5`)
      == refused(`"1,5" isn't an amount, such as 1500 or -1,500.25`)
  })
}

test "fill refuses a symbol that touches once the message is filled" with scenarios {
  with_tool(() => {
    expect run_command(`fill t '{c}{a:ablative}' 'c=$' a=20`) == refused(advice_on('$'))
    expect run_command(`fill t '{a:ablative}{c}' c=₮ a=20`) == refused(advice_on('₮'))
    expect run_command(`fill t '{c}{sign}{a:ablative}' 'c=$' sign= a=20`) == refused(advice_on('$'))
    expect run_command(`fill t '{a:ablative}{gap}%' gap= a=20`) == refused(advice_on('%'))

    // That comes before a missing entry, and before shortening.
    expect run_command(`fill t '{a:directive} {c}{a:dative}' 'c=$' a=20`) == refused(advice_on('$'))
    expect run_command(`fill --max 3 t 'Сайн уу {a:dative}{c}' c=₮ a=20`) == refused(advice_on('₮'))
  })
}

test "fill refuses a name that isn't UTF-8, and doesn't print another in its place" with scenarios {
  name = system.decode_file_name([0xc1, 0xe0, 0xf2])  // Бат, in Windows-1251
  with_tool(() => {
    expect run_command("fill t '\{who}' who={name}")
      == refused("VALUE: must be UTF-8 text (see --help)")
  })
}

// Whole characters are drawn too, since few runs of random bytes are UTF-8.
type Typed = byte(u8) | letter | mongolian | emoji

test "fill prints the bytes that it was given, or refuses them if they aren't UTF-8" (
  typed: List<Typed>,
  is_in_template: Bool,
) with scenarios {
  given = typed.flat_map(part => match part {
    // NUL can't be typed, and a brace is syntax.
    :byte(byte) => if byte is 0 | '{' | '}' { [] } else { [byte] }
    :letter => copy "ө".bytes
    :mongolian => copy "ᠮ".bytes
    :emoji => copy "💳".bytes
  })

  argument = system.decode_file_name(given)
  (template, value) = if is_in_template { (argument, "") } else { ("\{a}", argument) }
  with_tool(() => {
    run = run_command(shlex.join(["fill", "t", "--", template, "a={value}"]))
    expect (run.exit_code, run.stdout) == match given.utf8() {
      some(text) if not text.chars.any(char => char is '\u{10fe80}'..='\u{10feff}') =>
        (0, "{text}\n")
      else => (2, "")  // That range is std/cli's escapes.
    }
  })
}
