// Runs the real main on a simulated machine, whose folder t has the sample tables. This file has
// the helpers for that, and tests what the two commands share. Their own tests are in commands/.
import server/scenarios { CommandResult, run_command, start_command, write_file }
import ./samples

pub fn with_tool(scene: fn()) {
  scenarios.run(
    main,
    autostart: false,
    files: [
      ("t/words.csv", samples.words_csv),
      ("t/endings.csv", samples.endings_csv),
      ("t/exceptions.csv", samples.exceptions_csv),
      ("t/units.csv", samples.units_csv),
    ],
    scene,
  )
}

// These tables have gaps, units that share words, and an exception for an exact number.
pub fn with_units(scene: fn()) {
  words = "number,word,class\n2,хоёр,o\n5,тав,a\n20,хорь,o\n1000,мянга,a\n"
  endings = "class,case,ending\na,ablative,аас\no,ablative,оос\nö,ablative,өөс\n"
    + "a,dative,д\no,dative,д\n"
  exceptions =
    "for,case,ending\nхувь,ablative,иас\nдоллар,dative,т\nмянга,dative,нд\n" + "5,ablative,наас\n"
  with_tool(() => {
    write_file("t/words.csv", words)
    write_file("t/endings.csv", endings)
    write_file("t/exceptions.csv", exceptions)
    write_file("t/units.csv", samples.more_units_csv)
    scene()
  })
}

pub fn run_compare(template_rows: [Str], amount_lines: Str) -> CommandResult {
  write_file("templates.csv", "name,template\n{template_rows.join("\n")}\n")
  write_file("amounts.txt", amount_lines)
  run_command("compare t templates.csv amounts.txt")
}

pub fn refused(reason: Str) -> CommandResult {
  CommandResult { exit_code: 2, stderr: "endings: {reason}\n" }
}

pub fn advice_on(symbol: Char) -> Text {
  "{symbol} touches a slot that takes an ending. Put it in the value"
}

test "tables that are absent or wrong are refused" with scenarios {
  with_tool(() => {
    write_file("t/endings.csv", "class,case,ending\na,dative,д\na,dative,т\n")
    expect run_command("fill t text")
      == refused("endings.csv: line 3: an earlier row already has this entry")
    expect run_command("fill x text") == refused(`"x/words.csv": no such file or folder`)
  })
}

test "units.csv may be absent, but not unreadable" with scenarios {
  files: [(Str, [u8])] = [
    ("t/words.csv", samples.words_csv),
    ("t/endings.csv", samples.endings_csv),
    ("t/exceptions.csv", "for,case,ending\n"),
  ]

  scenarios.run(main, autostart: false, files: files, () => {
    expect run_command(`fill t '{n:ablative}' n=20`) == CommandResult { stdout: "20-оос\n" }
    expect run_command(`fill t '{n:ablative}' n=20₮`)
      == CommandResult { exit_code: 1, stderr: "endings: the tables have no word for the unit ₮\n" }

    write_file("t/units.csv", [0xc1, 0xe0, 0xf2])
    expect run_command("fill t text") == refused(`"t/units.csv": it isn't UTF-8 text`)
    write_file("t/units.csv", "")
    expect run_command("fill t text") == refused("units.csv: the header has no column unit")
  })
}

test "both commands refuse an ending that has a translator's doubt in it" with scenarios {
  doubt = each("аас/ээс", "N/A", "аас?")
  reason = "exceptions.csv: line 3: ending must be made of letters"
  with_tool(() => {
    write_file("t/exceptions.csv", "for,case,ending\nдоллар,dative,т\nхорь,ablative,{doubt}\n")
    expect run_command(`fill t '{a:ablative}' a=20`) == refused(reason)
    expect run_compare([`a,{a:ablative}`], "20") == refused(reason)
  })
}

test "a placeholder that's made of letters is taken for an ending" with scenarios {
  with_tool(() => {
    write_file("t/exceptions.csv", "for,case,ending\nхорь,ablative,TODO\n")
    expect run_command(`fill t '{a:ablative}' a=20`) == CommandResult { stdout: "20-TODO\n" }
  })
}

test "both commands refuse two words that differ only in capitals" with scenarios {
  reason = "units.csv: line 5: Доллар differs only in capital and small letters from доллар, in an earlier row"
  with_tool(() => {
    write_file("t/units.csv", samples.units_csv + "USD,Доллар,a\n")
    expect run_command(`fill t '{a:dative}' a=1USD`) == refused(reason)
    expect run_compare([`a,{a:dative}`], "USD1") == refused(reason)
  })
}

test "both commands refuse a symbol that touches a slot with an ending" with scenarios {
  with_tool(() => {
    expect run_command(`fill t '${a:dative}' a=20`) == refused(advice_on('$'))
    expect run_compare([`a,{a}₮`, `b,{a:dative}₮`], "20")
      == refused("templates.csv: line 3: {advice_on('₮')}")
  })
}

test "output that is lost is reported" with scenarios {
  with_tool(() => {
    process = start_command("fill t text")
    process.close_output()
    expect process.wait_for_exit(1m) == 3
  })
}
