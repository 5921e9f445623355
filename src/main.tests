// These tests run the real main on a simulated machine, whose folder t has the sample tables.
import server/scenarios { CommandResult, run_command, start_command, write_file }
import ./samples

fn with_tool(scene: fn()) {
  scenarios.run(
    main,
    autostart: false,
    files: [
      ("t/words.csv", samples.words_csv),
      ("t/endings.csv", samples.endings_csv),
      ("t/exceptions.csv", samples.exceptions_csv),
    ],
    scene,
  )
}

fn refused(reason: Str) -> CommandResult {
  CommandResult { exit_code: 2, stderr: "endings: {reason}\n" }
}

test "fill prints the message" with scenarios {
  with_tool(() => {
    expect run_command(`fill t '{who}: {n:ablative} их' n=20,000 who=a=b`)
      == CommandResult { stdout: "a=b: 20,000-аас их\n" }
    expect run_command(`fill t -- '-{n:dative}' n=10`) == CommandResult { stdout: "-10-т\n" }
    expect run_command("--help").stdout.contains("usage")
  })
}

test "fill prints no message if the tables lack an entry" with scenarios {
  with_tool(() => {
    expect run_command(`fill t '{a:directive} {b:dative}' a=20 b=2000000000000000`)
      == CommandResult {
        exit_code: 1,
        stderr: "endings: the tables have no directive ending for the class o\n"
          + "endings: the tables have no word for 1000000000000000\n",
      }
  })
}

test "fill refuses a bad template or value" with scenarios {
  with_tool(() => {
    expect run_command(`fill t '{n:}'`) == refused(`{n:} isn't {name} or {name:case}`)
    expect run_command(`fill t '{n}'`) == refused(`no value was given for {n}`)
    expect run_command(`fill t '{n}' 5`) == refused(`"5" isn't NAME=VALUE`)
    expect run_command(`fill t '{n}' n=1 n=2`) == refused("n has two values")
    expect run_command(`fill t '{n:dative}' n=1,5`)
      == refused(`"1,5" isn't an amount, such as 1500 or -1,500.25`)
  })
}

test "tables that are absent or wrong are refused" with scenarios {
  with_tool(() => {
    write_file("t/endings.csv", "class,case,ending\na,dative,д\na,dative,т\n")
    expect run_command("fill t text")
      == refused("endings.csv: line 3: an earlier row already has this entry")
    expect run_command("fill x text") == refused(`"x/words.csv": no such file or folder`)
  })
}

test "output that is lost is reported" with scenarios {
  with_tool(() => {
    process = start_command("fill t text")
    process.close_output()
    expect process.wait_for_exit(1m) == 3
  })
}
