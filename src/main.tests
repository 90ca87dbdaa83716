// The examples and the options. The command's other tests are in command/, by subject.
import server/scenarios { CommandResult, run_command, write_file }
import ./command/harness {
  refused, report_with, run_with, with_example, with_site, with_textbook_site,
}
import ./tables { table_text }

const example_report: [u8] = embed "../example/report.txt"

test "the example gives its report" with scenarios {
  with_example(() => {
    expect run_with("--step 500 {each("", "--mix 1")}")
      == CommandResult { stdout: example_report.utf8_lossy() }
  })
}

test "each option reaches the range" with scenarios {
  with_textbook_site(() => {
    expect report_with("--step 2000").contains(" 1433-2060 ")
    expect report_with("--step 2000 --heaviest 1900").contains(" 1433-1900 ")
    expect report_with("--step 2000 --jointed").contains(" 1433-1754 ")
  })
}

test "the help lists --mix" with scenarios {
  with_textbook_site(() => { expect run_command("--help").stdout.contains("--mix N") })
}

test "a bad option is refused, with no report" with scenarios {
  with_textbook_site(() => {
    (option, message) = each(
      ("--step 0", "--step must be 1 to 100000"),
      ("--margin -1", "--margin must be 0 to 13500"),
      ("--mix 0", "--mix must be 1 to 500"),
      ("--mix 501", "--mix must be 1 to 500"),
      ("--mix -10", "--mix must be 1 to 500"),
      ("--mix 2.5", "--mix has to be an integer"),
      ("--mix 10 --mix 10", "--mix was given twice"),
      ("--joints", "unknown option --joints"),
    )
    expect run_with(option) == refused("{message} (see --help)")
  })
}

test "a second table of cores doesn't quietly replace the first" with scenarios {
  with_textbook_site(() => {
    write_file("weak.csv", table_text(:cores, "500,600,0,0,10,0.25\n"))
    expect run_with("--cores weak.csv") == refused("--cores was given twice (see --help)")
  })
}

test "a repeated --jointed is accepted" with scenarios {
  with_site(() => {
    expect report_with("--jointed --jointed") == report_with("--jointed")
  })
}

test "an old path is refused without layers" with scenarios {
  with_textbook_site(() => {
    expect run_with("--old-path path.csv") == refused("--old-path needs --layers (see --help)")
  })
}
