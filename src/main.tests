// These tests run the real main on a simulated machine.
import server/scenarios { CommandResult, run_command, write_file }
import ./command/harness {
  refused, report_with, run_with, with_example, with_textbook_site, write_table,
}
import ./tables { TableKind, table_text }

const example_report: [u8] = embed "../example/report.txt"

test "the example gives its report" with scenarios {
  with_example(() => {
    expect run_with("--step 500 {each("", "--mix 1")}")
      == CommandResult { stdout: example_report.utf8_lossy() }
  })
}

test "a hole that's tested throughout is safe" with scenarios {
  with_textbook_site(() => {
    expect report_with("--step 2000 --margin 0") == """
      Depths are in metres along the hole. Densities are in kg/m3, with a margin of 0.

      Section  From       To  To (vertical)  Status  Range      Lower limit         Upper limit
            1  0.00  2000.00        2000.00  safe    1403-2090  collapse 27.50 MPa  fracture 41.00 MPa

      Section 1, 0.00 to 2000.00 m: safe. Recommended density 1403.
        It needs at least 1403 (collapse at 1999.99 m) and at most 2090 (fracture at 1999.99 m).

      Verdict: safe, with 0 linings.

      """
  })
}

test "each option reaches the range" with scenarios {
  with_textbook_site(() => {
    expect report_with("--step 2000").contains(" 1433-2060 ")
    expect report_with("--step 2000 --heaviest 1900").contains(" 1433-1900 ")
    expect report_with("--step 2000 --jointed").contains(" 1433-1754 ")
  })
}

test "the help lists --mix" with scenarios {
  with_textbook_site(() => { expect run_command("--help").stdout.contains("--mix N") })
}

test "with no tests, nothing is called safe and nothing is recommended" with scenarios {
  with_textbook_site(() => {
    write_table(:cores)
    text = report_with("--step 2000")
    expect not text.contains("safe") and not text.contains("Recommended")
    expect text.contains("Verdict: unknown, since 2000.00 m has no strength test.")
  })
}

test "rock that no pressure holds makes the hole unsafe" with scenarios {
  with_textbook_site(() => {
    write_table(:cores, "0,2000,60,1,30,0.25\n1000,1010,0,0,0,0.25")
    write_table(:path, "0,45,0\n2000,45,0")
    text = report_with("--step 2000")
    expect text.contains("unsafe  none       collapse at any pressure")
    expect text.contains("Steel lining to 1414.21 m: it sets apart rock that no density suits.")
    expect text.contains("No pressure avoids collapse at 1428.35 m.")
    expect text.ends_with("Verdict: unsafe. No density suits 14.15 m of the hole.\n")
  })
}

test "a drained layer below a pressured one needs a lining" with scenarios {
  with_textbook_site(() => {
    write_table(:cores, "0,1000,90,0,30,0.25\n1000,2000,200,0,30,0.25")
    write_table(:stresses, "0,0,0,0,0\n1000,25,24,24,0\n1000,25,10,10,0\n2000,50,20,20,0")
    write_table(:water, "0,0\n1000,17\n1000,5\n2000,10")
    expect report_with("--step 2000 --margin 0").contains(
      "Steel lining to 1000.00 m: the rock below takes at most 1529, and the rock above needs at least 1734."
    )
  })
}

test "a steady rise in water pressure takes no more linings than it must" with scenarios {
  with_textbook_site(() => {
    write_table(:cores, "0,3000,120,3,30,0.25")
    write_table(:stresses, "0,0,0,0,0\n2000,46,30,27,0\n2300,53,48,46,0\n3000,70,66,63,0")
    write_table(:water, "0,0\n2000,20\n2300,42\n3000,57")
    write_table(:path, "0,0,0\n2500,0,0")
    report = run_with("--jointed {each("--step 1", "")}").stdout
    expect report.lines().filter_map(line => (try line.strip_prefix("Steel lining to ")).cut(' ').0)
      == ["2096.17", "2178.54", "2248.32", "2411.30"]
  })
}

test "the azimuth on a row of zeros doesn't turn the stresses below it" with scenarios {
  with_textbook_site(() => {
    write_table(:stresses, "0,0,0,0,{each(80, 0)}\n2000,50,48,34,80")
    write_table(:path, "0,0,0\n300,0,0\n1200,70,90\n2500,70,90")
    expect report_with("--step 2000")
      .contains("It needs at least 1473 (collapse at 2499.99 m) and at most 1693")
  })
}

test "bad input is refused with its file, and no report" with scenarios {
  with_textbook_site(() => {
    write_table(:water, "0,0\n1500,15")
    expect run_with() == refused(
      "water.csv: its depths don't cover the tested rock just below 1500.00 m vertical, which is 1500.00 m along the hole"
    )
    write_table(:stresses, "10,0,0,0,0\n2000,50,45,35,0")
    expect run_with() == refused(
      "stresses.csv: its depths don't cover the tested rock just below 0.00 m vertical, which is 0.00 m along the hole"
    )
    write_table(:path, "0,100,0\n2000,0,0")
    expect run_with() == refused("path.csv: the path isn't underground at 0.00 m along the hole")
    write_table(:cores, "0,2000,30,1,30,25")
    expect run_with() == refused("cores.csv: poisson: must be from 0 to 0.5, on line 2")
    expect run_command("--cores x --stresses stresses.csv --water water.csv --path path.csv")
      == refused("x: no such file or folder")
  })
}

test "a bad option is refused, with no report" with scenarios {
  with_textbook_site(() => {
    (option, message) = each(
      ("--step 0", "--step must be 1 to 100000"),
      ("--margin -1", "--margin must be 0 to 13500"),
      ("--mix 0", "--mix must be 1 to 500"),
      ("--mix 501", "--mix must be 1 to 500"),
      ("--mix -10", "--mix must be 1 to 500"),
      ("--mix 2.5", "--mix has to be an integer"),
      ("--mix 10 --mix 10", "--mix was given twice"),
      ("--joints", "unknown option --joints"),
    )
    expect run_with(option) == refused("{message} (see --help)")
  })
}

test "a second table of cores doesn't quietly replace the first" with scenarios {
  with_textbook_site(() => {
    write_file("weak.csv", table_text(:cores, "500,600,0,0,10,0.25\n"))
    expect run_with("--cores weak.csv") == refused("--cores was given twice (see --help)")
  })
}

test "a damaged table gives a report or a refusal" (which: u8, position: u16, byte: u8)
    with scenarios {
  with_textbook_site(() => {
    write_table(:path, "0,0,0\n5,20,10\n9.5,85,0")
    name = ["cores.csv", "stresses.csv", "water.csv", "path.csv"][Int(which) % 4]
    var bytes = scenarios.read_file_bytes(name) else panic("it was written")
    index = bytes.size - 1 - Int(position) % min(bytes.size, 24)
    bytes[index] = byte
    write_file(name, bytes)
    result = run_with()
    expect (result.exit_code == 0 and result.stdout.contains("Verdict"))
      or (result.exit_code == 2 and result.stdout == "")
  })
}

// The same rock, which the old hole met in its first 500 m.
fn with_layers(scene: fn()) {
  with_textbook_site(() => {
    write_table(:old_cores, "0,500,30,1,30,0.25")
    write_table(:layers, "shale,0,500,0,2000")
    write_table(:old_path, "0,0,0\n500,60,0")
    scene()
  })
}

test "a carried test is judged under the new site's stresses and water" with scenarios {
  with_layers(() => {
    expect report_with("--step 2000 --layers layers.csv {each("", "--old-path old-path.csv")}")
      .contains(" 1433-2060 ")
  })
}

test "the old path decides how much of a layer a test stands for" with scenarios {
  with_layers(() => {
    write_table(:old_cores, "0,250,30,1,30,0.25")
    expect report_with("--step 2000 --layers layers.csv")
      .contains("since 1000.00 m has no strength test")
    expect report_with("--step 2000 --layers layers.csv --old-path old-path.csv")
      .contains("since 845.30 m has no strength test")
  })
}

test "a bad table of the old hole is refused with its file and line" with scenarios {
  with_layers(() => {
    (kind, rows, message) = each(
      (TableKind.cores, "", "the first row has to name top_md_m, bottom_md_m"),
      (
        TableKind.old_cores,
        "5,5,30,1,30,0.25",
        "bottom_md_m must be deeper than top_md_m, on line 2",
      ),
      (
        TableKind.old_cores,
        "0,9,30,1,30,0.25\n9,500.01,30,1,30,0.25",
        "this goes beyond the end of the old path, on line 3",
      ),
      (
        TableKind.layers,
        "shale,0,500.01,0,2000",
        "this goes beyond the end of the old path, on line 2",
      ),
      (
        TableKind.layers,
        "sandstone,0,300,0,320\nlimestone,300,500,319.99,650",
        "this overlaps line 2 at the new site, on line 3",
      ),
      (
        TableKind.layers,
        "sandstone,0,300,0,320\nlimestone,290,500,320,650",
        "this overlaps line 2 in the old hole, and has another name, on line 3",
      ),
      (
        TableKind.old_path,
        "0,0,0\n300,0,0\n700,90,45",
        "the old hole must be inclined at less than 90 degrees, on line 4",
      ),
      (TableKind.old_path, "5,0,0\n700,0,0", "the first station must be at depth 0, on line 2"),
    )
    write_table(kind, rows)
    expect run_with("--layers layers.csv --old-path old-path.csv")
      == refused("{kind.file}: {message}")
  })
}

test "an old path is refused without layers" with scenarios {
  with_textbook_site(() => {
    expect run_with("--old-path path.csv") == refused("--old-path needs --layers (see --help)")
  })
}
