// These tests run the real main on a simulated machine.
import server/scenarios { CommandResult, run_command, write_file }

const example_cores: [u8] = embed "../example/cores.csv"
const example_stresses: [u8] = embed "../example/stresses.csv"
const example_water: [u8] = embed "../example/water.csv"
const example_path: [u8] = embed "../example/path.csv"
const example_report: [u8] = embed "../example/report.txt"

const tables = "--cores c --stresses s --water w --path p"
const core_names = "top_tvd_m,bottom_tvd_m,ucs_mpa,tensile_mpa,friction_deg,poisson\n"
const stress_names = "tvd_m,vertical_mpa,max_horizontal_mpa,min_horizontal_mpa,max_azimuth_deg\n"
const path_names = "md_m,inclination_deg,azimuth_deg\n"

// Starts with an upright hole in one rock, which at 2 km collapses at 27.5 MPa and cracks at 41.
fn with_tool(scene: fn()) {
  scenarios.run(main, autostart: false, () => {
    write_file("c", core_names + "0,2000,30,1,30,0.25\n")
    write_file("s", stress_names + "0,0,0,0,0\n2000,50,45,35,0\n")
    write_file("w", "tvd_m,pressure_mpa\n0,0\n2000,20\n")
    write_file("p", path_names + "0,0,0\n2000,0,0\n")
    scene()
  })
}

fn report_with(options: Str = "") -> Text {
  result = run_command("{tables} --step 2000 {options}")
  expect result.exit_code == 0 and result.stderr == ""
  result.stdout
}

test "the example gives its report" with scenarios {
  with_tool(() => {
    write_file("c", example_cores)
    write_file("s", example_stresses)
    write_file("w", example_water)
    write_file("p", example_path)
    expect run_command("{tables} --step 500 {each("", "--mix 1")}")
      == CommandResult { stdout: example_report.utf8_lossy() }
  })
}

test "a hole that's tested throughout is safe" with scenarios {
  with_tool(() => {
    expect report_with("--margin 0") == """
      Depths are in metres along the hole. Densities are in kg/m3, with a margin of 0.

      Section  From       To  To (vertical)  Status  Range      Lower limit         Upper limit
            1  0.00  2000.00        2000.00  safe    1403-2090  collapse 27.50 MPa  fracture 41.00 MPa

      Section 1, 0.00 to 2000.00 m: safe. Recommended density 1403.
        It needs at least 1403 (collapse at 1999.99 m) and at most 2090 (fracture at 1999.99 m).

      Verdict: safe, with 0 linings.

      """
  })
}

test "each option reaches the range" with scenarios {
  with_tool(() => {
    expect report_with().contains(" 1433-2060 ")
    expect report_with("--heaviest 1900").contains(" 1433-1900 ")
    expect report_with("--jointed").contains(" 1433-1754 ")
  })
}

test "the help lists --mix" with scenarios {
  with_tool(() => { expect run_command("--help").stdout.contains("--mix N") })
}

test "with no tests, nothing is called safe and nothing is recommended" with scenarios {
  with_tool(() => {
    write_file("c", core_names)
    text = report_with()
    expect not text.contains("safe") and not text.contains("Recommended")
    expect text.contains("Verdict: unknown, since 2000.00 m has no strength test.")
  })
}

test "rock that no pressure holds makes the hole unsafe" with scenarios {
  with_tool(() => {
    write_file("c", core_names + "0,2000,60,1,30,0.25\n1000,1010,0,0,0,0.25\n")
    write_file("p", path_names + "0,45,0\n2000,45,0\n")
    text = report_with()
    expect text.contains("unsafe  none       collapse at any pressure")
    expect text.contains("Steel lining to 1414.21 m: it sets apart rock that no density suits.")
    expect text.contains("No pressure avoids collapse at 1428.35 m.")
    expect text.ends_with("Verdict: unsafe. No density suits 14.15 m of the hole.\n")
  })
}

test "a drained layer below a pressured one needs a lining" with scenarios {
  with_tool(() => {
    write_file("c", core_names + "0,1000,90,0,30,0.25\n1000,2000,200,0,30,0.25\n")
    write_file("s", stress_names + "0,0,0,0,0\n1000,25,24,24,0\n1000,25,10,10,0\n2000,50,20,20,0\n")
    write_file("w", "tvd_m,pressure_mpa\n0,0\n1000,17\n1000,5\n2000,10\n")
    expect report_with("--margin 0").contains(
      "Steel lining to 1000.00 m: the rock below takes at most 1529, and the rock above needs at least 1734."
    )
  })
}

test "a steady rise in water pressure takes no more linings than it must" with scenarios {
  with_tool(() => {
    write_file("c", core_names + "0,3000,120,3,30,0.25\n")
    write_file("s", stress_names + "0,0,0,0,0\n2000,46,30,27,0\n2300,53,48,46,0\n3000,70,66,63,0\n")
    write_file("w", "tvd_m,pressure_mpa\n0,0\n2000,20\n2300,42\n3000,57\n")
    write_file("p", path_names + "0,0,0\n2500,0,0\n")
    report = run_command("{tables} --jointed {each("--step 1", "")}").stdout
    expect report.lines().filter_map(line => (try line.strip_prefix("Steel lining to ")).cut(' ').0)
      == ["2096.17", "2178.54", "2248.32", "2411.30"]
  })
}

test "the azimuth on a row of zeros doesn't turn the stresses below it" with scenarios {
  with_tool(() => {
    write_file("s", stress_names + "0,0,0,0,{each(80, 0)}\n2000,50,48,34,80\n")
    write_file("p", path_names + "0,0,0\n300,0,0\n1200,70,90\n2500,70,90\n")
    expect report_with().contains("It needs at least 1473 (collapse at 2499.99 m) and at most 1693")
  })
}

fn expect_refusal(message: Str) {
  expect run_command(tables) == CommandResult { exit_code: 2, stderr: "borehole: {message}\n" }
}

test "bad input is refused with its file, and no report" with scenarios {
  with_tool(() => {
    write_file("w", "tvd_m,pressure_mpa\n0,0\n1500,15\n")
    expect_refusal(
      "w: its depths don't cover the tested rock just below 1500.00 m vertical, which is 1500.00 m along the hole"
    )
    write_file("s", stress_names + "10,0,0,0,0\n2000,50,45,35,0\n")
    expect_refusal(
      "s: its depths don't cover the tested rock just below 0.00 m vertical, which is 0.00 m along the hole"
    )
    write_file("p", path_names + "0,100,0\n2000,0,0\n")
    expect_refusal("p: the path isn't underground at 0.00 m along the hole")
    write_file("c", core_names + "0,2000,30,1,30,25\n")
    expect_refusal("c: poisson: must be from 0 to 0.5, on line 2")
    expect run_command("--cores x --stresses s --water w --path p")
      == CommandResult { exit_code: 2, stderr: "borehole: x: no such file or folder\n" }
  })
}

test "a bad option is refused, with no report" with scenarios {
  with_tool(() => {
    (option, message) = each(
      ("--step 0", "--step must be 1 to 100000"),
      ("--margin -1", "--margin must be 0 to 13500"),
      ("--mix 0", "--mix must be 1 to 500"),
      ("--mix 501", "--mix must be 1 to 500"),
      ("--mix -10", "--mix must be 1 to 500"),
      ("--mix 2.5", "--mix has to be an integer"),
      ("--mix 10 --mix 10", "--mix was given twice"),
      ("--joints", "unknown option --joints"),
    )
    expect run_command("{tables} {option}")
      == CommandResult { exit_code: 2, stderr: "borehole: {message} (see --help)\n" }
  })
}

test "a second table of cores doesn't quietly replace the first" with scenarios {
  with_tool(() => {
    write_file("weak", core_names + "500,600,0,0,10,0.25\n")
    expect run_command("--cores weak {tables}")
      == CommandResult { exit_code: 2, stderr: "borehole: --cores was given twice (see --help)\n" }
  })
}

test "a damaged table gives a report or a refusal" (which: u8, position: u16, byte: u8)
    with scenarios {
  with_tool(() => {
    write_file("p", path_names + "0,0,0\n5,20,10\n9.5,85,0\n")
    name = ["c", "s", "w", "p"][Int(which) % 4]
    var bytes = scenarios.read_file_bytes(name) else panic("it was written")
    index = bytes.size - 1 - Int(position) % min(bytes.size, 24)
    bytes[index] = byte
    write_file(name, bytes)
    result = run_command(tables)
    expect (result.exit_code == 0 and result.stdout.contains("Verdict"))
      or (result.exit_code == 2 and result.stdout == "")
  })
}

const old_core_names = "top_md_m,bottom_md_m,ucs_mpa,tensile_mpa,friction_deg,poisson\n"
const layer_names = "name,old_top_md_m,old_bottom_md_m,new_top_tvd_m,new_bottom_tvd_m\n"

// The same rock, which the old hole met in its first 500 m.
fn with_layers(scene: fn()) {
  with_tool(() => {
    write_file("c", old_core_names + "0,500,30,1,30,0.25\n")
    write_file("l", layer_names + "shale,0,500,0,2000\n")
    write_file("o", path_names + "0,0,0\n500,60,0\n")
    scene()
  })
}

test "a carried test is judged under the new site's stresses and water" with scenarios {
  with_layers(() => {
    expect report_with(each("--layers l", "--layers l --old-path o")).contains(" 1433-2060 ")
  })
}

test "the old path decides how much of a layer a test stands for" with scenarios {
  with_layers(() => {
    write_file("c", old_core_names + "0,250,30,1,30,0.25\n")
    expect report_with("--layers l").contains("since 1000.00 m has no strength test")
    expect report_with("--layers l --old-path o").contains("since 845.30 m has no strength test")
  })
}

test "a bad table of the old hole is refused with its file and line" with scenarios {
  with_layers(() => {
    (name, text, message) = each(
      ("c", core_names, "the first row has to name top_md_m, bottom_md_m"),
      (
        "c",
        old_core_names + "5,5,30,1,30,0.25\n",
        "bottom_md_m must be deeper than top_md_m, on line 2",
      ),
      (
        "c",
        old_core_names + "0,9,30,1,30,0.25\n9,500.01,30,1,30,0.25\n",
        "this goes beyond the end of the old path, on line 3",
      ),
      (
        "l",
        layer_names + "shale,0,500.01,0,2000\n",
        "this goes beyond the end of the old path, on line 2",
      ),
      (
        "l",
        layer_names + "sandstone,0,300,0,320\nlimestone,300,500,319.99,650\n",
        "this overlaps line 2 at the new site, on line 3",
      ),
      (
        "l",
        layer_names + "sandstone,0,300,0,320\nlimestone,290,500,320,650\n",
        "this overlaps line 2 in the old hole, and has another name, on line 3",
      ),
      (
        "o",
        path_names + "0,0,0\n300,0,0\n700,90,45\n",
        "the old hole must be inclined at less than 90 degrees, on line 4",
      ),
      ("o", path_names + "5,0,0\n700,0,0\n", "the first station must be at depth 0, on line 2"),
    )
    write_file(name, text)
    expect run_command("{tables} --layers l --old-path o")
      == CommandResult { exit_code: 2, stderr: "borehole: {name}: {message}\n" }
  })
}

test "an old path is refused without layers" with scenarios {
  with_tool(() => {
    expect run_command("{tables} --old-path p") == CommandResult {
      exit_code: 2,
      stderr: "borehole: --old-path needs --layers (see --help)\n",
    }
  })
}
