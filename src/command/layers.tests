// Following the old hole's layers, with --layers and --old-path.
import server/scenarios
import ./harness { refused, report_with, run_with, with_site, with_textbook_site, write_table }
import ../tables { TableKind }

test "both holes may be slanted" with scenarios {
  with_site(() => {
    write_table(:old_cores, """
      0,400,30,3,35,0.25
      400,700,14,1.5,24,0.32
      700,1000,25,2,30,0.3
      1000,1300,70,5,38,0.28
      """)
    write_table(:layers, """
      sandstone,0,400,0,350
      shale,400,1000,350,900
      limestone,1000,1300,900,1400
      """)
    write_table(:stresses, """
      0,0,0,0,40
      900,19.8,16.2,12.6,40
      900,19.8,19,17.5,40
      2000,44,42,39,40
      """)
    write_table(:water, "0,0\n900,9\n900,14\n2000,29")
    write_table(:path, "0,0,0\n400,0,0\n1000,30,120\n1400,30,120")
    write_table(:old_path, "0,0,0\n400,0,0\n1000,60,200\n1300,60,200")
    expect report_with("--layers layers.csv --old-path old-path.csv --step 2000") == """
      Depths are in metres along the hole. Densities are in kg/m3, with a margin of 30.

      Section    From       To  To (vertical)  Layer      Status  Range      Lower limit             Upper limit
            1    0.00   350.00         350.00  sandstone  safe    1050-2271  water inflow 3.50 MPa   fracture 7.90 MPa
            1  350.00   670.03         667.54  shale      safe    1050-1642  water inflow 6.68 MPa   fracture 10.95 MPa
            1  670.03   917.40         900.00  shale      safe    1050-1707  water inflow 9.00 MPa   fracture 13.86 MPa
            1  917.40  1400.00        1319.37  limestone  safe    1617-2500  water inflow 14.01 MPa  heaviest fluid

      Section 1, 0.00 to 1400.00 m: safe. Recommended density 1617.
        It needs at least 1617 (water inflow at 918.00 m) and at most 1642 (fracture at 670.02 m).

      Verdict: safe, with 0 linings.

      """
  })
}

test "a weak seam isn't lost, however thin it becomes" with scenarios {
  with_site(() => {
    write_table(:old_cores, """
      0,550.02,70,5,38,0.28
      550.02,550.04,1,0.1,15,0.35
      550.04,600,70,5,38,0.28
      """)
    write_table(:layers, """
      upper limestone,0,500,0,500
      lower limestone,500,600,500,510
      """)
    write_table(:path, "0,0,0\n510,0,0")
    expect report_with("--layers layers.csv --step 1000") == """
      Depths are in metres along the hole. Densities are in kg/m3, with a margin of 30.

      Section    From      To  To (vertical)  Layer            Status  Range      Lower limit            Upper limit
            1    0.00  500.00         500.00  upper limestone  safe    1050-2500  water inflow 5.00 MPa  heaviest fluid
            1  500.00  505.00         505.00  lower limestone  safe    1050-2500  water inflow 5.05 MPa  heaviest fluid
            2  505.00  505.01         505.01  lower limestone  unsafe  none       collapse 8.95 MPa      shear by the fluid 6.94 MPa
            3  505.01  510.00         510.00  lower limestone  safe    1050-2500  water inflow 5.10 MPa  heaviest fluid

      Section 1, 0.00 to 505.00 m: safe. Recommended density 1050.
        It needs at least 1050 (water inflow at 504.99 m) and at most 2500 (heaviest fluid).
      Steel lining to 505.00 m: it sets apart rock that no density suits.
      Section 2, 505.00 to 505.01 m: unsafe. No density is recommended.
        It needs at least 1838 (collapse at 505.00 m) and at most 1371 (shear by the fluid at 505.00 m).
      Steel lining to 505.01 m: it sets apart rock that no density suits.
      Section 3, 505.01 to 510.00 m: safe. Recommended density 1050.
        It needs at least 1050 (water inflow at 509.99 m) and at most 2500 (heaviest fluid).

      Verdict: unsafe. No density suits 0.01 m of the hole.

      """
  })
}

test "core with no test is listed where it leaves the hole unknown" with scenarios {
  with_site(() => {
    write_table(:old_cores, """
      0,200,30,3,35,0.25
      200,350,14,1.5,24,0.32
      380,560,20,2,28,0.3
      560,800,70,5,38,0.28
      """)
    write_table(:layers, """
      sandstone,0,200,0,260
      shale,200,500,260,860
      limestone,500,800,860,1010
      """)
    write_table(:path, "0,0,0\n1000,0,0")
    expect report_with("--layers layers.csv --step 1000") == """
      Depths are in metres along the hole. Densities are in kg/m3, with a margin of 30.

      Section    From       To  To (vertical)  Layer      Status   Range      Lower limit             Upper limit
            1    0.00   260.00         260.00  sandstone  safe     1050-2500  water inflow 2.60 MPa   heaviest fluid
            1  260.00   560.00         560.00  shale      safe     1050-2180  water inflow 5.60 MPa   fracture 12.14 MPa
            1  560.00   620.00         620.00  shale      unknown  ?          no strength test
            1  620.00   860.00         860.00  shale      safe     1050-2144  water inflow 8.60 MPa   fracture 18.34 MPa
            1  860.00   890.00         890.00  limestone  safe     1050-2136  water inflow 8.90 MPa   fracture 18.91 MPa
            1  890.00  1000.00        1000.00  limestone  safe     1050-2417  water inflow 10.00 MPa  fracture 24.00 MPa

      Section 1, 0.00 to 1000.00 m: unknown. Recommended density 1050. 60.00 m of it has no strength test.
        It needs at least 1050 (water inflow at 999.99 m) and at most 2136 (fracture at 889.99 m).

      Core to test: shale, 350.00 to 380.00 m along the old hole.

      Verdict: unknown, since 60.00 m has no strength test. What is known takes 0 linings.

      """
  })
}

test "a missing layer's tests aren't used, and a new layer is untested" with scenarios {
  with_site(() => {
    write_table(:old_cores, """
      0,300,30,3,35,0.25
      300,320,3,0.2,20,0.35
      320,340,5,0.4,20,0.35
      340,750,70,5,38,0.28
      """)
    write_table(:layers, """
      sandstone,0,300,30,330
      coal,300,340,,
      dolerite,,,330,400
      limestone,340,700,420,950
      """)
    write_table(:path, "0,0,0\n900,0,0")
    expect report_with("--layers layers.csv --step 1000") == """
      Depths are in metres along the hole. Densities are in kg/m3, with a margin of 30.

      Section    From      To  To (vertical)  Layer      Status   Range      Lower limit            Upper limit
            1    0.00   30.00          30.00  -          unknown  ?          no strength test
            1   30.00  330.00         330.00  sandstone  safe     1050-2500  water inflow 3.30 MPa  heaviest fluid
            1  330.00  400.00         400.00  dolerite   unknown  ?          no strength test
            1  400.00  420.00         420.00  -          unknown  ?          no strength test
            1  420.00  900.00         900.00  limestone  safe     1050-2473  water inflow 9.00 MPa  fracture 22.10 MPa

      Section 1, 0.00 to 900.00 m: unknown. Recommended density 1050. 120.00 m of it has no strength test.
        It needs at least 1050 (water inflow at 899.99 m) and at most 2473 (fracture at 899.99 m).

      Tests not used: 300.00 to 340.00 m along the old hole.
      Tests not used: 700.00 to 750.00 m along the old hole.

      Verdict: unknown, since 120.00 m has no strength test. What is known takes 0 linings.

      """
  })
}

test "a repeated layer gets its tests each time, and its untested core is listed once"
    with scenarios {
  with_site(() => {
    write_table(:old_cores, """
      0,300,30,3,35,0.25
      300,340,14,1.5,24,0.32
      360,400,14,1.5,24,0.32
      400,600,70,5,38,0.28
      650,700,70,5,38,0.28
      """)
    write_table(:layers, """
      limestone,400,700,650,950
      shale,300,400,550,650
      sandstone,0,300,0,300
      shale,300,400,300,400
      limestone,400,550,400,550
      """)
    write_table(:path, "0,0,0\n800,0,0")
    expect report_with("--layers layers.csv --step 1000") == """
      Depths are in metres along the hole. Densities are in kg/m3, with a margin of 30.

      Section    From      To  To (vertical)  Layer      Status   Range      Lower limit            Upper limit
            1    0.00  300.00         300.00  sandstone  safe     1050-2500  water inflow 3.00 MPa  heaviest fluid
            1  300.00  340.00         340.00  shale      safe     1050-2357  water inflow 3.40 MPa  fracture 7.96 MPa
            1  340.00  360.00         360.00  shale      unknown  ?          no strength test
            1  360.00  400.00         400.00  shale      safe     1050-2289  water inflow 4.00 MPa  fracture 9.10 MPa
            1  400.00  550.00         550.00  limestone  safe     1050-2500  water inflow 5.50 MPa  heaviest fluid
            1  550.00  590.00         590.00  shale      safe     1050-2166  water inflow 5.90 MPa  fracture 12.71 MPa
            1  590.00  610.00         610.00  shale      unknown  ?          no strength test
            1  610.00  650.00         650.00  shale      safe     1050-2142  water inflow 6.50 MPa  fracture 13.85 MPa
            1  650.00  800.00         800.00  limestone  safe     1050-2500  water inflow 8.00 MPa  heaviest fluid

      Section 1, 0.00 to 800.00 m: unknown. Recommended density 1050. 40.00 m of it has no strength test.
        It needs at least 1050 (water inflow at 799.99 m) and at most 2142 (fracture at 649.99 m).

      Core to test: shale, 340.00 to 360.00 m along the old hole.

      Verdict: unknown, since 40.00 m has no strength test. What is known takes 0 linings.

      """
  })
}

fn core_lines() -> List<Text> {
  report_with("--layers layers.csv")
    .lines()
    .filter_map(line => if line.ends_with(" the old hole.") { Text(line) } else { none })
}

test "core isn't listed if its gap closes, a thin test fills it, or the hole stops short"
    with scenarios {
  with_site(() => {
    runs = ["0,10.01", "10.04,20.04", "20.05,20.06", "20.1,30", "40,50"]
    write_table(:old_cores, runs.map(run => "{run},30,3,35,0.25").join("\n"))
    write_table(:layers, "shale,0,100,0,10")
    write_table(:path, "0,0,0\n3,0,0")
    expect core_lines() == []
    write_table(:path, "0,0,0\n3.01,0,0")
    expect core_lines() == ["Core to test: shale, 30.00 to 40.00 m along the old hole."]
  })
}

test "with no rows, all the rock is unknown and no test is used" with scenarios {
  with_site(() => {
    write_table(:old_cores, "5,9,30,3,35,0.25\n0,6,30,3,35,0.25")
    write_table(:layers)
    write_table(:path, "0,0,0\n9,0,0")
    expect report_with("--layers layers.csv").contains("9.00  -      unknown")
    expect core_lines() == ["Tests not used: 0.00 to 9.00 m along the old hole."]
  })
}

test "a name can't send an escape to the terminal" with scenarios {
  with_site(() => {
    write_table(:old_cores)
    write_table(:layers, "gr\u{e8}s\u{1b}[2J,0,9,0,9")
    write_table(:path, "0,0,0\n9,0,0")
    expect report_with("--layers layers.csv").count("gr\u{e8}s\u{fffd}[2J") == 2
  })
}

// The same rock, which the old hole met in its first 500 m.
fn with_layers(scene: fn()) {
  with_textbook_site(() => {
    write_table(:old_cores, "0,500,30,1,30,0.25")
    write_table(:layers, "shale,0,500,0,2000")
    write_table(:old_path, "0,0,0\n500,60,0")
    scene()
  })
}

test "a carried test is judged under the new site's stresses and water" with scenarios {
  with_layers(() => {
    expect report_with("--step 2000 --layers layers.csv {each("", "--old-path old-path.csv")}")
      .contains(" 1433-2060 ")
  })
}

test "the old path decides how much of a layer a test stands for" with scenarios {
  with_layers(() => {
    write_table(:old_cores, "0,250,30,1,30,0.25")
    expect report_with("--step 2000 --layers layers.csv")
      .contains("since 1000.00 m has no strength test")
    expect report_with("--step 2000 --layers layers.csv --old-path old-path.csv")
      .contains("since 845.30 m has no strength test")
  })
}

test "a bad table of the old hole is refused with its file and line" with scenarios {
  with_layers(() => {
    (kind, rows, message) = each(
      (TableKind.cores, "", "the first row has to name top_md_m, bottom_md_m"),
      (
        TableKind.old_cores,
        "5,5,30,1,30,0.25",
        "bottom_md_m must be deeper than top_md_m, on line 2",
      ),
      (
        TableKind.old_cores,
        "0,9,30,1,30,0.25\n9,500.01,30,1,30,0.25",
        "this goes beyond the end of the old path, on line 3",
      ),
      (
        TableKind.layers,
        "shale,0,500.01,0,2000",
        "this goes beyond the end of the old path, on line 2",
      ),
      (
        TableKind.layers,
        "sandstone,0,300,0,320\nlimestone,300,500,319.99,650",
        "this overlaps line 2 at the new site, on line 3",
      ),
      (
        TableKind.layers,
        "sandstone,0,300,0,320\nlimestone,290,500,320,650",
        "this overlaps line 2 in the old hole, and has another name, on line 3",
      ),
      (
        TableKind.old_path,
        "0,0,0\n300,0,0\n700,90,45",
        "the old hole must be inclined at less than 90 degrees, on line 4",
      ),
      (TableKind.old_path, "5,0,0\n700,0,0", "the first station must be at depth 0, on line 2"),
    )
    write_table(kind, rows)
    expect run_with("--layers layers.csv --old-path old-path.csv")
      == refused("{kind.file}: {message}")
  })
}
