// Rock that has no strength test, and the warning that a density may crack it.
import server/scenarios
import ./harness { report_with, with_site, with_textbook_site, write_table }

test "with no tests, nothing is called safe and nothing is recommended" with scenarios {
  with_textbook_site(() => {
    write_table(:cores)
    text = report_with("--step 2000")
    expect not text.contains("safe") and not text.contains("Recommended")
    expect text.contains("Verdict: unknown, since 2000.00 m has no strength test.")
  })
}

test "a density that may crack untested rock has a warning" with scenarios {
  with_site(() => {
    write_table(:cores, "1500,2000,30,3,35,0.25")
    write_table(:stresses, "0,0,0,0,40\n1500,34.5,22,19,40\n1500,34.5,33,32,40\n2000,46,44,42,40")
    write_table(:water, "0,0\n1500,15\n1500,27\n2000,36")
    write_table(:path, "0,0,0\n2000,0,0")
    expect report_with("--step 2000") == """
      Depths are in metres along the hole. Densities are in kg/m3, with a margin of 30.

      Section     From       To  To (vertical)  Status   Range      Lower limit             Upper limit
            1     0.00  1500.00        1500.00  unknown  ?          no strength test
            1  1500.00  2000.00        2000.00  safe     1866-2468  water inflow 36.00 MPa  fracture 49.00 MPa

      Section 1, 0.00 to 2000.00 m: unknown. Recommended density 1866. 1500.00 m of it has no strength test.
        It needs at least 1866 (water inflow at 1999.99 m) and at most 2468 (fracture at 1999.99 m).
        Its untested rock may crack, since the least ground stress there allows at most 1261.

      Verdict: unknown, since 1500.00 m has no strength test. What is known takes 0 linings.

      """
  })
}

test "so has one that's only too heavy once it's rounded" with scenarios {
  with_site(() => {
    write_table(:cores, "300,2000,30,3,35,0.25")
    write_table(:stresses, "0,0,0,0,40\n300,6.9,4.5,3.75,40\n300,6.9,5.7,4.8,40\n2000,46,38,32,40")
    write_table(:water, "0,0\n300,3\n1000,11.7")
    expect report_with("--step 1000 --mix 50") == """
      Depths are in metres along the hole. Densities are in kg/m3, with a margin of 30.

      Section    From       To  To (vertical)  Status   Range      Lower limit             Upper limit
            1    0.00   300.00         300.00  unknown  ?          no strength test
            1  300.00  1000.00        1000.00  safe     1224-2040  water inflow 11.70 MPa  fracture 20.30 MPa

      Section 1, 0.00 to 1000.00 m: unknown. Recommended density 1250. 300.00 m of it has no strength test.
        It needs at least 1224 (water inflow at 999.99 m) and at most 2040 (fracture at 999.99 m).
        Its untested rock may crack, since the least ground stress there allows at most 1244.

      Verdict: unknown, since 300.00 m has no strength test. What is known takes 0 linings.

      """
  })
}

// Returns the figure in each warning on untested rock.
fn crack_limits(options: Str = "") -> List<Text> {
  warning = "  Its untested rock may crack, since the least ground stress there allows at most "
  report_with(options).lines().filter_map(line => Text(try line.strip_prefix(warning)))
}

test "a density that equals what the least stress allows has no warning" with scenarios {
  with_site(() => {
    // 1050 is recommended, and 1.0591182 MPa at 100 m is exactly 1080.
    write_table(:cores, "100,2000,30,3,35,0.25")
    (least, limits) = each((1.0591182, ""), (1.0591181, "1049."), (0.0, "-30."))
    upper = each("{least},2,2", "2,2,{least}")
    write_table(:stresses, "0,0,0,0,40\n100,{upper},40\n100,2.3,1.9,1.6,40\n2000,46,38,32,40")
    expect crack_limits().join("") == limits
  })
}

test "only untested rock that the stresses cover counts toward the warning" with scenarios {
  with_site(() => {
    write_table(:cores, "100,2000,30,9,35,0.25")
    write_table(:stresses, "100,2.3,1,0.9,40\n2000,46,38,32,40")
    expect crack_limits() == []
    write_table(:stresses, "99.99,2.3,1,0.9,40\n2000,46,38,32,40")
    expect crack_limits() == ["887."]
    expect crack_limits("--jointed") == []
  })
}

test "a section with no density has no warning" with scenarios {
  with_site(() => {
    write_table(:cores)
    write_table(:stresses, "0,0,0,0,40\n2000,46,38,10,40")
    expect crack_limits() == []
  })
}

test "a density that couldn't be rounded has its warning too" with scenarios {
  with_site(() => {
    write_table(:cores, "100,2000,30,3,35,0.25")
    write_table(:stresses, "0,0,0,0,40\n100,2.3,1.2,1,40\n100,2.3,1.9,1.6,40\n2000,46,38,32,40")
    write_table(:path, "0,0,0\n600,0,0")
    expect report_with("--step 1000 --mix 100 --heaviest 1080") == """
      Depths are in metres along the hole. Densities are in kg/m3, with a margin of 30.

      Section    From      To  To (vertical)  Status   Range      Lower limit            Upper limit
            1    0.00  100.00         100.00  unknown  ?          no strength test
            1  100.00  600.00         600.00  safe     1050-1080  water inflow 6.00 MPa  heaviest fluid

      Section 1, 0.00 to 600.00 m: unknown. Recommended density 1050. 100.00 m of it has no strength test. The density isn't rounded, since the next multiple of 100 is too heavy.
        It needs at least 1050 (water inflow at 599.99 m) and at most 1080 (heaviest fluid).
        Its untested rock may crack, since the least ground stress there allows at most 989.

      Verdict: unknown, since 100.00 m has no strength test. What is known takes 0 linings.

      """
  })
}

test "with no tests and no water, only the fluid's own limits are left" with scenarios {
  with_site(() => {
    write_table(:cores)
    write_table(:water)
    write_table(:path, "0,0,0\n120,0,0")
    expect report_with() == """
      Depths are in metres along the hole. Densities are in kg/m3, with a margin of 30.

      Section    From      To  To (vertical)  Status   Range  Lower limit       Upper limit
            1    0.00   50.00          50.00  unknown  ?      no strength test
            1   50.00  100.00         100.00  unknown  ?      no strength test
            1  100.00  120.00         120.00  unknown  ?      no strength test

      Section 1, 0.00 to 120.00 m: unknown. No density is recommended. 120.00 m of it has no strength test.
        It needs at least 0 (empty hole) and at most 2500 (heaviest fluid).

      Verdict: unknown, since 120.00 m has no strength test. What is known takes 0 linings.

      """
  })
}

test "a hole that dips below its tests and rises again is unknown in between" with scenarios {
  with_site(() => {
    write_table(:cores, "0,400,30,3,35,0.25")
    write_table(:path, "0,0,0\n1250,150,40")
    expect report_with("--step 2000") == """
      Depths are in metres along the hole. Densities are in kg/m3, with a margin of 30.

      Section     From       To  To (vertical)  Status   Range      Lower limit            Upper limit
            1     0.00   474.20         400.00  safe     1050-2385  water inflow 4.00 MPa  fracture 9.48 MPa
            1   474.20  1025.80         400.00  unknown  ?          no strength test
            1  1025.80  1250.00         238.73  safe     1050-2385  water inflow 2.39 MPa  fracture 9.48 MPa

      Section 1, 0.00 to 1250.00 m: unknown. Recommended density 1050. 551.60 m of it has no strength test.
        It needs at least 1050 (water inflow at 1249.99 m) and at most 2385 (fracture at 1025.80 m).

      Verdict: unknown, since 551.60 m has no strength test. What is known takes 0 linings.

      """
  })
}
