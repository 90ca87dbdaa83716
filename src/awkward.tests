// Sites that are easy to get wrong. The whole reports are as those who met them wrote them out.
import server/scenarios { write_file }
import ./command/harness { refused, report_with, run_with, with_site, write_table }
import ./tables { TableKind }

fn write_noted_cores(rows: Str) {
  write_file("cores.csv", "{TableKind.cores.heading},note\n{rows}\n")
}

test "ditto marks that would hide a weak test are refused" with scenarios {
  with_site(() => {
    write_noted_cores(
      "0,2000,30,3,35,0.25,lab A\n100,200,30,3,35,0.25,\"\n400,500,2,0.1,15,0.35,\""
    )
    expect run_with() == refused(
      "cores.csv: a quoted cell seems to hold another row, as ditto marks (\") would make it, on line 3"
    )
  })
}

test "a note may have a line break and fewer commas than a row" with scenarios {
  with_site(() => {
    write_noted_cores(
      "0,2000,30,3,35,0.25,\"grey, fine,\n2\"\" plug\"\n400,500,2,0.1,15,0.35,lab A"
    )
    expect report_with("--step 1000") == """
      Depths are in metres along the hole. Densities are in kg/m3, with a margin of 30.

      Section    From       To  To (vertical)  Status  Range      Lower limit             Upper limit
            1    0.00   400.00         400.00  safe    1050-2500  water inflow 4.00 MPa   heaviest fluid
            2  400.00   500.00         500.00  unsafe  none       collapse 8.27 MPa       shear by the fluid 7.47 MPa
            3  500.00  1000.00        1000.00  safe    1050-2213  water inflow 10.00 MPa  fracture 22.00 MPa

      Section 1, 0.00 to 400.00 m: safe. Recommended density 1050.
        It needs at least 1050 (water inflow at 399.99 m) and at most 2500 (heaviest fluid).
      Steel lining to 400.00 m: it sets apart rock that no density suits.
      Section 2, 400.00 to 500.00 m: unsafe. No density is recommended.
        It needs at least 1717 (collapse at 499.99 m) and at most 1493 (shear by the fluid at 499.99 m).
      Steel lining to 500.00 m: it sets apart rock that no density suits.
      Section 3, 500.00 to 1000.00 m: safe. Recommended density 1050.
        It needs at least 1050 (water inflow at 999.99 m) and at most 2213 (fracture at 999.99 m).

      Verdict: unsafe. No density suits 100.00 m of the hole.

      """
  })
}

test "a limit that's exactly a whole density is that density, at either end" with scenarios {
  with_site(() => {
    write_table(:stresses, "0,0,0,0,40\n2000,46,42,39.2266,40")
    write_table(:water, "0,0\n2000,19.6133")
    expect report_with("--step 1000 --margin 50 --mix 50 --jointed") == """
      Depths are in metres along the hole. Densities are in kg/m3, with a margin of 50.

      Section  From       To  To (vertical)  Status  Range      Lower limit            Upper limit
            1  0.00  1000.00        1000.00  safe    1050-1950  water inflow 9.81 MPa  joints opening 19.61 MPa

      Section 1, 0.00 to 1000.00 m: safe. Recommended density 1050.
        It needs at least 1050 (water inflow at 999.99 m) and at most 1950 (joints opening at 999.99 m).

      Verdict: safe, with 0 linings.

      """
  })
}

test "a density that may crack untested rock has a warning" with scenarios {
  with_site(() => {
    write_table(:cores, "1500,2000,30,3,35,0.25")
    write_table(:stresses, "0,0,0,0,40\n1500,34.5,22,19,40\n1500,34.5,33,32,40\n2000,46,44,42,40")
    write_table(:water, "0,0\n1500,15\n1500,27\n2000,36")
    write_table(:path, "0,0,0\n2000,0,0")
    expect report_with("--step 2000") == """
      Depths are in metres along the hole. Densities are in kg/m3, with a margin of 30.

      Section     From       To  To (vertical)  Status   Range      Lower limit             Upper limit
            1     0.00  1500.00        1500.00  unknown  ?          no strength test
            1  1500.00  2000.00        2000.00  safe     1866-2468  water inflow 36.00 MPa  fracture 49.00 MPa

      Section 1, 0.00 to 2000.00 m: unknown. Recommended density 1866. 1500.00 m of it has no strength test.
        It needs at least 1866 (water inflow at 1999.99 m) and at most 2468 (fracture at 1999.99 m).
        Its untested rock may crack, since the least ground stress there allows at most 1261.

      Verdict: unknown, since 1500.00 m has no strength test. What is known takes 0 linings.

      """
  })
}

test "so has one that's only too heavy once it's rounded" with scenarios {
  with_site(() => {
    write_table(:cores, "300,2000,30,3,35,0.25")
    write_table(:stresses, "0,0,0,0,40\n300,6.9,4.5,3.75,40\n300,6.9,5.7,4.8,40\n2000,46,38,32,40")
    write_table(:water, "0,0\n300,3\n1000,11.7")
    expect report_with("--step 1000 --mix 50") == """
      Depths are in metres along the hole. Densities are in kg/m3, with a margin of 30.

      Section    From       To  To (vertical)  Status   Range      Lower limit             Upper limit
            1    0.00   300.00         300.00  unknown  ?          no strength test
            1  300.00  1000.00        1000.00  safe     1224-2040  water inflow 11.70 MPa  fracture 20.30 MPa

      Section 1, 0.00 to 1000.00 m: unknown. Recommended density 1250. 300.00 m of it has no strength test.
        It needs at least 1224 (water inflow at 999.99 m) and at most 2040 (fracture at 999.99 m).
        Its untested rock may crack, since the least ground stress there allows at most 1244.

      Verdict: unknown, since 300.00 m has no strength test. What is known takes 0 linings.

      """
  })
}

// Returns the figure in each warning on untested rock.
fn crack_limits(options: Str = "") -> List<Text> {
  warning = "  Its untested rock may crack, since the least ground stress there allows at most "
  report_with(options).lines().filter_map(line => Text(try line.strip_prefix(warning)))
}

test "a density that equals what the least stress allows has no warning" with scenarios {
  with_site(() => {
    // 1050 is recommended, and 1.0591182 MPa at 100 m is exactly 1080.
    write_table(:cores, "100,2000,30,3,35,0.25")
    (least, limits) = each((1.0591182, ""), (1.0591181, "1049."), (0.0, "-30."))
    upper = each("{least},2,2", "2,2,{least}")
    write_table(:stresses, "0,0,0,0,40\n100,{upper},40\n100,2.3,1.9,1.6,40\n2000,46,38,32,40")
    expect crack_limits().join("") == limits
  })
}

test "only untested rock that the stresses cover counts toward the warning" with scenarios {
  with_site(() => {
    write_table(:cores, "100,2000,30,9,35,0.25")
    write_table(:stresses, "100,2.3,1,0.9,40\n2000,46,38,32,40")
    expect crack_limits() == []
    write_table(:stresses, "99.99,2.3,1,0.9,40\n2000,46,38,32,40")
    expect crack_limits() == ["887."]
    expect crack_limits("--jointed") == []
  })
}

test "a section with no density has no warning" with scenarios {
  with_site(() => {
    write_table(:cores)
    write_table(:stresses, "0,0,0,0,40\n2000,46,38,10,40")
    expect crack_limits() == []
  })
}

test "a rise within a metre takes one lining, and leaves the hole safe" with scenarios {
  with_site(() => {
    write_table(:cores, "0,2000,30,1,35,0.25")
    write_table(:stresses, "0,0,0,0,40\n1000,23,17,14,40\n1001,23,22,21,40\n2000,46,44,42,40")
    write_table(:water, "0,0\n1000,10\n1001,17\n2000,35")
    write_table(:path, "0,0,0\n1200,0,0")
    expect report_with("--step 2000") == """
      Depths are in metres along the hole. Densities are in kg/m3, with a margin of 30.

      Section     From       To  To (vertical)  Status  Range      Lower limit             Upper limit
            1     0.00  1000.77        1000.77  safe    1595-1601  water inflow 15.36 MPa  fracture 16.00 MPa
            2  1000.77  1200.00        1200.00  safe    1780-2310  water inflow 20.59 MPa  fracture 22.97 MPa

      Section 1, 0.00 to 1000.77 m: safe. Recommended density 1595.
        It needs at least 1595 (water inflow at 1000.76 m) and at most 1601 (fracture at 999.99 m).
      Steel lining to 1000.77 m: the rock below needs at least 1780, and the rock above takes at most 1601.
      Section 2, 1000.77 to 1200.00 m: safe. Recommended density 1780.
        It needs at least 1780 (water inflow at 1199.99 m) and at most 2310 (fracture at 1000.77 m).

      Verdict: safe, with 1 lining.

      """
  })
}

test "a rise over five metres takes no more linings than it must" with scenarios {
  with_site(() => {
    write_table(:cores, "0,2000,30,0.1,35,0.25")
    write_table(:stresses, "0,0,0,0,0\n300,6.9,3.7,3.7,0\n305,7,6.5,6.5,0\n355,8.2,7.6,7.6,0")
    write_table(:water, "0,0\n300,3\n305,5.6\n355,6.6")
    write_table(:path, "0,0,0\n355,0,0")
    expect report_with("--step 1000") == """
      Depths are in metres along the hole. Densities are in kg/m3, with a margin of 30.

      Section    From      To  To (vertical)  Status  Range      Lower limit            Upper limit
            1    0.00  302.61         302.61  safe    1498-1499  water inflow 4.35 MPa  fracture 4.50 MPa
            2  302.61  355.00         355.00  safe    1926-2015  water inflow 6.60 MPa  fracture 6.07 MPa

      Section 1, 0.00 to 302.61 m: safe. Recommended density 1498.
        It needs at least 1498 (water inflow at 302.60 m) and at most 1499 (fracture at 299.99 m).
      Steel lining to 302.61 m: the rock below needs at least 1926, and the rock above takes at most 1499.
      Section 2, 302.61 to 355.00 m: safe. Recommended density 1926.
        It needs at least 1926 (water inflow at 354.99 m) and at most 2015 (fracture at 302.61 m).

      Verdict: safe, with 1 lining.

      """
  })
}

test "only the centimetres that no density suits are unsafe" with scenarios {
  with_site(() => {
    write_table(:water, "0,0\n500,5\n600,9")
    write_table(:path, "0,0,0\n600,0,0")
    expect report_with("--step 1000 --heaviest 1400") == """
      Depths are in metres along the hole. Densities are in kg/m3, with a margin of 30.

      Section    From      To  To (vertical)  Status  Range      Lower limit            Upper limit
            1    0.00  564.66         564.66  safe    1400-1400  water inflow 7.59 MPa  heaviest fluid
            2  564.66  600.00         600.00  unsafe  none       water inflow 9.00 MPa  heaviest fluid

      Section 1, 0.00 to 564.66 m: safe. Recommended density 1400.
        It needs at least 1400 (water inflow at 564.65 m) and at most 1400 (heaviest fluid).
      Steel lining to 564.66 m: it sets apart rock that no density suits.
      Section 2, 564.66 to 600.00 m: unsafe. No density is recommended.
        It needs at least 1560 (water inflow at 599.99 m) and at most 1400 (heaviest fluid).

      Verdict: unsafe. No density suits 35.34 m of the hole.

      """
  })
}

test "the shallowest rock without water is the one that's named, in a metre of many rows"
    with scenarios {
  with_site(() => {
    write_table(:stresses, "0,0,0,0,40\n500.4,11.5,9.5,8,40\n500.7,11.5,9.5,8,40\n2000,46,38,32,40")
    write_table(:water, "0,0\n500.2,5")
    expect run_with().stderr.contains("just below 500.20 m vertical")
  })
}

test "a repeated --jointed is accepted, and so is a path that only ends at the surface"
    with scenarios {
  with_site(() => {
    expect report_with("--jointed --jointed") == report_with("--jointed")
    write_table(:path, each("0,0,0\n100,90,0\n200,180,0", "0,60,0\n100,120,0"))
    expect report_with().ends_with("Verdict: safe, with 0 linings.\n")
  })
}
