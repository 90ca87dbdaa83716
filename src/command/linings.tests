// Where the linings go, and that there are no more than there must be.
import server/scenarios
import ./harness { report_with, run_with, with_site, with_textbook_site, write_table }

test "a drained layer below a pressured one needs a lining" with scenarios {
  with_textbook_site(() => {
    write_table(:cores, "0,1000,90,0,30,0.25\n1000,2000,200,0,30,0.25")
    write_table(:stresses, "0,0,0,0,0\n1000,25,24,24,0\n1000,25,10,10,0\n2000,50,20,20,0")
    write_table(:water, "0,0\n1000,17\n1000,5\n2000,10")
    expect report_with("--step 2000 --margin 0").contains(
      "Steel lining to 1000.00 m: the rock below takes at most 1529, and the rock above needs at least 1734."
    )
  })
}

test "a steady rise in water pressure takes no more linings than it must" with scenarios {
  with_textbook_site(() => {
    write_table(:cores, "0,3000,120,3,30,0.25")
    write_table(:stresses, "0,0,0,0,0\n2000,46,30,27,0\n2300,53,48,46,0\n3000,70,66,63,0")
    write_table(:water, "0,0\n2000,20\n2300,42\n3000,57")
    write_table(:path, "0,0,0\n2500,0,0")
    report = run_with("--jointed {each("--step 1", "")}").stdout
    expect report.lines().filter_map(line => (try line.strip_prefix("Steel lining to ")).cut(' ').0)
      == ["2096.17", "2178.54", "2248.32", "2411.30"]
  })
}

test "a rise within a metre takes one lining, and leaves the hole safe" with scenarios {
  with_site(() => {
    write_table(:cores, "0,2000,30,1,35,0.25")
    write_table(:stresses, "0,0,0,0,40\n1000,23,17,14,40\n1001,23,22,21,40\n2000,46,44,42,40")
    write_table(:water, "0,0\n1000,10\n1001,17\n2000,35")
    write_table(:path, "0,0,0\n1200,0,0")
    expect report_with("--step 2000") == """
      Depths are in metres along the hole. Densities are in kg/m3, with a margin of 30.

      Section     From       To  To (vertical)  Status  Range      Lower limit             Upper limit
            1     0.00  1000.77        1000.77  safe    1595-1601  water inflow 15.36 MPa  fracture 16.00 MPa
            2  1000.77  1200.00        1200.00  safe    1780-2310  water inflow 20.59 MPa  fracture 22.97 MPa

      Section 1, 0.00 to 1000.77 m: safe. Recommended density 1595.
        It needs at least 1595 (water inflow at 1000.76 m) and at most 1601 (fracture at 999.99 m).
      Steel lining to 1000.77 m: the rock below needs at least 1780, and the rock above takes at most 1601.
      Section 2, 1000.77 to 1200.00 m: safe. Recommended density 1780.
        It needs at least 1780 (water inflow at 1199.99 m) and at most 2310 (fracture at 1000.77 m).

      Verdict: safe, with 1 lining.

      """
  })
}

test "a rise over five metres takes no more linings than it must" with scenarios {
  with_site(() => {
    write_table(:cores, "0,2000,30,0.1,35,0.25")
    write_table(:stresses, "0,0,0,0,0\n300,6.9,3.7,3.7,0\n305,7,6.5,6.5,0\n355,8.2,7.6,7.6,0")
    write_table(:water, "0,0\n300,3\n305,5.6\n355,6.6")
    write_table(:path, "0,0,0\n355,0,0")
    expect report_with("--step 1000") == """
      Depths are in metres along the hole. Densities are in kg/m3, with a margin of 30.

      Section    From      To  To (vertical)  Status  Range      Lower limit            Upper limit
            1    0.00  302.61         302.61  safe    1498-1499  water inflow 4.35 MPa  fracture 4.50 MPa
            2  302.61  355.00         355.00  safe    1926-2015  water inflow 6.60 MPa  fracture 6.07 MPa

      Section 1, 0.00 to 302.61 m: safe. Recommended density 1498.
        It needs at least 1498 (water inflow at 302.60 m) and at most 1499 (fracture at 299.99 m).
      Steel lining to 302.61 m: the rock below needs at least 1926, and the rock above takes at most 1499.
      Section 2, 302.61 to 355.00 m: safe. Recommended density 1926.
        It needs at least 1926 (water inflow at 354.99 m) and at most 2015 (fracture at 302.61 m).

      Verdict: safe, with 1 lining.

      """
  })
}

test "a step to lower stresses takes a lining, and the fluid below it may be lighter"
    with scenarios {
  with_site(() => {
    write_table(:cores, "0,500,60,2,35,0.25\n500,1000,90,0,35,0.25")
    write_table(:stresses, "0,0,0,0,0\n500,12,11.5,11,0\n500,12,5.5,5.2,0\n1000,24,11,10.4,0")
    write_table(:water, "0,0\n500,8.2\n500,2.6\n1000,5.2")
    expect report_with("--step 1000") == """
      Depths are in metres along the hole. Densities are in kg/m3, with a margin of 30.

      Section    From       To  To (vertical)  Status  Range      Lower limit            Upper limit
            1    0.00   500.00         500.00  safe    1703-2500  water inflow 8.20 MPa  heaviest fluid
            2  500.00  1000.00        1000.00  safe    561-1499   water inflow 5.20 MPa  fracture 15.00 MPa

      Section 1, 0.00 to 500.00 m: safe. Recommended density 1703.
        It needs at least 1703 (water inflow at 499.99 m) and at most 2500 (heaviest fluid).
      Steel lining to 500.00 m: the rock below takes at most 1499, and the rock above needs at least 1703.
      Section 2, 500.00 to 1000.00 m: safe. Recommended density 1000.
        It needs at least 561 (water inflow at 999.99 m) and at most 1499 (fracture at 999.99 m).

      Verdict: safe, with 1 lining.

      """
  })
}

test "where the range all but closes, a section may be centimetres long" with scenarios {
  with_site(() => {
    write_table(:cores, "0,200,60,3,30,0.25")
    write_table(:stresses, "0,0,0,0,0\n100,2,2,2,0\n100,2,1,1,0\n101,1,2,2,0")
    write_table(:water, "0,0\n100,1.4\n101,1.4")
    write_table(:path, "0,0,0\n101,0,0")
    expect report_with("--step 1000 --margin 0 --jointed") == """
      Depths are in metres along the hole. Densities are in kg/m3, with a margin of 0.

      Section    From      To  To (vertical)  Status  Range      Lower limit            Upper limit
            1    0.00  100.00         100.00  safe    1428-2039  water inflow 1.40 MPa  joints opening 2.00 MPa
            2  100.00  100.40         100.40  unsafe  none       water inflow 1.40 MPa  joints opening 1.00 MPa
            3  100.40  100.60         100.60  safe    1422-1424  water inflow 1.40 MPa  joints opening 1.41 MPa
            4  100.60  101.00         101.00  unsafe  none       water inflow 1.40 MPa  joints opening 1.00 MPa

      Section 1, 0.00 to 100.00 m: safe. Recommended density 1428.
        It needs at least 1428 (water inflow at 99.99 m) and at most 2039 (joints opening at 99.99 m).
      Steel lining to 100.00 m: it sets apart rock that no density suits.
      Section 2, 100.00 to 100.40 m: unsafe. No density is recommended.
        It needs at least 1428 (water inflow at 100.00 m) and at most 1024 (joints opening at 100.00 m).
      Steel lining to 100.40 m: it sets apart rock that no density suits.
      Section 3, 100.40 to 100.60 m: safe. Recommended density 1422.
        It needs at least 1422 (water inflow at 100.40 m) and at most 1424 (joints opening at 100.59 m).
      Steel lining to 100.60 m: it sets apart rock that no density suits.
      Section 4, 100.60 to 101.00 m: unsafe. No density is recommended.
        It needs at least 1420 (water inflow at 100.60 m) and at most 1014 (joints opening at 100.99 m).

      Verdict: unsafe. No density suits 0.80 m of the hole.

      """
  })
}
