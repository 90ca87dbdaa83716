// Rock that no density suits.
import server/scenarios
import ./harness { report_with, with_site, with_textbook_site, write_table }

test "rock that no pressure holds makes the hole unsafe" with scenarios {
  with_textbook_site(() => {
    write_table(:cores, "0,2000,60,1,30,0.25\n1000,1010,0,0,0,0.25")
    write_table(:path, "0,45,0\n2000,45,0")
    text = report_with("--step 2000")
    expect text.contains("unsafe  none       collapse at any pressure")
    expect text.contains("Steel lining to 1414.21 m: it sets apart rock that no density suits.")
    expect text.contains("No pressure avoids collapse at 1428.35 m.")
    expect text.ends_with("Verdict: unsafe. No density suits 14.15 m of the hole.\n")
  })
}

test "only the centimetres that no density suits are unsafe" with scenarios {
  with_site(() => {
    write_table(:water, "0,0\n500,5\n600,9")
    write_table(:path, "0,0,0\n600,0,0")
    expect report_with("--step 1000 --heaviest 1400") == """
      Depths are in metres along the hole. Densities are in kg/m3, with a margin of 30.

      Section    From      To  To (vertical)  Status  Range      Lower limit            Upper limit
            1    0.00  564.66         564.66  safe    1400-1400  water inflow 7.59 MPa  heaviest fluid
            2  564.66  600.00         600.00  unsafe  none       water inflow 9.00 MPa  heaviest fluid

      Section 1, 0.00 to 564.66 m: safe. Recommended density 1400.
        It needs at least 1400 (water inflow at 564.65 m) and at most 1400 (heaviest fluid).
      Steel lining to 564.66 m: it sets apart rock that no density suits.
      Section 2, 564.66 to 600.00 m: unsafe. No density is recommended.
        It needs at least 1560 (water inflow at 599.99 m) and at most 1400 (heaviest fluid).

      Verdict: unsafe. No density suits 35.34 m of the hole.

      """
  })
}

test "a seam that no pressure holds is set apart from the safe rock round it" with scenarios {
  with_site(() => {
    write_table(:cores, "0,2000,30,3,35,0.25\n200,210,0,0,0,0.25")
    write_table(:path, "0,45,130\n400,45,130")
    expect report_with("--step 1000") == """
      Depths are in metres along the hole. Densities are in kg/m3, with a margin of 30.

      Section    From      To  To (vertical)  Status  Range      Lower limit               Upper limit
            1    0.00  282.84         200.00  safe    1050-2500  water inflow 2.00 MPa     heaviest fluid
            2  282.84  296.98         210.00  unsafe  none       collapse at any pressure  shear by the fluid at any pressure
            3  296.98  400.00         282.84  safe    1050-2500  water inflow 2.83 MPa     heaviest fluid

      Section 1, 0.00 to 282.84 m: safe. Recommended density 1050.
        It needs at least 1050 (water inflow at 282.83 m) and at most 2500 (heaviest fluid).
      Steel lining to 282.84 m: it sets apart rock that no density suits.
      Section 2, 282.84 to 296.98 m: unsafe. No density is recommended.
        No pressure avoids collapse at 296.97 m.
      Steel lining to 296.98 m: it sets apart rock that no density suits.
      Section 3, 296.98 to 400.00 m: safe. Recommended density 1050.
        It needs at least 1050 (water inflow at 399.99 m) and at most 2500 (heaviest fluid).

      Verdict: unsafe. No density suits 14.14 m of the hole.

      """
  })
}
