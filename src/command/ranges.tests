// The range of tested rock, and how its limits are rounded.
import server/scenarios
import ./harness { report_with, with_site, with_textbook_site, write_table }

test "a hole that's tested throughout is safe" with scenarios {
  with_textbook_site(() => {
    expect report_with("--step 2000 --margin 0") == """
      Depths are in metres along the hole. Densities are in kg/m3, with a margin of 0.

      Section  From       To  To (vertical)  Status  Range      Lower limit         Upper limit
            1  0.00  2000.00        2000.00  safe    1403-2090  collapse 27.50 MPa  fracture 41.00 MPa

      Section 1, 0.00 to 2000.00 m: safe. Recommended density 1403.
        It needs at least 1403 (collapse at 1999.99 m) and at most 2090 (fracture at 1999.99 m).

      Verdict: safe, with 0 linings.

      """
  })
}

test "a limit that's exactly a whole density is that density, at either end" with scenarios {
  with_site(() => {
    write_table(:stresses, "0,0,0,0,40\n2000,46,42,39.2266,40")
    write_table(:water, "0,0\n2000,19.6133")
    expect report_with("--step 1000 --margin 50 --mix 50 --jointed") == """
      Depths are in metres along the hole. Densities are in kg/m3, with a margin of 50.

      Section  From       To  To (vertical)  Status  Range      Lower limit            Upper limit
            1  0.00  1000.00        1000.00  safe    1050-1950  water inflow 9.81 MPa  joints opening 19.61 MPa

      Section 1, 0.00 to 1000.00 m: safe. Recommended density 1050.
        It needs at least 1050 (water inflow at 999.99 m) and at most 1950 (joints opening at 999.99 m).

      Verdict: safe, with 0 linings.

      """
  })
}

test "the azimuth on a row of zeros doesn't turn the stresses below it" with scenarios {
  with_textbook_site(() => {
    write_table(:stresses, "0,0,0,0,{each(80, 0)}\n2000,50,48,34,80")
    write_table(:path, "0,0,0\n300,0,0\n1200,70,90\n2500,70,90")
    expect report_with("--step 2000")
      .contains("It needs at least 1473 (collapse at 2499.99 m) and at most 1693")
  })
}
