// Rounding the recommended densities, with --mix.
import server/scenarios
import ./harness { report_with, with_example, with_site, write_table }

// 300 m of one rock.
fn with_shallow_site(scene: fn()) {
  with_site(() => {
    write_table(:cores, "0,300,40,3,30,0.25")
    write_table(:stresses, "0,0,0,0,0\n3000,69,60,51,0")
    write_table(:water, "0,0\n3000,29.42")
    write_table(:path, "0,0,0\n300,0,0")
    scene()
  })
}

test "each 100 m has its exact range, and the section's density is rounded" with scenarios {
  with_shallow_site(() => {
    expect report_with("--step 100 --mix 10") == """
      Depths are in metres along the hole. Densities are in kg/m3, with a margin of 30.

      Section    From      To  To (vertical)  Status  Range      Lower limit            Upper limit
            1    0.00  100.00         100.00  safe    1031-2500  water inflow 0.98 MPa  heaviest fluid
            1  100.00  200.00         200.00  safe    1031-2500  water inflow 1.96 MPa  heaviest fluid
            1  200.00  300.00         300.00  safe    1031-2500  water inflow 2.94 MPa  heaviest fluid

      Section 1, 0.00 to 300.00 m: safe. Recommended density 1040.
        It needs at least 1031 (water inflow at 299.99 m) and at most 2500 (heaviest fluid).

      Verdict: safe, with 0 linings.

      """
  })
}

test "each section is rounded, whether it's safe or unknown" with scenarios {
  with_example(() => {
    expect report_with("--step 500 --mix 50") == """
      Depths are in metres along the hole. Densities are in kg/m3, with a margin of 30.

      Section     From       To  To (vertical)  Status   Range      Lower limit             Upper limit
            1     0.00    40.00          40.00  unknown  ?          no strength test
            1    40.00   420.00         420.00  safe     1050-1518  water inflow 4.20 MPa   fracture 6.38 MPa
            1   420.00   500.00         500.00  safe     1050-1642  water inflow 5.00 MPa   fracture 8.20 MPa
            1   500.00   916.06         900.00  safe     1225-1395  collapse 10.55 MPa      shear by the fluid 12.58 MPa
            1   916.06  1000.00         972.27  safe     1050-2175  water inflow 9.72 MPa   fracture 19.47 MPa
            1  1000.00  1267.52        1180.00  safe     1050-2343  water inflow 11.80 MPa  fracture 22.63 MPa
            1  1267.52  1360.34        1250.00  unknown  ?          no strength test
            2  1360.34  1500.00        1354.37  safe     1644-2498  collapse 21.43 MPa      shear by the fluid 33.59 MPa
            2  1500.00  1835.26        1600.00  safe     1717-2469  collapse 26.47 MPa      shear by the fluid 39.22 MPa
            2  1835.26  2000.00        1717.99  safe     1475-2500  water inflow 24.34 MPa  heaviest fluid
            2  2000.00  2050.00        1753.44  safe     1476-2500  water inflow 24.86 MPa  heaviest fluid

      Section 1, 0.00 to 1360.34 m: unknown. Recommended density 1250. 132.82 m of it has no strength test.
        It needs at least 1225 (collapse at 916.05 m) and at most 1395 (shear by the fluid at 916.05 m).
      Steel lining to 1360.34 m: the rock below needs at least 1717, and the rock above takes at most 1395.
      Section 2, 1360.34 to 2050.00 m: safe. Recommended density 1750.
        It needs at least 1717 (collapse at 1835.25 m) and at most 2469 (shear by the fluid at 1835.25 m).

      Verdict: unknown, since 132.82 m has no strength test. What is known takes 1 lining.

      """
  })
}

test "a density that's already a multiple stays as it is" with scenarios {
  with_example(() => {
    expect report_with("--step 5000 --mix 25") == """
      Depths are in metres along the hole. Densities are in kg/m3, with a margin of 30.

      Section     From       To  To (vertical)  Status   Range      Lower limit             Upper limit
            1     0.00    40.00          40.00  unknown  ?          no strength test
            1    40.00   420.00         420.00  safe     1050-1518  water inflow 4.20 MPa   fracture 6.38 MPa
            1   420.00   916.06         900.00  safe     1225-1395  collapse 10.55 MPa      shear by the fluid 12.58 MPa
            1   916.06  1267.52        1180.00  safe     1050-2175  water inflow 11.80 MPa  fracture 19.47 MPa
            1  1267.52  1360.34        1250.00  unknown  ?          no strength test
            2  1360.34  1835.26        1600.00  safe     1717-2469  collapse 26.47 MPa      shear by the fluid 39.22 MPa
            2  1835.26  2050.00        1753.44  safe     1476-2500  water inflow 24.86 MPa  heaviest fluid

      Section 1, 0.00 to 1360.34 m: unknown. Recommended density 1225. 132.82 m of it has no strength test.
        It needs at least 1225 (collapse at 916.05 m) and at most 1395 (shear by the fluid at 916.05 m).
      Steel lining to 1360.34 m: the rock below needs at least 1717, and the rock above takes at most 1395.
      Section 2, 1360.34 to 2050.00 m: safe. Recommended density 1725.
        It needs at least 1717 (collapse at 1835.25 m) and at most 2469 (shear by the fluid at 1835.25 m).

      Verdict: unknown, since 132.82 m has no strength test. What is known takes 1 lining.

      """
  })
}

test "water's density is rounded too" with scenarios {
  with_shallow_site(() => {
    write_table(:water, "0,0\n3000,0")
    expect report_with("--step 1000 --jointed --mix 30") == """
      Depths are in metres along the hole. Densities are in kg/m3, with a margin of 30.

      Section  From      To  To (vertical)  Status  Range    Lower limit            Upper limit
            1  0.00  300.00         300.00  safe    30-1703  water inflow 0.00 MPa  joints opening 5.10 MPa

      Section 1, 0.00 to 300.00 m: safe. Recommended density 1020.
        It needs at least 30 (water inflow at 299.99 m) and at most 1703 (joints opening at 299.99 m).

      Verdict: safe, with 0 linings.

      """
  })
}

test "a section with no density still gets none" with scenarios {
  with_shallow_site(() => {
    write_table(:cores, "0,400,40,3,30,0.25\n400,450,1,0,5,0.3")
    write_table(:path, "0,0,0\n600,0,0")
    expect report_with("--step 1000 --mix 100") == """
      Depths are in metres along the hole. Densities are in kg/m3, with a margin of 30.

      Section    From      To  To (vertical)  Status   Range      Lower limit            Upper limit
            1    0.00  400.00         400.00  safe     1031-2500  water inflow 3.92 MPa  heaviest fluid
            2  400.00  450.00         450.00  unsafe   none       collapse 9.24 MPa      shear by the fluid 6.07 MPa
            3  450.00  600.00         600.00  unknown  ?          no strength test

      Section 1, 0.00 to 400.00 m: safe. Recommended density 1100.
        It needs at least 1031 (water inflow at 399.99 m) and at most 2500 (heaviest fluid).
      Steel lining to 400.00 m: it sets apart rock that no density suits.
      Section 2, 400.00 to 450.00 m: unsafe. No density is recommended.
        It needs at least 2124 (collapse at 449.99 m) and at most 1345 (shear by the fluid at 449.99 m).
      Steel lining to 450.00 m: it sets apart rock that no density suits.
      Section 3, 450.00 to 600.00 m: unknown. No density is recommended. 150.00 m of it has no strength test.
        It needs at least 1031 (water inflow at 599.99 m) and at most 2500 (heaviest fluid).

      Verdict: unsafe. No density suits 50.00 m of the hole.

      """
  })
}

test "a density is rounded with --layers" with scenarios {
  with_shallow_site(() => {
    write_table(:old_cores, "0,200,40,3,30,0.25\n200,350,8,1,22,0.33\n380,500,8,1,22,0.33")
    write_table(:path, "0,0,0\n600,0,0")
    write_table(:layers, "sandstone,0,200,0,150\nshale,200,500,150,600")
    expect report_with("--layers layers.csv --step 1000 --mix 20") == """
      Depths are in metres along the hole. Densities are in kg/m3, with a margin of 30.

      Section    From      To  To (vertical)  Layer      Status   Range      Lower limit            Upper limit
            1    0.00  150.00         150.00  sandstone  safe     1031-2500  water inflow 1.47 MPa  heaviest fluid
            1  150.00  375.00         375.00  shale      safe     1096-2403  collapse 3.92 MPa      fracture 8.95 MPa
            1  375.00  420.00         420.00  shale      unknown  ?          no strength test
            1  420.00  600.00         600.00  shale      safe     1351-2193  collapse 7.77 MPa      shear by the fluid 13.08 MPa

      Section 1, 0.00 to 600.00 m: unknown. Recommended density 1360. 45.00 m of it has no strength test.
        It needs at least 1351 (collapse at 599.99 m) and at most 2193 (shear by the fluid at 599.99 m).

      Core to test: shale, 350.00 to 380.00 m along the old hole.

      Verdict: unknown, since 45.00 m has no strength test. What is known takes 0 linings.

      """
  })
}

test "a density that would be too heavy for the rock stays exact, with a warning" with scenarios {
  with_example(() => {
    expect report_with("--mix 200")
      == report_with()
        .replace(
          "132.82 m of it has no strength test.",
          "132.82 m of it has no strength test. The density isn't rounded, since the next multiple of 200 is too heavy.",
        )
        .replace("Recommended density 1717.", "Recommended density 1800.")
  })
}

test "a density is never rounded past the heaviest fluid" with scenarios {
  with_shallow_site(() => {
    expect report_with("--mix 50 --heaviest 1050").contains("safe. Recommended density 1050.\n")
    expect report_with("--mix 50 --heaviest 1049").contains(
      "safe. Recommended density 1031. The density isn't rounded, since the next multiple of 50 is too heavy.\n"
    )
  })
}
