Depths are in metres along the hole. Densities are in kg/m3, with a margin of 30.

Section     From       To  To (vertical)  Status   Range      Lower limit             Upper limit
      1     0.00    40.00          40.00  unknown  ?          no strength test
      1    40.00   420.00         420.00  safe     1050-1518  water inflow 4.20 MPa   fracture 6.38 MPa
      1   420.00   500.00         500.00  safe     1050-1642  water inflow 5.00 MPa   fracture 8.20 MPa
      1   500.00   916.06         900.00  safe     1225-1395  collapse 10.55 MPa      shear by the fluid 12.58 MPa
      1   916.06  1000.00         972.27  safe     1050-2175  water inflow 9.72 MPa   fracture 19.47 MPa
      1  1000.00  1267.52        1180.00  safe     1050-2343  water inflow 11.80 MPa  fracture 22.63 MPa
      1  1267.52  1360.34        1250.00  unknown  ?          no strength test
      2  1360.34  1500.00        1354.37  safe     1644-2498  collapse 21.43 MPa      shear by the fluid 33.59 MPa
      2  1500.00  1835.26        1600.00  safe     1717-2469  collapse 26.47 MPa      shear by the fluid 39.22 MPa
      2  1835.26  2000.00        1717.99  safe     1475-2500  water inflow 24.34 MPa  heaviest fluid
      2  2000.00  2050.00        1753.44  safe     1476-2500  water inflow 24.86 MPa  heaviest fluid

Section 1, 0.00 to 1360.34 m: unknown. Recommended density 1225. 132.82 m of it has no strength test.
  It needs at least 1225 (collapse at 916.05 m) and at most 1395 (shear by the fluid at 916.05 m).
Steel lining to 1360.34 m: the rock below needs at least 1717, and the rock above takes at most 1395.
Section 2, 1360.34 to 2050.00 m: safe. Recommended density 1717.
  It needs at least 1717 (collapse at 1835.25 m) and at most 2469 (shear by the fluid at 1835.25 m).

Verdict: unknown, since 132.82 m has no strength test. What is known takes 1 lining.
