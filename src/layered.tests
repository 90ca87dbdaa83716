// Whole reports with --layers, as the geologists who asked for it wrote them out.
import server/scenarios { run_command, write_file }
import ./main

const core_names = "top_md_m,bottom_md_m,ucs_mpa,tensile_mpa,friction_deg,poisson\n"
const layer_names = "name,old_top_md_m,old_bottom_md_m,new_top_tvd_m,new_bottom_tvd_m\n"
const stress_names = "tvd_m,vertical_mpa,max_horizontal_mpa,min_horizontal_mpa,max_azimuth_deg\n"
const water_names = "tvd_m,pressure_mpa\n"
const path_names = "md_m,inclination_deg,azimuth_deg\n"

fn with_site(scene: fn()) {
  scenarios.run(main.main, autostart: false, () => {
    write_file("s", stress_names + "0,0,0,0,40\n2000,46,38,32,40")
    write_file("w", water_names + "0,0\n2000,20")
    scene()
  })
}

fn report_with(options: Str) -> Text {
  result = run_command("--cores c --stresses s --water w --path p --layers l {options}")
  expect result.exit_code == 0 and result.stderr == ""
  result.stdout
}

test "both holes may be slanted" with scenarios {
  with_site(() => {
    write_file(
      "c",
      core_names + """
        0,400,30,3,35,0.25
        400,700,14,1.5,24,0.32
        700,1000,25,2,30,0.3
        1000,1300,70,5,38,0.28
        """,
    )
    write_file(
      "l",
      layer_names + """
        sandstone,0,400,0,350
        shale,400,1000,350,900
        limestone,1000,1300,900,1400
        """,
    )
    write_file(
      "s",
      stress_names + """
        0,0,0,0,40
        900,19.8,16.2,12.6,40
        900,19.8,19,17.5,40
        2000,44,42,39,40
        """,
    )
    write_file("w", water_names + "0,0\n900,9\n900,14\n2000,29")
    write_file("p", path_names + "0,0,0\n400,0,0\n1000,30,120\n1400,30,120")
    write_file("o", path_names + "0,0,0\n400,0,0\n1000,60,200\n1300,60,200")
    expect report_with("--old-path o --step 2000") == """
      Depths are in metres along the hole. Densities are in kg/m3, with a margin of 30.

      Section    From       To  To (vertical)  Layer      Status  Range      Lower limit             Upper limit
            1    0.00   350.00         350.00  sandstone  safe    1050-2271  water inflow 3.50 MPa   fracture 7.90 MPa
            1  350.00   670.03         667.54  shale      safe    1050-1642  water inflow 6.68 MPa   fracture 10.95 MPa
            1  670.03   917.40         900.00  shale      safe    1050-1707  water inflow 9.00 MPa   fracture 13.86 MPa
            1  917.40  1400.00        1319.37  limestone  safe    1617-2500  water inflow 14.01 MPa  heaviest fluid

      Section 1, 0.00 to 1400.00 m: safe. Recommended density 1617.
        It needs at least 1617 (water inflow at 918.00 m) and at most 1642 (fracture at 670.02 m).

      Verdict: safe, with 0 linings.

      """
  })
}

test "a weak seam isn't lost, however thin it becomes" with scenarios {
  with_site(() => {
    write_file(
      "c",
      core_names + """
        0,550.02,70,5,38,0.28
        550.02,550.04,1,0.1,15,0.35
        550.04,600,70,5,38,0.28
        """,
    )
    write_file(
      "l",
      layer_names + """
        upper limestone,0,500,0,500
        lower limestone,500,600,500,510
        """,
    )
    write_file("p", path_names + "0,0,0\n510,0,0")
    expect report_with("--step 1000") == """
      Depths are in metres along the hole. Densities are in kg/m3, with a margin of 30.

      Section    From      To  To (vertical)  Layer            Status  Range      Lower limit            Upper limit
            1    0.00  500.00         500.00  upper limestone  safe    1050-2500  water inflow 5.00 MPa  heaviest fluid
            1  500.00  505.00         505.00  lower limestone  safe    1050-2500  water inflow 5.05 MPa  heaviest fluid
            2  505.00  505.01         505.01  lower limestone  unsafe  none       collapse 8.95 MPa      shear by the fluid 6.94 MPa
            3  505.01  510.00         510.00  lower limestone  safe    1050-2500  water inflow 5.10 MPa  heaviest fluid

      Section 1, 0.00 to 505.00 m: safe. Recommended density 1050.
        It needs at least 1050 (water inflow at 504.99 m) and at most 2500 (heaviest fluid).
      Steel lining to 505.00 m: it sets apart rock that no density suits.
      Section 2, 505.00 to 505.01 m: unsafe. No density is recommended.
        It needs at least 1838 (collapse at 505.00 m) and at most 1371 (shear by the fluid at 505.00 m).
      Steel lining to 505.01 m: it sets apart rock that no density suits.
      Section 3, 505.01 to 510.00 m: safe. Recommended density 1050.
        It needs at least 1050 (water inflow at 509.99 m) and at most 2500 (heaviest fluid).

      Verdict: unsafe. No density suits 0.01 m of the hole.

      """
  })
}
