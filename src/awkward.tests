// Sites that are easy to get wrong. The whole reports are as those who met them wrote them out.
import server/scenarios { CommandResult, run_command, write_file }
import ./main

const tables = "--cores cores.csv --stresses stresses.csv --water water.csv --path path.csv"
const core_names = "top_tvd_m,bottom_tvd_m,ucs_mpa,tensile_mpa,friction_deg,poisson"
const noted_core_names = "{core_names},note\n"

fn write_cores(rows: Str) { write_file("cores.csv", "{core_names}\n{rows}\n") }

fn write_stresses(rows: Str) {
  names = "tvd_m,vertical_mpa,max_horizontal_mpa,min_horizontal_mpa,max_azimuth_deg"
  write_file("stresses.csv", "{names}\n{rows}\n")
}

fn write_water(rows: Str) { write_file("water.csv", "tvd_m,pressure_mpa\n{rows}\n") }

fn write_path(rows: Str) {
  write_file("path.csv", "md_m,inclination_deg,azimuth_deg\n{rows}\n")
}

// Starts with an upright hole of 1 km in one rock.
fn with_site(scene: fn()) {
  scenarios.run(main.main, autostart: false, () => {
    write_cores("0,2000,30,3,35,0.25")
    write_stresses("0,0,0,0,40\n2000,46,38,32,40")
    write_water("0,0\n2000,20")
    write_path("0,0,0\n1000,0,0")
    scene()
  })
}

fn report_with(options: Str) -> Text {
  result = run_command("{tables} {options}")
  expect result.exit_code == 0 and result.stderr == ""
  result.stdout
}

test "ditto marks that would hide a weak test are refused" with scenarios {
  with_site(() => {
    write_file(
      "cores.csv",
      noted_core_names
        + "0,2000,30,3,35,0.25,lab A\n100,200,30,3,35,0.25,\"\n400,500,2,0.1,15,0.35,\"\n",
    )
    expect run_command(tables) == CommandResult {
      exit_code: 2,
      stderr: "borehole: cores.csv: a quoted cell seems to hold another row, as ditto marks (\") would make it, on line 3\n",
    }
  })
}

test "a note may have a line break and fewer commas than a row" with scenarios {
  with_site(() => {
    write_file(
      "cores.csv",
      noted_core_names
        + "0,2000,30,3,35,0.25,\"grey, fine,\n2\"\" plug\"\n400,500,2,0.1,15,0.35,lab A\n",
    )
    expect report_with("--step 1000") == """
      Depths are in metres along the hole. Densities are in kg/m3, with a margin of 30.

      Section    From       To  To (vertical)  Status  Range      Lower limit             Upper limit
            1    0.00   400.00         400.00  safe    1050-2500  water inflow 4.00 MPa   heaviest fluid
            2  400.00   500.00         500.00  unsafe  none       collapse 8.27 MPa       shear by the fluid 7.47 MPa
            3  500.00  1000.00        1000.00  safe    1050-2213  water inflow 10.00 MPa  fracture 22.00 MPa

      Section 1, 0.00 to 400.00 m: safe. Recommended density 1050.
        It needs at least 1050 (water inflow at 399.99 m) and at most 2500 (heaviest fluid).
      Steel lining to 400.00 m: it sets apart rock that no density suits.
      Section 2, 400.00 to 500.00 m: unsafe. No density is recommended.
        It needs at least 1717 (collapse at 499.99 m) and at most 1493 (shear by the fluid at 499.99 m).
      Steel lining to 500.00 m: it sets apart rock that no density suits.
      Section 3, 500.00 to 1000.00 m: safe. Recommended density 1050.
        It needs at least 1050 (water inflow at 999.99 m) and at most 2213 (fracture at 999.99 m).

      Verdict: unsafe. No density suits 100.00 m of the hole.

      """
  })
}

test "a limit that's exactly a whole density is that density, at either end" with scenarios {
  with_site(() => {
    write_stresses("0,0,0,0,40\n2000,46,42,39.2266,40")
    write_water("0,0\n2000,19.6133")
    expect report_with("--step 1000 --margin 50 --mix 50 --jointed") == """
      Depths are in metres along the hole. Densities are in kg/m3, with a margin of 50.

      Section  From       To  To (vertical)  Status  Range      Lower limit            Upper limit
            1  0.00  1000.00        1000.00  safe    1050-1950  water inflow 9.81 MPa  joints opening 19.61 MPa

      Section 1, 0.00 to 1000.00 m: safe. Recommended density 1050.
        It needs at least 1050 (water inflow at 999.99 m) and at most 1950 (joints opening at 999.99 m).

      Verdict: safe, with 0 linings.

      """
  })
}

test "a density that may crack untested rock has a warning" with scenarios {
  with_site(() => {
    write_cores("1500,2000,30,3,35,0.25")
    write_stresses("0,0,0,0,40\n1500,34.5,22,19,40\n1500,34.5,33,32,40\n2000,46,44,42,40")
    write_water("0,0\n1500,15\n1500,27\n2000,36")
    write_path("0,0,0\n2000,0,0")
    expect report_with("--step 2000") == """
      Depths are in metres along the hole. Densities are in kg/m3, with a margin of 30.

      Section     From       To  To (vertical)  Status   Range      Lower limit             Upper limit
            1     0.00  1500.00        1500.00  unknown  ?          no strength test
            1  1500.00  2000.00        2000.00  safe     1866-2468  water inflow 36.00 MPa  fracture 49.00 MPa

      Section 1, 0.00 to 2000.00 m: unknown. Recommended density 1866. 1500.00 m of it has no strength test.
        It needs at least 1866 (water inflow at 1999.99 m) and at most 2468 (fracture at 1999.99 m).
        Its untested rock may crack, since the least ground stress there allows at most 1261.

      Verdict: unknown, since 1500.00 m has no strength test. What is known takes 0 linings.

      """
  })
}

test "so has one that's only too heavy once it's rounded" with scenarios {
  with_site(() => {
    write_cores("300,2000,30,3,35,0.25")
    write_stresses("0,0,0,0,40\n300,6.9,4.5,3.75,40\n300,6.9,5.7,4.8,40\n2000,46,38,32,40")
    write_water("0,0\n300,3\n1000,11.7")
    expect report_with("--step 1000 --mix 50") == """
      Depths are in metres along the hole. Densities are in kg/m3, with a margin of 30.

      Section    From       To  To (vertical)  Status   Range      Lower limit             Upper limit
            1    0.00   300.00         300.00  unknown  ?          no strength test
            1  300.00  1000.00        1000.00  safe     1224-2040  water inflow 11.70 MPa  fracture 20.30 MPa

      Section 1, 0.00 to 1000.00 m: unknown. Recommended density 1250. 300.00 m of it has no strength test.
        It needs at least 1224 (water inflow at 999.99 m) and at most 2040 (fracture at 999.99 m).
        Its untested rock may crack, since the least ground stress there allows at most 1244.

      Verdict: unknown, since 300.00 m has no strength test. What is known takes 0 linings.

      """
  })
}

// Returns the figure in each warning on untested rock.
fn crack_limits(options: Str = "") -> List<Text> {
  warning = "  Its untested rock may crack, since the least ground stress there allows at most "
  report_with(options).lines().filter_map(line => Text(try line.strip_prefix(warning)))
}

test "a density that equals what the least stress allows has no warning" with scenarios {
  with_site(() => {
    // 1050 is recommended, and 1.0591182 MPa at 100 m is exactly 1080.
    write_cores("100,2000,30,3,35,0.25")
    (least, limits) = each((1.0591182, ""), (1.0591181, "1049."), (0.0, "-30."))
    upper = each("{least},2,2", "2,2,{least}")
    write_stresses("0,0,0,0,40\n100,{upper},40\n100,2.3,1.9,1.6,40\n2000,46,38,32,40")
    expect crack_limits().join("") == limits
  })
}

test "only untested rock that the stresses cover counts toward the warning" with scenarios {
  with_site(() => {
    write_cores("100,2000,30,9,35,0.25")
    write_stresses("100,2.3,1,0.9,40\n2000,46,38,32,40")
    expect crack_limits() == []
    write_stresses("99.99,2.3,1,0.9,40\n2000,46,38,32,40")
    expect crack_limits() == ["887."]
    expect crack_limits("--jointed") == []
  })
}

test "a section with no density has no warning" with scenarios {
  with_site(() => {
    write_cores("")
    write_stresses("0,0,0,0,40\n2000,46,38,10,40")
    expect crack_limits() == []
  })
}
