// Which tables are refused, and how. ../input.tests has each table's own rules.
import server/scenarios { run_command, write_file }
import ./harness { refused, report_with, run_with, with_site, with_textbook_site, write_table }
import ../tables { TableKind }

test "bad input is refused with its file, and no report" with scenarios {
  with_textbook_site(() => {
    write_table(:water, "0,0\n1500,15")
    expect run_with() == refused(
      "water.csv: its depths don't cover the tested rock just below 1500.00 m vertical, which is 1500.00 m along the hole"
    )
    write_table(:stresses, "10,0,0,0,0\n2000,50,45,35,0")
    expect run_with() == refused(
      "stresses.csv: its depths don't cover the tested rock just below 0.00 m vertical, which is 0.00 m along the hole"
    )
    write_table(:path, "0,100,0\n2000,0,0")
    expect run_with() == refused("path.csv: the path isn't underground at 0.00 m along the hole")
    write_table(:cores, "0,2000,30,1,30,25")
    expect run_with() == refused("cores.csv: poisson: must be from 0 to 0.5, on line 2")
    expect run_command("--cores x --stresses stresses.csv --water water.csv --path path.csv")
      == refused("x: no such file or folder")
  })
}

test "the shallowest rock without water is the one that's named, in a metre of many rows"
    with scenarios {
  with_site(() => {
    write_table(:stresses, "0,0,0,0,40\n500.4,11.5,9.5,8,40\n500.7,11.5,9.5,8,40\n2000,46,38,32,40")
    write_table(:water, "0,0\n500.2,5")
    expect run_with().stderr.contains("just below 500.20 m vertical")
  })
}

test "a path that only ends at the surface is accepted" with scenarios {
  with_site(() => {
    write_table(:path, each("0,0,0\n100,90,0\n200,180,0", "0,60,0\n100,120,0"))
    expect report_with().ends_with("Verdict: safe, with 0 linings.\n")
  })
}

test "a damaged table gives a report or a refusal" (which: u8, position: u16, byte: u8)
    with scenarios {
  with_textbook_site(() => {
    write_table(:path, "0,0,0\n5,20,10\n9.5,85,0")
    name = ["cores.csv", "stresses.csv", "water.csv", "path.csv"][Int(which) % 4]
    var bytes = scenarios.read_file_bytes(name) else panic("it was written")
    index = bytes.size - 1 - Int(position) % min(bytes.size, 24)
    bytes[index] = byte
    write_file(name, bytes)
    result = run_with()
    expect (result.exit_code == 0 and result.stdout.contains("Verdict"))
      or (result.exit_code == 2 and result.stdout == "")
  })
}

fn write_noted_cores(rows: Str) {
  write_file("cores.csv", "{TableKind.cores.heading},note\n{rows}\n")
}

test "ditto marks that would hide a weak test are refused" with scenarios {
  with_site(() => {
    write_noted_cores(
      "0,2000,30,3,35,0.25,lab A\n100,200,30,3,35,0.25,\"\n400,500,2,0.1,15,0.35,\""
    )
    expect run_with() == refused(
      "cores.csv: a quoted cell seems to hold another row, as ditto marks (\") would make it, on line 3"
    )
  })
}

test "a note may have a line break and fewer commas than a row" with scenarios {
  with_site(() => {
    write_noted_cores(
      "0,2000,30,3,35,0.25,\"grey, fine,\n2\"\" plug\"\n400,500,2,0.1,15,0.35,lab A"
    )
    expect report_with("--step 1000") == """
      Depths are in metres along the hole. Densities are in kg/m3, with a margin of 30.

      Section    From       To  To (vertical)  Status  Range      Lower limit             Upper limit
            1    0.00   400.00         400.00  safe    1050-2500  water inflow 4.00 MPa   heaviest fluid
            2  400.00   500.00         500.00  unsafe  none       collapse 8.27 MPa       shear by the fluid 7.47 MPa
            3  500.00  1000.00        1000.00  safe    1050-2213  water inflow 10.00 MPa  fracture 22.00 MPa

      Section 1, 0.00 to 400.00 m: safe. Recommended density 1050.
        It needs at least 1050 (water inflow at 399.99 m) and at most 2500 (heaviest fluid).
      Steel lining to 400.00 m: it sets apart rock that no density suits.
      Section 2, 400.00 to 500.00 m: unsafe. No density is recommended.
        It needs at least 1717 (collapse at 499.99 m) and at most 1493 (shear by the fluid at 499.99 m).
      Steel lining to 500.00 m: it sets apart rock that no density suits.
      Section 3, 500.00 to 1000.00 m: safe. Recommended density 1050.
        It needs at least 1050 (water inflow at 999.99 m) and at most 2213 (fracture at 999.99 m).

      Verdict: unsafe. No density suits 100.00 m of the hole.

      """
  })
}

test "water that ends within a metre is refused at that centimetre" with scenarios {
  with_site(() => {
    write_table(:water, "0,0\n500.2,5")
    expect run_with() == refused(
      "water.csv: its depths don't cover the tested rock just below 500.20 m vertical, which is 500.20 m along the hole"
    )
  })
}

test "three ditto marks side by side are refused" with scenarios {
  with_site(() => {
    write_file(
      "cores.csv",
      "{TableKind.cores.heading},rock,lab,note\n" + """
        0,2000,30,3,35,0.25,sandstone,A,grey
        100,200,30,3,35,0.25,",","
        400,500,2,0.1,15,0.35,",","

        """,
    )
    expect run_with() == refused(
      "cores.csv: a quoted cell seems to hold another row, as ditto marks (\") would make it, on line 3"
    )
  })
}
