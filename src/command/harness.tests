// Runs the real main on a simulated machine. Each other file in this folder tests one subject.
import server/scenarios { CommandResult, run_command, write_file }
import ../main
import ../tables { TableKind, table_text }

pub fn write_table(kind: TableKind, rows: Str = "") {
  write_file(kind.file, table_text(kind, if rows.is_empty() { "" } else { "{rows}\n" }))
}

// Starts with an upright hole of 1 km in one rock.
pub fn with_site(scene: fn()) {
  scenarios.run(main.main, autostart: false, () => {
    write_table(:cores, "0,2000,30,3,35,0.25")
    write_table(:stresses, "0,0,0,0,40\n2000,46,38,32,40")
    write_table(:water, "0,0\n2000,20")
    write_table(:path, "0,0,0\n1000,0,0")
    scene()
  })
}

// Starts with an upright hole in one rock, which at 2 km collapses at 27.5 MPa and cracks at 41.
pub fn with_textbook_site(scene: fn()) {
  with_site(() => {
    write_table(:cores, "0,2000,30,1,30,0.25")
    write_table(:stresses, "0,0,0,0,0\n2000,50,45,35,0")
    write_table(:path, "0,0,0\n2000,0,0")
    scene()
  })
}

const example_cores: [u8] = embed "../../example/cores.csv"
const example_stresses: [u8] = embed "../../example/stresses.csv"
const example_water: [u8] = embed "../../example/water.csv"
const example_path: [u8] = embed "../../example/path.csv"

// Starts with the slanted hole in example/, whose two sections take 1225 to 1395 and 1717 to 2469.
pub fn with_example(scene: fn()) {
  with_site(() => {
    write_file("cores.csv", example_cores)
    write_file("stresses.csv", example_stresses)
    write_file("water.csv", example_water)
    write_file("path.csv", example_path)
    scene()
  })
}

pub fn run_with(options: Str = "") -> CommandResult {
  run_command(
    "--cores cores.csv --stresses stresses.csv --water water.csv --path path.csv {options}"
  )
}

pub fn report_with(options: Str = "") -> Text {
  result = run_with(options)
  expect result.exit_code == 0 and result.stderr == ""
  result.stdout
}

// A refusal is one line, and no report.
pub fn refused(message: Str) -> CommandResult {
  CommandResult { exit_code: 2, stderr: "borehole: {message}\n" }
}

// The program has its own way to write a depth, which this doesn't share.
pub fn in_metres(depth: Int) -> Text { (F64(depth) / 100.0).to_fixed(2) }
