// The command, which reads the tables and prints the plan.
import cli
import io
import system
import ./carry { Correlation }
import ./csv_table { BadTable }
import ./fluid { Density }
import ./hole { Hole }
import ./input
import ./intervals { Step }
import ./lining { Mix }
import ./report
import ./site { Settings, Site, Unjudged }
import ./units { metres }

// Finds the drilling fluid densities that keep a planned borehole from collapsing or cracking, and
// where it needs steel lining. Each PATH is a CSV table with the columns that are named here.
data Options {
  // top_tvd_m, bottom_tvd_m, ucs_mpa, tensile_mpa, friction_deg, poisson. With --layers, the depths
  // are top_md_m and bottom_md_m, along the old hole
  cores: cli.File,
  // tvd_m, vertical_mpa, max_horizontal_mpa, min_horizontal_mpa, max_azimuth_deg
  stresses: cli.File,
  water: cli.File,  // tvd_m, pressure_mpa
  path: cli.File,  // md_m, inclination_deg, azimuth_deg
  layers: cli.File?,  // name, old_top_md_m, old_bottom_md_m, new_top_tvd_m, new_bottom_tvd_m
  old_path: cli.File?,  // the old hole, in the form of --path. Without it, that goes straight down
  step: Step = 50,  // the longest interval, in whole metres
  margin: Density = 30,  // how far to stay from each failure, in kg/m3
  heaviest: Density = 2500,  // the heaviest fluid that can be mixed, in kg/m3
  mix: Mix = 1,  // the step in which the rig mixes, in kg/m3. Recommended densities round up to it
  jointed: Bool,  // the rock has cracks already, which open at the least ground stress
} where old_path is none or layers is not none, "--old-path needs --layers"

Options is cli.Cli

data Refusal { message: Text }

fn read_input<T: Owned>(file: cli.File, read: fn(Str) -> T fails BadTable) -> T {
  text = io.read_text(file.path()) catch e { fail Refusal { message: e.unquoted() } }
  read(text) catch e { fail Refusal { message: "{file.text()}: {e.message}" } }
}

fn read_correlation(options: Options) -> Correlation? {
  layers_file = try options.layers
  old_hole = if options.old_path is some(file) {
    read_input(file, text => input.read_old_path(text))
  } else {
    Hole.straight_down()
  }

  old_end = old_hole.planned_depth
  Correlation {
    old_hole,
    old_tests: read_input(options.cores, text => input.read_old_cores(text, old_end)),
    layers: read_input(layers_file, text => input.read_layers(text, old_end)),
  }
}

fn explain(unjudged: Unjudged, options: Options) -> Refusal {
  along = "{metres(unjudged.depth)} m along the hole"
  message = match unjudged.problem {
    :above_ground => "{options.path.text()}: the path isn't underground at {along}"
    :no_stresses => "{options.stresses.text()}: {missing_rock(unjudged.level, along)}"
    :no_water => "{options.water.text()}: {missing_rock(unjudged.level, along)}"
  }

  Refusal { message }
}

fn missing_rock(level: Int, along: Str) -> Text {
  "its depths don't cover the tested rock just below {metres(level)} m vertical, which is {along}"
}

fn run(options: Options) -> Text {
  // The report is of the plan for exactly the intervals that were found, under the user's options.
  claim if succeeds {
    any intervals.assess(site, settings, step) returned assessed {
      step == options.step
        and settings.margin == options.margin
        and settings.heaviest == options.heaviest
        and settings.is_jointed == options.jointed
        and result == report.as_text(site, lining.plan(assessed), settings, options.mix)
    }
  }

  // With --layers, the only tests that are judged are those that were carried.
  claim before intervals.assess(site, _, _) {
    (site.correlation is none) == (options.layers is none)
      and if site.correlation is some(given) { identical(site.tests, given.carried_tests()) }
  }

  correlation = read_correlation(options)
  tests = if correlation is some(given) {
    given.carried_tests()
  } else {
    read_input(options.cores, text => input.read_cores(text))
  }

  site = Site {
    tests,
    stresses: read_input(options.stresses, text => input.read_stresses(text)),
    water: read_input(options.water, text => input.read_water(text)),
    hole: read_input(options.path, text => input.read_path(text)),
    correlation,
  }

  settings = Settings {
    margin: options.margin,
    heaviest: options.heaviest,
    is_jointed: options.jointed,
  }

  assessed = intervals.assess(site, settings, options.step) catch e { fail explain(e, options) }
  report.as_text(site, lining.plan(assessed), settings, options.mix)
}

fn main() -> u8 {
  claim cli.read<Options> called
  claim after cli.read<Options>(_, _, _, _, _) returned given { run(given) called }
  claim every run(_) returned report_text { result != 0 or io.printed() == report_text.bytes }
  claim if run failed _ { result == 2 and io.with_stdout never called }

  options = cli.read<Options>("borehole", reject_repeats: true) catch e { return cli.report(e) }
  output = run(options) catch e {
    return io.report(2, "borehole: {system.unquoted_line(e.message)}")
  }

  io.with_stdout(add => add(output)) catch e {
    return io.report(3, "borehole: the report is incomplete: {e}")
  }

  0
}
