// Runs the real main on the tables of random sites, and reads its report back.
import random
import server/scenarios
import ./harness { in_metres, report_with, with_site, write_table }
import ../intervals { Interval, assess }
import ../lining { Section }
import ../trials { Trial, deep_trial }
import ../window { Limit }

fn printed_report(trial: Trial, mix: Int) -> Text {
  write_table(
    :cores,
    trial.site.tests
      .map(core => {
        rock = core.strength
        "{in_metres(core.top)},{in_metres(core.bottom)},{rock.compressive},{rock.tensile},{rock.friction},{rock.poisson}"
      })
      .join("\n"),
  )
  write_table(
    :stresses,
    trial.site.stresses.readings
      .map(row => {
        ground = row.value
        "{in_metres(row.depth)},{ground.vertical},{ground.max_horizontal},{ground.min_horizontal},{ground.azimuth}"
      })
      .join("\n"),
  )
  write_table(
    :water,
    trial.site.water.readings.map(row => "{in_metres(row.depth)},{row.value}").join("\n"),
  )
  write_table(
    :path,
    trial.stations.map(row => "{in_metres(row.depth)},{row.inclination},{row.azimuth}").join("\n"),
  )

  settings = trial.settings
  options = "--step {trial.step} --margin {settings.margin} --heaviest {settings.heaviest}"
    + (if settings.is_jointed { " --jointed" } else { "" })
    + (if mix > 1 { " --mix {mix}" } else { "" })
  report_with(options)
}

fn expect_row(line: Str, number: Int, interval: Interval, trial: Trial) {
  cells = line.split_text("  ").map(cell => cell.trim()).filter(cell => not cell.is_empty())
  expect cells[0] == "{number}"
  expect cells[1] == in_metres(interval.top) and cells[2] == in_metres(interval.bottom)

  // The last centimetre's middle is within 5 mm of the interval's end, which is then rounded.
  vertical = cells[3].to_float() else panic("it's a number")
  expect vertical.is_near(trial.site.hole.vertical_at(interval.bottom - 1) / 100.0, 0.0101)

  (low, high) = (interval.window.low, interval.window.high)
  expect cells[4..].join("|")
    == if not interval.is_tested {
      "unknown|?|no strength test"
    } else if low.density > high.density {
      "unsafe|none|{pressure_cell(low)}|{pressure_cell(high)}"
    } else {
      "safe|{low.density}-{high.density}|{pressure_cell(low)}|{pressure_cell(high)}"
    }
}

fn pressure_cell(limit: Limit) -> Text {
  limit.cause.label + match limit.failure {
    none => ""
    some(failure) if failure.pressure.is_finite() => " {failure.pressure.to_fixed(2)} MPa"
    some(_) => " at any pressure"
  }
}

// What the report should say of a section, worked out afresh from its intervals.
data Summary { top: Int, bottom: Int, untested: Int, low: Limit, high: Limit }

fn summarize(intervals: [Interval]) -> Summary {
  // Of limits that tie, the deepest is named.
  windows = intervals.map(interval => interval.window).reversed()
  Summary {
    top: intervals[0].top,
    bottom: intervals[intervals.size - 1].bottom,
    untested: intervals.filter(part => not part.is_tested).sum(part => part.bottom - part.top),
    low: windows.max_by(window => window.low.density)?.low else panic("there's one"),
    high: windows.min_by(window => window.high.density)?.high else panic("there's one"),
  }
}

fn Summary.has_range(self) -> Bool { @low.density <= @high.density }

fn Summary.heading(self, number: Int, mix: Int) -> Text {
  status = if not @has_range() { "unsafe" } else if @untested > 0 { "unknown" } else { "safe" }
  has_density = @has_range() and @untested < @bottom - @top
  exact = max(@low.density, min(@high.density, 1000))
  var rounded = exact
  while rounded % mix != 0 { rounded += 1 }

  is_too_heavy = has_density and rounded > @high.density
  advice = if has_density {
    "Recommended density {if is_too_heavy { exact } else { rounded }}."
  } else {
    "No density is recommended."
  }

  "Section {number}, {in_metres(@top)} to {in_metres(@bottom)} m: {status}. {advice}"
    + (if @untested > 0 { " {in_metres(@untested)} m of it has no strength test." } else { "" })
    + if is_too_heavy {
      " The density isn't rounded, since the next multiple of {mix} is too heavy."
    } else {
      ""
    }
}

fn Summary.needs(self) -> Text {
  for limit in [@low, @high] {
    if limit.failure is some(failure) and not failure.pressure.is_finite() {
      return "  No pressure avoids {source(limit)}."
    }
  }

  "  It needs at least {@low.density} ({source(@low)}) and at most {@high.density} ({source(@high)})."
}

fn source(limit: Limit) -> Text {
  limit.cause.label + (limit.failure.map(failure => " at {in_metres(failure.depth)} m") else "")
}

// Takes the density from the section's line, which is what a crew would mix.
fn crack_warning(heading: Str, section: Section, trial: Trial) -> Text? {
  after = try heading.cut_text("Recommended density ").1
  density = after.cut('.').0.to_int() else panic("it's a number")
  var least = F64.infinity()
  for interval in section.intervals.filter(part => not part.is_tested) {
    for depth in interval.top..interval.bottom { least = min(least, trial.opening_density(depth)) }
  }

  most = (least + 1e-6).floor() - F64(trial.settings.margin)
  if F64(density) <= most { return none }
  "  Its untested rock may crack, since the least ground stress there allows at most {most}."
}

fn lining_between(above: Summary, below: Summary) -> Text {
  "Steel lining to {in_metres(below.top)} m: "
    + if not (above.has_range() and below.has_range()) {
      "it sets apart rock that no density suits."
    } else if below.high.density < above.low.density {
      "the rock below takes at most {below.high.density}, and the rock above needs at least {above.low.density}."
    } else {
      expect below.low.density > above.high.density
      "the rock below needs at least {below.low.density}, and the rock above takes at most {above.high.density}."
    }
}

fn verdict_on(summaries: [Summary]) -> Text {
  failing = summaries.filter(part => not part.has_range()).sum(part => part.bottom - part.top)
  untested = summaries.sum(part => part.untested)
  linings = if summaries.size == 2 { "1 lining" } else { "{summaries.size - 1} linings" }
  if failing > 0 {
    "Verdict: unsafe. No density suits {in_metres(failing)} m of the hole."
  } else if untested > 0 {
    "Verdict: unknown, since {in_metres(untested)} m has no strength test. What is known takes {linings}."
  } else {
    "Verdict: safe, with {linings}."
  }
}

fn expect_report(text: Str, sections: [Section], trial: Trial, mix: Int) {
  [preface, grid, advice, verdict] = text.split_text("\n\n").list() else panic("it has four parts")
  expect preface.ends_with(" with a margin of {trial.settings.margin}.")

  rows = grid.lines()
  summaries = sections.map(section => summarize(section.intervals))
  var row_count = 1, expected = List<Text>()
  for i, section in sections {
    for interval in section.intervals {
      expect_row(rows[row_count], i + 1, interval, trial)
      row_count += 1
    }

    if i > 0 {
      expected.push(lining_between(summaries[i - 1], summaries[i]))
    }

    heading = summaries[i].heading(i + 1, mix)
    expected.extend([heading, summaries[i].needs()])
    if crack_warning(heading, section, trial) is some(warning) { expected.push(warning) }
  }

  expect rows.size == row_count
  expect advice == expected.join("\n")
  expect verdict == verdict_on(summaries) + "\n"
}

// The random sites have to reach each of these.
const phrases: List<Text> = [
  "Verdict: safe",
  "Verdict: unknown",
  "Verdict: unsafe",
  "unknown. Recommended",
  "unknown. No density",
  "the rock below needs",
  "the rock below takes",
  "it sets apart",
  "No pressure avoids",
  "joints opening",
  "isn't rounded",
  "may crack",
]

test "the report has each interval, range, lining and density that was worked out" with scenarios {
  set_time_limit(120s)
  with_site(() => {
    var rng = random.new(4), reports = List<Text>()
    for i in 0..30 {
      var trial = deep_trial(edit rng)
      if i % 10 == 0 { trial.site.tests.clear() }
      mix = [1, 10, 1, 25, 50, 1, 333][i % 7]
      report = printed_report(trial, mix)
      expect_report(report, lining.plan(assess(trial.site, trial.settings, trial.step)), trial, mix)
      reports.push(report)
    }

    expect phrases.filter(phrase => not reports.any(report => report.contains(phrase))) == []
  })
}
