// Sets the real main against a slow model of --layers, which converts the tests as if by hand, and
// looks at every centimetre. It shares only the planned hole's geometry with the program.
import random
import server/scenarios
import ./harness { in_metres, report_with, with_site, write_table }
import ../hole { Hole, Station }
import ../tables { TableKind }

data Span { top: Int, bottom: Int }
data ModelRow { name: Text, from: Span?, to: Span? }
data ModelTest { span: Span, compressive: Int }

// The old hole turns evenly from upright, and is this many degrees over at its end.
data Survey { rows: List<ModelRow>, tests: List<ModelTest>, old_turn: Int, path: List<Station> }

const old_length = 400

fn Span.has(self, at: Int) -> Bool { @top <= at < @bottom }

fn random_span(edit rng: random.Rng, longest: Int) -> Span {
  top = rng.below(old_length)
  Span { top, bottom: min(top + rng.between(1, longest), old_length) }
}

fn random_survey(edit rng: random.Rng) -> Survey {
  var rows = List<ModelRow>(), level = 0
  for _ in 0..8 {
    // Each quarter of the old hole is one rock, so rows only overlap there if they share a name.
    span = random_span(edit rng, 200)
    quarter = span.top / 100
    from = Span { ..span, bottom: min(span.bottom, 100 * quarter + 100) }
    if rng.chance(0.3) { level += rng.between(1, 9) }
    to = Span { top: level, bottom: level + rng.between(1, if rng.chance(0.5) { 6 } else { 90 }) }
    row = ModelRow { name: ["shale", "coal", "red sand", "chalk"][quarter], from, to }
    rows.push(match rng.below(8) {
      0 => ModelRow { ..row, from: none }
      1 => ModelRow { ..row, to: none }
      else => row
    })

    if rng.chance(0.2) {
      rows.push(ModelRow { ..row, to: Span { top: 900 + level, bottom: 901 + level } })
    }

    level = to.bottom
  }

  rng.shuffle(edit rows)
  tests = List.filled_by(rng.below(16), _ => ModelTest {
    span: random_span(edit rng, if rng.chance(0.5) { 4 } else { 90 }),
    compressive: rng.below(if rng.chance(0.3) { 5 } else { 100 }),  // in kPa
  })

  // The planned hole may rise again, and often stops short of some rows.
  top = Station { depth: 0, inclination: 0.0, azimuth: 0.0 }
  end = Station { ..top, depth: rng.between(50, 400), inclination: F64(60 * rng.below(3)) }
  Survey {
    rows,
    tests,
    old_turn: if rng.chance(0.5) { 0 } else { rng.between(31, 89) },
    path: [top, end],
  }
}

// Its unit doesn't matter. With no turn it's a whole number, so each tie below is exact.
fn Survey.old_vertical(self, depth: Int) -> F64 {
  if @old_turn == 0 { return F64(depth) }
  (F64(@old_turn) * F64(depth) / F64(old_length)).to_radians().sin()
}

// Returns the rounded edges of a part of a row's core, and the centimetre where its middle falls.
fn Survey.convert(self, piece: Span, from: Span, to: Span) -> (Span, Int) {
  whole = @old_vertical(from.bottom) - @old_vertical(from.top)
  thickness = F64(to.bottom - to.top)
  upper = (@old_vertical(piece.top) - @old_vertical(from.top)) * thickness
  lower = (@old_vertical(piece.bottom) - @old_vertical(from.top)) * thickness
  edges = Span { top: to.level((upper / whole).round()), bottom: to.level((lower / whole).round()) }
  (edges, to.level(((upper + lower) / (2.0 * whole)).floor()))
}

fn Span.level(self, offset: F64) -> Int { @top + (offset.to_int() else panic("it's small")) }

fn Survey.converted_tests(self) -> List<ModelTest> {
  var converted = List<ModelTest>()
  for core in @tests {
    for row in @rows {
      (some(from), some(to)) = (row.from, row.to) else continue
      piece = Span { top: max(core.span.top, from.top), bottom: min(core.span.bottom, from.bottom) }
      if piece.top >= piece.bottom { continue }
      (edges, middle) = @convert(piece, from, to)
      span = if edges.top < edges.bottom { edges } else { Span { top: middle, bottom: middle + 1 } }
      converted.push(ModelTest { ..core, span })
    }
  }

  converted
}

fn is_tested(tests: [ModelTest], at: Int) -> Bool { tests.any(core => core.span.has(at)) }

fn runs_where(span: Span, is_in: fn(Int) -> Bool) -> List<Span> {
  var runs = List<Span>()
  for at in span.top..span.bottom {
    if not is_in(at) { continue }
    if edit runs.last() is some(last) and last.bottom == at {
      last.bottom += 1
    } else {
      runs.push(Span { top: at, bottom: at + 1 })
    }
  }

  runs
}

fn Survey.core_lines(self, unknown_levels: [Int]) -> List<Text> {
  var wanted = Set<(Int, Int, Text)>()
  for row in @rows {
    (some(from), some(to)) = (row.from, row.to) else continue
    for gap in runs_where(from, at => not is_tested(@tests, at)) {
      (edges, _) = @convert(gap, from, to)
      if unknown_levels.any(level => edges.has(level)) {
        wanted.add((gap.top, gap.bottom, row.name))
      }
    }
  }

  unused = runs_where(Span { top: 0, bottom: old_length }, at => {
    is_tested(@tests, at)
      and not @rows.any(row => row.to is not none and row.from is some(from) and from.has(at))
  })

  wanted.keys().sorted().map(((top, bottom, name)) => "Core to test: {name}, {along(top, bottom)}")
    + unused.map(run => "Tests not used: {along(run.top, run.bottom)}")
}

fn along(top: Int, bottom: Int) -> Text {
  "{in_metres(top)} to {in_metres(bottom)} m along the old hole."
}

fn pair(span: Span?) -> Text {
  span.map(given => "{in_metres(given.top)},{in_metres(given.bottom)}") else ","
}

fn report_on(tests: [ModelTest], kind: TableKind, options: Str = "") -> Text {
  rows = tests.map(core => "{pair(core.span)},{F64(core.compressive) / 1000.0},0,30,0.25")
  write_table(kind, rows.join("\n"))
  report_with(options)
}

fn Survey.report(self) -> Text {
  write_table(:path, @path.map(row => "{in_metres(row.depth)},{row.inclination},0").join("\n"))
  write_table(:old_path, "0,0,0\n{in_metres(old_length)},{@old_turn},70")
  write_table(:layers, @rows.map(row => "{row.name},{pair(row.from)},{pair(row.to)}").join("\n"))
  old_path = if @old_turn > 0 { " --old-path old-path.csv" } else { "" }
  report_on(@tests, :old_cores, "--layers layers.csv{old_path}")
}

fn table_cells(report: Str) -> List<List<Text>> {
  report.split_text("\n\n").list()[1].lines()[1..].map(line => {
    line.split_text("  ").map(cell => Text(cell.trim())).filter(cell => not cell.is_empty())
  })
}

fn centimetres(cell: Str) -> Int { cell.replace(".", "").to_int() else panic("it's a depth") }

// Returns the report, once it's found to agree with the model.
fn checked_report(survey: Survey) -> Text {
  report = survey.report()
  (hole, converted) = (Hole(survey.path), survey.converted_tests())
  var unknown_levels = List<Int>(), tested_rows = List<List<Text>>()
  for cells in table_cells(report) {
    var rows_met = Set<Int?>()
    for depth in centimetres(cells[1])..centimetres(cells[2]) {
      level = hole.level_at(depth)
      index = survey.rows.find_where(row => row.to is some(to) and to.has(level))
      rows_met.add(index)
      expect cells[4] == (index.map(i => survey.rows[i].name) else "-")
      expect (cells[5] == "unknown") == not is_tested(converted, level)
      if not is_tested(converted, level) { unknown_levels.push(level) }
    }

    expect rows_met.size == 1
    if cells[5] != "unknown" { tested_rows.push(cells[..4] + cells[5..]) }
  }

  by_hand = report_on(converted, :cores)
  expect tested_rows == table_cells(by_hand).filter(cells => cells[4] != "unknown")

  paragraphs = report.split_text("\n\n").list()
  lines = survey.core_lines(unknown_levels)
  expect paragraphs.size == if lines.is_empty() { 4 } else { 5 }
  if not lines.is_empty() { expect paragraphs[3] == lines.join("\n") }
  report
}

test "the report is that of tests converted by hand, with each layer and run of core"
    with scenarios {
  set_time_limit(120s)
  with_site(() => {
    var rng = random.new(8)
    reports = List.filled_by(300, _ => checked_report(random_survey(edit rng)))
    phrases = ["Core to test", "Tests not used", "  safe  ", "  unsafe  ", "  -  "]
    expect phrases.filter(phrase => reports.count(report => report.contains(phrase)) <= 30) == []
  })
}
