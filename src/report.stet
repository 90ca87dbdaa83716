// Writes the plan for people to read.
import unicode
import ./hole { Hole }
import ./intervals { Interval }
import ./lining { Section }
import ./site { Settings }
import ./units { metres }
import ./window { Limit }

pub fn as_text(hole: Hole, sections: [Section], settings: Settings) -> Text {
  claim result.ends_with("\n{verdict(sections)}\n")

  "Depths are in metres along the hole. Densities are in kg/m3, "
    + "with a margin of {settings.margin}.\n\n{interval_table(hole, sections)}\n"
    + advice(sections).join("")
    + "\n{verdict(sections)}\n"
}

// Describes each section in order, with the lining between each two.
fn advice(sections: [Section]) -> List<Text> {
  claim result.size == max(2 * sections.size - 1, 0)
  claim every i, section in sections { result[2 * i] == section_lines(i + 1, section) }
  claim every i in 1..sections.size {
    result[2 * i - 1] == lining_line(sections[i - 1], sections[i])
  }

  var parts = List<Text>()
  for i, section in sections {
    invariant parts.size == max(2 * i - 1, 0)

    if i > 0 { parts.push(lining_line(sections[i - 1], section)) }
    parts.push(section_lines(i + 1, section))
  }

  parts
}

fn interval_table(hole: Hole, sections: [Section]) -> Text {
  heading: List<Text> = [
    "Section", "From", "To", "To (vertical)", "Status", "Range", "Lower limit", "Upper limit",
  ]
  unicode.format_table([heading] + interval_rows(hole, sections), [:right, :right, :right, :right])
}

spec fn interval_count(sections: [Section]) -> Int {
  sections.sum(section => section.intervals.size)
}

// There's one row for each interval, in order.
fn interval_rows(hole: Hole, sections: [Section]) -> List<List<Text>> {
  claim result.size == interval_count(sections)
  claim every i, section in sections {
    every j, interval in section.intervals {
      result.get(interval_count(sections[..i]) + j) is some(row) and shows(row, i + 1, interval)
    }
  }

  var rows = List<List<Text>>()
  for i, section in sections { rows.append(section_rows(hole, i + 1, section)) }

  rows
}

// The row has the interval's depths and status, and has a range only if that's safe.
spec fn shows(row: [Text], number: Int, interval: Interval) -> Bool {
  opaque
  (low, high) = (interval.window.low.density, interval.window.high.density)
  row.size >= 6
    and row[0] == "{number}"
    and row[1] == metres(interval.top)
    and row[2] == metres(interval.bottom)
    and if not interval.is_tested {
      row[4] == "unknown" and row[5] == "?"
    } else if low > high {
      row[4] == "unsafe" and row[5] == "none"
    } else {
      row[4] == "safe" and row[5] == "{low}-{high}"
    }
}

fn section_rows(hole: Hole, number: Int, section: Section) -> List<List<Text>> {
  claim result.size == section.intervals.size
  claim every i, interval in section.intervals { shows(result[i], number, interval) }

  section.intervals.map(interval => interval_row(hole, number, interval))
}

fn interval_row(hole: Hole, number: Int, interval: Interval) -> List<Text> {
  claim shows(result, number, interval)

  place: List<Text> = [
    "{number}",
    metres(interval.top),
    metres(interval.bottom),
    vertical(hole, interval.bottom),
  ]
  place + finding_cells(interval)
}

fn vertical(hole: Hole, depth: units.Depth) -> Text {
  (hole.vertical_at_edge(depth) / 100.0).to_fixed(2)
}

fn finding_cells(interval: Interval) -> List<Text> {
  (low, high) = (interval.window.low, interval.window.high)
  match interval.status() {
    :safe => ["safe", "{low.density}-{high.density}", with_pressure(low), with_pressure(high)]
    :unsafe => ["unsafe", "none", with_pressure(low), with_pressure(high)]
    :unknown => ["unknown", "?", "no strength test"]
  }
}

fn with_pressure(limit: Limit) -> Text {
  failure = limit.failure else return limit.cause.label
  if limit.is_unavoidable() { return "{limit.cause.label} at any pressure" }
  "{limit.cause.label} {failure.pressure.to_fixed(2)} MPa"
}

fn with_depth(limit: Limit) -> Text {
  failure = limit.failure else return limit.cause.label
  "{limit.cause.label} at {metres(failure.depth)} m"
}

fn at_least(limit: Limit) -> Text { "at least {limit.density} ({with_depth(limit)})" }

fn at_most(limit: Limit) -> Text { "at most {limit.density} ({with_depth(limit)})" }

fn section_lines(number: Int, section: Section) -> Text {
  claim if section.recommended() is some(density) {
    result.starts_with(
      "Section {number}, {metres(section.top())} to {metres(section.bottom())} m: {section.status().name}. Recommended density {density}."
    )
  } else {
    result.starts_with(
      "Section {number}, {metres(section.top())} to {metres(section.bottom())} m: {section.status().name}. No density is recommended."
    )
  }

  place = "Section {number}, {metres(section.top())} to {metres(section.bottom())} m"
  untested = untested_length(section)
  caveat = if untested > 0 { " {metres(untested)} m of it has no strength test." } else { "" }
  recommendation = section.recommended().map(density => "Recommended density {density}.")
    else "No density is recommended."
  "{place}: {section.status().name}. {recommendation}{caveat}\n  {needs(section)}\n"
}

fn needs(section: Section) -> Text {
  (low, high) = (section.window.low, section.window.high)
  if [low, high].first_where(limit => limit.is_unavoidable()) is some(limit) {
    return "No pressure avoids {with_depth(limit)}."
  }

  "It needs {at_least(low)} and {at_most(high)}."
}

fn lining_line(above: Section, below: Section) -> Text {
  claim result.starts_with("Steel lining to {metres(above.bottom())} m: ")

  reason = if above.window.is_empty() or below.window.is_empty() {
    "it sets apart rock that no density suits"
  } else if below.window.low.density > above.window.high.density {
    "the rock below needs at least {below.window.low.density}, "
      + "and the rock above takes at most {above.window.high.density}"
  } else {
    "the rock below takes at most {below.window.high.density}, "
      + "and the rock above needs at least {above.window.low.density}"
  }

  "Steel lining to {metres(above.bottom())} m: {reason}.\n"
}

fn untested_length(section: Section) -> Int {
  section.intervals.sum(interval => if interval.is_tested {
    0
  } else {
    interval.bottom - interval.top
  })
}

fn verdict(sections: [Section]) -> Text {
  claim result.starts_with("Verdict: {lining.overall_status(sections).name}")

  untested = "{metres(sections.sum(section => untested_length(section)))} m"
  linings = (sections.size - 1).with_noun("lining", "linings")
  match lining.overall_status(sections) {
    :safe => "Verdict: safe, with {linings}."
    :unknown =>
      "Verdict: unknown, since {untested} has no strength test. What is known takes {linings}."
    :unsafe => {
      failing = sections.filter(section => section.status() == :unsafe)
      "Verdict: unsafe. No density suits {metres(failing.sum(section => section.bottom() - section.top()))} m of the hole."
    }
  }
}
