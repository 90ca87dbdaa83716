// Writes the plan for people to read.
import unicode
import ./hole { Hole }
import ./intervals { Interval }
import ./lining { Section }
import ./site { Settings }
import ./units { metres }
import ./window { Limit }

pub fn as_text(hole: Hole, sections: [Section], settings: Settings) -> Text {
  var text = "Depths are in metres along the hole. Densities are in kg/m3, "
    + "with a margin of {settings.margin}.\n\n{interval_table(hole, sections)}\n"
  for i, section in sections {
    if i > 0 { text.add("{lining_line(sections[i - 1], section)}\n") }
    text.add(section_lines(i + 1, section))
  }

  text + "\n{verdict(sections)}\n"
}

fn interval_table(hole: Hole, sections: [Section]) -> Text {
  var rows: List<List<Text>> = [
    ["Section", "From", "To", "To (vertical)", "Status", "Range", "Lower limit", "Upper limit"],
  ]
  for i, section in sections {
    for interval in section.intervals {
      place: List<Text> = [
        "{i + 1}",
        metres(interval.top),
        metres(interval.bottom),
        vertical(hole, interval.bottom),
      ]
      rows.push(place + finding_cells(interval))
    }
  }

  unicode.format_table(rows, [:right, :right, :right, :right])
}

fn vertical(hole: Hole, depth: units.Depth) -> Text {
  (hole.vertical_at_edge(depth) / 100.0).to_fixed(2)
}

fn finding_cells(interval: Interval) -> List<Text> {
  (low, high) = (interval.window.low, interval.window.high)
  match interval.status() {
    :safe => ["safe", "{low.density}-{high.density}", with_pressure(low), with_pressure(high)]
    :unsafe => ["unsafe", "none", with_pressure(low), with_pressure(high)]
    :unknown => ["unknown", "?", "no strength test"]
  }
}

fn with_pressure(limit: Limit) -> Text {
  failure = limit.failure else return limit.cause.label
  if limit.is_unavoidable() { return "{limit.cause.label} at any pressure" }
  "{limit.cause.label} {failure.pressure.to_fixed(2)} MPa"
}

fn with_depth(limit: Limit) -> Text {
  failure = limit.failure else return limit.cause.label
  "{limit.cause.label} at {metres(failure.depth)} m"
}

fn at_least(limit: Limit) -> Text { "at least {limit.density} ({with_depth(limit)})" }

fn at_most(limit: Limit) -> Text { "at most {limit.density} ({with_depth(limit)})" }

fn section_lines(number: Int, section: Section) -> Text {
  place = "Section {number}, {metres(section.top())} to {metres(section.bottom())} m"
  untested = untested_length(section)
  caveat = if untested > 0 { " {metres(untested)} m of it has no strength test." } else { "" }
  advice = section.recommended().map(density => "Recommended density {density}.")
    else "No density is recommended."
  "{place}: {section.status().name}. {advice}{caveat}\n  {needs(section)}\n"
}

fn needs(section: Section) -> Text {
  (low, high) = (section.window.low, section.window.high)
  if [low, high].first_where(limit => limit.is_unavoidable()) is some(limit) {
    return "No pressure avoids {with_depth(limit)}."
  }

  "It needs {at_least(low)} and {at_most(high)}."
}

fn lining_line(above: Section, below: Section) -> Text {
  reason = if above.window.is_empty() or below.window.is_empty() {
    "it sets apart rock that no density suits"
  } else if below.window.low.density > above.window.high.density {
    "the rock below needs at least {below.window.low.density}, "
      + "and the rock above takes at most {above.window.high.density}"
  } else {
    "the rock below takes at most {below.window.high.density}, "
      + "and the rock above needs at least {above.window.low.density}"
  }

  "Steel lining to {metres(above.bottom())} m: {reason}."
}

fn untested_length(section: Section) -> Int {
  section.intervals.sum(interval => if interval.is_tested {
    0
  } else {
    interval.bottom - interval.top
  })
}

fn verdict(sections: [Section]) -> Text {
  untested = "{metres(sections.sum(section => untested_length(section)))} m"
  linings = (sections.size - 1).with_noun("lining", "linings")
  match lining.overall_status(sections) {
    :safe => "Verdict: safe, with {linings}."
    :unknown =>
      "Verdict: unknown, since {untested} has no strength test. What is known takes {linings}."
    :unsafe => {
      failing = sections.filter(section => section.status() == :unsafe)
      "Verdict: unsafe. No density suits {metres(failing.sum(section => section.bottom() - section.top()))} m of the hole."
    }
  }
}
