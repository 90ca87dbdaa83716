// Writes the plan for people to read.
import unicode
import ./layers { Layers, Run }
import ./core_lists
import ./fluid { Density }
import ./hole { Hole }
import ./intervals { Interval }
import ./lining { Mix, Section }
import ./site { Settings, Site }
import ./units { metres }
import ./window { Limit }

pub fn as_text(site: Site, sections: [Section], settings: Settings, mix: Mix) -> Text {
  claim result.ends_with("\n{verdict(sections)}\n")

  "Depths are in metres along the hole. Densities are in kg/m3, "
    + "with a margin of {settings.margin}.\n\n{interval_table(site, sections)}\n"
    + advice(site, sections, settings.margin, mix).join("")
    + core_paragraph(site, sections)
    + "\n{verdict(sections)}\n"
}

// Describes each section in order, with the lining between each two.
fn advice(site: Site, sections: [Section], margin: Density, mix: Mix) -> List<Text> {
  claim result.size == max(2 * sections.size - 1, 0)
  claim every i, section in sections {
    result[2 * i] == section_lines(i + 1, section, mix) + crack_warning(site, section, margin, mix)
  }

  claim every i in 1..sections.size {
    result[2 * i - 1] == lining_line(sections[i - 1], sections[i])
  }

  var parts = List<Text>()
  for i, section in sections {
    invariant parts.size == max(2 * i - 1, 0)

    if i > 0 { parts.push(lining_line(sections[i - 1], section)) }
    parts.push(section_lines(i + 1, section, mix) + crack_warning(site, section, margin, mix))
  }

  parts
}

fn interval_table(site: Site, sections: [Section]) -> Text {
  var heading: List<Text> = ["Section", "From", "To", "To (vertical)"]
  if site.correlation is not none { heading.push("Layer") }
  heading.extend(["Status", "Range", "Lower limit", "Upper limit"])
  unicode.format_table([heading] + interval_rows(site, sections), [:right, :right, :right, :right])
}

spec fn interval_count(sections: [Section]) -> Int {
  sections.sum(section => section.intervals.size)
}

// There's one row for each interval, in order.
fn interval_rows(site: Site, sections: [Section]) -> List<List<Text>> {
  claim result.size == interval_count(sections)
  claim every i, section in sections {
    every j, interval in section.intervals {
      result.get(interval_count(sections[..i]) + j) is some(row)
        and shows(row, site, i + 1, interval)
    }
  }

  var rows = List<List<Text>>()
  for i, section in sections { rows.append(section_rows(site, i + 1, section)) }

  rows
}

// The row has the interval's depths, any layer's name and its status, and has a range only if
// that's safe.
spec fn shows(row: [Text], site: Site, number: Int, interval: Interval) -> Bool {
  opaque
  (low, high) = (interval.window.low.density, interval.window.high.density)
  status = if site.correlation is none { 4 } else { 5 }
  row.size >= status + 2
    and row[0] == "{number}"
    and row[1] == metres(interval.top)
    and row[2] == metres(interval.bottom)
    and (if site.correlation is some(given) { names(row[4], given.layers, interval) })
    and if not interval.is_tested {
      row[status] == "unknown" and row[status + 1] == "?"
    } else if low > high {
      row[status] == "unsafe" and row[status + 1] == "none"
    } else {
      row[status] == "safe" and row[status + 1] == "{low}-{high}"
    }
}

spec fn names(cell: Str, layers: Layers, interval: Interval) -> Bool {
  index = interval.layer_index else return cell == "-"
  layers.all.get(index) is some(layer) and cell == layer.name
}

fn section_rows(site: Site, number: Int, section: Section) -> List<List<Text>> {
  claim result.size == section.intervals.size
  claim every i, interval in section.intervals { shows(result[i], site, number, interval) }

  section.intervals.map(interval => interval_row(site, number, interval))
}

fn interval_row(site: Site, number: Int, interval: Interval) -> List<Text> {
  claim shows(result, site, number, interval)

  var place: List<Text> = [
    "{number}",
    metres(interval.top),
    metres(interval.bottom),
    vertical(site.hole, interval.bottom),
  ]
  if site.correlation is some(given) { place.push(layer_name(given.layers, interval)) }
  place + finding_cells(interval)
}

fn layer_name(layers: Layers, interval: Interval) -> Text {
  if interval.layer_index is some(index) { layers.all[index].name } else { "-" }
}

fn vertical(hole: Hole, depth: units.Depth) -> Text {
  (hole.vertical_at_edge(depth) / 100.0).to_fixed(2)
}

fn finding_cells(interval: Interval) -> List<Text> {
  (low, high) = (interval.window.low, interval.window.high)
  match interval.status() {
    :safe => ["safe", "{low.density}-{high.density}", with_pressure(low), with_pressure(high)]
    :unsafe => ["unsafe", "none", with_pressure(low), with_pressure(high)]
    :unknown => ["unknown", "?", "no strength test"]
  }
}

fn with_pressure(limit: Limit) -> Text {
  failure = limit.failure else return limit.cause.label
  if limit.is_unavoidable() { return "{limit.cause.label} at any pressure" }
  "{limit.cause.label} {failure.pressure.to_fixed(2)} MPa"
}

fn with_depth(limit: Limit) -> Text {
  failure = limit.failure else return limit.cause.label
  "{limit.cause.label} at {metres(failure.depth)} m"
}

fn at_least(limit: Limit) -> Text { "at least {limit.density} ({with_depth(limit)})" }

fn at_most(limit: Limit) -> Text { "at most {limit.density} ({with_depth(limit)})" }

fn section_lines(number: Int, section: Section, mix: Mix) -> Text {
  claim if section.recommended(mix) is some(density) {
    result.starts_with(
      "Section {number}, {metres(section.top())} to {metres(section.bottom())} m: {section.status().name}. Recommended density {density}."
    )
  } else {
    result.starts_with(
      "Section {number}, {metres(section.top())} to {metres(section.bottom())} m: {section.status().name}. No density is recommended."
    )
  }

  place = "Section {number}, {metres(section.top())} to {metres(section.bottom())} m"
  untested = untested_length(section)
  caveat = if untested > 0 { " {metres(untested)} m of it has no strength test." } else { "" }
  recommendation = section.recommended(mix).map(density => "Recommended density {density}.")
    else "No density is recommended."
  warning = mix_warning(section, mix)
  "{place}: {section.status().name}. {recommendation}{caveat}{warning}\n  {needs(section)}\n"
}

// Without this, a crew would round the density up by hand.
fn mix_warning(section: Section, mix: Mix) -> Text {
  density = section.recommended(mix) else return ""
  if density % mix == 0 { return "" }
  " The density isn't rounded, since the next multiple of {mix} is too heavy."
}

fn crack_warning(site: Site, section: Section, margin: Density, mix: Mix) -> Text {
  claim if section.recommended(mix) is some(density) and section.may_crack(density, site, margin) {
    result.starts_with("  Its untested rock may crack")
  } else {
    result == ""
  }

  density = section.recommended(mix) else return ""
  most = section.exceeded_limit(density, site, margin) else return ""
  "  Its untested rock may crack, since the least ground stress there allows at most {most}.\n"
}

fn needs(section: Section) -> Text {
  (low, high) = (section.window.low, section.window.high)
  if [low, high].first_where(limit => limit.is_unavoidable()) is some(limit) {
    return "No pressure avoids {with_depth(limit)}."
  }

  "It needs {at_least(low)} and {at_most(high)}."
}

fn lining_line(above: Section, below: Section) -> Text {
  claim result.starts_with("Steel lining to {metres(above.bottom())} m: ")

  reason = if above.window.is_empty() or below.window.is_empty() {
    "it sets apart rock that no density suits"
  } else if below.window.low.density > above.window.high.density {
    "the rock below needs at least {below.window.low.density}, "
      + "and the rock above takes at most {above.window.high.density}"
  } else {
    "the rock below takes at most {below.window.high.density}, "
      + "and the rock above needs at least {above.window.low.density}"
  }

  "Steel lining to {metres(above.bottom())} m: {reason}.\n"
}

fn core_paragraph(site: Site, sections: [Section]) -> Text {
  correlation = site.correlation else return ""

  // An interval crosses no edge of a layer or a test, so it's in what one untested run at most was
  // carried to, and any of its levels can stand for it.
  unknown_levels = sections.flat_map(section => {
    section.intervals.filter(part => not part.is_tested).map(part => site.hole.level_at(part.top))
  })

  lines = core_lists.core_to_test(correlation, unknown_levels)
      .map(run => "Core to test: {run.name}, {along_old_hole(run.depths)}.")
    + core_lists.tests_not_used(correlation).map(run => "Tests not used: {along_old_hole(run)}.")

  // A table of one column makes a name safe to print, just as it is in the table above.
  if lines.is_empty() { "" } else { "\n" + unicode.format_table(lines.map(line => [line]), []) }
}

fn along_old_hole(run: Run) -> Text {
  "{metres(run.top)} to {metres(run.bottom)} m along the old hole"
}

fn untested_length(section: Section) -> Int {
  section.intervals.sum(interval => if interval.is_tested {
    0
  } else {
    interval.bottom - interval.top
  })
}

fn verdict(sections: [Section]) -> Text {
  claim result.starts_with("Verdict: {lining.overall_status(sections).name}")

  untested = "{metres(sections.sum(section => untested_length(section)))} m"
  linings = (sections.size - 1).with_noun("lining", "linings")
  match lining.overall_status(sections) {
    :safe => "Verdict: safe, with {linings}."
    :unknown =>
      "Verdict: unknown, since {untested} has no strength test. What is known takes {linings}."
    :unsafe => {
      failing = sections.filter(section => section.status() == :unsafe)
      "Verdict: unsafe. No density suits {metres(failing.sum(section => section.bottom() - section.top()))} m of the hole."
    }
  }
}
