// Draws a flaw's combined maps: for all the parts, and for its cavities and batches.
import unicode
import ./clusters { Sighting }
import ./compare/before_after { ComparedFlaw }
import ./compare/compare_report
import ./compare/flaw_change { Line, Subject }
import ./findings { Finding }
import ./grid { Side }
import ./heat { Heat }
import ./rates { Factor, Group, Rate }
import ./report
import ./span { Span }
import ./survey { Part, Survey }

pub const legend = """
  The maps are upright. Each cell shows the share of the map's parts that have the flaw there:
  . none   + under 10%   1-9 at least that many tenths   # all

  """

const page_width = 100
const gap = "    "

// With more cavities or batches than this, the ones with the lowest rates share a map.
const max_maps = 8

// A longer side is cropped to the flaw's marks and this margin.
const max_uncropped_side = 32
const margin = 2

// The columns and the rows that are drawn.
data Window { columns: Span, rows: Span }

// The lines of one map, with its caption.
type Panel = List<Text>

// Heads the maps of the flaw at this position. The legend comes once, before the first flaw's.
pub fn heading(at: Size, headline: Str) -> Text {
  opening = if at == 0 { "\n{legend}" } else { "" }
  "{opening}\n== {at + 1}. {headline}\n"
}

pub fn draw(survey: Survey, finding: Finding, draws_all: Bool) -> Text {
  sightings = finding.cluster.sightings
  window = Window.around(sightings, survey)
  var text = window.describe()
  text.add(side_by_side([panel("all parts", finding.tally.overall, sightings, survey, window)]))
  for factor in Factor.all {
    text.add(side_by_side(panels(survey, finding, factor, window, draws_all)))
  }

  text
}

// Draws before beside after, for all the parts and for each line that's better or worse.
pub fn draw_comparison(survey: Survey, flaw: ComparedFlaw) -> Text {
  ComparedFlaw { cluster, before, after, change } = flaw
  window = Window.around(cluster.sightings, survey)
  var text = window.describe()
  text.add(side_by_side([
    panel("all parts before", change.before.rate, before, survey, window),
    panel("all parts after", change.after.rate, after, survey, window),
  ]))

  lines = change.lines.filter(line => line.comparison.change is :better | :worse)
  if lines.is_empty() { return text }
  before_by_line = by_line(before, survey, lines, change.set_apart)
  after_by_line = by_line(after, survey, lines, change.set_apart)
  for Line { subject, comparison } in lines {
    name = compare_report.subject_name(survey, subject)
    text.add(side_by_side([
      panel("{name} before", comparison.before, before_by_line[subject], survey, window),
      panel("{name} after", comparison.after, after_by_line[subject], survey, window),
    ]))
  }

  text
}

// A part counts in its cavity's line, unless its batch is set apart. Then it counts in the batch's
// line and in the pair's.
fn by_line(
  sightings: [Sighting],
  survey: Survey,
  lines: [Line],
  set_apart: Set<Size>,
) -> Map<Subject, List<Sighting>> {
  var found = Map.of(lines, line => (line.subject, List<Sighting>()))
  for sighting in sightings {
    Part { cavity, batch, .. } = survey.parts[sighting.part]
    subjects: [Subject] = if set_apart.has(batch) {
      [:batch(batch), :pair(cavity, batch)]
    } else {
      [:cavity(cavity)]
    }

    for subject in subjects {
      if edit found.get(subject) is some(own) { own.push(sighting) }
    }
  }

  found
}

fn Window.around(sightings: [Sighting], survey: Survey) -> Window {
  shape = survey.grid_shape()
  marks = sightings.flat_map(sighting => sighting.flaw_in(survey).marks)
  Window {
    columns: drawn_span(marks.map(mark => Size(mark.x)), shape.width),
    rows: drawn_span(marks.map(mark => Size(mark.y)), shape.height),
  }
}

fn Window.describe(self) -> Text { "Showing {report.place(@columns, @rows)}.\n" }

fn drawn_span(marked: [Size], side: Side) -> Span {
  if side <= max_uncropped_side { return Span { first: 0, last: side - 1 } }
  Span { first, last } = Span.around(marked)
  Span { first: max(first - margin, 0), last: min(last + margin, side - 1) }
}

fn panels(
  survey: Survey,
  finding: Finding,
  factor: Factor,
  window: Window,
  draws_all: Bool,
) -> List<Panel> {
  var sightings = List.filled(survey.names(factor).size, List<Sighting>())
  for sighting in finding.cluster.sightings {
    part = survey.parts[sighting.part]
    sightings[if factor is :cavity { part.cavity } else { part.batch }].push(sighting)
  }

  (drawn, pooled) = choose_groups(survey, finding, factor, draws_all)
  var row = drawn.map(group => {
    panel(
      report.name(survey, group),
      finding.tally.rate(group),
      sightings[group.number],
      survey,
      window,
    )
  })

  if not pooled.is_empty() {
    var rest = finding.tally.overall
    for group in drawn { rest = rest.without(finding.tally.rate(group)) }
    caption = "{pooled.size} other {if factor is :cavity { "cavities" } else { "batches" }}"
    row.push(
      panel(caption, rest, pooled.flat_map(group => sightings[group.number]), survey, window)
    )
  }

  row
}

// Returns the groups that get their own maps, and those that share one. A group that the verdict
// names always gets its own.
fn choose_groups(
  survey: Survey,
  finding: Finding,
  factor: Factor,
  draws_all: Bool,
) -> (List<Group>, List<Group>) {
  names = survey.names(factor)
  var groups = List.filled_by(names.size, number => Group { factor, number })

  // Shorter names come first, so that 2 is before 10.
  groups.sort_by(group => (names[group.number].size, names[group.number][..]))
  if draws_all or groups.size <= max_maps { return (groups, []) }

  named = Set.of(finding.judgment.verdict.groups().filter(group => group.factor == factor))
  if named.size >= groups.size - 1 { return (groups, []) }
  groups.sort_by(group => {
    rate = finding.tally.rate(group)
    (not named.has(group), -F64(rate.affected) / F64(rate.inspected))
  })

  pooled = groups.split_off(max(max_maps - 1, named.size))
  (groups, pooled)
}

fn panel(caption: Str, rate: Rate, sightings: [Sighting], survey: Survey, window: Window) -> Panel {
  var heat = Heat.blank(survey.grid_shape())
  for sighting in sightings { heat.add(sighting.flaw_in(survey).marks) }

  var lines: Panel = [copy caption, "{rate.affected}/{rate.inspected} {report.percent(rate)}"]
  for y in window.rows.first..=window.rows.last {
    var line = ""
    for x in window.columns.first..=window.columns.last {
      if not line.is_empty() { line.push(' ') }
      line.add(shade(heat.at(x, y), rate.inspected))
    }

    lines.push(line)
  }

  lines
}

fn shade(marked: Int, inspected: Int) -> Text {
  if marked == 0 { return "." }
  match 10 * marked / inspected {
    0 => "+"
    10 => "#"
    tenths => "{tenths}"
  }
}

fn side_by_side(row: [Panel]) -> Text {
  widths = row.flat_map(lines => lines.map(line => unicode.display_width(line)))
  width = widths.max() else panic("there's at least one map")
  var text = ""
  for across in row.chunks(max(1, (page_width + gap.size) / (width + gap.size))) {
    text.add("\n")
    for at in 0..across[0].size {
      line = across.map(lines => unicode.pad_end(lines[at], width)).join(gap)
      text.add("{line.trim_end()}\n")
    }
  }

  text
}
