// Puts the findings into words.
import printf
import ./bar { MinSample }
import ./clusters { Cluster }
import ./findings { Finding }
import ./rates { Group, Rate, Tally }
import ./span { Span }
import ./survey { Part, Survey }
import ./verdict { Flare, Judgment, Verdict }

pub fn summary(survey: Survey, findings: [Finding], min_sample: MinSample) -> Text {
  parts = census(survey.parts, survey.cavities.list.size, survey.batches.list.size)
  recurring = findings.filter(finding => finding.is_recurring()).map(each => describe(survey, each))
  "{parts}. {settings(survey, min_sample)}\n{list_flaws(recurring, findings)}"
}

// The minimum sample, and then a line for each ignored area.
pub fn settings(survey: Survey, min_sample: MinSample) -> Text {
  var text = "Minimum sample: {min_sample}.\n"
  for area in survey.ignored { text.add("Ignoring {place(area.columns, area.rows)}.\n") }
  text
}

pub fn census(parts: [Part], cavity_count: Size, batch_count: Size) -> Text {
  cavities = cavity_count.with_noun("cavity", "cavities")
  batches = batch_count.with_noun("batch", "batches")
  clean = parts.count(part => part.flaws.is_empty()).with_commas()
  "{parts.size.with_noun("part", "parts")} ({clean} clean) from {cavities} and {batches}"
}

// Numbers the descriptions of the findings that recur, and names the other findings as strays.
pub fn list_flaws(recurring: [Text], findings: [Finding]) -> Text {
  var text = ""
  if recurring.is_empty() { text.add("No flaw recurs.\n") }
  for at, description in recurring { text.add("{at + 1}. {description}") }

  one_offs =
    findings.filter(finding => not finding.is_recurring()).map(each => each.cluster.kind.title)
  if not one_offs.is_empty() {
    text.add("Strays that don't recur: {one_offs.join(", ")}.\n")
  }

  text
}

fn describe(survey: Survey, finding: Finding) -> Text {
  Finding { cluster, tally, judgment } = finding
  Judgment { verdict, withheld, too_few, flares } = judgment
  flaws = cluster.sightings.size.with_noun("flaw", "flaws")
  var text = "{headline(survey, finding)}\n"
  text.add("   {flaws} on {parts_text(tally.overall)}\n")
  for group in verdict.groups() {
    rate = tally.rate(group)
    others = tally.overall.without(rate)
    text.add("   {name(survey, group)}: {parts_text(rate)}; the rest: {parts_text(others)}\n")
  }

  for each in withheld {
    leaders = names(survey, each.leaders)
    text.add("   {name(survey, each.batch)} isn't blamed: too little evidence outside {leaders}\n")
  }

  // If nothing is blamed, the verdict itself names these.
  if verdict is :follows(_) {
    for group in too_few {
      rate = parts_text(tally.rate(group))
      text.add("   {name(survey, group)} isn't blamed: too few parts to compare, {rate}\n")
    }
  }

  named = Set.of(verdict.groups() + withheld.flat_map(each => each.leaders) + too_few)
  for flare in flares {
    if not named.has(Group { factor: :cavity, number: flare.cavity }) {
      text.add("   {flare_text(survey, tally, flare)}\n")
    }
  }

  text
}

fn flare_text(survey: Survey, tally: Tally, flare: Flare) -> Text {
  pair = pair_name(survey, flare.cavity, flare.batch)
  contrast = verdict.within_batch(tally, flare.cavity, flare.batch)
  rest = parts_text(contrast.others)
  "{pair}: {parts_text(contrast.group)}; the rest of that batch: {rest}"
}

pub fn headline(survey: Survey, finding: Finding) -> Text {
  "{title(survey, finding.cluster)}: {conclusion(survey, finding.judgment.verdict)}"
}

pub fn title(survey: Survey, cluster: Cluster) -> Text {
  spot = cluster.spot else return "{cluster.kind.title} in no one spot"
  shape = survey.grid_shape()
  columns = Span.around(spot.map(cell => shape.column_of(cell)))
  rows = Span.around(spot.map(cell => shape.row_of(cell)))
  "{cluster.kind.title} at {place(columns, rows)}"
}

pub fn place(columns: Span, rows: Span) -> Text {
  "{span_text("column", columns)}, {span_text("row", rows)}"
}

// People count columns and rows from 1.
fn span_text(noun: Str, span: Span) -> Text {
  Span { first, last } = span
  if first == last { "{noun} {first + 1}" } else { "{noun}s {first + 1}-{last + 1}" }
}

pub fn conclusion(survey: Survey, verdict: Verdict) -> Text {
  named = names(survey, verdict.groups())
  match verdict {
    :follows(_) => "follows {named}"
    :every_part => "follows every part, whatever its cavity or batch"
    :too_few(_) => "undecided, too few parts to compare {named} with the rest"
    :entangled(_) => "undecided, can't tell cavity from batch for {named}"
    :too_narrow(factor) => "undecided, too few parts from a second {factor.name}"
    :no_pattern => "no clear pattern"
  }
}

fn names(survey: Survey, groups: [Group]) -> Text {
  groups.map(group => name(survey, group)).join(" and ")
}

pub fn name(survey: Survey, group: Group) -> Text {
  printf.replace_control_chars("{group.factor.name} {survey.names(group.factor)[group.number]}")
}

pub fn pair_name(survey: Survey, cavity: Size, batch: Size) -> Text {
  cavity_name = name(survey, Group { factor: :cavity, number: cavity })
  "{cavity_name} in {name(survey, Group { factor: :batch, number: batch })}"
}

pub fn parts_text(rate: Rate) -> Text {
  "{rate.affected.with_commas()} of {rate.inspected.with_noun("part", "parts")} ({percent(rate)})"
}

// Only a rate of none reads as 0.0%, and only a rate of all as 100.0%.
pub fn percent(rate: Rate) -> Text {
  tenths = (2000 * rate.affected + rate.inspected) / (2 * rate.inspected)
  if tenths == 0 and rate.affected > 0 { return "<0.1%" }
  if tenths == 1000 and rate.affected < rate.inspected { return ">99.9%" }
  "{tenths / 10}.{tenths % 10}%"
}
