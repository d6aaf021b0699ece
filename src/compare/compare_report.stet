// Puts the check of a repair into words.
import ../bar { MinSample }
import ../findings { Finding }
import ../rates { Group, Rate }
import ../report
import ../survey { Part, Survey }
import ./before_after { Check }
import ./flaw_change { Standing, Subject }
import ./rate_change { Comparison }

// There's a check for each of the findings that recur.
pub fn summary(
  survey: Survey,
  before_size: Size,
  findings: [Finding],
  checks: [Check],
  min_sample: MinSample,
) -> Text {
  var text = "Before: {census(survey.parts[..before_size])}.\n"
  text.add("After: {census(survey.parts[before_size..])}.\n")
  text.add("{report.settings(survey, min_sample)}\n")
  text + report.list_flaws(checks.map(check => describe(survey, check)), findings)
}

fn census(parts: [Part]) -> Text {
  cavities = Set.of(parts.map(part => part.cavity))
  batches = Set.of(parts.map(part => part.batch))
  report.census(parts, cavities.size, batches.size)
}

pub fn headline(survey: Survey, check: Check) -> Text {
  "{report.title(survey, check.cluster)}: {check.change.result.title}"
}

fn describe(survey: Survey, check: Check) -> Text {
  var text = "{headline(survey, check)}\n"
  text.add("   before: {standing_text(survey, check.change.before)}\n")
  text.add("   after: {standing_text(survey, check.change.after)}\n")
  text.add("   all cavities: {check.change.all_cavities.change.title}\n")
  for line in check.change.lines {
    text.add("   {subject_name(survey, line.subject)}: {comparison_text(line.comparison)}\n")
  }

  text
}

pub fn subject_name(survey: Survey, subject: Subject) -> Text {
  match subject {
    :cavity(number) => report.name(survey, Group { factor: :cavity, number })
    :batch(number) => report.name(survey, Group { factor: :batch, number })
    :pair(cavity, batch) => report.pair_name(survey, cavity, batch)
  }
}

fn standing_text(survey: Survey, standing: Standing) -> Text {
  rate = report.parts_text(standing.rate)
  if standing.rate.affected < 2 { return rate }
  "{rate}, {report.conclusion(survey, standing.verdict)}"
}

fn comparison_text(compared: Comparison) -> Text {
  "{compared.change.title}, {side_text(compared.before)} to {side_text(compared.after)}"
}

fn side_text(rate: Rate) -> Text {
  if rate.inspected == 0 { "no parts" } else { report.parts_text(rate) }
}
