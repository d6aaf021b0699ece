// Puts a comparison into words.
import ../bar { MinSample }
import ../findings { Finding }
import ../rates { Group, Rate }
import ../report
import ../survey { Part, Survey }
import ./before_after { BeforeAfter, ComparedFlaw }
import ./flaw_change { Standing, Subject }
import ./rate_change { Comparison }

pub fn summary(
  survey: Survey,
  compared: BeforeAfter,
  findings: [Finding],
  min_sample: MinSample,
) -> Text {
  var text = "Before: {census(compared.before)}.\n"
  text.add("After: {census(compared.after)}.\n")
  text.add("{report.settings(survey, min_sample)}\n")
  text + report.list_flaws(compared.flaws.map(flaw => describe(survey, flaw)), findings)
}

fn census(parts: [Part]) -> Text {
  cavities = Set.of(parts.map(part => part.cavity))
  batches = Set.of(parts.map(part => part.batch))
  report.census(parts, cavities.size, batches.size)
}

pub fn headline(survey: Survey, flaw: ComparedFlaw) -> Text {
  "{report.title(survey, flaw.cluster)}: {flaw.change.result.title}"
}

fn describe(survey: Survey, flaw: ComparedFlaw) -> Text {
  var text = "{headline(survey, flaw)}\n"
  text.add("   before: {standing_text(survey, flaw.change.before)}\n")
  text.add("   after: {standing_text(survey, flaw.change.after)}\n")
  text.add("   all cavities: {flaw.change.all_cavities.change.title}\n")
  for line in flaw.change.lines {
    text.add("   {subject_name(survey, line.subject)}: {comparison_text(line.comparison)}\n")
  }

  text
}

pub fn subject_name(survey: Survey, subject: Subject) -> Text {
  match subject {
    :cavity(number) => report.name(survey, Group { factor: :cavity, number })
    :batch(number) => report.name(survey, Group { factor: :batch, number })
    :pair(cavity, batch) => report.pair_name(survey, cavity, batch)
  }
}

fn standing_text(survey: Survey, standing: Standing) -> Text {
  rate = report.parts_text(standing.rate)
  if not standing.rate.recurs() { return rate }
  "{rate}, {report.conclusion(survey, standing.verdict)}"
}

fn comparison_text(compared: Comparison) -> Text {
  "{compared.change.title}, {side_text(compared.before)} to {side_text(compared.after)}"
}

fn side_text(rate: Rate) -> Text {
  if rate.inspected == 0 { "no parts" } else { report.parts_text(rate) }
}
