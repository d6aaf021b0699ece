// Splits a survey at a repair, and compares each recurring flaw on the two sides. Nothing later
// needs to know where the split is.
import ../bar { MinSample }
import ../clusters { Cluster, Sighting }
import ../findings { Finding, list_outcomes, outcomes_of }
import ../survey { Part, Survey }
import ./flaw_change { FlawChange }

pub data BeforeAfter { before: [Part], after: [Part], flaws: List<ComparedFlaw> }

// `before` and `after` have the cluster's sightings on each side.
pub data ComparedFlaw {
  cluster: read Cluster,
  before: List<Sighting>,
  after: List<Sighting>,
  change: FlawChange,
}

// The survey's first `before_size` parts were made before the repair, and the rest after it.
pub fn compare(
  survey: Survey,
  before_size: Size,
  findings: [Finding],
  min_sample: MinSample,
) -> BeforeAfter {
  claim result.before == survey.parts[..before_size] and result.after == survey.parts[before_size..]
  claim every flaw in result.flaws { flaw.is_by_the_rules(survey, before_size, min_sample) }

  var flaws = List<ComparedFlaw>()
  for finding in findings {
    if not finding.is_recurring() { continue }
    flaws.push(compare_flaw(survey, before_size, finding.cluster, min_sample))
  }

  BeforeAfter { before: survey.parts[..before_size], after: survey.parts[before_size..], flaws }
}

fn compare_flaw(
  survey: Survey,
  before_size: Size,
  cluster: Cluster,
  min_sample: MinSample,
) -> ComparedFlaw {
  claim result.cluster == cluster
  claim result.is_by_the_rules(survey, before_size, min_sample)

  outcomes = list_outcomes(survey, cluster.sightings)
  (before, after) = (outcomes[..before_size], outcomes[before_size..])
  (cavity_count, batch_count) = (survey.cavities.list.size, survey.batches.list.size)
  ComparedFlaw {
    cluster,
    before: cluster.sightings.filter(sighting => sighting.part < before_size),
    after: cluster.sightings.filter(sighting => sighting.part >= before_size),
    change: flaw_change.decide(before, after, cavity_count, batch_count, min_sample),
  }
}

// The rules of a flaw's change hold of the survey's own parts, each on its own side of the repair.
spec fn ComparedFlaw.is_by_the_rules(
  self,
  survey: Survey,
  before_size: Size,
  min_sample: Int,
) -> Bool {
  parts = outcomes_of(survey, @cluster.sightings)
  if before_size > parts.size { return false }
  (before, after) = (parts[..before_size], parts[before_size..])
  cavity_count = survey.cavities.list.size
  @change.counts_every_part(before, after)
    and @change.compares_each_cavity(cavity_count, min_sample)
    and @change.has_the_right_pairs(before, after, min_sample)
    and @change.is_no_false_repair(before, after, cavity_count, min_sample)
}
