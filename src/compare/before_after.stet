// Checks a repair, on a survey whose first parts were made before it and the rest after.
import ../bar { MinSample }
import ../clusters { Cluster }
import ../findings
import ../survey { Survey }
import ./flaw_change { FlawChange }

pub data Check { cluster: Cluster, change: FlawChange }

pub fn check(survey: Survey, before_size: Size, cluster: Cluster, min_sample: MinSample) -> Check {
  // These hold of the survey's own parts, each on its own side of the repair.
  spec parts = findings.outcomes_of(survey, cluster.sightings)
  spec cavities = survey.cavities.list.size
  claim result.cluster == cluster
  claim result.change.counts_every_part(parts[..before_size], parts[before_size..])
  claim result.change.compares_each_cavity(cavities, min_sample)
  claim result.change.has_the_right_pairs(parts[..before_size], parts[before_size..], min_sample)
  claim result.change.is_no_false_repair(
    parts[..before_size],
    parts[before_size..],
    cavities,
    min_sample,
  )

  outcomes = findings.list_outcomes(survey, cluster.sightings)
  (before, after) = (outcomes[..before_size], outcomes[before_size..])
  (cavity_count, batch_count) = (survey.cavities.list.size, survey.batches.list.size)
  Check {
    cluster,
    change: flaw_change.decide(before, after, cavity_count, batch_count, min_sample),
  }
}
