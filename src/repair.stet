// Checks a repair, on a survey whose first parts were made before it and the rest after.
import ./bar { MinSample }
import ./clusters { Cluster }
import ./findings
import ./progress { Progress }
import ./survey { Survey }

pub data Check { cluster: Cluster, progress: Progress }

pub fn check(survey: Survey, before_size: Size, cluster: Cluster, min_sample: MinSample) -> Check {
  // These hold of the survey's own parts, each on its own side of the repair.
  spec parts = findings.outcomes_of(survey, cluster.sightings)
  spec cavities = survey.cavities.list.size
  claim result.cluster == cluster
  claim result.progress.counts_every_part(parts[..before_size], parts[before_size..])
  claim result.progress.compares_each_cavity(cavities, min_sample)
  claim result.progress.has_the_right_pairs(parts[..before_size], parts[before_size..], min_sample)
  claim result.progress.is_no_false_repair(
    parts[..before_size],
    parts[before_size..],
    cavities,
    min_sample,
  )

  outcomes = findings.list_outcomes(survey, cluster.sightings)
  (before, after) = (outcomes[..before_size], outcomes[before_size..])
  (cavity_count, batch_count) = (survey.cavities.list.size, survey.batches.list.size)
  Check { cluster, progress: progress.judge(before, after, cavity_count, batch_count, min_sample) }
}
