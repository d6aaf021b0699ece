// Checks a repair, on a survey whose first parts were made before it and the rest after.
import ./clusters { Cluster }
import ./findings
import ./progress { Progress }
import ./survey { Survey }
import ./verdict { MinSample }

pub data Check { cluster: Cluster, progress: Progress }

pub fn check(survey: Survey, before_size: Size, cluster: Cluster, min_sample: MinSample) -> Check {
  outcomes = findings.list_outcomes(survey, cluster.sightings)
  (before, after) = (outcomes[..before_size], outcomes[before_size..])
  (cavity_count, batch_count) = (survey.cavities.list.size, survey.batches.list.size)
  Check { cluster, progress: progress.judge(before, after, cavity_count, batch_count, min_sample) }
}
