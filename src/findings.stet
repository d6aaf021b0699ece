// Counts the parts that have each cluster of flaws, and has the cluster judged.
import ./bar { MinSample }
import ./clusters { Cluster, Sighting, are_sorted_out, has_all_of_kind }
import ./grid { Kind }
import ./rates { Group, Outcome, Tally }
import ./standing_out { did_worse_somewhere, in_pair, is_to_blame }
import ./survey { Part, Survey }
import ./verdict { Judgment, Verdict }

pub data Finding { cluster: Cluster, tally: Tally, judgment: Judgment }

pub fn Finding.is_recurring(self) -> Bool { @tally.overall.recurs() }

spec fn parts_in(survey: Survey, group: Group) -> Int {
  match group.factor {
    :cavity => survey.parts.count(part => part.cavity == group.number)
    :batch => survey.parts.count(part => part.batch == group.number)
  }
}

// Each rate is out of all the parts that were inspected, clean or not.
spec fn counts_every_part(tally: Tally, survey: Survey) -> Bool {
  tally.overall.inspected == survey.parts.size
    and tally.cavities.size == survey.cavities.list.size
    and tally.batches.size == survey.batches.list.size
    and (every number, rate in tally.cavities {
      rate.inspected == survey.parts.count(part => part.cavity == number)
    })
    and (every number, rate in tally.batches {
      rate.inspected == survey.parts.count(part => part.batch == number)
    })
    and (every _, rate in tally.pairs { rate.inspected > 0 })
    and (every cavity: Size, batch: Size {
      (tally.pairs.get((cavity, batch))?.inspected else 0)
        == survey.parts.count(part => part.cavity == cavity and part.batch == batch)
    })
}

// A part is affected if it has one of the flaws, or several.
spec fn is_affected(part: Int, sightings: [Sighting]) -> Bool {
  any sighting in sightings { sighting.part == part }
}

pub spec fn outcomes_of(survey: Survey, sightings: [Sighting]) -> [Outcome] {
  range_list(0, survey.parts.size).map(at => {
    Part { cavity, batch, .. } = survey.parts[at]
    Outcome { cavity, batch, is_affected: is_affected(at, sightings) }
  })
}

spec fn blames_no_small_sample(verdict: Verdict, survey: Survey, min_sample: Int) -> Bool {
  if verdict is :follows(groups) {
    every group in groups { parts_in(survey, group) >= min_sample }
  } else {
    true
  }
}

// A part of the batch from another cavity has the flaw.
spec fn shows_elsewhere(outcomes: [Outcome], cavity: Size, batch: Size) -> Bool {
  opaque
  any each in outcomes {
    each.is_affected and each.batch == batch and each.cavity != cavity
  }
}

// Whichever cavity is left out, a part of a blamed batch has the flaw, unless there's no other.
spec fn blames_no_batch_for_one_cavity(finding: Finding, survey: Survey) -> Bool {
  :follows(groups) = finding.judgment.verdict else return true
  every group in groups {
    every cavity in 0..survey.cavities.list.size {
      if group.factor is :batch and survey.cavities.list.size >= 2 {
        shows_elsewhere(outcomes_of(survey, finding.cluster.sightings), cavity, group.number)
      }
    }
  }
}

// Returns the findings, with those that affect the most parts first.
pub fn find(survey: Survey, min_sample: MinSample) -> List<Finding> {
  // Each rate is a true count of the survey's parts.
  claim every finding in result { counts_every_part(finding.tally, survey) }
  claim every finding in result {
    finding.tally.counts_affected(outcomes_of(survey, finding.cluster.sightings))
  }

  // Just what the rules blame is blamed.
  claim every finding in result {
    every group: Group {
      finding.judgment.verdict.blames(group) == is_to_blame(finding.tally, group, min_sample)
    }
  }

  // Whatever those rules are, these are the wrong verdicts that must never be given.
  claim every finding in result {
    every group: Group {
      if finding.judgment.verdict.blames(group) { did_worse_somewhere(finding.tally, group) }
    }
  }

  claim every finding in result {
    blames_no_small_sample(finding.judgment.verdict, survey, min_sample)
  }

  claim every finding in result { blames_no_batch_for_one_cavity(finding, survey) }
  claim every finding in result {
    if finding.judgment.verdict is :every_part { standing_out.is_even(finding.tally) }
  }

  claim every finding in result {
    if finding.judgment.verdict is :every_part { standing_out.has_no_flare(finding.tally) }
  }

  // A finding has just the flaws of its kind and place, and no flaw is left out of the findings.
  claim are_sorted_out(result.map(finding => finding.cluster), survey)
  claim every kind: Kind {
    has_all_of_kind(result.map(finding => finding.cluster), kind, survey)
  }

  claim every finding in result { finding.cluster.avoids_areas(survey) }

  found = clusters.sort_out(survey)
  spec unsorted = found
  var findings = List<Finding>()
  for cluster in take found { findings.push(assess(survey, cluster, min_sample)) }
  prove findings.map(finding => finding.cluster) == unsorted
  findings.sort_by(finding => -finding.tally.overall.affected)

  proof clusters.order_is_ignored(unsorted, findings.map(finding => finding.cluster), survey)
  findings
}

fn assess(survey: Survey, take cluster: Cluster, min_sample: MinSample) -> Finding {
  claim result.cluster == old cluster
  claim counts_every_part(result.tally, survey)
  claim result.tally.counts_affected(outcomes_of(survey, result.cluster.sightings))
  claim every group: Group {
    result.judgment.verdict.blames(group) == is_to_blame(result.tally, group, min_sample)
  }

  claim every group: Group {
    if result.judgment.verdict.blames(group) { did_worse_somewhere(result.tally, group) }
  } by {
    standing_out.blamed_did_worse(result.tally, group, min_sample)
  }

  claim blames_no_small_sample(result.judgment.verdict, survey, min_sample)
  claim blames_no_batch_for_one_cavity(result, survey)
  claim if result.judgment.verdict is :every_part { standing_out.is_even(result.tally) }
  claim if result.judgment.verdict is :every_part { standing_out.has_no_flare(result.tally) }

  tally = count(survey, cluster.sightings)

  // These only keep the proof quick.
  prove every group: Group {
    if group.number < tally.rates(group.factor).size {
      tally.rate(group).inspected == parts_in(survey, group)
    }
  }

  spec outcomes = outcomes_of(survey, cluster.sightings)
  prove every cavity in 0..tally.cavities.size, batch in 0..tally.batches.size {
    if tally.batches[batch].affected > in_pair(tally, cavity, batch).affected {
      shows_elsewhere(outcomes, cavity, batch)
    }
  } by {
    surplus_is_elsewhere(tally, outcomes, cavity, batch)
  }

  Finding { cluster, tally, judgment: verdict.judge(tally, min_sample) }
}

proof fn surplus_is_elsewhere(tally: Tally, outcomes: [Outcome], cavity: Size, batch: Size) {
  require tally.counts_affected(outcomes) and batch < tally.batches.size

  claim if tally.batches[batch].affected > in_pair(tally, cavity, batch).affected {
    shows_elsewhere(outcomes, cavity, batch)
  }
}

fn count(survey: Survey, sightings: [Sighting]) -> Tally {
  claim counts_every_part(result, survey)
  claim result.counts_affected(outcomes_of(survey, sightings))

  Tally.of(list_outcomes(survey, sightings), survey.cavities.list.size, survey.batches.list.size)
}

// Returns an outcome for each of the survey's parts, in their order.
pub fn list_outcomes(survey: Survey, sightings: [Sighting]) -> List<Outcome> {
  claim result == outcomes_of(survey, sightings)

  // A part with several of these flaws is still one affected part.
  var has_flaw = List.filled(survey.parts.size, false)
  for done, sighting in sightings {
    invariant every at in 0..survey.parts.size {
      has_flaw[at] == is_affected(at, sightings[..done])
    }

    has_flaw[sighting.part] = true
  }

  var outcomes = List<Outcome>()
  for at, part in survey.parts {
    outcomes.push(Outcome { cavity: part.cavity, batch: part.batch, is_affected: has_flaw[at] })
  }

  outcomes
}
