// Sorts a survey's flaws by kind and place, and has each cluster judged.
import ./flaws { Flaw }
import ./grid { Kind }
import ./rates { Group, Outcome, Tally }
import ./spots { Heat, Spot }
import ./survey { Part, Shape, Survey }
import ./verdict { MinSample, Verdict, Withheld }

// One flaw on one part, by their positions in the survey.
pub data Sighting { part: Size, flaw: Size }

// The flaws of one kind that reach one spot. With no spot, they're those that reach none, which a
// material may well cause.
pub data Cluster { kind: Kind, spot: Spot?, sightings: List<Sighting> }

pub data Finding { cluster: Cluster, tally: Tally, verdict: Verdict, withheld: List<Withheld> }

pub fn Finding.is_recurring(self) -> Bool { @tally.overall.affected >= 2 }

pub fn Sighting.flaw_in(self, survey: Survey) -> read Flaw { survey.parts[@part].flaws[@flaw] }

spec fn parts_in(survey: Survey, group: Group) -> Int {
  match group.factor {
    :cavity => survey.parts.count(part => part.cavity == group.number)
    :batch => survey.parts.count(part => part.batch == group.number)
  }
}

// Each rate is out of all the parts that were inspected, clean or not.
spec fn counts_every_part(tally: Tally, survey: Survey) -> Bool {
  tally.overall.inspected == survey.parts.size
    and tally.cavities.size == survey.cavities.list.size
    and tally.batches.size == survey.batches.list.size
    and (every number, rate in tally.cavities {
      rate.inspected == survey.parts.count(part => part.cavity == number)
    })
    and (every number, rate in tally.batches {
      rate.inspected == survey.parts.count(part => part.batch == number)
    })
    and (every cavity: Size, batch: Size {
      (tally.pairs.get((cavity, batch))?.inspected else 0)
        == survey.parts.count(part => part.cavity == cavity and part.batch == batch)
    })
}

// A part is affected if it has one of the flaws, or several.
spec fn is_affected(part: Int, sightings: [Sighting]) -> Bool {
  any sighting in sightings { sighting.part == part }
}

spec fn outcomes_of(survey: Survey, sightings: [Sighting]) -> [Outcome] {
  range_list(0, survey.parts.size).map(at => {
    Part { cavity, batch, .. } = survey.parts[at]
    Outcome { cavity, batch, is_affected: is_affected(at, sightings) }
  })
}

spec fn blames_no_small_sample(verdict: Verdict, survey: Survey, min_sample: Int) -> Bool {
  if verdict is :follows(groups) {
    every group in groups { parts_in(survey, group) >= min_sample }
  } else {
    true
  }
}

// Returns the findings, with those that affect the most parts first.
pub fn find(survey: Survey, min_sample: MinSample) -> List<Finding> {
  claim every finding in result { counts_every_part(finding.tally, survey) }
  claim every finding in result {
    finding.tally.counts_affected(outcomes_of(survey, finding.cluster.sightings))
  }

  claim every finding in result { blames_no_small_sample(finding.verdict, survey, min_sample) }

  var findings = List<Finding>()
  for cluster in take clusters(survey) { findings.push(assess(survey, cluster, min_sample)) }
  findings.sort_by(finding => -finding.tally.overall.affected)
  findings
}

fn assess(survey: Survey, take cluster: Cluster, min_sample: MinSample) -> Finding {
  claim counts_every_part(result.tally, survey)
  claim result.tally.counts_affected(outcomes_of(survey, result.cluster.sightings))
  claim blames_no_small_sample(result.verdict, survey, min_sample)

  tally = count(survey, cluster.sightings)
  judgment = verdict.judge(tally, min_sample)
  Finding { cluster, tally, verdict: judgment.verdict, withheld: judgment.withheld }
}

fn count(survey: Survey, sightings: [Sighting]) -> Tally {
  claim counts_every_part(result, survey)
  claim result.counts_affected(outcomes_of(survey, sightings))

  // A part with several of these flaws is still one affected part.
  var has_flaw = List.filled(survey.parts.size, false)
  for done, sighting in sightings {
    invariant has_flaw.size == survey.parts.size
    invariant every at in 0..survey.parts.size {
      has_flaw[at] == is_affected(at, sightings[..done])
    }

    has_flaw[sighting.part] = true
  }

  var outcomes = List<Outcome>()
  for at, part in survey.parts {
    outcomes.push(Outcome { cavity: part.cavity, batch: part.batch, is_affected: has_flaw[at] })
  }

  prove outcomes == outcomes_of(survey, sightings)
  Tally.of(outcomes, survey.cavities.list.size, survey.batches.list.size)
}

fn clusters(survey: Survey) -> List<Cluster> {
  shape = survey.shape else return []
  var by_kind = Map<Kind, List<Sighting>>()
  for part_at, part in survey.parts {
    for flaw_at, flaw in part.flaws {
      by_kind.get_or_insert(flaw.kind, []).push(Sighting { part: part_at, flaw: flaw_at })
    }
  }

  var found = List<Cluster>()
  for kind in Kind.all {
    if by_kind.get(kind) is some(sightings) {
      found.append(clusters_of(kind, sightings, survey, shape))
    }
  }

  found
}

// A flaw that reaches several spots counts at each of them.
fn clusters_of(kind: Kind, sightings: [Sighting], survey: Survey, shape: Shape) -> List<Cluster> {
  var heat = Heat.new(shape)
  for sighting in sightings { heat.add(sighting.flaw_in(survey).marks) }

  var found = List<Cluster>(), spot_at = Map<Size, Size>()
  for number, spot in heat.spots() {
    for cell in spot { spot_at[cell] = number }
    found.push(Cluster { kind, spot, sightings: [] })
  }

  var scattered = List<Sighting>()
  for sighting in sightings {
    marks = sighting.flaw_in(survey).marks
    reached = Set.of(marks.filter_map(mark => spot_at.get(heat.cell(mark))))
    for number in reached { found[number].sightings.push(sighting) }
    if reached.is_empty() { scattered.push(sighting) }
  }

  if not scattered.is_empty() {
    found.push(Cluster { kind, spot: none, sightings: scattered })
  }

  found
}
