// Decides whether a flaw follows a cavity, a batch or every part.
import ./chance { Contrast }
import ./rates { Factor, Group, Rate, Tally }

pub type MinSample = Int where it >= 1, "has to be at least 1"

// Only `follows` blames anything.
pub type Verdict =
  | follows(List<Group>)
  | every_part
  | too_few(List<Group>)    // These stand out, but not on the minimum sample.
  | entangled(List<Group>)  // These stand out overall, but not when like is compared with like.
  | too_narrow(Factor)      // Nearly all the parts are from one cavity, or from one batch.
  | no_pattern

// Returns the cavities and batches that the verdict names.
pub fn Verdict.groups(self) -> [Group] {
  match self {
    :follows(groups) | :too_few(groups) | :entangled(groups) => groups
    :every_part | :too_narrow(_) | :no_pattern => []
  }
}

// A group has to have at least this many times the others' rate. In a large survey, even a trivial
// difference would be more than chance.
const min_ratio = 2.0

// `like_for_like` compares a cavity with the others in each batch that they shared, or a batch with
// the others in each cavity. So a cavity isn't blamed for having run a bad batch.
data Evidence { group: Group, overall: Contrast, like_for_like: List<Contrast>, group_count: Size }

pub fn judge(tally: Tally, min_sample: MinSample) -> Verdict {
  // Nothing is blamed on too small a sample, or for a flaw that it didn't have at least twice.
  claim if result is :follows(groups) {
    every group in groups {
      tally.rate(group).inspected >= min_sample and tally.rate(group).affected >= 2
    }
  }

  // A batch is never blamed for a flaw that it only has in one cavity, if that one stands out in
  // it.
  claim if result is :follows(groups) {
    every group in groups, cavity in 0..tally.cavities.size {
      if group.factor is :batch and leads(tally, cavity, group.number) {
        tally.rate(group).affected > tally.pair(cavity, group.number).affected
      }
    }
  }

  evidence = gather(tally, :cavity) + gather(tally, :batch)
  recurring = evidence.filter(each => tally.rate(each.group).affected >= 2)
  suspects = recurring.filter(each => stands_out(each.like_for_like, each.group_count))
  blamed = suspects.filter(each => {
    tally.rate(each.group).inspected >= min_sample and is_enough(each.like_for_like, min_sample)
  })

  if not blamed.is_empty() { return :follows(blamed.map(each => each.group)) }
  if not suspects.is_empty() { return :too_few(suspects.map(each => each.group)) }

  entangled = recurring.filter(each => stands_out([each.overall], each.group_count))
  if not entangled.is_empty() { return :entangled(entangled.map(each => each.group)) }

  for factor in Factor.all {
    if not is_varied(tally, factor, min_sample) { return :too_narrow(factor) }
  }

  if is_everywhere(tally, min_sample) and not evidence.any(each => is_spared(each)) {
    :every_part
  } else {
    :no_pattern
  }
}

fn gather(tally: Tally, factor: Factor) -> List<Evidence> {
  group_count = tally.rates(factor).size
  var evidence = List.filled_by(group_count, number => {
    group = Group { factor, number }
    overall = Contrast {
      group: tally.rate(group),
      others: tally.overall.without(tally.rate(group)),
    }

    Evidence { group, overall, like_for_like: [], group_count }
  })

  for (cavity, batch), rate in tally.pairs {
    (number, shared) = match factor {
      :cavity => (cavity, tally.batches[batch])
      :batch => (batch, tally.cavities[cavity])
    }

    others = shared.without(rate)
    if others.inspected > 0 {
      evidence[number].like_for_like.push(Contrast { group: rate, others })
    }
  }

  evidence
}

// Whether the cavity stands out from the other cavities on this batch's parts alone.
fn leads(tally: Tally, cavity: Size, batch: Size) -> Bool {
  rate = tally.pair(cavity, batch)
  contrast = Contrast { group: rate, others: tally.batches[batch].without(rate) }
  stands_out([contrast], tally.cavities.size)
}

// Parts that had nothing to be compared with are no evidence, so they don't make up the sample.
fn is_enough(contrasts: [Contrast], min_sample: MinSample) -> Bool {
  contrasts.sum(each => each.group.inspected) >= min_sample
    and contrasts.sum(each => each.others.inspected) >= min_sample
}

// Whether the group's rate is well above the others', by more than chance would give to any of
// `group_count` groups. The ratio of the two weighted sums is Mantel and Haenszel's risk ratio.
fn stands_out(contrasts: [Contrast], group_count: Size) -> Bool {
  var inside = 0.0, outside = 0.0
  for Contrast { group, others } in contrasts {
    parts = F64(group.inspected + others.inspected)
    inside += F64(group.affected * others.inspected) / parts
    outside += F64(others.affected * group.inspected) / parts
  }

  inside > 0.0
    and inside >= min_ratio * outside
    and chance.of_excess(contrasts) * F64(group_count) <= chance.false_alarm_rate
}

// Whether everything else stands out from this group.
fn is_spared(evidence: Evidence) -> Bool {
  reversed = Contrast { group: evidence.overall.others, others: evidence.overall.group }
  stands_out([reversed], evidence.group_count)
}

// Whether the minimum sample lies outside the largest group. If it doesn't, a flaw on every part
// looks the same as one that follows that group.
fn is_varied(tally: Tally, factor: Factor, min_sample: MinSample) -> Bool {
  tally.rates(factor).all(rate => tally.overall.inspected - rate.inspected >= min_sample)
}

// There may be hundreds of small batches, and some will miss a rare flaw by luck. So it has to show
// in each cavity that has the minimum sample, but only in batches that made most of the parts.
fn is_everywhere(tally: Tally, min_sample: MinSample) -> Bool {
  tally.cavities.all(rate => rate.affected > 0 or rate.inspected < min_sample)
    and Factor.all.all(factor => {
      showing = tally.rates(factor).filter(rate => rate.affected > 0)
      showing.size >= 2 and 2 * showing.sum(rate => rate.inspected) > tally.overall.inspected
    })
}
