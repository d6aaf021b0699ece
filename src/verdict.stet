// Decides whether a flaw follows a cavity, a batch or every part.
import ./bar { MinSample }
import ./chance { Contrast }
import ./rates { Factor, Group, Rate, Tally }
import ./standing_out { in_pair, is_flare, is_leader, is_to_blame, rates_of }

// Only `follows` blames anything.
pub type Verdict =
  | follows(List<Group>)
  | every_part
  | too_few(List<Group>)    // These stand out, but not on the minimum sample.
  | entangled(List<Group>)  // These stand out, but the cause may be a cavity or a batch.
  | too_narrow(Factor)      // Nearly all the parts are from one cavity, or from one batch.
  | no_pattern

// A batch that would be blamed, but for too little evidence outside the cavities that lead it.
pub data Withheld { batch: Group, leaders: List<Group> }

// A cavity that has the flaw twice in one batch, and stands out from the other cavities there.
pub data Flare { cavity: Size, batch: Size }

// The lists are whole, whichever verdict is given.
pub data Judgment {
  verdict: Verdict,
  withheld: List<Withheld>,
  too_few: List<Group>,  // These stand out, but not on the minimum sample.
  flares: List<Flare>,
}

// Returns the cavities and batches that the verdict names.
pub fn Verdict.groups(self) -> [Group] {
  match self {
    :follows(groups) | :too_few(groups) | :entangled(groups) => groups
    :every_part | :too_narrow(_) | :no_pattern => []
  }
}

pub spec fn Verdict.blames(self, group: Group) -> Bool {
  self is :follows(groups) and groups.has(group)
}

pub spec fn Judgment.names(self, group: Group) -> Bool {
  @verdict.blames(group) or @too_few.has(group) or any each in @withheld { each.batch == group }
}

// `like_for_like` compares a cavity with the others in each batch that they shared, or a batch with
// the others in each cavity. So a cavity isn't blamed for having run a bad batch.
data Evidence { group: Group, overall: Contrast, like_for_like: List<Contrast>, group_count: Size }

spec fn is_about(evidence: Evidence, tally: Tally) -> Bool {
  evidence.group.number < evidence.group_count
    and evidence.group_count == rates_of(tally, evidence.group.factor).size
    and evidence.overall == standing_out.overall(tally, evidence.group)
    and evidence.like_for_like == standing_out.like_for_like(tally, evidence.group)
}

// The evidence is right, and no cavity or batch is missing from it.
spec fn is_complete(evidence: [Evidence], tally: Tally) -> Bool {
  (every each in evidence { is_about(each, tally) }) and every group: Group {
    if group.number < rates_of(tally, group.factor).size {
      any each in evidence { each.group == group }
    }
  }
}

// No one cavity has all of the batch's flaws, unless it's the survey's only cavity.
pub spec fn shows_outside_each_cavity(tally: Tally, batch: Size) -> Bool {
  every cavity in 0..tally.cavities.size {
    if tally.cavities.size >= 2 {
      tally.batches[batch].affected > in_pair(tally, cavity, batch).affected
    }
  }
}

pub fn judge(tally: Tally, min_sample: MinSample) -> Judgment {
  // The cavities and batches that are blamed are just those that NOTES.md's rules blame.
  claim every group: Group {
    result.verdict.blames(group) == is_to_blame(tally, group, min_sample)
  }

  // Nothing is blamed on too small a sample, or for a flaw that it didn't have at least twice.
  claim if result.verdict is :follows(groups) {
    every group in groups {
      tally.rate(group).inspected >= min_sample and tally.rate(group).affected >= 2
    }
  }

  // With two or more cavities, a batch is never blamed for a flaw that it has in only one.
  claim if result.verdict is :follows(groups) {
    every group in groups {
      group.factor is :cavity or shows_outside_each_cavity(tally, group.number)
    }
  }

  // A flaw never follows every part while a cavity or batch stands out, or a cavity flares.
  claim if result.verdict is :every_part { standing_out.is_even(tally) }
  claim if result.verdict is :every_part { standing_out.has_no_flare(tally) }

  // No suspect goes unnamed, whatever else is blamed.
  claim every group: Group {
    if standing_out.is_suspect(tally, group) { result.names(group) }
  }

  // Every flare is listed, whatever the verdict, and nothing else is.
  claim every flare: Flare {
    result.flares.has(flare) == is_flare(tally, flare.cavity, flare.batch)
  }

  evidence = gather_all(tally)
  var blamed = List<Group>(), too_few = List<Group>(), withheld = List<Withheld>()
  for done, each in evidence {
    invariant every group in blamed { is_to_blame(tally, group, min_sample) }
    invariant every earlier in evidence[..done] {
      blamed.has(earlier.group) or not is_to_blame(tally, earlier.group, min_sample)
    }

    invariant every earlier in evidence[..done] {
      if standing_out.is_suspect(tally, earlier.group) {
        blamed.has(earlier.group)
          or too_few.has(earlier.group)
          or any held in withheld { held.batch == earlier.group }
      }
    }

    rate = tally.rate(each.group)
    if not bar.recurs_and_stands_out(rate, each.like_for_like, each.group_count) { continue }
    if not is_enough(rate, each.like_for_like, min_sample) {
      too_few.push(each.group)
    } else if each.group.factor is :batch
        and withhold(tally, each.group.number, min_sample) is some(batch) {
      withheld.push(batch)
    } else {
      blamed.push(each.group)
    }
  }

  flares = find_flares(tally)
  verdict: Verdict = if not blamed.is_empty() {
    :follows(blamed)
  } else if not too_few.is_empty() {
    :too_few(too_few)
  } else if not withheld.is_empty() {
    cavities = Set.of(withheld.flat_map(each => each.leaders)).keys().sorted_by(each => each.number)
    :entangled(cavities + withheld.map(each => each.batch))
  } else {
    without_suspects(tally, evidence, flares, min_sample)
  }

  Judgment { verdict, withheld, too_few, flares }
}

// The verdict when no cavity or batch is a suspect.
fn without_suspects(
  tally: Tally,
  evidence: [Evidence],
  flares: [Flare],
  min_sample: MinSample,
) -> Verdict {
  proved require is_complete(evidence, tally)

  claim result is not :follows(_)
  claim if result is :every_part { standing_out.is_even(tally) and flares.is_empty() }

  recurring = evidence.filter(each => tally.rate(each.group).recurs())
  entangled = recurring.filter(each => bar.stands_out([each.overall], each.group_count))
  if not entangled.is_empty() { return :entangled(entangled.map(each => each.group)) }

  for factor in Factor.all {
    if not is_varied(tally, factor, min_sample) { return :too_narrow(factor) }
  }

  if not flares.is_empty() { return :no_pattern }
  if is_everywhere(tally, min_sample) and not evidence.any(each => is_unusual(each)) {
    :every_part
  } else {
    :no_pattern
  }
}

fn gather_all(tally: Tally) -> List<Evidence> {
  claim is_complete(result, tally)

  evidence = gather(tally, :cavity) + gather(tally, :batch)
  prove every group: Group {
    if group.number < rates_of(tally, group.factor).size {
      evidence[group.number + if group.factor is :batch { tally.cavities.size } else { 0 }].group
        == group
    }
  }

  evidence
}

fn gather(tally: Tally, factor: Factor) -> List<Evidence> {
  claim result.size == rates_of(tally, factor).size
  claim every number, each in result {
    each.group == Group { factor, number } and is_about(each, tally)
  }

  group_count = tally.rates(factor).size
  var evidence = List.filled_by(group_count, number => {
    group = Group { factor, number }
    overall = Contrast {
      group: tally.rate(group),
      others: tally.overall.without(tally.rate(group)),
    }

    Evidence { group, overall, like_for_like: [], group_count }
  })

  spec var done = 0
  for (cavity, batch), rate in tally.pairs {
    invariant every at, each in evidence {
      each.group == Group { factor, number: at }
        and each.group_count == group_count
        and each.overall == standing_out.overall(tally, each.group)
        and each.like_for_like
          == standing_out.compared_in(tally.pairs.entry_list()[..done], tally, each.group)
    }

    spec done += 1
    (number, shared) = match factor {
      :cavity => (cavity, tally.batches[batch])
      :batch => (batch, tally.cavities[cavity])
    }

    others = shared.without(rate)
    if others.inspected > 0 {
      evidence[number].like_for_like.push(Contrast { group: rate, others })
    }
  }

  evidence
}

// Compares a batch again without the cavities that lead it, and returns none if it still passes.
fn withhold(tally: Tally, batch: Size, min_sample: MinSample) -> Withheld? {
  claim (result is none) == standing_out.passes_without_leaders(tally, batch, min_sample)
  claim if result is none { shows_outside_each_cavity(tally, batch) }
  claim if result is some(held) { held.batch == Group { factor: :batch, number: batch } }

  var leaders = List<Group>(), rest = tally.batches[batch], contrasts = List<Contrast>()
  for cavity, in_cavity in tally.cavities {
    invariant contrasts == standing_out.outside_leaders(tally, batch, cavity)
    invariant leaders.size == standing_out.in_leaders(tally, batch, cavity).size
    invariant tally.batches[batch].affected - rest.affected
      == standing_out.in_leaders(tally, batch, cavity).sum(each => each.affected)
    invariant tally.batches[batch].inspected - rest.inspected
      == standing_out.in_leaders(tally, batch, cavity).sum(each => each.inspected)
    invariant rest.affected <= tally.batches[batch].affected
    invariant every earlier in 0..cavity {
      if is_leader(tally, earlier, batch) {
        not leaders.is_empty()
          and rest.affected + in_pair(tally, earlier, batch).affected
            <= tally.batches[batch].affected
      }
    }

    rate = tally.pair(cavity, batch)
    if leads(tally, cavity, batch) {
      leaders.push(Group { factor: :cavity, number: cavity })
      rest = rest.without(rate)
    } else if 0 < rate.inspected < in_cavity.inspected {
      contrasts.push(Contrast { group: rate, others: in_cavity.without(rate) })
    }
  }

  if leaders.is_empty() { return none }
  if bar.recurs_and_stands_out(rest, contrasts, tally.batches.size)
      and is_enough(rest, contrasts, min_sample) {
    return none
  }

  Withheld { batch: Group { factor: :batch, number: batch }, leaders }
}

// Whether no other cavity has the flaw in this batch, or the cavity stands out from them there.
fn leads(tally: Tally, cavity: Size, batch: Size) -> Bool {
  claim result == is_leader(tally, cavity, batch)

  contrast = within_batch(tally, cavity, batch)
  (tally.cavities.size >= 2 and contrast.others.affected == 0)
    or bar.stands_out([contrast], tally.cavities.size)
}

// Returns the flares by cavity, and then by batch.
fn find_flares(tally: Tally) -> List<Flare> {
  claim every flare: Flare {
    result.has(flare) == is_flare(tally, flare.cavity, flare.batch)
  }

  var flares = List<Flare>()
  for (cavity, batch), rate in tally.pairs {
    invariant every flare: Flare {
      flares.has(flare)
        == (is_flare(tally, flare.cavity, flare.batch)
          and not _rest.has((flare.cavity, flare.batch)))
    }

    if rate.recurs() and bar.stands_out([within_batch(tally, cavity, batch)], tally.pairs.size) {
      flares.push(Flare { cavity, batch })
    }
  }

  flares.sort_by(flare => (flare.cavity, flare.batch))
  flares
}

// A cavity's parts from one batch, beside the rest of that batch.
pub fn within_batch(tally: Tally, cavity: Size, batch: Size) -> Contrast {
  rate = tally.pair(cavity, batch)
  Contrast { group: rate, others: tally.batches[batch].without(rate) }
}

// Parts that had nothing to be compared with are no evidence, so they don't make up the sample.
fn is_enough(rate: Rate, contrasts: [Contrast], min_sample: MinSample) -> Bool {
  rate.inspected >= min_sample
    and contrasts.sum(each => each.group.inspected) >= min_sample
    and contrasts.sum(each => each.others.inspected) >= min_sample
}

// Whether the group stands out in any way: high or low, overall or like for like.
fn is_unusual(evidence: Evidence) -> Bool {
  is_high_or_low([evidence.overall], evidence.group_count)
    or is_high_or_low(evidence.like_for_like, evidence.group_count)
}

fn is_high_or_low(contrasts: [Contrast], group_count: Size) -> Bool {
  claim result == standing_out.is_high_or_low(contrasts, group_count)

  reversed = contrasts.map(each => Contrast { group: each.others, others: each.group })
  bar.stands_out(contrasts, group_count) or bar.stands_out(reversed, group_count)
}

// Whether the minimum sample lies outside the largest group. If it doesn't, a flaw on every part
// looks the same as one that follows that group.
fn is_varied(tally: Tally, factor: Factor, min_sample: MinSample) -> Bool {
  tally.rates(factor).all(rate => tally.overall.inspected - rate.inspected >= min_sample)
}

// There may be hundreds of small batches, and some will miss a rare flaw by luck. So it has to show
// in each cavity that has the minimum sample, but only in batches that made most of the parts.
fn is_everywhere(tally: Tally, min_sample: MinSample) -> Bool {
  tally.cavities.all(rate => rate.affected > 0 or rate.inspected < min_sample)
    and Factor.all.all(factor => {
      showing = tally.rates(factor).filter(rate => rate.affected > 0)
      showing.size >= 2 and 2 * showing.sum(rate => rate.inspected) > tally.overall.inspected
    })
}
