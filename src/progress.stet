// Decides whether one flaw is better or worse after a repair.
part progress_rules, proofs/progress

import ./alone
import ./comparison { Comparison, Sample, compare }
import ./rates { Group, Outcome, Rate, Tally }
import ./verdict { MinSample, Verdict }

pub table Result | title: Str {
  mixed          | "mixed"
  worse          | "worse"
  undecided      | "undecided"
  better         | "better"
  not_clear      | "no clear change"
}

// The flaw in the whole of one file.
pub data Standing { rate: Rate, verdict: Verdict }

// The comparison of one cavity, or of one batch that's set apart.
pub data Line { group: Group, comparison: Comparison }

// The comparison of one cavity within one batch that's set apart.
pub data PairLine { cavity: Size, batch: Size, comparison: Comparison }

pub data Progress {
  before: Standing,
  after: Standing,
  set_apart: Set<Size>,  // Either verdict blames these batches, so no cavity answers for them.
  all_cavities: Comparison,
  lines: List<Line>,
  worse_pairs: List<PairLine>,
  doubtful_pairs: List<PairLine>,  // But for these, the flaw would be better.
  result: Result,
}

// The counts are those of the two files together.
pub fn judge(
  before: [Outcome],
  after: [Outcome],
  cavity_count: Size,
  batch_count: Size,
  min_sample: MinSample,
) -> Progress {
  claim result.counts_every_part(before, after)
  claim result.compares_each_cavity(cavity_count, min_sample)
  claim are_worse_pairs(result.worse_pairs, result.set_apart, before, after, min_sample)
  claim result.is_no_false_repair(before, after, cavity_count, min_sample)
  claim blames_no_small_sample(result.before.verdict, before, min_sample)
  claim blames_no_small_sample(result.after.verdict, after, min_sample)

  // Just the batches that either verdict blames are set apart.
  claim every number: Size {
    batch = Group { factor: :batch, number }
    result.set_apart.has(number)
      == (result.before.verdict.blames(batch) or result.after.verdict.blames(batch))
  }

  whole_before = Tally.of(before, cavity_count, batch_count)
  whole_after = Tally.of(after, cavity_count, batch_count)
  prove every cavity in 0..cavity_count {
    whole_before.cavities[cavity].affected
        == before.count(each => each.cavity == cavity and each.is_affected)
      and whole_after.cavities[cavity].inspected == after.count(each => each.cavity == cavity)
  }

  prove has_pairs_of(whole_before, before) and has_pairs_of(whole_after, after)

  // This only keeps the proof quick.
  prove every group: Group {
    if group.number < whole_before.rates(group.factor).size {
      whole_before.rate(group).inspected == parts_in(before, group)
        and whole_after.rate(group).inspected == parts_in(after, group)
    }
  }

  verdict_before = alone.judge(whole_before, min_sample)
  verdict_after = alone.judge(whole_after, min_sample)
  set_apart = Set.of((blamed_batches(verdict_before) + blamed_batches(verdict_after)).sorted())

  kept_before = outside_batches(before, set_apart, cavity_count)
  kept_after = outside_batches(after, set_apart, cavity_count)
  all_cavities = compare(kept_before, kept_after, 1, min_sample)
  cavities = List.filled_by(cavity_count, number => Line {
    group: Group { factor: :cavity, number },
    comparison: compare(
      one_cavity(kept_before.cavities[number]),
      one_cavity(kept_after.cavities[number]),
      cavity_count,
      min_sample,
    ),
  })

  batches = set_apart.keys().map(number => Line {
    group: Group { factor: :batch, number },
    comparison: compare(
      in_batch(whole_before, number),
      in_batch(whole_after, number),
      batch_count,
      min_sample,
    ),
  })

  prove every number in 0..batch_count {
    batch = Group { factor: :batch, number }
    is_rate_in(whole_before.batches[number], before, batch, set_apart)
      and is_rate_in(whole_after.batches[number], after, batch, set_apart)
  }

  lines = cavities + batches
  worse_pairs = find_worse_pairs(whole_before, whole_after, set_apart, min_sample)
  compared =
    [all_cavities] + lines.map(line => line.comparison) + worse_pairs.map(line => line.comparison)
  prove if not worse_pairs.is_empty() { compared[1 + lines.size].change is :worse }
  conclusion = conclude(compared, has_unchecked_cavity(whole_before, whole_after, min_sample))
  doubtful_pairs = if conclusion is :better {
    find_doubtful_pairs(whole_before, whole_after, set_apart, min_sample)
  } else {
    []
  }

  Progress {
    before: Standing { rate: whole_before.overall, verdict: verdict_before },
    after: Standing { rate: whole_after.overall, verdict: verdict_after },
    set_apart,
    all_cavities,
    lines,
    worse_pairs,
    doubtful_pairs,
    result: if doubtful_pairs.is_empty() { conclusion } else { :undecided },
  }
}

fn blamed_batches(verdict: Verdict) -> List<Size> {
  claim every number: Size {
    result.has(number) == verdict.blames(Group { factor: :batch, number })
  }

  :follows(groups) = verdict else return []
  groups.filter(group => group.factor is :batch).map(group => group.number)
}

fn outside_batches(outcomes: [Outcome], batches: Set<Size>, cavity_count: Size) -> Sample {
  claim result.cavities.size == cavity_count
  claim every number, rate in result.cavities {
    is_rate_in(rate, outcomes, Group { factor: :cavity, number }, batches)
  }

  kept = outcomes.filter(each => not batches.has(each.batch))
  Sample { overall: rates.overall(kept), cavities: rates.by_group(kept, :cavity, cavity_count) }
}

fn one_cavity(rate: Rate) -> Sample { Sample { overall: rate, cavities: [rate] } }

fn in_batch(tally: Tally, batch: Size) -> Sample {
  cavities = List.filled_by(tally.cavities.size, cavity => tally.pair(cavity, batch))
  Sample { overall: tally.batches[batch], cavities }
}

// A batch's line can be better as a whole while one of its cavities gets worse. Returns those
// cavities, by cavity and then by batch.
fn find_worse_pairs(
  before: Tally,
  after: Tally,
  set_apart: Set<Size>,
  min_sample: MinSample,
) -> List<PairLine> {
  claim every line in result { line.comparison.change is :worse }
  claim every was: [Outcome], now: [Outcome] {
    if has_pairs_of(before, was) and has_pairs_of(after, now) {
      are_worse_pairs(result, set_apart, was, now, min_sample)
    }
  } by {
    if has_pairs_of(before, was) and has_pairs_of(after, now) {
      pairs_are_counted(before, after, was, now)
      has_pair_rates(before, was)
      has_pair_rates(after, now)
    }
  }

  if set_apart.is_empty() { return [] }
  pair_count = count_pairs(before, after)
  var lines = List<PairLine>()
  for (cavity, batch), rate in after.pairs {
    invariant every line in lines {
      compared = line.comparison
      set_apart.has(line.batch)
        and compared.change is :worse
        and compared.before == before.pair(line.cavity, line.batch)
        and compared.after == after.pair(line.cavity, line.batch)
        and is_worse(compared.before, compared.after, pair_count, min_sample)
    }

    invariant every c: Size, b: Size {
      if set_apart.has(b)
          and not _rest.has((c, b))
          and is_worse(before.pair(c, b), after.pair(c, b), pair_count, min_sample) {
        any line in lines { line.cavity == c and line.batch == b }
      }
    }

    if not set_apart.has(batch) { continue }
    earlier = before.pair(cavity, batch)
    comparison = compare(one_cavity(earlier), one_cavity(rate), pair_count, min_sample)
    if comparison.change is :worse { lines.push(PairLine { cavity, batch, comparison }) }
  }

  lines.sort_by(line => (line.cavity, line.batch))
  lines
}

// Returns the cavities that may have gone bad within a set-apart batch, on too few parts to
// compare. They go by cavity and then by batch.
fn find_doubtful_pairs(
  before: Tally,
  after: Tally,
  set_apart: Set<Size>,
  min_sample: MinSample,
) -> List<PairLine> {
  claim every was: [Outcome], now: [Outcome] {
    if has_pairs_of(before, was) and has_pairs_of(after, now) {
      has_each_doubtful_pair(result, set_apart, was, now, min_sample)
    }
  } by {
    if has_pairs_of(before, was) and has_pairs_of(after, now) {
      has_pair_rates(before, was)
      has_pair_rates(after, now)
    }
  }

  var lines = List<PairLine>()
  for (cavity, batch), rate in after.pairs {
    invariant every c: Size, b: Size {
      if set_apart.has(b)
          and not _rest.has((c, b))
          and is_doubtful(before.pair(c, b), after.pair(c, b), min_sample) {
        any line in lines { line.cavity == c and line.batch == b }
      }
    }

    earlier = before.pair(cavity, batch)
    if set_apart.has(batch) and rose_on_few_parts(earlier, rate, min_sample) {
      comparison = Comparison { before: earlier, after: rate, change: :too_few }
      lines.push(PairLine { cavity, batch, comparison })
    }
  }

  lines.sort_by(line => (line.cavity, line.batch))
  lines
}

// Chance plays no part. With no parts before, both products are 0, so any rate after counts.
fn rose_on_few_parts(before: Rate, after: Rate, min_sample: MinSample) -> Bool {
  claim result == is_doubtful(before, after, min_sample)

  if min(before.inspected, after.inspected) >= min_sample or after.affected < 2 { return false }
  (was, now) = (Int(before.affected) * after.inspected, Int(after.affected) * before.inspected)
  now >= verdict.min_ratio * was
    or 100 * (now - was) >= verdict.min_points * before.inspected * after.inspected
}

fn count_pairs(before: Tally, after: Tally) -> Size {
  claim result == SpecSet.of(before.pairs.keys()).union(SpecSet.of(after.pairs.keys())).size()

  pairs = Set.of(before.pairs.keys() + after.pairs.keys())
  prove SpecSet.of(pairs.keys())
    == SpecSet.of(before.pairs.keys()).union(SpecSet.of(after.pairs.keys()))
  pairs.size
}

// Whether a cavity that had the flaw made too few parts afterward, as when it's been blocked off.
fn has_unchecked_cavity(before: Tally, after: Tally, min_sample: MinSample) -> Bool {
  require before.cavities.size == after.cavities.size

  claim result == any cavity, rate in before.cavities {
    rate.affected >= 2 and after.cavities[cavity].inspected < min_sample
  }

  for cavity, rate in before.cavities {
    if rate.affected >= 2 and after.cavities[cavity].inspected < min_sample { return true }
  }

  false
}

fn conclude(comparisons: [Comparison], is_cavity_unchecked: Bool) -> Result {
  is_any_better = comparisons.any(each => each.change is :better)
  if comparisons.any(each => each.change is :worse) {
    return if is_any_better { :mixed } else { :worse }
  }

  is_any_open = comparisons.any(each => {
    each.change is :too_few and each.before.affected + each.after.affected >= 2
  })

  if is_any_open or is_cavity_unchecked { return :undecided }
  if is_any_better { :better } else { :not_clear }
}
