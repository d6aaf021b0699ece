// Decides whether one flaw is better or worse after a repair, from a line for each cavity and for
// each batch that's set apart.
part flaw_change_rules, proofs/flaw_change

import ../bar { MinSample }
import ../rates { Group, Outcome, Rate, Tally, min_recurring }
import ../verdict { Verdict }
import ./file_verdict
import ./rate_change { Comparison, Sample, compare }

pub table Result | title: Str {
  mixed          | "mixed"
  worse          | "worse"
  undecided      | "undecided"
  in_doubt       | "undecided"  // It would be better, but a cavity is doubtful.
  better         | "better"
  not_clear      | "no clear change"
}

// The flaw in the whole of one file.
pub data Standing { rate: Rate, verdict: Verdict }

// The parts that a line compares: a cavity's outside the set-apart batches, all of a set-apart
// batch's, or one cavity's within such a batch.
pub type Subject = cavity(Size) | batch(Size) | pair(cavity: Size, batch: Size)

pub data Line { subject: Subject, comparison: Comparison }

pub data FlawChange {
  before: Standing,
  after: Standing,
  set_apart: Set<Size>,  // Either verdict blames these batches, so no cavity answers for them.
  all_cavities: Comparison,
  lines: List<Line>,  // The cavities come first, then the batches, and then the pairs.
  result: Result,
}

// The counts are those of the two files together.
pub fn decide(
  before: [Outcome],
  after: [Outcome],
  cavity_count: Size,
  batch_count: Size,
  min_sample: MinSample,
) -> FlawChange {
  claim result.counts_every_part(before, after)
  claim result.compares_each_cavity(cavity_count, min_sample)
  claim result.has_the_right_pairs(before, after, min_sample)
  claim result.is_no_false_repair(before, after, cavity_count, min_sample)
  claim blames_no_small_sample(result.before.verdict, before, min_sample)
  claim blames_no_small_sample(result.after.verdict, after, min_sample)
  claim result.sets_apart_the_blamed()

  (was, verdict_before) = assess_file(before, cavity_count, batch_count, min_sample)
  (now, verdict_after) = assess_file(after, cavity_count, batch_count, min_sample)
  set_apart = Set.of((blamed_batches(verdict_before) + blamed_batches(verdict_after)).sorted())

  kept_before = outside_batches(before, set_apart, cavity_count)
  kept_after = outside_batches(after, set_apart, cavity_count)
  all_cavities = compare(kept_before, kept_after, 1, min_sample)

  // A batch's line can be better as a whole while one of its cavities gets worse.
  pairs = pair_lines(was, now, set_apart, min_sample)
  prove are_pair_lines(pairs, set_apart, before, after, min_sample)  // It keeps the proof quick.
  doubtful = pairs.filter(line => rose_on_few_parts(line.comparison, min_sample))
  lines = cavity_lines(kept_before, kept_after, min_sample)
    + batch_lines(was, now, set_apart, min_sample)
    + pairs.filter(line => line.comparison.change is :worse)

  result = conclude(
    [all_cavities] + lines.map(line => line.comparison),
    is_cavity_unchecked: has_unchecked_cavity(was, now, min_sample),
    is_cavity_doubtful: not doubtful.is_empty(),
  )

  FlawChange {
    before: Standing { rate: was.overall, verdict: verdict_before },
    after: Standing { rate: now.overall, verdict: verdict_after },
    set_apart,
    all_cavities,
    lines: if result is :in_doubt { lines + doubtful } else { lines },
    result,
  }
}

// Returns the first result that fits.
fn conclude(
  comparisons: [Comparison],
  is_cavity_unchecked: Bool,
  is_cavity_doubtful: Bool,
) -> Result {
  is_any_better = comparisons.any(each => each.change is :better)
  if comparisons.any(each => each.change is :worse) {
    return if is_any_better { :mixed } else { :worse }
  }

  is_any_open = comparisons.any(each => {
    each.change is :too_few and each.before.affected + each.after.affected >= min_recurring
  })

  if is_any_open or is_cavity_unchecked { return :undecided }
  if not is_any_better { return :not_clear }
  if is_cavity_doubtful { :in_doubt } else { :better }
}

fn assess_file(
  parts: [Outcome],
  cavity_count: Size,
  batch_count: Size,
  min_sample: MinSample,
) -> (Tally, Verdict) {
  claim is_tally_of(result.0, parts) and result.0.cavities.size == cavity_count
  claim blames_no_small_sample(result.1, parts, min_sample)

  tally = Tally.of(parts, cavity_count, batch_count)
  prove every group: Group {
    if group.number < tally.rates(group.factor).size {
      tally.rate(group).inspected == parts_in(parts, group)
    }
  }

  (tally, file_verdict.judge_file(tally, min_sample))
}

fn blamed_batches(verdict: Verdict) -> List<Size> {
  claim every number: Size {
    result.has(number) == verdict.blames(Group { factor: :batch, number })
  }

  :follows(groups) = verdict else return []
  groups.filter(group => group.factor is :batch).map(group => group.number)
}

fn outside_batches(outcomes: [Outcome], batches: Set<Size>, cavity_count: Size) -> Sample {
  claim result.cavities.size == cavity_count
  claim every number, rate in result.cavities {
    is_rate_in(rate, outcomes, :cavity(number), batches)
  }

  kept = outcomes.filter(each => not batches.has(each.batch))
  Sample { overall: rates.overall(kept), cavities: rates.by_group(kept, :cavity, cavity_count) }
}

fn cavity_lines(before: Sample, after: Sample, min_sample: MinSample) -> List<Line> {
  require before.cavities.size == after.cavities.size

  claim result.size == before.cavities.size
  claim every number, line in result {
    compared = line.comparison
    line.subject == :cavity(number)
      and compared.before == before.cavities[number]
      and compared.after == after.cavities[number]
      and compared.is_by_the_rules([compared.before], [compared.after], result.size, min_sample)
  }

  cavity_count = before.cavities.size
  List.filled_by(cavity_count, number => {
    (was, now) = (before.cavities[number], after.cavities[number])
    Line {
      subject: :cavity(number),
      comparison: compare_cavity(was, now, cavity_count, min_sample),
    }
  })
}

fn batch_lines(
  before: Tally,
  after: Tally,
  set_apart: Set<Size>,
  min_sample: MinSample,
) -> List<Line> {
  claim every line in result { line.subject is :batch(_) }
  claim every was: [Outcome], now: [Outcome] {
    if is_tally_of(before, was) and is_tally_of(after, now) {
      every line in result { line.counts_every_part(was, now, set_apart) }
    }
  }

  set_apart.keys().map(number => {
    (was, now) = (in_batch(before, number), in_batch(after, number))
    Line { subject: :batch(number), comparison: compare(was, now, before.batches.size, min_sample) }
  })
}

// Compares each cavity that has parts after within each set-apart batch, by cavity and then by
// batch.
fn pair_lines(
  before: Tally,
  after: Tally,
  set_apart: Set<Size>,
  min_sample: MinSample,
) -> List<Line> {
  claim every was: [Outcome], now: [Outcome] {
    if has_pairs_of(before, was) and has_pairs_of(after, now) {
      are_pair_lines(result, set_apart, was, now, min_sample)
    }
  } by {
    if has_pairs_of(before, was) and has_pairs_of(after, now) {
      pairs_are_counted(before, after, was, now)
      has_pair_rates(before, was)
      has_pair_rates(after, now)
    }
  }

  if set_apart.is_empty() { return [] }
  pair_count = count_pairs(before, after)
  pairs = after.pairs.keys().filter(pair => set_apart.has(pair.1)).sorted()
  lines = pairs.map(((cavity, batch)) => {
    (was, now) = (before.pair(cavity, batch), after.pair(cavity, batch))
    Line {
      subject: :pair(cavity, batch),
      comparison: compare_cavity(was, now, pair_count, min_sample),
    }
  })

  prove every line in lines {
    compared = line.comparison
    line.subject is :pair(cavity, batch)
      and set_apart.has(batch)
      and compared.before == before.pair(cavity, batch)
      and compared.after == after.pair(cavity, batch)
      and (compared.change is :worse)
        == is_worse(compared.before, compared.after, pair_count, min_sample)
  }

  prove every cavity: Size, batch: Size {
    if set_apart.has(batch) and after.pairs.has((cavity, batch)) {
      pairs.has((cavity, batch)) and any line in lines { line.subject == :pair(cavity, batch) }
    }
  }

  lines
}

fn compare_cavity(was: Rate, now: Rate, group_count: Size, min_sample: MinSample) -> Comparison {
  claim result.before == was and result.after == now
  claim result.is_by_the_rules([was], [now], group_count, min_sample)
  claim (result.change is :worse) == is_worse(was, now, group_count, min_sample)

  before = Sample { overall: was, cavities: [was] }
  compare(before, Sample { overall: now, cavities: [now] }, group_count, min_sample)
}

fn in_batch(tally: Tally, batch: Size) -> Sample {
  cavities = List.filled_by(tally.cavities.size, cavity => tally.pair(cavity, batch))
  Sample { overall: tally.batches[batch], cavities }
}

fn count_pairs(before: Tally, after: Tally) -> Size {
  claim result == SpecSet.of(before.pairs.keys()).union(SpecSet.of(after.pairs.keys())).size()

  pairs = Set.of(before.pairs.keys() + after.pairs.keys())
  prove SpecSet.of(pairs.keys())
    == SpecSet.of(before.pairs.keys()).union(SpecSet.of(after.pairs.keys()))
  pairs.size
}

// Whether a cavity is doubtful. Chance plays no part. With no parts before, both products are 0, so
// any rate after counts.
fn rose_on_few_parts(compared: Comparison, min_sample: MinSample) -> Bool {
  claim result == is_doubtful(compared.before, compared.after, min_sample)

  Comparison { before, after, .. } = compared
  if min(before.inspected, after.inspected) >= min_sample or not after.recurs() { return false }
  (was, now) = (Int(before.affected) * after.inspected, Int(after.affected) * before.inspected)
  now >= bar.min_ratio * was
    or 100 * (now - was) >= bar.min_points * before.inspected * after.inspected
}

// Whether a cavity that had the flaw made too few parts afterward, as when it's been blocked off.
fn has_unchecked_cavity(before: Tally, after: Tally, min_sample: MinSample) -> Bool {
  require before.cavities.size == after.cavities.size

  claim result == any cavity, rate in before.cavities {
    rate.affected >= 2 and after.cavities[cavity].inspected < min_sample
  }

  for cavity, rate in before.cavities {
    if rate.recurs() and after.cavities[cavity].inspected < min_sample { return true }
  }

  false
}
