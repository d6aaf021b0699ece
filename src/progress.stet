// Decides whether one flaw is better or worse after a repair.
import ./alone
import ./comparison { Comparison, Sample, compare }
import ./rates { Group, Outcome, Rate, Tally }
import ./verdict { MinSample, Verdict }

pub table Result | title: Str {
  mixed          | "mixed"
  worse          | "worse"
  undecided      | "undecided"
  better         | "better"
  not_clear      | "no clear change"
}

// The flaw in the whole of one file.
pub data Standing { rate: Rate, verdict: Verdict }

// The comparison of one cavity, or of one batch that's set apart.
pub data Line { group: Group, comparison: Comparison }

pub data Progress {
  before: Standing,
  after: Standing,
  set_apart: Set<Size>,  // Either verdict blames these batches, so no cavity answers for them.
  all_cavities: Comparison,
  lines: List<Line>,
  result: Result,
}

// The counts are those of the two files together.
pub fn judge(
  before: [Outcome],
  after: [Outcome],
  cavity_count: Size,
  batch_count: Size,
  min_sample: MinSample,
) -> Progress {
  whole_before = Tally.of(before, cavity_count, batch_count)
  whole_after = Tally.of(after, cavity_count, batch_count)
  verdict_before = alone.judge(whole_before, min_sample)
  verdict_after = alone.judge(whole_after, min_sample)
  set_apart = Set.of((blamed_batches(verdict_before) + blamed_batches(verdict_after)).sorted())

  kept_before = outside_batches(before, set_apart, cavity_count)
  kept_after = outside_batches(after, set_apart, cavity_count)
  all_cavities = compare(kept_before, kept_after, 1, min_sample)
  cavities = List.filled_by(cavity_count, number => Line {
    group: Group { factor: :cavity, number },
    comparison: compare(
      in_cavity(kept_before, number),
      in_cavity(kept_after, number),
      cavity_count,
      min_sample,
    ),
  })

  batches = set_apart.keys().map(number => Line {
    group: Group { factor: :batch, number },
    comparison: compare(
      in_batch(whole_before, number),
      in_batch(whole_after, number),
      batch_count,
      min_sample,
    ),
  })

  lines = cavities + batches
  result = conclude(
    [all_cavities] + lines.map(line => line.comparison),
    has_unchecked_cavity(whole_before, whole_after, min_sample),
  )

  Progress {
    before: Standing { rate: whole_before.overall, verdict: verdict_before },
    after: Standing { rate: whole_after.overall, verdict: verdict_after },
    set_apart,
    all_cavities,
    lines,
    result,
  }
}

fn blamed_batches(verdict: Verdict) -> List<Size> {
  :follows(groups) = verdict else return []
  groups.filter(group => group.factor is :batch).map(group => group.number)
}

fn outside_batches(outcomes: [Outcome], batches: Set<Size>, cavity_count: Size) -> Sample {
  kept = outcomes.filter(each => not batches.has(each.batch))
  Sample { overall: rates.overall(kept), cavities: rates.by_group(kept, :cavity, cavity_count) }
}

fn in_cavity(sample: Sample, cavity: Size) -> Sample {
  Sample { overall: sample.cavities[cavity], cavities: [sample.cavities[cavity]] }
}

fn in_batch(tally: Tally, batch: Size) -> Sample {
  cavities = List.filled_by(tally.cavities.size, cavity => tally.pair(cavity, batch))
  Sample { overall: tally.batches[batch], cavities }
}

// Whether a cavity that had the flaw made too few parts afterward, as when it's been blocked off.
fn has_unchecked_cavity(before: Tally, after: Tally, min_sample: MinSample) -> Bool {
  for cavity, rate in before.cavities {
    if rate.affected >= 2 and after.cavities[cavity].inspected < min_sample { return true }
  }

  false
}

fn conclude(comparisons: [Comparison], is_cavity_unchecked: Bool) -> Result {
  is_any_better = comparisons.any(each => each.change is :better)
  if comparisons.any(each => each.change is :worse) {
    return if is_any_better { :mixed } else { :worse }
  }

  is_any_open = comparisons.any(each => {
    each.change is :too_few and each.before.affected + each.after.affected >= 2
  })

  if is_any_open or is_cavity_unchecked { return :undecided }
  if is_any_better { :better } else { :not_clear }
}
