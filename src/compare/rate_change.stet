// Decides whether the rate on one line of a comparison fell or rose.
import ../bar { MinSample }
import ../chance { Contrast }
import ../rates { Rate }
import ../standing_out { is_high }

pub table Change | title: Str {
  too_few        | "too few parts"
  better         | "better"
  worse          | "worse"
  not_clear      | "no clear change"
}

// The parts on one side of a comparison: all of them, and each cavity's.
pub data Sample { overall: Rate, cavities: List<Rate> }

pub data Comparison { before: Rate, after: Rate, change: Change }

// Each cavity that has parts on both sides, beside itself.
spec fn on_both_sides(side: [Rate], other_side: [Rate]) -> [Contrast] {
  range_list(0, side.size)
    .map(cavity => Contrast { group: side[cavity], others: other_side.get(cavity) else Rate {} })
    .filter(each => each.group.inspected > 0 and each.others.inspected > 0)
}

// The change is the one that NOTES.md gives, for cavities with these rates before and after.
pub spec fn Comparison.is_by_the_rules(
  self,
  before: [Rate],
  after: [Rate],
  group_count: Size,
  min_sample: Int,
) -> Bool {
  opaque
  falls = on_both_sides(before, after)
  rises = on_both_sides(after, before)
  if falls.sum(each => each.group.inspected) < min_sample
      or rises.sum(each => each.group.inspected) < min_sample {
    @change is :too_few
  } else if @before.affected >= 2 and is_high(falls, group_count) {
    @change is :better
  } else if @after.affected >= 2 and is_high(rises, group_count) {
    @change is :worse
  } else {
    @change is :not_clear
  }
}

// Some cavity's own rate is higher on the first side. This doesn't depend on any bar.
spec fn is_higher_somewhere(side: [Rate], other_side: [Rate]) -> Bool {
  any each in on_both_sides(side, other_side) {
    each.group.affected * each.others.inspected > each.others.affected * each.group.inspected
  }
}

proof fn high_is_higher_somewhere(side: [Rate], other_side: [Rate], group_count: Size) {
  claim if is_high(on_both_sides(side, other_side), group_count) {
    is_higher_somewhere(side, other_side)
  }

  if not is_higher_somewhere(side, other_side) {
    standing_out.no_worse_is_not_high(on_both_sides(side, other_side), group_count)
  }
}

// The samples have to list the same cavities. The chance is divided among `group_count` groups.
pub fn compare(
  before: Sample,
  after: Sample,
  group_count: Size,
  min_sample: MinSample,
) -> Comparison {
  claim result.before == before.overall and result.after == after.overall
  claim result.is_by_the_rules(before.cavities, after.cavities, group_count, min_sample)

  // Whatever those rules are, a change in how much each cavity runs is never better or worse.
  claim if result.change is :better { is_higher_somewhere(before.cavities, after.cavities) } by {
    high_is_higher_somewhere(before.cavities, after.cavities, group_count)
  }

  claim if result.change is :worse { is_higher_somewhere(after.cavities, before.cavities) } by {
    high_is_higher_somewhere(after.cavities, before.cavities, group_count)
  }

  falls = like_for_like(before.cavities, after.cavities)
  rises = like_for_like(after.cavities, before.cavities)
  change: Change = if sample_size(falls) < min_sample or sample_size(rises) < min_sample {
    :too_few
  } else if bar.recurs_and_stands_out(before.overall, falls, group_count) {
    :better
  } else if bar.recurs_and_stands_out(after.overall, rises, group_count) {
    :worse
  } else {
    :not_clear
  }

  Comparison { before: before.overall, after: after.overall, change }
}

fn sample_size(contrasts: [Contrast]) -> Int { contrasts.sum(each => each.group.inspected) }

// Each cavity is set against itself, so running a bad one less often doesn't pass for a repair.
fn like_for_like(side: [Rate], other_side: [Rate]) -> List<Contrast> {
  require side.size == other_side.size

  claim result == on_both_sides(side, other_side)

  List
    .filled_by(side.size, cavity => Contrast { group: side[cavity], others: other_side[cavity] })
    .filter(each => each.group.inspected > 0 and each.others.inspected > 0)
}
