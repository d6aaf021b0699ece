// The bar that one rate has to clear to be called higher than another. `report` blames a cavity or
// a batch by it, and `compare` calls a flaw better or worse by it.
import ./chance { Contrast }
import ./fractions { Fraction }
import ./rates { Rate }
import ./standing_out { is_high, others_rate, own_rate, scale_of, total_weight }

pub type MinSample = Int where it >= 1, "has to be at least 1"

// A group has to have at least this many times the others' rate, or be this many percentage points
// above it. In a large survey, even a trivial difference would be more than chance.
pub const min_ratio = 2
pub const min_points = 25

// `rate` is that of all the group's parts, even those that had no others to be compared with.
pub fn recurs_and_stands_out(rate: Rate, contrasts: [Contrast], group_count: Size) -> Bool {
  rate.recurs() and stands_out(contrasts, group_count)
}

// Whether the group's rate is well above the others', by more than chance would give to any of
// `group_count` groups.
pub fn stands_out(contrasts: [Contrast], group_count: Size) -> Bool {
  claim result == is_high(contrasts, group_count)

  contrasts.any(each => each.group.affected > 0)
    and (is_above(contrasts, min_ratio, 0) or is_above(contrasts, 1, min_points))
    and chance.of_excess(contrasts) * F64(group_count) <= chance.false_alarm_rate
}

// Whether the group's rate is at least `ratio` times the others', plus `points` in a hundred. Both
// rates are means with Mantel and Haenszel's weights, which are `pairs` over a contrast's parts.
fn is_above(contrasts: [Contrast], ratio: Int, points: Int) -> Bool {
  spec scale = scale_of(contrasts)
  claim result
    == (100 * (own_rate(contrasts, scale) - ratio * others_rate(contrasts, scale))
      >= points * total_weight(contrasts, scale))

  var margins = List<Fraction>()
  for done, each in contrasts {
    invariant margins.map(margin => margin.denominator)
      == contrasts[..done].map(it => it.group.inspected + it.others.inspected)
    invariant fractions.scaled_sum(margins, scale)
      == 100 * (own_rate(contrasts[..done], scale) - ratio * others_rate(contrasts[..done], scale))
        - points * total_weight(contrasts[..done], scale)

    inside = each.group.affected * each.others.inspected
    outside = each.others.affected * each.group.inspected
    pairs = each.group.inspected * each.others.inspected
    margins.push(Fraction {
      numerator: 100 * (inside - ratio * outside) - points * pairs,
      denominator: each.group.inspected + each.others.inspected,
    })
  }

  fractions.reach_zero(margins)
}
