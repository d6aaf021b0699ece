// How likely chance alone is to give what was seen.
import ./rates { Rate }

// How often we accept being fooled by chance, for one flaw and one question about it.
pub const false_alarm_rate = 0.01

// Chances below this are dropped, which keeps the lists short for millions of parts.
const negligible = 1e-20

// One group of parts, and the others that it's fair to compare it with.
pub data Contrast { group: Rate, others: Rate }

// `chances[i]` is the chance of a count of `first + i`.
data Distribution { first: Int, chances: List<F64> }

// Returns the chance that the group would have at least as many affected parts as it does, if the
// flaws in each contrast fell on its parts at random. This is the exact form of the one-sided
// Mantel-Haenszel test. For a single contrast, it's Fisher's exact test.
pub fn of_excess(contrasts: [Contrast]) -> F64 {
  var total = Distribution { first: 0, chances: [1.0] }
  for contrast in contrasts { total = total.plus(by_chance(contrast)) }

  seen = contrasts.sum(contrast => contrast.group.affected)
  var tail = 0.0
  for at, chance in total.chances {
    if total.first + at >= seen { tail += chance }
  }

  tail
}

// The hypergeometric distribution of the number of affected parts that are in the group.
fn by_chance(contrast: Contrast) -> Distribution {
  inside = contrast.group.inspected
  outside = contrast.others.inspected
  affected = contrast.group.affected + contrast.others.affected
  all_ways = ln_choose(inside + outside, affected)
  first = max(0, affected - outside)
  chances = List.filled_by(min(affected, inside) - first + 1, at => {
    (ln_choose(inside, first + at) + ln_choose(outside, affected - first - at) - all_ways).exp()
  })

  Distribution { first, chances }.trimmed()
}

// The distribution of the sum of two independent counts.
fn Distribution.plus(self, other: Distribution) -> Distribution {
  var chances = List.filled(@chances.size + other.chances.size - 1, 0.0)
  for i, mine in @chances {
    for j, theirs in other.chances { chances[i + j] += mine * theirs }
  }

  Distribution { first: @first + other.first, chances }.trimmed()
}

fn Distribution.trimmed(self) -> Distribution {
  start = @chances.find_where(chance => chance > negligible) else panic("chances add up to 1")
  last = @chances.find_last_where(chance => chance > negligible) else panic("chances add up to 1")
  Distribution { first: @first + start, chances: copy @chances[start..last + 1] }
}

fn ln_factorial(n: Int) -> F64 { F64(n + 1).ln_gamma() }

fn ln_choose(n: Int, k: Int) -> F64 { ln_factorial(n) - ln_factorial(k) - ln_factorial(n - k) }

// Returns the smallest count that marks scattered at random, at `mean` to a cell, are unlikely to
// reach in any of the cells. It takes each cell's count to be a Poisson one.
pub fn unlikely_count(mean: F64, cell_count: Int) -> Int {
  if mean == 0.0 { return 1 }

  // Start so far out that the rest of the tail is negligible, and add it up from there.
  var count = (mean + 10.0 * mean.sqrt() + 30.0).to_int() else panic("it's a mean of counts")
  var tail = 0.0
  loop {
    tail += (F64(count) * mean.ln() - mean - ln_factorial(count)).exp()
    if tail * F64(cell_count) > false_alarm_rate { return count + 1 }
    count -= 1
  }
}
