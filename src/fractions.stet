// Compares a sum of fractions with zero, exactly.
import big { Integer }

pub data Fraction { numerator: Int, denominator: Int } where denominator > 0

// The product of the numbers that are above 0.
pub spec fn common_multiple(numbers: [Int]) -> Int {
  claim result > 0

  last = numbers.last() else return 1
  common_multiple(numbers[..numbers.size - 1]) * max(last, 1)
}

pub spec fn common_denominator(fractions: [Fraction]) -> Int {
  common_multiple(fractions.map(each => each.denominator))
}

// The fractions' sum times `common`, which has to be a multiple of each denominator.
pub spec fn scaled_sum(fractions: [Fraction], common: Int) -> Int {
  fractions.sum(each => each.numerator * (common / each.denominator))
}

// Whether the fractions add up to zero or more. Their whole parts settle all but the near ties.
pub fn reach_zero(fractions: [Fraction]) -> Bool {
  spec common = common_denominator(fractions)
  claim result == (scaled_sum(fractions, common) >= 0)

  proof denominators_divide(fractions)
  var low = 0, high = 0
  for done, each in fractions {
    invariant low * common <= scaled_sum(fractions[..done], common) <= high * common

    proof rounding_bounds(each.numerator, each.denominator, common)
    low += each.numerator.floor_div(each.denominator)
    high += each.numerator.ceil_div(each.denominator)
  }

  low >= 0 or (high >= 0 and near_tie_reaches_zero(fractions))
}

fn near_tie_reaches_zero(fractions: [Fraction]) -> Bool {
  spec common = common_denominator(fractions)
  claim result == (scaled_sum(fractions, common) >= 0)

  // Adding up like denominators first keeps their product short, however many fractions there are.
  proof denominators_divide(fractions)
  var by_denominator = Map<Int, Int>()
  for done, each in fractions {
    invariant every denominator, _ in by_denominator {
      denominator > 0 and common % denominator == 0
    }

    invariant by_denominator.entry_list().sum(entry => scaled(entry.value, entry.key, common))
      == scaled_sum(fractions[..done], common)

    spec had = by_denominator.get(each.denominator) else 0
    prove scaled(had + each.numerator, each.denominator, common)
      == scaled(had, each.denominator, common) + each.numerator * (common / each.denominator)
    prove scaled(0, each.denominator, common) == 0
    prove scaled_sum(fractions[..done + 1], common)
      == scaled_sum(fractions[..done], common) + each.numerator * (common / each.denominator)
    by_denominator.get_or_insert(each.denominator, 0) += each.numerator
  }

  var sum = Integer.from_int(0), product = Integer.from_int(1)
  entries = by_denominator.entry_list()
  for done, MapEntry { key: denominator, value: numerator } in entries {
    invariant product.value() > 0
    invariant sum.value() * common
      == product.value() * entries[..done].sum(entry => scaled(entry.value, entry.key, common))

    prove scaled(numerator, denominator, common) * denominator == numerator * common
    sum = sum.mul_int(denominator).add(product.mul_int(numerator))
    product = product.mul_int(denominator)
  }

  // This only keeps the proof quick.
  proof same_sign(sum.value(), common, scaled_sum(fractions, common), product.value())
  sum.sign() >= 0
}

spec fn scaled(numerator: Int, denominator: Int, common: Int) -> Int {
  opaque
  if denominator > 0 { numerator * (common / denominator) } else { 0 }
}

proof fn same_sign(a: Int, a_scale: Int, b: Int, b_scale: Int) {
  require a_scale > 0 and b_scale > 0 and a * a_scale == b_scale * b
  claim (a >= 0) == (b >= 0)
}

proof fn rounding_bounds(numerator: Int, denominator: Int, common: Int) {
  require denominator > 0 and common > 0 and common % denominator == 0
  claim numerator.floor_div(denominator) * common
    <= numerator * (common / denominator)
    <= numerator.ceil_div(denominator) * common
}

proof fn denominators_divide(fractions: [Fraction]) {
  claim every each in fractions { common_denominator(fractions) % each.denominator == 0 }
}

pub proof fn divides_common_multiple(numbers: [Int], at: Int) {
  require 0 <= at < numbers.size and numbers[at] > 0
  claim common_multiple(numbers) % numbers[at] == 0

  earlier = numbers[..numbers.size - 1]
  if at < earlier.size { divides_common_multiple(earlier, at) }
}
