// Compares a sum of fractions with zero, exactly.
import big { Integer }

pub data Fraction { numerator: Int, denominator: Int } where denominator > 0

// Whether the items' fractions add up to zero or more. Floats settle all but the near ties.
pub fn reach_zero<T>(items: [T], fraction_of: fn(T) -> Fraction) -> Bool {
  var sum = 0.0, magnitude = 0.0
  for item in items {
    fraction = fraction_of(item)
    value = F64(fraction.numerator) / F64(fraction.denominator)
    sum += value
    magnitude += value.abs()
  }

  // Each value was rounded at most three times, and then once in each addition.
  max_error = F64(items.size + 3) * F64.epsilon() * magnitude
  if sum.abs() >= max_error { sum >= 0.0 } else { exact_sign(items.map(fraction_of)) >= 0 }
}

fn exact_sign(fractions: [Fraction]) -> Int {
  // Adding up like denominators first keeps their product short, however many fractions there are.
  var by_denominator = Map<Int, Int>()
  for each in fractions {
    by_denominator.get_or_insert(each.denominator, 0) += each.numerator
  }

  var sum = Integer.from_int(0), product = Integer.from_int(1)
  for denominator, numerator in by_denominator {
    sum = sum.mul_int(denominator).add(product.mul_int(numerator))
    product = product.mul_int(denominator)
  }

  sum.sign()
}
