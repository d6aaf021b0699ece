fn reaches(pairs: [(Int, Int)]) -> Bool {
  reach_zero(pairs.map(((numerator, denominator)) => Fraction { numerator, denominator }))
}

test "a tie counts, and a sum that's short by less than a float can show doesn't" {
  expect reaches([]) and reaches([(0, 7)])
  expect reaches([(3, 10), (-1, 10), (-1, 5)])

  // These add up to 2/(n^3 - n), and then to its negative.
  n = 1_000_000_000
  expect reaches([(1, n - 1), (-2, n), (1, n + 1)])
  expect not reaches([(-1, n - 1), (2, n), (-1, n + 1)])
}

type Numerator = Int where -6 <= it <= 6
type Denominator = Int where 1 <= it <= 7

// Every denominator divides 420.
test "it agrees with whole numbers, also at a tie" (drawn: List<(Numerator, Denominator)>) {
  pairs = drawn.map(each => (Int(each.0), Int(each.1)))
  sum = pairs.sum(each => each.0 * 420 / each.1)
  expect reaches(pairs) == (sum >= 0)
  expect reaches(pairs + [(-sum, 420)])
  expect not reaches(pairs + [(-sum, 420), (-1, Int.max_value())])
}
