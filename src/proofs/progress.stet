// Why the two files' tallies have the same pairs of cavity and batch as their parts do.
part of progress

// The tally has the rate of each pair that these parts have, and no other pair.
spec fn has_pairs_of(tally: Tally, parts: [Outcome]) -> Bool {
  opaque
  (every _, rate in tally.pairs { rate.inspected > 0 }) and every cavity: Size, batch: Size {
    is_pair_rate(tally.pair(cavity, batch), parts, cavity, batch)
  }
}

proof fn has_pair_rates(tally: Tally, parts: [Outcome]) {
  require has_pairs_of(tally, parts)

  claim every cavity: Size, batch: Size, rate: Rate {
    is_pair_rate(rate, parts, cavity, batch) == (rate == tally.pair(cavity, batch))
  }
}

proof fn has_same_pairs(tally: Tally, parts: [Outcome]) {
  require has_pairs_of(tally, parts)

  claim pairs_in(parts) == SpecSet.of(tally.pairs.keys())

  prove every cavity: Size, batch: Size {
    tally.pairs.has((cavity, batch))
      == any each in parts { each.cavity == cavity and each.batch == batch }
  } by {
    prove is_pair_rate(tally.pair(cavity, batch), parts, cavity, batch)
  }

  prove every each in parts { tally.pairs.has((each.cavity, each.batch)) }
  prove every pair, _ in tally.pairs { pairs_in(parts).has(pair) }
}

proof fn pairs_are_counted(before: Tally, after: Tally, was: [Outcome], now: [Outcome]) {
  require has_pairs_of(before, was) and has_pairs_of(after, now)

  claim pairs_in(was).union(pairs_in(now)).size()
    == SpecSet.of(before.pairs.keys()).union(SpecSet.of(after.pairs.keys())).size()

  has_same_pairs(before, was)
  has_same_pairs(after, now)  // The same goes for both files.
  prove pairs_in(was).union(pairs_in(now))
    == SpecSet.of(before.pairs.keys()).union(SpecSet.of(after.pairs.keys()))
}
