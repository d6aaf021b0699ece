// Why what holds of the two files' tallies also holds of their parts.
part of flaw_change

spec fn is_tally_of(tally: Tally, parts: [Outcome]) -> Bool {
  is_rate_of(tally.overall, parts)
    and has_pairs_of(tally, parts)
    and (every cavity, rate in tally.cavities {
      rate.inspected == parts.count(each => each.cavity == cavity)
        and rate.affected == parts.count(each => each.cavity == cavity and each.is_affected)
    })
    and every batch, rate in tally.batches {
      every set_apart: Set<Size> { is_rate_in(rate, parts, :batch(batch), set_apart) }
    }
}

// The lines compare cavities within set-apart batches, and each that has the flaw twice after has
// one.
spec fn are_pair_lines(
  lines: [Line],
  set_apart: Set<Size>,
  before: [Outcome],
  after: [Outcome],
  min_sample: Int,
) -> Bool {
  pair_count = Size.of(pairs_in(before).union(pairs_in(after)).size()) else return false
  (every line in lines {
    compared = line.comparison
    line.subject is :pair(_, batch)
      and set_apart.has(batch)
      and line.counts_every_part(before, after, set_apart)
      and (compared.change is :worse)
        == is_worse(compared.before, compared.after, pair_count, min_sample)
  })
    and every cavity: Size, batch: Size, was: Rate, now: Rate {
      if set_apart.has(batch)
          and is_pair_rate(was, before, cavity, batch)
          and is_pair_rate(now, after, cavity, batch)
          and now.affected >= 2 {
        any line in lines {
          line.subject == :pair(cavity, batch)
            and line.comparison.before == was
            and line.comparison.after == now
        }
      }
    }
}

// The tally has the rate of each pair that these parts have, and no other pair.
spec fn has_pairs_of(tally: Tally, parts: [Outcome]) -> Bool {
  opaque
  (every _, rate in tally.pairs { rate.inspected > 0 }) and every cavity: Size, batch: Size {
    is_pair_rate(tally.pair(cavity, batch), parts, cavity, batch)
  }
}

proof fn has_pair_rates(tally: Tally, parts: [Outcome]) {
  require has_pairs_of(tally, parts)

  claim every cavity: Size, batch: Size, rate: Rate {
    is_pair_rate(rate, parts, cavity, batch) == (rate == tally.pair(cavity, batch))
  }
}

proof fn has_same_pairs(tally: Tally, parts: [Outcome]) {
  require has_pairs_of(tally, parts)

  claim pairs_in(parts) == SpecSet.of(tally.pairs.keys())

  prove every cavity: Size, batch: Size {
    tally.pairs.has((cavity, batch))
      == any each in parts { each.cavity == cavity and each.batch == batch }
  } by {
    prove is_pair_rate(tally.pair(cavity, batch), parts, cavity, batch)
  }

  prove every each in parts { tally.pairs.has((each.cavity, each.batch)) }
  prove every pair, _ in tally.pairs { pairs_in(parts).has(pair) }
}

proof fn pairs_are_counted(before: Tally, after: Tally, was: [Outcome], now: [Outcome]) {
  require has_pairs_of(before, was) and has_pairs_of(after, now)

  claim pairs_in(was).union(pairs_in(now)).size()
    == SpecSet.of(before.pairs.keys()).union(SpecSet.of(after.pairs.keys())).size()

  has_same_pairs(before, was)
  has_same_pairs(after, now)  // The same goes for both files.
  prove pairs_in(was).union(pairs_in(now))
    == SpecSet.of(before.pairs.keys()).union(SpecSet.of(after.pairs.keys()))
}
