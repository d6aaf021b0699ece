// What a flaw's lines and result have to be, in the words of NOTES.md. This is for claims alone, so
// keep its numbers its own.
part of flaw_change

// The rate is out of all these parts, clean or not.
spec fn is_rate_of(rate: Rate, parts: [Outcome]) -> Bool {
  rate.inspected == parts.size and rate.affected == parts.count(each => each.is_affected)
}

// The rate is out of all of a cavity's parts from one batch.
spec fn is_pair_rate(rate: Rate, parts: [Outcome], cavity: Size, batch: Size) -> Bool {
  opaque
  rate.inspected == parts.count(each => each.cavity == cavity and each.batch == batch)
    and rate.affected
      == parts.count(each => each.cavity == cavity and each.batch == batch and each.is_affected)
}

// The rate is out of all of a batch's parts, or a pair's, or a cavity's that aren't set apart.
spec fn is_rate_in(rate: Rate, parts: [Outcome], subject: Subject, set_apart: Set<Size>) -> Bool {
  opaque
  kept = parts.filter(each => not set_apart.has(each.batch))
  match subject {
    :cavity(number) => rate.inspected == kept.count(each => each.cavity == number)
      and rate.affected == kept.count(each => each.cavity == number and each.is_affected)
    :batch(number) => rate.inspected == parts.count(each => each.batch == number)
      and rate.affected == parts.count(each => each.batch == number and each.is_affected)
    :pair(cavity, batch) => is_pair_rate(rate, parts, cavity, batch)
  }
}

spec fn Line.counts_every_part(
  self,
  before: [Outcome],
  after: [Outcome],
  set_apart: Set<Size>,
) -> Bool {
  is_rate_in(@comparison.before, before, @subject, set_apart)
    and is_rate_in(@comparison.after, after, @subject, set_apart)
}

pub spec fn FlawChange.counts_every_part(self, before: [Outcome], after: [Outcome]) -> Bool {
  is_rate_of(@before.rate, before)
    and is_rate_of(@after.rate, after)
    and every line in @lines { line.counts_every_part(before, after, @set_apart) }
}

// Each cavity has a line, whose change follows from the rates on it.
pub spec fn FlawChange.compares_each_cavity(self, cavity_count: Size, min_sample: Int) -> Bool {
  cavity_count <= @lines.size and every number, line in @lines[..cavity_count] {
    compared = line.comparison
    line.subject == :cavity(number)
      and compared.is_by_the_rules([compared.before], [compared.after], cavity_count, min_sample)
  }
}

spec fn pairs_in(parts: [Outcome]) -> SpecSet<(Size, Size)> {
  SpecSet.of(parts.map(each => (each.cavity, each.batch)))
}

// By NOTES.md's rules, a cavity with these two rates is worse.
spec fn is_worse(before: Rate, after: Rate, group_count: Size, min_sample: Int) -> Bool {
  Comparison { before, after, change: :worse }.is_by_the_rules(
    [before],
    [after],
    group_count,
    min_sample,
  )
}

// A cavity with these two rates lacks the sample on one side, has the flaw twice after, and had no
// parts before or now has twice the rate or 25 points more.
spec fn is_doubtful(was: Rate, now: Rate, min_sample: Int) -> Bool {
  opaque
  (earlier, later) = (was.affected * now.inspected, now.affected * was.inspected)
  (was.inspected < min_sample or now.inspected < min_sample)
    and now.affected >= 2
    and (was.inspected == 0
      or later >= 2 * earlier
      or 4 * (later - earlier) >= was.inspected * now.inspected)
}

// A cavity has a `worse` line within a set-apart batch just if it's worse there, with the chance
// divided among the pairs that have parts in either file. Any other pair that has a line is
// doubtful, and holds back the result.
pub spec fn FlawChange.has_the_right_pairs(
  self,
  before: [Outcome],
  after: [Outcome],
  min_sample: Int,
) -> Bool {
  pair_count = Size.of(pairs_in(before).union(pairs_in(after)).size()) else return false
  (every line in @lines {
    compared = line.comparison
    if line.subject is :pair(_, batch) {
      @set_apart.has(batch)
        and if compared.change is :worse {
          is_worse(compared.before, compared.after, pair_count, min_sample)
        } else {
          @result is :in_doubt and is_doubtful(compared.before, compared.after, min_sample)
        }
    }
  })
    and every cavity: Size, batch: Size, was: Rate, now: Rate {
      if @set_apart.has(batch)
          and is_pair_rate(was, before, cavity, batch)
          and is_pair_rate(now, after, cavity, batch)
          and is_worse(was, now, pair_count, min_sample) {
        any line in @lines {
          line.subject == :pair(cavity, batch) and line.comparison.change is :worse
        }
      }
    }
}

// No cavity is doubtful within any of the set-apart batches.
spec fn is_none_doubtful(
  set_apart: Set<Size>,
  before: [Outcome],
  after: [Outcome],
  min_sample: Int,
) -> Bool {
  every cavity: Size, batch: Size, was: Rate, now: Rate {
    if set_apart.has(batch)
        and is_pair_rate(was, before, cavity, batch)
        and is_pair_rate(now, after, cavity, batch) {
      not is_doubtful(was, now, min_sample)
    }
  }
}

// A flaw isn't better while a line is worse, even one within a batch, or a cavity is doubtful
// within a set-apart batch, or a cavity that had it twice lacks the sample after.
pub spec fn FlawChange.is_no_false_repair(
  self,
  before: [Outcome],
  after: [Outcome],
  cavity_count: Size,
  min_sample: Int,
) -> Bool {
  if @result is not :better { return true }
  (every line in @lines { line.comparison.change is not :worse })
    and is_none_doubtful(@set_apart, before, after, min_sample)
    and every cavity in 0..cavity_count {
      before.count(each => each.cavity == cavity and each.is_affected) < 2
        or after.count(each => each.cavity == cavity) >= min_sample
    }
}

spec fn parts_in(parts: [Outcome], group: Group) -> Int {
  opaque
  parts.count(each => each.group(group.factor).number == group.number)
}

spec fn blames_no_small_sample(verdict: Verdict, parts: [Outcome], min_sample: Int) -> Bool {
  opaque
  :follows(groups) = verdict else return true
  every group in groups { parts_in(parts, group) >= min_sample }
}

// Just the batches that either verdict blames are set apart.
spec fn FlawChange.sets_apart_the_blamed(self) -> Bool {
  every number: Size {
    batch = Group { factor: :batch, number }
    @set_apart.has(number) == (@before.verdict.blames(batch) or @after.verdict.blames(batch))
  }
}
