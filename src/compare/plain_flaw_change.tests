// Compares two files slowly and plainly, by NOTES.md's words. It shares nothing with
// flaw_change.stet but the test of chance.
import ../chance { Contrast }
import ../plain_verdict { stands_out, total }
import ../rates { Group, Rate }
import ../samples { Counts }
import ./flaw_change { Line, FlawChange, Result, Standing }
import ./rate_change { Change, Comparison }

// Returns each of these cavities' rates, in these batches.
fn rates_in(counts: Counts, cavities: [Size], batches: [Size]) -> List<Rate> {
  cavities.map(cavity => total(batches.map(batch => counts[batch][cavity])))
}

fn compare(before: [Rate], after: [Rate], divisor: Size, min_sample: Int) -> Comparison {
  falls = List
    .filled_by(before.size, at => Contrast { group: before[at], others: after[at] })
    .filter(each => each.group.inspected > 0 and each.others.inspected > 0)
  rises = falls.map(each => Contrast { group: each.others, others: each.group })
  var change: Change = :not_clear
  if total(before).affected >= 2 and stands_out(falls, divisor) { change = :better }
  if total(after).affected >= 2 and stands_out(rises, divisor) { change = :worse }
  if [falls, rises].any(side => side.sum(each => each.group.inspected) < min_sample) {
    change = :too_few
  }

  Comparison { before: total(before), after: total(after), change }
}

fn is_doubtful(before: Rate, after: Rate, min_sample: Int) -> Bool {
  if [before, after].all(rate => rate.inspected >= min_sample) or after.affected < 2 {
    return false
  }

  if before.inspected == 0 { return true }

  // Both rates are whole numbers of this many.
  whole = 4 * before.inspected * after.inspected
  [was, now] = [before, after].map(rate => whole * rate.affected / rate.inspected) else panic("two")
  now >= 2 * was or now >= was + whole / 4
}

pub fn decide(before: Counts, after: Counts, min_sample: Int) -> FlawChange {
  cavities: List<Size> = List.filled_by(before[0].size, number => number)
  batches: List<Size> = List.filled_by(before.size, number => number)
  files = [before, after].map(counts => Standing {
    rate: total(rates_in(counts, cavities, batches)),
    verdict: plain_verdict.judge_alone(counts, min_sample),
  })

  set_apart = batches.filter(number => files.any(file => {
    file.verdict is :follows(groups) and groups.has(Group { factor: :batch, number })
  }))

  kept = batches.filter(batch => not set_apart.has(batch))
  (was, now) = (rates_in(before, cavities, kept), rates_in(after, cavities, kept))
  all_cavities = compare(was, now, 1, min_sample)
  var lines = List<Line>()
  for number in cavities {
    comparison = compare([was[number]], [now[number]], cavities.size, min_sample)
    lines.push(Line { subject: :cavity(number), comparison })
  }

  for number in set_apart {
    comparison = compare(before[number], after[number], batches.size, min_sample)
    lines.push(Line { subject: :batch(number), comparison })
  }

  pair_count = batches.sum(batch => cavities.count(cavity => {
    before[batch][cavity].inspected + after[batch][cavity].inspected > 0
  }))

  var worse_pairs = List<Line>()
  for cavity in cavities {
    for batch in set_apart {
      comparison = compare([before[batch][cavity]], [after[batch][cavity]], pair_count, min_sample)
      if comparison.change is :worse {
        worse_pairs.push(Line { subject: :pair(cavity, batch), comparison })
      }
    }
  }

  compared = lines.map(line => line.comparison) + [all_cavities]
  changes = compared.map(each => each.change) + worse_pairs.map(line => line.comparison.change)
  is_undecided = compared.any(
    each => each.change is :too_few and total([each.before, each.after]).affected > 1
  )
    or cavities.any(cavity => {
      before.sum(row => row[cavity].affected) > 1
        and after.sum(row => row[cavity].inspected) < min_sample
    })

  var result: Result = if changes.has(:better) and changes.has(:worse) {
    :mixed
  } else if changes.has(:worse) {
    :worse
  } else if is_undecided {
    :undecided
  } else if changes.has(:better) {
    :better
  } else {
    :not_clear
  }

  var doubtful_pairs = List<Line>()
  for cavity in cavities {
    for batch in set_apart {
      (earlier, later) = (before[batch][cavity], after[batch][cavity])
      if result is :better and is_doubtful(earlier, later, min_sample) {
        comparison = compare([earlier], [later], pair_count, min_sample)
        doubtful_pairs.push(Line { subject: :pair(cavity, batch), comparison })
      }
    }
  }

  if not doubtful_pairs.is_empty() { result = :in_doubt }

  FlawChange {
    before: files[0],
    after: files[1],
    set_apart: Set.of(set_apart),
    all_cavities,
    lines: lines + worse_pairs + doubtful_pairs,
    result,
  }
}
