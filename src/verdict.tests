import random
import ./plain_verdict
import ./rates { Outcome }
import ./samples { Counts, batch, cavity, counts_of, outcomes_from }

fn tally_of(outcomes: [Outcome]) -> Tally {
  cavities = Set.of(outcomes.map(each => each.cavity)).size
  Tally.of(outcomes, cavities, Set.of(outcomes.map(each => each.batch)).size)
}

fn tally_from(counts: Counts) -> Tally { tally_of(outcomes_from(counts)) }

fn verdict_on(rows: Str, min_sample: MinSample) -> Verdict {
  judge(tally_from(counts_of(rows)), min_sample).verdict
}

test "a flaw follows a cavity, a batch, both or every part" {
  expect verdict_on("0/20 15/20 1/20, 1/20 17/20 0/20", 30) == :follows([cavity(1)])
  expect verdict_on("0/20 1/20 1/20, 12/20 14/20 9/20", 30) == :follows([batch(1)])
  expect verdict_on("0/20 0/20 0/20, 0/20 0/20 18/20", 30) == :follows([cavity(2)])
  expect verdict_on("0/20 0/20 8/20, 8/20 8/20 20/20", 30) == :follows([cavity(2), batch(1)])
  expect verdict_on("30/30 0/30 30/30 0/30", 30) == :follows([cavity(0), cavity(2)])
  expect verdict_on("20/20 20/20 20/20, 20/20 20/20 20/20", 30) == :every_part
  expect verdict_on("4/20 6/20 3/20, 5/20 2/20 7/20", 30) == :every_part
}

test "a cavity is blamed at the minimum sample, and not one part below it" {
  expect verdict_on("30/30 0/30", 30) == :follows([cavity(0)])
  expect verdict_on("29/29 0/500", 30) == :too_few([cavity(0)])
  expect verdict_on("500/500 0/29", 30) == :too_few([cavity(0)])

  // Only 10 of its 110 parts were molded beside another cavity's.
  expect verdict_on("10/10 0/100, 100/100 0/0", 30) == :too_few([cavity(0)])
}

test "a batch isn't blamed on too few parts either" {
  expect verdict_on("0/50 0/50, 10/10 10/10", 30) == :too_few([batch(1)])
}

test "a cavity that ran more parts isn't blamed for having more flaws" {
  expect verdict_on("100/1000 3/30 3/30, 100/1000 3/30 3/30", 30) == :every_part
}

test "a cavity that ran most of a bad batch isn't blamed, nor the reverse" {
  expect verdict_on("72/90 8/10, 0/10 0/90", 30) == :follows([batch(0)])
  expect verdict_on("72/90 0/10, 8/10 0/90", 30) == :follows([cavity(0)])
}

test "a cavity and a batch that only ran together can't be told apart" {
  expect verdict_on("40/40 0/0 0/0, 0/0 0/40 0/40", 30) == :entangled([cavity(0), batch(0)])
}

test "a batch needs the minimum sample on both sides without the cavity that leads it" {
  expect verdict_on("0/40 0/30, 40/40 10/30", 30) == :follows([cavity(0), batch(1)])
  expect verdict_on("0/40 0/30, 40/40 10/29", 30) == :follows([cavity(0)])
  expect verdict_on("0/40 0/29, 40/40 10/30", 30) == :follows([cavity(0)])
}

test "a single flaw outside the leading cavity doesn't blame a batch" {
  expect verdict_on("0/40 0/9000, 40/40 1/30", 30) == :follows([cavity(0)])
  expect verdict_on("0/40 0/9000, 40/40 2/30", 30) == :follows([cavity(0), batch(1)])
}

test "a batch that's too small to blame isn't looked into" {
  expect judge(tally_from(counts_of("0/14 0/14, 14/14 0/14")), 30) == Judgment {
    verdict: :too_few([cavity(0), batch(1)]),
    withheld: [],
    too_few: [cavity(0), batch(1)],
    flares: [Flare { cavity: 0, batch: 1 }],
  }
}

test "a small difference, a few flaws or a single one blame nothing" {
  expect verdict_on("1900/5000 1000/5000, 1900/5000 1000/5000", 30) == :every_part
  expect verdict_on("2000/5000 1000/5000, 2000/5000 1000/5000", 30) == :follows([cavity(0)])
  expect verdict_on("2/20 0/20, 1/20 0/20", 30) == :no_pattern
  expect verdict_on("1/1 0/1000, 0/0 0/1000", 1) == :no_pattern
}

// In floating point, each of these sums falls just short.
test "exactly twice, or exactly 25 points, counts over batches of uneven sizes" {
  expect verdict_on("30/100 34/200, 29/100 25/200", 30) == :follows([cavity(0)])
  expect verdict_on("29/100 34/200, 29/100 25/200", 30) == :no_pattern  // It flares in the second.
  expect verdict_on("29/100 30/200, 30/100 31/200", 30) == :every_part
  expect verdict_on("76/100 184/400, 146/200 204/400", 30) == :follows([cavity(0)])
  expect verdict_on("76/100 185/400, 146/200 204/400", 30) == :entangled([cavity(0)])
}

test "a batch stands out by 25 points too, and so does a cavity that leads one" {
  expect verdict_on("33/60 33/60, 57/60 57/60", 30) == :follows([batch(1)])
  expect judge(tally_from(counts_of("30/60 30/60, 33/60 60/60")), 30).withheld
    == [Withheld { batch: batch(1), leaders: [cavity(1)] }]
}

test "one that's spared can put each of the others 25 points above the rest" {
  expect verdict_on("20/20 20/20 20/20 1/20, 20/20 20/20 20/20 0/20", 30)
    == :follows([cavity(0), cavity(1), cavity(2)])
  expect verdict_on("20/20 20/20, 20/20 20/20, 20/20 20/20, 0/20 0/20", 30)
    == :follows([batch(0), batch(1), batch(2)])
}

// The last cavity's 8% is under half of the 18% beside it, but not of the others' 14% overall.
test "every part isn't said if one was spared in the batches, or the cavities, that it shared" {
  expect verdict_on("50/500 50/500 50/500 0/0, 90/500 90/500 90/500 40/500", 30) == :no_pattern
  expect verdict_on("50/500 90/500, 50/500 90/500, 50/500 90/500, 0/0 40/500", 30) == :no_pattern
}

test "a cavity that broke in one of many batches doesn't pass as every part" {
  rows = "{"4/20 ".repeat(8)}, ".repeat(11) + "4/20 4/20 20/20 {"4/20 ".repeat(5)}"
  expect verdict_on(rows, 30) == :no_pattern
}

fn flares_in(rows: Str) -> List<Flare> { judge(tally_from(counts_of(rows)), 30).flares }

test "a flare needs two parts with the flaw and others beside them, but no minimum sample" {
  expect flares_in("2/2 0/1000") == [Flare { cavity: 0, batch: 0 }]
  expect flares_in("1/1 0/1000") == []
  expect flares_in("0/40 0/40, 40/40 0/0") == []
}

// The chance is 1 in 351, which is under 1% among three pairs but not among four.
test "a flare's chance is divided among just the pairs that have parts" {
  expect flares_in("2/2 0/25, 0/9 0/0") == [Flare { cavity: 0, batch: 0 }]
  expect flares_in("2/2 0/25, 0/9 0/1") == []
}

test "a batch isn't blamed for a cavity that ran it alone, or made a few of its parts" {
  expect verdict_on("0/40 0/40, 0/0 40/40", 30) == :entangled([cavity(1), batch(1)])
  rows = "0/4 0/4 2/4 {"0/4 ".repeat(5)}" + ", {"0/4 ".repeat(8)}".repeat(99)
  expect verdict_on(rows, 30) == :entangled([cavity(2), batch(0)])
}

test "one that has too few parts is listed beside one that's blamed, but isn't blamed" {
  expect verdict_on("0/100 0/100 100/100 29/29", 30) == :follows([cavity(2)])
  expect judge(tally_from(counts_of("0/100 0/100 100/100 29/29")), 30).too_few == [cavity(3)]
}

test "every part isn't said if one stands out by a single flaw" {
  expect verdict_on("1/1 1/2000 0/2000, 0/0 0/2000 1/2000", 30) == :no_pattern
}

test "every part isn't said if some were spared, or if there's nothing to compare" {
  expect verdict_on("{"20/20 ".repeat(5)} 1/20, {"20/20 ".repeat(5)} 0/20", 30) == :no_pattern
  expect verdict_on("{"20/20 20/20, ".repeat(5)} 0/20 0/20", 30) == :no_pattern
  expect verdict_on("2/20 1/20 0/20, 1/20 2/20 0/20", 30) == :no_pattern
  expect verdict_on("2/20 1/20, 0/20 0/20", 30) == :no_pattern
  expect verdict_on("40/40 40/40", 30) == :too_narrow(:batch)
  expect verdict_on("40/40 40/40, 15/15 14/14", 30) == :too_narrow(:batch)
  expect verdict_on("40/40 40/40, 15/15 15/15", 30) == :every_part
  expect verdict_on("40/40, 40/40", 30) == :too_narrow(:cavity)
}

// Cavity 0 runs most of batch 0. `percent` gives a part's chance of the flaw.
fn blames_in_200_surveys(percent: fn(Size, Size) -> Int) -> List<Group> {
  var rng = random.new(1), blamed = List<Group>()
  for _ in 0..200 {
    var outcomes = List<Outcome>()
    for at in 0..400 {
      cavity_number = at % 4
      batch_number = if cavity_number == 0 and at % 3 > 0 { 0 } else { at % 5 }
      is_affected = rng.below(100) < percent(cavity_number, batch_number)
      outcomes.push(Outcome { cavity: cavity_number, batch: batch_number, is_affected })
    }

    if judge(tally_of(outcomes), 30).verdict is :follows(groups) { blamed.extend(groups) }
  }

  blamed
}

// Cavities and batches may each raise a false alarm in 1% of surveys, which makes 4 in 200.
test "in simulated surveys, the cause is found and the innocent are seldom blamed" {
  expect blames_in_200_surveys((_, _) => 10).size <= 4

  bad_batch = blames_in_200_surveys((_, number) => if number == 0 { 60 } else { 5 })
  expect bad_batch.count(group => group == batch(0)) == 200 and bad_batch.size <= 204

  bad_cavity = blames_in_200_surveys((number, _) => if number == 0 { 60 } else { 5 })
  expect bad_cavity.count(group => group == cavity(0)) == 200 and bad_cavity.size <= 204
}

test "a blamed batch has the flaw in cavities that don't lead it" (seed: u64) {
  var rng = random.new(seed)
  for _ in 0..20 {
    counts = plain_verdict.draw_counts(edit rng)
    :follows(groups) = judge(tally_from(counts), 1 + rng.below(30)).verdict else continue
    for blamed in groups.filter(group => group.factor is :batch) {
      var elsewhere = 0
      for number, rate in counts[blamed.number] {
        if not plain_verdict.leads(counts, number, blamed.number) { elsewhere += rate.affected }
      }

      expect elsewhere >= 2
    }
  }
}

// Other cavities may have run little or none of the batch, so this doesn't ask who stands out.
test "a blamed batch has the flaw in two or more cavities" (seed: u64) {
  var rng = random.new(seed)
  for _ in 0..20 {
    counts = plain_verdict.draw_counts(edit rng)
    :follows(groups) = judge(tally_from(counts), 1 + rng.below(30)).verdict else continue
    for blamed in groups.filter(group => group.factor is :batch) {
      expect counts[blamed.number].count(rate => rate.affected > 0) >= 2
    }
  }
}

test "a flaw never follows every part while one stands out or flares" (seed: u64) {
  var rng = random.new(seed)
  for _ in 0..20 {
    counts = plain_verdict.draw_counts(edit rng)
    if judge(tally_from(counts), 1 + rng.below(30)).verdict is :every_part {
      expect not plain_verdict.any_stands_out(counts)
      expect plain_verdict.flares(counts) == []
    }
  }
}

// This doesn't look at the rule. The flaw is as common everywhere else, and no cavity's or batch's
// own rate need move much.
test "a cavity that goes bad for one batch never passes as every part" (seed: u64) {
  var rng = random.new(seed)
  (cavities, batches, size) = (2 + rng.below(9), 2 + rng.below(20), 20 + rng.below(20))
  usual = Rate { affected: rng.below(size / 3), inspected: size }
  var counts = List.filled(batches, List.filled(cavities, usual))
  counts[rng.below(batches)][rng.below(cavities)] = Rate { affected: size, inspected: size }
  expect judge(tally_from(counts), 1 + rng.below(60)).verdict is not :every_part
}

test "each judgment agrees with the plain one" (seed: u64) {
  var rng = random.new(seed)
  for _ in 0..20 {
    counts = plain_verdict.draw_counts(edit rng)
    min_sample = 1 + rng.below(60)
    expect judge(tally_from(counts), min_sample) == plain_verdict.judge(counts, min_sample)
  }
}

test "every part needs the flaw in batches that made more than half of the parts" {
  showing = "1/20 1/20, 1/20 1/20, 0/20 0/20"
  expect verdict_on("{showing}, 0/20 0/19", 30) == :every_part
  expect verdict_on("{showing}, 0/20 0/20", 30) == :no_pattern
}
