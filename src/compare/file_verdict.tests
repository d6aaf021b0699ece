import random
import ../plain_verdict
import ../samples { Counts, batch, cavity, counts_of, outcomes_from }

fn verdict_on(counts: Counts, min_sample: MinSample = 30) -> Verdict {
  judge_file(Tally.of(outcomes_from(counts), counts[0].size, counts.size), min_sample)
}

// The chance is 0.23%, which is under 1% among two cavities but not among five.
test "another file's cavities don't divide the chance" {
  expect verdict_on(counts_of("0/0 0/0 0/0 0/30 8/30")) == :follows([cavity(4)])
}

test "a file of one cavity can blame a batch, whatever cavities another file has" {
  expect verdict_on(counts_of("0/0 0/0, 0/0 0/40, 0/0 40/40")) == :follows([batch(2)])
}

test "cavities are named in the order that the file first has them" {
  expect verdict_on(counts_of("0/0 0/0 1/1, 40/40 0/80 40/40")) == :follows([cavity(2), cavity(0)])
}

test "each file's verdict agrees with the plain one" (seed: u64) {
  var rng = random.new(seed)
  for _ in 0..10 {
    counts = plain_verdict.draw_file(edit rng)
    min_sample = 1 + rng.below(60)
    expect verdict_on(counts, min_sample) == plain_verdict.judge_alone(counts, min_sample)
  }
}
