import random
import ../plain_verdict
import ../samples { Counts, counts_of, outcomes_from }
import ./plain_flaw_change
import ./rate_change { Change }

fn change_from(before: Counts, after: Counts, min_sample: MinSample) -> FlawChange {
  decide(outcomes_from(before), outcomes_from(after), before[0].size, before.size, min_sample)
}

fn change_of(before: Str, after: Str) -> FlawChange {
  change_from(counts_of(before), counts_of(after), 30)
}

fn result_of(before: Str, after: Str) -> Result { change_of(before, after).result }

test result_of {
  "20/40 0/40", "0/40 0/40"   => :better
  "20/40 0/40", "19/40 0/40"  => :not_clear
  "20/40 0/40", "0/40 20/40"  => :mixed
  "20/40 0/40", "20/40 20/40" => :worse
  "20/40 0/40", "0/0 20/40"   => :worse
}

test "blocking off a cavity that had the flaw twice is no repair" {
  expect result_of("20/40 0/40", "0/0 0/40") == :undecided
  expect result_of("20/40 2/40", "0/40 0/29") == :undecided
  expect result_of("20/40 2/40", "0/40 0/30") == :better
  expect result_of("20/40 1/40", "0/40 0/0") == :better
}

test "a comparison with too few parts counts its flaws before and after together" {
  expect result_of("20/40 1/9", "0/40 1/40") == :undecided
  expect result_of("20/40 0/0", "0/40 2/40") == :undecided
  expect result_of("20/40 0/0", "0/40 1/40") == :better
}

test "a bad batch that ran out is no repair, and a new one makes no cavity worse" {
  (with_bad, without) = ("0/40 0/40, 20/40 20/40", "0/40 0/40, 0/0 0/0")
  expect result_of(with_bad, without) == :undecided
  expect result_of(without, with_bad) == :undecided
  expect result_of(with_bad, "0/40 0/40, 0/40 0/40") == :better
}

// README.md gives this limit. A file of one batch has no other to blame it by.
test "a change of material that neither verdict blames reads as a repair" {
  expect result_of("20/40 20/40, 0/0 0/0", "0/0 0/0, 0/40 0/40") == :better
}

test "a cavity's flaws before and its sample after include set-apart parts" {
  before = "0/40 0/40, 20/40 20/40"
  expect result_of(before, "0/40 0/14, 0/40 0/15") == :undecided
  expect result_of(before, "0/40 0/15, 0/40 0/15") == :better
}

test "only blamed batches are set apart, and their lines go as first seen" {
  (clean, bad) = ("0/80 0/80", "40/40 40/40")
  both = change_of("{clean}, {clean}, {bad}", "{bad}, {clean}, {clean}")
  expect both.lines[2..].map(line => (line.subject, line.comparison.change))
    == [(:batch(0), :worse), (:batch(2), :better), (:pair(0, 0), :worse), (:pair(1, 0), :worse)]
  for row in ["9/9 9/9", "40/40 0/0"] {
    found = change_of("{clean}, {row}", "{clean}, {clean}")
    expect found.before.verdict.groups().has(Group { factor: :batch, number: 1 })
    expect found.set_apart.is_empty()
  }
}

// Returns the cavity and the batch of each pair whose line has this change.
fn pairs_with(change: Change, found: FlawChange) -> List<(Size, Size)> {
  found.lines.filter_map(line => match line.subject {
    :pair(cavity, batch) if line.comparison.change == change => (cavity, batch)
    else => none
  })
}

test "a cavity that gets worse within a batch that's set apart is worse" {
  (clean, bad) = ("0/40 ".repeat(5), "40/40 ".repeat(5))
  found = change_of("{clean} 0/40, {bad} 0/40", "{clean} 0/40, {clean} 40/40")
  expect found.set_apart.keys() == [1]
  expect found.after.verdict == :follows([Group { factor: :cavity, number: 5 }])
  expect pairs_with(:worse, found) == [(5, 1)] and found.result == :mixed
}

// The first batch is clean. The second is blamed, and has these rates in a sixth cavity.
fn with_sixth_cavity(before: Str, after: Str, others_after: Str = "0/40 ") -> Result {
  clean = "0/40 ".repeat(6)
  result_of("{clean}, {"30/40 ".repeat(5)} {before}", "{clean}, {others_after.repeat(5)} {after}")
}

test "within a set-apart batch, a cavity is worse only on the minimum sample, and never better" {
  expect with_sixth_cavity("0/30", "30/30") == :mixed
  expect with_sixth_cavity("0/29", "30/30") == :in_doubt
  expect with_sixth_cavity("0/30", "29/29") == :in_doubt
  expect with_sixth_cavity("0/0", "30/30") == :in_doubt
  expect with_sixth_cavity("0/40", "40/40", "30/40 ") == :worse
  expect with_sixth_cavity("40/40", "0/40", "30/40 ") == :not_clear
}

test "on too few parts, it takes two flaws and twice the rate, 25 points more or no parts before" {
  for (before, after) in [("0/0", "2/40"), ("0/9", "2/40"), ("2/20", "4/20"), ("10/20", "15/20")] {
    expect with_sixth_cavity(before, after) == :in_doubt
  }

  for (before, after) in [("0/0", "1/1"), ("0/30", "2/30"), ("2/20", "4/21"), ("10/20", "20/27")] {
    expect with_sixth_cavity(before, after) == :better
  }
}

fn doubtful_pairs_in(before: Str, after: Str) -> List<(Size, Size)> {
  pairs_with(:too_few, change_of(before, after))
}

test "doubtful cavities go by cavity and then batch, and only if the flaw would be better" {
  (clean, bad) = ("0/200 ".repeat(5), "0/9 0/0 20/40 20/40 20/40")
  before = "{bad}, {clean}, {bad}"
  mended = "2/9 2/9 0/40 0/40 0/40"
  expect doubtful_pairs_in(before, "{mended}, {clean}, {mended}")
    == [(0, 0), (0, 2), (1, 0), (1, 2)]

  // These show no clear change, are undecided anyway, and are mixed.
  same = "2/9 2/9 20/40 20/40 20/40"
  expect doubtful_pairs_in(before, "{same}, {clean}, {same}") == []
  expect doubtful_pairs_in(before, "{mended}, {clean}, {"0/0 ".repeat(5)}") == []
  expect doubtful_pairs_in(before, "{mended}, 40/200 {"0/200 ".repeat(4)}, {mended}") == []
}

// The chance is 0.097%, which passes among 10 pairs and not among 11.
test "a cavity's chance within a batch is divided among the pairs that either file has" {
  before = "0/40 0/40 0/40, 9/30 9/30 0/30, 0/1 0/1 0/0, 0/0 0/0 0/0"
  after = "0/40 0/40 0/40, 0/30 0/30 9/30, 0/0 0/1 0/1"
  expect pairs_with(:worse, change_of(before, "{after}, 0/1 0/0 0/0")) == [(2, 1)]
  expect pairs_with(:worse, change_of(before, "{after}, 0/1 0/1 0/0")) == []
}

test "cavities that are worse within batches go by cavity, and then by batch" {
  (clean, bad) = ("0/80 ".repeat(4), "20/40 ".repeat(4))
  moved = "20/40 40/40 20/40 40/40"
  found = change_of("{bad}, {clean}, {bad}, {clean}", "{moved}, {clean}, {moved}, {clean}")
  expect pairs_with(:worse, found) == [(1, 0), (1, 2), (3, 0), (3, 2)]
}

// Half of the time, the parts after are those before, with some pairs mended or hardly run.
fn draw_after(before: Counts, edit rng: random.Rng) -> Counts {
  if rng.below(2) == 0 { return plain_verdict.draw_file(edit rng) }
  before.map(row => row.map(rate => match rng.below(8) {
    0 => rate
    1 => Rate { inspected: min(rate.inspected, 1) }
    else => Rate { ..rate, affected: 0 }
  }))
}

test "each flaw's change agrees with the plain one" (seed: u64) {
  var rng = random.new(seed)
  for _ in 0..10 {
    before = plain_verdict.draw_file(edit rng)
    after = draw_after(before, edit rng)
    min_sample = 1 + rng.below(40)
    expect change_from(before, after, min_sample)
      == plain_flaw_change.decide(before, after, min_sample)
  }
}

test "a change agrees with the plain one when the same pairs get new rates" (seed: u64) {
  var rng = random.new(seed)
  for _ in 0..10 {
    before = plain_verdict.draw_file(edit rng)
    after = before.map(row => row.map(rate => {
      Rate { ..rate, affected: rate.inspected * rng.below(5) / 4 }
    }))

    min_sample = 1 + rng.below(20)
    expect change_from(before, after, min_sample)
      == plain_flaw_change.decide(before, after, min_sample)
  }
}

// This doesn't look at the rules. The flaw is mended everywhere, but for one cavity in one batch.
test "a flaw isn't better if a cavity goes from none to all in any batch" (seed: u64) {
  var rng = random.new(seed)
  (cavities, batches) = (3 + rng.below(6), 2 + rng.below(3))
  (broken, bad_batch, size) = (rng.below(cavities), rng.below(batches), 30 + rng.below(30))
  files = [false, true].map(is_after => List.filled_by(batches, batch => {
    List.filled_by(cavities, cavity => {
      is_bad = batch == bad_batch and (cavity == broken) == is_after
      Rate { affected: if is_bad { size } else { 0 }, inspected: size }
    })
  }))

  found = change_from(files[0], files[1], 1 + rng.below(30))
  expect found.result is :mixed | :worse

  // With under six cavities, the flawed ones lead the batch, so it's withheld and not set apart.
  expect pairs_with(:worse, found) == if cavities >= 6 { [(broken, bad_batch)] } else { [] }
}

// This doesn't look at the rules either. The cavity may have few parts of the bad batch, or be new
// to it.
test "a flaw isn't better if a cavity goes to all in a mended batch, on any sample" (seed: u64) {
  var rng = random.new(seed)
  others = 3 + rng.below(4)
  clean = "0/40 ".repeat(others)
  (was, now) = ([0, 1, 12, 29, 30, 50][rng.below(6)], [2, 3, 12, 29, 30, 50][rng.below(6)])
  found = change_of(
    "{clean} 0/40, {"20/40 ".repeat(others)} 0/{was}",
    "{clean} 0/40, {clean} {now}/{now}",
  )
  expect found.set_apart.keys() == [1]

  // A large bad cavity can keep the batch's own line from being better.
  expect found.result == match (min(was, now) < 30, found.lines[others + 1].comparison.change) {
    (true, :better) => :in_doubt
    (true, _) => :not_clear
    (false, :better) => :mixed
    (false, _) => :worse
  }
}

// This doesn't look at the rules. Each cavity keeps its rate, and only runs more, less or not at
// all.
test "changing how much each cavity runs is never better or worse" (seed: u64) {
  var rng = random.new(seed)
  quarters = List.filled_by(2 + rng.below(4), _ => rng.below(5))
  files = List.filled_by(2, _ => List.filled_by(quarters.size, cavity => {
    fours = max([0, 1, 10, 100][rng.below(4)], Int(cavity == 0))
    Rate { affected: fours * quarters[cavity], inspected: fours * 4 }
  }))

  expect change_from([files[0]], [files[1]], 1 + rng.below(40)).result is :undecided | :not_clear
}
