import random
import ./plain_verdict
import ./surveys { Made, Run, in_runs, survey_of, with_counts }

fn percent_of(affected: Size, inspected: Size) -> Text { percent(Rate { affected, inspected }) }

fn summary_of(parts: [Made], min_sample: MinSample = 30) -> Text {
  survey = survey_of(parts)
  summary(survey, findings.find(survey, min_sample), min_sample)
}

fn first_finding(runs: [Run]) -> Text { summary_of(in_runs(runs), 10).lines()[2] }

// Eight cavities make 20 parts from each of 12 batches. `affected` is given a cavity and a batch,
// counted from 1.
fn twelve_batches(affected: fn(Int, Int) -> Int) -> Text {
  rows = List.filled_by(12, batch => {
    List.filled_by(8, cavity => "{affected(cavity + 1, batch + 1)}/20").join(" ")
  })

  rows.join(", ")
}

fn label(group: Group) -> Text {
  if group.factor is :cavity { "cavity {group.number + 1}" } else { "batch B{group.number + 1}" }
}

test percent_of {
  0, 7       => "0.0%"
  1, 3       => "33.3%"
  2, 3       => "66.7%"
  7, 7       => "100.0%"
  1, 5000    => "<0.1%"
  4999, 5000 => ">99.9%"
}

expect parts_text(Rate { affected: 1500, inspected: 3000 }) == "1,500 of 3,000 parts (50.0%)"

test "a summary has the verdict, the rates behind it and the strays" {
  text = summary_of(
    in_runs([
      ("1", "A", 9, "...... ......"),
      ("1", "A", 1, "B..... ......"),
      ("2", "A", 8, "...SS. ....S."),
      ("2", "A", 2, "...... ......"),
    ]),
    10,
  )
  expect text == """
    20 parts (11 clean) from 2 cavities and 1 batch. Minimum sample: 10.

    1. short shot at columns 4-5, rows 1-2: follows cavity 2
       8 flaws on 8 of 20 parts (40.0%)
       cavity 2: 8 of 10 parts (80.0%); the rest: 0 of 10 parts (0.0%)
    Strays that don't recur: burn.

    """
}

test "a verdict that blames nothing says why" {
  expect first_finding([("1", "A", 3, "...")]) == "No flaw recurs."
  expect first_finding([("1", "A", 9, "F.."), ("2", "A", 20, "...")])
    == "1. flash at column 1, row 1: undecided, too few parts to compare cavity 1 with the rest"
  expect first_finding([("1", "A", 20, "F.."), ("2", "B", 20, "...")])
    == "1. flash at column 1, row 1: undecided, can't tell cavity from batch for cavity 1 and batch A"
  expect first_finding([("1", "A", 20, "F.."), ("2", "A", 20, "F..")])
    == "1. flash at column 1, row 1: undecided, too few parts from a second batch"
  expect first_finding([
    ("1", "A", 1, "F.."),
    ("1", "A", 1, "..F"),
    ("2", "B", 10, "..."),
    ("1", "A", 10, "..."),
  ]) == "1. flash in no one spot: no clear pattern"
}

test "a name can't send controls to the terminal" {
  expect first_finding([("\u{9b}2J", "A", 10, "F.."), ("2", "A", 10, "...")])
    .ends_with("follows cavity \u{fffd}2J")
}

test "a batch isn't blamed for a flaw on a few parts from one cavity" {
  rows = "{"0/14 ".repeat(8)}, 0/14 0/14 14/14 {"0/14 ".repeat(5)}"
  expect summary_of(with_counts([("F", rows)])) == """
    224 parts (210 clean) from 8 cavities and 2 batches. Minimum sample: 30.

    1. flash at column 1, row 1: undecided, too few parts to compare cavity 3 with the rest
       14 flaws on 14 of 224 parts (6.3%)
       cavity 3: 14 of 28 parts (50.0%); the rest: 0 of 196 parts (0.0%)
       batch B2 isn't blamed: too little evidence outside cavity 3

    """
}

test "a batch is blamed beside a cavity only if the other cavities show it too" {
  expect summary_of(with_counts([
    ("F", "0/20 0/20 0/20 0/20, 0/20 0/20 0/20 0/20, 0/20 0/20 0/20 0/20, 0/20 0/20 12/20 0/20"),
    ("Y", "8/20 1/20 1/20 1/20, 20/20 8/20 8/20 8/20, 8/20 1/20 1/20 1/20, 8/20 1/20 1/20 1/20"),
    ("P", "0/20 0/20 0/20 0/20, 0/20 0/20 0/20 0/20, 6/20 6/20 6/20 6/20, 0/20 0/20 0/20 0/20"),
  ])) == """
    320 parts (217 clean) from 4 cavities and 4 batches. Minimum sample: 30.

    1. splay at column 2, row 1: follows cavity 1 and batch B2
       77 flaws on 77 of 320 parts (24.1%)
       cavity 1: 44 of 80 parts (55.0%); the rest: 33 of 240 parts (13.8%)
       batch B2: 44 of 80 parts (55.0%); the rest: 33 of 240 parts (13.8%)
    2. black speck at column 3, row 1: follows batch B3
       24 flaws on 24 of 320 parts (7.5%)
       batch B3: 24 of 80 parts (30.0%); the rest: 0 of 240 parts (0.0%)
    3. flash at column 1, row 1: follows cavity 3
       12 flaws on 12 of 320 parts (3.8%)
       cavity 3: 12 of 80 parts (15.0%); the rest: 0 of 240 parts (0.0%)
       batch B4 isn't blamed: too little evidence outside cavity 3

    """
}

test "a cavity that broke in the last of many batches can't be told from that batch" {
  rows = "1/10 1/10 1/10 1/10, ".repeat(11) + "1/10 1/10 10/10 1/10"
  expect summary_of(with_counts([("B", rows)])) == """
    480 parts (423 clean) from 4 cavities and 12 batches. Minimum sample: 30.

    1. burn at column 1, row 1: undecided, can't tell cavity from batch for cavity 3 and batch B12
       57 flaws on 57 of 480 parts (11.9%)
       cavity 3: 21 of 120 parts (17.5%); the rest: 36 of 360 parts (10.0%)
       batch B12: 13 of 40 parts (32.5%); the rest: 44 of 440 parts (10.0%)
       batch B12 isn't blamed: too little evidence outside cavity 3

    """
}

test "withheld batches and their leading cavities are each named once, as first seen" {
  usual = "1/10 1/10 1/10 1/10 1/10 1/10, ".repeat(40)
  rows = usual + "2/20 2/20 2/20 2/20 20/20 2/20, 2/20 2/20 20/20 2/20 20/20 2/20"
  text = summary_of(with_counts([("B", rows)]))
  lines = text.lines()
  expect lines[2].ends_with("batch for cavity 3 and cavity 5 and batch B41 and batch B42")
  expect lines[8..] == [
    "   batch B41 isn't blamed: too little evidence outside cavity 5",
    "   batch B42 isn't blamed: too little evidence outside cavity 3 and cavity 5",
  ]
}

test "a cavity stands out from a flaw that's common in the others" {
  expect summary_of(with_counts([
    ("K", "33/60 33/60 57/60 33/60, 33/60 33/60 57/60 33/60"),
    ("W", "30/60 45/60 30/60 30/60, 30/60 45/60 30/60 30/60"),
    ("L", "30/60 45/60 30/60 30/60, 30/60 44/60 30/60 30/60"),
    ("F", "57/60 57/60 57/60 33/60, 57/60 57/60 57/60 33/60"),
    ("V", "60/60 56/60 56/60 56/60, 60/60 56/60 56/60 56/60"),
  ])) == """
    480 parts (20 clean) from 4 cavities and 2 batches. Minimum sample: 30.

    1. void at column 5, row 1: follows every part, whatever its cavity or batch
       456 flaws on 456 of 480 parts (95.0%)
    2. flash at column 4, row 1: no clear pattern
       408 flaws on 408 of 480 parts (85.0%)
    3. sink mark at column 1, row 1: follows cavity 3
       312 flaws on 312 of 480 parts (65.0%)
       cavity 3: 114 of 120 parts (95.0%); the rest: 198 of 360 parts (55.0%)
    4. weld line at column 2, row 1: follows cavity 2
       270 flaws on 270 of 480 parts (56.3%)
       cavity 2: 90 of 120 parts (75.0%); the rest: 180 of 360 parts (50.0%)
    5. flow mark at column 3, row 1: no clear pattern
       269 flaws on 269 of 480 parts (56.0%)
       cavity 2 in batch B1: 45 of 60 parts (75.0%); the rest of that batch: 90 of 180 parts (50.0%)

    """
}

test "a cavity that flares in a batch has a line, unless the verdict names it" {
  flash = twelve_batches((cavity, batch) => if (cavity, batch) == (3, 12) { 20 } else { 4 })
  sink_marks = twelve_batches((cavity, batch) => match (cavity, batch) {
    (1, _) | (6, 2) | (5, 4) | (5, 9) => 13
    else => 1
  })

  // 13 of 20 flares, and 12 of 20 is just too likely among 96 pairs.
  weld_lines = twelve_batches((cavity, batch) => match (cavity, batch) {
    (7, 5) => 13
    (2, 8) => 12
    else => 4
  })

  flow_marks = twelve_batches((cavity, batch) => if (cavity, batch) == (2, 8) { 12 } else { 4 })
  text =
    summary_of(with_counts([("F", flash), ("K", sink_marks), ("W", weld_lines), ("L", flow_marks)]))
  expect text == """
    1,920 parts (1,368 clean) from 8 cavities and 12 batches. Minimum sample: 30.

    1. weld line at column 3, row 1: no clear pattern
       401 flaws on 401 of 1,920 parts (20.9%)
       cavity 7 in batch B5: 13 of 20 parts (65.0%); the rest of that batch: 28 of 140 parts (20.0%)
    2. flash at column 1, row 1: no clear pattern
       400 flaws on 400 of 1,920 parts (20.8%)
       cavity 3 in batch B12: 20 of 20 parts (100.0%); the rest of that batch: 28 of 140 parts (20.0%)
    3. flow mark at column 4, row 1: follows every part, whatever its cavity or batch
       392 flaws on 392 of 1,920 parts (20.4%)
    4. sink mark at column 2, row 1: follows cavity 1
       276 flaws on 276 of 1,920 parts (14.4%)
       cavity 1: 156 of 240 parts (65.0%); the rest: 120 of 1,680 parts (7.1%)
       cavity 5 in batch B4: 13 of 20 parts (65.0%); the rest of that batch: 19 of 140 parts (13.6%)
       cavity 5 in batch B9: 13 of 20 parts (65.0%); the rest of that batch: 19 of 140 parts (13.6%)
       cavity 6 in batch B2: 13 of 20 parts (65.0%); the rest of that batch: 19 of 140 parts (13.6%)

    """
}

test "a batch is withheld if one cavity has all its flaws, but not if two share them" {
  expect summary_of(with_counts([
    ("B", "0/100 0/100 0/100 0/29, 0/0 40/40 0/0 0/0, 0/10 0/10 0/10 0/0"),
    ("Y", "0/100 0/100 0/100 0/29, 0/0 0/40 0/0 0/0, 3/10 0/10 0/10 0/0"),
    ("V", "0/100 0/100 0/100 0/29, 0/0 0/40 0/0 0/0, 2/10 2/10 0/10 0/0"),
  ])) == """
    399 parts (354 clean) from 4 cavities and 3 batches. Minimum sample: 30.

    1. burn at column 1, row 1: undecided, can't tell cavity from batch for cavity 2 and batch B2
       40 flaws on 40 of 399 parts (10.0%)
       cavity 2: 40 of 150 parts (26.7%); the rest: 0 of 249 parts (0.0%)
       batch B2: 40 of 40 parts (100.0%); the rest: 0 of 359 parts (0.0%)
       batch B2 isn't blamed: too little evidence outside cavity 2
    2. void at column 3, row 1: follows batch B3
       4 flaws on 4 of 399 parts (1.0%)
       batch B3: 4 of 30 parts (13.3%); the rest: 0 of 369 parts (0.0%)
    3. splay at column 2, row 1: undecided, can't tell cavity from batch for cavity 1 and batch B3
       3 flaws on 3 of 399 parts (0.8%)
       cavity 1: 3 of 110 parts (2.7%); the rest: 0 of 289 parts (0.0%)
       batch B3: 3 of 30 parts (10.0%); the rest: 0 of 369 parts (0.0%)
       batch B3 isn't blamed: too little evidence outside cavity 1

    """
}

test "a survey of one cavity can blame a batch" {
  expect summary_of(with_counts([("Y", "0/30, 12/30")])) == """
    60 parts (48 clean) from 1 cavity and 2 batches. Minimum sample: 30.

    1. splay at column 1, row 1: follows batch B2
       12 flaws on 12 of 60 parts (20.0%)
       batch B2: 12 of 30 parts (40.0%); the rest: 0 of 30 parts (0.0%)

    """
}

test "a cavity with too few parts is named beside one that's blamed" {
  rows = "0/100 0/100 100/100 29/29, 0/0 0/40 0/0 0/0, 0/10 0/10 10/10 0/0"
  expect summary_of(with_counts([("F", rows)])) == """
    399 parts (260 clean) from 4 cavities and 3 batches. Minimum sample: 30.

    1. flash at column 1, row 1: follows cavity 3
       139 flaws on 139 of 399 parts (34.8%)
       cavity 3: 110 of 110 parts (100.0%); the rest: 29 of 289 parts (10.0%)
       cavity 4 isn't blamed: too few parts to compare, 29 of 29 parts (100.0%)

    """
}

// Cavity 1 is always bad, and so are cavity 4 and B1, which are small. Cavity 2 breaks in B3, and
// cavity 3 in B4. Many other batches keep either from moving its own rate much.
test "withheld batches come first, then those with too few parts, and then the other flares" {
  odd = "5/5 5/5 5/5 1/1 5/5, 10/20 2/20 2/20 9/9 2/20, 5/10 40/40 1/10 0/0 1/10"
  rows = "{odd}, 20/40 4/40 10/10 0/0 4/40" + ", 10/20 2/20 2/20 0/0 2/20".repeat(40)
  expect summary_of(with_counts([("F", rows)])).lines()[4..] == [
    "   cavity 1: 440 of 875 parts (50.3%); the rest: 331 of 2,635 parts (12.6%)",
    "   batch B3 isn't blamed: too little evidence outside cavity 2",
    "   cavity 4 isn't blamed: too few parts to compare, 10 of 10 parts (100.0%)",
    "   batch B1 isn't blamed: too few parts to compare, 21 of 21 parts (100.0%)",
    "   cavity 3 in batch B4: 10 of 10 parts (100.0%); the rest of that batch: 28 of 120 parts (23.3%)",
  ]
}

test "each suspect has a line, and a flare has one just if its cavity has no other" (seed: u64) {
  var rng = random.new(seed)
  for _ in 0..5 {
    counts = plain_verdict.draw_counts(edit rng)
    rows = counts.map(row => row.map(rate => "{rate.affected}/{rate.inspected}").join(" "))
    text = summary_of(with_counts([("F", rows.join(", "))]))
    flare_lines = text.lines().filter(line => line.contains("the rest of that batch"))
    other_lines = text.lines().filter(line => not flare_lines.has(line))
    for group in plain_verdict.suspects(counts) {
      expect other_lines.any(line => line.starts_with("   {label(group)}"))
    }

    expected = plain_verdict.flares(counts)
      .filter(flare => not other_lines.any(line => line.contains("cavity {flare.cavity + 1}")))
      .map(flare => "   cavity {flare.cavity + 1} in batch B{flare.batch + 1}")
    expect flare_lines.map(line => copy line.cut(':').0) == expected
  }
}
