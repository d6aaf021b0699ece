import ./surveys { Run, in_runs, survey_of }

fn maps_of(runs: [Run], draws_all: Bool = false) -> Text {
  survey = survey_of(in_runs(runs))
  draw(survey, findings.find(survey, 10)[0], draws_all)
}

test shade {
  0, 50  => "."
  4, 50  => "+"
  5, 50  => "1"
  49, 50 => "9"
  50, 50 => "#"
}

test "each map is shaded by its own parts, clean ones included, and shows only this flaw" {
  text = maps_of([
    ("10", "A", 6, "SS.... ......"),
    ("10", "樹脂", 2, "S..... ......"),
    ("10", "樹脂", 2, "...... ......"),
    ("2", "A", 4, "...... .....F"),
    ("2", "樹脂", 6, "...... ......"),
  ])
  expect text == """
    Showing columns 1-6, rows 1-2.

    all parts
    8/20 40.0%
    4 3 . . . .
    . . . . . .

    cavity 2       cavity 10
    0/10 0.0%      8/10 80.0%
    . . . . . .    8 6 . . . .
    . . . . . .    . . . . . .

    batch A        batch 樹脂
    6/10 60.0%     2/10 20.0%
    6 6 . . . .    2 . . . . .
    . . . . . .    . . . . . .

    """
}

test "a long side is cropped to the flaw" {
  text = maps_of([("1", "A", 2, "{".".repeat(38)}S.")])
  expect text.starts_with("Showing columns 37-40, row 1.\n\nall parts\n2/2 100.0%\n. . # .\n")
}

test "many batches share a map, but never one that's blamed" {
  var runs: List<Run> = List.filled_by(12, n => ("1", "B{n}", 20, "..."))
  runs.push(("1", "B11", 20, "S.."))

  // These have higher rates than B11, on one part each.
  for n in 0..8 { runs.push(("1", "T{n}", 1, "S..")) }

  text = maps_of(runs)
  expect text.contains("batch B11") and text.contains("batch T5") and not text.contains("batch T6")
  expect text.contains("13 other batches") and text.contains("2/222 0.9%")
  expect text.lines().all(line => line.size <= page_width)

  every_map = maps_of(runs, draws_all: true)
  expect every_map.count("batch ") == 20 and not every_map.contains("other")
}

test "many cavities share a map too, but a last one isn't pooled by itself" {
  one_bad: List<Run> =
    List.filled_by(16, n => ("{n + 1}", "A", 10, if n == 15 { "S.." } else { "..." }))
  expect maps_of(one_bad).contains("cavity 16") and maps_of(one_bad).contains("9 other cavities")

  // Eight small cavities each stand out from one large, clean one.
  var runs: List<Run> = List.filled_by(8, n => ("{n + 1}", "A", 10, "S.."))
  runs.push(("9", "A", 500, "..."))
  expect maps_of(runs).count("cavity ") == 9
}

test "a side of 32 cells is drawn whole, and one of 33 is cropped" {
  expect maps_of([("1", "A", 2, "S{".".repeat(31)}")]).starts_with("Showing columns 1-32, row 1.")
  expect maps_of([("1", "A", 2, "S{".".repeat(32)}")]).starts_with("Showing columns 1-3, row 1.")
}

test "8 batches each get a map, and 9 don't" {
  runs: List<Run> = List.filled_by(9, n => ("1", "B{n}", 2, "S.."))
  expect maps_of(runs[..8]).count("batch B") == 8
  expect maps_of(runs).count("batch B") == 7 and maps_of(runs).contains("2 other batches")
}
