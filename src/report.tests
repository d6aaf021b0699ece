import ./grid { Inspection, Pose }
import ./samples { grid_of }

fn percent_of(affected: Size, inspected: Size) -> Text { percent(Rate { affected, inspected }) }

test percent_of {
  0, 7       => "0.0%"
  1, 3       => "33.3%"
  2, 3       => "66.7%"
  7, 7       => "100.0%"
  1, 5000    => "<0.1%"
  4999, 5000 => ">99.9%"
}

expect parts_text(Rate { affected: 1500, inspected: 3000 }) == "1,500 of 3,000 parts (50.0%)"

// Each run is a cavity, a batch, a number of parts, and the marks that each of them has.
fn summary_of(runs: [(Str, Str, Int, Str)]) -> Text {
  var survey = Survey.new()
  for (cavity, batch, count, picture) in runs {
    for _ in 0..count {
      view = grid_of(picture).held(Pose {})
      survey.add(Inspection { part: "{survey.parts.size}", cavity, batch, view })
    }
  }

  summary(survey, findings.find(survey, 10), 10)
}

test "a summary has the verdict, the rates behind it and the strays" {
  text = summary_of([
    ("1", "A", 9, "...... ......"),
    ("1", "A", 1, "B..... ......"),
    ("2", "A", 8, "...SS. ....S."),
    ("2", "A", 2, "...... ......"),
  ])
  expect text == """
    20 parts (11 clean) from 2 cavities and 1 batch. Minimum sample: 10.

    1. short shot at columns 4-5, rows 1-2: follows cavity 2
       8 flaws on 8 of 20 parts (40.0%)
       cavity 2: 8 of 10 parts (80.0%); the rest: 0 of 10 parts (0.0%)
    Strays that don't recur: burn.

    """
}

fn first_finding(runs: [(Str, Str, Int, Str)]) -> Text { summary_of(runs).lines()[2] }

test "a verdict that blames nothing says why" {
  expect first_finding([("1", "A", 3, "...")]) == "No flaw recurs."
  expect first_finding([("1", "A", 9, "F.."), ("2", "A", 20, "...")])
    == "1. flash at column 1, row 1: undecided, too few parts to compare cavity 1 with the rest"
  expect first_finding([("1", "A", 20, "F.."), ("2", "B", 20, "...")])
    == "1. flash at column 1, row 1: undecided, can't tell cavity from batch for cavity 1 and batch A"
  expect first_finding([("1", "A", 20, "F.."), ("2", "A", 20, "F..")])
    == "1. flash at column 1, row 1: undecided, too few parts from a second batch"
  expect first_finding([
    ("1", "A", 1, "F.."),
    ("1", "A", 1, "..F"),
    ("2", "B", 10, "..."),
    ("1", "A", 10, "..."),
  ]) == "1. flash in no one spot: no clear pattern"
}

test "a name can't send controls to the terminal" {
  expect first_finding([("\u{9b}2J", "A", 10, "F.."), ("2", "A", 10, "...")])
    .ends_with("follows cavity \u{fffd}2J")
}
