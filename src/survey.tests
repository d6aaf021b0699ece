import ./grid { Pose }
import ./samples { Drawing, Tap, areas_of, grid_of }

fn inspected(part: Str, cavity: Str, picture: Str, pose: Pose = Pose {}) -> Inspection {
  Inspection { part, cavity, batch: "B", view: grid_of(picture).held(pose) }
}

test "parts come into one view however they were held" (pose: Pose) {
  var survey = Survey.new()
  survey.add(inspected("a", "1", "SS. ..K"))
  survey.add(inspected("b", "1", "SS. ..K", pose))
  expect survey.shape == Shape { width: 3, height: 2 }
  expect survey.parts[0].flaws.size == 2 and survey.parts[1] == survey.parts[0]
}

// Returns the flaws of a part with these upright marks, which was held in this pose.
fn flaws_left(picture: Str, ignored: Str, pose: Pose = Pose {}) -> List<Flaw> {
  var survey = Survey.new(areas_of(ignored))
  survey.add(inspected("a", "1", picture, pose))
  survey.parts[0].flaws
}

test "every kind of mark is left out of an area of the upright part" (pose: Pose) {
  expect flaws_left("KSFF .B.V", "2-3,1 2,1-2", pose) == flaws_left("K..F ...V", "")
  expect flaws_left(".SF. .B..", "2-3,1 2,1-2", pose) == []
}

test "a flaw that runs through an area stays one flaw" {
  expect flaws_left("RRRRR", "3,1").map(flaw => flaw.marks.size) == [4]
  expect flaws_left("RRRRR ..R..", "3,1").map(flaw => flaw.marks.size) == [5]
  expect flaws_left(each("RR.RR", "RRSRR"), "3,1").map(flaw => flaw.marks.size) == [2, 2]
}

test "ignoring cells takes marks from flaws, and never parts or joins them" (
  drawing: Drawing,
  cells: List<Tap>,
  pose: Pose,
) {
  ignored = Drawing { ..drawing, taps: cells }.grid().marks.map(mark => (mark.x, mark.y))
  typed = ignored.map(((x, y)) => "{x + 1},{y + 1}").join(" ")
  [whole, left] = ["", typed[..]].map(text => {
    var survey = Survey.new(areas_of(text))
    survey.add(Inspection { part: "a", cavity: "1", batch: "B", view: drawing.grid().held(pose) })
    survey.parts[0].flaws.map(flaw => flaw.marks.map(mark => (mark.x, mark.y)).sorted())
  }) else panic("there are two")

  kept = whole.map(flaw => flaw.filter(cell => not ignored.has(cell)))
  expect left.sorted() == kept.filter(flaw => not flaw.is_empty()).sorted()
}

test "clean parts are kept, and a full-width name is the same name" {
  var survey = Survey.new()
  for part, cavity in ["3", "1", "３", "３　"] { survey.add(inspected("{part}", cavity, "..")) }
  expect survey.cavities.list == ["3", "1"] and survey.batches.list == ["B"]
  expect survey.parts.map(part => part.cavity) == [0, 1, 0, 0]
}

test "a repeated part and a part of another shape are refused" {
  var survey = Survey.new()
  survey.add(inspected("a", "1", ".."))
  expect survey.add(inspected(each("a", "ａ"), "2", "S.")) fails :repeated_part
  expect survey.add(inspected("b", "1", ". .")) fails :other_shape(
    Shape { width: 2, height: 1 },
    Shape { width: 1, height: 2 },
  )
  expect survey.parts.size == 1
}

// The claims take `normal_name` as given for names that aren't ASCII.
test normal_name {
  "b7"       => "b7"
  "Ｂ７"     => "B7"
  "ｂ－７"   => "b-7"
  "ｺﾞﾑ"      => "ゴム"
  "ゴム"     => "ゴム"
  "コム"     => "コム"
  "　樹脂　" => "樹脂"
  "③"        => "3"
}

test "a cavity and a batch may have the same name, and a full-width batch is the same batch" {
  var survey = Survey.new()
  for part, (cavity, batch) in [("1", "b"), ("b", "B"), ("1", "Ｂ"), ("B", "1")] {
    survey.add(Inspection { ..inspected("{part}", cavity, ".."), batch })
  }

  expect survey.names(:cavity) == ["1", "b", "B"] and survey.names(:batch) == ["b", "B", "1"]
  expect survey.parts.map(part => (part.cavity, part.batch)) == [(0, 0), (1, 1), (0, 1), (2, 2)]
}
