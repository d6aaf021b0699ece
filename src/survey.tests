import ./grid { Pose }
import ./samples { grid_of }

fn inspected(part: Str, cavity: Str, picture: Str, pose: Pose = Pose {}) -> Inspection {
  Inspection { part, cavity, batch: "B", view: grid_of(picture).held(pose) }
}

test "parts come into one view however they were held" (pose: Pose) {
  var survey = Survey.new()
  survey.add(inspected("a", "1", "SS. ..K"))
  survey.add(inspected("b", "1", "SS. ..K", pose))
  expect survey.shape == Shape { width: 3, height: 2 }
  expect survey.parts[0].flaws.size == 2 and survey.parts[1] == survey.parts[0]
}

test "clean parts are kept, and a full-width name is the same name" {
  var survey = Survey.new()
  for part, cavity in ["3", "1", "３", "３　"] { survey.add(inspected("{part}", cavity, "..")) }
  expect survey.cavities.list == ["3", "1"] and survey.batches.list == ["B"]
  expect survey.parts.map(part => part.cavity) == [0, 1, 0, 0]
}

test "a repeated part and a part of another shape are refused" {
  var survey = Survey.new()
  survey.add(inspected("a", "1", ".."))
  expect survey.add(inspected(each("a", "ａ"), "2", "S.")) fails :repeated_part
  expect survey.add(inspected("b", "1", ". .")) fails :other_shape(
    Shape { width: 2, height: 1 },
    Shape { width: 1, height: 2 },
  )
  expect survey.parts.size == 1
}
