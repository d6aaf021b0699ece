import ./grid { Pose }
import ./samples { Drawing, grid_of }

// Each flaw's letter and number of marks.
fn flaws_in(picture: Str) -> Text {
  join(grid_of(picture).marks).map(flaw => "{flaw.kind.letter}{flaw.marks.size}").join(" ")
}

test flaws_in {
  "... ..."     => ""
  "SS. .S."     => "S3"
  "S.. .S. ..S" => "S3"
  "..S .S. S.." => "S3"
  "S.S S.S SSS" => "S7"
  "S.S"         => "S1 S1"
  "..S S.."     => "S1 S1"
  "SFS"         => "S1 F1 S1"
  "SF FS"       => "S2 F2"
}

// Grows a flaw from one mark until nothing more touches it.
fn grown_from(start: Mark, marks: [Mark]) -> Set<Mark> {
  var flaw = Set.of([start])
  for _ in marks {
    for mark in marks {
      is_near = flaw.any(had => (had.x - mark.x).abs() < 2 and (had.y - mark.y).abs() < 2)
      if is_near and mark.kind == start.kind { _ = flaw.add(mark) }
    }
  }

  flaw
}

test "flaws are those of a plain model, in any pose" (drawing: Drawing, pose: Pose) {
  marks = drawing.grid().held(pose).grid.marks
  flaws = join(marks)
  expect flaws.size == join(drawing.grid().marks).size
  expect flaws.sum(flaw => flaw.marks.size) == marks.size
  expect Set.of(flaws.flat_map(flaw => flaw.marks)) == Set.of(marks)
  for flaw in flaws {
    expect flaw.kind == flaw.marks[0].kind
    expect Set.of(flaw.marks) == grown_from(flaw.marks[0], marks)
  }
}

test "the largest grid, marked all over, is one flaw" {
  expect flaws_in("{"B".repeat(255)} ".repeat(255)) == "B65025"
}
