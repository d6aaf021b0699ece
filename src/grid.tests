// S F .
// . . K
fn sample() -> Grid {
  marks: List<Mark> = [
    Mark { x: 0, y: 0, kind: :short_shot },
    Mark { x: 1, y: 0, kind: :flash },
    Mark { x: 2, y: 1, kind: :sink_mark },
  ]
  Grid { width: 3, height: 2, marks }
}

// The rows of codes that an inspector sees.
fn seen(is_mirrored: Bool, quarter_turns: QuarterTurns) -> Text {
  grid = sample().held(Pose { is_mirrored, quarter_turns }).grid
  grid.codes().chunks(grid.width).map(row => row.map(code => "{code}").join("")).join(" ")
}

// These were worked out on paper. The proof can't tell clockwise from counterclockwise.
test seen {
  false, 0 => "120 003"
  false, 1 => "01 02 30"
  false, 2 => "300 021"
  false, 3 => "03 20 10"
  true, 0  => "021 300"
  true, 1  => "30 02 01"
  true, 2  => "003 120"
  true, 3  => "10 20 03"
}

test "each kind has its own code and letter" {
  expect Kind.all.map(kind => Int(kind.code)) == [1, 2, 3, 4, 5, 6, 7, 8, 9, 10, 11, 12]
  expect Set.of(Kind.all.map(kind => kind.letter)).size == 12
}
