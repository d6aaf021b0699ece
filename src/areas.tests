import ./samples { areas_of }

// Returns the first and last column, and the first and last row, or nothing if the text is refused.
fn ends_of(text: Str) -> List<Size> {
  area = Area.read(text) else return []
  [area.columns.first, area.columns.last, area.rows.first, area.rows.last]
}

test ends_of {
  "1,1"       => [0, 0, 0, 0]
  "3-4,1"     => [2, 3, 0, 0]
  "4,1-2"     => [3, 3, 0, 1]
  "9-10,3-3"  => [8, 9, 2, 2]
  "007-8,256" => [6, 7, 255, 255]
}

test "a malformed area, a 0 and a backward range are refused, in either half" {
  half = each("", "-", "1-", "-1", "1-2-3", "1--2", "+1", " 1", "1 ", "1.0", "a", "３", "1,1")
  expect ends_of("{half},1") == [] and ends_of("1,{half}") == []
  for bad in ["0", "00", "0-1", "1-0", "0-0", "4-3", "10-9", "10-009"] {
    expect ends_of("{bad},1") == [] and ends_of("1,{bad}") == []
  }

  expect ends_of("") == [] and ends_of("3") == [] and ends_of("3-4") == []
}

test "a huge number is well formed, unless its range is backward" {
  (huge, larger) = ("9".repeat(30), "1{"0".repeat(30)}")
  expect ends_of("{huge}-{larger},1")[0] > 255 and ends_of("1,2-{huge}")[3] > 255
  expect ends_of("{larger}-{huge},1") == [] and ends_of("{huge}-2,1") == []
}

test "any range is read as its two ends, if they count from 1 and don't go back" (a: u16, b: u16) {
  expected: List<Size> = if 1 <= a <= b { [a - 1, b - 1, b - 1, b - 1] } else { [] }
  expect ends_of("{a}-{b},{b}") == expected
}

test "areas cover the cells of any one of them, ends included" {
  areas = ["2-3,1", "3,1-2", "5,3"].filter_map(text => Area.read(text))
  rows = List.filled_by(3, y => {
    List.filled_by(5, x => if cover(areas, x, y) { "x" } else { "." }).join("")
  })

  expect rows == [".xx..", "..x..", "....x"]
  expect not cover([], 0, 0)
}

test "areas fit a grid if they stay on it and leave a cell" {
  shape = Shape { width: 3, height: 2 }
  expect check(areas_of(each("", "3,2", "1-3,1 1-2,2", "2-3,1-2 1,2")), shape) succeeds
  expect check(areas_of(each("4,1", "1,1 1,2-3", "1-3,1-2", "1-3,1 1-3,2")), shape) fails Misfit {
    ..,
  }
}
