// A grid of marks, and the ways that it can be turned and mirrored.

// `code` is what a packed cell holds, and `letter` is what a sheet shows.
pub table Kind | code: u8 | letter: Char | title: Str {
  short_shot   | 1        | 'S'          | "short shot"
  flash        | 2        | 'F'          | "flash"
  sink_mark    | 3        | 'K'          | "sink mark"
  burn         | 4        | 'B'          | "burn"
  weld_line    | 5        | 'W'          | "weld line"
  flow_mark    | 6        | 'L'          | "flow mark"
  splay        | 7        | 'Y'          | "splay"
  void         | 8        | 'V'          | "void"
  black_speck  | 9        | 'P'          | "black speck"
  scratch      | 10       | 'R'          | "scratch"
  crack        | 11       | 'C'          | "crack"
  other        | 12       | 'O'          | "other flaw"
}

pub fn Kind.from_code(code: u8) -> Kind? {
  claim (result is not none) == (1 <= code <= 12)
  claim every kind: Kind { (result == kind) == (kind.code == code) }

  Kind.all.first_where(kind => kind.code == code)
}

// The packed format has one byte for each side.
pub type Side = Int where 1 <= it <= 255
pub type Position = Int where 0 <= it < 255

// x counts from the left, and y from the top.
pub data Mark { x: Position, y: Position, kind: Kind }

// Most cells are clean, so only the marked ones are listed.
pub data Grid { width: Side, height: Side, marks: List<Mark> }
  where every mark in marks { mark.x < width and mark.y < height }

pub type QuarterTurns = Int where 0 <= it <= 3

// How a part was held: mirrored left to right or not, and then turned clockwise.
pub data Pose { is_mirrored: Bool = false, quarter_turns: QuarterTurns = 0 }

// A grid as the inspector saw it.
pub data View { grid: Grid, pose: Pose }

// One inspected part. A clean part has no marks.
pub data Inspection { part: Text, cavity: Text, batch: Text, view: View }

// Returns the grid after a quarter turn clockwise.
pub fn Grid.turned(self) -> Grid {
  marks = @marks.map(mark => Mark { x: @height - 1 - mark.y, y: mark.x, kind: mark.kind })
  Grid { width: @height, height: @width, marks }
}

// Returns the grid with left and right swapped.
pub fn Grid.mirrored(self) -> Grid {
  marks = @marks.map(mark => Mark { x: @width - 1 - mark.x, y: mark.y, kind: mark.kind })
  Grid { width: @width, height: @height, marks }
}

// Returns what the inspector would see of this upright grid.
pub fn Grid.held(self, pose: Pose) -> View {
  facing = if pose.is_mirrored { @mirrored() } else { self }
  grid = match pose.quarter_turns {
    0 => facing
    1 => facing.turned()
    2 => facing.turned().turned()
    else => facing.turned().turned().turned()
  }

  View { grid, pose }
}

// Undoes the turns, by completing the circle, and then the mirroring.
pub fn View.upright(self) -> Grid {
  facing = match @pose.quarter_turns {
    0 => @grid
    1 => @grid.turned().turned().turned()
    2 => @grid.turned().turned()
    else => @grid.turned()
  }

  if @pose.is_mirrored { facing.mirrored() } else { facing }
}

// However a part is held, the same upright grid comes back.
pub proof fn holding_is_undone(grid: Grid, pose: Pose) { claim grid.held(pose).upright() == grid }

// Returns the code of each cell, row by row, with 0 for a clean one.
pub fn Grid.codes(self) -> List<u8> {
  var codes = List.filled(@width * @height, u8(0))
  for mark in @marks { codes[mark.y * @width + mark.x] = mark.kind.code }
  codes
}
