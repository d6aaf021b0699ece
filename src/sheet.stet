// A sheet is maps as text, for people to type and read. Each has a heading and then its rows:
//
//     part P-001 cavity 3 batch B17 mirrored turned 90
//     ..S.
//     ....
import printf
import unicode
import ./grid { Grid, Inspection, Kind, Mark, Pose, Position, QuarterTurns, Side, View }

pub table Problem | message: Str {
  not_utf8        | "the line isn't UTF-8"
  bad_heading     | "expected: part NAME cavity NAME batch NAME [mirrored] [turned 0|90|180|270]"
  no_heading      | "expected a line that starts with \"part\" before the rows"
  no_rows         | "the part has no rows"
  uneven_rows     | "the row isn't as long as the one above it"
  too_large       | "a grid can have at most 255 rows and 255 columns"
  unknown_letter  | "a cell has to be . or one of the letters SFKBWLYVPRCO"
}

pub data Error { line: Int, problem: Problem }

// `line` is the number of the heading's line.
pub data Entry { line: Int, inspection: Inspection }

// A map whose rows are still being read.
data Draft {
  line: Int,
  part: Text,
  cavity: Text,
  batch: Text,
  pose: Pose,
  width: Side? = none,
  height: Int = 0,
  marks: List<Mark> = [],
}

// Reads a sheet a line at a time.
pub type Parser { line: Int = 0, draft: Draft? = none }

pub fn Parser.new() -> Parser { Parser {} }

// Returns the previous map if this line starts another.
pub fn Parser.add_line(edit self, bytes: [u8]) -> Entry? {
  @line += 1
  typed = bytes.utf8() else fail Error { line: @line, problem: :not_utf8 }

  // A Japanese keyboard may give full-width letters, digits and spaces.
  normal = if typed.is_ascii() { copy typed } else { unicode.nfkc(typed) }
  text = normal.trim()
  if text.is_empty() or text.starts_with("#") { return none }

  if text.starts_with("part") {
    finished = @finish()
    draft = parse_heading(typed, @line) else fail Error { line: @line, problem: :bad_heading }
    @draft = draft
    return finished
  }

  line = @line
  edit draft = @draft else fail Error { line, problem: :no_heading }
  draft.add_row(text) catch problem { fail Error { line, problem } }
  none
}

// Returns the map that was being read, if there is one.
pub fn Parser.finish(edit self) -> Entry? {
  Draft { line, part, cavity, batch, pose, width, height, marks } = try @draft.take()
  row_size = width else fail Error { line, problem: :no_rows }

  // allow(slow-guard): it looks at each mark once, when its map is finished.
  view = View { grid: Grid { width: row_size, height, marks }, pose }
  Entry { line, inspection: Inspection { part, cavity, batch, view } }
}

fn parse_heading(typed: Str, line: Int) -> Draft? {
  normal = unicode.words(typed).map(word => normal_word(word))
  words = normal.map(word => word[..])
  ["part", part, "cavity", cavity, "batch", batch, ..] = words else return none
  Draft { line, part, cavity, batch, pose: try parse_pose(words[6..]) }
}

// NFKC turns some characters, such as ゛, into a space and a mark. A name can't have a space, so
// one with such a character stays as it was typed.
fn normal_word(word: Str) -> Text {
  if word.is_ascii() { return word }
  normal = unicode.nfkc(word)
  if normal.has(' ') { word } else { normal }
}

fn parse_pose(words: [Str]) -> Pose? {
  match words {
    [] => Pose {}
    ["mirrored"] => Pose { is_mirrored: true }
    ["turned", degrees] => Pose { quarter_turns: try parse_turns(degrees) }
    ["mirrored", "turned", degrees] => {
      Pose { is_mirrored: true, quarter_turns: try parse_turns(degrees) }
    }
    else => none
  }
}

table parse_turns(degrees: Str) -> QuarterTurns? {
  "0"   => 0
  "90"  => 1
  "180" => 2
  "270" => 3
  else  => none
}

fn Draft.add_row(edit self, row: Str) {
  y = Position.of(@height) else fail Problem.too_large
  for column, byte in row.bytes {
    if byte == '.' { continue }
    kind = Kind.all.first_where(each => each.letter == Char(byte)) else fail Problem.unknown_letter
    x = Position.of(column) else fail Problem.too_large
    @marks.push(Mark { x, y, kind })
  }

  width = Side.of(row.size) else fail Problem.too_large
  if @width is some(above) and above != width { fail Problem.uneven_rows }
  @width = width
  @height += 1
}

// Returns a map as the parser reads it.
pub fn format(inspection: Inspection) -> Text {
  View { grid, pose } = inspection.view
  var heading = "part {inspection.part} cavity {inspection.cavity} batch {inspection.batch}"
  if pose.is_mirrored { heading.add(" mirrored") }
  if pose.quarter_turns > 0 { heading.add(" turned {90 * pose.quarter_turns}") }

  var text = printf.replace_control_chars(heading) + "\n"
  for row in grid.codes().chunks(grid.width) {
    for code in row {
      text.push_char(if Kind.from_code(code) is some(kind) { kind.letter } else { '.' })
    }

    text.push('\n')
  }

  text
}
