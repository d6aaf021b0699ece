// The new reader of packed maps, which replaces the one in C. c/defect_map.h has the layout.
import crc
import ./grid { Grid, Inspection, Kind, Mark, Pose, Side, View }
import ./layout { code_at }

const header_size = 9
const checksum_size = 4

// No map is longer than this, so a reader needs to look no further ahead.
pub const max_map_size = header_size + 3 * 255 + (255 * 255 + 1) / 2 + checksum_size

pub table Damage  | message: Str {
  not_a_map       | "it isn't a defect map"
  unknown_version | "its version is unknown"
  cut_short       | "it's cut short"
  bad_checksum    | "its checksum is wrong"
  bad_pose        | "its orientation is unknown"
  bad_size        | "its grid's size is wrong"
  bad_name        | "a name has to be 1 to 255 bytes of UTF-8, with no space or control character"
  bad_cell        | "a cell's code is unknown"
}

// `size` is the number of bytes that the map took up.
pub data Reading { inspection: Inspection, size: Size }

// Reads the map that `bytes` start with.
pub fn read(bytes: [u8]) -> Reading {
  // A caller that skips each map always gets further, and stays inside its input.
  claim if succeeds { 0 < result.size <= bytes.size }

  // Each sound map is read as the layout says, and anything else is refused.
  claim succeeds == layout.is_sound(bytes)
  claim if succeeds {
    layout.spells(bytes, result.inspection) and result.size == layout.map_size(bytes)
  }

  if not bytes.starts_with("DM") { fail Damage.not_a_map }
  [_, _, version, pose_code, columns, rows, part_size, cavity_size, batch_size, ..] =
    bytes else fail Damage.cut_short
  if version != 1 { fail Damage.unknown_version }

  cavity_at = header_size + Int(part_size)
  batch_at = cavity_at + cavity_size
  cells_at = batch_at + batch_size
  checksum_at = cells_at + (Int(columns) * rows + 1) / 2
  checksum = bytes.le32(checksum_at) else fail Damage.cut_short
  if checksum != crc.crc32(0, bytes[..checksum_at]) { fail Damage.bad_checksum }

  if pose_code > 7 { fail Damage.bad_pose }
  pose = Pose { is_mirrored: pose_code >= 4, quarter_turns: pose_code % 4 }
  width = Side.of(columns) else fail Damage.bad_size
  height = Side.of(rows) else fail Damage.bad_size
  inspection = Inspection {
    part: read_name(bytes[header_size..cavity_at]),
    cavity: read_name(bytes[cavity_at..batch_at]),
    batch: read_name(bytes[batch_at..cells_at]),
    view: View { grid: read_grid(bytes[cells_at..checksum_at], width, height), pose },
  }

  Reading { inspection, size: checksum_at + checksum_size }
}

fn read_name(bytes: [u8]) -> Text {
  claim succeeds == layout.is_name(bytes)
  claim if succeeds { result == bytes }

  if bytes.is_empty() or bytes.any(byte => byte <= ' ' or byte == 0x7f) { fail Damage.bad_name }
  bytes.utf8() else fail Damage.bad_name
}

fn read_grid(cells: [u8], width: Side, height: Side) -> Grid {
  claim succeeds == layout.are_cells(cells, width * height)
  claim if succeeds {
    result.width == width
      and result.height == height
      and layout.are_marks_of(result.marks, cells, width, height)
  }

  var marks = List<Mark>()
  for at, pair in cells {
    invariant has_read(marks, cells, width, height, 2 * at)

    prove code_at(cells, 2 * at) == pair >> 4 and code_at(cells, 2 * at + 1) == (pair & 0xf)
    if pair == 0 { continue }
    for half, code in [pair >> 4, pair & 0xf] {
      invariant has_read(marks, cells, width, height, 2 * at + half)

      if code == 0 { continue }
      index = 2 * at + half
      if index >= width * height { fail Damage.bad_cell }  // It's the spare half byte.
      kind = Kind.from_code(code) else fail Damage.bad_cell
      marks.push(Mark { x: index % width, y: index / width, kind })
    }
  }

  Grid { width, height, marks }
}

// The first `done` half bytes are sound, and `marks` has just their marks.
spec fn has_read(marks: [Mark], cells: [u8], width: Int, height: Int, done: Int) -> Bool {
  (every index in 0..done {
    code_at(cells, index) <= if index < width * height { 12 } else { 0 }
  })
    and every mark: Mark {
      index = mark.y * width + mark.x
      marks.count_of(mark) == Int(
        mark.x < width
          and mark.y < height
          and index < done
          and code_at(cells, index) == mark.kind.code
      )
    }
}
