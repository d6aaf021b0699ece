// The layout in c/defect_map.h, for claims alone. It shares nothing with the reader but the CRC.
import crc
import ./grid { Inspection, Mark }

// The map's bytes from `at`, with 0 past the end.
spec fn byte(bytes: [u8], at: Int) -> Int { bytes.get(at) else 0 }

spec fn width(bytes: [u8]) -> Int { byte(bytes, 4) }

spec fn height(bytes: [u8]) -> Int { byte(bytes, 5) }

// Where the part's name starts, then the cavity's, the batch's, the cells and the checksum.
spec fn part_at() -> Int { 9 }

spec fn cavity_at(bytes: [u8]) -> Int { part_at() + byte(bytes, 6) }

spec fn batch_at(bytes: [u8]) -> Int { cavity_at(bytes) + byte(bytes, 7) }

spec fn cells_at(bytes: [u8]) -> Int { batch_at(bytes) + byte(bytes, 8) }

spec fn checksum_at(bytes: [u8]) -> Int { cells_at(bytes) + (width(bytes) * height(bytes) + 1) / 2 }

pub spec fn map_size(bytes: [u8]) -> Int { checksum_at(bytes) + 4 }

pub spec fn is_name(name: [u8]) -> Bool {
  name.size > 0 and is_utf8(name) and every each in name { each > 0x20 and each != 0x7f }
}

// Two cells go in a byte, with the first in the high four bits.
pub spec fn code_at(cells: [u8], index: Int) -> Int {
  if index % 2 == 0 { byte(cells, index / 2) / 16 } else { byte(cells, index / 2) % 16 }
}

// Each code is known, and a spare half byte is 0.
pub spec fn are_cells(cells: [u8], count: Int) -> Bool {
  every index in 0..2 * cells.size {
    code_at(cells, index) <= if index < count { 12 } else { 0 }
  }
}

// There's one mark for each cell that isn't clean, of that cell's kind, and there are no others.
pub spec fn are_marks_of(marks: [Mark], cells: [u8], columns: Int, rows: Int) -> Bool {
  every mark: Mark {
    marks.count_of(mark) == Int(
      mark.x < columns
        and mark.y < rows
        and code_at(cells, mark.y * columns + mark.x) == mark.kind.code
    )
  }
}

// The bytes start with a whole map that has nothing wrong with it.
pub spec fn is_sound(bytes: [u8]) -> Bool {
  bytes.size >= map_size(bytes)
    and bytes[0] == 'D'
    and bytes[1] == 'M'
    and bytes[2] == 1
    and bytes[3] < 8
    and width(bytes) > 0
    and height(bytes) > 0
    and is_name(bytes[part_at()..cavity_at(bytes)])
    and is_name(bytes[cavity_at(bytes)..batch_at(bytes)])
    and is_name(bytes[batch_at(bytes)..cells_at(bytes)])
    and are_cells(bytes[cells_at(bytes)..checksum_at(bytes)], width(bytes) * height(bytes))
    and little_endian(bytes[checksum_at(bytes)..map_size(bytes)])
      == crc.crc32_of(0, bytes[..checksum_at(bytes)])
}

// The map that the bytes start with has these names, this orientation and these marks.
pub spec fn spells(bytes: [u8], inspection: Inspection) -> Bool {
  Inspection { part, cavity, batch, view } = inspection
  bytes.size >= map_size(bytes)
    and part == bytes[part_at()..cavity_at(bytes)]
    and cavity == bytes[cavity_at(bytes)..batch_at(bytes)]
    and batch == bytes[batch_at(bytes)..cells_at(bytes)]
    and view.pose.quarter_turns + 4 * Int(view.pose.is_mirrored) == bytes[3]
    and view.grid.width == width(bytes)
    and view.grid.height == height(bytes)
    and are_marks_of(
      view.grid.marks,
      bytes[cells_at(bytes)..checksum_at(bytes)],
      width(bytes),
      height(bytes),
    )
}
