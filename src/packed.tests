import random
import ./c_module { CModule, RawMap, RawReading }
import ./samples { Drawing, damage, grid_of }

fn pack(grid: Grid, pose: Pose = Pose {}, batch: Str = "樹脂") -> List<u8> {
  CModule.pack(RawMap.of(Inspection { part: "P1", cavity: "3", batch, view: View { grid, pose } }))
}

// Both readers give the same map, or refuse it for the same reason.
fn expect_agreement(bytes: [u8]) {
  old_reading = CModule.read(bytes) catch refusal {
    _ = read(bytes) catch problem {
      expect problem.message == refusal.reason
      return
    }

    panic("only the C reader refused it")
  }

  reading = read(bytes)
  expect old_reading == RawReading { map: RawMap.of(reading.inspection), size: reading.size }
}

// Mends the checksum, so that damage gets through to the checks behind it.
fn resealed(bytes: [u8]) -> List<u8> {
  var sealed = copy bytes[..bytes.size - 4]
  sealed.put_le32(crc.crc32(0, sealed))
  sealed
}

test "what C packs is read back, cell for cell" (drawing: Drawing, pose: Pose) {
  grid = drawing.grid()
  bytes = pack(grid, pose)
  view = read(bytes + bytes).inspection.view
  expect view.pose == pose and view.grid.width == grid.width and view.grid.height == grid.height
  expect view.grid.marks == grid.marks.sorted_by(mark => (mark.y, mark.x))
  expect_agreement(bytes + bytes)
}

test "the largest map is max_map_size long, and both readers agree on it" {
  name = "n".repeat(255)
  view = View { grid: grid_of("{"O".repeat(255)} ".repeat(255)), pose: Pose {} }
  bytes = CModule.pack(RawMap.of(Inspection { part: name, cavity: name, batch: name, view }))
  expect bytes.size == max_map_size
  expect_agreement(bytes)
}

test "a map that's cut short or has any one byte changed is refused" {
  bytes = pack(grid_of("S.O"))
  for at in 0..bytes.size {
    expect read(bytes[..at]) fails _
    expect_agreement(bytes[..at])
    for change in 1..256 {
      var damaged = copy bytes
      damaged[at] ^= u8(change)
      expect read(damaged) fails _
    }
  }
}

test "the readers agree on each value of each byte, when the checksum is right" {
  bytes = pack(grid_of("S.O"), batch: "é樹𠮷")
  for at in 0..bytes.size - 4 {
    for value in 0..256 {
      var changed = copy bytes
      changed[at] = u8(value)
      expect_agreement(resealed(changed))
    }
  }
}

// Reads a map from the bytes between its orientation and its checksum, with both readers.
fn read_body(body: [u8]) -> Reading {
  bytes = resealed(concat(["DM", [1, 0], body, [0, 0, 0, 0]]))
  expect_agreement(bytes)
  read(bytes)
}

test "an empty grid, an empty name and a name that isn't UTF-8 are refused" {
  expect read_body(concat([[1, 1, 1, 1, 1], "abc", [0]])) succeeds
  expect read_body(concat([[0, 1, 1, 1, 1], "abc"])) fails :bad_size
  expect read_body(concat([[1, 0, 1, 1, 1], "abc"])) fails :bad_size
  expect read_body(concat([[1, 1, 1, 0, 1], "ac", [0]])) fails :bad_name

  // These are a surrogate, and a character that has a shorter form.
  expect read_body(concat([[1, 1, 1, 1, 3], "ab", [0xed, 0xa0, 0x80, 0]])) fails :bad_name
  expect read_body(concat([[1, 1, 1, 1, 3], "ab", [0xe0, 0x9f, 0xbf, 0]])) fails :bad_name
}

// Mends the checksum where the header says that it is, if the bytes reach that far.
fn resealed_by_header(bytes: [u8]) -> List<u8> {
  [_, _, _, _, width, height, part, cavity, batch, ..] = bytes else return copy bytes
  size = 9 + Int(part) + cavity + batch + (Int(width) * height + 1) / 2 + 4
  if size > bytes.size { copy bytes } else { resealed(bytes[..size]) + bytes[size..] }
}

// A second map follows, so that a size that's too large finds bytes to read.
test "the readers agree on a map with several kinds of damage" (
  drawing: Drawing,
  pose: Pose,
  seed: u64,
) {
  var rng = random.new(seed)
  bytes = pack(drawing.grid(), pose)
  for _ in 0..20 {
    damaged = damage(bytes, edit rng) + bytes
    expect_agreement(damaged)
    expect_agreement(resealed_by_header(damaged))
    if not damaged.starts_with(bytes) { expect read(damaged) fails _ }
  }
}

test "the readers give the same reason for any mix of faults" {
  var bytes = pack(grid_of("S.O"))
  bytes[2] = each(1, 2)                     // The version.
  bytes[3] = each(7, 8)                     // The orientation.
  bytes[each(4, 5)] *= each(1, 0)           // The width or the height.
  bytes[9] = each('P', ' ')                 // The part's name.
  bytes[bytes.size - 6] = each(0xc0, 0xd0)  // The first cell.
  bytes[bytes.size - 5] = each(0xc0, 0xc1)  // The spare half byte.
  expect_agreement(bytes)
  expect_agreement(resealed_by_header(bytes))
}

// These are the values at which UTF-8's rules change. The byte of cells would complete a character.
test "the readers agree on names that are nearly UTF-8" {
  later: List<u8> = ['a', 0x7f, 0x80, 0x8f, 0x90, 0x9f, 0xa0, 0xbf, 0xc0]
  leads: List<u8> = [
    0x20, 0x21, 0x7e, 0x7f, 0x80, 0xc1, 0xc2, 0xdf, 0xe0, 0xe1, 0xed, 0xef, 0xf0, 0xf4, 0xf5, 0xf8,
  ]
  var names: List<List<u8>> = leads.map(lead => [lead])
  for size in 1..=4 {
    for name in names {
      expect_agreement(resealed(concat([
        "DM",
        [1, 0, 1, 1, 1, 1, u8(size)],
        "ab",
        name,
        [0x80, 0, 0, 0, 0],
      ])))
    }

    if size < 4 {
      names = names.flat_map(name => later.map(byte => name + [byte]))
    }
  }
}
