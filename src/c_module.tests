// These tests call the real C code, in its sandbox.
import codec

fn sample() -> RawMap {
  RawMap {
    part: "P1",
    cavity: "3",
    batch: "B",
    quarter_turns: 1,
    is_mirrored: true,
    width: 3,
    height: 1,
    cells: [1, 0, 12],
  }
}

// These bytes were worked out from c/defect_map.h, with zlib's CRC-32.
test "a map is packed as the header file says" {
  expect codec.hex(CModule.pack(sample())) == "444d010503010201015031334210c0945dc0c6"
}

test "a map is read back, whatever follows it" {
  map = RawMap { ..sample(), batch: each("B", "樹脂-7", "é𠮷", "b".repeat(255)) }
  packed = CModule.pack(map)
  expect CModule.read(packed + packed) == RawReading { map, size: packed.size }
}

test "the largest grid is read back" {
  map = RawMap { ..sample(), width: 255, height: 255, cells: List.filled(255 * 255, u8(12)) }
  expect CModule.read(CModule.pack(map)).map == map
}

test "a map that couldn't be read isn't packed" {
  map = each(
    RawMap { ..sample(), quarter_turns: 4 },
    RawMap { ..sample(), width: 0, cells: [] },
    RawMap { ..sample(), cells: [1, 0] },
    RawMap { ..sample(), cells: [1, 0, 13] },
    RawMap { ..sample(), part: "" },
    RawMap { ..sample(), cavity: "3 a" },
    RawMap { ..sample(), cavity: "3\0" },
    RawMap { ..sample(), batch: "b".repeat(256) },
  )
  expect CModule.pack(map) fails Refusal { .. }
}

test "a map that's cut short or has a bit flipped is refused" {
  packed = CModule.pack(sample())
  for at in 0..packed.size {
    expect CModule.read(packed[..at]) fails Refusal { .. }
    for bit in 0..8 {
      var damaged = copy packed
      damaged[at] ^= u8(1 << bit)
      expect CModule.read(damaged) fails Refusal { .. }
    }
  }
}
