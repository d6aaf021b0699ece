// The real readers agree, so these tests make the C reader's answers up.
import ./c_module { Refusal }

fn sample() -> RawMap {
  RawMap {
    part: "P1",
    cavity: "3",
    batch: "B",
    quarter_turns: 0,
    is_mirrored: false,
    width: 3,
    height: 2,
    cells: [1, 0, 0, 0, 0, 2],
  }
}

// A C module that gives the same answer whatever it's asked to read. With none, it refuses.
type Stubborn { answer: RawReading? }

Stubborn is CModule {
  forward pack

  fn read(self, _bytes: [u8]) -> RawReading fails Refusal {
    @answer else fail Refusal { reason: "no" }
  }
}

fn complaint(bytes: [u8], answer: RawReading?) -> Text? {
  with CModule = Stubborn { answer } {
    _ = read_both(bytes) catch mismatch { return mismatch.reason }
  }

  none
}

test "any difference between the readers is reported" {
  bytes = CModule.pack(sample())
  same = RawReading { map: sample(), size: bytes.size }
  expect complaint(bytes, same) is none

  other_cell = RawMap { ..sample(), cells: [1, 0, 0, 4, 0, 2] }
  expect complaint(bytes, RawReading { ..same, map: other_cell })
    == "at column 1, row 2, the C reader has code 4 and the new one has 0"

  for answer in [
    RawReading { ..same, size: 5 },
    RawReading { ..same, map: RawMap { ..sample(), cavity: "4" } },
    RawReading { ..same, map: RawMap { ..sample(), is_mirrored: true } },
    RawReading { ..same, map: RawMap { ..sample(), width: 2, height: 3 } },
    RawReading { ..same, map: RawMap { ..other_cell, width: 2, height: 3 } },
    RawReading { ..same, map: RawMap { ..sample(), height: 3, cells: sample().cells + [0, 0, 0] } },
  ] {
    expect complaint(bytes, answer)
      == "the readers differ on its names, its orientation or its size"
  }

  expect complaint(bytes, none) == "only the C reader refuses it: no"
  expect complaint(bytes[..12], same) == "only the new reader refuses it: it's cut short"
  expect complaint(bytes[..12], none) == "it's cut short"
}
