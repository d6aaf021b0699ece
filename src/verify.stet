// Checks the new reader against the C reader that it replaces.
import ./c_module { CModule, RawMap, RawReading }
import ./packed

// Both readers refuse the map, or they don't agree on it.
pub data Mismatch { reason: Text }

// Reads the map that `bytes` start with in both ways, and returns it if they agree.
pub fn read_both(bytes: [u8]) -> RawReading {
  reading = packed.read(bytes) catch damage {
    _ = CModule.read(bytes) catch _ { fail Mismatch { reason: damage.message } }
    fail Mismatch { reason: "only the new reader refuses it: {damage.message}" }
  }

  from_c = CModule.read(bytes) catch refusal {
    fail Mismatch { reason: "only the C reader refuses it: {refusal.reason}" }
  }

  from_new = RawReading { map: RawMap.of(reading.inspection), size: reading.size }
  if from_c != from_new {
    fail Mismatch { reason: difference(from_c.map, from_new.map) }
  }

  from_new
}

fn difference(from_c: RawMap, from_new: RawMap) -> Text {
  if from_c.width == from_new.width and from_c.cells.size == from_new.cells.size {
    for at, code in from_c.cells {
      if code == from_new.cells[at] { continue }
      cell = "column {at % from_c.width + 1}, row {at / from_c.width + 1}"
      return "at {cell}, the C reader has code {code} and the new one has {from_new.cells[at]}"
    }
  }

  "the readers differ on its names, its orientation or its size"
}
