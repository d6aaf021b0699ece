// The C module that packs and reads maps, which is in c/. c_module.c answers the port.
import ./grid { Inspection, View }

// A map as C has it. `cells` has a code for each cell, row by row.
pub data RawMap {
  part: Text,
  cavity: Text,
  batch: Text,
  quarter_turns: u8,
  is_mirrored: Bool,
  width: u8,
  height: u8,
  cells: List<u8>,
}

// `size` is the number of bytes that the map took up.
pub data RawReading { map: RawMap, size: Size }

pub data Refusal { reason: Text }

pub port CModule {
  pack(map: RawMap) readonly -> List<u8> fails Refusal

  // Reads the map that `bytes` start with.
  read(bytes: [u8]) readonly -> RawReading fails Refusal
}

pub fn RawMap.of(inspection: Inspection) -> RawMap {
  View { grid, pose } = inspection.view
  RawMap {
    part: inspection.part,
    cavity: inspection.cavity,
    batch: inspection.batch,
    quarter_turns: u8(pose.quarter_turns),
    is_mirrored: pose.is_mirrored,
    width: u8(grid.width),
    height: u8(grid.height),
    cells: grid.codes(),
  }
}
