// Answers the port in c_module.stet by calling the C module.
// files: c
// cc: -Ic c/defect_map.c
#include "defect_map.h"
#include "stet.h"

static dm_name name_of(Text text) { return (dm_name){text.data, text.size}; }

static Text text_of(dm_name name) { return (Text){name.data, name.size}; }

static StetOutcome refuse(dm_status status) {
  return fail_with_Refusal((Refusal){.reason = stet_string(dm_message(status))});
}

static StetOutcome c_module_pack(RawMap raw, StetOutcome ok(Bytes result)) {
  dm_map map = {
      .part = name_of(raw.part),
      .cavity = name_of(raw.cavity),
      .batch = name_of(raw.batch),
      .quarter_turns = raw.quarter_turns,
      .is_mirrored = raw.is_mirrored,
      .width = raw.width,
      .height = raw.height,
      .cells = raw.cells.data,
      .cell_count = raw.cells.size,
  };
  size_t size = dm_packed_size(&map);
  uint8_t *packed = stet_allocate(size);
  dm_status status = dm_pack(&map, packed);
  return status == DM_OK ? ok((Bytes){packed, size}) : refuse(status);
}

static StetOutcome c_module_read(Bytes bytes, StetOutcome ok(RawReading result)) {
  dm_map map;
  uint8_t cells[DM_MAX_CELLS];
  dm_status status = dm_read(bytes.data, bytes.size, &map, cells);
  if (status != DM_OK) return refuse(status);

  RawMap raw = {
      .part = text_of(map.part),
      .cavity = text_of(map.cavity),
      .batch = text_of(map.batch),
      .quarter_turns = map.quarter_turns,
      .is_mirrored = map.is_mirrored,
      .width = map.width,
      .height = map.height,
      .cells = stet_bytes(map.cells, map.cell_count),
  };
  return ok((RawReading){.map = raw, .size = dm_packed_size(&map)});
}
