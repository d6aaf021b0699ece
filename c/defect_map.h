// Packs and reads defect maps. It needs only the C library, allocates nothing and keeps no state.
//
// A file is any number of maps, one after another, so `cat` joins two files. Each map has:
//
//   bytes  what
//   2      "DM"
//   1      the version, which is 1
//   1      how the part was held: clockwise quarter turns (0 to 3), plus 4 if it was mirrored
//          left to right before it was turned
//   2      the grid's width and height as it was held, each from 1 to 255
//   3      the sizes of the three names, each from 1 to 255
//   ...    the names of the part, its cavity and its batch: UTF-8, with no ASCII space or control
//   ...    the cells, row by row from the top left, two to a byte with the first in the high four
//          bits. 0 is a clean cell, and 1 to 12 are the kinds of flaw. A spare half byte is 0
//   4      the CRC-32 of all the above, low byte first
#ifndef DEFECT_MAP_H
#define DEFECT_MAP_H

#include <stdbool.h>
#include <stddef.h>
#include <stdint.h>

enum { DM_MAX_CELLS = 255 * 255, DM_MAX_KIND = 12 };

typedef enum {
  DM_OK,
  DM_NOT_A_MAP,
  DM_UNKNOWN_VERSION,
  DM_CUT_SHORT,
  DM_BAD_CHECKSUM,
  DM_BAD_POSE,
  DM_BAD_SIZE,
  DM_BAD_NAME,
  DM_BAD_CELL,
} dm_status;

// A name has no zero byte after its end.
typedef struct {
  const char *data;
  size_t size;
} dm_name;

typedef struct {
  dm_name part, cavity, batch;
  uint8_t quarter_turns;
  bool is_mirrored;
  uint8_t width, height;
  const uint8_t *cells;  // One code for each cell, row by row.
  size_t cell_count;
} dm_map;

const char *dm_message(dm_status status);

size_t dm_packed_size(const dm_map *map);

// Writes dm_packed_size(map) bytes to `out`, or nothing if the map is refused.
dm_status dm_pack(const dm_map *map, uint8_t *out);

// Reads the map that `bytes` start with. Its names point into `bytes`, and its cells into `cells`.
// The next map starts dm_packed_size(map) bytes further on.
dm_status dm_read(const uint8_t *bytes, size_t size, dm_map *map, uint8_t cells[DM_MAX_CELLS]);

#endif
