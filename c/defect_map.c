#include "defect_map.h"

#include <string.h>

enum { VERSION = 1, HEADER_SIZE = 9, CHECKSUM_SIZE = 4, MIRRORED = 4, MAX_NAME_SIZE = 255 };

const char *dm_message(dm_status status) {
  switch (status) {
    case DM_OK: return "no error";
    case DM_NOT_A_MAP: return "it isn't a defect map";
    case DM_UNKNOWN_VERSION: return "its version is unknown";
    case DM_CUT_SHORT: return "it's cut short";
    case DM_BAD_CHECKSUM: return "its checksum is wrong";
    case DM_BAD_POSE: return "its orientation is unknown";
    case DM_BAD_SIZE: return "its grid's size is wrong";
    case DM_BAD_NAME: return "a name has to be 1 to 255 bytes of UTF-8, with no space or control character";
    case DM_BAD_CELL: return "a cell's code is unknown";
  }
  return "unknown status";
}

static uint32_t checksum(const uint8_t *bytes, size_t size) {
  uint32_t crc = 0xffffffff;
  for (size_t at = 0; at < size; at++) {
    crc ^= bytes[at];
    for (int bit = 0; bit < 8; bit++) crc = (crc >> 1) ^ (crc & 1 ? 0xedb88320 : 0);
  }
  return ~crc;
}

// Returns the size of the character that `bytes` start with, or 0 if it isn't UTF-8.
static size_t character_size(const uint8_t *bytes, size_t left) {
  static const uint32_t smallest[] = {0, 0, 0x80, 0x800, 0x10000};
  uint8_t lead = bytes[0];
  if (lead < 0x80) return 1;
  if (lead < 0xc0 || lead >= 0xf8) return 0;

  size_t size = lead < 0xe0 ? 2 : lead < 0xf0 ? 3 : 4;
  if (size > left) return 0;
  uint32_t code = lead & (0x7f >> size);
  for (size_t at = 1; at < size; at++) {
    if ((bytes[at] & 0xc0) != 0x80) return 0;
    code = code << 6 | (bytes[at] & 0x3f);
  }

  bool is_surrogate = code >= 0xd800 && code <= 0xdfff;
  return code < smallest[size] || code > 0x10ffff || is_surrogate ? 0 : size;
}

static bool is_name(dm_name name) {
  if (name.size == 0 || name.size > MAX_NAME_SIZE) return false;
  const uint8_t *bytes = (const uint8_t *)name.data;
  for (size_t at = 0; at < name.size;) {
    size_t size = character_size(bytes + at, name.size - at);
    if (size == 0 || bytes[at] <= ' ' || bytes[at] == 0x7f) return false;
    at += size;
  }
  return true;
}

// Packing and reading share this, so that whatever is packed can be read.
static dm_status validate(const dm_map *map) {
  if (map->quarter_turns > 3) return DM_BAD_POSE;
  if (map->cell_count == 0 || map->cell_count != (size_t)map->width * map->height) return DM_BAD_SIZE;
  if (!is_name(map->part) || !is_name(map->cavity) || !is_name(map->batch)) return DM_BAD_NAME;
  for (size_t at = 0; at < map->cell_count; at++) {
    if (map->cells[at] > DM_MAX_KIND) return DM_BAD_CELL;
  }
  return DM_OK;
}

size_t dm_packed_size(const dm_map *map) {
  size_t names_size = map->part.size + map->cavity.size + map->batch.size;
  return HEADER_SIZE + names_size + (map->cell_count + 1) / 2 + CHECKSUM_SIZE;
}

static uint8_t *put(uint8_t *out, const void *bytes, size_t size) {
  memcpy(out, bytes, size);
  return out + size;
}

dm_status dm_pack(const dm_map *map, uint8_t *out) {
  dm_status status = validate(map);
  if (status != DM_OK) return status;

  uint8_t pose = map->quarter_turns | (map->is_mirrored ? MIRRORED : 0);
  uint8_t header[HEADER_SIZE] = {
      'D', 'M', VERSION, pose, map->width, map->height, map->part.size, map->cavity.size, map->batch.size,
  };
  uint8_t *end = put(out, header, HEADER_SIZE);
  end = put(end, map->part.data, map->part.size);
  end = put(end, map->cavity.data, map->cavity.size);
  end = put(end, map->batch.data, map->batch.size);
  for (size_t at = 0; at < map->cell_count; at += 2) {
    *end++ = map->cells[at] << 4 | (at + 1 < map->cell_count ? map->cells[at + 1] : 0);
  }

  uint32_t crc = checksum(out, end - out);
  for (int at = 0; at < CHECKSUM_SIZE; at++) end[at] = crc >> 8 * at;
  return DM_OK;
}

dm_status dm_read(const uint8_t *bytes, size_t size, dm_map *map, uint8_t cells[DM_MAX_CELLS]) {
  if (size < 2 || bytes[0] != 'D' || bytes[1] != 'M') return DM_NOT_A_MAP;
  if (size < HEADER_SIZE) return DM_CUT_SHORT;
  if (bytes[2] != VERSION) return DM_UNKNOWN_VERSION;

  *map = (dm_map){
      .part.size = bytes[6],
      .cavity.size = bytes[7],
      .batch.size = bytes[8],
      .quarter_turns = bytes[3] & ~MIRRORED,
      .is_mirrored = bytes[3] & MIRRORED,
      .width = bytes[4],
      .height = bytes[5],
      .cells = cells,
      .cell_count = (size_t)bytes[4] * bytes[5],
  };
  if (size < dm_packed_size(map)) return DM_CUT_SHORT;

  size_t checked_size = dm_packed_size(map) - CHECKSUM_SIZE;
  uint32_t crc = 0;
  for (int at = 0; at < CHECKSUM_SIZE; at++) crc |= (uint32_t)bytes[checked_size + at] << 8 * at;
  if (crc != checksum(bytes, checked_size)) return DM_BAD_CHECKSUM;

  map->part.data = (const char *)bytes + HEADER_SIZE;
  map->cavity.data = map->part.data + map->part.size;
  map->batch.data = map->cavity.data + map->cavity.size;
  const uint8_t *packed = (const uint8_t *)map->batch.data + map->batch.size;
  for (size_t at = 0; at < map->cell_count; at++) {
    cells[at] = at % 2 == 0 ? packed[at / 2] >> 4 : packed[at / 2] & 0xf;
  }

  dm_status status = validate(map);
  if (status != DM_OK) return status;
  bool has_stray_bits = map->cell_count % 2 == 1 && (packed[map->cell_count / 2] & 0xf) != 0;
  return has_stray_bits ? DM_BAD_CELL : DM_OK;
}
