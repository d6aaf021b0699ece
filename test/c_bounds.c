// Runs the C module on buffers that end at a page which can't be touched, so that an overrun of
// even one byte is a crash. The Stet tests only see its answers.
#include <assert.h>
#include <string.h>
#include <sys/mman.h>
#include <unistd.h>

#include "defect_map.h"

// Returns the end of enough memory for any map.
static uint8_t *new_fence(void) {
  size_t page = sysconf(_SC_PAGESIZE), size = (DM_MAX_CELLS / page + 1) * page;
  uint8_t *start = mmap(NULL, size + page, PROT_READ | PROT_WRITE, MAP_PRIVATE | MAP_ANON, -1, 0);
  assert(start != MAP_FAILED && mprotect(start + size, page, PROT_NONE) == 0);
  return start + size;
}

static uint8_t *cells_end, *name_end, *packed_end, *input_end, *output_end;

static dm_status read_fenced(const uint8_t *bytes, size_t size, dm_map *map) {
  return dm_read(memcpy(input_end - size, bytes, size), size, map, output_end - DM_MAX_CELLS);
}

static dm_map fenced_map(int width, int height, const char *text) {
  size_t count = width * height, size = strlen(text);
  dm_name name = {memcpy(name_end - size, text, size), size};
  return (dm_map){
      .part = name,
      .cavity = name,
      .batch = name,
      .width = width,
      .height = height,
      .cells = memset(cells_end - count, DM_MAX_KIND, count),
      .cell_count = count,
  };
}

static void check_grid(int width, int height) {
  dm_map map = fenced_map(width, height, "樹脂"), back;
  size_t size = dm_packed_size(&map);
  uint8_t *packed = packed_end - size;
  assert(dm_pack(&map, packed) == DM_OK && read_fenced(packed, size, &back) == DM_OK);
  assert(back.cell_count == map.cell_count && memcmp(back.cells, map.cells, map.cell_count) == 0);

  for (size_t cut = 0; cut < size; cut++) assert(read_fenced(packed, cut, &back) != DM_OK);

  // These are the five sizes in the header.
  for (int at = 4; at < 9; at++) {
    for (int change = 1; change < 256; change++) {
      packed[at] ^= change;
      assert(read_fenced(packed, size, &back) != DM_OK);
      packed[at] ^= change;
    }
  }
}

int main(void) {
  cells_end = new_fence();
  name_end = new_fence();
  packed_end = new_fence();
  input_end = new_fence();
  output_end = new_fence();

  check_grid(1, 1);
  check_grid(3, 2);
  check_grid(255, 255);

  dm_map cut_character = fenced_map(1, 1, "a\xf0\x90\x80");
  assert(dm_pack(&cut_character, packed_end) == DM_BAD_NAME);
}
