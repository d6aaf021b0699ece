import ./samples { heat_of }

// Reads rows of counts with a space between them. Returns the number of cells on the part.
fn part_size(picture: Str) -> Size? {
  rows = picture.words().list()
  lone = rows.flat_map(row => row.bytes.map(cell => Int(cell.to_digit(10) else 0)))
  cells = List.filled_by(lone.size, cell => Size(cell))
  find(heat_of(rows[0].size, lone), cells)?.size
}

test "the part's cells have a quarter of the typical count" {
  expect part_size("88888888 8..1.... 8....... 8....... 8....... 8.......") == 13
  expect part_size("88888888 8..2.... 8....... 8....... 8....... 8.......") == 14
}

test "the chain has to span over half of each side" {
  expect part_size("888888888....... 8............... 8............... ................") == 11
  expect part_size("88888888........ 8............... 8............... ................") is none
  expect part_size("888888888....... 8............... ................ ................") is none
  expect part_size("8888.88888...... 8............... 8............... ................") is none
}

test "one place, with a few strays beside it, isn't the part" {
  expect part_size("88888... 88888... 88888... ........") is none
  expect part_size("8888888. 888888.. 888888.. ........") is none
  expect part_size("8888888. 8888888. 888888.. ........") == 20
  expect part_size("88888881 8888888. 888888.. ........") is none
}

test "strays that leave cells blank by chance show no part" {
  expect part_size("22.22.22 2.222222 2222.22. .22222.2") is none
  expect part_size("66.66.66 6.666666 6666.66. .66666.6") == 25
}
