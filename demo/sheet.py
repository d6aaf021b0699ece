"""Prints a made-up sheet of inspections.

    sheet.py [PARTS [WIDTH HEIGHT [BATCHES]]] [--upright] [--repaired]

There are four cavities. Cavity 3 makes short shots in one corner, batch B2 has splay anywhere,
most parts have a weld line, and a few are scratched. Each part is held in a random way, unless
--upright is given, which leaves the parts themselves the same. With --repaired they're other
parts, made after cavity 3 was mended.
"""
import random
import sys

numbers = [int(word) for word in sys.argv[1:] if word not in ("--upright", "--repaired")]
parts, width, height, batches = numbers + [240, 10, 6, 3][len(numbers):]
is_repaired = "--repaired" in sys.argv
prefix = "R" if is_repaired else "P"
chance = random.Random(2 if is_repaired else 1).random


def below(limit):
    return int(chance() * limit)


for part in range(parts):
    cavity, batch = part % 4 + 1, part * batches // parts + 1
    rows = [["."] * width for _ in range(height)]
    if chance() < (0.5 if batch == 2 else 0.02):
        rows[below(height)][below(width)] = "Y"
    if chance() < 0.01:
        rows[below(height)][below(width)] = "R"
    if chance() < 0.6:
        for y in range(height - 2 - below(2), height):
            rows[y][2] = "W"
    if chance() < (0.7 if cavity == 3 and not is_repaired else 0.01):
        for x, y in [(1, 0), (2, 0), (1, 1)][: 1 + below(3)]:
            rows[y][width - x] = "S"

    heading = f"part {prefix}{part + 1} cavity {cavity} batch B{batch}"
    is_mirrored, turns = below(2), below(4)
    if "--upright" not in sys.argv:
        if is_mirrored:
            rows = [row[::-1] for row in rows]
            heading += " mirrored"
        for _ in range(turns):
            rows = list(zip(*rows[::-1]))
        if turns:
            heading += f" turned {90 * turns}"

    print(heading, *map("".join, rows), "", sep="\n")
