import ./samples { Drawing }

fn parse(text: Str) -> List<Entry> {
  var parser = Parser.new(), entries = List<Entry>()
  for line in text.lines() {
    if parser.add_line(line) is some(entry) { entries.push(entry) }
  }

  if parser.finish() is some(entry) { entries.push(entry) }
  entries
}

const heading = "part a cavity 1 batch x"

test "maps are read, and comments and blank lines are skipped" {
  entries =
    parse("# day shift\n{heading} mirrored turned 270\n..\n .K\n\npart b cavity 2 batch y\n.")
  view = View {
    grid: Grid { width: 2, height: 2, marks: [Mark { x: 1, y: 1, kind: :sink_mark }] },
    pose: Pose { is_mirrored: true, quarter_turns: 3 },
  }

  expect entries.size == 2
  expect entries[0]
    == Entry { line: 2, inspection: Inspection { part: "a", cavity: "1", batch: "x", view } }
  expect entries[1].inspection.view
    == View { grid: Grid { width: 1, height: 1, marks: [] }, pose: Pose {} }
}

test "full-width typing reads as ASCII does" {
  expect parse("part　ａ cavity １ batch ｘ　turned ９０\n．Ｓ") == parse("{heading} turned 90\n.S")
}

test "a name may have a sound mark or an overline that stands alone" {
  name = each("コ゛ム", "ホ゜リ", "B￣1")
  expect parse("＃{name}\npart　ａ cavity １ batch {name}　turned ９０\n.")
      .map(entry => (entry.inspection.batch, entry.inspection.view.pose))
    == [(copy name, Pose { quarter_turns: 1 })]
}

expect parse("{heading} turned 0\n.S") == parse("{heading}\n.S")

test "a mistake is reported with its line" {
  expect parse("\n..") fails Error { line: 2, problem: :no_heading }
  expect parse("part a cavity 1") fails Error { line: 1, problem: :bad_heading }
  expect parse("{heading} turned 45\n.") fails Error { line: 1, problem: :bad_heading }
  expect parse("{heading} turned 90 mirrored\n.") fails Error { line: 1, problem: :bad_heading }
  expect parse(heading) fails Error { line: 1, problem: :no_rows }
  expect parse("{heading}\n{heading}\n.") fails Error { line: 1, problem: :no_rows }
  expect parse("{heading}\n..\n...") fails Error { line: 3, problem: :uneven_rows }
  expect parse("{heading}\n.x") fails Error { line: 2, problem: :unknown_letter }
  expect parse("{heading}\n.傷") fails Error { line: 2, problem: :unknown_letter }

  var parser = Parser.new()
  expect parser.add_line([0x8f, 0x9d]) fails Error { line: 1, problem: :not_utf8 }
}

test "255 rows and columns are allowed, and no more" {
  cell = each(".", "S")
  grid = parse(heading + "\n{cell.repeat(255)}".repeat(255))[0].inspection.view.grid
  expect grid.width == 255 and grid.height == 255
  expect parse("{heading}\n{cell.repeat(256)}") fails Error { line: 2, problem: :too_large }
  expect parse(heading + "\n{cell}".repeat(256)) fails Error { line: 257, problem: :too_large }
}

test "a map that's formatted is read back" (drawing: Drawing, pose: Pose) {
  grid = drawing.grid()
  in_order = Grid { ..grid, marks: grid.marks.sorted_by(mark => (mark.y, mark.x)) }
  inspection = Inspection {
    part: "a",
    cavity: "1",
    batch: "樹脂",
    view: View { grid: in_order, pose },
  }

  expect parse(format(inspection)) == [Entry { line: 1, inspection }]
}

test "a name with any character but a space or a control is read as that name" {
  for code in 0..0x20000 {
    character = Char.of(u32(code)) else continue
    if character.is_space() or unicode.category(character).label == "Cc" { continue }
    name = "a{character}b"
    [entry] = parse("part {name} cavity {name} batch {name}\n.") else panic("there's one map")
    Inspection { part, cavity, batch, .. } = entry.inspection
    expect [part, cavity, batch].all(read => unicode.nfkc(read) == unicode.nfkc(name))
  }
}
