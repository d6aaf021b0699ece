// Brings the inspected parts into one upright view. Nothing later knows how a part was held.
import unicode
import ./areas { Area, is_ignored }
import ./flaws { Flaw }
import ./grid { Inspection, Mark }
import ./rates { Factor }
import ./shape { Shape }

// `cavity` and `batch` are positions in the survey's lists of names.
pub data Part { cavity: Size, batch: Size, flaws: List<Flaw> }

pub type Refusal = repeated_part | other_shape(expected: Shape, found: Shape)

pub type Survey {
  pub readonly ignored: List<Area> = [],
  pub readonly shape: Shape? = none,
  pub readonly parts: List<Part> = [],
  pub readonly cavities: Names = Names {},
  pub readonly batches: Names = Names {},
  part_names: Set<Text> = Set(),
}
  // Each part has a name of its own, so none is counted twice.
  claim @part_names.size == @parts.size
  claim every part in @parts {
    part.cavity < @cavities.list.size and part.batch < @batches.list.size
  }
  claim (@shape is none) == @parts.is_empty()
  claim every part in @parts { has_no_ignored_mark(part.flaws, @ignored) }

spec fn has_no_ignored_mark(found: [Flaw], ignored: [Area]) -> Bool {
  opaque
  every flaw in found {
    every mark in flaw.marks { not is_ignored(ignored, mark.x, mark.y) }
  }
}

// Numbers names in the order that they're first seen.
pub type Names { pub readonly list: List<Text> = [], numbers: Map<Text, Size> = Map() }
  // No name has two numbers, and no number has two names.
  claim every number, name in @list { @numbers.get(name) == number }
  claim every name, number in @numbers { number < @list.size and @list[number] == name }

// The number leads to the name, which is added at the end if it's new.
spec fn files_under(before: [Text], after: [Text], number: Int, name: [u8]) -> Bool {
  0 <= number < after.size
    and after[number] == name
    and if before.any(known => known == name) {
      after == before
    } else {
      after[..number] == before and after.size == number + 1
    }
}

fn Names.number(edit self, name: Str) -> Size {
  claim files_under(old @list, @list, result, name)

  if @numbers.get(name) is some(known) { return known }
  @numbers[name] = @list.size
  @list.push(name)
  @list.size - 1
}

// A cavity that's typed as a full-width ３ on one tablet is the same as 3 on another.
fn normal_name(name: Str) -> Text {
  claim if name.is_ascii() { result == name }

  if name.is_ascii() { name } else { unicode.nfkc(name).trim() }
}

// The survey will leave out every mark in the ignored areas.
pub fn Survey.new(take ignored: List<Area> = []) -> Survey { Survey { ignored } }

pub fn Survey.grid_shape(self) -> Shape { @shape else panic("a survey with a part has a shape") }

// The cell, numbered row by row, is on the grid and in an ignored area.
pub spec fn Survey.ignores(self, cell: Size) -> Bool {
  @shape is some(shape)
    and cell < shape.width * shape.height
    and is_ignored(@ignored, cell % shape.width, cell / shape.width)
}

// Returns the grid's cells that are in an ignored area, numbered row by row.
pub fn Survey.ignored_cells(self) -> Set<Size> {
  claim every cell: Size { result.has(cell) == @ignores(cell) }

  shape = @grid_shape()
  var cells = Set<Size>()
  for cell in 0..shape.cell_count() {
    if areas.cover(@ignored, shape.column_of(cell), shape.row_of(cell)) { _ = cells.add(cell) }
  }

  cells
}

pub fn Survey.names(self, factor: Factor) -> [Text] {
  match factor {
    :cavity => @cavities.list
    :batch => @batches.list
  }
}

pub fn Survey.add(edit self, inspection: Inspection) {
  // Each part is added once, whether or not it has marks, and only its upright grid matters.
  claim if succeeds {
    @parts.size == (old @parts).size + 1
      and @parts[..@parts.size - 1] == old @parts
      and @parts[@parts.size - 1].flaws
        == remaining_flaws(inspection.view.upright().marks, @ignored)
  }

  claim @ignored == old @ignored

  // Its names lead to its cavity and its batch, and earlier parts keep theirs.
  claim if succeeds {
    @parts.last() is some(part)
      and files_under(
        old @cavities.list,
        @cavities.list,
        part.cavity,
        normal_name(inspection.cavity),
      )
      and files_under(old @batches.list, @batches.list, part.batch, normal_name(inspection.batch))
  }

  // It's refused just if its name was seen before, or its upright shape isn't the others'.
  spec grid = inspection.view.upright()
  spec own_shape = Shape { width: grid.width, height: grid.height }
  claim fails
    == ((old @part_names).has(normal_name(inspection.part))
      or (old @shape else own_shape) != own_shape)
  claim if succeeds {
    @shape == own_shape
      and @part_names.keys() == (old @part_names).keys() + [normal_name(inspection.part)]
  }

  claim if fails { identical(self, old self) }

  upright = inspection.view.upright()
  shape = Shape { width: upright.width, height: upright.height }
  if @shape is some(expected) and expected != shape { fail Refusal.other_shape(expected, shape) }

  // A part that's counted twice would make a sample look larger than it is.
  name = normal_name(inspection.part)
  if @part_names.has(name) { fail Refusal.repeated_part }

  _ = @part_names.add(name)
  @shape = shape
  cavity = @cavities.number(normal_name(inspection.cavity))
  batch = @batches.number(normal_name(inspection.batch))
  @parts.push(Part { cavity, batch, flaws: remaining_flaws(upright.marks, @ignored) })
}

// The flaw without its marks in the areas.
spec fn trimmed(flaw: Flaw, ignored: [Area]) -> Flaw {
  Flaw { ..flaw, marks: flaw.marks.filter(mark => not is_ignored(ignored, mark.x, mark.y)) }
}

// Marks are joined before any are left out, so that an area doesn't cut a flaw in two.
fn remaining_flaws(marks: [Mark], ignored: [Area]) -> List<Flaw> {
  claim result
    == flaws.join(marks).map(flaw => trimmed(flaw, ignored)).filter(flaw => flaw.marks.size > 0)

  // Ignoring an area never adds to a part's flaws.
  claim result.size <= flaws.join(marks).size

  // No mark in an area is kept, and none outside the areas is lost or counted twice.
  claim has_no_ignored_mark(result, ignored)
  claim every mark: Mark {
    result.sum(flaw => flaw.marks.count_of(mark))
      == if is_ignored(ignored, mark.x, mark.y) { 0 } else { marks.count_of(mark) }
  }

  var found = flaws.join(marks)
  spec whole = found
  for done, edit flaw in found {
    invariant found[..done] == whole[..done].map(each => trimmed(each, ignored))
    invariant found[done..] == whole[done..]
    invariant every mark: Mark {
      found[..done].sum(each => each.marks.count_of(mark))
        == if is_ignored(ignored, mark.x, mark.y) {
          0
        } else {
          whole[..done].sum(each => each.marks.count_of(mark))
        }
    }

    flaw.marks.retain(mark => not areas.cover(ignored, mark.x, mark.y))
  }

  found.retain(flaw => not flaw.marks.is_empty())
  found
}
