// Brings the inspected parts into one upright view. Nothing later knows how a part was held.
import unicode
import ./flaws { Flaw }
import ./grid { Inspection, Side }
import ./rates { Factor }

// `cavity` and `batch` are positions in the survey's lists of names.
pub data Part { cavity: Size, batch: Size, flaws: List<Flaw> }

pub data Shape { width: Side, height: Side }

pub fn Shape.text(self) -> Text { "{@width} wide by {@height} high" }

pub type Refusal = repeated_part | other_shape(expected: Shape, found: Shape)

pub type Survey {
  pub readonly shape: Shape? = none,
  pub readonly parts: List<Part> = [],
  pub readonly cavities: Names = Names {},
  pub readonly batches: Names = Names {},
  part_names: Set<Text> = Set(),
}

// Numbers names in the order that they're first seen.
pub type Names { pub readonly list: List<Text> = [], numbers: Map<Text, Size> = Map() }

fn Names.number(edit self, name: Str) -> Size {
  if @numbers.get(name) is some(known) { return known }
  @numbers[name] = @list.size
  @list.push(name)
  @list.size - 1
}

// A cavity that's typed as a full-width ３ on one tablet is the same as 3 on another.
fn normal_name(name: Str) -> Text {
  if name.is_ascii() { name } else { unicode.nfkc(name).trim() }
}

pub fn Survey.new() -> Survey { Survey {} }

pub fn Survey.grid_shape(self) -> Shape { @shape else panic("a survey with a part has a shape") }

pub fn Survey.names(self, factor: Factor) -> [Text] {
  match factor {
    :cavity => @cavities.list
    :batch => @batches.list
  }
}

pub fn Survey.add(edit self, inspection: Inspection) {
  // Each part is added once, whether or not it has marks, and only its upright grid matters.
  claim if succeeds {
    @parts.size == (old @parts).size + 1
      and @parts[..@parts.size - 1] == old @parts
      and @parts[@parts.size - 1].flaws == flaws.join(inspection.view.upright().marks)
  }

  claim if fails { identical(self, old self) }

  upright = inspection.view.upright()
  shape = Shape { width: upright.width, height: upright.height }
  if @shape is some(expected) and expected != shape { fail Refusal.other_shape(expected, shape) }

  // A part that's counted twice would make a sample look larger than it is.
  name = normal_name(inspection.part)
  if @part_names.has(name) { fail Refusal.repeated_part }

  _ = @part_names.add(name)
  @shape = shape
  cavity = @cavities.number(normal_name(inspection.cavity))
  batch = @batches.number(normal_name(inspection.batch))
  @parts.push(Part { cavity, batch, flaws: flaws.join(upright.marks) })
}
