import random
import ./chance
import ./grid { Grid, Mark, Pose }
import ./rates { Rate }
import ./samples { Drawing, Tap, grid_of }
import ./shape { Shape }
import ./surveys { in_turn, survey_of, with_burns }

fn follows(factor: rates.Factor, number: Size) -> Verdict { :follows([Group { factor, number }]) }

test "two spots of one kind are judged apart" {
  survey =
    survey_of(in_turn(120, n => grid_of(if n % 4 == 2 { "KK... ....K" } else { "KK... ....." })))
  findings = find(survey, 30)
  expect findings.map(each => each.cluster.spot?.sorted() else []) == [[0, 1], [9]]
  expect findings.map(each => each.verdict) == [:every_part, follows(:cavity, 2)]
  expect findings[0].cluster.sightings.size == 120  // Each pair of marks is one flaw.
  expect findings[1].tally.overall == Rate { affected: 30, inspected: 120 }
  expect find(survey, 31)[1].verdict == :too_few([Group { factor: :cavity, number: 2 }])
}

test "a flaw that covers most of the grid has a spot, and doesn't hide another" {
  survey =
    survey_of(in_turn(120, n => grid_of(if n % 4 == 2 { "LLL.. LLL.L" } else { "LLL.. LLL.." })))
  findings = find(survey, 30)
  expect findings.map(each => each.verdict) == [:every_part, follows(:cavity, 2)]
  expect findings.map(each => each.cluster.spot?.sorted() else []) == [[0, 1, 2, 5, 6, 7], [9]]
}

test "two large flaws that each follow a cavity don't add up to every part" {
  survey =
    survey_of(in_turn(120, n => grid_of(if n % 2 == 0 { "KK... KK..." } else { "...KK ...KK" })))
  expect find(survey, 30).map(each => each.verdict.groups().map(group => group.number))
    == [[0, 2], [1, 3]]
}

// Draws a rectangle of burns between two columns. It's often as large as they allow.
fn draw_patch(edit rng: random.Rng, from: Int, to: Int, height: Int) -> List<Mark> {
  (columns, rows) = if rng.below(2) == 0 {
    (to - from, height)
  } else {
    (1 + rng.below(to - from), 1 + rng.below(height))
  }

  (left, top) = (from + rng.below(to - from - columns + 1), rng.below(height - rows + 1))
  List.filled_by(columns * rows, at => {
    Mark { x: left + at % columns, y: top + at / columns, kind: :burn }
  })
}

test "two flaws that keep apart have their own spots and causes, whatever their size" (seed: u64) {
  var rng = random.new(seed)
  (width, height) = (3 + rng.below(10), 1 + rng.below(8))
  gap = 1 + rng.below(width - 2)
  common = draw_patch(edit rng, 0, gap, height)
  in_one_cavity = draw_patch(edit rng, gap + 1, width, height)
  survey = survey_of(in_turn(48, n => {
    Grid { width, height, marks: if n % 4 == 2 { common + in_one_cavity } else { common } }
  }))

  findings = find(survey, 12)
  expect findings.map(each => each.verdict) == [:every_part, follows(:cavity, 2)]
  expect findings.map(each => each.cluster.spot?.sorted() else [])
    == [common, in_one_cavity].map(marks => marks.map(mark => Size(mark.y * width + mark.x)))
}

test "a flaw that's never in the same place can still follow a batch" {
  survey = survey_of(in_turn(120, n => {
    speck = Mark { x: n % 11, y: n / 11, kind: :black_speck }
    Grid { width: 11, height: 11, marks: if n / 4 % 3 == 1 { [speck] } else { [] } }
  }))

  [finding] = find(survey, 30) else panic("there's one finding")
  expect finding.cluster.spot is none and finding.verdict == follows(:batch, 1)
}

fn spot_count(picture: Str) -> Int {
  find(survey_of(in_turn(12, _ => grid_of(picture))), 3)
    .count(each => each.cluster.spot is not none)
}

// A flaw on every cell has no spot, and those under a quarter of the grid can pass for strays.
test spot_count {
  "KKKKKKKK"  => 0
  "KKKKKKK."  => 1
  "KK.KK.KK"  => 3
  "KK.KK.KK." => 0
}

// The corners are never marked, which mustn't make the specks elsewhere look like one large spot.
test "many strays on a part that doesn't fill its grid don't hide a spot" {
  survey = survey_of(in_turn(1728, n => {
    cell = if n % 4 == 2 and n % 5 == 0 { 14 } else { n / 12 % 36 }
    (x, y) = (cell % 6, cell / 6)
    is_corner = x % 5 == 0 and y % 5 == 0
    Grid { width: 6, height: 6, marks: if is_corner { [] } else { [Mark { x, y, kind: :splay }] } }
  }))

  spots = find(survey, 30).filter(each => each.cluster.spot is not none)
  expect spots.map(each => (each.cluster.spot else [], each.verdict))
    == [([14], follows(:cavity, 2))]
}

test "a part with two flaws at a spot is one affected part" {
  survey =
    survey_of(in_turn(12, n => grid_of(if n < 6 { "SSS.... ......." } else { "S.S.... ......." })))
  [finding] = find(survey, 3) else panic("there's one finding")
  expect finding.cluster.sightings.size == 18 and finding.tally.overall.affected == 12
}

test "clean parts, or none, give no findings" {
  expect find(survey_of(in_turn(each(0, 9), _ => grid_of(".."))), 1) == []
}

// What's found, apart from where it is.
fn conclusions(survey: Survey) -> Set<Text> {
  Set.of(find(survey, 3).map(each => {
    Cluster { kind, spot, sightings } = each.cluster
    "{kind} {spot?.size else 0} {sightings} {each.tally.cavities} {each.verdict}"
  }))
}

// Here the turn isn't recorded, so the analysis really sees other cells, in another order.
test "turning all the parts changes no conclusion" (
  common: Drawing,
  in_one_cavity: List<Tap>,
  strays: List<Tap>,
  pose: Pose,
) {
  grids = List.filled_by(24, n => {
    var taps = if n % 3 == 0 { [] } else { copy common.taps }
    if n % 4 == 1 { taps.extend(in_one_cavity) }
    if strays.get(n) is some(stray) { taps.push(stray) }
    Drawing { ..common, taps }.grid()
  })

  survey = survey_of(in_turn(24, n => grids[n]))
  expect conclusions(survey_of(in_turn(24, n => grids[n].held(pose).grid))) == conclusions(survey)

  // No flaw is left out of the findings.
  sighted = Set.of(find(survey, 3).flat_map(each => each.cluster.sightings))
  expect sighted.size == survey.parts.sum(part => part.flaws.size)
}

fn spots_of(survey: Survey) -> List<List<Size>> {
  find(survey, 3).map(each => each.cluster.spot?.sorted() else [])
}

test "a large area doesn't make spots of the strays beside it" {
  grids = List.filled_by(120, n => {
    Grid { width: 20, height: 2, marks: [Mark { x: n % 3, y: n % 2, kind: :black_speck }] }
  })

  expect spots_of(survey_of(in_turn(120, n => grids[n]))) == [[0, 1, 2, 20, 21, 22]]
  expect spots_of(survey_of(in_turn(120, n => grids[n]), "4-20,1-2")) == [[]]
}

test "a flaw's size is set against the remaining cells" {
  expect spots_of(survey_of(in_turn(12, _ => grid_of("KK.KK.KK.")))) == [[]]
  expect spots_of(survey_of(in_turn(12, _ => grid_of("KK.KK.KK.")), "9,1"))
    == [[0, 1], [3, 4], [6, 7]]
  expect spots_of(survey_of(in_turn(12, _ => grid_of("KK.KK.KK.")), "2-9,1")) == [[]]
}

test "a spot doesn't reach across an area, and its cells keep their numbers" {
  expect spots_of(survey_of(in_turn(12, _ => grid_of(".KKKK... ........")), "3,1")) == [[1], [3, 4]]
}

// Returns grids of one size, with a common flaw, one from a single cavity, and many strays or few.
fn draw_grids(edit rng: random.Rng, width: Int, height: Int) -> List<Grid> {
  common = draw_patch(edit rng, 0, width, height)
  in_one_cavity = draw_patch(edit rng, 0, width, height)
  strays = rng.below(6)
  List.filled_by(48, n => {
    var marks = if n % 3 == 0 { copy common } else { [] }
    if n % 4 == 1 { marks.extend(in_one_cavity) }
    for _ in 0..strays {
      kind = [Kind.burn, :splay][rng.below(2)]
      marks.push(Mark { x: rng.below(width), y: rng.below(height), kind })
    }

    // A cell holds one mark.
    Grid { width, height, marks: Map.of(marks, mark => ((mark.x, mark.y), mark)).values() }
  })
}

test "ignoring the grid's edges is the same as cutting them off" (seed: u64) {
  var rng = random.new(seed)
  (width, height) = (2 + rng.below(6), 2 + rng.below(6))
  (left, rows) = (1 + rng.below(width - 1), 1 + rng.below(height - 1))
  grids = draw_grids(edit rng, width, height)
  cut = grids.map(grid => {
    kept = grid.marks.filter(mark => mark.x >= left and mark.y < rows)
    marks = kept.map(mark => Mark { ..mark, x: mark.x - left })
    Grid { width: width - left, height: rows, marks }
  })

  // Marks on the edges get a kind of their own, or they'd join flaws that the cut leaves apart.
  whole = grids.map(grid => {
    marks = grid.marks.map(mark => if mark.x >= left and mark.y < rows {
      mark
    } else {
      Mark { ..mark, kind: :void }
    })

    Grid { ..grid, marks }
  })

  edges = "1-{left},1-{height} 1-{width},{rows + 1}-{height}"
  expect conclusions(survey_of(in_turn(48, n => whole[n]), edges))
    == conclusions(survey_of(in_turn(48, n => cut[n])))
}

// Returns the cells and the verdict of each finding that has a spot.
fn placed(survey: Survey) -> List<(List<Size>, Verdict)> {
  find(survey, 30).filter_map(each => each.cluster.spot.map(spot => (spot.sorted(), each.verdict)))
}

test "a cavity's flaw has a spot near a scar that sometimes reaches toward it" {
  survey = survey_of(with_burns(10, 6, 400, n => {
    var cells: List<Int> = if n >= 384 { [0, 1] } else if n % 20 == 2 { [0, 2] } else { [0] }
    if n < 120 { cells.push(20 + n % 40) }
    cells
  }))

  expect placed(survey) == [([0], :every_part), ([2], follows(:cavity, 2))]
}

// The common flaw is on every part, at the left of the top row, and some reach along the row.
test "a peak has a spot however a commoner flaw fades toward it" (seed: u64) {
  var rng = random.new(seed)
  (gap, height) = (1 + rng.below(4), 20 + rng.below(35))
  reach = List.filled_by(gap, _ => rng.below(height)).sorted().reversed()
  survey = survey_of(with_burns(12, 8, 480, n => {
    if n % 4 == 2 and n / 4 >= 120 - height { return [0, gap + 1] }
    List.filled_by(1 + reach.count(parts => n < parts), cell => cell)
  }))

  expect placed(survey) == [([0], :every_part), ([gap + 1], follows(:cavity, 2))]
}

// The edge is nearly level, so the strays make small peaks on it.
test "a flaw's fading edge is no second spot, even with strays on it" (seed: u64) {
  var rng = random.new(seed)
  strays = List.filled_by(400, _ => rng.below(3))
  edge = 16 + rng.below(8)
  survey = survey_of(with_burns(20, 20, 1000, n => {
    if n >= 200 {
      return if (n - 200) / 400 < strays[n % 400] { [n % 400] } else { [] }
    }

    List.filled_by(if n < edge { 8 - n / 4 % 2 } else { 1 }, cell => cell)
  }))

  expect placed(survey).map(each => each.0) == [[0]]
}

// Returns the cells of the first columns of a grid that's 10 by 6.
fn first_columns(count: Int) -> List<Int> {
  List.filled_by(60, cell => cell).filter(cell => cell % 10 < count)
}

test "a large flaw of varying size has a spot with no strays, too" {
  reaches = [3, 3, 4, 4, 5, 5, 6, 6, 7, 7, 8, 9]
  survey = survey_of(
    with_burns(10, 6, 240, n => first_columns(if n % 20 == 2 { reaches[n / 20] } else { 0 }))
  )
  expect placed(survey) == [(first_columns(7).map(cell => Size(cell)), follows(:cavity, 2))]
}

test "a large flaw has one spot, however its size and its edge vary" (seed: u64) {
  var rng = random.new(seed)
  (flaw_count, stray_count, longest) = (12 + rng.below(20), rng.below(61), 5 + rng.below(5))
  reaches = List.filled_by(flaw_count, _ => {
    reach = 4 + rng.below(longest - 3)
    List.filled_by(6, _ => reach - rng.below(2))
  })

  survey = survey_of(with_burns(10, 6, 240, n => {
    if n % 4 == 2 and reaches.get(n / 4) is some(rows) {
      return first_columns(10).filter(cell => cell % 10 < rows[cell / 10])
    }

    if n >= 240 - stray_count { [n * 7 % 60] } else { [] }
  }))

  [(spot, _)] = placed(survey) else panic("there's one spot")
  expect first_columns(3).all(cell => spot.has(cell)) and spot.all(cell => cell % 10 < longest)
}

test "large strays that are spread evenly have no spot" {
  (columns, part_count) = (each(3, 5, 8), each(10, 13, 47, 200))
  survey = survey_of(with_burns(10, 6, part_count, n => {
    first_columns(columns).map(cell => cell / 10 * 10 + (cell + 3 * n) % 10)
  }))

  expect placed(survey) == []
}

// NOTES.md's plain bar for strays, which takes every cell of the grid and every flaw alike.
fn is_over_plain_bar(counts: [Int]) -> Bool {
  typical = counts.sorted()[if counts.size > 4 { (counts.size - 1) / 2 } else { 0 }]
  var floor = max(2, typical + 1)
  loop {
    below = counts.filter(count => count < floor)
    needed = chance.unlikely_count(F64(below.sum()) / F64(below.size), counts.size)
    if needed <= floor { return below.size < counts.size }
    floor = needed
  }
}

test "strays get no spot unless a cell is over the plain bar, on any grid or part" (seed: u64) {
  var rng = random.new(seed)
  (width, height, rim) = (1 + rng.below(10), 1 + rng.below(10), 1 + rng.below(5))
  part = List
    .filled_by(width * height, cell => cell)
    .filter(cell => { min(cell % width, cell / width) < rim })

  // On a wider grid, some strays have a second mark to the right of the first.
  strays = List.filled_by(1 + rng.below(4 * part.size), _ => {
    cell = part[rng.below(part.size)]
    is_long = width > 8 and cell % width < width - 1 and rng.below(3) == 0
    List.filled_by(1 + Int(is_long), at => cell + at)
  })

  counts = List.filled_by(width * height, cell => strays.count(stray => stray.has(cell)))
  survey = survey_of(with_burns(width, height, strays.size, n => strays[n]))
  expect is_over_plain_bar(counts) or placed(survey) == []
}

type Outline = frame | ring | ell | disc

// Whether a part of this shape, which is `side` cells across, has the cell.
fn Outline.has(self, side: Int, thickness: Int, x: Int, y: Int) -> Bool {
  if min(x, y) < 0 or max(x, y) >= side { return false }

  // This is the square of the distance from the middle, in half cells.
  distance = (2 * x + 1 - side).pow(2) + (2 * y + 1 - side).pow(2)
  match self {
    :frame => min(min(x, y), side - 1 - max(x, y)) < thickness
    :ring => (side - 2 * thickness).pow(2) <= distance <= side * side
    :ell => min(x, y) < thickness
    :disc => distance <= side * side
  }
}

test "strays on a quarter of 20,000 discs don't hide a speck on 2% of one cavity's" {
  var rng = random.new(1)
  disc = List.filled_by(144, cell => cell).filter(at => Outline.disc.has(12, 0, at % 12, at / 12))
  survey = survey_of(with_burns(12, 12, 20_000, n => {
    var cells: List<Int> = if rng.below(4) == 0 { [disc[rng.below(disc.size)]] } else { [] }
    if n % 200 == 2 { cells.push(65) }
    cells
  }))

  expect placed(survey) == [([65], follows(:cavity, 2))]
}

// The grid may have a margin around the part, and each cell has about as many strays as the next.
test "strays have no spot and hide none, whatever the part's shape" (outline: Outline, seed: u64) {
  var rng = random.new(seed)
  (side, thickness, margin) = (8 + rng.below(5), 1 + rng.below(3), rng.below(3))
  width = side + 2 * margin
  part = List.filled_by(width * width, cell => cell).filter(cell => {
    outline.has(side, thickness, cell % width - margin, cell / width - margin)
  })

  level = [2, 3, 6, 14][rng.below(4)]
  strays = part.flat_map(cell => List.filled(level + rng.below(1 + level / 3), cell))
  (bad_cell, is_bad) = (part[rng.below(part.size)], rng.below(4) > 0)
  survey = survey_of(with_burns(width, width, strays.size + 144, n => {
    if strays.get(n) is some(stray) {
      [stray]
    } else if is_bad and n % 4 == 2 {
      [bad_cell]
    } else {
      []
    }
  }))

  expect placed(survey) == if is_bad { [([Size(bad_cell)], follows(:cavity, 2))] } else { [] }
}

// Strays may touch the flaw's cells, and reach across the grid from there.
test "a flaw that's tapped within two cells of one place keeps its spot" (seed: u64) {
  var rng = random.new(seed)
  (width, height, reach) = (8 + rng.below(6), 7 + rng.below(6), 1 + rng.below(2))
  (x, y, share) = (rng.below(width), rng.below(height), rng.below(10))
  grid = List.filled_by(width * height, cell => cell)
  near = grid.filter(cell => max((cell % width - x).abs(), (cell / width - y).abs()) <= reach)
  taps = near.flat_map(cell => List.filled(12 + rng.below(8), cell))
    + grid.filter(_ => rng.below(10) < share)
  expect placed(survey_of(with_burns(width, height, taps.size, n => [taps[n]]))).map(each => each.0)
    == [near.map(cell => Size(cell))]
}

test "a long flaw isn't taken for the shape of the part" {
  diagonal = List.filled_by(10, at => 11 * at)
  expect placed(survey_of(with_burns(10, 10, 40, _ => diagonal))).map(each => each.0.size) == [10]

  // Here it's tapped anywhere along one row.
  expect placed(survey_of(with_burns(10, 10, 80, n => [n % 10]))).map(each => each.0.size) == [10]
}

// Most taps hit the place, and the others fall anywhere within two cells of it.
test "uneven taps around a spot are no second spot" (seed: u64) {
  var rng = random.new(seed), taps = List.filled(200, 65)
  for cell in (Shape { width: 12, height: 12 }).cells_near(65, 2) {
    taps.grow_by(14 + rng.below(14), cell)
  }

  expect placed(survey_of(with_burns(12, 12, taps.size, n => [taps[n]]))).map(each => each.0)
    == [[65]]
}

test "a flaw that's tapped around one place keeps its spot when another touches it" {
  taps = (Shape { width: 8, height: 8 }).cells_near(20, 2).flat_map(cell => List.filled(6, cell))
  expect placed(survey_of(with_burns(8, 8, 160, n => [taps.get(n) else 41])))
      .map(each => each.0.size)
    == [26]
}
