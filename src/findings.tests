import random
import ./grid { Grid, Mark, Pose }
import ./rates { Rate }
import ./samples { Drawing, Tap, batch, cavity, draw_patch, grid_of }
import ./surveys { in_turn, survey_of }

// What's found, apart from where it is.
fn conclusions(survey: Survey) -> Set<Text> {
  Set.of(find(survey, 3).map(each => {
    Cluster { kind, spot, sightings } = each.cluster
    "{kind} {spot?.size else 0} {sightings} {each.tally.cavities} {each.judgment.verdict}"
  }))
}

// Returns grids of one size, with a common flaw, one from a single cavity, and many strays or few.
fn draw_grids(edit rng: random.Rng, width: Int, height: Int) -> List<Grid> {
  common = draw_patch(edit rng, 0, width, height)
  in_one_cavity = draw_patch(edit rng, 0, width, height)
  strays = rng.below(6)
  List.filled_by(48, n => {
    var marks = if n % 3 == 0 { copy common } else { [] }
    if n % 4 == 1 { marks.extend(in_one_cavity) }
    for _ in 0..strays {
      kind = [Kind.burn, :splay][rng.below(2)]
      marks.push(Mark { x: rng.below(width), y: rng.below(height), kind })
    }

    // A cell holds one mark.
    Grid { width, height, marks: Map.of(marks, mark => ((mark.x, mark.y), mark)).values() }
  })
}

test "two spots of one kind are judged apart" {
  survey =
    survey_of(in_turn(120, n => grid_of(if n % 4 == 2 { "KK... ....K" } else { "KK... ....." })))
  findings = find(survey, 30)
  expect findings.map(each => each.cluster.spot?.sorted() else []) == [[0, 1], [9]]
  expect findings.map(each => each.judgment.verdict) == [:every_part, :follows([cavity(2)])]
  expect findings[0].cluster.sightings.size == 120  // Each pair of marks is one flaw.
  expect findings[1].tally.overall == Rate { affected: 30, inspected: 120 }
  expect find(survey, 31)[1].judgment.verdict == :too_few([cavity(2)])
}

test "two large flaws that each follow a cavity don't add up to every part" {
  survey =
    survey_of(in_turn(120, n => grid_of(if n % 2 == 0 { "KK... KK..." } else { "...KK ...KK" })))
  expect find(survey, 30).map(each => each.judgment.verdict.groups().map(group => group.number))
    == [[0, 2], [1, 3]]
}

test "two flaws that keep apart have their own spots and causes, whatever their size" (seed: u64) {
  var rng = random.new(seed)
  (width, height) = (3 + rng.below(10), 1 + rng.below(8))
  gap = 1 + rng.below(width - 2)
  common = draw_patch(edit rng, 0, gap, height)
  in_one_cavity = draw_patch(edit rng, gap + 1, width, height)
  survey = survey_of(in_turn(48, n => {
    Grid { width, height, marks: if n % 4 == 2 { common + in_one_cavity } else { common } }
  }))

  findings = find(survey, 12)
  expect findings.map(each => each.judgment.verdict) == [:every_part, :follows([cavity(2)])]
  expect findings.map(each => each.cluster.spot?.sorted() else [])
    == [common, in_one_cavity].map(marks => marks.map(mark => Size(mark.y * width + mark.x)))
}

test "a flaw that's never in the same place can still follow a batch" {
  survey = survey_of(in_turn(120, n => {
    speck = Mark { x: n % 11, y: n / 11, kind: :black_speck }
    Grid { width: 11, height: 11, marks: if n / 4 % 3 == 1 { [speck] } else { [] } }
  }))

  [finding] = find(survey, 30) else panic("there's one finding")
  expect finding.cluster.spot is none and finding.judgment.verdict == :follows([batch(1)])
}

test "a part with two flaws at a spot is one affected part" {
  survey =
    survey_of(in_turn(12, n => grid_of(if n < 6 { "SSS.... ......." } else { "S.S.... ......." })))
  [finding] = find(survey, 3) else panic("there's one finding")
  expect finding.cluster.sightings.size == 18 and finding.tally.overall.affected == 12
}

test "clean parts, or none, give no findings" {
  expect find(survey_of(in_turn(each(0, 9), _ => grid_of(".."))), 1) == []
}

// Here the turn isn't recorded, so the analysis really sees other cells, in another order.
test "turning all the parts changes no conclusion" (
  common: Drawing,
  in_one_cavity: List<Tap>,
  strays: List<Tap>,
  pose: Pose,
) {
  grids = List.filled_by(24, n => {
    var taps = if n % 3 == 0 { [] } else { copy common.taps }
    if n % 4 == 1 { taps.extend(in_one_cavity) }
    if strays.get(n) is some(stray) { taps.push(stray) }
    Drawing { ..common, taps }.grid()
  })

  survey = survey_of(in_turn(24, n => grids[n]))
  expect conclusions(survey_of(in_turn(24, n => grids[n].held(pose).grid))) == conclusions(survey)

  // No flaw is left out of the findings.
  sighted = Set.of(find(survey, 3).flat_map(each => each.cluster.sightings))
  expect sighted.size == survey.parts.sum(part => part.flaws.size)
}

test "ignoring the grid's edges is the same as cutting them off" (seed: u64) {
  var rng = random.new(seed)
  (width, height) = (2 + rng.below(6), 2 + rng.below(6))
  (left, rows) = (1 + rng.below(width - 1), 1 + rng.below(height - 1))
  grids = draw_grids(edit rng, width, height)
  cut = grids.map(grid => {
    kept = grid.marks.filter(mark => mark.x >= left and mark.y < rows)
    marks = kept.map(mark => Mark { ..mark, x: mark.x - left })
    Grid { width: width - left, height: rows, marks }
  })

  // Marks on the edges get a kind of their own, or they'd join flaws that the cut leaves apart.
  whole = grids.map(grid => {
    marks = grid.marks.map(mark => if mark.x >= left and mark.y < rows {
      mark
    } else {
      Mark { ..mark, kind: :void }
    })

    Grid { ..grid, marks }
  })

  edges = "1-{left},1-{height} 1-{width},{rows + 1}-{height}"
  expect conclusions(survey_of(in_turn(48, n => whole[n]), edges))
    == conclusions(survey_of(in_turn(48, n => cut[n])))
}
