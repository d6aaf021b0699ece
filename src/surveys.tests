// Helpers that make up parts, fill a survey with them, and say where its flaws are.
import ./findings
import ./grid { Grid, Inspection, Mark, Pose }
import ./samples { areas_of, counts_of, grid_of }
import ./survey { Survey }
import ./verdict { Verdict }

// A part's grid is upright.
pub data Made { cavity: Text, batch: Text, grid: Grid }

// The parts are held in every way. `ignored` has areas with a space between them.
pub fn survey_of(parts: [Made], ignored: Str = "") -> Survey {
  var survey = Survey.new(areas_of(ignored))
  for n, Made { cavity, batch, grid } in parts {
    view = grid.held(Pose { is_mirrored: n % 2 == 1, quarter_turns: n / 5 % 4 })
    survey.add(Inspection { part: "{n}", cavity, batch, view })
  }

  survey
}

// The cells and the verdict of each finding that has a spot, and how many findings have none.
pub data Placed { spots: List<List<Size>>, verdicts: List<Verdict>, spotless: Size }

// The minimum sample is 30.
pub fn placed(parts: [Made], ignored: Str = "") -> Placed {
  found = findings.find(survey_of(parts, ignored), 30)
  Placed {
    spots: found.filter_map(each => each.cluster.spot?.sorted()),
    verdicts: found
      .filter(each => each.cluster.spot is not none)
      .map(each => each.judgment.verdict),
    spotless: found.count(each => each.cluster.spot is none),
  }
}

// Part n comes from cavity n % 4 and from batch n / 4 % 3.
pub fn in_turn(part_count: Int, grid_for: fn(Int) -> Grid) -> List<Made> {
  List.filled_by(part_count, n => Made {
    cavity: "{n % 4}",
    batch: "{n / 4 % 3}",
    grid: grid_for(n),
  })
}

// The parts are made in turn, and part n has burns on these cells, which are numbered row by row.
pub fn with_burns(
  width: Int,
  height: Int,
  part_count: Int,
  cells_of: fn(Int) -> List<Int>,
) -> List<Made> {
  in_turn(part_count, n => {
    marks = Set.of(cells_of(n)).map(cell => Mark { x: cell % width, y: cell / width, kind: :burn })
    Grid { width, height, marks }
  })
}

// A cavity, a batch, a number of parts, and the marks that each of them has.
pub type Run = (Text, Text, Int, Text)

pub fn in_runs(runs: [Run]) -> List<Made> {
  runs.flat_map(((cavity, batch, count, picture)) => {
    List.filled(count, Made { cavity, batch, grid: grid_of(picture) })
  })
}

// Each flaw is its letter and its counts, and has a column to itself. A last column stays clean,
// since a grid of one cell has no spots.
pub fn with_counts(flaws: [(Str, Str)]) -> List<Made> {
  counts = flaws.map(flaw => counts_of(flaw.1))
  var parts = List<Made>()
  for batch, row in counts[0] {
    for cavity, rate in row {
      for at in 0..rate.inspected {
        var picture = ""
        for column, flaw in flaws {
          picture.add(if at < counts[column][batch][cavity].affected { flaw.0 } else { "." })
        }

        parts.push(Made {
          cavity: "{cavity + 1}",
          batch: "B{batch + 1}",
          grid: grid_of("{picture}."),
        })
      }
    }
  }

  parts
}
