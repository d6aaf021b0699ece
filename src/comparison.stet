// Decides whether some parts have a flaw less often after a repair than before it.
import ./chance { Contrast }
import ./rates { Rate }
import ./verdict { MinSample }

pub table Change | title: Str {
  too_few        | "too few parts"
  better         | "better"
  worse          | "worse"
  not_clear      | "no clear change"
}

// The parts on one side of a comparison: all of them, and each cavity's.
pub data Sample { overall: Rate, cavities: List<Rate> }

pub data Comparison { before: Rate, after: Rate, change: Change }

// The samples have to list the same cavities. The chance is divided among `group_count` groups.
pub fn compare(
  before: Sample,
  after: Sample,
  group_count: Size,
  min_sample: MinSample,
) -> Comparison {
  falls = like_for_like(before.cavities, after.cavities)
  rises = like_for_like(after.cavities, before.cavities)
  change: Change = if not verdict.is_enough(before.overall, falls, min_sample) {
    :too_few
  } else if verdict.is_suspect(before.overall, falls, group_count) {
    :better
  } else if verdict.is_suspect(after.overall, rises, group_count) {
    :worse
  } else {
    :not_clear
  }

  Comparison { before: before.overall, after: after.overall, change }
}

// Each cavity is set against itself, so running a bad one less often doesn't pass for a repair.
fn like_for_like(side: [Rate], other_side: [Rate]) -> List<Contrast> {
  require side.size == other_side.size

  var contrasts = List<Contrast>()
  for cavity, group in side {
    others = other_side[cavity]
    if group.inspected > 0 and others.inspected > 0 { contrasts.push(Contrast { group, others }) }
  }

  contrasts
}
