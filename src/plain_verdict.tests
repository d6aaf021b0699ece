// Draws surveys, and judges them slowly and plainly. It shares nothing with bar.stet and
// verdict.stet but the test of chance, which has a model of its own.
import random
import ./chance { Contrast }
import ./rates { Factor, Group, Rate }
import ./samples { Counts }
import ./verdict { Flare, Judgment, Verdict, Withheld }

// Draws up to 5 cavities and 4 batches, of uneven sizes and with some pairs that never ran. A few
// cavities, batches and single pairs have rates of their own. Round rates make ties likely.
pub fn draw_counts(edit rng: random.Rng) -> Counts {
  usual = [0, 0, 10, 50, 75][rng.below(5)]
  cavities = List.filled_by(2 + rng.below(4), _ => draw_percent(edit rng, usual))
  List.filled_by(2 + rng.below(3), batch => {
    in_batch = draw_percent(edit rng, usual)
    List.filled_by(cavities.size, cavity => {
      percent = draw_percent(edit rng, if in_batch == usual { cavities[cavity] } else { in_batch })

      // Each cavity and batch has to have a part.
      inspected = max([0, 4, 12, 20, 40, 40][rng.below(6)], Int(batch == 0 or cavity == 0))
      Rate { affected: inspected * percent / 100, inspected }
    })
  })
}

fn draw_percent(edit rng: random.Rng, usual: Int) -> Int {
  if rng.below(6) == 0 { 25 * rng.below(5) } else { usual }
}

// Compares one column with the others in each row.
fn contrasts(rows: Counts, column: Size) -> List<Contrast> {
  rows
    .map(row => Contrast { group: row[column], others: total(row).without(row[column]) })
    .filter(each => each.group.inspected > 0 and each.others.inspected > 0)
}

pub fn total(rates: [Rate]) -> Rate {
  Rate { affected: rates.sum(rate => rate.affected), inspected: rates.sum(rate => rate.inspected) }
}

// The weights are multiplied by all their denominators, so nothing is rounded.
pub fn stands_out(compared: [Contrast], group_count: Size) -> Bool {
  var scale = 1, weights = 0, inside = 0, outside = 0
  for each in compared { scale *= each.group.inspected + each.others.inspected }
  for Contrast { group, others } in compared {
    weight = group.inspected * others.inspected * scale / (group.inspected + others.inspected)
    weights += weight
    inside += weight * group.affected / group.inspected
    outside += weight * others.affected / others.inspected
  }

  (inside >= 2 * outside or 4 * (inside - outside) >= weights)
    and chance.of_excess(compared) * F64(group_count) <= 0.01
}

pub fn leads(counts: Counts, cavity: Size, batch: Size) -> Bool {
  row = counts[batch]
  others = row[..cavity] + row[cavity + 1..]
  (not others.is_empty() and others.all(rate => rate.affected == 0))
    or stands_out(contrasts([row], cavity), row.size)
}

pub fn flares(counts: Counts) -> List<Flare> {
  pair_count = counts.sum(row => row.count(rate => rate.inspected > 0))
  var found = List<Flare>()
  for cavity in 0..counts[0].size {
    for batch, row in counts {
      if row[cavity].affected >= 2 and stands_out(contrasts([row], cavity), pair_count) {
        found.push(Flare { cavity, batch })
      }
    }
  }

  found
}

// Has a column for each group of the factor.
fn columns_of(counts: Counts, factor: Factor) -> Counts {
  if factor is :cavity { return counts }
  List.filled_by(counts[0].size, cavity => counts.map(row => row[cavity]))
}

// Adds the rows up into one.
fn pooled(rows: Counts) -> Counts {
  [List.filled_by(rows[0].size, column => total(rows.map(row => row[column])))]
}

fn groups_of(counts: Counts) -> List<Group> {
  List.filled_by(counts[0].size, number => Group { factor: :cavity, number })
    + List.filled_by(counts.size, number => Group { factor: :batch, number })
}

// Whether any cavity or batch stands out, high or low, overall or like for like.
pub fn any_stands_out(counts: Counts) -> Bool {
  groups_of(counts).any(group => {
    rows = columns_of(counts, group.factor)
    [contrasts(rows, group.number), contrasts(pooled(rows), group.number)].any(high => {
      low = high.map(each => Contrast { group: each.others, others: each.group })
      stands_out(high, rows[0].size) or stands_out(low, rows[0].size)
    })
  })
}

fn passes(rows: Counts, column: Size, min_sample: Int) -> Bool {
  compared = contrasts(rows, column)
  rows.sum(row => row[column].affected) >= 2
    and stands_out(compared, rows[0].size)
    and compared.sum(each => each.group.inspected) >= min_sample
    and compared.sum(each => each.others.inspected) >= min_sample
}

// Returns those that would pass if there were no minimum sample.
pub fn suspects(counts: Counts) -> List<Group> {
  groups_of(counts).filter(group => passes(columns_of(counts, group.factor), group.number, 0))
}

pub fn judge(counts: Counts, min_sample: Int) -> Judgment {
  groups = groups_of(counts)
  var blamed = List<Group>(), too_few = List<Group>(), withheld = List<Withheld>()
  for group in groups {
    rows = columns_of(counts, group.factor)
    if not passes(rows, group.number, min_sample) {
      if passes(rows, group.number, 0) { too_few.push(group) }
      continue
    }

    var leaders = List<Group>(), rest = List<List<Rate>>()
    for number, row in rows {
      if group.factor is :batch and leads(counts, number, group.number) {
        leaders.push(Group { factor: :cavity, number })
      } else {
        rest.push(row)
      }
    }

    if passes(rest, group.number, min_sample) {
      blamed.push(group)
    } else {
      withheld.push(Withheld { batch: group, leaders })
    }
  }

  involved =
    groups.filter(group => withheld.any(each => each.batch == group or each.leaders.has(group)))
  overall =
    groups.filter(group => passes(pooled(columns_of(counts, group.factor)), group.number, 0))
  verdict: Verdict = if not blamed.is_empty() {
    :follows(blamed)
  } else if not too_few.is_empty() {
    :too_few(too_few)
  } else if not involved.is_empty() {
    :entangled(involved)
  } else if not overall.is_empty() {
    :entangled(overall)
  } else {
    spread(counts, min_sample)
  }

  Judgment { verdict, withheld, too_few, flares: flares(counts) }
}

fn spread(counts: Counts, min_sample: Int) -> Verdict {
  parts = counts.sum(row => total(row).inspected)
  var is_everywhere = not any_stands_out(counts) and flares(counts).is_empty()
  for factor in Factor.all {
    rates = pooled(columns_of(counts, factor))[0]
    if rates.any(rate => parts - rate.inspected < min_sample) { return :too_narrow(factor) }
    showing = rates.filter(rate => rate.affected > 0)
    if showing.size < 2 or 2 * total(showing).inspected <= parts { is_everywhere = false }
    if factor is :cavity
        and rates.any(rate => rate.affected == 0 and rate.inspected >= min_sample) {
      is_everywhere = false
    }
  }

  if is_everywhere { :every_part } else { :no_pattern }
}

// Judges just the rows and columns that have parts, with the cavities in the order first seen.
pub fn judge_alone(counts: Counts, min_sample: Int) -> Verdict {
  var cavities = List<Size>(), batches = List<Size>()
  for batch, row in counts {
    for cavity, rate in row {
      if rate.inspected == 0 { continue }
      _ = cavities.push_unique(cavity)
      _ = batches.push_unique(batch)
    }
  }

  own = batches.map(batch => cavities.map(cavity => counts[batch][cavity]))
  found = judge(own, min_sample).verdict
  named = found.groups().map(group => {
    numbers = if group.factor is :cavity { cavities } else { batches }
    Group { ..group, number: numbers[group.number] }
  })

  match found {
    :follows(_) => :follows(named)
    :too_few(_) => :too_few(named)
    :entangled(_) => :entangled(named)
    else => found
  }
}

// Draws one file of a survey with 5 cavities and 4 batches. It may have no parts from some of them.
pub fn draw_file(edit rng: random.Rng) -> Counts {
  var counts = draw_counts(edit rng), columns = [0, 1, 2, 3, 4]
  counts.grow_to(4, [])
  rng.shuffle(edit counts)
  if rng.below(2) == 0 { rng.shuffle(edit columns) }
  counts.map(row => columns.map(column => row.get(column) else Rate {}))
}
