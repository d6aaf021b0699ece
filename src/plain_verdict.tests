// Draws surveys, and says slowly and plainly what stands out in them. It shares nothing with
// verdict.stet but the test of chance, which has a model of its own.
import random
import ./chance { Contrast }
import ./rates { Rate }
import ./samples { Counts }

// Draws up to 5 cavities and 4 batches, of uneven sizes and with some pairs that never ran. A few
// cavities, batches and single pairs have rates of their own. Round rates make ties likely.
pub fn draw_counts(edit rng: random.Rng) -> Counts {
  usual = [0, 0, 10, 50, 75][rng.below(5)]
  cavities = List.filled_by(2 + rng.below(4), _ => draw_percent(edit rng, usual))
  List.filled_by(2 + rng.below(3), batch => {
    in_batch = draw_percent(edit rng, usual)
    List.filled_by(cavities.size, cavity => {
      percent = draw_percent(edit rng, if in_batch == usual { cavities[cavity] } else { in_batch })

      // Each cavity and batch has to have a part.
      inspected = max([0, 4, 12, 20, 40, 40][rng.below(6)], Int(batch == 0 or cavity == 0))
      Rate { affected: inspected * percent / 100, inspected }
    })
  })
}

fn draw_percent(edit rng: random.Rng, usual: Int) -> Int {
  if rng.below(6) == 0 { 25 * rng.below(5) } else { usual }
}

// Compares one column with the others in each row.
pub fn contrasts(rows: Counts, column: Size) -> List<Contrast> {
  rows
    .map(row => Contrast { group: row[column], others: total(row).without(row[column]) })
    .filter(each => each.group.inspected > 0 and each.others.inspected > 0)
}

pub fn total(rates: [Rate]) -> Rate {
  Rate { affected: rates.sum(rate => rate.affected), inspected: rates.sum(rate => rate.inspected) }
}

// The weights are multiplied by all their denominators, so nothing is rounded.
pub fn stands_out(compared: [Contrast], group_count: Size) -> Bool {
  var scale = 1, inside = 0, outside = 0
  for each in compared { scale *= each.group.inspected + each.others.inspected }
  for Contrast { group, others } in compared {
    weight = group.inspected * others.inspected * scale / (group.inspected + others.inspected)
    inside += weight * group.affected / group.inspected
    outside += weight * others.affected / others.inspected
  }

  inside >= 2 * outside and chance.of_excess(compared) * F64(group_count) <= 0.01
}

pub fn leads(counts: Counts, cavity: Size, batch: Size) -> Bool {
  stands_out(contrasts([counts[batch]], cavity), counts[batch].size)
}
