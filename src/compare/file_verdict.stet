// Judges one of a survey's files as if there were no other.
import ../bar { MinSample }
import ../rates { Group, Tally }
import ../verdict { Verdict }

// The tally and the verdict go by the whole survey's numbers. The judging doesn't, since a cavity
// or batch that's only in another file mustn't divide the chance, or count as a second one.
pub fn judge_file(tally: Tally, min_sample: MinSample) -> Verdict {
  // Nothing is blamed on too few of this file's parts, or for a flaw that it didn't have twice.
  claim if result is :follows(groups) {
    every group in groups {
      tally.rate(group).inspected >= min_sample and tally.rate(group).affected >= 2
    }
  }

  // The pairs are in the order that the file first has them, and so are these.
  cavities = Set.of(tally.pairs.keys().map(pair => pair.0)).keys()
  batches = Set.of(tally.pairs.keys().map(pair => pair.1)).keys()
  found = verdict.judge(renumbered(tally, cavities, batches), min_sample).verdict
  named = found.groups().map(group => match group.factor {
    :cavity => Group { ..group, number: cavities[group.number] }
    :batch => Group { ..group, number: batches[group.number] }
  })

  match found {
    :follows(_) => :follows(named)
    :too_few(_) => :too_few(named)
    :entangled(_) => :entangled(named)
    :every_part | :too_narrow(_) | :no_pattern => found
  }
}

// Numbers the cavities and batches by their positions in these lists.
fn renumbered(tally: Tally, cavities: [Size], batches: [Size]) -> Tally {
  (cavity_at, batch_at) = (positions(cavities), positions(batches))
  pairs = tally.pairs.map((pair, rate) => ((cavity_at[pair.0], batch_at[pair.1]), rate))
  Tally {
    overall: tally.overall,
    cavities: cavities.map(number => tally.cavities[number]),
    batches: batches.map(number => tally.batches[number]),
    pairs: Map.of_pairs(pairs),
  }
}

fn positions(numbers: [Size]) -> Map<Size, Size> {
  var found = Map<Size, Size>()
  for at, number in numbers { found[number] = at }
  found
}
