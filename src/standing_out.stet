// What it means for a cavity or a batch to stand out, in the words of NOTES.md. This is for claims
// alone. It shares only the test of chance with verdict.stet, so keep its numbers its own.
import ./chance { Contrast }
import ./fractions
import ./rates { Group, Rate, Tally }

// Mantel and Haenszel weigh each contrast by `group.inspected * others.inspected` over its parts.
// All the weights are multiplied by `scale`, so that nothing is rounded.
pub spec fn scale_of(contrasts: [Contrast]) -> Int {
  fractions.common_multiple(contrasts.map(each => each.group.inspected + each.others.inspected))
}

pub spec fn share(contrast: Contrast, scale: Int) -> Int {
  scale / max(contrast.group.inspected + contrast.others.inspected, 1)
}

pub spec fn total_weight(contrasts: [Contrast], scale: Int) -> Int {
  contrasts.sum(each => each.group.inspected * each.others.inspected * share(each, scale))
}

// The group's weighted rate, times the total weight.
pub spec fn own_rate(contrasts: [Contrast], scale: Int) -> Int {
  contrasts.sum(each => each.group.affected * each.others.inspected * share(each, scale))
}

// The others' weighted rate, times the total weight.
pub spec fn others_rate(contrasts: [Contrast], scale: Int) -> Int {
  contrasts.sum(each => each.others.affected * each.group.inspected * share(each, scale))
}

// The group has at least twice the others' rate, or a rate at least 25 points above theirs.
pub spec fn is_well_above(contrasts: [Contrast]) -> Bool {
  scale = scale_of(contrasts)
  own = own_rate(contrasts, scale)
  others = others_rate(contrasts, scale)
  own >= 2 * others or 4 * (own - others) >= total_weight(contrasts, scale)
}

// It has the flaw, well above the others, with a chance of at most 1% among all the groups.
pub spec fn is_high(contrasts: [Contrast], group_count: Size) -> Bool {
  opaque
  (any each in contrasts { each.group.affected > 0 })
    and is_well_above(contrasts)
    and chance.of_excess(contrasts) * F64(group_count) <= 0.01
}

// Some parts, beside the rest of those that they're among.
spec fn against_rest(group: Rate, among: Rate) -> Contrast {
  affected = among.affected - group.affected
  inspected = among.inspected - group.inspected
  Contrast {
    group,
    others: if 0 <= affected <= inspected { Rate { affected, inspected } } else { Rate {} },
  }
}

pub spec fn in_pair(tally: Tally, cavity: Size, batch: Size) -> Rate {
  tally.pairs.get((cavity, batch)) else Rate {}
}

// The cavity stands out from the other cavities on this batch's parts alone.
pub spec fn is_leader(tally: Tally, cavity: Size, batch: Size) -> Bool {
  tally.batches.get(batch) is some(in_batch)
    and is_high([against_rest(in_pair(tally, cavity, batch), in_batch)], tally.cavities.size)
}
