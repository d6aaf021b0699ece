// What it means for a cavity or a batch to stand out, in the words of NOTES.md. This is for claims
// alone. It shares only the test of chance with bar.stet and verdict.stet, so keep its numbers its
// own.
part proofs/standing_out

import ./chance { Contrast }
import ./fractions
import ./rates { Factor, Group, Rate, Tally }

// Mantel and Haenszel weigh each contrast by `group.inspected * others.inspected` over its parts.
// All the weights are multiplied by `scale`, so that nothing is rounded.
pub spec fn scale_of(contrasts: [Contrast]) -> Int {
  fractions.common_multiple(contrasts.map(each => each.group.inspected + each.others.inspected))
}

pub spec fn share(contrast: Contrast, scale: Int) -> Int {
  scale / max(contrast.group.inspected + contrast.others.inspected, 1)
}

pub spec fn total_weight(contrasts: [Contrast], scale: Int) -> Int {
  contrasts.sum(each => each.group.inspected * each.others.inspected * share(each, scale))
}

// The group's weighted rate, times the total weight.
pub spec fn own_rate(contrasts: [Contrast], scale: Int) -> Int {
  contrasts.sum(each => each.group.affected * each.others.inspected * share(each, scale))
}

// The others' weighted rate, times the total weight.
pub spec fn others_rate(contrasts: [Contrast], scale: Int) -> Int {
  contrasts.sum(each => each.others.affected * each.group.inspected * share(each, scale))
}

// The group has at least twice the others' rate, or a rate at least 25 points above theirs.
pub spec fn is_well_above(contrasts: [Contrast]) -> Bool {
  scale = scale_of(contrasts)
  own = own_rate(contrasts, scale)
  others = others_rate(contrasts, scale)
  own >= 2 * others or 4 * (own - others) >= total_weight(contrasts, scale)
}

// It has the flaw, well above the others, with a chance of at most 1% among all the groups.
pub spec fn is_high(contrasts: [Contrast], group_count: Size) -> Bool {
  opaque
  (any each in contrasts { each.group.affected > 0 })
    and is_well_above(contrasts)
    and chance.of_excess(contrasts) * F64(group_count) <= 0.01
}

// Some parts, beside the rest of those that they're among.
spec fn against_rest(group: Rate, among: Rate) -> Contrast {
  affected = among.affected - group.affected
  inspected = among.inspected - group.inspected
  Contrast {
    group,
    others: if 0 <= affected <= inspected { Rate { affected, inspected } } else { Rate {} },
  }
}

pub spec fn in_pair(tally: Tally, cavity: Size, batch: Size) -> Rate {
  tally.pairs.get((cavity, batch)) else Rate {}
}

// The survey has other cavities, and none has the flaw in this batch. Or the cavity stands out from
// the others on this batch's parts alone.
pub spec fn is_leader(tally: Tally, cavity: Size, batch: Size) -> Bool {
  in_batch = tally.batches.get(batch) else return false
  rate = in_pair(tally, cavity, batch)
  (tally.cavities.size >= 2 and rate.affected == in_batch.affected)
    or is_high([against_rest(rate, in_batch)], tally.cavities.size)
}

// The cavity has the flaw twice in this batch, and stands out from the other cavities there, with
// the chance divided among all the pairs that have parts.
pub spec fn is_flare(tally: Tally, cavity: Size, batch: Size) -> Bool {
  rate = in_pair(tally, cavity, batch)
  rate.affected >= 2
    and tally.batches.get(batch) is some(in_batch)
    and is_high([against_rest(rate, in_batch)], tally.pairs.size)
}

pub spec fn has_no_flare(tally: Tally) -> Bool {
  every cavity: Size, batch: Size { not is_flare(tally, cavity, batch) }
}

pub spec fn rates_of(tally: Tally, factor: Factor) -> [Rate] {
  if factor is :cavity { tally.cavities } else { tally.batches }
}

pub spec fn rate_of(tally: Tally, group: Group) -> Rate {
  rates_of(tally, group.factor).get(group.number) else Rate {}
}

// The group beside all the other parts.
pub spec fn overall(tally: Tally, group: Group) -> Contrast {
  against_rest(rate_of(tally, group), tally.overall)
}

// A cavity beside the other cavities in each batch that they shared, or a batch beside the other
// batches in each cavity.
pub spec fn like_for_like(tally: Tally, group: Group) -> [Contrast] {
  compared_in(tally.pairs.entry_list(), tally, group)
}

// The pair's number for this factor, and its group for the other one.
spec fn sides(cavity: Size, batch: Size, factor: Factor) -> (Size, Group) {
  match factor {
    :cavity => (cavity, Group { factor: :batch, number: batch })
    :batch => (batch, Group { factor: :cavity, number: cavity })
  }
}

pub spec fn compared_in(
  pairs: [MapEntry<(Size, Size), Rate>],
  tally: Tally,
  group: Group,
) -> [Contrast] {
  claim result.size <= pairs.size

  last = pairs.last() else return []
  earlier = compared_in(pairs[..pairs.size - 1], tally, group)
  (cavity, batch) = last.key
  (own, shared) = sides(cavity, batch, group.factor)
  contrast = against_rest(last.value, rate_of(tally, shared))
  if own == group.number and contrast.others.inspected > 0 { earlier + [contrast] } else { earlier }
}

// A group is low if the others stand out from it.
pub spec fn is_high_or_low(contrasts: [Contrast], group_count: Size) -> Bool {
  is_high(contrasts, group_count)
    or is_high(
      contrasts.map(each => Contrast { group: each.others, others: each.group }),
      group_count,
    )
}

pub spec fn in_any_way(tally: Tally, group: Group) -> Bool {
  opaque
  group_count = rates_of(tally, group.factor).size
  is_high_or_low([overall(tally, group)], group_count)
    or is_high_or_low(like_for_like(tally, group), group_count)
}

// No cavity and no batch stands out, high or low, overall or like for like.
pub spec fn is_even(tally: Tally) -> Bool {
  every group: Group {
    if group.number < rates_of(tally, group.factor).size { not in_any_way(tally, group) }
  }
}

// A group with these counts has the flaw twice and stands out, with the minimum sample on each
// side.
pub spec fn passes(
  affected: Int,
  inspected: Int,
  contrasts: [Contrast],
  group_count: Size,
  min_sample: Int,
) -> Bool {
  affected >= 2
    and inspected >= min_sample
    and is_high(contrasts, group_count)
    and contrasts.sum(each => each.group.inspected) >= min_sample
    and contrasts.sum(each => each.others.inspected) >= min_sample
}

// The batch's rates in those of the first cavities that lead it.
pub spec fn in_leaders(tally: Tally, batch: Size, cavity_count: Size) -> [Rate] {
  if cavity_count == 0 { return [] }
  last = cavity_count - 1
  earlier = in_leaders(tally, batch, last)
  if is_leader(tally, last, batch) { earlier + [in_pair(tally, last, batch)] } else { earlier }
}

// The batch beside the other batches, in those of the first cavities that don't lead it.
pub spec fn outside_leaders(tally: Tally, batch: Size, cavity_count: Size) -> [Contrast] {
  claim result.size <= cavity_count

  if cavity_count == 0 { return [] }
  last = cavity_count - 1
  earlier = outside_leaders(tally, batch, last)
  contrast = against_rest(
    in_pair(tally, last, batch),
    rate_of(tally, Group { factor: :cavity, number: last }),
  )
  is_shared = contrast.group.inspected > 0 and contrast.others.inspected > 0
  if is_shared and not is_leader(tally, last, batch) { earlier + [contrast] } else { earlier }
}

// No cavity leads the batch, or it passes without those that do.
pub spec fn passes_without_leaders(tally: Tally, batch: Size, min_sample: Int) -> Bool {
  opaque
  rate = rate_of(tally, Group { factor: :batch, number: batch })
  left_out = in_leaders(tally, batch, tally.cavities.size)
  left_out.is_empty()
    or passes(
      rate.affected - left_out.sum(each => each.affected),
      rate.inspected - left_out.sum(each => each.inspected),
      outside_leaders(tally, batch, tally.cavities.size),
      tally.batches.size,
      min_sample,
    )
}

// It has the flaw twice and stands out like for like, on however few parts.
pub spec fn is_suspect(tally: Tally, group: Group) -> Bool {
  opaque
  group_count = rates_of(tally, group.factor).size
  group.number < group_count
    and rate_of(tally, group).affected >= 2
    and is_high(like_for_like(tally, group), group_count)
}

pub spec fn is_to_blame(tally: Tally, group: Group, min_sample: Int) -> Bool {
  opaque
  group_count = rates_of(tally, group.factor).size
  rate = rate_of(tally, group)
  group.number < group_count
    and passes(rate.affected, rate.inspected, like_for_like(tally, group), group_count, min_sample)
    and (group.factor is :cavity or passes_without_leaders(tally, group.number, min_sample))
}

// A cavity did worse than the rest of some batch that it ran, or a batch did worse than the rest of
// some cavity's parts. This doesn't depend on any bar, or on the test of chance.
pub spec fn did_worse_somewhere(tally: Tally, group: Group) -> Bool {
  any (cavity, batch), rate in tally.pairs {
    (own, shared) = sides(cavity, batch, group.factor)
    among = rate_of(tally, shared)
    own == group.number and rate.affected * among.inspected > among.affected * rate.inspected
  }
}

pub proof fn blamed_did_worse(tally: Tally, group: Group, min_sample: Int) {
  claim if is_to_blame(tally, group, min_sample) { did_worse_somewhere(tally, group) }

  if is_to_blame(tally, group, min_sample) and not did_worse_somewhere(tally, group) {
    none_worse_in(tally.pairs.entry_list(), tally, group)
    no_worse_is_not_high(like_for_like(tally, group), rates_of(tally, group.factor).size)
  }
}
