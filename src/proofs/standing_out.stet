// Why a group that did no worse in any comparison can't stand out from them together.
part of standing_out

pub spec fn is_no_worse(contrast: Contrast) -> Bool {
  Contrast { group, others } = contrast
  others.inspected > 0 and group.affected * others.inspected <= others.affected * group.inspected
}

proof fn none_worse_in(pairs: [MapEntry<(Size, Size), Rate>], tally: Tally, group: Group) {
  require not did_worse_somewhere(tally, group)
  require every pair in pairs { tally.pairs.get(pair.key) == pair.value }

  claim every each in compared_in(pairs, tally, group) { is_no_worse(each) }

  if pairs.last() is some(last) {
    none_worse_in(pairs[..pairs.size - 1], tally, group)
    (_, shared) = sides(last.key.0, last.key.1, group.factor)
    no_worse_than_rest(last.value, rate_of(tally, shared))
  }
}

proof fn no_worse_than_rest(rate: Rate, among: Rate) {
  spec contrast = against_rest(rate, among)
  claim if contrast.others.inspected > 0
      and rate.affected * among.inspected <= among.affected * rate.inspected {
    is_no_worse(contrast)
  }
}

pub proof fn no_worse_is_not_high(contrasts: [Contrast], group_count: Size) {
  require every each in contrasts { is_no_worse(each) }

  claim not is_high(contrasts, group_count)

  scale = scale_of(contrasts)
  prove every at in 0..contrasts.size { share(contrasts[at], scale) > 0 } by {
    fractions.divides_common_multiple(
      contrasts.map(each => each.group.inspected + each.others.inspected),
      at,
    )
  }

  no_worse_in_all(contrasts, scale)
}

proof fn no_worse_in_all(contrasts: [Contrast], scale: Int) {
  require every each in contrasts { is_no_worse(each) and share(each, scale) > 0 }

  claim 0 <= own_rate(contrasts, scale) <= others_rate(contrasts, scale)
  claim own_rate(contrasts, scale) <= total_weight(contrasts, scale)
  claim if any each in contrasts { each.group.affected > 0 } { own_rate(contrasts, scale) > 0 }

  if not contrasts.is_empty() { no_worse_in_all(contrasts[..contrasts.size - 1], scale) }
}
