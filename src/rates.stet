// Counts how many parts have a flaw, out of all that were inspected.

// The two things that a flaw may follow.
pub type Factor = cavity | batch

// One cavity or one batch.
pub data Group { factor: Factor, number: Size }

// Whether one part has the flaw in question.
pub data Outcome { cavity: Size, batch: Size, is_affected: Bool }

pub data Rate { affected: Size = 0, inspected: Size = 0 } where affected <= inspected

// A flaw recurs if it's on this many parts. On fewer, nothing is concluded from it.
pub const min_recurring = 2

pub fn Rate.recurs(self) -> Bool { @affected >= min_recurring }

pub fn Outcome.group(self, factor: Factor) -> Group {
  match factor {
    :cavity => Group { factor, number: @cavity }
    :batch => Group { factor, number: @batch }
  }
}

pub fn Rate.with_part(self, is_affected: Bool) -> Rate {
  Rate { affected: @affected + Int(is_affected), inspected: @inspected + 1 }
}

// `some_parts` have to be among this rate's parts.
pub fn Rate.without(self, some_parts: Rate) -> Rate {
  Rate { affected: @affected - some_parts.affected, inspected: @inspected - some_parts.inspected }
}

pub fn overall(outcomes: [Outcome]) -> Rate {
  claim result.inspected == outcomes.size
  claim result.affected == outcomes.count(outcome => outcome.is_affected)

  Rate { affected: outcomes.count(outcome => outcome.is_affected), inspected: outcomes.size }
}

// Returns the rate of each cavity, or of each batch, by its number.
pub fn by_group(outcomes: [Outcome], factor: Factor, group_count: Size) -> List<Rate> {
  // A group's rate is out of all its parts, so the clean ones count.
  claim result.size == group_count
  claim every number in 0..group_count {
    result[number].inspected == outcomes.count(each => each.group(factor).number == number)
      and result[number].affected
        == outcomes.count(each => each.group(factor).number == number and each.is_affected)
  }

  var rates = List.filled(group_count, Rate {})
  for outcome in outcomes {
    number = outcome.group(factor).number
    rates[number] = rates[number].with_part(outcome.is_affected)
  }

  rates
}

// Returns the rate of each cavity and batch that were used together.
pub fn by_cavity_and_batch(outcomes: [Outcome]) -> Map<(Size, Size), Rate> {
  claim every _, rate in result { rate.inspected > 0 }
  claim every cavity: Size, batch: Size {
    (result.get((cavity, batch))?.inspected else 0)
      == outcomes.count(each => each.cavity == cavity and each.batch == batch)
  }

  claim every cavity: Size, batch: Size {
    (result.get((cavity, batch))?.affected else 0)
      == outcomes.count(each => each.cavity == cavity and each.batch == batch and each.is_affected)
  }

  var rates = Map<(Size, Size), Rate>()
  for outcome in outcomes {
    edit rate = rates.get_or_insert((outcome.cavity, outcome.batch), Rate {})
    rate = rate.with_part(outcome.is_affected)
  }

  rates
}

// All the rates of one flaw.
pub data Tally {
  overall: Rate,
  cavities: List<Rate>,
  batches: List<Rate>,
  pairs: Map<(Size, Size), Rate>,
}

// The number of affected parts is right overall, in each cavity, in each batch and in each pair.
pub spec fn Tally.counts_affected(self, outcomes: [Outcome]) -> Bool {
  @overall.affected == outcomes.count(each => each.is_affected)
    and (every cavity, rate in @cavities {
      rate.affected == outcomes.count(each => each.cavity == cavity and each.is_affected)
    })
    and (every batch, rate in @batches {
      rate.affected == outcomes.count(each => each.batch == batch and each.is_affected)
    })
    and (every cavity: Size, batch: Size {
      (@pairs.get((cavity, batch))?.affected else 0) == outcomes.count(
        each => each.cavity == cavity and each.batch == batch and each.is_affected
      )
    })
}

pub fn Tally.of(outcomes: [Outcome], cavity_count: Size, batch_count: Size) -> Tally {
  claim result.counts_affected(outcomes)

  Tally {
    overall: overall(outcomes),
    cavities: by_group(outcomes, :cavity, cavity_count),
    batches: by_group(outcomes, :batch, batch_count),
    pairs: by_cavity_and_batch(outcomes),
  }
}

pub fn Tally.rates(self, factor: Factor) -> [Rate] {
  match factor {
    :cavity => @cavities
    :batch => @batches
  }
}

pub fn Tally.rate(self, group: Group) -> Rate { @rates(group.factor)[group.number] }

// A cavity and a batch that never ran together have no parts.
pub fn Tally.pair(self, cavity: Size, batch: Size) -> Rate {
  @pairs.get((cavity, batch)) else Rate {}
}
