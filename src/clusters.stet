// Sorts a survey's flaws by kind and place.
import ./flaws { Flaw }
import ./grid { Kind }
import ./shape { Shape }
import ./spots { Spot }
import ./survey { Survey }

// One flaw on one part, by their positions in the survey.
pub data Sighting { part: Size, flaw: Size }

// The flaws of one kind that reach one spot. With no spot, they're those that reach none, which a
// material may well cause.
pub data Cluster { kind: Kind, spot: Spot?, sightings: List<Sighting> }

pub fn Sighting.flaw_in(self, survey: Survey) -> read Flaw { survey.parts[@part].flaws[@flaw] }

// The survey has a flaw of this kind at the sighting.
spec fn is_of_kind(sighting: Sighting, kind: Kind, survey: Survey) -> Bool {
  sighting.part < survey.parts.size
    and sighting.flaw < survey.parts[sighting.part].flaws.size
    and survey.parts[sighting.part].flaws[sighting.flaw].kind == kind
}

// One of the flaw's marks is on a cell of the spot.
spec fn reaches(sighting: Sighting, spot: [Size], survey: Survey) -> Bool {
  survey.shape is some(shape)
    and survey.parts.get(sighting.part) is some(part)
    and part.flaws.get(sighting.flaw) is some(flaw)
    and any mark in flaw.marks {
      any cell in spot { cell == mark.y * shape.width + mark.x }
    }
}

// The flaw reaches the cluster's spot, or if that has none, it reaches no spot of that kind.
spec fn is_placed_in(
  cluster: Cluster,
  sighting: Sighting,
  found: [Cluster],
  survey: Survey,
) -> Bool {
  if cluster.spot is some(spot) { return reaches(sighting, spot, survey) }
  every other in found {
    not (other.kind == cluster.kind
      and other.spot is some(spot)
      and reaches(sighting, spot, survey))
  }
}

// Each cluster has just the flaws that belong in it, once each.
pub spec fn are_sorted_out(found: [Cluster], survey: Survey) -> Bool {
  every cluster in found {
    every sighting: Sighting {
      cluster.sightings.count_of(sighting) == Int(
        is_of_kind(sighting, cluster.kind, survey)
          and is_placed_in(cluster, sighting, found, survey)
      )
    }
  }
}

pub spec fn has_all_of_kind(found: [Cluster], kind: Kind, survey: Survey) -> Bool {
  every sighting: Sighting {
    if is_of_kind(sighting, kind, survey) {
      any cluster in found { cluster.sightings.has(sighting) }
    }
  }
}

// No ignored cell is in the cluster's spot.
pub spec fn Cluster.avoids_areas(self, survey: Survey) -> Bool {
  spot = @spot else return true
  every cell in spot { not survey.ignores(cell) }
}

pub proof fn order_is_ignored(found: [Cluster], sorted: [Cluster], survey: Survey) {
  require every cluster in found { sorted.has(cluster) }
  require every cluster in sorted { found.has(cluster) }

  claim if are_sorted_out(found, survey) { are_sorted_out(sorted, survey) }
  claim every kind: Kind {
    if has_all_of_kind(found, kind, survey) { has_all_of_kind(sorted, kind, survey) }
  }
}

pub fn sort_out(survey: Survey) -> List<Cluster> {
  claim are_sorted_out(result, survey)
  claim every kind: Kind { has_all_of_kind(result, kind, survey) }
  claim every cluster in result { cluster.avoids_areas(survey) }

  shape = survey.shape else return []
  ignored = survey.ignored_cells()
  by_kind = sightings_by_kind(survey)
  var found = List<Cluster>()
  for done, kind in Kind.all {
    invariant are_sorted_out(found, survey)
    invariant every cluster in found { Int(cluster.kind) < done }
    invariant every earlier: Kind {
      if Int(earlier) < done { has_all_of_kind(found, earlier, survey) }
    }

    if by_kind.get(kind) is some(sightings) {
      found.append(clusters_of(kind, sightings, survey, shape, ignored))
    }
  }

  found
}

spec fn times_listed(by_kind: Map<Kind, List<Sighting>>, kind: Kind, sighting: Sighting) -> Int {
  if by_kind.get(kind) is some(sightings) { sightings.count_of(sighting) } else { 0 }
}

fn sightings_by_kind(survey: Survey) -> Map<Kind, List<Sighting>> {
  claim every kind: Kind, sighting: Sighting {
    times_listed(result, kind, sighting) == Int(is_of_kind(sighting, kind, survey))
  }

  var by_kind = Map<Kind, List<Sighting>>()
  for part_at, part in survey.parts {
    invariant every kind: Kind, each: Sighting {
      times_listed(by_kind, kind, each)
        == Int(is_of_kind(each, kind, survey) and each.part < part_at)
    }

    for flaw_at, flaw in part.flaws {
      invariant every kind: Kind, each: Sighting {
        times_listed(by_kind, kind, each) == Int(
          is_of_kind(each, kind, survey)
            and (each.part < part_at or (each.part == part_at and each.flaw < flaw_at))
        )
      }

      by_kind.get_or_insert(flaw.kind, []).push(Sighting { part: part_at, flaw: flaw_at })
    }
  }

  by_kind
}

// A flaw that reaches several spots counts at each of them.
fn clusters_of(
  kind: Kind,
  sightings: [Sighting],
  survey: Survey,
  shape: Shape,
  ignored: Set<Size>,
) -> List<Cluster> {
  proved require survey.shape == shape
  proved require every cell: Size { ignored.has(cell) == survey.ignores(cell) }
  proved require every each: Sighting {
    sightings.count_of(each) == Int(is_of_kind(each, kind, survey))
  }

  claim every cluster in result { cluster.kind == kind and cluster.avoids_areas(survey) }
  claim are_sorted_out(result, survey)
  claim has_all_of_kind(result, kind, survey)

  peaks = spots.find(shape, sightings.map(each => each.flaw_in(survey).marks[..]), ignored)
  spot_at = numbers_by_cell(peaks)
  var found = peaks.map(spot => Cluster { kind, spot, sightings: [] }), scattered = List<Sighting>()
  for done, sighting in sightings {
    invariant found.size == peaks.size
    invariant every number, cluster in found {
      cluster.kind == kind and cluster.spot == peaks[number]
    }

    invariant every number, cluster in found {
      every each: Sighting {
        cluster.sightings.count_of(each)
          == if reaches(each, peaks[number], survey) { sightings[..done].count_of(each) } else { 0 }
      }
    }

    invariant every each: Sighting {
      scattered.count_of(each)
        == if any spot in peaks { reaches(each, spot, survey) } {
          0
        } else {
          sightings[..done].count_of(each)
        }
    }

    marks = sighting.flaw_in(survey).marks
    reached = Set.of(marks.filter_map(mark => spot_at.get(shape.cell(mark.x, mark.y))))
    prove every number: Size {
      reached.has(number) == (number < peaks.size and reaches(sighting, peaks[number], survey))
    }

    spec before = found
    for number in reached {
      invariant found.size == before.size
      invariant every at, cluster in found {
        cluster.kind == kind
          and cluster.spot == peaks[at]
          and cluster.sightings
            == if reached.has(at) and not _rest.has(at) {
              before[at].sightings + [sighting]
            } else {
              before[at].sightings
            }
      }

      found[number].sightings.push(sighting)
    }

    if reached.is_empty() { scattered.push(sighting) }
  }

  if not scattered.is_empty() {
    found.push(Cluster { kind, spot: none, sightings: scattered })
  }

  found
}

// Returns the number of the spot that each cell is in.
fn numbers_by_cell(peaks: [Spot]) -> Map<Size, Size> {
  proved require spots.are_apart(peaks)

  claim every cell: Size, number: Size {
    (result.get(cell) == number) == (number < peaks.size and peaks[number].has(cell))
  }

  var spot_at = Map<Size, Size>()
  for number, spot in peaks {
    for done, cell in spot {
      invariant every at: Size, n: Size {
        (spot_at.get(at) == n)
          == ((n < number and peaks[n].has(at)) or (n == number and spot[..done].has(at)))
      }

      spot_at[cell] = number
    }
  }

  spot_at
}
