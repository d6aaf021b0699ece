// Joins touching marks into flaws.
import graph { UnionFind }
import ./grid { Kind, Mark }

// The marks touch, unless some have since been left out of an ignored area.
pub data Flaw { kind: Kind, marks: List<Mark> }

// The position in the list of a mark with each column, row and kind.
type Index = Map<(Int, Int, Kind), Size>

// Marks touch if they meet at a side or at a corner.
spec fn touch(a: Mark, b: Mark) -> Bool { -1 <= a.x - b.x <= 1 and -1 <= a.y - b.y <= 1 }

// None of the marks on `island` touches a mark of its own kind that's off it.
spec fn is_cut_off(island: Set<Mark>, marks: [Mark]) -> Bool {
  every a in marks {
    every b in marks {
      if a.kind == b.kind and touch(a, b) { island.has(a) == island.has(b) }
    }
  }
}

// The two marks are of one kind, and a chain of touching marks leads from one to the other, since
// no island has just one of them.
spec fn are_linked(a: Mark, b: Mark, marks: [Mark]) -> Bool {
  a.kind == b.kind and every island: Set<Mark> {
    if is_cut_off(island, marks) { island.has(a) == island.has(b) }
  }
}

spec fn joins_only_linked(sets: UnionFind, marks: [Mark]) -> Bool {
  every i in 0..marks.size {
    every j in 0..marks.size {
      if sets.smallest_in_set(i) == sets.smallest_in_set(j) {
        are_linked(marks[i], marks[j], marks)
      }
    }
  }
}

spec fn is_joined(sets: UnionFind, at: Int, neighbor: Size?) -> Bool {
  if neighbor is some(other) {
    sets.smallest_in_set(other) == sets.smallest_in_set(at)
  } else {
    true
  }
}

spec fn is_index_of(index: Index, marks: [Mark]) -> Bool {
  every x: Int, y: Int, kind: Kind {
    if index.get((x, y, kind)) is some(at) {
      at < marks.size and marks[at].x == x and marks[at].y == y and marks[at].kind == kind
    }
  }
}

// Gives each mark a label, which is the same for all the marks of a flaw.
fn label(marks: [Mark]) -> List<Size> {
  claim result.size == marks.size
  claim every i in 0..marks.size {
    every j in 0..marks.size {
      if marks[i].kind == marks[j].kind and touch(marks[i], marks[j]) { result[i] == result[j] }
    }
  }

  claim every i in 0..marks.size {
    every j in 0..marks.size {
      if result[i] == result[j] { are_linked(marks[i], marks[j], marks) }
    }
  }

  var earlier: Index = Map(), sets = UnionFind.new()
  for at, mark in marks {
    invariant is_index_of(earlier, marks) and joins_only_linked(sets, marks)
    invariant every i in 0..at {
      earlier.get((marks[i].x, marks[i].y, marks[i].kind)) is some(k)
        and sets.smallest_in_set(k) == sets.smallest_in_set(i)
    }

    invariant every i in 0..at {
      every j in 0..at {
        if marks[i].kind == marks[j].kind and touch(marks[i], marks[j]) {
          sets.smallest_in_set(i) == sets.smallest_in_set(j)
        }
      }
    }

    join_neighbors(edit sets, earlier, marks, at)
    earlier[(mark.x, mark.y, mark.kind)] = at
  }

  sets.labels(marks.size)
}

// `earlier` has the marks that come before the one at `at`.
fn join_neighbors(edit sets: UnionFind, earlier: Index, marks: [Mark], at: Size) {
  proved require at < marks.size and is_index_of(earlier, marks) and joins_only_linked(sets, marks)

  claim joins_only_linked(sets, marks)
  claim every a: Int, b: Int {
    if (old sets).smallest_in_set(a) == (old sets).smallest_in_set(b) {
      sets.smallest_in_set(a) == sets.smallest_in_set(b)
    }
  }

  claim every x in marks[at].x - 1..marks[at].x + 2 {
    every y in marks[at].y - 1..marks[at].y + 2 {
      is_joined(sets, at, earlier.get((x, y, marks[at].kind)))
    }
  }

  mark = marks[at]
  for x in mark.x - 1..mark.x + 2 {
    invariant joins_only_linked(sets, marks)
    invariant every column in mark.x - 1..x {
      every row in mark.y - 1..mark.y + 2 {
        is_joined(sets, at, earlier.get((column, row, mark.kind)))
      }
    }

    for y in mark.y - 1..mark.y + 2 {
      invariant joins_only_linked(sets, marks)
      invariant every column in mark.x - 1..x {
        every row in mark.y - 1..mark.y + 2 {
          is_joined(sets, at, earlier.get((column, row, mark.kind)))
        }
      }

      invariant every row in mark.y - 1..y { is_joined(sets, at, earlier.get((x, row, mark.kind))) }

      if earlier.get((x, y, mark.kind)) is some(other) {
        prove are_linked(mark, marks[other], marks)
        _ = sets.union(at, other)
      }
    }
  }
}

pub fn join(marks: [Mark]) -> List<Flaw> {
  // Touching marks of one kind are in one flaw, and no mark is lost or counted twice.
  claim every a in marks {
    every b in marks {
      if a.kind == b.kind and touch(a, b) {
        any flaw in result { flaw.marks.has(a) and flaw.marks.has(b) }
      }
    }
  }

  claim result.sum(flaw => flaw.marks.size) == marks.size
  claim every mark: Mark {
    result.sum(flaw => flaw.marks.count_of(mark)) == marks.count_of(mark)
  }

  // Nothing else is joined. A flaw has marks, all of its own kind, and never bridges a gap.
  claim every flaw in result {
    flaw.marks.first() is some(first)
      and first.kind == flaw.kind
      and every mark in flaw.marks { are_linked(first, mark, marks) }
  }

  labels = label(marks)
  var by_label = Map<Size, Flaw>()
  for at, mark in marks {
    invariant every i in 0..at {
      by_label.get(labels[i]) is some(flaw) and flaw.marks.has(marks[i])
    }

    invariant by_label.values().sum(flaw => flaw.marks.size) == at
    invariant every each: Mark {
      by_label.values().sum(flaw => flaw.marks.count_of(each)) == marks[..at].count_of(each)
    }

    invariant every number, flaw in by_label {
      flaw.marks.first() is some(first)
        and first.kind == flaw.kind
        and (any i in 0..at { labels[i] == number and marks[i] == first })
        and every each in flaw.marks { are_linked(first, each, marks) }
    }

    by_label.get_or_insert(labels[at], Flaw { kind: mark.kind, marks: [] }).marks.push(mark)
  }

  by_label.values()
}
