// Joins touching marks into flaws.
import graph { UnionFind }
import ./grid { Kind, Mark }

pub data Flaw { kind: Kind, marks: List<Mark> }

// Marks touch if they meet at a side or at a corner.
spec fn touch(a: Mark, b: Mark) -> Bool { -1 <= a.x - b.x <= 1 and -1 <= a.y - b.y <= 1 }

// Gives each mark a label, which is the same for all the marks of a flaw.
fn label(marks: [Mark]) -> List<Size> {
  claim result.size == marks.size
  claim every i in 0..marks.size {
    every j in 0..marks.size {
      if marks[i].kind == marks[j].kind and touch(marks[i], marks[j]) { result[i] == result[j] }
    }
  }

  var earlier = Map<(Int, Int, Kind), Size>(), sets = UnionFind.new()
  for at, mark in marks {
    invariant every i in 0..at {
      earlier.get((marks[i].x, marks[i].y, marks[i].kind)) is some(k)
        and sets.smallest_in_set(k) == sets.smallest_in_set(i)
    }

    invariant every i in 0..at {
      every j in 0..at {
        if marks[i].kind == marks[j].kind and touch(marks[i], marks[j]) {
          sets.smallest_in_set(i) == sets.smallest_in_set(j)
        }
      }
    }

    join_neighbors(edit sets, earlier, at, mark)
    earlier[(mark.x, mark.y, mark.kind)] = at
  }

  sets.labels(marks.size)
}

// `earlier` has the position in the list of each mark that came before this one.
fn join_neighbors(
  edit sets: UnionFind,
  earlier: Map<(Int, Int, Kind), Size>,
  at: Size,
  mark: Mark,
) {
  claim every a: Int, b: Int {
    if (old sets).smallest_in_set(a) == (old sets).smallest_in_set(b) {
      sets.smallest_in_set(a) == sets.smallest_in_set(b)
    }
  }

  claim every x in mark.x - 1..mark.x + 2 {
    every y in mark.y - 1..mark.y + 2 {
      if earlier.get((x, y, mark.kind)) is some(other) {
        sets.smallest_in_set(other) == sets.smallest_in_set(at)
      }
    }
  }

  for x in mark.x - 1..mark.x + 2 {
    for y in mark.y - 1..mark.y + 2 {
      if earlier.get((x, y, mark.kind)) is some(other) { _ = sets.union(at, other) }
    }
  }
}

pub fn join(marks: [Mark]) -> List<Flaw> {
  // Touching marks of one kind are in one flaw, and no mark is lost or counted twice.
  claim every a in marks {
    every b in marks {
      if a.kind == b.kind and touch(a, b) {
        any flaw in result { flaw.marks.has(a) and flaw.marks.has(b) }
      }
    }
  }

  claim result.sum(flaw => flaw.marks.size) == marks.size

  labels = label(marks)
  var by_label = Map<Size, Flaw>()
  for at, mark in marks {
    invariant every i in 0..at {
      by_label.get(labels[i]) is some(flaw) and flaw.marks.has(marks[i])
    }

    invariant by_label.values().sum(flaw => flaw.marks.size) == at

    by_label.get_or_insert(labels[at], Flaw { kind: mark.kind, marks: [] }).marks.push(mark)
  }

  by_label.values()
}
