fn contrast(affected: Size, inspected: Size, others_affected: Size, others: Size) -> Contrast {
  Contrast {
    group: Rate { affected, inspected },
    others: Rate { affected: others_affected, inspected: others },
  }
}

fn is_close(found: F64, exact: F64) -> Bool { (found - exact).abs() <= 1e-9 * exact }

// The answers in these two tests were worked out in Python, with exact integers and long decimals.
test "one contrast gives Fisher's exact test" {
  expect is_close(of_excess([contrast(3, 4, 1, 4)]), 17.0 / 70.0)
  expect is_close(of_excess([contrast(8, 30, 3, 90)]), 0.0006441562641616416)
  expect is_close(of_excess([contrast(560, 5000, 1500, 15000)]), 0.008780247767979863)
  expect of_excess([]) == 1.0
}

test unlikely_count {
  0.0, 48        => 1
  0.01, 48       => 2
  0.5, 1000      => 7
  100.0, 768     => 146
  20000.0, 65025 => 20729
}

// Each part is (whether it's in the group, whether it's affected).
type Parts = List<(Bool, Bool)> where it.size <= 5

fn contrast_of(parts: Parts) -> Contrast {
  contrast(
    parts.count(part => part.0 and part.1),
    parts.count(part => part.0),
    parts.count(part => not part.0 and part.1),
    parts.count(part => not part.0),
  )
}

// For each way that the same number of flaws could fall, how many of them land in the group.
fn deals(parts: Parts) -> List<Int> {
  var in_group = List<Int>()
  for mask in 0..(1 << parts.size) {
    var hit = List<Bool>()
    for at, part in parts {
      if ((mask >> at) & 1) == 1 { hit.push(part.0) }
    }

    if hit.size == parts.count(part => part.1) { in_group.push(hit.count(is_inside => is_inside)) }
  }

  in_group
}

test "several contrasts agree with counting every way" (a: Parts, b: Parts, c: Parts) {
  seen = (a + b + c).count(part => part.0 and part.1)
  totals = deals(a).flat_map(x => deals(b).flat_map(y => deals(c).map(z => x + y + z)))
  exact = F64(totals.count(total => total >= seen)) / F64(totals.size)
  expect is_close(of_excess([contrast_of(a), contrast_of(b), contrast_of(c)]), exact)
}
