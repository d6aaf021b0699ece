import ../plain_verdict
import ../samples { counts_of }

// Reads affected/inspected for each cavity.
fn sample_of(row: Str) -> Sample {
  cavities = counts_of(row)[0]
  Sample { overall: plain_verdict.total(cavities), cavities }
}

fn change_of(before: Str, after: Str, group_count: Size = 1) -> Change {
  compare(sample_of(before), sample_of(after), group_count, 30).change
}

test "a change has to meet the usual bar, in either direction" {
  for (high, low) in [("200/1000", "100/1000"), ("900/1000", "650/1000")] {
    expect change_of(high, low) == :better and change_of(low, high) == :worse
  }

  for (high, low) in [("199/1000", "100/1000"), ("899/1000", "650/1000"), ("3/30", "0/30")] {
    expect change_of(high, low) == :not_clear and change_of(low, high) == :not_clear
  }
}

test "both sides need the minimum sample, in cavities that have parts on both" {
  expect change_of("15/15 15/15", "0/29 0/1") == :better
  expect change_of("29/29", "0/30") == :too_few
  expect change_of("30/30", "0/29") == :too_few
  expect change_of("29/29 50/50", "0/50 0/0") == :too_few
  expect change_of("50/50 0/0", "0/29 0/50") == :too_few
  expect change_of("0/0", "0/0") == :too_few
}

test "running a bad cavity less, or not at all, is no change" {
  expect change_of("200/400 0/40", "20/40 0/400") == :not_clear
  expect change_of("200/400 0/40", "0/0 0/400") == :not_clear
}

test "a change needs the flaw on two parts, in any of its side's cavities" {
  expect change_of("1/30", "0/9000") == :not_clear and change_of("0/9000", "1/30") == :not_clear
  expect change_of("2/30", "0/9000") == :better and change_of("0/9000", "2/30") == :worse
  expect change_of("1/30 1/30", "0/9000 0/0") == :better
}

// The chance is 0.53%.
test "the chance is divided among the groups" {
  expect change_of("7/30", "0/30", 1) == :better
  expect change_of("7/30", "0/30", 2) == :not_clear
}
