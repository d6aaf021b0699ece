// Some columns or some rows, with both ends included. They count from 0, as marks do.
pub data Span { first: Size, last: Size } where first <= last

// Returns the shortest span that has all these positions.
pub fn Span.around(positions: [Size]) -> Span {
  first = positions.min() else panic("there's at least one position")
  last = positions.max() else panic("there's at least one position")
  Span { first, last }
}

pub fn Span.size(self) -> Int { @last - @first + 1 }
