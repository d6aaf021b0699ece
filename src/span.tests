test "a span reaches from the least position to the greatest, and has both" {
  expect Span.around([4, 2, 7, 4]) == Span { first: 2, last: 7 }
  expect Span.around([4, 2, 7, 4]).size() == 6 and Span.around([3]).size() == 1
}
