test "clean parts count in each rate" {
  outcomes = [
    Outcome { cavity: 0, batch: 0, is_affected: true },
    Outcome { cavity: 0, batch: 0, is_affected: false },
    Outcome { cavity: 0, batch: 1, is_affected: false },
    Outcome { cavity: 1, batch: 1, is_affected: false },
  ]
  expect overall(outcomes) == Rate { affected: 1, inspected: 4 }
  expect by_group(outcomes, :cavity, 2)
    == [Rate { affected: 1, inspected: 3 }, Rate { affected: 0, inspected: 1 }]
  expect by_group(outcomes, :batch, 2)
    == [Rate { affected: 1, inspected: 2 }, Rate { affected: 0, inspected: 2 }]
  expect by_cavity_and_batch(outcomes) == Map.of_pairs([
    ((0, 0), Rate { affected: 1, inspected: 2 }),
    ((0, 1), Rate { affected: 0, inspected: 1 }),
    ((1, 1), Rate { affected: 0, inspected: 1 }),
  ])
}
