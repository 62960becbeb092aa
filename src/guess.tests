// Zones 0 and 1 each overlap zones 2 and 3.
fn crossed(people: [People]) -> Guess {
  Guess.new(
    4,
    List.filled_by(4, id => Edge { from: id / 2, to: 2 + id % 2, people: people[id] }),
    10,
  )
}

test "a small piece is hidden if the same counts could come from a large one" {
  var guess = crossed([2, 9, 8, 1])
  expect not guess.hides(0)

  guess.shift(0, [1, 3, 2], 8)
  expect guess.edges.map(edge => edge.people) == [10, 1, 0, 9]
  expect guess.hides(0) and not guess.hides(3)
}

test "a route may skip across a cluster, and an edge inside one is hidden" {
  var guess = crossed([2, 9, 8, 30])
  guess.join(3, 1)
  expect guess.cluster_of == [0, 3, 2, 3] and guess.members[3] == [3, 1]

  guess.shift(0, [1, 2], 8)
  guess.join(0, 0)
  guess.shift(1, [2], 9)
  expect guess.edges.map(edge => edge.people) == [10, 10, 9, 30]

  guess.join(1, 2)
  expect guess.hides(2) and not guess.is_full(2)
}
