fn pairs(listed: [(Zone, Zone)]) -> Set<(Zone, Zone)> { Set.of(listed) }

test "groups merge only across a border, and keep their zones' neighbors" {
  var row = Grouping.new(5, [(0, 1), (1, 2), (2, 3), (3, 4)])
  expect row.merge(pairs([(2, 1), (0, 4)]))
  expect row.members() == [[0], [1, 2], [3], [4]]
  expect row.neighbors() == [[1], [0, 2], [1, 3], [2]]

  expect row.merge(pairs([(1, 2), (2, 3)]))
  expect row.members() == [[0], [1, 2, 3, 4]]
  expect row.neighbors() == [[1], [0]]
}

test "a merge that erases no border says so" {
  var row = Grouping.new(4, [(0, 1), (1, 2), (2, 3)])
  expect row.merge(pairs([(0, 1)]))
  expect not row.merge(pairs([(0, 0), (0, 2)]))
  expect row.members() == [[0, 1], [2], [3]]
}
