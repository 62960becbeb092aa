fn pairs(listed: [(Zone, Zone)]) -> Set<(Zone, Zone)> { Set.of(listed) }

test "groups merge only across a border, and keep their zones' neighbors" {
  var row = Grouping.new(5, [(0, 1), (1, 2), (2, 3), (3, 4)])
  row.merge(pairs([(2, 1), (0, 4)]))
  expect row.members() == [[0], [1, 2], [3], [4]]
  expect row.neighbors() == [[1], [0, 2], [1, 3], [2]]

  row.merge(pairs([(1, 2), (2, 3)]))
  expect row.members() == [[0], [1, 2, 3, 4]]
  expect row.neighbors() == [[1], [0]]
}
