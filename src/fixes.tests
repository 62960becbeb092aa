import ./grouping { Grouping }
import ./strips { borders_of, cells_of, census_of }

// The fixes for the first finding, at a threshold of 5.
fn fixes(first: Str, second: Str, people: [Size]) -> List<Fix> {
  cells = cells_of(first, second, people)
  counted = census_of(cells)
  var proposer = Proposer.new(
    counted,
    5,
    Grouping.new(counted.table_of(:first).people.size, borders_of(cells, :first)).neighbors(),
    Grouping.new(counted.table_of(:second).people.size, borders_of(cells, :second)).neighbors(),
  )

  proposer.fixes_for(counted.findings(5)[0])
}

test "a sliver is cleared by merging across it, in either set" {
  expect fixes("aaab", "abcc", [9, 9, 2, 9])
    == [Fix { side: :first, chain: [0, 1] }, Fix { side: :second, chain: [1, 2] }]
}

test "a small zone reaches over empty ones to the nearest people" {
  expect fixes("abcdefg", "abcdefg", [9, 0, 0, 0, 2, 0, 9])
    == [Fix { side: :first, chain: [4, 5, 6] }]
}

test "a sliver with empty zones on both sides takes a longer chain" {
  expect fixes("aaabc", "abccc", [9, 0, 2, 0, 9])
    == [Fix { side: :first, chain: [0, 1, 2] }, Fix { side: :second, chain: [0, 1, 2] }]
}

test "nothing is proposed for an island" { expect fixes("a.b", "a.b", [2, 0, 9]).is_empty() }
