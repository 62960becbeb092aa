import ./bundles { Bundles }
import ./grouping { Grouping }
import ./strips { borders_of, cells_of, census_of }

// The fixes for the first finding, at a threshold of 5.
fn fixes(first: Str, second: Str, people: [Size]) -> List<Fix> {
  cells = cells_of(first, second, people)
  counted = census_of(cells)
  neighbors = Side.all.map(side => {
    Grouping.new(counted.table_of(side).people.size, borders_of(cells, side)).neighbors()
  })

  proposer = Proposer {
    census: counted,
    threshold: 5,
    first_neighbors: neighbors[0],
    second_neighbors: neighbors[1],
  }

  findings = counted.findings(5)
  if findings[0].inner.is_empty() {
    proposer.small_zone_fixes(findings[0].side, findings[0].outer[0])
  } else {
    Bundles.new(proposer, findings).fixes_for(findings[0])
  }
}

test "a sliver is cleared by merging across it, in either set" {
  expect fixes("aaab", "abcc", [9, 9, 2, 9])
    == [Fix.chain(:first, [0, 1]), Fix.chain(:second, [1, 2])]
}

test "a small zone reaches over empty ones to the nearest people" {
  expect fixes("abcdefg", "abcdefg", [9, 0, 0, 0, 2, 0, 9]) == [Fix.chain(:first, [4, 5, 6])]
}

test "a sliver with empty zones on both sides takes a longer chain" {
  expect fixes("aaabc", "abccc", [9, 0, 2, 0, 9])
    == [Fix.chain(:first, [0, 1, 2]), Fix.chain(:second, [0, 1, 2])]
}

test "nothing is proposed for an island" { expect fixes("a.b", "a.b", [2, 0, 9]).is_empty() }

test "a merge with a district that fits exactly isn't proposed, as it leaves the same people" {
  expect fixes("abbccd", "aabcdd", [9, 9, 9, 9, 2, 9])
    == [Fix.chain(:first, [2, 3]), Fix.chain(:second, [2, 3])]
}
