import random
import ./plane { Segment }
import ./shapes { point }

// Each border is numbered by the zone below it.
fn scattered_borders(edit rng: random.Rng, count: Size) -> List<Border> {
  List.filled_by(count, number => {
    x = rng.below(40)
    y = rng.below(40)
    line = Segment { from: point(x, y), to: point(x + rng.below(9), y + rng.below(17) - 8) }
    Border { line, below: number, above: none }
  })
}

test "the trees find the same crossings as trying every pair" {
  var rng = random.new(1)
  first = scattered_borders(edit rng, each(0, 1, 9, 600))
  second = scattered_borders(edit rng, each(0, 1, 8, 65, 600))
  var expected = Set<(Size?, Size?)>(), found = List<(Size?, Size?)>()
  for a in first {
    for b in second {
      if a.line.crosses(b.line) { expected.add((a.below, b.below)) }
    }
  }

  each_crossing(first, second, (a, b) => found.push((a.below, b.below)))
  expect Set.of(found) == expected and found.size == expected.size
}
