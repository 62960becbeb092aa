import random
import ./counts
import ./drawings { drawing }
import ./geojson { Collection }

// Each zone is its land in a drawing, and is named A, B and so on.
fn zones(lands: [Text]) -> Collection {
  named = List.filled_by(lands.size, at => "{"ABC"[at..at + 1]}: {lands[at]}")
  geojson.read_collection(drawing(named), none)
}

const county = "[-50,-50],[50,-50],[50,50],[-50,50]"

// The coordinates of each zone of the first set once it's rounded to whole numbers, or the reason
// that it can't be.
fn outcome(first: [Text], rows: Str = "0,0,0", second: Str = county) -> List<Text> {
  points = counts.read_counts("x,y,count\n{rows}")
  places = counts.most_places(points)
  maps = rounded(Maps.new(zones(first), zones([second]), places), 0, points) catch BadRounding(e) {
    return [e.message]
  }

  outlines.polygons_of(maps.first.subdivision).map(land => {
    (_, coordinates) = geojson.feature_text("", 0, land, maps.scale).cut_text(`"coordinates":`)
    "{(coordinates else panic("a feature has no coordinates")).trim_suffix("}}")}"
  })
}

test "corners that become one point are written once, even the last and the first" {
  expect outcome(["[0.1,0.1],[4.6,0],[5.2,0.3],[5,5],[0.2,0.4]"]) == ["[[[0,0],[5,0],[5,5],[0,0]]]"]
}

test "neighbors still match where one had a corner on the other's side" {
  expect outcome(["[0,0],[9,3],[0,3]", "[4.5,1.5],[6,0],[9,3]"])
    == ["[[[0,0],[5,2],[9,3],[0,3],[0,0]]]", "[[[5,2],[6,0],[9,3],[5,2]]]"]
}

test "no ring is left passing through a point twice" {
  spiked = "[0,0],[4,0],[4,1.9],[9,2],[4,2.1],[4,4],[0,4]"
  expect outcome([spiked]) == ["[[[0,0],[4,0],[4,2],[4,4],[0,4],[0,0]]]"]

  waisted = "[0,0],[4,0],[2.1,2],[4,4],[0,4],[1.9,2]"
  expect outcome([waisted]) == ["[[[[0,0],[4,0],[2,2],[0,0]]],[[[0,4],[2,2],[4,4],[0,4]]]]"]
}

test "a thin zone that's turned over still runs counterclockwise" {
  expect outcome(["[0,0],[4,0.45],[9,0.6]"]) == ["[[[0,0],[4,0],[9,1],[0,0]]]"]
}

test "a zone or a hole that shrinks to nothing is refused, though nobody lives there" {
  flat = "in the first set, zone B has a ring that crosses itself or has no area"
  for second in [
    "[1,1],[1.2,1],[1,1.2]",
    "[1,1],[9,1],[9,1.2],[1,1.2]",
    "[1,1],[9,1],[9,9],[1,9] less [4,4],[4.2,4],[4,4.2]",
  ] {
    expect outcome(["[-9,0],[-1,0],[-1,9]", second]) == [flat]
  }

  expect outcome(["[0,0],[9,0],[9,9],[0,9] less [0.1,0.1],[8.9,0.1],[8.9,8.9],[0.1,8.9]"])
    == ["in the first set, zone A has no area"]
}

test "a lake between two zones isn't closed up, but a strait may be" {
  east = "[5,0],[9,0],[9,9],[5,9]"
  expect outcome(["[0,0],[5,0],[4.8,4],[5,9],[0,9]", east])
    == ["in the first set, zone A would lose a lake"]
  expect outcome(["[0,0],[5,0],[4.8,9],[0,9]", east]).size == 2
}

// Each ring keeps an area, and no two rings of one polygon come together.
test "a thin lake isn't filled up by an islet that's rounded onto it" {
  coast = "[0,0],[9,1],[9,9],[0,9] less [0.1,0.1],[8.9,1.1],[5,SHORE]"
  islet = "[0,-0.3],[9,0.9],[5,0.52]"
  expect outcome([coast.replace("SHORE", "0.9"), islet])
    == ["in the first set, zone A would lose a lake"]
  expect outcome([coast.replace("SHORE", "1.9"), islet]).size == 2
}

test "zones that would overlap or cross themselves are refused" {
  expect outcome(["[0,0],[9,3],[0,3]", "[4.4,0],[9,0],[4.8,1.55]"])
    == ["in the first set, zones A and B overlap, near (4.8, 1.6)"]
  expect outcome(["[0,0],[9,0],[9,3] less [4,1],[7,1],[4.8,1.55]"]) == [
    "in the first set, zone A crosses itself, covers itself or has a stray hole, near (4.5, 1.5)",
  ]
}

const halves: List<Text> = ["[0,0],[4.6,0],[4.6,9.4],[0,9.4]", "[4.6,0],[9,0],[9,9.4],[4.6,9.4]"]

test "nobody may change zones, or be left outside" {
  expect outcome(halves, "1,1,20\n" + each("4.8,1,1", "4.6,1,1", "8,9.2,1"))
    == ["in the first set, zone B would lose the people on line 3 of the counts"]
  expect outcome([county], "1,9.2,1", second: halves[0])
    == ["in the second set, zone A would lose the people on line 2 of the counts"]
}

test "a border may pass over empty points, and come to rest on people who stay in their zone" {
  expect outcome(halves, "4.8,1,0\n8,9.2,0\n5,1,7\n4.59,1,7\n1,9,7")
    == ["[[[0,0],[5,0],[5,9],[0,9],[0,0]]]", "[[[5,0],[9,0],[9,9],[5,9],[5,0]]]"]
}

test "people may not trade places, though the counts would stay the same" {
  slanted: List<Text> = ["[0,0],[4.6,0],[4.4,9],[0,9]", "[4.6,0],[9,0],[9,9],[4.4,9]"]
  expect outcome(slanted, "4.8,0.1,5\n4.2,8.9,5")
    == ["in the first set, zone A would lose the people on line 3 of the counts"]
}

test "a corner may round up to 38 digits only if the counts don't need its places" {
  wide: List<Text> = ["[1e-35,0],[99.5,0],[0,9]"]
  expect outcome(wide, "1,1,5") == ["[[[0,0],[100,0],[0,9],[0,0]]]"]
  expect outcome(wide, "1,1e-35,5") == [
    "in the first set, 100 needs more than 37 digits beside another coordinate's 35 decimal places",
  ]
}

// A jagged ring around (0, 0), with its corners in tenths.
fn star(edit rng: random.Rng) -> Text {
  ways = [(2, 0), (2, 1), (1, 2), (0, 2), (-1, 2), (-2, 1)]
  var corners = List<Text>()
  for sign in [1, -1] {
    for (x, y) in ways {
      reach = sign * (1 + rng.below(12))
      corners.push("[{reach * x}e-1,{reach * y}e-1]")
    }
  }

  corners.join(",")
}

test "whatever is written is read back with the same people in each zone" (seed: u64) {
  var rng = random.new(seed)
  isle = star(edit rng)
  points = counts.read_counts("x,y,count\n{rng.below(40) - 20}e-1,{rng.below(40) - 20}e-1,1")
  exact = Maps.new(zones([isle, "{county} less {isle}"]), zones([county]), 1)
  maps = rounded(exact, 0, points) catch BadRounding(_) { return }

  var features = List<Text>()
  for zone, land in outlines.polygons_of(maps.first.subdivision) {
    features.push(geojson.feature_text("{zone}", 0, land, maps.scale))
    for ring in land.flat_map(part => [part.shell] + part.holes) {
      expect Set.of(ring).size == ring.size
    }
  }

  written = geojson.read_collection(geojson.collection_text(features, none), none)
  expect Maps.new(written, zones([county]), 1).take_census(points).shares
    == exact.take_census(points).shares
}

// Cells between lines that are given in tenths. Each is A's, B's or water, and all around is sea.
data Patchwork { xs: List<Int>, ys: List<Int>, owners: Map<(Int, Int), Int> }

const cells_across = 5

fn random_lines(edit rng: random.Rng) -> List<Int> {
  var lines: List<Int> = [rng.below(10)]
  for at in 0..cells_across {
    lines.push(lines[at] + if rng.below(3) == 0 { 2 } else { 13 })
  }

  lines
}

// Most cells go by how far they are from the rim, which makes rings within rings.
fn Patchwork.new(seed: u64) -> Patchwork {
  var rng = random.new(seed), owners = Map<(Int, Int), Int>()
  layers = List.filled_by(cells_across, _ => rng.below(3))
  noise = rng.below(5)
  for x in 0..cells_across {
    for y in 0..cells_across {
      depth = min(min(x, y), cells_across - 1 - max(x, y))
      owner = if rng.below(8) < noise { rng.below(3) } else { layers[depth] }
      if owner < 2 { owners[(x, y)] = owner }
    }
  }

  var (xs, ys) = (random_lines(edit rng), random_lines(edit rng))
  if rng.below(2) == 0 { ys = copy xs }
  Patchwork { xs, ys, owners }
}

// Each zone also has a large square far away, so that it's never left with no area at all.
fn Patchwork.collection(self) -> Collection {
  zones(List.filled_by(2, zone => {
    var land = "20 {10 * zone} 25 {10 * zone + 5}"
    for (x, y), owner in @owners {
      if owner != zone { continue }
      land.add(" and {@xs[x]}e-1 {@ys[y]}e-1 {@xs[x + 1]}e-1 {@ys[y + 1]}e-1")
    }

    land
  }))
}

fn is_wide(lines: [Int], at: Int) -> Bool { (lines[at] + 5) / 10 != (lines[at + 1] + 5) / 10 }

// Whether a cell is joined, by the sides of cells like it, to the sea or to one that keeps its
// area.
fn Patchwork.survives(self, start: (Int, Int)) -> Bool {
  var found = Set.of([start]), waiting: List<(Int, Int)> = [start]
  while waiting.pop() is some((x, y)) {
    if min(x, y) < 0 or max(x, y) >= cells_across { return true }
    if is_wide(@xs, x) and is_wide(@ys, y) { return true }
    for beside in [(x - 1, y), (x + 1, y), (x, y - 1), (x, y + 1)] {
      if @owners.get(beside) == @owners.get(start) and found.add(beside) { waiting.push(beside) }
    }
  }

  false
}

test "rounding is refused just if a whole islet or lake would be gone, whatever its shape" (
  seed: u64,
) {
  land = Patchwork.new(seed)
  var is_all_kept = true
  for x in 0..cells_across {
    for y in 0..cells_across { is_all_kept = is_all_kept and land.survives((x, y)) }
  }

  (patches, plain) = (land.collection(), zones([county]))
  exact = if each(true, false) { Maps.new(patches, plain, 1) } else { Maps.new(plain, patches, 1) }
  _ = rounded(exact, 0, []) catch BadRounding(_) {
    expect not is_all_kept
    return
  }

  expect is_all_kept
}
