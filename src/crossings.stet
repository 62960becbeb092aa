// Finds the pairs of borders that cross, by way of a tree of bounding boxes for each set.
import ./plane { Coordinate, Point }
import ./subdivision { Border }

const branching = 8

pub data Bounds { west: Coordinate, south: Coordinate, east: Coordinate, north: Coordinate }

pub fn Bounds.around(point: Point) -> Bounds {
  Bounds { west: point.x, south: point.y, east: point.x, north: point.y }
}

pub fn Bounds.joined(self, other: Bounds) -> Bounds {
  Bounds {
    west: min(@west, other.west),
    south: min(@south, other.south),
    east: max(@east, other.east),
    north: max(@north, other.north),
  }
}

fn Bounds.meets(self, other: Bounds) -> Bool {
  @west <= other.east and other.west <= @east and @south <= other.north and other.south <= @north
}

data Node { bounds: Bounds, contents: Contents }
type Contents = border(index: Size) | children(List<Node>)

// Packs nodes that are near each other into parents, a column of the map at a time.
fn parents_of(take nodes: List<Node>) -> List<Node> {
  column_size = branching * (nodes.size / branching).isqrt() + branching
  var parents = List<Node>()
  nodes.sort_by(node => node.bounds.west + node.bounds.east)
  while not nodes.is_empty() {
    var column = nodes.split_off(max(nodes.size - column_size, 0))
    column.sort_by(node => node.bounds.south + node.bounds.north)
    while not column.is_empty() {
      children = column.split_off(max(column.size - branching, 0))
      var bounds = children[0].bounds
      for child in children { bounds = bounds.joined(child.bounds) }
      parents.push(Node { bounds, contents: :children(children) })
    }
  }

  parents
}

fn tree_of(borders: [Border]) -> Node? {
  var nodes = List.filled_by(borders.size, index => {
    line = borders[index].line
    Node {
      bounds: Bounds.around(line.from).joined(Bounds.around(line.to)),
      contents: :border(index),
    }
  })

  while nodes.size > 1 { nodes = parents_of(nodes) }
  nodes.pop()
}

fn each_near_pair(a: Node, b: Node, found: fn(Size, Size)) {
  if not a.bounds.meets(b.bounds) { return }
  match a.contents {
    :border(a_index) => match b.contents {
      :border(b_index) => found(a_index, b_index)
      :children(b_children) => for b_child in b_children { each_near_pair(a, b_child, found) }
    }
    :children(a_children) => for a_child in a_children {
      if b.contents is :children(b_children) and a_child.bounds.meets(b.bounds) {
        for b_child in b_children { each_near_pair(a_child, b_child, found) }
      } else {
        each_near_pair(a_child, b, found)
      }
    }
  }
}

pub fn each_crossing(first: [Border], second: [Border], found: fn(Border, Border)) {
  first_tree = tree_of(first) else return
  second_tree = tree_of(second) else return
  each_near_pair(first_tree, second_tree, (a, b) => {
    if first[a].line.crosses(second[b].line) { found(first[a], second[b]) }
  })
}
