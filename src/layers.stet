// Works out what covers each place, where shapes may cover each other or themselves.
import ./plane { Point, Ring }
import ./sweep { Divide, Edge, Shape }

// How many times a shape covers a place. It's below 0 in a stray hole, or a ring that's inside out.
pub data Layer { shape: Shape, depth: Int }

fn layers_above(below: List<Layer>, edges: [Edge], _corner: Point) -> List<Layer> {
  var depths = Map.of(below, layer => (layer.shape, layer.depth))
  for edge in edges { depths.get_or_insert(edge.shape, 0) += edge.rise }
  depths.filter_map((shape, depth) => if depth == 0 { none } else { Layer { shape, depth } })
}

// The layers on each side of each divide. A shape that isn't listed has a depth of 0 there.
pub fn layers_of(shapes: [List<Ring>]) -> List<Divide<List<Layer>>> {
  sweep.divides_of(shapes, sweep.corners_of(shapes), List<Layer>(), layers_above)
}
