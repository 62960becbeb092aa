// Shapes for the tests of several modules.
import ./plane { Point, Ring }

pub fn point(x: Int, y: Int) -> Point { Point { x, y } }

pub fn ring(corners: [(Int, Int)]) -> Ring {
  Ring { corners: corners.map(((x, y)) => point(x, y)) }
}

pub fn box(west: Int, south: Int, east: Int, north: Int) -> Ring {
  ring([(west, south), (east, south), (east, north), (west, north)])
}

pub fn hole(outline: Ring) -> Ring { Ring { ..outline, is_hole: true } }
