// Random terrain on a coarse lattice, where lines often hit corners and follow edges.

import drape { DrapedPath, Point, Surface, point, point3 }
import random { Rng }
import ./common { loose_surface }

pub data Vertex { x: Int, y: Int, z: Int }
pub data World { triangles: List<[Vertex; 3]> }

// The ground is about 0 to 24 each way, with holes. Its triangles are in any order and turn either
// way, and some are halved, which leaves a corner in the middle of a neighbor's edge.
pub fn any_world(edit rng: Rng, halves: Bool = true) -> World {
  jitter = rng.below(2)
  missing = F64(rng.below(4)) / 6.0
  var grid = List<Vertex>(), triangles = List<[Vertex; 3]>()
  for n in 0..16 {
    x = 8 * (n % 4) + 2 * rng.between(0, jitter)
    y = 8 * (n / 4) + 2 * rng.between(0, jitter)
    grid.push(Vertex { x, y, z: 2 * rng.between(-3, 3) })
  }

  for n in [0, 1, 2, 4, 5, 6, 8, 9, 10] {
    var cell = [grid[n], grid[n + 1], grid[n + 5], grid[n + 4]]
    cell.rotate_left(rng.below(4))
    for corners in [[cell[0], cell[1], cell[2]], [cell[0], cell[3], cell[2]]] {
      var turned = corners
      turned.rotate_left(rng.below(3))
      [a, b, c] = turned
      if halves and rng.chance(0.2) {
        middle = Vertex { x: (a.x + b.x) / 2, y: (a.y + b.y) / 2, z: (a.z + b.z) / 2 }
        triangles.extend([[a, middle, c], [middle, b, c]])
      } else {
        triangles.push(turned)
      }
    }
  }

  triangles.retain(_ => not rng.chance(missing))
  rng.shuffle(edit triangles)
  World { triangles }
}

// A position on the ground or just off it. Its height isn't used.
pub fn any_position(edit rng: Rng) -> Vertex {
  step = [1, 4, 4, 8][rng.below(4)]
  most = 24 / step + 1
  Vertex { x: step * rng.between(-1, most), y: step * rng.between(-1, most), z: 0 }
}

// The points of a path that has some length. It may repeat a point, or go back to an earlier one.
pub fn any_route(edit rng: Rng) -> List<Vertex> {
  var route: List<Vertex> = [any_position(edit rng)]
  size = rng.between(2, 6)
  while route.size < size or route.all(v => v == route[0]) {
    route.push(if rng.chance(0.2) { route[rng.below(route.size)] } else { any_position(edit rng) })
  }

  route
}

// A route over a world, and its path. The path is `unit` times as large as the lattice.
pub data Hike { world: World, route: List<Vertex>, path: DrapedPath }

pub fn any_hike(edit rng: Rng, unit: F64 = 1.0) -> Hike {
  (world, route) = (any_world(edit rng), any_route(edit rng))
  Hike { world, route, path: world.surface(unit).drape_path(route.map(v => v.scaled(unit))) }
}

pub fn Vertex.scaled(self, unit: F64, origin: Point = point(0.0, 0.0)) -> Point {
  point(origin.x + F64(@x) * unit, origin.y + F64(@y) * unit)
}

pub fn World.surface(self, unit: F64, origin: Point = point(0.0, 0.0)) -> Surface {
  vertices = @triangles.flat_map(corners => {
    corners.map(v => v.scaled(unit, origin).at_height(F64(v.z) * unit))
  })

  loose_surface(vertices)
}

// Twice the area of a triangle, which is negative if it turns clockwise.
pub fn turn(a: Vertex, b: Vertex, c: Vertex) -> Int {
  (b.x - a.x) * (c.y - a.y) - (b.y - a.y) * (c.x - a.x)
}
