// Builds large grids of ground for the programs here, and turns them.

import drape { Point, Point3, Polygon, point }

// A cell of a grid is known by the column and the row of its southwest corner.
pub type Cell = (Int, Int)

// A cell's two triangles, as steps east and north from that corner.
pub type Halves = [(Int, Int); 6]

pub const cut_northeast: Halves = [(0, 0), (1, 0), (1, 1), (0, 0), (1, 1), (0, 1)]
pub const cut_northwest: Halves = [(0, 0), (1, 0), (0, 1), (1, 0), (1, 1), (0, 1)]

pub fn cells_where(columns: Int, rows: Int, has_ground: fn(Int, Int) -> Bool) -> List<Cell> {
  var cells = List<Cell>()
  for column in 0..columns {
    for row in 0..rows {
      if has_ground(column, row) { cells.push((column, row)) }
    }
  }

  cells
}

// Returns three vertices for each triangle. `corner` places a corner by its column and row.
pub fn vertices_of(cells: [Cell], halves: Halves, corner: fn(Int, Int) -> Point3) -> List<Point3> {
  var vertices = List<Point3>()
  for (column, row) in cells {
    for (east, north) in halves { vertices.push(corner(column + east, row + north)) }
  }

  vertices
}

// A polygon, and the ground to lay it on. Every three vertices are a triangle.
pub data Scene { vertices: List<Point3>, polygon: Polygon }

// Turns everything about the origin, so that what was due east is in the heading's direction.
pub fn Scene.turned(self, heading: Point) -> Scene {
  Scene {
    vertices: @vertices.map(v => turn(v.plan(), heading).at_height(v.z)),
    polygon: Polygon {
      outline: @polygon.outline.map(p => turn(p, heading)),
      holes: @polygon.holes.map(hole => hole.map(p => turn(p, heading))),
    },
  }
}

fn turn(p: Point, heading: Point) -> Point {
  point(p.x * heading.x - p.y * heading.y, p.x * heading.y + p.y * heading.x)
}
