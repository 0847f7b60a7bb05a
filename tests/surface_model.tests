// Checks surfaces against a plain model, which compares every two triangles in whole numbers.

import random { Rng }
import ./worlds { Vertex, World, any_position, any_world, turn }

// Returns none if the position is off the triangle.
fn height_on(corners: [Vertex; 3], at: Vertex) -> F64? {
  [a, b, c] = corners
  weights = [turn(at, b, c), turn(a, at, c), turn(a, b, at)]
  if weights.any(weight => weight * turn(a, b, c) < 0) { return none }
  F64(weights[0] * a.z + weights[1] * b.z + weights[2] * c.z) / F64(turn(a, b, c))
}

// Whether the other triangle is wholly on or past one of this one's edges.
fn shuts_out(corners: [Vertex; 3], other: [Vertex; 3]) -> Bool {
  [a, b, c] = corners
  edges = [(a, b), (b, c), (c, a)]
  edges.any(((from, to)) => other.all(v => turn(from, to, v) * turn(a, b, c) <= 0))
}

fn overlap(one: [Vertex; 3], other: [Vertex; 3]) -> Bool {
  not shuts_out(one, other) and not shuts_out(other, one)
}

// Whether a corner of the other triangle is on this one, at a different height.
fn has_step_to(corners: [Vertex; 3], other: [Vertex; 3]) -> Bool {
  other.any(v => height_on(corners, v) is some(height) and height != F64(v.z))
}

fn clash(one: [Vertex; 3], other: [Vertex; 3]) -> Bool {
  overlap(one, other) or has_step_to(one, other) or has_step_to(other, one)
}

// Changes a vertex in one triangle or in all that have it, or adds a triangle. It may do no harm.
fn damaged(edit rng: Rng, world: World) -> World {
  var triangles = copy world.triangles
  (chosen, corner) = (rng.below(triangles.size), rng.below(3))
  vertex = triangles[chosen][corner]
  raised = Vertex { ..vertex, z: vertex.z + 1 }
  changed = if rng.chance(0.5) { raised } else { near(edit rng, vertex) }
  match rng.below(3) {
    0 => triangles[chosen][corner] = changed
    1 => for edit corners in triangles {
      if corners.find(vertex) is some(at) { corners[at] = changed }
    }
    else => triangles.insert(chosen, [changed, near(edit rng, vertex), near(edit rng, vertex)])
  }

  World { triangles: triangles.filter(t => turn(t[0], t[1], t[2]) != 0) }
}

fn near(edit rng: Rng, v: Vertex) -> Vertex {
  Vertex { ..v, x: v.x + 2 * rng.between(-2, 2), y: v.y + 2 * rng.between(-2, 2) }
}

fn check_verdict(world: World) {
  triangles = world.triangles
  _ = world.surface(1.0) catch problem {
    match problem {
      :overlap(one, other) => expect one < other and overlap(triangles[one], triangles[other])
      :two_heights(one, other, _) => expect one < other and clash(triangles[one], triangles[other])
      else => panic("it was refused for the wrong reason")
    }

    return
  }

  for number, one in triangles {
    expect not triangles[..number].any(other => clash(one, other))
  }
}

test "a surface is refused just if it has two layers or two heights somewhere" (seed: Int) {
  var rng = random.new(seed)
  sound = any_world(edit rng)
  for _ in 0..min(sound.triangles.size, 8) { check_verdict(damaged(edit rng, sound)) }
}

test "a position has a height just if there's ground, and it's right to the last bit" (seed: Int) {
  var rng = random.new(seed)
  world = any_world(edit rng)
  surface = world.surface(1.0)
  for _ in 0..40 {
    at = any_position(edit rng)
    heights = world.triangles.filter_map(corners => height_on(corners, at))
    expect surface.height_at(at.scaled(1.0)) == heights.first()
  }
}
