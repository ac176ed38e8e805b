// Breaks a sheet of ice into floes. Each floe is the ice that's nearer to its own seed than to any
// other, so they all fit together until something moves them.
import shading { Vec2, Vec3, noise, random, vec2, vec3 }

const spacing: F32 = 8.5
const first_seed: Vec2 = vec2(-20, -12)
const columns = 31
const rows = 20

// A side is a line: x and y are its outward normal, and z is its distance from the floe's center.
// A floe with fewer than eight has the rest far away. `reach` is the distance to its farthest
// corner.
pub data Outline { center: Vec2, sides: [Vec3; 8], reach: F32 }

pub fn all() -> List<Outline> {
  seeds = seeds()
  seeds.map(seed => outline(corners(seed, seeds)))
}

// Seeds are left out in patches, which makes the floes there larger.
fn seeds() -> List<Vec2> {
  var seeds = List<Vec2>()
  for k in 0..columns * rows {
    cell = vec2(F32(k % columns) + F32(k / columns % 2) * 0.5, F32(k / columns))
    seed = first_seed + (cell + vec2(random(k * 3), random(k * 3 + 1)) * 0.8) * spacing
    if random(k * 3 + 2) > noise(seed * 0.03) * 0.9 - 0.15 { seeds.push(seed) }
  }

  seeds
}

fn corners(seed: Vec2, seeds: [Vec2]) -> List<Vec2> {
  var corners: List<Vec2> =
    [vec2(-1, -1), vec2(1, -1), vec2(1, 1), vec2(-1, 1)].map(way => seed + way * (spacing * 1.8))
  for other in seeds {
    if 0 < (other - seed).length() < spacing * 5 {
      corners = cut(corners, seed.mix(other, 0.5), other - seed)
    }
  }

  corners
}

// Keeps the part of a polygon that's behind a line.
fn cut(corners: [Vec2], on_line: Vec2, outward: Vec2) -> List<Vec2> {
  var kept = List<Vec2>()
  for k, from in corners {
    to = corners[(k + 1) % corners.size]
    (from_beyond, to_beyond) = ((from - on_line).dot(outward), (to - on_line).dot(outward))
    if from_beyond <= 0 { kept.push(from) }
    if from_beyond * to_beyond < 0 {
      kept.push(from.mix(to, from_beyond / (from_beyond - to_beyond)))
    }
  }

  kept
}

fn outline(corners: [Vec2]) -> Outline {
  var center = Vec2.zero()
  for corner in corners { center += corner / F32(corners.size) }

  edges =
    List.filled_by(corners.size, k => (corners[k], corners[(k + 1) % corners.size] - corners[k]))
  var sides = [vec3(1, 0, 99); 8]
  for k, (start, along) in edges.sorted_by(((_, along)) => -along.length()) {
    outward = vec2(along.y, -along.x).normalize_or_zero()
    if k < sides.size and along.length() > 0.01 {
      sides[k] = Vec3.of(outward, (start - center).dot(outward))
    }
  }

  Outline { center, sides, reach: corners.map(corner => (corner - center).length()).max() else 0 }
}

// How far inside the floe a place is, given its offset from the center. The corners are rounded.
pub fn Outline.depth(self, offset: Vec2) -> F32 {
  var depth: F32 = 99
  for k in 0..8 {
    inside = @sides[k].z - offset.dot(@sides[k].xy())
    overlap = max(1.1 - (depth - inside).abs(), 0)
    depth = min(depth, inside) - overlap * overlap * 0.23
  }

  depth
}
