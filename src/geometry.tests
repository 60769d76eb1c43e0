// Plane geometry for the tests: timbers' outlines, and the gaps between them.

pub const tolerance = 1e-6

pub fn is_close(a: F64, b: F64) -> Bool { (a - b).abs() < tolerance }

pub fn rounds_to(inches: F64, printed: F64) -> Bool {
  (inches - printed).abs() < 1.0 / 32.0 + tolerance
}

// In plan, in inches from the building's south-west corner.
pub data Point { east: F64, north: F64 }

// A timber's convex outline, or a single point.
pub type Outline = List<Point>

// The widest gap between two outlines across any of their edges. It's negative if they overlap.
pub fn gap(a: Outline, b: Outline) -> F64 {
  var widest = -F64.infinity()
  for outline in [a, b] {
    for i, start in outline {
      end = outline[(i + 1) % outline.size]
      (east, north) = (end.east - start.east, end.north - start.north)
      size = east.hypot(north)
      if size < tolerance { continue }
      for sign in [1.0, -1.0] {
        var low = F64.infinity(), high = -F64.infinity()
        for p in a {
          low = min(low, sign * (p.east * north - p.north * east) / size)
        }

        for p in b {
          high = max(high, sign * (p.east * north - p.north * east) / size)
        }

        widest = max(widest, low - high)
      }
    }
  }

  widest
}

pub fn touches(point: Point, timber: Outline) -> Bool { is_close(gap([point], timber), 0.0) }
