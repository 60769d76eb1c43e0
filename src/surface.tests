// The shape that a roof should have, worked out for the tests from its measurements alone. It's
// kept apart from the program's own formulas, so that one slip can't change both.

import ./geometry { Point }
import ./roof { Face, Roof, neighbors }

pub fn slope_of(roof: Roof, face: Face) -> F64 { F64(roof.pitch(face)) / 12.0 }

pub fn opposite_of(face: Face) -> Face { Face.all[(Int(face) + 2) % 4] }

// How far outside the walls the hip lines start.
pub fn margin_of(roof: Roof) -> F64 {
  if roof.even_overhang { F64(roof.overhang) } else { 0.0 }
}

// How far below the lowest walls they start.
pub fn depth_of(roof: Roof) -> F64 {
  margin_of(roof) * (Face.all.map(face => slope_of(roof, face)).min() else panic("it has faces"))
}

// The height of a face's plane, at a distance in from its wall.
pub fn height_in(roof: Roof, face: Face, from_wall: F64) -> F64 {
  slope_of(roof, face) * (from_wall + margin_of(roof)) - depth_of(roof)
}

// How far in from its wall a face's plane reaches a height.
pub fn run_to(roof: Roof, face: Face, height: F64) -> F64 {
  (height + depth_of(roof)) / slope_of(roof, face) - margin_of(roof)
}

// The height of a face's plane, even where that's above the roof.
pub fn plane_at(roof: Roof, face: Face, point: Point) -> F64 {
  from_wall = match face {
    :north => F64(roof.width) - point.north
    :east => F64(roof.length) - point.east
    :south => point.north
    :west => point.east
  }

  height_in(roof, face, from_wall)
}

// A hip roof is as high as the lowest of its four planes.
pub fn height_at(roof: Roof, point: Point) -> F64 {
  Face.all.map(face => plane_at(roof, face, point)).min() else panic("it has four faces")
}

// How high a face and the one opposite would meet, if the other two weren't there.
pub fn meeting_height(roof: Roof, face: Face) -> F64 {
  (slope, opposite) = (slope_of(roof, face), slope_of(roof, opposite_of(face)))
  span = F64(roof.wall_length(neighbors(face).0)) + 2.0 * margin_of(roof)
  span * slope * opposite / (slope + opposite) - depth_of(roof)
}

pub fn peak_of(roof: Roof) -> F64 {
  min(meeting_height(roof, :north), meeting_height(roof, :east))
}

// One end of one wall, from which a carpenter measures.
pub data WallEnd { roof: Roof, face: Face, neighbor: Face }

pub fn WallEnd.point(self, along: F64, inward: F64) -> Point {
  var point = Point { east: 0.0, north: 0.0 }
  for (wall, distance) in [(@face, inward), (@neighbor, along)] {
    match wall {
      :north => point.north = F64(@roof.width) - distance
      :east => point.east = F64(@roof.length) - distance
      :south => point.north = distance
      :west => point.east = distance
    }
  }

  point
}
