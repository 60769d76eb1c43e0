// A roof as the carpenter describes it.

import ./hip { Slope }
import ./measure { Dimension, Distance, Pitch }

pub type Face = north | east | south | west

// The faces at the two ends of this one. Marks along its wall start from the first.
pub table neighbors(face: Face) -> (Face, Face) {
  :north or :south => (:west, :east)
  :east or :west   => (:south, :north)
}

pub data Pitches { north: Pitch, east: Pitch, south: Pitch, west: Pitch }

pub data Roof {
  length: Dimension,  // of the north and south walls, over the outsides of the plates
  width: Dimension,   // of the east and west walls
  pitches: Pitches,
  overhang: Distance,  // of the shallowest face
  spacing: Dimension,  // from center to center
  rafter_thickness: Dimension,
  hip_thickness: Dimension,
  ridge_thickness: Dimension,
  even_overhang: Bool = false,  // whether the steeper faces have that overhang too
  equal_bays: Bool = false,     // whether the commons are spread evenly along the ridge
}

pub fn Roof.pitch(self, face: Face) -> Pitch {
  match face {
    :north => @pitches.north
    :east => @pitches.east
    :south => @pitches.south
    :west => @pitches.west
  }
}

pub fn Roof.slope(self, face: Face) -> Slope { F64(@pitch(face)) / 12.0 }

pub fn Roof.wall_length(self, face: Face) -> Dimension {
  match face {
    :north | :south => @length
    :east | :west => @width
  }
}

pub fn Roof.least_slope(self) -> Slope {
  min(min(@slope(:north), @slope(:east)), min(@slope(:south), @slope(:west)))
}

// With no overhang or only one pitch, the overhang is even on level plates.
pub fn Roof.has_raised_plates(self) -> Bool {
  @even_overhang and @overhang > 0 and Face.all.any(face => @pitch(face) != @pitches.north)
}

// How far outside the walls all four faces are equally high. The hip lines start from the corners
// of that outline.
pub fn Roof.level_margin(self) -> Distance {
  if @has_raised_plates() { @overhang } else { 0 }
}

// How much higher a face's plate is than the lowest.
pub fn Roof.raise(self, face: Face) -> F64 {
  // No plate is lowered, and the shallowest faces' stay where they are.
  claim 0.0 <= result <= 240_001.0
  claim if every other: Face { @slope(face) <= @slope(other) } { result == 0.0 }
  claim if not @even_overhang { result == 0.0 }

  F64(@level_margin()) * (@slope(face) - @least_slope())
}
