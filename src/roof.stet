// A roof as the carpenter describes it.

import ./hip { Slope }
import ./measure { Dimension, Distance, Pitch }

pub type Face = north | east | south | west

// The faces at the two ends of this one. Marks along its wall start from the first.
pub table neighbors(face: Face) -> (Face, Face) {
  :north or :south => (:west, :east)
  :east or :west   => (:south, :north)
}

pub data Pitches { north: Pitch, east: Pitch, south: Pitch, west: Pitch }

pub data Roof {
  length: Dimension,  // of the north and south walls, over the outsides of the plates
  width: Dimension,   // of the east and west walls
  pitches: Pitches,
  overhang: Distance,  // of the shallowest face
  spacing: Dimension,  // from center to center
  rafter_thickness: Dimension,
  hip_thickness: Dimension,
  ridge_thickness: Dimension,
}

pub fn Roof.pitch(self, face: Face) -> Pitch {
  match face {
    :north => @pitches.north
    :east => @pitches.east
    :south => @pitches.south
    :west => @pitches.west
  }
}

pub fn Roof.slope(self, face: Face) -> Slope { F64(@pitch(face)) / 12.0 }

pub fn Roof.wall_length(self, face: Face) -> Dimension {
  match face {
    :north | :south => @length
    :east | :west => @width
  }
}
