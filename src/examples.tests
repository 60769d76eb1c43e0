// Roofs for the other tests.

import ./measure { Dimension, Distance, Pitch }
import ./roof { Pitches, Roof }

// A roof of 1 1/2" timber on 16" centers, with one pitch north and south and another east and west.
pub fn plain_roof(length: Dimension, width: Dimension, sides: Pitch, ends: Pitch) -> Roof {
  Roof {
    length,
    width,
    pitches: Pitches { north: sides, east: ends, south: sides, west: ends },
    overhang: 0,
    spacing: 16,
    rafter_thickness: 1.5,
    hip_thickness: 1.5,
    ridge_thickness: 1.5,
  }
}

pub fn with_even_overhang(roof: Roof, overhang: Distance) -> Roof {
  Roof { ..roof, overhang, even_overhang: true }
}
