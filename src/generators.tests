// Random roofs for the other tests.

import random
import ./examples { plain_roof }
import ./measure { Inches }
import ./roof { Pitches, Roof }

// Draws small and large values equally often. Half are whole sixteenths, so that there are ties.
pub fn draw(edit rng: random.Rng, low: F64, high: F64) -> Inches {
  inches = low * (high / low).pow(rng.float())
  typed = if rng.below(2) == 0 { (inches * 16.0).round() / 16.0 } else { inches }
  Inches.from_float(typed, :half_even) else panic("it's in range")
}

// The pitches and thicknesses go far beyond any real roof's. It has few rafters, to stay quick.
pub fn wild_roof(edit rng: random.Rng) -> Roof {
  (flattest, steepest) = if rng.below(2) == 0 { (0.0625, 240.0) } else { (2.0, 24.0) }
  spacing = draw(edit rng, 1.0, 400.0)
  bay = F64(spacing)
  Roof {
    length: draw(edit rng, bay, 12.0 * bay),
    width: draw(edit rng, bay, 12.0 * bay),
    pitches: Pitches {
      north: draw(edit rng, flattest, steepest),
      east: draw(edit rng, flattest, steepest),
      south: draw(edit rng, flattest, steepest),
      west: draw(edit rng, flattest, steepest),
    },
    overhang: draw(edit rng, 0.01, 3.0 * bay),
    spacing,
    rafter_thickness: draw(edit rng, 0.0625, 1.1 * bay),
    hip_thickness: draw(edit rng, 0.0625, 2.0 * bay),
    ridge_thickness: draw(edit rng, 0.0625, 2.0 * bay),
  }
}

// Nearly a pyramid, whose rafters nearly touch or just overlap. Wild roofs are seldom either.
pub fn crowded_roof(edit rng: random.Rng) -> Roof {
  rafter_thickness = draw(edit rng, 0.5, 8.0)
  thickness = F64(rafter_thickness)
  (sides, ends) = (draw(edit rng, 4.0, 16.0), draw(edit rng, 4.0, 16.0))
  width = draw(edit rng, 8.0 * thickness, 16.0 * thickness)
  pyramid = F64(width) * F64(sides) / F64(ends)
  length = draw(edit rng, pyramid - thickness, pyramid + 2.0 * thickness)
  Roof {
    ..plain_roof(length, width, sides, ends),
    spacing: draw(edit rng, 0.95 * thickness, 2.5 * thickness),
    rafter_thickness,
    hip_thickness: draw(edit rng, 0.0625, thickness),
  }
}
