// The lemmas about a face's heights.

part of framing

// Measuring up from a face's plate gives the same height as measuring down from the peak.
proof fn falls_from_the_peak(roof: Roof, face: Face, peak: F64, setback: F64) {
  spec (raise, slope) = (roof.raise(face), roof.slope(face))
  spec height = height_in(roof, face, (peak - raise) / slope - setback)

  require 0.0 <= peak <= 1e6, 0.0 <= setback <= 6001.0

  claim (height - (peak - slope * setback)).abs() <= 1e-7, height.abs() <= 2e6

  prove 0.0 <= raise <= 240_001.0
}

proof fn lower_is_further_down(peak: F64, heights: (F64, F64), drops: (F64, F64)) {
  require 0.0 <= peak <= 1e6, drops.0.abs() <= 1e6, drops.1.abs() <= 1e6
  require heights.0.abs() <= 2e6, (heights.0 - (peak - drops.0)).abs() <= 1e-7
  require heights.1.abs() <= 2e6, (heights.1 - (peak - drops.1)).abs() <= 1e-7

  claim (peak - max(drops.0, drops.1) - min(heights.0, heights.1)).abs() <= 1e-6
}
