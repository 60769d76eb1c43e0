// The lengths and end cuts of a hip. Its top fits into the corner between two common rafters, one
// on each face, and its tail is cut to both eave lines. Lengths are in inches, along the top.

import ./hip { Side }
import ./saw
import ./ties { is_past }

// Where a hip stands, as it's seen from one of its faces.
pub data Place {
  side: Side,
  stop: F64,        // from the corner to the near side of this face's first common
  other_stop: F64,  // the same on the other face
  eave_drop: F64,   // how much lower the roof is at the eaves than at this face's wall
}

pub fn Place.opposite(self) -> Place {
  Place {
    side: @side.opposite(),
    stop: @other_stop,
    other_stop: @stop,
    eave_drop: @eave_drop - @side.step,
  }
}

// What's marked and cut on one side of the hip.
pub data Edge {
  length: F64,  // from the tail cut to the top cut
  heel: F64,    // from the top cut to the wall that this side crosses
  top: saw.Cut,
  tail: saw.Cut,
}

// When the pitches differ enough, the whole end of the hip lands on one common. Then the side
// that's further from that common doesn't reach its own, and one cut goes right through the timber.
pub fn Place.misses_own_common(self) -> Bool {
  // Very unequal pitches magnify the floats' error along one of the commons, so it's asked of both.
  is_past(@side.run_at(@stop), @other_stop) and is_past(@stop, @reach())
}

// The length of hip that rises by `rise`.
fn Place.length_for(self, rise: F64) -> F64 {
  rise * @side.hip_slope().hypot(1.0) / @side.hip_slope()
}

// The cut against this face's common, which stands square to this face's wall.
fn Place.cheek(self) -> saw.Cut {
  saw.cheek(@side.hip_slope(), along: @side.other, across: @side.slope)
}

pub fn Place.edge(self) -> Edge {
  rise = min(@side.run_at(@stop), @other_stop) * @side.slope

  // This face's eave is parallel to the other face's common, so they take the same cut.
  parallel_to_eave = @opposite().cheek()
  Edge {
    length: @length_for(rise + @eave_drop),
    heel: @length_for(rise - @side.heel_run() * @side.slope),
    top: if @misses_own_common() { parallel_to_eave } else { @cheek() },
    tail: parallel_to_eave,
  }
}

// How far from the corner the hip reaches, along the other face's common.
fn Place.reach(self) -> F64 {
  min(@stop, @side.wall_crossing() + @other_stop * @side.slope / @side.other)
}

// From the point of the tail to the furthest point of the top.
pub fn Place.overall_length(self) -> F64 {
  @length_for(@side.hip_height_abreast_of(@reach(), @opposite().reach()) + @eave_drop)
}
