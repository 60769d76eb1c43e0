// How the commons and the ridge board meet. Lengths are in inches.
//
// Heights are worked out down from the peak, and not up from the walls. So timbers that are level
// with each other get the very same figure, even when it's halfway between two sixteenths.

import ./ridge { Ridge }
import ./roof { Face, Roof }

pub type Timber = board | common(Face)

pub data Joint { roof: Roof, ridge: Ridge }

// The plan distance from the top of a face, where it reaches the peak, to the ridge board's side or
// end. The board's ends are flush with the outer sides of the first and last commons.
fn Joint.setback(self, face: Face) -> F64 {
  if @ridge.is_side(face) {
    F64(@roof.ridge_thickness) / 2.0
  } else {
    F64(@roof.rafter_thickness) / 2.0 - @ridge.commons[0]
  }
}

// How far a timber's top is below the peak. A common's is at its top cut.
pub fn Joint.drop(self, timber: Timber) -> F64 {
  match timber {
    :common(face) => @roof.slope(face) * @setback(face)

    // It's set low enough that neither of its edges stands above a side face.
    :board =>
      max(@roof.slope(@ridge.sides.0), @roof.slope(@ridge.sides.1)) * @setback(@ridge.sides.0)
  }
}

// How far the top of a face's commons is above the ridge board's. It's negative if it's below.
pub fn Joint.above_board(self, face: Face) -> F64 { @drop(:board) - @drop(:common(face)) }
