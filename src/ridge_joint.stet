// How the commons and the ridge board meet, and where they stand above the roof. Lengths are in
// inches.
//
// Heights are worked out down from the peak, and not up from the walls. So timbers that are level
// with each other get the very same figure, even when it's halfway between two sixteenths.

import ./format
import ./ridge { Ridge }
import ./roof { Face, Roof }

pub type Timber = board | common(Face)

// `amount` is plumb, at the corner of the timber that stands furthest above `face`.
pub data Trim { timber: Timber, face: Face, amount: F64 }

pub data Joint { roof: Roof, ridge: Ridge }

// The plan distance from the top of a face, where it reaches the peak, to the ridge board's side or
// end. The board's ends are flush with the outer sides of the first and last commons.
fn Joint.setback(self, face: Face) -> F64 {
  if @ridge.is_side(face) {
    F64(@roof.ridge_thickness) / 2.0
  } else {
    F64(@roof.rafter_thickness) / 2.0 - @ridge.commons[0]
  }
}

// How far a timber's top is below the peak. A common's is at its top cut.
pub fn Joint.drop(self, timber: Timber) -> F64 {
  match timber {
    :common(face) => @roof.slope(face) * @setback(face)

    // It's set low enough that neither of its edges stands above a side face.
    :board =>
      max(@roof.slope(@ridge.sides.0), @roof.slope(@ridge.sides.1)) * @setback(@ridge.sides.0)
  }
}

// How far the top of a face's commons is above the ridge board's. It's negative if it's below.
pub fn Joint.above_board(self, face: Face) -> F64 { @drop(:board) - @drop(:common(face)) }

// How far a timber stands above a face at its worst corner. It's negative if it's all below. A
// common has to be on one of that face's neighbors, and is the one that's nearest to it.
fn Joint.height_over(self, timber: Timber, face: Face) -> F64 {
  // An end's common is centered on the ridge. The sides' commons stop where the board does.
  is_end_common = timber is :common(own) and not @ridge.is_side(own)
  reach = if is_end_common { F64(@roof.rafter_thickness) / 2.0 } else { @setback(face) }
  @roof.slope(face) * reach - @drop(timber)
}

// A common never gets past the peak, so it can only stand above the faces beside its own.
table timbers_beside(face: Face) -> [Timber; 3] {
  :north or :south => [:board, :common(:east), :common(:west)]
  :east or :west   => [:board, :common(:north), :common(:south)]
}

// Hips and jacks need no trim, since they stop short of the peak and lie in their own faces.
pub fn Joint.trims(self) -> List<Trim> {
  var trims = List<Trim>()
  for face in Face.all {
    for timber in timbers_beside(face) {
      amount = @height_over(timber, face)
      if amount > 0.0 and not format.rounds_to_nothing(amount) {
        trims.push(Trim { timber, face, amount })
      }
    }
  }

  trims
}
