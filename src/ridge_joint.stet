// How the commons and the ridge board meet, and where they stand above the roof. Lengths are in
// inches.
//
// Heights are worked out down from the peak, and not up from the walls. So timbers that are level
// with each other get the very same figure, even when it's halfway between two sixteenths.

part proofs/ridge_joint

import ./format
import ./ridge { Ridge }
import ./roof { Face, Roof, neighbors }

pub type Timber = board | common(Face)

// `amount` is plumb, at the corner of the timber that stands furthest above `face`.
pub data Trim { timber: Timber, face: Face, amount: F64 }

// Each timber and a face that it may stand above, in the order that they're listed. A common stops
// short of the peak, so it can't stand above the face that's opposite its own.
const may_stand_above: [(Timber, Face)] = [
  (:board, :north),
  (:common(:east), :north),
  (:common(:west), :north),
  (:board, :east),
  (:common(:north), :east),
  (:common(:south), :east),
  (:board, :south),
  (:common(:east), :south),
  (:common(:west), :south),
  (:board, :west),
  (:common(:north), :west),
  (:common(:south), :west),
]

pub data Joint { roof: Roof, ridge: Ridge }

// The plan distance from the top of a face, where it reaches the peak, to the ridge board's side or
// end. The board's ends are flush with the outer sides of the first and last commons.
fn Joint.setback(self, face: Face) -> F64 {
  if @ridge.is_side(face) {
    F64(@roof.ridge_thickness) / 2.0
  } else {
    F64(@roof.rafter_thickness) / 2.0 - @ridge.commons[0]
  }
}

fn Joint.drop_at_board(self, face: Face) -> F64 { @roof.slope(face) * @setback(face) }

// How far a timber's top is below the peak. A common's is at its top cut. The board is set low
// enough that neither of its edges stands above a side face.
pub fn Joint.drop(self, timber: Timber) -> F64 {
  match timber {
    :common(face) => @drop_at_board(face)
    :board => max(@drop_at_board(@ridge.sides.0), @drop_at_board(@ridge.sides.1))
  }
}

// How far the top of a face's commons is above the ridge board's. It's negative if it's below.
pub fn Joint.above_board(self, face: Face) -> F64 { @drop(:board) - @drop(:common(face)) }

// How far a timber stands above a face at its worst corner. It's negative if it's all below. A
// common has to be on one of that face's neighbors, and is the one that's nearest to it.
fn Joint.height_over(self, timber: Timber, face: Face) -> F64 {
  // An end's common is centered on the ridge. The sides' commons stop where the board does.
  is_end_common = timber is :common(own) and not @ridge.is_side(own)
  reach = if is_end_common { F64(@roof.rafter_thickness) / 2.0 } else { @setback(face) }
  @roof.slope(face) * reach - @drop(timber)
}

// Hips and jacks need no trim, since they stop short of the peak and lie in their own faces.
pub fn Joint.trims(self) -> List<Trim> {
  require @ridge.is_laid_out(@roof)  // The prover can't follow `find` from i128s to floats.

  claim @lists_all_that_stands_above(result)
  claim every trim in result { @is_needed(trim) }

  var trims = List<Trim>()
  for i, (timber, face) in may_stand_above {
    invariant every trim in trims { @is_needed(trim) }
    invariant every k in 0..i {
      @is_covered(trims, may_stand_above[k].0, may_stand_above[k].1)
    }

    amount = @height_over(timber, face)
    proof measures_the_worst_corner(self, timber, face)
    prove (amount - @worst_corner(timber, face)).abs() <= 1e-7
    if amount > 0.0 and not format.rounds_to_nothing(amount) {
      proof is_well_above(amount, @worst_corner(timber, face))
      prove @is_needed(Trim { timber, face, amount })
      trims.push(Trim { timber, face, amount })
    }

    prove @is_covered(trims, timber, face)
  }

  prove every timber: Timber, face: Face { @is_covered(trims, timber, face) } by {
    measures_the_worst_corner(self, timber, face)
  }

  trims
}
