// Puts a whole roof together: the ridge, the rafters of each face and the four hips. Lengths are in
// inches and angles in radians.
//
// refusing.stet decides whether it can be framed, and soundness.stet says what the claims mean.

part refusing, soundness, proofs/framing

import ./bounds { max_length, max_span }
import ./hip { Side }
import ./hip_cuts { Place }
import ./impossible { Impossible, Refusal }
import ./jacks { Jack }
import ./ridge { Ridge }
import ./ridge_joint { Joint, Trim }
import ./roof { Face, Roof, neighbors }
import ./saw
import ./ties { is_past }

// A face's common rafters, which are all cut alike.
pub data Commons {
  centers: List<F64>,  // from the corner with the face's first neighbor
  length: F64,         // from the tail to the top cut
  heel: F64,           // from the top cut to the wall line
  miter: F64,
  above_board: F64,  // from the ridge board's top, plumb to theirs at the top cut
}

// The jacks of one face at its corner with `neighbor`, longest first.
pub data CornerJacks { neighbor: Face, cut: saw.Cut, jacks: List<Jack> }

// The part of a wall's plate that its face bears on. It's marked from the same corner as the
// commons.
pub data Plate {
  raise: F64,  // above the lowest walls
  start: F64,
  end: F64,
}

pub data FaceFraming {
  face: Face,
  overhang: F64,
  plate: Plate,
  commons: Commons,
  corners: List<CornerJacks>,
}

// `place` is as the hip is seen from `face`.
pub data Hip { face: Face, neighbor: Face, place: Place }

pub data RidgeBoard {
  start: F64,  // from the wall of the first end face
  length: F64,
  height: F64,  // of its top, above the rafters' tops at the lowest walls
}

pub data Framing {
  ridge: Ridge,
  board: RidgeBoard,
  eave_drop: F64,
  faces: List<FaceFraming>,
  hips: List<Hip>,
  trims: List<Trim>,
}

const corners: [(Face, Face)] = [(:north, :east), (:south, :east), (:south, :west), (:north, :west)]

// A roof whose ridge has been found, which fixes where everything else goes.
type Plan { roof: Roof, ridge: Ridge }

fn Plan.joint(self) -> Joint { Joint { roof: @roof, ridge: @ridge } }

// The plan distance from a face's wall to the peak. It's negative if the peak is outside it.
fn Plan.run(self, face: Face) -> F64 { (@ridge.peak - @roof.raise(face)) / @roof.slope(face) }

// How much lower the roof is at the eaves than at the lowest walls.
fn Plan.eave_drop(self) -> F64 { F64(@roof.overhang) * @roof.least_slope() }

// The eaves are level all round, so on level plates a steeper face has a shorter overhang.
fn Plan.overhang(self, face: Face) -> F64 {
  if @roof.has_raised_plates() { F64(@roof.overhang) } else { @eave_drop() / @roof.slope(face) }
}

// From a face's corner with `neighbor` to the center of the nearest common on that face.
fn Plan.first_common(self, face: Face, neighbor: Face) -> F64 {
  @run(neighbor) + if @ridge.is_side(face) { @ridge.commons[0] } else { 0.0 }
}

// The same, to the near side of that common.
fn Plan.stop(self, face: Face, neighbor: Face) -> F64 {
  @first_common(face, neighbor) - F64(@roof.rafter_thickness) / 2.0
}

// The plan distance from a face's wall to the ridge board, which is centered under the peak. The
// board's ends are flush with the outer sides of the first and last commons.
fn Plan.run_to_board(self, face: Face) -> F64 {
  if @ridge.is_side(face) {
    @run(face) - F64(@roof.ridge_thickness) / 2.0
  } else {
    @stop(@ridge.sides.0, face)
  }
}

fn Plan.board(self) -> RidgeBoard {
  require 0.0 <= @ridge.peak <= 1e6  // The highest peak that the inputs allow is far lower.

  // Neither edge of its top is above its face, and one of them is in it.
  spec half = F64(@roof.ridge_thickness) / 2.0
  spec over_first = height_in(@roof, @ridge.sides.0, @run(@ridge.sides.0) - half)
  spec over_second = height_in(@roof, @ridge.sides.1, @run(@ridge.sides.1) - half)
  claim (result.height - min(over_first, over_second)).abs() <= 1e-6

  proof falls_from_the_peak(@roof, @ridge.sides.0, @ridge.peak, half)
  proof falls_from_the_peak(@roof, @ridge.sides.1, @ridge.peak, half)
  proof lower_is_further_down(
    @ridge.peak,
    (over_first, over_second),
    (@roof.slope(@ridge.sides.0) * half, @roof.slope(@ridge.sides.1) * half),
  )

  (first, last) = neighbors(@ridge.sides.0)
  start = @run_to_board(first)
  RidgeBoard {
    start,
    length: F64(@roof.wall_length(@ridge.sides.0)) - start - @run_to_board(last),
    height: @ridge.peak - @joint().drop(:board),
  }
}

fn Plan.commons(self, face: Face) -> Commons {
  require @run(neighbors(face).0).abs() <= max_span  // The peak is between the eaves.

  claim if @ridge.is_spread_as_stated()
      and @ridge.is_side(face)
      and @ridge.equal_bay is some(width) {
    result.centers.size == @ridge.commons.size and ridge.are_equal_bays(result.centers, width, 1e-8)
  }

  slope = @roof.slope(face)
  apex = @run(neighbors(face).0)
  Commons {
    centers: if @ridge.is_side(face) {
      @ridge.commons.map(center => apex + center)
    } else {
      [apex]
    },
    length: (@run_to_board(face) + @overhang(face)) * slope.hypot(1.0),
    heel: @run_to_board(face) * slope.hypot(1.0),
    miter: slope.atan(),
    above_board: @joint().above_board(face),
  }
}

fn Plan.place(self, face: Face, neighbor: Face) -> Place {
  thickness = F64(@roof.hip_thickness)
  step = @roof.raise(face) - @roof.raise(neighbor)
  Place {
    side: Side { slope: @roof.slope(face), other: @roof.slope(neighbor), thickness, step },
    stop: @stop(face, neighbor),
    other_stop: @stop(neighbor, face),
    eave_drop: @eave_drop() + @roof.raise(face),
  }
}

fn Plan.hip(self, face: Face, neighbor: Face) -> Hip {
  claim (result.face, result.neighbor) == (face, neighbor), is_for_its_corner(@roof, result)

  Hip { face, neighbor, place: @place(face, neighbor) }
}

fn Plan.plate(self, face: Face) -> Plate {
  (first, last) = neighbors(face)
  Plate {
    raise: @roof.raise(face),
    start: @place(face, first).side.plate_start(),
    end: F64(@roof.wall_length(face)) - @place(face, last).side.plate_start(),
  }
}

fn Plan.row(self, face: Face, neighbor: Face) -> jacks.Row {
  jacks.Row {
    side: @place(face, neighbor).side,
    thickness: F64(@roof.rafter_thickness),
    overhang: @overhang(face),
  }
}

fn Plan.corner_jacks(self, face: Face, neighbor: Face) -> CornerJacks {
  claim result.neighbor == neighbor, is_seated_row(@roof, face, result)
  claim if @first_jack_is_clear(face, neighbor) { @is_sound_row(face, @overhang(face), result) }

  row = @row(face, neighbor)
  laid_out = row.jacks(@first_common(face, neighbor), F64(@roof.spacing))
  proof jacks.the_first_is_longest(
    row,
    laid_out,
    @first_common(face, neighbor) - F64(@roof.spacing),
  )
  CornerJacks { neighbor, cut: row.cut(), jacks: laid_out }
}

fn Plan.face_framing(self, face: Face) -> FaceFraming {
  claim result.face == face, result.corners.size == 2
  claim (result.corners[0].neighbor, result.corners[1].neighbor) == neighbors(face)
  claim if @first_jacks_are_clear(face) {
    every row in result.corners { @is_sound_row(face, result.overhang, row) }
  }

  claim has_level_eave(@roof, @eave_drop(), result)
  claim seats_its_jacks(@roof, result)
  claim if @ridge.is_spread_as_stated() { has_the_listed_bays(@ridge, result) }

  proof reaches_the_eave(self, face)
  proof sides_are_in_range(@roof)
  (first, last) = neighbors(face)
  FaceFraming {
    face,
    overhang: @overhang(face),
    plate: @plate(face),
    commons: @commons(face),
    corners: [@corner_jacks(face, first), @corner_jacks(face, last)],
  }
}

// Fails with a `Refusal` if the timbers don't fit together.
pub fn frame(roof: Roof) -> Framing {
  claim if roof.spacing < roof.rafter_thickness { fails }

  // Every corner has a hip, which is shifted and backed for the two faces that it's listed with.
  claim if succeeds {
    result.hips.map(hip => (hip.face, hip.neighbor))
        == [(:north, :east), (:south, :east), (:south, :west), (:north, :west)]
      and every hip in result.hips { is_for_its_corner(roof, hip) }
  }

  // Every face has a sound row of jacks at each of its ends.
  claim if succeeds {
    result.faces.map(framed => framed.face) == [:north, :east, :south, :west]
      and every framed in result.faces {
        framed.corners.size == 2
          and (framed.corners[0].neighbor, framed.corners[1].neighbor) == neighbors(framed.face)
          and every row in framed.corners {
            Plan { roof, ridge: result.ridge }.is_sound_row(framed.face, framed.overhang, row)
          }
      }
  }

  // The ridge board is inside the walls, and each hip crosses them before it meets a common.
  claim if succeeds {
    every face: Face { Plan { roof, ridge: result.ridge }.crosses_its_walls(face) }
  }

  // The eaves are level all round, and no jack has a heel beyond the end of its plate.
  claim if succeeds {
    every framed in result.faces { has_level_eave(roof, result.eave_drop, framed) }
  }

  claim if succeeds {
    every framed in result.faces { seats_its_jacks(roof, framed) }
  }

  // If the bays are said to be equal, they are on both side faces.
  claim if succeeds {
    every framed in result.faces { has_the_listed_bays(result.ridge, framed) }
  }

  // What stands above a face at the ridge is listed with its trim, and nothing else is.
  claim if succeeds {
    joint = Joint { roof, ridge: result.ridge }
    joint.lists_all_that_stands_above(result.trims)
      and every trim in result.trims { joint.is_needed(trim) }
  }

  proof sides_are_in_range(roof)
  found = checked_ridge(roof) catch reason {
    fail Refusal { reason, fits_on_level_plates: fits_on_level_plates(roof) }
  }

  plan = Plan { roof, ridge: found }
  prove plan.first_jacks_are_clear(:north), plan.first_jacks_are_clear(:east)
  prove plan.first_jacks_are_clear(:south), plan.first_jacks_are_clear(:west)
  Framing {
    ridge: plan.ridge,
    board: plan.board(),
    eave_drop: plan.eave_drop(),
    faces: Face.all.map(face => plan.face_framing(face)),
    hips: corners.map(((face, neighbor)) => plan.hip(face, neighbor)),
    trims: plan.joint().trims(),
  }
}
