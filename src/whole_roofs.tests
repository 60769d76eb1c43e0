// Tries whole roofs, from ordinary ones to the limits of the pitches. Each has to go together from
// its cutting list, or else be refused for a reason that's true.

import random
import ./assembly { assemble }
import ./examples { plain_roof, with_even_overhang }
import ./framing { frame }
import ./generators { crowded_roof, draw, wild_roof }
import ./impossible { Refusal }
import ./measure { Inches }
import ./reasons { check_refusal }
import ./roof { Pitches, Roof }
import ./sheet { Sheet }

// Assembles a roof, or else checks why it was refused and returns that.
pub fn try_to_build(roof: Roof) -> Refusal? {
  framing = frame(roof) catch refusal {
    check_refusal(roof, refusal)
    return refusal
  }

  assemble(roof, Sheet.of(roof, framing))
  none
}

fn try_to_raise(roof: Roof) -> Refusal? { try_to_build(Roof { ..roof, even_overhang: true }) }

fn build_ordinary(roof: Roof) {
  if try_to_build(roof) is some(refusal) {
    expect refusal.reason is :jack_misses_hip(face, neighbor)
      and roof.pitch(face) > roof.pitch(neighbor) * 4
  }
}

// The measurements of an ordinary roof.
type UsualWall = Inches where 96 <= it <= 400
type UsualPitch = Inches where 3 <= it <= 18
type UsualThickness = Inches where 0.75 <= it <= 3.5
type UsualSpacing = Inches where 12 <= it <= 48
type UsualOverhang = Inches where 0 <= it <= 36

test "an ordinary roof goes together, and is only refused for very unequal pitches" (
  walls: (UsualWall, UsualWall),
  rises: [UsualPitch; 4],
  timbers: [UsualThickness; 3],
  spacing: UsualSpacing,
  overhang: UsualOverhang,
) {
  roof = Roof {
    length: walls.0,
    width: walls.1,
    pitches: Pitches { north: rises[0], east: rises[1], south: rises[2], west: rises[3] },
    overhang,
    spacing,
    rafter_thickness: timbers[0],
    hip_thickness: timbers[1],
    ridge_thickness: timbers[2],
  }

  build_ordinary(roof)
  _ = try_to_raise(roof)
}

test "the roof that's listed in test/one_cut.txt goes together" {
  roof = Roof {
    length: 120,
    width: 192,
    pitches: Pitches { north: 9, east: 12, south: 16, west: 4 },
    overhang: 10,
    spacing: 24,
    rafter_thickness: 1.75,
    hip_thickness: 2.5,
    ridge_thickness: 3.5,
  }

  expect try_to_build(roof) is none
}

// Generated roofs seldom come this close to the edge.
test "the most unequal of the ordinary roofs are built or rightly refused" {
  house = plain_roof(360, 240, sides: 3, ends: 18)
  build_ordinary(Roof {
    ..house,
    spacing: 12,
    rafter_thickness: 3.5,
    hip_thickness: each(0.75, 3.5),
  })
}

// These have pyramids, ridges shorter than a rafter is thick, and roofs on the edge of refusal.
test "an odd roof goes together unless it's refused" {
  var built = 0, refused = 0
  for length in [Inches(6), 60, 60.5, 62, 77] {
    for north in [Inches(0.5), 6, 9, 100] {
      for east in [Inches(0.5), 6, 12, 100] {
        for (hip_thickness, ridge_thickness) in [
          (Inches(1.5), Inches(0.75)),
          (0.25, 5.5),
          (8, 1.5),
        ] {
          roof = Roof {
            length,
            width: 60,
            pitches: Pitches { north, east, south: 6, west: 6 },
            overhang: 20,
            spacing: 16,
            rafter_thickness: 1.5,
            hip_thickness,
            ridge_thickness,
          }

          if try_to_build(roof) is none { built += 1 } else { refused += 1 }
        }
      }
    }
  }

  expect built > 50 and refused > 50
}

test "a wild roof goes together, or is refused for a reason that's true" (seed: u64) {
  var rng = random.new(seed)
  for _ in 0..5 { _ = try_to_build(wild_roof(edit rng)) }
}

test "a crowded roof goes together, or is refused for a reason that's true" (seed: u64) {
  var rng = random.new(seed)
  for _ in 0..5 { _ = try_to_build(crowded_roof(edit rng)) }
}

test "a wild or crowded roof goes together on raised plates, or is rightly refused" (seed: u64) {
  var rng = random.new(seed)
  for _ in 0..5 { _ = try_to_raise(wild_roof(edit rng)) }
  _ = try_to_raise(Roof { ..crowded_roof(edit rng), overhang: draw(edit rng, 0.1, 8.0) })
}

test "wild roofs meet every refusal, and many are built, on level plates or raised ones" {
  (even_overhang, count) = each((false, 400), (true, 600))
  var rng = random.new(1)
  roofs = List.filled_by(count, _ => Roof { ..wild_roof(edit rng), even_overhang })
  reasons = roofs.filter_map(try_to_build).map(refusal => refusal.reason)
  expect roofs.size - reasons.size > 100
  expect reasons.any(reason => reason is :rafters_overlap(_, _))
  expect reasons.any(reason => reason is :ridge_over_wall(_, _))
  expect reasons.any(reason => reason is :no_room_for_hip(_, _, _, _))
  expect reasons.any(reason => reason is :jack_misses_hip(_, _))
  expect reasons.any(reason => reason is :jack_is_crowded(_, _))
  if even_overhang {
    expect reasons.any(reason => reason is :peak_outside_wall(_, _))
    expect reasons.any(reason => reason is :common_misses_wall(_, _, _, _))
    expect reasons.any(reason => reason is :hip_is_too_far_along(_, _, _, _))
  }
}

// At 6", a side of each hip goes exactly through its corner. At 12", so does a jack's long edge.
test "a roof goes together as its hips and jacks pass the corners" {
  house = Roof { ..plain_roof(144, 134, sides: 9, ends: 12), hip_thickness: 1.875 }
  overhang = each(Inches(6), 12) + each(Inches(-0.000001), 0, 0.000001)
  expect try_to_build(with_even_overhang(house, overhang)) is none
}
