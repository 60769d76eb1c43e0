// Puts roofs of every size exactly on each rule's edge, facing each way and on level or raised
// plates. There, and just to either side, the program has to answer as the exact model does.

import random
import ./exact { Answer, CornerAnswer, RuleEdge, Exact, Spot, TooClose }
import ./examples { plain_roof }
import ./framing { Framing, frame }
import ./generators { draw, wild_roof }
import ./impossible { Impossible }
import ./measure { Dimension, Inches }
import ./roof { Face, Pitches, Roof }
import ./whole_roofs { try_to_build }

fn answer_for(reason: Impossible) -> Answer {
  match reason {
    :rafters_overlap(_, _) => :rafters_overlap
    :peak_outside_wall(face, _) => :no_peak(face)
    :ridge_over_wall(face, _) => :no_commons(face)
    :no_room_for_hip(face, neighbor, _, _)
      | :common_misses_wall(face, neighbor, _, _)
      | :hip_is_too_far_along(face, neighbor, _, _) => :no_corner(face, neighbor)
    :jack_misses_hip(face, neighbor) | :jack_is_crowded(face, neighbor) =>
      :jack_hits_common(face, neighbor)
  }
}

fn corner_given(framing: Framing, face: Face, neighbor: Face) -> CornerAnswer {
  rows = framing.faces[Int(face)].corners
  row = rows.first_where(row => row.neighbor == neighbor) else panic("each corner has a row")
  hip = framing.hips.first_where(
    hip => [(face, neighbor), (neighbor, face)].has((hip.face, hip.neighbor))
  ) else panic("each corner has a hip")
  place = if hip.face == face { hip.place } else { hip.place.opposite() }
  CornerAnswer {
    jacks: row.jacks.size,
    heels: row.jacks.count(jack => jack.heel is not none),
    hip_misses_common: place.misses_own_common(),
  }
}

fn answer_given(roof: Roof) -> Answer {
  framing = frame(roof) catch refusal { return answer_for(refusal.reason) }
  :listed(exact.corners.map(((face, neighbor)) => corner_given(framing, face, neighbor)))
}

fn checked_answer(roof: Roof) -> Answer {
  given = answer_given(roof)
  right = Exact(roof).answer() catch TooClose(_) { return given }
  expect given == right
  given
}

// A hip's side can only be exactly on an edge if its pitches are two sides of such a triangle.
const right_triangles: [(Int, Int, Int)] = [
  (3, 4, 5),
  (5, 12, 13),
  (8, 15, 17),
  (7, 24, 25),
  (20, 21, 29),
  (9, 40, 41),
]

// A wild roof whose lengths are so divisible that an edge is often a whole number of millionths
// away.
fn divisible_roof(edit rng: random.Rng, spot: Spot, even_overhang: Bool) -> Roof {
  (a, b, c) = right_triangles[rng.below(right_triangles.size)]
  unit = draw(edit rng, 0.0625, 5.5)
  legs = if rng.below(2) == 0 { [unit * a, unit * b] } else { [unit * b, unit * a] }
  var pitches = Face.all.map(_ => legs[rng.below(2)])
  pitches[Int(spot.face)] = legs[0]
  pitches[Int(spot.neighbor)] = legs[1]

  grain = 4 * a * b * c * (a + b)
  wild = wild_roof(edit rng)
  Roof {
    length: round_up(wild.length, grain),
    width: round_up(wild.width, grain),
    pitches: Pitches { north: pitches[0], east: pitches[1], south: pitches[2], west: pitches[3] },
    overhang: round_up(wild.overhang, grain),
    spacing: round_up(wild.spacing, grain),
    rafter_thickness: round_up(wild.rafter_thickness, grain),
    hip_thickness: round_up(wild.hip_thickness, grain),
    ridge_thickness: round_up(wild.ridge_thickness, grain),
    even_overhang,
  }
}

fn round_up(inches: Inches, millionths: Int) -> Inches {
  Inches.units(inches.units.round_up(millionths))
}

// Adds to a measurement that moves the roof across an edge. It's none if that's out of range.
fn nudged(take roof: Roof, edge: RuleEdge, more: Inches) -> Roof? {
  match edge {
    :peak_at_wall | :board_at_wall | :common_at_corner | :hip_at_wall => {
      roof.length = try Dimension.of(roof.length + more)
      roof.width = try Dimension.of(roof.width + more)
    }
    :jack_at_common | :jack_at_eave | :jack_at_wall | :jack_at_corner =>
      roof.spacing = try Dimension.of(roof.spacing + more)
    :hip_at_commons => roof.hip_thickness = try Dimension.of(roof.hip_thickness + more)
  }

  roof
}

// Sees how fast a nudge closes the gap, and nudges that far. It's none if that misses the edge.
fn moved_onto(roof: Roof, spot: Spot) -> Roof? {
  gap = Exact(roof).gap(spot)
  closed = gap - Exact(try nudged(roof, spot.edge, 0.125)).gap(spot)
  more = try Inches.from_float(0.125 * gap / closed, :half_even)
  moved = try nudged(roof, spot.edge, more)
  if Exact(moved).gap(spot) == 0.0 { moved } else { none }
}

// Its rafters don't overlap, and it has few of them, to stay quick.
fn roof_on(edit rng: random.Rng, edge: RuleEdge, even_overhang: Bool) -> Roof {
  loop {
    (face, neighbor) = exact.corners[rng.below(exact.corners.size)]
    jack = if edge == :jack_at_common { 1 } else { 1 + rng.below(6) }
    spot = Spot { edge, face, neighbor, jack }
    roof = moved_onto(divisible_roof(edit rng, spot, even_overhang), spot) else continue
    if roof.spacing < roof.rafter_thickness { continue }
    if max(roof.length, roof.width) + roof.overhang * 2 < roof.spacing * 20 { return roof }
  }
}

// Checks a roof that's on an edge, and the two that are a millionth to either side. Returns whether
// the edge decided their answers, which it doesn't if they're refused for something else.
fn check_edge(roof: Roof, edge: RuleEdge) -> Bool {
  on_it = checked_answer(roof)
  _ = try_to_build(roof)
  beside =
    [Inches(0.000001), -0.000001].filter_map(more => nudged(roof, edge, more)).map(checked_answer)
  beside.any(answer => answer != on_it)
}

test "a roof that's exactly on a rule's edge, or just beside it, gets that rule's answer" {
  edge = each(RuleEdge.all)

  // Only an even overhang can put the peak over a wall, or take a jack past the corner.
  even_overhang = edge is :peak_at_wall | :jack_at_corner or each(false, true)
  var rng = random.new(1), decided = 0
  while decided < 60 {
    roof = roof_on(edit rng, edge, even_overhang)
    if check_edge(roof, edge) { decided += 1 }
  }
}

test "a wild roof gets the exact model's answer" (seed: u64, even_overhang: Bool) {
  var rng = random.new(seed)
  _ = checked_answer(Roof { ..wild_roof(edit rng), even_overhang })
}

// The north side of each hip goes exactly into the corner between the commons. Along the north
// common, a float's error is 794 times what it is along the wall.
test "an edge is found between the most unequal pitches and the thickest rafters" {
  roof = Roof {
    ..plain_roof(9875.801112, 10_539.01608, sides: 0.300321, ends: 238.60494),
    spacing: 10_000,
    rafter_thickness: 9872.4372,
    hip_thickness: 1.262461,
  }

  expect Exact(roof).gap(Spot { edge: :hip_at_commons, face: :north, neighbor: :east }) == 0.0
  expect check_edge(roof, :hip_at_commons)
}
