// Tries roofs with and without equal bays. They have to go together, and nothing else may move.

import random
import ./assembly { assemble }
import ./examples { plain_roof }
import ./framing { Framing, frame }
import ./generators { crowded_roof, wild_roof }
import ./measure { Inches }
import ./reasons { can_be_framed }
import ./roof { Roof }
import ./sheet { Sheet }
import ./whole_roofs { try_to_build }

// All of a roof but the commons between the ridge's first and last.
fn without_inner_commons(take framing: Framing) -> Framing {
  framing.ridge.equal_bay = none
  keep_ends(edit framing.ridge.commons)
  for edit framed in framing.faces { keep_ends(edit framed.commons.centers) }
  framing
}

fn keep_ends(edit centers: List<F64>) {
  if centers.size > 2 { centers.remove_range(1, centers.size - 1) }
}

// Builds a roof with equal bays, and compares it with the same roof without them. Returns whether
// the list says that they're equal.
fn try_to_spread(roof: Roof) -> Bool {
  spread_roof = Roof { ..roof, equal_bays: true }
  plain = frame(roof) catch refusal {
    expect try_to_build(spread_roof) == refusal
    return false
  }

  spread = frame(spread_roof)
  sheet = Sheet.of(spread_roof, spread)
  assemble(spread_roof, sheet)
  expect without_inner_commons(spread) == without_inner_commons(plain)
  expect sheet.ridge.bays is not none or spread == plain
  sheet.ridge.bays is not none
}

test "a roof goes together with equal bays, and nothing else moves" (
  seed: u64,
  even_overhang: Bool,
) {
  var rng = random.new(seed)
  for _ in 0..3 {
    _ = try_to_spread(Roof { ..wild_roof(edit rng), even_overhang })
  }

  _ = try_to_spread(crowded_roof(edit rng))
}

test "many wild roofs get equal bays, on level plates or raised ones" {
  var rng = random.new(1)
  even_overhang = each(false, true)
  outcomes = List.filled_by(300, _ => try_to_spread(Roof { ..wild_roof(edit rng), even_overhang }))
  expect outcomes.count(is_spread => is_spread) > 30
}

// On 2" centers, rafters of 1 1/2" make two equal bays in 3" to 4", and three in 4 1/2" to 6".
test "crowded commons are spread just when they fit" {
  sixteenths = each(0..=96)
  roof = Roof { ..plain_roof(12 + Inches(0.0625) * sixteenths, 12, sides: 6, ends: 6), spacing: 2 }
  expect can_be_framed(roof)
  expect try_to_spread(roof) == (sixteenths is 48..=64 | 72..=96)
}
