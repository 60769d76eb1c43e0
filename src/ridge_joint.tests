import ./examples { plain_roof }
import ./measure { Inches }
import ./ridge

// With a 3/4" board, every odd pitch puts the trim exactly halfway between two sixteenths.
test "timbers that are level with each other get the very same trim" {
  pitch = each(Inches(5), 7, 11, 13)
  roof = Roof { ..plain_roof(each(Inches(250), 317), 170, pitch, pitch), ridge_thickness: 0.75 }
  joint = Joint { roof, ridge: ridge.find(roof) }
  expect joint.trims().map(trim => trim.amount) == List.filled(6, -joint.above_board(:east))
}
