// The key at the end of the cutting list. Its entries are written here just as they print.

import ./roof { Roof }

const lengths = """
    length    Along the top edge, from the tail cut to the top cut. Allow stock for their slant.
    long      A jack's long point is on the side away from the corner.
    heel      From the top cut (a jack's long point) to the outside of the wall. Leave the same
              plumb height above the seat there on every rafter, and on a hip's beveled edges.
              Clip the corner of the plates to clear the hip's heel.
  """

const raised_heel = """
              A hip's "It sits on" line overrides that height.
  """

const marks_and_cuts = """
    center    From the building's corner, along the wall. A minus is out in the overhang.
    miter     With the timber on its wide side, swing the saw this far off square.
    bevel     Tilt the blade this far. If it won't go, mark both sides and cut by hand.
  """

const level_hip_line = """
    hip line  Where the two faces meet, from the building's corner up to the ridge.
  """

const raised_hip_line = """
    hip line  Where the two faces meet, from the eaves' corner up to the ridge.
  """

const plate = """
    plate     A raised plate's marks are at the outside of the wall. Beside a shallower face, cut
              its end flush with the hip's side on that face, not square, to clear the jacks there.
  """

const trim = """
    trim      Measured plumb, at the corner that stands furthest above the face.
  """

pub fn section(roof: Roof) -> Text {
  entries = if roof.has_raised_plates() {
    [lengths, raised_heel, marks_and_cuts, raised_hip_line, plate, trim].join("\n")
  } else {
    [lengths, marks_and_cuts, level_hip_line, trim].join("\n")
  }

  "HOW TO READ THIS\n{entries}\n"
}
