ROOF  14' 0" west to east by 11' 0" south to north
  Rafters are 3 5/8" thick, on 1' 4" centers.
  The ridge runs west to east, for 5' 9" between the hip lines.
  Cut the 1 1/2" ridge board 6' 0 5/8" long.
  It starts 3' 11 11/16" in from the west wall, in line with that face's common.
  From the rafters' tops at the walls, the peak is 1' 4 1/2" up,
  the ridge board's top is 1' 4 5/16" up, and the eaves are 0" down.

NORTH FACE  3 in 12, overhang 0"
  6 commons: length 5' 7 1/4", heel 5' 7 1/4", miter 14.0°, no bevel
  centered from the north-west corner at
    4' 1 1/2"  5' 5 1/2"  6' 9 1/2"  8' 1 1/2"  9' 5 1/2"  9' 10 1/2"
  2 jacks at the north-west corner: miter 14.0°, bevel 53.1°
       center         long       short         heel
    2' 9 1/2"  3' 11 7/16"  3' 6 7/16"  3' 11 7/16"
    1' 5 1/2"   2' 1 7/16"   1' 8 1/2"   2' 1 7/16"
  2 jacks at the north-east corner: miter 14.0°, bevel 53.1°
       center         long       short         heel
    2' 9 1/2"  3' 11 7/16"  3' 6 7/16"  3' 11 7/16"
    1' 5 1/2"   2' 1 7/16"   1' 8 1/2"   2' 1 7/16"

EAST FACE  4 in 12, overhang 0"
  1 common: length 4' 2 1/4", heel 4' 2 1/4", miter 18.4°, no bevel
  centered from the south-east corner at
    5' 6"
  3 jacks at the south-east corner: miter 18.4°, bevel 36.9°
    center         long       short         heel
     4' 2"    3' 4 1/2"   3' 1 5/8"    3' 4 1/2"
    2' 10"  2' 3 13/16"       2' 1"  2' 3 13/16"
     1' 6"   1' 3 3/16"  1' 0 5/16"   1' 3 3/16"
  3 jacks at the north-east corner: miter 18.4°, bevel 36.9°
    center         long       short         heel
     4' 2"    3' 4 1/2"   3' 1 5/8"    3' 4 1/2"
    2' 10"  2' 3 13/16"       2' 1"  2' 3 13/16"
     1' 6"   1' 3 3/16"  1' 0 5/16"   1' 3 3/16"

SOUTH FACE  3 in 12, overhang 0"
  6 commons: length 5' 7 1/4", heel 5' 7 1/4", miter 14.0°, no bevel
  centered from the south-west corner at
    4' 1 1/2"  5' 5 1/2"  6' 9 1/2"  8' 1 1/2"  9' 5 1/2"  9' 10 1/2"
  2 jacks at the south-west corner: miter 14.0°, bevel 53.1°
       center         long       short         heel
    2' 9 1/2"  3' 11 7/16"  3' 6 7/16"  3' 11 7/16"
    1' 5 1/2"   2' 1 7/16"   1' 8 1/2"   2' 1 7/16"
  2 jacks at the south-east corner: miter 14.0°, bevel 53.1°
       center         long       short         heel
    2' 9 1/2"  3' 11 7/16"  3' 6 7/16"  3' 11 7/16"
    1' 5 1/2"   2' 1 7/16"   1' 8 1/2"   2' 1 7/16"

WEST FACE  4 in 12, overhang 0"
  1 common: length 4' 2 1/4", heel 4' 2 1/4", miter 18.4°, no bevel
  centered from the south-west corner at
    5' 6"
  3 jacks at the south-west corner: miter 18.4°, bevel 36.9°
    center         long       short         heel
     4' 2"    3' 4 1/2"   3' 1 5/8"    3' 4 1/2"
    2' 10"  2' 3 13/16"       2' 1"  2' 3 13/16"
     1' 6"   1' 3 3/16"  1' 0 5/16"   1' 3 3/16"
  3 jacks at the north-west corner: miter 18.4°, bevel 36.9°
    center         long       short         heel
     4' 2"    3' 4 1/2"   3' 1 5/8"    3' 4 1/2"
    2' 10"  2' 3 13/16"       2' 1"  2' 3 13/16"
     1' 6"   1' 3 3/16"  1' 0 5/16"   1' 3 3/16"

NORTH-EAST HIP  1" thick, 6' 9 9/16" from point to point
  Shift it 1/8" off the hip line, toward the north face.
  Its top is two cuts that meet in a point, between two commons.
                                 north side   east side
    length                      6' 7 11/16"  6' 9 1/16"
    heel                        6' 7 11/16"  6' 9 1/16"
    corner to side, along wall       13/16"        5/8"
    top miter                         11.3°       11.3°
    top bevel                         53.1°       36.9°
    tail miter                        11.3°       11.3°
    tail bevel                        36.9°       53.1°
    backing bevel                      8.4°       14.7°
    backing, across the top            5/8"        3/8"
    backing, down the side             1/8"        1/8"

SOUTH-EAST HIP  1" thick, 6' 9 9/16" from point to point
  Shift it 1/8" off the hip line, toward the south face.
  Its top is two cuts that meet in a point, between two commons.
                                 south side   east side
    length                      6' 7 11/16"  6' 9 1/16"
    heel                        6' 7 11/16"  6' 9 1/16"
    corner to side, along wall       13/16"        5/8"
    top miter                         11.3°       11.3°
    top bevel                         53.1°       36.9°
    tail miter                        11.3°       11.3°
    tail bevel                        36.9°       53.1°
    backing bevel                      8.4°       14.7°
    backing, across the top            5/8"        3/8"
    backing, down the side             1/8"        1/8"

SOUTH-WEST HIP  1" thick, 6' 9 9/16" from point to point
  Shift it 1/8" off the hip line, toward the south face.
  Its top is two cuts that meet in a point, between two commons.
                                 south side   west side
    length                      6' 7 11/16"  6' 9 1/16"
    heel                        6' 7 11/16"  6' 9 1/16"
    corner to side, along wall       13/16"        5/8"
    top miter                         11.3°       11.3°
    top bevel                         53.1°       36.9°
    tail miter                        11.3°       11.3°
    tail bevel                        36.9°       53.1°
    backing bevel                      8.4°       14.7°
    backing, across the top            5/8"        3/8"
    backing, down the side             1/8"        1/8"

NORTH-WEST HIP  1" thick, 6' 9 9/16" from point to point
  Shift it 1/8" off the hip line, toward the north face.
  Its top is two cuts that meet in a point, between two commons.
                                 north side   west side
    length                      6' 7 11/16"  6' 9 1/16"
    heel                        6' 7 11/16"  6' 9 1/16"
    corner to side, along wall       13/16"        5/8"
    top miter                         11.3°       11.3°
    top bevel                         53.1°       36.9°
    tail miter                        11.3°       11.3°
    tail bevel                        36.9°       53.1°
    backing bevel                      8.4°       14.7°
    backing, across the top            5/8"        3/8"
    backing, down the side             1/8"        1/8"

AT THE RIDGE
  Set the north face's commons flush with the ridge board's top.
  Set the east face's common 7/16" below the ridge board's top.
  Set the south face's commons flush with the ridge board's top.
  Set the west face's common 7/16" below the ridge board's top.
  Trim 7/16" off the ridge board, where it stands above the east face.
  Trim 7/16" off the north face's common, where it stands above the east face.
  Trim 7/16" off the south face's common, where it stands above the east face.
  Trim 7/16" off the ridge board, where it stands above the west face.
  Trim 7/16" off the north face's common, where it stands above the west face.
  Trim 7/16" off the south face's common, where it stands above the west face.

HOW TO READ THIS
  length    Along the top edge, from the tail cut to the top cut. Allow stock for their slant.
  long      A jack's long point is on the side away from the corner.
  heel      From the top cut (a jack's long point) to the outside of the wall. Leave the same
            plumb height above the seat there on every rafter, and on a hip's beveled edges.
            Clip the corner of the plates to clear the hip's heel.
  center    From the building's corner, along the wall. A minus is out in the overhang.
  miter     With the timber on its wide side, swing the saw this far off square.
  bevel     Tilt the blade this far. If it won't go, mark both sides and cut by hand.
  hip line  Where the two faces meet, from the building's corner up to the ridge.
  trim      Measured plumb, at the corner that stands furthest above the face.
