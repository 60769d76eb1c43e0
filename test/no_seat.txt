ROOF  20' 0" west to east by 14' 6" south to north
  Rafters are 1 1/2" thick, on 1' 4" centers.
  The ridge runs west to east, for 7' 3 3/4" between the hip lines.
  Cut the 1 1/2" ridge board 7' 5 1/4" long.
  It starts 5' 4 1/2" in from the west wall, in line with that face's common.
  From the rafters' tops at the walls, the peak is 3' 7 1/2" up,
  the ridge board's top is 3' 7 1/8" up, and the eaves are 6" down.

NORTH FACE  6 in 12, overhang 1' 0"
  7 commons: length 9' 1 7/8", heel 8' 0 7/16", miter 26.6°, no bevel
  centered from the north-west corner at
    5' 5 1/4"  6' 9 1/4"  8' 1 1/4"  9' 5 1/4"  10' 9 1/4"  12' 1 1/4"
       12' 9"
  4 jacks at the north-west corner: miter 26.6°, bevel 53.1°
       center        long        short          heel
    4' 1 1/4"       7' 1"   6' 10 3/4"   5' 11 9/16"
    2' 9 1/4"   5' 1 1/8"   4' 10 7/8"  3' 11 11/16"
    1' 5 1/4"   3' 1 1/4"  2' 11 1/16"    1' 11 7/8"
       1 1/4"  1' 1 7/16"     11 3/16"       no seat
  6 jacks at the north-east corner: miter 26.6°, bevel 45.0°
    center         long       short        heel
    5' 11"  7' 7 11/16"       7' 6"   6' 6 1/4"
     4' 7"    6' 1 3/4"  6' 0 1/16"   5' 0 3/8"
     3' 3"    4' 7 7/8"  4' 6 3/16"  3' 6 7/16"
    1' 11"        3' 2"  3' 0 5/16"  2' 0 9/16"
        7"    1' 8 1/8"  1' 6 7/16"    6 11/16"
       -9"      2 3/16"       9/16"     no seat

EAST FACE  6 in 12, overhang 1' 0"
  1 common: length 9' 1 7/8", heel 8' 0 7/16", miter 26.6°, no bevel
  centered from the south-east corner at
    7' 3"
  6 jacks at the south-east corner: miter 26.6°, bevel 45.0°
    center         long       short        heel
    5' 11"  7' 7 11/16"       7' 6"   6' 6 1/4"
     4' 7"    6' 1 3/4"  6' 0 1/16"   5' 0 3/8"
     3' 3"    4' 7 7/8"  4' 6 3/16"  3' 6 7/16"
    1' 11"        3' 2"  3' 0 5/16"  2' 0 9/16"
        7"    1' 8 1/8"  1' 6 7/16"    6 11/16"
       -9"      2 3/16"       9/16"     no seat
  6 jacks at the north-east corner: miter 26.6°, bevel 45.0°
    center         long       short        heel
    5' 11"  7' 7 11/16"       7' 6"   6' 6 1/4"
     4' 7"    6' 1 3/4"  6' 0 1/16"   5' 0 3/8"
     3' 3"    4' 7 7/8"  4' 6 3/16"  3' 6 7/16"
    1' 11"        3' 2"  3' 0 5/16"  2' 0 9/16"
        7"    1' 8 1/8"  1' 6 7/16"    6 11/16"
       -9"      2 3/16"       9/16"     no seat

SOUTH FACE  6 in 12, overhang 1' 0"
  7 commons: length 9' 1 7/8", heel 8' 0 7/16", miter 26.6°, no bevel
  centered from the south-west corner at
    5' 5 1/4"  6' 9 1/4"  8' 1 1/4"  9' 5 1/4"  10' 9 1/4"  12' 1 1/4"
       12' 9"
  4 jacks at the south-west corner: miter 26.6°, bevel 53.1°
       center        long        short          heel
    4' 1 1/4"       7' 1"   6' 10 3/4"   5' 11 9/16"
    2' 9 1/4"   5' 1 1/8"   4' 10 7/8"  3' 11 11/16"
    1' 5 1/4"   3' 1 1/4"  2' 11 1/16"    1' 11 7/8"
       1 1/4"  1' 1 7/16"     11 3/16"       no seat
  6 jacks at the south-east corner: miter 26.6°, bevel 45.0°
    center         long       short        heel
    5' 11"  7' 7 11/16"       7' 6"   6' 6 1/4"
     4' 7"    6' 1 3/4"  6' 0 1/16"   5' 0 3/8"
     3' 3"    4' 7 7/8"  4' 6 3/16"  3' 6 7/16"
    1' 11"        3' 2"  3' 0 5/16"  2' 0 9/16"
        7"    1' 8 1/8"  1' 6 7/16"    6 11/16"
       -9"      2 3/16"       9/16"     no seat

WEST FACE  8 in 12, overhang 9"
  1 common: length 7' 4 5/16", heel 6' 5 1/2", miter 33.7°, no bevel
  centered from the south-west corner at
    7' 3"
  6 jacks at the south-west corner: miter 33.7°, bevel 36.9°
    center          long        short        heel
    5' 11"     6' 2 1/8"  6' 0 13/16"  5' 3 5/16"
     4' 7"  4' 11 11/16"   4' 10 3/8"   4' 0 7/8"
     3' 3"    3' 9 5/16"  3' 7 15/16"  2' 10 1/2"
    1' 11"     2' 6 7/8"    2' 5 1/2"  1' 8 1/16"
        7"    1' 4 7/16"    1' 3 1/8"      5 5/8"
       -9"            2"       11/16"     no seat
  6 jacks at the north-west corner: miter 33.7°, bevel 36.9°
    center          long        short        heel
    5' 11"     6' 2 1/8"  6' 0 13/16"  5' 3 5/16"
     4' 7"  4' 11 11/16"   4' 10 3/8"   4' 0 7/8"
     3' 3"    3' 9 5/16"  3' 7 15/16"  2' 10 1/2"
    1' 11"     2' 6 7/8"    2' 5 1/2"  1' 8 1/16"
        7"    1' 4 7/16"    1' 3 1/8"      5 5/8"
       -9"            2"       11/16"     no seat

NORTH-EAST HIP  2 1/2" thick, 12' 3 3/8" from point to point
  Center it on the hip line.
  Its top is two cuts that meet in a point, between two commons.
                                north side   east side
    length                      12' 0 3/4"  12' 0 3/4"
    heel                        10' 6 3/4"  10' 6 3/4"
    corner to side, along wall      1 3/4"      1 3/4"
    top miter                        19.5°       19.5°
    top bevel                        45.0°       45.0°
    tail miter                       19.5°       19.5°
    tail bevel                       45.0°       45.0°
    backing bevel                    18.4°       18.4°
    backing, across the top         1 1/4"      1 1/4"
    backing, down the side           7/16"       7/16"

SOUTH-EAST HIP  2 1/2" thick, 12' 3 3/8" from point to point
  Center it on the hip line.
  Its top is two cuts that meet in a point, between two commons.
                                south side   east side
    length                      12' 0 3/4"  12' 0 3/4"
    heel                        10' 6 3/4"  10' 6 3/4"
    corner to side, along wall      1 3/4"      1 3/4"
    top miter                        19.5°       19.5°
    top bevel                        45.0°       45.0°
    tail miter                       19.5°       19.5°
    tail bevel                       45.0°       45.0°
    backing bevel                    18.4°       18.4°
    backing, across the top         1 1/4"      1 1/4"
    backing, down the side           7/16"       7/16"

SOUTH-WEST HIP  2 1/2" thick, 11' 0 1/8" from point to point
  Shift it 3/8" off the hip line, toward the south face.
  Its top is two cuts that meet in a point, between two commons.
                                south side    west side
    length                      10' 8 3/8"  10' 10 1/4"
    heel                        9' 4 3/16"    9' 6 1/8"
    corner to side, along wall          2"       1 1/2"
    top miter                        21.8°        21.8°
    top bevel                        53.1°        36.9°
    tail miter                       21.8°        21.8°
    tail bevel                       36.9°        53.1°
    backing bevel                    15.6°        26.3°
    backing, across the top         1 5/8"         7/8"
    backing, down the side           7/16"        7/16"

NORTH-WEST HIP  2 1/2" thick, 11' 0 1/8" from point to point
  Shift it 3/8" off the hip line, toward the north face.
  Its top is two cuts that meet in a point, between two commons.
                                north side    west side
    length                      10' 8 3/8"  10' 10 1/4"
    heel                        9' 4 3/16"    9' 6 1/8"
    corner to side, along wall          2"       1 1/2"
    top miter                        21.8°        21.8°
    top bevel                        53.1°        36.9°
    tail miter                       21.8°        21.8°
    tail bevel                       36.9°        53.1°
    backing bevel                    15.6°        26.3°
    backing, across the top         1 5/8"         7/8"
    backing, down the side           7/16"        7/16"

AT THE RIDGE
  Set the north face's commons flush with the ridge board's top.
  Set the east face's common flush with the ridge board's top.
  Set the south face's commons flush with the ridge board's top.
  Set the west face's common 1/8" below the ridge board's top.
  Trim 1/8" off the ridge board, where it stands above the west face.
  Trim 1/8" off the north face's common, where it stands above the west face.
  Trim 1/8" off the south face's common, where it stands above the west face.

HOW TO READ THIS
  length    Along the top edge, from the tail cut to the top cut. Allow stock for their slant.
  long      A jack's long point is on the side away from the corner.
  heel      From the top cut (a jack's long point) to the outside of the wall. Leave the same
            plumb height above the seat there on every rafter, and on a hip's beveled edges.
            Clip the corner of the plates to clear the hip's heel.
  center    From the building's corner, along the wall. A minus is out in the overhang.
  miter     With the timber on its wide side, swing the saw this far off square.
  bevel     Tilt the blade this far. If it won't go, mark both sides and cut by hand.
  hip line  Where the two faces meet, from the building's corner up to the ridge.
  trim      Measured plumb, at the corner that stands furthest above the face.
