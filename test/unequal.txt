ROOF  18' 0" west to east by 10' 0" south to north
  Rafters are 1 1/2" thick, on 1' 4" centers.
  The ridge runs west to east, for 9' 0" between the hip lines.
  Cut the 1 1/2" ridge board 9' 1 1/2" long.
  It starts 5' 11 1/4" in from the west wall, in line with that face's common.
  From the rafters' tops at the walls, the peak is 3' 0" up,
  the ridge board's top is 2' 11 7/16" up, and the eaves are 9" down.

NORTH FACE  9 in 12, overhang 1' 0"
  8 commons: length 6' 2 1/16", heel 4' 11 1/16", miter 36.9°, no bevel
  centered from the north-west corner at
     6' 0"   7' 4"  8' 8"  10' 0"  11' 4"  12' 8"
    14' 0"  15' 0"
  5 jacks at the north-west corner: miter 36.9°, bevel 33.7°
    center         long        short        heel
     4' 8"    5' 0 7/8"   4' 11 5/8"   3' 9 7/8"
     3' 4"  3' 11 9/16"  3' 10 5/16"  2' 8 9/16"
     2' 0"   2' 10 1/4"        2' 9"   1' 7 1/4"
        8"    1' 8 7/8"    1' 7 5/8"      5 7/8"
       -8"      7 9/16"      6 5/16"     no seat
  2 jacks at the north-east corner: miter 36.9°, bevel 53.1°
    center         long       short        heel
     1' 8"   3' 9 9/16"  3' 7 1/16"  2' 6 9/16"
        4"  1' 6 15/16"  1' 4 7/16"    3 15/16"

EAST FACE  12 in 12, overhang 9"
  1 common: length 5' 2 9/16", heel 4' 1 7/8", miter 45.0°, no bevel
  centered from the south-east corner at
    6' 0"
  5 jacks at the south-east corner: miter 45.0°, bevel 26.6°
    center         long       short        heel
     4' 8"  4' 3 15/16"   4' 2 7/8"  3' 3 3/16"
     3' 4"    3' 4 5/8"  3' 3 9/16"   2' 3 7/8"
     2' 0"    2' 5 1/4"   2' 4 1/4"  1' 4 9/16"
        8"  1' 5 15/16"   1' 4 7/8"      5 1/4"
       -8"       6 5/8"     5 9/16"     no seat
  3 jacks at the north-east corner: miter 45.0°, bevel 36.9°
    center        long        short         heel
     2' 8"  3' 9 9/16"  3' 7 15/16"  2' 8 13/16"
     1' 4"  2' 4 9/16"        2' 3"    1' 3 7/8"
        0"     11 5/8"          10"      no seat

SOUTH FACE  6 in 12, overhang 1' 6"
  8 commons: length 8' 3 13/16", heel 6' 7 11/16", miter 26.6°, no bevel
  centered from the south-west corner at
     6' 0"   7' 4"  8' 8"  10' 0"  11' 4"  12' 8"
    14' 0"  15' 0"
  5 jacks at the south-west corner: miter 26.6°, bevel 45.0°
    center        long      short        heel
     4' 8"  6' 9 3/16"  6' 7 1/2"  5' 1 1/16"
     3' 4"  5' 3 5/16"  5' 1 5/8"  3' 7 3/16"
     2' 0"  3' 9 7/16"  3' 7 3/4"  2' 1 5/16"
        8"  2' 3 9/16"  2' 1 7/8"     7 7/16"
       -8"      9 5/8"         8"     no seat
  2 jacks at the south-east corner: miter 26.6°, bevel 63.4°
    center       long       short       heel
     1' 8"  5' 0 1/2"  4' 9 3/16"  3' 4 3/8"
        4"  2' 0 3/4"   1' 9 3/8"     4 5/8"

WEST FACE  6 in 12, overhang 1' 6"
  1 common: length 8' 3 13/16", heel 6' 7 11/16", miter 26.6°, no bevel
  centered from the south-west corner at
    6' 0"
  5 jacks at the south-west corner: miter 26.6°, bevel 45.0°
    center        long      short        heel
     4' 8"  6' 9 3/16"  6' 7 1/2"  5' 1 1/16"
     3' 4"  5' 3 5/16"  5' 1 5/8"  3' 7 3/16"
     2' 0"  3' 9 7/16"  3' 7 3/4"  2' 1 5/16"
        8"  2' 3 9/16"  2' 1 7/8"     7 7/16"
       -8"      9 5/8"         8"     no seat
  3 jacks at the north-west corner: miter 26.6°, bevel 56.3°
    center        long        short        heel
     2' 8"  5' 10 7/8"    5' 8 3/8"   4' 2 3/4"
     1' 4"       3' 8"    3' 5 1/2"  1' 11 7/8"
        0"  1' 5 3/16"  1' 2 11/16"     no seat

NORTH-EAST HIP  3" thick, 7' 2 1/4" from point to point
  Shift it 7/16" off the hip line, toward the north face.
  Its top is two cuts that meet in a point, between two commons.
                                north side   east side
    length                      6' 9 5/16"  6' 11 3/4"
    heel                         5' 3 7/8"   5' 6 1/4"
    corner to side, along wall      2 3/8"    1 13/16"
    top miter                        31.0°       31.0°
    top bevel                        53.1°       36.9°
    tail miter                       31.0°       31.0°
    tail bevel                       36.9°       53.1°
    backing bevel                    21.1°       34.4°
    backing, across the top       1 15/16"     1 1/16"
    backing, down the side            3/4"        3/4"

SOUTH-EAST HIP  3" thick, 9' 1 1/8" from point to point
  Shift it 7/8" off the hip line, toward the south face.
  Its top is two cuts that meet in a point, between two commons.
                                 south side     east side
    length                      8' 5 13/16"  8' 11 11/16"
    heel                          6' 7 3/4"     7' 1 5/8"
    corner to side, along wall     2 11/16"       1 5/16"
    top miter                         24.1°         24.1°
    top bevel                         63.4°         26.6°
    tail miter                        24.1°         24.1°
    tail bevel                        26.6°         63.4°
    backing bevel                     11.5°         39.2°
    backing, across the top          2 3/8"          5/8"
    backing, down the side             1/2"          1/2"

SOUTH-WEST HIP  3" thick, 11' 1 7/8" from point to point
  Center it on the hip line.
  Its top is two cuts that meet in a point, between two commons.
                                   south side      west side
    length                      10' 10 11/16"  10' 10 11/16"
    heel                          8' 7 11/16"    8' 7 11/16"
    corner to side, along wall         2 1/8"         2 1/8"
    top miter                           19.5°          19.5°
    top bevel                           45.0°          45.0°
    tail miter                          19.5°          19.5°
    tail bevel                          45.0°          45.0°
    backing bevel                       18.4°          18.4°
    backing, across the top            1 1/2"         1 1/2"
    backing, down the side               1/2"           1/2"

NORTH-WEST HIP  3" thick, 9' 8" from point to point
  Shift it 9/16" off the hip line, toward the west face.
  Its top is two cuts that meet in a point, between two commons.
                                north side    west side
    length                           9' 6"  9' 2 13/16"
    heel                        7' 6 9/16"    7' 3 3/8"
    corner to side, along wall    1 11/16"       2 1/2"
    top miter                        22.6°        22.6°
    top bevel                        33.7°        56.3°
    tail miter                       22.6°        22.6°
    tail bevel                       56.3°        33.7°
    backing bevel                    29.9°        14.4°
    backing, across the top         15/16"      2 1/16"
    backing, down the side           9/16"        9/16"

AT THE RIDGE
  Set the north face's commons flush with the ridge board's top.
  Set the east face's common 3/16" below the ridge board's top.
  Set the south face's commons 3/16" above the ridge board's top.
  Set the west face's common 3/16" above the ridge board's top.
  Trim 3/16" off the west face's common, where it stands above the north face.
  Trim 3/16" off the ridge board, where it stands above the east face.
  Trim 3/16" off the north face's common, where it stands above the east face.
  Trim 3/8" off the south face's common, where it stands above the east face.

HOW TO READ THIS
  length    Along the top edge, from the tail cut to the top cut. Allow stock for their slant.
  long      A jack's long point is on the side away from the corner.
  heel      From the top cut (a jack's long point) to the outside of the wall. Leave the same
            plumb height above the seat there on every rafter, and on a hip's beveled edges.
            Clip the corner of the plates to clear the hip's heel.
  center    From the building's corner, along the wall. A minus is out in the overhang.
  miter     With the timber on its wide side, swing the saw this far off square.
  bevel     Tilt the blade this far. If it won't go, mark both sides and cut by hand.
  hip line  Where the two faces meet, from the building's corner up to the ridge.
  trim      Measured plumb, at the corner that stands furthest above the face.
