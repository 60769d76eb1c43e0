ROOF  10' 0" west to east by 16' 0" south to north
  Rafters are 1 3/4" thick, on 2' 0" centers.
  The ridge runs south to north, for 10' 9 1/2" between the hip lines.
  Cut the 3 1/2" ridge board 10' 11 1/4" long.
  It starts 1' 9 5/8" in from the south wall, in line with that face's common.
  From the rafters' tops at the walls, the peak is 2' 6" up,
  the ridge board's top is 2' 4 1/4" up, and the eaves are 3 5/16" down.

NORTH FACE  9 in 12, overhang 4 7/16"
  1 common: length 4' 6 7/16", heel 4' 0 15/16", miter 36.9°, no bevel
  centered from the north-west corner at
    7' 6"
  4 jacks at the north-west corner: miter 36.9°, bevel 24.0°
    center         long        short        heel
     5' 6"    3' 6 1/8"   3' 5 3/16"  3' 0 9/16"
     3' 6"  2' 4 13/16"  2' 3 13/16"  1' 11 1/4"
     1' 6"    1' 3 1/2"    1' 2 1/2"    9 15/16"
       -6"       2 1/8"      1 3/16"     no seat
  1 jack at the north-east corner: miter 36.9°, bevel 53.1°
    center         long    short    heel
        6"  1' 1 11/16"  10 3/4"  8 1/8"

EAST FACE  12 in 12, overhang 3 5/16"
  7 commons: length 3' 8 11/16", heel 3' 3 15/16", miter 45.0°, no bevel
  centered from the south-east corner at
    1' 10 1/2"  3' 10 1/2"  5' 10 1/2"  7' 10 1/2"  9' 10 1/2"  11' 10 1/2"
        12' 8"
  No jacks at the south-east corner
  1 jack at the north-east corner: miter 45.0°, bevel 36.9°
    center   long       short        heel
     1' 4"  1' 9"  1' 7 3/16"  1' 4 5/16"

SOUTH FACE  16 in 12, overhang 2 1/2"
  1 common: length 3' 4 3/16", heel 3' 0 1/16", miter 53.1°, no bevel
  centered from the south-west corner at
    7' 6"
  4 jacks at the south-west corner: miter 53.1°, bevel 14.0°
    center       long       short       heel
     5' 6"  2' 7 3/4"  2' 7 1/16"  2' 3 5/8"
     3' 6"  1' 9 3/4"  1' 9 1/16"  1' 5 5/8"
     1' 6"    11 3/4"    11 1/16"     7 5/8"
       -6"     1 3/4"     1 1/16"    no seat
  1 jack at the south-east corner: miter 53.1°, bevel 36.9°
    center     long     short    heel
        6"  10 7/8"  8 11/16"  6 3/4"

WEST FACE  4 in 12, overhang 10"
  7 commons: length 8' 7 9/16", heel 7' 9", miter 18.4°, no bevel
  centered from the south-west corner at
    1' 10 1/2"  3' 10 1/2"  5' 10 1/2"  7' 10 1/2"  9' 10 1/2"  11' 10 1/2"
        12' 8"
  No jacks at the south-west corner
  1 jack at the north-west corner: miter 18.4°, bevel 66.0°
    center       long  short        heel
     1' 4"  3' 9 1/8"  3' 5"  2' 10 5/8"

NORTH-EAST HIP  2 1/2" thick, 5' 3 3/8" from point to point
  Shift it 3/8" off the hip line, toward the north face.
  Its top is two cuts that meet in a point, between two commons.
                                 north side   east side
    length                      4' 11 3/16"  5' 1 5/16"
    heel                          4' 4 3/4"   4' 6 7/8"
    corner to side, along wall           2"      1 1/2"
    top miter                         31.0°       31.0°
    top bevel                         53.1°       36.9°
    tail miter                        31.0°       31.0°
    tail bevel                        36.9°       53.1°
    backing bevel                     21.1°       34.4°
    backing, across the top          1 5/8"        7/8"
    backing, down the side             5/8"        5/8"

SOUTH-EAST HIP  2 1/2" thick, 4' 3 13/16" from point to point
  Shift it 3/8" off the hip line, toward the east face.
  Its top is two cuts that meet in a point, between two commons.
                                south side   east side
    length                      4' 1 9/16"  3' 11 1/4"
    heel                         3' 8 1/4"   3' 5 7/8"
    corner to side, along wall      1 1/2"          2"
    top miter                        38.7°       38.7°
    top bevel                        36.9°       53.1°
    tail miter                       38.7°       38.7°
    tail bevel                       53.1°       36.9°
    backing bevel                    39.8°       25.1°
    backing, across the top           7/8"      1 5/8"
    backing, down the side            3/4"        3/4"

SOUTH-WEST HIP  2 1/2" thick, 8' 9 3/16" from point to point
  Shift it 1 1/8" off the hip line, toward the west face.
  Its top is one cut, against the west face's common.
                                 south side    west side
    length                       8' 8 9/16"  7' 10 1/16"
    heel                        7' 9 11/16"  6' 11 3/16"
    corner to side, along wall         5/8"      2 7/16"
    top miter                         17.9°        17.9°
    top bevel                         76.0°        76.0°
    tail miter                        17.9°        17.9°
    tail bevel                        76.0°        14.0°
    backing bevel                     50.9°         4.4°
    backing, across the top            1/8"       2 3/8"
    backing, down the side            3/16"        3/16"

NORTH-WEST HIP  2 1/2" thick, 9' 5 1/8" from point to point
  Shift it 13/16" off the hip line, toward the west face.
  Its top is one cut, against the west face's common.
                                 north side     west side
    length                        9' 4 1/8"    8' 10 1/4"
    heel                        8' 4 11/16"  7' 10 13/16"
    corner to side, along wall           1"       2 5/16"
    top miter                         16.9°         16.9°
    top bevel                         66.0°         66.0°
    tail miter                        16.9°         16.9°
    tail bevel                        66.0°         24.0°
    backing bevel                     33.2°          7.4°
    backing, across the top           7/16"       2 1/16"
    backing, down the side             1/4"          1/4"

AT THE RIDGE
  Set the north face's common 1 1/8" above the ridge board's top.
  Set the east face's commons flush with the ridge board's top.
  Set the south face's common 9/16" above the ridge board's top.
  Set the west face's commons 1 3/16" above the ridge board's top.
  Trim 1/16" off the west face's common, where it stands above the north face.
  Trim 1/4" off the north face's common, where it stands above the east face.
  Trim 9/16" off the west face's common, where it stands above the south face.

HOW TO READ THIS
  length    Along the top edge, from the tail cut to the top cut. Allow stock for their slant.
  long      A jack's long point is on the side away from the corner.
  heel      From the top cut (a jack's long point) to the outside of the wall. Leave the same
            plumb height above the seat there on every rafter, and on a hip's beveled edges.
            Clip the corner of the plates to clear the hip's heel.
  center    From the building's corner, along the wall. A minus is out in the overhang.
  miter     With the timber on its wide side, swing the saw this far off square.
  bevel     Tilt the blade this far. If it won't go, mark both sides and cut by hand.
  hip line  Where the two faces meet, from the building's corner up to the ridge.
  trim      Measured plumb, at the corner that stands furthest above the face.
