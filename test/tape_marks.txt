ROOF  12' 0 1/2" west to east by 8' 0" south to north
  Rafters are 1 1/2" thick, on 1' 4" centers.
  The ridge runs west to east, for 4' 0 1/2" between the hip lines.
  Cut the 1 1/2" ridge board 4' 2" long.
  It starts 3' 11 1/4" in from the west wall, in line with that face's common.
  From the rafters' tops at the walls, the peak is 2' 5" up,
  the ridge board's top is 2' 4 9/16" up, and the eaves are 8 7/16" down.

NORTH FACE  7.25 in 12, overhang 1' 2"
  5 commons: length 5' 11 9/16", heel 4' 7 3/16", miter 31.1°, no bevel
  centered from the north-west corner at
    4' 0"  5' 4"  6' 8"  7' 11"  8' 0 1/2"
  3 jacks at the north-west corner: miter 31.1°, bevel 45.0°
    center          long        short        heel
     2' 8"     4' 5 3/8"    4' 3 5/8"       3' 1"
     1' 4"  2' 10 11/16"  2' 8 15/16"  1' 6 5/16"
        0"         1' 4"    1' 2 1/4"     no seat
  3 jacks at the north-east corner: miter 31.1°, bevel 45.0°
    center          long        short        heel
     2' 8"     4' 5 3/8"    4' 3 5/8"       3' 1"
     1' 4"  2' 10 11/16"  2' 8 15/16"  1' 6 5/16"
        0"         1' 4"    1' 2 1/4"     no seat

EAST FACE  7.25 in 12, overhang 1' 2"
  1 common: length 5' 11 9/16", heel 4' 7 3/16", miter 31.1°, no bevel
  centered from the south-east corner at
    4' 0"
  3 jacks at the south-east corner: miter 31.1°, bevel 45.0°
    center          long        short        heel
     2' 8"     4' 5 3/8"    4' 3 5/8"       3' 1"
     1' 4"  2' 10 11/16"  2' 8 15/16"  1' 6 5/16"
        0"         1' 4"    1' 2 1/4"     no seat
  3 jacks at the north-east corner: miter 31.1°, bevel 45.0°
    center          long        short        heel
     2' 8"     4' 5 3/8"    4' 3 5/8"       3' 1"
     1' 4"  2' 10 11/16"  2' 8 15/16"  1' 6 5/16"
        0"         1' 4"    1' 2 1/4"     no seat

SOUTH FACE  7.25 in 12, overhang 1' 2"
  5 commons: length 5' 11 9/16", heel 4' 7 3/16", miter 31.1°, no bevel
  centered from the south-west corner at
    4' 0"  5' 4"  6' 8"  7' 11"  8' 0 1/2"
  3 jacks at the south-west corner: miter 31.1°, bevel 45.0°
    center          long        short        heel
     2' 8"     4' 5 3/8"    4' 3 5/8"       3' 1"
     1' 4"  2' 10 11/16"  2' 8 15/16"  1' 6 5/16"
        0"         1' 4"    1' 2 1/4"     no seat
  3 jacks at the south-east corner: miter 31.1°, bevel 45.0°
    center          long        short        heel
     2' 8"     4' 5 3/8"    4' 3 5/8"       3' 1"
     1' 4"  2' 10 11/16"  2' 8 15/16"  1' 6 5/16"
        0"         1' 4"    1' 2 1/4"     no seat

WEST FACE  7.25 in 12, overhang 1' 2"
  1 common: length 5' 11 9/16", heel 4' 7 3/16", miter 31.1°, no bevel
  centered from the south-west corner at
    4' 0"
  3 jacks at the south-west corner: miter 31.1°, bevel 45.0°
    center          long        short        heel
     2' 8"     4' 5 3/8"    4' 3 5/8"       3' 1"
     1' 4"  2' 10 11/16"  2' 8 15/16"  1' 6 5/16"
        0"         1' 4"    1' 2 1/4"     no seat
  3 jacks at the north-west corner: miter 31.1°, bevel 45.0°
    center          long        short        heel
     2' 8"     4' 5 3/8"    4' 3 5/8"       3' 1"
     1' 4"  2' 10 11/16"  2' 8 15/16"  1' 6 5/16"
        0"         1' 4"    1' 2 1/4"     no seat

NORTH-EAST HIP  1 1/2" thick, 7' 10 3/16" from point to point
  Center it on the hip line.
  Its top is two cuts that meet in a point, between two commons.
                                 north side    east side
    length                       7' 8 9/16"   7' 8 9/16"
    heel                        5' 11 1/16"  5' 11 1/16"
    corner to side, along wall      1 1/16"      1 1/16"
    top miter                         23.1°        23.1°
    top bevel                         45.0°        45.0°
    tail miter                        23.1°        23.1°
    tail bevel                        45.0°        45.0°
    backing bevel                     21.4°        21.4°
    backing, across the top            3/4"         3/4"
    backing, down the side            5/16"        5/16"

SOUTH-EAST HIP  1 1/2" thick, 7' 10 3/16" from point to point
  Center it on the hip line.
  Its top is two cuts that meet in a point, between two commons.
                                 south side    east side
    length                       7' 8 9/16"   7' 8 9/16"
    heel                        5' 11 1/16"  5' 11 1/16"
    corner to side, along wall      1 1/16"      1 1/16"
    top miter                         23.1°        23.1°
    top bevel                         45.0°        45.0°
    tail miter                        23.1°        23.1°
    tail bevel                        45.0°        45.0°
    backing bevel                     21.4°        21.4°
    backing, across the top            3/4"         3/4"
    backing, down the side            5/16"        5/16"

SOUTH-WEST HIP  1 1/2" thick, 7' 10 3/16" from point to point
  Center it on the hip line.
  Its top is two cuts that meet in a point, between two commons.
                                 south side    west side
    length                       7' 8 9/16"   7' 8 9/16"
    heel                        5' 11 1/16"  5' 11 1/16"
    corner to side, along wall      1 1/16"      1 1/16"
    top miter                         23.1°        23.1°
    top bevel                         45.0°        45.0°
    tail miter                        23.1°        23.1°
    tail bevel                        45.0°        45.0°
    backing bevel                     21.4°        21.4°
    backing, across the top            3/4"         3/4"
    backing, down the side            5/16"        5/16"

NORTH-WEST HIP  1 1/2" thick, 7' 10 3/16" from point to point
  Center it on the hip line.
  Its top is two cuts that meet in a point, between two commons.
                                 north side    west side
    length                       7' 8 9/16"   7' 8 9/16"
    heel                        5' 11 1/16"  5' 11 1/16"
    corner to side, along wall      1 1/16"      1 1/16"
    top miter                         23.1°        23.1°
    top bevel                         45.0°        45.0°
    tail miter                        23.1°        23.1°
    tail bevel                        45.0°        45.0°
    backing bevel                     21.4°        21.4°
    backing, across the top            3/4"         3/4"
    backing, down the side            5/16"        5/16"

AT THE RIDGE
  Set the north face's commons flush with the ridge board's top.
  Set the east face's common flush with the ridge board's top.
  Set the south face's commons flush with the ridge board's top.
  Set the west face's common flush with the ridge board's top.
  Nothing needs trimming.

HOW TO READ THIS
  length    Along the top edge, from the tail cut to the top cut. Allow stock for their slant.
  long      A jack's long point is on the side away from the corner.
  heel      From the top cut (a jack's long point) to the outside of the wall. Leave the same
            plumb height above the seat there on every rafter, and on a hip's beveled edges.
            Clip the corner of the plates to clear the hip's heel.
  center    From the building's corner, along the wall. A minus is out in the overhang.
  miter     With the timber on its wide side, swing the saw this far off square.
  bevel     Tilt the blade this far. If it won't go, mark both sides and cut by hand.
  hip line  Where the two faces meet, from the building's corner up to the ridge.
  trim      Measured plumb, at the corner that stands furthest above the face.
