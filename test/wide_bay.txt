ROOF  3' 10" west to east by 3' 0" south to north
  Rafters are 5 1/2" thick, on 8" centers.
  The ridge runs west to east, for 10" between the hip lines.
  Cut the 1 1/2" ridge board 1' 3 1/2" long.
  It starts 1' 3 1/4" in from the west wall, in line with that face's common.
  From the rafters' tops at the walls, the peak is 9" up,
  the ridge board's top is 8 5/8" up, and the eaves are 0" down.

NORTH FACE  6 in 12, overhang 0"
  2 commons: length 1' 7 5/16", heel 1' 7 5/16", miter 26.6°, no bevel
  centered from the north-west corner at
    1' 6"  2' 4"
  1 jack at the north-west corner: miter 26.6°, bevel 45.0°
    center        long     short        heel
       10"  1' 1 1/16"  6 15/16"  1' 1 1/16"
  1 jack at the north-east corner: miter 26.6°, bevel 45.0°
    center        long     short        heel
       10"  1' 1 1/16"  6 15/16"  1' 1 1/16"

EAST FACE  6 in 12, overhang 0"
  1 common: length 1' 5 1/16", heel 1' 5 1/16", miter 26.6°, no bevel
  centered from the south-east corner at
    1' 6"
  1 jack at the south-east corner: miter 26.6°, bevel 45.0°
    center        long     short        heel
       10"  1' 1 1/16"  6 15/16"  1' 1 1/16"
  1 jack at the north-east corner: miter 26.6°, bevel 45.0°
    center        long     short        heel
       10"  1' 1 1/16"  6 15/16"  1' 1 1/16"

SOUTH FACE  6 in 12, overhang 0"
  2 commons: length 1' 7 5/16", heel 1' 7 5/16", miter 26.6°, no bevel
  centered from the south-west corner at
    1' 6"  2' 4"
  1 jack at the south-west corner: miter 26.6°, bevel 45.0°
    center        long     short        heel
       10"  1' 1 1/16"  6 15/16"  1' 1 1/16"
  1 jack at the south-east corner: miter 26.6°, bevel 45.0°
    center        long     short        heel
       10"  1' 1 1/16"  6 15/16"  1' 1 1/16"

WEST FACE  6 in 12, overhang 0"
  1 common: length 1' 5 1/16", heel 1' 5 1/16", miter 26.6°, no bevel
  centered from the south-west corner at
    1' 6"
  1 jack at the south-west corner: miter 26.6°, bevel 45.0°
    center        long     short        heel
       10"  1' 1 1/16"  6 15/16"  1' 1 1/16"
  1 jack at the north-west corner: miter 26.6°, bevel 45.0°
    center        long     short        heel
       10"  1' 1 1/16"  6 15/16"  1' 1 1/16"

NORTH-EAST HIP  1 1/2" thick, 1' 10 7/8" from point to point
  Center it on the hip line.
  Its top is two cuts that meet in a point, between two commons.
                                north side   east side
    length                      1' 9 5/16"  1' 9 5/16"
    heel                        1' 9 5/16"  1' 9 5/16"
    corner to side, along wall     1 1/16"     1 1/16"
    top miter                        19.5°       19.5°
    top bevel                        45.0°       45.0°
    tail miter                       19.5°       19.5°
    tail bevel                       45.0°       45.0°
    backing bevel                    18.4°       18.4°
    backing, across the top           3/4"        3/4"
    backing, down the side            1/4"        1/4"

SOUTH-EAST HIP  1 1/2" thick, 1' 10 7/8" from point to point
  Center it on the hip line.
  Its top is two cuts that meet in a point, between two commons.
                                south side   east side
    length                      1' 9 5/16"  1' 9 5/16"
    heel                        1' 9 5/16"  1' 9 5/16"
    corner to side, along wall     1 1/16"     1 1/16"
    top miter                        19.5°       19.5°
    top bevel                        45.0°       45.0°
    tail miter                       19.5°       19.5°
    tail bevel                       45.0°       45.0°
    backing bevel                    18.4°       18.4°
    backing, across the top           3/4"        3/4"
    backing, down the side            1/4"        1/4"

SOUTH-WEST HIP  1 1/2" thick, 1' 10 7/8" from point to point
  Center it on the hip line.
  Its top is two cuts that meet in a point, between two commons.
                                south side   west side
    length                      1' 9 5/16"  1' 9 5/16"
    heel                        1' 9 5/16"  1' 9 5/16"
    corner to side, along wall     1 1/16"     1 1/16"
    top miter                        19.5°       19.5°
    top bevel                        45.0°       45.0°
    tail miter                       19.5°       19.5°
    tail bevel                       45.0°       45.0°
    backing bevel                    18.4°       18.4°
    backing, across the top           3/4"        3/4"
    backing, down the side            1/4"        1/4"

NORTH-WEST HIP  1 1/2" thick, 1' 10 7/8" from point to point
  Center it on the hip line.
  Its top is two cuts that meet in a point, between two commons.
                                north side   west side
    length                      1' 9 5/16"  1' 9 5/16"
    heel                        1' 9 5/16"  1' 9 5/16"
    corner to side, along wall     1 1/16"     1 1/16"
    top miter                        19.5°       19.5°
    top bevel                        45.0°       45.0°
    tail miter                       19.5°       19.5°
    tail bevel                       45.0°       45.0°
    backing bevel                    18.4°       18.4°
    backing, across the top           3/4"        3/4"
    backing, down the side            1/4"        1/4"

AT THE RIDGE
  Set the north face's commons flush with the ridge board's top.
  Set the east face's common 1" below the ridge board's top.
  Set the south face's commons flush with the ridge board's top.
  Set the west face's common 1" below the ridge board's top.
  Trim 1" off the ridge board, where it stands above the east face.
  Trim 1" off the north face's common, where it stands above the east face.
  Trim 1" off the south face's common, where it stands above the east face.
  Trim 1" off the ridge board, where it stands above the west face.
  Trim 1" off the north face's common, where it stands above the west face.
  Trim 1" off the south face's common, where it stands above the west face.

HOW TO READ THIS
  length    Along the top edge, from the tail cut to the top cut. Allow stock for their slant.
  long      A jack's long point is on the side away from the corner.
  heel      From the top cut (a jack's long point) to the outside of the wall. Leave the same
            plumb height above the seat there on every rafter, and on a hip's beveled edges.
            Clip the corner of the plates to clear the hip's heel.
  center    From the building's corner, along the wall. A minus is out in the overhang.
  miter     With the timber on its wide side, swing the saw this far off square.
  bevel     Tilt the blade this far. If it won't go, mark both sides and cut by hand.
  hip line  Where the two faces meet, from the building's corner up to the ridge.
  trim      Measured plumb, at the corner that stands furthest above the face.
