ROOF  18' 0" west to east by 10' 0" south to north
  Rafters are 1 1/2" thick, on 1' 4" centers.
  The ridge runs west to east, for 9' 3 5/8" between the hip lines.
  Cut the 1 1/2" ridge board 9' 5 1/8" long.
  It starts 6' 2 7/8" in from the west wall, in line with that face's common.
  From the rafters' tops at the lowest walls, the peak is 3' 1 13/16" up,
  the ridge board's top is 3' 1 1/4" up, and the eaves are 9" down.

NORTH FACE  9 in 12, overhang 1' 6"
  Raise its plate 4 1/2", between 5 1/4" and 18' 0" from the north-west corner.
  8 commons: length 6' 5 1/16", heel 4' 6 9/16", miter 36.9°, no bevel
  centered from the north-west corner at
     6' 3 5/8"    7' 7 5/8"  8' 11 5/8"  10' 3 5/8"  11' 7 5/8"  12' 11 5/8"
    14' 3 5/8"  15' 7 3/16"
  5 jacks at the north-west corner: miter 36.9°, bevel 33.7°
        center        long       short        heel
    4' 11 5/8"   5' 3 7/8"   5' 2 5/8"   3' 5 3/8"
     3' 7 5/8"  4' 2 9/16"  4' 1 5/16"  2' 4 1/16"
     2' 3 5/8"   3' 1 1/4"       3' 0"   1' 2 3/4"
       11 5/8"  1' 11 7/8"  1' 10 5/8"      1 3/8"
       -4 3/8"    10 9/16"     9 5/16"     no seat
  2 jacks at the north-east corner: miter 36.9°, bevel 53.1°
         center         long        short        heel
    1' 0 13/16"   4' 0 9/16"  3' 10 1/16"  2' 2 1/16"
       -3 3/16"  1' 9 15/16"   1' 7 7/16"     no seat

EAST FACE  12 in 12, overhang 1' 6"
  Raise its plate 9", between 1' 0 5/8" and 9' 9 3/16" from the south-east corner.
  1 common: length 5' 5 1/8", heel 3' 3 11/16", miter 45.0°, no bevel
  centered from the south-east corner at
    6' 3 5/8"
  5 jacks at the south-east corner: miter 45.0°, bevel 26.6°
        center         long       short         heel
    4' 11 5/8"   4' 6 7/16"   4' 5 3/8"        2' 5"
     3' 7 5/8"    3' 7 1/8"  3' 6 1/16"  1' 5 11/16"
     2' 3 5/8"  2' 7 13/16"   2' 6 3/4"       6 3/8"
       11 5/8"    1' 8 1/2"  1' 7 7/16"      no seat
       -4 3/8"      9 3/16"      8 1/8"      no seat
  3 jacks at the north-east corner: miter 45.0°, bevel 36.9°
       center        long       short        heel
    2' 4 3/8"   4' 0 1/8"  3' 10 1/2"  1' 10 5/8"
    1' 0 3/8"   2' 7 1/8"  2' 5 9/16"    5 11/16"
      -3 5/8"  1' 2 3/16"  1' 0 9/16"     no seat

SOUTH FACE  6 in 12, overhang 1' 6"
  8 commons: length 8' 7 13/16", heel 6' 11 11/16", miter 26.6°, no bevel
  centered from the south-west corner at
     6' 3 5/8"    7' 7 5/8"  8' 11 5/8"  10' 3 5/8"  11' 7 5/8"  12' 11 5/8"
    14' 3 5/8"  15' 7 3/16"
  5 jacks at the south-west corner: miter 26.6°, bevel 45.0°
        center         long        short         heel
    4' 11 5/8"    7' 1 1/4"  6' 11 9/16"    5' 5 1/8"
     3' 7 5/8"   5' 7 5/16"  5' 5 11/16"  3' 11 3/16"
     2' 3 5/8"   4' 1 7/16"   3' 11 3/4"   2' 5 5/16"
       11 5/8"   2' 7 9/16"    2' 5 7/8"     11 7/16"
       -4 3/8"  1' 1 11/16"        1' 0"      no seat
  2 jacks at the south-east corner: miter 26.6°, bevel 63.4°
         center        long       short        heel
    1' 0 13/16"  5' 4 9/16"  5' 1 3/16"  3' 8 7/16"
       -3 3/16"   2' 4 3/4"  2' 1 7/16"     no seat

WEST FACE  6 in 12, overhang 1' 6"
  1 common: length 8' 7 13/16", heel 6' 11 11/16", miter 26.6°, no bevel
  centered from the south-west corner at
    6' 3 5/8"
  5 jacks at the south-west corner: miter 26.6°, bevel 45.0°
        center         long        short         heel
    4' 11 5/8"    7' 1 1/4"  6' 11 9/16"    5' 5 1/8"
     3' 7 5/8"   5' 7 5/16"  5' 5 11/16"  3' 11 3/16"
     2' 3 5/8"   4' 1 7/16"   3' 11 3/4"   2' 5 5/16"
       11 5/8"   2' 7 9/16"    2' 5 7/8"     11 7/16"
       -4 3/8"  1' 1 11/16"        1' 0"      no seat
  3 jacks at the north-west corner: miter 26.6°, bevel 56.3°
       center        long        short         heel
    2' 4 3/8"   6' 2 7/8"    6' 0 3/8"    4' 6 3/4"
    1' 0 3/8"  4' 0 1/16"   3' 9 9/16"  2' 3 15/16"
      -3 5/8"   1' 9 1/4"  1' 6 11/16"      no seat

NORTH-EAST HIP  3" thick, 7' 5 3/4" from point to point
  Shift it 7/16" off the hip line, toward the north face.
  Its top is two cuts that meet in a point, between two commons.
  It sits on the east plate. Leave 2 3/8" less above the seat on its north side.
                                 north side  east side
    length                      7' 0 13/16"  7' 3 1/4"
    heel                          4' 6 1/2"  4' 4 1/4"
    wall crossed                       east       east
    corner to side, along wall     2 13/16"   7 13/16"
    top miter                         31.0°      31.0°
    top bevel                         53.1°      36.9°
    tail miter                        31.0°      31.0°
    tail bevel                        36.9°      53.1°
    backing bevel                     21.1°      34.4°
    backing, across the top        1 15/16"    1 1/16"
    backing, down the side             3/4"       3/4"

SOUTH-EAST HIP  3" thick, 9' 5 9/16" from point to point
  Shift it 7/8" off the hip line, toward the south face.
  Its top is two cuts that meet in a point, between two commons.
  It sits on the east plate. Leave 2 11/16" less above the seat on its south side.
                                 south side   east side
    length                       8' 10 1/4"  9' 4 1/16"
    heel                        5' 8 11/16"       5' 8"
    wall crossed                       east        east
    corner to side, along wall    1' 0 5/8"  1' 7 5/16"
    top miter                         24.1°       24.1°
    top bevel                         63.4°       26.6°
    tail miter                        24.1°       24.1°
    tail bevel                        26.6°       63.4°
    backing bevel                     11.5°       39.2°
    backing, across the top          2 3/8"        5/8"
    backing, down the side             1/2"        1/2"

SOUTH-WEST HIP  3" thick, 11' 7 1/4" from point to point
  Center it on the hip line.
  Its top is two cuts that meet in a point, between two commons.
                                 south side    west side
    length                      11' 4 1/16"  11' 4 1/16"
    heel                         9' 1 1/16"   9' 1 1/16"
    wall crossed                      south         west
    corner to side, along wall       2 1/8"       2 1/8"
    top miter                         19.5°        19.5°
    top bevel                         45.0°        45.0°
    tail miter                        19.5°        19.5°
    tail bevel                        45.0°        45.0°
    backing bevel                     18.4°        18.4°
    backing, across the top          1 1/2"       1 1/2"
    backing, down the side             1/2"         1/2"

NORTH-WEST HIP  3" thick, 10' 0 11/16" from point to point
  Shift it 9/16" off the hip line, toward the west face.
  Its top is two cuts that meet in a point, between two commons.
  It sits on the north plate. Leave 1 7/8" less above the seat on its west side.
                                  north side  west side
    length                      9' 10 11/16"  9' 7 1/2"
    heel                         6' 11 9/16"  7' 1 1/4"
    wall crossed                       north      north
    corner to side, along wall     10 11/16"     5 1/4"
    top miter                          22.6°      22.6°
    top bevel                          33.7°      56.3°
    tail miter                         22.6°      22.6°
    tail bevel                         56.3°      33.7°
    backing bevel                      29.9°      14.4°
    backing, across the top           15/16"    2 1/16"
    backing, down the side             9/16"      9/16"

AT THE RIDGE
  Set the north face's commons flush with the ridge board's top.
  Set the east face's common 3/16" below the ridge board's top.
  Set the south face's commons 3/16" above the ridge board's top.
  Set the west face's common 3/16" above the ridge board's top.
  Trim 3/16" off the west face's common, where it stands above the north face.
  Trim 3/16" off the ridge board, where it stands above the east face.
  Trim 3/16" off the north face's common, where it stands above the east face.
  Trim 3/8" off the south face's common, where it stands above the east face.

HOW TO READ THIS
  length    Along the top edge, from the tail cut to the top cut. Allow stock for their slant.
  long      A jack's long point is on the side away from the corner.
  heel      From the top cut (a jack's long point) to the outside of the wall. Leave the same
            plumb height above the seat there on every rafter, and on a hip's beveled edges.
            Clip the corner of the plates to clear the hip's heel.
            A hip's "It sits on" line overrides that height.
  center    From the building's corner, along the wall. A minus is out in the overhang.
  miter     With the timber on its wide side, swing the saw this far off square.
  bevel     Tilt the blade this far. If it won't go, mark both sides and cut by hand.
  hip line  Where the two faces meet, from the eaves' corner up to the ridge.
  plate     A raised plate's marks are at the outside of the wall. Beside a shallower face, cut
            its end flush with the hip's side on that face, not square, to clear the jacks there.
  trim      Measured plumb, at the corner that stands furthest above the face.
