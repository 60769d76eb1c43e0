#!/bin/sh
# Runs the roof with the most rafters that the limits allow, which is over two million.
set -eu

"$PROGRAM" --length 1000ft --width 1000ft --pitch 9 --overhang 1000ft \
  --spacing 1/16 --rafter 1/16 --hip 1/16 --ridge 1/16 > out

# A row spans 1,500 feet, less the two places nearest the tip of the hip, where no jack fits.
[ "$(grep -c '^  287,998 jacks' out)" = 8 ]

# No error has built up along a row. The last jack's long edge is 5/32" from the tip, and the hip
# takes 0.044" of that. At 9 in 12 that leaves 0.14".
[ "$(grep -c "^ *-999' 11 7/8\" *1/8\" *1/16\" *no seat\$" out)" = 8 ]

# The same on raised plates. The east eave is 1,500 feet from its common too, and the overhang
# raises that plate by half an inch for each of its 1,000 feet.
"$PROGRAM" --length 1000ft --width 1000ft --pitch 9 --east 9.5 --overhang 1000ft --even-overhang \
  --spacing 1/16 --rafter 1/16 --hip 1/16 --ridge 1/16 > out

[ "$(grep -c "FACE .* overhang 1000' 0\"\$" out)" = 4 ]
[ "$(grep -c '^  287,998 jacks at the .*-east corner: miter 38.4' out)" = 2 ]
grep -q "^  Raise its plate 41' 8\"," out

# Nearly the longest ridge, in nearly the most bays. Its 999 feet are 191,501.6 of these spacings,
# and the last common is still right at its end.
"$PROGRAM" --length 1000ft --width 1ft --pitch 9 --overhang 1000ft --equal-bays \
  --spacing 0.0626 --rafter 1/16 --hip 1/16 --ridge 1/16 > out

grep -q '^  Its commons make 191502 equal bays of 1/16"\.$' out
[ "$(grep -c '^  191,503 commons' out)" = 2 ]
[ "$(grep -c " 999' 6\"\$" out)" = 2 ]
