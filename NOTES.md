# Notes

## Rules that must always hold
These hold with or without `--even-overhang` and `--equal-bays`.

1. A hip's two beveled edges stand at the same height, and its bevels lie flush with both faces.
2. A jack that's cut as listed fits against the side of the shifted hip.
3. A printed length is the nearest sixteenth to the true one, and no rafter's rounding affects another.
4. No two timbers are given the same space, and no two rafters on a face are further apart than the spacing. The one exception is a last bay on the ridge that has no room for another common.
5. A measurement is taken exactly as I typed it, or else refused.
6. A roof that can't be framed gets an explanation, and no cutting list. If that says `It could be framed with a shorter --overhang`, some shorter overhang frames it, though that may be 0.
7. Any timber that would stand more than 1/32" above the roof is listed, with the trim that brings it down to the face. I'm never told to trim one that doesn't stand above the face that's named.
8. The eaves are level all round. With `--even-overhang`, every face has the overhang that I typed.
9. Every common and every side of a hip crosses a wall before its top cut. Wherever the list gives a heel, there's a plate under it, at the height that puts that timber's top in its face.
10. When the list says that the bays are equal, they are, before rounding, and it counts them rightly.
11. `--equal-bays` moves no timber but the commons between the ridge's first and last, and never changes whether a roof is refused, or why.
12. A roof that's exactly on a rule's edge gets that rule's answer, whatever its size and whichever way it faces.

## Other rules

### Measurements
- A fraction has to be a proper one in halves, quarters and so on to 64ths, a decimal has only zeros after its sixth place, and inches after feet are under 12.
- A pitch of `1/4` is refused, since it could mean rise over span. Write `0.25` or `1/4:12`.
- Angles are printed to a tenth of a degree.

### The ridge and the commons
- The ridge runs between whichever two opposite faces meet lower, even if that's across the building's shorter way. If all four meet at a point, the ridge board is a block as long as a rafter is thick.
- The ridge board is centered under the peak and isn't backed. It's set low enough to clear the steeper of its two side faces, and ends flush with the outer sides of the first and last commons.
- Unless `--equal-bays` spreads them, commons are spaced from the ridge's west or south end, and the short bay comes last. One that would overlap the last common stands against it. If there's no room even for that, it's left out, which takes a spacing under twice the rafters' thickness.
- Spread commons may touch. The `equal bays` line is there even if the bays are exactly the spacing. Each mark is rounded by itself, so the marks may not be exactly the printed width apart.
- Each end face has one common, in line with the ridge. A ridge that's shorter than a rafter is thick has one on each side, in its middle.
- Commons have a plain plumb cut at the top, and every tail is cut plumb.
- The timbers' depth isn't asked for. So the list gives each heel mark but not its seat, and the carpenter judges from the `Set` lines whether a common bears on the ridge board.

### Jacks
- Jacks are spaced from the nearest common, so those on the two sides of an unequal hip don't pair up.
- They carry on into the overhang for as long as their short point is above the eave, even if it rounds to 0", since leaving a scrap out would widen a bay.
- A jack has a heel just if its long edge crosses its own face's wall, however little of it is on the building. Any other says `no seat`, however long it is.

### Hips
- On level plates, each hip crosses its corner. Its tail is cut to both eave lines.
- Only a hip between equal pitches is centered on the hip line. A shift that would round to nothing is given as `less than 1/32"`, with its direction.
- A hip's top bears between two commons. When the pitches differ enough, its whole top lands on one common, and gets one cut in place of two.
- If the ridge board is thicker than the rafters, a hip's top may land partly or wholly on the board's end. The list still names the common, whose side is flush with that end.

### The section AT THE RIDGE
- Every list has it, between the last hip and the key. It has a `Set` line for each face, in the order north, east, south, west. That gives the plumb distance from the ridge board's top, before any trimming, to the common's top edge at its top cut. It says `flush with` if that rounds to nothing, and `commons` if the face has more than one.
- Then there's a `Trim` line for the ridge board, or a face's common, and each face that it stands above. The amount is plumb, and one that rounds to nothing gets no line. It always says `common`, and means the one nearest that face.
- `Trim` lines go by the face that's stood above, in the same order. Within that the ridge board comes first, and then the commons in that order. If there are none, the section ends with `Nothing needs trimming.`

### Raised plates
- `--even-overhang` changes nothing if there's no overhang, or all four pitches are equal. On any other roof, the steeper faces' plates are raised so that every rafter keeps the same height above its seat, and the ridge may turn the other way.
- Marks along a wall still start at the building's corner. Heights start at the lowest walls, and the summary says `at the lowest walls`.
- A raised face has a `Raise its plate` line under its heading, unless the raise rounds to nothing. It's marked from the same corner as the commons. At each end the raised part runs to the corner, unless both sides of that hip cross this wall, and then it stops at the side that's nearer the corner.
- Each side of a hip has its `heel` and `corner to side, along wall` measured to the outside of the wall that it really crosses, which the row `wall crossed` names on all four hips. A side that goes exactly through the corner may name either.
- A hip has one level seat, on the steeper face's plate. Its `It sits on` line is above its table, and is left out if the difference rounds to nothing. A hip is listed however little wood that leaves.
- The key's `hip line` says `from the eaves' corner`, and its `heel` entry ends with `A hip's "It sits on" line overrides that height.` It has a `plate` entry just before `trim`, even if no raise is listed.

### Refusals
- A roof is refused for the first of these that applies:
  1. Its rafters are thicker than their spacing.
  2. A face reaches the peak at or outside its wall.
  3. The ridge board reaches a wall.
  4. A common isn't on its wall with its whole thickness, or a side of a hip can't cross a wall before it meets a common. If that side goes exactly through the corner, either may be blamed, since both are true.
  5. Even one jack would hit a common before the hip. That's put down to the pitches if the jack's face is more than twice as steep as the other, and otherwise to the close spacing.
- The advice is for the fault that's named, so it may say `Shorten --overhang` even if another fault would remain.
- A refusal ends with the `It could be framed` line just when the same roof could be framed without `--even-overhang`.
- No explanation has a negative distance.
