# Notes

## Open questions about the spec
- **Which stays the same all round when the pitches differ, the overhang or the wall height?** With level eaves, only one can. The spec leaves overhangs to the builder. Here the walls are all one height and each hip crosses its corner, so a steeper face gets a shorter overhang. A roof with equal overhangs needs raised plates, and isn't offered.
- **What does the top of a hip bear on?** The spec doesn't say. Here it's the usual framing: three common rafters meet at each end of the ridge, and each hip fits into the corner between two of them.
- **Should the list give the trim at the ends of the ridge?** The ridge board's end and the top corners of the commons there can stand above the next face, and would lift the sheathing. That's 1/2" for pitches of 4 and 12 with 1 1/2" timber. Equal pitches have it too if the ridge board is thinner than the rafters: at 12 in 12 it's 3/8" for a 3/4" board, and 1" for 3 1/2" rafters on a 1 1/2" board. The spec only asks for backing on hips, so the list neither gives this trim nor warns of it.
- **Is there a least jack that's worth listing?** Here there isn't, so an ordinary roof can list a scrap in the overhang that's 7/8" at its long point and 0" at its short one. Leaving such scraps out would make the last bay wider.
- **Should a jack that would hit a common refuse the whole roof?** Here it does, as for pitches of 2 and 18 with 3 1/2" rafters on 16" centers. The alternative is to list that one jack with a second cut, against the common.
- **Should the timbers' depth be asked for?** Without it the list can't give a birdsmouth's seat, or tell whether a common bears on the ridge board. With sides of 4 and 12 and a 5 1/2" board, the shallow commons' tops are 1 13/16" above the board's.

## Rules that must always hold
1. A hip's two beveled edges stand at the same height, and its bevels lie flush with both faces.
2. A jack that's cut as listed fits against the side of the shifted hip.
3. A printed length is the nearest sixteenth to the true one, and no rafter's rounding affects another.
4. No two timbers are given the same space, and no two rafters on a face are further apart than the spacing.
5. A measurement is taken exactly as I typed it, or else refused.
6. A roof that can't be framed gets an explanation, and no cutting list.

## Other rules
- The ridge runs between whichever two opposite faces meet lower, even if that's across the building's shorter way. If all four meet at a point, the ridge board is a block as long as a rafter is thick.
- The ridge board is centered under the peak and isn't backed. It's set low enough to clear the steeper of its two side faces, and ends flush with the outer sides of the first and last commons.
- Commons are spaced from the ridge's west or south end, and the short bay comes last. One that would overlap the last common stands against it. If there's no room even for that, it's left out, which is the one exception to rule 4 and takes a spacing under twice the rafters' thickness.
- A ridge that's shorter than a rafter is thick has one common on each side, in its middle.
- Each end face has one common, in line with the ridge. Jacks are spaced from the nearest common toward the corner, so those on the two sides of an unequal hip don't pair up.
- Jacks carry on into the overhang for as long as their short point is above the eave, however small they get. One whose long point doesn't reach the wall is marked "no seat".
- Commons have a plain plumb cut.
- When the pitches differ enough, a hip's whole top lands on one common, and gets one cut in place of two.
- If the ridge board is thicker than the rafters, a hip's top may land partly or wholly on the board's end. The list still names the common, whose side is flush with that end.
- Tails are cut plumb. A hip's tail is cut to both eave lines.
- The list gives each birdsmouth's heel mark but not its seat.
- A roof is refused if its rafters are thicker than their spacing, the ridge board reaches a wall, a hip can't cross the wall before it meets a common, or a jack would hit a common before the hip. That last is put down to the pitches if the jack's face is more than twice as steep as the other, and otherwise to the close spacing.
- A length that's halfway between two sixteenths is rounded away from zero, though float error can tip an exact tie either way. Angles are printed to a tenth of a degree.
- A fraction has to be a proper one in halves, quarters and so on to 64ths, a decimal has only zeros after its sixth place, and inches after feet are under 12. A pitch of `1/4` is refused, since it could mean rise over span: write `0.25` or `1/4:12`.
- A hip's shift that would round to nothing is given as `less than 1/32"`, with its direction. Only a hip between equal pitches is centered on the hip line.
- Giving an option twice is an error.
