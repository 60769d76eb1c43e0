# Notes

## Open questions about the spec
- **Which stays the same all round when the pitches differ, the overhang or the wall height?** With level eaves, only one can. The spec leaves overhangs to the builder. Here the walls are all one height and each hip crosses its corner, so a steeper face gets a shorter overhang. A roof with equal overhangs needs raised plates, and isn't offered.
- **What does the top of a hip bear on?** The spec doesn't say. Here it's the usual framing: three common rafters meet at each end of the ridge, and each hip fits into the corner between two of them.

## Rules that must always hold
1. A hip's two beveled edges stand at the same height, and its bevels lie flush with both faces.
2. A jack that's cut as listed fits against the side of the shifted hip.
3. A printed length is the nearest sixteenth to the true one, and no rafter's rounding affects another.
4. No two timbers are given the same space, and no two rafters on a face are further apart than the spacing.
5. A measurement is taken exactly as I typed it, or else refused.
6. A roof that can't be framed gets an explanation, and no cutting list.
