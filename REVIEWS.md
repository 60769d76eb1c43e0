# Reviews

## 2027-01-06, at f96c1cd: no bug found

### What was tried
- 20,000 random roofs through the built program, with and without each of `--even-overhang` and `--equal-bays`. Half had round measurements, which make many ties, and the rest went out to the limits. None crashed.
- The 10,990 that were framed were compared with a separately written model. Every length, mark, saw angle, shift, backing, plate, seat, `Set` and `Trim` that was read from the lists agreed. The model follows NOTES.md where that decides something.
- The other 9,010 were refused with no list and no negative distance, and named `--even-overhang` just when they could be framed without it. Their reasons weren't modeled.
- About 100 odd measurements and options: typographic marks, bad UTF-8, huge numbers, seven decimal places, likely slips and repeats. Each was read rightly or refused.
- A pyramid, ridges just under and at a rafter's thickness, a ridge just over one bay, a full disk, and a list of 2.3 million lines, which took under 5 seconds.

### For the owner to decide
None of these is counted as a bug, but each could cost a carpenter time or timber.

1. **Should the list say how to cut a raised plate's end?** It gives one mark, at the wall's outside. A plate that's cut square there can be in the way of a jack on the next face. With `--length 20ft --width 15ft --pitch 6 --east 10 --west 10 --overhang 12 --even-overhang`, the east plate is raised 4" to within 5 7/8" of each corner. The north jack at 1 3/16" runs over that wall to 9 1/8" from the corner, so its top end meets the raised plate. Cutting the plate along the hip's side clears it, but the key only says to clip plates for the hip's heel.
2. **May equal bays be a little wider than the spacing?** This is NOTES.md's first open question. `--length 22ft4 --width 14ft --pitch 6 --equal-bays` gives 7 bays of 14 5/16", where the ticket's "nearest" is 6 of 16 11/16". With `--length 15ft4-1/16` it gives 2 bays of 8 1/16" beside jacks on 16" centers, where the ticket has one bay. The program keeps rule 4 and not the ticket's words.
3. **Should the list say when `--equal-bays` couldn't be done?** This goes with NOTES.md's second question. Today the only sign is a missing line. It takes a spacing under twice the rafters' thickness, as in `--length 14ft10 --width 14ft --pitch 6 --rafter 5.5 --spacing 8 --equal-bays`, which keeps one bay of 10".
4. **Should a jack that barely reaches its wall be flagged?** It gets a heel if its long edge crosses the wall at all. With `--length 20ft --width 16ft --pitch 4 --east 12 --west 12 --overhang 24 --even-overhang`, a 6' 1 3/4" jack is centered on the corner, so half its thickness is off the building. With `--width 15ft6` it's 5' 10 5/8" long and says `no seat`, as the ticket asked.

Scrap jacks (one had a short point of 0"), a hip with little wood above its seat, and a roof that's refused for one jack were seen too. The owner has already decided those.

## 2027-01-06, at 7a0ea30: two small bugs, both on exact ties

### Bugs
Both take an unusual roof that's exactly on a rule's edge. They were found by building such roofs, and none of the random ones showed them.

1. **A roof whose ridge board just reaches a wall gets a list, with commons 0" long.**
   - Input: `--length 20ft --width 2ft6-1/4 --pitch 1 --north 10 --ridge 5.5`
   - Right answer: exit code 1, an explanation and no list. The peak is an eleventh of 30 1/4", or 2 3/4", in from the north wall, and that's half the board's thickness. NOTES.md says that a roof is refused if "the ridge board reaches a wall", and rule 6 says that it gets no list.
   - What it did: exit code 0 and a whole list, whose north face has `13 commons: length 0", heel 0", miter 39.8°, no bevel`. Of 270 other roofs on this tie, 233 were refused and 37 were listed.
2. **A roof whose longest jack just fits is refused, with a reason that isn't true.**
   - Input: `--length 24ft --width 18ft --pitch 3.5 --east 12 --west 12 --spacing 6 --rafter 3.5 --hip 6.25`
   - Right answer: a list. The east jack's long edge is 6 - 1.75 = 4.25" from the ridge's line. The hip's side is 6.25 × 3.5 / 12.5 = 1.75" from the hip line, along the east wall. So the long point stops (4.25 + 1.75) × 3.5 / 12 = 1.75" short of the ridge's end, which is exactly at the common's side, and nothing overlaps. NOTES.md refuses only a jack that "would hit a common before the hip".
   - What it did: exit code 1, saying that the jack `would run into the south face's common before it met the hip`. With `--width 17ft`, which has the very same joint, it prints a list. Of 65 widths with this joint, 11 were refused.

### What was tried
This review looked where the last one didn't: at the refusals' reasons and advice, at symmetry, and at exact ties.
- 30,000 random roofs from 4" to 40' across, with and without both flags, against a separately written model in fractions. It agreed on which were framed. All 8,731 refusals, which covered all eight reasons, gave a reason that held, with the right faces and distances.
- Each of those was also mirrored east to west, and flipped about a diagonal. Neither changed whether it was framed. The flipped lists had the same angles, and the same lengths to within a sixteenth, except for pyramids, whose ridge block is always set west to east.
- Each refusal's advice was followed in the model, one option at a time. See the first question below.
- Roofs built to be exactly on an edge: the board at a wall, a jack at a common, a hip's top cut over the wall, and a short point on the eave.
- The given cases. All match, apart from the five in examples.jsonl that turns.jsonl replaces.
- Other spellings of an option, such as `--equal-bays=false`, `--no-equal-bays` and one after `--`. Each was refused.
- Standard output that's closed, read-only or cut off by a size limit gave exit code 3. A slow non-blocking pipe got the whole list. Another locale, and piping the program into itself, changed nothing.

### For the owner to decide
The last review's four questions are still open.

1. **Should a refusal that's caused by a long even overhang always say to shorten it?** `--length 4ft6 --width 24ft --north 12 --east 12 --south 8 --west 3 --overhang 16 --spacing 24 --rafter 3.5 --hip 3.5 --even-overhang` says `Lower the east pitch, or use a thinner --hip or --rafter.` No lower east pitch frames it, in steps of 1/16, even with 1 1/2" timbers. `--overhang 10` does, and isn't suggested. The reason is true, and this refusal does offer to drop `--even-overhang`. In 15 of the 8,731 refusals, no single suggested change that was tried cleared the fault that was named.
2. **Does it matter that a jack whose short point is exactly on the eave is sometimes listed?** NOTES.md ends a row when the short point isn't above the eave. `--length 18ft10 --width 14ft10 --pitch 3 --east 4 --west 4 --hip 2.5` lists four jacks with a short point of exactly 0", while 211 of 232 such roofs leave theirs out. It isn't counted as a bug, since they fit and the owner wants scraps kept.
