# Reviews

## 2027-01-06, at f96c1cd: no bug found

### What was tried
- 20,000 random roofs through the built program, with and without each of `--even-overhang` and `--equal-bays`. Half had round measurements, which make many ties, and the rest went out to the limits. None crashed.
- The 10,990 that were framed were compared with a separately written model. Every length, mark, saw angle, shift, backing, plate, seat, `Set` and `Trim` that was read from the lists agreed. The model follows NOTES.md where that decides something.
- The other 9,010 were refused with no list and no negative distance, and named `--even-overhang` just when they could be framed without it. Their reasons weren't modeled.
- About 100 odd measurements and options: typographic marks, bad UTF-8, huge numbers, seven decimal places, likely slips and repeats. Each was read rightly or refused.
- A pyramid, ridges just under and at a rafter's thickness, a ridge just over one bay, a full disk, and a list of 2.3 million lines, which took under 5 seconds.

### For the owner to decide
None of these is counted as a bug, but each could cost a carpenter time or timber.

1. **Should the list say how to cut a raised plate's end?** It gives one mark, at the wall's outside. A plate that's cut square there can be in the way of a jack on the next face. With `--length 20ft --width 15ft --pitch 6 --east 10 --west 10 --overhang 12 --even-overhang`, the east plate is raised 4" to within 5 7/8" of each corner. The north jack at 1 3/16" runs over that wall to 9 1/8" from the corner, so its top end meets the raised plate. Cutting the plate along the hip's side clears it, but the key only says to clip plates for the hip's heel.
2. **May equal bays be a little wider than the spacing?** This is NOTES.md's first open question. `--length 22ft4 --width 14ft --pitch 6 --equal-bays` gives 7 bays of 14 5/16", where the ticket's "nearest" is 6 of 16 11/16". With `--length 15ft4-1/16` it gives 2 bays of 8 1/16" beside jacks on 16" centers, where the ticket has one bay. The program keeps rule 4 and not the ticket's words.
3. **Should the list say when `--equal-bays` couldn't be done?** This goes with NOTES.md's second question. Today the only sign is a missing line. It takes a spacing under twice the rafters' thickness, as in `--length 14ft10 --width 14ft --pitch 6 --rafter 5.5 --spacing 8 --equal-bays`, which keeps one bay of 10".
4. **Should a jack that barely reaches its wall be flagged?** It gets a heel if its long edge crosses the wall at all. With `--length 20ft --width 16ft --pitch 4 --east 12 --west 12 --overhang 24 --even-overhang`, a 6' 1 3/4" jack is centered on the corner, so half its thickness is off the building. With `--width 15ft6` it's 5' 10 5/8" long and says `no seat`, as the ticket asked.

Scrap jacks (one had a short point of 0"), a hip with little wood above its seat, and a roof that's refused for one jack were seen too. The owner has already decided those.
