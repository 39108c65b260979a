# Reviews

## 2027-01-07, at 9b9e0e2

One bug was found, and none in corrections. Everything was run through the release build for C. Unless a case
says otherwise, depths are taken at each cell's middle, the tide is 0 and the halving distance is 1e12 m.

### Bug: near the end of a front, a spot's height depends on where the map is cut off

**Input.** A straight coast, in cells of 100 m, with a depth of (20000 − x) / 100 and the west edge marked. There
are 10,000 packets an hour. One pulse sends 2 m of 15 s from 225, for 9 hours from hour 0. Its front is 100 km
wide, with no spread, and its middle is at (−50000, 32000), so all of it is off the map. A spot of radius 300 m
is at (18500, 27500), in 15 m of water. Read hour 5. For a map that's cut, move the origin to its southwest
corner, and leave the floor, the front and the spot where they are on the coast.

| The map covers | Plain | With a scatter of 25 |
|-|-|-|
| x from 0 to 20,000, y from 0 to 40,000 | **1.83 m** | 1.38 m |
| x from 17,000, so it's cut off seaward, at 30 m | **flat** | 1.29 m |
| y from 25,000, so it's cut off at the south side | **flat** | 1.33 m |

**The right answer** is the same height on all three maps. Rule 8 in NOTES.md, which the owner gave as a must, says
that a spot outside the surf reads the same wherever a straight coast is cut off, seaward or at the sides.
README.md says so too. Neither makes an exception for the end of a front.

**What it did** is in the table. The edge of the swell moves about 2 km along the coast with the seaward cut. The
gaps are the same with 40,000 packets, and the plain ones are the same with the storm 1,000 km further off. With
the front's middle aimed at the spot, at (−50000, −38500), all three maps read 1.83 m.

### For the owner to decide

README.md or NOTES.md names each of these gaps, or comes near to it. Each can give a poor forecast with no warning.

1. **Should a correction stop at the breaking limit?** This is NOTES.md's open question. On a beach, a spot in
   2.75 m that's breaking at 2.15 m still reads 2.15 m with a correction of 25. The other way, it reads 1.07 m with
   −50, however big the swell gets, and is still marked as breaking.
2. **Should one dry cell close a side?** Take 60 × 60 cells of 100 m, with a depth of (6000 − x) / 100, the west
   edge marked, and 2 m of 15 s from 220. A spot at (4000, 400) reads 1.69 m. Make the cell at (550, 50) land, and
   the spot is flat, though that rock is 3.5 km away. A bar of 1.5 m that crosses a side errs the other way: a spot
   behind it read 1.98 m near the side, and 0.77 m far from it. Both follow NOTES.md, but nothing tells the caller.
3. **Should README.md ask for more packets on a map that's long in the swell's direction?** Take 40 × 10 cells of
   1,000 m, 4,000 m deep, and 2 m of 15 s from 270 with a scatter of 80, from a front 200 km wide at (−1000, 5000).
   A spot of radius 300 m at (25000, 5000) should read 2.00 m. With 1,666 packets, which is the advised 100 across
   it, it read 1.27 m. With 1,700 or 2,000, the worst of 100 spots was 8 to 10% out, and with 16,666 it was 1%.
4. **Should a spot say when it gets too few packets?** With the default 2,000 on a map 100 km across, spots of
   radius 20 m in a steady 2 m swell read anything from flat to 2.5 m, as they were moved 7 m at a time.
5. **Should a storm with two peaks be averaged?** README.md says to give both the same storm number. Then 2 m of 8 s
   from 200 and 2 m of 18 s from 340 are reported as 13 s from 270, which neither is.
6. **Should a spot behind a reef be marked as breaking?** One in 20 m, 1.5 km behind a reef of 2 m, was marked so at
   0.95 m. README.md has such hours left out when working out a correction, which could leave it few to use.
7. **Should the slightest band change what gets over a reef?** In the hour when 4 m arrived at a reef of 2 m, a spot
   behind it read 0.27 m for a plain pulse, and 0.72 m with a band of 0.001 s. In steady swell they agreed.

### What else was tried, and held

- 54,000 random small seas, with numbers at the ends of their ranges, changing tides and any marked edges. Nothing
  panicked or was slow. Each was run with and without corrections: the heights changed by the right share up to the
  limit, the storms still added up and kept their order, and the counts of packets were the same.
- 270 scattered pulses in deep water, and 146 plain or banded ones on a straight coast, against separate models.
  Apart from long maps, as above, and one spot close to a front, they were within 6% and 5%.
- Bands from storms 1,000 to 8,000 km away, hour by hour. They were within 5% while above half their peak, and none
  came early.
- A reef, against the textbook's height, with cells from 10 m to 20 km, in one pulse or four, plain or banded, and
  then with a changing tide. In steady swell it was within 1%.
- 83 coasts with shoals, turned, mirrored, and with the swell divided among four storms. One banded spot differed by
  11% when mirrored, and no other by more than 8% and 3 cm.
- Forty hours of tide over an estuary's flats, with no packet left behind. The demo and README.md's example.

### What's called proved

In a scratch copy, five slips were made on purpose, and the claims of the functions around them still proved: a sea
ignores its settings, packets on their way travel at a tide of 0, a pulse starts five hours early, a packet that's
too high loses height but no energy, and an unmarked edge turns swell when another is marked. The code has none of
these slips. README.md now says that those jobs are only tested.
