# Reviews

## 2027-01-07, at 9b9e0e2

One bug was found, and none in corrections. Everything was run through the release build for C. Unless a case
says otherwise, depths are taken at each cell's middle, the tide is 0 and the halving distance is 1e12 m.

### Bug: near the end of a front, a spot's height depends on where the map is cut off

**Input.** A straight coast, in cells of 100 m, with a depth of (20000 − x) / 100 and the west edge marked. There
are 10,000 packets an hour. One pulse sends 2 m of 15 s from 225, for 9 hours from hour 0. Its front is 100 km
wide, with no spread, and its middle is at (−50000, 32000), so all of it is off the map. A spot of radius 300 m
is at (18500, 27500), in 15 m of water. Read hour 5. For a map that's cut, move the origin to its southwest
corner, and leave the floor, the front and the spot where they are on the coast.

| The map covers | Plain | With a scatter of 25 |
|-|-|-|
| x from 0 to 20,000, y from 0 to 40,000 | **1.83 m** | 1.38 m |
| x from 17,000, so it's cut off seaward, at 30 m | **flat** | 1.29 m |
| y from 25,000, so it's cut off at the south side | **flat** | 1.33 m |

**The right answer** is the same height on all three maps. Rule 8 in NOTES.md, which the owner gave as a must, says
that a spot outside the surf reads the same wherever a straight coast is cut off, seaward or at the sides.
README.md says so too. Neither makes an exception for the end of a front.

**What it did** is in the table. The edge of the swell moves about 2 km along the coast with the seaward cut. The
gaps are the same with 40,000 packets, and the plain ones are the same with the storm 1,000 km further off. With
the front's middle aimed at the spot, at (−50000, −38500), all three maps read 1.83 m.

### For the owner to decide

README.md or NOTES.md names each of these gaps, or comes near to it. Each can give a poor forecast with no warning.

1. **Should a correction stop at the breaking limit?** This is NOTES.md's open question. On a beach, a spot in
   2.75 m that's breaking at 2.15 m still reads 2.15 m with a correction of 25. The other way, it reads 1.07 m with
   −50, however big the swell gets, and is still marked as breaking.
2. **Should one dry cell close a side?** Take 60 × 60 cells of 100 m, with a depth of (6000 − x) / 100, the west
   edge marked, and 2 m of 15 s from 220. A spot at (4000, 400) reads 1.69 m. Make the cell at (550, 50) land, and
   the spot is flat, though that rock is 3.5 km away. A bar of 1.5 m that crosses a side errs the other way: a spot
   behind it read 1.98 m near the side, and 0.77 m far from it. Both follow NOTES.md, but nothing tells the caller.
3. **Should README.md ask for more packets on a map that's long in the swell's direction?** Take 40 × 10 cells of
   1,000 m, 4,000 m deep, and 2 m of 15 s from 270 with a scatter of 80, from a front 200 km wide at (−1000, 5000).
   A spot of radius 300 m at (25000, 5000) should read 2.00 m. With 1,666 packets, which is the advised 100 across
   it, it read 1.27 m. With 1,700 or 2,000, the worst of 100 spots was 8 to 10% out, and with 16,666 it was 1%.
4. **Should a spot say when it gets too few packets?** With the default 2,000 on a map 100 km across, spots of
   radius 20 m in a steady 2 m swell read anything from flat to 2.5 m, as they were moved 7 m at a time.
5. **Should a storm with two peaks be averaged?** README.md says to give both the same storm number. Then 2 m of 8 s
   from 200 and 2 m of 18 s from 340 are reported as 13 s from 270, which neither is.
6. **Should a spot behind a reef be marked as breaking?** One in 20 m, 1.5 km behind a reef of 2 m, was marked so at
   0.95 m. README.md has such hours left out when working out a correction, which could leave it few to use.
7. **Should the slightest band change what gets over a reef?** In the hour when 4 m arrived at a reef of 2 m, a spot
   behind it read 0.27 m for a plain pulse, and 0.72 m with a band of 0.001 s. In steady swell they agreed.

### What else was tried, and held

- 54,000 random small seas, with numbers at the ends of their ranges, changing tides and any marked edges. Nothing
  panicked or was slow. Each was run with and without corrections: the heights changed by the right share up to the
  limit, the storms still added up and kept their order, and the counts of packets were the same.
- 270 scattered pulses in deep water, and 146 plain or banded ones on a straight coast, against separate models.
  Apart from long maps, as above, and one spot close to a front, they were within 6% and 5%.
- Bands from storms 1,000 to 8,000 km away, hour by hour. They were within 5% while above half their peak, and none
  came early.
- A reef, against the textbook's height, with cells from 10 m to 20 km, in one pulse or four, plain or banded, and
  then with a changing tide. In steady swell it was within 1%.
- 83 coasts with shoals, turned, mirrored, and with the swell divided among four storms. One banded spot differed by
  11% when mirrored, and no other by more than 8% and 3 cm.
- Forty hours of tide over an estuary's flats, with no packet left behind. The demo and README.md's example.

### What's called proved

In a scratch copy, five slips were made on purpose, and the claims of the functions around them still proved: a sea
ignores its settings, packets on their way travel at a tide of 0, a pulse starts five hours early, a packet that's
too high loses height but no energy, and an unmarked edge turns swell when another is marked. The code has none of
these slips. README.md now says that those jobs are only tested.

## 2027-01-07, a second look, at dfd868e

This looked where the review above didn't: at the days after a storm, at pulses given hour by hour, and at the C
caller's side. Two more bugs were found. Everything was run through the release build for C. Unless a case says
otherwise, depths are taken at each cell's middle, the tide is 0, no edge is marked, there are 10,000 packets an
hour and the halving distance is 1e12 m. A front is 100 km wide with no spread, and is 20 km from the map's middle
in the direction that the swell comes from.

### Bug: swell stays on an offshore bank for days after its storm has passed

**Input.** 100 × 100 cells of 100 m, with a round bank. At r meters from (5000, 5000), the depth is
min(200, 10 + max(0, r − 2500) / 10). The settings are the defaults, apart from the packets in the table. One pulse
sends 1.5 m of 15 s from 250, for 12 hours from hour 0. A spot of radius 300 m is at (5000, 7300), in 10 m of water.

| Packets an hour | Hour 2 | Hour 11 | Hour 14 | Hour 24 | Hour 48 | Hour 72 |
|-|-|-|-|-|-|-|
| 2,000, the default | 1.12 m | 1.60 m | **1.41 m** | **1.56 m** | **1.01 m** | **0.52 m** |
| 10,000 | 1.16 m | 1.64 m | **1.30 m** | **1.13 m** | **0.85 m** | **0.49 m** |
| 40,000 | 1.15 m | 1.50 m | **1.08 m** | **0.81 m** | **0.56 m** | **0.36 m** |

**The right answer** is flat from hour 14 on, and a steady height from hour 2 to hour 11. The last swell reaches the
map within 40 minutes of leaving the front. By Snell's law, a ray that comes onto a round bank at a steady tide goes
out again, so it needs no friction to end. In a separate model of this bank, none of 20,000 rays stayed 40 minutes.

**What it did** is in the table. Half a day after the storm, it forecast higher swell than the storm sent, from 83
degrees, and not breaking. With a tide of ±1 m, a band of 4 s below and 3 s above and a scatter of 25, it read
0.93 m in hour 24 and 0.51 m in hour 48. With cells of 25 m and the plain pulse, it read 0.30 m and 0.23 m. With
that band and tide, a smoother bank, an oval one and one around an island each had a spot at 0.15 to 0.3 m in hour 24.

### Bug: swell that's under the limit breaks, if it's given as hourly pulses that veer

**Input.** 400 × 400 cells of 25 m, all 4 m deep, with 850 packets an hour. That's 1.5 times the diagonal, which
README.md says is enough for plain pulses over an even floor. Nine plain pulses send 2.2 m of 12 s. Pulse k, from 0
to 8, starts in hour k, lasts one hour and comes from 264 + 2k. A spot of radius 300 m is at (9000, 5000).

**The right answer** is 2.77 m in each of hours 3 to 7, with no packet broken. That's the textbook's shoaled height,
and the limit is 3.12 m. Each pulse takes over as the last one ends, so the hour's average is never over the limit,
and rule 3 in NOTES.md breaks nothing. Any one of those directions, held for nine hours, reads 2.76 or 2.77 m.

**What it did.** It read **2.16 to 2.27 m, marked as breaking**, and counted 6,117 of 6,800 packets as broken. Half
a degree an hour was nearly as bad. With the default 2,000 packets it read 2.59 to 2.69 m, still breaking. It read
2.76 m or more with 4,000, and broke nothing with 8,000.

### For the owner to decide

Each of these can give a poor forecast with no warning. They're numbered on from the seven above.

8. **Should swell come in over the landward edge?** Take 80 × 60 cells of 100 m, with the west edge marked. The depth
   is (6000 − x) / 100, then there's a barrier island from x = 6000 to 6500, and then a lagoon 4 m deep. With 2 m of
   15 s from 200 and a scatter of 50, a spot in the lagoon at (7500, 3000) read 0.80 m. With a plain pulse from 170 it
   read 2.08 m, while the open beach was flat. That follows NOTES.md, but the sides do shelter such a lagoon. Making
   the last column land kept it flat, which README.md could advise.
9. **Should a cliff or a jetty soak up swell that runs along it?** Take 40 × 20 cells of 100 m, 20 m deep, with land
   north of y = 1000, and 2 m of 15 s from 270. A spot of radius 50 m at (3000, 950) was flat, and read 1.80 m with
   cells of 25 m. Likewise, 2.5 km up a strait that's 400 m wide, a spot read 2.00 m with cells of 100 m, and was
   flat with cells of 200 m. README.md doesn't say that a spot needs a cell between it and such a wall.
10. **Should two marked edges that meet in shallow water be refused?** README.md names the wedge behind the corner,
    but it can reach right across the map. On 60 × 60 cells of 100 m, 20 m deep, with all four edges marked, 2 m of
    15 s from 225 read 2.49 m at the middle, and 1.76 m to either hand.

### What else was tried, and held

- 120 random coasts with bays, shoals and a tide, plain or banded. A steady pulse read the same to within 1% when it
  was given an hour at a time, and no spot had swell 20 hours after it. With six times the packets, 107 coasts agreed
  to within a tenth, or 5 cm. On three others, a spot with about 0.5 m had read flat, as in question 4.
- 48 beaches at up to 45 degrees to the grid, with swell from 1 m to 8 m. In the surf and outside it, they were within
  about 5% of the textbook's height or the limit.
- Halving and fanning out over 1,000 km, a map of one row, and swell that only grazes a side, against the formulas.
- From C: eight seas in eight threads at once, one sea handed from thread to thread, the caller's arrays freed after
  `swell_Sea_new`, floating-point traps turned on, no spots, and a map whose size is 0 or overflows.
- A year of storms in one sea, and 3,000 seas made and dropped. Memory didn't grow, and the hours got no slower.
- Time grew no faster than the packets, the storms or the spots, up to a million, a thousand and ten thousand.
