# Notes

## Rules that must always hold
These hold whichever edges are marked, whatever band a pulse has and whatever correction a spot has.

1. Swell reaches the water's edge, and none gets through land, even where two cells of land only
   touch at a corner.
2. In deep water, longer-period swell outruns shorter. No swell arrives before its band's longest period
   could bring it.
3. Waves break when the height of all the swell in a place passes my chosen fraction of the depth,
   tide included, however I divide that swell among pulses and storms. The height is the hour's
   average, so the division can matter in an hour when swell arrives or ends. In every hour, no spot is
   forecast a wave that's higher than that fraction of its depth.
4. Every packet is counted exactly once, as traveling, broken, faded or off the map.
5. Swell turns toward shallower water.
6. A spot's height comes from the storms that it lists, and from nothing else.
7. A bad number from one of my feeds is refused, and leaves the forecast as it was.
8. On a straight coast with its seaward edge marked, a spot outside the surf, with no surf or land seaward
   of it, reads the same wherever I cut the map off, seaward or at the sides, if it would get no more
   swell from a wider front on either map, whole or cut.
9. With one edge marked, no swell comes in from landward into shallow water.
10. A band only shares a pulse's swell out. It makes none and loses none.
11. One spot's correction never changes another spot's report, or any count of packets.
12. Swell doesn't stay going round on a bank, whatever the tide, the band or the size of the map.

## Other rules
SPEC.md and README.md give the rest.

### Numbers and calls
- A number outside its range in src/problem.stet is refused. The ranges are wider than any real sea's: ground is at
  most 9,000 m high, a tide is within 50 m of 0, and a pulse is at most 50 m high with a period of at most 50 s.
- A refusal says what's at fault. One for a depth, a spot or a correction gives the range and the index, counted from 0.
- A pulse can't start in an hour that has been run, so begin hour 0 before the oldest storm that matters.
- The same calls always give the same reports.

### Water and land
- A cell with less than 1 cm of water is land. The tide is one level for the whole map and the whole hour.
- A packet that meets land is broken, whether it runs into it, is launched on it or is stranded by the ebb.
- A packet that leaves the map, or is never going to meet it, is counted as off the map at once.
- An edge that keeps swell out judges it at the tide of the hour when it gets there. That swell is counted as off the
  map, even if it meets land there. Within a billionth of a radian is along the coast, and not shoreward.
- A spot averages the water in its circle that's joined to its middle. While its own cell is dry, it's flat.

### Breaking
- A packet that's cut down is counted as broken for good, but rolls on as whitewater.
- Swell breaks where it enters a cell that's too shallow, even if it only cuts the corner. Swell that comes in over a
  slope is judged from the cell where it enters, by its height after turning.
- Where fresh swell joins swell that has just been cut in a neighboring cell, the fresh swell is cut first, until both
  have lost the same share. Otherwise swell that crosses a reef aslant would be cut twice. So in that cell the storms
  don't lose the same share.

### Fading
- A packet fades by distance, by fanning out from its storm or by breaking, and never just because the bottom has spread
  it out. A banded one fades as if it had its pulse's whole height, and fans out as it would with no scatter.
- A packet turns back when it comes to head the opposite way to any that it has headed since the last time, so a figure
  of eight counts. Only turns on the map count, and its height, time and distance don't.

### Bands
- A band shares out its pulse's swell evenly along the front and in every hour. Either side of its triangle of periods
  may be 0 wide, and every period has the same triangle of directions.
- Each part of the front sends most swell the way that its spread gives, and none from the scatter on. The front stays
  where it is. Each period and direction then travels, turns and meets an edge by itself.
- A banded pulse's height at the front limits what one packet can add to a cell.

### Reports
- A report lists a storm once, with its direction and its period averaged by energy.
- A correction keeps the storms' order, directions and periods. At a spot that it holds to the breaking limit, the
  storms share the height that's reported. A negative one lowers the height that's left after that limit.
