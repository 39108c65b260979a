# Notes

## Rules that must always hold
These hold whichever edges are marked, whatever band a pulse has and whatever correction a spot has.

1. Swell reaches the water's edge, and none gets through land, even where two cells of land only
   touch at a corner.
2. In deep water, longer-period swell outruns shorter. No swell arrives before its band's longest period
   could bring it.
3. Waves break when the height of all the swell in a place passes my chosen fraction of the depth,
   tide included, however I divide that swell among pulses and storms. The height is the hour's
   average, so the division can matter in an hour when swell arrives or ends. In every hour, no spot is
   forecast a wave that's higher than that fraction of its depth.
4. Every packet is counted exactly once, as traveling, broken, faded or off the map.
5. Swell turns toward shallower water.
6. A spot's height comes from the storms that it lists, and from nothing else.
7. A bad number from one of my feeds is refused, and leaves the forecast as it was.
8. On a straight coast with its seaward edge marked, a spot outside the surf, with no surf or land seaward
   of it, reads the same wherever I cut the map off, seaward or at the sides, if it would get no more
   swell from a wider front on either map, whole or cut.
9. With one edge marked, no swell comes in from landward into shallow water.
10. A band only shares a pulse's swell out. It makes none and loses none.
11. One spot's correction never changes another spot's report, or any count of packets.
12. Swell doesn't stay going round on a bank, whatever the tide, the band or the size of the map.

## Other rules
- A storm may be off the map. All that's off the map is flat, deep, open ocean, apart from the slope below.
- Swell that comes in over a marked edge has crossed a gentle slope from deep water, whose contours are
  parallel to that edge, up to the depth where it enters, tide included.
- If just one edge is marked, the two next to it are sides. Swell that comes in over a side while heading
  away from the marked edge has crossed the same slope, with the same contours.
- Swell that meets a side while heading along the coast or out to sea comes in unturned if that cell's
  water is at least half its deep wavelength, at the tide of the hour when it gets there. Elsewhere, land
  included, it's then counted as off the map. Within a billionth of a radian is along the coast.
- The edge opposite the only marked one treats all swell that way, so it only comes in where the water is deep.
- Swell that heads shoreward over a side is kept out of water that has land seaward of it on that side, as
  in a lagoon behind a barrier island, and is counted as off the map.
- A bar or a reef that crosses a side doesn't break the swell that comes in behind it.
- Swell isn't turned at any other unmarked edge, or where its pulse's front lies on the map.
- The slope takes no time, and nothing breaks on it. Swell is judged for breaking from the cell where it
  enters, by its height after turning.
- A cell with less than 1 cm of water is land. The tide is one level for the whole map and the whole hour.
- Within a cell of land, the bottom slopes up to it and turns swell ashore, even if that land is a wall.
- A packet that meets land is broken, whether it runs into it, is launched on it or is stranded by the ebb.
- A packet that breaks is counted as broken for good, but rolls on as whitewater, cut down to the height
  that the depth allows.
- A packet that leaves the map, or is never going to meet it, is counted as off the map at once.
- A pulse's front makes swell wherever there's water under it, so keep it seaward of the coast.
- Where all the swell in a cell is over the limit, on average over the hour, it's cut down to the limit,
  and each storm loses the same share. The packets that were cut are broken, and the loss is for good.
- Where fresh swell joins swell that has just been cut in a neighboring cell, the fresh swell is cut first,
  until both have lost the same share. Otherwise swell that crosses a reef aslant would be cut twice.
  So in that cell the storms don't lose the same share.
- A packet that's too high by itself breaks too, however briefly it passes, unless its pulse is banded.
- Swell breaks where it enters a cell that's too shallow, even if it only cuts the corner.
- A packet fades by distance, by fanning out from its storm or by breaking, and never just because the
  bottom has spread it out.
- A packet that turns back three times is ended there, however high it is. It's counted as faded, unless it
  has broken. Only turns on the map count, and time and distance don't.
- Focusing doesn't count toward a packet's own height. Focused swell breaks where it puts a cell over
  the limit, and not wherever two rays cross.
- A spot averages the water in its circle that's joined to its middle. While its own cell is dry, it's flat.
- A pulse can't start in an hour that has been run, so begin hour 0 before the oldest storm that matters.
- The same calls always give the same reports.
- A number outside its range in src/problem.stet is refused. The ranges are wider than any real sea's,
  but leave out the usual marks for a missing value: ground is at most 9,000 m high, a tide is within
  50 m of 0, and a pulse is at most 50 m high with a period of at most 50 s.
- A mark for a missing value that could be real is accepted, such as a depth of 9999, -999 or -99, a
  direction of 99 or a tide of 9.99. The feed's reader has to turn it into NaN.

### Bands
A pulse is banded if its band reaches below or above its period, or it has a scatter.
- Its height is that of all the swell at the front, as in deep water. The bands share out its square,
  evenly along the front and in every hour.
- Periods share it as a triangle, from nothing at the shortest to a peak at the pulse's period, and down to
  nothing at the longest. Either side may be 0 wide.
- Directions share it as a triangle too, for every period alike. Each part of the front sends most swell the
  way that its spread gives, and none from the scatter on. The front stays where it is.
- Each period and direction travels, turns, and comes in over an edge or is kept out, by the rules above.
- Banded swell breaks with all other swell, by the hour's average in each cell, and in no other way. That's
  so however slight the band. Its height at the front only limits what one packet can add to a cell.
- Being thinned by a band doesn't count toward fading. A packet fades as if it had its pulse's whole height,
  and fans out as the swell from its part of the front would with no scatter.
- A banded pulse launches the set number of packets in each of its hours, like any other.
- A report lists a storm once, with its period and direction averaged by energy.
- A pulse is refused if one of the three numbers is negative or not a number, if its band goes under 1 s or
  over 50 s, or if its scatter and spread add up to more than 80 degrees. The refusal says which.

### Corrections
A spot's correction is the percentage by which its swell is really higher than the map makes it.
- It changes the spot's height in every hour, for plain and banded swell alike, and each storm's by the same
  share. The storms keep their order, directions and periods, and a flat spot stays flat.
- It raises a height no further than the breaking limit of rule 3. A spot that's held there is reported as
  breaking, and its storms share the height that's reported.
- It lowers the height that the spot would have been given, after that limit. A spot that was breaking is
  still reported as breaking.
- A sea is refused if a correction is outside -80 to 80, or isn't a number. The refusal gives the range and
  the spot's index, counted from 0.
