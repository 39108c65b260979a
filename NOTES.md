# Notes

## Open questions
- **Where is a distant storm?** A map that's fine enough to tell two beaches apart can't reach one.
  So a storm may be off the map, and all that's off the map is taken to be flat, deep, open ocean.
- **What's left of a wave that breaks?** If nothing were, a spot inside the surf would read flat on
  the biggest day of the year. So the packet is counted as broken for good, but it rolls on as
  whitewater, cut down to the height that the depth allows.
- **What about a mark for a missing value that could be real?** A depth of 9999, -999 or -99, a
  direction of 99 and a tide of 9.99 are all found on Earth, so they're accepted. The feed's reader
  has to turn such a mark into NaN.
- **Should swell turn as it crosses a shallow edge of the map?** It doesn't, since at a side edge the
  step from deep ocean isn't real. So if a map's seaward edge is 30 m deep, 14 s swell that meets it at
  45 degrees is 15 degrees out and a tenth too high. The other way is for the caller to name the
  edges that face the open sea.
- **Is the hour's average enough when swell arrives or ends?** It's what's used. In such an hour, a
  swell that's given as sixteen pulses can read twice as high behind a reef as it does as one, which
  bends rule 3. The other way is to work out the surf several times an hour, which takes more packets.
- **Should fresh swell be cut first where it joins swell that has just been cut?** It is, as below. So
  in that cell the storms don't lose the same share, but swell that crosses aslant isn't cut twice.

## Rules that must always hold
1. Swell reaches the water's edge, and none gets through land, even where two cells of land only
   touch at a corner.
2. In deep water, longer-period swell outruns shorter.
3. Waves break when the height of all the swell in a place passes my chosen fraction of the depth,
   tide included, however I divide that swell among pulses and storms. No spot is ever forecast a
   wave that's higher than that.
4. Every packet is counted exactly once, as traveling, broken, faded or off the map.
5. Swell turns toward shallower water.
6. A spot's height comes from the storms that it lists, and from nothing else.
7. A bad number from one of my feeds is refused, and leaves the forecast as it was.

## Other rules
- A cell with less than 1 cm of water is land. The tide is one level for the whole map and the whole hour.
- A packet that meets land is broken, whether it runs into it, is launched on it or is stranded by the ebb.
- A packet that leaves the map, or is never going to meet it, is counted as off the map at once.
- A pulse's front makes swell wherever there's water under it, so keep it seaward of the coast.
- Where all the swell in a cell is over the limit, on average over the hour, it's cut down to the limit,
  and each storm loses the same share. The packets that were cut are broken, and the loss is for good.
- Where fresh swell joins swell that has just been cut in a neighboring cell, the fresh swell is cut first,
  until both have lost the same share. Otherwise swell that crosses a reef aslant would be cut twice.
- A packet that's too high by itself breaks too, however briefly it passes.
- Swell breaks where it enters a cell that's too shallow, even if it only cuts the corner.
- A packet fades by distance, by fanning out from its storm or by breaking, and never just because the
  bottom has spread it out.
- Focusing doesn't count toward a packet's own height. Focused swell breaks where it puts a cell over
  the limit, and not wherever two rays cross.
- A spot averages the water in its circle that's joined to its middle. While its own cell is dry, it's flat.
- A pulse can't start in an hour that has been run, so begin hour 0 before the oldest storm that matters.
- The same calls always give the same reports.
- A number outside its range in src/problem.stet is refused. The ranges are wider than any real sea's,
  but leave out the usual marks for a missing value: ground is at most 9,000 m high, a tide is within
  50 m of 0, and a pulse is at most 50 m high with a period of at most 50 s.
