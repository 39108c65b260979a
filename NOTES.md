# Notes

## Open questions
- **Where is a distant storm?** A map that's fine enough to tell two beaches apart can't reach one.
  So a storm may be off the map, and all that's off the map is taken to be flat, deep, open ocean.
- **What's left of a wave that breaks?** If nothing were, a spot inside the surf would read flat on
  the biggest day of the year. So the packet is counted as broken for good, but it rolls on as
  whitewater, cut down to the height that the depth allows.

## Rules that must always hold
1. No swell gets to my beach through land, even where two cells of land only touch at a corner.
2. In deep water, longer-period swell outruns shorter.
3. Waves break when their height passes my chosen fraction of the depth, tide included, and no spot
   is ever forecast a wave that's higher than that.
4. Every packet is counted exactly once, as traveling, broken, faded or off the map.
5. Swell turns toward shallower water.
6. A spot's height comes from the storms that it lists, and from nothing else.
7. A bad number from one of my feeds is refused, and leaves the forecast as it was.
