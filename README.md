# swell

A library for a surf forecaster's C program. You give it a depth map, your surf spots, each storm's
pulses and each hour's tide. It carries packets of swell from the storms, which may be far off the
map, bends them around headlands, and returns each spot's height, direction and storms for that hour.

## Build it, and run the demo

    stet release swell.stet --lib c -o out
    cc -O2 -Iout hosts/c/forecast.c out/libswell.a -pthread -lm -o out/forecast
    out/forecast

The demo forecasts two beaches that are a mile apart, on either side of a headland:

    hour  tide  South Beach                            North Beach
    ...
      36  -0.5  2.3 m 15 s from 257  southern          0.8 m 14 s from 270  southern
      48  -0.7  0.8 m 12 s from 254  southern (mixed)  1.3 m 17 s from 280  northern (mixed)
      60  -0.9  0.5 m 14 s from 271  northern          2.0 m 14 s from 282  northern

## Call it

```c
#include <stdio.h>
#include "swell.h"

int main(void) {
  // One row of 500 m cells that shelves toward a beach in the east.
  double depths[] = {200, 120, 60, 30, 15, 8, 3, -2};
  swell_Grid grid = {.columns = 8, .rows = 1, .cell_size = 500, .depths = {depths, 8}};
  swell_Spot spot = {.x = 2750, .y = 250, .radius = 150};
  swell_Settings settings = swell_default_settings();
  swell_SeaOrProblem sea = swell_Sea_new(&grid, (swell_SpotSlice){&spot, 1}, &settings);
  if (sea.kind == swell_SeaOrProblem_failed) return 1;

  // Storm 7 is 500 km to the west, and sends out 3 m swell of 15 s for six hours.
  swell_Pulse pulse = {.storm = 7, .x = -500e3, .y = 0, .width = 200e3, .direction = 270,
                       .spread = 15, .height = 3, .period = 15, .start_hour = 0, .hours = 6};
  if (swell_Sea_add_pulse(&sea.ok, &pulse).kind == swell_NothingOrProblem_failed) return 1;

  for (int hour = 0; hour < 24; hour++) {
    swell_ReportListOrProblem reports = swell_Sea_advance(&sea.ok, /* tide */ 0.5);
    if (reports.kind == swell_ReportListOrProblem_failed) return 1;
    swell_Report *report = &reports.ok.data[0];
    if (report->storms.size > 0)
      printf("hour %d: %.1f m from %.0f degrees, storm %d\n", hour, report->height,
             report->direction.value, (int)report->storms.data[0].storm);
    swell_drop_ReportList(&reports.ok);
  }

  swell_drop_Sea(&sea.ok);
}
```

out/swell.h documents every field. Lengths are in meters, x runs east and y north, and a direction is
the compass bearing that swell comes *from*. `swell_Sea_census` counts the packets, and
`swell_describe` words a refusal. Use each sea from one thread at a time.

- **Mark the edge that faces the open sea,** as the next section says. Otherwise the map has to reach
  deep water there, and spots have to be well away from its other edges.
- **Give a storm a band of periods and directions,** as "Bands" says below. A pulse with none arrives all
  at once, and casts hard shadows.
- **Let enough packets through each spot.** An hour's packets are spread across the whole map, so
  choose `packets_per_hour` and the radius to put twenty or more across a spot, and more if it's
  sheltered or the pulse is banded. With too few, it reads uneven or flat.
- **Turn a feed's marks for a missing value into NaN** if they could be real, as a depth of 9999 or
  -999 could. A depth of -9999, and a tide, height or period of ±99 or beyond, are refused.
- **Give a drop-off several cells** if it lies aslant of the grid. One that's a single cell wide is a
  staircase, and swell behind it was up to 8 degrees out in trials.
- **Keep spots clear of walls.** The map can't tell a jetty or a cliff from a beach, so within a cell of
  land the bottom slopes up to it, and turns swell ashore. A spot there can read flat while swell runs
  past. Leave one whole cell of water between a spot's circle and a wall that follows the grid, and two
  if the wall lies aslant. So a channel needs at least three cells across, or five if it's aslant, and one
  more for each cell by which the spot is wider than one. Use smaller cells if there isn't room.
- **It's a ray model on a flat earth,** with no diffraction, reflection, wind, currents or bottom
  friction. So a deep shadow reads flatter than it really is.

A packet takes about 1.1 µs for each cell that it crosses. The demo's four days take 30 s, and a map
of 4,000 × 4,000 cells with 1,000 spots takes 8 s for each hour of a pulse. A map that's surf or
bumps from edge to edge can take twice as long or more. Shallow cells also take memory, up to 170 bytes
for each one that a packet crosses in an hour, though packets that take the same route share it. Two
pulses over 1,000 × 1,000 cells of surf take 750 MB.

## Which edges to mark

All that's off the map is deep ocean, and by default swell isn't turned as it crosses an edge. On a
survey that stops at 30 m, that can put it 14 degrees out. So mark the open sea before you make a sea:

```c
settings.open_edges.west = true;  // There are also north, east and south.
```

Swell then comes in over that edge as if it had crossed a gentle slope from deep water, with contours
parallel to the edge, up to the depth where it enters, tide included. The slope takes no time, and
nothing breaks on it.

- **For a stretch of coast, mark the seaward edge alone,** even if it's deep. The two next to it are
  then the map's sides, and the coast is taken to run straight on past them. Swell that's heading
  shoreward comes in over a side already turned, so on a straight coast a spot outside the surf reads
  the same wherever you cut the map off, unless it's near the end of a front. The fourth edge is landward.
  Swell only comes in over it where the water, tide included, is at least half its deep wavelength, and
  isn't turned. The rest is counted as off the map, so a lagoon gets none from the land.
- **For an island or a cape, mark each edge that has open sea beyond it.** With two or more marked
  there are no sides, and an unmarked edge turns nothing.
- **Keep a pulse's front off the map.** The part that lies on it isn't turned or kept out, even in a lagoon.

This is still rough:

- **The contours have to be parallel to the marked edge,** so lay the grid along the coast. Nothing
  beyond an edge is known, such as a canyon, or a headland that would shelter the map.
- **Swell that runs along the coast or out to sea** only comes in over a side where the water is at
  least half its deep wavelength, which is 176 m for 15 s. It isn't turned. Elsewhere it's counted as
  off the map, so a spot may read flat where a longer map would have bent some swell in to it.
- **Cut the sides clear of rocks and islands.** Land in a side's outermost cells runs on past it like
  a barrier island, and keeps swell out of the side from there to the shore.
- **A bar or a reef that crosses a side** doesn't break the swell that comes in behind it. A spot there
  read 2.6 m in a trial, where one far from the side read 1.1 m.
- **Where two marked edges meet in shallow water,** each turns swell its own way, and the two cross in
  a wedge behind the corner. In 20 m, that read 2.4 m, between 1.9 m on one hand and 1.5 m on the other.
  Take such a corner out to deep water if you can.
- **Swell that barely crosses the marked edge** sends few packets over it, and needs more of them.
  Behind the corner of a side, twelve packets across a spot left it 2% out in trials.

### Near the end of a front

A cut map can't say how wide the slope beyond it is, so swell goes straight until it meets the map, and is turned
all at once. That carries it further along the coast than the real slope would. So a spot only reads the same on two
maps if, on each, it would get no more swell from a wider front.

**A cut can move the edge of the swell by up to W × tan A,** the way that the swell runs along the coast. A is the
swell's angle off straight at the shore, in deep water. W is how far it is from the spot out to deep water, or to the
marked edge of your largest map if that's nearer. The move is usually much less: with 18.5 km and 45 degrees, on a
slope of 1 in 100, a cut at 30 m moved it 2 km, and a cut at a side 1 km.

**To keep a spot clear,** draw a line from it straight back to the front, against the swell. Have the front reach
past that line by the spot's radius on both hands, and by W × sin A more on the hand that the swell runs toward along
the coast. W more on both is always enough. With a scatter, that goes for each of its directions, though its edge is
soft and a cut matters less. If in doubt, widen the front and see whether the spot moves.

## Banks

The rim of an offshore bank turns swell inward, and cells can't say exactly which swell gets off. So **a packet
ends when it has turned back three times,** and is counted as faded unless it has broken. It turns back when it
comes to head the opposite way to any that it has headed since the last time. That's a circle and a half on a round
bank, and it ends a figure of eight too. Swell that only bends round a headland or an island, weaves along a ridge
or takes hours to cross the map goes on.

- **Swell can outlast its storm by the time that those turns take.** That's about 45 minutes on a bank 5 km across
  and 10 m deep, and longer in proportion on a wider one.
- **A spot on the rim is rough,** since some of its swell is going round. On that bank it read 1.03 m, where a limit
  of two turns back gave 1.00 m and six gave 1.10 m. The middle didn't change.
- **The rule can't tell why a packet turned.** It also ends the odd one that would have got away in the end, as from
  a very rough floor, a ridge with hairpin bends or the wide shelf round an island.

## Bands

A real storm sends out many periods and directions at once. Give it as one pulse, with three more numbers,
which are 0 unless you set them:

```c
pulse.period = 16;
pulse.period_below = 4;  // The band runs from 12 s
pulse.period_above = 3;  // to 19 s.
pulse.scatter = 25;      // Each part of the front sends swell up to 25 degrees to either hand.
```

The height is still that of all the swell at the front. Periods share its square as a triangle that peaks
at `period`, and directions share it as another. The band has to stay within 1 s to 50 s, and `scatter` and
`spread` can add up to 80 degrees at most. `swell_Pulse` has grown, so recompile your callers, and zero any
pulse that you fill in a field at a time.

### Choosing the numbers

- **`period` is the feed's peak period,** at the front.
- **The band's mean is `period` + (`period_above` − `period_below`) / 3.** So if the feed has a mean period
  too, make the two sides differ by three times its gap from the peak. With only a peak, start with a
  third of it below and a fifth above for a storm's own sea, and a tenth on each side for old swell that
  you launch near the map. Those are rules of thumb. If the first swell comes too early, shorten the side
  above, and if the last lingers, shorten the one below.
- **`scatter` is 2.45 times the feed's directional spread,** if that's a standard deviation, as it usually
  is. So 10 degrees gives 25, and anything over 32 has to be given as 80. If the feed has the whole width at
  half the peak, use that as it is.
- **`spread` isn't the feed's spread.** It curves the front. A scatter already thins a distant storm's
  swell, so leave `spread` at 0 unless the storm's winds fan outward.

### How many packets

A banded pulse launches `packets_per_hour` like any other, and they have to cover its periods and directions
too. So it needs more of them. Count them across the map, as the swell sees it:

- **For steady heights, put 100 across a spot.** In trials on an open coast, heights were typically 2.5% out
  with 50, and 0.5% with 250. A spot that's sheltered, or that swell only grazes, needs five times as many.
- **For breaking, put 50 across a cell.** Behind a reef, swell then read 3 to 5% low. It read up to 13% low
  with 12, and 1 to 2% with 250. With under 25, swell at nine tenths of the limit began to break. A band with
  no scatter needed only a few on a straight reef that it met squarely.
- **For a distant storm, multiply both by 1 + D / `hours`,** since each hour gets only some of the periods.
  D is the hours by which they draw apart: the distance in km / 2.8 × (1 / shortest − 1 / longest). That's
  95 for 12 s to 20 s from 8,000 km.

For spots 600 m across on a map 20 km across, that's 3,300 packets for heights. Breaking in 100 m cells takes
10,000. If in doubt, double them and see whether the forecast moves. The demo's 8,000 are enough for its
spots, which are outside the surf.

### What's still rough

- **Too few packets break swell too much.** A cell is cut whenever it happens to get extra packets, and the
  loss is for good, so it adds up over wide surf. After 170 cells of surf, swell read 21% low with 10 across
  a cell, 9% with 50 and 3% with 250. With under one, a packet counts as its pulse's whole height.
- **A band only breaks by the hour's average in a cell.** In the hour when it arrives or ends, or if it's
  narrower than a cell, more gets over a reef than would of a plain pulse. That's so however slight the band.
- **The first and last hours are ragged,** since the tips of the triangle get few packets. So are deep shadows.
- **Every hour has the same packets.** In steady swell, too few give a steady error, and not a flicker.
- **Scattered packets seldom share a route,** so each takes its own memory in the shallows. With 10,000 an hour
  over 1,000 × 1,000 cells of surf, that's 1.6 GB.
- **A band has one peak, and no long tail.** Give a storm with two peaks a pulse for each, with the same storm
  number. A scatter fills in a shadow, but it isn't diffraction.
- **A thinned band doesn't fade,** so a report may list a storm whose height is under the fade height.

## Correcting a spot

If a spot is out by much the same share in every swell, give it a correction, from −80 to 80:

```c
spot.correction = 25;  // The swell here is a quarter higher than the map makes it. -20 is a fifth lower.
```

Its height and each of its storms' are changed by that share, and no other spot's are. `swell_Spot` has grown, so
recompile your callers, and zero any spot that you fill in a field at a time.

To work one out, forecast a season with the correction at 0, and pair each beach report with that hour's height.
The reports have to be of significant height too, and not of wave faces. Leave out the hours when the spot was
forecast flat or breaking, and add up each side. The correction is **100 × (reported ÷ forecast − 1)**, so
reports that add up to 150 m, against forecasts of 120 m, give 25.

**A correction never lifts a spot over the breaking fraction of its depth.** In 3 m of water, 2.00 m with a
correction of 25 reads 2.34 m, and `is_breaking` is set. If the beach really gets more, check the map's depth
there, or move the spot out to deeper water. A negative correction lowers a breaking spot like any other, and
leaves `is_breaking` set.

## Breaking

Waves break when all the swell in a cell, averaged over the hour, is higher than the breaking fraction
of its depth. The swell is cut down to that limit for good, and each storm loses the same share. A
pulse with no band that's too high by itself, without any focusing, also breaks, however briefly it
passes. This has some limits:

- **Each plain pulse needs a packet or two across every cell.** Set `packets_per_hour` to at least 1.5 times
  the map's diagonal, counted in cells, and more if swell fans out on its way to a reef. The default
  is enough for 900 × 900 cells. With too few, pulses miss each other, and swell gets over too high.
- **Plain pulses that change by the hour need ten times the diagonal,** if their direction or period changes.
  That's 5,660 for 400 × 400 cells, and the default is enough for 140 × 140. In the hour when one pulse takes over
  from another, each has only some of its packets in a cell, and a cell that gets extra is cut. With that many,
  **such swell can come to 85% of the limit** and not break. In trials on an even floor, a few packets broke at
  90%, with heights still within 1%. At 95% spots were often marked as breaking, and read up to 4% low, and at 99%
  up to 8%. With only 1.5 times the diagonal, swell at 89% read a fifth low.
- **Over an uneven floor, a pulse needs about ten across a cell.** Bumps and drop-offs scatter the packets, and a cell's
  swell is then measured by those that happen to cross it. With five, swell got over a reef up to a fifth too
  high in trials, and with under two, up to two thirds. It can also be cut by a tenth or so too much.
- **The hour and the cell are the smallest units.** Swell that only fills part of an hour, or part of
  a cell, is judged by its average over the whole. Two that pass in the same hour count together. In
  the hour when it arrives, a pulse that's too high by itself can lose a larger share than the rest.
- **A reef that's rough or aslant** has corners that focus swell, and a step in its edge can cut the
  same swell twice. On a wide shelf behind such an edge, swell at four fifths of the limit lost up to
  an eighth of its height in trials, and bigger swell read up to a quarter under the limit.
- **Swells that meet head on** in wide surf are held to the limit to within about 5%, and their
  shares are rough. Where swell goes round in circles in the surf, as on flats among deep pools, the
  cuts may not settle, and only each report, and the own height of a packet with no band, are sure to
  be limited.
- **Deep water isn't measured.** That's water which could hold all the pulses at once, shoaled and
  then focused to four times their height. Swell that's focused more than that doesn't break there.

## How sure it is

**Proved,** with where each proof stops

Most of these rules are proved about one part of the library, such as a packet's step or a spot's report. That
each part is handed your map, settings, pulses and tide unchanged, and that spots are shown the paths that packets
really took, are only tested.

- **Land.** No step of a packet crosses land, or slips between two cells of land that touch at a corner. On the
  map, a packet spends each hour in water that's joined to where it began that hour, or came in. It adds nothing to
  a spot that land cuts off from there. That a packet from outside comes in at the map's edge is only tested.
- **Edges.** With no edge marked, a packet that reaches the map comes in unchanged. Coming in never moves or
  breaks a packet. The choice of what an edge does is proved too: only a marked edge or a side turns swell, and
  only a side or the landward edge keeps it out. The landward edge lets it in exactly where the water is half its
  deep wavelength or more, and a side lets none in unturned where it's less. A side doesn't turn it into water that
  has land seaward of it. Finding which edge a packet meets, acting on that choice, working out the wavelength, and
  a packet's direction, height and time as it comes in are only tested.
- **Periods.** Of two packets that set out together and spend an hour in open ocean, the one whose period is
  longer by a millisecond or more ends ahead. On the map, each step goes at its period's deep-water speed if the
  water is a wavelength deep, about 350 m for 15 s. That the steps add up to an hour's distance is only tested.
- **Bands.** Each packet sets out with a period inside its pulse's band, and with the pulse's whole height to fade
  by. It's marked as banded exactly when `period_below`, `period_above` or `scatter` isn't 0. How the energy is
  shared among periods and directions, that none is made or lost, and when it arrives are only tested.
- **Breaking.** Waves break when all the swell in a cell is too high, but only part of that is proved. A packet's
  own height, which leaves out focusing and other swell, is within the breaking fraction of the depth, tide
  included, at both ends of each step on the map. That limit only breaks a packet that's over it, and doesn't apply
  to a banded one. Every packet takes the cut that was worked out for the cell where its step ends, and once broken
  it stays broken. **How much swell gets over a reef is only tested.** That takes in working out each cell's cut,
  and the energy that a packet loses by being too high.
- **Banks.** A packet doesn't go on once it has been counted as turning back three times, and that rule ends none
  sooner. Counting its turns, and that this clears a bank, are only tested.
- **Paths.** Breaking doesn't change where a packet's next step goes, how long it takes, or how the packet turns
  at an edge. That its path is the same for the whole hour, unless it fades sooner, is only tested.
- **Reports.** A height is a number from 0 up to the breaking fraction of the depth in its spot's cell, tide
  included, and a dry spot's is 0. Before its correction, it's the height of the energy that the spot counted, or
  that limit if it's lower. A wet spot lists each storm that it counted and no other, and has no height without
  one. That it counts all the swell that passes, the area that this is spread over, and each storm's part of the
  height are only tested.
- **Corrections.** A spot's height is changed by its own percentage, as far as the breaking limit. A flat spot
  stays flat, a breaking one stays breaking, and the storms keep their order, directions and periods. A correction
  of 0 leaves the whole report as it was. That each storm changes by the same share, that a spot held at the limit
  is marked as breaking, and that other spots and the counts of packets don't change are only tested.
- **The census.** Traveling, broken, faded and off the map add up to the number launched, and only the count of
  traveling packets can fall. A packet that has broken is counted as broken. One is only counted as faded if it's
  below the fade height or has turned back three times, and as off the map if it's outside the map or just one edge
  is marked, so that the others can keep it out. A pulse launches `packets_per_hour` packets in an hour, or none. That it does so in the hours
  that you gave, that a packet which meets land is counted as broken, working out the height that it fades by, and
  that none is given up while it could still reach the map are only tested.
- **Bad numbers.** A map, a spot, a setting, a pulse or a tide is accepted exactly when its numbers are in
  range, and a pulse doesn't start in the past. A refused pulse or tide changes nothing. Which problem
  is named is only tested.

**Checked at run time**
- A packet's height and energy, a cell's cut and the energy that a spot counts are never NaN or negative.
  The proofs about heights rest on this. That no accepted numbers trip the check is only tested.
- Indexes and counts that aren't proved.

If such a check fails, or memory runs out, the process aborts, unless the call is inside `swell_TRY`.

**Only tested**
- Speeds, turning and heights, against the dispersion relation, Snell's law and the textbook's
  shoaling and refraction factors, on gentle slopes and over drop-offs that follow the grid. Nothing
  has been compared with a real buoy.
- Swell that comes in over a marked edge or a side, against the same formulas, wherever a straight
  coast is cut off and whichever way it faces, and that it breaks by its height after turning. That a front
  which reaches as far as "Near the end of a front" asks gives a spot all of its swell.
- That with one edge marked, no swell from any direction gets into a shallow lagoon behind a barrier island.
- That swells break together, and lose the same share, however they're divided: on deep bars of any
  bearing, and on sloping reefs that shoal and turn them.
- That hourly pulses which veer don't break at 85% of the limit, with the packets that "Breaking" asks for.
- That over a shoal which focuses swell, all the swell in each cell is within a tenth of the limit, or
  under it.
- Banded swell in deep water, against a slow model of the triangles, for fronts of any bearing. That a band
  brings as much in all as one period does, and none early. That it breaks with other swell on bars and
  reefs, and doesn't break or fade once it has been thinned.
- That swell which is under the limit behind a drop-off doesn't break, and that behind a slanting one
  it's as high in one pulse as in four.
- That a bumpy shelf makes no swell fade, and that a reef behind it holds swell to within a fifth of
  what its depth allows.
- That small banks of many shapes are flat two hours after a storm, with tides and bands too, and that swell which
  bends round an island or a headland, or follows a ridge, doesn't fade.
- That swell runs up a channel at its full height, as far from the walls as "Call it" asks, at any bearing.
- That swell goes right up to the land, and passes a corner that it doesn't touch.
- That whole forecasts are flat wherever a flood fill says that land cuts the water off, whichever
  edges are marked.
- Fading, aiming a pulse at the map, and a report's direction and period.
- That numbers at the ends of their ranges give sound reports, and that a floor which is uneven for
  thousands of cells overflows nothing.
- The C interface, by tests.c, edges.c, bands.c, corrections.c and pitfalls.c in hosts/c. The scripts in slow/
  run the demo with all its packets, the cases in edges.c on turned maps, and the large ones in pitfalls.c.
