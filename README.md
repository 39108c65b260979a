# swell

This is a library for a surf forecaster's C program. You give it a depth map, your surf spots, the swell that each
storm sends out and each hour's tide. It carries that swell from the storms, bends it around headlands and breaks it
in the shallows. Each hour it returns the height, direction and period at every spot, and the storms that they're from.

- The **map** is a grid of square **cells**, each with a depth. A **spot** is a circle on it whose waves are reported.
- A **pulse** is swell that a storm sends out for some hours. It has a height, a direction and a **period**, which is
  the time between crests. A storm can have several pulses.
- A pulse's **front** is the straight line from which it sets out, at right angles to its direction. The front is
  usually far off the map. A **spread** makes its ends fan outward.
- A **packet** is a small piece of a pulse's energy, which the library follows along its own path. More packets give
  steadier heights, and take longer. Every packet is counted as traveling, broken, faded or off the map. One
  fades when it falls below the **fade height**, which is 1 cm unless you set it.
- A **banded** pulse has a range of periods, or a range of directions, which is its **scatter**. A **plain** one has
  neither.
- The **breaking limit** is the highest wave that water can hold. It's a fraction of the depth, tide included, and
  that fraction is 0.78 unless you set it. Swell that's higher breaks, and is **cut** down to the limit.
- A **marked edge** of the map is one that you've said faces the open sea.

Lengths are in meters. From the map's southwest corner, x runs east and y runs north. A height is a significant
height, and a direction is the compass bearing that swell comes *from*.

## Build it, and run a forecast

Save this as example.c, in this folder:

```c
#include <stdio.h>
#include "swell.h"

int main(void) {
  // One row of 500 m cells that shelves toward a beach in the east.
  double depths[] = {200, 120, 60, 30, 15, 8, 3, -2};
  swell_Grid grid = {.columns = 8, .rows = 1, .cell_size = 500, .depths = {depths, 8}};
  swell_Spot spot = {.x = 2750, .y = 250, .radius = 150};
  swell_Settings settings = swell_default_settings();
  swell_SeaOrProblem sea = swell_Sea_new(&grid, (swell_SpotSlice){&spot, 1}, &settings);
  if (sea.kind == swell_SeaOrProblem_failed) return 1;

  // Storm 7 is 500 km to the west, and sends out 3 m swell of 15 s for six hours.
  swell_Pulse pulse = {.storm = 7, .x = -500e3, .y = 0, .width = 200e3, .direction = 270,
                       .spread = 15, .height = 3, .period = 15, .start_hour = 0, .hours = 6};
  if (swell_Sea_add_pulse(&sea.ok, &pulse).kind == swell_NothingOrProblem_failed) return 1;

  for (int hour = 0; hour < 24; hour++) {
    swell_ReportListOrProblem reports = swell_Sea_advance(&sea.ok, /* tide */ 0.5);
    if (reports.kind == swell_ReportListOrProblem_failed) return 1;
    swell_Report *report = &reports.ok.data[0];
    if (report->storms.size > 0)
      printf("hour %d: %.1f m from %.0f degrees, storm %d\n", hour, report->height,
             report->direction.value, (int)report->storms.data[0].storm);
    swell_drop_ReportList(&reports.ok);
  }

  swell_drop_Sea(&sea.ok);
}
```

Then build the library and the example, and run it. The first command takes a few minutes, since it also runs the
proofs and the tests.

```sh
stet release swell.stet --lib c -o out
cc -O2 -Iout example.c out/libswell.a -pthread -lm -o out/example
out/example
```

It prints the hours in which the spot has swell:

```text
hour 11: 0.6 m from 270 degrees, storm 7
hour 12: 2.2 m from 270 degrees, storm 7
hour 13: 2.2 m from 270 degrees, storm 7
hour 14: 2.2 m from 270 degrees, storm 7
hour 15: 2.2 m from 270 degrees, storm 7
hour 16: 2.2 m from 270 degrees, storm 7
hour 17: 2.1 m from 270 degrees, storm 7
```

out/swell.h documents every field. `swell_Sea_census` counts the packets, and `swell_describe` words a refusal. Zero
any pulse or spot that you fill in a field at a time, and use each sea from one thread at a time.

hosts/c/forecast.c is a larger demo, which builds the same way. It forecasts four days at two beaches that are a mile
apart, on either side of a headland. In hour 36, one reads 2.3 m and the other 0.8 m.

## What's proved, and what's only tested

**Whether a height is right is only tested.** The tests compare heights, speeds and turning with the textbook's
formulas on slopes, drop-offs, reefs and marked edges, and bands with a slow model. Nothing has been compared with a
real buoy.

The compiler proves the rules below, mostly about one part of the library at a time. That each part is handed your
numbers unchanged, and that spots are shown the paths that packets really took, are only tested.

- **Land.** No step of a packet crosses land, or slips between two cells of land that touch at a corner. On the map, a
  packet adds nothing to a spot that land cuts off from where it began the hour, or came in. That it comes in at the
  map's edge, and goes right up to the land, are only tested.
- **Periods.** Of two packets that set out together and spend an hour in open ocean, the one whose period is longer by
  a millisecond or more ends ahead. On the map, each step goes at its period's deep-water speed if the water is a
  wavelength deep. That the steps add up to an hour's distance is only tested.
- **Reports.** A height is from 0 up to the breaking limit of its spot's cell. Before its correction, it's the height of
  the energy that the spot counted, or that limit if it's lower. A wet spot lists just the storms that it counted, and
  has no height without one. What it counts, the area that this is spread over, and each storm's height, direction and
  period are only tested.
- **Breaking.** A plain packet's own height, which leaves out focusing and other swell, is within the limit at both ends
  of each step on the map. Every packet takes the cut that was worked out for the cell where its step ends. Breaking
  doesn't change its next step, or how it turns at an edge. Working out the cuts, and so **how much swell gets over a
  reef, is only tested.**
- **Counting.** The four counts of packets add up to the number launched, and only that of traveling ones can fall. One
  that has broken is counted as broken for good. One only fades if it's below the fade height or has turned back three
  times. That a pulse launches in its own hours, that a packet which meets land is broken, and that none is given up
  while it could still reach the map are only tested.
- **Edges.** With none marked, a packet comes in unchanged. Coming in never moves or breaks it. With one marked, swell
  only comes in unturned where the water is half its deep wavelength or more, and isn't turned into water that has land
  seaward of it. That's proved of the choice that an edge makes. Finding the edge, working out the wavelength and acting
  on the choice are only tested.
- **Bands.** Each packet sets out with a period inside its pulse's band, and with the pulse's whole height to fade by.
  How the energy is shared out, that none is made or lost, and when it arrives are only tested.
- **Banks.** A packet ends once it has been counted as turning back three times. Counting its turns, and that this
  clears a bank, are only tested.
- **Corrections.** A spot's height is changed by its own percentage, as far as the limit, and 0 changes nothing. A flat
  spot stays flat, and a breaking one stays breaking. That each storm changes by the same share, and that other spots
  and the counts don't change, are only tested.
- **Bad numbers.** A map, a spot, a setting, a pulse or a tide is accepted exactly when its numbers are in range, and a
  pulse doesn't start in the past. A refused pulse or tide changes nothing. Which problem is named is only tested.

As the library runs, it checks that no packet's height or energy, and no cut, is NaN or negative. The proofs about
heights rest on this. It also checks the indexes and counts that aren't proved. That no accepted numbers trip a check is
only tested. If one fails, or memory runs out, the process aborts, unless the call is inside `swell_TRY`.

`stet prove` runs the proofs, and `stet test --scripts` runs the tests, including this page's example and those in
hosts/c. slow/c.sh runs the C cases that take minutes.

## Maps and spots

- **Turn a feed's marks for a missing value into NaN** if they could be real, as a depth of 9999 or -999, a direction
  of 99 or a tide of 9.99 could. A depth of -9999, and a tide, height or period of ±99 or beyond, are refused.
- **Give a drop-off several cells** if it lies aslant of the grid. One that's a single cell wide is a staircase, and
  swell behind it was up to 8 degrees out in trials.
- **Keep spots clear of walls.** Within a cell of any land, even a jetty or a cliff, the bottom slopes up to it and
  turns swell ashore. A spot there can read flat while swell runs past. Leave one whole cell of water between a spot's
  circle and a wall that follows the grid, and two if the wall lies aslant. So a channel needs at least three cells
  across, or five if it's aslant, and one more for each cell by which the spot is wider than one. Use smaller cells if
  there isn't room.

## Edges

All that's off the map is deep ocean, and by default swell isn't turned as it crosses an edge. On a survey that stops
at 30 m, that can put it 14 degrees out. So unless the map reaches deep water, and its spots are well away from its
other edges, mark the open sea before you make a sea:

```c
settings.open_edges.west = true;  // There are also north, east and south.
```

Swell then comes in over that edge as if it had crossed a gentle slope from deep water, up to the depth where it
enters, tide included. The slope takes no time, and nothing breaks on it. Its contours are parallel to the edge, so
lay the grid along the coast. Nothing else beyond an edge is known, such as a canyon or a sheltering headland.

**For a stretch of coast, mark the seaward edge alone,** even if it's deep. The two next to it are then the map's
*sides*, and the coast is taken to run straight on past them. The fourth edge is *landward*.

- Swell that heads shoreward comes in over a side already turned by the same slope.
- Any other swell at a side, and all swell at the landward edge, only comes in where the water, tide included, is at
  least half its deep wavelength. That's 176 m for 15 s. It isn't turned, and the rest is counted as off the map. So a
  lagoon gets none from the land, but a spot may read flat where a longer map would have bent some swell in to it.
- Cut the sides clear of rocks and islands. Land in a side's outermost cells runs on past it like a barrier island,
  and keeps swell out of the side from there to the shore.
- A bar or a reef that crosses a side doesn't break the swell that comes in behind it. A spot there read 2.6 m in a
  trial, where one far from the side read 1.1 m.

**For an island or a cape, mark each edge that has open sea beyond it.** With two or more marked there are no sides,
and an unmarked edge turns nothing. Where two marked edges meet in shallow water, each turns swell its own way, and the
two cross in a wedge behind the corner. The wedge can reach right across the map. In 20 m of water it read 2.5 m, with
1.8 m to either hand. Take such a corner out to deep water if you can.

**Keep a pulse's front off the map.** Any part that lies over the map's water makes swell there, which isn't turned or
kept out, even in a lagoon.

**Make the front wide enough.** Swell goes straight until it meets the map, and is turned all at once, which carries it
further along the coast than the real slope would. So on a straight coast, a spot outside the surf reads the same
wherever you cut the map off, but only if a wider front would bring it no more swell on either map.

- Call A the swell's angle off straight at the shore, in deep water. Call W the distance from the spot out to deep
  water, or to the marked edge of your largest map if that's nearer.
- Cutting the map can move the edge of the swell by up to W × tan A, the way that the swell runs along the coast.
  It's usually much less: 1 to 2 km in trials, where that bound was 18.5 km.
- Draw a line from the spot straight back to the front, against the swell. Have the front reach past that line by the
  spot's radius on both hands, and by W × sin A more on the hand that the swell runs toward along the coast. W more on
  both is always enough.
- With a scatter, that goes for each of its directions, though its edge is soft and it matters less. If in doubt,
  widen the front and see whether the spot moves.

## Bands

A real storm sends out many periods and directions at once, while a plain pulse arrives all together and casts hard
shadows. So give a storm's pulse three more numbers, which are 0 unless you set them:

```c
pulse.period = 16;
pulse.period_below = 4;  // The band runs from 12 s
pulse.period_above = 3;  // to 19 s.
pulse.scatter = 25;      // Each part of the front sends swell up to 25 degrees to either hand.
```

The height is still that of all the swell at the front. Periods share its square as a triangle that peaks at `period`,
and directions share it as another. The band has to stay within 1 s to 50 s, and `scatter` and `spread` can add up to
80 degrees at most.

- **`period` is the feed's peak period,** at the front.
- **The band's mean is `period` + (`period_above` − `period_below`) / 3.** So if the feed has a mean period too, make
  the two sides differ by three times its gap from the peak. With only a peak, start with a third of it below and a
  fifth above for a storm's own sea, and a tenth on each side for old swell that you launch near the map. Those are
  rules of thumb. If the first swell comes too early, shorten the side above, and if the last lingers, the one below.
- **`scatter` is 2.45 times the feed's directional spread,** if that's a standard deviation, as it usually is. So
  10 degrees gives 25, and anything over 32 has to be given as 80. If the feed has the whole width at half the peak, use
  that as it is.
- **`spread` isn't the feed's spread.** A scatter already thins a distant storm's swell, so leave `spread` at 0 unless
  the storm's winds fan outward.
- **A band has one peak, and no long tail,** so give a storm with two peaks a pulse for each. Two with one storm number
  are reported as their average, weighted by energy, so give them two numbers to see each.

## Corrections

If a spot is out by much the same share in every swell, give it a correction, from −80 to 80:

```c
spot.correction = 25;  // The swell here is a quarter higher than the map makes it. -20 is a fifth lower.
```

Its height and each of its storms' are changed by that share, and no other spot's are.

To work one out, forecast a season with the correction at 0, and pair each beach report with that hour's height. The
reports have to be of significant height too, and not of wave faces. Leave out the hours when the spot was forecast flat
or breaking, and add up each side. The correction is **100 × (reported ÷ forecast − 1)**, so reports that add up to
150 m, against forecasts of 120 m, give 25.

A correction never lifts a spot over its breaking limit. In 3 m of water, 2.00 m with a correction of 25 reads 2.34 m,
and `is_breaking` is set. If the beach really gets more, check the map's depth there, or move the spot out to deeper
water. A negative correction lowers a breaking spot like any other, and leaves `is_breaking` set.

## How many packets

Each pulse launches `packets_per_hour` packets in each of its hours, which is 2,000 unless you set it. They're spread
across the whole map as the swell sees it. With a wide scatter, count them across the widest view of the map that any of
its directions has. So 100 across a spot 600 m wide, on a map 20 km across, takes 3,300, and 50 across a cell of 100 m
takes 10,000.

Use the most that any row asks for. If in doubt, double them and see whether the forecast moves. Every hour has the same
packets, so in steady swell too few give a steady error, and not a flicker.

| For | Use at least | With fewer, in trials |
|-|-|-|
| A plain pulse's height | 20 across a spot, and more if it's sheltered or the swell barely crosses a marked edge | A spot reads uneven or flat. With 12, one behind the corner of a side was 2% out. |
| A band's height | 100 across a spot, or 500 if it's sheltered or swell only grazes it | Heights were typically 2.5% out with 50, against 0.5% with 250. |
| Plain pulses breaking, on an even floor | 1.5 times the map's diagonal in cells, and more if swell fans out on its way to a reef. The default covers 900 × 900 cells. | Pulses miss each other, and swell gets over too high. |
| The same, if direction or period changes by the hour | 10 times the diagonal, which is 5,660 for 400 × 400 cells. The default covers 140 × 140. | With 1.5 times, swell at 89% of the limit broke, and read a fifth low. |
| Plain pulses breaking, on an uneven floor | 10 across a cell | Swell got over a reef up to a fifth too high with 5, and two thirds with under 2. It can also be cut by a tenth too much. |
| A band breaking | 50 across a cell. With no scatter, a few will do on a straight reef that it meets squarely. | With under 25, swell at nine tenths of the limit began to break. With under 1, a packet counts as its pulse's whole height. |

**For a distant storm's band, multiply by 1 + D / `hours`,** since each hour gets only some of the periods. D is the
hours by which they draw apart, which is the distance in km / 2.8 × (1 / shortest − 1 / longest). That's 95 for 12 s to
20 s from 8,000 km.

A cell is cut whenever it happens to get extra packets, and the loss is for good. So some error is left even with these
numbers:

- A band read 3 to 5% low behind a reef with 50 across a cell, against up to 13% with 12 and 1 to 2% with 250. After
  170 cells of surf it read 9% low with 50, against 21% with 10 and 3% with 250.
- Plain pulses that change by the hour stay unbroken up to 85% of the limit. On an even floor, a few packets broke at
  90%, with heights still within 1%. At 95% spots were often marked as breaking and read up to 4% low, and at 99% up
  to 8%.

## Limits

It's a ray model on a flat earth, with no diffraction, reflection, wind, currents or bottom friction. So a deep shadow
reads flatter than it really is, though a scatter partly fills it in.

### Breaking

Waves break when all the swell in a cell, averaged over the hour, is over the breaking limit. The swell is cut down to
that limit for good, and each storm loses the same share. A plain pulse that's too high by itself, without any focusing,
also breaks, however briefly it passes.

- **A spot is marked as breaking if most of its swell has broken,** even in deep water behind a reef.
- **The hour and the cell are the smallest units.** Swell that only fills part of either is judged by its average over
  the whole, and two that pass in the same hour count together. In the hour when it arrives, a plain pulse that's too
  high by itself can lose a larger share than the rest.
- **A band only breaks by that average,** however slight the band. In the hour when it arrives or ends, or if it's
  narrower than a cell, more gets over a reef than would of a plain pulse.
- **A reef that's rough or aslant** has corners that focus swell, and a step in its edge can cut the same swell twice.
  On a wide shelf behind such an edge, swell at four fifths of the limit lost up to an eighth of its height in trials,
  and bigger swell read up to a quarter under the limit.
- **Swells that meet head on** in wide surf are held to the limit to within about 5%, and their shares are rough. Where
  swell goes round in circles in the surf, as on flats among deep pools, the cuts may not settle. Only each report, and
  a plain packet's own height, are then sure to be limited.
- **Deep water isn't measured.** That's water which could hold all the pulses at once, shoaled and then focused to four
  times their height. Swell that's focused more than that doesn't break there.

### Thin swell

- **A band's first and last hours are ragged,** since the tips of its triangle get few packets. So are deep shadows.
- **Being thinned by a band doesn't fade swell,** so a report may list a storm that's under `fade_height`.

### Banks

The rim of an offshore bank turns swell inward, and cells can't say exactly which swell gets off. So a packet ends when
it has turned back three times, and is counted as faded unless it has broken. That's a circle and a half on a round
bank.

- **Swell can outlast its storm by the time that those turns take.** That's about 45 minutes on a bank 5 km across and
  10 m deep, and longer in proportion on a wider one.
- **A spot on the rim is rough,** since some of its swell is going round. On that bank, the number of turns
  allowed changed its height by up to a tenth, and didn't change the middle's.
- **The odd packet that would have got away is ended too,** as from a very rough floor, a ridge with hairpin bends or
  the wide shelf round an island.

### Time and memory

A packet takes about 1.1 µs for each cell that it crosses. The demo's four days take 30 s with 8,000 packets an hour,
and a map of 4,000 × 4,000 cells with 1,000 spots takes 8 s for each hour of a pulse. A map that's surf or bumps from
edge to edge can take twice as long or more.

Each shallow cell that a packet crosses in an hour takes up to 170 bytes, though packets that take the same route share
them. Two plain pulses over 1,000 × 1,000 cells of surf take 750 MB. A scatter's packets seldom share a route, so 10,000
an hour there take 1.6 GB.
