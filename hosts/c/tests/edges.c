// What marked edges do to the swell that comes in over them.
#include "harness.h"

// Maps, marks and directions are given with the open sea to the west, before any turn.
static double survey_depth(double x, double y) { return (3000 - x) / 100; }
static double level_depth(double x, double y) { return 20; }
static double flats_depth(double x, double y) { return 3; }

static const Map survey = {64, 800, 50, survey_depth};
static const Map level = {100, 100, 100, level_depth}, flats = {100, 100, 100, flats_depth};

// A spot, and what it should read. One with no height should list no storm.
typedef struct { double x, y, height, direction; } Reading;

enum { MAX_SPOTS = 4 };

typedef struct {
  const Map *map;
  swell_Edges open_edges;
  double height, period, direction;
  Reading readings[MAX_SPOTS];
  double tide;
  Breaking breaking;
  // Whether the slow run also has everything turned clockwise by one, two and three quarters.
  bool is_turned;
} Case;

#define NO_EDGE {false}
#define SEAWARD_EDGE {.west = true}
#define ALL_EDGES {true, true, true, true}
#define ON_SURVEY(height, from) .readings = {{2000, 30000, height, from}}
#define ON_SHELF(height, from) {18000, 1000, height, from}, {18000, 4000, height, from}, {18000, 9000, height, from}
#define ON_FLATS(height, from) .readings = {{500, 8000, height, from}, {8000, 500, height, from}}

static const Case cases[] = {
  {&survey, SEAWARD_EDGE, 2, 18, 210, ON_SURVEY(1.78, 252.6), .is_turned = true},
  {&survey, SEAWARD_EDGE, 2, 18, 210, ON_SURVEY(1.69, 250.2), .tide = 3, .is_turned = true},
  {&survey, NO_EDGE, 2, 18, 210, ON_SURVEY(1.89, 238.4), .is_turned = true},
  {&survey, SEAWARD_EDGE, 2, 18, 270, ON_SURVEY(2.46, 270)},
  {&survey, NO_EDGE, 2, 18, 270, ON_SURVEY(2.46, 270)},
  {&shelf, SEAWARD_EDGE, 2, 15, 210, .readings = {ON_SHELF(1.66, 249.2)}, .is_turned = true},
  {&shelf, SEAWARD_EDGE, 2, 15, 330, .readings = {ON_SHELF(1.66, 290.8)}, .is_turned = true},
  {&shelf, SEAWARD_EDGE, 2, 15, 180, .readings = {ON_SHELF(0, 0), {1000, 5000, 2.00, 180}}},
  {&level, ALL_EDGES, 2, 15, 240, .readings = {{500, 8000, 1.90, 253.7}, {8000, 500, 1.52, 209.1}}},
  {&flats, SEAWARD_EDGE, 2, 14, 210, ON_FLATS(2.06, 257.7), .breaking = HARDLY_BREAKS},
  {&flats, SEAWARD_EDGE, 4, 14, 210, ON_FLATS(2.34, 257.7), .breaking = BREAKS},
};

// Reads hour 5 of a pulse whose front is 50 km from the map's middle.
static void check(const Case *one, int quarters) {
  name_case("cases[%d], turned %d times", (int)(one - cases), quarters);
  swell_Spot spots[MAX_SPOTS];
  size_t used = 0;
  for (; used < MAX_SPOTS && one->readings[used].x > 0; used++)
    spots[used] = (swell_Spot){one->readings[used].x, one->readings[used].y, 150};

  Forecast found = start((Setup){*one->map, {spots, used}, one->open_edges, .packets = 4000, .quarters = quarters});
  swell_Pulse pulse = swell_from_afar(*one->map, one->direction, one->height, 50e3);
  pulse.width = 200e3;
  pulse.period = one->period;
  add_pulse(&found, pulse);
  run_to(&found, 5, one->tide);

  for (size_t spot = 0; spot < used; spot++) {
    swell_Report report = found.reports[spot];
    Reading wanted = one->readings[spot];
    EXPECT(is_about(report.height, wanted.height, 2) && report.storms.size == (wanted.height > 0));
    if (wanted.height > 0) EXPECT(comes_from(report, wanted.direction + 90 * quarters, 1));
    if (one->breaking != UNCHECKED) EXPECT(report.is_breaking == (one->breaking == BREAKS));
  }
  EXPECT(breaks_as(found.census, one->breaking));
  finish(&found);
}

static void test_two_marked_edges_cross_their_swell_in_a_wedge(void) {
  Map map = {60, 60, 100, level_depth};
  Setup setup = {map, SPOTS({1000, 5000, 300}, {5000, 1000, 300}, {3000, 3000, 300}), ALL_EDGES};
  Forecast found = forecast_of(setup, swell_from(map, 225, 2), 5);
  EXPECT(is_about(found.reports[0].height, 1.76, 2) && is_about(found.reports[1].height, 1.76, 2));
  EXPECT(is_about(found.reports[2].height, 2.49, 2));
  finish(&found);
}

static double coast_depth(double x, double y) { return (20000 - x) / 100; }

// The spot and the front stay where they are on the coast, while the map's corner moves.
static void test_a_spot_that_a_front_covers_reads_the_same_on_a_cut_map(int west, int south) {
  Map map = {(20000 - west) / 100, (40000 - south) / 100, 100, coast_depth, west, south};
  swell_Pulse pulse = swell_from(map, 225, 2);
  pulse.x = -50000 - west;
  pulse.y = 32000 - south;
  Forecast found = forecast_of((Setup){map, SPOTS({18500 - west, 30000 - south, 300}), SEAWARD_EDGE}, pulse, 5);
  EXPECT(is_about(found.reports[0].height, 1.83, 3));
  finish(&found);
}

int main(int argc, char **argv) {
  test_two_marked_edges_cross_their_swell_in_a_wedge();
  if (wants_slow(argc, argv)) {
    test_a_spot_that_a_front_covers_reads_the_same_on_a_cut_map(0, 0);
    test_a_spot_that_a_front_covers_reads_the_same_on_a_cut_map(17000, 0);
    test_a_spot_that_a_front_covers_reads_the_same_on_a_cut_map(0, 25000);
  }

  for (const Case *one = cases; one < cases + COUNT(cases); one++) {
    int turns = one->is_turned && wants_slow(argc, argv) ? 4 : 1;
    for (int quarters = 0; quarters < turns; quarters++) check(one, quarters);
  }
}
