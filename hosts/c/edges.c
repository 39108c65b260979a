// Whole forecasts on maps with marked edges. With --turned, it runs the turned ones instead.
#include <math.h>
#include <stdio.h>
#include <stdlib.h>
#include <string.h>
#include "swell.h"

// Maps, marks and directions are given with the open sea to the west, before any turn.
typedef struct { int columns, rows; double cell_size; double (*depth)(double x); } Map;

static double survey_depth(double x) { return (3000 - x) / 100; }
static double shelf_depth(double x) { return (19000 - x) / 100 + fmax(0, 6000 - x) / 20; }
static double level_depth(double x) { (void)x; return 20; }
static double flats_depth(double x) { (void)x; return 3; }

static const Map survey = {64, 800, 50, survey_depth}, shelf = {200, 100, 100, shelf_depth};
static const Map level = {100, 100, 100, level_depth}, flats = {100, 100, 100, flats_depth};

// A spot, and what it should read. One with no height should list no storm.
typedef struct { double x, y, height, direction; } Reading;

enum { MAX_SPOTS = 4 };
typedef enum { NO_EDGE, SEAWARD_EDGE, ALL_EDGES } Marks;
typedef enum { UNCHECKED, HARDLY_BREAKS, BREAKS } Breaking;

typedef struct {
  const Map *map;
  Marks marks;
  double height, period, direction;
  Reading readings[MAX_SPOTS];
  double tide;
  Breaking breaking;
  // Whether it's also run with everything turned clockwise by one, two and three quarters.
  bool is_turned;
} Case;

#define ON_SURVEY(height, from) .readings = {{2000, 30000, height, from}}
#define ON_SHELF(height, from) {18000, 1000, height, from}, {18000, 4000, height, from}, {18000, 9000, height, from}
#define ON_FLATS(height, from) .readings = {{500, 8000, height, from}, {8000, 500, height, from}}

static const Case cases[] = {
  {&survey, SEAWARD_EDGE, 2, 18, 210, ON_SURVEY(1.78, 252.6), .is_turned = true},
  {&survey, SEAWARD_EDGE, 2, 18, 210, ON_SURVEY(1.69, 250.2), .tide = 3, .is_turned = true},
  {&survey, NO_EDGE, 2, 18, 210, ON_SURVEY(1.89, 238.4), .is_turned = true},
  {&survey, SEAWARD_EDGE, 2, 18, 270, ON_SURVEY(2.46, 270)},
  {&survey, NO_EDGE, 2, 18, 270, ON_SURVEY(2.46, 270)},
  {&shelf, SEAWARD_EDGE, 2, 15, 210, .readings = {ON_SHELF(1.66, 249.2)}, .is_turned = true},
  {&shelf, SEAWARD_EDGE, 2, 15, 330, .readings = {ON_SHELF(1.66, 290.8)}, .is_turned = true},
  {&shelf, SEAWARD_EDGE, 2, 15, 180, .readings = {ON_SHELF(0, 0), {1000, 5000, 2.00, 180}}},
  {&level, ALL_EDGES, 2, 15, 240, .readings = {{500, 8000, 1.90, 253.7}, {8000, 500, 1.52, 209.1}}},
  {&flats, SEAWARD_EDGE, 2, 14, 210, ON_FLATS(2.06, 257.7), .breaking = HARDLY_BREAKS},
  {&flats, SEAWARD_EDGE, 4, 14, 210, ON_FLATS(2.34, 257.7), .breaking = BREAKS},
};

typedef struct { int number, quarters; } Run;

#define EXPECT(condition) \
  do { \
    if (!(condition)) { \
      fprintf(stderr, "%s:%d: failed for cases[%d], turned %d times: %s\n", __FILE__, __LINE__, run->number, \
              run->quarters, #condition); \
      exit(1); \
    } \
  } while (0)

// A spot at this point, once the map has been turned.
static swell_Spot place(const Map *map, int quarters, double x, double y) {
  double width = map->columns * map->cell_size, height = map->rows * map->cell_size;
  double xs[] = {x, y, width - x, height - y}, ys[] = {y, width - x, height - y, x};
  return (swell_Spot){.x = xs[quarters], .y = ys[quarters], .radius = 150};
}

static swell_Sea new_sea(const Run *run) {
  const Case *one = &cases[run->number];
  const Map *map = one->map;
  int count = map->columns * map->rows, columns = run->quarters % 2 ? map->rows : map->columns;
  double size = map->cell_size, *depths = malloc(count * sizeof *depths);
  EXPECT(depths);
  for (int i = 0; i < count; i++) {
    double x = (i % map->columns + 0.5) * size, y = (i / map->columns + 0.5) * size;
    swell_Spot middle = place(map, run->quarters, x, y);
    depths[(int)(middle.y / size) * columns + (int)(middle.x / size)] = map->depth(x);
  }

  swell_Spot spots[MAX_SPOTS];
  size_t used = 0;
  for (; used < MAX_SPOTS && one->readings[used].x > 0; used++)
    spots[used] = place(map, run->quarters, one->readings[used].x, one->readings[used].y);

  swell_Settings settings = swell_default_settings();
  settings.halving_distance = 1e12;
  settings.packets_per_hour = 4000;
  swell_Edges *edges = &settings.open_edges;
  bool *clockwise[] = {&edges->west, &edges->north, &edges->east, &edges->south};
  for (int edge = 0; edge < 4; edge++)
    if (one->marks == ALL_EDGES || (one->marks == SEAWARD_EDGE && edge == run->quarters)) *clockwise[edge] = true;

  swell_Grid grid = {.columns = columns, .rows = count / columns, .cell_size = size, .depths = {depths, count}};
  swell_SeaOrProblem made = swell_Sea_new(&grid, (swell_SpotSlice){spots, used}, &settings);
  free(depths);
  EXPECT(made.kind == swell_SeaOrProblem_ok);
  return made.ok;
}

// Reads hour 5 of a pulse whose front is 50 km from the map's middle.
static void check(const Run *run) {
  const Case *one = &cases[run->number];
  const Map *map = one->map;
  swell_Sea sea = new_sea(run);
  double direction = fmod(one->direction + 90 * run->quarters, 360);
  swell_Spot middle = place(map, run->quarters, map->columns * map->cell_size / 2, map->rows * map->cell_size / 2);
  swell_Pulse pulse = {
    .x = middle.x + 50e3 * sin(direction * M_PI / 180),
    .y = middle.y + 50e3 * cos(direction * M_PI / 180),
    .width = 200e3, .direction = direction, .height = one->height, .period = one->period, .hours = 9,
  };
  EXPECT(swell_Sea_add_pulse(&sea, &pulse).kind == swell_NothingOrProblem_ok);

  for (int hour = 0; hour <= 5; hour++) {
    swell_ReportListOrProblem reports = swell_Sea_advance(&sea, one->tide);
    EXPECT(reports.kind == swell_ReportListOrProblem_ok);
    for (size_t spot = 0; hour == 5 && spot < reports.ok.size; spot++) {
      const swell_Report *found = &reports.ok.data[spot];
      Reading wanted = one->readings[spot];
      EXPECT(fabs(found->height - wanted.height) <= 0.02 * wanted.height);
      EXPECT(found->storms.size == (wanted.height > 0));
      if (wanted.height > 0)
        EXPECT(fabs(remainder(found->direction.value - wanted.direction - 90 * run->quarters, 360)) <= 1);
      if (one->breaking != UNCHECKED) EXPECT(found->is_breaking == (one->breaking == BREAKS));
    }
    swell_drop_ReportList(&reports.ok);
  }

  swell_Census census = swell_Sea_census(&sea);
  EXPECT(census.traveling + census.broken + census.faded + census.off_map == 6 * 4000);
  if (one->breaking != UNCHECKED) EXPECT((census.broken * 20 >= census.launched) == (one->breaking == BREAKS));
  swell_drop_Sea(&sea);
}

int main(int argc, char **argv) {
  bool wants_turned = argc > 1 && strcmp(argv[1], "--turned") == 0;
  for (int number = 0; number < (int)(sizeof cases / sizeof *cases); number++) {
    if (!wants_turned) check(&(Run){number, 0});
    if (wants_turned && cases[number].is_turned)
      for (int quarters = 1; quarters < 4; quarters++) check(&(Run){number, quarters});
  }
}
