// Whole forecasts of banded pulses. Each runs on a thread of its own.
#include <math.h>
#include <pthread.h>
#include <stdio.h>
#include <stdlib.h>
#include <string.h>
#include "swell.h"

enum { PACKETS = 10000, MAX_SPOTS = 2, MAX_READINGS = 5 };

typedef struct {
  int columns, rows;
  double cell_size;
  double (*depth)(double x, double y);
  bool is_open_west;
  swell_Spot spots[MAX_SPOTS];
} Map;

static double ocean_depth(double x, double y) { (void)x, (void)y; return 4000; }
static double island_depth(double x, double y) { return 1600 < x && x < 2400 && 4600 < y && y < 5400 ? -10 : 4000; }
static double shelf_depth(double x, double y) { (void)y; return (19000 - x) / 100 + fmax(0, 6000 - x) / 20; }
static double reef_depth(double x, double y) { (void)y; return x < 3000 ? 3 + (3000 - x) / 10 : x < 3600 ? 3 : 10; }

static const Map ocean = {10, 10, 1000, ocean_depth, false, {{5000, 5000, 2000}}};
static const Map island = {100, 50, 200, island_depth, false, {{6400, 5000, 300}, {17000, 5000, 300}}};
static const Map shelf = {200, 100, 100, shelf_depth, true, {{18000, 1000, 300}, {18000, 9000, 300}}};
static const Map reef = {120, 40, 50, reef_depth, true, {{3300, 1000, 200}, {4500, 1000, 200}}};

// What a spot should read in an hour. A period or a direction of 0 isn't checked.
typedef struct { int hour, spot; double height, period, direction; } Reading;

typedef enum { UNCHECKED, HARDLY_BREAKS, BREAKS } Breaking;

// Where the direction, distance, width, hours, copies, fade height or last hour is 0, it's the usual one.
typedef struct {
  const Map *map;
  double height, shortest, period, longest;
  double scatter, spread, direction, distance, width, south;
  int hours, copies;
  double fade_height;
  Reading readings[MAX_READINGS];
  int last_hour;
  Breaking breaking;
  // What the squares of all the hours' heights add up to.
  double squares;
  // The first spot is flat up to the first of these hours and from the last, and never between the other two.
  int arrival[4];
} Case;

#define SWELL(meters, low, peak, high) .height = meters, .shortest = low, .period = peak, .longest = high
#define FAR_STORM .distance = 8000e3, .width = 800e3
#define LONG_STORM FAR_STORM, .spread = 20, .hours = 12, .last_hour = 260, .squares = 36.2
#define DRAWN_APART .arrival = {141, 150, 235, 250}, .readings = { \
  {150, 0, 0.33, 19.3}, {165, 0, 0.73, 17.8}, {183, 0, 0.87, 16.1}, {200, 0, 0.67, 14.7}, {225, 0, 0.36, 13.0}}
#define NEAR_STORM SWELL(4, 15, 15, 15), .distance = 1000e3, .width = 200e3, .last_hour = 30
#define AT_BOTH(height, period, from) .readings = {{3, 0, height, period, from}, {3, 1, height, period, from}}
#define AT_EACH(hour, first, second) .readings = {{hour, 0, first}, {hour, 1, second}}

static const Case cases[] = {
  {&ocean, SWELL(5, 12, 16, 20), LONG_STORM, DRAWN_APART},
  {&ocean, SWELL(5, 12, 16, 20), LONG_STORM, DRAWN_APART, .fade_height = 1},
  {&ocean, SWELL(5, 16, 16, 16), LONG_STORM},
  {&ocean, SWELL(2, 10, 15, 17), .direction = 350, .scatter = 30, .readings = {{3, 0, 2.00, 14.0, 350}}},
  {&ocean, SWELL(2, 15, 15, 18), .direction = 350, .scatter = 30, .readings = {{3, 0, 2.00, 16.0, 350}}},
  {&ocean, NEAR_STORM, .scatter = 30, .readings = {{30, 0, 2.35, 15, 270}}},
  {&ocean, NEAR_STORM, .readings = {{30, 0, 4.00, 15, 270}}},
  {&ocean, NEAR_STORM, .south = 300e3, .scatter = 30, .readings = {{30, 0, 1.58, 15, 254.1}}},
  {&ocean, NEAR_STORM, .south = 300e3, .readings = {{30, 0, 0}}},
  {&ocean, NEAR_STORM, .south = 600e3, .spread = 20, .scatter = 30, .readings = {{30, 0, 0.95, 15, 242.0}}},
  {&ocean, NEAR_STORM, .south = 600e3, .spread = 20, .readings = {{30, 0, 0}}},
  {&island, SWELL(2, 15, 15, 15), .scatter = 20, AT_EACH(3, 1.44, 1.84)},
  {&island, SWELL(2, 15, 15, 15), AT_EACH(3, 0, 0)},
  {&shelf, SWELL(2, 10, 15, 18), .direction = 210, .scatter = 40, AT_BOTH(1.60, 14.5, 250.7)},
  {&shelf, SWELL(2, 10, 15, 18), .direction = 180, .scatter = 40, AT_BOTH(0.79, 14.4, 246.4)},
  {&reef, SWELL(4, 10, 14, 18), .scatter = 20, AT_EACH(3, 2.34, 1.80), .breaking = BREAKS},
  {&reef, SWELL(2, 10, 14, 18), .scatter = 20, .copies = 4, AT_EACH(3, 2.34, 1.80), .breaking = BREAKS},
  {&reef, SWELL(1.2, 10, 14, 18), .scatter = 20, AT_EACH(3, 1.72, 1.32), .breaking = HARDLY_BREAKS},
  {&reef, SWELL(5, 12, 16, 20), FAR_STORM, .hours = 2, AT_EACH(178, 1.62, 1.23), .last_hour = 245,
   .breaking = HARDLY_BREAKS},
  {&reef, SWELL(5, 16, 16, 16), FAR_STORM, .hours = 2, .readings = {{178, 0, 2.34}}, .last_hour = 245,
   .breaking = BREAKS},
};

enum { CASES = sizeof cases / sizeof *cases };

#define EXPECT(condition) \
  do { \
    if (!(condition)) { \
      fprintf(stderr, "%s:%d: failed for cases[%d]: %s\n", __FILE__, __LINE__, (int)(one - cases), #condition); \
      exit(1); \
    } \
  } while (0)

static double given_or(double given, double usual) { return given != 0 ? given : usual; }

static swell_Sea new_sea(const Case *one) {
  const Map *map = one->map;
  int count = map->columns * map->rows;
  double *depths = malloc(count * sizeof *depths);
  EXPECT(depths);
  for (int i = 0; i < count; i++)
    depths[i] = map->depth((i % map->columns + 0.5) * map->cell_size, (i / map->columns + 0.5) * map->cell_size);

  swell_Settings settings = swell_default_settings();
  settings.fade_height = given_or(one->fade_height, 0.01);
  settings.halving_distance = 1e12;
  settings.packets_per_hour = PACKETS;
  settings.open_edges.west = map->is_open_west;

  swell_Grid grid = {map->columns, map->rows, map->cell_size, {depths, count}};
  swell_SpotSlice spots = {map->spots, map->spots[1].radius > 0 ? 2 : 1};
  swell_SeaOrProblem made = swell_Sea_new(&grid, spots, &settings);
  free(depths);
  EXPECT(made.kind == swell_SeaOrProblem_ok);
  return made.ok;
}

static swell_Pulse pulse_of(const Case *one) {
  const Map *map = one->map;
  double direction = given_or(one->direction, 270), distance = given_or(one->distance, 20e3);
  return (swell_Pulse){
    .x = map->columns * map->cell_size / 2 + distance * sin(direction * M_PI / 180),
    .y = map->rows * map->cell_size / 2 + distance * cos(direction * M_PI / 180) - one->south,
    .width = given_or(one->width, 100e3),
    .direction = direction,
    .spread = one->spread,
    .height = one->height,
    .period = one->period,
    .hours = given_or(one->hours, 9),
    .period_below = one->period - one->shortest,
    .period_above = one->longest - one->period,
    .scatter = one->scatter,
  };
}

static void check_hour(const Case *one, int hour, const swell_Report *reports) {
  for (const Reading *wanted = one->readings; wanted < one->readings + MAX_READINGS && wanted->hour > 0; wanted++) {
    if (wanted->hour != hour) continue;
    const swell_Report *found = &reports[wanted->spot];
    EXPECT(fabs(found->height - wanted->height) <= 0.05 * wanted->height);
    EXPECT(found->storms.size == (wanted->height > 0));
    if (wanted->period > 0) EXPECT(fabs(found->period.value - wanted->period) <= 0.2);
    if (wanted->direction > 0) EXPECT(fabs(found->direction.value - wanted->direction) <= 1);
  }

  const int *arrival = one->arrival;
  if (arrival[0] == 0) return;
  if (hour <= arrival[0] || hour >= arrival[3]) EXPECT(reports[0].height == 0 && reports[0].storms.size == 0);
  if (arrival[1] <= hour && hour <= arrival[2]) EXPECT(reports[0].height > 0);
}

static void *check(void *argument) {
  const Case *one = argument;
  swell_Sea sea = new_sea(one);
  swell_Pulse pulse = pulse_of(one);
  int copies = given_or(one->copies, 1), last_hour = given_or(one->last_hour, 3);
  for (int i = 0; i < copies; i++) EXPECT(swell_Sea_add_pulse(&sea, &pulse).kind == swell_NothingOrProblem_ok);

  double squares = 0;
  for (int hour = 0; hour <= last_hour; hour++) {
    swell_ReportListOrProblem reports = swell_Sea_advance(&sea, 0);
    EXPECT(reports.kind == swell_ReportListOrProblem_ok);
    check_hour(one, hour, reports.ok.data);
    squares += pow(reports.ok.data[0].height, 2);
    swell_drop_ReportList(&reports.ok);
  }

  swell_Census census = swell_Sea_census(&sea);
  EXPECT(census.launched == copies * PACKETS * fmin(pulse.hours, last_hour + 1) && census.faded == 0);
  EXPECT(census.traveling + census.broken + census.off_map == census.launched);
  if (one->breaking != UNCHECKED) EXPECT((census.broken * 20 >= census.launched) == (one->breaking == BREAKS));
  if (one->squares > 0) EXPECT(fabs(squares - one->squares) <= 0.02 * one->squares);
  swell_drop_Sea(&sea);
  return NULL;
}

// A pulse's numbers, and what's said of them. One that's accepted has no refusal.
typedef struct { double period, below, above, spread, scatter; const char *refusal; } Offer;

#define BAD_NUMBERS(field, message) \
  {15, .field = -1, .refusal = message}, {15, .field = 99, .refusal = message}, {15, .field = NAN, .refusal = message}

static const Offer offers[] = {
  BAD_NUMBERS(below, "period_below must be from 0 to 49"),
  BAD_NUMBERS(above, "period_above must be from 0 to 49"),
  BAD_NUMBERS(scatter, "scatter must be from 0 to 80"),
  {15, .below = 14.5, .refusal = "a pulse's band can't go under 1 s"},
  {45, .above = 5.5, .refusal = "a pulse's band can't go over 50 s"},
  {15, .spread = 60, .scatter = 21, .refusal = "a pulse's scatter and spread can't add up to more than 80 degrees"},
  {15, .below = 14, .above = 35},
  {15, .spread = 60, .scatter = 20},
};

static void check_offer(const Case *one, const Offer *offer) {
  swell_Sea sea = new_sea(one);
  swell_Pulse pulse = pulse_of(one);
  pulse.period = offer->period;
  pulse.period_below = offer->below;
  pulse.period_above = offer->above;
  pulse.spread = offer->spread;
  pulse.scatter = offer->scatter;
  swell_NothingOrProblem added = swell_Sea_add_pulse(&sea, &pulse);
  EXPECT((added.kind == swell_NothingOrProblem_failed) == (offer->refusal != NULL));
  if (offer->refusal) {
    swell_Text message = swell_describe(&added.failed);
    EXPECT(message.size == strlen(offer->refusal) && memcmp(message.data, offer->refusal, message.size) == 0);
    swell_drop_Text(&message);
  }

  swell_ReportListOrProblem reports = swell_Sea_advance(&sea, 0);
  EXPECT(reports.kind == swell_ReportListOrProblem_ok);
  EXPECT(swell_Sea_census(&sea).launched == (offer->refusal ? 0 : PACKETS));
  swell_drop_ReportList(&reports.ok);
  swell_drop_Sea(&sea);
}

int main(void) {
  for (size_t i = 0; i < sizeof offers / sizeof *offers; i++) check_offer(&cases[3], &offers[i]);

  pthread_t threads[CASES];
  for (const Case *one = cases; one < cases + CASES; one++)
    EXPECT(pthread_create(&threads[one - cases], NULL, check, (void *)one) == 0);
  for (const Case *one = cases; one < cases + CASES; one++) EXPECT(pthread_join(threads[one - cases], NULL) == 0);
}
