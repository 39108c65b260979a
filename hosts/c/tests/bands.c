// Whole forecasts of banded pulses. Each runs on a thread of its own.
#include <pthread.h>
#include "harness.h"

enum { MAX_READINGS = 5 };

typedef struct { const Map *map; swell_SpotSlice spots; swell_Edges open_edges; } Place;

static double island_depth(double x, double y) { return 1600 < x && x < 2400 && 4600 < y && y < 5400 ? -10 : 4000; }

static const Map island = {100, 50, 200, island_depth};

static const Place at_sea = {&ocean, SPOTS({5000, 5000, 2000})};
static const Place in_lee = {&island, SPOTS({6400, 5000, 300}, {17000, 5000, 300})};
static const Place on_shelf = {&shelf, SPOTS({18000, 1000, 300}, {18000, 9000, 300}), {.west = true}};
static const Place at_reef = {&reef, SPOTS({3300, 1000, 200}, {4500, 1000, 200}), {.west = true}};

// What a spot should read in an hour. A period or a direction of 0 isn't checked.
typedef struct { int hour, spot; double height, period, direction; } Reading;

// Where the direction, distance, width, hours, copies, fade height or last hour is 0, it's the usual one.
typedef struct {
  const Place *place;
  double height, shortest, period, longest;
  double scatter, spread, direction, distance, width, south;
  int hours, copies;
  double fade_height;
  Reading readings[MAX_READINGS];
  int last_hour;
  Breaking breaking;
  // What the squares of all the hours' heights add up to.
  double squares;
  // The first spot is flat up to the first of these hours and from the last, and never between the other two.
  int arrival[4];
} Case;

#define SWELL(meters, low, peak, high) .height = meters, .shortest = low, .period = peak, .longest = high
#define FAR_STORM .distance = 8000e3, .width = 800e3
#define LONG_STORM FAR_STORM, .spread = 20, .hours = 12, .last_hour = 260, .squares = 36.2
#define DRAWN_APART .arrival = {141, 150, 235, 250}, .readings = { \
  {150, 0, 0.33, 19.3}, {165, 0, 0.73, 17.8}, {183, 0, 0.87, 16.1}, {200, 0, 0.67, 14.7}, {225, 0, 0.36, 13.0}}
#define NEAR_STORM SWELL(4, 15, 15, 15), .distance = 1000e3, .width = 200e3, .last_hour = 30
#define AT_BOTH(height, period, from) .readings = {{3, 0, height, period, from}, {3, 1, height, period, from}}
#define AT_EACH(hour, first, second) .readings = {{hour, 0, first}, {hour, 1, second}}

static const Case cases[] = {
  {&at_sea, SWELL(5, 12, 16, 20), LONG_STORM, DRAWN_APART},
  {&at_sea, SWELL(5, 12, 16, 20), LONG_STORM, DRAWN_APART, .fade_height = 1},
  {&at_sea, SWELL(5, 16, 16, 16), LONG_STORM},
  {&at_sea, SWELL(2, 10, 15, 17), .direction = 350, .scatter = 30, .readings = {{3, 0, 2.00, 14.0, 350}}},
  {&at_sea, SWELL(2, 15, 15, 18), .direction = 350, .scatter = 30, .readings = {{3, 0, 2.00, 16.0, 350}}},
  {&at_sea, NEAR_STORM, .scatter = 30, .readings = {{30, 0, 2.35, 15, 270}}},
  {&at_sea, NEAR_STORM, .readings = {{30, 0, 4.00, 15, 270}}},
  {&at_sea, NEAR_STORM, .south = 300e3, .scatter = 30, .readings = {{30, 0, 1.58, 15, 254.1}}},
  {&at_sea, NEAR_STORM, .south = 300e3, .readings = {{30, 0, 0}}},
  {&at_sea, NEAR_STORM, .south = 600e3, .spread = 20, .scatter = 30, .readings = {{30, 0, 0.95, 15, 242.0}}},
  {&at_sea, NEAR_STORM, .south = 600e3, .spread = 20, .readings = {{30, 0, 0}}},
  {&in_lee, SWELL(2, 15, 15, 15), .scatter = 20, AT_EACH(3, 1.44, 1.84)},
  {&in_lee, SWELL(2, 15, 15, 15), AT_EACH(3, 0, 0)},
  {&on_shelf, SWELL(2, 10, 15, 18), .direction = 210, .scatter = 40, AT_BOTH(1.60, 14.5, 250.7)},
  {&on_shelf, SWELL(2, 10, 15, 18), .direction = 180, .scatter = 40, AT_BOTH(0.79, 14.4, 246.4)},
  {&at_reef, SWELL(4, 10, 14, 18), .scatter = 20, AT_EACH(3, 2.34, 1.80), .breaking = BREAKS},
  {&at_reef, SWELL(2, 10, 14, 18), .scatter = 20, .copies = 4, AT_EACH(3, 2.34, 1.80), .breaking = BREAKS},
  {&at_reef, SWELL(1.2, 10, 14, 18), .scatter = 20, AT_EACH(3, 1.72, 1.32), .breaking = HARDLY_BREAKS},
  {&at_reef, SWELL(5, 12, 16, 20), FAR_STORM, .hours = 2, AT_EACH(178, 1.62, 1.23), .last_hour = 245,
   .breaking = HARDLY_BREAKS},
  {&at_reef, SWELL(5, 16, 16, 16), FAR_STORM, .hours = 2, .readings = {{178, 0, 2.34}}, .last_hour = 245,
   .breaking = BREAKS},
};

static Forecast start_case(const Case *one) {
  const Place *place = one->place;
  return start((Setup){*place->map, place->spots, place->open_edges, .fade_height = one->fade_height});
}

static swell_Pulse pulse_of(const Case *one) {
  double direction = given_or(one->direction, 270), distance = given_or(one->distance, 20e3);
  swell_Pulse pulse = swell_from_afar(*one->place->map, direction, one->height, distance);
  pulse.y -= one->south;
  pulse.width = given_or(one->width, pulse.width);
  pulse.hours = given_or(one->hours, pulse.hours);
  pulse.spread = one->spread;
  pulse.period = one->period;
  pulse.period_below = one->period - one->shortest;
  pulse.period_above = one->longest - one->period;
  pulse.scatter = one->scatter;
  return pulse;
}

static void check_hour(const Case *one, int hour, const swell_Report *reports) {
  for (const Reading *wanted = one->readings; wanted < one->readings + MAX_READINGS && wanted->hour > 0; wanted++) {
    if (wanted->hour != hour) continue;
    swell_Report found = reports[wanted->spot];
    EXPECT(is_about(found.height, wanted->height, 5) && found.storms.size == (wanted->height > 0));
    if (wanted->period > 0) EXPECT(has_period(found, wanted->period, 0.2));
    if (wanted->direction > 0) EXPECT(comes_from(found, wanted->direction, 1));
  }

  const int *arrival = one->arrival;
  if (arrival[0] == 0) return;
  if (hour <= arrival[0] || hour >= arrival[3]) EXPECT(is_flat(reports[0]));
  if (arrival[1] <= hour && hour <= arrival[2]) EXPECT(reports[0].height > 0);
}

static void *check(void *argument) {
  const Case *one = argument;
  name_case("cases[%d]", (int)(one - cases));
  Forecast found = start_case(one);
  for (int i = 0; i < given_or(one->copies, 1); i++) add_pulse(&found, pulse_of(one));

  double squares = 0;
  for (int hour = 0; hour <= given_or(one->last_hour, 3); hour++) {
    check_hour(one, hour, run_to(&found, hour, 0));
    squares += pow(found.reports[0].height, 2);
  }

  EXPECT(found.census.faded == 0 && breaks_as(found.census, one->breaking));
  if (one->squares > 0) EXPECT(is_about(squares, one->squares, 2));
  finish(&found);
  return NULL;
}

// A pulse's numbers, and what's said of them. One that's accepted has no refusal.
typedef struct { double period, below, above, spread, scatter; const char *refusal; } Offer;

#define BAD_NUMBERS(field, message) \
  {15, .field = -1, .refusal = message}, {15, .field = 99, .refusal = message}, {15, .field = NAN, .refusal = message}

static const Offer offers[] = {
  BAD_NUMBERS(below, "period_below must be from 0 to 49"),
  BAD_NUMBERS(above, "period_above must be from 0 to 49"),
  BAD_NUMBERS(scatter, "scatter must be from 0 to 80"),
  {15, .below = 14.5, .refusal = "a pulse's band can't go under 1 s"},
  {45, .above = 5.5, .refusal = "a pulse's band can't go over 50 s"},
  {15, .spread = 60, .scatter = 21, .refusal = "a pulse's scatter and spread can't add up to more than 80 degrees"},
  {15, .below = 14, .above = 35},
  {15, .spread = 60, .scatter = 20},
};

static void check_offer(const Case *one, const Offer *offer) {
  name_case("offers[%d]", (int)(offer - offers));
  Forecast found = start_case(one);
  swell_Pulse pulse = pulse_of(one);
  pulse.period = offer->period;
  pulse.period_below = offer->below;
  pulse.period_above = offer->above;
  pulse.spread = offer->spread;
  pulse.scatter = offer->scatter;
  if (offer->refusal) expect_refused(&found, pulse, offer->refusal);
  else add_pulse(&found, pulse);

  run_to(&found, 0, 0);
  EXPECT(found.census.launched == (offer->refusal ? 0 : 10000));
  finish(&found);
}

int main(void) {
  for (size_t i = 0; i < COUNT(offers); i++) check_offer(&cases[3], &offers[i]);

  pthread_t threads[COUNT(cases)];
  for (size_t i = 0; i < COUNT(cases); i++) EXPECT(pthread_create(&threads[i], NULL, check, (void *)&cases[i]) == 0);
  for (size_t i = 0; i < COUNT(cases); i++) EXPECT(pthread_join(threads[i], NULL) == 0);
}
