// Whole forecasts in places that are easy to get wrong. With --large, it runs the large ones instead.
#include <math.h>
#include <stdio.h>
#include <stdlib.h>
#include <string.h>
#include "swell.h"

#define EXPECT(condition) \
  do { \
    if (!(condition)) { \
      fprintf(stderr, "%s:%d: failed: %s\n", __FILE__, __LINE__, #condition); \
      exit(1); \
    } \
  } while (0)

// A map is a window on a sea floor. Spots and pulses are placed on the floor, as its southwest corner is.
typedef struct {
  int columns, rows;
  double cell_size;
  double (*depth)(double x, double y);
  double west, south;
  bool is_open_west;
} Map;

enum { MAX_SPOTS = 2, MAX_HOURS = 18 };

typedef struct {
  Map map;
  int packets;
  // Any that isn't used has no radius.
  swell_Spot spots[MAX_SPOTS];
  double (*tide)(int hour);
} Setup;

typedef struct { double height, direction; size_t storms; bool is_breaking; } Reading;
typedef struct { Reading spots[MAX_SPOTS]; swell_Census census; } Hour;
typedef struct { Hour hours[MAX_HOURS]; } Forecast;

// Nine hours of 15 s, whose front is 20 km from the map's middle.
static swell_Pulse swell_from(Map map, double direction, double height) {
  return (swell_Pulse){
    .x = map.west + map.columns * map.cell_size / 2 + 20e3 * sin(direction * M_PI / 180),
    .y = map.south + map.rows * map.cell_size / 2 + 20e3 * cos(direction * M_PI / 180),
    .width = 100e3, .direction = direction, .height = height, .period = 15, .hours = 9,
  };
}

static swell_Sea new_sea(Setup setup) {
  Map map = setup.map;
  int count = map.columns * map.rows;
  double *depths = malloc(count * sizeof *depths);
  EXPECT(depths);
  for (int i = 0; i < count; i++)
    depths[i] = map.depth(map.west + (i % map.columns + 0.5) * map.cell_size,
                          map.south + (i / map.columns + 0.5) * map.cell_size);

  size_t used = 0;
  for (; used < MAX_SPOTS && setup.spots[used].radius > 0; used++) {
    setup.spots[used].x -= map.west;
    setup.spots[used].y -= map.south;
  }

  swell_Settings settings = swell_default_settings();
  settings.halving_distance = 1e12;
  settings.packets_per_hour = setup.packets;
  settings.open_edges.west = map.is_open_west;

  swell_Grid grid = {map.columns, map.rows, map.cell_size, {depths, count}};
  swell_SeaOrProblem made = swell_Sea_new(&grid, (swell_SpotSlice){setup.spots, used}, &settings);
  free(depths);
  EXPECT(made.kind == swell_SeaOrProblem_ok);
  return made.ok;
}

// Runs up to the end of an hour, and checks in each that every packet is counted once.
static Forecast forecast(Setup setup, const swell_Pulse *pulses, int pulse_count, int last_hour) {
  swell_Sea sea = new_sea(setup);
  for (int i = 0; i < pulse_count; i++) {
    swell_Pulse pulse = pulses[i];
    pulse.x -= setup.map.west;
    pulse.y -= setup.map.south;
    EXPECT(swell_Sea_add_pulse(&sea, &pulse).kind == swell_NothingOrProblem_ok);
  }

  Forecast found = {0};
  int launched = 0;
  for (int hour = 0; hour <= last_hour; hour++) {
    swell_ReportListOrProblem reports = swell_Sea_advance(&sea, setup.tide ? setup.tide(hour) : 0);
    EXPECT(reports.kind == swell_ReportListOrProblem_ok);
    for (size_t spot = 0; spot < reports.ok.size; spot++) {
      swell_Report report = reports.ok.data[spot];
      double direction = report.direction.is_some ? report.direction.value : NAN;
      found.hours[hour].spots[spot] = (Reading){report.height, direction, report.storms.size, report.is_breaking};
    }
    swell_drop_ReportList(&reports.ok);

    for (int i = 0; i < pulse_count; i++)
      if (pulses[i].start_hour <= hour && hour < pulses[i].start_hour + pulses[i].hours) launched += setup.packets;
    swell_Census census = found.hours[hour].census = swell_Sea_census(&sea);
    EXPECT(census.traveling + census.broken + census.faded + census.off_map == launched);
  }

  swell_drop_Sea(&sea);
  return found;
}

static bool reads(Reading found, double height) { return fabs(found.height - height) <= 0.03 * height; }
static bool is_flat(Reading found) { return found.height == 0 && found.storms == 0; }

static double bank_depth(double x, double y) { return fmin(200, 10 + fmax(0, hypot(x, y) - 2500) / 10); }
static double island_depth(double x, double y) { return hypot(x, y) < 800 ? -2 : bank_depth(x, y); }
static double lunar_tide(int hour) { return sin(2 * M_PI * hour / 12.42); }

enum { RIM, MIDDLE };

// The bank is at the middle of a square map.
static Setup bank(int cells, double cell_size) {
  double corner = -cells * cell_size / 2;
  return (Setup){
    .map = {cells, cells, cell_size, bank_depth, .west = corner, .south = corner},
    .packets = 10000,
    .spots = {[RIM] = {.y = 2300, .radius = 300}, [MIDDLE] = {.radius = 300}},
  };
}

static swell_Pulse bank_storm(Map map) {
  swell_Pulse pulse = swell_from(map, 250, 1.5);
  pulse.hours = 12;
  return pulse;
}

static Forecast expect_calm_from(int first_hour, Setup setup, swell_Pulse pulse) {
  Forecast found = forecast(setup, &pulse, 1, MAX_HOURS - 1);
  EXPECT(found.hours[11].spots[RIM].height > 0.5);
  for (int hour = first_hour; hour < MAX_HOURS; hour++) {
    EXPECT(is_flat(found.hours[hour].spots[RIM]) && is_flat(found.hours[hour].spots[MIDDLE]));
    EXPECT(found.hours[hour].census.traveling == 0);
  }
  return found;
}

static void test_a_bank_is_steady_in_a_storm_and_flat_after_it(int packets) {
  Setup setup = bank(100, 100);
  setup.packets = packets;
  Forecast found = expect_calm_from(14, setup, bank_storm(setup.map));
  double least = INFINITY, most = 0;
  for (int hour = 3; hour <= 11; hour++) {
    least = fmin(least, found.hours[hour].spots[RIM].height);
    most = fmax(most, found.hours[hour].spots[RIM].height);
    EXPECT(reads(found.hours[hour].spots[MIDDLE], 2.66));
  }
  EXPECT(least >= 0.9 && most <= 1.2 && most < 1.03 * least);
}

static void test_a_bank_goes_flat_on_any_map(Setup setup) { expect_calm_from(15, setup, bank_storm(setup.map)); }

static void test_a_bank_with_an_island_goes_flat(void) {
  Setup setup = bank(100, 100);
  setup.map.depth = island_depth;
  expect_calm_from(15, setup, bank_storm(setup.map));
}

static void test_a_bank_goes_flat_with_a_band_and_a_tide(void) {
  Setup setup = bank(100, 100);
  setup.tide = lunar_tide;
  swell_Pulse pulse = bank_storm(setup.map);
  pulse.period_below = 4;
  pulse.period_above = 3;
  pulse.scatter = 25;
  expect_calm_from(15, setup, pulse);
}

static double shelf_depth(double x, double y) { (void)x, (void)y; return 10; }

static void test_swell_that_takes_hours_to_cross_a_map_gets_there(void) {
  Setup setup = {.map = {200, 10, 1000, shelf_depth}, .packets = 10000, .spots = {{190e3, 5000, 2000}}};
  swell_Pulse pulse = {.x = -1000, .y = 5000, .width = 100e3, .direction = 270, .height = 1.5, .period = 15, .hours = 3};
  Forecast found = forecast(setup, &pulse, 1, 10);
  for (int hour = 0; hour <= 4; hour++) EXPECT(is_flat(found.hours[hour].spots[0]));
  EXPECT(reads(found.hours[6].spots[0], 1.71) && reads(found.hours[7].spots[0], 1.71));
  EXPECT(found.hours[10].census.off_map == 30000);
}

static double lagoon_depth(double x, double y) { (void)y; return x < 6000 ? (6000 - x) / 100 : x < 6500 ? -2 : 4; }

enum { LAGOON, BEACH };

static Hour behind_a_barrier(bool is_open_west, double direction, double scatter) {
  Setup setup = {
    .map = {80, 60, 100, lagoon_depth, .is_open_west = is_open_west},
    .packets = 10000,
    .spots = {[LAGOON] = {7500, 3000, 300}, [BEACH] = {5000, 3000, 300}},
  };
  swell_Pulse pulse = swell_from(setup.map, direction, 2);
  pulse.scatter = scatter;
  return forecast(setup, &pulse, 1, 5).hours[5];
}

static void test_no_swell_comes_into_a_lagoon_from_the_land(void) {
  Hour scattered = behind_a_barrier(true, 200, 50), plain = behind_a_barrier(true, 170, 0);
  EXPECT(is_flat(scattered.spots[LAGOON]) && reads(scattered.spots[BEACH], 1.39));
  EXPECT(is_flat(plain.spots[LAGOON]) && is_flat(plain.spots[BEACH]) && plain.census.broken == 0);
  EXPECT(reads(behind_a_barrier(false, 170, 0).spots[LAGOON], 2.78));
}

static double ocean_depth(double x, double y) { (void)x, (void)y; return 4000; }
static double deep_shelf_depth(double x, double y) { (void)x, (void)y; return 170; }
static double great_tide(int hour) { (void)hour; return 10; }

static Reading from_landward(double (*depth)(double x, double y), double (*tide)(int hour)) {
  Setup setup = {{10, 10, 1000, depth, .is_open_west = true}, 10000, {{5000, 5000, 2000}}, tide};
  swell_Pulse pulse = swell_from(setup.map, 90, 2);
  return forecast(setup, &pulse, 1, 5).hours[5].spots[0];
}

// Half the deep wavelength is 175.6 m.
static void test_swell_only_comes_from_landward_into_deep_water(void) {
  Reading deep = from_landward(ocean_depth, NULL);
  EXPECT(reads(deep, 2.00) && fabs(deep.direction - 90) < 0.01);
  EXPECT(is_flat(from_landward(deep_shelf_depth, NULL)));
  EXPECT(reads(from_landward(deep_shelf_depth, great_tide), 1.98));
}

static double flats_depth(double x, double y) { (void)x, (void)y; return 4; }

// The limit is 3.12 m. There are ten times as many packets as cells in the diagonal, as the README asks.
static void test_hourly_pulses_that_veer_dont_break_under_the_limit(void) {
  Setup setup = {{400, 400, 25, flats_depth}, 5660, {{9000, 5000, 300}}};
  swell_Pulse pulses[9];
  for (int k = 0; k < 9; k++) {
    pulses[k] = swell_from(setup.map, 264 + 2 * k, 2.2);
    pulses[k].period = 12;
    pulses[k].start_hour = k;
    pulses[k].hours = 1;
  }

  Forecast found = forecast(setup, pulses, 9, 7);
  for (int hour = 3; hour <= 7; hour++)
    EXPECT(reads(found.hours[hour].spots[0], 2.77) && !found.hours[hour].spots[0].is_breaking);
}

static double wall_depth(double x, double y) { (void)x; return y < 1000 ? 20 : -5; }

static void test_a_spot_a_cell_from_a_wall_gets_the_swell_along_it(int cell_size) {
  Setup setup = {{4000 / cell_size, 2000 / cell_size, cell_size, wall_depth}, 10000, {{3000, 850, 50}}};
  swell_Pulse pulse = swell_from(setup.map, 270, 2);
  EXPECT(reads(forecast(setup, &pulse, 1, 5).hours[5].spots[0], 2.00));
}

static double coast_depth(double x, double y) { (void)y; return (20000 - x) / 100; }

static void test_a_spot_that_a_front_covers_reads_the_same_on_a_cut_map(int west, int south) {
  Map map = {(20000 - west) / 100, (40000 - south) / 100, 100, coast_depth, west, south, .is_open_west = true};
  swell_Pulse pulse = swell_from(map, 225, 2);
  pulse.x = -50000;
  pulse.y = 32000;
  EXPECT(reads(forecast((Setup){map, 10000, {{18500, 30000, 300}}}, &pulse, 1, 5).hours[5].spots[0], 1.83));
}

static void run_small(void) {
  test_a_bank_is_steady_in_a_storm_and_flat_after_it(2000);
  test_swell_that_takes_hours_to_cross_a_map_gets_there();
  test_no_swell_comes_into_a_lagoon_from_the_land();
  test_swell_only_comes_from_landward_into_deep_water();
  for (int size = 100; size >= 25; size /= 2) test_a_spot_a_cell_from_a_wall_gets_the_swell_along_it(size);
}

static void run_large(void) {
  test_a_bank_is_steady_in_a_storm_and_flat_after_it(10000);
  test_a_bank_goes_flat_on_any_map(bank(400, 25));
  test_a_bank_goes_flat_on_any_map(bank(300, 100));
  test_a_bank_with_an_island_goes_flat();
  test_a_bank_goes_flat_with_a_band_and_a_tide();
  test_hourly_pulses_that_veer_dont_break_under_the_limit();
  test_a_spot_that_a_front_covers_reads_the_same_on_a_cut_map(0, 0);
  test_a_spot_that_a_front_covers_reads_the_same_on_a_cut_map(17000, 0);
  test_a_spot_that_a_front_covers_reads_the_same_on_a_cut_map(0, 25000);
}

int main(int argc, char **argv) {
  if (argc > 1 && strcmp(argv[1], "--large") == 0) run_large();
  else run_small();
}
