// Swell that goes round on an offshore bank.
#include "harness.h"

static double bank_depth(double x, double y) { return fmin(200, 10 + fmax(0, hypot(x, y) - 2500) / 10); }
static double island_depth(double x, double y) { return hypot(x, y) < 800 ? -2 : bank_depth(x, y); }

// A square map, with the floor's origin at its middle.
static Map around(double (*depth)(double x, double y), int cells, double cell_size) {
  return (Map){cells, cells, cell_size, depth, .west = -cells * cell_size / 2, .south = -cells * cell_size / 2};
}

static swell_Pulse bank_storm(Map map) {
  swell_Pulse pulse = swell_from(map, 250, 1.5);
  pulse.hours = 12;
  return pulse;
}

static void test_the_few_packets_that_a_bank_traps_are_counted_as_faded(void) {
  Map map = around(bank_depth, 100, 100);
  Forecast found = forecast_of((Setup){map, .packets = 2000}, bank_storm(map), 14);
  swell_Census census = found.census;
  EXPECT(census.launched == 24000 && census.traveling == 0 && census.broken == 0);
  EXPECT(1 <= census.faded && census.faded <= 240 && census.off_map == 24000 - census.faded);
  finish(&found);
}

enum { RIM, MIDDLE, HOURS = 18 };
typedef struct { double rim[HOURS], middle[HOURS]; } Heights;

// The tide is lunar, and reaches `tide` meters to either side of 0.
static Heights expect_calm_from(int first_hour, Map map, int packets, swell_Pulse pulse, double tide) {
  swell_Spot spots[] = {[RIM] = {-map.west, 2300 - map.south, 300}, [MIDDLE] = {-map.west, -map.south, 300}};
  Forecast found = start((Setup){map, {spots, COUNT(spots)}, .packets = packets});
  add_pulse(&found, pulse);

  Heights heights;
  for (int hour = 0; hour < HOURS; hour++) {
    const swell_Report *reports = run_to(&found, hour, tide * sin(2 * M_PI * hour / 12.42));
    heights.rim[hour] = reports[RIM].height;
    heights.middle[hour] = reports[MIDDLE].height;
    if (hour >= first_hour) EXPECT(is_flat(reports[RIM]) && is_flat(reports[MIDDLE]) && found.census.traveling == 0);
  }
  EXPECT(heights.rim[11] > 0.5);
  finish(&found);
  return heights;
}

static void test_a_bank_is_steady_in_a_storm_and_flat_after_it(int packets) {
  Map map = around(bank_depth, 100, 100);
  Heights heights = expect_calm_from(14, map, packets, bank_storm(map), 0);
  double least = INFINITY, most = 0;
  for (int hour = 3; hour <= 11; hour++) {
    least = fmin(least, heights.rim[hour]);
    most = fmax(most, heights.rim[hour]);
    EXPECT(is_about(heights.middle[hour], 2.66, 3));
  }
  EXPECT(least >= 0.9 && most <= 1.2 && most < 1.03 * least);
}

static void test_a_bank_goes_flat_on_any_map(Map map) { expect_calm_from(15, map, 10000, bank_storm(map), 0); }

static void test_a_bank_goes_flat_with_a_band_and_a_tide(void) {
  Map map = around(bank_depth, 100, 100);
  swell_Pulse pulse = bank_storm(map);
  pulse.period_below = 4;
  pulse.period_above = 3;
  pulse.scatter = 25;
  expect_calm_from(15, map, 10000, pulse, 1);
}

int main(int argc, char **argv) {
  test_the_few_packets_that_a_bank_traps_are_counted_as_faded();
  test_a_bank_is_steady_in_a_storm_and_flat_after_it(2000);
  if (!wants_slow(argc, argv)) return 0;

  test_a_bank_is_steady_in_a_storm_and_flat_after_it(10000);
  test_a_bank_goes_flat_on_any_map(around(bank_depth, 400, 25));
  test_a_bank_goes_flat_on_any_map(around(bank_depth, 300, 100));
  test_a_bank_goes_flat_on_any_map(around(island_depth, 100, 100));
  test_a_bank_goes_flat_with_a_band_and_a_tide();
}
