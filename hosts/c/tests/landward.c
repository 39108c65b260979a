// Which swell gets in behind a coast whose seaward edge is marked.
#include "harness.h"

static double lagoon_depth(double x, double y) { return x < 6000 ? (6000 - x) / 100 : x < 6500 ? -2 : 4; }

// A beach, with a barrier island and a lagoon behind it.
static const Map lagoon = {80, 60, 100, lagoon_depth};

static void test_a_front_in_a_lagoon_makes_swell_there(void) {
  swell_Pulse pulse = {.x = 7000, .y = 3000, .width = 1500, .direction = 240, .height = 1, .period = 15, .hours = 9};
  Forecast found = forecast_of((Setup){lagoon, SPOTS({7500, 3000, 300}), {.west = true}}, pulse, 5);
  EXPECT(is_about(found.reports[0].height, 1.39, 2) && comes_from(found.reports[0], 240, 1));
  finish(&found);
}

enum { LAGOON, BEACH };

static Forecast behind_a_barrier(bool is_open_west, double direction, double scatter) {
  static const swell_Spot spots[] = {[LAGOON] = {7500, 3000, 300}, [BEACH] = {5000, 3000, 300}};
  swell_Pulse pulse = swell_from(lagoon, direction, 2);
  pulse.scatter = scatter;
  return forecast_of((Setup){lagoon, {spots, COUNT(spots)}, {.west = is_open_west}}, pulse, 5);
}

static void test_no_swell_comes_into_a_lagoon_from_the_land(void) {
  Forecast scattered = behind_a_barrier(true, 200, 50), plain = behind_a_barrier(true, 170, 0);
  Forecast unmarked = behind_a_barrier(false, 170, 0);
  EXPECT(is_flat(scattered.reports[LAGOON]) && is_about(scattered.reports[BEACH].height, 1.39, 3));
  EXPECT(is_flat(plain.reports[LAGOON]) && is_flat(plain.reports[BEACH]) && plain.census.broken == 0);
  EXPECT(is_about(unmarked.reports[LAGOON].height, 2.78, 3));
  finish(&scattered);
  finish(&plain);
  finish(&unmarked);
}

static double nearly_deep_depth(double x, double y) { return 170; }

static Forecast from_landward(Map map, double tide) {
  Forecast found = start((Setup){map, SPOTS({5000, 5000, 2000}), {.west = true}});
  add_pulse(&found, swell_from(map, 90, 2));
  run_to(&found, 5, tide);
  return found;
}

// Half the deep wavelength is 175.6 m.
static void test_swell_only_comes_from_landward_into_deep_water(void) {
  Map nearly_deep = {10, 10, 1000, nearly_deep_depth};
  Forecast deep = from_landward(ocean, 0), low = from_landward(nearly_deep, 0), high = from_landward(nearly_deep, 10);
  EXPECT(is_about(deep.reports[0].height, 2.00, 3) && comes_from(deep.reports[0], 90, 0.01));
  EXPECT(is_flat(low.reports[0]) && is_about(high.reports[0].height, 1.98, 3));
  finish(&deep);
  finish(&low);
  finish(&high);
}

int main(void) {
  test_a_front_in_a_lagoon_makes_swell_there();
  test_no_swell_comes_into_a_lagoon_from_the_land();
  test_swell_only_comes_from_landward_into_deep_water();
}
