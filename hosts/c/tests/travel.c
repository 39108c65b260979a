// When swell gets to a spot, and how much of it is left.
#include "harness.h"

static void test_swell_halves_in_its_halving_distance(void) {
  Forecast found = start((Setup){ocean, SPOTS({5000, 5000, 2000}), .halving_distance = 1000e3});
  add_pulse(&found, swell_from_afar(ocean, 270, 4, 1000e3));
  for (int hour = 0; hour <= 40; hour++) {
    swell_Report report = run_to(&found, hour, 0)[0];
    if (hour <= 22 || hour >= 33) EXPECT(is_flat(report));
    if (24 <= hour && hour <= 31) EXPECT(is_about(report.height, 2.00, 2));
  }
  finish(&found);
}

static double shallows_depth(double x, double y) { return 10; }

static void test_swell_that_takes_hours_to_cross_a_map_gets_there(void) {
  Forecast found = start((Setup){{200, 10, 1000, shallows_depth}, SPOTS({190e3, 5000, 2000})});
  add_pulse(&found, (swell_Pulse){
    .x = -1000, .y = 5000, .width = 100e3, .direction = 270, .height = 1.5, .period = 15, .hours = 3,
  });

  for (int hour = 0; hour <= 4; hour++) EXPECT(is_flat(run_to(&found, hour, 0)[0]));
  for (int hour = 6; hour <= 7; hour++) EXPECT(is_about(run_to(&found, hour, 0)[0].height, 1.71, 3));
  run_to(&found, 10, 0);
  EXPECT(found.census.off_map == 30000);
  finish(&found);
}

static double wall_depth(double x, double y) { return y < 1000 ? 20 : -5; }

static void test_a_spot_a_cell_from_a_wall_gets_the_swell_along_it(int cell_size) {
  Map map = {4000 / cell_size, 2000 / cell_size, cell_size, wall_depth};
  Forecast found = forecast_of((Setup){map, SPOTS({3000, 850, 50})}, swell_from(map, 270, 2), 5);
  EXPECT(is_about(found.reports[0].height, 2.00, 3));
  finish(&found);
}

int main(void) {
  test_swell_halves_in_its_halving_distance();
  test_swell_that_takes_hours_to_cross_a_map_gets_there();
  for (int size = 100; size >= 25; size /= 2) test_a_spot_a_cell_from_a_wall_gets_the_swell_along_it(size);
}
