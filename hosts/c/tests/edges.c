// What marked edges do to the swell that comes in over them.
#include "harness.h"

static double level_depth(double x, double y) { return 20; }

static void test_two_marked_edges_cross_their_swell_in_a_wedge(void) {
  Map map = {60, 60, 100, level_depth};
  Setup setup = {map, SPOTS({1000, 5000, 300}, {5000, 1000, 300}, {3000, 3000, 300}), {true, true, true, true}};
  Forecast found = forecast_of(setup, swell_from(map, 225, 2), 5);
  EXPECT(is_about(found.reports[0].height, 1.76, 2) && is_about(found.reports[1].height, 1.76, 2));
  EXPECT(is_about(found.reports[2].height, 2.49, 2));
  finish(&found);
}

int main(void) {
  test_two_marked_edges_cross_their_swell_in_a_wedge();
}
