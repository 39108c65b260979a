// Which swell gets in behind a coast whose seaward edge is marked.
#include "harness.h"

static double lagoon_depth(double x, double y) { return x < 6000 ? (6000 - x) / 100 : x < 6500 ? -2 : 4; }

// A beach, with a barrier island and a lagoon behind it.
static const Map lagoon = {80, 60, 100, lagoon_depth};

static void test_a_front_in_a_lagoon_makes_swell_there(void) {
  swell_Pulse pulse = {.x = 7000, .y = 3000, .width = 1500, .direction = 240, .height = 1, .period = 15, .hours = 9};
  Forecast found = forecast_of((Setup){lagoon, SPOTS({7500, 3000, 300}), {.west = true}}, pulse, 5);
  EXPECT(is_about(found.reports[0].height, 1.39, 2) && comes_from(found.reports[0], 240, 1));
  finish(&found);
}

int main(void) {
  test_a_front_in_a_lagoon_makes_swell_there();
}
