// When swell gets to a spot, and how much of it is left.
#include "harness.h"

static void test_swell_halves_in_its_halving_distance(void) {
  Forecast found = start((Setup){ocean, SPOTS({5000, 5000, 2000}), .halving_distance = 1000e3});
  add_pulse(&found, swell_from_afar(ocean, 270, 4, 1000e3));
  for (int hour = 0; hour <= 40; hour++) {
    swell_Report report = run_to(&found, hour, 0)[0];
    if (hour <= 22 || hour >= 33) EXPECT(is_flat(report));
    if (24 <= hour && hour <= 31) EXPECT(is_about(report.height, 2.00, 2));
  }
  finish(&found);
}

int main(void) {
  test_swell_halves_in_its_halving_distance();
}
