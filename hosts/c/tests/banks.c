// Swell that goes round on an offshore bank.
#include "harness.h"

static double bank_depth(double x, double y) { return fmin(200, 10 + fmax(0, hypot(x - 5000, y - 5000) - 2500) / 10); }

static swell_Pulse bank_storm(Map map) {
  swell_Pulse pulse = swell_from(map, 250, 1.5);
  pulse.hours = 12;
  return pulse;
}

static void test_the_few_packets_that_a_bank_traps_are_counted_as_faded(void) {
  Map map = {100, 100, 100, bank_depth};
  Forecast found = forecast_of((Setup){map, .packets = 2000}, bank_storm(map), 14);
  swell_Census census = found.census;
  EXPECT(census.launched == 24000 && census.traveling == 0 && census.broken == 0);
  EXPECT(1 <= census.faded && census.faded <= 240 && census.off_map == 24000 - census.faded);
  finish(&found);
}

int main(void) {
  test_the_few_packets_that_a_bank_traps_are_counted_as_faded();
}
