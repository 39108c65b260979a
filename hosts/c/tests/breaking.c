// Plain pulses that break together, or stay under the limit together.
#include "harness.h"

// Four pulses of 2 m, with the default number of packets, cross the reef. The tide lifts them over
// it for three hours, and then falls.
static void test_pulses_break_together(void) {
  Forecast found = start((Setup){reef, SPOTS({4500, 1000, 100}), .has_defaults = true});
  swell_Pulse pulse = {.x = -5000, .y = 1000, .width = 100e3, .direction = 270, .height = 2, .period = 14, .hours = 8};
  for (int i = 0; i < 4; i++) add_pulse(&found, pulse);

  EXPECT(fabs(run_to(&found, 2, 5)[0].height - 4.10) < 0.02);
  EXPECT(fabs(run_to(&found, 3, 0)[0].height - 1.90) < 0.02);
  EXPECT(fabs(run_to(&found, 4, 0)[0].height - 1.80) < 0.02);
  finish(&found);
}

static double flats_depth(double x, double y) { return 4; }

// The limit is 3.12 m. There are ten times as many packets as cells in the diagonal, as the README asks.
static void test_hourly_pulses_that_veer_dont_break_under_the_limit(void) {
  Map map = {400, 400, 25, flats_depth};
  Forecast found = start((Setup){map, SPOTS({9000, 5000, 300}), .packets = 5660});
  for (int hour = 0; hour < 9; hour++) {
    swell_Pulse pulse = swell_from(map, 264 + 2 * hour, 2.2);
    pulse.period = 12;
    pulse.start_hour = hour;
    pulse.hours = 1;
    add_pulse(&found, pulse);
  }

  for (int hour = 3; hour <= 7; hour++) {
    swell_Report report = run_to(&found, hour, 0)[0];
    EXPECT(is_about(report.height, 2.77, 3) && !report.is_breaking);
  }
  finish(&found);
}

int main(int argc, char **argv) {
  test_pulses_break_together();
  if (wants_slow(argc, argv)) test_hourly_pulses_that_veer_dont_break_under_the_limit();
}
