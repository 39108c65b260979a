// Plain pulses that break together, or stay under the limit together.
#include "harness.h"

// Four pulses of 2 m, with the default number of packets, cross the reef. The tide lifts them over
// it for three hours, and then falls.
static void test_pulses_break_together(void) {
  Forecast found = start((Setup){reef, SPOTS({4500, 1000, 100}), .has_defaults = true});
  swell_Pulse pulse = {.x = -5000, .y = 1000, .width = 100e3, .direction = 270, .height = 2, .period = 14, .hours = 8};
  for (int i = 0; i < 4; i++) add_pulse(&found, pulse);

  EXPECT(fabs(run_to(&found, 2, 5)[0].height - 4.10) < 0.02);
  EXPECT(fabs(run_to(&found, 3, 0)[0].height - 1.90) < 0.02);
  EXPECT(fabs(run_to(&found, 4, 0)[0].height - 1.80) < 0.02);
  finish(&found);
}

int main(void) {
  test_pulses_break_together();
}
