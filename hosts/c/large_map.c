// A coast of 200 km in cells of 50 m, with a spot every 200 m.
#include "harness.h"

static double coast_depth(double x, double y) { return 200 * (1 - x / 180e3); }

// The spots are in 10 m of water, where a 10 s swell has a shoaling factor of 0.984.
int main(void) {
  static swell_Spot spots[1000];
  for (size_t i = 0; i < COUNT(spots); i++) spots[i] = (swell_Spot){.x = 171000, .y = 100 + 200 * i, .radius = 400};

  Setup setup = {{4000, 4000, 50, coast_depth}, {spots, COUNT(spots)}, .has_defaults = true};
  swell_Pulse pulse = {.x = -1000, .y = 5000, .width = 1e6, .direction = 270, .height = 1, .period = 10, .hours = 3};
  Forecast found = forecast_of(setup, pulse, 7);
  for (size_t i = 0; i < COUNT(spots); i++) EXPECT(fabs(found.reports[i].height - 0.984) < 0.04);
  run_to(&found, 10, 0);
  EXPECT(found.census.broken == 6000);
  finish(&found);
}
