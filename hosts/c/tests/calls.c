// Which calls the library accepts, and how it refuses the others.
#include "harness.h"

static void test_a_pulse_may_be_added_up_to_the_hour_when_it_starts(void) {
  Setup setup = {ocean, SPOTS({5000, 5000, 2000})};
  swell_Pulse pulse = swell_from(ocean, 270, 2);
  pulse.start_hour = 5;
  swell_Pulse past = pulse, empty = pulse;
  past.start_hour = 4;
  empty.hours = 0;

  Forecast early = start(setup), late = start(setup);
  add_pulse(&early, pulse);
  for (int hour = 0; hour <= 15; hour++) {
    if (hour == 5) {
      expect_refused(&late, past, "a pulse can't start in an hour that's past");
      expect_refused(&late, empty, "a pulse must last for at least an hour, and end at an hour that fits in 64 bits");
      add_pulse(&late, pulse);
    }
    EXPECT(same_reports(run_to(&early, hour, 0)[0], run_to(&late, hour, 0)[0]));
    EXPECT(same_census(early.census, late.census));
    if (hour == 10) EXPECT(is_about(late.reports[0].height, 2.00, 2));
  }
  finish(&early);
  finish(&late);
}

static void test_a_spot_may_be_at_a_corner_and_no_further(void) {
  Forecast found = forecast_of((Setup){ocean, SPOTS({0, 0, 2000}, {10000, 10000, 2000})}, swell_from(ocean, 250, 2), 5);
  EXPECT(is_about(found.reports[0].height, 2.00, 2) && is_about(found.reports[1].height, 2.00, 2));
  finish(&found);

  swell_SeaOrProblem made = try_sea((Setup){ocean, SPOTS({0, 0, 2000}, {10000.1, 10000, 2000})});
  EXPECT(made.kind == swell_SeaOrProblem_failed);
  EXPECT(says(made.failed, "spot 1 must be on the map, with a radius from 1 to 1000000"));
}

static double holed_depth(double x, double y) { return x < 10 ? 5 : NAN; }

static void test_a_bad_depth_is_refused(void) {
  swell_SeaOrProblem made = try_sea((Setup){{2, 1, 10, holed_depth}, .has_defaults = true});
  EXPECT(made.kind == swell_SeaOrProblem_failed && made.failed.kind == swell_Problem_bad_depth);
  EXPECT(made.failed.bad_depth == 1);
}

static void test_a_bad_tide_is_refused(double tide) {
  Forecast found = start((Setup){ocean, .has_defaults = true});
  swell_ReportListOrProblem reports = swell_Sea_advance(&found.sea, tide);
  EXPECT(reports.kind == swell_ReportListOrProblem_failed && swell_Sea_hour(&found.sea) == 0);
  EXPECT(says(reports.failed, "tide must be from -50 to 50"));
  finish(&found);
}

int main(void) {
  test_a_bad_depth_is_refused();
  test_a_bad_tide_is_refused(-99.9);
  test_a_bad_tide_is_refused(NAN);
  test_a_pulse_may_be_added_up_to_the_hour_when_it_starts();
  test_a_spot_may_be_at_a_corner_and_no_further();
}
