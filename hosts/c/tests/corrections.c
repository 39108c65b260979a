// Spots that are corrected.
#include "harness.h"

static swell_Spot mid_ocean(double correction) { return (swell_Spot){5000, 5000, 2000, correction}; }

// Hour 3 of a westerly of 2 m over the ocean.
static Forecast ocean_forecast(swell_SpotSlice spots) {
  return forecast_of((Setup){ocean, spots}, swell_from(ocean, 270, 2), 3);
}

static bool reads(swell_Report report, double height, double period, double direction) {
  return is_about(report.height, height, 2) && has_period(report, period, 0.2) && comes_from(report, direction, 1);
}

static bool brings(swell_Contribution part, double height, double period, double direction) {
  return is_about(part.height, height, 2) && fabs(part.period - period) <= 0.2 && fabs(part.direction - direction) <= 1;
}

static void test_each_spot_has_its_own_correction(void) {
  swell_Spot spots[] = {mid_ocean(0), mid_ocean(25), mid_ocean(-20)};
  Forecast found = ocean_forecast((swell_SpotSlice){spots, 3}), alone = ocean_forecast((swell_SpotSlice){spots, 1});
  EXPECT(reads(found.reports[0], 2.00, 15, 270) && same_reports(found.reports[0], alone.reports[0]));
  EXPECT(reads(found.reports[1], 2.50, 15, 270) && reads(found.reports[2], 1.60, 15, 270));
  finish(&found);
  finish(&alone);
}

static void test_each_storm_is_corrected(void) {
  Forecast found = start((Setup){ocean, SPOTS(mid_ocean(20))});
  swell_Pulse second = swell_from(ocean, 200, 1.5);
  second.storm = 2;
  second.period = 10;
  add_pulse(&found, swell_from(ocean, 270, 2));
  add_pulse(&found, second);

  swell_Report report = run_to(&found, 3, 0)[0];
  EXPECT(reads(report, 3.00, 15, 270) && report.storms.size == 2);
  const swell_Contribution *storms = report.storms.data;
  EXPECT(storms[0].storm == 1 && brings(storms[0], 2.40, 15, 270));
  EXPECT(storms[1].storm == 2 && brings(storms[1], 1.80, 10, 200));
  finish(&found);
}

static void test_swell_travels_on_uncorrected(void) {
  Forecast plain = start((Setup){ocean, SPOTS({2500, 5000, 1000, 0}, {7500, 5000, 1000, 0})});
  Forecast corrected = start((Setup){ocean, SPOTS({2500, 5000, 1000, 80}, {7500, 5000, 1000, 0})});
  add_pulse(&plain, swell_from(ocean, 270, 2));
  add_pulse(&corrected, swell_from(ocean, 270, 2));
  for (int hour = 0; hour <= 11; hour++) {
    const swell_Report *before = run_to(&plain, hour, 0), *found = run_to(&corrected, hour, 0);
    if (hour == 3) EXPECT(reads(found[0], 3.60, 15, 270) && reads(found[1], 2.00, 15, 270));
    EXPECT(same_reports(found[1], before[1]) && same_census(corrected.census, plain.census));
  }
  finish(&plain);
  finish(&corrected);
}

static void test_banded_swell_is_corrected(void) {
  Setup setup = {shelf, SPOTS({18000, 1000, 300, 30}, {18000, 9000, 300, -30}), {.west = true}};
  swell_Pulse pulse = swell_from(shelf, 210, 2);
  pulse.period_below = 5;
  pulse.period_above = 3;
  pulse.scatter = 40;
  Forecast found = forecast_of(setup, pulse, 3);
  EXPECT(reads(found.reports[0], 2.08, 14.5, 250.7) && reads(found.reports[1], 1.12, 14.5, 250.7));
  finish(&found);
}

static void test_a_flat_spot_stays_flat(void) {
  Forecast found = forecast_of((Setup){ocean, SPOTS(mid_ocean(80))}, swell_from_afar(ocean, 270, 2, 1000e3), 3);
  EXPECT(is_flat(found.reports[0]));
  EXPECT(reads(run_to(&found, 27, 0)[0], 3.60, 15, 270));
  finish(&found);
}

static void test_refused(double correction) {
  swell_SeaOrProblem made = try_sea((Setup){ocean, SPOTS(mid_ocean(0), mid_ocean(correction))});
  EXPECT(made.kind == swell_SeaOrProblem_failed && made.failed.kind == swell_Problem_bad_correction);
  EXPECT(made.failed.bad_correction == 1 && says(made.failed, "spot 1 must have a correction from -80 to 80"));
}

static void test_accepted(double correction, double height) {
  Forecast found = ocean_forecast((swell_SpotSlice)SPOTS(mid_ocean(0), mid_ocean(correction)));
  EXPECT(reads(found.reports[1], height, 15, 270));
  finish(&found);
}

int main(void) {
  test_each_spot_has_its_own_correction();
  test_each_storm_is_corrected();
  test_swell_travels_on_uncorrected();
  test_banded_swell_is_corrected();
  test_a_flat_spot_stays_flat();
  test_refused(80.5);
  test_refused(-80.5);
  test_refused(99);
  test_refused(NAN);
  test_accepted(80, 3.60);
  test_accepted(-80, 0.40);
}
