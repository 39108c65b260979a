// What a report says when a spot gets more than one swell.
#include "harness.h"

// 2 m of 8 s from 200 is storm 1, and 1.5 m of 18 s from 340 has the number that's given.
static Forecast two_peaks(int second_storm) {
  swell_Pulse first = swell_from(ocean, 200, 2), second = swell_from(ocean, 340, 1.5);
  first.period = 8;
  second.period = 18;
  second.storm = second_storm;
  Forecast found = start((Setup){ocean, SPOTS({5000, 5000, 2000})});
  add_pulse(&found, first);
  add_pulse(&found, second);
  run_to(&found, 5, 0);
  return found;
}

static void test_two_peaks_of_one_storm_are_averaged(void) {
  Forecast found = two_peaks(1);
  swell_Report report = found.reports[0];
  EXPECT(is_about(report.height, 2.50, 2) && has_period(report, 11.6, 0.1) && comes_from(report, 232.4, 1));
  EXPECT(report.storms.size == 1 && is_about(report.storms.data[0].height, 2.50, 2));
  finish(&found);
}

static void test_two_storms_are_listed_and_the_larger_leads(void) {
  Forecast found = two_peaks(2);
  swell_Report report = found.reports[0];
  EXPECT(is_about(report.height, 2.50, 2) && has_period(report, 8, 0.1) && comes_from(report, 200, 1));
  EXPECT(report.storms.size == 2);
  EXPECT(report.storms.data[0].storm == 1 && is_about(report.storms.data[0].height, 2.00, 2));
  EXPECT(report.storms.data[1].storm == 2 && is_about(report.storms.data[1].height, 1.50, 2));
  finish(&found);
}

static double bar_depth(double x, double y) { return 2000 < x && x < 2500 ? 2 : 20; }

// Storm 1 breaks on the bar, and storm 2 comes down behind it.
static void test_a_spot_is_breaking_if_most_of_its_swell_has_broken(double unbroken, double height, bool is_breaking) {
  Map map = {60, 20, 100, bar_depth};
  Forecast found = start((Setup){map, SPOTS({4000, 1000, 300})});
  add_pulse(&found, swell_from(map, 270, 4));
  add_pulse(&found, (swell_Pulse){
    .storm = 2, .x = 4000, .y = 21000, .width = 1000, .direction = 0, .height = unbroken, .period = 15, .hours = 9,
  });

  swell_Report report = run_to(&found, 5, 0)[0];
  EXPECT(is_about(report.height, height, 2) && report.is_breaking == is_breaking && report.storms.size == 2);
  swell_Contribution broken = report.storms.data[is_breaking ? 0 : 1];
  EXPECT(broken.storm == 1 && is_about(broken.height, 0.95, 2));
  finish(&found);
}

int main(void) {
  test_two_peaks_of_one_storm_are_averaged();
  test_two_storms_are_listed_and_the_larger_leads();
  test_a_spot_is_breaking_if_most_of_its_swell_has_broken(0.7, 1.18, true);
  test_a_spot_is_breaking_if_most_of_its_swell_has_broken(1.2, 1.53, false);
}
