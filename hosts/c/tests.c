// Tests the built library through its C interface.
#include <math.h>
#include <pthread.h>
#include <stdio.h>
#include <stdlib.h>
#include <string.h>
#include "swell.h"

#define EXPECT(condition) \
  do { \
    if (!(condition)) { \
      fprintf(stderr, "%s:%d: failed: %s\n", __FILE__, __LINE__, #condition); \
      exit(1); \
    } \
  } while (0)

static const swell_Pulse westerly = {
  .storm = 42, .x = -1000, .y = 5000, .width = 1e6, .direction = 270, .height = 1, .period = 10, .hours = 6,
};

// A square map whose straight beach faces west. It's 200 m deep at the western edge, and the shore
// is nine tenths of the way across. The depths are freed at once, since the sea has its own copy.
static swell_Sea new_beach(int cells, double cell_size, swell_SpotSlice spots) {
  size_t count = (size_t)cells * cells;
  double *depths = malloc(count * sizeof *depths);
  EXPECT(depths);
  for (size_t i = 0; i < count; i++) depths[i] = 200 * (1 - (i % cells + 0.5) / (0.9 * cells));

  swell_Grid grid = {.columns = cells, .rows = cells, .cell_size = cell_size, .depths = {depths, count}};
  swell_Settings settings = swell_default_settings();
  swell_SeaOrProblem made = swell_Sea_new(&grid, spots, &settings);
  free(depths);
  EXPECT(made.kind == swell_SeaOrProblem_ok);
  return made.ok;
}

// Runs some hours, checks the census after each, and returns the last hour's reports.
static swell_ReportList run(swell_Sea *sea, int hours, double tide) {
  for (int hour = 1;; hour++) {
    swell_ReportListOrProblem reports = swell_Sea_advance(sea, tide);
    EXPECT(reports.kind == swell_ReportListOrProblem_ok);
    swell_Census census = swell_Sea_census(sea);
    EXPECT(census.launched == census.traveling + census.broken + census.faded + census.off_map);
    if (hour == hours) return reports.ok;
    swell_drop_ReportList(&reports.ok);
  }
}

// By the tables of linear theory, a 10 s swell that comes in 30 degrees off a straight beach has, at
// a depth of 10 m, turned to 17.2 degrees, with a shoaling factor of 0.984 and a refraction one of 0.952.
static void *test_oblique_swell(void *height) {
  swell_Spot spot = {.x = 8595, .y = 7500, .radius = 100};
  swell_Sea sea = new_beach(100, 100, (swell_SpotSlice){&spot, 1});
  swell_Pulse pulse = westerly;
  pulse.x = -20000;
  pulse.direction = 240;
  EXPECT(swell_Sea_add_pulse(&sea, &pulse).kind == swell_NothingOrProblem_ok);

  swell_ReportList reports = run(&sea, 3, 1.0);
  swell_Report report = reports.data[0];
  EXPECT(reports.size == 1 && fabs(report.height - 0.984 * 0.952) < 0.01 && !report.is_breaking);
  EXPECT(report.direction.is_some && fabs(report.direction.value - (270 - 17.2)) < 0.3);
  EXPECT(report.storms.size == 1 && report.storms.data[0].storm == 42);
  *(double *)height = report.height;
  swell_drop_ReportList(&reports);
  swell_drop_Sea(&sea);
  return NULL;
}

static void test_seas_on_several_threads_agree(void) {
  enum { THREADS = 3 };
  pthread_t threads[THREADS];
  double alone, heights[THREADS];
  test_oblique_swell(&alone);
  for (int i = 0; i < THREADS; i++) EXPECT(pthread_create(&threads[i], NULL, test_oblique_swell, &heights[i]) == 0);
  for (int i = 0; i < THREADS; i++) EXPECT(pthread_join(threads[i], NULL) == 0 && heights[i] == alone);
}

static void test_bad_numbers_are_refused(void) {
  swell_Grid grid = {.columns = 2, .rows = 1, .cell_size = 10, .depths = {(double[]){5, NAN}, 2}};
  swell_Settings settings = swell_default_settings();
  swell_SeaOrProblem made = swell_Sea_new(&grid, (swell_SpotSlice){NULL, 0}, &settings);
  EXPECT(made.kind == swell_SeaOrProblem_failed && made.failed.kind == swell_Problem_bad_depth);
  EXPECT(made.failed.bad_depth == 1);

  swell_Sea sea = new_beach(10, 100, (swell_SpotSlice){NULL, 0});
  EXPECT(swell_Sea_advance(&sea, -99.9).kind == swell_ReportListOrProblem_failed);
  swell_ReportListOrProblem reports = swell_Sea_advance(&sea, NAN);
  EXPECT(reports.kind == swell_ReportListOrProblem_failed && swell_Sea_hour(&sea) == 0);
  swell_Text message = swell_describe(&reports.failed);
  const char *expected = "tide must be from -50 to 50";
  EXPECT(message.size == strlen(expected) && memcmp(message.data, expected, message.size) == 0);
  swell_drop_Text(&message);
  swell_drop_Sea(&sea);
}

// Four pulses of 2 m, with the default number of packets, cross a reef that's 3 m deep. The tide
// lifts them over it for three hours, and then falls.
static void test_pulses_break_together(void) {
  enum { COLUMNS = 120, ROWS = 40 };
  static double depths[COLUMNS * ROWS];
  for (int i = 0; i < COLUMNS * ROWS; i++) {
    double x = (i % COLUMNS + 0.5) * 50;
    depths[i] = x < 3000 ? 3 + (3000 - x) / 10 : x < 3600 ? 3 : 10;
  }

  swell_Grid grid = {.columns = COLUMNS, .rows = ROWS, .cell_size = 50, .depths = {depths, COLUMNS * ROWS}};
  swell_Spot behind = {.x = 4500, .y = 1000, .radius = 100};
  swell_Settings settings = swell_default_settings();
  swell_SeaOrProblem made = swell_Sea_new(&grid, (swell_SpotSlice){&behind, 1}, &settings);
  EXPECT(made.kind == swell_SeaOrProblem_ok);
  swell_Pulse pulse = {.x = -5000, .y = 1000, .width = 100e3, .direction = 270, .height = 2, .period = 14, .hours = 8};
  for (int i = 0; i < 4; i++) EXPECT(swell_Sea_add_pulse(&made.ok, &pulse).kind == swell_NothingOrProblem_ok);

  struct { int hours; double tide, height; } stages[] = {{3, 5, 4.10}, {1, 0, 1.90}, {1, 0, 1.80}};
  for (int i = 0; i < 3; i++) {
    swell_ReportList reports = run(&made.ok, stages[i].hours, stages[i].tide);
    EXPECT(fabs(reports.data[0].height - stages[i].height) < 0.02);
    swell_drop_ReportList(&reports);
  }
  swell_drop_Sea(&made.ok);
}

// A coast of 200 km at 50 m, with a spot every 200 m.
static void *test_a_large_map(void *unused) {
  enum { SPOTS = 1000 };
  static swell_Spot spots[SPOTS];
  for (int i = 0; i < SPOTS; i++) spots[i] = (swell_Spot){.x = 171000, .y = 100 + 200 * i, .radius = 400};

  swell_Sea sea = new_beach(4000, 50, (swell_SpotSlice){spots, SPOTS});
  swell_Pulse pulse = westerly;
  pulse.hours = 3;
  EXPECT(swell_Sea_add_pulse(&sea, &pulse).kind == swell_NothingOrProblem_ok);

  swell_ReportList reports = run(&sea, 8, 0);
  for (int i = 0; i < SPOTS; i++) EXPECT(fabs(reports.data[i].height - 0.984) < 0.04);
  swell_drop_ReportList(&reports);
  reports = run(&sea, 3, 0);
  EXPECT(swell_Sea_census(&sea).broken == 6000);
  swell_drop_ReportList(&reports);
  swell_drop_Sea(&sea);
  return unused;
}

int main(void) {
  // The large map takes longer than all the rest, so it runs beside them.
  pthread_t large;
  EXPECT(pthread_create(&large, NULL, test_a_large_map, NULL) == 0);
  test_seas_on_several_threads_agree();
  test_bad_numbers_are_refused();
  test_pulses_break_together();
  EXPECT(pthread_join(large, NULL) == 0);
}
