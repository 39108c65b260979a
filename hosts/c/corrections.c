// Whole forecasts for spots that are corrected.
#include <math.h>
#include <stdio.h>
#include <stdlib.h>
#include <string.h>
#include "swell.h"

#define EXPECT(condition) \
  do { \
    if (!(condition)) { \
      fprintf(stderr, "%s:%d: failed: %s\n", __FILE__, __LINE__, #condition); \
      exit(1); \
    } \
  } while (0)

typedef struct {
  int columns, rows;
  double cell_size;
  double (*depth)(double x);
  bool is_open_west;
} Map;

static double ocean_depth(double x) { (void)x; return 4000; }
static double shelf_depth(double x) { return (19000 - x) / 100 + fmax(0, 6000 - x) / 20; }

static const Map ocean = {10, 10, 1000, ocean_depth, false};
static const Map shelf = {200, 100, 100, shelf_depth, true};

static swell_Spot mid_ocean(double correction) { return (swell_Spot){5000, 5000, 2000, correction}; }

static swell_SeaOrProblem try_sea(const Map *map, const swell_Spot *spots, size_t spot_count) {
  int count = map->columns * map->rows;
  double *depths = malloc(count * sizeof *depths);
  EXPECT(depths);
  for (int i = 0; i < count; i++) depths[i] = map->depth((i % map->columns + 0.5) * map->cell_size);

  swell_Settings settings = swell_default_settings();
  settings.halving_distance = 1e12;
  settings.packets_per_hour = 10000;
  settings.open_edges.west = map->is_open_west;

  swell_Grid grid = {map->columns, map->rows, map->cell_size, {depths, count}};
  swell_SeaOrProblem made = swell_Sea_new(&grid, (swell_SpotSlice){spots, spot_count}, &settings);
  free(depths);
  return made;
}

// 2 m of 15 s, whose front is at this distance from the map's middle.
static swell_Pulse swell_from(const Map *map, double direction, double distance) {
  return (swell_Pulse){
    .storm = 1,
    .x = map->columns * map->cell_size / 2 + distance * sin(direction * M_PI / 180),
    .y = map->rows * map->cell_size / 2 + distance * cos(direction * M_PI / 180),
    .width = 100e3,
    .direction = direction,
    .height = 2,
    .period = 15,
    .hours = 9,
  };
}

static swell_Sea new_sea(const Map *map, const swell_Spot *spots, size_t spot_count, swell_Pulse pulse) {
  swell_SeaOrProblem made = try_sea(map, spots, spot_count);
  EXPECT(made.kind == swell_SeaOrProblem_ok);
  EXPECT(swell_Sea_add_pulse(&made.ok, &pulse).kind == swell_NothingOrProblem_ok);
  return made.ok;
}

// Runs up to the end of an hour, and returns its reports.
static swell_ReportList run_to(swell_Sea *sea, int hour) {
  for (;;) {
    swell_ReportListOrProblem reports = swell_Sea_advance(sea, 0);
    EXPECT(reports.kind == swell_ReportListOrProblem_ok);
    if (swell_Sea_hour(sea) > hour) return reports.ok;
    swell_drop_ReportList(&reports.ok);
  }
}

// The reports for hour 3 of a sea that has one pulse.
static swell_ReportList forecast(const Map *map, const swell_Spot *spots, size_t spot_count, swell_Pulse pulse) {
  swell_Sea sea = new_sea(map, spots, spot_count, pulse);
  swell_ReportList reports = run_to(&sea, 3);
  swell_drop_Sea(&sea);
  return reports;
}

static bool is_about(swell_Contribution found, double height, double period, double direction) {
  return fabs(found.height - height) <= 0.02 * height && fabs(found.period - period) <= 0.2
    && fabs(found.direction - direction) <= 1;
}

static bool reads(swell_Report report, double height, double period, double direction) {
  swell_Contribution whole = {.height = report.height, .direction = report.direction.value, .period = report.period.value};
  return report.direction.is_some && report.period.is_some && is_about(whole, height, period, direction);
}

static bool are_same(swell_Report a, swell_Report b) {
  if (a.height != b.height || a.depth != b.depth || a.is_breaking != b.is_breaking) return false;
  if (a.direction.is_some != b.direction.is_some || a.period.is_some != b.period.is_some) return false;
  if (a.storms.size != b.storms.size) return false;
  if (a.storms.size == 0) return true;
  return a.direction.value == b.direction.value && a.period.value == b.period.value
    && memcmp(a.storms.data, b.storms.data, a.storms.size * sizeof *a.storms.data) == 0;
}

static void test_each_spot_has_its_own_correction(void) {
  swell_Spot spots[] = {mid_ocean(0), mid_ocean(25), mid_ocean(-20)};
  swell_ReportList found = forecast(&ocean, spots, 3, swell_from(&ocean, 270, 20e3));
  swell_ReportList alone = forecast(&ocean, spots, 1, swell_from(&ocean, 270, 20e3));
  EXPECT(reads(found.data[0], 2.00, 15, 270) && are_same(found.data[0], alone.data[0]));
  EXPECT(reads(found.data[1], 2.50, 15, 270) && reads(found.data[2], 1.60, 15, 270));
  swell_drop_ReportList(&found);
  swell_drop_ReportList(&alone);
}

static void test_each_storm_is_corrected(void) {
  swell_Spot spot = mid_ocean(20);
  swell_Sea sea = new_sea(&ocean, &spot, 1, swell_from(&ocean, 270, 20e3));
  swell_Pulse second = swell_from(&ocean, 200, 20e3);
  second.storm = 2;
  second.height = 1.5;
  second.period = 10;
  EXPECT(swell_Sea_add_pulse(&sea, &second).kind == swell_NothingOrProblem_ok);

  swell_ReportList found = run_to(&sea, 3);
  EXPECT(reads(found.data[0], 3.00, 15, 270) && found.data[0].storms.size == 2);
  const swell_Contribution *storms = found.data[0].storms.data;
  EXPECT(storms[0].storm == 1 && is_about(storms[0], 2.40, 15, 270));
  EXPECT(storms[1].storm == 2 && is_about(storms[1], 1.80, 10, 200));
  swell_drop_ReportList(&found);
  swell_drop_Sea(&sea);
}

static void test_swell_travels_on_as_before(void) {
  swell_Spot spots[] = {{2500, 5000, 1000, 0}, {7500, 5000, 1000, 0}};
  swell_Sea plain = new_sea(&ocean, spots, 2, swell_from(&ocean, 270, 20e3));
  spots[0].correction = 80;
  swell_Sea corrected = new_sea(&ocean, spots, 2, swell_from(&ocean, 270, 20e3));
  for (int hour = 0; hour <= 11; hour++) {
    swell_ReportList before = run_to(&plain, hour), found = run_to(&corrected, hour);
    if (hour == 3) EXPECT(reads(found.data[0], 3.60, 15, 270) && reads(found.data[1], 2.00, 15, 270));
    EXPECT(are_same(found.data[1], before.data[1]));
    swell_Census counted = swell_Sea_census(&corrected), expected = swell_Sea_census(&plain);
    EXPECT(memcmp(&counted, &expected, sizeof counted) == 0);
    swell_drop_ReportList(&before);
    swell_drop_ReportList(&found);
  }
  swell_drop_Sea(&plain);
  swell_drop_Sea(&corrected);
}

static void test_banded_swell_is_corrected(void) {
  swell_Spot spots[] = {{18000, 1000, 300, 30}, {18000, 9000, 300, -30}};
  swell_Pulse pulse = swell_from(&shelf, 210, 20e3);
  pulse.period_below = 5;
  pulse.period_above = 3;
  pulse.scatter = 40;
  swell_ReportList found = forecast(&shelf, spots, 2, pulse);
  EXPECT(reads(found.data[0], 2.08, 14.5, 250.7) && reads(found.data[1], 1.12, 14.5, 250.7));
  swell_drop_ReportList(&found);
}

static void test_a_flat_spot_stays_flat(void) {
  swell_Spot spot = mid_ocean(80);
  swell_Sea sea = new_sea(&ocean, &spot, 1, swell_from(&ocean, 270, 1000e3));
  swell_ReportList early = run_to(&sea, 3), late = run_to(&sea, 27);
  EXPECT(early.data[0].height == 0 && early.data[0].storms.size == 0);
  EXPECT(reads(late.data[0], 3.60, 15, 270));
  swell_drop_ReportList(&early);
  swell_drop_ReportList(&late);
  swell_drop_Sea(&sea);
}

static void test_refused(double correction) {
  swell_SeaOrProblem made = try_sea(&ocean, (swell_Spot[]){mid_ocean(0), mid_ocean(correction)}, 2);
  EXPECT(made.kind == swell_SeaOrProblem_failed && made.failed.kind == swell_Problem_bad_correction);
  EXPECT(made.failed.bad_correction == 1);
  swell_Text message = swell_describe(&made.failed);
  const char *expected = "spot 1 must have a correction from -80 to 80";
  EXPECT(message.size == strlen(expected) && memcmp(message.data, expected, message.size) == 0);
  swell_drop_Text(&message);
}

static void test_accepted(double correction, double height) {
  swell_Spot spots[] = {mid_ocean(0), mid_ocean(correction)};
  swell_ReportList found = forecast(&ocean, spots, 2, swell_from(&ocean, 270, 20e3));
  EXPECT(reads(found.data[1], height, 15, 270));
  swell_drop_ReportList(&found);
}

int main(void) {
  test_each_spot_has_its_own_correction();
  test_each_storm_is_corrected();
  test_swell_travels_on_as_before();
  test_banded_swell_is_corrected();
  test_a_flat_spot_stays_flat();
  test_refused(80.5);
  test_refused(-80.5);
  test_refused(99);
  test_refused(NAN);
  test_accepted(80, 3.60);
  test_accepted(-80, 0.40);
}
