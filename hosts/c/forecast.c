// Forecasts two beaches that lie a mile apart, on either side of a headland. A real forecaster would
// read the depths, the tides and the storms from its feeds. An argument sets the packets per hour.
#include <math.h>
#include <stdio.h>
#include <stdlib.h>
#include "swell.h"

enum { COLUMNS = 160, ROWS = 240, CELL_SIZE = 50, HOURS = 96 };
enum { SOUTHERN_STORM = 1, NORTHERN_STORM = 2 };

static const char *const storm_names[] = {[SOUTHERN_STORM] = "southern", [NORTHERN_STORM] = "northern"};

// The coast faces west, and the headland sticks out 2 km from its middle.
static double depth_at(double x, double y) {
  double from_beach = 7500 - x;
  double from_headland = hypot(fmax(5800 - x, 0), y - 6000) - 300;
  return fmin(from_beach / 60 + pow(from_beach / 1200, 3), from_headland / 15);
}

static double tide_at(int hour) { return 1.2 * sin(2 * M_PI * (hour + 0.5) / 12.42); }

static void give_up(const swell_Problem *problem) {
  swell_Text message = swell_describe(problem);
  fprintf(stderr, "%.*s\n", (int)message.size, message.data);
  swell_drop_Text(&message);
  exit(1);
}

// A storm sends out many periods and directions at once. These run from 11 s to 19 s.
static void add_storm(swell_Sea *sea, int storm, double direction, double distance, int start_hour) {
  swell_Pulse pulse = {
    .storm = storm,
    .x = 4000 + distance * sin(direction * M_PI / 180),
    .y = 6000 + distance * cos(direction * M_PI / 180),
    .width = 500e3,
    .direction = direction,
    .spread = 20,
    .height = 3.9,
    .period = 14,
    .start_hour = start_hour,
    .hours = 14,
    .period_below = 3,
    .period_above = 5,
    .scatter = 20,
  };
  swell_NothingOrProblem added = swell_Sea_add_pulse(sea, &pulse);
  if (added.kind == swell_NothingOrProblem_failed) give_up(&added.failed);
}

static void print_report(const swell_Report *report) {
  if (report->storms.size == 0) {
    printf("  %-37s", "flat");
    return;
  }

  printf("  %.1f m %2.0f s from %3.0f  %-8s %-7s", report->height, report->period.value, report->direction.value,
         storm_names[report->storms.data[0].storm], report->storms.size > 1 ? "(mixed)" : "");
}

int main(int argc, char **argv) {
  static double depths[ROWS * COLUMNS];
  for (int row = 0; row < ROWS; row++)
    for (int column = 0; column < COLUMNS; column++)
      depths[row * COLUMNS + column] = depth_at((column + 0.5) * CELL_SIZE, (row + 0.5) * CELL_SIZE);

  swell_Grid grid = {.columns = COLUMNS, .rows = ROWS, .cell_size = CELL_SIZE, .depths = {depths, ROWS * COLUMNS}};
  swell_Spot spots[] = {{.x = 7050, .y = 5195, .radius = 150}, {.x = 7050, .y = 6805, .radius = 150}};
  swell_Settings settings = swell_default_settings();
  settings.packets_per_hour = argc > 1 ? atoll(argv[1]) : 8000;
  swell_SeaOrProblem made = swell_Sea_new(&grid, (swell_SpotSlice){spots, 2}, &settings);
  if (made.kind == swell_SeaOrProblem_failed) give_up(&made.failed);
  swell_Sea *sea = &made.ok;

  add_storm(sea, SOUTHERN_STORM, 230, 1200e3, 0);
  add_storm(sea, NORTHERN_STORM, 305, 1500e3, 14);

  printf("hour  tide  %-37s  %s\n", "South Beach", "North Beach");
  for (int hour = 0; hour < HOURS; hour++) {
    swell_ReportListOrProblem reports = swell_Sea_advance(sea, tide_at(hour));
    if (reports.kind == swell_ReportListOrProblem_failed) give_up(&reports.failed);
    if (hour % 6 == 0) {
      printf("%4d  %+.1f", hour, tide_at(hour));
      for (size_t spot = 0; spot < reports.ok.size; spot++) print_report(&reports.ok.data[spot]);
      putchar('\n');
    }
    swell_drop_ReportList(&reports.ok);
  }

  swell_Census census = swell_Sea_census(sea);
  printf("%lld packets: %lld traveling, %lld broken, %lld faded, %lld off the map\n", (long long)census.launched,
         (long long)census.traveling, (long long)census.broken, (long long)census.faded, (long long)census.off_map);
  swell_drop_Sea(sea);
}
