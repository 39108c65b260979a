#include "harness.h"
#include <stdarg.h>
#include <stdio.h>

static _Thread_local char case_name[64];

void name_case(const char *format, ...) {
  va_list arguments;
  va_start(arguments, format);
  vsnprintf(case_name, sizeof case_name, format, arguments);
  va_end(arguments);
}

void fail(const char *file, int line, const char *condition) {
  fprintf(stderr, "%s:%d: failed%s%s: %s\n", file, line, *case_name ? " for " : "", case_name, condition);
  exit(1);
}

bool wants_slow(int argc, char **argv) { return argc > 1 && strcmp(argv[1], "--slow") == 0; }

static double ocean_depth(double x, double y) { return 4000; }
static double shelf_depth(double x, double y) { return (19000 - x) / 100 + fmax(0, 6000 - x) / 20; }
static double reef_depth(double x, double y) { return x < 3000 ? 3 + (3000 - x) / 10 : x < 3600 ? 3 : 10; }

const Map ocean = {10, 10, 1000, ocean_depth};
const Map shelf = {200, 100, 100, shelf_depth};
const Map reef = {120, 40, 50, reef_depth};

static swell_Settings settings_of(Setup setup) {
  swell_Settings settings = swell_default_settings();
  if (setup.has_defaults) return settings;

  settings.halving_distance = given_or(setup.halving_distance, 1e12);
  settings.packets_per_hour = given_or(setup.packets, 10000);
  settings.fade_height = given_or(setup.fade_height, settings.fade_height);
  swell_Edges marked = setup.open_edges;
  for (int turn = 0; turn < setup.quarters; turn++)
    marked = (swell_Edges){.north = marked.west, .east = marked.north, .south = marked.east, .west = marked.south};
  settings.open_edges = marked;
  return settings;
}

// Moves a point to where it is once the map has been turned.
static void turn(Setup setup, double *x, double *y) {
  double width = setup.map.columns * setup.map.cell_size, height = setup.map.rows * setup.map.cell_size;
  double xs[] = {*x, *y, width - *x, height - *y}, ys[] = {*y, width - *x, height - *y, *x};
  *x = xs[setup.quarters];
  *y = ys[setup.quarters];
}

// The depths and the spots are freed at once, since the sea has its own copy.
swell_SeaOrProblem try_sea(Setup setup) {
  Map map = setup.map;
  int count = map.columns * map.rows, columns = setup.quarters % 2 ? map.rows : map.columns;
  double *depths = malloc(count * sizeof *depths);
  swell_Spot *spots = setup.spots.size ? malloc(setup.spots.size * sizeof *spots) : NULL;
  EXPECT(depths && (spots || !setup.spots.size));
  for (int i = 0; i < count; i++) {
    double x = (i % map.columns + 0.5) * map.cell_size, y = (i / map.columns + 0.5) * map.cell_size;
    double depth = map.depth(map.west + x, map.south + y);
    turn(setup, &x, &y);
    depths[(int)(y / map.cell_size) * columns + (int)(x / map.cell_size)] = depth;
  }
  for (size_t i = 0; i < setup.spots.size; i++) {
    spots[i] = setup.spots.data[i];
    turn(setup, &spots[i].x, &spots[i].y);
  }

  swell_Grid grid = {columns, count / columns, map.cell_size, {depths, count}};
  swell_Settings settings = settings_of(setup);
  swell_SeaOrProblem made = swell_Sea_new(&grid, (swell_SpotSlice){spots, setup.spots.size}, &settings);
  free(depths);
  free(spots);
  return made;
}

swell_Pulse swell_from_afar(Map map, double direction, double height, double distance) {
  return (swell_Pulse){
    .storm = 1,
    .x = map.columns * map.cell_size / 2 + distance * sin(direction * M_PI / 180),
    .y = map.rows * map.cell_size / 2 + distance * cos(direction * M_PI / 180),
    .width = 100e3, .direction = direction, .height = height, .period = 15, .hours = 9,
  };
}

swell_Pulse swell_from(Map map, double direction, double height) {
  return swell_from_afar(map, direction, height, 20e3);
}

Forecast start(Setup setup) {
  swell_SeaOrProblem made = try_sea(setup);
  EXPECT(made.kind == swell_SeaOrProblem_ok);
  return (Forecast){.sea = made.ok, .setup = setup};
}

void add_pulse(Forecast *forecast, swell_Pulse pulse) {
  turn(forecast->setup, &pulse.x, &pulse.y);
  pulse.direction = fmod(pulse.direction + 90 * forecast->setup.quarters, 360);
  EXPECT(forecast->pulse_count < MAX_PULSES);
  EXPECT(swell_Sea_add_pulse(&forecast->sea, &pulse).kind == swell_NothingOrProblem_ok);
  forecast->pulses[forecast->pulse_count++] = pulse;
}

void expect_refused(Forecast *forecast, swell_Pulse pulse, const char *message) {
  swell_NothingOrProblem added = swell_Sea_add_pulse(&forecast->sea, &pulse);
  EXPECT(added.kind == swell_NothingOrProblem_failed && says(added.failed, message));
}

static void drop_reports(Forecast *forecast) {
  if (swell_Sea_hour(&forecast->sea) > 0) swell_drop_ReportList(&forecast->list);
}

void finish(Forecast *forecast) {
  drop_reports(forecast);
  swell_drop_Sea(&forecast->sea);
}

static void run_hour(Forecast *forecast, double tide) {
  int64_t hour = swell_Sea_hour(&forecast->sea);
  drop_reports(forecast);
  swell_ReportListOrProblem reports = swell_Sea_advance(&forecast->sea, tide);
  EXPECT(reports.kind == swell_ReportListOrProblem_ok && reports.ok.size == forecast->setup.spots.size);
  forecast->list = reports.ok;
  forecast->reports = reports.ok.data;

  int64_t packets = settings_of(forecast->setup).packets_per_hour;
  for (const swell_Pulse *pulse = forecast->pulses; pulse < forecast->pulses + forecast->pulse_count; pulse++)
    if (pulse->start_hour <= hour && hour < pulse->start_hour + pulse->hours) forecast->launched += packets;

  swell_Census census = forecast->census = swell_Sea_census(&forecast->sea);
  EXPECT(census.launched == forecast->launched);
  EXPECT(census.traveling + census.broken + census.faded + census.off_map == forecast->launched);
}

const swell_Report *run_to(Forecast *forecast, int hour, double tide) {
  EXPECT(swell_Sea_hour(&forecast->sea) <= hour);
  while (swell_Sea_hour(&forecast->sea) <= hour) run_hour(forecast, tide);
  return forecast->reports;
}

Forecast forecast_of(Setup setup, swell_Pulse pulse, int hour) {
  Forecast forecast = start(setup);
  add_pulse(&forecast, pulse);
  run_to(&forecast, hour, 0);
  return forecast;
}

bool is_about(double height, double wanted, double percent) { return fabs(height - wanted) <= percent / 100 * wanted; }

bool comes_from(swell_Report report, double direction, double degrees) {
  return report.direction.is_some && 0 <= report.direction.value && report.direction.value < 360
    && fabs(remainder(report.direction.value - direction, 360)) <= degrees;
}

bool has_period(swell_Report report, double period, double seconds) {
  return report.period.is_some && fabs(report.period.value - period) <= seconds;
}

bool is_flat(swell_Report report) { return report.height == 0 && report.storms.size == 0; }

bool same_reports(swell_Report a, swell_Report b) {
  if (a.height != b.height || a.depth != b.depth || a.is_breaking != b.is_breaking) return false;
  if (a.direction.is_some != b.direction.is_some || a.period.is_some != b.period.is_some) return false;
  if (a.storms.size != b.storms.size) return false;
  if (a.storms.size == 0) return true;
  return a.direction.value == b.direction.value && a.period.value == b.period.value
    && memcmp(a.storms.data, b.storms.data, a.storms.size * sizeof *a.storms.data) == 0;
}

bool same_census(swell_Census a, swell_Census b) { return memcmp(&a, &b, sizeof a) == 0; }

bool breaks_as(swell_Census census, Breaking wanted) {
  return wanted == UNCHECKED || (census.broken * 20 >= census.launched) == (wanted == BREAKS);
}

bool says(swell_Problem problem, const char *message) {
  swell_Text said = swell_describe(&problem);
  bool is_same = said.size == strlen(message) && memcmp(said.data, message, said.size) == 0;
  swell_drop_Text(&said);
  return is_same;
}
