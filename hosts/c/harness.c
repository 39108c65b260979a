#include "harness.h"
#include <stdio.h>

void fail(const char *file, int line, const char *condition) {
  fprintf(stderr, "%s:%d: failed: %s\n", file, line, condition);
  exit(1);
}

static double ocean_depth(double x, double y) { return 4000; }
static double shelf_depth(double x, double y) { return (19000 - x) / 100 + fmax(0, 6000 - x) / 20; }
static double reef_depth(double x, double y) { return x < 3000 ? 3 + (3000 - x) / 10 : x < 3600 ? 3 : 10; }

const Map ocean = {10, 10, 1000, ocean_depth};
const Map shelf = {200, 100, 100, shelf_depth};
const Map reef = {120, 40, 50, reef_depth};

static swell_Settings settings_of(Setup setup) {
  swell_Settings settings = swell_default_settings();
  if (setup.has_defaults) return settings;

  settings.halving_distance = given_or(setup.halving_distance, 1e12);
  settings.packets_per_hour = given_or(setup.packets, 10000);
  settings.open_edges = setup.open_edges;
  return settings;
}

// The depths are freed at once, since the sea has its own copy.
swell_SeaOrProblem try_sea(Setup setup) {
  Map map = setup.map;
  int count = map.columns * map.rows;
  double *depths = malloc(count * sizeof *depths);
  EXPECT(depths);
  for (int i = 0; i < count; i++)
    depths[i] = map.depth((i % map.columns + 0.5) * map.cell_size, (i / map.columns + 0.5) * map.cell_size);

  swell_Grid grid = {map.columns, map.rows, map.cell_size, {depths, count}};
  swell_Settings settings = settings_of(setup);
  swell_SeaOrProblem made = swell_Sea_new(&grid, setup.spots, &settings);
  free(depths);
  return made;
}

swell_Pulse swell_from_afar(Map map, double direction, double height, double distance) {
  return (swell_Pulse){
    .storm = 1,
    .x = map.columns * map.cell_size / 2 + distance * sin(direction * M_PI / 180),
    .y = map.rows * map.cell_size / 2 + distance * cos(direction * M_PI / 180),
    .width = 100e3, .direction = direction, .height = height, .period = 15, .hours = 9,
  };
}

swell_Pulse swell_from(Map map, double direction, double height) {
  return swell_from_afar(map, direction, height, 20e3);
}

Forecast start(Setup setup) {
  swell_SeaOrProblem made = try_sea(setup);
  EXPECT(made.kind == swell_SeaOrProblem_ok);
  return (Forecast){.sea = made.ok, .spot_count = setup.spots.size, .packets = settings_of(setup).packets_per_hour};
}

void add_pulse(Forecast *forecast, swell_Pulse pulse) {
  EXPECT(forecast->pulse_count < MAX_PULSES);
  EXPECT(swell_Sea_add_pulse(&forecast->sea, &pulse).kind == swell_NothingOrProblem_ok);
  forecast->pulses[forecast->pulse_count++] = pulse;
}

static void drop_reports(Forecast *forecast) {
  if (swell_Sea_hour(&forecast->sea) > 0) swell_drop_ReportList(&forecast->list);
}

void finish(Forecast *forecast) {
  drop_reports(forecast);
  swell_drop_Sea(&forecast->sea);
}

static void run_hour(Forecast *forecast, double tide) {
  int64_t hour = swell_Sea_hour(&forecast->sea);
  drop_reports(forecast);
  swell_ReportListOrProblem reports = swell_Sea_advance(&forecast->sea, tide);
  EXPECT(reports.kind == swell_ReportListOrProblem_ok && reports.ok.size == forecast->spot_count);
  forecast->list = reports.ok;
  forecast->reports = reports.ok.data;

  for (const swell_Pulse *pulse = forecast->pulses; pulse < forecast->pulses + forecast->pulse_count; pulse++)
    if (pulse->start_hour <= hour && hour < pulse->start_hour + pulse->hours) forecast->launched += forecast->packets;

  swell_Census census = forecast->census = swell_Sea_census(&forecast->sea);
  EXPECT(census.launched == forecast->launched);
  EXPECT(census.traveling + census.broken + census.faded + census.off_map == forecast->launched);
}

const swell_Report *run_to(Forecast *forecast, int hour, double tide) {
  EXPECT(swell_Sea_hour(&forecast->sea) <= hour);
  while (swell_Sea_hour(&forecast->sea) <= hour) run_hour(forecast, tide);
  return forecast->reports;
}

Forecast forecast_of(Setup setup, swell_Pulse pulse, int hour) {
  Forecast forecast = start(setup);
  add_pulse(&forecast, pulse);
  run_to(&forecast, hour, 0);
  return forecast;
}

bool is_about(double height, double wanted, double percent) { return fabs(height - wanted) <= percent / 100 * wanted; }

bool comes_from(swell_Report report, double direction, double degrees) {
  return report.direction.is_some && 0 <= report.direction.value && report.direction.value < 360
    && fabs(remainder(report.direction.value - direction, 360)) <= degrees;
}

bool has_period(swell_Report report, double period, double seconds) {
  return report.period.is_some && fabs(report.period.value - period) <= seconds;
}

bool is_flat(swell_Report report) { return report.height == 0 && report.storms.size == 0; }

bool same_reports(swell_Report a, swell_Report b) {
  if (a.height != b.height || a.depth != b.depth || a.is_breaking != b.is_breaking) return false;
  if (a.direction.is_some != b.direction.is_some || a.period.is_some != b.period.is_some) return false;
  if (a.storms.size != b.storms.size) return false;
  if (a.storms.size == 0) return true;
  return a.direction.value == b.direction.value && a.period.value == b.period.value
    && memcmp(a.storms.data, b.storms.data, a.storms.size * sizeof *a.storms.data) == 0;
}

bool same_census(swell_Census a, swell_Census b) { return memcmp(&a, &b, sizeof a) == 0; }

bool says(swell_Problem problem, const char *message) {
  swell_Text said = swell_describe(&problem);
  bool is_same = said.size == strlen(message) && memcmp(said.data, message, said.size) == 0;
  swell_drop_Text(&said);
  return is_same;
}
