// What the C tests share. Each is a program of its own, which is linked with harness.c.
#include <math.h>
#include <stdlib.h>
#include <string.h>
#include "swell.h"

#define EXPECT(condition) ((condition) ? (void)0 : fail(__FILE__, __LINE__, #condition))
_Noreturn void fail(const char *file, int line, const char *condition);

// Has a failure on this thread say which case of a table it was in.
void name_case(const char *format, ...) __attribute__((format(printf, 1, 2)));

// Whether a program has been asked to run its long cases too.
bool wants_slow(int argc, char **argv);

#define COUNT(array) (sizeof(array) / sizeof *(array))
#define SPOTS(...) {(const swell_Spot[]){__VA_ARGS__}, COUNT(((const swell_Spot[]){__VA_ARGS__}))}

// A field that an initializer leaves out is 0, which stands for its usual value.
static inline double given_or(double given, double usual) { return given != 0 ? given : usual; }

// A sea floor, whose depth is taken at the middle of each cell. The map's southwest corner may be
// somewhere else on that floor, but spots and pulses are always placed from the corner.
typedef struct {
  int columns, rows;
  double cell_size;
  double (*depth)(double x, double y);
  double west, south;
} Map;

// It's 10 km square and 4,000 m deep, in cells of 1,000 m.
extern const Map ocean;

// A straight coast, 20 km by 10 km. It's 490 m deep in the west, and its shore is at x = 19 km.
extern const Map shelf;

// A slope up to a reef that's 3 m deep from x = 3,000 to 3,600, with 10 m of water behind it.
extern const Map reef;

// Unless they're given, there are 10,000 packets an hour, and swell loses nothing to distance.
typedef struct {
  Map map;
  swell_SpotSlice spots;
  swell_Edges open_edges;
  int packets;
  double halving_distance, fade_height;
  // This has the library's own settings instead.
  bool has_defaults;
  // The floor, the spots, the edges and the pulses are all turned clockwise by this many quarters.
  int quarters;
} Setup;

swell_SeaOrProblem try_sea(Setup setup);

// Nine hours of 15 s from storm 1. The front is 100 km wide, and this far from the map's middle.
swell_Pulse swell_from_afar(Map map, double direction, double height, double distance);

// The same, from 20 km.
swell_Pulse swell_from(Map map, double direction, double height);

enum { MAX_PULSES = 9 };

// A sea, with the reports and the census of the last hour that it ran.
typedef struct {
  swell_Sea sea;
  const swell_Report *reports;
  swell_Census census;
  // The rest is the harness's own.
  Setup setup;
  swell_ReportList list;
  swell_Pulse pulses[MAX_PULSES];
  size_t pulse_count;
  int64_t launched;
} Forecast;

Forecast start(Setup setup);
void add_pulse(Forecast *forecast, swell_Pulse pulse);
void expect_refused(Forecast *forecast, swell_Pulse pulse, const char *message);
void finish(Forecast *forecast);

// Runs up to the end of an hour, and returns its reports, which last until the next is run. It
// checks in every hour that each pulse has launched its packets, and that each is counted once.
const swell_Report *run_to(Forecast *forecast, int hour, double tide);

// Starts a sea with one pulse, and runs it up to the end of an hour at a tide of 0.
Forecast forecast_of(Setup setup, swell_Pulse pulse, int hour);

// Whether a height is right to within a percentage.
bool is_about(double height, double wanted, double percent);
bool comes_from(swell_Report report, double direction, double degrees);
bool has_period(swell_Report report, double period, double seconds);
bool is_flat(swell_Report report);
bool same_reports(swell_Report a, swell_Report b);
bool same_census(swell_Census a, swell_Census b);

// Swell breaks if one packet in twenty has, and otherwise it hardly does.
typedef enum { UNCHECKED, HARDLY_BREAKS, BREAKS } Breaking;
bool breaks_as(swell_Census census, Breaking wanted);

// Whether the library words a refusal this way.
bool says(swell_Problem problem, const char *message);
