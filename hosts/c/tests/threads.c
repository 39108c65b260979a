// Seas that are used at the same time, each from a thread of its own.
#include <pthread.h>
#include "harness.h"

static double beach_depth(double x, double y) { return 200 * (1 - x / 9000); }

// By the tables of linear theory, a 10 s swell that comes in 30 degrees off a straight beach has, at
// a depth of 10 m, turned to 17.2 degrees, with a shoaling factor of 0.984 and a refraction one of 0.952.
static void *test_oblique_swell(void *height) {
  Forecast found = start((Setup){{100, 100, 100, beach_depth}, SPOTS({8595, 7500, 100}), .has_defaults = true});
  add_pulse(&found, (swell_Pulse){
    .storm = 42, .x = -20000, .y = 5000, .width = 1e6, .direction = 240, .height = 1, .period = 10, .hours = 6,
  });

  swell_Report report = run_to(&found, 2, 1.0)[0];
  EXPECT(fabs(report.height - 0.984 * 0.952) < 0.01 && !report.is_breaking && comes_from(report, 270 - 17.2, 0.3));
  EXPECT(report.storms.size == 1 && report.storms.data[0].storm == 42);
  *(double *)height = report.height;
  finish(&found);
  return NULL;
}

int main(void) {
  enum { THREADS = 3 };
  pthread_t threads[THREADS];
  double alone, heights[THREADS];
  test_oblique_swell(&alone);
  for (int i = 0; i < THREADS; i++) EXPECT(pthread_create(&threads[i], NULL, test_oblique_swell, &heights[i]) == 0);
  for (int i = 0; i < THREADS; i++) EXPECT(pthread_join(threads[i], NULL) == 0 && heights[i] == alone);
}
