/* The exponential model of IEEE C57.91, clause 7. As in IEC 60076-7, the oil
 * lags behind a change of ambient as it does behind a change of load. */
#include <assert.h>
#include <float.h>
#include <math.h>

#include "thm.h"

thm_temperatures thm_steady(const thm_unit *unit, double load, double ambient) {
  const double *c = unit->constants;
  double squared = load * load;
  double losses = (squared * c[THM_LOSS_RATIO] + 1) / (c[THM_LOSS_RATIO] + 1);
  thm_temperatures steady;

  steady.top_oil = ambient + c[THM_OIL_RISE] * pow(losses, c[THM_OIL_EXPONENT]);
  steady.hot_spot = steady.top_oil + c[THM_WINDING_RISE] * pow(squared, c[THM_WINDING_EXPONENT]);
  assert(steady.hot_spot <= DBL_MAX);
  return steady;
}

/* A weighted mean, so that rounding can't make it negative unless an end is. */
static double approach(double from, double to, double time_constants) {
  double remaining = exp(-time_constants);
  return from * remaining + to * (1 - remaining);
}

thm_temperatures thm_step(const thm_unit *unit, thm_temperatures start, double load,
                          double ambient, double minutes) {
  const double *c = unit->constants;
  thm_temperatures end, steady = thm_steady(unit, load, ambient);

  /* What lags in the winding is its rise over the oil. If its temperature did,
   * warming oil could overtake it. */
  double rise = approach(start.hot_spot - start.top_oil, steady.hot_spot - steady.top_oil,
                         minutes / c[THM_WINDING_MINUTES]);
  end.top_oil = approach(start.top_oil, steady.top_oil, minutes / c[THM_OIL_MINUTES]);
  end.hot_spot = end.top_oil + rise;
  return end;
}
