// The C side of thermal.stet.
// files: thm
// cc: -Ithm thm/load.c thm/step.c -lm
#include <string.h>

#include "stet.h"
#include "thm.h"

static StetOutcome thermal_Model_load(Text constants, StetOutcome ok(Model *result)) {
  thm_error error;
  thm_model *model = thm_load(constants.data, &error);
  if (model) return ok((Model *)model);
  if (error.line == 0) return stet_fail("%s", error.message);
  return stet_fail("line %ld: %s", error.line, error.message);
}

static void thermal_free_Model(Model *self) { thm_free((thm_model *)self); }

static const thm_unit *find_unit(Model *self, Text name) {
  // C would stop at a zero byte, and find a unit with a shorter name.
  return strlen(name.data) == name.size ? thm_find((thm_model *)self, name.data) : NULL;
}

static TextUnitMap thermal_Model_find(Model *self, TextList names) {
  TextUnitMap found = {0};
  for (size_t at = 0; at < names.size; at++) {
    Text name = names.data[at];
    const thm_unit *unit = find_unit(self, name);
    if (!unit) continue;
    stet_push(&found, (TextUnitTuple){name, {
      .name = name,
      .min_load = unit->min_load,
      .max_load = unit->max_load,
      .constants_checksum = thm_checksum(unit),
    }});
  }
  return found;
}

static StetOutcome thermal_Model_step(Model *self, Unit unit, TemperaturesOrNone start,
                                      double load, double ambient, Duration length,
                                      StetOutcome ok(Temperatures result)) {
  const thm_unit *fitted = find_unit(self, unit.name);
  if (!fitted || thm_checksum(fitted) != unit.constants_checksum) {
    return fail_with_ConstantsChanged((ConstantsChanged){0});
  }

  thm_temperatures from = start.is_some
    ? (thm_temperatures){.top_oil = start.value.top_oil, .hot_spot = start.value.hot_spot}
    : thm_steady(fitted, load, ambient);
  thm_temperatures end = thm_step(fitted, from, load, ambient, length / 60e6);
  return ok((Temperatures){.top_oil = end.top_oil, .hot_spot = end.hot_spot});
}
