// The C side of thermal.stet.
// files: thm
// cc: -Ithm thm/load.c thm/step.c -lm -pthread
#include <errno.h>
#include <pthread.h>
#include <stdlib.h>
#include <string.h>
#include <sys/stat.h>

#include "stet.h"
#include "thm.h"

struct Model {
  char *path;
  thm_model *loaded;  // NULL until it's first needed
};

static pthread_mutex_t loading = PTHREAD_MUTEX_INITIALIZER;

static Model *thermal_Model_open(Text constants) {
  Model *self = calloc(1, sizeof *self);
  if (!self || !(self->path = strdup(constants.data))) abort();
  return self;
}

static void thermal_free_Model(Model *self) {
  thm_free(self->loaded);
  free(self->path);
  free(self);
}

static const char no_file[] = "there's no ordinary file of constants";

// The library would wait on a pipe, and couldn't read it again after a crash. It has its own words
// for a folder, and for a path that it can't follow.
static int lacks_file(const char *path) {
  struct stat found;
  if (stat(path, &found) != 0) return errno == ENOENT || errno == ENAMETOOLONG;
  return !S_ISREG(found.st_mode) && !S_ISDIR(found.st_mode);
}

// Returns NULL if the file can't be loaded, and then the next call tries again.
static const thm_model *loaded_model(Model *self, thm_error *error) {
  pthread_mutex_lock(&loading);
  if (!self->loaded) {
    if (lacks_file(self->path)) *error = (thm_error){.message = no_file};
    else self->loaded = thm_load(self->path, error);
  }
  const thm_model *model = self->loaded;
  pthread_mutex_unlock(&loading);
  return model;
}

static StetOutcome fail_to_load(thm_error error) {
  if (error.line == 0) return stet_fail("%s", error.message);
  return stet_fail("line %ld: %s", error.line, error.message);
}

static const thm_unit *find_unit(const thm_model *model, Text name) {
  // C would stop at a zero byte, and find a unit with a shorter name.
  return strlen(name.data) == name.size ? thm_find(model, name.data) : NULL;
}

static StetOutcome thermal_Model_load(Model *self, TextList names,
                                      StetOutcome ok(TextUnitMap result)) {
  thm_error error;
  const thm_model *model = loaded_model(self, &error);
  if (!model && error.message == no_file) return fail_with_NoFile((NoFile){0});
  if (!model) return fail_to_load(error);

  TextUnitMap found = {0};
  for (size_t at = 0; at < names.size; at++) {
    Text name = names.data[at];
    const thm_unit *unit = find_unit(model, name);
    if (!unit) continue;
    stet_push(&found, (TextUnitTuple){name, {
      .name = name,
      .min_load = unit->min_load,
      .max_load = unit->max_load,
      .constants_checksum = thm_checksum(unit),
      .legacy_checksum = thm_legacy_checksum(unit),
    }});
  }
  return ok(found);
}

static StetOutcome thermal_Model_step(Model *self, Unit unit, TemperaturesOrNone start,
                                      double load, double ambient, Duration length,
                                      StetOutcome ok(Temperatures result)) {
  // A failure here is a panic in Stet, so the step is tried again, as it is after a crash.
  thm_error error;
  const thm_model *model = loaded_model(self, &error);
  if (!model) return fail_to_load(error);

  const thm_unit *fitted = find_unit(model, unit.name);
  if (!fitted || thm_checksum(fitted) != unit.constants_checksum) {
    return fail_with_ConstantsChanged((ConstantsChanged){0});
  }

  thm_temperatures from = start.is_some
    ? (thm_temperatures){.top_oil = start.value.top_oil, .hot_spot = start.value.hot_spot}
    : thm_steady(fitted, load, ambient);
  thm_temperatures end = thm_step(fitted, from, load, ambient, length / 60e6);
  return ok((Temperatures){.top_oil = end.top_oil, .hot_spot = end.hot_spot});
}
