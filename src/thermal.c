// The C side of thermal.stet.
// files: thm
// cc: -Ithm thm/load.c thm/step.c -lm -pthread
#include <errno.h>
#include <pthread.h>
#include <stdbool.h>
#include <stdlib.h>
#include <string.h>
#include <sys/stat.h>

#include "stet.h"
#include "thm.h"

struct Model {
  char *path;
  thm_model *loaded;  // NULL until it's first needed
};

static pthread_mutex_t loading = PTHREAD_MUTEX_INITIALIZER;

static Model *thermal_Model_open(Text constants) {
  Model *self = calloc(1, sizeof *self);
  if (!self || !(self->path = strdup(constants.data))) abort();
  return self;
}

static void thermal_free_Model(Model *self) {
  thm_free(self->loaded);
  free(self->path);
  free(self);
}

// The library would wait on a pipe, and couldn't read it again after a crash. So each load is
// checked, and in this process, since the path may lead elsewhere in the run's. A folder, or a path
// that can't be followed, is left to the library, which fails at once with the system's message.
static bool lacks_ordinary_file(const char *path) {
  struct stat found;
  if (stat(path, &found) != 0) return errno == ENOENT || errno == ENAMETOOLONG;
  return !S_ISREG(found.st_mode) && !S_ISDIR(found.st_mode);
}

typedef struct {
  const thm_model *model;  // NULL if the file wasn't loaded, and then the next call tries again
  bool lacks_ordinary_file;
  thm_error error;  // why the library refused the file, if it was given one
} Load;

static Load load_once(Model *self) {
  Load load = {0};
  pthread_mutex_lock(&loading);
  if (!self->loaded) {
    load.lacks_ordinary_file = lacks_ordinary_file(self->path);
    if (!load.lacks_ordinary_file) self->loaded = thm_load(self->path, &load.error);
  }
  load.model = self->loaded;
  pthread_mutex_unlock(&loading);
  return load;
}

static StetOutcome fail_to_load(thm_error error) {
  if (error.line == 0) return stet_fail("%s", error.message);
  return stet_fail("line %ld: %s", error.line, error.message);
}

static const thm_unit *find_unit(const thm_model *model, Text name) {
  // C would stop at a zero byte, and find a unit with a shorter name.
  return strlen(name.data) == name.size ? thm_find(model, name.data) : NULL;
}

static StetOutcome thermal_Model_load(Model *self, TextList names,
                                      StetOutcome ok(TextUnitMap result)) {
  Load loaded = load_once(self);
  if (loaded.lacks_ordinary_file) return fail_with_NoOrdinaryFile((NoOrdinaryFile){0});
  if (!loaded.model) return fail_to_load(loaded.error);

  TextUnitMap found = {0};
  for (size_t at = 0; at < names.size; at++) {
    Text name = names.data[at];
    const thm_unit *unit = find_unit(loaded.model, name);
    if (!unit) continue;
    stet_push(&found, (TextUnitTuple){name, {
      .name = name,
      .min_load = unit->min_load,
      .max_load = unit->max_load,
      .constants_checksum = thm_checksum(unit),
      .legacy_checksum = thm_legacy_checksum(unit),
    }});
  }
  return ok(found);
}

static StetOutcome thermal_Model_step(Model *self, Unit unit, TemperaturesOrNone start,
                                      double load, double ambient, Duration length,
                                      StetOutcome ok(Temperatures result)) {
  // A failure here is a panic in Stet, so the step is tried again, as it is after a crash.
  Load loaded = load_once(self);
  if (loaded.lacks_ordinary_file) return stet_fail("there's no ordinary file of constants");
  if (!loaded.model) return fail_to_load(loaded.error);

  const thm_unit *fitted = find_unit(loaded.model, unit.name);
  if (!fitted || thm_checksum(fitted) != unit.constants_checksum) {
    return fail_with_ConstantsChanged((ConstantsChanged){0});
  }

  thm_temperatures from = start.is_some
    ? (thm_temperatures){.top_oil = start.value.top_oil, .hot_spot = start.value.hot_spot}
    : thm_steady(fitted, load, ambient);
  thm_temperatures end = thm_step(fitted, from, load, ambient, length / 60e6);
  return ok((Temperatures){.top_oil = end.top_oil, .hot_spot = end.hot_spot});
}
