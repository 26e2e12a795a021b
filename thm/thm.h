/* thm: the fitted thermal model of oil-filled transformers. ANSI C.
 *
 * Temperatures are in degrees Celsius, times are in minutes, and a load is a
 * multiple of the unit's rated load. A model doesn't change once it's loaded,
 * so several threads may use one. */
#ifndef THM_H
#define THM_H

/* A unit's constants, in the order of the file's columns. */
enum {
  THM_OIL_RISE,         /* top oil over ambient, at rated load */
  THM_WINDING_RISE,     /* hot spot over top oil, at rated load */
  THM_LOSS_RATIO,       /* load loss over no-load loss, at rated load */
  THM_OIL_EXPONENT,     /* n */
  THM_WINDING_EXPONENT, /* m */
  THM_OIL_MINUTES,      /* the oil's time constant */
  THM_WINDING_MINUTES,  /* the winding's time constant */
  THM_CONSTANTS
};

typedef struct {
  char *name;
  long line; /* where the file declares it */
  double constants[THM_CONSTANTS];
  double min_load, max_load;
} thm_unit;

typedef struct thm_model thm_model;

typedef struct {
  double top_oil, hot_spot;
} thm_temperatures;

typedef struct {
  long line; /* 0 if the error is about the whole file */
  const char *message;
} thm_error;

/* Loads a constants file, or returns NULL and fills in the error. Each line
 * has a unit's name, its constants, and its lowest and highest load, with
 * blanks between them. A # starts a comment. */
thm_model *thm_load(const char *path, thm_error *error);

void thm_free(thm_model *model);

/* Returns NULL if there's no such unit. The unit lasts as long as its model. */
const thm_unit *thm_find(const thm_model *model, const char *name);

/* A 32-bit checksum of the unit's constants, without its name or its range. */
unsigned long thm_checksum(const thm_unit *unit);

/* The checksum of earlier builds, which tells minus zero from zero. */
unsigned long thm_legacy_checksum(const thm_unit *unit);

/* The temperatures at which the unit settles under this load and ambient.
 * Aborts if the load is so large that they overflow. */
thm_temperatures thm_steady(const thm_unit *unit, double load, double ambient);

/* The temperatures after so many minutes at this load and ambient, from the
 * given start. It keeps no state, so a step can be repeated. Aborts as
 * thm_steady does. */
thm_temperatures thm_step(const thm_unit *unit, thm_temperatures start, double load,
                          double ambient, double minutes);

#endif
