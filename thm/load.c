/* Reads the constants file. */
#include <errno.h>
#include <float.h>
#include <stdio.h>
#include <stdlib.h>
#include <string.h>

#include "thm.h"

#define BLANKS " \t\r"
#define NUMBERS (THM_CONSTANTS + 2)

struct thm_model {
  char *text;      /* the file's contents, which the names point into */
  thm_unit *units; /* sorted by name */
  size_t count;
};

static const char no_memory[] = "out of memory";

/* Reads the whole file as a string. Like the other helpers here, it returns
 * what's wrong, or NULL. */
static const char *read_text(const char *path, char **text) {
  const char *problem = NULL;
  size_t size = 0, room = 0;
  FILE *file = fopen(path, "rb");
  if (!file) return strerror(errno);

  while (!problem && size == room) {
    char *grown;
    room = room * 2 + 4096;
    grown = realloc(*text, room + 1);
    if (!grown) {
      problem = no_memory;
      break;
    }
    *text = grown;
    size += fread(grown + size, 1, room - size, file);
    grown[size] = '\0';
    if (ferror(file)) problem = strerror(errno);
    else if (strlen(grown) != size) problem = "it has a zero byte, so it isn't text";
  }

  fclose(file);
  return problem;
}

/* Cuts the next word off the line, or returns NULL at its end. */
static char *next_word(char **rest) {
  char *word = *rest + strspn(*rest, BLANKS);
  if (*word == '\0') return NULL;
  *rest = word + strcspn(word, BLANKS);
  if (**rest != '\0') *(*rest)++ = '\0';
  return word;
}

static const char *check_unit(const thm_unit *unit) {
  const double *c = unit->constants;
  if (c[THM_OIL_RISE] < 0 || c[THM_WINDING_RISE] < 0) return "a rise is negative";
  if (c[THM_LOSS_RATIO] < 0) return "the loss ratio is negative";
  if (c[THM_OIL_EXPONENT] <= 0 || c[THM_WINDING_EXPONENT] <= 0) return "an exponent isn't above 0";
  if (c[THM_OIL_MINUTES] <= 0 || c[THM_WINDING_MINUTES] <= 0) return "a time constant isn't above 0";
  if (unit->min_load > unit->max_load) return "the lowest load is above the highest";
  return NULL;
}

/* Parses what follows a unit's name. */
static const char *parse_numbers(char *rest, thm_unit *unit) {
  static const char wrong_count[] = "expected a name and 9 numbers";
  double numbers[NUMBERS];
  int i;

  for (i = 0; i < NUMBERS; i++) {
    char *end, *word = next_word(&rest);
    if (!word) return wrong_count;
    numbers[i] = strtod(word, &end);
    if (*end != '\0' || !(-DBL_MAX <= numbers[i] && numbers[i] <= DBL_MAX))
      return "a value isn't a finite number";
  }
  if (next_word(&rest)) return wrong_count;

  memcpy(unit->constants, numbers, sizeof unit->constants);
  unit->min_load = numbers[THM_CONSTANTS];
  unit->max_load = numbers[THM_CONSTANTS + 1];
  return check_unit(unit);
}

static const char *parse_units(thm_model *model, long *line_number) {
  char *next = model->text;
  size_t room = 0;

  if (strncmp(next, "\xEF\xBB\xBF", 3) == 0) next += 3; /* a byte-order mark */
  while (*next != '\0') {
    const char *problem;
    thm_unit unit;
    char *line = next;
    next += strcspn(next, "\n");
    if (*next != '\0') *next++ = '\0';
    line[strcspn(line, "#")] = '\0';

    unit.line = ++*line_number;
    unit.name = next_word(&line);
    if (!unit.name) continue;
    problem = parse_numbers(line, &unit);
    if (problem) return problem;

    if (model->count == room) {
      thm_unit *grown;
      room = room * 2 + 16;
      grown = realloc(model->units, room * sizeof unit);
      if (!grown) return no_memory;
      model->units = grown;
    }
    model->units[model->count++] = unit;
  }

  *line_number = 0;
  return model->count == 0 ? "it declares no units" : NULL;
}

static int compare_units(const void *a, const void *b) {
  return strcmp(((const thm_unit *)a)->name, ((const thm_unit *)b)->name);
}

static int compare_name(const void *name, const void *unit) {
  return strcmp(name, ((const thm_unit *)unit)->name);
}

static const char *sort_units(thm_model *model, long *line_number) {
  size_t i;
  qsort(model->units, model->count, sizeof *model->units, compare_units);
  for (i = 1; i < model->count; i++) {
    const thm_unit *a = &model->units[i - 1], *b = &model->units[i];
    if (compare_units(a, b) == 0) {
      *line_number = a->line > b->line ? a->line : b->line;
      return "this unit is already declared";
    }
  }
  return NULL;
}

thm_model *thm_load(const char *path, thm_error *error) {
  thm_model *model = calloc(1, sizeof *model);
  error->line = 0;
  error->message = model ? read_text(path, &model->text) : no_memory;
  if (!error->message) error->message = parse_units(model, &error->line);
  if (!error->message) error->message = sort_units(model, &error->line);
  if (!error->message) return model;

  thm_free(model);
  return NULL;
}

void thm_free(thm_model *model) {
  if (!model) return;
  free(model->text);
  free(model->units);
  free(model);
}

const thm_unit *thm_find(const thm_model *model, const char *name) {
  return bsearch(name, model->units, model->count, sizeof *model->units, compare_name);
}

unsigned long thm_checksum(const thm_unit *unit) {
  thm_unit plain = *unit;
  int i;
  for (i = 0; i < THM_CONSTANTS; i++) {
    if (plain.constants[i] == 0) plain.constants[i] = 0; /* drops the sign */
  }
  return thm_legacy_checksum(&plain);
}

unsigned long thm_legacy_checksum(const thm_unit *unit) {
  const unsigned char *bytes = (const unsigned char *)unit->constants;
  unsigned long hash = 0x811c9dc5UL; /* FNV-1a */
  size_t i;
  for (i = 0; i < sizeof unit->constants; i++) hash = ((hash ^ bytes[i]) * 0x01000193UL) & 0xffffffffUL;
  return hash;
}
