// The C side of legacy.stet.
// files: legacy
// cc: -Ilegacy legacy/names.c legacy/writer.c legacy/reader.c legacy/lookup.c
#include <stdlib.h>
#include <string.h>
#include "bkb.h"
#include "stet.h"

static void *allocate(size_t size) {
  void *memory = calloc(1, size);
  if (!memory) abort();
  return memory;
}

static Bytes packed_bytes(const struct bkb_table *table) {
  char *data;
  size_t size;
  FILE *out = open_memstream(&data, &size);
  if (!out) abort();
  bkb_write(table, out);
  if (ferror(out) || fclose(out) != 0) abort();

  Bytes packed = stet_bytes(data, size);
  free(data);
  return packed;
}

static StetOutcome legacy_pack(Bytes source, StetOutcome ok(Bytes result)) {
  struct bkb_table *table = allocate(sizeof *table);
  char *text = allocate(source.size + 1);
  if (source.size > 0) memcpy(text, source.data, source.size);

  size_t line_number;
  const char *problem = bkb_parse(table, text, source.size, &line_number);
  Bytes packed = problem ? (Bytes){0} : packed_bytes(table);
  free(text);
  free(table);
  if (!problem) return ok(packed);
  return fail_with_SourceError((SourceError){line_number, stet_string(problem)});
}

struct OldTable {
  struct bkb_table table;
};

static void legacy_free_OldTable(OldTable *self) { free(self); }

static StetOutcome legacy_OldTable_load(Bytes packed, StetOutcome ok(OldTable *result)) {
  OldTable *loaded = allocate(sizeof *loaded);
  if (bkb_read(&loaded->table, packed.data, packed.size)) return ok(loaded);
  free(loaded);
  return fail_with_Unreadable((Unreadable){0});
}

static Answer press(const struct bkb_table *table, struct bkb_state *state, unsigned chord) {
  int index = bkb_press(table, state, chord);
  if (index == BKB_WAITING) return (Answer){.kind = Answer_waiting};
  if (index == BKB_TYPED) return (Answer){.kind = Answer_typed};
  if (index == BKB_IGNORED) return (Answer){.kind = Answer_ignored};

  const struct bkb_binding *binding = &table->bindings[index];
  if (binding->enters)
    return (Answer){Answer_entered, .entered = {index, stet_string(table->modes[state->mode].name)}};
  return (Answer){Answer_ran, .ran = {index, stet_string(table->commands[binding->target])}};
}

static AnswerList legacy_OldTable_replay(OldTable *self, int64_t mode, U64List presses) {
  if (mode >= self->table.mode_count) abort();
  struct bkb_state state = {.mode = mode};
  AnswerList answers = {0};
  for (size_t i = 0; i < presses.size; i++)
    stet_push(&answers, press(&self->table, &state, presses.data[i]));
  return answers;
}
