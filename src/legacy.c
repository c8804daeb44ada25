// The C side of legacy.stet.
// files: legacy
// cc: -Ilegacy legacy/names.c legacy/writer.c
#include <stdlib.h>
#include <string.h>
#include "bkb.h"
#include "stet.h"

static void *allocate(size_t size) {
  void *memory = calloc(1, size);
  if (!memory) abort();
  return memory;
}

static Bytes packed_bytes(const struct bkb_table *table) {
  char *data;
  size_t size;
  FILE *out = open_memstream(&data, &size);
  if (!out) abort();
  bkb_write(table, out);
  if (ferror(out) || fclose(out) != 0) abort();

  Bytes packed = stet_bytes(data, size);
  free(data);
  return packed;
}

static StetOutcome legacy_pack(Bytes source, StetOutcome ok(Bytes result)) {
  struct bkb_table *table = allocate(sizeof *table);
  char *text = allocate(source.size + 1);
  if (source.size > 0) memcpy(text, source.data, source.size);

  size_t line_number;
  const char *problem = bkb_parse(table, text, source.size, &line_number);
  Bytes packed = problem ? (Bytes){0} : packed_bytes(table);
  free(text);
  free(table);
  if (!problem) return ok(packed);
  return fail_with_SourceError((SourceError){line_number, stet_string(problem)});
}
