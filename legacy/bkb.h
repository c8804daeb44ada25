/* The old module for packed braille keyboard bindings. FORMAT.md describes the files. */
#ifndef BKB_H
#define BKB_H

#include <stddef.h>
#include <stdio.h>

#define BKB_MAGIC "BKB1"
#define BKB_MAX_MODES 32
#define BKB_MAX_COMMANDS 4096
#define BKB_MAX_BINDINGS 4096
#define BKB_MAX_STEPS 4
#define BKB_MAX_NAME 255

/* In a chord, bits 0 to 7 are dots 1 to 8. */
#define BKB_SPACE 0x100u
#define BKB_ALL_KEYS 0x1ffu

struct bkb_mode {
  char name[BKB_MAX_NAME + 1];
  int beneath; /* The earlier mode that this one lies over, or -1. */
  int is_silent;
};

struct bkb_step {
  unsigned down, wild;
};

struct bkb_binding {
  int mode;
  int length;
  struct bkb_step steps[BKB_MAX_STEPS];
  int enters; /* Whether target is a mode, and not a command. */
  int target;
};

struct bkb_table {
  int mode_count, command_count, binding_count;
  struct bkb_mode modes[BKB_MAX_MODES];
  char commands[BKB_MAX_COMMANDS][BKB_MAX_NAME + 1];
  struct bkb_binding bindings[BKB_MAX_BINDINGS];
};

/* A keyboard's mode, and the chords of a sequence that it hasn't finished. It starts as zeros. */
struct bkb_state {
  int mode;
  int count;
  unsigned chords[BKB_MAX_STEPS];
};

enum { BKB_WAITING = -1, BKB_TYPED = -2, BKB_IGNORED = -3 };

/* names.c. The searches return -1 if there's no such name. */
int bkb_is_name(const char *name, size_t size);
int bkb_find_mode(const struct bkb_table *table, const char *name);
int bkb_find_command(const struct bkb_table *table, const char *name);

/* writer.c. bkb_parse cuts up `source`, which has `size` bytes and then a zero. It returns NULL,
   or what's wrong with line `*line_number`. */
const char *bkb_parse(struct bkb_table *table, char *source, size_t size, size_t *line_number);
void bkb_write(const struct bkb_table *table, FILE *out);

/* reader.c. Returns 0 if the file is damaged. */
int bkb_read(struct bkb_table *table, const unsigned char *data, size_t size);

/* lookup.c. Returns the index of the binding that fired, BKB_WAITING, BKB_TYPED or BKB_IGNORED. */
int bkb_press(const struct bkb_table *table, struct bkb_state *state, unsigned chord);

#endif
