/* Loads a packed file into a table. */
#include <string.h>
#include "bkb.h"

struct input {
  const unsigned char *data;
  size_t left;
  int is_cut_short;
};

/* Past the end of the input, this returns 0 and sets is_cut_short. */
static unsigned get_number(struct input *in, size_t size) {
  if (in->left < size) {
    in->is_cut_short = 1;
    return 0;
  }
  unsigned number = 0;
  for (size_t i = 0; i < size; i++) number |= (unsigned)*in->data++ << 8 * i;
  in->left -= size;
  return number;
}

static int get_name(struct input *in, char *name) {
  size_t size = get_number(in, 1);
  for (size_t i = 0; i < size; i++) name[i] = get_number(in, 1);
  name[size] = 0;
  return bkb_is_name(name, size);
}

static int get_binding(struct input *in, const struct bkb_table *table, struct bkb_binding *binding) {
  unsigned head = get_number(in, 1);
  binding->mode = head & 31;
  binding->length = (head >> 5 & 3) + 1;
  binding->enters = head >> 7;
  binding->target = get_number(in, 2);
  if (binding->mode >= table->mode_count) return 0;
  if (binding->target >= (binding->enters ? table->mode_count : table->command_count)) return 0;

  for (int i = 0; i < binding->length; i++) {
    unsigned bits = get_number(in, 3);
    struct bkb_step step = {bits & BKB_ALL_KEYS, bits >> 9};
    if (bits == 0 || step.wild > BKB_ALL_KEYS || (step.down & step.wild)) return 0;
    binding->steps[i] = step;
  }
  return 1;
}

int bkb_read(struct bkb_table *table, const unsigned char *data, size_t size) {
  if (size < 4 || memcmp(data, BKB_MAGIC, 4) != 0) return 0;
  struct input in = {data + 4, size - 4, 0};
  int modes = get_number(&in, 1), commands = get_number(&in, 2), bindings = get_number(&in, 2);
  if (modes < 1 || modes > BKB_MAX_MODES) return 0;
  if (commands > BKB_MAX_COMMANDS || bindings > BKB_MAX_BINDINGS) return 0;

  for (table->mode_count = 0; table->mode_count < modes; table->mode_count++) {
    struct bkb_mode *mode = &table->modes[table->mode_count];
    unsigned head = get_number(&in, 1);
    mode->beneath = (int)(head & 127) - 1;
    mode->is_silent = head >> 7;
    if (mode->beneath >= table->mode_count) return 0;
    if (!get_name(&in, mode->name) || bkb_find_mode(table, mode->name) >= 0) return 0;
  }
  for (table->command_count = 0; table->command_count < commands; table->command_count++) {
    char *name = table->commands[table->command_count];
    if (!get_name(&in, name) || bkb_find_command(table, name) >= 0) return 0;
  }
  for (table->binding_count = 0; table->binding_count < bindings; table->binding_count++)
    if (!get_binding(&in, table, &table->bindings[table->binding_count])) return 0;
  return !in.is_cut_short && in.left == 0;
}
