#include <string.h>
#include "bkb.h"

int bkb_is_name(const char *name, size_t size) {
  if (size == 0 || size > BKB_MAX_NAME) return 0;
  for (size_t i = 0; i < size; i++) {
    char c = name[i];
    if ((c >= 'a' && c <= 'z') || (c >= '0' && c <= '9')) continue;
    if (c != '-' || i == 0 || i == size - 1 || name[i - 1] == '-') return 0;
  }
  return 1;
}

int bkb_find_mode(const struct bkb_table *table, const char *name) {
  for (int i = 0; i < table->mode_count; i++)
    if (strcmp(table->modes[i].name, name) == 0) return i;
  return -1;
}

int bkb_find_command(const struct bkb_table *table, const char *name) {
  for (int i = 0; i < table->command_count; i++)
    if (strcmp(table->commands[i], name) == 0) return i;
  return -1;
}
