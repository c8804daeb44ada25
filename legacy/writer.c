/* Turns source text into a table, and a table into a packed file. */
#include <string.h>
#include "bkb.h"

#define BLANKS " \t\r"
#define MAX_WORDS (BKB_MAX_STEPS + 4)

static const char bad_name[] =
    "a name is up to 255 lower-case letters and digits, with single hyphens between words";
static const char unknown_mode[] = "that mode has not been declared";

static int parse_step(const char *word, struct bkb_step *step) {
  step->down = step->wild = 0;
  while (*word && strcmp(word, "*") != 0) {
    char c = *word++;
    unsigned key = c == 's' ? BKB_SPACE : c >= '1' && c <= '8' ? 1u << (c - '1') : 0;
    if (!key || (key & (step->down | step->wild))) return 0;
    if (*word == '?') {
      step->wild |= key;
      word++;
    } else {
      step->down |= key;
    }
  }
  if (*word == '*') step->wild = BKB_ALL_KEYS & ~step->down;
  return 1;
}

static const char *parse_mode(struct bkb_table *table, char **words, int count) {
  struct bkb_mode mode = {.beneath = -1};
  int used = 2;
  if (used + 1 < count && strcmp(words[used], "over") == 0) {
    mode.beneath = bkb_find_mode(table, words[used + 1]);
    if (mode.beneath < 0) return unknown_mode;
    used += 2;
  }
  if (used < count && strcmp(words[used], "silent") == 0) {
    mode.is_silent = 1;
    used++;
  }
  if (used != count) return "a mode takes a name, then maybe over and a mode, then maybe silent";
  if (!bkb_is_name(words[1], strlen(words[1]))) return bad_name;
  if (bkb_find_mode(table, words[1]) >= 0) return "that mode is already declared";
  if (table->mode_count == BKB_MAX_MODES) return "there are more than 32 modes";
  strcpy(mode.name, words[1]);
  table->modes[table->mode_count++] = mode;
  return NULL;
}

static const char *parse_command(struct bkb_table *table, char **words, int count) {
  if (count != 2) return "a command takes one name";
  if (!bkb_is_name(words[1], strlen(words[1]))) return bad_name;
  if (bkb_find_command(table, words[1]) >= 0) return "that command is already declared";
  if (table->command_count == BKB_MAX_COMMANDS) return "there are more than 4096 commands";
  strcpy(table->commands[table->command_count++], words[1]);
  return NULL;
}

static const char *parse_binding(struct bkb_table *table, char **words, int count) {
  static const char usage[] = "a binding takes a mode, 1 to 4 chords, run or enter, and a name";
  struct bkb_binding binding = {.length = count - 4};
  if (binding.length < 1 || binding.length > BKB_MAX_STEPS) return usage;

  const char *verb = words[count - 2], *target = words[count - 1];
  binding.enters = strcmp(verb, "enter") == 0;
  if (!binding.enters && strcmp(verb, "run") != 0) return usage;

  binding.mode = bkb_find_mode(table, words[1]);
  if (binding.mode < 0) return unknown_mode;
  for (int i = 0; i < binding.length; i++)
    if (!parse_step(words[2 + i], &binding.steps[i]))
      return "a chord names each key at most once, as a digit from 1 to 8 or the letter s";

  binding.target = binding.enters ? bkb_find_mode(table, target) : bkb_find_command(table, target);
  if (binding.target < 0) return binding.enters ? unknown_mode : "that command has not been declared";
  if (table->binding_count == BKB_MAX_BINDINGS) return "there are more than 4096 bindings";
  table->bindings[table->binding_count++] = binding;
  return NULL;
}

static const char *parse_line(struct bkb_table *table, char *line) {
  /* One word too many is kept, so that each declaration can refuse a line that's too long. */
  char *words[MAX_WORDS + 1], *rest;
  int count = 0;
  line[strcspn(line, "#")] = 0;
  for (char *word = strtok_r(line, BLANKS, &rest); word && count <= MAX_WORDS;
       word = strtok_r(NULL, BLANKS, &rest))
    words[count++] = word;

  if (count == 0) return NULL;
  if (strcmp(words[0], "mode") == 0) return parse_mode(table, words, count);
  if (strcmp(words[0], "command") == 0) return parse_command(table, words, count);
  if (strcmp(words[0], "bind") == 0) return parse_binding(table, words, count);
  return "a line starts with mode, command or bind";
}

const char *bkb_parse(struct bkb_table *table, char *source, size_t size, size_t *line_number) {
  table->mode_count = table->command_count = table->binding_count = 0;
  *line_number = 0;
  size_t at = 0;
  do {
    size_t end = at + strcspn(source + at, "\n");
    ++*line_number;
    if (end < size && source[end] == 0) return "there is a zero byte, so this is not source text";
    source[end] = 0;
    const char *problem = parse_line(table, source + at);
    if (problem) return problem;
    at = end + 1;
  } while (at < size);
  return table->mode_count ? NULL : "no mode has been declared";
}

static void put_number(FILE *out, unsigned number, int size) {
  for (int i = 0; i < size; i++) fputc(number >> 8 * i & 0xff, out);
}

static void put_name(FILE *out, const char *name) {
  put_number(out, strlen(name), 1);
  fputs(name, out);
}

void bkb_write(const struct bkb_table *table, FILE *out) {
  fputs(BKB_MAGIC, out);
  put_number(out, table->mode_count, 1);
  put_number(out, table->command_count, 2);
  put_number(out, table->binding_count, 2);

  for (int i = 0; i < table->mode_count; i++) {
    const struct bkb_mode *mode = &table->modes[i];
    put_number(out, (mode->beneath + 1) | mode->is_silent << 7, 1);
    put_name(out, mode->name);
  }
  for (int i = 0; i < table->command_count; i++) put_name(out, table->commands[i]);
  for (int i = 0; i < table->binding_count; i++) {
    const struct bkb_binding *binding = &table->bindings[i];
    put_number(out, binding->mode | (binding->length - 1) << 5 | binding->enters << 7, 1);
    put_number(out, binding->target, 2);
    for (int j = 0; j < binding->length; j++)
      put_number(out, binding->steps[j].down | binding->steps[j].wild << 9, 3);
  }
}
