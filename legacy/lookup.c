/* Decides what each chord does. */
#include "bkb.h"

static int starts_with(const struct bkb_binding *binding, const unsigned *chords, int count) {
  if (binding->length < count) return 0;
  for (int i = 0; i < count; i++)
    if ((chords[i] & ~binding->steps[i].wild) != binding->steps[i].down) return 0;
  return 1;
}

int bkb_press(const struct bkb_table *table, struct bkb_state *state, unsigned chord) {
  if (chord == 0 || chord > BKB_ALL_KEYS) return BKB_IGNORED;

  /* There's room, since chords are only kept while a longer binding starts with them. */
  state->chords[state->count++] = chord;

  int has_begun = 0;
  for (int layer = state->mode; layer >= 0; layer = table->modes[layer].beneath) {
    for (int i = 0; i < table->binding_count; i++) {
      const struct bkb_binding *binding = &table->bindings[i];
      if (binding->mode != layer || !starts_with(binding, state->chords, state->count)) continue;
      if (binding->length == state->count) {
        state->count = 0;
        if (binding->enters) state->mode = binding->target;
        return i;
      }
      has_begun = 1;
    }
  }
  if (has_begun) return BKB_WAITING;

  int is_text = state->count == 1 && (chord == BKB_SPACE || !(chord & BKB_SPACE));
  state->count = 0;
  return is_text && !table->modes[state->mode].is_silent ? BKB_TYPED : BKB_IGNORED;
}
