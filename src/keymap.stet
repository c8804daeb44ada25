// What a binding file holds. Modes, commands and bindings are known by their indexes.
import ./chords { Length, Pattern }

// The mode that the keyboard starts in.
pub const start = 0

// Names end up in speech, so they can't hold anything that a terminal would act on.
pub type Name = Text where is_name(it)

fn is_name(text: Str) -> Bool {
  text.split('-').all(word => word.size > 0 and word.bytes.all(c => c is 'a'..='z' | '0'..='9'))
}

pub data Mode {
  name: Name,
  beneath: List<Size>,  // Every mode that this one inherits from, nearest first.
  is_silent: Bool,
}

pub type Action = run(Size) | enter(Size)

pub data Binding { mode: Size, length: Length, pattern: Pattern, action: Action }
  where pattern.can_be_pressed(length)

pub data Keymap { modes: List<Mode>, commands: List<Name>, bindings: List<Binding> }
  where modes.size > 0
    and (every binding in bindings {
      binding.mode < modes.size and match binding.action {
        :run(command) => command < commands.size
        :enter(mode) => mode < modes.size
      }
    })
    and every at, mode in modes {
      if mode.beneath.first() is some(lower) {
        lower < at and mode.beneath == [lower] + modes[lower].beneath
      }
    }

// Whether `mode` has the bindings of `layer`.
pub fn Keymap.has_layer(self, mode: Size, layer: Size) -> Bool {
  layer == mode or @modes[mode].beneath.has(layer)
}

// The mode that the keyboard is in after the binding fires in `mode`.
pub fn Keymap.mode_after(self, mode: Size, binding: Size) -> Size {
  match @bindings[binding].action {
    :run(_) => mode
    :enter(entered) => entered
  }
}
