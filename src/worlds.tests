// Generated binding files, and chords to press on them.
import random
import ./chords { Chord, Pattern }
import ./keymap { Action, Binding, Keymap, Mode, Name }
import ./sources { mode_count }

// These only name dot 1, dot 2 and space, so bindings often collide, and every sequence can be
// tried.
fn random_chord(edit rng: random.Rng) -> Text {
  var chord = ""
  for key in ["s", "1", "2"] {
    match rng.below(5) {
      0 | 1 => chord += key
      2 => chord += "{key}?"
      else => {}
    }
  }

  if chord == "" or rng.below(8) == 0 { chord + "*" } else { chord }
}

// Its modes are m0, m1 and so on, and its commands are c0 to c4.
pub fn random_source(seed: u64) -> Text {
  var rng = random.new(seed), source = ""
  modes = 1 + rng.below(5)
  for mode in 0..modes {
    source += "mode m{mode}"
    if mode > 0 and rng.below(2) == 0 { source += " over m{rng.below(mode)}" }
    source += if rng.below(3) == 0 { " silent\n" } else { "\n" }
  }

  for command in 0..5 { source += "command c{command}\n" }
  for _ in 0..rng.below(20) {
    source += "bind m{rng.below(modes)}"
    for _ in 0..[1, 1, 1, 1, 2, 2, 2, 3, 3, 4][rng.below(10)] {
      source += " {random_chord(edit rng)}"
    }

    if rng.below(2) == 0 {
      source += " enter m{rng.below(modes)}\n"
    } else {
      source += " run c{rng.below(5)}\n"
    }
  }

  source
}

// Adds a last mode that no keys leave, and a last binding that enters it from `mode`.
pub fn with_dead_end(source: Str, mode: Size, keys: Str) -> Text {
  added = mode_count(source)
  "{source}mode m{added}\nbind m{mode} {keys} enter m{added}\n"
}

pub fn mode_number(name: Str) -> Size {
  name[1..].to_int() else panic("modes are named m0 and so on")
}

// Up to eight chords that those bindings often take, in any order and with repeats.
pub fn random_spare(seed: u64) -> List<Chord> {
  var rng = random.new(~seed)
  List.filled_by(1 + rng.below(8), _ => Chord([1, 2, 3, 4, 256, 257][rng.below(6)]))
}

// A file that's too large to try everything on. It has all nine keys, all 32 modes, hyphens in its
// names, and commands whose numbers need two bytes.
pub fn wide_keymap(edit rng: random.Rng) -> Keymap {
  var modes = List<Mode>()
  for at in 0..32 {
    var beneath = List<Size>()
    if at > 0 and rng.below(8) > 0 {
      lower = max(at - 1 - rng.below(2), 0)
      beneath = [Size(lower)] + modes[lower].beneath
    }

    modes.push(Mode { name: "m-{at}", beneath, is_silent: rng.below(3) == 0 })
  }

  // Bindings collide because their chords are made from just these.
  common = List.filled_by(3, _ => random_keys(edit rng))
  var bindings = List<Binding>()
  for _ in 0..64 {
    length = 1 + rng.below(4)
    var down: u64 = 0, up: u64 = 0
    for step in 0..length {
      chord = common[rng.below(3)]
      wild = random_keys(edit rng) & random_keys(edit rng)
      down |= (chord & ~wild) << (9 * step)
      up |= (511 & ~chord & ~wild) << (9 * step)
    }

    action: Action = if rng.below(2) == 0 { :enter(rng.below(32)) } else { :run(rng.below(300)) }
    bindings.push(Binding {
      mode: rng.below(1 + rng.below(32)),
      length,
      pattern: Pattern { down, up },
      action,
    })
  }

  Keymap { modes, commands: List.filled_by(300, at => Name("c-{at}")), bindings }
}

pub fn random_keys(edit rng: random.Rng) -> u64 { u64(1 + rng.below(511)) }

// The chords of a few bindings, which now and then have a wrong key or stop short.
pub fn random_presses(edit rng: random.Rng, map: Keymap) -> List<Chord> {
  var pressed = List<Chord>()
  for _ in 0..1 + rng.below(5) {
    binding = rng.choice(map.bindings) else return [Chord(random_keys(edit rng))]
    length = if rng.below(4) == 0 { 1 + rng.below(binding.length) } else { binding.length }
    for shift in 0..9 * length by 9 {
      (down, up) = (binding.pattern.down >> shift, binding.pattern.up >> shift)
      var chord = (down | (random_keys(edit rng) & ~up)) & 511
      if rng.below(8) == 0 { chord ^= u64(1) << rng.below(9) }
      pressed.push(Chord.of(chord) else Chord(random_keys(edit rng)))
    }
  }

  pressed
}
