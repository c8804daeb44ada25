// Generated binding files, and what the old lookup does when every chord is tried on them.
import random
import ./chords { Chord, Pattern }
import ./keymap { Action, Binding, Keymap, Mode, Name }
import ./legacy { Answer, Legacy, OldTable }
import ./reader
import ./speech { Line }

pub fn keymap_of(source: Str) -> Keymap { reader.read_keymap(Legacy.pack(source)) }

// Bindings only name dot 1, dot 2 and space, so they often collide, and dot 3 can stand for all the
// other keys.
const all_chords: List<Chord> = [1, 2, 3, 4, 5, 6, 7, 256, 257, 258, 259, 260, 261, 262, 263]

fn random_chord(edit rng: random.Rng) -> Text {
  var chord = ""
  for key in ["s", "1", "2"] {
    match rng.below(5) {
      0 | 1 => chord += key
      2 => chord += "{key}?"
      else => {}
    }
  }

  if chord == "" or rng.below(8) == 0 { chord + "*" } else { chord }
}

pub fn random_source(seed: u64) -> Text {
  var rng = random.new(seed), source = ""
  mode_count = 1 + rng.below(5)
  for mode in 0..mode_count {
    source += "mode m{mode}"
    if mode > 0 and rng.below(2) == 0 { source += " over m{rng.below(mode)}" }
    source += if rng.below(3) == 0 { " silent\n" } else { "\n" }
  }

  for command in 0..5 { source += "command c{command}\n" }
  for _ in 0..rng.below(20) {
    source += "bind m{rng.below(mode_count)}"
    for _ in 0..[1, 1, 1, 1, 2, 2, 2, 3, 3, 4][rng.below(10)] {
      source += " {random_chord(edit rng)}"
    }

    if rng.below(2) == 0 {
      source += " enter m{rng.below(mode_count)}\n"
    } else {
      source += " run c{rng.below(5)}\n"
    }
  }

  source
}

// Up to eight chords that those bindings often take, in any order and with repeats.
pub fn random_spare(seed: u64) -> List<Chord> {
  var rng = random.new(~seed)
  List.filled_by(1 + rng.below(8), _ => Chord([1, 2, 3, 4, 256, 257][rng.below(6)]))
}

// A file that's too large to try everything on. It has all nine keys, all 32 modes, hyphens in its
// names, and commands whose numbers need two bytes.
pub fn wide_keymap(edit rng: random.Rng) -> Keymap {
  var modes = List<Mode>()
  for at in 0..32 {
    var beneath = List<Size>()
    if at > 0 and rng.below(8) > 0 {
      lower = max(at - 1 - rng.below(2), 0)
      beneath = [Size(lower)] + modes[lower].beneath
    }

    modes.push(Mode { name: "m-{at}", beneath, is_silent: rng.below(3) == 0 })
  }

  // Bindings collide because their chords are made from just these.
  common = List.filled_by(3, _ => random_keys(edit rng))
  var bindings = List<Binding>()
  for _ in 0..64 {
    length = 1 + rng.below(4)
    var down: u64 = 0, up: u64 = 0
    for step in 0..length {
      chord = common[rng.below(3)]
      wild = random_keys(edit rng) & random_keys(edit rng)
      down |= (chord & ~wild) << (9 * step)
      up |= (511 & ~chord & ~wild) << (9 * step)
    }

    action: Action = if rng.below(2) == 0 { :enter(rng.below(32)) } else { :run(rng.below(300)) }
    bindings.push(Binding {
      mode: rng.below(1 + rng.below(32)),
      length,
      pattern: Pattern { down, up },
      action,
    })
  }

  Keymap { modes, commands: List.filled_by(300, at => Name("c-{at}")), bindings }
}

pub fn random_keys(edit rng: random.Rng) -> u64 { u64(1 + rng.below(511)) }

// The chords of a few bindings, which now and then have a wrong key or stop short.
pub fn random_presses(edit rng: random.Rng, map: Keymap) -> List<Chord> {
  var pressed = List<Chord>()
  for _ in 0..1 + rng.below(5) {
    binding = rng.choice(map.bindings) else return [Chord(random_keys(edit rng))]
    length = if rng.below(4) == 0 { 1 + rng.below(binding.length) } else { binding.length }
    for shift in 0..9 * length by 9 {
      (down, up) = (binding.pattern.down >> shift, binding.pattern.up >> shift)
      var chord = (down | (random_keys(edit rng) & ~up)) & 511
      if rng.below(8) == 0 { chord ^= u64(1) << rng.below(9) }
      pressed.push(Chord.of(chord) else Chord(random_keys(edit rng)))
    }
  }

  pressed
}

pub fn source_of(map: Keymap) -> Text {
  var source = ""
  for mode in map.modes {
    source += "mode {mode.name}"
    if mode.beneath.first() is some(lower) { source += " over {map.modes[lower].name}" }
    source += if mode.is_silent { " silent\n" } else { "\n" }
  }

  for name in map.commands { source += "command {name}\n" }
  for binding in map.bindings {
    source += "bind {map.modes[binding.mode].name}"
    for bit in 0..9 * binding.length {
      key = if bit % 9 == 8 { "s" } else { "{bit % 9 + 1}" }
      if bit % 9 == 0 { source += " " }
      if ((binding.pattern.up >> bit) & 1) == 1 { continue }
      source += if ((binding.pattern.down >> bit) & 1) == 1 { key } else { "{key}?" }
    }

    source += match binding.action {
      :run(command) => " run {map.commands[command]}\n"
      :enter(mode) => " enter {map.modes[mode].name}\n"
    }
  }

  source
}

// What the old lookup did on the last of some chords.
pub data Trial { mode: Size, presses: List<Chord>, answer: Answer }

pub fn Trial.fired(self) -> Size? {
  if @answer is :ran(firing) | :entered(firing) { firing.binding } else { none }
}

// Tries every chord in every mode, and goes on for as long as the old lookup waits.
pub fn try_everything(source: Str) -> List<Trial> {
  old_table = OldTable.load(Legacy.pack(source))
  var trials = List<Trial>()
  for mode in 0..source.count("mode ") {
    var unfinished: List<List<Chord>> = [[]]
    while unfinished.pop() is some(begun) {
      for chord in all_chords {
        presses = begun + [chord]
        answer = old_table.replay(mode, presses)[begun.size]
        if answer is :waiting { unfinished.push(presses) }
        trials.push(Trial { mode, presses, answer })
      }
    }
  }

  trials
}

// What the old lookup did in the end, in each trial that is or goes on from these chords.
pub fn endings(trials: [Trial], mode: Size, begun: [Chord]) -> List<Answer> {
  // In a trial, dot 3 stands for dots 3 to 8.
  tried = begun.map(chord => Chord((chord & 0x103) | if (chord & 0xfc) == 0 { 0 } else { 4 }))
  trials
    .filter(trial => trial.mode == mode and trial.presses.first_items(tried.size) == tried)
    .map(trial => trial.answer)
    .filter(answer => answer is not :waiting)
}

pub fn mode_number(name: Str) -> Size {
  name[1..].to_int() else panic("modes are named m0 and so on")
}

pub const too_far = 1000

// The fewest chords from each mode to each other, from the old lookup's answers alone.
pub fn distances(trials: [Trial], count: Size) -> List<List<Int>> {
  var chords =
    List.filled_by(count, a => List.filled_by(count, b => if a == b { 0 } else { too_far }))
  for trial in trials {
    :entered(firing) = trial.answer else continue
    to = mode_number(firing.target)
    chords[trial.mode][to] = min(chords[trial.mode][to], trial.presses.size)
  }

  for via in 0..count {
    for a in 0..count {
      for b in 0..count {
        chords[a][b] = min(chords[a][b], chords[a][via] + chords[via][b])
      }
    }
  }

  chords
}

// The words after the first `before` in a line, up to the next `after`.
pub fn between(line: Str, before: Str, after: Str) -> Text {
  rest = line.cut_text(before).1 else panic("the line lacks the words that it should have")
  rest.cut_text(after).0
}

pub fn number_between(line: Str, before: Str, after: Str) -> Int {
  between(line, before, after).trim().to_int() else panic("the line lacks a number")
}

pub fn heard_chord(words: Str) -> Chord {
  var down: u64 = if words.starts_with("space") { 256 } else { 0 }
  for dot in words.words().filter_map(word => word.to_int()) { down += u64(2).pow(dot - 1) }
  down
}

// Presses the chords that a listener would hear in `keys`, and expects the old lookup to enter just
// the modes that they mention, and to reach `goal` on the last chord.
pub fn follow(old_table: OldTable, mode: Size, keys: Str, goal: Str) {
  var presses = List<Chord>(), promised = List<Text>()
  for step in "{keys} to {goal}".split_text(", then ") {
    (chord, effect) = step.cut_text(" to ")
    presses.push(heard_chord(chord))
    promised.push(effect else "start a sequence")
  }

  expect promised == old_table.replay(mode, presses).map(answer => match answer {
    :ran(firing) => "run {firing.target.replace("-", " ")}"
    :entered(firing) => "enter {firing.target.replace("-", " ")} mode"
    :waiting => "start a sequence"
    :typed | :ignored => "{answer}"
  })
}

// Expects the sentence to give the fewest chords from one mode to another.
pub fn expect_way(old_table: OldTable, chords: [List<Int>], sentence: Str, from: Size, to: Size) {
  keys = between(sentence, ", press ", ".")
  expect sentence == "To enter m{to} mode, press {keys}."
  expect keys.count(", then ") + 1 == chords[from][to]
  follow(old_table, from, keys, "enter m{to} mode")
}

// A slow model of the lines around an answer whose keys lead from `home` to `end`.
pub fn expect_frame(
  old_table: OldTable,
  chords: [List<Int>],
  home: Size,
  lines: [Line],
  answer: [Text],
  end: Size,
  is_waiting: Bool = false,
) {
  var expected = List<Text>()
  if chords[home][0] == too_far {
    expected.push("You are in m{home} mode, which has no way back.")
  }

  if chords[end][home] == too_far {
    expected.push("These keys leave you in m{end} mode, which has no way back to m{home} mode.")
  }

  expected.extend(answer)
  if 0 < chords[end][home] < too_far and not is_waiting {
    way_back = lines[lines.size - 1].cut_text(". ").1 else panic("there is no way back")
    expect_way(old_table, chords, way_back, end, home)
    expected.push("That leaves you in m{end} mode. {way_back}")
  }

  expect lines.join("\n") == expected.join("\n")
}
