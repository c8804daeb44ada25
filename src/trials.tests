// What the old lookup does when every chord is tried on a file from `random_source`.
import ./chords { Chord }
import ./legacy { Answer }
import ./sources { mode_count, old_table_of }
import ./worlds { mode_number }

// Such a file only names dot 1, dot 2 and space, so dot 3 can stand for all the other keys.
const all_chords: List<Chord> = [1, 2, 3, 4, 5, 6, 7, 256, 257, 258, 259, 260, 261, 262, 263]

// What the old lookup did on the last of some chords.
pub data Trial { mode: Size, presses: List<Chord>, answer: Answer }

pub fn Trial.fired(self) -> Size? {
  if @answer is :ran(firing) | :entered(firing) { firing.binding } else { none }
}

pub fn Trial.ran(self, command: Size) -> Bool {
  @answer is :ran(firing) and firing.target == "c{command}"
}

// Tries every chord in every mode, and goes on for as long as the old lookup waits.
pub fn try_everything(source: Str) -> List<Trial> {
  old_table = old_table_of(source)
  var trials = List<Trial>()
  for mode in 0..mode_count(source) {
    var unfinished: List<List<Chord>> = [[]]
    while unfinished.pop() is some(begun) {
      for chord in all_chords {
        presses = begun + [chord]
        answer = old_table.replay(mode, presses)[begun.size]
        if answer is :waiting { unfinished.push(presses) }
        trials.push(Trial { mode, presses, answer })
      }
    }
  }

  trials
}

// What the old lookup did in the end, in each trial that is or goes on from these chords.
pub fn endings(trials: [Trial], mode: Size, begun: [Chord]) -> List<Answer> {
  // In a trial, dot 3 stands for dots 3 to 8.
  tried = begun.map(chord => Chord((chord & 0x103) | if (chord & 0xfc) == 0 { 0 } else { 4 }))
  trials
    .filter(trial => trial.mode == mode and trial.presses.first_items(tried.size) == tried)
    .map(trial => trial.answer)
    .filter(answer => answer is not :waiting)
}

pub const too_far = 1000

// The fewest chords from each mode to each other, from the old lookup's answers alone.
pub fn find_distances(trials: [Trial], count: Size) -> List<List<Int>> {
  var distances =
    List.filled_by(count, a => List.filled_by(count, b => if a == b { 0 } else { too_far }))
  for trial in trials {
    :entered(firing) = trial.answer else continue
    to = mode_number(firing.target)
    distances[trial.mode][to] = min(distances[trial.mode][to], trial.presses.size)
  }

  for via in 0..count {
    for a in 0..count {
      for b in 0..count {
        distances[a][b] = min(distances[a][b], distances[a][via] + distances[via][b])
      }
    }
  }

  distances
}
