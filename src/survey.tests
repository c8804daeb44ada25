import ./sources { keymap_of }
import ./trials { find_distances, too_far, try_everything }
import ./worlds { random_source }

fn bindings_of(route: Route) -> List<Size> { route.moves.map(move => move.binding) }

test "a way back that's hidden doesn't count, and nor does going round in a circle" {
  found = Survey(keymap_of("""
    mode a
    mode b
    mode c
    bind a s1 enter b
    bind b s* enter c
    bind b s1 enter a
    bind c s1 enter b
    """))
  expect found.accesses is [:two_way(_, _), :one_way(_), :one_way(_)]
}

test "a way back may be inherited, and may lead through another mode" {
  found = Survey(keymap_of("""
    mode a
    mode b over a
    mode c
    bind a s1 enter b
    bind a s2 enter c
    bind c s3 enter a
    """))
  expect found.accesses[1] is :two_way(_, way_back) and bindings_of(way_back) == [1, 2]
}

test "a longer sequence is preferred to one that ends in a trap, and then fewer keys are" {
  found = Survey(keymap_of("""
    mode a
    mode b
    command x
    bind a s1 enter b
    bind b 1 run x
    bind a s2 1 2 345 run x
    bind a s2 1 2 3 run x
    """))
  expect found.commands is [:usable(route)] and bindings_of(route) == [3]
}

test "each command that can't be used has its reason" {
  found = Survey(keymap_of("""
    mode a
    mode base
    mode top over base
    mode lost
    command trapped
    command overridden
    command far
    command spare
    bind a s1 enter top
    bind base 1 run overridden
    bind top 1 run trapped
    bind lost 1 run far
    """))
  expect found.commands is [:trapped(_), :hidden_in_reach, :unreachable, :unbound]
}

test "a command that's hidden within reach is hidden, even if it's also bound out of reach" {
  found = Survey(keymap_of("""
    mode a
    mode lost
    command x
    bind a s1 enter a
    bind lost s1 run x
    bind a s1 run x
    bind lost s2 run x
    """))
  expect found.commands is [:hidden_in_reach]
}

test "the survey agrees with trying everything on the old lookup" (seed: u64) {
  source = random_source(seed)
  found = Survey(keymap_of(source))
  trials = try_everything(source)
  distances = find_distances(trials, found.accesses.size)

  for mode, access in found.accesses {
    match access {
      :two_way(way_in, way_back) =>
        expect (way_in.effort.0, way_back.effort.0) == (distances[0][mode], distances[mode][0])
      :one_way(way_in) =>
        expect (way_in.effort.0, too_far) == (distances[0][mode], distances[mode][0])
      :no_way_in => expect distances[0][mode] == too_far
    }
  }

  for command, standing in found.commands {
    runs = trials.filter(trial => trial.ran(command) and distances[0][trial.mode] < too_far)
    safe = runs.filter(trial => distances[trial.mode][0] < too_far)
    fewest = (if safe == [] { runs } else { safe })
      .map(trial => distances[0][trial.mode] + trial.presses.size)
      .min()
    match standing {
      :usable(route) => expect safe != [] and fewest == route.effort.0
      :trapped(route) => expect safe == [] and fewest == route.effort.0
      :hidden | :hidden_in_reach | :unreachable =>
        expect runs == [] and source.contains("run c{command}")
      :unbound => expect not source.contains("run c{command}")
    }
  }
}

test "from another home, keys with a way back to it are preferred, even inside a trap" {
  map = keymap_of("""
    mode a
    mode home
    mode near
    mode far
    command x
    bind a 1 run x
    bind a s1 enter home
    bind home s1 enter near
    bind home s2 1 enter far
    bind near 1 run x
    bind far 1 run x
    bind far s1 enter home
    """)
  moves = find_moves(map)
  accesses = access_from(map, moves, 1)
  expect accesses is [:no_way_in, :two_way(_, _), :one_way(_), :two_way(_, _)]
  expect way_to_run(map, moves, 1, accesses, 0) is some(route) and bindings_of(route) == [3, 5]
}
