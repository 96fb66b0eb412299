// Why moving the shadow's cues and the lamps together leaves the puzzle as it was.
part of retiming

// Whether the shadow finds the same squares lit in both, on each of its first `made` moves.
spec fn is_lit_alike(one: Staging, other: Staging, made: Int) -> Bool {
  every index in 1..=made, spot: Spot {
    is_lamplit(one, spot, index + one.delay) == is_lamplit(other, spot, index + other.delay)
  }
}

// Where a performer stands after trying `made` moves doesn't depend on how late they were tried.
proof fn same_path(
  one: Staging,
  other: Staging,
  role: Role,
  moves: [Move],
  other_moves: [Move],
  made: Int,
) {
  require one.stage == other.stage, made >= 0
  require if role is :shadow { is_lit_alike(one, other, made) }
  require made + one.lag(role) <= moves.size, made + other.lag(role) <= other_moves.size
  require moves[..made] == other_moves[..made]

  claim stands(one, role, moves[..made + one.lag(role)])
    == stands(other, role, other_moves[..made + other.lag(role)])

  if made > 0 {
    same_path(one, other, role, moves, other_moves, made - 1)
  } else {
    waits_at_the_start(one, role, moves[..one.lag(role)])
    waits_at_the_start(other, role, other_moves[..other.lag(role)])
  }
}

proof fn waits_at_the_start(staging: Staging, role: Role, moves: [Move]) {
  require moves.size <= staging.lag(role)

  claim stands(staging, role, moves) == staging.stage.start(role)

  if moves.size > 0 { waits_at_the_start(staging, role, moves[..moves.size - 1]) }
}

// A cue is met in both or in neither, by any moves that agree as far as the one that settles it.
proof fn met_alike(
  one: Staging,
  other: Staging,
  cue: Cue,
  moved: Cue,
  moves: [Move],
  other_moves: [Move],
) {
  spec made = cue.beat - one.lag(cue.role)

  require one.stage == other.stage, is_moved(cue, moved, other.delay - one.delay)
  require if cue.role is :shadow { is_lit_alike(one, other, made) }
  require cue.beat <= moves.size, moved.beat <= other_moves.size
  require moves[..max(made, 0)] == other_moves[..max(made, 0)]

  claim meets(one, moves, cue) == meets(other, other_moves, moved)

  if made >= 0 {
    same_path(one, other, cue.role, moves, other_moves, made)
  } else {
    waits_at_the_start(one, cue.role, moves[..cue.beat])
    waits_at_the_start(other, cue.role, other_moves[..moved.beat])
  }
}

// No lit beat is dropped between the shadow's first move and the curtain.
proof fn moved_lamps_are_lit_alike(one: Staging, other: Staging, length: Int, made: Int) {
  require are_lamps_moved(one.lamps, other.lamps, other.delay - one.delay, length)
  require length <= max_length, made + other.delay <= length

  claim is_lit_alike(one, other, made)

  prove every at, lamp in other.lamps, index in 1..=made {
    lamp.beats.has(index + other.delay) == one.lamps[at].beats.has(index + one.delay)
  }
}

proof fn the_puzzle_is_kept(own: Script, script: Script) {
  require is_retimed(own, script)

  claim is_same_puzzle(own, script)

  shift = script.staging.delay - own.staging.delay
  prove every cue in own.cues, moved in script.cues, moves: List<Move> {
    if is_moved(cue, moved, shift) and max(cue.beat, moved.beat) <= moves.size {
      meets(own.staging, moves, cue) == meets(script.staging, moves, moved)
    }
  } by {
    made = moved.beat - script.staging.delay
    moved_lamps_are_lit_alike(own.staging, script.staging, script.performance.size, made)
    met_alike(own.staging, script.staging, cue, moved, moves, moves)
  }
}
