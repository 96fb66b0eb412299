// Why moving the shadow's cues and the lamps together leaves the puzzle as it was.
part of retiming

// Whether the shadow finds the same squares lit in both, on each of its first `made` moves.
spec fn is_lit_alike(one: Staging, other: Staging, made: Int) -> Bool {
  every index in 1..=made, spot: Spot {
    is_lamplit(one, spot, index + one.delay) == is_lamplit(other, spot, index + other.delay)
  }
}

// Where a performer stands after trying `made` moves doesn't depend on how late they were tried.
proof fn same_path(
  one: Staging,
  other: Staging,
  role: Role,
  moves: [Move],
  other_moves: [Move],
  made: Int,
) {
  require one.stage == other.stage, made >= 0
  require if role is :shadow { is_lit_alike(one, other, made) }
  require made + one.lag(role) <= moves.size, made + other.lag(role) <= other_moves.size
  require moves[..made] == other_moves[..made]

  claim stands(one, role, moves[..made + one.lag(role)])
    == stands(other, role, other_moves[..made + other.lag(role)])

  if made > 0 {
    same_path(one, other, role, moves, other_moves, made - 1)
  } else {
    waits_at_the_start(one, role, moves[..one.lag(role)])

    // The other hasn't moved either, so both are at the same start.
    waits_at_the_start(other, role, other_moves[..other.lag(role)])
  }
}

proof fn waits_at_the_start(staging: Staging, role: Role, moves: [Move]) {
  require moves.size <= staging.lag(role)

  claim stands(staging, role, moves) == staging.stage.start(role)

  if moves.size > 0 { waits_at_the_start(staging, role, moves[..moves.size - 1]) }
}

// A cue is met in both or in neither, by any moves that agree as far as the one that settles it.
proof fn met_alike(
  one: Staging,
  other: Staging,
  cue: Cue,
  moved: Cue,
  moves: [Move],
  other_moves: [Move],
) {
  spec made = cue.beat - one.lag(cue.role)

  require one.stage == other.stage, is_moved(cue, moved, other.delay - one.delay)
  require if cue.role is :shadow { is_lit_alike(one, other, made) }
  require cue.beat <= moves.size, moved.beat <= other_moves.size
  require moves[..max(made, 0)] == other_moves[..max(made, 0)]

  claim meets(one, moves, cue) == meets(other, other_moves, moved)

  if made >= 0 {
    same_path(one, other, cue.role, moves, other_moves, made)
  } else {
    waits_at_the_start(one, cue.role, moves[..cue.beat])

    // The cue comes before the shadow's first move in the other, too.
    waits_at_the_start(other, cue.role, other_moves[..moved.beat])
  }
}

// No lit beat is dropped between the shadow's first move and the curtain.
proof fn moved_lamps_are_lit_alike(one: Staging, other: Staging, length: Int, made: Int) {
  require are_lamps_moved(one.lamps, other.lamps, other.delay - one.delay, length)
  require length <= max_length, made + other.delay <= length

  claim is_lit_alike(one, other, made)

  prove every at, lamp in other.lamps, index in 1..=made {
    lamp.beats.has(index + other.delay) == one.lamps[at].beats.has(index + one.delay)
  }
}

proof fn the_puzzle_is_kept(own: Script, script: Script) {
  require is_retimed(own, script)

  claim is_same_puzzle(own, script)

  shift = script.staging.delay - own.staging.delay
  prove every cue in own.cues, moved in script.cues, moves: List<Move> {
    if is_moved(cue, moved, shift) and max(cue.beat, moved.beat) <= moves.size {
      meets(own.staging, moves, cue) == meets(script.staging, moves, moved)
    }
  } by {
    made = moved.beat - script.staging.delay
    moved_lamps_are_lit_alike(own.staging, script.staging, script.performance.size, made)
    met_alike(own.staging, script.staging, cue, moved, moves, moves)
  }
}

// The script's own performance still meets every cue, with beats added or taken off at the end.
proof fn the_marks_are_kept(own: Script, staging: Staging, performance: [Move], cues: [Cue]) {
  spec shift = staging.delay - own.staging.delay

  require staging.stage == own.staging.stage, are_moved(own.cues, cues, shift)
  require are_lamps_moved(own.staging.lamps, staging.lamps, shift, performance.size)
  require performance.size <= max_length, every cue in cues { cue.beat <= performance.size }
  require every index in 0..min(performance.size, own.performance.size) {
    performance[index] == own.performance[index]
  }

  claim every cue in cues { meets(staging, performance, cue) }

  prove every cue in own.cues, moved in cues {
    if is_moved(cue, moved, shift) { meets(staging, performance, moved) }
  } by {
    moved_lamps_are_lit_alike(own.staging, staging, performance.size, moved.beat - staging.delay)
    met_alike(own.staging, staging, cue, moved, own.performance, performance)
  }
}

proof fn the_lamps_have_room(own: Script, staging: Staging, length: Int, cues: [Cue]) {
  spec shift = staging.delay - own.staging.delay

  require staging.stage == own.staging.stage, are_moved(own.cues, cues, shift)
  require are_lamps_moved(own.staging.lamps, staging.lamps, shift, length)

  claim has_room_for_lamps(staging, cues)
}

proof fn room_means_lamps_fit(staging: Staging, performance: [Move], cues: [Cue], calls: [Call]) {
  require performance.size <= max_length, cues.size <= max_cues, staging.lamps.size <= max_lamps
  require calls == cues.map(cue => Call { role: cue.role, beat: cue.beat })
  require has_room_for_lamps(staging, cues), every cue in cues { meets(staging, performance, cue) }
  require every lamp in staging.lamps, beat in lamp.beats { 1 <= beat <= performance.size }

  claim lamps_fit(staging, performance, calls)
}

// A win with stuck lamps at another delay would give one at the script's own.
proof fn stuck_lamps_still_lose(own: Script, script: Script, are_lit: Bool) {
  require is_retimed(own, script)

  claim if is_lost_if_stuck(own, are_lit) { is_lost_if_stuck(script, are_lit) }

  if not is_lost_if_stuck(own, are_lit) { return }
  length = own.performance.size
  beats = range_list(1, if are_lit { length + 1 } else { 1 })
  lamps = own.staging.lamps.map(lamp => Lamp { squares: lamp.squares, beats })
  own_stuck = Staging { ..own.staging, lamps }
  prove every beat in 1..=beats.size { beats[beat - 1] == beat }
  prove has_stuck_lamps(own, own_stuck, are_lit)
  prove every stuck: Staging, moves: List<Move> {
    if has_stuck_lamps(script, stuck, are_lit) and moves.size == script.performance.size {
      any cue in script.cues { not meets(stuck, moves, cue) }
    }
  } by {
    own_moves = (moves + own.performance)[..length]
    prove any cue in own.cues { not meets(own_stuck, own_moves, cue) }
    prove every cue in own.cues, moved in script.cues {
      if is_moved(cue, moved, script.staging.delay - own.staging.delay) {
        meets(own_stuck, own_moves, cue) == meets(stuck, moves, moved)
      }
    } by {
      met_alike(own_stuck, stuck, cue, moved, own_moves, moves)
    }
  }
}
