// Why the search, which brings the shadow's cues forward, agrees with the game's own rules.
part of prompter

spec fn is_puzzle_of(script: Script, puzzle: Puzzle) -> Bool {
  puzzle.staging == script.staging
    and puzzle.cues == script.cues
    and puzzle.length == script.performance.size
}

spec fn solves(puzzle: Puzzle, moves: [Move]) -> Bool {
  moves.size == puzzle.length and every cue in puzzle.cues { meets(puzzle.staging, moves, cue) }
}

// The search's state after these moves, leaving out any that come after the curtain.
spec fn reached(puzzle: Puzzle, moves: [Move]) -> State {
  claim is_possible(puzzle, result) and result.made == min(moves.size, puzzle.length)

  last = moves.last() else return puzzle.start()
  before = reached(puzzle, moves[..moves.size - 1])
  if moves.size > puzzle.length { before } else { puzzle.after(before, last) }
}

// Whether the search sees no missed cue anywhere along these moves.
spec fn is_clean(puzzle: Puzzle, moves: [Move]) -> Bool {
  not puzzle.misses_a_cue(reached(puzzle, moves))
    and (moves.size == 0 or is_clean(puzzle, moves[..moves.size - 1]))
}

proof fn clean_throughout(puzzle: Puzzle, moves: [Move], made: Int) {
  require is_clean(puzzle, moves), 0 <= made <= moves.size

  claim not puzzle.misses_a_cue(reached(puzzle, moves[..made]))

  if made < moves.size { clean_throughout(puzzle, moves[..moves.size - 1], made) }
}

// The search has the actor where the rules do, and the shadow there `delay` beats early.
proof fn brought_forward(puzzle: Puzzle, moves: [Move], beat: Int) {
  require 0 <= beat <= moves.size <= puzzle.length

  claim stands(puzzle.staging, :actor, moves[..beat]) == reached(puzzle, moves[..beat]).actor
  claim stands(puzzle.staging, :shadow, moves[..beat])
    == reached(puzzle, moves[..max(beat - puzzle.staging.delay, 0)]).shadow

  if beat > 0 { brought_forward(puzzle, moves, beat - 1) }
}

proof fn a_clean_run_wins(script: Script, puzzle: Puzzle, moves: [Move]) {
  require is_puzzle_of(script, puzzle), moves.size == puzzle.length, is_clean(puzzle, moves)

  claim wins(script, moves)

  prove every cue in script.cues { meets(script.staging, moves, cue) } by {
    brought_forward(puzzle, moves, cue.beat)
    clean_throughout(puzzle, moves, max(cue.beat - script.staging.lag(cue.role), 0))

    // The search ignores a cue that comes before the shadow's first move. The script's own
    // performance meets it, so any moves do.
    brought_forward(puzzle, script.performance, cue.beat)
  }
}

proof fn a_win_is_counted(puzzle: Puzzle, moves: [Move], made: Int) {
  require solves(puzzle, moves), 0 <= made <= moves.size
  decreases moves.size - made

  claim exact_ways(puzzle, reached(puzzle, moves[..made])) > 0

  a_win_misses_nothing(puzzle, moves, made)
  if made < moves.size { a_win_is_counted(puzzle, moves, made + 1) }
}

proof fn a_win_misses_nothing(puzzle: Puzzle, moves: [Move], made: Int) {
  require solves(puzzle, moves), 0 <= made <= moves.size

  claim not puzzle.misses_a_cue(reached(puzzle, moves[..made]))

  brought_forward(puzzle, moves, made)
  brought_forward(puzzle, moves, min(made + puzzle.staging.delay, moves.size))
}

proof fn no_ways_is_a_dead_end(script: Script, puzzle: Puzzle, moves: [Move]) {
  require is_puzzle_of(script, puzzle), exact_ways(puzzle, reached(puzzle, moves)) == 0

  claim not is_winnable(script, moves)

  prove every whole: List<Move> {
    if wins(script, whole) { not moves.is_prefix_of(whole) }
  } by {
    a_win_is_counted(puzzle, whole, min(moves.size, whole.size))
  }
}

proof fn no_ways_is_lost_if_stuck(script: Script, puzzle: Puzzle, are_lit: Bool) {
  require has_stuck_lamps(script, puzzle.staging, are_lit)
  require puzzle.cues == script.cues, puzzle.length == script.performance.size

  claim if exact_ways(puzzle, puzzle.start()) == 0 { is_lost_if_stuck(script, are_lit) }

  if exact_ways(puzzle, puzzle.start()) > 0 { return }
  prove every stuck: Staging, moves: List<Move> {
    if has_stuck_lamps(script, stuck, are_lit) and moves.size == script.performance.size {
      any cue in script.cues { not meets(stuck, moves, cue) }
    }
  } by {
    if solves(puzzle, moves) { a_win_is_counted(puzzle, moves, 0) }
    prove every cue in script.cues {
      meets(stuck, moves, cue) == meets(puzzle.staging, moves, cue)
    } by {
      stuck_alike(script, stuck, puzzle.staging, are_lit, cue.role, moves[..cue.beat])
    }
  }
}

// Any two ways of sticking the lamps have the performers in the same places.
proof fn stuck_alike(
  script: Script,
  one: Staging,
  other: Staging,
  are_lit: Bool,
  role: Role,
  moves: [Move],
) {
  require has_stuck_lamps(script, one, are_lit), has_stuck_lamps(script, other, are_lit)
  require moves.size <= script.performance.size

  claim stands(one, role, moves) == stands(other, role, moves)

  if moves.size > 0 {
    stuck_alike(script, one, other, are_lit, role, moves[..moves.size - 1])
  }
}

proof fn a_low_count_means_few_wins(script: Script, puzzle: Puzzle) {
  require is_puzzle_of(script, puzzle)

  claim if exact_ways(puzzle, puzzle.start()) <= max_wins { has_few_wins(script) }

  prove every winners: List<List<Move>> {
    if are_different_wins(script, winners) { winners.size <= exact_ways(puzzle, puzzle.start()) }
  } by {
    every_win_is_counted(script, puzzle, winners, [])
  }
}

// How many of these performances begin with these moves.
spec fn beginning_with(winners: [List<Move>], moves: [Move]) -> Int {
  claim result >= 0
  claim if moves.size == 0 { result == winners.size }
  claim if result > 0 {
    any whole in winners { moves.is_prefix_of(whole) }
  }

  last = winners.last() else return 0
  beginning_with(winners[..winners.size - 1], moves) + if moves.is_prefix_of(last) { 1 } else { 0 }
}

proof fn every_win_is_counted(
  script: Script,
  puzzle: Puzzle,
  winners: [List<Move>],
  moves: [Move],
) {
  require is_puzzle_of(script, puzzle),
    are_different_wins(script, winners),
    moves.size <= puzzle.length
  decreases puzzle.length - moves.size

  claim beginning_with(winners, moves) <= exact_ways(puzzle, reached(puzzle, moves))

  if beginning_with(winners, moves) == 0 { return }
  prove every whole in winners {
    if moves.is_prefix_of(whole) { not puzzle.misses_a_cue(reached(puzzle, moves)) }
  } by {
    a_win_misses_nothing(puzzle, whole, moves.size)
  }

  if moves.size == puzzle.length {
    a_win_is_listed_once(script, winners, moves)
  } else {
    wins_split_by_next_move(script, winners, moves)
    every_win_is_counted(script, puzzle, winners, moves + [Move.pause])
    every_win_is_counted(script, puzzle, winners, moves + [Move.up])
    every_win_is_counted(script, puzzle, winners, moves + [Move.down])
    every_win_is_counted(script, puzzle, winners, moves + [Move.left])
    every_win_is_counted(script, puzzle, winners, moves + [Move.right])
  }
}

proof fn a_win_is_listed_once(script: Script, winners: [List<Move>], moves: [Move]) {
  require are_different_wins(script, winners), moves.size == script.performance.size

  claim beginning_with(winners, moves) <= 1

  if winners.size > 0 {
    a_win_is_listed_once(script, winners[..winners.size - 1], moves)
  }
}

proof fn wins_split_by_next_move(script: Script, winners: [List<Move>], moves: [Move]) {
  require are_different_wins(script, winners), moves.size < script.performance.size

  claim beginning_with(winners, moves)
    == beginning_with(winners, moves + [Move.pause])
      + beginning_with(winners, moves + [Move.up])
      + beginning_with(winners, moves + [Move.down])
      + beginning_with(winners, moves + [Move.left])
      + beginning_with(winners, moves + [Move.right])

  if winners.size > 0 {
    wins_split_by_next_move(script, winners[..winners.size - 1], moves)
  }
}
