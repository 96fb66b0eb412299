// Why the search, which brings the shadow's cues forward, agrees with the game's own rules.
part of prompter

spec fn is_puzzle_of(script: Script, puzzle: Puzzle) -> Bool {
  puzzle.staging == script.staging
    and puzzle.cues == script.cues
    and puzzle.length == script.performance.size
}

// The search's state after these moves, leaving out any that come after the curtain.
spec fn reached(puzzle: Puzzle, moves: [Move]) -> State {
  claim is_possible(puzzle, result) and result.made == min(moves.size, puzzle.length)

  last = moves.last() else return puzzle.start()
  before = reached(puzzle, moves[..moves.size - 1])
  if moves.size > puzzle.length { before } else { puzzle.after(before, last) }
}

// Whether the search sees no missed cue anywhere along these moves.
spec fn is_clean(puzzle: Puzzle, moves: [Move]) -> Bool {
  not puzzle.misses_a_cue(reached(puzzle, moves))
    and (moves.size == 0 or is_clean(puzzle, moves[..moves.size - 1]))
}

proof fn clean_throughout(puzzle: Puzzle, moves: [Move], made: Int) {
  require is_clean(puzzle, moves), 0 <= made <= moves.size

  claim not puzzle.misses_a_cue(reached(puzzle, moves[..made]))

  if made < moves.size { clean_throughout(puzzle, moves[..moves.size - 1], made) }
}

// The search has the actor where the rules do, and the shadow there `delay` beats early.
proof fn brought_forward(puzzle: Puzzle, moves: [Move], beat: Int) {
  require 0 <= beat <= moves.size <= puzzle.length

  claim stands(puzzle.staging, :actor, moves[..beat]) == reached(puzzle, moves[..beat]).actor
  claim stands(puzzle.staging, :shadow, moves[..beat])
    == reached(puzzle, moves[..max(beat - puzzle.staging.delay, 0)]).shadow

  if beat > 0 { brought_forward(puzzle, moves, beat - 1) }
}

proof fn a_clean_run_wins(script: Script, puzzle: Puzzle, moves: [Move]) {
  require is_puzzle_of(script, puzzle), moves.size == puzzle.length, is_clean(puzzle, moves)

  claim wins(script, moves)

  prove every cue in script.cues { meets(script.staging, moves, cue) } by {
    brought_forward(puzzle, moves, cue.beat)
    clean_throughout(puzzle, moves, max(cue.beat - script.staging.lag(cue.role), 0))

    // The search ignores a cue that comes before the shadow's first move. The script's own
    // performance meets it, so any moves do.
    brought_forward(puzzle, script.performance, cue.beat)
  }
}

proof fn a_win_is_counted(script: Script, puzzle: Puzzle, moves: [Move], made: Int) {
  require is_puzzle_of(script, puzzle), wins(script, moves), 0 <= made <= moves.size
  decreases moves.size - made

  claim exact_ways(puzzle, reached(puzzle, moves[..made])) > 0

  a_win_misses_nothing(script, puzzle, moves, made)
  if made < moves.size { a_win_is_counted(script, puzzle, moves, made + 1) }
}

proof fn a_win_misses_nothing(script: Script, puzzle: Puzzle, moves: [Move], made: Int) {
  require is_puzzle_of(script, puzzle), wins(script, moves), 0 <= made <= moves.size

  claim not puzzle.misses_a_cue(reached(puzzle, moves[..made]))

  brought_forward(puzzle, moves, made)
  brought_forward(puzzle, moves, min(made + script.staging.delay, moves.size))
}

proof fn no_ways_is_a_dead_end(script: Script, puzzle: Puzzle, moves: [Move]) {
  require is_puzzle_of(script, puzzle), exact_ways(puzzle, reached(puzzle, moves)) == 0

  claim not is_winnable(script, moves)

  prove every whole: List<Move> {
    if wins(script, whole) { not moves.is_prefix_of(whole) }
  } by {
    a_win_is_counted(script, puzzle, whole, min(moves.size, whole.size))
  }
}
