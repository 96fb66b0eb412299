// Searches the ways to finish a script, and gives hints.
//
// Where the shadow will be on beat b is settled by the first b - delay moves. So the search moves
// both performers at once and brings the shadow's cues forward, and needs no queue in its state.
// The shadow still meets the lamps as they'll be on the beat when it really tries the move.
import ./rehearsal { Rehearsal }
import ./script {
  Cue, Script, are_different_wins, has_few_wins, has_stuck_lamps, is_lost_if_stuck, is_winnable,
  max_length, meets, needs_changing_lamps, wins,
}
import ./stage { Move, Role, Spot }
import ./staging { Lamp, Staging, stands }

part proofs/prompter

// The most performances that may win one of act 2's scenes, from the third on, with its own delay.
const max_wins = 1000

// Where each performer is once they've tried the first `made` moves.
data State { made: Size, actor: Spot, shadow: Spot }

// A script without its performance, and perhaps with only some of its cues or with other lighting.
type Puzzle { staging: Staging, cues: List<Cue>, length: Size }
  claim @length <= max_length

fn Puzzle.of(script: Script) -> Puzzle {
  Puzzle { staging: script.staging, cues: script.cues, length: script.length() }
}

fn Puzzle.start(self) -> State {
  State { made: 0, actor: @staging.stage.start(:actor), shadow: @staging.stage.start(:shadow) }
}

fn Puzzle.after(self, state: State, move: Move) -> State {
  proved require is_possible(self, state) and state.made < @length

  claim never panics
  claim is_possible(self, result) and result.made == state.made + 1

  made = state.made + 1
  State {
    made,
    actor: @staging.step(:actor, state.actor, move, made),
    shadow: @staging.step(:shadow, state.shadow, move, made + @staging.delay),
  }
}

fn Puzzle.misses_a_cue(self, state: State) -> Bool {
  @cues.any(cue => {
    spot = if cue.role is :actor { state.actor } else { state.shadow }
    cue.beat - @staging.lag(cue.role) == state.made and spot != cue.mark
  })
}

spec fn is_possible(puzzle: Puzzle, state: State) -> Bool {
  state.made <= puzzle.length
    and puzzle.staging.stage.admits(:actor, state.actor)
    and puzzle.staging.stage.admits(:shadow, state.shadow)
}

// How many ways of playing the remaining beats meet the remaining cues, by trying them all.
spec fn exact_ways(puzzle: Puzzle, state: State) -> Int {
  decreases puzzle.length - state.made

  claim 0 <= result <= 5.power(max(puzzle.length - state.made, 0))

  if not is_possible(puzzle, state) or puzzle.misses_a_cue(state) { return 0 }
  if state.made == puzzle.length { return 1 }
  exact_ways(puzzle, puzzle.after(state, :pause))
    + exact_ways(puzzle, puzzle.after(state, :up))
    + exact_ways(puzzle, puzzle.after(state, :down))
    + exact_ways(puzzle, puzzle.after(state, :left))
    + exact_ways(puzzle, puzzle.after(state, :right))
}

type Search { puzzle: Puzzle, known: Map<State, Int> }
  claim every state, count in @known { count == exact_ways(@puzzle, state) }

fn Search.new(take puzzle: Puzzle) -> Search { Search { puzzle, known: Map() } }

fn Search.ways(edit self, state: State) -> Int {
  proved require is_possible(@puzzle, state)
  decreases @puzzle.length - state.made

  claim terminates
  claim never panics except ["deep recursion"]
  claim result == exact_ways(@puzzle, state) and @puzzle == old @puzzle

  if @puzzle.misses_a_cue(state) { return 0 }
  if state.made == @puzzle.length { return 1 }
  if @known.get(state) is some(count) { return count }

  proof the_count_fits(@puzzle, state)
  var total = 0
  for index, move in Move.all {
    // The total counts the ways that begin with one of the moves tried so far.
    invariant total
      == Move.all[..index].sum(each => exact_ways(@puzzle, @puzzle.after(state, each)))

    total += @ways(@puzzle.after(state, move))
  }

  @known[state] = total
  total
}

proof fn the_count_fits(puzzle: Puzzle, state: State) {
  claim exact_ways(puzzle, state) <= Int.max_value()
}

// The move that leaves the most ways to finish.
fn Search.best_move(edit self, state: State) -> Move {
  proved require is_possible(@puzzle, state) and state.made < @puzzle.length

  claim @puzzle == old @puzzle
  claim if exact_ways(@puzzle, state) > 0 { exact_ways(@puzzle, @puzzle.after(state, result)) > 0 }

  var best = Move.pause, most = 0
  for index, move in Move.all {
    invariant 0 <= most <= exact_ways(@puzzle, @puzzle.after(state, best))
    invariant every each in Move.all[..index] {
      exact_ways(@puzzle, @puzzle.after(state, each)) <= most
    }

    count = @ways(@puzzle.after(state, move))
    if count > most {
      best = move
      most = count
    }
  }

  best
}

// How much the two parts get in each other's way. Of the ways to meet either performer's cues, at
// most one in this many also meets the other's.
pub fn tangle(script: Script) -> Int {
  for_actor = count_ways(script, script.cues.filter(cue => cue.role is :actor))
  for_shadow = count_ways(script, script.cues.filter(cue => cue.role is :shadow))
  min(for_actor, for_shadow) / count_ways(script, script.cues)
}

fn count_ways(script: Script, take cues: List<Cue>) -> Int {
  spec whole = Puzzle.of(script)
  claim if cues == script.cues { result > 0 }
  claim if cues == script.cues { result == exact_ways(whole, whole.start()) }

  var search = Search(Puzzle { staging: script.staging, cues, length: script.length() })
  prove if search.puzzle.cues == script.cues {
    exact_ways(search.puzzle, search.puzzle.start()) > 0
  } by {
    a_win_is_counted(search.puzzle, script.performance, 0)
  }

  search.ways(search.puzzle.start())
}

// Whether the search counts at most `max_wins` performances that win.
pub fn finds_few_wins(script: Script) -> Bool {
  claim if result { has_few_wins(script) }

  proof a_low_count_means_few_wins(script, Puzzle.of(script))
  count_ways(script, script.cues) <= max_wins
}

// Whether the search finds no win with the lamps all dark, and none with them all lit.
pub fn finds_no_win_if_stuck(script: Script) -> Bool {
  claim if result { needs_changing_lamps(script) }

  not can_win_if_stuck(script, are_lit: false) and not can_win_if_stuck(script, are_lit: true)
}

// Whether the script's cues could be met if all its lamps stayed lit, or all stayed dark.
fn can_win_if_stuck(script: Script, are_lit: Bool) -> Bool {
  claim result or is_lost_if_stuck(script, are_lit)

  beats = List.filled_by(if are_lit { script.length() } else { 0 }, index => Int(index + 1))
  lamps = script.staging.lamps.map(lamp => Lamp { squares: lamp.squares, beats })
  var search = Search(Puzzle { ..Puzzle.of(script), staging: Staging { ..script.staging, lamps } })
  prove every beat in 1..=beats.size { beats[beat - 1] == beat }
  proof no_ways_is_lost_if_stuck(script, search.puzzle, are_lit)
  search.ways(search.puzzle.start()) > 0
}

// A winning performance that begins with the first `kept` of the player's moves.
pub data Advice { kept: Size, performance: List<Move> }

// Keeps as many of the player's moves as can still lead to a win.
pub fn advise(rehearsal: Rehearsal) -> Advice {
  claim terminates
  claim never panics except ["deep recursion"]
  claim result.kept <= rehearsal.moves.size
  claim wins(rehearsal.script, result.performance)
  claim result.performance[..result.kept] == rehearsal.moves[..result.kept]

  // With even one more of the player's moves, nothing wins.
  claim if result.kept < rehearsal.moves.size {
    not is_winnable(rehearsal.script, rehearsal.moves[..result.kept + 1])
  }

  script = rehearsal.script
  var search = Search(Puzzle.of(script))
  spec puzzle = search.puzzle
  proof a_win_is_counted(puzzle, script.performance, 0)

  var state = search.puzzle.start(), performance = List<Move>()
  for index, move in rehearsal.moves {
    invariant search.puzzle == puzzle and performance == rehearsal.moves[..index]
    invariant state == reached(puzzle, performance) and exact_ways(puzzle, state) > 0
    invariant is_clean(puzzle, performance)

    next = search.puzzle.after(state, move)
    if search.ways(next) == 0 {
      proof no_ways_is_a_dead_end(script, puzzle, rehearsal.moves[..index + 1])
      break
    }

    state = next
    performance.push(move)
  }

  kept = performance.size
  while performance.size < search.puzzle.length {
    invariant search.puzzle == puzzle and kept <= performance.size <= puzzle.length
    invariant performance[..kept] == rehearsal.moves[..kept]
    invariant state == reached(puzzle, performance) and exact_ways(puzzle, state) > 0
    invariant is_clean(puzzle, performance)

    move = search.best_move(state)
    state = search.puzzle.after(state, move)
    performance.push(move)
  }

  proof a_clean_run_wins(script, puzzle, performance)
  Advice { kept, performance }
}
