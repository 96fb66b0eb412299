// Searches the ways to finish a script, and gives hints.
//
// Where the shadow will be on beat b is settled by the first b - delay moves. So the search moves
// both performers at once and brings the shadow's cues forward, and needs no queue in its state.
import ./rehearsal { Rehearsal }
import ./script { Cue, Script, max_length, meets }
import ./stage { Move, Spot }
import ./staging { Staging }

// Where each performer is once they've tried the first `made` moves.
data State { made: Size, actor: Spot, shadow: Spot }

// A script without its performance, and perhaps with only some of its cues.
type Puzzle { staging: Staging, cues: List<Cue>, length: Size }
  claim @length <= max_length

fn Puzzle.start(self) -> State {
  State { made: 0, actor: @staging.stage.start(:actor), shadow: @staging.stage.start(:shadow) }
}

fn Puzzle.after(self, state: State, move: Move) -> State {
  proved require is_possible(self, state) and state.made < @length

  claim never panics
  claim is_possible(self, result) and result.made == state.made + 1

  State {
    made: state.made + 1,
    actor: @staging.stage.step(:actor, state.actor, move),
    shadow: @staging.stage.step(:shadow, state.shadow, move),
  }
}

fn Puzzle.misses_a_cue(self, state: State) -> Bool {
  @cues.any(cue => {
    spot = if cue.role is :actor { state.actor } else { state.shadow }
    cue.beat - @staging.lag(cue.role) == state.made and spot != cue.mark
  })
}

spec fn is_possible(puzzle: Puzzle, state: State) -> Bool {
  state.made <= puzzle.length
    and puzzle.staging.stage.admits(:actor, state.actor)
    and puzzle.staging.stage.admits(:shadow, state.shadow)
}

// How many ways of playing the remaining beats meet the remaining cues, by trying them all.
spec fn exact_ways(puzzle: Puzzle, state: State) -> Int {
  decreases puzzle.length - state.made

  claim 0 <= result <= 5.power(max(puzzle.length - state.made, 0))

  if not is_possible(puzzle, state) or puzzle.misses_a_cue(state) { return 0 }
  if state.made == puzzle.length { return 1 }
  exact_ways(puzzle, puzzle.after(state, :pause))
    + exact_ways(puzzle, puzzle.after(state, :up))
    + exact_ways(puzzle, puzzle.after(state, :down))
    + exact_ways(puzzle, puzzle.after(state, :left))
    + exact_ways(puzzle, puzzle.after(state, :right))
}

type Search { puzzle: Puzzle, known: Map<State, Int> }
  claim every state, count in @known { count == exact_ways(@puzzle, state) }

fn Search.new(script: Script, take cues: List<Cue>) -> Search {
  Search { puzzle: Puzzle { staging: script.staging, cues, length: script.length() }, known: Map() }
}

fn Search.ways(edit self, state: State) -> Int {
  proved require is_possible(@puzzle, state)

  claim result == exact_ways(@puzzle, state) and @puzzle == old @puzzle

  if @puzzle.misses_a_cue(state) { return 0 }
  if state.made == @puzzle.length { return 1 }
  if @known.get(state) is some(count) { return count }

  var total = 0
  for index, move in Move.all {
    invariant @puzzle == old @puzzle
    invariant total
      == Move.all[..index].sum(each => exact_ways(@puzzle, @puzzle.after(state, each)))

    total += @ways(@puzzle.after(state, move))
  }

  @known[state] = total
  total
}

// No count overflows, and as none is negative, nor does a part of one.
claim every puzzle: Puzzle {
  every state: State { 0 <= exact_ways(puzzle, state) <= Int.max_value() }
}

// The move that leaves the most ways to finish.
fn Search.best_move(edit self, state: State) -> Move {
  proved require is_possible(@puzzle, state) and state.made < @puzzle.length

  claim @puzzle == old @puzzle

  var best = Move.pause, most = 0
  for move in Move.all {
    count = @ways(@puzzle.after(state, move))
    if count > most {
      best = move
      most = count
    }
  }

  best
}

// How much the two parts get in each other's way. Of the ways to meet either performer's cues, at
// most one in this many also meets the other's.
pub fn tangle(script: Script) -> Int {
  for_actor = count_ways(script, script.cues.filter(cue => cue.role is :actor))
  for_shadow = count_ways(script, script.cues.filter(cue => cue.role is :shadow))
  min(for_actor, for_shadow) / count_ways(script, script.cues)
}

fn count_ways(script: Script, take cues: List<Cue>) -> Int {
  var search = Search(script, cues)
  search.ways(search.puzzle.start())
}

// A winning performance that begins with the first `kept` of the player's moves.
pub data Advice { kept: Size, performance: List<Move> }

// Keeps as many of the player's moves as can still lead to a win.
pub fn advise(rehearsal: Rehearsal) -> Advice {
  claim result.kept <= rehearsal.moves.size
  claim result.performance.size == rehearsal.script.length()
  claim result.performance[..result.kept] == rehearsal.moves[..result.kept]
  claim every cue in rehearsal.script.cues {
    meets(rehearsal.script.staging, result.performance, cue)
  }

  advice = search_from(rehearsal)
  if not is_sound(advice, rehearsal) { panic("the prompter's advice doesn't win") }
  advice
}

fn search_from(rehearsal: Rehearsal) -> Advice {
  var search = Search(rehearsal.script, rehearsal.script.cues)
  var state = search.puzzle.start(), performance = List<Move>()
  for move in rehearsal.moves {
    next = search.puzzle.after(state, move)
    if search.ways(next) == 0 { break }
    state = next
    performance.push(move)
  }

  kept = performance.size
  while performance.size < search.puzzle.length {
    move = search.best_move(state)
    state = search.puzzle.after(state, move)
    performance.push(move)
  }

  Advice { kept, performance }
}

// Judges advice by the game's own rules, and not by the search's shortcut.
fn is_sound(advice: Advice, rehearsal: Rehearsal) -> Bool {
  script = rehearsal.script
  advice.kept <= rehearsal.moves.size
    and advice.performance.size == script.length()
    and advice.performance[..advice.kept] == rehearsal.moves[..advice.kept]
    and script.cues.all(cue => script.is_met(cue, advice.performance))
}
