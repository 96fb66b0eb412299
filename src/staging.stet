// How the actor's moves play out, beat by beat, for the actor and for the shadow.
//
// Throughout, `moves` holds one move for each beat so far, starting with beat 1.
import ./stage { Move, Role, Spot, Stage }

// A lamp lights its squares on these beats, and is dark on all others.
pub data Lamp { squares: List<Spot>, beats: List<Int> }

// The player knows `lamps[0]` as lamp 1.
pub data Staging { stage: Stage, delay: Size, lamps: List<Lamp> = [] }

pub spec fn is_lamplit(staging: Staging, spot: Spot, beat: Int) -> Bool {
  any lamp in staging.lamps {
    lamp.squares.has(spot) and any lit in lamp.beats { lit == beat }
  }
}

// Where a move that's tried on this beat leads, as the rules put it. The shadow can neither enter
// nor leave a square whose lamp is lit. In every other case, it's as if there were no lamps.
pub spec fn lands(staging: Staging, role: Role, from: Spot, move: Move, beat: Int) -> Spot {
  require staging.stage.admits(role, from)

  claim staging.stage.admits(role, result)

  target = staging.stage.step(role, from, move)
  is_in_the_way = is_lamplit(staging, from, beat) or is_lamplit(staging, target, beat)
  if role is :shadow and is_in_the_way { from } else { target }
}

// Where a performer stands after these beats, as the rules put it. On each beat the actor tries a
// new move, and the shadow tries the one from `delay` beats before, whatever became of any other.
pub spec fn stands(staging: Staging, role: Role, moves: [Move]) -> Spot {
  claim staging.stage.admits(role, result)

  beat = moves.size
  if beat == 0 { return staging.stage.start(role) }
  before = stands(staging, role, moves[..beat - 1])
  made_on = if role is :shadow { beat - staging.delay } else { beat }
  if made_on < 1 { before } else { lands(staging, role, before, moves[made_on - 1], beat) }
}

// Returns the index of the lamp that lights this spot on this beat.
pub fn Staging.lit_lamp(self, spot: Spot, beat: Int) -> Size? {
  claim (result is not none) == is_lamplit(self, spot, beat)

  @lamps.find_where(lamp => lamp.squares.has(spot) and lamp.beats.has(beat))
}

// As a call, this would slow the prompter's search by a fifth.
pub inline fn Staging.step(self, role: Role, from: Spot, move: Move, beat: Int) -> Spot {
  require @stage.admits(role, from)

  claim never panics
  claim result == lands(self, role, from, move, beat)
  claim @stage.admits(role, result)

  // No lamp is ever in the actor's way, and the shadow is only in lamplight if it was caught there.
  claim if role is :actor { result == @stage.step(role, from, move) }
  claim if role is :shadow and is_lamplit(self, result, beat) { result == from }

  target = @stage.step(role, from, move)
  if role is :actor { return target }
  if @lit_lamp(from, beat) is none and @lit_lamp(target, beat) is none { target } else { from }
}

// How many beats after the actor makes a move this performer tries it.
pub fn Staging.lag(self, role: Role) -> Size {
  match role {
    :actor => 0
    :shadow => @delay
  }
}

// Returns the moves that a performer has tried so far, whether or not they were blocked.
pub fn Staging.tried(self, role: Role, moves: [Move]) -> [Move] {
  claim if role is :actor { result == moves }
  claim if role is :shadow { result == moves[..max(moves.size - @delay, 0)] }

  moves[..max(moves.size - @lag(role), 0)]
}

// Returns the moves that the shadow has yet to try, with the next one first.
pub fn Staging.waiting(self, moves: [Move]) -> [Move] {
  // No move is lost, repeated or out of order.
  claim @tried(:shadow, moves) + result == moves
  claim result.size == min(moves.size, @delay)

  moves.last_items(@delay)
}

pub fn Staging.position(self, role: Role, moves: [Move]) -> Spot {
  claim result == stands(self, role, moves)
  claim @stage.admits(role, result)

  var spot = @stage.start(role)
  for index in 0..moves.size {
    invariant spot == stands(self, role, moves[..index])

    if index >= @lag(role) {
      spot = @step(role, spot, moves[index - @lag(role)], index + 1)
    }
  }

  spot
}

// Whether a performer tried to take a step on the latest beat, and stayed where they were.
pub spec fn went_nowhere(staging: Staging, role: Role, moves: [Move]) -> Bool {
  made_on = if role is :shadow { moves.size - staging.delay } else { moves.size }
  made_on >= 1
    and moves[made_on - 1] is not :pause
    and stands(staging, role, moves) == stands(staging, role, moves[..moves.size - 1])
}

// Returns whether the move that a performer tried on the latest beat was stopped.
pub fn Staging.was_blocked(self, role: Role, moves: [Move]) -> Bool {
  claim result == went_nowhere(self, role, moves)

  move = @tried(role, moves).last() else return false
  move is not :pause and @position(role, moves) == @position(role, moves[..moves.size - 1])
}

// So long as any lamps are just as late, the delay changes when the shadow gets somewhere, and
// never where: it takes the very path that it would with no delay, so it can't skip or repeat a
// move.
pub proof fn delay_keeps_the_path(late: Staging, prompt: Staging, moves: [Move]) {
  require late.stage == prompt.stage, prompt.delay == 0
  require every spot: Spot, beat: Int {
    is_lamplit(late, spot, beat) == is_lamplit(prompt, spot, beat - late.delay)
  }

  claim stands(late, :shadow, moves)
    == stands(prompt, :shadow, moves[..max(moves.size - late.delay, 0)])

  if moves.size > 0 { delay_keeps_the_path(late, prompt, moves[..moves.size - 1]) }
}

// Whatever the actor does next, the shadow goes on to try each waiting move in its turn.
pub proof fn waiting_moves_come_next(staging: Staging, moves: [Move], beat: Size, index: Size) {
  spec waiting = staging.waiting(moves.first_items(beat))
  spec due = max(beat, staging.delay) + index + 1
  claim if index < waiting.size and due <= moves.size {
    stands(staging, :shadow, moves[..due])
      == lands(staging, :shadow, stands(staging, :shadow, moves[..due - 1]), waiting[index], due)
  }
}
