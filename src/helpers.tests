import ./rehearsal { Rehearsal }
import ./script { Call, Script }
import ./stage { Move, Spot, Stage }
import ./staging { Lamp, Staging }

pub fn staging_of(plan: Str, delay: Size, lamps: List<Lamp> = []) -> Staging {
  Staging { stage: Stage.from_plan(plan) else panic("the plan is invalid"), delay, lamps }
}

// Each square is a row and a column.
pub fn lamp_of(squares: [(Int, Int)], beats: List<Int>) -> Lamp {
  Lamp { squares: squares.map(((row, column)) => Spot { row, column }), beats }
}

pub fn moves_of(letters: Str) -> List<Move> {
  Move.from_letters(letters) else panic("a letter isn't a move")
}

pub fn letters_of(moves: [Move]) -> Text { moves.map(move => "{move.letter}").join("") }

// The actor walks out into the light and back, while the shadow is held up at its edge.
pub fn corridor() -> Script {
  Script.from_performance(staging_of("@.:\n#..", 1), moves_of("rrll"), [
    Call { role: :actor, beat: 2 },
    Call { role: :shadow, beat: 3 },
    Call { role: :actor, beat: 4 },
  ])
}

pub fn rehearsed(script: Script, letters: Str) -> Rehearsal {
  var rehearsal = Rehearsal(script)
  for move in moves_of(letters) { expect rehearsal.play(move) }
  rehearsal
}
