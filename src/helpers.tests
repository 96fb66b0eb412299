import ./play { Act }
import ./rehearsal { Rehearsal }
import ./retiming { longest_delay }
import ./script { Call, Script, lamps_fit }
import ./stage { Move, Spot, Stage }
import ./staging { Lamp, Staging }

// The rules also make sense for a shadow that isn't late at all, which no player can choose.
pub type DelayOrZero = Int where 0 <= it <= longest_delay

pub fn staging_of(plan: Str, delay: Size, lamps: List<Lamp> = []) -> Staging {
  Staging { stage: Stage.from_plan(plan) else panic("the plan is invalid"), delay, lamps }
}

// Each square is a row and a column.
pub fn lamp_of(squares: [(Int, Int)], beats: List<Int>) -> Lamp {
  Lamp { squares: squares.map(((row, column)) => Spot { row, column }), beats }
}

pub fn moves_of(letters: Str) -> List<Move> {
  Move.from_letters(letters) else panic("a letter isn't a move")
}

pub fn letters_of(moves: [Move]) -> Text { moves.map(move => "{move.letter}").join("") }

// The actor walks out into the light and back, while the shadow is held up at its edge.
pub fn corridor() -> Script {
  Script.from_performance(staging_of("@.:\n#..", 1), moves_of("rrll"), [
    Call { role: :actor, beat: 2 },
    Call { role: :shadow, beat: 3 },
    Call { role: :actor, beat: 4 },
  ])
}

// The shadow has to cross a lamp that's lit on beats 2 and 4.
pub fn crossing() -> Script {
  staging = staging_of("@..", 1, [lamp_of([(0, 1)], [2, 4])])
  Script.from_performance(staging, moves_of(".r.r."), [Call { role: :shadow, beat: 5 }])
}

// Turns a switch for each beat, from beat 1, into the beats on which a lamp is lit.
pub fn beats_of(switches: [Bool]) -> List<Int> {
  List.filled_by(switches.size, index => Int(index + 1)).filter(beat => switches[beat - 1])
}

// A crowded stage with two lamps, each of which has a switch for every beat.
pub fn two_lamp_staging(delay: Size, first: [Bool], second: [Bool]) -> Staging {
  staging_of("@#..\n..&.\n.:..", delay, [
    lamp_of([(1, 1)], beats_of(first)),
    lamp_of([(0, 2), (1, 3)], beats_of(second)),
  ])
}

// Makes a script from generated parts, leaving out any cue whose mark would be under a lamp.
pub fn script_around_lamps(staging: Staging, performance: [Move], calls: [Call]) -> Script {
  allowed = calls.filter(call => lamps_fit(staging, performance, [call]))
  Script.from_performance(staging, performance, allowed)
}

// A test that calls this runs once for every written scene of both acts.
pub fn each_written_script() -> Script {
  scenes = each(Act.all).scenes()
  scenes[each(0..scenes.size)].script
}

pub fn rehearsed(script: Script, letters: Str) -> Rehearsal {
  var rehearsal = Rehearsal(script)
  for move in moves_of(letters) { expect rehearsal.play(move) }
  rehearsal
}

pub fn expect_won_by_its_performance(script: Script) {
  expect rehearsed(script, letters_of(script.performance)).status() == :won
}
