// Fits a script to another delay.
import ./prompter
import ./script { Call, Cue, Script, lamps_fit, max_length, meets, needs_timing }
import ./stage { Move, Role, Spot }
import ./staging { Lamp, Staging, is_lamplit, stands }

part proofs/retiming

// The difference between two delays, each of which is a Size.
type Shift = Int where -(1 << 56) <= it <= 1 << 56

// Whether this is the same script, but for what a change of delay has to change.
pub spec fn is_retimed(own: Script, script: Script) -> Bool {
  shift = script.staging.delay - own.staging.delay
  script.staging.stage == own.staging.stage
    and are_lamps_moved(own.staging.lamps, script.staging.lamps, shift, script.performance.size)
    and are_moved(own.cues, script.cues, shift)
    and script.cues.last()?.beat == script.performance.size
    and every index, move in script.performance {
      move == if index < own.performance.size { own.performance[index] } else { Move.pause }
    }
}

// Whether any moves meet each cue of the one script just when they meet that cue of the other.
pub spec fn is_same_puzzle(own: Script, script: Script) -> Bool {
  shift = script.staging.delay - own.staging.delay
  every cue in own.cues, moved in script.cues, moves: List<Move> {
    if is_moved(cue, moved, shift) and max(cue.beat, moved.beat) <= moves.size {
      meets(own.staging, moves, cue) == meets(script.staging, moves, moved)
    }
  }
}

// Whether these are the same lamps, lit this many beats later, and only from beat 1 to the curtain.
spec fn are_lamps_moved(before: [Lamp], after: [Lamp], shift: Int, length: Int) -> Bool {
  after.size == before.size and every index, lamp in after {
    lamp.squares == before[index].squares and every beat: Int {
      lamp.beats.has(beat)
        == (1 <= beat <= length and any lit in before[index].beats { lit + shift == beat })
    }
  }
}

// Whether these are the same cues, listed by beat, with the shadow's this many beats later.
spec fn are_moved(before: [Cue], after: [Cue], shift: Int) -> Bool {
  after.size == before.size
    and after.is_sorted_by(cue => cue.beat)
    and before.all(cue => after.any(moved => is_moved(cue, moved, shift)))
    and after.all(moved => before.any(cue => is_moved(cue, moved, shift)))
}

spec fn is_moved(before: Cue, after: Cue, shift: Int) -> Bool {
  after.role == before.role
    and after.mark == before.mark
    and after.beat - before.beat == if before.role is :actor { 0 } else { shift }
}

// Returns none unless the script's performance still wins it, and it depends on timing if it has
// to.
pub fn with_delay(own: Script, delay: Size, must_depend_on_timing: Bool = false) -> Script? {
  claim if delay == own.staging.delay { result == own }
  claim if delay != own.staging.delay and result is some(script) {
    script.staging.delay == delay
      and is_retimed(own, script)
      and is_same_puzzle(own, script)
      and if must_depend_on_timing { needs_timing(script) }
  }

  if delay == own.staging.delay { return own }
  script = try retimed(own, delay)
  proof the_puzzle_is_kept(own, script)
  if not must_depend_on_timing or prompter.depends_on_timing(script) { script } else { none }
}

// The shadow's cues and the lamps move with the delay, and the curtain falls on the last cue.
// Returns none unless the script's own performance, with a pause for each added beat, still meets
// them all.
fn retimed(own: Script, delay: Size) -> Script? {
  claim if result is some(script) { script.staging.delay == delay and is_retimed(own, script) }

  shift = delay - own.staging.delay
  cues = try moved_cues(own.cues, shift)
  length = (try cues.last()).beat
  lamps = own.staging.lamps.map(lamp => moved_lamp(lamp, shift, length))
  staging = Staging { stage: own.staging.stage, delay, lamps }
  performance = List.filled_by(length, index => own.performance.get(index) else Move.pause)
  calls = cues.map(cue => Call { role: cue.role, beat: cue.beat })
  if not lamps_fit(staging, performance, calls) { return none }

  script = Script.from_performance(staging, performance, calls)
  if script.cues == cues { script } else { none }
}

// Cues that land on one beat keep their order. Returns none if any lands where no script reaches.
fn moved_cues(cues: [Cue], shift: Shift) -> List<Cue>? {
  claim if result is some(moved) { are_moved(cues, moved, shift) }

  if not cues.all(cue => 1 <= moved_beat(cue, shift) <= max_length) { return none }
  cues.map(cue => Cue { ..cue, beat: moved_beat(cue, shift) }).sorted_by(cue => cue.beat)
}

fn moved_beat(cue: Cue, shift: Shift) -> Int {
  if cue.role is :shadow { cue.beat + shift } else { cue.beat }
}

// Drops any lit beat that would fall before beat 1, or after the curtain.
fn moved_lamp(lamp: Lamp, shift: Shift, length: Size) -> Lamp {
  kept = lamp.beats.filter(beat => 1 - shift <= beat <= length - shift)
  Lamp { squares: lamp.squares, beats: kept.map(beat => beat + shift) }
}
