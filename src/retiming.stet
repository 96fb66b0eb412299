// Fits a script to another delay.
import ./script { Call, Cue, Script, lamps_fit, max_length }
import ./stage { Move }
import ./staging { Staging }

// The shadow's cues move with the delay, and the curtain falls on the last cue. Returns none unless
// the script's own performance, with a pause for each added beat, still meets them all.
pub fn with_delay(own: Script, delay: Size) -> Script? {
  cues = try moved_cues(own.cues, delay - own.staging.delay)
  length = (try cues.last()).beat
  if length > max_length { return none }

  staging = Staging { ..own.staging, delay }
  performance = List.filled_by(length, index => own.performance.get(index) else Move.pause)
  calls = cues.map(cue => Call { role: cue.role, beat: cue.beat })
  if not lamps_fit(staging, performance, calls) { return none }

  script = Script.from_performance(staging, performance, calls)
  if script.cues == cues { script } else { none }
}

// Cues that land on one beat keep their order. Returns none if any would come before beat 1.
fn moved_cues(cues: [Cue], shift: Int) -> List<Cue>? {
  if cues.any(cue => moved_beat(cue, shift) < 1) { return none }
  cues.map(cue => Cue { ..cue, beat: moved_beat(cue, shift) }).sorted_by(cue => cue.beat)
}

fn moved_beat(cue: Cue, shift: Int) -> Int {
  if cue.role is :shadow { cue.beat + shift } else { cue.beat }
}
