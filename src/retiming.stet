// Fits a script to another delay.
import ./prompter
import ./script { Call, Cue, Script, lamps_fit, max_length }
import ./stage { Move }
import ./staging { Lamp, Staging }

// The lamps keep their beats if they can, and otherwise move as the shadow's cues do. Returns none
// if neither gives a script that its performance wins, and that depends on timing if it has to.
pub fn with_delay(own: Script, delay: Size, must_depend_on_timing: Bool = false) -> Script? {
  if delay == own.staging.delay { return own }
  for lamp_shift in [0, delay - own.staging.delay] {
    script = retimed(own, delay, lamp_shift) else continue
    if not must_depend_on_timing or prompter.depends_on_timing(script) { return script }
  }

  none
}

// The shadow's cues move with the delay, and the curtain falls on the last cue. Returns none unless
// the script's own performance, with a pause for each added beat, still meets them all.
fn retimed(own: Script, delay: Size, lamp_shift: Int) -> Script? {
  cues = try moved_cues(own.cues, delay - own.staging.delay)
  length = (try cues.last()).beat
  if length > max_length { return none }

  lamps = own.staging.lamps.map(lamp => moved_lamp(lamp, lamp_shift, length))
  staging = Staging { stage: own.staging.stage, delay, lamps }
  performance = List.filled_by(length, index => own.performance.get(index) else Move.pause)
  calls = cues.map(cue => Call { role: cue.role, beat: cue.beat })
  if not lamps_fit(staging, performance, calls) { return none }

  script = Script.from_performance(staging, performance, calls)
  if script.cues == cues { script } else { none }
}

// Cues that land on one beat keep their order. Returns none if any would come before beat 1.
fn moved_cues(cues: [Cue], shift: Int) -> List<Cue>? {
  if cues.any(cue => moved_beat(cue, shift) < 1) { return none }
  cues.map(cue => Cue { ..cue, beat: moved_beat(cue, shift) }).sorted_by(cue => cue.beat)
}

fn moved_beat(cue: Cue, shift: Int) -> Int {
  if cue.role is :shadow { cue.beat + shift } else { cue.beat }
}

// Drops any lit beat that would fall before beat 1, or after the curtain.
fn moved_lamp(lamp: Lamp, shift: Int, length: Size) -> Lamp {
  kept = lamp.beats.filter(beat => 1 - shift <= beat <= length - shift)
  Lamp { squares: lamp.squares, beats: kept.map(beat => beat + shift) }
}
