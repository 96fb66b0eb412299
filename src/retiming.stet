// Fits a script to another delay.
import ./script {
  Call, Cue, Script, has_room_for_lamps, has_stuck_lamps, is_lost_if_stuck, lamps_fit, max_cues,
  max_lamps, max_length, meets, needs_changing_lamps,
}
import ./stage { Move, Role, Spot }
import ./staging { Lamp, Staging, is_lamplit, stands }

part proofs/retiming

// The delays that a player may choose. `help` and the mistake for `delay` give them in words.
const shortest_delay = 1
pub const longest_delay = 6

pub type Delay = Int where shortest_delay <= it <= longest_delay

// The difference between two delays, each of which is a Size.
type Shift = Int where -(1 << 56) <= it <= 1 << 56

// Whether this is the same script, but for what a change of delay has to change.
pub spec fn is_retimed(own: Script, script: Script) -> Bool {
  shift = script.staging.delay - own.staging.delay
  script.staging.stage == own.staging.stage
    and are_lamps_moved(own.staging.lamps, script.staging.lamps, shift, script.performance.size)
    and are_moved(own.cues, script.cues, shift)
    and script.cues.last()?.beat == script.performance.size
    and every index, move in script.performance {
      move == if index < own.performance.size { own.performance[index] } else { Move.pause }
    }
}

// Whether any moves meet each cue of the one script just when they meet that cue of the other.
pub spec fn is_same_puzzle(own: Script, script: Script) -> Bool {
  shift = script.staging.delay - own.staging.delay
  every cue in own.cues, moved in script.cues, moves: List<Move> {
    if is_moved(cue, moved, shift) and max(cue.beat, moved.beat) <= moves.size {
      meets(own.staging, moves, cue) == meets(script.staging, moves, moved)
    }
  }
}

// Whether these are the same lamps, lit this many beats later, and only from beat 1 to the curtain.
spec fn are_lamps_moved(before: [Lamp], after: [Lamp], shift: Int, length: Int) -> Bool {
  after.size == before.size and every index, lamp in after {
    lamp.squares == before[index].squares and every beat: Int {
      lamp.beats.has(beat)
        == (1 <= beat <= length and any lit in before[index].beats { lit + shift == beat })
    }
  }
}

// Whether these are the same cues, listed by beat, with the shadow's this many beats later.
spec fn are_moved(before: [Cue], after: [Cue], shift: Int) -> Bool {
  after.size == before.size
    and after.is_sorted_by(cue => cue.beat)
    and before.all(cue => after.any(moved => is_moved(cue, moved, shift)))
    and after.all(moved => before.any(cue => is_moved(cue, moved, shift)))
}

spec fn is_moved(before: Cue, after: Cue, shift: Int) -> Bool {
  after.role == before.role
    and after.mark == before.mark
    and after.beat - before.beat == if before.role is :actor { 0 } else { shift }
}

// Whether there's a cue for the curtain to fall on, and none would move where no script reaches.
pub fn takes_delay(own: Script, delay: Size) -> Bool {
  not own.cues.is_empty()
    and own.cues.all(cue => 1 <= moved_beat(cue, delay - own.staging.delay) <= max_length)
}

// A script that takes the shortest delay and the longest takes those between.
pub fn takes_every_delay(own: Script) -> Bool {
  takes_delay(own, shortest_delay) and takes_delay(own, longest_delay)
}

pub fn with_delay(own: Script, delay: Size) -> Script {
  require takes_delay(own, delay)

  claim result.staging.delay == delay
  claim if delay == own.staging.delay {
    result == own
  } else {
    is_retimed(own, result) and is_same_puzzle(own, result)
  }

  claim if needs_changing_lamps(own) { needs_changing_lamps(result) }

  if delay == own.staging.delay { return own }
  script = retimed(own, delay)
  proof the_puzzle_is_kept(own, script)
  proof stuck_lamps_still_lose(own, script, false)  // with the lamps all dark
  proof stuck_lamps_still_lose(own, script, true)   // with them all lit
  script
}

// The shadow's cues and the lamps move with the delay, and the curtain falls on the last cue. The
// performance gets a pause for each added beat.
fn retimed(own: Script, delay: Size) -> Script {
  require takes_delay(own, delay)

  claim never panics
  claim result.staging.delay == delay and is_retimed(own, result)

  shift = delay - own.staging.delay
  cues = moved_cues(own.cues, shift)
  length = cues[cues.size - 1].beat
  lamps = own.staging.lamps.map(lamp => moved_lamp(lamp, shift, length))
  staging = Staging { stage: own.staging.stage, delay, lamps }
  performance = List.filled_by(length, index => own.performance.get(index) else Move.pause)
  calls = cues.map(cue => Call { role: cue.role, beat: cue.beat })
  prove are_lamps_moved(own.staging.lamps, staging.lamps, shift, length)
  proof the_marks_are_kept(own, staging, performance, cues)
  proof the_lamps_have_room(own, staging, performance.size, cues)
  proof room_means_lamps_fit(staging, performance, cues, calls)
  Script.from_performance(staging, performance, calls)
}

// Cues that land on one beat keep their order.
fn moved_cues(cues: [Cue], shift: Shift) -> List<Cue> {
  require cues.all(cue => 1 <= moved_beat(cue, shift) <= max_length)

  claim never panics
  claim are_moved(cues, result, shift)

  cues.map(cue => Cue { ..cue, beat: moved_beat(cue, shift) }).sorted_by(cue => cue.beat)
}

fn moved_beat(cue: Cue, shift: Shift) -> Int {
  if cue.role is :shadow { cue.beat + shift } else { cue.beat }
}

// Drops any lit beat that would fall before beat 1, or after the curtain.
fn moved_lamp(lamp: Lamp, shift: Shift, length: Size) -> Lamp {
  claim never panics

  kept = lamp.beats.filter(beat => 1 - shift <= beat <= length - shift)
  Lamp { squares: lamp.squares, beats: kept.map(beat => beat + shift) }
}
