// One attempt at a script. All that it keeps is the actor's moves, and everything else is worked
// out from them, so a rewind can't leave anything stale behind.
import ./script { Cue, Script, is_winnable, meets, wins }
import ./stage { Move, Role, Spot }
import ./staging { stands }

pub type Status = running | missed | won

pub type Rehearsal { pub readonly script: Script, pub readonly moves: List<Move> = [] }
  claim @moves.size <= @script.length()
  // Nobody plays on past a missed cue.
  claim every cue in @script.cues {
    if cue.beat < @moves.size { meets(@script.staging, @moves, cue) }
  }

pub fn Rehearsal.new(take script: Script) -> Rehearsal { Rehearsal { script } }

// The latest beat, which is 0 before the first move.
pub fn Rehearsal.beat(self) -> Size { @moves.size }

pub fn Rehearsal.position(self, role: Role) -> Spot {
  claim result == stands(@script.staging, role, @moves)

  @script.staging.position(role, @moves)
}

pub fn Rehearsal.has_missed(self, cue: Cue) -> Bool {
  claim result == (cue.beat <= @moves.size and not meets(@script.staging, @moves, cue))

  cue.beat <= @beat() and not @script.is_met(cue, @moves)
}

pub fn Rehearsal.status(self) -> Status {
  claim (result is :won)
    == (@moves.size == @script.length()
      and every cue in @script.cues { meets(@script.staging, @moves, cue) })
  claim (result is :missed) == any cue in @script.cues {
    cue.beat <= @moves.size and not meets(@script.staging, @moves, cue)
  }

  if @script.cues.any(cue => @has_missed(cue)) { return :missed }
  if @beat() == @script.length() { :won } else { :running }
}

// Plays one beat. Returns false, and changes nothing, after a missed cue or the curtain.
pub fn Rehearsal.play(edit self, move: Move) -> Bool {
  claim result == ((old self).status() is :running)
  claim @moves == if result { old @moves + [move] } else { old @moves }
  claim @script == old @script

  if @status() is not :running { return false }
  @moves.push(move)
  true
}

pub fn Rehearsal.rewind_to(edit self, beat: Size) {
  require beat <= @beat()

  claim @moves == (old @moves)[..beat] and @script == old @script

  @moves.truncate(beat)
}

// The performance behind a script isn't stopped on any beat, and ends in a win.
pub proof fn the_performance_wins(rehearsal: Rehearsal) {
  require rehearsal.moves == rehearsal.script.performance.first_items(rehearsal.moves.size)

  claim rehearsal.status()
    == if rehearsal.moves.size == rehearsal.script.length() { :won } else { :running }
}

// Nor is any other winning performance, such as a hint's.
pub proof fn a_winning_line_is_never_held(rehearsal: Rehearsal) {
  claim if is_winnable(rehearsal.script, rehearsal.moves) { rehearsal.status() is not :missed }
  claim wins(rehearsal.script, rehearsal.moves) == (rehearsal.status() is :won)
}
