// A script says who has to stand where on which beat. The only way to make one is to watch a
// performance and note where the performers stood.
import ./stage { Move, Role, Spot }
import ./staging { Staging, is_lamplit, stands }

// The prompter counts the ways to play a script. With five moves to a beat, the count for a longer
// one might not fit an Int.
pub const max_length = 27

// Each cue may need a letter of its own for its mark.
pub const max_cues = 26

// A lamp's number has to fit in the middle of a square.
pub const max_lamps = 9

// A performer and a beat, before the mark is known.
pub data Call { role: Role, beat: Size }

pub data Cue { role: Role, beat: Size, mark: Spot }

// Whether these moves reach the cue's beat, and have its performer on the mark then.
pub spec fn meets(staging: Staging, moves: [Move], cue: Cue) -> Bool {
  cue.beat <= moves.size and stands(staging, cue.role, moves[..cue.beat]) == cue.mark
}

// Whether each lamp has squares to itself, on bare floor where nobody starts or has a mark.
pub spec fn has_room_for_lamps(staging: Staging, cues: [Cue]) -> Bool {
  every lamp in staging.lamps {
    lamp.squares.size > 0 and every spot in lamp.squares {
      staging.stage.tile(spot) == :floor
        and spot != staging.stage.start(:actor)
        and spot != staging.stage.start(:shadow)
        and staging.lamps.count(other => other.squares.has(spot)) == 1
        and every cue in cues { cue.mark != spot }
    }
  }
}

pub type Script {
  pub readonly staging: Staging,
  pub readonly cues: List<Cue>,
  pub readonly performance: List<Move>,
}
  claim @performance.size <= max_length and @cues.size <= max_cues
  // Every script can be won.
  claim every cue in @cues { cue.beat >= 1 and meets(@staging, @performance, cue) }
  claim @staging.lamps.size <= max_lamps and has_room_for_lamps(@staging, @cues)
  // Every lamp is dark at the top of the scene.
  claim every lamp in @staging.lamps { not lamp.beats.has(0) }

// Whether these moves last until the curtain, and meet every cue.
pub spec fn wins(script: Script, moves: [Move]) -> Bool {
  moves.size == script.performance.size
    and every cue in script.cues { meets(script.staging, moves, cue) }
}

// Whether there's a way to play on from these moves and win.
pub spec fn is_winnable(script: Script, moves: [Move]) -> Bool {
  any whole: List<Move> { wins(script, whole) and moves.is_prefix_of(whole) }
}

// Whether this is the script's staging, but with all its lamps lit throughout, or all dark.
pub spec fn has_stuck_lamps(script: Script, stuck: Staging, are_lit: Bool) -> Bool {
  stuck.stage == script.staging.stage
    and stuck.delay == script.staging.delay
    and every spot: Spot, beat: Int {
      if 1 <= beat <= script.performance.size {
        is_lamplit(stuck, spot, beat)
          == (are_lit and any lamp in script.staging.lamps { lamp.squares.has(spot) })
      }
    }
}

// Whether every performance would miss a cue, if the lamps were stuck.
pub spec fn is_lost_if_stuck(script: Script, are_lit: Bool) -> Bool {
  every stuck: Staging, moves: List<Move> {
    if has_stuck_lamps(script, stuck, are_lit) and moves.size == script.performance.size {
      any cue in script.cues { not meets(stuck, moves, cue) }
    }
  }
}

// Act 2 asks this of its scenes from the third on, with any delay.
pub spec fn needs_changing_lamps(script: Script) -> Bool {
  is_lost_if_stuck(script, false) and is_lost_if_stuck(script, true)
}

// It asks this of the same scenes, but only with their own delay.
pub spec fn has_few_wins(script: Script) -> Bool {
  every winners: List<List<Move>> {
    if are_different_wins(script, winners) { winners.size <= 1000 }
  }
}

pub spec fn are_different_wins(script: Script, winners: [List<Move>]) -> Bool {
  every index, moves in winners {
    wins(script, moves) and every other in 0..index { winners[other] != moves }
  }
}

// Whether the lamps would be in order, in a script made from this performance.
pub fn lamps_fit(staging: Staging, performance: [Move], calls: [Call]) -> Bool {
  require calls.all(call => call.beat <= performance.size)

  claim if staging.lamps.is_empty() { result }

  staging.lamps.size <= max_lamps and staging.lamps.all(lamp => {
    lamp.beats.all(beat => 1 <= beat <= performance.size)
      and not lamp.squares.is_empty()
      and lamp.squares.all(spot => {
        staging.stage.is_bare(spot)
          and staging.lamps.count(other => other.squares.has(spot)) == 1
          and calls.all(call => staging.position(call.role, performance[..call.beat]) != spot)
      })
  })
}

pub fn Script.from_performance(
  take staging: Staging,
  take performance: List<Move>,
  calls: [Call],
) -> Script {
  // This is here twice on purpose. `proved require` makes each caller prove it, but never runs. The
  // plain one does run, so a script that's too big is refused even in a build that has no proofs.
  proved require performance.size <= max_length and calls.size <= max_cues
  require performance.size <= max_length and calls.size <= max_cues

  require calls.all(call => 1 <= call.beat <= performance.size)
  require lamps_fit(staging, performance, calls)

  claim result.staging == staging and result.performance == performance
  claim result.cues.size == calls.size
  claim every index, call in calls {
    result.cues[index].role == call.role and result.cues[index].beat == call.beat
  }

  cues = calls.map(call => Cue {
    role: call.role,
    beat: call.beat,
    mark: staging.position(call.role, performance[..call.beat]),
  })

  Script { staging, cues, performance }
}

// The number of beats until the curtain.
pub fn Script.length(self) -> Size {
  claim result == @performance.size

  @performance.size
}

pub fn Script.is_met(self, cue: Cue, moves: [Move]) -> Bool {
  claim result == meets(@staging, moves, cue)

  cue.beat <= moves.size and @staging.position(cue.role, moves[..cue.beat]) == cue.mark
}
