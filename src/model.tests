// A plain version of the rules, with a real queue of moves, to judge what's drawn and said. It
// shares none of the game's code for moving, blocking or delaying.
import ./helpers {
  DelayOrZero, beats_of, each_written_script, lamp_of, script_around_lamps, staging_of,
}
import ./rehearsal { Rehearsal }
import ./retiming
import ./script { Call, Cue, Script }
import ./stage { Move, Role, Spot, Stage }
import ./staging { Lamp, Staging }

pub data Attempt { move: Move, obstacle: Text?, is_held: Bool = false }

// `attempts` has an entry for each beat so far, which is none until the shadow's first move.
pub data Walker { spot: Spot, attempts: List<Attempt?> = [] }

// `lit` has each square that's in lamplight now, with its lamp's number.
pub data Model {
  walkers: [Walker; 2],
  queue: List<Move> = [],
  beat: Int = 0,
  lit: Map<Spot, Int> = Map(),
}

fn Model.at_top(stage: Stage) -> Model {
  Model { walkers: [Walker { spot: stage.start(:actor) }, Walker { spot: stage.start(:shadow) }] }
}

fn Walker.attempt(edit self, stage: Stage, role: Role, move: Move, lit: Map<Spot, Int>) {
  if role is :shadow and move is not :pause and lit.get(@spot) is some(number) {
    @attempts.push(Attempt { move, obstacle: "lamp {number}", is_held: true })
    return
  }

  var target = @spot
  match move {
    :pause => {}
    :up => target.row -= 1
    :down => target.row += 1
    :left => target.column -= 1
    :right => target.column += 1
  }

  obstacle: Text? = match stage.rows.get(target.row)?.get(target.column) {
    none => "the edge"
    some(:furniture) if role is :actor => "furniture"
    some(:light) if role is :shadow => "light"
    _ if role is :shadow and move is not :pause and lit.get(target) is some(number) =>
      "lamp {number}"
    else => none
  }

  if obstacle is none { @spot = target }
  @attempts.push(Attempt { move, obstacle })
}

fn Model.play(edit self, staging: Staging, move: Move) {
  @beat += 1
  @lit = Map()
  for index, lamp in staging.lamps {
    if lamp.beats.has(@beat) {
      for spot in lamp.squares { @lit[spot] = index + 1 }
    }
  }

  @walkers[Int(Role.actor)].attempt(staging.stage, :actor, move, @lit)
  @queue.push(move)
  edit shadow = @walkers[Int(Role.shadow)]
  if @queue.size > staging.delay {
    shadow.attempt(staging.stage, :shadow, @queue.remove(0), @lit)
  } else {
    shadow.attempts.push(none)
  }
}

pub fn Model.misses(self, cue: Cue) -> Bool {
  cue.beat == @beat and @walkers[Int(cue.role)].spot != cue.mark
}

// Counts the performances that meet a script's cues under these lamps, using only these moves. It
// goes a beat at a time, and adds up those that leave the same spots and the same queue.
pub fn count_wins(script: Script, lamps: List<Lamp>, allowed: [Move] = Move.all) -> Int {
  staging = Staging { ..script.staging, lamps }
  var counts = Map<(Spot, Spot, List<Move>), Int>()
  counts[(staging.stage.start(:actor), staging.stage.start(:shadow), [])] = 1
  for beat in 0..script.length() {
    for (actor, shadow, queue), count in replace(edit counts, Map()) {
      for move in allowed {
        var model = Model {
          walkers: [Walker { spot: actor }, Walker { spot: shadow }],
          queue,
          beat,
        }

        model.play(staging, move)
        if script.cues.any(cue => model.misses(cue)) { continue }
        counts.get_or_insert(
          (model.walkers[0].spot, model.walkers[1].spot, model.queue),
          0,
        ) += count
      }
    }
  }

  counts.values().sum()
}

// How many performances win if the lamps stay dark, if they stay lit, and as the script has them.
pub fn wins_by_lighting(script: Script) -> (Int, Int, Int) {
  lamps = script.staging.lamps
  beats = beats_of(List.filled(script.length(), true))
  (
    count_wins(script, []),
    count_wins(script, lamps.map(lamp => Lamp { ..lamp, beats })),
    count_wins(script, lamps),
  )
}

// Act 2's rule, from its third scene on. The limit on wins is only for a scene's own delay.
pub fn expect_needs_changing_lamps(script: Script, with_few_wins: Bool) {
  (dark, lit, scripted) = wins_by_lighting(script)
  expect dark == 0 and lit == 0 and scripted >= 1
  if with_few_wins { expect scripted <= 1000 }
}

// A script's cues with another delay, listed a beat at a time.
pub fn cues_with_delay(own: Script, delay: Size) -> List<Cue> {
  var cues = List<Cue>()
  for beat in 1..=own.length() + delay {
    for cue in own.cues {
      own_beat = if cue.role is :actor { beat } else { beat - delay + own.staging.delay }
      if cue.beat == own_beat { cues.push(Cue { ..cue, beat }) }
    }
  }

  cues
}

// A script's lamps with another delay, switched a beat at a time until the last cue.
pub fn lamps_with_delay(own: Script, delay: Size) -> List<Lamp> {
  curtain = cues_with_delay(own, delay).last()?.beat else 0
  own.staging.lamps.map(lamp => {
    switches = List.filled_by(curtain, at => lamp.beats.has(at + 1 - delay + own.staging.delay))
    Lamp { ..lamp, beats: beats_of(switches) }
  })
}

// Whether these moves meet each of a performer's cues, playing on past any that they miss.
pub fn cues_met(script: Script, role: Role, moves: [Move]) -> List<Bool> {
  var model = Model.at_top(script.staging.stage), met = List<Bool>()
  for move in moves {
    model.play(script.staging, move)
    for cue in script.cues {
      if cue.role == role and cue.beat == model.beat { met.push(not model.misses(cue)) }
    }
  }

  met
}

pub fn letter_at(script: Script, spot: Spot) -> Char? {
  var marks = List<Spot>()
  for cue in script.cues { marks.push_unique(cue.mark) }
  Char("ABCDEFGHIJKLMNOPQRSTUVWXYZ"[try marks.find(spot)])
}

// Plays the moves in the game and the model, and compares them at the top and after each beat.
fn compare_beats(script: Script, moves: [Move], compare: fn(Rehearsal, Model)) {
  var rehearsal = Rehearsal(script), model = Model.at_top(script.staging.stage)
  compare(rehearsal, model)
  for move in moves {
    if not rehearsal.play(move) { return }
    model.play(script.staging, move)
    compare(rehearsal, model)
  }
}

// In every written scene, follows the answer up to each beat, and then keeps making one move.
pub fn compare_written_scenes(compare: fn(Rehearsal, Model)) {
  script = each_written_script()
  stray = each(Move.all)
  for beat in 0..=script.length() {
    compare_beats(script, script.performance[..beat] + List.filled(script.length(), stray), compare)
  }
}

// Plays the answer to every written scene, with every delay that the player can choose.
pub fn compare_chosen_delays(compare: fn(Rehearsal, Model)) {
  script = retiming.with_delay(each_written_script(), each(1..=6))
  compare_beats(script, script.performance, compare)
}

type Beat = Int where 1 <= it <= 12
type Symbol = Int where 0 <= it <= 2

// A generated script on a crowded stage, and a player who strays from its answer after some beats.
pub data Sketch {
  scenery: [Symbol; 10],
  delay: DelayOrZero,
  performance: [Move; 12],
  calls: [(Role, Beat); 5],
  followed: Beat,
  strays: [Move; 12],
}

fn Sketch.signs(self) -> Text { @scenery.map(index => "{".#:"[index..index + 1]}").join("") }

pub fn Sketch.compare(self, compare: fn(Rehearsal, Model)) {
  signs = @signs()
  @compare_on("{signs[..4]}\n{signs[4..5]}@{signs[5..7]}\n{signs[7..]}&", [], compare)
}

fn Sketch.compare_on(self, plan: Str, lamps: List<Lamp>, compare: fn(Rehearsal, Model)) {
  calls = @calls.map(((role, beat)) => Call { role, beat })
  script = script_around_lamps(staging_of(plan, @delay, lamps), @performance, calls)
  compare_beats(script, script.performance[..@followed - 1] + @strays.list(), compare)
}

// The same with three lamps, which are next to each other, to the scenery and to the edge.
pub data LampSketch { sketch: Sketch, switches: [[Bool; 12]; 3] }

pub fn LampSketch.compare(self, compare: fn(Rehearsal, Model)) {
  lamps: List<Lamp> = [
    lamp_of([(2, 2), (1, 2)], beats_of(@switches[0])),
    lamp_of([(1, 3)], beats_of(@switches[1])),
    lamp_of([(2, 1), (0, 1)], beats_of(@switches[2])),
  ]
  signs = @sketch.signs()
  plan = "{signs[..1]}.{signs[1..3]}\n{signs[3..4]}@..\n{signs[4..5]}..&"
  @sketch.compare_on(plan, lamps, compare)
}
