import sim
import tasks
import ./helpers {
  corridor, crossing, lamp_of, moves_of, rehearsed, script_around_lamps, staging_of,
  two_lamp_staging,
}
import ./model { wins_by_lighting }
import ./script { Call }
import ./stage { Role }

test "good moves are kept, and finished" {
  expect advise(rehearsed(corridor(), "rr")) == Advice { kept: 2, performance: moves_of("rrll") }
}

test "a dead end is seen before the cue is missed" {
  rehearsal = rehearsed(corridor(), ".")
  expect rehearsal.status() == :running
  expect advise(rehearsal).kept == 0
}

// Tries every way of playing on.
fn can_win(rehearsal: Rehearsal) -> Bool {
  if rehearsal.status() is not :running { return rehearsal.status() is :won }
  Move.all.any(move => {
    var next = copy rehearsal
    next.play(move) and can_win(next)
  })
}

type Beat = Int where 1 <= it <= 5

// These scripts have only five beats, so the shadow has to be prompt to get two moves in.
type ShortDelay = Int where 0 <= it <= 3

test "advice goes back no further than trying everything would" (
  delay: ShortDelay,
  performance: [Move; 5],
  calls: [(Role, Beat); 3],
  moves: List<Move>,
) {
  var rehearsal = Rehearsal(
    Script.from_performance(
      staging_of("@#.\n:.&", delay),
      performance.list(),
      calls.map(((role, beat)) => Call { role, beat }),
    )
  )
  for move in moves { _ = rehearsal.play(move) }

  kept = advise(rehearsal).kept
  while not can_win(rehearsal) { rehearsal.rewind_to(rehearsal.beat() - 1) }
  expect kept == rehearsal.beat()
}

test "advice waits for a lamp to go out" {
  expect advise(rehearsed(crossing(), "r.")).kept == 1
  expect advise(rehearsed(crossing(), ".rr.")).kept == 3
  expect advise(rehearsed(crossing(), "")).performance == moves_of(".r.r.")
}

// A script with two lamps, which is short enough to play in every way.
data Skit {
  delay: ShortDelay,
  switches: [[Bool; 5]; 2],
  performance: [Move; 5],
  calls: [(Role, Beat); 3],
}

fn Skit.script(self) -> Script {
  script_around_lamps(
    two_lamp_staging(@delay, @switches[0], @switches[1]),
    @performance,
    @calls.map(((role, beat)) => Call { role, beat }),
  )
}

test "with lamps too, advice wins, and goes back no further than it must" (
  skit: Skit,
  moves: List<Move>,
) {
  var rehearsal = Rehearsal(skit.script())
  for move in moves { _ = rehearsal.play(move) }

  advice = advise(rehearsal)
  while not can_win(rehearsal) { rehearsal.rewind_to(rehearsal.beat() - 1) }
  expect advice.kept == rehearsal.beat()
  for move in advice.performance[advice.kept..] { expect rehearsal.play(move) }
  expect rehearsal.status() == :won
}

test "the search counts the same wins as a real queue does, whatever the lighting" (skit: Skit) {
  script = skit.script()
  (dark, lit, scripted) = wins_by_lighting(script)
  expect can_win_if_stuck(script, are_lit: false) == (dark > 0)
  expect can_win_if_stuck(script, are_lit: true) == (lit > 0)
  expect count_ways(script, script.cues) == scripted
}

// A corridor with a lamp on its second square. Both performers have a cue on beat 4.
fn dash(beats: List<Int>, letters: Str) -> Script {
  Script.from_performance(staging_of("@....", 0, [lamp_of([(0, 1)], beats)]), moves_of(letters), [
    Call { role: :actor, beat: 4 },
    Call { role: :shadow, beat: 4 },
  ])
}

test "a script needs its lamps to change only if they have to be both lit and dark" {
  expect finds_no_win_if_stuck(dash([1], each("rrrr", "rrrr....")))
  expect not finds_no_win_if_stuck(dash([4], "rrrr"))
  expect not finds_no_win_if_stuck(dash([1, 2, 3, 4], "rrrr"))
}

test "a script that's won in 625 ways has few wins, but not one that's won in 3,125" {
  expect finds_few_wins(dash([1], each("rrrr", "rrrr....")))
  expect not finds_few_wins(dash([1], "rrrr....."))
}

fn standing_still(length: Size) -> Script {
  Script.from_performance(staging_of("@", 5), List.filled(length, Move.pause), [
    Call { role: :shadow, beat: length },
  ])
}

test "the longest script is counted, even if every move wins it" {
  script = standing_still(27)
  expect count_ways(script, script.cues) == 7_450_580_596_923_828_125
  expect advise(rehearsed(script, "udlr")).kept == 4
}

test "a longer script is refused" {
  sim.allow_panics(1)
  expect tasks.isolated(() => standing_still(28)) fails tasks.StopReport { .. }
}
