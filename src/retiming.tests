import ./helpers {
  corridor, letters_of, moves_of, rehearsed, script_around_lamps, staging_of, two_lamp_staging,
}
import ./model { cues_met, cues_with_delay, lamps_with_delay, wins_by_lighting }
import ./play { Act }
import ./stage { Role }

fn corridor_with(delay: Size) -> (Text, Text) {
  script = with_delay(corridor(), delay)
  (script.cues.map(cue => "{cue.role.name} {cue.beat}").join(", "), letters_of(script.performance))
}

test corridor_with {
  0 => ("actor 2, shadow 2, actor 4", "rrll")
  1 => ("actor 2, shadow 3, actor 4", "rrll")
  2 => ("actor 2, shadow 4, actor 4", "rrll")
  4 => ("actor 2, actor 4, shadow 6", "rrll..")
}

// The only cue is the shadow's, on the last beat.
fn solo(letters: Str, delay: Size) -> Script {
  calls = [Call { role: :shadow, beat: letters.size }]
  Script.from_performance(staging_of("@..", delay), moves_of(letters), calls)
}

test "the curtain comes earlier if the last cue does" {
  expect with_delay(solo("rrll", 3), 1) == solo("rr", 1)
}

test "a cue can't move before beat 1, or past the longest script" {
  expect with_delay(solo("rr", 3), 2) == solo("r", 2)
  expect not takes_delay(solo("rr", 3), 1)
  expect with_delay(solo("r".repeat(26), 1), 2) == solo("{"r".repeat(26)}.", 2)
  expect not takes_delay(solo("r".repeat(26), 1), 3)
}

// How many moves a performer has tried when a cue falls.
type Made = Int where 1 <= it <= 6

test "a script without lamps takes any delay, and has the plain model's cues" (
  own_delay: Delay,
  delay: Delay,
  performance: [Move; 12],
  watched: [(Role, Made); 5],
) {
  staging = staging_of("@.#.\n.:.&", own_delay)
  calls = watched.map(((role, made)) => Call { role, beat: made + staging.lag(role) })
  own = Script.from_performance(staging, performance, calls)
  script = retimed(own, delay)
  expect script.staging == Staging { ..staging, delay }
  expect script.cues == cues_with_delay(own, delay)
  expect script.cues.last()?.beat == script.length()
  expect rehearsed(script, letters_of(performance[..script.length()])).status() == :won
}

test "another delay has the plain model's lamps, and the same moves meet the same cues" (
  own_delay: Delay,
  delay: Delay,
  switches: [[Bool; 12]; 2],
  performance: [Move; 12],
  watched: [(Role, Made); 5],
  moves: [Move; 12],
) {
  if delay == own_delay { return }
  staging = two_lamp_staging(own_delay, switches[0], switches[1])
  calls = watched.map(((role, made)) => Call { role, beat: made + staging.lag(role) })

  // The actor can't reach a lamp by beat 1, so there's always a cue for the curtain to fall on.
  own = script_around_lamps(
    staging,
    performance,
    [Call { role: :actor, beat: 1 }].list() + calls.sorted_by(call => call.beat),
  )
  script = with_delay(own, delay)
  expect script.staging.lamps == lamps_with_delay(own, delay)
  for role in Role.all {
    expect cues_met(script, role, moves) == cues_met(own, role, moves)
  }
}

fn lamplit(number: Size) -> Script { Act.second.scenes()[number - 1].script }

fn lit_beats(number: Size, delay: Size) -> List<List<Int>> {
  script = with_delay(lamplit(number), delay)
  script.staging.lamps.map(lamp => lamp.beats)
}

test "the lamps move as the shadow's cues do" {
  delay = each(1..=6)
  expect lit_beats(1, delay) == [[delay + 1, delay + 2]]
  expect lit_beats(3, 1) == [[3, 4]]
  expect lit_beats(2, 2) == [[5, 6, 7], [3, 4, 8]]
  expect lit_beats(2, 6) == [[9, 10, 11], [7, 8, 12]]
}

test "a lamp that comes earlier is still dark at the top of the scene" {
  expect lit_beats(6, 1) == [[2, 3, 8, 9], [4, 5, 10, 11], [1, 6, 7, 12, 13]]
}

test "each added beat may multiply the ways to win, but stuck lamps still leave none" {
  expect wins_by_lighting(with_delay(lamplit(4), 5)) == (0, 0, 500)
  expect wins_by_lighting(with_delay(lamplit(4), 6)) == (0, 0, 2500)
}
