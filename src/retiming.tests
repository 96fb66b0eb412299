import ./helpers { corridor, letters_of, moves_of, rehearsed, staging_of }
import ./model { cues_with_delay }
import ./stage { Role }

fn corridor_with(delay: Size) -> (Text, Text) {
  script = with_delay(corridor(), delay) else panic("the delay was refused")
  (script.cues.map(cue => "{cue.role.name} {cue.beat}").join(", "), letters_of(script.performance))
}

test corridor_with {
  0 => ("actor 2, shadow 2, actor 4", "rrll")
  1 => ("actor 2, shadow 3, actor 4", "rrll")
  2 => ("actor 2, shadow 4, actor 4", "rrll")
  4 => ("actor 2, actor 4, shadow 6", "rrll..")
}

// The only cue is the shadow's, on the last beat.
fn solo(letters: Str, delay: Size) -> Script {
  calls = [Call { role: :shadow, beat: letters.size }]
  Script.from_performance(staging_of("@..", delay), moves_of(letters), calls)
}

test "the curtain comes earlier if the last cue does" {
  expect with_delay(solo("rrll", 3), 1) == solo("rr", 1)
}

test "a cue can't move before beat 1, or past the longest script" {
  expect with_delay(solo("rr", 3), 2) == solo("r", 2)
  expect with_delay(solo("rr", 3), 1) is none
  expect with_delay(solo("r".repeat(26), 1), 2) == solo("{"r".repeat(26)}.", 2)
  expect with_delay(solo("r".repeat(26), 1), 3) is none
}

type Lateness = Int where 1 <= it <= 6
type Made = Int where 1 <= it <= 6

test "a script without lamps takes any delay, and has the plain model's cues" (
  own_delay: Lateness,
  delay: Lateness,
  performance: [Move; 12],
  watched: [(Role, Made); 5],
) {
  staging = staging_of("@.#.\n.:.&", own_delay)
  calls = watched.map(((role, made)) => Call { role, beat: made + staging.lag(role) })
  own = Script.from_performance(staging, performance, calls)
  script = with_delay(own, delay) else panic("the delay was refused")
  expect script.staging == Staging { ..staging, delay }
  expect script.cues == cues_with_delay(own, delay)
  expect script.cues.last()?.beat == script.length()
  expect rehearsed(script, letters_of(performance[..script.length()])).status() == :won
}
