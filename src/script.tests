import sim
import tasks
import ./helpers { moves_of, staging_of }
import ./view

// The actor walks along a row, with a new mark on each beat.
fn procession(length: Size) -> Script {
  Script.from_performance(
    staging_of("@{".".repeat(length)}", 1),
    moves_of("r".repeat(length)),
    List.filled_by(length, index => Call { role: :actor, beat: index + 1 }),
  )
}

test "a script may have a mark for every letter" {
  script = procession(26)
  expect script.cues.map(cue => "{view.cue_letter(script, cue)}").join("")
    == "ABCDEFGHIJKLMNOPQRSTUVWXYZ"
}

test "a script with more marks than letters is refused" {
  sim.allow_panics(1)
  expect tasks.isolated(() => procession(27)) fails tasks.StopReport { .. }
}
