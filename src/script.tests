import sim
import tasks
import ./helpers { lamp_of, moves_of, staging_of }
import ./staging { Lamp }
import ./view

// The actor walks along a row, with a new mark on each beat.
fn procession(length: Size) -> Script {
  Script.from_performance(
    staging_of("@{".".repeat(length)}", 1),
    moves_of("r".repeat(length)),
    List.filled_by(length, index => Call { role: :actor, beat: index + 1 }),
  )
}

test "a script may have a mark for every letter" {
  script = procession(26)
  expect script.cues.map(cue => "{view.cue_letter(script, cue)}").join("")
    == "ABCDEFGHIJKLMNOPQRSTUVWXYZ"
}

test "a script with more marks than letters is refused" {
  sim.allow_panics(1)
  expect tasks.isolated(() => procession(27)) fails tasks.StopReport { .. }
}

// The actor's mark is just to its right, and the bottom row is free.
fn fits(lamps: List<Lamp>) -> Bool {
  staging = staging_of("@.#:&.....\n..........", 1, lamps)
  lamps_fit(staging, moves_of("r."), [Call { role: :actor, beat: 2 }])
}

test "a lamp can't be over a start, a mark, furniture, light or another lamp, or off the stage" {
  other = lamp_of([(1, 0)], [1])
  expect fits([other, lamp_of([(1, 1), (0, 5)], [2])])

  taken = each((0, 0), (0, 4), (0, 1), (0, 2), (0, 3), (1, 0), (2, 0))
  expect not fits([other, lamp_of([(1, 1), taken], [2])])
}

test "a lamp needs a square, and can only be lit during the scene" {
  expect not fits([lamp_of([], [1])])
  expect not fits([lamp_of([(1, 0)], [each(0, 3)])])
}

test "there may be a lamp for each digit" {
  count = each(9, 10)
  expect fits(List.filled_by(count, column => lamp_of([(1, column)], [1]))) == (count == 9)
}

test "a script with a mark under a lamp is refused" {
  sim.allow_panics(1)
  staging = staging_of("@.", 1, [lamp_of([(0, 1)], [1])])
  calls = [Call { role: :actor, beat: 1 }]
  expect tasks.isolated(
    () => Script.from_performance(staging, moves_of("r"), calls)
  ) fails tasks.StopReport { .. }
}
