import ./rehearsal { Rehearsal }

test "an improvised scene is won by its performance" (number: Int) {
  script = scene(number).script
  var rehearsal = Rehearsal(script)
  for move in script.performance { expect rehearsal.play(move) }
  expect rehearsal.status() == :won
}

test "a number always gives the same scene" {
  expect scene(9) == scene(9)
  expect scene(9).script != scene(10).script
}

test "watching only one performer seldom wins" {
  expect prompter.tangle(scene(each(9..29)).script) >= 20
}
