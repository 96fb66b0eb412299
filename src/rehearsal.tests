import ./helpers { corridor, moves_of }

// Returns how many of the moves were accepted.
fn Rehearsal.play_all(edit self, letters: Str) -> Int {
  var played = 0
  for move in moves_of(letters) {
    if @play(move) { played += 1 }
  }

  played
}

test "a script's marks are where its performance stood" {
  expect corridor().cues.map(cue => cue.mark.column) == [2, 1, 0]
}

test "meeting every cue wins, and nothing follows the curtain" {
  var rehearsal = Rehearsal(corridor())
  expect rehearsal.play_all(each("rrll", "rrllr")) == 4
  expect rehearsal.status() == :won
}

test "a missed cue stops the show until it's rewound" {
  var rehearsal = Rehearsal(corridor())
  expect rehearsal.play_all("r.rr") == 2
  expect rehearsal.status() == :missed

  rehearsal.rewind_to(1)
  expect rehearsal.status() == :running
  expect rehearsal.play_all("rll") == 3
  expect rehearsal.status() == :won
}

test "missing the last cue isn't a win" {
  var rehearsal = Rehearsal(corridor())
  expect rehearsal.play_all("rrl.") == 4
  expect rehearsal.status() == :missed
}

test "a rewind restores the rehearsal as it was" {
  var rehearsal = Rehearsal(corridor())
  _ = rehearsal.play_all("r")
  before = copy rehearsal
  _ = rehearsal.play_all(each("rll", "l", "r."))
  rehearsal.rewind_to(1)
  expect rehearsal == before
}
