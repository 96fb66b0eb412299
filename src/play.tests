import ./helpers { each_written_script }
import ./rehearsal { Rehearsal }

test "each scene is won by its performance, and ends on a cue" {
  script = each_written_script()
  var rehearsal = Rehearsal(script)
  for move in script.performance { expect rehearsal.play(move) }
  expect rehearsal.status() == :won
  expect script.cues.is_sorted_by(cue => cue.beat)
  expect script.cues.last()?.beat == script.length()
}

test "no scene is won by repeating one move" {
  var rehearsal = Rehearsal(each_written_script())
  move = each(Move.all)
  while rehearsal.play(move) {}
  expect rehearsal.status() == :missed
}
