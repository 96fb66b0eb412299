import ./helpers { each_written_script, expect_won_by_its_performance }
import ./model { count_wins, expect_needs_changing_lamps }
import ./prompter
import ./rehearsal { Rehearsal }

test "each scene is won by its performance, and ends on a cue" {
  script = each_written_script()
  expect_won_by_its_performance(script)
  expect script.cues.is_sorted_by(cue => cue.beat)
  expect script.cues.last()?.beat == script.length()
}

test "no scene is won by repeating one move" {
  var rehearsal = Rehearsal(each_written_script())
  move = each(Move.all)
  while rehearsal.play(move) {}
  expect rehearsal.status() == :missed
}

expect second_act.size == 6

test "from its third scene on, act 2 needs its lamps to change, and has few wins" {
  script = second_act[each(2..second_act.size)].script
  expect prompter.finds_no_win_if_stuck(script) and prompter.finds_few_wins(script)
  expect_needs_changing_lamps(script, with_few_wins: true)
}

test "A Dramatic Pause can't be won without one" {
  script = second_act[3].script
  expect count_wins(script, script.staging.lamps, [:up, :down, :left, :right]) == 0
}

test "each of act 2's later scenes is longer than the last, and less likely to be won by chance" {
  index = each(3..second_act.size)
  (before, after) = (second_act[index - 1].script, second_act[index].script)
  extra_beats = after.length() - before.length()
  expect extra_beats > 0
  expect count_wins(after, after.staging.lamps)
    < count_wins(before, before.staging.lamps) * 5.pow(extra_beats)
}
