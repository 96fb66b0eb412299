import ./helpers { expect_won_by_its_performance, letters_of, moves_of, staging_of }
import ./model { expect_needs_changing_lamps }

test "an improvised scene is won by its performance" (number: Int) {
  expect_won_by_its_performance(scene(number, :first).script)
}

// Players come back to a scene by its number, so these were recorded from the first version.
test "a number always gives the same scene" {
  expect scene(9, :first).title == "The Duchess's Long Goodbye"
  plan = """
    :......
    ....:#.
    #&##..:
    .....:.
    @:.#...
    """
  expect scene(9, :first).script
    == Script.from_performance(staging_of(plan, 2), moves_of("rrddluuldrr"), [
      Call { role: :actor, beat: 3 },
      Call { role: :shadow, beat: 6 },
      Call { role: :shadow, beat: 11 },
      Call { role: :actor, beat: 11 },
    ])
  expect scene(9, :first).script != scene(10, :first).script
}

fn title_and_answer(number: Int) -> (Text, Text) {
  made = scene(number, :first)
  (made.title, letters_of(made.script.performance))
}

test title_and_answer {
  10              => ("The Fool's Alibi", "rdrrddrllll")
  11              => ("The Understudy's Second Thoughts", "rrddrurulll")
  100             => ("The Duchess's Second Thoughts", "rddrrrruuu")
  1_000_000       => ("The Fool's Second Thoughts", "ddlruuulllll")
  4_294_967_305   => ("The Burglar's Second Thoughts", "drrddddllllu")
  Int.max_value() => ("The Duchess's Second Thoughts", "llrrulurlll")
}

test "watching only one performer seldom wins" {
  expect prompter.tangle(scene(each(9..29), :first).script) >= 20
}

test "a lamplit scene has two or three lamps, and is won by its performance" (number: Int) {
  set_time_limit(120s)
  script = scene(number, :second).script
  expect script.staging.lamps.size is 2 | 3
  expect_won_by_its_performance(script)
}

test "the plain model agrees that a lamplit scene needs its lamps to change, and has few wins" {
  set_time_limit(120s)
  script = scene(each(7, 8, 9, 10, Int.max_value()), :second).script
  expect_needs_changing_lamps(script, with_few_wins: true)
}

fn lamplit_title_and_answer(number: Int) -> (Text, Text) {
  made = scene(number, :second)
  (made.title, letters_of(made.script.performance))
}

// These were recorded from the first version that had act 2.
test lamplit_title_and_answer {
  7               => ("The Widow's Long Goodbye", "ddurrrrudu")
  200             => ("The Duchess's Revenge", "dllrrrrlurr")
  4_294_967_303   => ("The Admiral's Long Goodbye", "drrrdlllluuuu")
  Int.max_value() => ("The Fool's Second Thoughts", "rruuruuurrd")
}
