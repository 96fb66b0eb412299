import ./helpers { corridor, moves_of, rehearsed, staging_of }
import ./script { Call }

fn drawn_after(script: Script, letters: Str) -> Text { draw(rehearsed(script, letters)).join("\n") }

test "the opening shows both performers, and every mark" {
  expect drawn_after(corridor(), "") == """
    +-------------+  beat  2  you    on A  in 2
    | @C&  B  :A: |  beat  3  shadow on B  in 3
    | ###  .   .  |  beat  4  you    on C  in 4
    +-------------+
    beat      1  2  3  4
    you @     _  _  _  _
      mark       A     C
    shadow &     _  _  _
      mark          B
    Waiting for the shadow (1 beat late): nothing
    """
}

test "blocked moves, waiting moves and a missed cue all show" {
  expect drawn_after(corridor(), "dr") == """
    +-------------+  beat  2  you    on A  MISSED
    |  C  @B  :A: |  beat  3  shadow on B  in 1
    | #&#  .   .  |  beat  4  you    on C  in 2
    +-------------+
    beat      1  2  3  4
    you @     d! r  _  _
      mark       A     C
    shadow &     d (r) _
      mark          B
    Waiting for the shadow (1 beat late): right
    """
}

test "cues on one square share a letter, and their list may be taller than the stage" {
  calls = List.filled_by(4, index => Call { role: :actor, beat: index + 1 })
  script = Script.from_performance(staging_of("@.", 3), moves_of("r.lr"), calls)
  expect drawn_after(script, "r.l") == """
    +---------+  beat  1  you    on A  met
    | @B&  A  |  beat  2  you    on A  met
    +---------+  beat  3  you    on B  met
                 beat  4  you    on A  in 1
    beat      1  2  3  4
    you @     r  .  l  _
      mark    A  A  B  A
    shadow &          (r)
    Waiting for the shadow (3 beats late): right, pause, left
    """
}
