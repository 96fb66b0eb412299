> delay 5

== Scene 1: Enter, Followed ==
Rehearsing with another delay. Type delay 2 to go back to the scene's own.

+---------------------+  beat  3  you    on A  in 3
|  .   .   B   .   C  |  beat  6  you    on B  in 6
|  .  @.&  .   .   A  |  beat  9  shadow on C  in 9
|  .   .   .   .   .  |
+---------------------+
beat      1  2  3  4  5  6  7  8  9
you @     _  _  _  _  _  _  _  _  _
  mark          A        B
shadow &                 _  _  _  _
  mark                            C
Waiting for the shadow (5 beats late): nothing

Your move for beat 1? The shadow will copy it on beat 6.
> act 2

== Act 2, Scene 1: Wait for the Blackout ==
Lamp 1 lights the squares marked 1, on the beats shown in its row.
What counts is whether it's lit when your shadow gets there.

+-----------------------------+  beat  5  you    on A  in 5
|  .   .   .   1   .   .   B  |  beat  7  shadow on A  in 7
|  .  @.&  .   1   .   A   .  |  beat  7  you    on B  in 7
|  .   .   .   1   .   .   .  |
+-----------------------------+
beat      1  2  3  4  5  6  7
you @     _  _  _  _  _  _  _
  mark                A     B
shadow &        _  _  _  _  _
  mark                      A
lamp 1         ::::::
Waiting for the shadow (2 beats late): nothing

Your move for beat 1? The shadow will copy it on beat 3.
> r

+-----------------------------+  beat  5  you    on A  in 4
|  .   .   .   1   .   .   B  |  beat  7  shadow on A  in 6
|  .   &   @   1   .   A   .  |  beat  7  you    on B  in 6
|  .   .   .   1   .   .   .  |
+-----------------------------+
beat      1  2  3  4  5  6  7
you @     r  _  _  _  _  _  _
  mark                A     B
shadow &       (r) _  _  _  _
  mark                      A
lamp 1         ::::::
Waiting for the shadow (2 beats late): right

Your move for beat 2? The shadow will copy it on beat 4.
> delay 2

== Act 2, Scene 1: Wait for the Blackout ==
Lamp 1 lights the squares marked 1, on the beats shown in its row.
What counts is whether it's lit when your shadow gets there.

+-----------------------------+  beat  5  you    on A  in 5
|  .   .   .   1   .   .   B  |  beat  7  shadow on A  in 7
|  .  @.&  .   1   .   A   .  |  beat  7  you    on B  in 7
|  .   .   .   1   .   .   .  |
+-----------------------------+
beat      1  2  3  4  5  6  7
you @     _  _  _  _  _  _  _
  mark                A     B
shadow &        _  _  _  _  _
  mark                      A
lamp 1         ::::::
Waiting for the shadow (2 beats late): nothing

Your move for beat 1? The shadow will copy it on beat 3.
