> act 2

== Act 2, Scene 1: Wait for the Blackout ==
Lamp 1 lights the squares marked 1, on the beats shown in its row.
What counts is whether it's lit when your shadow gets there.

+-----------------------------+  beat  5  you    on A  in 5
|  .   .   .   1   .   .   B  |  beat  7  shadow on A  in 7
|  .  @.&  .   1   .   A   .  |  beat  7  you    on B  in 7
|  .   .   .   1   .   .   .  |
+-----------------------------+
beat      1  2  3  4  5  6  7
you @     _  _  _  _  _  _  _
  mark                A     B
shadow &        _  _  _  _  _
  mark                      A
lamp 1         ::::::
Waiting for the shadow (2 beats late): nothing

Your move for beat 1? The shadow will copy it on beat 3.
> r

+-----------------------------+  beat  5  you    on A  in 4
|  .   .   .   1   .   .   B  |  beat  7  shadow on A  in 6
|  .   &   @   1   .   A   .  |  beat  7  you    on B  in 6
|  .   .   .   1   .   .   .  |
+-----------------------------+
beat      1  2  3  4  5  6  7
you @     r  _  _  _  _  _  _
  mark                A     B
shadow &       (r) _  _  _  _
  mark                      A
lamp 1         ::::::
Waiting for the shadow (2 beats late): right

Your move for beat 2? The shadow will copy it on beat 4.
> act
Say which act: act 1 or act 2
> act 3
Say which act: act 1 or act 2
> act two
Say which act: act 1 or act 2
> look

== Act 2, Scene 1: Wait for the Blackout ==
Lamp 1 lights the squares marked 1, on the beats shown in its row.
What counts is whether it's lit when your shadow gets there.

+-----------------------------+  beat  5  you    on A  in 4
|  .   .   .   1   .   .   B  |  beat  7  shadow on A  in 6
|  .   &   @   1   .   A   .  |  beat  7  you    on B  in 6
|  .   .   .   1   .   .   .  |
+-----------------------------+
beat      1  2  3  4  5  6  7
you @     r  _  _  _  _  _  _
  mark                A     B
shadow &       (r) _  _  _  _
  mark                      A
lamp 1         ::::::
Waiting for the shadow (2 beats late): right

Your move for beat 2? The shadow will copy it on beat 4.
> act 2

== Act 2, Scene 1: Wait for the Blackout ==
Lamp 1 lights the squares marked 1, on the beats shown in its row.
What counts is whether it's lit when your shadow gets there.

+-----------------------------+  beat  5  you    on A  in 5
|  .   .   .   1   .   .   B  |  beat  7  shadow on A  in 7
|  .  @.&  .   1   .   A   .  |  beat  7  you    on B  in 7
|  .   .   .   1   .   .   .  |
+-----------------------------+
beat      1  2  3  4  5  6  7
you @     _  _  _  _  _  _  _
  mark                A     B
shadow &        _  _  _  _  _
  mark                      A
lamp 1         ::::::
Waiting for the shadow (2 beats late): nothing

Your move for beat 1? The shadow will copy it on beat 3.
> ACT 1

== Scene 1: Enter, Followed ==
Your shadow (&) has come loose, and copies you (@) two beats late.
Stand on A on beat 3: type rrr. Then think about where the shadow will be.

+---------------------+  beat  3  you    on A  in 3
|  .   .   C   .   B  |  beat  6  shadow on B  in 6
|  .  @.&  .   .   A  |  beat  6  you    on C  in 6
|  .   .   .   .   .  |
+---------------------+
beat      1  2  3  4  5  6
you @     _  _  _  _  _  _
  mark          A        C
shadow &        _  _  _  _
  mark                   B
Waiting for the shadow (2 beats late): nothing

Your move for beat 1? The shadow will copy it on beat 3.
> rrrull

+---------------------+  beat  3  you    on A  met
|  .   .  @C   .   B& |  beat  6  shadow on B  met
|  .   .   .   .   A  |  beat  6  you    on C  met
|  .   .   .   .   .  |
+---------------------+
beat      1  2  3  4  5  6
you @     r  r  r  u  l  l
  mark          A        C
shadow &        r  r  r  u
  mark                   B
Waiting for the shadow (2 beats late): left, left

Beat 3: you hit mark A.
Beat 6: your shadow hit mark B.
Beat 6: you hit mark C.
Curtain! Every cue was met. Type next for the next scene.
