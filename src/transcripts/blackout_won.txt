> act 2

== Act 2, Scene 1: Wait for the Blackout ==
Lamp 1 lights the squares marked 1, on the beats shown in its row.
What counts is whether it's lit when your shadow gets there.

+-----------------------------+  beat  5  you    on A  in 5
|  .   .   .   1   .   .   B  |  beat  7  shadow on A  in 7
|  .  @.&  .   1   .   A   .  |  beat  7  you    on B  in 7
|  .   .   .   1   .   .   .  |
+-----------------------------+
beat      1  2  3  4  5  6  7
you @     _  _  _  _  _  _  _
  mark                A     B
shadow &        _  _  _  _  _
  mark                      A
lamp 1         ::::::
Waiting for the shadow (2 beats late): nothing

Your move for beat 1? The shadow will copy it on beat 3.
> answer
From the top of the scene, the first cast played: r.rrrur
> r.r

+-----------------------------+  beat  5  you    on A  in 2
|  .   .   .  :1:  .   .   B  |  beat  7  shadow on A  in 4
|  .   .   &  @1:  .   A   .  |  beat  7  you    on B  in 4
|  .   .   .  :1:  .   .   .  |
+-----------------------------+
beat      1  2  3  4  5  6  7
you @     r  .  r  _  _  _  _
  mark                A     B
shadow &        r (.)(r) _  _
  mark                      A
lamp 1         ::::::
Waiting for the shadow (2 beats late): pause, right

Your move for beat 4? The shadow will copy it on beat 6.
> rrur

+-----------------------------+  beat  5  you    on A  met
|  .   .   .   1   .   .  @B  |  beat  7  shadow on A  met
|  .   .   .   1   .   A&  .  |  beat  7  you    on B  met
|  .   .   .   1   .   .   .  |
+-----------------------------+
beat      1  2  3  4  5  6  7
you @     r  .  r  r  r  u  r
  mark                A     B
shadow &        r  .  r  r  r
  mark                      A
lamp 1         ::::::
Waiting for the shadow (2 beats late): up, right

Beat 5: you hit mark A.
Beat 7: your shadow hit mark A.
Beat 7: you hit mark B.
Curtain! Every cue was met. Type next for the next scene.
