> delay 4

== Scene 1: Enter, Followed ==
Rehearsing with another delay. Type delay 2 to go back to the scene's own.

+---------------------+  beat  3  you    on A  in 3
|  .   .   B   .   C  |  beat  6  you    on B  in 6
|  .  @.&  .   .   A  |  beat  8  shadow on C  in 8
|  .   .   .   .   .  |
+---------------------+
beat      1  2  3  4  5  6  7  8
you @     _  _  _  _  _  _  _  _
  mark          A        B
shadow &              _  _  _  _
  mark                         C
Waiting for the shadow (4 beats late): nothing

Your move for beat 1? The shadow will copy it on beat 5.
> answer
From the top of the scene, the first cast played: rrrull..
> rrrull

+---------------------+  beat  3  you    on A  met
|  .   .  @B   .   C  |  beat  6  you    on B  met
|  .   .   .   &   A  |  beat  8  shadow on C  in 2
|  .   .   .   .   .  |
+---------------------+
beat      1  2  3  4  5  6  7  8
you @     r  r  r  u  l  l  _  _
  mark          A        B
shadow &              r  r (r)(u)
  mark                         C
Waiting for the shadow (4 beats late): right, up, left, left

Beat 3: you hit mark A.
Beat 6: you hit mark B.
Your move for beat 7? The curtain will fall before the shadow copies it.
> ..

+---------------------+  beat  3  you    on A  met
|  .   .  @B   .   C& |  beat  6  you    on B  met
|  .   .   .   .   A  |  beat  8  shadow on C  met
|  .   .   .   .   .  |
+---------------------+
beat      1  2  3  4  5  6  7  8
you @     r  r  r  u  l  l  .  .
  mark          A        B
shadow &              r  r  r  u
  mark                         C
Waiting for the shadow (4 beats late): left, left, pause, pause

Beat 8: your shadow hit mark C.
Curtain! Every cue was met. Type next for the next scene.
> delay 1

== Scene 1: Enter, Followed ==
Rehearsing with another delay. Type delay 2 to go back to the scene's own.

+---------------------+  beat  3  you    on A  in 3
|  .   .   C   .   B  |  beat  5  shadow on B  in 5
|  .  @.&  .   .   A  |  beat  6  you    on C  in 6
|  .   .   .   .   .  |
+---------------------+
beat      1  2  3  4  5  6
you @     _  _  _  _  _  _
  mark          A        C
shadow &     _  _  _  _  _
  mark                B
Waiting for the shadow (1 beat late): nothing

Your move for beat 1? The shadow will copy it on beat 2.
> delay 2

== Scene 1: Enter, Followed ==
Your shadow (&) has come loose, and copies you (@) two beats late.
Stand on A on beat 3: type rrr. Then think about where the shadow will be.

+---------------------+  beat  3  you    on A  in 3
|  .   .   C   .   B  |  beat  6  shadow on B  in 6
|  .  @.&  .   .   A  |  beat  6  you    on C  in 6
|  .   .   .   .   .  |
+---------------------+
beat      1  2  3  4  5  6
you @     _  _  _  _  _  _
  mark          A        C
shadow &        _  _  _  _
  mark                   B
Waiting for the shadow (2 beats late): nothing

Your move for beat 1? The shadow will copy it on beat 3.
