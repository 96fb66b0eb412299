> rr

+---------------------+  beat  3  you    on A  in 1
|  .   .   C   .   B  |  beat  6  shadow on B  in 4
|  .   &   .   @   A  |  beat  6  you    on C  in 4
|  .   .   .   .   .  |
+---------------------+
beat      1  2  3  4  5  6
you @     r  r  _  _  _  _
  mark          A        C
shadow &       (r)(r) _  _
  mark                   B
Waiting for the shadow (2 beats late): right, right

Your move for beat 3? The shadow will copy it on beat 5.
> delay 1

== Scene 1: Enter, Followed ==
Rehearsing with another delay. Type delay 2 to go back to the scene's own.

+---------------------+  beat  3  you    on A  in 3
|  .   .   C   .   B  |  beat  5  shadow on B  in 5
|  .  @.&  .   .   A  |  beat  6  you    on C  in 6
|  .   .   .   .   .  |
+---------------------+
beat      1  2  3  4  5  6
you @     _  _  _  _  _  _
  mark          A        C
shadow &     _  _  _  _  _
  mark                B
Waiting for the shadow (1 beat late): nothing

Your move for beat 1? The shadow will copy it on beat 2.
> answer
From the top of the scene, the first cast played: rrrull
> rrrull

+---------------------+  beat  3  you    on A  met
|  .   .  @C   &   B  |  beat  5  shadow on B  met
|  .   .   .   .   A  |  beat  6  you    on C  met
|  .   .   .   .   .  |
+---------------------+
beat      1  2  3  4  5  6
you @     r  r  r  u  l  l
  mark          A        C
shadow &     r  r  r  u  l
  mark                B
Waiting for the shadow (1 beat late): left

Beat 3: you hit mark A.
Beat 5: your shadow hit mark B.
Beat 6: you hit mark C.
Curtain! Every cue was met. Type next for the next scene.
> next

== Scene 2: Mind the Furniture ==
A sofa (###) stops you, but your shadow slides right over it.
It copies every step that you try, even one that gets you nowhere.

+-------------------------+  beat  6  shadow on A  in 6
|  .   .   B   .   .   .  |  beat  6  you    on B  in 6
| @.&  .  ###  .   A   .  |
|  .   .   .   .   .   .  |
+-------------------------+
beat      1  2  3  4  5  6
you @     _  _  _  _  _  _
  mark                   B
shadow &        _  _  _  _
  mark                   A
Waiting for the shadow (2 beats late): nothing

Your move for beat 1? The shadow will copy it on beat 3.
