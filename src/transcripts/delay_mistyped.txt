> r

+---------------------+  beat  3  you    on A  in 2
|  .   .   C   .   B  |  beat  6  shadow on B  in 5
|  .   &   @   .   A  |  beat  6  you    on C  in 5
|  .   .   .   .   .  |
+---------------------+
beat      1  2  3  4  5  6
you @     r  _  _  _  _  _
  mark          A        C
shadow &       (r) _  _  _
  mark                   B
Waiting for the shadow (2 beats late): right

Your move for beat 2? The shadow will copy it on beat 4.
> delay
Say how late, from 1 to 6, as in: delay 3
> delay 0
Say how late, from 1 to 6, as in: delay 3
> delay 7
Say how late, from 1 to 6, as in: delay 3
> delay two
Say how late, from 1 to 6, as in: delay 3
> delay 03
Say how late, from 1 to 6, as in: delay 3
> delay 1 2
Say how late, from 1 to 6, as in: delay 3
> look

== Scene 1: Enter, Followed ==
Your shadow (&) has come loose, and copies you (@) two beats late.
Stand on A on beat 3: type rrr. Then think about where the shadow will be.

+---------------------+  beat  3  you    on A  in 2
|  .   .   C   .   B  |  beat  6  shadow on B  in 5
|  .   &   @   .   A  |  beat  6  you    on C  in 5
|  .   .   .   .   .  |
+---------------------+
beat      1  2  3  4  5  6
you @     r  _  _  _  _  _
  mark          A        C
shadow &       (r) _  _  _
  mark                   B
Waiting for the shadow (2 beats late): right

Your move for beat 2? The shadow will copy it on beat 4.
> DELAY 6

== Scene 1: Enter, Followed ==
Rehearsing with another delay. Type delay 2 to go back to the scene's own.

+---------------------+  beat  3  you    on A  in 3
|  .   .   B   .   C  |  beat  6  you    on B  in 6
|  .  @.&  .   .   A  |  beat 10  shadow on C  in 10
|  .   .   .   .   .  |
+---------------------+
beat      1  2  3  4  5  6  7  8  9 10
you @     _  _  _  _  _  _  _  _  _  _
  mark          A        B
shadow &                    _  _  _  _
  mark                               C
Waiting for the shadow (6 beats late): nothing

Your move for beat 1? The shadow will copy it on beat 7.
> rrrrrr

+---------------------+  beat  3  you    on A  met
|  .   .   B   .   C  |  beat  6  you    on B  MISSED
|  .   &   .   .  @A  |  beat 10  shadow on C  in 4
|  .   .   .   .   .  |
+---------------------+
beat      1  2  3  4  5  6  7  8  9 10
you @     r  r  r  r! r! r! _  _  _  _
  mark          A        B
shadow &                   (r)(r)(r)(r)
  mark                               C
Waiting for the shadow (6 beats late): right, right, right, right, right, right

Beat 3: you hit mark A.
Beat 4: the edge stopped you going right.
Beat 5: the edge stopped you going right.
Beat 6: the edge stopped you going right.
Beat 6: you MISSED mark B.
Hold! Type rewind, rewind N, restart or hint.
> act 1

== Scene 1: Enter, Followed ==
Your shadow (&) has come loose, and copies you (@) two beats late.
Stand on A on beat 3: type rrr. Then think about where the shadow will be.

+---------------------+  beat  3  you    on A  in 3
|  .   .   C   .   B  |  beat  6  shadow on B  in 6
|  .  @.&  .   .   A  |  beat  6  you    on C  in 6
|  .   .   .   .   .  |
+---------------------+
beat      1  2  3  4  5  6
you @     _  _  _  _  _  _
  mark          A        C
shadow &        _  _  _  _
  mark                   B
Waiting for the shadow (2 beats late): nothing

Your move for beat 1? The shadow will copy it on beat 3.
