> rr

+---------------------+  beat  3  you    on A  in 1
|  .   .   C   .   B  |  beat  6  shadow on B  in 4
|  .   &   .   @   A  |  beat  6  you    on C  in 4
|  .   .   .   .   .  |
+---------------------+
beat      1  2  3  4  5  6
you @     r  r  _  _  _  _
  mark          A        C
shadow &       (r)(r) _  _
  mark                   B
Waiting for the shadow (2 beats late): right, right

Your move for beat 3? The shadow will copy it on beat 5.
> delay 3,
Say how late, from 1 to 6, as in: delay 3
> delay,3
That's not in the script. Move with u d l r, pause with . or type help.
> act 2,
Say which act: act 1 or act 2
> scene 2,
Say which scene, as in: scene 2
> rewind 1,
Say how many beats to go back, as in: rewind 3
> restart,
That's not in the script. Move with u d l r, pause with . or type help.
> quit,
That's not in the script. Move with u d l r, pause with . or type help.
> ,

== Scene 1: Enter, Followed ==
Your shadow (&) has come loose, and copies you (@) two beats late.
Stand on A on beat 3: type rrr. Then think about where the shadow will be.

+---------------------+  beat  3  you    on A  in 1
|  .   .   C   .   B  |  beat  6  shadow on B  in 4
|  .   &   .   @   A  |  beat  6  you    on C  in 4
|  .   .   .   .   .  |
+---------------------+
beat      1  2  3  4  5  6
you @     r  r  _  _  _  _
  mark          A        C
shadow &       (r)(r) _  _
  mark                   B
Waiting for the shadow (2 beats late): right, right

Your move for beat 3? The shadow will copy it on beat 5.
> r, up,l,

+---------------------+  beat  3  you    on A  met
|  .   .   C   @   B  |  beat  6  shadow on B  in 1
|  .   .   .   .   A& |  beat  6  you    on C  in 1
|  .   .   .   .   .  |
+---------------------+
beat      1  2  3  4  5  6
you @     r  r  r  u  l  _
  mark          A        C
shadow &        r  r  r (u)
  mark                   B
Waiting for the shadow (2 beats late): up, left

Beat 3: you hit mark A.
Your move for beat 6? The curtain will fall before the shadow copies it.
