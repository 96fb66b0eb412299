> Right RIGHT

+---------------------+  beat  3  you    on A  in 1
|  .   .   C   .   B  |  beat  6  shadow on B  in 4
|  .   &   .   @   A  |  beat  6  you    on C  in 4
|  .   .   .   .   .  |
+---------------------+
beat      1  2  3  4  5  6
you @     r  r  _  _  _  _
  mark          A        C
shadow &       (r)(r) _  _
  mark                   B
Waiting for the shadow (2 beats late): right, right

Your move for beat 3? The shadow will copy it on beat 5.
> r jump
That's not in the script. Move with u d l r, pause with . or type help.
> scene
Say which scene, as in: scene 2
> scene 0
Say which scene, as in: scene 2
> rewind 0
Say how many beats to go back, as in: rewind 3
> rewind 1 2
That's not in the script. Move with u d l r, pause with . or type help.
> quit now
That's not in the script. Move with u d l r, pause with . or type help.
> 

== Scene 1: Enter, Followed ==
Your shadow (&) has come loose, and copies you (@) two beats late.
Stand on A on beat 3: type rrr. Then think about where the shadow will be.

+---------------------+  beat  3  you    on A  in 1
|  .   .   C   .   B  |  beat  6  shadow on B  in 4
|  .   &   .   @   A  |  beat  6  you    on C  in 4
|  .   .   .   .   .  |
+---------------------+
beat      1  2  3  4  5  6
you @     r  r  _  _  _  _
  mark          A        C
shadow &       (r)(r) _  _
  mark                   B
Waiting for the shadow (2 beats late): right, right

Your move for beat 3? The shadow will copy it on beat 5.
> r	pause

+---------------------+  beat  3  you    on A  met
|  .   .   C   .   B  |  beat  6  shadow on B  in 2
|  .   .   .   &  @A  |  beat  6  you    on C  in 2
|  .   .   .   .   .  |
+---------------------+
beat      1  2  3  4  5  6
you @     r  r  r  .  _  _
  mark          A        C
shadow &        r  r (r)(.)
  mark                   B
Waiting for the shadow (2 beats late): right, pause

Beat 3: you hit mark A.
Your move for beat 5? The curtain will fall before the shadow copies it.
> QUIT
> look
