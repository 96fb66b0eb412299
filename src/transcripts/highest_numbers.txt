> scene 9223372036854775807

== Scene 9223372036854775807: The Duchess's Second Thoughts ==
Improvised. Another cast has just met every one of these cues, so you can too.

+-----------------------------+  beat  4  you    on A  in 4
| ### :D:  .   .  #C#  .   .  |  beat  8  shadow on B  in 8
|  .  ::: :::  .   B   .   .  |  beat 11  shadow on C  in 11
|  .   @   A   .   &   .   .  |  beat 11  you    on D  in 11
|  .   .  ### :::  .   .  ### |
|  .  ###  .   .   .  :::  .  |
+-----------------------------+
beat      1  2  3  4  5  6  7  8  9 10 11
you @     _  _  _  _  _  _  _  _  _  _  _
  mark             A                    D
shadow &           _  _  _  _  _  _  _  _
  mark                         B        C
Waiting for the shadow (3 beats late): nothing

Your move for beat 1? The shadow will copy it on beat 4.
> answer
From the top of the scene, the first cast played: llrrulurlll
> l

+-----------------------------+  beat  4  you    on A  in 3
| ### :D:  .   .  #C#  .   .  |  beat  8  shadow on B  in 7
|  .  ::: :::  .   B   .   .  |  beat 11  shadow on C  in 10
|  @   .   A   .   &   .   .  |  beat 11  you    on D  in 10
|  .   .  ### :::  .   .  ### |
|  .  ###  .   .   .  :::  .  |
+-----------------------------+
beat      1  2  3  4  5  6  7  8  9 10 11
you @     l  _  _  _  _  _  _  _  _  _  _
  mark             A                    D
shadow &          (l) _  _  _  _  _  _  _
  mark                         B        C
Waiting for the shadow (3 beats late): left

Your move for beat 2? The shadow will copy it on beat 5.
> next
That was the very last scene.
> scene 9223372036854775808
Say which scene, as in: scene 2
> rewind 9223372036854775808
Say how many beats to go back, as in: rewind 3
> rewind 9223372036854775807

+-----------------------------+  beat  4  you    on A  in 4
| ### :D:  .   .  #C#  .   .  |  beat  8  shadow on B  in 8
|  .  ::: :::  .   B   .   .  |  beat 11  shadow on C  in 11
|  .   @   A   .   &   .   .  |  beat 11  you    on D  in 11
|  .   .  ### :::  .   .  ### |
|  .  ###  .   .   .  :::  .  |
+-----------------------------+
beat      1  2  3  4  5  6  7  8  9 10 11
you @     _  _  _  _  _  _  _  _  _  _  _
  mark             A                    D
shadow &           _  _  _  _  _  _  _  _
  mark                         B        C
Waiting for the shadow (3 beats late): nothing

Rewound 1 beat.
Your move for beat 1? The shadow will copy it on beat 4.
> act 2

== Act 2, Scene 1: Wait for the Blackout ==
Lamp 1 lights the squares marked 1, on the beats shown in its row.
What counts is whether it's lit when your shadow gets there.

+-----------------------------+  beat  5  you    on A  in 5
|  .   .   .   1   .   .   B  |  beat  7  shadow on A  in 7
|  .  @.&  .   1   .   A   .  |  beat  7  you    on B  in 7
|  .   .   .   1   .   .   .  |
+-----------------------------+
beat      1  2  3  4  5  6  7
you @     _  _  _  _  _  _  _
  mark                A     B
shadow &        _  _  _  _  _
  mark                      A
lamp 1         ::::::
Waiting for the shadow (2 beats late): nothing

Your move for beat 1? The shadow will copy it on beat 3.
> scene 9223372036854775807

== Act 2, Scene 9223372036854775807: The Fool's Second Thoughts ==
Improvised. Another cast has just met every one of these cues, so you can too.

+-----------------------------+  beat  3  you    on A  in 3
|  .   @  ::: :A: ###  .  ### |  beat  7  shadow on B  in 7
|  .   .   .   D   .   .   C  |  beat 11  shadow on C  in 11
| ### ###  .  :::  .   1   1  |  beat 11  you    on D  in 11
|  .   .   .   .   .  #B#  .  |
|  .  ::: :::  .   .   &   2  |
+-----------------------------+
beat      1  2  3  4  5  6  7  8  9 10 11
you @     _  _  _  _  _  _  _  _  _  _  _
  mark          A                       D
shadow &              _  _  _  _  _  _  _
  mark                      B           C
lamp 1                     :::::::::
lamp 2               ::::::::::::
Waiting for the shadow (4 beats late): nothing

Your move for beat 1? The shadow will copy it on beat 5.
> answer
From the top of the scene, the first cast played: rruuruuurrd
> n
That was the very last scene.
